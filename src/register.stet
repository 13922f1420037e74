// What the operator has imposed, inspected and lifted.
import csv
import ./desk { Policy }
import ./precaution { Measure, Precaution, covers, is_protected }
import ./readings { max_clock_lead }
import ./track { Mileage, Span }

pub type Action = imposed | inspected | lifted

// One row of the log.
pub data Entry {
  time: Moment,
  action: Action,
  number: Int,
  from: Mileage,
  to: Mileage,
  measure: Measure,
} where from.yards < to.yards, "from must be before to"

pub Entry is csv.Csv { is_saved = true }

pub fn Entry.new(time: Moment, action: Action, number: Int, subject: Precaution) -> Entry {
  (from, to) = (Mileage { yards: subject.span.from }, Mileage { yards: subject.span.to })
  Entry { time, action, number, from, to, measure: subject.measure }
}

pub fn Entry.precaution(self) -> Precaution {
  Precaution { span: Span.between(@from, @to), measure: @measure }
}

// A patrol or a restriction that's in force. Its patrol countdown runs from `unseen_since`.
pub data Order {
  number: Int,
  precaution: Precaution,
  imposed_at: Moment,
  inspected_at: Moment? = none,
  unseen_since: Moment,
}

pub fn Order.name(self) -> Text { name_of(@number, @precaution.measure) }

pub fn name_of(number: Int, measure: Measure) -> Text {
  if measure is :patrol { "P{number}" } else { "R{number}" }
}

fn Order.patrol_due(self, policy: Policy) -> Moment {
  @unseen_since
    + 1m * match @precaution.measure {
      :patrol => policy.patrol_minutes
      :speed(_) => policy.restricted_patrol_minutes
    }
}

// This is none while the countdown would run from ahead of the clock. One of the two is wrong, so
// nobody can say when the track was last seen.
pub fn Order.time_left(self, policy: Policy, now: Moment) -> Duration? {
  if @unseen_since > now + max_clock_lead { none } else { @patrol_due(policy) - now }
}

pub fn Order.is_overdue(self, policy: Policy, now: Moment) -> Bool {
  spec interval = 1m * match @precaution.measure {
    :patrol => policy.patrol_minutes
    :speed(_) => policy.restricted_patrol_minutes
  }

  claim result == (now >= @unseen_since + interval or @unseen_since > now + 1m)

  // Whatever the log says, nothing waits much longer than its interval without an alarm.
  claim result or @patrol_due(policy) - now <= interval + 1m

  left = @time_left(policy, now) else return true
  left <= 0s
}

pub table Refusal  | message: Str {
  out_of_sequence  | "its number isn't the next one"
  already_in_force | "that's already in force"
  not_in_force     | "that isn't in force"
}

pub type Register { pub readonly orders: List<Order> = [], pub readonly next_number: Int = 1 }

pub fn Register.new() -> Register { Register {} }

pub fn Register.in_force(self) -> List<Precaution> { @orders.map(order => order.precaution) }

pub fn Register.find(self, subject: Precaution) -> Order? {
  @orders.first_where(order => order.precaution == subject)
}

pub fn Register.apply(edit self, entry: Entry) {
  claim if fails { self == old self }
  claim if succeeds {
    @in_force().has(entry.precaution()) == (entry.action is not :lifted)
  }

  claim if succeeds and entry.action is :lifted {
    @in_force() == (old self).without(entry.precaution())
  }

  // Only its own imposition starts an order.
  claim every subject in @in_force() {
    (old self).in_force().has(subject)
      or (entry.action is :imposed and entry.precaution() == subject)
  }

  // Only its own lift ends an order.
  claim every subject in (old self).in_force() {
    @in_force().has(subject) or (entry.action is :lifted and entry.precaution() == subject)
  }

  // Only its own inspection touches its countdown.
  claim every order in old @orders {
    @orders.has(order) or (entry.action is not :imposed and entry.precaution() == order.precaution)
  }

  claim if succeeds and entry.action is :inspected {
    any order in @orders {
      order.number == entry.number
        and order.inspected_at == entry.time
        and order.unseen_since == entry.time
    }
  }

  // A new order takes over the time for which any of its track has gone unseen.
  claim if succeeds and entry.action is :imposed {
    @orders.last() is some(added)
      and added.precaution == entry.precaution()
      and added.unseen_since <= entry.time
      and every order in old @orders {
        if order.precaution.span.overlaps(added.precaution.span) {
          added.unseen_since <= order.unseen_since
        }
      }
  }

  match entry.action {
    :imposed => @impose(entry)
    :inspected => {
      edit order = @orders[@position_of(entry)]
      (order.inspected_at, order.unseen_since) = (entry.time, entry.time)
    }
    :lifted => {
      lifted = @orders[@position_of(entry)].precaution
      @orders.retain(order => order.precaution != lifted)
    }
  }
}

fn Register.position_of(self, entry: Entry) -> Size {
  @orders.find_where(
    order => order.number == entry.number and order.precaution == entry.precaution()
  ) else fail Refusal.not_in_force
}

fn Register.impose(edit self, entry: Entry) {
  subject = entry.precaution()
  if entry.number != @next_number { fail Refusal.out_of_sequence }
  if @find(subject) is not none { fail Refusal.already_in_force }

  // Replacing one order with another mustn't restart a countdown when nobody has seen the track.
  var unseen_since = entry.time
  for order in @orders {
    if order.precaution.span.overlaps(subject.span) {
      unseen_since = min(unseen_since, order.unseen_since)
    }
  }

  @orders.push(Order {
    number: entry.number,
    precaution: subject,
    imposed_at: entry.time,
    unseen_since,
  })

  @next_number += 1
}

// What would be in force if the subject were lifted.
pub fn Register.without(self, subject: Precaution) -> List<Precaution> {
  @in_force().filter(other => other != subject)
}

// Whether the other orders give each of the subject's yards all that it needs.
pub fn Register.can_lift(self, subject: Precaution, needs: [Precaution]) -> Bool {
  claim result == every need in needs {
    every yard in subject.span.from..subject.span.to {
      if need.span.has(yard) { is_protected(@without(subject), yard, need.measure) }
    }
  }

  others = @without(subject)
  needs.all(need => {
    span = need.span.intersection(subject.span) else return true
    covers(others, Precaution { span, measure: need.measure })
  })
}
