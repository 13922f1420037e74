// What stops a lift. The list's statuses, `l` and `a` all go by this.
//
// `obstacle_to_one` has all that can stop `l`. `a` differs in two ways. It takes only rows that are
// marked "can lift" (`obstacle_to_marked`), and it judges each with those above it already gone
// (`judge_together`).
import ./heat
import ./holding { End, Hold }
import ./precaution { Precaution }
import ./register { Entry, Order, Register }
import ./safety { enough_is_left, has_enough }
import ./watch { Watch, is_kept, is_served }

// What the rail asks of something that's in force.
pub type Standing =
  | needed     // It's planned, or some of its yards would have too little without it.
  | held(End)  // The same, but only until the rail has stayed cool.
  | spare

// `needs` are those at the present temperature, while `planned` includes what's held.
pub fn standing_of(
  subject: Precaution,
  planned: [Precaution],
  needs: [Precaution],
  holds: [Hold],
  book: Register,
) -> Standing {
  if not planned.has(subject) and book.can_lift(subject, planned) { return :spare }
  if holding.wait_for(subject, needs, holds) is some(ends) { :held(ends) } else { :needed }
}

pub type Obstacle = mistake_in(file: Text) | held | needed | overdue

pub fn Obstacle.reason(self, order: Order) -> Text {
  match self {
    :mistake_in(file) => "Mend {file} before lifting anything."
    :held => "{order.name()} is held, since the rail hasn't stayed cool."
    :needed => "{order.name()} is still needed, until the rail cools or another replaces it."
    :overdue => "{order.name()} is overdue, so walk first: the track may have buckled unseen."
  }
}

// The first thing that stops the subject from being lifted by itself. `book` has what would be in
// force just before this lift.
pub fn obstacle_to_one(subject: Precaution, book: Register, watch: Watch) -> Obstacle? {
  claim if result is none {
    every section in watch.outlook.sections {
      is_served(section, subject.span, book.without(subject))
    }
  }

  claim if result is none {
    every hold in watch.outlook.holds {
      is_kept(hold, subject.span, book.without(subject), watch.outlook.in_force)
    }
  }

  claim if result is none {
    every kept in book.orders {
      kept.precaution != subject or not kept.is_overdue(watch.desk.policy, watch.now)
    }
  }

  claim if result is none { watch.desk_problem is none }

  if watch.desk_problem is some(problem) { return :mistake_in(problem.file) }

  // What's needed can be lifted from under something stricter. What's held can't, since that may be
  // about to be lifted.
  outlook = watch.outlook
  needs = heat.needs_of(outlook.sections)
  match standing_of(subject, outlook.planned, needs, outlook.holds, book) {
    :held(_) => return :held
    :needed => if not book.can_lift(subject, outlook.planned) { return :needed }
    :spare => {}
  }

  // A question holds only a copy of the order, so its countdown is taken from the register.
  (policy, now) = (watch.desk.policy, watch.now)
  if book.orders.any(kept => kept.precaution == subject and kept.is_overdue(policy, now)) {
    return :overdue
  }

  none
}

// A planned row can be lifted by itself from under a stricter one, but isn't marked "can lift".
fn obstacle_to_marked(subject: Precaution, book: Register, watch: Watch) -> Obstacle? {
  claim if result is none {
    has_enough(subject.span, watch.outlook.in_force, book.without(subject), watch.outlook)
  }

  if obstacle_to_one(subject, book, watch) is some(obstacle) { return obstacle }
  if watch.outlook.planned.has(subject) { :needed } else { none }
}

pub spec fn has_order(orders: [Order], subject: Precaution) -> Bool {
  any order in orders { order.precaution == subject }
}

// Returns the orders that can all be lifted, and why the rest can't. Two rows may each be marked
// "can lift" because the other covers it, so each is judged with those before it gone.
pub fn judge_together(
  orders: [Order],
  register: Register,
  watch: Watch,
) -> (List<Order>, List<Text>) {
  proved require watch.outlook.in_force == register.in_force()
  spec before = register.in_force()
  claim every order in result.0 { orders.has(order) and before.has(order.precaution) }
  claim every order in result.0 {
    has_enough(
      order.precaution.span,
      before,
      before.filter(subject => not has_order(result.0, subject)),
      watch.outlook,
    )
  }

  claim every kept in register.orders {
    not (has_order(result.0, kept.precaution) and kept.is_overdue(watch.desk.policy, watch.now))
  }

  claim watch.desk_problem is none or result.0.is_empty()

  var book = register, allowed = List<Order>(), reasons = List<Text>()
  for order in orders {
    invariant every subject: Precaution {
      book.in_force().has(subject) == (before.has(subject) and not has_order(allowed, subject))
    }

    invariant every done in allowed {
      has_enough(done.precaution.span, before, book.in_force(), watch.outlook)
    }

    invariant every kept in register.orders {
      if has_order(allowed, kept.precaution) {
        not kept.is_overdue(watch.desk.policy, watch.now)
      } else {
        book.orders.has(kept)
      }
    }

    invariant watch.desk_problem is none or allowed.is_empty()

    if obstacle_to_marked(order.precaution, book, watch) is some(obstacle) {
      reasons.push_unique(obstacle.reason(order))
      continue
    }

    book.apply(entry_for(order, watch.now)) catch _ {
      panic("the items are listed from the register")
    }

    allowed.push(order)
  }

  spec rest = before.filter(subject => not has_order(allowed, subject))
  prove every done in allowed {
    has_enough(done.precaution.span, before, rest, watch.outlook)
  } by {
    enough_is_left(done.precaution.span, before, book.in_force(), rest, watch.outlook)
  }

  (allowed, reasons)
}

pub fn entry_for(order: Order, now: Moment) -> Entry {
  Entry(now, :lifted, order.number, order.precaution)
}
