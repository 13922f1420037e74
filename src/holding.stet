// Protection goes on at once, but comes off only when the rail has stayed well under its limit.
// This works out what's held in the meantime.
import time
import ./cooling { Cooling }
import ./desk { Celsius, Desk, LostMargin, Policy, Stretch, Work, is_in_reach, serves }
import ./heat { Temperature, disturbs, is_fully_read, is_unsettled, needed }
import ./precaution { Measure, Precaution, is_protected }
import ./readings { History }
import ./track { Span }

// When something would end, if every sensor went on as it is now.
pub type End = at(Moment) | no_end

fn later(a: End, b: End) -> End {
  (:at(first), :at(second)) = (a, b) else return :no_end
  :at(max(first, second))
}

// What some track would need at its holding temperature, whatever is in force on it.
pub data Hold { precaution: Precaution, ends: End }

// Whether the stretch's holding temperature has to be at least `rail`.
pub spec fn counts(
  rail: Temperature,
  stretch: Stretch,
  desk: Desk,
  histories: Map<Text, History>,
  cooling: Cooling,
  now: Moment,
) -> Bool {
  policy = desk.policy
  match rail.source {
    :measured => any sensor in desk.sensors {
      serves(sensor, stretch, policy) and stood(rail, sensor.name, policy, histories, cooling, now)
    }
    :fallback =>
      rail.celsius == policy.fallback_c and fell_back(stretch, desk, histories, cooling, now)
  }
}

// Whether `rail` is the margin above a reading that stood at the sensor during the wait.
spec fn stood(
  rail: Temperature,
  sensor: Str,
  policy: Policy,
  histories: Map<Text, History>,
  cooling: Cooling,
  now: Moment,
) -> Bool {
  (histories.get(sensor)?.recent.last() is some(last)
      and rail.celsius == last.celsius + policy.cooling_margin_c)
    or (cooling.trails.get(sensor) is some(trail) and any peak in trail.peaks {
      rail.celsius == peak.celsius + policy.cooling_margin_c and is_in_wait(peak.until, policy, now)
    })
}

spec fn fell_back(
  stretch: Stretch,
  desk: Desk,
  histories: Map<Text, History>,
  cooling: Cooling,
  now: Moment,
) -> Bool {
  not is_fully_read(stretch, desk, histories, now)
    or (cooling.sensorless_until.get(stretch.span()) is some(until)
      and is_in_wait(until, desk.policy, now))
    or any sensor in desk.sensors {
      serves(sensor, stretch, desk.policy)
        and cooling.trails.get(sensor.name) is some(trail)
        and is_in_wait(trail.silent_until, desk.policy, now)
    }
}

spec fn is_in_wait(until: Moment, policy: Policy, now: Moment) -> Bool {
  policy.cooling_minutes > 0 and until + 1m * policy.cooling_minutes > now
}

pub spec fn is_off(policy: Policy) -> Bool {
  policy.cooling_margin_c == 0 and policy.cooling_minutes == 0
}

// Whether the stretch, and each part that's disturbed today, has a hold for all that counts.
pub spec fn has_holds(
  stretch: Stretch,
  holds: [Hold],
  desk: Desk,
  histories: Map<Text, History>,
  cooling: Cooling,
  now: Moment,
  today: time.Date,
) -> Bool {
  every rail: Temperature {
    if counts(rail, stretch, desk, histories, cooling, now) {
      has_hold(holds, stretch.from.yards, stretch.to.yards, needed(stretch, 0, rail))
        and every work in desk.works {
          if disturbs(work, stretch, today) { has_part_hold(holds, stretch, work, rail) }
        }
    }
  }
}

spec fn has_part_hold(holds: [Hold], stretch: Stretch, work: Work, rail: Temperature) -> Bool {
  (from, to) = (max(stretch.from.yards, work.from.yards), min(stretch.to.yards, work.to.yards))
  has_hold(holds, from, to, needed(stretch, work.lower_by_c, rail))
}

spec fn has_hold(holds: [Hold], from: Int, to: Int, measure: Measure?) -> Bool {
  measure is none or any hold in holds {
    hold.precaution.span.from == from
      and hold.precaution.span.to == to
      and hold.precaution.measure == measure
  }
}

// Lists the holds on each stretch, and on each of its disturbed parts.
pub fn assess(
  desk: Desk,
  histories: Map<Text, History>,
  cooling: Cooling,
  now: Moment,
  today: time.Date,
) -> List<Hold> {
  claim is_off(desk.policy) or every stretch in desk.stretches {
    has_holds(stretch, result, desk, histories, cooling, now, today)
  }

  // The holding temperature is then the present one, which is planned for already.
  if desk.policy.cooling_margin_c == 0 and desk.policy.cooling_minutes == 0 { return [] }

  works = desk.works.filter(work => is_unsettled(work, today))
  var holds = List<Hold>()
  for at, stretch in desk.stretches {
    invariant every done in desk.stretches[..at] {
      has_holds(done, holds, desk, histories, cooling, now, today)
    }

    holds.append(holds_on(stretch, works, spells_of(stretch, desk, histories, cooling, now)))
  }

  holds
}

fn holds_on(stretch: Stretch, works: [Work], spells: [Spell]) -> List<Hold> {
  claim every spell in spells {
    has_hold(result, stretch.from.yards, stretch.to.yards, needed(stretch, 0, spell.rail))
  }

  claim every work in works {
    if work.span().overlaps(stretch.span()) {
      every spell in spells { has_part_hold(result, stretch, work, spell.rail) }
    }
  }

  var holds = holds_over(stretch.span(), stretch, 0, spells)
  for work in works {
    span = work.span().intersection(stretch.span()) else continue
    holds.append(holds_over(span, stretch, work.lower_by_c, spells))
  }

  holds
}

// A temperature that counts until `ends`. The holding temperature is the hottest of these.
data Spell { rail: Temperature, ends: End }

fn spells_of(
  stretch: Stretch,
  desk: Desk,
  histories: Map<Text, History>,
  cooling: Cooling,
  now: Moment,
) -> List<Spell> {
  claim every rail: Temperature {
    if counts(rail, stretch, desk, histories, cooling, now) {
      any spell in result { spell.rail == rail }
    }
  }

  policy = desk.policy
  var spells = List<Spell>()
  sensors = desk.sensors.filter(sensor => is_in_reach(sensor, stretch, policy))
  if sensors.is_empty() { spells.push(Spell { rail: fallback(policy), ends: :no_end }) }
  if cooling.sensorless_until.get(stretch.span()) is some(until)
      and end_of_wait(until, policy, now) is some(ends) {
    spells.push(Spell { rail: fallback(policy), ends })
  }

  spells + sensors.flat_map(sensor => spells_at(sensor.name, policy, histories, cooling, now))
}

fn spells_at(
  sensor: Str,
  policy: Policy,
  histories: Map<Text, History>,
  cooling: Cooling,
  now: Moment,
) -> List<Spell> {
  claim every rail: Temperature {
    if rail.source is :measured and stood(rail, sensor, policy, histories, cooling, now) {
      any spell in result { spell.rail == rail }
    }
  }

  claim (any spell in result { spell.rail == fallback(policy) })
    or (histories.get(sensor) is some(history)
      and history.is_fresh(policy, now)
      and not (cooling.trails.get(sensor) is some(trail)
        and is_in_wait(trail.silent_until, policy, now)))

  var spells = List<Spell>()
  history = histories.get(sensor)
  if history?.recent.last() is some(last) {
    spells.push(Spell { rail: with_margin(last.celsius, policy), ends: :no_end })
  }

  if not (history?.is_fresh(policy, now) else false) {
    spells.push(Spell { rail: fallback(policy), ends: :no_end })
  }

  trail = cooling.trails.get(sensor) else return spells
  if end_of_wait(trail.silent_until, policy, now) is some(ends) {
    spells.push(Spell { rail: fallback(policy), ends })
  }

  spells + trail.peaks.filter_map(peak => Spell {
    rail: with_margin(peak.celsius, policy),
    ends: try end_of_wait(peak.until, policy, now),
  })
}

// This is none if it's over. A sensor's time may be a little ahead, but that alone makes no wait.
fn end_of_wait(from: Moment, policy: Policy, now: Moment) -> End? {
  ends = from + 1m * policy.cooling_minutes
  if policy.cooling_minutes > 0 and ends > now { :at(ends) } else { none }
}

fn with_margin(celsius: Celsius, policy: Policy) -> Temperature {
  Temperature { celsius: celsius + policy.cooling_margin_c, source: :measured }
}

fn fallback(policy: Policy) -> Temperature {
  Temperature { celsius: policy.fallback_c, source: :fallback }
}

// Gives one hold for each measure, which lasts as long as any spell calls for it.
fn holds_over(span: Span, stretch: Stretch, lost: LostMargin, spells: [Spell]) -> List<Hold> {
  claim every spell in spells {
    has_hold(result, span.from, span.to, needed(stretch, lost, spell.rail))
  }

  var holds = List<Hold>()
  for spell in spells {
    invariant every hold in holds { hold.precaution.span == span }

    measure = needed(stretch, lost, spell.rail) else continue
    if edit holds.first_where(hold => hold.precaution.measure == measure) is some(hold) {
      hold.ends = later(hold.ends, spell.ends)
    } else {
      holds.push(Hold { precaution: Precaution { span, measure }, ends: spell.ends })
    }
  }

  holds
}

// Whether the yard has the measure, or else all that it has `in_force`.
pub spec fn keeps(
  precautions: [Precaution],
  yard: Int,
  measure: Measure,
  in_force: [Precaution],
) -> Bool {
  is_protected(precautions, yard, measure) or every imposed in in_force {
    if imposed.span.has(yard) { is_protected(precautions, yard, imposed.measure) }
  }
}

// What each yard is held at, which is never more than is in force on it.
pub fn held(holds: [Hold], in_force: [Precaution]) -> List<Precaution> {
  claim every hold in holds {
    every yard in hold.precaution.span.from..hold.precaution.span.to {
      keeps(result, yard, hold.precaution.measure, in_force)
    }
  }

  claim every need in result {
    every yard in need.span.from..need.span.to { is_protected(in_force, yard, need.measure) }
  }

  holds.flat_map(hold => in_force.filter_map(imposed => Precaution {
    span: try hold.precaution.span.intersection(imposed.span),
    measure: weaker(hold.precaution.measure, imposed.measure),
  }))
}

fn weaker(a: Measure, b: Measure) -> Measure {
  if a.is_as_strict_as(b) { b } else { a }
}

// When the last of the subject's yards stops being held at its measure. This is none if none of
// them is, or if any needs that much now.
pub fn wait_for(subject: Precaution, needs: [Precaution], holds: [Hold]) -> End? {
  var last: End? = none
  for hold in holds {
    if calls_for(hold.precaution, subject) { last = later(last else hold.ends, hold.ends) }
  }

  if last is none or needs.any(need => calls_for(need, subject)) { none } else { last }
}

fn calls_for(need: Precaution, subject: Precaution) -> Bool {
  need.span.overlaps(subject.span) and need.measure.is_as_strict_as(subject.measure)
}
