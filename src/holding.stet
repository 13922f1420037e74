// Protection goes on at once, but comes off only when the rail has stayed well under its limit.
// This works out what's held in the meantime.
import time
import ./cooling { Cooling }
import ./desk { Celsius, Desk, LostMargin, Policy, Stretch }
import ./heat { Temperature, is_in_reach, is_unsettled, needed }
import ./precaution { Measure, Precaution }
import ./readings { History }
import ./track { Span }

// When something would end, if every sensor went on as it is now.
pub type End = at(Moment) | no_end

fn later(a: End, b: End) -> End {
  (:at(first), :at(second)) = (a, b) else return :no_end
  :at(max(first, second))
}

// What some track would need at its holding temperature, whatever is in force on it.
pub data Hold { precaution: Precaution, ends: End }

// Lists the holds on each stretch, and on each of its disturbed parts.
pub fn assess(
  line: Desk,
  histories: Map<Text, History>,
  past: Cooling,
  now: Moment,
  today: time.Date,
) -> List<Hold> {
  // The holding temperature is then the present one, which is planned for already.
  if line.policy.cooling_margin_c == 0 and line.policy.cooling_minutes == 0 { return [] }

  works = line.works.filter(work => is_unsettled(work, today))
  var holds = List<Hold>()
  for stretch in line.stretches {
    spells = spells_of(stretch, line, histories, past, now)
    holds.append(holds_over(stretch.span(), stretch, 0, spells))
    for work in works {
      span = work.span().intersection(stretch.span()) else continue
      holds.append(holds_over(span, stretch, work.lower_by_c, spells))
    }
  }

  holds
}

// A temperature that counts until `ends`. The holding temperature is the hottest of these.
data Spell { rail: Temperature, ends: End }

fn spells_of(
  stretch: Stretch,
  line: Desk,
  histories: Map<Text, History>,
  past: Cooling,
  now: Moment,
) -> List<Spell> {
  policy = line.policy
  var spells = List<Spell>()
  sensors = line.sensors.filter(sensor => is_in_reach(sensor, stretch, policy))
  if sensors.is_empty() { spells.push(Spell { rail: fallback(policy), ends: :no_end }) }
  if past.sensorless_until.get(stretch.span()) is some(until)
      and end_of_wait(until, policy, now) is some(ends) {
    spells.push(Spell { rail: fallback(policy), ends })
  }

  for sensor in sensors {
    history = histories.get(sensor.name)
    if history?.recent.last() is some(last) {
      spells.push(Spell { rail: with_margin(last.celsius, policy), ends: :no_end })
    }

    if not (history?.is_fresh(policy, now) else false) {
      spells.push(Spell { rail: fallback(policy), ends: :no_end })
    }

    trail = past.trails.get(sensor.name) else continue
    if end_of_wait(trail.silent_until, policy, now) is some(ends) {
      spells.push(Spell { rail: fallback(policy), ends })
    }

    for peak in trail.peaks {
      ends = end_of_wait(peak.until, policy, now) else continue
      spells.push(Spell { rail: with_margin(peak.celsius, policy), ends })
    }
  }

  spells
}

// This is none if it's over. A sensor's time may be a little ahead, but that alone makes no wait.
fn end_of_wait(from: Moment, policy: Policy, now: Moment) -> End? {
  ends = from + 1m * policy.cooling_minutes
  if policy.cooling_minutes > 0 and ends > now { :at(ends) } else { none }
}

fn with_margin(celsius: Celsius, policy: Policy) -> Temperature {
  Temperature { celsius: celsius + policy.cooling_margin_c, source: :measured }
}

fn fallback(policy: Policy) -> Temperature {
  Temperature { celsius: policy.fallback_c, source: :fallback }
}

// Gives one hold for each measure, which lasts as long as any spell calls for it.
fn holds_over(span: Span, stretch: Stretch, lost: LostMargin, spells: [Spell]) -> List<Hold> {
  var holds = List<Hold>()
  for spell in spells {
    measure = needed(stretch, lost, spell.rail) else continue
    if edit holds.first_where(hold => hold.precaution.measure == measure) is some(hold) {
      hold.ends = later(hold.ends, spell.ends)
    } else {
      holds.push(Hold { precaution: Precaution { span, measure }, ends: spell.ends })
    }
  }

  holds
}

// What each yard is held at, which is never more than is in force on it.
pub fn held(holds: [Hold], in_force: [Precaution]) -> List<Precaution> {
  holds.flat_map(hold => in_force.filter_map(imposed => Precaution {
    span: try hold.precaution.span.intersection(imposed.span),
    measure: weaker(hold.precaution.measure, imposed.measure),
  }))
}

fn weaker(a: Measure, b: Measure) -> Measure {
  if a.is_as_strict_as(b) { b } else { a }
}

// When the last of the subject's yards stops being held at its measure. This is none if none of
// them is, or if any needs that much now.
pub fn wait_for(subject: Precaution, needs: [Precaution], holds: [Hold]) -> End? {
  var last: End? = none
  for hold in holds {
    if calls_for(hold.precaution, subject) { last = later(last else hold.ends, hold.ends) }
  }

  if last is none or needs.any(need => calls_for(need, subject)) { none } else { last }
}

fn calls_for(need: Precaution, subject: Precaution) -> Bool {
  need.span.overlaps(subject.span) and need.measure.is_as_strict_as(subject.measure)
}
