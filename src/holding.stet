// Protection goes on at once, but comes off only when the rail has stayed well under its limit.
// This works out what's held in the meantime.
import time
import ./desk { Celsius, Desk, LostMargin, Policy, Stretch }
import ./heat { Temperature, is_in_reach, is_unsettled, needed }
import ./precaution { Measure, Precaution }
import ./readings { History }
import ./track { Span }

// Lists what each stretch and each of its disturbed parts would need at its holding temperature.
pub fn assess(
  line: Desk,
  histories: Map<Text, History>,
  now: Moment,
  today: time.Date,
) -> List<Precaution> {
  // The holding temperature is then the present one, which is planned for already.
  if line.policy.cooling_margin_c == 0 and line.policy.cooling_minutes == 0 { return [] }

  works = line.works.filter(work => is_unsettled(work, today))
  var holds = List<Precaution>()
  for stretch in line.stretches {
    spells = spells_of(stretch, line, histories, now)
    holds.append(holds_over(stretch.span(), stretch, 0, spells))
    for work in works {
      span = work.span().intersection(stretch.span()) else continue
      holds.append(holds_over(span, stretch, work.lower_by_c, spells))
    }
  }

  holds
}

// The stretch's holding temperature is the hottest of these.
fn spells_of(
  stretch: Stretch,
  line: Desk,
  histories: Map<Text, History>,
  now: Moment,
) -> List<Temperature> {
  policy = line.policy
  sensors = line.sensors.filter(sensor => is_in_reach(sensor, stretch, policy))
  if sensors.is_empty() { return [fallback(policy)] }

  sensors.flat_map(sensor => {
    history = histories.get(sensor.name) else return [fallback(policy)]
    var spells = List<Temperature>()
    if history.recent.last() is some(last) { spells.push(with_margin(last.celsius, policy)) }
    if not history.is_fresh(policy, now) { spells.push(fallback(policy)) }
    spells
  })
}

fn with_margin(celsius: Celsius, policy: Policy) -> Temperature {
  Temperature { celsius: celsius + policy.cooling_margin_c, source: :measured }
}

fn fallback(policy: Policy) -> Temperature {
  Temperature { celsius: policy.fallback_c, source: :fallback }
}

fn holds_over(
  span: Span,
  stretch: Stretch,
  lost: LostMargin,
  spells: [Temperature],
) -> List<Precaution> {
  var holds = List<Precaution>()
  for spell in spells {
    holds.push_unique(Precaution { span, measure: needed(stretch, lost, spell) else continue })
  }

  holds
}

// What each yard is held at, which is never more than is in force on it.
pub fn held(holds: [Precaution], in_force: [Precaution]) -> List<Precaution> {
  holds.flat_map(hold => in_force.filter_map(imposed => Precaution {
    span: try hold.span.intersection(imposed.span),
    measure: weaker(hold.measure, imposed.measure),
  }))
}

fn weaker(a: Measure, b: Measure) -> Measure {
  if a.is_as_strict_as(b) { b } else { a }
}

// Whether some of the subject's yards are held at its measure, and none needs that much now.
pub fn is_only_held(subject: Precaution, needs: [Precaution], holds: [Precaution]) -> Bool {
  holds.any(hold => calls_for(hold, subject)) and not needs.any(need => calls_for(need, subject))
}

fn calls_for(need: Precaution, subject: Precaution) -> Bool {
  need.span.overlaps(subject.span) and need.measure.is_as_strict_as(subject.measure)
}
