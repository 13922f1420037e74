// Compares the rail's temperature with each stretch's limits.
import time
import ./desk { Celsius, Desk, LostMargin, Policy, Sensor, Stretch, Work, is_in_reach, serves }
import ./precaution { Measure, Precaution }
import ./readings { History }
import ./track { Span }

// On the `fallback`, the temperature is the desk's own, or a last reading if that was hotter.
pub type Source = measured | fallback

// A reading, to which the cooling margin may have been added.
type Assumed = desk.Degrees where -60 <= it <= 120

pub data Temperature { celsius: Assumed, source: Source }

// The temperature that a stretch with these sensors is taken to be at.
fn temperature_of(sensors: [History], policy: Policy, now: Moment) -> Temperature {
  claim (result.source is :fallback)
    == (sensors.is_empty() or any sensor in sensors { not sensor.is_fresh(policy, now) })
  claim if result.source is :fallback { result.celsius >= policy.fallback_c }

  // However long a sensor is silent, the rail is never taken to be cooler than it last said.
  claim every sensor in sensors {
    if sensor.recent.last() is some(last) { result.celsius >= last.celsius }
  }

  // Nor is it taken to be any hotter than that, or than the fallback.
  claim (result.source is :fallback and result.celsius == policy.fallback_c)
    or any sensor in sensors { sensor.recent.last()?.celsius == result.celsius }

  hottest = sensors.filter_map(sensor => sensor.recent.last()?.celsius).max()
    else return Temperature { celsius: policy.fallback_c, source: :fallback }

  if sensors.all(sensor => sensor.is_fresh(policy, now)) {
    Temperature { celsius: hottest, source: :measured }
  } else {
    Temperature { celsius: max(hottest, policy.fallback_c), source: :fallback }
  }
}

// What the stretch needs where its limits are lowered by `lost`.
pub fn needed(stretch: Stretch, lost: LostMargin, rail: Temperature) -> Measure? {
  claim (result is none)
    == (rail.celsius < stretch.patrol_c - lost and rail.source is not :fallback)
  claim if rail.celsius >= stretch.slow_c - lost {
    result is some(:speed(mph)) and mph <= stretch.slow_mph
  }

  claim if rail.celsius >= stretch.crawl_c - lost {
    result is some(:speed(mph)) and mph == stretch.crawl_mph
  }

  // No speed is called for until its own limit is reached.
  claim if rail.celsius < stretch.crawl_c - lost and result is some(:speed(mph)) {
    mph == stretch.slow_mph and rail.celsius >= stretch.slow_c - lost
  }

  effective = rail.celsius + lost
  if effective >= stretch.crawl_c { return :speed(stretch.crawl_mph) }
  if effective >= stretch.slow_c { return :speed(stretch.slow_mph) }
  if effective >= stretch.patrol_c or rail.source is :fallback { return :patrol }
  none
}

// Rail that's hotter, or more disturbed, never gets less protection.
pub proof fn worse_track_needs_no_less(
  stretch: Stretch,
  lost: LostMargin,
  more_lost: LostMargin,
  rail: Temperature,
  hotter: Celsius,
) {
  require more_lost >= lost, hotter >= rail.celsius
  claim if needed(stretch, lost, rail) is some(measure) {
    needed(stretch, more_lost, Temperature { ..rail, celsius: hotter }) is some(worse)
      and worse.is_as_strict_as(measure)
  }
}

// When a section is expected to cross its next limit, and what it will need then.
pub data Crossing { at: Moment, measure: Measure }

// A whole stretch, or the part of one that a work has disturbed.
pub data Section {
  name: Text,
  span: Span,
  is_disturbed: Bool,
  limits: List<desk.Degrees>,
  rail: Temperature,
  needs: Measure?,
  next: Crossing?,
}

// Whether the work lowers the limits of any of the stretch's yards today.
pub spec fn disturbs(work: Work, stretch: Stretch, today: time.Date) -> Bool {
  work.from.yards < stretch.to.yards
    and stretch.from.yards < work.to.yards
    and work.first_day <= today
    and not (work.last_day is some(last_day) and last_day < today)
}

// Whether the stretch has a sensor, and a fresh reading from every one that it has.
pub spec fn is_fully_read(
  stretch: Stretch,
  desk: Desk,
  histories: Map<Text, History>,
  now: Moment,
) -> Bool {
  has_sensor = any sensor in desk.sensors { serves(sensor, stretch, desk.policy) }
  has_sensor and every sensor in desk.sensors {
    if serves(sensor, stretch, desk.policy) {
      histories.get(sensor.name) is some(history) and history.is_fresh(desk.policy, now)
    }
  }
}

// Whether `rail` is the hottest of the last readings of the stretch's own sensors, and of the
// fallback unless all of them are fresh.
spec fn is_temperature_of(
  rail: Temperature,
  stretch: Stretch,
  desk: Desk,
  histories: Map<Text, History>,
  now: Moment,
) -> Bool {
  falls_back = not is_fully_read(stretch, desk, histories, now)
  none_is_hotter = every sensor in desk.sensors {
    if serves(sensor, stretch, desk.policy)
        and histories.get(sensor.name)?.recent.last() is some(last) {
      last.celsius <= rail.celsius
    }
  }

  was_read = any sensor in desk.sensors {
    serves(sensor, stretch, desk.policy)
      and histories.get(sensor.name)?.recent.last()?.celsius == rail.celsius
  }

  (rail.source is :fallback) == falls_back
    and none_is_hotter
    and if falls_back {
      rail.celsius == desk.policy.fallback_c or (was_read and rail.celsius > desk.policy.fallback_c)
    } else {
      was_read
    }
}

// Whether the stretch has a section with just its yards and what they need, and so does each part
// of it that's disturbed today, at the same temperature.
pub spec fn is_assessed(
  stretch: Stretch,
  sections: [Section],
  desk: Desk,
  histories: Map<Text, History>,
  now: Moment,
  today: time.Date,
) -> Bool {
  any whole in sections {
    whole.span.from == stretch.from.yards
      and whole.span.to == stretch.to.yards
      and is_temperature_of(whole.rail, stretch, desk, histories, now)
      and whole.needs == needed(stretch, 0, whole.rail)
      and every work in desk.works {
        if disturbs(work, stretch, today) { has_part(sections, stretch, work, whole.rail) }
      }
  }
}

spec fn has_part(sections: [Section], stretch: Stretch, work: Work, rail: Temperature) -> Bool {
  any section in sections {
    section.span.from == max(stretch.from.yards, work.from.yards)
      and section.span.to == min(stretch.to.yards, work.to.yards)
      and section.needs == needed(stretch, work.lower_by_c, rail)
  }
}

// Lists each stretch, followed by its disturbed parts.
pub fn assess(
  desk: Desk,
  histories: Map<Text, History>,
  now: Moment,
  today: time.Date,
) -> List<Section> {
  claim every stretch in desk.stretches {
    is_assessed(stretch, result, desk, histories, now, today)
  }

  works = desk.works.filter(work => is_unsettled(work, today))
  var sections = List<Section>()
  for at, stretch in desk.stretches {
    invariant every done in desk.stretches[..at] {
      is_assessed(done, sections, desk, histories, now, today)
    }

    sensors = histories_of(stretch, desk, histories)
    prove is_temperature_of(
      temperature_of(sensors, desk.policy, now),
      stretch,
      desk,
      histories,
      now,
    )
    sections.append(sections_of(stretch, works, sensors, desk.policy, now))
  }

  sections
}

// A sensor that has never reported has an empty history, so that it counts as silent.
fn histories_of(stretch: Stretch, desk: Desk, histories: Map<Text, History>) -> List<History> {
  claim every sensor in desk.sensors {
    if serves(sensor, stretch, desk.policy) {
      result.has(histories.get(sensor.name) else History())
    }
  }

  claim every history in result {
    any sensor in desk.sensors {
      serves(sensor, stretch, desk.policy)
        and (histories.get(sensor.name) else History()) == history
    }
  }

  desk.sensors
    .filter(sensor => is_in_reach(sensor, stretch, desk.policy))
    .map(sensor => copy histories.get(sensor.name) else History())
}

fn sections_of(
  stretch: Stretch,
  works: [Work],
  sensors: [History],
  policy: Policy,
  now: Moment,
) -> List<Section> {
  spec rail = temperature_of(sensors, policy, now)
  claim result.first() is some(whole)
    and whole.span == stretch.span()
    and whole.rail == rail
    and whole.needs == needed(stretch, 0, rail)
  claim every work in works {
    if work.span().overlaps(stretch.span()) { has_part(result, stretch, work, rail) }
  }

  var sections: List<Section> = [assess_stretch(stretch, 0, sensors, policy, now)]
  for work in works {
    span = work.span().intersection(stretch.span()) else continue
    lowered = assess_stretch(stretch, work.lower_by_c, sensors, policy, now)
    sections.push(Section { ..lowered, name: work.name, span, is_disturbed: true })
  }

  sections
}

pub fn is_unsettled(work: Work, today: time.Date) -> Bool {
  work.first_day <= today <= (work.last_day else today)
}

fn assess_stretch(
  stretch: Stretch,
  lost: LostMargin,
  sensors: [History],
  policy: Policy,
  now: Moment,
) -> Section {
  rail = temperature_of(sensors, policy, now)
  limits: List<desk.Degrees> = [
    stretch.patrol_c - lost,
    stretch.slow_c - lost,
    stretch.crawl_c - lost,
  ]

  var next: Crossing? = none
  if limits.first_where(limit => limit > rail.celsius) is some(limit)
      and sensors.filter_map(sensor => sensor.reaches(limit, policy, now)).min() is some(at)
      and needed(stretch, lost, Temperature { celsius: limit, source: :measured })
        is some(measure) {
    next = Crossing { at, measure }
  }

  needs = needed(stretch, lost, rail)
  Section {
    name: stretch.name,
    span: stretch.span(),
    is_disturbed: false,
    limits,
    rail,
    needs,
    next,
  }
}

pub fn needs_of(sections: [Section]) -> List<Precaution> {
  sections.filter_map(section => Precaution { span: section.span, measure: try section.needs })
}
