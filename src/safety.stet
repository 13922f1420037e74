// What it means for a yard to be safe, in terms of the desk's own rows and the last readings. It
// doesn't mention sections or how they're judged, so that it can't share their mistakes.
import ./desk { Celsius, LostMargin, Stretch, serves }
import ./heat { Temperature, disturbs, is_fully_read }
import ./holding { counts, keeps }
import ./precaution { Precaution, is_protected }
import ./track { Span }
import ./watch { Outlook, Watch, is_kept, is_served }

// Whether the yard has all that it needs, by every stretch and every work that it lies in.
pub spec fn is_safe(yard: Int, precautions: [Precaution], watch: Watch) -> Bool {
  every stretch in watch.desk.stretches {
    if stretch.from.yards <= yard < stretch.to.yards {
      withstands_readings(yard, precautions, stretch, 0, watch) and every work in watch.desk.works {
        if work.from.yards <= yard < work.to.yards and disturbs(work, stretch, watch.today) {
          withstands_readings(yard, precautions, stretch, work.lower_by_c, watch)
        }
      }
    }
  }
}

// Each sensor's last reading counts, however old it is. So does the fallback, if any of them is
// silent or has never reported, or if there are none.
spec fn withstands_readings(
  yard: Int,
  precautions: [Precaution],
  stretch: Stretch,
  lost: LostMargin,
  watch: Watch,
) -> Bool {
  withstands_sensors = every sensor in watch.desk.sensors {
    if serves(sensor, stretch, watch.desk.policy)
        and watch.feed.histories.get(sensor.name)?.recent.last() is some(last) {
      withstands(yard, precautions, stretch, lost, last.celsius)
    }
  }

  withstands_sensors
    and if not is_fully_read(stretch, watch.desk, watch.feed.histories, watch.now) {
      is_protected(precautions, yard, :patrol)
        and withstands(yard, precautions, stretch, lost, watch.desk.policy.fallback_c)
    }
}

spec fn withstands(
  yard: Int,
  precautions: [Precaution],
  stretch: Stretch,
  lost: LostMargin,
  celsius: Celsius,
) -> Bool {
  (celsius < stretch.patrol_c - lost or is_protected(precautions, yard, :patrol))
    and (celsius < stretch.slow_c - lost
      or is_protected(precautions, yard, :speed(stretch.slow_mph)))
    and (celsius < stretch.crawl_c - lost
      or is_protected(precautions, yard, :speed(stretch.crawl_mph)))
}

pub proof fn served_yards_are_safe(span: Span, precautions: [Precaution], watch: Watch) {
  claim if every section in watch.outlook.sections { is_served(section, span, precautions) } {
    every yard in span.from..span.to { is_safe(yard, precautions, watch) }
  }
}

pub proof fn the_plan_makes_every_yard_safe(yard: Int, watch: Watch) {
  claim is_safe(yard, watch.outlook.planned, watch)
}

// Whether the yard has all that it's held at, with `before` in force.
pub spec fn stays_held(yard: Int, before: [Precaution], after: [Precaution], watch: Watch) -> Bool {
  every stretch in watch.desk.stretches {
    every rail: Temperature {
      if stretch.from.yards <= yard < stretch.to.yards
          and counts(
            rail, stretch, watch.desk, watch.feed.histories, watch.cooling_file.cooling.value,
            watch.now,
          ) {
        stays_held_at(rail, yard, before, after, stretch, 0) and every work in watch.desk.works {
          if work.from.yards <= yard < work.to.yards and disturbs(work, stretch, watch.today) {
            stays_held_at(rail, yard, before, after, stretch, work.lower_by_c)
          }
        }
      }
    }
  }
}

spec fn stays_held_at(
  rail: Temperature,
  yard: Int,
  before: [Precaution],
  after: [Precaution],
  stretch: Stretch,
  lost: LostMargin,
) -> Bool {
  ((rail.celsius < stretch.patrol_c - lost and rail.source is :measured)
      or keeps(after, yard, :patrol, before))
    and (rail.celsius < stretch.slow_c - lost
      or keeps(after, yard, :speed(stretch.slow_mph), before))
    and (rail.celsius < stretch.crawl_c - lost
      or keeps(after, yard, :speed(stretch.crawl_mph), before))
}

pub proof fn kept_yards_stay_held(
  span: Span,
  before: [Precaution],
  after: [Precaution],
  watch: Watch,
) {
  claim if (every section in watch.outlook.sections { is_served(section, span, after) })
      and (every hold in watch.outlook.holds { is_kept(hold, span, after, before) }) {
    every yard in span.from..span.to { stays_held(yard, before, after, watch) }
  }
}

// Whether the span's yards still have all that they need, and all that they were held at.
pub spec fn has_enough(
  span: Span,
  before: [Precaution],
  after: [Precaution],
  outlook: Outlook,
) -> Bool {
  (every section in outlook.sections { is_served(section, span, after) })
    and every hold in outlook.holds { is_kept(hold, span, after, before) }
}

// A later lift can't take from the span what an earlier one left it.
pub proof fn enough_is_left(
  span: Span,
  before: [Precaution],
  after: [Precaution],
  later: [Precaution],
  outlook: Outlook,
) {
  claim if has_enough(span, before, after, outlook)
      and (every subject in after {
        later.has(subject) or has_enough(subject.span, before, later, outlook)
      }) {
    has_enough(span, before, later, outlook)
  }
}
