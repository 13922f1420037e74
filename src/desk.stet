// The desk's own records: its policy, limits, works and sensors.
import csv
import json { Json }
import time
import ./precaution { Mph }
import ./track { Mileage, Span, Yards }

pub type Degrees = Decimal(1)

// No rail is colder or hotter than this, so anything else is a slip or a sensor's error code.
pub type Celsius = Degrees where -60 <= it <= 100
pub type LostMargin = Degrees where 0 <= it <= 160

pub const max_cooling_minutes = 120

type CoolingMargin = Degrees where 0 <= it <= 20
type CoolingMinutes = Int where 0 <= it <= max_cooling_minutes
type Minutes = Int where it >= 1
type Name = Text where not it.is_blank(), "can't be blank"

pub data Policy is Json {
  line: Name,
  fallback_c: Celsius,
  fresh_minutes: Minutes,
  trend_minutes: Minutes,
  forecast_minutes: Minutes,
  patrol_minutes: Minutes,
  restricted_patrol_minutes: Minutes,
  join_gap_yards: Yards,
  sensor_reach_yards: Yards,
  cooling_margin_c: CoolingMargin = 0,
  cooling_minutes: CoolingMinutes = 0,
}
  where restricted_patrol_minutes <= patrol_minutes,
    "restricted_patrol_minutes can't be above patrol_minutes"

pub data Stretch is csv.Csv {
  name: Name,
  from: Mileage,
  to: Mileage,
  patrol_c: Celsius,
  slow_c: Celsius,
  slow_mph: Mph,
  crawl_c: Celsius,
  crawl_mph: Mph,
}
  where from.yards < to.yards, "from must be before to",
    patrol_c <= slow_c <= crawl_c, "the limits must rise from patrol_c to slow_c to crawl_c",
    crawl_mph <= slow_mph, "crawl_mph can't be above slow_mph"

// A job that disturbed the track. `last_day` is none until it's known when the track will settle.
pub data Work is csv.Csv {
  name: Name,
  from: Mileage,
  to: Mileage,
  first_day: time.Date,
  last_day: time.Date?,
  lower_by_c: LostMargin,
}
  where from.yards < to.yards, "from must be before to",
    first_day <= (last_day else first_day), "last_day can't be before first_day"

pub data Sensor is csv.Csv { name: Name, at: Mileage }

pub data Desk { policy: Policy, stretches: List<Stretch>, works: List<Work>, sensors: List<Sensor> }
  where stretches.size > 0

pub fn Stretch.span(self) -> Span { Span.between(@from, @to) }

pub fn Work.span(self) -> Span { Span.between(@from, @to) }

pub fn is_in_reach(sensor: Sensor, stretch: Stretch, policy: Policy) -> Bool {
  reach = policy.sensor_reach_yards
  stretch.from.yards - reach <= sensor.at.yards <= stretch.to.yards + reach
}

// Whether the sensor counts for the stretch. The claims use this and not `is_in_reach`, so that
// they can't share a slip in it.
pub spec fn serves(sensor: Sensor, stretch: Stretch, policy: Policy) -> Bool {
  max(stretch.from.yards - sensor.at.yards, sensor.at.yards - stretch.to.yards)
    <= policy.sensor_reach_yards
}

// What the desk's four files hold.
pub data Files { policy: Text, stretches: Text, works: Text, sensors: Text }

pub data Invalid { file: Text, problem: Text }

pub Invalid is Shown {
  fn text(self) -> Text { "{@file}: {@problem}" }
}

pub fn Desk.parse(files: Files) -> Desk {
  // Whatever is listed counts somewhere, so no sensor's heat and no work goes unseen.
  claim if succeeds {
    every sensor in result.sensors {
      any stretch in result.stretches { serves(sensor, stretch, result.policy) }
    }
  }

  claim if succeeds {
    every work in result.works {
      any stretch in result.stretches {
        work.from.yards < stretch.to.yards and stretch.from.yards < work.to.yards
      }
    }
  }

  policy = json.decode_strict<Policy>(files.policy) catch e {
    fail Invalid { file: "policy.json", problem: "{e}" }
  }

  stretches = parse_rows<Stretch>("stretches.csv", files.stretches)
  if stretches.is_empty() {
    fail Invalid { file: "stretches.csv", problem: "it has no stretches" }
  }

  // This is likely to be a mistyped mileage, which would leave the real site with its full limits.
  works = parse_rows<Work>("works.csv", files.works)
  for work in works {
    if not stretches.any(stretch => stretch.span().overlaps(work.span())) {
      fail Invalid { file: "works.csv", problem: "{work.name} isn't on any stretch" }
    }
  }

  sensors = parse_rows<Sensor>("sensors.csv", files.sensors)
  var names = Set<Text>()
  for sensor in sensors {
    if names.has(sensor.name) {
      fail Invalid { file: "sensors.csv", problem: "{sensor.name} is listed twice" }
    }

    names.add(sensor.name)

    // This too is likely to be a mistyped mileage, and its heat would count nowhere.
    if not stretches.any(stretch => is_in_reach(sensor, stretch, policy)) {
      fail Invalid { file: "sensors.csv", problem: "{sensor.name} isn't near any stretch" }
    }
  }

  Desk { policy, stretches: stretches.sorted_by(stretch => stretch.from.yards), works, sensors }
}

pub fn parse_rows<T: csv.Csv + Owned>(file: Str, text: Str) -> List<T> {
  if text.is_blank() { fail Invalid { file, problem: "it has no header row" } }

  csv.decode<T>(text, ',', csv.RecordOptions { trim_cells: true }) catch e {
    fail Invalid { file, problem: "{e}" }
  }
}
