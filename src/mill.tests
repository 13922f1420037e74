// The desk called Mill, on which most rules are tested.
import io
import ./desk
import ./precaution { Measure, Mph, Precaution }
import ./samples { gave, log_entry, over_miles, report, save_desk }

// By default it has one stretch, from 12m to 13m, and one sensor. Both are called Mill.
pub data Mill {
  stretches: List<Text> = [stretch_row("Mill", "12m", "13m")],
  sensors: List<Text> = ["Mill,12m880y"],
  fallback: Int = 50,
  fresh_minutes: Int = 10,
  restricted_patrol_minutes: Int = 30,
  margin: Int = 2,
  wait: Int = 20,
}

pub const without_holding = Mill { margin: 0, wait: 0 }

pub const sun_and_shade: List<Text> = ["Sun,12m10ch", "Shade,12m30ch"]

// It needs a patrol at 46, 60 mph at 50 and 20 mph at 54.
pub fn stretch_row(name: Str, from: Str, to: Str) -> Text { "{name},{from},{to},46,50,60,54,20" }

pub fn Mill.files(self) -> desk.Files {
  desk.Files {
    policy: @policy(),
    stretches: table_of("name,from,to,patrol_c,slow_c,slow_mph,crawl_c,crawl_mph", @stretches),
    works: table_of("name,from,to,first_day,last_day,lower_by_c", []),
    sensors: table_of("name,at", @sensors),
  }
}

// The margin and the wait are left out if they're 0, as they may be.
fn Mill.policy(self) -> Text {
  margin = if @margin == 0 { "" } else { ", \"cooling_margin_c\": {@margin}" }
  wait = if @wait == 0 { "" } else { ", \"cooling_minutes\": {@wait}" }
  """
    \{
      "line": "Test line", "fallback_c": {@fallback}, "fresh_minutes": {@fresh_minutes},
      "trend_minutes": 30, "forecast_minutes": 120, "patrol_minutes": 60,
      "restricted_patrol_minutes": {@restricted_patrol_minutes},
      "join_gap_yards": 440, "sensor_reach_yards": 220{margin}{wait}
    }
    """
}

fn table_of(header: Str, rows: [Text]) -> Text {
  "{header}\n" + rows.map(row => "{row}\n").join("")
}

pub fn save_mill(mill: Mill = Mill {}) { save_desk(mill.files()) }

// With R1 imposed over it a minute ago.
pub fn save_restricted_mill(mph: Mph = 20) {
  save_mill()
  log_entry(Clock.now() - 1m, :imposed, 1, over_mill(:speed(mph)))
}

// These change one file, and leave the others alone.
pub fn save_policy(mill: Mill) { io.save("policy.json", mill.policy()) }

pub fn save_sensors(rows: [Text]) { io.save("sensors.csv", table_of("name,at", rows)) }

// Stretches like Mill, a mile apart from 10m. Each has a sensor of its own name, which has given
// this temperature for two hours.
pub fn save_line(temperatures: [(Str, Str)]) {
  var mill = Mill { stretches: [], sensors: [] }
  for index, (name, celsius) in temperatures {
    mile = 10 + 2 * index
    mill.stretches.push(stretch_row(name, "{mile}m", "{mile + 1}m"))
    mill.sensors.push("{name},{mile}m40ch")
    gave(name, celsius)
  }

  save_mill(mill)
}

pub fn over_mill(measure: Measure) -> Precaution { over_miles(measure, 12, 13) }

// Mill gave 56 until its first 40, eight minutes ago.
pub fn save_waiting_mill() {
  save_mill()
  gave("Mill", "56", to: 8)
  gave("Mill", "40", from: 8)
}

// Adds these lines from Mill in one write. Each is dated that long ago.
pub fn mill_sends(lines: [(Duration, Str)]) {
  text = lines.map(((ago, celsius)) => "{Clock.now() - ago},Mill,{celsius}\n").join("")
  io.append_lines("readings.csv", text)
}

// Nothing is needed or held.
pub fn save_cooled_mill() {
  save_mill(without_holding)
  report("Mill", "30")
}

// Ash, Mill and Moor, which have cooled unless they're given other temperatures.
pub fn save_evening(ash: Str = "30", mill: Str = "30", moor: Str = "30") {
  save_line([("Ash", ash), ("Mill", mill), ("Moor", moor)])
}

// One over each of Ash, Mill and Moor.
pub fn evening_rows() -> List<Precaution> {
  [over_miles(:speed(60), 10, 11), over_miles(:speed(20), 12, 13), over_miles(:patrol, 14, 15)]
}
