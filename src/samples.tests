// Values that the tests share.
import io
import tasks
import zone
import ./desk { Celsius, Desk }
import ./desk_folder { DeskFolder }
import ./logbook
import ./precaution { Measure, Mph, Precaution }
import ./readings { History, Reading }
import ./register { Action, Entry, Register }
import ./saved_rows
import ./shift { Shift }
import ./track { Span, Yards }
import ./watch { Watch }

pub fn speed(mph: Mph, from: Yards, to: Yards) -> Precaution {
  Precaution { span: Span { from, to }, measure: :speed(mph) }
}

pub fn patrol(from: Yards, to: Yards) -> Precaution {
  Precaution { span: Span { from, to }, measure: :patrol }
}

// Cutting and Bank are close enough to be joined, and Moor is far from both. Each has one sensor.
pub fn files() -> desk.Files {
  desk.Files {
    policy: """
      \{
        "line": "Test line", "fallback_c": 50, "fresh_minutes": 15, "trend_minutes": 30,
        "forecast_minutes": 180, "patrol_minutes": 60, "restricted_patrol_minutes": 30,
        "join_gap_yards": 440, "sensor_reach_yards": 100
      }
      """,
    stretches: """
      name,from,to,patrol_c,slow_c,slow_mph,crawl_c,crawl_mph
      Cutting,0m,1m,45,50,60,55,20
      Moor,5m,6m,52,55,60,58,20
      Bank,1m200y,2m,45,50,60,55,20
      """,
    works: "name,from,to,first_day,last_day,lower_by_c\n",
    sensors: "name,at\nC,0m880y\nB,1m880y\nM,5m880y\n",
  }
}

pub fn test_desk() -> Desk { Desk.parse(files()) }

pub fn noon() -> Moment { Moment.from_seconds(1_814_443_200) }  // on 1 July 2027, in UTC

// Readings that are ten minutes apart, of which the last is at noon.
pub fn history(temperatures: [Celsius]) -> History {
  var sensor = History()
  for index, celsius in temperatures {
    at = noon() - 10m * (temperatures.size - 1 - index)
    sensor.add(Reading { at, celsius }, test_desk().policy, noon())
  }

  sensor
}

// The same, from a sensor that then sent a line that was dated ahead.
pub fn faulty_history(temperatures: [Celsius]) -> History {
  var sensor = history(temperatures)
  sensor.add_misdated_line()
  sensor
}

// A register in which these were imposed at noon.
pub fn imposed(precautions: [Precaution]) -> Register {
  var book = Register.new()
  for subject in precautions {
    book.apply(Entry(noon(), :imposed, book.next_number, subject))
  }

  book
}

// Adds a reading to readings.csv, as the logger would.
pub fn report(sensor: Str, celsius: Str) {
  io.append_lines("readings.csv", "{Clock.now()},{sensor},{celsius}\n")
}

pub fn save_desk(saved: desk.Files = files()) {
  io.save("policy.json", saved.policy)
  io.save("stretches.csv", saved.stretches)
  io.save("works.csv", saved.works)
  io.save("sensors.csv", saved.sensors)
}

// A minute later, Cutting and Bank report these temperatures, and Moor reports that it's cool.
pub fn weather(cutting: Int, bank: Int) {
  _ = tasks.sleep(1m)
  report("C", "{cutting}")
  report("B", "{bank}")
  report("M", "30")
}

pub fn shift_with(cutting: Int, bank: Int) -> Shift {
  save_desk()
  weather(cutting, bank)
  reopened_shift()
}

// What the program would start with, from the files as they are.
pub fn reopened_watch() -> Watch { watch.open(DeskFolder("."), zone.Zone.new_utc()) }

pub fn reopened_shift() -> Shift { Shift(reopened_watch(), logbook.open(DeskFolder("."))) }

// The logger empties its file, and then the program is started again.
pub fn restarted() -> Watch {
  io.save("readings.csv", "")
  reopened_watch()
}

pub fn why_it_cannot_start() -> Text {
  _ = reopened_shift() catch e { return "{e}" }
  panic("it started")
}

pub fn add_to_policy(settings: Str) {
  io.save("policy.json", io.read_text("policy.json").replace("}", ", {settings} }"))
}

pub fn over_miles(measure: Measure, from: Int, to: Int) -> Precaution {
  Precaution { span: Span { from: 1760 * from, to: 1760 * to }, measure }
}

// Adds a reading for each minute from `from` minutes ago until `to` minutes ago, which is left out.
pub fn gave(sensor: Str, celsius: Str, from: Int = 120, to: Int = -1) {
  var lines = ""
  for ago in reverse to + 1..from + 1 { lines.add("{Clock.now() - 1m * ago},{sensor},{celsius}\n") }

  io.append_lines("readings.csv", lines)
}

// Adds an entry to log.csv, as an earlier shift would have.
pub fn log_entry(at: Moment, action: Action, number: Int, subject: Precaution) {
  var log = logbook.open(DeskFolder("."))
  log.record([Entry(at, action, number, subject)])
}

pub fn logged_lifts() -> List<Entry> {
  entries = saved_rows.load<Entry>(DeskFolder("."), :log) else panic("there's no log")
  entries.filter(entry => entry.action is :lifted)
}

pub fn lifted_numbers() -> List<Int> { logged_lifts().map(entry => entry.number) }
