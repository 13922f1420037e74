import clock { FakeClock }
import random
import sim
import system { FakeDisk }
import tasks
import ./mill { save_mill }
import ./samples { patrol, reopened_watch, report, restarted, save_desk, speed, weather }

with Fs, Disk, FileInfo, FileControl = FakeDisk.new()

fn watching(cutting: Int, bank: Int) -> Watch {
  save_desk()
  weather(cutting, bank)
  reopened_watch()
}

test "the plan follows the readings" {
  var watch = watching(40, 40)
  expect watch.outlook.planned == [] and watch.warnings() == []

  weather(56, 51)
  watch.refresh()
  expect watch.outlook.planned == [speed(20, 0, 1760), speed(60, 0, 3520)]
}

test "when the readings stop, the plan falls back" {
  var watch = watching(20, 20)
  _ = tasks.sleep(16m)
  watch.refresh()
  expect watch.outlook.planned == [speed(60, 0, 3520), patrol(8800, 10_560)]
  expect watch.warnings() == ["No fresh reading from C, B, M"]
}

test "a new work record is picked up, and a mistake after it leaves it standing" {
  var watch = watching(40, 40)
  io.append_lines("works.csv", "Tamping,0m,0m100y,2000-01-01,,10\n")
  watch.refresh()
  expect watch.outlook.planned == [speed(60, 0, 100)]

  io.remove("works.csv")
  watch.refresh()
  expect watch.outlook.planned == [speed(60, 0, 100)]
  expect watch.warnings() == ["Changes not loaded: works.csv: no such file or folder"]

  save_desk()
  watch.refresh()
  expect watch.outlook.planned == [] and watch.warnings() == []
}

test "a work starts at local midnight, with no change to the files" {
  save_desk()
  local = zone.parse_posix("AEST-10") else panic("that's a zone")
  io.append_lines("works.csv", "Tamping,0m,0m100y,2027-03-02,,5\n")
  var watch = open(DeskFolder("."), local)
  _ = tasks.sleep((time.parse("2027-03-01T13:59:59Z") else panic("that's a time")) - Clock.now())
  watch.refresh()
  expect not watch.outlook.planned.has(speed(20, 0, 100))

  _ = tasks.sleep(1s)
  watch.refresh()
  expect watch.outlook.planned.has(speed(20, 0, 100))
}

test "a restart doesn't make a faulty sensor's last reading fresh" {
  var watch = watching(30, 30)
  report("C", "-127")
  watch.refresh()
  expect restarted().outlook.planned == [speed(60, 0, 1760)]
}

test "a silent sensor stops counting when it's taken out of sensors.csv" {
  _ = watching(56, 30)
  expect restarted().outlook.planned == [speed(20, 0, 1760)]

  io.save("sensors.csv", "name,at\nB,1m100y\nM,5m880y\n")
  expect restarted().outlook.planned == []
}

test "readings that can't be saved still count, with a warning, and are saved once they can be" {
  var watch = watching(30, 30)
  weather(56, 30)
  Fs.free_bytes = 0
  watch.refresh()
  expect watch.outlook.planned == [speed(20, 0, 1760)]
  expect watch.warnings().any(warning => warning.starts_with("Can't save last_readings.csv"))

  Fs.free_bytes = 100_000
  watch.refresh()
  expect watch.warnings() == [] and restarted().outlook.planned == [speed(20, 0, 1760)]
}

test "reading old lines again after the clock is put back doesn't cool the rail"
    with Clock = FakeClock.new() {
  _ = watching(30, 30)
  _ = tasks.sleep(1h)
  var watch = watching(56, 30)
  Clock.ms -= 1h.ms()
  if each(false, true) {
    watch = reopened_watch()
  } else {
    io.save("readings.csv", "time,sensor,celsius\n" + io.read_text("readings.csv"))
    watch.refresh()
  }

  expect watch.outlook.sections[0].rail == heat.Temperature { celsius: 56, source: :fallback }

  weather(40, 30)
  watch.refresh()
  expect watch.outlook.planned == [] and restarted().outlook.planned == []
}

test "a dead sensor isn't fresh again after the clock is put back" with Clock = FakeClock.new() {
  var watch = watching(30, 30)
  _ = tasks.sleep(each(0m, 1h))
  watch.refresh()
  Clock.ms -= 1h.ms()
  for _ in 0..8 {
    watch.refresh()
    expect watch.outlook.sections[0].rail == heat.Temperature { celsius: 50, source: :fallback }
    expect reopened_watch().outlook == watch.outlook
    _ = tasks.sleep(10m)
  }
}

// The logger drops its oldest line, so the rest are read again.
fn trim_file() {
  lines = io.read_text("readings.csv") catch io.Error { reason: :missing, .. } { "" }
  io.save("readings.csv", lines.cut('\n').1 else "")
}

test "an old bad line doesn't silence its sensor when it's read again" {
  var watch = watching(30, 30)
  io.append_lines("readings.csv", each("{Clock.now()},C,-127\n", "noon,C,30\n"))
  weather(31, 30)
  watch.refresh()
  trim_file()
  watch.refresh()
  expect watch.outlook.planned == []
}

fn Watch.read_again(edit self) {
  if each(false, true) {
    self = reopened_watch()
  } else {
    trim_file()
    @refresh()
  }
}

test "a line that was skipped for its date doesn't cool the rail when it's read again" {
  var watch = watching(30, 30)
  for minutes in [10, 20, 60] {
    io.append_lines("readings.csv", "{Clock.now() + 1m * minutes},C,30\n")
  }

  weather(56, 30)
  watch.refresh()
  _ = tasks.sleep(each(30m, 1h))
  watch.read_again()
  expect watch.outlook.sections[0].rail == heat.Temperature { celsius: 56, source: :fallback }
}

test "nor does one from before the clock was put back" with Clock = FakeClock.new() {
  var watch = watching(30, 30)
  weather(31, 30)
  watch.refresh()
  Clock.ms -= 1h.ms()
  if each(false, true) { watch.refresh() }
  weather(56, 30)
  watch.refresh()
  _ = tasks.sleep(1h)
  watch.read_again()
  expect watch.outlook.sections[0].rail == heat.Temperature { celsius: 56, source: :fallback }
}

test "a hot line from while the screen was closed counts, above a repeated misdated one or below" {
  var watch = watching(30, 30)
  glitch = "2106-02-07T06:28:15Z,C,0\n"
  io.append_lines("readings.csv", glitch)
  watch.refresh()
  weather(56, 30)
  is_repeated = each(false, true)
  if is_repeated { io.append_lines("readings.csv", glitch) }
  expect reopened_watch().outlook.sections[0].rail
    == heat.Temperature { celsius: 56, source: if is_repeated { :fallback } else { :measured } }

  weather(30, 30)
  expect reopened_watch().outlook.planned == []
}

test "a hot line above a misdated one counts even if last_readings.csv is lost" {
  var watch = watching(56, 30)
  io.append_lines("readings.csv", "{Clock.now() + 1h},C,30\n")
  watch.refresh()
  _ = tasks.sleep(1h)
  io.remove("last_readings.csv")
  expect reopened_watch().outlook.sections[0].rail
    == heat.Temperature { celsius: 56, source: :fallback }
}

test "a misdated line that's repeated while the screen is closed silences its sensor again" {
  var watch = watching(30, 30)
  glitch = "2106-02-07T06:28:15Z,C,{each("0", "ERR")}\n"
  io.append_lines("readings.csv", glitch)
  weather(30, 30)
  watch.refresh()
  io.append_lines("readings.csv", glitch)
  expect reopened_watch().outlook.planned == [speed(60, 0, 1760)]
}

test "a bad line from before the clock was put back doesn't hide the new readings"
    with Clock = FakeClock.new() {
  var watch = watching(30, 30)
  report("C", "ERR")
  watch.refresh()
  Clock.ms -= 1h.ms()
  if each(false, true) { watch = restarted() }
  for _ in 0..70 {
    weather(30, 30)
    watch.refresh()
    expect watch.outlook.planned == []
  }
}

test "in a folder from before bad lines were saved, an old one silences nothing" {
  var watch = watching(30, 30)
  io.append_lines("readings.csv", each("{Clock.now()},C,-127\n", "noon,C,30\n"))
  weather(31, 30)
  watch.refresh()
  io.remove("bad_lines.csv")
  expect reopened_watch().outlook == watch.outlook
}

type Side = sun | shade
type Warmth = Int where 0 <= it <= 3
type Lead = Int where 2 <= it <= 60  // in minutes

type Event =
  | send(Side, Warmth)
  | send_error(Side)
  | send_misdated(Side, Lead)
  | fall_quiet
  | trim_file
  | empty_file
  | remove_file
  | restart

data Heard { at: Moment, celsius: Int, is_faulty: Bool = false }

fn Heard.is_fresh(self) -> Bool { not @is_faulty and Clock.now() - @at <= 15m }

// The model has no files, and is never restarted.
fn model_celsius(heard: Map<Side, Heard>) -> Int? {
  is_measured = Side.all.all(side => heard.get(side)?.is_fresh() else false)
  var counted = heard.map((_, last) => last.celsius)
  if not is_measured { counted.push(50) }
  counted.max()
}

fn Watch.refresh_and_compare(edit self, heard: Map<Side, Heard>) {
  @refresh()
  expect @outlook.sections[0].rail.celsius.to_int(:floor) == model_celsius(heard)
  expect @desk.sensors.map(sensor => not @is_silent(sensor))
    == Side.all.map(side => heard.get(side)?.is_fresh() else false)
}

fn compare_with_model(day: [Event], reads_twice: Bool) {
  save_desk()
  io.save("sensors.csv", "name,at\nsun,0m10ch\nshade,0m70ch\n")
  var watch = reopened_watch(), heard = Map<Side, Heard>()
  for event in day {
    _ = tasks.sleep(50s)
    match event {
      :send(side, warmth) => {
        celsius = 41 + 5 * warmth
        report(side.name, "{celsius}")
        heard[side] = Heard { at: Clock.now(), celsius }
      }
      :send_error(side) => {
        report(side.name, "-127")
        if edit heard.get(side) is some(last) { last.is_faulty = true }
      }
      :send_misdated(side, lead) => {
        // It's cooler than any good line, so it can't be mistaken for one.
        io.append_lines("readings.csv", "{Clock.now() + 1m * lead},{side.name},40\n")
        if edit heard.get(side) is some(last) { last.is_faulty = true }
      }
      :fall_quiet => _ = tasks.sleep(11m)
      :trim_file => trim_file()
      :empty_file => io.save("readings.csv", "")
      :remove_file => io.remove("readings.csv")
      :restart => watch = reopened_watch()
    }

    watch.refresh_and_compare(heard)

    // A blank line at the top makes it read the whole file again.
    if reads_twice and io.exists("readings.csv") {
      io.save("readings.csv", "\n" + io.read_text("readings.csv"))
      watch.refresh_and_compare(heard)
    }
  }
}

test "no loss of readings.csv, and no restart, changes a stretch's temperature" (day: [Event; 16]) {
  compare_with_model(day, each(false, true))
}

test "nor on a long day that mixes every kind of event" (seed: u64, reads_twice: Bool) {
  var kinds: List<Event> = [:fall_quiet, :trim_file, :empty_file, :remove_file, :restart]
  for side in Side.all {
    kinds.extend([:send(side, 0), :send(side, 2), :send(side, 3), :send_error(side)])
    kinds.extend([:send_misdated(side, 2), :send_misdated(side, 5)])
  }

  var rng = random.new(seed)
  compare_with_model(List.filled_by(30, _ => kinds[rng.below(kinds.size)]), reads_twice)
}

// What has been heard from Mill. This model too has no files, and is never restarted.
data Lines {
  good: List<Moment> = [],
  bad: List<Moment> = [],
  awaits_new_reading: Bool = false,  // after a line whose date can't be believed
}

// Returns a line of any kind, which may be late, or have been sent before.
fn Lines.draw(edit self, edit rng: random.Rng, has_undated: Bool, file: [Text]) -> Text {
  at = Clock.now() - 10s * rng.below(12)
  match rng.below(if has_undated { 8 } else { 6 }) {
    0 => {
      @bad.push(at)
      "{at},Mill,ERR\n"
    }
    1 | 2 if rng.choice(@good) is some(earlier) => "{earlier},Mill,30\n"
    6 | 7 => {
      @awaits_new_reading = true

      // Once the file has lost the last reading, a word-for-word repeat of an old line, with that
      // reading resent below it, would leave the same bytes as if nothing had come.
      may_repeat = @good.max() is some(newest) and file.has("{newest},Mill,30\n")
      tag = if may_repeat { "" } else { " at {Clock.now()}" }
      [
        "noon{tag},Mill,30\n",
        "9999-01-01T00:00:00Z,Mill,ERR{tag}\n",
        "{Clock.now() + 1h},Mill,30\n",
      ][rng.below(3)]
    }
    else => {
      if @good.all(earlier => earlier < at) { @awaits_new_reading = false }
      @good.push(at)
      "{at},Mill,30\n"
    }
  }
}

fn Lines.is_silent(self) -> Bool {
  newest = @good.max() else return true
  @awaits_new_reading or @bad.any(at => at >= newest) or Clock.now() - newest > 10m
}

// When the last dated bad line's silence ended.
fn Lines.recovered_at(self) -> Moment? {
  failed_at = try @bad.max()
  @good.filter(at => at > failed_at).min()
}

test "a sensor is silent just until it reports after its bad lines, however they come" (
  seed: u64,
  has_undated: Bool,
) {
  sim.set_max_delay(0ms)
  save_mill()
  var rng = random.new(seed), heard = Lines {}, file = List<Text>()
  var watch = reopened_watch()
  for _ in 0..40 {
    _ = tasks.sleep(20s)
    if rng.below(4) == 0 { file.remove_range(0, rng.below(file.size + 1)) }
    for _ in 0..rng.below(4) { file.push(heard.draw(edit rng, has_undated, file)) }

    // Only its place in the file says when an undated line came.
    if not has_undated and rng.below(4) == 0 { rng.shuffle(edit file) }
    io.save("readings.csv", file.join(""))
    if rng.below(3) == 0 { watch = reopened_watch() } else { watch.refresh() }

    expect watch.is_silent(watch.desk.sensors[0]) == heard.is_silent()
    if heard.recovered_at() is some(at) {
      expect watch.cooling_file.cooling.value.trails.get("Mill") is some(trail)
        and trail.silent_until >= at
    }
  }
}
