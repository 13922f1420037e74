// Compares a restriction's row with a model that's written from the rules of holding. The model
// goes a minute at a time, forgets nothing, has no files, and is never restarted.
import io
import random
import sim
import system { FakeDisk }
import tasks
import ./mill { Mill, over_mill, save_mill, save_policy, save_sensors, sun_and_shade }
import ./samples { gave, log_entry, reopened_shift, report }
import ./shift { Shift }

with Fs, Disk, FileInfo, FileControl = FakeDisk.new()

const measures: List<Measure> = [:patrol, :speed(60), :speed(20)]
const names: List<Text> = ["Sun", "Shade"]

// A sensor's state at the start of a minute. `age` is that of its last reading.
data Heard { celsius: Int? = none, age: Int = 0, is_faulty: Bool = false }

data Model {
  minutes: List<List<Heard>>,  // The last is the present.
  margin: Int = 0,
  wait: Int = 0,
}

// How many of Mill's limits are reached.
fn level_at(celsius: Int) -> Int { [46, 50, 54].count(limit => celsius >= limit) }

// Readings are fresh for 3 minutes, so one that's 3 minutes old goes stale during that minute.
fn level_of(sensors: [Heard], margin: Int, is_whole_minute: Bool) -> Int {
  var level = 0
  for sensor in sensors {
    if sensor.celsius is some(celsius) { level = max(level, level_at(celsius + margin)) }
    is_stale = sensor.age > 3 or (sensor.age == 3 and is_whole_minute)
    if sensor.celsius is none or sensor.is_faulty or is_stale { level = max(level, level_at(53)) }
  }

  level
}

fn Model.needed(self) -> Int { level_of(@minutes[@minutes.size - 1], 0, false) }

// The holding level after this many more minutes like the present one.
fn Model.holding(self, ahead: Int) -> Int {
  present = @minutes.size - 1
  var level = level_of(@minutes[present], @margin, false)
  for minute in present + ahead - @wait..present {
    level = max(level, level_of(@minutes[minute], @margin, true))
  }

  level
}

fn Model.wait_for(self, level: Int) -> End? {
  if @needed() >= level or @holding(0) < level { return none }

  for ahead in 1..=@wait {
    if @holding(ahead) < level { return :at(Clock.now() + 1m * ahead) }
  }

  :no_end
}

// Each sensor gives a reading, an error code or nothing. With `is_rough`, it may date a line ahead
// of `read_at`, when it's first read. One whose date has come by then is rightly believed.
fn Model.next_minute(
  edit self,
  edit rng: random.Rng,
  warmth: Int,
  is_rough: Bool,
  read_at: Moment,
) {
  _ = tasks.sleep(1m)
  var sensors = @minutes[@minutes.size - 1]
  for index, edit sensor in sensors {
    sensor.age += 1
    match rng.below(40) {
      0 => {
        report(names[index], "-127")
        sensor.is_faulty = true
      }
      1 if is_rough => {
        io.append_lines("readings.csv", "{read_at + 1m * (2 + rng.below(9))},{names[index]},9\n")
        sensor.is_faulty = true
      }
      30..=39 => {}
      else => {
        celsius = warmth + rng.below(4)
        report(names[index], "{celsius}")
        sensor = Heard { celsius }
      }
    }
  }

  @minutes.push(sensors)
}

fn Model.change_policy(edit self, edit rng: random.Rng) {
  (@margin, @wait) = ([0, 2, 5][rng.below(3)], [0, 2, 5, 20, 120][rng.below(5)])
  save_policy(@mill())
}

fn Model.mill(self) -> Mill {
  Mill { sensors: sun_and_shade, fallback: 53, fresh_minutes: 3, margin: @margin, wait: @wait }
}

// The logger loses the top of its file, or all of it. With `is_rough`, it may lose any lines.
fn lose_lines(edit rng: random.Rng, is_rough: Bool) {
  text = io.read_text("readings.csv")
  var lines = text.lines().map(line => "{line}\n")
  from = if is_rough { rng.below(lines.size + 1) } else { 0 }
  lines.remove_range(from, min(from + rng.below(20), lines.size))
  io.save("readings.csv", lines.join(""))
}

fn level_planned(shift: Shift) -> Int {
  shift.watch.outlook.planned.map(planned => (measures.find(planned.measure) else -1) + 1).max()
    else 0
}

// On a rough day, the program may hold more than the model does, or for longer, but never less.
fn Model.compare(self, shift: Shift, in_force: Int, is_rough: Bool) {
  level = max(@needed(), min(@holding(0), in_force))
  status = shift.items.first_where(item => item.order is not none)?.status
  shown: End? = if status is some(:cooling(ends)) { ends } else { none }
  if is_rough {
    expect level_planned(shift) >= level
    if @wait_for(in_force) is some(due) and shown is some(ends) { expect later(ends, due) == ends }
  } else {
    expect level_planned(shift) == level and shown == @wait_for(in_force)
    expect (status is some(:can_lift | :walk_first)) == (level == 0)
  }
}

test "no restart, and no loss of lines, shortens a wait" (seed: u64, is_rough: Bool) {
  sim.set_max_delay(0ms)
  _ = tasks.sleep(Clock.now().round_up(1m) - Clock.now())
  var rng = random.new(seed), model = Model { minutes: List.filled(121, [Heard {}, Heard {}]) }
  save_mill(model.mill())
  io.save("readings.csv", "")
  in_force = 1 + rng.below(3)
  log_entry(Clock.now(), :imposed, 1, over_mill(measures[in_force - 1]))

  var shift = reopened_shift(), warmth = 40
  for _ in 0..60 {
    if rng.below(8) == 0 { warmth = 38 + rng.below(18) }
    if rng.below(8) == 0 { model.change_policy(edit rng) }
    if rng.below(4) == 0 { lose_lines(edit rng, is_rough) }

    // The screen may be closed for a few minutes, in which the logger keeps its lines.
    is_restart = rng.below(4) == 0
    minutes = if is_restart { rng.below(6) } else { 1 }
    read_at = Clock.now() + 1m * minutes
    for _ in 0..minutes { model.next_minute(edit rng, warmth, is_rough, read_at) }

    if is_restart { shift = reopened_shift() } else { shift.handle(:refresh) }
    model.compare(shift, in_force, is_rough)
  }
}

// A level that the screen showed for a silent sensor, with the margin, and when.
data Shown { level: Int, at: Moment }

fn note_silence(shift: Shift, edit seen: List<Shown>) {
  rail = shift.watch.outlook.sections[0].rail
  if rail.source is :fallback {
    celsius = rail.celsius.to_int(:floor)
    seen.push(Shown {
      level: level_at(if celsius > 50 { celsius + 2 } else { 50 }),
      at: Clock.now(),
    })
  }
}

// The logger sends some or all of the lines that it has held back, in any order.
fn send_some(edit rng: random.Rng, edit unsent: List<Text>) {
  rng.shuffle(edit unsent)
  kept = if rng.below(2) == 0 { 0 } else { rng.below(unsent.size + 1) }
  io.append_lines("readings.csv", unsent.split_off(kept).join(""))
}

test "no late lines take back a silence that was shown, or its heat" (seed: u64) {
  sim.set_max_delay(0ms)
  save_mill(Mill { fresh_minutes: 2 })
  log_entry(Clock.now() - 1m, :imposed, 1, over_mill(:speed(20)))
  gave("Mill", "56", from: 0)
  var rng = random.new(seed), shift = reopened_shift(), seen = List<Shown>(), unsent = List<Text>()
  for _ in 0..40 {
    _ = tasks.sleep(1s * (1 + rng.below(90)))
    unsent.push("{Clock.now()},Mill,{["30", "30", "30", "52", "56", "ERR"][rng.below(6)]}\n")
    shift.handle(:refresh)
    note_silence(shift, edit seen)

    // The sensor may be out of sensors.csv as its lines come, or the screen may be closed.
    is_taken_out = rng.below(8) == 0
    if is_taken_out {
      save_sensors([])
      shift.handle(:refresh)
    }

    if rng.below(5) == 0 { send_some(edit rng, edit unsent) }
    if is_taken_out { save_sensors(Mill {}.sensors) }
    if rng.below(4) == 0 { shift = reopened_shift() } else { shift.handle(:refresh) }
    if rng.below(8) == 0 { lose_lines(edit rng, true) }

    for shown in seen.filter(shown => Clock.now() - shown.at < 20m) {
      expect shift.watch.outlook.holds.any(hold => {
        hold.precaution.measure.is_as_strict_as(measures[shown.level - 1])
          and later(hold.ends, :at(shown.at + 20m)) == hold.ends
      })
    }
  }
}
