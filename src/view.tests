// The screen's layout and keys. The tests in rules/ use the screen to check the desk's rules.
import codec
import io
import system { FakeDisk }
import tasks
import ./mill {
  Mill, evening_rows, mill_sends, over_mill, save_cooled_mill, save_evening, save_mill, save_policy,
  save_restricted_mill, save_sensors, sun_and_shade, without_holding,
}
import ./operator { Operator }
import ./samples {
  gave, lifted_numbers, log_entry, reopened_shift, report, speed, weather, why_it_cannot_start,
}

with Fs, Disk, FileInfo, FileControl = FakeDisk.new()

test "a restriction is imposed, falls due for a patrol and is inspected" {
  var operator = Operator(51, 51)
  expect operator.press("").contains("60 mph 0m0000y–2m0000y IMPOSE NOW")
  expect operator.press("i").contains("R1 60 mph 0m0000y–2m0000y in force")
  expect operator.wait(10m).contains("not yet 20:00")
  expect operator.wait(21m).contains("not yet LATE 1:00") and operator.press("").contains("1 LATE")
  expect operator.press("p").contains("30:00") and not operator.press("").contains("LATE")
}

test "an entry that can't be saved says so" {
  var operator = Operator(56, 30)
  Fs.free_bytes = 0
  expect operator.press("i").contains("NOT RECORDED") and operator.press("").contains("1 TO IMPOSE")
}

type Side = Int where 1 <= it <= 100

test "no keys but y take anything out of force, on a screen of any size" (
  choices: [u8; 12],
  width: Side,
  height: Side,
) {
  var operator = Operator(56, 51)
  operator.session.resize((width, height))
  keys = ["n", "i", "p", "l", "a", "\r", "\t", "+", "-", "\x1b[A", "\x1b[B", "\x1b[5~", "\x1b[6~"]
  for step, choice in choices {
    before = operator.screen.shift.log.register.orders.size
    if step == 6 { weather(30, 30) }
    operator.session.advance(1s)
    _ = operator.press(keys[choice % keys.size])
    expect operator.screen.shift.log.register.orders.size >= before
  }
}

test "each stretch shows its limits, and when it will cross the next" {
  var operator = Operator(44, 30)
  _ = operator.wait(9m)
  weather(46, 30)
  screen = operator.wait(30s)
  expect screen.contains("Cutting 0m0000y–1m0000y 46.0 45/50/55 patrol 60 mph in 19min")
  expect screen.contains("Moor 5m0000y–6m0000y 30.0 52/55/58 – –")
  expect operator.wait(15m).contains("Bank 1m0200y–2m0000y 50.0? 45/50/55 60 mph FALLBACK")
}

test "Tab moves the arrows to the stretches, which scroll, and where nothing can be recorded" {
  var operator = Operator(56, 30)
  operator.session.resize((80, 17))
  expect not operator.press("").contains("Moor")
  expect operator.press("\t\x1b[6~i").contains("› Moor")
  expect operator.press("").contains("0 in force")
  expect operator.press("ni").contains("1 in force")
}

test "the diagram shows sensors, restrictions and countdowns, and zooms in on the selection" {
  var operator = Operator(56, 30)
  screen = operator.press("i")
  expect screen.contains("Sensors ▾56 ▾30 ▾30 Line")
  expect screen.contains("Needed 20========== In force 20========== Patrol in R1 30:00")
  expect operator.press("++").contains("Sensors ▾56 ▾30 Line")
  expect operator.press("+++++++++-----").contains("Sensors ▾56 ▾30 ▾30 Line")
}

test "the diagram tells what's needed from what's in force, as the operator steps down" {
  var operator = Operator(56, 30)
  expect operator.press("").contains("Needed 20========== In force Patrol in")

  _ = operator.press("ip")
  weather(51, 30)
  screen = operator.wait(1s)
  expect screen.contains("Needed 60========== In force 20==========")
  expect screen.contains("60 mph 0m0000y–1m0000y can ease to")
  expect operator.press("ni").contains("Needed 60========== In force 20==========")
  expect operator.press("nl").contains("Last inspected 09:01.")
  expect operator.press("y").contains("Needed 60========== In force 60==========")
}

test "disturbed track is marked, and shows its own limits" {
  var operator = Operator(46, 30)
  io.append_lines("works.csv", "Tamping,0m,0m10ch,2000-01-01,,10\n")
  screen = operator.wait(1s)
  expect screen.contains("Line ##━") and screen.contains("Needed 20P-")
  expect screen.contains("↳ Tamping 0m0000y–0m0220y 46.0 35/40/45 20 mph")
}

const two_sensors = Mill { ..without_holding, sensors: sun_and_shade, fallback: 53 }

fn report_dead_sun() {
  io.append_lines("readings.csv", "{Clock.now() - 5h},Sun,20\n")
}

test "a stretch falls back if one of its sensors has died, or has never reported" {
  (fallback, shade, shown, needed) =
    each((53, "44", "53.0", "60 mph"), (53, "55", "55.0", "20 mph"), (30, "44", "44.0", "patrol"))
  save_mill(Mill { ..two_sensors, fallback })
  if each(true, false) { report_dead_sun() }
  report("Shade", shade)

  var operator = Operator.open()
  expect operator.press("").contains("{shown}? 46/50/54 {needed} FALLBACK")
  expect operator.press("").contains("{needed} 12m0000y–13m0000y IMPOSE NOW")
}

test "the fallback holds a restriction until the dead sensor reports, or is taken out" {
  save_mill(two_sensors)
  report_dead_sun()
  report("Shade", "44")
  var operator = Operator.open()
  expect operator.press("ily").contains("R1 is still needed")

  is_mended = each(true, false)
  if is_mended { report("Sun", "45") } else { save_sensors(["Shade,12m30ch"]) }
  screen = operator.wait(1s)
  expect screen.contains(if is_mended { "45.0 46/50/54 – –" } else { "44.0 46/50/54 – –" })
  expect screen.contains("R1 60 mph 12m0000y–13m0000y can lift")
}

test "a projection from the sensor that's left doesn't hide the fallback" {
  save_mill(two_sensors)
  report("Shade", "42")
  var operator = Operator.open()
  _ = operator.wait(10m)
  report("Shade", "44")
  expect operator.wait(1s).contains("53.0? 46/50/54 60 mph FALLBACK, 20 mph in 49min")
}

// P1 is needed, and its last inspection is dated this far ahead of the clock.
fn inspected_ahead(lead: Duration) -> Operator {
  save_mill(without_holding)
  report("Mill", "47")
  log_entry(Clock.now() - 10m, :imposed, 1, over_mill(:patrol))
  log_entry(Clock.now() + lead, :inspected, 1, over_mill(:patrol))
  Operator.open()
}

test "an inspection that's dated tomorrow shows CLOCK? until there's a new one" {
  var operator = inspected_ahead(24h)
  screen = operator.press("")
  expect screen.contains("2 Mar CLOCK?") and screen.contains("P1 CLOCK?")
  expect screen.contains("1 LATE")
  expect operator.press("p").contains("P1 1:00:00")

  operator = Operator.open()
  expect not operator.press("").contains(each("CLOCK?", "LATE"))
}

test "an inspection is believed once the clock is within a minute of it" {
  var operator = inspected_ahead(61s)
  expect operator.press("").contains("P1 CLOCK?")
  expect operator.wait(1s).contains("P1 1:01:00")
  expect operator.wait(30s).contains("P1 1:00:30") and not operator.press("").contains("LATE")
}

test "any entry that's dated ahead raises the alarm, even under a restriction that's on time" (
  seconds: u32,
  is_inspection: Bool,
) {
  (crawl, ahead) = (speed(20, 0, 1760), Clock.now() + 3m + 1s * seconds)
  log_entry(if is_inspection { Clock.now() } else { ahead }, :imposed, 1, crawl)
  if is_inspection { log_entry(ahead, :inspected, 1, crawl) }
  log_entry(Clock.now(), :imposed, 2, speed(60, 0, 3520))

  var operator = Operator(56, 51)
  screen = operator.press("n")
  expect screen.contains("1 LATE") and screen.contains("› R1")
  expect screen.contains("Patrol in R1 CLOCK?") and screen.count("CLOCK?") == 2
  expect not operator.press("p").contains("CLOCK?") and not operator.press("").contains("LATE")
}

test "the warning of a missing log stays until an entry is saved" {
  var operator = Operator(56, 30)
  expect operator.wait(1h).contains("No log was found")
  Fs.free_bytes = 0
  expect operator.press("pli").contains("No log was found")
  Fs.free_bytes = 100_000
  expect not operator.press("i").contains("No log was found")
}

// What Mill needs at one temperature is selected, and then the rail goes to another.
fn overtaken(from: Str, to: Str) -> Operator {
  save_mill(without_holding)
  report("Mill", from)
  var operator = Operator.open()
  _ = operator.wait(1m)
  report("Mill", to)
  for _ in 0..3 { _ = operator.wait(1m) }
  operator
}

test "a proposal that's withdrawn as the rail cools can still be recorded" {
  var operator = overtaken("54.0", "53.9")
  var screen = operator.press("")
  expect screen.contains("› 20 mph 12m0000y–13m0000y withdrawn 60 mph 12m0000y–13m0000y IMPOSE NOW")
  expect screen.contains("1 TO IMPOSE") and screen.contains("Needed 60=")

  screen = operator.press("i")
  expect screen.contains("R1 imposed: 20 mph") and not screen.contains("withdrawn")
  expect screen.contains("60 mph 12m0000y–13m0000y can ease to")
}

test "recording one that's withdrawn as the rail warms doesn't hide what it needs now" {
  var operator = overtaken("53.9", "54.0")
  screen = operator.press("i")
  expect screen.contains("R1 imposed: 60 mph") and screen.contains("1 TO IMPOSE")
  expect screen.contains("20 mph 12m0000y–13m0000y IMPOSE NOW")
}

test "a key that moves in its list drops a withdrawn row, even if it's the only one" {
  var operator = overtaken("54.0", "30")
  expect operator.press("\t\x1b[B\t+-").contains("› 20 mph 12m0000y–13m0000y withdrawn")
  expect not operator.press("").contains("TO IMPOSE")

  _ = operator.press(each("\x1b[A", "\x1b[B", "\x1b[5~", "\x1b[6~", "n"))
  expect operator.screen.shift.items.is_empty() and not operator.wait(1s).contains("withdrawn")
}

test "a longer interval clears LATE at once, unless it's longer than a patrol's" {
  save_cooled_mill()
  var operator = Operator.open([over_mill(:speed(20))], ago: 40m)
  save_policy(Mill { ..without_holding, restricted_patrol_minutes: 61 })
  var screen = operator.wait(1s)
  expect screen.contains("Changes not loaded: policy.json: restricted_patrol_minutes")
  expect screen.contains("R1 LATE 10:01")

  save_policy(Mill { ..without_holding, restricted_patrol_minutes: 60 })
  screen = operator.wait(1s)
  expect not screen.contains("Changes not loaded")
  expect screen.contains("R1 19:58") and screen.contains("can lift")
}

test "a folder from before there were waits opens, and its last reading counts" {
  save_mill()
  io.save(
    "last_readings.csv",
    "time,sensor,celsius,is_faulty\n{Clock.now() - 9m},Mill,56.0,false\n",
  )
  gave("Mill", "40", from: 8)
  var operator = Operator.open([over_mill(:speed(20))])
  expect operator.lists(["R1 20 mph wait 12min"])
}

test "if the log can't be saved, a lifts none of them" {
  save_evening()
  var operator = Operator.open(evening_rows())
  Fs.free_bytes = 0
  screen = operator.press("ay")
  expect screen.contains("R1, R2 and P3 STILL IN FORCE. NOT RECORDED.")
  expect agrees_with_log(screen) and lifted_numbers() == [] and not screen.contains(log_warning)

  Fs.free_bytes = 100_000
  expect operator.press("ay").contains("R1, R2 and P3 lifted.") and lifted_numbers() == [1, 2, 3]
}

// Whether the screen says that just what the log has was lifted, of the evening's three rows.
fn agrees_with_log(screen: Str) -> Bool {
  match lifted_numbers() {
    [] => not screen.contains("lifted") and screen.contains("3 in force")
    [1] => screen.contains("R1 lifted:") and screen.contains("2 in force")
    [1, 2, 3] => screen.contains("R1, R2 and P3 lifted.") and screen.contains("0 in force")
    else => false
  }
}

const log_warning = "log.csv may show a lift that wasn't recorded"

test "the screen and the log agree on a lift, whichever call to the disk fails" {
  save_evening()
  var operator = Operator.open(evening_rows())
  _ = operator.press(each("a", "l"))
  Fs.failing_calls = [each(0..50)]
  screen = operator.press("y")
  Fs.failing_calls = []
  expect agrees_with_log(screen) and not screen.contains(log_warning)
}

test "if a failed save can't be undone, the screen warns until it has been" {
  save_evening()
  var operator = Operator.open(evening_rows())
  _ = operator.press(each("a", "l"))
  Fs.syncs_before_failure = 1  // The new file is synced, but its name isn't.
  screen = operator.press("y")
  expect screen.contains("NOT RECORDED")
    and screen.contains("3 in force")
    and lifted_numbers() != []
  expect screen.contains(log_warning) and operator.wait(1s).contains(log_warning)

  Fs.syncs_before_failure = none
  later = if each(true, false) { operator.wait(1s) } else { operator.press("p") }
  expect agrees_with_log(later) and not later.contains(log_warning)
  expect reopened_shift().log.register.orders.size == 3
}

test "the line of keys fits at 80 columns" {
  var operator = Operator(30, 30)
  expect operator.press("")
    .ends_with("n next i impose p patrolled l lift a lift all tab list + in - out q quit")
}

fn save_cool_mill_and_hot_sun() {
  save_restricted_mill()
  gave("Mill", "30")
  gave("Sun", "58")
}

test "a sensor that's within reach of no stretch stops the start" {
  save_cool_mill_and_hot_sun()
  io.append_lines("sensors.csv", "Sun,{each("112m880y", "13m221y", "11m1539y")}\n")
  expect why_it_cannot_start() == "sensors.csv: Sun isn't near any stretch"
}

test "one at the edge of the reach counts, and one that isn't listed doesn't" {
  save_cool_mill_and_hot_sun()
  (row, status) =
    each(("Sun,13m220y\n", "in force"), ("Sun,11m1540y\n", "in force"), ("", "can lift"))
  io.save("sensors.csv", Mill {}.files().sensors + row)
  var operator = Operator.open()
  expect operator.status() == status
}

test "a stray sensor that's added later is named, and nothing is lifted until it's taken out" {
  save_cool_mill_and_hot_sun()
  var operator = Operator.open()
  name = each("Sun", "Wexcombeviaductnorth")
  io.append_lines("sensors.csv", "{name},112m880y\n")
  expect operator.wait(1s).contains("sensors.csv: {name} isn't near any stretch")
  expect operator.press(each("ly", "ay")).contains("Mend sensors.csv") and lifted_numbers() == []

  save_sensors(["Mill,12m880y"])
  expect not operator.wait(1s).contains("Changes not loaded")
  expect operator.press("ly").contains("R1 lifted")
}

// R1 is a 60, and Mill gave 30 until two minutes ago.
fn before_bad_line() -> Operator {
  save_restricted_mill(60)
  gave("Mill", "30", to: 1)
  Operator.open()
}

fn Operator.shows_silence(edit self) -> Bool {
  screen = @wait(1s)
  screen.contains("No fresh reading from Mill")
    and screen.contains("50.0? 46/50/54 60 mph FALLBACK")
    and @status() == "in force"
}

test "a bad line's silence lasts until a reading that's dated later, even once the line is gone" {
  var operator = before_bad_line()
  mill_sends([(5s, "ERR"), (each(1m, 5s), "30")])
  expect operator.shows_silence()

  io.save("readings.csv", "{Clock.now() - 36s},Mill,30\n")
  operator = Operator.open()
  expect operator.shows_silence()

  mill_sends([(0s, "30")])
  expect operator.wait(1s).contains("30.0 46/50/54 – –") and operator.status() == "wait 20min"
}

test "that holds of a sensor whose first line is bad" {
  save_restricted_mill(60)
  mill_sends([(5s, "ERR")])
  _ = reopened_shift()
  io.save("readings.csv", "{Clock.now() - 35s},Mill,30\n")
  var operator = Operator.open()
  expect operator.shows_silence()
}

test "a reading that's resent, or in a file that's newest first, ends no bad line's silence" {
  var operator = before_bad_line()
  lines = io.read_text("readings.csv").lines().map(line => "{line}\n")
  bad = each("{Clock.now() - 5s},Mill,ERR", "noon,Mill,30", "9999-01-01T00:00:00Z,Mill,30") + "\n"
  is_resent = each(true, false)
  rewritten = if is_resent { lines + [bad] + lines.last_items(1) } else { [bad] + lines.reversed() }
  io.save("readings.csv", rewritten.join(""))
  if each(true, false) { operator = Operator.open() }
  expect operator.shows_silence()
}

test "a bad line that comes late silences nothing, but counts as the fallback until the next" {
  var operator = before_bad_line()
  mill_sends([(330s, "ERR")])
  if each(true, false) { operator = Operator.open() }
  expect operator.wait(1s).contains("30.0 46/50/54 – –") and operator.status() == "wait 15min"

  io.save("readings.csv", "")
  operator = Operator.open()
  expect operator.status() == "wait 15min"
}

test "the next new reading ends the silence of a line whose date can't be believed" {
  var operator = before_bad_line()
  date = each("9999-01-01T00:00:00Z", "noon", "{Clock.now() + 61s}")
  io.append_lines("readings.csv", "{date},Mill,ERR\n")
  operator = Operator.open()
  expect operator.shows_silence()

  mill_sends([(0s, "30")])
  expect operator.wait(1s).contains("30.0 46/50/54 – –") and operator.status() == "wait 20min"

  // It's no different when it's read again, even after its date.
  _ = tasks.sleep(2m)
  operator = Operator.open()
  expect operator.status() == "wait 18min"
}

test "while the folder is away, no entry is recorded, and all is saved once it's back" {
  save_cool_mill_and_hot_sun()
  var operator = Operator.open()
  log = io.read_text("log.csv")

  // The screen was opened on ".", which goes with the folder.
  io.rename("/here", "/away")
  _ = tasks.sleep(1m)
  mill_sends([(0s, "31")])
  screen = operator.press(each("p", "ly", "ay"))
  expect screen.contains("NOT RECORDED") and screen.contains("restart to record anything")
  expect not screen.contains("don't restart") and io.read_text("log.csv") == log

  io.rename("/away", "/here")
  expect not operator.wait(1s).contains("restart")
  expect io.read_text("last_readings.csv").contains("31.0")
  expect operator.press("ly").contains("R1 lifted")
}

// R1 has 18 minutes to wait as the screen is closed, and readings.csv is then emptied.
fn close_while_waiting() {
  save_restricted_mill()
  gave("Mill", "56", to: 2)
  gave("Mill", "30", from: 2)
  _ = reopened_shift()
  io.save("readings.csv", "")
}

test "a wait isn't lost to a changed letter in cooling.dat" {
  close_while_waiting()
  io.save("cooling.dat", io.read("cooling.dat").replace("Mill", "Mall"))
  expect why_it_cannot_start() == "cooling.dat: it's damaged"
}

test "a cooling.dat from before it had a checksum opens with its wait" {
  close_while_waiting()
  if each(true, false) {
    saved =
      "823e7ee4ee6062444d696c6c838422723e679b1eccbee1909f6806a2023315fa9b1930021e3c10e236a16806"
        + "192c011e3c1e093ea168061e3c1e093ea16806"
    io.save("cooling.dat", codec.from_hex(saved) else panic("that's hex"))
  }

  _ = tasks.sleep(1s)
  var operator = Operator.open()
  expect operator.status() == "wait 18min"
}
