// The screen's layout and keys. The tests in rules/ use the screen to check the desk's rules.
import codec
import io
import system { FakeDisk }
import tasks
import ./mill { evening_rows, mill_sends, over_mill, save_evening, save_mill, save_restricted_mill }
import ./operator { Operator }
import ./samples { gave, lifted_numbers, reopened_shift, weather, why_it_cannot_start }

with Fs, Disk, FileInfo, FileControl = FakeDisk.new()

test "an entry that can't be saved says so" {
  var operator = Operator(56, 30)
  Fs.free_bytes = 0
  expect operator.press("i").contains("NOT RECORDED") and operator.press("").contains("1 TO IMPOSE")
}

type Side = Int where 1 <= it <= 100

test "no keys but y take anything out of force, on a screen of any size" (
  choices: [u8; 12],
  width: Side,
  height: Side,
) {
  var operator = Operator(56, 51)
  operator.session.resize((width, height))
  keys = ["n", "i", "p", "l", "a", "\r", "\t", "+", "-", "\x1b[A", "\x1b[B", "\x1b[5~", "\x1b[6~"]
  for step, choice in choices {
    before = operator.screen.shift.log.register.orders.size
    if step == 6 { weather(30, 30) }
    operator.session.advance(1s)
    _ = operator.press(keys[choice % keys.size])
    expect operator.screen.shift.log.register.orders.size >= before
  }
}

test "each stretch shows its limits, and when it will cross the next" {
  var operator = Operator(44, 30)
  _ = operator.wait(9m)
  weather(46, 30)
  screen = operator.wait(30s)
  expect screen.contains("Cutting 0m0000y–1m0000y 46.0 45/50/55 patrol 60 mph in 19min")
  expect screen.contains("Moor 5m0000y–6m0000y 30.0 52/55/58 – –")
  expect operator.wait(15m).contains("Bank 1m0200y–2m0000y 50.0? 45/50/55 60 mph FALLBACK")
}

test "Tab moves the arrows to the stretches, which scroll, and where nothing can be recorded" {
  var operator = Operator(56, 30)
  operator.session.resize((80, 17))
  expect not operator.press("").contains("Moor")
  expect operator.press("\t\x1b[6~i").contains("› Moor")
  expect operator.press("").contains("0 in force")
  expect operator.press("ni").contains("1 in force")
}

test "the diagram shows sensors, restrictions and countdowns, and zooms in on the selection" {
  var operator = Operator(56, 30)
  screen = operator.press("i")
  expect screen.contains("Sensors ▾56 ▾30 ▾30 Line")
  expect screen.contains("Needed 20========== In force 20========== Patrol in R1 30:00")
  expect operator.press("++").contains("Sensors ▾56 ▾30 Line")
  expect operator.press("+++++++++-----").contains("Sensors ▾56 ▾30 ▾30 Line")
}

test "the diagram tells what's needed from what's in force, as the operator steps down" {
  var operator = Operator(56, 30)
  expect operator.press("").contains("Needed 20========== In force Patrol in")

  _ = operator.press("ip")
  weather(51, 30)
  screen = operator.wait(1s)
  expect screen.contains("Needed 60========== In force 20==========")
  expect screen.contains("60 mph 0m0000y–1m0000y can ease to")
  expect operator.press("ni").contains("Needed 60========== In force 20==========")
  expect operator.press("nl").contains("Last inspected 09:01.")
  expect operator.press("y").contains("Needed 60========== In force 60==========")
}

test "disturbed track is marked, and shows its own limits" {
  var operator = Operator(46, 30)
  io.append_lines("works.csv", "Tamping,0m,0m10ch,2000-01-01,,10\n")
  screen = operator.wait(1s)
  expect screen.contains("Line ##━") and screen.contains("Needed 20P-")
  expect screen.contains("↳ Tamping 0m0000y–0m0220y 46.0 35/40/45 20 mph")
}

test "the warning of a missing log stays until an entry is saved" {
  var operator = Operator(56, 30)
  expect operator.wait(1h).contains("No log was found")
  Fs.free_bytes = 0
  expect operator.press("pli").contains("No log was found")
  Fs.free_bytes = 100_000
  expect not operator.press("i").contains("No log was found")
}

test "a folder from before there were waits opens, and its last reading counts" {
  save_mill()
  io.save(
    "last_readings.csv",
    "time,sensor,celsius,is_faulty\n{Clock.now() - 9m},Mill,56.0,false\n",
  )
  gave("Mill", "40", from: 8)
  var operator = Operator.open([over_mill(:speed(20))])
  expect operator.lists(["R1 20 mph wait 12min"])
}

test "if the log can't be saved, a lifts none of them" {
  save_evening()
  var operator = Operator.open(evening_rows())
  Fs.free_bytes = 0
  screen = operator.press("ay")
  expect screen.contains("R1, R2 and P3 STILL IN FORCE. NOT RECORDED.")
  expect agrees_with_log(screen) and lifted_numbers() == [] and not screen.contains(log_warning)

  Fs.free_bytes = 100_000
  expect operator.press("ay").contains("R1, R2 and P3 lifted.") and lifted_numbers() == [1, 2, 3]
}

// Whether the screen says that just what the log has was lifted, of the evening's three rows.
fn agrees_with_log(screen: Str) -> Bool {
  match lifted_numbers() {
    [] => not screen.contains("lifted") and screen.contains("3 in force")
    [1] => screen.contains("R1 lifted:") and screen.contains("2 in force")
    [1, 2, 3] => screen.contains("R1, R2 and P3 lifted.") and screen.contains("0 in force")
    else => false
  }
}

const log_warning = "log.csv may show a lift that wasn't recorded"

test "the screen and the log agree on a lift, whichever call to the disk fails" {
  save_evening()
  var operator = Operator.open(evening_rows())
  _ = operator.press(each("a", "l"))
  Fs.failing_calls = [each(0..50)]
  screen = operator.press("y")
  Fs.failing_calls = []
  expect agrees_with_log(screen) and not screen.contains(log_warning)
}

test "if a failed save can't be undone, the screen warns until it has been" {
  save_evening()
  var operator = Operator.open(evening_rows())
  _ = operator.press(each("a", "l"))
  Fs.syncs_before_failure = 1  // The new file is synced, but its name isn't.
  screen = operator.press("y")
  expect screen.contains("NOT RECORDED")
    and screen.contains("3 in force")
    and lifted_numbers() != []
  expect screen.contains(log_warning) and operator.wait(1s).contains(log_warning)

  Fs.syncs_before_failure = none
  later = if each(true, false) { operator.wait(1s) } else { operator.press("p") }
  expect agrees_with_log(later) and not later.contains(log_warning)
  expect reopened_shift().log.register.orders.size == 3
}

test "the line of keys fits at 80 columns" {
  var operator = Operator(30, 30)
  expect operator.press("")
    .ends_with("n next i impose p patrolled l lift a lift all tab list + in - out q quit")
}

test "while the folder is away, no entry is recorded, and all is saved once it's back" {
  save_restricted_mill()
  gave("Mill", "30")
  var operator = Operator.open()
  log = io.read_text("log.csv")

  // The screen was opened on ".", which goes with the folder.
  io.rename("/here", "/away")
  _ = tasks.sleep(1m)
  mill_sends([(0s, "31")])
  screen = operator.press(each("p", "ly", "ay"))
  expect screen.contains("NOT RECORDED") and screen.contains("restart to record anything")
  expect not screen.contains("don't restart") and io.read_text("log.csv") == log

  io.rename("/away", "/here")
  expect not operator.wait(1s).contains("restart")
  expect io.read_text("last_readings.csv").contains("31.0")
  expect operator.press("ly").contains("R1 lifted")
}

// R1 has 18 minutes to wait as the screen is closed, and readings.csv is then emptied.
fn close_while_waiting() {
  save_restricted_mill()
  gave("Mill", "56", to: 2)
  gave("Mill", "30", from: 2)
  _ = reopened_shift()
  io.save("readings.csv", "")
}

test "a wait isn't lost to a changed letter in cooling.dat" {
  close_while_waiting()
  io.save("cooling.dat", io.read("cooling.dat").replace("Mill", "Mall"))
  expect why_it_cannot_start() == "cooling.dat: it's damaged"
}

test "a cooling.dat from before it had a checksum opens with its wait" {
  close_while_waiting()
  if each(true, false) {
    saved =
      "823e7ee4ee6062444d696c6c838422723e679b1eccbee1909f6806a2023315fa9b1930021e3c10e236a16806"
        + "192c011e3c1e093ea168061e3c1e093ea16806"
    io.save("cooling.dat", codec.from_hex(saved) else panic("that's hex"))
  }

  _ = tasks.sleep(1s)
  var operator = Operator.open()
  expect operator.status() == "wait 18min"
}
