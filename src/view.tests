// The screen's layout and keys. The tests in rules/ use the screen to check the desk's rules.
import io
import system { FakeDisk }
import ./mill { Mill, mill_sends, save_mill, stretch_row }
import ./operator { Operator }
import ./samples { gave, speed, weather }

with Fs, Disk, FileInfo, FileControl = FakeDisk.new()

type Side = Int where 1 <= it <= 100

test "no keys but y take anything out of force, on a screen of any size" (
  choices: [u8; 12],
  width: Side,
  height: Side,
) {
  var operator = Operator(56, 51)
  operator.session.resize((width, height))
  keys = ["n", "i", "p", "l", "a", "\r", "\t", "+", "-", "\x1b[A", "\x1b[B", "\x1b[5~", "\x1b[6~"]
  for step, choice in choices {
    before = operator.screen.shift.log.register.orders.size
    if step == 6 { weather(30, 30) }
    operator.session.advance(1s)
    _ = operator.press(keys[choice % keys.size])
    expect operator.screen.shift.log.register.orders.size >= before
  }
}

test "each stretch shows its limits, and when it will cross the next" {
  var operator = Operator(44, 30)
  _ = operator.wait(9m)
  weather(46, 30)
  screen = operator.wait(30s)
  expect screen.contains("Cutting 0m0000y–1m0000y 46.0 45/50/55 patrol 60 mph in 19min")
  expect screen.contains("Moor 5m0000y–6m0000y 30.0 52/55/58 – –")
  expect operator.wait(15m).contains("Bank 1m0200y–2m0000y 50.0? 45/50/55 60 mph FALLBACK")
}

test "a limit that's under a minute away is imminent" {
  save_mill()
  (celsius, outlook) = each(("45.9", "patrol imminent"), ("45.5", "patrol in 3min"))
  mill_sends([(10m, "44.0"), (0s, celsius)])
  var operator = Operator.open()
  expect operator.press("").contains("{celsius} 46/50/54 – {outlook}")
}

test "Tab moves the arrows to the stretches, which scroll, and where nothing can be recorded" {
  var operator = Operator(56, 30)
  operator.session.resize((80, 17))
  expect not operator.press("").contains("Moor")
  expect operator.press("\t\x1b[6~i").contains("› Moor")
  expect operator.press("").contains("0 in force")
  expect operator.press("ni").contains("1 in force")
}

test "the diagram shows sensors, restrictions and countdowns, and zooms in on the selection" {
  var operator = Operator(56, 30)
  screen = operator.press("i")
  expect screen.contains("Sensors ▾56 ▾30 ▾30 Line")
  expect screen.contains("Needed 20========== In force 20========== Patrol in R1 30:00")
  expect operator.press("++").contains("Sensors ▾56 ▾30 Line")
  expect operator.press("+++++++++-----").contains("Sensors ▾56 ▾30 ▾30 Line")
}

test "the diagram tells what's needed from what's in force, as the operator steps down" {
  var operator = Operator(56, 30)
  expect operator.press("").contains("Needed 20========== In force Patrol in")

  _ = operator.press("ip")
  weather(51, 30)
  screen = operator.wait(1s)
  expect screen.contains("Needed 60========== In force 20==========")
  expect screen.contains("60 mph 0m0000y–1m0000y can ease to")
  expect operator.press("ni").contains("Needed 60========== In force 20==========")
  expect operator.press("nl").contains("Last inspected 09:01.")
  expect operator.press("y").contains("Needed 60========== In force 60==========")
}

test "disturbed track is marked, and shows its own limits" {
  var operator = Operator(46, 30)
  io.append_lines("works.csv", "Tamping,0m,0m10ch,2000-01-01,,10\n")
  screen = operator.wait(1s)
  expect screen.contains("Line ##━") and screen.contains("Needed 20P-")
  expect screen.contains("↳ Tamping 0m0000y–0m0220y 46.0 35/40/45 20 mph")
}

test "the diagram marks a gap between stretches, and a speed that has no room until it's zoomed" {
  var mill = Mill {}
  mill.stretches.push(stretch_row("Moor", "60m", "61m"))
  mill.sensors.push("Moor,60m880y")
  save_mill(mill)
  for sensor in ["Mill", "Moor"] { gave(sensor, "30") }

  var operator = Operator.open([speed(20, 12 * 1760, 12 * 1760 + 100)], ago: 1m)
  var screen = operator.press("")
  expect screen.contains("Line ┣━{"┄".repeat(63)}┣━ Mileage")
  expect screen.contains("In force ! Patrol in")

  screen = operator.press("+".repeat(9))
  expect screen.contains("In force 20=")
  expect screen.contains("Mileage ╵12m ╵12m0110y ╵12m0220y Needed")
}

test "the line of keys fits at 80 columns" {
  var operator = Operator(30, 30)
  expect operator.press("")
    .ends_with("n next i impose p patrolled l lift a lift all tab list + in - out q quit")
}
