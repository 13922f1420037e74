// When a wait starts and ends, and that late lines, lost lines and restarts don't shorten it.
import io
import system { FakeDisk }
import tasks
import ../mill {
  Mill, mill_sends, over_mill, save_waiting_mill, save_mill, save_policy, save_restricted_mill,
  save_sensors, without_holding,
}
import ../operator { Operator }
import ../samples { gave, reopened_shift, report }

with Fs, Disk, FileInfo, FileControl = FakeDisk.new()

test "a wait runs from the first cool reading, and its end lifts nothing" {
  save_waiting_mill()
  var operator = Operator.open([over_mill(:speed(20))])
  expect operator.lists(["R1 20 mph wait 12min"])
  expect operator.press("n").contains("Nothing needs attention")
  expect operator.press("ly").contains("the rail hasn't stayed cool")

  operator.go_on("40", 11)
  expect operator.wait(59s).contains("wait 1min")
  _ = operator.wait(1s)
  expect operator.lists(["R1 20 mph can lift"]) and operator.press("").contains("1 in force")
}

test "one warm reading starts the wait again, even if its line comes late" {
  save_waiting_mill()
  var operator = Operator.open([over_mill(:speed(20))])
  gave("Mill", "52", from: 3, to: 2)
  if each(true, false) { operator = Operator.open() }
  expect operator.wait(1s).contains("wait 18min")
}

test "a changed wait applies at once" {
  save_waiting_mill()
  var operator = Operator.open([over_mill(:speed(20))])
  save_policy(Mill { wait: 5 })
  expect operator.wait(1s).contains("can lift")

  save_policy(Mill { wait: 30 })
  expect operator.wait(1s).contains("wait 22min")

  save_policy(Mill { wait: 120 })
  expect operator.wait(1s).contains("wait 112min 09:00 not yet 29:57")
}

test "with a margin but no wait, a sensor whose clock is fast doesn't cause one" {
  save_mill(Mill { wait: 0 })
  gave("Mill", "56")
  io.append_lines("readings.csv", "{Clock.now() + 30s},Mill,40\n")
  var operator = Operator.open([over_mill(:speed(20))])
  expect operator.lists(["R1 20 mph can lift"])
}

test "the fallback counts for the time that a sensor's readings don't cover" {
  save_mill()
  match each(0..3) {
    0 => {}
    1 => gave("Mill", "30", to: 59)
    else => {
      gave("Mill", "30", to: 5)
      gave("Mill", "-127", from: 6, to: 5)
    }
  }

  gave("Mill", "30", from: 5)
  var operator = Operator.open([over_mill(:speed(60))])
  expect operator.lists(["R1 60 mph wait 15min"])
}

test "and for a time on the fallback that late lines fill in, with at least a patrol" {
  save_mill(Mill { fallback: 30 })
  gave("Mill", "30", to: 30)
  var operator = Operator.open([over_mill(:patrol)])
  expect operator.lists(["P1 patrol in force"])

  gave("Mill", "30", from: 30)
  expect operator.wait(1s).contains("wait 20min")
}

test "and for a time when the stretch had no sensor" {
  save_mill(Mill { sensors: [] })
  gave("Mill", "30")
  var operator = Operator.open([over_mill(:speed(60))])
  save_sensors(["Mill,12m880y"])
  expect operator.wait(1s).contains("wait 20min")

  operator.go_on("30", 20)
  expect operator.lists(["R1 60 mph can lift"])
}

test "a sensor that's taken out stops counting at once, whether it was hot or silent" {
  save_mill(Mill { sensors: ["Mill,12m880y", "Shade,12m30ch"] })
  gave("Mill", "30")
  if each(true, false) { gave("Shade", "56", to: 1) }
  report("Shade", "30")
  var operator = Operator.open([over_mill(:speed(60))])
  expect operator.lists(["R1 60 mph wait 20min"])

  save_sensors(["Mill,12m880y"])
  expect operator.wait(1s).contains("can lift")
}

test "a backlog doesn't take back the time that a silent sensor's last reading was shown" {
  _ = tasks.sleep(each(0s, 30s))
  save_restricted_mill()
  gave("Mill", "56", to: 29)
  var operator = Operator.open()
  expect operator.press("").contains("56.0?")

  backlog: List<(Duration, Str)> = List.filled_by(30, minutes => (1m * minutes, "30"))
  mill_sends(if each(true, false) { backlog.reversed() } else { backlog })
  if each(false, true) { operator = Operator.open() }
  screen = operator.wait(1s)
  expect screen.contains("30.0 46/50/54 – –") and not screen.contains("can ease to")
  expect operator.status() == "wait 20min"

  _ = operator.wait(9m)
  mill_sends([(0s, "30")])
  operator = Operator.open()
  expect operator.status() == "wait 11min"
}

test "lines that come while their sensor is fresh go by their dates" {
  save_restricted_mill()
  gave("Mill", "56", to: 4)
  var operator = Operator.open()
  gave("Mill", "30", from: 4)
  expect operator.wait(1s).contains("wait 16min")
}

test "so does the time when the screen was closed, from the end of its last minute" {
  _ = tasks.sleep(30s)
  save_restricted_mill()
  gave("Mill", "56", to: 29)
  _ = reopened_shift()
  _ = tasks.sleep(5m)
  gave("Mill", "30", from: 34)
  var operator = Operator.open()
  expect operator.status() == "wait 16min"
}

test "a wait carries on across a restart, whatever has become of readings.csv" {
  save_waiting_mill()
  _ = Operator.open([over_mill(:speed(each(20, 60)))])
  lines = io.read_text("readings.csv").lines()
  match each(0..4) {
    0 => io.save("readings.csv", "")
    1 => io.remove("readings.csv")
    2 => io.save("readings.csv", lines.last_items(2).join("\n") + "\n")
    else => io.save("readings.csv", lines.first_items(100).join("\n") + "\n")
  }

  var operator = Operator.open()
  expect operator.press("").contains("wait 12min")

  operator.go_on("40", 12)
  expect operator.press("").contains("can lift")
}

test "a wait that's set later still knows what came before a restart" {
  save_waiting_mill()
  save_policy(without_holding)
  _ = Operator.open([over_mill(:speed(20))])
  io.save("readings.csv", "")
  save_policy(Mill { margin: 0, wait: 30 })
  var operator = Operator.open()
  expect operator.lists(["R1 20 mph wait 22min"])
}

test "a hot line from while the screen was closed counts, though a repeated misdated one follows" {
  save_mill()
  gave("Mill", "30")
  glitch = "2106-02-07T06:28:15Z,Mill,0\n"
  io.append_lines("readings.csv", glitch)
  _ = Operator.open([over_mill(:speed(20))])

  _ = tasks.sleep(3m)
  gave("Mill", "56", from: 2, to: 1)
  gave("Mill", "30", from: 1, to: 0)
  io.append_lines("readings.csv", glitch)
  report("Mill", "30")
  var operator = Operator.open()
  expect operator.lists(["R1 20 mph wait 20min"])
}

test "an old copy of readings.csv doesn't start the wait again" {
  save_waiting_mill()
  _ = Operator.open([over_mill(:speed(20))])
  io.save("readings.csv", "{Clock.now() - 24h},Mill,60\n")
  var operator = Operator.open()
  expect operator.lists(["R1 20 mph wait 12min"])
}

test "a sensor that's put back brings its wait with it, even after a restart" {
  save_restricted_mill()
  with_sun: List<Text> = ["Mill,12m880y", "Sun,12m100y"]
  save_sensors(with_sun)
  gave("Mill", "30")
  gave("Sun", "56", to: 2)
  gave("Sun", "30", from: 2)
  var operator = Operator.open()
  expect operator.status() == "wait 18min"

  save_sensors(["Mill,12m880y"])
  _ = operator.wait(1s)
  expect operator.status() == "can lift"

  io.save("readings.csv", "")
  operator = Operator.open()
  report("Sun", "30")
  save_sensors(with_sun)
  _ = operator.wait(1s)
  expect operator.status() == "wait 18min"
}
