// What the screen does when a file that it saves is missing, damaged, old or can't be saved.
import codec
import io
import system { FakeDisk }
import tasks
import ../mill {
  evening_rows, mill_sends, over_mill, save_evening, save_mill, save_restricted_mill,
}
import ../operator { Operator }
import ../samples { gave, lifted_numbers, reopened_shift, why_it_cannot_start }

with Fs, Disk, FileInfo, FileControl = FakeDisk.new()

test "the warning of a missing log stays until an entry is saved" {
  var operator = Operator(56, 30)
  expect operator.wait(1h).contains("No log was found")
  Fs.free_bytes = 0
  expect operator.press("pli").contains("No log was found")
  Fs.free_bytes = 100_000
  expect not operator.press("i").contains("No log was found")
}

test "an entry that can't be saved says so" {
  var operator = Operator(56, 30)
  Fs.free_bytes = 0
  expect operator.press("i").contains("NOT RECORDED") and operator.press("").contains("1 TO IMPOSE")
}

test "if the log can't be saved, a lifts none of them" {
  save_evening()
  var operator = Operator.open(evening_rows())
  Fs.free_bytes = 0
  screen = operator.press("ay")
  expect screen.contains("R1, R2 and P3 STILL IN FORCE. NOT RECORDED.")
  expect agrees_with_log(screen) and lifted_numbers() == [] and not screen.contains(log_warning)

  Fs.free_bytes = 100_000
  expect operator.press("ay").contains("R1, R2 and P3 lifted.") and lifted_numbers() == [1, 2, 3]
}

// Whether the screen says that just what the log has was lifted, of the evening's three rows.
fn agrees_with_log(screen: Str) -> Bool {
  match lifted_numbers() {
    [] => not screen.contains("lifted") and screen.contains("3 in force")
    [1] => screen.contains("R1 lifted:") and screen.contains("2 in force")
    [1, 2, 3] => screen.contains("R1, R2 and P3 lifted.") and screen.contains("0 in force")
    else => false
  }
}

const log_warning = "log.csv may show a lift that wasn't recorded"

test "the screen and the log agree on a lift, whichever call to the disk fails" {
  save_evening()
  var operator = Operator.open(evening_rows())
  _ = operator.press(each("a", "l"))
  Fs.failing_calls = [each(0..50)]
  screen = operator.press("y")
  Fs.failing_calls = []
  expect agrees_with_log(screen) and not screen.contains(log_warning)
}

test "if a failed save can't be undone, the screen warns until it has been" {
  save_evening()
  var operator = Operator.open(evening_rows())
  _ = operator.press(each("a", "l"))
  Fs.syncs_before_failure = 1  // The new file is synced, but its name isn't.
  screen = operator.press("y")
  expect screen.contains("NOT RECORDED")
    and screen.contains("3 in force")
    and lifted_numbers() != []
  expect screen.contains(log_warning) and operator.wait(1s).contains(log_warning)

  Fs.syncs_before_failure = none
  later = if each(true, false) { operator.wait(1s) } else { operator.press("p") }
  expect agrees_with_log(later) and not later.contains(log_warning)
  expect reopened_shift().log.register.orders.size == 3
}

test "while the folder is away, no entry is recorded, and all is saved once it's back" {
  save_restricted_mill()
  gave("Mill", "30")
  var operator = Operator.open()
  log = io.read_text("log.csv")

  // The screen was opened on ".", which goes with the folder.
  io.rename("/here", "/away")
  _ = tasks.sleep(1m)
  mill_sends([(0s, "31")])
  screen = operator.press(each("p", "ly", "ay"))
  expect screen.contains("NOT RECORDED") and screen.contains("restart to record anything")
  expect not screen.contains("don't restart") and io.read_text("log.csv") == log

  io.rename("/away", "/here")
  expect not operator.wait(1s).contains("restart")
  expect io.read_text("last_readings.csv").contains("31.0")
  expect operator.press("ly").contains("R1 lifted")
}

test "a folder from before there were waits opens, and its last reading counts" {
  save_mill()
  io.save(
    "last_readings.csv",
    "time,sensor,celsius,is_faulty\n{Clock.now() - 9m},Mill,56.0,false\n",
  )
  gave("Mill", "40", from: 8)
  var operator = Operator.open([over_mill(:speed(20))])
  expect operator.lists(["R1 20 mph wait 12min"])
}

// R1 has 18 minutes to wait as the screen is closed, and readings.csv is then emptied.
fn close_while_waiting() {
  save_restricted_mill()
  gave("Mill", "56", to: 2)
  gave("Mill", "30", from: 2)
  _ = reopened_shift()
  io.save("readings.csv", "")
}

test "a wait isn't lost to a changed letter in cooling.dat" {
  close_while_waiting()
  io.save("cooling.dat", io.read("cooling.dat").replace("Mill", "Mall"))
  expect why_it_cannot_start() == "cooling.dat: it's damaged"
}

test "a cooling.dat from before it had a checksum opens with its wait" {
  close_while_waiting()
  if each(true, false) {
    saved =
      "823e7ee4ee6062444d696c6c838422723e679b1eccbee1909f6806a2023315fa9b1930021e3c10e236a16806"
        + "192c011e3c1e093ea168061e3c1e093ea16806"
    io.save("cooling.dat", codec.from_hex(saved) else panic("that's hex"))
  }

  _ = tasks.sleep(1s)
  var operator = Operator.open()
  expect operator.status() == "wait 18min"
}

test "a bad or misdated line that can't be saved still silences, and is saved once it can be" {
  save_restricted_mill()
  gave("Mill", "30", to: 1)
  var operator = Operator.open()
  (file, ago, celsius) = each(("bad_lines.csv", 5s, "ERR"), ("misdated_lines.csv", -1h, "30"))
  date = Clock.now() - ago
  Fs.denied = [file]
  io.append_lines("readings.csv", "{date},Mill,{celsius}\n")
  screen = operator.wait(1s)
  expect screen.contains("No fresh reading from Mill")
  expect screen.contains("! Can't save {file}, so don't restart")

  Fs.denied = []
  expect not operator.wait(1s).contains("Can't save")
  expect io.read_text("./{file}").contains("{date}")
}

test "an entry that doesn't follow from those above it stops the start" {
  save_restricted_mill()
  (action, number, mph, problem) = each(
    ("lifted", 2, 20, "that isn't in force"),
    ("imposed", 3, 60, "its number isn't the next one"),
    ("imposed", 2, 20, "that's already in force"),
  )
  io.append_lines("log.csv", "{Clock.now()},{action},{number},12m,13m,{mph} mph\n")
  expect why_it_cannot_start() == "log.csv: entry 2: {problem}"
}
