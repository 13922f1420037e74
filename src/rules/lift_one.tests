// Lifting the selected row, with l and y.
import io
import system { FakeDisk }
import tasks
import ../mill {
  Mill, over_mill, save_cooled_mill, save_mill, save_restricted_mill, stretch_row, without_holding,
}
import ../operator { Operator }
import ../samples { gave, report, weather }

with Fs, Disk, FileInfo, FileControl = FakeDisk.new()

test "only y confirms a lift" {
  var operator = Operator(56, 30)
  expect operator.press("ily").contains("R1 is still needed")

  weather(30, 30)
  expect operator.wait(1s).contains("can lift")
  expect operator.press("yll\r ").contains("Lift R1?")
  expect operator.press("ny").contains("1 in force")
  expect operator.press("ly").contains("0 in force")
}

test "the lift question says how many yards are in no stretch, and the lift is allowed" {
  save_cooled_mill()
  var operator = Operator.open([over_mill(:speed(20))])
  expect operator.press("l").contains("Lift R1?") and not operator.press("").contains("no stretch")

  (from, to, sensor, yards) = each(
    ("12m", "12m880y", "12m880y", "880 yards are"),
    ("12m1y", "13m", "12m880y", "1 yard is"),
    ("20m", "21m", "20m880y", "1760 yards are"),
  )
  stretches: List<Text> = [stretch_row("Mill", from, to)]
  save_mill(Mill { ..without_holding, stretches, sensors: ["Mill,{sensor}"] })
  screen = operator.wait(1s)
  expect screen.contains(" {yards} in no stretch.") and screen.contains("heat isn't known")
  expect operator.press("y").contains("R1 lifted")
}

test "what shows LATE or CLOCK? can't be lifted until it's been walked" {
  (imposed_ago, countdown) = each((40m, "LATE 10:00"), (-24h, "CLOCK?"))
  save_cooled_mill()
  var operator = Operator.open([over_mill(:speed(20))], ago: imposed_ago)
  log = io.read_text("log.csv")
  screen = operator.press("")
  expect screen.contains("R1 20 mph 12m0000y–13m0000y walk first")
  expect screen.contains("not yet {countdown}")
  expect not operator.press("l").contains("Lift R1?")
  expect operator.press("y").contains("R1 is overdue, so walk first")
  expect io.read_text("log.csv") == log

  expect operator.press("p").contains("can lift")
  expect operator.press("ly").contains("R1 lifted")
}

test "nor can what falls due while the question is open" {
  save_cooled_mill()
  var operator = Operator.open([over_mill(:speed(20))], ago: 30m - 2s)
  expect operator.press("l").contains("Lift R1?")

  // The screen's timer may not have run since.
  if each(true, false) { _ = operator.wait(4s) } else { _ = tasks.sleep(4s) }
  screen = operator.press("y")
  expect screen.contains("R1 is overdue, so walk first") and screen.contains("1 in force")
}

test "l lifts a needed row from under a stricter one, though a doesn't offer it" {
  save_mill()
  gave("Mill", "51")
  var operator = Operator.open([over_mill(:speed(20)), over_mill(:speed(60))], ago: 1m)
  expect operator.status("R1") == "can lift" and operator.status("R2") == "in force"
  expect operator.asked("a") == "R1" and operator.question("n").is_empty()

  expect operator.question("\x1b[Bl").has("It hasn't been inspected.")
  expect operator.press("y").contains("R2 lifted")
  expect operator.lists(["R1 20 mph in force", "60 mph can ease to"])
}

test "nothing is selected after the last row is lifted, until there's a new one" {
  save_restricted_mill()
  gave("Mill", "30")
  var operator = Operator.open()
  expect operator.press("ly").contains("R1 lifted")
  expect operator.press(each("i", "p", "l")).contains("Select a patrol or a restriction first.")

  _ = operator.wait(1s)
  report("Mill", "56")
  expect operator.wait(1s).contains("› 20 mph 12m0000y–13m0000y IMPOSE NOW")
}
