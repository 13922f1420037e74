// Lifting the rows that are marked "can lift", with a and y.
import io
import system { FakeDisk }
import tasks
import ../mill { Mill, evening_rows, save_evening, save_line, save_policy }
import ../operator { Operator }
import ../samples { lifted_numbers, log_entry, over_miles, report, speed }

with Fs, Disk, FileInfo, FileControl = FakeDisk.new()

test "a asks about all that can be lifted, and y lifts it" {
  save_evening()
  var operator = Operator.open(evening_rows())
  log = io.read_text("log.csv")
  expect operator.asked("a") == "R1 R2 P3" and io.read_text("log.csv") == log

  screen = operator.press("y")
  now = operator.screen.shift.watch.now
  expect screen.contains("R1, R2 and P3 lifted.") and screen.contains("0 in force")
  expect io.read_text("log.csv").lines()
    == log.lines() + [
      "{now},lifted,1,10m0000y,11m0000y,60 mph",
      "{now},lifted,2,12m0000y,13m0000y,20 mph",
      "{now},lifted,3,14m0000y,15m0000y,patrol",
    ]

  if each(true, false) { operator = Operator.open() }
  expect operator.question("a").is_empty()
  expect operator.press("").contains("Nothing can be lifted.")
  expect operator.press("").contains("0 in force")
}

test "a works from either list, and only y confirms it" {
  save_evening()
  var operator = Operator.open(evening_rows())
  log = io.read_text("log.csv")
  expect operator.asked(each("a", "\ta", "yaal\r ")) == "R1 R2 P3"
  expect operator.question(each("n", "\x1b")).is_empty()
  expect operator.press("y").contains("3 in force") and io.read_text("log.csv") == log
}

test "a leaves what's needed or held alone, even if it's selected" {
  save_evening(mill: "55", moor: "45")
  var operator = Operator.open(evening_rows())
  expect operator.press("\x1b[B").contains("› R2")
  expect operator.asked("a") == "R1"
  expect operator.press("y").contains("R1 lifted.") and operator.press("").contains("› R2")
  expect operator.lists([
    "R2 20 mph 12m0000y–13m0000y in force",
    "P3 patrol 14m0000y–15m0000y still warm",
  ])
}

test "a leaves what's overdue until it's been walked" {
  save_evening()
  for index, subject in evening_rows() {
    log_entry(Clock.now() - if index == 1 { 31m } else { 0s }, :imposed, index + 1, subject)
  }

  var operator = Operator.open()
  expect operator.asked("a") == "R1 P3"
  expect operator.press("y").contains("R1 and P3 lifted.")
  expect operator.lists(["R2 20 mph 12m0000y–13m0000y walk first"])
  expect operator.press("a").contains("Nothing can be lifted.")
  expect operator.asked("npa") == "R2"
}

test "a names rows that lie inside each other in the list's order" {
  save_evening()
  var operator = Operator.open([
    over_miles(:speed(60), 10, 13),
    over_miles(:speed(20), 12, 13),
    over_miles(:patrol, 10, 15),
  ])
  expect operator.asked("a") == "P3 R1 R2"
  expect operator.press("y").contains("P3, R1 and R2 lifted.") and lifted_numbers() == [3, 1, 2]
}

test "the question marks what was never inspected, and what has yards in no stretch" {
  save_evening()
  var rows = evening_rows()
  rows[0] = speed(60, 17_600, 19_460)
  _ = Operator.open(rows)
  for index in [0, 2] { log_entry(Clock.now(), :inspected, index + 1, rows[index]) }

  var operator = Operator.open()
  expect operator.question("a") == [
    "R1 60 mph 10m0000y–11m0100y 100 yards in no stretch",
    "R2 20 mph 12m0000y–13m0000y never inspected",
    "P3 patrol 14m0000y–15m0000y",
    "The heat isn't known outside a stretch.",
    "",
    "Press y to lift them, or n to keep them.",
  ]
  expect operator.press("y").contains("R1, R2 and P3 lifted.")
}

test "the longest question fits at 80 by 24, and so does its longest answer" {
  save_evening(ash: "51")
  far_away = List.filled_by(9, index => over_miles(:speed(125), 1000 + index, 9000))
  var operator =
    Operator.open([over_miles(:speed(20), 10, 11), over_miles(:speed(60), 10, 13)] + far_away)
  question = operator.question("a").join(" ")
  expect operator.asked("") == "R2 R3 R4 R5 R6 R7 R8 R9"
  expect question.count("never inspected") == 8 and question.count("yards in no stretch") == 8
  expect question.contains("2 more are left") and question.contains("1 more is marked")
  expect question.ends_with("or n to keep them.")

  // By then all are overdue, and the fallback needs R2 over Mill.
  _ = tasks.sleep(31m)
  screen = operator.press("y")
  expect screen.contains("R2, R3, R4, R5, R6, R7, R8 and R9 STILL IN FORCE. R2 is still needed")
  expect screen.count("may have buckled unseen.") == 7 and screen.ends_with("q quit")
}

test "a takes eight rows at a time, and says how many are left" {
  names = List.filled_by(10, index => "S{index}")
  save_line(names.map(name => (name[..], "30"[..])))
  var operator =
    Operator.open(List.filled_by(10, index => over_miles(:patrol, 10 + 2 * index, 11 + 2 * index)))
  expect operator.asked("a") == "P1 P2 P3 P4 P5 P6 P7 P8"
  expect operator.question("").has("2 more are left for another a.")
  expect operator.press("y").contains("P1, P2, P3, P4, P5, P6, P7 and P8 lifted.")
  expect operator.asked("a") == "P9 P10" and not operator.press("").contains("more are")
}

test "of two rows that cover for each other, a offers only the first" {
  save_evening(ash: each("51", "49"))  // Ash needs 60 mph, or is held at it.
  var operator = Operator.open([over_miles(:speed(20), 10, 11), over_miles(:speed(60), 10, 13)])
  expect operator.press("").count("can lift") == 2
  expect operator.asked("a") == "R2"
  expect operator.press("").contains("1 more is marked \"can lift\", but will be needed")
  expect operator.press("y").contains("R2 lifted.") and lifted_numbers() == [2]
  expect operator.press("a").contains("Nothing can be lifted.")
}

test "if they come to cover for each other while the question is open, y lifts only the first" {
  save_evening()
  var operator = Operator.open([over_miles(:speed(20), 10, 11), over_miles(:speed(60), 10, 13)])
  expect operator.asked("a") == "R2 R1"
  report("Ash", each("51", "49"))
  expect operator.press("y").contains("R2 lifted. R1 STILL IN FORCE. R1 is still needed")
  expect lifted_numbers() == [2]
}

test "y keeps a row that can no longer be lifted, and says why" {
  save_evening()
  for index, subject in evening_rows() {
    log_entry(Clock.now() - if index == 1 { 29m } else { 0s }, :imposed, index + 1, subject)
  }

  var operator = Operator.open()
  expect operator.asked("a") == "R1 R2 P3"
  (celsius, delay, reason) =
    each(("55", 1s, "still needed"), ("53", 1s, "held"), ("30", 1m, "overdue"))
  report("Mill", celsius)
  if each(true, false) { _ = operator.wait(delay) } else { _ = tasks.sleep(delay) }
  expect operator.press("y").contains("R1 and P3 lifted. R2 STILL IN FORCE. R2 is {reason}")
  expect lifted_numbers() == [1, 3]
}

test "y keeps a row that's come to be needed, even from under a stricter one" {
  save_evening()
  log_entry(Clock.now(), :imposed, 1, over_miles(:speed(60), 10, 11))
  log_entry(Clock.now() - 31m, :imposed, 2, over_miles(:speed(20), 10, 11))
  var operator = Operator.open()
  expect operator.asked("a") == "R1"
  report("Ash", "51")
  screen = operator.press("y")
  expect screen.contains("R1 STILL IN FORCE. R1 is still needed") and not screen.contains("lifted")
  expect lifted_numbers() == []
}

test "y doesn't lift a row that became free while the question was open" {
  save_evening(moor: "45")
  var operator = Operator.open(evening_rows())
  expect operator.asked("a") == "R1 R2"
  save_policy(Mill { margin: 0 })
  _ = operator.wait(1s)
  expect operator.asked("") == "R1 R2" and operator.press("y").contains("R1 and R2 lifted.")
  expect operator.lists(["P3 patrol 14m0000y–15m0000y can lift"])
}

test "a lifts nothing while the desk's files have a mistake" {
  save_evening()
  var operator = Operator.open(evening_rows())
  expect operator.asked("a") == "R1 R2 P3"
  io.save("works.csv", "")
  screen = operator.press("y")
  expect screen.contains("R1, R2 and P3 STILL IN FORCE.") and screen.count("Mend works.csv") == 1
  expect operator.question("a").is_empty() and operator.press("").contains("Mend works.csv")
  expect lifted_numbers() == []
}
