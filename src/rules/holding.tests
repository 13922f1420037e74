// What's held while the rail cools, and what may take its place.
import io
import system { FakeDisk }
import ../mill { Mill, over_mill, save_waiting_mill, save_mill, stretch_row, without_holding }
import ../operator { Operator }
import ../samples { gave, report }

with Fs, Disk, FileInfo, FileControl = FakeDisk.new()

test "a restriction is held while the rail is within the margin of its limit" {
  save_mill()
  gave("Mill", "52.0")
  var operator = Operator.open([over_mill(:speed(20))])
  log = io.read_text("log.csv")
  expect operator.lists(["R1 20 mph still warm"])
  expect operator.press("n").contains("Nothing needs attention")

  screen = operator.press("ly")
  expect screen.contains("the rail hasn't stayed cool") and io.read_text("log.csv") == log
  expect screen.contains("52.0 46/50/54 60 mph") and screen.contains("Needed 20=")
}

test "it can be eased from just under the margin, or just under the limit if there's none" {
  has_settings = each(true, false)
  save_mill(if has_settings { Mill {} } else { without_holding })
  gave("Mill", if has_settings { "51.9" } else { "53.9" })
  var operator = Operator.open([over_mill(:speed(20))])
  expect operator.lists(["R1 20 mph in force", "60 mph can ease to"])

  _ = operator.press("ni")
  expect operator.lists(["R1 20 mph can lift", "R2 60 mph in force"])
}

test "the fallback gets no margin" {
  save_mill(Mill { sensors: [], fallback: 53 })
  var operator = Operator.open([over_mill(:speed(20))])
  expect operator.lists(["R1 20 mph in force", "60 mph can ease to"])
}

test "disturbed track is held by its own limits" {
  save_mill()
  io.append_lines("works.csv", "Tamping,12m440y,12m880y,2000-01-01,,7\n")
  gave("Mill", "41")
  var operator = Operator.open([over_mill(:speed(60))])
  expect operator.lists(["R1 60 mph still warm", "60 mph 12m0440y–12m0880y can ease to"])

  _ = operator.press("ni")
  expect operator.lists(["R1 60 mph can lift", "R2 60 mph 12m0440y–12m0880y still warm"])
}

test "what's held is joined to what's needed, and the longer one frees the old at once" {
  save_mill()
  io.append_lines("stretches.csv", stretch_row("Weir", "13m440y", "14m") + "\n")
  io.append_lines("sensors.csv", "Weir,13m880y\n")
  gave("Mill", "49")
  gave("Weir", "50")
  var operator = Operator.open([over_mill(:speed(60))])
  expect operator.lists(["60 mph 12m0000y–14m0000y IMPOSE NOW", "R1 60 mph still warm"])

  _ = operator.press("i")
  expect operator.lists(["R2 60 mph 12m0000y–14m0000y in force", "R1 60 mph can lift"])
}

test "what's held can't be lifted from under the stricter one that it replaces" {
  save_mill()
  gave("Mill", "49")
  var operator = Operator.open([over_mill(:speed(20))])
  expect operator.press("nily").contains("R2 is held, since the rail hasn't stayed cool.")
  expect operator.lists(["R1 20 mph can lift", "R2 60 mph still warm"])
}

test "only a step that the cooling allows is offered" {
  save_mill()
  gave("Mill", "56", to: 25)
  gave("Mill", "49", from: 25, to: 5)
  gave("Mill", "30", from: 5)
  var operator = Operator.open([over_mill(:speed(20))])
  expect operator.press("").contains("30.0 46/50/54 – –")
  expect operator.lists(["R1 20 mph in force", "60 mph can ease to"])

  _ = operator.press("ni")
  expect operator.lists(["R1 20 mph can lift", "R2 60 mph wait 15min"])
  expect operator.press("nly").contains("R1 lifted")
}

test "nothing is held at more than is in force, and new heat is marked at once" {
  save_mill()
  gave("Mill", "56", to: 1)
  gave("Mill", "49", from: 1)
  var operator = Operator.open()
  expect operator.lists(["patrol IMPOSE NOW"])

  _ = operator.press("i")
  expect operator.lists(["P1 patrol in force"])

  operator.go_on("50", 1)
  expect operator.lists(["60 mph IMPOSE NOW", "P1 patrol in force"])
}

test "what's waiting is patrolled as usual, and y is judged afresh" {
  save_waiting_mill()
  var operator = Operator.open([over_mill(:speed(20))], ago: 31m)
  expect operator.lists(["R1 20 mph wait 12min"]) and operator.press("").contains("LATE 1:00")
  expect not operator.press("n").contains("Nothing needs attention")

  operator.go_on("40", 12)
  expect operator.lists(["R1 20 mph walk first"])
  expect operator.press("p").contains("can lift") and operator.press("l").contains("Lift R1?")

  report("Mill", "52")
  expect operator.press("y").contains("the rail hasn't stayed cool")
  expect operator.lists(["R1 20 mph still warm"])
}

test "a silent sensor's last reading goes on standing, with the margin" {
  save_mill()
  gave("Mill", "52", to: 30)
  var operator = Operator.open([over_mill(:speed(20))])
  expect operator.lists(["R1 20 mph still warm"])
}
