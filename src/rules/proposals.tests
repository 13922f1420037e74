// What becomes of the selected proposal when the weather changes.
import system { FakeDisk }
import ../mill { save_mill, without_holding }
import ../operator { Operator }
import ../samples { report }

with Fs, Disk, FileInfo, FileControl = FakeDisk.new()

// What Mill needs at one temperature is selected, and then the rail goes to another.
fn overtaken(from: Str, to: Str) -> Operator {
  save_mill(without_holding)
  report("Mill", from)
  var operator = Operator.open()
  _ = operator.wait(1m)
  report("Mill", to)
  for _ in 0..3 { _ = operator.wait(1m) }
  operator
}

test "a proposal that's withdrawn as the rail cools can still be recorded" {
  var operator = overtaken("54.0", "53.9")
  var screen = operator.press("")
  expect screen.contains("› 20 mph 12m0000y–13m0000y withdrawn 60 mph 12m0000y–13m0000y IMPOSE NOW")
  expect screen.contains("1 TO IMPOSE") and screen.contains("Needed 60=")

  screen = operator.press("i")
  expect screen.contains("R1 imposed: 20 mph") and not screen.contains("withdrawn")
  expect screen.contains("60 mph 12m0000y–13m0000y can ease to")
}

test "recording one that's withdrawn as the rail warms doesn't hide what it needs now" {
  var operator = overtaken("53.9", "54.0")
  screen = operator.press("i")
  expect screen.contains("R1 imposed: 60 mph") and screen.contains("1 TO IMPOSE")
  expect screen.contains("20 mph 12m0000y–13m0000y IMPOSE NOW")
}

test "a key that moves in its list drops a withdrawn row, even if it's the only one" {
  var operator = overtaken("54.0", "30")
  expect operator.press("\t\x1b[B\t+-").contains("› 20 mph 12m0000y–13m0000y withdrawn")
  expect not operator.press("").contains("TO IMPOSE")

  _ = operator.press(each("\x1b[A", "\x1b[B", "\x1b[5~", "\x1b[6~", "n"))
  expect operator.screen.shift.items.is_empty() and not operator.wait(1s).contains("withdrawn")
}
