// How a bad line of readings.csv silences its sensor, and what ends that.
import io
import system { FakeDisk }
import tasks
import ../mill { mill_sends, save_restricted_mill }
import ../operator { Operator }
import ../samples { gave, reopened_shift }

with Fs, Disk, FileInfo, FileControl = FakeDisk.new()

// R1 is a 60, and Mill gave 30 until two minutes ago.
fn before_bad_line() -> Operator {
  save_restricted_mill(60)
  gave("Mill", "30", to: 1)
  Operator.open()
}

fn Operator.shows_silence(edit self) -> Bool {
  screen = @wait(1s)
  screen.contains("No fresh reading from Mill")
    and screen.contains("50.0? 46/50/54 60 mph FALLBACK")
    and @status() == "in force"
}

test "a bad line's silence lasts until a reading that's dated later, even once the line is gone" {
  var operator = before_bad_line()
  mill_sends([(5s, "ERR"), (each(1m, 5s), "30")])
  expect operator.shows_silence()

  io.save("readings.csv", "{Clock.now() - 36s},Mill,30\n")
  operator = Operator.open()
  expect operator.shows_silence()

  mill_sends([(0s, "30")])
  expect operator.wait(1s).contains("30.0 46/50/54 – –") and operator.status() == "wait 20min"
}

test "that holds of a sensor whose first line is bad" {
  save_restricted_mill(60)
  mill_sends([(5s, "ERR")])
  _ = reopened_shift()
  io.save("readings.csv", "{Clock.now() - 35s},Mill,30\n")
  var operator = Operator.open()
  expect operator.shows_silence()
}

test "a reading that's resent, or in a file that's newest first, ends no bad line's silence" {
  var operator = before_bad_line()
  lines = io.read_text("readings.csv").lines().map(line => "{line}\n")
  bad = each("{Clock.now() - 5s},Mill,ERR", "noon,Mill,30", "9999-01-01T00:00:00Z,Mill,30") + "\n"
  is_resent = each(true, false)
  rewritten = if is_resent { lines + [bad] + lines.last_items(1) } else { [bad] + lines.reversed() }
  io.save("readings.csv", rewritten.join(""))
  if each(true, false) { operator = Operator.open() }
  expect operator.shows_silence()
}

test "a bad line that comes late silences nothing, but counts as the fallback until the next" {
  var operator = before_bad_line()
  mill_sends([(330s, "ERR")])
  if each(true, false) { operator = Operator.open() }
  expect operator.wait(1s).contains("30.0 46/50/54 – –") and operator.status() == "wait 15min"

  io.save("readings.csv", "")
  operator = Operator.open()
  expect operator.status() == "wait 15min"
}

test "the next new reading ends the silence of a line whose date can't be believed" {
  var operator = before_bad_line()
  date = each("9999-01-01T00:00:00Z", "noon", "{Clock.now() + 61s}")
  io.append_lines("readings.csv", "{date},Mill,ERR\n")
  operator = Operator.open()
  expect operator.shows_silence()

  mill_sends([(0s, "30")])
  expect operator.wait(1s).contains("30.0 46/50/54 – –") and operator.status() == "wait 20min"

  // It's no different when it's read again, even after its date.
  _ = tasks.sleep(2m)
  operator = Operator.open()
  expect operator.status() == "wait 18min"
}

test "a line with a bad time silences its sensor, but one without three cells doesn't" {
  save_restricted_mill(60)
  gave("Mill", "30")
  var operator = Operator.open()
  (line, fault, is_silenced) = each(
    ("noon,Mill,30", "the time must be like 2027-07-01T12:00:00Z", true),
    ("{Clock.now() + 1h},Mill,30", "it's dated in the future", true),
    ("Mill,30", "expected time,sensor,celsius", false),
  )
  io.append_lines("readings.csv", "{line}\n")
  screen = operator.wait(1s)
  expect screen.contains("Skipped readings.csv line 122: {fault}")
  expect screen.contains("No fresh reading from Mill") == is_silenced
  expect operator.status() == if is_silenced { "in force" } else { "can lift" }
}
