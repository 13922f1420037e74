import system { FakeDisk }
import tasks
import ./desk { Celsius }
import ./desk_folder { DeskFolder }
import ./samples { report, test_desk }

with Fs, Disk, FileInfo, FileControl = FakeDisk.new()

// Polls a second later, and returns sensor C's readings.
fn Feed.poll_c(edit self) -> List<Celsius> {
  _ = tasks.sleep(1s)
  @poll(".", sensor_files.open(DeskFolder(".")), test_desk().policy)
  history = @histories.get("C") else return []
  history.recent.map(reading => reading.celsius)
}

fn Feed.warning_now(self) -> Text? { @warning(test_desk().policy, Clock.now()) }

test "a header, blank lines, quotes and a spreadsheet's line endings are accepted" {
  io.save("readings.csv", "\u{feff}time,sensor,celsius\r\n\r\n{Clock.now()},\"C\", 41.26\r\n")
  var feed = Feed.new()
  expect feed.poll_c() == [41.3] and feed.warning_now() is none
}

test "half a line isn't read as a cooler temperature" {
  start = "{Clock.now()},C,5"
  io.save("readings.csv", start)
  var feed = Feed.new()
  expect feed.poll_c() == []

  io.save("readings.csv", start + "6\n")
  expect feed.poll_c() == [56]
}

test "the feed carries on when its file is removed and started again" {
  var feed = Feed.new()
  report("C", "40")
  expect feed.poll_c() == [40]

  io.remove("readings.csv")
  expect feed.poll_c() == [40]
  expect feed.warning_now() == "Can't read readings.csv: no such file or folder"

  report("C", each("9", "09", "9.000"))  // The new file is shorter, as long, or longer.
  expect feed.poll_c() == [40, 9] and feed.warning_now() is none
}

// A file with a line for each sensor, in which C's has `below` others after it.
fn table_of(others_at: Moment, below: Int, c_celsius: Int) -> Text {
  var lines = "{Clock.now()},C,{c_celsius}\n"
  for number in 0..below { lines.add("{others_at},Sensor {number},30.0\n") }
  lines
}

fn readings_after_replacing(below: Int) -> List<Celsius> {
  start = Clock.now()
  var feed = Feed.new()
  io.save("readings.csv", table_of(start, below, 30))
  _ = feed.poll_c()
  io.save("readings.csv", table_of(start, below, 56))
  feed.poll_c()
}

test "a replaced file is read, though it's as long as the last and ends the same way" {
  expect readings_after_replacing(50) == [30, 56]
}

type OtherSensors = Int where 0 <= it <= 1000

test "a changed line is seen wherever it is among a long line's sensors" (below: OtherSensors) {
  expect readings_after_replacing(below) == [30, 56]
}

fn Feed.is_c_fresh(self) -> Bool {
  @histories.get("C")?.is_fresh(test_desk().policy, Clock.now()) else false
}

test "an error code makes a sensor silent until its next good reading" {
  var feed = Feed.new()
  report("C", "40")
  report("C", each("-127", "NaN", "", "1e999"))
  expect feed.poll_c() == [40] and not feed.is_c_fresh()
  expect feed.warning_now()
    == "Skipped readings.csv line 2: the temperature must be from -60 to 100"

  _ = tasks.sleep(15m)
  report("C", "41")
  expect feed.poll_c() == [40, 41] and feed.is_c_fresh()
  expect feed.warning_now() is none
}

test "a bad line is reported, and doesn't hide the next" {
  io.save("readings.csv", each("9999-01-01T00:00:00Z,C,20", "noon,C,20", "\"open", "a,b") + "\n")
  report("C", "56")
  var feed = Feed.new()
  expect feed.poll_c() == [56] and feed.warning_now() is not none
}

test "no bytes at all hide the next line" (noise: List<u8>) {
  io.save("readings.csv", noise)
  var feed = Feed.new()
  _ = feed.poll_c()
  report("C", "56")
  expect feed.poll_c().last() == 56
}

test "little is left to be read again, whatever the file is filled with" (filler: [u8; 2]) {
  io.save("readings.csv", List.filled_by(100_000, at => filler[at % 2]))
  var feed = Feed.new()
  _ = feed.poll_c()
  expect feed.bookmark.offset >= 90_000

  report("C", "56")
  expect feed.poll_c() == [56]
}
