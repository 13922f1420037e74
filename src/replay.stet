// readings.csv is read from its start after a restart, or when it has been replaced, so its lines
// may have been seen before. A replay goes by what was saved of them, so that they mean no more the
// second time than they did the first.
import ./desk { Policy }
import ./feed_line { BadLine }
import ./readings { History, Reading }
import ./sensor_files { SensorFiles }

pub type Sighting =
  | new
  | seen      // It's no newer than its sensor's last reading.
  | last      // It's that reading itself.
  | misdated  // It was found to be dated ahead, though its date may have come by now.

// This lasts for one poll. If that reads on from where the last left off, every reading is new.
pub type Replay {
  saved: read SensorFiles,
  is_from_start: Bool,
  caught_up: Set<Text> = Set(),  // the sensors whose last readings it has come to again
}

pub fn Replay.new(saved: SensorFiles, is_from_start: Bool) -> Replay {
  Replay { saved, is_from_start }
}

pub inline fn Replay.sighting_of(self, sensor: Str, reading: Reading, now: Moment) -> Sighting {
  if not @is_from_start { return :new }
  if @saved.misdated.get(sensor) == reading { return :misdated }

  // Once the clock has been put back before the last reading, dates don't say what's new.
  last = @saved.last_readings.get(sensor) else return :new
  if reading.at > last.time or last.reading().is_ahead_of(now) { return :new }
  if reading == last.reading() { :last } else { :seen }
}

// A bad line that was found to be dated ahead isn't believed once its date has come, even if it's
// sent again.
pub fn Replay.date_of(self, sensor: Str, line: BadLine) -> Moment? {
  if @saved.bad_lines.get(sensor)?.last_undated == line.checksum { none } else { line.date }
}

// Follows a sensor's last reading. At its first copy, the sensor is as it was saved, unless a line
// above is new. `misdated` has each sensor's last line that was dated ahead.
pub fn Replay.catch_up(
  edit self,
  sensor: Str,
  edit history: History,
  misdated: Map<Text, Reading>,
) {
  last = @saved.last_readings.get(sensor) else panic("its last reading was sighted")
  if history.recent.last() != last.reading() or @caught_up.has(sensor) { return }

  @caught_up.add(sensor)
  has_new_line =
    misdated.get(sensor) != @saved.misdated.get(sensor) or @has_new_undated_line(sensor, history)
  history.catch_up(last.awaits_new_reading, has_new_line)
}

// If nothing was saved of the sensor's bad lines, there's no telling, and they're taken to be old.
fn Replay.has_new_undated_line(self, sensor: Str, history: History) -> Bool {
  history.bad_lines.last_undated is some(checksum)
    and @saved.bad_lines.get(sensor) is some(saved)
    and saved.last_undated != checksum
}

// Follows a line that was misdated. Those above it may have been too, so the sensor goes back to
// its last reading as that was saved.
pub fn Replay.distrust_dates(self, sensor: Str, edit history: History, policy: Policy) {
  if @saved.last_readings.get(sensor) is some(last) {
    history.go_back_to(last.reading(), last.awaits_new_reading, policy)
  } else if history.recent.last()?.celsius is some(celsius) {
    // With no date to trust, it's made old enough that any good reading replaces it.
    history.go_back_to(Reading { at: Moment.epoch(), celsius }, true, policy)
  }

  // Below the last reading, the line has been sent again since.
  if @caught_up.has(sensor) { history.add_misdated_line() }
}
