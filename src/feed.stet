// Follows readings.csv, to which the sensors' logger adds lines of time, sensor and temperature.
import file_details
import io
import ./desk { Policy }
import ./feed_line { Fault }
import ./readings { BadLines, History, Reading }
import ./replay { Replay }
import ./sensor_files { LastReading, SensorFiles }

// Enough of the file to tell whether it has been replaced, and not just added to. It holds a line
// from each of a few thousand sensors, since a logger may change only one of those.
const tail_bytes = 128 * 1024

// No reading is this long.
const max_line_bytes = 4096

data Skipped { line_number: Int, fault: Fault, noticed_at: Moment }

// How far the file has been read. `tail` is what came just before `offset`.
data Bookmark { offset: Int = 0, line_number: Int = 0, tail: List<u8> = [] }

// Moves past the first `count` bytes of `pending`, and removes them.
fn Bookmark.advance(edit self, edit pending: List<u8>, count: Size) {
  @offset += count
  seen = concat([@tail, pending[..count]])
  @tail = copy seen.last_items(tail_bytes)
  pending.remove_range(0, count)
}

pub type Feed {
  pub readonly histories: Map<Text, History> = Map(),
  pub readonly misdated: Map<Text, Reading>,  // each sensor's last line that was dated ahead
  bookmark: Bookmark = Bookmark {},
  last_skipped: Skipped? = none,
  read_failure: Text? = none,
}

pub fn Feed.new(take misdated: Map<Text, Reading> = Map()) -> Feed { Feed { misdated } }

// Takes in the lines that have been finished since the last call. If the file can't be read, the
// readings so far are kept, and go stale as usual.
pub fn Feed.poll(edit self, folder: Path, saved: SensorFiles, policy: Policy) {
  @note_clock_put_back(saved, Clock.now())
  @read_failure = none
  for _, edit history in @histories { history.forget_lapse() }
  @read_on(file_details.open_regular_file("{folder}/readings.csv"), saved, policy) catch e {
    @read_failure = "{e.reason}"
  }
}

spec fn Feed.has_bad_lines_of(self, earlier: Feed) -> Bool {
  every sensor, had in earlier.histories { @histories.get(sensor)?.bad_lines == had.bad_lines }
}

// Puts back the last readings that readings.csv no longer gives.
pub fn Feed.recall(edit self, known: Map<Text, LastReading>, policy: Policy, now: Moment) {
  claim every sensor, last in known {
    @histories.get(sensor) is some(history) and history.remembers(last.reading(), policy, now)
  }

  claim @has_bad_lines_of(old self)

  for sensor, last in known {
    @histories.get_or_insert(sensor, History())
      .recall(last.reading(), last.awaits_new_reading, policy, now)
  }
}

// And the bad lines.
pub fn Feed.recall_bad_lines(edit self, known: Map<Text, BadLines>, now: Moment) {
  claim every sensor, lines in known {
    @histories.get(sensor) is some(history) and history.remembers_bad_line(lines, now)
  }

  for sensor, lines in known {
    @histories.get_or_insert(sensor, History()).recall_bad_lines(lines, now)
  }
}

pub fn Feed.latch_silences(edit self, policy: Policy, now: Moment) {
  claim @has_bad_lines_of(old self)
  claim every _, history in @histories {
    history.is_fresh(policy, now) or history.awaits_new_reading
  }

  claim every sensor, had in old @histories {
    @histories.get(sensor) is some(history)
      and history.recent == had.recent
      and history.is_fresh(policy, now) == had.is_fresh(policy, now)
  }

  for _, edit history in @histories { history.latch_silence(policy, now) }
}

// A skipped line is shown for as long as its reading would have been fresh.
pub fn Feed.warning(self, policy: Policy, now: Moment) -> Text? {
  if @read_failure is some(reason) { return "Can't read readings.csv: {reason}" }

  skipped = try @last_skipped
  if now - skipped.noticed_at > 1m * policy.fresh_minutes { return none }
  "Skipped readings.csv line {skipped.line_number}: {skipped.fault.message}"
}

// Putting the clock back leaves a last reading misdated, though it was in order when it came.
fn Feed.note_clock_put_back(edit self, saved: SensorFiles, now: Moment) {
  for sensor, last in saved.last_readings.value {
    has_later_line =
      @misdated.get(sensor) is some(line) and line.at > last.time and last.awaits_new_reading
    if last.reading().is_ahead_of(now) and not has_later_line { @misdated[sensor] = last.reading() }
  }
}

fn Feed.read_on(edit self, file: io.File, saved: SensorFiles, policy: Policy) {
  tail_size = @bookmark.tail.size
  if file.read_exact(@bookmark.offset - tail_size, tail_size) != @bookmark.tail {
    @bookmark = Bookmark {}
  }

  var replay = Replay(saved, is_from_start: @bookmark.offset == 0)
  var pending = List<u8>()
  while file.read_more(@bookmark.offset + pending.size, edit pending) {
    now = Clock.now()
    end = pending.find_last('\n') else {
      if pending.size > max_line_bytes {
        @bookmark.advance(edit pending, pending.size - max_line_bytes)
        line_number = @bookmark.line_number + 1
        @last_skipped = Skipped { line_number, fault: :malformed, noticed_at: now }
      }

      continue
    }

    for line in pending[..end].split('\n') {
      @bookmark.line_number += 1
      @add_line(line, edit replay, policy, now) catch fault {
        @last_skipped = Skipped { line_number: @bookmark.line_number, fault, noticed_at: now }
      }
    }

    @bookmark.advance(edit pending, end + 1)
  }
}

// Fails if the line is skipped. A start may read millions, so the helpers for each line are inline.
fn Feed.add_line(edit self, bytes: [u8], edit replay: Replay, policy: Policy, now: Moment) {
  line = feed_line.parse(bytes) else return
  sensor = line.sensor()
  match line.content {
    :good(reading) => @add_reading(sensor, reading, edit replay, policy, now)
    :bad(bad) => {
      edit history = @histories.get_or_insert(sensor, History())
      history.add_bad_line(replay.date_of(sensor, bad), bad.checksum, now)
      fail bad.fault
    }
  }
}

inline fn Feed.add_reading(
  edit self,
  sensor: Str,
  reading: Reading,
  edit replay: Replay,
  policy: Policy,
  now: Moment,
) {
  edit history = @histories.get_or_insert(sensor, History())
  match replay.sighting_of(sensor, reading, now) {
    :new => history.add(reading, policy, now) catch readings.DatedAhead(_) {
      history.add_misdated_line()
      @misdated[sensor] = reading
      fail Fault.dated_ahead
    }
    :seen => history.add_again(reading, policy, now)
    :last => {
      history.add_again(reading, policy, now)
      replay.catch_up(sensor, edit history, @misdated)
    }
    :misdated => {
      replay.distrust_dates(sensor, edit history, policy)
      @misdated[sensor] = reading
      fail Fault.dated_ahead
    }
  }
}
