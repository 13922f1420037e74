// Follows readings.csv, to which the sensors' logger adds lines of time, sensor and temperature.
import file_details
import io
import ./desk { Celsius, Policy }
import ./feed_line { Fault }
import ./last_readings { LastReading, LastReadings }
import ./readings { BadLines, History, Reading }

// Enough of the file to tell whether it has been replaced, and not just added to. It holds a line
// from each of a few thousand sensors, since a logger may change only one of those.
const tail_bytes = 128 * 1024

// No reading is this long.
const max_line_bytes = 4096

data Skipped { line_number: Int, fault: Fault, noticed_at: Moment }

// How far the file has been read. `tail` is what came just before `offset`.
data Bookmark { offset: Int = 0, line_number: Int = 0, tail: List<u8> = [] }

// Moves past the first `count` bytes of `pending`, and removes them.
fn Bookmark.advance(edit self, edit pending: List<u8>, count: Size) {
  @offset += count
  seen = concat([@tail, pending[..count]])
  @tail = copy seen.last_items(tail_bytes)
  pending.remove_range(0, count)
}

// What one poll found of a sensor that its history doesn't show, and that a wait depends on.
pub data Lapse {
  recovered_at: Moment? = none,      // its last reading to end a silence
  hottest_doubted: Celsius? = none,  // of the readings that were taken back for their dates
}

pub type Feed {
  pub readonly histories: Map<Text, History> = Map(),
  pub readonly misdated: Map<Text, Reading>,  // each sensor's last line that was dated ahead
  pub readonly lapses: Map<Text, Lapse> = Map(),
  bookmark: Bookmark = Bookmark {},
  caught_up: Set<Text> = Set(),  // the sensors whose last readings this poll has come to again
  last_skipped: Skipped? = none,
  read_failure: Text? = none,
}

pub fn Feed.new(take misdated: Map<Text, Reading> = Map()) -> Feed { Feed { misdated } }

// Takes in the lines that have been finished since the last call. If the file can't be read, the
// readings so far are kept, and go stale as usual.
pub fn Feed.poll(edit self, folder: Path, known: LastReadings, policy: Policy) {
  @note_clock_put_back(known, Clock.now())
  @read_failure = none
  @lapses.clear()
  @caught_up = Set()
  @read_on(file_details.open_regular_file("{folder}/readings.csv"), known, policy) catch e {
    @read_failure = "{e.reason}"
  }
}

spec fn Feed.has_bad_lines_of(self, earlier: Feed) -> Bool {
  every sensor, had in earlier.histories { @histories.get(sensor)?.bad_lines == had.bad_lines }
}

// Puts back the last readings that readings.csv no longer gives.
pub fn Feed.recall(edit self, known: Map<Text, LastReading>, policy: Policy, now: Moment) {
  claim every sensor, last in known {
    @histories.get(sensor) is some(history) and history.remembers(last.reading(), policy, now)
  }

  claim @has_bad_lines_of(old self)

  for sensor, last in known {
    invariant @has_bad_lines_of(old self)

    @histories.get_or_insert(sensor, History()).recall(last.reading(), last.is_faulty, policy, now)
  }
}

// And the bad lines.
pub fn Feed.recall_bad_lines(edit self, known: Map<Text, BadLines>, now: Moment) {
  claim every sensor, lines in known {
    @histories.get(sensor) is some(history) and history.remembers_bad_line(lines, now)
  }

  for sensor, lines in known {
    @histories.get_or_insert(sensor, History()).recall_bad_lines(lines, now)
  }
}

// Keeps each silent sensor silent until it reports again, even if the clock is put back.
pub fn Feed.mark_silent_sensors(edit self, policy: Policy, now: Moment) {
  claim @has_bad_lines_of(old self)

  for _, edit history in @histories {
    if not history.is_fresh(policy, now) { history.is_faulty = true }
  }
}

// A skipped line is shown for as long as its reading would have been fresh.
pub fn Feed.warning(self, policy: Policy, now: Moment) -> Text? {
  if @read_failure is some(reason) { return "Can't read readings.csv: {reason}" }

  skipped = try @last_skipped
  if now - skipped.noticed_at > 1m * policy.fresh_minutes { return none }
  "Skipped readings.csv line {skipped.line_number}: {skipped.fault.message}"
}

// Putting the clock back leaves a last reading misdated, though it was in order when it came.
fn Feed.note_clock_put_back(edit self, known: LastReadings, now: Moment) {
  for sensor, last in known.by_sensor.value {
    has_later_line = @misdated.get(sensor) is some(line) and line.at > last.time and last.is_faulty
    if last.reading().is_ahead_of(now) and not has_later_line { @misdated[sensor] = last.reading() }
  }
}

fn Feed.read_on(edit self, file: io.File, known: LastReadings, policy: Policy) {
  tail_size = @bookmark.tail.size
  if file.read_exact(@bookmark.offset - tail_size, tail_size) != @bookmark.tail {
    @bookmark = Bookmark {}
  }

  is_from_start = @bookmark.offset == 0
  var pending = List<u8>()
  while file.read_more(@bookmark.offset + pending.size, edit pending) {
    now = Clock.now()
    end = pending.find_last('\n') else {
      if pending.size > max_line_bytes {
        @bookmark.advance(edit pending, pending.size - max_line_bytes)
        line_number = @bookmark.line_number + 1
        @last_skipped = Skipped { line_number, fault: :malformed, noticed_at: now }
      }

      continue
    }

    for line in pending[..end].split('\n') {
      @bookmark.line_number += 1
      @add_line(line, known, is_from_start, policy, now) catch fault {
        @last_skipped = Skipped { line_number: @bookmark.line_number, fault, noticed_at: now }
      }
    }

    @bookmark.advance(edit pending, end + 1)
  }
}

// When the file is read from its start, its lines may have been seen before. `known` says what came
// of those.
fn Feed.add_line(
  edit self,
  bytes: [u8],
  known: LastReadings,
  is_from_start: Bool,
  policy: Policy,
  now: Moment,
) {
  line = feed_line.parse(bytes) else return
  sensor = line.sensor
  edit history = @histories.get_or_insert(sensor, History())
  reading = match line.content {
    :good(reading) => reading
    :bad(bad) => {
      // One that was found to be dated ahead isn't believed once its date has come.
      was_undated = known.bad_lines.get(sensor)?.last_undated == bad.checksum
      history.add_bad_line(if was_undated { none } else { bad.date }, bad.checksum, now)
      fail bad.fault
    }
  }

  // Its date may have come by now, as may those of misdated lines above it.
  if is_from_start and known.misdated.get(sensor) == reading {
    last = copy known.by_sensor.get(sensor)
    for doubted in history.past {
      if doubted.at <= (last?.time else Moment.epoch()) { continue }
      edit lapse = @lapses.get_or_insert(sensor, Lapse {})
      lapse.hottest_doubted = max(lapse.hottest_doubted else doubted.celsius, doubted.celsius)
    }

    distrust_dates(edit history, last, policy)
    if @caught_up.has(sensor) { history.is_faulty = true }
    @misdated[sensor] = reading
    fail Fault.dated_ahead
  }

  was_faulty = history.is_faulty
  history.add(reading, policy, now) catch readings.DatedAhead(_) {
    history.is_faulty = true
    @misdated[sensor] = reading
    fail Fault.dated_ahead
  }

  if was_faulty and not history.is_faulty {
    @lapses.get_or_insert(sensor, Lapse {}).recovered_at = reading.at
  }

  if not is_from_start { return }
  last = known.by_sensor.get(sensor) else return
  if reading.at > last.time or last.reading().is_ahead_of(now) { return }

  // A reading that isn't new ends no silence. But the sensor had recovered from the bad lines above
  // the first copy of its last reading, unless one of those is new.
  history.is_faulty = was_faulty
  if reading == last.reading() and history.recent.last() == reading and not @caught_up.has(sensor) {
    @caught_up.add(sensor)
    history.is_faulty = last.is_faulty
      or @misdated.get(sensor) != known.misdated.get(sensor)
      or has_new_undated_line(history.bad_lines, known.bad_lines.get(sensor))
  }
}

// If nothing was saved of the sensor's bad lines, there's no telling, and they're taken to be old.
fn has_new_undated_line(found: BadLines, known: BadLines?) -> Bool {
  found.last_undated is some(line) and known is some(saved) and saved.last_undated != line
}

fn distrust_dates(edit history: History, known: LastReading?, policy: Policy) {
  if known is some(last) {
    history.go_back_to(last.reading(), last.is_faulty, policy)
  } else if history.recent.last()?.celsius is some(celsius) {
    // With no date to trust, it's made old enough that any good reading replaces it.
    history.go_back_to(Reading { at: Moment.epoch(), celsius }, true, policy)
  }
}
