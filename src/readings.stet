// Each sensor's recent readings, and whether it's silent. Nothing outside this module can silence a
// sensor or bring it back, and `History.is_fresh` gives the answer.
//
// A sensor that has reported is silent for either of two reasons:
//
// 1. It has sent a bad line whose date is believed, and no reading that's dated later. This goes by
//    dates alone, in whatever order the lines come (`bad_lines.newest`).
// 2. Something has happened that has no date to go by (`awaits_new_reading`):
//    - It has been found not to be fresh, as when its last reading goes stale (`latch_silence`).
//    - It has sent a line whose date can't be believed (`add_bad_line` and `add_misdated_line`).
//    - A hot reading has been taken back for its date (`go_back_to`).
//    The next reading that's newer than its last ends this (`add`), unless that has been seen
//    before (`add_again`).
//
// Both are saved. `recall_bad_lines`, `recall` and `catch_up` put them back after a restart, or
// when readings.csv is read again.
import ./desk { Celsius, Policy }

// How far a sensor's time, or the log's, may be ahead of the desk's clock and still be believed.
pub const max_clock_lead = 1m

pub const longest_wait = 1m * desk.max_cooling_minutes

pub data Reading { at: Moment, celsius: Celsius }

pub fn Reading.is_ahead_of(self, now: Moment) -> Bool { @at > now + max_clock_lead }

// What's remembered of a sensor's lines whose time or temperature couldn't be used.
pub data BadLines {
  newest: Moment? = none,     // of those whose dates are believed
  last_undated: u32? = none,  // a checksum of the last of the rest, to know it if it's read again
}

// What the lines of one poll say of a sensor that its readings don't show, and a wait depends on.
pub data Lapse {
  recovered_at: Moment? = none,      // its last reading to come while a new one was awaited
  hottest_doubted: Celsius? = none,  // of the readings that were taken back for their dates
}

pub type History {
  pub readonly recent: List<Reading> = [],  // for the trend
  pub readonly past: List<Reading> = [],    // all that stood during the longest wait
  pub readonly bad_lines: BadLines = BadLines {},
  pub readonly awaits_new_reading: Bool = false,
  pub readonly lapse: Lapse = Lapse {},
}
  // So the last reading is the newest.
  claim is_oldest_first(@recent)

spec fn is_oldest_first(readings: [Reading]) -> Bool {
  every later in 0..readings.size {
    every earlier in 0..later { readings[earlier].at < readings[later].at }
  }
}

pub fn History.new() -> History { History {} }

pub fn History.is_fresh(self, policy: Policy, now: Moment) -> Bool {
  claim result
    == (not @awaits_new_reading
      and @recent.last() is some(last)
      and -1m <= now - last.at <= 1m * policy.fresh_minutes
      and not (@bad_lines.newest is some(at) and last.at <= at))

  latest = @recent.last() else return false
  if @bad_lines.newest is some(at) and at >= latest.at { return false }
  not @awaits_new_reading and -max_clock_lead <= now - latest.at <= 1m * policy.fresh_minutes
}

// Keeps a silent sensor silent until it reports again, even if the clock is put back.
pub fn History.latch_silence(edit self, policy: Policy, now: Moment) {
  claim @recent == old @recent and @bad_lines == old @bad_lines
  claim @awaits_new_reading == not (old self).is_fresh(policy, now)

  if not @is_fresh(policy, now) { @awaits_new_reading = true }
}

// Of two readings for the same moment, the hotter counts.
spec fn newer_of(a: Reading, b: Reading) -> Reading {
  if a.at > b.at or (a.at == b.at and a.celsius >= b.celsius) { a } else { b }
}

pub data DatedAhead {}

// Keeps as many readings as the trend needs. Of two for the same moment it keeps the hotter, so
// reading a file again does no harm.
pub fn History.add(edit self, reading: Reading, policy: Policy, now: Moment) {
  claim fails == (reading.at > now + 1m)
  claim if fails { self == old self }

  // The newest reading ends up last, in whatever order they arrive.
  claim if succeeds {
    if (old @recent).last() is some(last) and last.at <= now + 1m {
      @recent.last() == newer_of(last, reading)
    } else if (old @recent).is_empty() {
      @recent.last() == reading
    } else {
      @recent.last() is some(latest) and reading.at <= latest.at <= now + 1m
    }
  }

  // Only a newer reading is the one that was awaited.
  claim if succeeds and (old @recent).last() is some(last) and last.at <= now + 1m {
    @awaits_new_reading == (old @awaits_new_reading and reading.at <= last.at)
  }

  if reading.is_ahead_of(now) { fail DatedAhead {} }

  is_newest = @take_in(reading, policy, now)
  if is_newest { @awaits_new_reading = false }
}

// The same for a reading that has been seen before, which ends no silence.
pub fn History.add_again(edit self, reading: Reading, policy: Policy, now: Moment) {
  require not reading.is_ahead_of(now)
  claim @awaits_new_reading == old @awaits_new_reading

  _ = @take_in(reading, policy, now)
}

// Returns whether it's newer than all the others.
inline fn History.take_in(edit self, reading: Reading, policy: Policy, now: Moment) -> Bool {
  // If the desk's clock has been put back, what came before mustn't hide the new readings.
  if @recent.last() is some(newest) and newest.is_ahead_of(now) {
    @recent.retain(kept => not kept.is_ahead_of(now))
    @past = @recent
  }

  @bad_lines.newest = believed(@bad_lines.newest, now)

  // Even one that's read again counts for a wait, since it may have ended a silence the first time.
  is_newest = not (@recent.last() is some(last) and last.at >= reading.at)
  if is_newest and @awaits_new_reading { @lapse.recovered_at = reading.at }
  @insert(reading, policy)
  is_newest
}

// The sensor is silent until a reading that's dated after the line, or if the line's date can't be
// believed, until its next new one.
pub fn History.add_bad_line(edit self, at: Moment?, checksum: u32, now: Moment) {
  if believed(at, now) is some(date) {
    @note_bad_date(date, now)
  } else {
    (@awaits_new_reading, @bad_lines.last_undated) = (true, checksum)
  }
}

// For a reading that was refused as dated ahead.
pub fn History.add_misdated_line(edit self) { @awaits_new_reading = true }

// readings.csv has been read again as far as the last reading. That had ended the silence of the
// undated lines above it, unless one of them is new.
pub fn History.catch_up(edit self, was_awaiting: Bool, has_new_line: Bool) {
  @awaits_new_reading = was_awaiting or has_new_line
}

pub fn History.forget_lapse(edit self) { @lapse = Lapse {} }

// Whether only a reading that's dated after that bad line can be fresh.
pub spec fn History.remembers_bad_line(self, known: BadLines, now: Moment) -> Bool {
  if known.newest is some(at) and at <= now + 1m {
    @bad_lines.newest is some(newest) and newest >= at
  }
}

// Puts back what was known of bad lines that readings.csv may no longer have.
pub fn History.recall_bad_lines(edit self, known: BadLines, now: Moment) {
  claim @remembers_bad_line(known, now)

  if believed(known.newest, now) is some(date) { @note_bad_date(date, now) }
  @bad_lines.last_undated = @bad_lines.last_undated else known.last_undated
}

fn History.note_bad_date(edit self, date: Moment, now: Moment) {
  @bad_lines.newest = max(believed(@bad_lines.newest, now) else date, date)
}

fn believed(date: Moment?, now: Moment) -> Moment? {
  if date is some(at) and at <= now + max_clock_lead { at } else { none }
}

// Whether the reading still counts, unless the sensor has reported since. Once the desk's clock has
// been put back before the reading, a fresh one is taken to have come since.
pub spec fn History.remembers(self, known: Reading, policy: Policy, now: Moment) -> Bool {
  @recent.last() is some(last)
    and (last.celsius >= known.celsius
      or last.at > known.at
      or (known.at > now + 1m and @is_fresh(policy, now)))
}

// Puts back what was known to be the sensor's last reading, unless it has reported since.
pub fn History.recall(edit self, known: Reading, was_awaiting: Bool, policy: Policy, now: Moment) {
  claim @remembers(known, policy, now)
  claim if (old @recent).is_empty() {
    @recent.last() == known and @awaits_new_reading == (old @awaits_new_reading or was_awaiting)
  }

  // It never hides a newer reading.
  claim if (old @recent).last() is some(last) and last.at > known.at { self == old self }

  if @recent.last() is some(last) {
    if last.at > known.at { return }

    // After the clock is put back, the times don't say which came last, so the hotter counts.
    is_ahead = known.is_ahead_of(now)
    if is_ahead and (@is_fresh(policy, now) or last.celsius >= known.celsius) { return }
  }

  @awaits_new_reading = @awaits_new_reading or was_awaiting
  @insert(known, policy)
}

// Takes back the readings that are dated after `known`, since their dates can't be trusted. If the
// last of them was hotter, its temperature still counts, but isn't fresh.
pub fn History.go_back_to(edit self, known: Reading, was_awaiting: Bool, policy: Policy) {
  claim @recent.last() is some(last)
    and last.at == known.at
    and last.celsius >= known.celsius
    and if (old @recent).last() is some(doubted) and doubted.at > known.at {
      last.celsius >= doubted.celsius
    }

  for doubted in @past {
    if doubted.at <= known.at { continue }
    @lapse.hottest_doubted = max(@lapse.hottest_doubted else doubted.celsius, doubted.celsius)
  }

  var celsius = known.celsius
  if @recent.last() is some(last) and last.at > known.at { celsius = max(celsius, last.celsius) }

  @recent.retain(kept => kept.at <= known.at)
  @past.retain(kept => kept.at <= known.at)
  @insert(Reading { at: known.at, celsius }, policy)
  @awaits_new_reading = was_awaiting or celsius > known.celsius
}

fn History.insert(edit self, reading: Reading, policy: Policy) {
  claim @recent.last() == newer_of((old @recent).last() else reading, reading)

  insert_in_order(edit @recent, reading)
  newest = @recent[@recent.size - 1]
  too_old = @recent.partition_point(kept => newest.at - kept.at > 1m * policy.trend_minutes)
  @recent.remove_range(0, too_old)

  // The last reading from before that time was still standing at its start.
  insert_in_order(edit @past, reading)
  start = newest.at - max_clock_lead - longest_wait
  @past.remove_range(0, max(@past.partition_point(kept => kept.at <= start) - 1, 0))
}

fn insert_in_order(edit readings: List<Reading>, reading: Reading) {
  place = readings.partition_point(kept => kept.at < reading.at)
  if place < readings.size and readings[place].at == reading.at {
    readings[place].celsius = max(readings[place].celsius, reading.celsius)
  } else {
    readings.insert(place, reading)
  }
}

// A silence that ended with the reading of that date. `failed_at` is the date of the bad line that
// began it, if that's believed.
pub data Recovery { at: Moment, failed_at: Moment? }

// The end of each kind of silence, if its reading is still among those for a wait.
pub fn History.recoveries(self) -> List<Recovery> {
  var found = List<Recovery>()
  if @lapse.recovered_at is some(at) and @past.any(reading => reading.at == at) {
    found.push(Recovery { at, failed_at: none })
  }

  if @bad_lines.newest is some(failed_at)
      and @past.get(@past.partition_point(reading => reading.at <= failed_at)) is some(next) {
    found.push(Recovery { at: next.at, failed_at })
  }

  found
}

// When the sensor will reach the limit if it goes on warming at the same rate. This is none if it
// isn't warming, or won't get there within the desk's forecast.
pub fn History.reaches(self, limit: Celsius, policy: Policy, now: Moment) -> Moment? {
  if not @is_fresh(policy, now) { return none }

  latest = try @recent.last()
  rate = try @degrees_per_hour(policy)
  if rate <= 0.0 { return none }

  seconds = (degrees_above(limit, latest.celsius) / rate * 3600.0).round()
  at = latest.at + try Duration.from_float_seconds(seconds)
  if at - now <= 1m * policy.forecast_minutes { at } else { none }
}

// The least-squares slope. Readings that span under a sixth of the trend's window are mostly noise,
// and give none.
pub fn History.degrees_per_hour(self, policy: Policy) -> F64? {
  (first, last) = (try @recent.first(), try @recent.last())
  if last.at - first.at < 1m * policy.trend_minutes / 6 { return none }

  points = @recent.map(reading => {
    (
      (reading.at - first.at).float_seconds() / 3600.0,
      degrees_above(reading.celsius, first.celsius),
    )
  })

  middle = points.sum(((hours, _)) => hours) / F64(points.size)
  spread = points.sum(((hours, _)) => (hours - middle).powi(2))
  points.sum(((hours, rise)) => (hours - middle) * rise) / spread
}

fn degrees_above(high: Celsius, low: Celsius) -> F64 { F64(high.units - low.units) / 10.0 }
