// What a wait needs to know of one sensor's past. What it has noted of time that has passed stays
// until it's too old to count, so nothing that happens to readings.csv can shorten a wait. Only
// what's noted ahead of the clock is ever cut back, and then only to the present.
import bytes { Bytes }
import ./desk { Celsius, Policy }
import ./readings { History, Reading, Recovery, longest_wait, max_clock_lead }
import ./sensor_files { LastReading }

// A temperature that stood at the sensor until that moment.
pub data Peak { celsius: Celsius, until: Moment }

// Whether `other` holds nothing that this doesn't hold for as long.
pub fn Peak.outdoes(self, other: Peak) -> Bool {
  @celsius >= other.celsius and @until >= other.until
}

// The peaks are oldest first, and each is hotter than all that follow. The sensor's last reading is
// still standing, and is among them only while the sensor is silent. `read_to` is its time.
pub type Trail {
  pub readonly peaks: List<Peak> = [],
  pub readonly silent_until: Moment = Moment.epoch(),
  read_to: Moment? = none,
  recovered_from: Moment? = none,  // the date of the last bad line whose silence's end is noted
}

pub Trail is Bytes

pub fn Trail.new() -> Trail { Trail {} }

// Whether all that `earlier` knew of the last two hours counts for as long, or at least until now.
pub spec fn Trail.carries_on(self, earlier: Trail, now: Moment) -> Bool {
  @silent_until >= min(earlier.silent_until, now) and every peak in earlier.peaks {
    if now - peak.until < 120m { @has_as_hot(peak, now) }
  }
}

// Whether the sensor is fresh, or else the fallback and its last reading both count until now.
pub spec fn Trail.has_silence(self, history: History, policy: Policy, now: Moment) -> Bool {
  history.is_fresh(policy, now)
    or (@silent_until >= now
      and if history.recent.last() is some(last) {
        any kept in @peaks { kept.celsius >= last.celsius and kept.until >= now }
      })
}

spec fn Trail.has_as_hot(self, peak: Peak, now: Moment) -> Bool {
  any kept in @peaks {
    kept.celsius >= peak.celsius and kept.until >= min(peak.until, now)
  }
}

spec fn Trail.outdoes(self, earlier: [Peak]) -> Bool {
  every peak in earlier {
    any kept in @peaks { kept.outdoes(peak) }
  }
}

// What's still on the fallback is noted to the end of the minute, so that it changes only that
// often. That's cut back to the present once it's off.
pub fn fallback_until(noted: Moment, is_on_fallback: Bool, now: Moment) -> Moment {
  if is_on_fallback { now.round_up(1m) } else { min(noted, now) }
}

// Takes in whatever is new in the history. `known` was the sensor's last reading until now.
pub fn Trail.follow(edit self, history: History, known: LastReading?, policy: Policy, now: Moment) {
  claim @carries_on(old self, now)
  claim @has_silence(history, policy, now)

  if known is some(last) and last.awaits_new_reading { @cut_back_silent_peak(last.celsius, now) }

  is_silent = not history.is_fresh(policy, now)
  @note_gaps(history, known?.awaits_new_reading else false, policy, now)
  for recovery in history.recoveries() { @note_recovery(recovery, policy) }
  @silent_until = fallback_until(@silent_until, is_silent, now)

  if history.lapse.hottest_doubted is some(celsius) { @add(Peak { celsius, until: now }) }
  @note_peaks(history.past, known?.reading(), policy, now)

  // This can't be left to the next reading's date, which a backlog would put in the past.
  if is_silent and history.recent.last() is some(last) {
    @add(Peak { celsius: last.celsius, until: @silent_until })
  }
}

// A silent sensor's last reading is noted for as long as the fallback, and is cut back as that is.
fn Trail.cut_back_silent_peak(edit self, celsius: Celsius, now: Moment) {
  claim every peak in old @peaks { @has_as_hot(peak, now) }
  claim @silent_until == old @silent_until

  noted = Peak { celsius, until: @silent_until }
  @peaks.retain(peak => peak != noted)
  @add(Peak { celsius, until: min(noted.until, now) })
}

fn Trail.note_gaps(edit self, history: History, was_silent: Bool, policy: Policy, now: Moment) {
  claim @peaks == old @peaks and @silent_until >= min(old @silent_until, now)

  var covered_from = if was_silent { none } else { @read_to }
  for reading in history.past {
    if @has_read_to(reading.at) { continue }

    is_covered = covered_from is some(before) and reading.at - before <= 1m * policy.fresh_minutes
    if not is_covered { @silent_until = max(@silent_until, reading.at) }
    covered_from = reading.at
  }

  // Where the dates can't be trusted, neither can the cover that they seem to give.
  is_put_back = @read_to is some(read_to) and read_to > now + max_clock_lead
  if is_put_back or history.lapse.hottest_doubted is not none { @silent_until = now }
}

// Each recovery is noted once, since lost lines could make it seem later the next time.
fn Trail.note_recovery(edit self, recovery: Recovery, policy: Policy) {
  claim @peaks == old @peaks and @silent_until >= old @silent_until

  if recovery.failed_at is some(failed_at) {
    if failed_at == @recovered_from { return }
    @silent_until = max(@silent_until, @end_of(failed_at, recovery.at, policy))
    @recovered_from = failed_at
  } else if not @has_read_to(recovery.at) {
    @silent_until = max(@silent_until, recovery.at)
  }
}

fn Trail.has_read_to(self, at: Moment) -> Bool { @read_to is some(read_to) and at <= read_to }

fn Trail.note_peaks(edit self, past: [Reading], known: Reading?, policy: Policy, now: Moment) {
  claim @carries_on(old self, now)

  for index in 1..past.size {
    if not past[index].is_ahead_of(now) { @note(past[index - 1], past[index].at, policy) }
  }

  // Its line may have been lost before a restart.
  newest = past.last() else return
  if known is some(last) and last.at != newest.at {
    @note(last, past.first_where(reading => reading.at > last.at)?.at else now, policy)
  }

  @read_to = newest.at
  @note_clock_put_back(now)
  @peaks.retain(peak => min(newest.at, now) - peak.until < longest_wait)
}

fn Trail.note(edit self, reading: Reading, next: Moment, policy: Policy) {
  claim @outdoes(old @peaks) and @silent_until == old @silent_until

  if @read_to is some(read_to) and reading.at < read_to and @has_noted(reading) { return }
  @add(Peak { celsius: reading.celsius, until: @end_of(reading.at, next, policy) })
}

// When a line of that date gave way. `next` is the time of the next reading that's known, though
// lines between them may be lost.
fn Trail.end_of(self, at: Moment, next: Moment, policy: Policy) -> Moment {
  read_to = @read_to else return next
  if at >= read_to { return next }

  // Since the last silence, another reading has always come before one could go stale.
  replaced_by = max(at + 1m * policy.fresh_minutes, @silent_until)
  min(next, min(read_to, replaced_by))
}

// Whether something at least as hot stood after it.
fn Trail.has_noted(self, reading: Reading) -> Bool {
  @peaks.get(@peaks.partition_point(peak => peak.until <= reading.at)) is some(after)
    and after.celsius >= reading.celsius
}

fn Trail.add(edit self, peak: Peak) {
  claim any kept in @peaks { kept.outdoes(peak) }
  claim @outdoes(old @peaks) and @silent_until == old @silent_until

  if @peaks.any(kept => kept.outdoes(peak)) { return }

  @peaks.retain(kept => not peak.outdoes(kept))
  @peaks.insert(@peaks.partition_point(kept => kept.until < peak.until), peak)
}

// What's now dated ahead is taken to have just ended, or a clock that was a year fast would make
// the rail wait for a year.
fn Trail.note_clock_put_back(edit self, now: Moment) {
  claim every peak in old @peaks { @has_as_hot(peak, now) }
  claim @silent_until == old @silent_until

  ahead = @peaks.filter(peak => peak.until > now + max_clock_lead)
  @peaks.retain(peak => peak.until <= now + max_clock_lead)
  for peak in ahead { @add(Peak { ..peak, until: now }) }
}
