// What a wait needs to know of one sensor's past. It's only ever added to, until it's too old to
// count, so nothing that happens to readings.csv can shorten a wait.
import ./desk { Celsius }
import ./readings { History, Reading, longest_wait, max_clock_lead }

// A temperature that stood at the sensor until that moment.
pub data Peak { celsius: Celsius, until: Moment }

// Whether `other` holds nothing that this doesn't hold for as long.
pub fn Peak.outdoes(self, other: Peak) -> Bool {
  @celsius >= other.celsius and @until >= other.until
}

// The peaks are oldest first, and each is hotter than all that follow. The sensor's last reading is
// still standing, so it isn't among them. `read_to` is its time.
pub type Trail { pub readonly peaks: List<Peak> = [], read_to: Moment? = none }

pub fn Trail.new() -> Trail { Trail {} }

// Takes in whatever is new in the history. `known` was the sensor's last reading until now.
pub fn Trail.follow(edit self, history: History, known: Reading?, now: Moment) {
  past = history.past
  for index in 1..past.size {
    if not past[index].is_ahead_of(now) { @note(past[index - 1], past[index].at) }
  }

  // Its line may have been lost before a restart.
  newest = past.last() else return
  if known is some(last) and last.at != newest.at {
    @note(last, past.first_where(reading => reading.at > last.at)?.at else now)
  }

  @read_to = newest.at
  @note_clock_put_back(now)
  @peaks.retain(peak => peak.until > min(newest.at, now) - longest_wait)
}

// `next` is the time of the next reading that's known, though lines between them may be lost.
fn Trail.note(edit self, reading: Reading, next: Moment) {
  var until = next
  if @read_to is some(read_to) and reading.at < read_to {
    if @has_noted(reading) { return }
    until = min(next, read_to)
  }

  @add(Peak { celsius: reading.celsius, until })
}

// Whether something at least as hot stood after it.
fn Trail.has_noted(self, reading: Reading) -> Bool {
  @peaks.get(@peaks.partition_point(peak => peak.until <= reading.at)) is some(after)
    and after.celsius >= reading.celsius
}

fn Trail.add(edit self, peak: Peak) {
  if @peaks.any(kept => kept.outdoes(peak)) { return }

  @peaks.retain(kept => not peak.outdoes(kept))
  @peaks.insert(@peaks.partition_point(kept => kept.until < peak.until), peak)
}

// What's now dated ahead is taken to have just ended, or a clock that was a year fast would make
// the rail wait for a year.
fn Trail.note_clock_put_back(edit self, now: Moment) {
  ahead = @peaks.filter(peak => peak.until > now + max_clock_lead)
  @peaks.retain(peak => peak.until <= now + max_clock_lead)
  for peak in ahead { @add(Peak { ..peak, until: now }) }
}
