# Notes

## Open questions
None.

## Rules that must always hold
Each exception that's called a known limit is in README.md, with what a desk can do about it.

1. Where restrictions overlap, the lowest speed applies.
2. Joining stretches into a restriction never leaves an affected yard out.
3. Disturbed track never gets more margin than the track around it.
4. Nothing delays, hides or weakens what a yard needs now, whether it's holding, or keeping or
   recording a withdrawn proposal.
5. While any sensor within a stretch's reach is silent, or it has none, each of its yards is planned
   at least a patrol, and what the fallback and the sensors' last readings call for. So a sensor that
   goes silent never makes the rail look cooler.
6. A silent sensor stays silent until it gives a new good reading. It isn't brought back by a change
   to the clock, a longer `fresh_minutes`, a reading from before its bad line, or a line that was found
   to be dated ahead, which never cools the rail either. There are three known limits:
   - A misdated line does become fresh if it's resent after its date, or if readings.csv is cut short
     and then refilled with it.
   - A clock that's put back, with an old readings.csv and a restart, can make the sensor fresh.
   - A word-for-word repeat of its last line with no believable date is taken for the old one, if a
     rewritten readings.csv has it above the only copy of its last reading.
7. No restart, lost line or late reading ever shortens a wait, or takes back a silence that the screen
   has shown, or its heat. That can't cover a line that the program never saw. As known limits, a
   restart can shorten the wait of a stretch that had no sensor, and so can a missing cooling.dat.
8. Cooling alone never lifts a restriction. Only the operator's `y` does, and it lifts nothing that its
   question didn't name.
9. No lift leaves a yard with less than it needs or is held at. There's no override, even if only the
   fallback calls for it.
10. Nothing is lifted while it's overdue, whether it shows LATE or `CLOCK?`, even if it fell due while
    the question was open. It stays overdue until its inspection is recorded, with two exceptions. A
    changed interval applies at once, since the desk chose it. And countdowns follow the clock: putting
    it back can clear LATE, and `CLOCK?` ends once the clock is within a minute of the logged time.
11. What any screen says was recorded is still there after a crash or a restart, though as a known
    limit, some damage to log.csv goes unnoticed. What it says was lifted is just what the log says,
    even if a save fails. While a failed save can't be undone, nothing is called lifted, and the screen
    warns that the log may differ, and keeps trying.

## Other rules
These are the ones that neither SPEC.md nor README.md gives. The owner settled those marked (owner).

### Track
- A desk is one line, and a restriction applies both ways (owner).
- A span includes its `from` and not its `to`. Stretches may overlap, or leave gaps.
- A work counts from the start of `first_day` to the end of `last_day`, in local time. Two on the same
  track don't add up: the one that takes more off the limits decides (owner).
- Track in no stretch has no limits, even under a work. It doesn't stop a lift, but the question says
  how many such yards there are, and that their heat isn't known (owner).
- Each measure is laid over the nearby track that needs it or something stricter, so a 20 can lie
  inside a 60, inside a patrol. Each is imposed, inspected and lifted separately.
- Any mistake in the desk's files stops the program from starting. If it's already running, it keeps
  the last good files, shows a warning, and refuses lifts until the mistake is mended.

### Readings
- The hottest of a stretch's sensors decides, for its disturbed parts too. A limit applies from its
  exact temperature, and readings are rounded to a tenth of a degree.
- Of two readings from one sensor for the same moment, the hotter counts.
- A sensor that sensors.csv doesn't list is ignored, and one that's taken out stops counting at once,
  for the fallback and for a wait. A listed one that has never reported is silent.
- readings.csv may be replaced or emptied at any time, and a line isn't read until its line ending
  arrives. It has to be a plain file: a pipe, or a link out of the desk's folder, gives a warning.
- A line that can't be used is skipped with a warning. That includes one outside -60 to 100 °C, or
  dated over a minute ahead. If it has its three cells, it silences its sensor, even if the line is then
  lost. As a known limit, it doesn't if it has a stray quote or isn't UTF-8.
- That silence ends with a good reading that's dated later, in whatever order they come. So a bad line
  that's older than the last reading silences nothing, but counts toward a wait until the reading after
  it.
- If the line's date is unreadable, or over a minute ahead, the next new good reading ends its silence.
  Only a sensor's last such line is remembered, so an earlier one that's read again after its date
  silences it from that date. A misdated line that's hotter than the last reading may count, when it's
  read again, until the next one.
- If the desk's clock is put back, a last reading that's now over a minute ahead isn't fresh. It
  counts until its sensor gives a fresh reading, or one that's at least as hot.
- A projection follows the best straight line through a fresh sensor's readings, once they span a
  sixth of `trend_minutes`. It's only a warning, and proposes nothing. A stretch on the fallback shows
  FALLBACK, followed by any projection from its fresh sensors.

### Holding
- A stretch's holding temperature is the hottest reading that stood at any of its sensors in the last
  `cooling_minutes`, plus `cooling_margin_c`. A reading stands until the date of its sensor's next,
  even if it's stale, and a late hot one lengthens a wait (owner).
- The fallback counts too, with at least a patrol and no margin. That's for any silence or gap in a
  sensor's readings, and any time when the stretch had no sensor, unless its mileages have changed
  since. It counts even if the screen was closed, but for the known limit in rule 7.
- A yard is held at what it would need at that temperature, under its present limits and works.
- A row that's in force shows "wait 12min" or "still warm" if some of its yards are held at its
  measure and none needs that much now. It can't be lifted then, even from under a stricter one.
- A wait doesn't allow for other restrictions. It runs until none of the row's yards is held at its
  measure, so a row can turn to "can lift" early, if others cover the yards that are still held (owner).
- The last two hours are saved whatever the settings are, so a longer wait applies at once.
- Where the past is in doubt, a wait is made longer. Readings that are taken back for their dates
  count until then, as does the fallback, and putting the clock back can start a wait again. As a known
  limit, putting it forward can end one.

### Operator
- Only a proposed or withdrawn row can be imposed. What's in force keeps its mileages and speed, so if
  the heat spreads, a longer one is proposed to replace it.
- A countdown starts at imposition, or carries on from the longest-uninspected thing in force that
  it overlaps. It doesn't carry on from one that shows `CLOCK?`, which keeps its own alarm. An imposition
  that's dated ahead shows `CLOCK?` just as an inspection does.
- What isn't overdue can be lifted with no inspection, but the question says if there hasn't been one.
- A withdrawn row isn't counted in TO IMPOSE or drawn as needed (owner). A "can ease to" row can be
  withdrawn too, and one that's proposed again is as before.
- The arrows and page keys move on from where a withdrawn row was, and leave it alone in the list of
  stretches. `n` drops it from either list, even if nothing needs attention.
- If a lift removes the selected row, nothing is selected. When an empty list gets rows, the first is.
- The rows in `a`'s question don't change while it's open, and it says how many it has left out because
  they cover each other (owner). At `y`, each has to be "can lift" still, once those above it have gone.
  The rest are lifted even if one can't be (owner).

### Saved files
- An entry that can't be saved is refused, and the screen says NOT RECORDED. If the disk failed at
  the very end of the save, a restart before the next entry may find an imposition or an inspection
  recorded after all. A lift is taken out of the log again, though a power cut may undo that.
- The lifts of one `a` are saved together, so a failed save or a crash lifts all or none.
- The log's times are in UTC, and the screen's are local.
- The warning that no log was found lasts until an entry is saved or the screen is closed. If the
  program fails to start, or can't save an empty log, the next start warns too.
- If any other file can't be saved, the readings and waits still count, and the screen warns and tries
  again. If one is missing, it's started afresh.
- A log or another saved table that can't be read as such stops the start. So does any changed byte in
  cooling.dat, except in a file from before there was a checksum, until that's next saved.
- A desk can be open on one screen at a time. While a screen's folder is renamed, removed or replaced,
  it saves nothing. It carries on if the folder is put back.
