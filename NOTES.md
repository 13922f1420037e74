# Notes

## Open questions
None.

## Rules that must always hold
1. Where restrictions overlap, the lowest speed applies.
2. Joining stretches into a restriction never leaves an affected yard out.
3. While any sensor within a stretch's reach is silent, or it has none, each of its yards is planned
   at least what the fallback calls for, and no lift leaves it with less. A sensor that goes silent
   never makes the rail look cooler.
4. Cooling alone never lifts a restriction. Only the operator's confirmation does.
5. A lift never takes away protection that a yard still needs.
6. Disturbed track never gets more margin than the track around it.
7. What any screen says was recorded is still there after a crash or a restart.
8. An overdue patrol stays overdue until its inspection is recorded, with two exceptions. A changed
   interval applies at once, even if that clears LATE, since the desk chose it. And countdowns follow
   the clock: putting it back can clear LATE, and `CLOCK?` ends once the clock is within a minute of
   the logged time.
9. Nothing is ever lifted while it's overdue, whether it shows LATE or `CLOCK?`.
10. Keeping or recording a withdrawn proposal never hides a yard that needs more.
11. No lift leaves a yard with less than it's held at.
12. Holding never delays, hides or weakens what a yard needs now.
13. Neither a restart nor losing lines of readings.csv ever shortens a wait. That can't cover a line
    that the program never saw. As a known limit, a restart can shorten the wait of a stretch that had
    no sensor.
14. `a` lifts nothing without `y`, and nothing that its question didn't name.
15. What the screen says was lifted is just what the log says, even if a save fails. While a failed
    save can't be undone, rule 7 comes first: nothing is called lifted, and the screen warns that the
    log may differ, and keeps trying.
16. Late readings never take back a silence that the screen has shown, or its heat.
17. A reading from before a bad line never ends that line's silence. That can't cover a rewritten
    readings.csv that looks just like an old one: a word-for-word repeat of the sensor's last line
    with no believable date, above the only copy of its last reading.

## Other rules
Settled by the owner
- The desk sets the fallback's temperature. A stretch on the fallback is taken to be at the hottest
  of that and its sensors' last readings, and always needs at least a patrol.
- There's no override for lifting what the rail still needs, even if only the fallback calls for it.
- What's overdue but no longer needed is marked "walk first". Its lift is refused until its
  inspection is recorded, even if it fell due while the question was open.
- A `restricted_patrol_minutes` that's longer than `patrol_minutes` is a mistake. Equal is allowed.
- When the selected proposal stops being proposed, it stays selected as "withdrawn", and can be
  recorded as it stood. It isn't counted in TO IMPOSE or drawn as needed.
- Yards that are in no stretch don't stop a lift, but the question says how many there are, and that
  their heat isn't known.
- Readings aren't caught while the screen is closed. A line that's both added and removed in that
  time is never seen, and a misdated one is believed if its date has come. To avoid that, the logger
  has to keep its lines, and its clock right.
- Two works on the same track don't add up. The one that takes more off the limits decides.
- A desk is one line, and a restriction applies both ways.
- A wait doesn't allow for other restrictions. It runs until none of the row's yards is held at its
  measure, so a row can turn to "can lift" early, if others cover the yards that are still held.
- Readings that arrive late never shorten a wait, even if they fill a gap. A late hot one lengthens it.
- Of rows that each show "can lift" only because the other covers them, `a` offers the one that's
  higher in the list, and says how many it has left out.
- If one of the rows that `a` named can no longer be lifted, `y` lifts the rest, and the screen says
  which weren't lifted, and why.

Readings
- The hottest of a stretch's sensors decides, for its disturbed parts too.
- A listed sensor that has never reported is silent. A silent sensor keeps every stretch within its
  reach on the fallback, and its last reading counts, until it gives a fresh reading or is taken out
  of sensors.csv.
- A stretch on the fallback shows FALLBACK, followed by any projection from its fresh sensors.
- A limit applies from its exact temperature. Readings are rounded to a tenth of a degree.
- A line of readings.csv isn't read until its line ending arrives. The file may be replaced or
  emptied at any time, but a change that leaves its last 128 KB just as they were isn't noticed until
  a restart. Sensors that sensors.csv doesn't list are ignored.
- readings.csv has to be a plain file. A pipe, or a link out of the desk's folder, gives a warning.
- Each listed sensor's last reading, and whether it has gone silent, is saved in last_readings.csv,
  so it outlasts readings.csv and a restart.
- If last_readings.csv, misdated_lines.csv or bad_lines.csv can't be saved, the readings still count,
  and the screen warns and tries again. If one can't be read as its table, the program doesn't start.
  If one is missing, it's started afresh.
- A line that can't be used is skipped with a warning. That includes one outside -60 to 100 °C, or
  dated over a minute ahead. If it has its three cells, its sensor is silent until a good reading
  that's dated later, in whatever order they come, and even if the line is lost. So a bad line that's
  older than the last reading silences nothing, but counts toward a wait until the reading after it.
  As a known limit, a line that has a stray quote or isn't UTF-8 silences nothing.
- If a bad line's date is unreadable, or over a minute ahead of the clock, the next new good reading
  ends its silence. Only a sensor's last such line is remembered, so an earlier one that's read again
  after its date silences it from that date.
- A line that was found to be dated ahead never becomes fresh, or cools the rail, if it's read again
  after its date. If it's hotter than the last reading, it may then count until the next one. As a
  known limit, it does become fresh if it's resent after its date.
- A silent sensor stays silent until it gives a new good reading. Neither a change to the clock nor
  a longer `fresh_minutes` brings it back. As a known limit, a clock that's put back, with an old
  readings.csv and a restart, can make it fresh.
- Of two readings from one sensor for the same moment, the hotter counts.
- If the desk's clock is put back, a last reading that's now over a minute ahead isn't fresh. It
  counts until its sensor gives a fresh reading, or one that's at least as hot.
- A projection follows the best straight line through a fresh sensor's readings, once they span a
  sixth of `trend_minutes`. It's only a warning, and proposes nothing.

Holding
- A stretch's holding temperature is the hottest reading that stood at any of its sensors in the last
  `cooling_minutes`, plus `cooling_margin_c`. A reading stands until the date of its sensor's next,
  even if stale. One that the screen shows as silent stands at least until the screen gets the next.
- The fallback counts too, with at least a patrol and no margin, if in that time the stretch was on it
  or a sensor's readings left a gap. A sensor that's taken out of sensors.csv stops counting at once.
- A yard is held at what it would need at that temperature, under its present limits and works, but
  at no more than is in force on it. That counts as needed everywhere but in the list of stretches.
- A row that's in force shows "wait 12min" or "still warm" if some of its yards are held at its
  measure and none needs that much now. It can't be lifted then, even from under a stricter one.
- The last two hours are saved in cooling.dat whatever the settings are, so a longer wait applies at
  once. If it can't be saved, or is missing, that's dealt with as for last_readings.csv. Any changed
  byte stops the start, except in a file from before there was a checksum, until that's next saved.
- A bad line's silence counts as time on the fallback, even if the screen was closed. So does time
  when a stretch had no sensor, unless its mileages have changed since.
- Where the past is in doubt, a wait is made longer. Closing the screen while a stretch is on the
  fallback can add up to a minute. Readings that are taken back for their dates count until then, as
  does the fallback. Putting the clock back can start a wait again.

Track
- A span includes its `from` and not its `to`. Stretches may overlap, or leave gaps.
- Track in no stretch has no limits, even under a work. A work that's on no stretch is a mistake in
  the desk's files, and so is a listed sensor that's within reach of none.
- A work counts from the start of `first_day` to the end of `last_day`, in local time.
- Each measure is laid over the nearby track that needs it or something stricter, so a 20 can lie
  inside a 60, inside a patrol. Each is imposed, inspected and lifted separately.
- A mistake in the desk's files stops the program from starting. If it's already running, it keeps
  the last good files, shows a warning, and refuses lifts until the mistake is mended.

Operator
- Nothing is imposed by itself, and only a proposed or withdrawn row can be imposed. What's in force
  keeps its mileages and speed, so if the heat spreads, a longer one is proposed to replace it.
- A countdown starts at imposition, or carries on from the longest-uninspected thing in force that
  it overlaps. It doesn't carry on from one that shows `CLOCK?`, which keeps its own alarm.
- While a countdown would run from over a minute ahead of the clock, whether from an inspection or an
  imposition, it shows `CLOCK?` and is overdue.
- What isn't overdue can be lifted with no inspection, but the question says if there hasn't been one.
- A "can ease to" row can be withdrawn too. A withdrawn row that's proposed again is as before.
- The arrows and page keys drop a withdrawn row, and move on from where it was. They leave it alone
  in the list of stretches. `n` drops it from either list, even if nothing needs attention.
- If a lift removes the selected row, nothing is selected. When an empty list gets rows, the first is.
- The rows in `a`'s question don't change while it's open. At `y`, each has to be "can lift" still,
  once those above it have gone. They're saved together, so a failed save or a crash lifts all or none.
- An entry that can't be saved is refused, and the screen says NOT RECORDED. If the disk failed at
  the very end of the save, a restart before the next entry may find an imposition or an inspection
  recorded after all. A lift is taken out of the log again, though a power cut may undo that.
- log.csv is rewritten at each entry, so an edit made while the screen is open is lost. A damaged
  log stops the program from starting. Its times are in UTC, and the screen's are local.
- A desk that finds no log begins an empty one as its screen opens, and warns until an entry is saved
  or the screen is closed. If it fails to start, or can't save that log, the next start warns too.
- A desk can be open on one screen at a time. While a screen's folder is renamed, removed or replaced,
  it warns, saves nothing, and says NOT RECORDED to each entry. It carries on if the folder is put back.
