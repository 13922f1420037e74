# Reviews

Mended since: bug 2 of the first review, and bugs 1, 2 and 7 of the second, with its sensor that's
within reach of no stretch. Its bug 6 is now left only for a bad line whose date can't be believed.

## 2027-01-08, of 81e0363

I ran the built program in a terminal, on the real clock, and found six bugs. None is in `a`.

### What I tried
- 300 random desks, with overlapping stretches, works, holds and rows in force, against a model
  written apart from the code. In 1,253 lifts by `a`, no yard lost what it needed or was held at, and
  the question, the list and the log agreed. No need was left unmarked.
- Other keys, a paste and doubled keys at `a`'s question; a row warming or falling due before `y`;
  rows that cover each other; and a log that can't be saved.
- Readings that are misdated, repeated, garbled, or from the years 1 and 9999. Byte order marks,
  escape codes in names, huge settings, time zones, and screens down to 1 by 1.
- Files that are cut short, replaced in use, missing or reached by a link, and two screens at once.
- A week of readings from 1,000 sensors starts in 9 s. Eight hours from 100 sensors that report each
  second starts in 22 s. `i` then takes under 0.1 s.

I didn't change the desk's clock or cut the power.

### Bugs, worst first
Unless a case says otherwise, the desk has the stretch `Mill,12m,13m,46,50,60,54,20` and the sensor
`Mill,12m880y`. The fallback is 50, readings are fresh for 10 minutes, and there's no margin or wait.
R1 is 20 mph over Mill, imposed a minute ago. The screen is 80 by 24.

1. **A line that was skipped as misdated is believed when it's read again, and lets a 20 be lifted.**
   - Input: Mill gives 56. Add a line of 30 that's dated 66 s ahead, which is skipped with a warning.
     Wait 70 s with the screen open. Then do any one of these:
     - Cut readings.csv back to its header, and two seconds later add the same two lines again.
     - Add the same misdated line again, as a logger that resends would.
     - Begin with two such lines, 66 s and 67 s ahead, and put back a copy that ends inside the second.
   - Right: Mill stays silent at `56.0?`, and R1 can't be lifted. NOTES.md says that such a line "never
     becomes fresh, or cools the rail, if it's read again after its date".
   - Seen: in all three, Mill shows a fresh 30.0, "No fresh reading" goes, and `a` `y` lifts R1, under
     the warning that the line was skipped. A restart, or refilling an empty file at once, is right.

2. **Once the desk's folder is replaced, a second screen opens, and a recorded restriction is lost.**
   - Input: add Moor, from 14m to 15m, with its own sensor. Both read 56, and nothing is in force. With
     the screen open, run `mv desk desk.old; cp -r desk.old desk`, as in restoring a copy. Open a
     second screen on `desk`. Impose Mill's 20 on the first, and Moor's on the second. Restart.
   - Right: the second screen is refused, or the first stops recording. NOTES.md says that a desk is
     open on one screen at a time, and that what the screen says was recorded outlasts a restart.
   - Seen: both screens say "R1 imposed", with no warning. Only Moor's is in force after the restart,
     and Mill's is in neither folder's log.

3. **A garbled temperature can leave its sensor fresh.**
   - Input: Mill gives 30. Five seconds later, add `TIME,Mill,56°`, with the degree sign as the one
     byte 0xB0, as a Latin-1 logger writes it.
   - Right: Mill goes on the fallback, and R1 can't be lifted until 60 mph replaces it. NOTES.md says of
     a line that can't be used, "If it has its three cells, its sensor is silent until a newer good
     one". That's what happens when the degree sign is in UTF-8.
   - Seen: the line is skipped with "expected time,sensor,celsius", but Mill stays fresh at 30.0, and
     `a` `y` lifts R1. `TIME,Mill,56"` leaves R1 at "can lift" too.

4. **Closing the screen skips the wait of a stretch that had no sensor.**
   - Input: R1 is 60 mph, `cooling_minutes` is 1, and sensors.csv lists no sensor. readings.csv has 30
     from Mill for each minute of the last two hours. Open the screen and quit. After 125 s, add
     another 30, list Mill in sensors.csv, and open the screen at once.
   - Right: "wait 1min", which is what it shows if the screen stays open. NOTES.md counts time with no
     sensor as time on the fallback even if the screen was closed, and a restart never shortens a wait.
   - Seen: "can lift".

5. **The diagram runs two speeds together into a faster one.**
   - Input: the line runs from 0m to 67m. 10 mph is in force from 20m to 22m, and 5 mph from 22m to 26m.
   - Right: two speeds that can be told apart, or `!` for one that has no room.
   - Seen: `105===`, which is how 105 mph is written. The list is right.

6. **At 80 columns, a projection can lose its time.**
   - Input: the stretch is `Mill Cutting,112m,113m,46.5,50.5,100,54.5,20`, the fallback is 51, the trend
     is 30 minutes and the forecast 180. One of its sensors has never reported. The other gave 42
     twenty minutes ago, and gives 44 now.
   - Right: FALLBACK, and 20 mph in about 105 minutes. README.md says the screen is laid out for 80 by 24.
   - Seen: `FALLBACK, 20 mph in …`.

### For the owner to decide
Each of these could hurt a user. README.md or NOTES.md allows all but the first two.

- **A log that's cut at the end of a line** opens with no warning, and the restriction on the lost
  line is no longer in force. One that's cut inside a line is refused.
- **A works.csv that's cut at the end of a line** is taken as an edit. A 20 over the lost work went
  straight to "can lift", with no warning, though the wait was 20 minutes.
- **A missing cooling.dat or last_readings.csv gives no warning,** as a missing log does. With the
  lines gone from readings.csv too, 60 mph was offered at once in place of a 20 that had 19 minutes to
  wait, and of one whose silent sensor last gave 56.
- **A line with four cells doesn't silence its sensor.** After 30 and then `TIME,Mill,56,5`, with a
  decimal comma, there was a warning, but R1 could be lifted.
- **A hot line that's dated ahead doesn't count.** 58, dated two minutes ahead, gave a warning and
  only the fallback's 60 mph.
- **A misdated line that's added while the screen is closed** is believed once its date comes. Such a
  30, after 56, gave "can lift" with no warning.
- **`CLOCK?` ends by itself.** A row that was imposed two hours ago, whose only inspection was dated
  70 s ahead, went from "walk first" to "can lift" with no new inspection.
- **The warning of a lost log ends at the next start,** even if nothing has been recorded.
- **An entry that's added to log.csv while the screen is open** is lost at the next `p`.
- **A correction above the last 128 KB of readings.csv isn't seen.** With Mill's last reading changed
  from 30 to 56, R1 still showed "can lift".
- **If a lift's save fails and can't be undone,** the log has the lift while the screen says NOT
  RECORDED and warns not to restart. I saw this one only through the project's own test.

## 2027-01-08, second review, of 71e74c7

The code hasn't changed since the review above, so its bugs still stand. I looked where it didn't,
and found seven more. The first two let a restriction be lifted too soon, with no fault at the desk.

### What I tried
- Backlogs, resent lines and newest-first files, with the screen open and closed.
- The clock put forward and back, by 30 s to a day, with and without restarts. I did this in
  uncommitted tests with a fake clock. Everything else was the built program in a terminal.
- 60 kills during saves, each with readings.csv then emptied. The desk always opened with its wait.
  One bit changed in each byte of a cooling.dat.
- Projections from 40 sets of noisy, shuffled readings. All agreed with a separate least-squares fit.
- Rounding at a limit, leap seconds, sensor names with commas and quotes, and mistakes in the desk's
  files. Ctrl-Z and `fg`, SIGHUP, SIGINT, SIGQUIT, and a terminal that's closed.
- 3,000 rows in force, 5,000 unlisted sensors, a reach of 30 miles, and a held-down arrow key. `p`
  took 0.3 s at most.

I didn't cut the power.

### Bugs, worst first
The desk is as in the review above. "With holding" means a margin of 2 and a wait of 20 minutes.

1. **A backlog of late readings does away with a 20's wait.**
   - Input: with holding, Mill gave 56 each minute until 30 minutes ago, and then nothing. The screen
     shows `56.0?`, and that 20 mph is needed. The logger reconnects, and in one write adds a 30 for
     each minute from 29 minutes ago until now.
   - Right: "wait 20min". That's what it shows if only the present line comes, or if the other 29
     follow it 1.5 s later. The owner has settled that "Readings that arrive late never shorten a
     wait, even if they fill a gap".
   - Seen: 60 mph is "can ease to" at once, and `n` `i` `a` `y` lifts R1, with no warning. It's the
     same if the present line comes first in that write, or if the screen is closed as the lines
     come. With the fallback at 45, a patrol is offered in place of the 20.

2. **A reading from before a bad line ends that line's silence.**
   - Input: Mill gave 30 two minutes ago, and the screen has seen it. Then do any one of these, where
     the bad line is `TIME,Mill,ERR`, dated five seconds ago:
     - Quit. Add the bad line, and then the old 30 again, as a logger that resends would. Restart.
     - Replace readings.csv with one that's newest first: the bad line, and then the old 30.
     - Add the bad line, and then a late 30 that's dated a minute ago.
   - Right: Mill is on the fallback, and R1 can't be lifted until 60 mph replaces it. NOTES.md says
     that the sensor "is silent until a newer good one". The first case is right if the screen stays open.
   - Seen: in all three, Mill shows a fresh 30.0 and R1 "can lift", under the warning that the line
     was skipped. I went on to lift it in the first.
   - It shortens a wait too. Take the first case with holding, R1 at 60 mph and two hours of 30s, and
     add a new 30 before the restart. R1 shows "can lift", against "wait 20min" if the screen stays open.

3. **After the clock is put back, an old cool line can replace a silent sensor's hot one.**
   - Input, on the fake clock: readings are fresh for 15 minutes. Mill gave 30 each minute until six
     minutes ago, and then 56 until now. Put the clock back five minutes, so that Mill goes silent at
     56. Put back a copy of readings.csv that ends at the last 30, and restart. A power cut could do
     all of that to a desk whose clock has no battery.
   - Right: Mill stays silent at 56, as it does without the restart. NOTES.md says that "A silent
     sensor stays silent until it gives a new good reading", and it has given none.
   - Seen: a fresh 30.0 and "can lift", with no warning. With holding, it's "wait 20min".

4. **A clock that's briefly hours fast loses a 20's wait, even once it's corrected.**
   - Input, on the fake clock: with holding, Mill gave 56 until its first 30, so R1 shows "wait 20min".
     A minute later, the clock that the desk and the logger share jumps three hours ahead, and Mill
     gives 30. The clock is put right, and a minute later Mill gives 30 again.
   - Right: a wait of 18 minutes or more, which is what a jump of one hour gives. NOTES.md says that
     "Where the past is in doubt, a wait is made longer".
   - Seen: 60 mph is "can ease to", with no warning, two minutes after the rail was at 56. A restart
     brings the wait back from readings.csv.

5. **Sensors that report each second can freeze the screen for minutes.**
   - Input: 100 stretches, whose 100 sensors have each reported every second for two days. That's 17
     million lines. Open the screen. Then replace readings.csv with a copy that lacks its first 100
     lines, as a logger that trims would, and add a 58.
   - Right: seconds. The same number of lines, dated a minute apart, starts in 4 s.
   - Seen: it took 124 s to start. After the trim, the screen stood still, clock and all, and the 58
     took 143 s to show.

6. **An old bad line silences a working sensor when readings.csv is refilled.**
   - Input: with holding, nothing is in force. Mill has given 30 each minute for two hours, but for
     one `ERR` an hour ago. Cut the file back to its header, and two seconds later add the same lines.
   - Right: nothing changes, since 59 newer good lines follow the bad one. NOTES.md says that the file
     "may be replaced or emptied at any time".
   - Seen: "No fresh reading from Mill", and 60 mph is marked IMPOSE NOW.

7. **A damaged cooling.dat can be accepted, and lose a wait.**
   - Input: with holding, R1 shows "wait 18min" after a 56. Quit, empty readings.csv, and change the
     bytes `Mill` in cooling.dat to `Mall`. Restart.
   - Right: the program doesn't start, as NOTES.md says of a damaged file.
   - Seen: it starts with no warning, and 60 mph is "can ease to". Of 74 changes of one bit, 42 were
     accepted, and four of those lost the wait.

### For the owner to decide
Each of these could hurt a user, though no rule forbids it.

- **A sensor that's within reach of no stretch gives no warning,** though a work that's on no stretch
  is refused. With `112m880y` typed for `12m880y`, its 58 was nowhere on the screen, and Mill's other
  sensor, at 30, made R1 "can lift".
- **A sensors.csv that's cut at the end of a line** is taken as an edit. When the sensor at 58 was
  lost, R1 went straight to "can lift", with no warning, though the wait was 20 minutes.
- **A last_readings.csv that's cut at the end of a line** is accepted too. With readings.csv emptied,
  a silent sensor's 56 was forgotten, and 60 mph was offered in place of the 20.
- **A hot line from a sensor whose clock has gone back is passed over with no warning.** After a fresh
  30, a 58 that was dated three hours ago left R1 at "can lift", even with holding.
- **A line that never gets its line ending gives no warning.** A last line of 58 left R1 at "can
  lift". So did lines that end in a bare CR.
- **Putting the clock forward ends a wait.** After a jump of an hour, 60 mph was offered in place of
  a 20 that had 19 minutes to wait. The 20 was overdue by then, so it still needed `p`.
- **At 80 columns, the warning of a mistake in the desk's files can lose its line number.** For the
  mileage `14.5m`, it ends at "such…". Nothing can be lifted until that line is found.
