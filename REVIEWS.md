# Reviews

## 2027-01-09, at bfe05b3
Tried on the built program:
- 2,500 random logs with gaps and noise, checking the printed sums against the readings, and learning
  twice from each that had a run. Every sum was right, and nothing panicked.
- 3,000 odd names and file endings with `--learn`, odd numbers and times, a file behind a link, a pipe,
  a folder, the program's own output, and 20 commands learning at once. No example was lost.
- Nights with something still on, the clocks going back, and the calendar's ends.
- Two noisy years of ten-second readings, and a month of one-second ones. Each took under 3 s, even
  with `--min-step 1`.

Below, a log is written as `time watts` for each row. It starts on 2027-01-04, `+1` is the next day,
and it's run with `--max-gap 12h` unless the case says otherwise.

### Bugs, worst first
**1. A charger that slows down wipes out another appliance's run, and its own line.** The car starts
at 7,000 W and drops by 1,500 W while a 2,000 W heater is on.

    18:00 100, 23:00 7100, 01:00+1 9100, 02:00+1 7600, 03:00+1 5600, 07:00+1 5600

- Right: a run at 01:00-03:00 of 2,000 W, since its rise and fall are equal and nothing switches with
  them (NOTES.md, "A rise and a fall pair up"). And 7,000 W still on from 23:00, since 1,500 W is
  less than half of it.
- Got: "No runs were found.", 98% unexplained and "4 steps had no partner." Noisy ten-second readings
  give the same. Both lines appear if the drop is 1,300 W, or comes after the heater is off.
- It needs no car. Here a 700 W run at 19:30-21:00 is lost, because two other loads start together:
  `18:00 100, 19:00 3100, 19:30 3800, 20:00 2800, 21:00 2100, 22:00 100, 23:00 100`. README.md only
  gives up the runs that switch together.

**2. Something that's on when the log begins can do the same.** An oven is on until 19:00, a 2,000 W
heater runs at 18:30-21:00, and a 3,600 W car charges from 20:00.

    18:00 2600, 18:30 4600, 19:00 2100, 20:00 5700, 21:00 3700, 07:00+1 3700

- Right: the heater's run, and 3,600 W still on from 20:00. Only the oven should be background or
  unexplained, as README.md says.
- Got: "No runs were found.", and 33,300 Wh of background in a home that rests at 100 W. Noisy
  ten-second readings give the same. Both lines appear if the log starts with `17:00 100`.
- A one-night log that starts at 18:00 is what README.md suggests for each morning. In another, with
  the same oven and a 7,000 W car from 23:00, a television's run at 18:30-23:30 was lost.

**3. The same `--learn` command, run twice, saves a run that the appliance never made.** The labels
are `dishwasher,2027-01-04 21:00` and `washer,2027-01-05 10:00`, and there's no `--known` file yet.

    18:00 100, 21:00 2100, 21:15 100, 21:55 2100, 22:07 100, 10:00+1 2000, 10:28+1 100, 11:08+1 2200,
    11:15+1 100, 21:00+1 2100, 21:15+1 100, 21:55+1 2100, 22:07+1 100, 23:00+1 100

- Right: the second time learns 0 examples. NOTES.md says that once the file has the new rows,
  "learning again adds nothing".
- Got: the first time is right. The second adds `washer,2000,1680 2400 420`, which takes in the
  separate run at 11:08, and its diary names nothing: "fits dishwasher and washer equally well". With
  `kettle,2027-01-05 11:08` in place of the washer's label, the first time works and the second is
  refused. README.md warns that chance matches are joined, but not that they're then saved.

**4. `--last-night` shows the night before, if the last day's only readings stand alone.** Take a
reading every 15 minutes from 00:00 to 23:00, with 2,000 W more at 19:00-20:00, and then one at
`07:00+1`. Leave `--max-gap` as it is.
- Right: the night from 18:00 on the 4th, with that run and a note of the gap. README.md says that the
  night ends "on the log's last day", which is the 5th.
- Got: "From Mon 2027-01-04 00:00 to Mon 2027-01-04 08:00", with no word of a gap. One more reading,
  at 07:00:10, gives the right night.

**5. Some spaces in a `--known` file are refused (minor).** After the header, write a line of just a
space, or the row ` "washer, old" ,5,5`.
- Right: both are accepted. NOTES.md says "Spaces around a cell and blank lines are ignored".
- Got: exit code 1, with "a row has a different number of cells than the header" and "an unquoted cell
  contains a quote".

### For the owner to decide
Each of these follows the written rules, but could mislead.
- **Still on, though the last reading shows it off.** `22:00 100, 23:00 7100, 07:00+1 100` says
  "still on". The last reading's watts are never used, and a log of changes often ends in a switch-off.
- **Still on, hours after it faded out.** A 7,000 W charge from 23:00 that tapers to nothing at
  01:30-02:00, in a home that rests at 250 W, prints `23:00-07:00+1 still on 8 h 00 min`. The background
  is then 0 Wh. Any load that slows down can zero the background so, and its line has no remark.
- **A short power cut makes the whole house still on.** `18:00 400, 01:00+1 0, 01:01+1 400,
  07:00+1 400` gives 400 W still on from 01:01, 0 Wh of background and 54% unexplained.
- **A kettle can swap with a heater that's still on.** `18:00 100, 23:00 2100, 06:00+1 4130,
  06:03+1 2130, 07:00+1 2130` gives a seven-hour run, and 2,030 W still on from 06:00. The kettle's
  fall need only be over 5 W closer to the heater's rise than to its own.
- **An unrelated switch-off hides what's still on.** A 1,200 W load that was on when the log began,
  and goes off at midnight, leaves a 2,300 W charge from 23:00 as "No runs were found."
- **A gap at the log's end isn't mentioned.** With the usual `--max-gap`, `18:00 100, 18:15 100,
  18:31 7100, 23:00 7100, 07:00+1 100` gives a diary of 18:00 to 18:15, and only its heading shows
  that. One late last reading also takes away every "still on" line (NOTES.md's second question).
- **A label that's pasted with its end time is read as having an offset.** If the log's times end in
  `Z`, `kettle,2027-01-04 00:10-00:15` means 00:25, and it named a 90 W run that started then.
