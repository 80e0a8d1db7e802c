# Reviews

## 2027-01-09, at bfe05b3
Tried on the built program:
- 2,500 random logs with gaps and noise, checking the printed sums against the readings, and learning
  twice from each that had a run. Every sum was right, and nothing panicked.
- 3,000 odd names and file endings with `--learn`, odd numbers and times, a file behind a link, a pipe,
  a folder, the program's own output, and 20 commands learning at once. No example was lost.
- Nights with something still on, the clocks going back, and the calendar's ends.
- Two noisy years of ten-second readings, and a month of one-second ones. Each took under 3 s, even
  with `--min-step 1`.

Below, a log is written as `time watts` for each row. It starts on 2027-01-04, `+1` is the next day,
and it's run with `--max-gap 12h` unless the case says otherwise.

### Bugs, worst first
**1. A charger that slows down wipes out another appliance's run, and its own line.** The car starts
at 7,000 W and drops by 1,500 W while a 2,000 W heater is on.

    18:00 100, 23:00 7100, 01:00+1 9100, 02:00+1 7600, 03:00+1 5600, 07:00+1 5600

- Right: a run at 01:00-03:00 of 2,000 W, since its rise and fall are equal and nothing switches with
  them (NOTES.md, "A rise and a fall pair up"). And 7,000 W still on from 23:00, since 1,500 W is
  less than half of it.
- Got: "No runs were found.", 98% unexplained and "4 steps had no partner." Noisy ten-second readings
  give the same. Both lines appear if the drop is 1,300 W, or comes after the heater is off.
- It needs no car. Here a 700 W run at 19:30-21:00 is lost, because two other loads start together:
  `18:00 100, 19:00 3100, 19:30 3800, 20:00 2800, 21:00 2100, 22:00 100, 23:00 100`. README.md only
  gives up the runs that switch together.

**2. Something that's on when the log begins can do the same.** An oven is on until 19:00, a 2,000 W
heater runs at 18:30-21:00, and a 3,600 W car charges from 20:00.

    18:00 2600, 18:30 4600, 19:00 2100, 20:00 5700, 21:00 3700, 07:00+1 3700

- Right: the heater's run, and 3,600 W still on from 20:00. Only the oven should be background or
  unexplained, as README.md says.
- Got: "No runs were found.", and 33,300 Wh of background in a home that rests at 100 W. Noisy
  ten-second readings give the same. Both lines appear if the log starts with `17:00 100`.
- A one-night log that starts at 18:00 is what README.md suggests for each morning. In another, with
  the same oven and a 7,000 W car from 23:00, a television's run at 18:30-23:30 was lost.

**3. The same `--learn` command, run twice, saves a run that the appliance never made.** The labels
are `dishwasher,2027-01-04 21:00` and `washer,2027-01-05 10:00`, and there's no `--known` file yet.

    18:00 100, 21:00 2100, 21:15 100, 21:55 2100, 22:07 100, 10:00+1 2000, 10:28+1 100, 11:08+1 2200,
    11:15+1 100, 21:00+1 2100, 21:15+1 100, 21:55+1 2100, 22:07+1 100, 23:00+1 100

- Right: the second time learns 0 examples. NOTES.md says that once the file has the new rows,
  "learning again adds nothing".
- Got: the first time is right. The second adds `washer,2000,1680 2400 420`, which takes in the
  separate run at 11:08, and its diary names nothing: "fits dishwasher and washer equally well". With
  `kettle,2027-01-05 11:08` in place of the washer's label, the first time works and the second is
  refused. README.md warns that chance matches are joined, but not that they're then saved.

**4. `--last-night` shows the night before, if the last day's only readings stand alone.** Take a
reading every 15 minutes from 00:00 to 23:00, with 2,000 W more at 19:00-20:00, and then one at
`07:00+1`. Leave `--max-gap` as it is.
- Right: the night from 18:00 on the 4th, with that run and a note of the gap. README.md says that the
  night ends "on the log's last day", which is the 5th.
- Got: "From Mon 2027-01-04 00:00 to Mon 2027-01-04 08:00", with no word of a gap. One more reading,
  at 07:00:10, gives the right night.

**5. Some spaces in a `--known` file are refused (minor).** After the header, write a line of just a
space, or the row ` "washer, old" ,5,5`.
- Right: both are accepted. NOTES.md says "Spaces around a cell and blank lines are ignored".
- Got: exit code 1, with "a row has a different number of cells than the header" and "an unquoted cell
  contains a quote".

### For the owner to decide
Each of these follows the written rules, but could mislead.
- **Still on, though the last reading shows it off.** `22:00 100, 23:00 7100, 07:00+1 100` says
  "still on". The last reading's watts are never used, and a log of changes often ends in a switch-off.
- **Still on, hours after it faded out.** A 7,000 W charge from 23:00 that tapers to nothing at
  01:30-02:00, in a home that rests at 250 W, prints `23:00-07:00+1 still on 8 h 00 min`. The background
  is then 0 Wh. Any load that slows down can zero the background so, and its line has no remark.
- **A short power cut makes the whole house still on.** `18:00 400, 01:00+1 0, 01:01+1 400,
  07:00+1 400` gives 400 W still on from 01:01, 0 Wh of background and 54% unexplained.
- **A kettle can swap with a heater that's still on.** `18:00 100, 23:00 2100, 06:00+1 4130,
  06:03+1 2130, 07:00+1 2130` gives a seven-hour run, and 2,030 W still on from 06:00. The kettle's
  fall need only be over 5 W closer to the heater's rise than to its own.
- **An unrelated switch-off hides what's still on.** A 1,200 W load that was on when the log began,
  and goes off at midnight, leaves a 2,300 W charge from 23:00 as "No runs were found."
- **A gap at the log's end isn't mentioned.** With the usual `--max-gap`, `18:00 100, 18:15 100,
  18:31 7100, 23:00 7100, 07:00+1 100` gives a diary of 18:00 to 18:15, and only its heading shows
  that. One late last reading also takes away every "still on" line (NOTES.md's second question).
- **A label that's pasted with its end time is read as having an offset.** If the log's times end in
  `Z`, `kettle,2027-01-04 00:10-00:15` means 00:25, and it named a 90 W run that started then.

## 2027-01-09, second review, at b04f0cb
The code hasn't changed since the review above, so its bugs are still open. This one looked at how
bursts are joined into cycles, and at other kinds of meter. Tried on the built program:
- 300 random programs of three spells, 200 kettles boiled during a roast, fridges whose spells vary,
  and appliances of about the same power on one night.
- Meters that read every 1 to 60 seconds, with and without averaging and noise, loads that start
  softly, and the diary's period on the night when the clocks go forward.
- Files with a byte order mark, CR or CR LF endings, or a last line cut short, odd options, a full
  output, and learning through a dangling link or into the log itself. Each was handled or plainly
  refused, and nothing panicked.
- Five years of 25 busy loads (9 s), years of random readings (2 s) and 2,000 labels (2 s). The
  slowest was a year of 20-second bursts against remembered cycles of 61 and 201 bursts (32 s).

Logs are written as above, and are run with `--max-gap 24h` unless the case says otherwise.

### Bugs, worst first
**1. A dishwasher with a long middle spell loses most of its energy to an unnamed pattern.** It heats
for 6, 25 and 8 minutes, alike on two nights. The label is `dishwasher,2027-01-04 21:00`.

    18:00 100, 21:00 2100, 21:06 100, 21:21 2100, 21:46 100, 22:16 2100, 22:24 100, 21:00+1 2100,
    21:06+1 100, 21:21+1 2100, 21:46+1 100, 22:16+1 2100, 22:24+1 100, 23:00+1 100

- Right: one run of 3 bursts and 1,300 Wh each night, since the same pauses recur on separate
  occasions (NOTES.md, "Spells of one load"). With a middle spell of 12 minutes, they are one run.
- Got: `21:00-22:24 dishwasher 467 Wh 2 bursts`, and inside it `21:21-21:46 unnamed 2 834 Wh`. Noisy
  ten-second readings give the same. `--learn` saves `360 4200 480`, without the main wash.
- Labeling the middle spell too doesn't help. Nor does remembering the true row,
  `dishwasher,2000,360 900 1500 1800 480`, though that works on a log of just one night.
- Of the 300 random programs, each repeated exactly for a week, 46 weren't joined whole.

**2. With readings every second, a load that takes 20 seconds to start is never seen.** The home rests
at 100 W from 22:00 to 07:00+1. From 23:00:00 a car's power rises by 350 W a second for 20 seconds,
and it goes off at 03:00+1. There's no noise.
- Right: a run at 23:00-03:00+1 of 7,000 W, since only a level of 15 seconds counts. Every tenth row of
  the same log gives just that. This is no load that "varies smoothly": it's flat for four hours.
- Got: "No runs were found.", and 97% unexplained. If the car stays on, it has no "still on" line.
  A start of 15 seconds is found and one of 16 isn't. With two-second readings, one of 30 isn't.

**3. A wobble of a few watts hides a 2,000 W kettle from a meter that averages.** There's a reading
each minute from 06:00 to 08:00, of 100 W on even minutes and 116 W on odd ones, except for these:

    07:00 1000, 07:01 2100, 07:02 2100, 07:03 2100, 07:04 1500

- Right: a run of about 2,000 W, as it gives with 114 in place of 116. The wobble is about half of
  `--min-step`, so it shouldn't count among the levels that decide whether the meter averages.
- Got: "No runs were found." With 600 and 1700 as the edges, it gives a run of 1,542 W.
- In a simulated week of one-minute averages with a fridge, all 28 boils are found with random noise
  of up to 5 W. With up to 10 W, 18 are missing and the other 10 have the wrong power. With no fridge,
  the same noise spoils readings 15, 20, 30 and 45 seconds apart too. Ten-second ones were fine.

**4. A kettle that's boiled during a roast splits the oven into two runs that overlap.** The oven draws
2,100 W, and the kettle 2,050 W at 18:26-18:29. The label is `oven,2027-01-04 18:00`.

    17:00 100, 18:00 2200, 18:12 100, 18:16 2200, 18:18 100, 18:22 2200, 18:24 100, 18:26 2150,
    18:28 4250, 18:29 2200, 18:30 100, 18:34 2200, 18:36 100, 18:40 2200, 18:42 100, 20:00 100

- Right: the oven at 18:00-18:42 in 6 bursts, and the kettle by itself, as it gives for a 1,900 W
  kettle. The oven's bursts are equal and 4 minutes apart (NOTES.md, "Three or more bursts"), and the
  kettle overlaps one of them, so it can't be the same load.
- Got: `18:00-18:29 oven 4 bursts`, which holds the kettle, and `18:28-18:42 unnamed 2 3 bursts`. Of
  the 200 kettles at random times in a 72-minute roast, 68 broke up the oven's run.

**5. A water heater that runs hours later keeps a dishwasher's two spells apart.** The dishwasher heats
for 20 and 7 minutes, and a 2,050 W heater starts at 00:30. The label is as in bug 1.

    18:00 100, 21:00 2100, 21:20 100, 22:00 2100, 22:07 100, 00:30+1 2150, 02:00+1 100, 21:00+1 2100,
    21:20+1 100, 22:00+1 2100, 22:07+1 100, 00:30+2 2150, 02:00+2 100, 07:00+2 100

- Right: `21:00-22:07 dishwasher 2 bursts` each night. The 40-minute pause recurs, with a rest of 19
  hours between the occasions. It gives that if the heater runs an hour later, or draws 2,300 W.
- Got: each spell as a run, and `dishwasher 4 runs` for two washes. Noisy readings give the same.

**6. A fridge that runs a little longer by day is joined in twos, and loses its name.** For two whole
days, on top of 100 W, a 120 W fridge starts at 5 and 35 minutes past each hour. It runs for 6 minutes
from 06:05 to 21:35, and for 4.5 at night. The label is `fridge,2027-01-04 00:05`.
- Right: `fridge 96 runs`, as it gives if all the spells have either length. NOTES.md says "A fridge's
  endless spells aren't joined", and this one never rests for even half an hour.
- Got: `fridge 32 runs 288 Wh`, and `unnamed 2 32 runs 768 Wh`, "in 2 bursts over 36 min".

**7. `--from`, `--to` and `--last-night` can be an hour off when the clocks go forward in a gap.** Leave
`--max-gap` as it is. On 2027-03-27, at `+01:00`, the log has `22:00 100, 22:10 100`. On the 28th, at
`+02:00`, it has `08:10 100, 08:20 2100, 08:30 100, 08:45 100, 09:00 100, 09:15 100`.
- Right: `--from 2027-03-28T08:00` lists the run at 08:20, as `--from 2027-03-28T08:10` does, and
  `--last-night` ends at 08:00. An option with no offset means the log's clock (NOTES.md).
- Got: "From Sun 2027-03-28 09:00" and "No runs were found." `--last-night` and
  `--to 2027-03-28T08:00` both go on to 09:00, and count that run.

### For the owner to decide
These follow the written rules, but could mislead. The first three use README.md's two remembered
rows, `kettle,2051,150` and `dishwasher,2005,980 2410 660`.
- **A steady heater is called the dishwasher.** `18:00 100, 19:00 2100, 20:00 100, 23:00 100` gives
  `dishwasher 1 h 00 min 2,000 Wh`, with no remark, though it never pauses.
- **Two boils just before the dishwasher become part of it.** With a 2,050 W kettle at 20:45-20:48 and
  20:53-20:56, and 2,000 W spells at 21:00-21:16 and 21:56-22:07, the diary has `20:45-21:16 dishwasher
  3 bursts`, no kettle, and an unnamed last spell. The log's own joining comes before what's remembered.
- **Three boils, 6 minutes apart, are one unnamed run,** though each fits the remembered kettle.
- **One bad row refuses the whole log.** That includes a last line that's cut short, as while the meter
  is still writing it, and a reading of -0.2 W. So does a Latin-1 `°C` in a column that's ignored.

## Fixed since
The first review's bugs 1 and 2, and the second's 1, 3, 5, 6 and 7. Of the cases for the owner, a load
is no longer still on if the last reading shows it off, or after it has faded out.
