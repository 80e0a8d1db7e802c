# Notes

README.md explains the words that are used here, and gives the rules that a user needs first.

## Rules that must always hold
1. The watt-hours printed for appliances, what's still on, background and unexplained add up to the
   metered total, and none of them is negative.
2. Each step in the power is used at most once.
3. A switch-on is only paired with a switch-off of similar size, which is within 15% or 20 W. That
   comes up to a day later, with no gap in the log between them.
4. Such a rise and fall are never both left without a partner if the rise is at least 300 W, and the
   readings between them stay at or above its watts.
5. One appliance never runs twice at the same time, so bursts that overlap are never joined.
6. A pattern that fits two appliances equally well stays unnamed, wherever their examples came from.
7. A run is never charged for more than its own bursts drew, apart from rounding.
8. The order of the rows, in the labels or the remembered examples, changes nothing in the diary.
9. A label never names a run that starts a minute or more from the time that was written.
10. A time that's offered for a label, pasted in as it's printed, means the run it was offered for.
11. A gap in the log never counts as time that an appliance was seen to rest.
12. A remembered example never overrules a label.
13. The file of remembered examples is only changed by `--learn`, and not if anything is refused.
    Learning never loses or alters an example, and `--known` accepts every file that it leaves.
14. A switch-on with no partner is still on just if it's at least 300 W, it's at most 24 hours
    before the log's last reading, the later switch-offs with no partner add up to less than half of
    it, the last reading is at least half of it, and no gap follows it, even just before that
    reading. Each is judged alone and from the whole log, so one switch-off counts against all
    before it, and the whole of the last reading counts for each.
15. What's still on is no run and is in no pattern. It never changes a run's times, name or energy.

## Other rules
Reading the log
- Watts are rounded to whole ones, and fractions of a second are dropped. Of two readings in one
  second, the later holds.
- Negative power, as from solar panels, is refused. So is more than 10 MW, whose energy might
  overflow.
- Times can't go backward, and either all have offsets or none does. They're shown as the log wrote
  them.

Times in labels and options
- One with no offset means the log's clock, and the later of a repeated hour. Its offset is ignored
  if the log has none.
- Where the log's offset changes between two readings, one with no offset takes the nearer
  reading's, or the earlier's if they're as near. So do the ends of `--last-night`, and an option in
  an hour that the clocks skip. The heading shows the time as it was given, but an option that's
  written with some other offset is shown by the earlier reading's.
- A label with no offset never means a run across such a change, so one in a skipped hour is
  refused.
- A date alone means the midnight at its start, even for `--to`. In a label, it's refused.

Steps
- A level has to last 15 seconds to count, so a motor's starting surge is unexplained.
- If over a quarter of the levels are single readings between their neighbors, of up to 75 seconds,
  the meter is taken to average, and those readings are part of an edge.
- Where readings are 15 to 75 seconds apart, the wobble is the largest change within 15 readings
  that's under `--min-step` and isn't half of an edge. A change that's no larger makes no level in
  that count, nor at all if the meter averages. The meter is also taken to average if the count
  passes without the edges that are at most five times the wobble.
- A reading that comes within two thirds of that day's usual interval is taken to have been logged
  for a change. The level that it ends, if that lasted 15 seconds, isn't jitter or half of an edge.

Bursts
- Of the switch-ons that wait for a partner, a fall takes the closest in size, and the latest of
  those within 5 W of it.
- A switch-on stops waiting at a gap, after a day, or when the level before a later step is more
  than 15% or 20 W under its watts. It also stops if, after a fall, those that wait need more than
  the meter shows above its lowest level of that day and the days beside it, by more than that
  margin, and it's the nearest in size to the shortfall.
- One of at least 300 W has a second chance, at a fall that no waiting switch-on fits. That ends at
  a gap, after a day, or at a reading under its watts, however brief, that isn't part of an edge.

Cycles
- Three or more bursts within about 7% in power, and at most 10 minutes apart, are one run, unless
  they go on for more than 12 hours.
- Spells of one load are one run if the same pause, of up to 90 minutes by the clock, recurs between
  them on separate occasions, whichever of them is the longest.
- Occasions are separated by a rest of over 3 hours that have readings. The time on both sides of a
  gap adds up.
- The pause, or a whole chain of them, has to account for half of the runs that look like those
  spells, or it's taken for chance. Once one pause is seen three times, either spell's will do.
- Endless spells, such as a fridge's, aren't joined, even if they recur exactly. A pattern's spells
  are endless if three quarters of them are neither first nor last in their occasion, and the same
  goes for all the spells of those occasions. So eight to an occasion are endless, and seven aren't.
- A remembered example joins runs of one burst, after the log's own joining. Other runs may come
  between them.
- Of matches that compete, the first to start wins, then the one with the most bursts, then the one
  whose bursts start earliest. Offered times, like labels, mean the runs after this joining.

Labels
- Every label that has no run is reported at once, in the order of the lines. Any other mistake in
  the file is reported first, and alone.
- Runs are offered in order of time, even outside the diary's period. An offered time has an offset
  if the log's times do.
- A run is offered at its start, unless that's on the minute and would mean a larger run. Then the
  time is a second later, and the line says so.

Names
- Names that differ in case or in direction marks are the same, in either file. They're spelled as
  in the label with the earliest time. If there's no label, the first remembered spelling by
  character code is used, so "Kettle" comes before "kettle".
- A name is refused, in either file, if it's "still on", "background", "unexplained", "metered" or
  like "unnamed 1".
- An appliance fits a pattern that's within about 15% of an example's power, or three times its
  length. Two fit equally well if the difference is worth about 1.5% in power, or less.
- A label fits its own run's pattern perfectly, while a remembered example is no run, and fits by
  its power and lengths. So they tie if the remembered one fits about perfectly too. Even a run that
  an example joined may be tied, or take another example's name.
- A labeled run in a tied pattern stays unnamed, and the diary says which appliances tied.
- A run stays unnamed if its pattern fits one appliance and the run itself is more like another.
- Overlapping runs that fit one appliance take its name in turn, unless it's already running: first
  those that are labeled, then those most like its examples, and of equals the earlier.
- Labeled appliances are in the order of their earliest labels. Those that are only remembered come
  after them, in order of name whatever its case. A tie is listed in that order.
- Unnamed patterns are numbered in order of first appearance in the whole log.

The file of remembered examples
- The header is `appliance,watts,seconds`, in that order and in lower case. An empty file has no
  examples. Numbers are plain digits.
- Empty lines are ignored, and so are spaces around a cell that has no quotes. A line of just a
  space is refused, as are spaces around a quoted cell.
- Learning adds each label's run, even one that's tied or outside the diary's period, under the name
  as the diary spells it. New rows are in order of the runs' starts and then of name.
- An example isn't added if the file, or an earlier new row, has the same name, watts and lengths.
- A run that pauses for over a day is refused with exit code 1, since no row can hold that pause.
- New rows end as the file's first line does, in LF or CR LF. A file with no header is given one.
- The diary is made from the examples that the file had before. So learning again from the same log
  and labels may add a row, or be refused, if the new examples join that log's runs differently.
- Saving replaces the file in one step, before the diary is printed. So it has the new rows even if
  the output is then lost, or if the disk fails just after that step, when the exit code is 2.
- Commands that learn into one file at the same time take turns.

Energy
- An unnamed run's energy is an appliance's, on a line of its own, and isn't unexplained.
- A burst uses the mean of its two steps, but never more than the meter showed.
- Where the meter shows less than they draw together, loads are served in turn: the appliances in
  their order, unnamed runs, what's still on in order of start, and then the background. So adding a
  label can move watt-hours between two runs, and a run may take energy from the background.
- A day's background is the level that the rest of the power is at or below for a tenth of the time,
  over that day (in UTC) and the 12 hours on either side.
- Rounding is carried from run to run, so two equal runs may differ by 1 Wh.

The printed diary
- A run, or a load that's still on, is listed if any of its time is in the period, on the day that
  it starts. Only its energy within the period is counted.
- What's still on is never folded into "on and off". Its line shows its step's watts, with no remark
  if it gets less, and that step isn't counted as having no partner.
- The totals only have a "still on" line if such a load is listed.
