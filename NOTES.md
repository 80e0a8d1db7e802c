# Notes

## Open questions
- Eight or more spells to an occasion are taken to be endless, as a fridge's are, even if the load
  then rests and they recur exactly. Should a program that long be one run?
- An option in an hour that the clocks skip takes the nearer reading's offset, and is shown as given.
  Between readings at 01:50+01:00 and 03:00+02:00, `--from` 02:40 is headed 02:40, and starts at
  01:40+01:00. Should it be refused, as such a label is?

## Rules that must always hold
1. The watt-hours printed for appliances, what's still on, background and unexplained add up to the
   metered total.
2. No share is negative: the appliances are never blamed for more than the meter measured.
3. Each step in the power is used at most once.
4. A switch-on is only paired with a later switch-off of similar size.
5. One appliance never runs twice at the same time.
6. A pattern that fits two appliances equally well stays unnamed, wherever their examples came from.
7. A run is never charged for more than its own bursts drew, apart from rounding.
8. The order of the rows, in the labels or the remembered examples, changes nothing in the diary.
9. A label never names a run that starts a minute or more from the time that was written.
10. A time that's offered for a label, pasted in as it's printed, means the run it was offered for.
11. A gap in the log never counts as time that an appliance was seen to rest.
12. Learning never loses or alters an example, and `--known` accepts every file that `--learn`
    leaves.
13. A remembered example never overrules a label.
14. Without `--learn`, or if anything is refused, the file of remembered examples isn't changed.
15. What's still on never changes a run's times, name or energy.
16. Nothing is still on across a gap in the log.
17. A rise of at least 300 W and a fall of similar size, up to a day later with no gap between them,
    are never both left without a partner if the readings between them stay at or above the rise's
    watts.
18. Nothing is still on when the last reading is under half of its watts.

## Other rules
The log
- The log and the labels are CSV.
- A reading holds until the next. Watts are rounded to whole ones, and fractions of a second are
  dropped. Of two readings in one second, the later holds.
- Negative power, as from solar panels, is refused. So is more than 10 MW, whose energy might
  overflow.
- Times can't go backward, and either all have offsets or none does. They're shown as the log wrote
  them. A label or an option with no offset means the log's clock, and the later of a repeated hour.
  Its offset is ignored if the log has none.
- Where the offset changes between two readings, a label or an option with no offset takes the nearer
  one's, or the earlier's if they're as near. So do the ends of `--last-night`. The heading shows that
  clock's time. An option that's written with some other offset is shown by the earlier reading's.
- A label with no offset never means a run across such a change, so one in a skipped hour is refused.
- A date alone means the midnight at its start, even for `--to`. In a label, it's refused.

Runs
- A level has to last 15 seconds to count, so a motor's starting surge is unexplained.
- If over a quarter of the levels are single readings between their neighbors, of up to 75 seconds,
  the meter is taken to average, and those readings are part of an edge.
- Where readings are 15 to 75 seconds apart, the wobble is the largest change within 15 readings
  that's under `--min-step` and isn't half of an edge. A change that's no larger makes no level in
  that count, nor at all if the meter averages. The meter is also taken to average if the count passes
  without the edges that are at most five times the wobble.
- A reading that comes within two thirds of that day's usual interval is taken to have been logged
  for a change. The level that it ends, if that lasted 15 seconds, isn't jitter or half of an edge.
- A rise and a fall pair up if they're within 15% or 20 W. The closest in size wins, and the latest
  of those within 5 W of it. A burst can't span a gap or last more than a day.
- A switch-on stops waiting for its partner at a gap, after a day, or when the level before a later
  step is more than 15% or 20 W under its watts. It also stops if, after a fall, those that wait need
  more than the meter shows above its lowest level of that day and the days beside it, by more than
  that margin, and it's the nearest in size to the shortfall.
- One of at least 300 W can still take a fall that no waiting switch-on fits (rule 17). That ends at
  a gap, after a day, or at a reading under its watts, however brief, that isn't part of an edge.
- A run that's under way when the log starts is unexplained, or background. So is one that's under
  way when it ends, unless it counts as still on.
- Three or more bursts within about 7% in power, and at most 10 minutes apart, are one run, unless
  they go on for more than 12 hours.
- Spells of one load that last at least 5 minutes are one run if the same pause, of up to 90
  minutes, recurs between them on separate occasions, whichever of them is the longest.
- The pause, or a whole chain of them, has to account for half of the runs that look like those
  spells, or it's taken for chance. Once one pause is seen three times, either spell's will do.
- A fridge's endless spells aren't joined. A pattern's spells are endless if three quarters of them
  are neither first nor last in their occasion, and the same goes for all the spells of those
  occasions. So eight spells to an occasion are endless, and seven aren't.
- A cycle joins only repeats of one load, and not loads of other sizes, such as a pump.
- Occasions are separated by a rest of over 3 hours. Only time that has readings counts toward it,
  and the time on both sides of a gap adds up. A pause within a run is measured by the clock.

Still on
- A switch-on with no partner is still on if it's at least 300 W, it's at most 24 hours before the
  log's last reading, no gap follows it, the later switch-offs with no partner add up to less than
  half of it, and the last reading is at least half of it. One that fails is a step with no partner.
- Each switch-on is judged alone, so one switch-off counts against all before it, and the whole of
  the last reading counts for each.
- Nothing is still on if the last reading stands alone after a gap.
- That's decided from the whole log, whatever the diary's period. It's listed if any of its time is
  in the period, on the day that it starts, and is never folded into "on and off".
- The totals have one "still on" line if any is listed. Its step isn't counted as having no partner.
- It's no run, so it's in no pattern, and is never named, joined, labeled, offered or learned.
- It takes its energy after all the runs and before the background. Of several, the earliest to
  start goes first. Its line shows its step's watts, with no remark if it gets less.

Names
- A label means the run that starts in its minute, and the one with the most energy if several do.
  If its seconds aren't 00, it means the nearest that starts less than a minute away. Any other
  label is refused, even if only one run is near.
- Every label that has no run is reported at once, in the order of the lines. Any other mistake in
  the file is reported first, and alone.
- A refused label is offered each run that starts within 10 minutes of it, in order of time, even
  outside the diary's period. The time has an offset if the log's times do.
- A run is offered at its start, unless that's on the minute and would mean a larger run. Then the
  time is a second later, and the line says so.
- Names that differ in case or in direction marks are the same, and are spelled as in the label with
  the earliest time.
- A label is refused if its name is "still on", "background", "unexplained", "metered" or like
  "unnamed 1".
- An appliance fits a pattern that's within about 15% of an example's power, or three times its
  length. Two fit equally well if the difference is worth about 1.5% in power, or less.
- A labeled run in a tied pattern stays unnamed, and the diary says which appliances tied.
- A run stays unnamed if its pattern fits one appliance and the run itself is more like another.
- Overlapping runs that fit one appliance take its name in turn, unless it's already running: first
  those that are labeled, then those most like its examples, and of equals the earlier.
- Two runs of one unnamed pattern may overlap, since they may be two appliances.
- Unnamed patterns are numbered in order of first appearance in the whole log.

Remembered examples
- The header is `appliance,watts,seconds`, in that order and in lower case. Spaces around a cell and
  blank lines are ignored, and an empty file has no examples. Numbers are plain digits.
- A file from before "still on" was refused as a name has to have any such row renamed by hand.
- Names follow the labels' rules. One that's in both files is spelled as it's labeled. Of several
  remembered spellings, the first by character code is used, so "Kettle" comes before "kettle".
- Appliances that are only remembered come after the labeled ones, in order of name whatever its
  case, when energy is shared out or a tie is listed.
- A remembered example is no run. It fits a pattern by its power and lengths, while a label fits its
  own run's pattern perfectly. So they tie if the remembered one fits about perfectly too.
- After the log's own joining, runs of one burst are joined if they match an example of several.
  Each is within 7% of its watts and half to twice as long as its burst, each pause is within 2
  minutes plus 10% of its pause, and the log has no gap among them. Other runs may come between.
- Bursts that overlap never match, however short the example's pause is (rule 5).
- Of matches that compete, the first to start wins, then the one with the most bursts, then the one
  whose bursts start earliest. Labels and offered times mean the runs after this joining.
- A joined run is named like any other, so it may be tied, or take another example's name.

Learning
- Each label's run is added, even one that's tied or outside the diary's period, under the name as
  the diary spells it. New rows go at the end, in order of the runs' starts and then of name.
- An example isn't added if the file, or an earlier new row, has the same name, watts and lengths.
- A run that pauses for over a day is refused with exit code 1, since no row can hold that pause.
- New rows end as the file's first line does, in LF or CR LF. A file with no header is given one.
- The diary is made from the examples that the file had before. The file is saved before the diary
  is printed, so it has the new rows even if the output is then lost.
- Saving replaces the file in one step. If the disk fails only after that, the exit code is 2 though
  the file has the new rows, and learning again adds nothing.
- Commands that learn into one file at the same time take turns.

Energy
- An unnamed run's energy is an appliance's, on a line of its own, and isn't unexplained.
- A burst uses the mean of its two steps, but never more than the meter showed.
- Where the meter showed less than overlapping runs drew together, they're served in turn. The
  appliance with the earliest label takes its share first, those that are only remembered follow the
  labeled ones, and unnamed runs come last. So adding a label can move watt-hours between two runs.
- A run may take energy from the background, where the meter showed less than it drew.
- A day's background is the level that the rest of the power is at or below for a tenth of the time,
  over that day (in UTC) and the 12 hours on either side.
- Rounding is carried from run to run, so two equal runs may differ by 1 Wh.
- A run is listed on the day that it starts. Only its energy within the diary's period is counted.
