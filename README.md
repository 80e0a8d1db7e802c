# What Ran Last Night

`whatran` reads the log of a home's one electricity meter, and prints a diary of which appliances
ran, what each used and what's left unexplained. It pairs sudden rises with falls of similar size,
joins repeated bursts into whole cycles, and names them from a few examples that you label.

Build it with `stet build -o tmp/whatran`, and try it on a made-up home:

```
$ tmp/whatran examples/power.csv --labels examples/labels.csv --last-night
From Fri 2027-01-08 18:00 to Sat 2027-01-09 08:00

Fri 2027-01-08
  18:28-19:22  oven            54 min  2,503 W  1,022 Wh  8 bursts
  19:59-22:24  television  2 h 25 min    140 W    338 Wh
  21:50-21:54  kettle           4 min  2,094 W    123 Wh
  22:39-23:45  dishwasher  1 h 06 min  2,004 W    874 Wh  2 bursts
  on and off   fridge          7 runs             161 Wh

Sat 2027-01-09
  02:08-03:46  water heater  1 h 38 min  3,005 W  4,916 Wh
  07:16-07:19  unnamed 8          3 min    846 W     40 Wh
  07:18-07:21  kettle             3 min  2,054 W     97 Wh
  on and off   fridge            9 runs             229 Wh

Where the energy went
  water heater    1 run  4,916 Wh   52%
  oven            1 run  1,022 Wh   11%
  dishwasher      1 run    874 Wh    9%
  fridge        16 runs    390 Wh    4%
  television      1 run    338 Wh    4%
  kettle         2 runs    220 Wh    2%
  unnamed 8       1 run     40 Wh    0%
  background             1,661 Wh   17%
  unexplained               67 Wh    1%
  metered                9,528 Wh  100%

Unnamed patterns
  unnamed 8  about 851 W for 3 min

3 steps had no partner.
```

## Using it
The log is a CSV file, or `-` for standard input. Other columns are ignored, and a time may have an
offset such as `+01:00`. Readings about ten seconds apart work best, and so does a log that has a
reading for each change.

```
time,watts
2027-01-08 21:30:00,118
2027-01-08 21:30:10,2164.5
```

Run it once with no labels. Then, for each pattern that you recognize, copy one run's start into a
second CSV file, and pass that with `--labels`. A time from memory may be ten minutes off. Add more
rows for an appliance if some of its runs stay unnamed.

```
appliance,start
kettle,2027-01-06 16:03
dishwasher,2027-01-06 22:30
```

| Option | What it does |
|-|-|
| `--last-night` | Covers only 18:00 to 08:00, ending on the log's last day |
| `--from TIME`, `--to TIME` | Cover only this time, as in `2027-01-08` or `2027-01-08T21:30` |
| `--all` | Lists every run, even of something that runs ten times a day |
| `--min-step N` | Sets the smallest change that counts, 30 W by default |
| `--max-gap TIME` | Sets how long a reading holds, `15m` by default. Longer gaps aren't counted |

It exits with 1 for a mistake in the log or the labels, or a time that the log doesn't cover, with 2
for a wrong option or a file that can't be read, and with 3 if the output was lost. A year of
ten-second readings takes about a second and 130 MB.

## What it can't see
- Give it several days, even to ask about one night. A dishwasher's spells are only joined once it
  has run twice, and the labeled runs have to be in the same log.
- Two things that switch at the same moment make one step, so one or both runs end up unexplained.
  That happens most to small loads that stay on for hours, and far more with one-minute readings.
- A cycle is the bursts of one load. A washer's motor is a separate pattern from its heater, and a
  load that varies smoothly is unexplained.

## What's proved, and what's tested
Proved, for any log that gets a diary:
- The watt-hours of the runs, the background and the unexplained rest add up exactly to the metered
  total, and none is negative. That total is the readings' energy, to the nearest watt-hour.
- Pairing uses each step at most once, and only pairs a rise with a later fall of similar size.
  Assembling cycles puts each burst in exactly one run.
- Two different runs with the same appliance's name never overlap.
- The naming stage only gives a run a name whose score, for both the run and its pattern, is clearly
  better than every other appliance's. So a tie stays unnamed. The scores are only tested.

Only tested: reading the files, printing the diary and its totals for each appliance, and whether
the steps, pairs, cycles, names and background level are the true ones. On six simulated weeks of
noisy ten-second readings, at least 98% of the named runs are right, and each appliance's energy is
within 20%. It hasn't been tried on a real meter's log. Indexes and arithmetic that aren't proved
safe are checked at run time.

## The code
src/diary.stet takes a log through the stages: steps, bursts, cycles (with recurrence), patterns,
labels, naming and energy. src/report.stet prints the result. NOTES.md has the finer rules.
