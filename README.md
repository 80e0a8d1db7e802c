# What Ran Last Night

`whatran` is for a family that has one electricity meter, and wants to know what keeps using so
much. It reads the meter's log, and prints a diary of which appliances ran, what each used and
what's left unexplained. You name the appliances by labeling a few of their runs, and it can
remember them from one log to the next.

Build it with `stet build -o tmp/whatran`. Then try it on a made-up home, from this folder:

```
$ tmp/whatran examples/power.csv --labels examples/labels.csv --last-night
From Fri 2027-01-08 18:00 to Sat 2027-01-09 08:00

Fri 2027-01-08
  18:28-19:22  oven            54 min  2,503 W  1,022 Wh  8 bursts
  19:59-22:24  television  2 h 25 min    140 W    338 Wh
  21:50-21:54  kettle           4 min  2,094 W    123 Wh
  22:39-23:45  dishwasher  1 h 06 min  2,004 W    874 Wh  2 bursts
  on and off   fridge          7 runs             161 Wh

Sat 2027-01-09
  02:08-03:46  water heater  1 h 38 min  3,005 W  4,916 Wh
  07:16-07:19  unnamed 8          3 min    846 W     40 Wh
  07:18-07:21  kettle             3 min  2,054 W     97 Wh
  on and off   fridge            9 runs             229 Wh

Where the energy went
  water heater    1 run  4,916 Wh   52%
  oven            1 run  1,022 Wh   11%
  dishwasher      1 run    874 Wh    9%
  fridge        16 runs    390 Wh    4%
  television      1 run    338 Wh    4%
  kettle         2 runs    220 Wh    2%
  unnamed 8       1 run     40 Wh    0%
  background             1,661 Wh   17%
  unexplained               67 Wh    1%
  metered                9,528 Wh  100%

Unnamed patterns
  unnamed 8  about 851 W for 3 min

3 steps had no partner.
```

## How it reads a log
- A *step* is a sudden change in power. A rise is a switch-on, and a fall is a switch-off.
- A *burst* is a switch-on that's paired with a later switch-off of similar size. The thing that
  drew that power, such as a heater or a motor, is a *load*.
- A *run* is one use of an appliance. It's a single burst, or a *cycle* of several bursts of one
  load. Three or more bursts that are close together make a cycle, as an oven's do.
- A *spell* is a burst, or such a group of them, that lasts at least 5 minutes. Spells that are
  further apart make a cycle if they keep coming with the same pause, as a dishwasher's do.
- A *pattern* is a group of runs that look alike. It takes the name of the example that fits it
  best.
- The *background* is what the home draws all the time. Energy that's in no run and isn't background
  is *unexplained*.
- A *gap* is a time with no readings, by default of over 15 minutes. Nothing in it is counted.

## Naming your own appliances
The log is a CSV file with the columns `time` and `watts`, or `-` for standard input. Other columns
are ignored, and a time may have an offset such as `+01:00`. Each reading holds until the next.
Readings about ten seconds apart work best, and so does a log that has a reading for each change. If
such a log can be silent for over 15 minutes, raise `--max-gap`.

```
time,watts
2027-01-08 21:30:00,118
2027-01-08 21:30:10,2164.5
```

Start with a log of several days, and run the command with no labels. Then, for each pattern that
you recognize, copy one run's start into a second CSV file, and pass that with `--labels`. Add more
rows for an appliance if some of its runs stay unnamed.

```
appliance,start
kettle,2027-01-06 16:03
dishwasher,2027-01-06 22:27
```

A label means the run that starts in its minute, and the one with the most energy if several do. If
its seconds aren't 00, it means the nearest run that starts less than a minute away. Any other label
is refused, and the message offers the runs that start within ten minutes of it. Paste one of those
times into the label, as it's printed, to mean that run.

```
$ printf 'appliance,start\ntoaster,2027-01-09 07:15\n' > tmp/rough.csv
$ tmp/whatran examples/power.csv --labels tmp/rough.csv
whatran: tmp/rough.csv: line 2: no run starts at the time of this label for toaster. Runs that start within 10 minutes:
  2027-01-09 07:16:20    846 W  3 min
  2027-01-09 07:18:50  2,054 W  3 min
```

## Teach it once, and ask each morning
A label only works in the log that holds its run. So label a log of several days, and learn from it:

```
$ tmp/whatran examples/power.csv --labels examples/labels.csv --known tmp/home.csv --learn | tail -n 1
Learned 6 new examples.
```

Then each morning, one night's log is enough, with no labels. Its diary begins like this:

```
$ tmp/whatran examples/night.csv --known tmp/home.csv --last-night | head -n 8
From Fri 2027-01-08 18:05 to Sat 2027-01-09 08:00

Fri 2027-01-08
  18:28-19:22  oven            54 min  2,503 W  1,023 Wh  8 bursts
  19:59-22:24  television  2 h 25 min    140 W    338 Wh
  21:50-21:54  kettle           4 min  2,094 W    122 Wh
  22:39-23:45  dishwasher  1 h 06 min  2,004 W    874 Wh  2 bursts
  on and off   fridge          6 runs             149 Wh
```

To teach it more, label a run in any log and learn again. That only adds rows to the end of the
file, and none that it already has. You can also write the file by hand. `seconds` gives the lengths
of a run's bursts and of the pauses between them, by turns, each from 1 to 86,400.

```
appliance,watts,seconds
kettle,2051,150
dishwasher,2005,980 2410 660
```

A remembered example names patterns as a label does. It can tie with a label, but never overrules
one. Single bursts are also joined if they match an example of several, even once: each has to be
within 7% of its watts and half to twice as long, and each pause within 2 minutes plus 10%, with no
gap in the log among them. Labels then mean the joined run.

## What's still on when the log ends
A load that's still on has no switch-off, so it isn't a run. It gets a line among the runs, and the
totals have one `still on` line for all such loads. Here the log is cut off while the water heater
is on:

```
$ head -n 73 examples/night.csv | tmp/whatran - --known tmp/home.csv | grep 'still on'
  02:08-03:17  still on  1 h 09 min  3,008 W  3,459 Wh
  still on             3,459 Wh   48%
```

A switch-on that has no partner is still on if it's at least 300 W, it's at most 24 hours before the
log's end, the log has no gap after it, the later switch-offs that have no partner add up to less
than half of it, and the log's last reading is at least half of it. It uses its step's watts until
the log ends, but never more than the runs leave of what the meter showed. It can't be named,
joined, labeled, offered or learned.

## Options and exit codes
| Option | What it does |
|-|-|
| `--known FILE` | Names and joins runs from the examples that are remembered in FILE |
| `--learn` | Adds the labeled runs to that file. It needs both `--labels` and `--known` |
| `--last-night` | Covers only 18:00 to 08:00, ending on the log's last day |
| `--from TIME`, `--to TIME` | Cover only this time, as in `2027-01-08` or `2027-01-08T21:30` |
| `--all` | Lists every run, even of something that runs ten times a day |
| `--min-step N` | Sets the smallest change that counts, 30 W by default |
| `--max-gap TIME` | Sets how long a reading holds, `15m` by default. Longer gaps aren't counted |

It exits with 1 for a mistake in a file, or a time that the log doesn't cover, with 2 for a wrong
option or a file that can't be read or written, and with 3 if the output was lost. A year of
ten-second readings takes about a second and 130 MB.

## What it gets wrong
The commonest come first.

**It can miss a run.**
- Two things that switch together make one step, so one or both runs are unexplained. That's far
  likelier with one-minute readings.
- A load is background or unexplained if it was on when the log began, varies smoothly, or is on at
  the log's end without counting as still on.
- If a load slows down or stops unseen, another's run may be lost, or the wrong steps paired.
- A load that switches at every reading or two looks like noise, and may be missed or overcharged.
- On a meter that logs averages, a wobble in the readings can shift a run's power, or hide it.
- With readings a second apart, a load that takes 20 seconds to start is missed. With readings two
  seconds apart, so is one that takes over 30.

**It can leave a cycle in pieces.**
- A washer's motor and its heater are two loads, so they're separate patterns.
- Without `--known`, a dishwasher has to run twice, with three hours of readings between.
- Spells may stay apart if another load of their size runs within 90 minutes, or if their lengths
  vary. Varying by a tenth was enough in 12 of 2,000 drawn programs.
- A kettle of the oven's power can split a roast.
- Eight or more spells with no three-hour rest among them stay apart, as a fridge's do.

**It can join or name the wrong things.**
- A kettle's close boils can be joined to each other, or to a dishwasher. The bursts of a fridge
  that cycles fast can be joined too.
- A steady heater can take the dishwasher's name.
- A label is believed if any run starts in its minute, so check the line marked "labeled".
- Bursts can match a remembered example by chance, and learning again can save that joined run.

**It can be wrong about what's still on.**
- A missed switch-off or a fade can leave a load "still on", and a power cut the whole house.
- A kettle can swap with a heater that's still on, and an unrelated switch-off can hide one.
- A load that's still on may be overcharged if it slows down.

**It can refuse or misread its input.**
- One bad row refuses the whole log.
- A gap at the log's end isn't mentioned, and can make `--last-night` show the night before.
- A label that's pasted with its end time, as in `00:10-00:15`, is read as having an offset.

## What's proved, and what's tested
A rule that's proved holds for every input, and one that's tested held for the inputs that were
tried. The proofs show that the diary keeps its rules, and not that it's what really ran. Whether
the steps, pairs, cycles, names and background level are the true ones is only tested. On six
simulated weeks of noisy ten-second readings, at least 98% of the named runs are right, and each
appliance's energy is within 20%. Those weeks start with nothing running, and no load in them slows
down. It hasn't been tried on a real meter's log.

These are proved of every finished diary, before it's printed:
- **It adds up.** The watt-hours of the listed runs, what's listed as still on, the background and
  the unexplained rest add up exactly to the metered total, and none is negative. Each appliance's
  total is the sum of its runs. The split between background and unexplained is only tested.
- **The metered total is the readings' energy** in the diary's period, to the nearest watt-hour.
  Each reading holds until the next, unless there's a gap.
- **A run's energy is its own.** To within a watt-hour, it's what its bursts drew in the period, and
  no more than the meter showed while they were on. Where the meter showed less than all the runs
  drew together, a run may go short by up to the difference. Which one does is only tested.
- **Each step is used at most once.** A burst goes from a rise to a fall of similar size, up to a
  day later, with no gap in the log between them. Each burst is in exactly one run.
- **What's still on follows the rule above,** given the steps and pairs that were found. So a missed
  pair can hide something that's still on, or invent it. Nothing is still on across a gap, from a
  step that a run uses, or when the last reading is under half of its watts. To within a watt-hour,
  it gets its step's watts for its time in the period, but never more than the reading has left
  after the runs and anything that was still on earlier.
- **What's still on changes no run.** The runs, their patterns and the names that fit them are
  worked out without it, and the rule above for a run's energy holds whatever is still on.
- **One appliance never runs twice at once.** No run is listed twice, two runs with the same
  appliance's name never overlap, and nor do the bursts of one run. Runs of one unnamed pattern may.
- **A tie stays unnamed.** A run only takes an appliance's name if that appliance's examples fit its
  pattern, and fit both the pattern and the run clearly better than any other's. The fit is scored
  by the formula in src/patterns.stet. Measuring the power and lengths that go into it, and grouping
  runs into patterns, are only tested.
- **A run that one appliance clearly fits gets its name,** unless it overlaps a run that has it. A
  labeled run only gives way to another labeled one. Otherwise, which keeps the name is only tested.
- **A label is never contradicted.** Whatever is remembered, no run in a labeled run's pattern has
  another appliance's name. So a pattern with labeled runs of two appliances stays unnamed.
- **A name in both files is one appliance,** and each remembered example counts for the appliance
  that it names. Which spelling is printed, and the order of the appliances, are only tested.
- **A label's run starts less than a minute from it.** It starts in the label's minute, or if the
  label's seconds aren't 00, it's the nearest. A label with no such run is refused. Choosing by
  energy among several is only tested, and so is reading the label's time by the log's clock.
- **The order of the rows decides nothing,** in the labels or the remembered examples. Any two
  orders that get a diary get the same one.

These are proved of one part of the program, and what the rest does with its answer is only tested:
- **A large load isn't lost to another.** Of the steps that were found, a rise of at least 300 W and
  a fall of similar size, up to a day later, are never both left without a partner if the log has no
  gap between them and no reading under the rise's watts. Which partner each gets is only tested,
  and so is that a switch-on takes no fall once the meter has shown it to be over.
- **Every label that has no run is reported,** in order, with just the runs that start within ten
  minutes of it.
- **What's still on takes no energy from a run.** When the energy is shared out, each run gets
  exactly the watt-hours that it would with nothing still on.
- **A gap is never a rest.** Two spells of one load count as separate uses just if over three hours
  of the time between them have readings. Which spells are then joined into a run is only tested.
- **Bursts that are chosen for a remembered cycle match it,** in number, power, lengths and pauses,
  with no gap in the log between them. With no remembered examples, none are chosen. That every
  match is found, and which of several wins, are only tested.

Of learning, it's proved that no file is changed without `--learn`, and that the text to be saved
begins with the old file, byte for byte. It's only tested which rows are added and what they say,
that a refusal or a full disk leaves the file as it was, that a crash leaves the old file or the
new, and that two commands take turns.

Two rules are checked on every call, and the program would stop rather than break them. Each time
that's offered for a label means the run that it's offered for. And `--known` reads a learned file
as the old examples and then the new.

The rest is only tested. That includes reading the files with their times and numbers, choosing the
period, printing the diary and the offered times, the diary's notes and counts, and that no two
things are printed under one name. It isn't proved that the program always finishes with a diary.
Indexes and arithmetic that aren't proved safe are checked at run time, and stop it if they fail.

## The code
Start with `compile`, in src/diary.stet. Most of what's proved is claimed at its top, and its body
takes a log through these stages. Each name is a file in src/.

| Stage | Files |
|-|-|
| Find the steps | steps, plateaus, noise and pace |
| Pair them into bursts | bursts |
| Join those into runs | cycles, recurrence, occasions and matching |
| Name the runs | patterns, labels, remembered and naming |
| Find what's still on, and share out the energy | still_on and energy |

src/main.stet is the command. It reads the files with src/input.stet, prints the diary with
src/report.stet, and makes the rows for `--learn` with src/learning.stet. NOTES.md has the finer
rules.

A module's tests are beside it, and src/end_to_end/ tests the whole command, with a file for each
subject. Tests make their inputs with src/logs.tests and src/sketches.tests. The scripts in test/
run the built program, on a year of readings and on the examples above. To check everything, run
`stet prove --thorough` and then `stet test --thorough --scripts`.
