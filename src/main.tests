// These tests run the real main on a simulated machine.
import server/scenarios {
  CommandResult, check_all_or_nothing, check_concurrent, read_file, run_command, set_disk_fault,
  write_file,
}
import ./logs {
  ClockChange, Reading, Switchboard, Use, by_minute, each_day, home, home_log, january, local_time,
  log_text, power_log, sagging, sampled, utc_time,
}
import ./units { Period, day, hour, minute }

fn with_tool(scene: fn()) { scenarios.run(main, autostart: false, scene) }

const known_header = "appliance,watts,seconds\n"

// These options learn into home.csv, whatever it has, and even if it's missing.
const to_learn = "--known home.csv --learn"

// Runs the command with this log on its standard input. Any rows of `labels` or `known` are written
// under their header, to labels.csv or home.csv, and that file is passed with its option.
fn whatran(log: Str, options: Str = "", labels: Str? = none, known: Str? = none) -> CommandResult {
  var command = "- {options}"
  if labels is some(lines) {
    write_file("labels.csv", "appliance,start\n{lines}\n")
    command.add(" --labels labels.csv")
  }

  if known is some(lines) {
    write_file("home.csv", "{known_header}{lines}\n")
    command.add(" --known home.csv")
  }

  run_command(command, input: log)
}

fn refused(message: Str) -> CommandResult {
  CommandResult { exit_code: 1, stderr: "whatran: {message}\n" }
}

// The lines that a run printed, with one space between their words.
fn rows(outcome: CommandResult) -> List<Text> {
  outcome.stdout.lines().map(line => line.words().list().join(" "))
}

// The fridge stops while the kettle is on, and something is left on at the end.
const evening = """
  time,watts
  2027-01-08 23:30,100
  2027-01-08 23:40,190
  2027-01-08 23:55,2190
  2027-01-08 23:56,2100
  2027-01-08 23:58,100
  2027-01-09 00:10,1300
  2027-01-09 00:10:30,100
  2027-01-09 00:20,400
  2027-01-09 00:30,400
  2027-01-09 01:50,400
  2027-01-09 02:00,400
  """

test "the diary lists the runs by day, and then where the energy went" with scenarios {
  with_tool(() => {
    expect whatran(evening, labels: "kettle,2027-01-08 23:55\nfridge,2027-01-08 23:40")
      == CommandResult {
        stdout: """
          From Fri 2027-01-08 23:30 to Sat 2027-01-09 02:00

          Fri 2027-01-08
            23:40-23:56  fridge  16 min     90 W   24 Wh  labeled
            23:55-23:58  kettle   3 min  2,000 W  100 Wh  labeled

          Sat 2027-01-09
            00:10-00:10  unnamed 3  30 s  1,200 W  10 Wh

          Where the energy went
            kettle       1 run  100 Wh   28%
            fridge       1 run   24 Wh    7%
            unnamed 3    1 run   10 Wh    3%
            background          117 Wh   33%
            unexplained         100 Wh   28%
            metered             351 Wh  100%

          Unnamed patterns
            unnamed 3  about 1,200 W for 30 s

          1 step had no partner.
          The log has no readings for 1 h 20 min of this time.

          """,
      }
  })
}

// Three loads of 2 kW, of which the last two overlap.
const kettles = """
  time,watts
  2027-01-08 07:00,0
  2027-01-08 07:10,2000
  2027-01-08 07:13,0
  2027-01-08 07:25,2000
  2027-01-08 07:27,4050
  2027-01-08 07:28,2050
  2027-01-08 07:30,0
  2027-01-08 07:40,0
  """

test "the diary says why a pattern that fits has no name" with scenarios {
  with_tool(() => {
    overlap = rows(whatran(kettles, labels: "kettle,2027-01-08 07:10"))
    expect overlap.has("07:25-07:28 kettle 3 min 2,000 W 100 Wh")
    expect overlap.has("07:27-07:30 unnamed 1 3 min 2,050 W 103 Wh")
    expect overlap.has(
      "unnamed 1 about 2,017 W for 3 min fits kettle, which was running at the time"
    )

    tie = rows(whatran(kettles, labels: "kettle,2027-01-08 07:10\niron,2027-01-08 07:25"))
    expect tie.has("unnamed 1 3 runs 303 Wh 100%")
    expect tie.has("unnamed 1 about 2,017 W for 3 min fits kettle and iron equally well")
  })
}

test "the diary doesn't call it a tie when a run is clearly more like another appliance"
    with scenarios {
  // The last run is grouped with the kettle's, but it's 7% from that example and 2% from the
  // iron's.
  var readings: List<Reading> = [(0, 0)]
  for at, watts in [1940, 2240, 2000, 2240, 2000, 2120, 2080] {
    readings.extend(by_minute([(10, watts), (13, 0)], at * hour))
  }

  log = log_text(readings + [(7 * hour, 0)], utc_time)
  with_tool(() => {
    expect rows(
      whatran(log, "--max-gap 1h", labels: "kettle,1970-01-01 00:10\niron,1970-01-01 05:10")
    ).last() == "unnamed 1 about 2,005 W for 3 min fits kettle, but has a run that's more like iron"
  })
}

test "the order of the labels doesn't decide who gets energy that two runs want" with scenarios {
  log = log_text(sagging(january("08 07:00")))
  (heater, pump) = ("heater,2027-01-08 07:10", "pump,2027-01-08 07:20")
  with_tool(() => {
    labels = each("{heater}\n{pump}", "{pump}\n{heater}")
    expect rows(whatran(log, labels: labels))[3..5] == [
      "07:10-08:30 heater 1 h 20 min 1,850 W 2,442 Wh labeled",
      "07:20-08:20 pump 1 h 00 min 300 W 207 Wh labeled",
    ]
  })
}

test "a bad label is refused, with its line" with scenarios {
  (row, message) = each(
    (" ,2027-01-08 07:10", "the appliance has no name"),
    ("kettle,07:10", "the time should look like 2027-01-08 21:30:00"),
    ("oven,2027-01-08 18:00", "no run starts within 10 minutes of this label for oven"),
  )
  with_tool(() => {
    expect whatran(kettles, labels: row) == refused("labels.csv: line 2: {message}")
  })
}

// A fridge starts just after midnight, and a kettle in the morning.
const small_hours = """
  time,watts
  2027-01-08 00:00,0
  2027-01-08 00:02,90
  2027-01-08 00:17,0
  2027-01-08 00:20,0
  2027-01-08 07:00,0
  2027-01-08 07:10,2000
  2027-01-08 07:13,0
  2027-01-08 07:20,0
  """

// A kettle starts at 07:10:20, and a toaster at 07:15:30.
const breakfast = """
  time,watts
  2027-01-04 07:00:00,120
  2027-01-04 07:10:00,120
  2027-01-04 07:10:20,2120
  2027-01-04 07:13:20,120
  2027-01-04 07:15:30,1020
  2027-01-04 07:17:30,120
  2027-01-04 07:20:00,120
  2027-01-04 07:30:00,120
  2027-01-04 07:40:00,120
  2027-01-04 07:50:00,120
  2027-01-04 08:00:00,120
  """

// From 00:10 until 06:00, a fridge runs for 15 minutes in every 45.
fn with_fridge(second: Int) -> Int {
  is_on = second < 6 * hour and 10 * minute <= second % (45 * minute) < 25 * minute
  if is_on { 180 } else { 80 }
}

// The first cell of each line that offers a run.
fn offered_times(outcome: CommandResult) -> List<Text> {
  outcome.stderr.lines().filter_map(line => "{(try line.strip_prefix("  ")).cut_text("  ").0}")
}

test "a label that's a little off doesn't name a larger run nearby" with scenarios {
  with_tool(() => {
    outcome = whatran(breakfast, labels: "toaster,2027-01-04 {each("07:16", "07:16:30")}")
    expect outcome.exit_code == 1 and outcome.stdout == ""
    expect offered_times(outcome) == ["2027-01-04 07:10:20", "2027-01-04 07:15:30"]
  })
}

test "a label whose run was missed doesn't name the only run that's near" with scenarios {
  log = log_text(each_day(1, sampled(0, 7 * hour, 5 * minute, with_fridge)))
  with_tool(() => {
    outcome = whatran(log, labels: "oven,2027-01-04 01:02")
    expect outcome.exit_code == 1 and outcome.stdout == ""
    expect offered_times(outcome) == ["2027-01-04 00:55:00"]
  })
}

test "every label that has no run is reported, in the order of the lines" with scenarios {
  labels = "oven,2027-01-04 07:45\ntoaster,2027-01-04 07:15\nkettle,2027-01-04 07:09"
  with_tool(() => {
    expect whatran(breakfast, labels: labels) == CommandResult {
      exit_code: 1,
      stderr: """
        whatran: labels.csv: line 2: no run starts within 10 minutes of this label for oven
        whatran: labels.csv: line 4: no run starts at the time of this label for kettle. Runs that start within 10 minutes:
          2027-01-04 07:10:20  2,000 W  3 min
          2027-01-04 07:15:30    900 W  2 min

        """,
    }

    expect whatran(breakfast, labels: "{labels}\niron,noon")
      == refused("labels.csv: line 5: the time should look like 2027-01-08 21:30:00")
  })
}

test "a run that starts on the minute, before a larger one, is offered a second late"
    with scenarios {
  log = """
    time,watts
    2027-01-08 07:00:00,0
    2027-01-08 07:10:00,90
    2027-01-08 07:10:15,2090
    2027-01-08 07:13:15,90
    2027-01-08 07:25:00,0
    2027-01-08 07:30:00,0
    """
  with_tool(() => {
    expect whatran(log, labels: "fridge,2027-01-08 07:12").stderr.lines()[1..] == [
      "  2027-01-08 07:10:01     90 W  15 min  starts at 07:10:00, but that would mean a larger run",
      "  2027-01-08 07:10:15  2,000 W   3 min",
    ]
    expect rows(whatran(log, labels: "fridge,2027-01-08 07:10:01"))
      .has("07:10-07:25 fridge 15 min 90 W 23 Wh labeled")
    expect rows(whatran(log, labels: "kettle,2027-01-08 07:10:00"))
      .has("07:10-07:13 kettle 3 min 2,000 W 100 Wh labeled")
  })
}

test "an offer has the log's offset, which tells apart the two passes of a repeated hour"
    with scenarios {
  log = """
    time,watts
    2027-10-31 02:50:00+02:00,0
    2027-10-31 02:55:00+02:00,2000
    2027-10-31 02:58:00+02:00,0
    2027-10-31 02:00:00+01:00,0
    2027-10-31 02:04:00+01:00,900
    2027-10-31 02:06:00+01:00,0
    2027-10-31 02:10:00+01:00,0
    """
  with_tool(() => {
    expect offered_times(whatran(log, labels: "kettle,2027-10-31 02:01"))
      == ["2027-10-31 02:55:00+02:00", "2027-10-31 02:04:00+01:00"]
    expect rows(whatran(log, labels: "kettle,2027-10-31 02:55:00+02:00"))
      .has("02:55-02:58 kettle 3 min 2,000 W 100 Wh labeled")
  })
}

// The clocks go forward while the log is silent. A toaster starts at 06:30, and a kettle at 07:30.
const spring_morning = """
  time,watts
  2027-03-28 01:40:00+01:00,0
  2027-03-28 01:50:00+01:00,0
  2027-03-28 06:30:20+02:00,900
  2027-03-28 06:32:20+02:00,0
  2027-03-28 07:30:10+02:00,2000
  2027-03-28 07:33:10+02:00,0
  2027-03-28 07:40:00+02:00,0
  """

test "a label just before the first reading of summer time doesn't name a run an hour later"
    with scenarios {
  with_tool(() => {
    expect rows(whatran(spring_morning, "--max-gap 6h", labels: "toaster,2027-03-28 06:30"))[3]
      == "06:30-06:32 toaster 2 min 900 W 30 Wh labeled"
  })
}

test "a label in the hour that the clocks skip doesn't name a run an hour later" with scenarios {
  log = """
    time,watts
    2027-03-28 01:50+01:00,0
    2027-03-28 03:00+02:00,0
    2027-03-28 03:10+02:00,2000
    2027-03-28 03:13+02:00,0
    2027-03-28 03:20+02:00,0
    """
  with_tool(() => {
    expect whatran(log, labels: "kettle,2027-03-28 02:10").exit_code == 1
  })
}

test "a label in a run's minute, or with seconds and less than a minute off, names it"
    with scenarios {
  with_tool(() => {
    expect whatran(breakfast, labels: "toaster,2027-01-04 {each("07:15", "07:16:29")}")
      == CommandResult {
        stdout: """
          From Mon 2027-01-04 07:00 to Mon 2027-01-04 08:00

          Mon 2027-01-04
            07:10-07:13  unnamed 1  3 min  2,000 W  100 Wh
            07:15-07:17  toaster    2 min    900 W   30 Wh  labeled

          Where the energy went
            unnamed 1    1 run  100 Wh   40%
            toaster      1 run   30 Wh   12%
            background          120 Wh   48%
            unexplained           0 Wh    0%
            metered             250 Wh  100%

          Unnamed patterns
            unnamed 1  about 2,000 W for 3 min

          """,
      }
  })
}

test "a label with just a date isn't taken to mean midnight" with scenarios {
  with_tool(() => {
    expect whatran(small_hours, labels: "kettle,2027-01-08")
      == refused("labels.csv: line 2: the time should look like 2027-01-08 21:30:00")
  })
}

test "however its date is written, a label is accepted just if it has a time of day"
    with scenarios {
  (date, midnights) = each(
    ("2027-01-08", [" 00:00", "T00:00:00"]),
    ("2027-008", [" 00", "t00:00Z"]),
    ("2027-W01-5", [" 00:00 +01:00", "T00"]),
    ("20270108", ["T0000", "t000000Z"]),
    ("2027008", ["T00", "T0000"]),
    ("2027W015", ["T00", "T0000"]),
  )
  log = small_hours.replace("00:02,", "00:00:30,").replace("00:17,", "00:15:30,")
  with_tool(() => {
    expect whatran(log, labels: "fridge,{date}").exit_code == 1
    for midnight in midnights {
      expect rows(whatran(log, labels: "fridge,{date}{midnight}"))[3]
        == "00:00-00:15 fridge 15 min 90 W 23 Wh labeled"
    }
  })
}

test "a label can't take the name of an unnamed pattern" with scenarios {
  with_tool(() => {
    expect whatran(small_hours, labels: "unnamed 1,2027-01-08 07:10")
      == refused("labels.csv: line 2: the diary uses the name unnamed 1 itself, so choose another")
  })
}

test "a name that only contains one of the diary's own is accepted" with scenarios {
  name = each("background heater", "unnamed", "unnamed pump")
  with_tool(() => {
    expect rows(whatran(small_hours, labels: "{name},2027-01-08 07:10"))
      .has("{name} 1 run 100 Wh 81%")
  })
}

test "a mark that isn't printed doesn't make a second appliance" with scenarios {
  with_tool(() => {
    expect rows(
      whatran(small_hours, labels: "pump,2027-01-08 00:02\npump\u{200E},2027-01-08 07:10")
    ).has("pump 2 runs 123 Wh 100%")
  })
}

// The first cell of each line of the totals.
fn names_in_totals(outcome: CommandResult) -> List<Text> {
  (_, rest) = outcome.stdout.cut_text("Where the energy went\n")
  table_text = (rest else panic("no totals")).cut_text("\n\n").0
  table_text.lines().map(line => "{line[2..].cut_text("  ").0}")
}

test "no label makes two lines of the totals look alike, or leaves one blank" with scenarios {
  (has_fridge, mark) = (each(false, true), each("", "\u{200F}", "\u{A0}\u{61C}"))
  others = if has_fridge { "fridge,2027-01-08 00:02\n" } else { "" }
  with_tool(() => {
    // The names come from the diary itself, so any line that's added to it is tried too.
    for taken in names_in_totals(whatran(small_hours, labels: others)) + [""] {
      for name in [taken, taken.upper_ascii()] {
        outcome = whatran(small_hours, labels: "{others}{name}{mark},2027-01-08 07:10")
        if outcome.exit_code == 1 and taken != "fridge" { continue }
        names = names_in_totals(outcome)
        expect Set.of(names.map(shown => shown.lower_ascii())).size == names.size
          and not names.has("")
      }
    }
  })
}

test "--from and --to count just the energy between them" with scenarios {
  with_tool(() => {
    expect rows(whatran(evening, "--from 2027-01-08T23:57 --to 2027-01-09")) == [
      "From Fri 2027-01-08 23:57 to Sat 2027-01-09 00:00",
      "",
      "Fri 2027-01-08",
      "23:55-23:58 unnamed 2 3 min 2,000 W 33 Wh counted in part",
      "",
      "Where the energy went",
      "unnamed 2 1 run 33 Wh 87%",
      "background 5 Wh 13%",
      "unexplained 0 Wh 0%",
      "metered 38 Wh 100%",
      "",
      "Unnamed patterns",
      "unnamed 2 about 2,000 W for 3 min",
    ]
    expect whatran(evening, each("--from 2027-02-01", "--from 2027-01-09 --to 2027-01-08"))
      == refused("none of the log is in the time that was asked for")
  })
}

test "a time that's wholly in a gap is refused, like one outside the log" with scenarios {
  with_tool(() => {
    expect whatran(evening, "--from 2027-01-09T00:30 --to 2027-01-09T01:50")
      == refused("none of the log is in the time that was asked for")
    expect rows(whatran(evening, "--from 2027-01-09T00:30 --to 2027-01-09T01:53"))
      .has("metered 20 Wh 100%")
  })
}

test "--last-night ends on the log's last day, by the log's clock" with scenarios {
  (last, heading) = each(
    ("2027-01-09 21:00", "From Fri 2027-01-08 18:00 to Sat 2027-01-09 08:00"),
    ("2027-01-10 00:00", "From Fri 2027-01-08 18:00 to Sat 2027-01-09 08:00"),
    ("2027-01-09 06:00", "From Fri 2027-01-08 18:00 to Sat 2027-01-09 06:00"),
  )
  log = "time,watts\n2027-01-07 12:00-08:00,100\n{last}-08:00,100\n"
  with_tool(() => {
    expect rows(whatran(log, "--last-night --max-gap 100h"))[..3]
      == [heading, "", "No runs were found."]
  })
}

test "the diary starts no earlier than the log" with scenarios {
  with_tool(() => {
    expect whatran(evening, "--from 2027-01-01") == whatran(evening)
  })
}

test "a label with no offset means the log's clock" with scenarios {
  log = kettles.replace(",", "-08:00,").replace("time-08:00", "time")
  with_tool(() => {
    expect rows(whatran(log, labels: "kettle,2027-01-08 {each("07:10", "15:10Z")}"))[3]
      == "07:10-07:13 kettle 3 min 2,000 W 100 Wh labeled"
  })
}

test "a label that has seconds means the run that starts then, and not a larger one"
    with scenarios {
  log = """
    time,watts
    2027-01-08 07:00:00,0
    2027-01-08 07:10:20,90
    2027-01-08 07:11:10,2090
    2027-01-08 07:14:10,90
    2027-01-08 07:25:20,0
    2027-01-08 07:30:00,0
    """
  with_tool(() => {
    expect rows(whatran(log, labels: "fridge,2027-01-08 07:10:{each(20, 25)}"))[3]
      == "07:10-07:25 fridge 15 min 90 W 23 Wh labeled"
  })
}

test "a cycle of two bursts is described as one, and may end after midnight" with scenarios {
  cycles = [january("07 23:15"), january("08 23:15")].flat_map(
    start => by_minute([(0, 2000), (15, 0), (55, 2000), (70, 0)], start)
  )
  log = log_text([(january("07 23:00"), 0)] + cycles + [(january("09 01:00"), 0)])
  with_tool(() => {
    printed = rows(whatran(log, "--max-gap 24h"))
    expect printed[3] == "23:15-00:25+1 unnamed 1 1 h 10 min 2,000 W 1,000 Wh 2 bursts"
    expect printed.has("unnamed 1 about 2,000 W in 2 bursts over 1 h 10 min")
  })
}

test "in a log of a few hours a day, a fridge's spells stay separate runs" with scenarios {
  log = log_text(each_day(3, sampled(0, 4 * hour + 30 * minute, 5 * minute, with_fridge)))
  spells = [
    "00:10-00:25", "00:55-01:10", "01:40-01:55", "02:25-02:40", "03:10-03:25", "03:55-04:10",
  ]
  listed = spells.map(times => "  {times}  unnamed 1  15 min  100 W  25 Wh\n").join("")
  with_tool(() => {
    expect whatran(log, "--all") == CommandResult {
      stdout: """
        From Mon 2027-01-04 00:00 to Wed 2027-01-06 04:30

        Mon 2027-01-04
        {listed}
        Tue 2027-01-05
        {listed}
        Wed 2027-01-06
        {listed}
        Where the energy went
          unnamed 1    18 runs    450 Wh   29%
          background            1,080 Wh   71%
          unexplained               0 Wh    0%
          metered               1,530 Wh  100%

        Unnamed patterns
          unnamed 1  about 100 W for 15 min

        The log has no readings for 39 h 00 min of this time.

        """,
    }
  })
}

test "in a log of whole evenings, a dishwasher is one run each evening" with scenarios {
  one_evening = sampled(17 * hour, 23 * hour, 5 * minute, second => {
    if (second - 19 * hour).floor_div(minute) is 0..=14 | 55..=69 { 2100 } else { 100 }
  })

  log = log_text(each_day(3, one_evening))
  with_tool(() => {
    expect whatran(log, labels: "dishwasher,2027-01-04 19:00") == CommandResult {
      stdout: """
        From Mon 2027-01-04 17:00 to Wed 2027-01-06 23:00

        Mon 2027-01-04
          19:00-20:10  dishwasher  1 h 10 min  2,000 W  1,000 Wh  2 bursts, labeled

        Tue 2027-01-05
          19:00-20:10  dishwasher  1 h 10 min  2,000 W  1,000 Wh  2 bursts

        Wed 2027-01-06
          19:00-20:10  dishwasher  1 h 10 min  2,000 W  1,000 Wh  2 bursts

        Where the energy went
          dishwasher   3 runs  3,000 Wh   63%
          background           1,800 Wh   38%
          unexplained              0 Wh    0%
          metered              4,800 Wh  100%

        The log has no readings for 36 h 00 min of this time.

        """,
    }
  })
}

test "a log with no energy has no percentages" with scenarios {
  with_tool(() => {
    expect rows(whatran("time,watts\n2027-01-08 21:00,0\n2027-01-08 21:10,0\n"))[5..]
      == ["background 0 Wh", "unexplained 0 Wh", "metered 0 Wh"]
  })
}

// A fridge runs once in each of these hours, which count from the start of 2027-01-08.
fn fridge_log(hours: [Int]) -> Text {
  starts = hours.map(at => january("08 00:00") + at * hour)
  readings = starts.flat_map(start => by_minute([(0, 0), (20, 90), (40, 0)], start))
  log_text(readings + [(starts[starts.size - 1] + hour, 0)])
}

test "ten runs a day take one line for each date, unless --all is given" with scenarios {
  log = fridge_log([10, 11, 12, 13, 14, 15, 16, 17, 18, 19])
  overnight = fridge_log([10, 11, 12, 13, 14, 15, 16, 17, 18, 24])
  with_tool(() => {
    expect rows(whatran(log, "--max-gap 1h"))[3..5] == ["on and off unnamed 1 10 runs 300 Wh", ""]
    expect rows(whatran(overnight, "--max-gap 6h"))[3..7] == [
      "on and off unnamed 1 9 runs 270 Wh",
      "",
      "Sat 2027-01-09",
      "on and off unnamed 1 1 run 30 Wh",
    ]
    listed = rows(whatran(log, "--max-gap 1h --all"))
    expect listed.count(row => row.ends_with("unnamed 1 20 min 90 W 30 Wh")) == 10
  })
}

test "--min-step leaves out small loads, and --max-gap bridges a gap" with scenarios {
  with_tool(() => {
    expect rows(whatran(evening, "--min-step 100")).has("unexplained 124 Wh 35%")
    expect rows(whatran(evening, "--max-gap 2h")).has("metered 884 Wh 100%")
  })
}

test "with a reading for each change, a hob's half-minute bursts are all found" with scenarios {
  hob = sampled(600, 1170, 30, second => if second % minute == 0 { 1600 } else { 100 })
  log = log_text([(0, 100)] + hob + [(1800, 100)], utc_time)
  with_tool(() => {
    expect rows(whatran(log))[3] == "00:10-00:19 unnamed 1 10 min 1,500 W 125 Wh 10 bursts"
  })
}

test "with a reading for each change, loads that start 40 seconds apart stay apart" with scenarios {
  log = """
    time,watts
    2027-01-08 07:00:00,100
    2027-01-08 07:10:00,2100
    2027-01-08 07:10:40,3000
    2027-01-08 07:13:20,2100
    2027-01-08 07:14:00,100
    2027-01-08 07:20:00,100
    """
  with_tool(() => {
    expect rows(whatran(log))[3..5]
      == ["07:10-07:14 unnamed 1 4 min 2,000 W 133 Wh", "07:10-07:13 unnamed 2 3 min 900 W 40 Wh"]
  })
}

test "columns are found by name, in a file or on standard input" with scenarios {
  log = "Volts, Watts ,Time\r\n230, 600,2027-01-08 21:00\r\n\r\n231,0,\"2027-01-08 21:10\""
  with_tool(() => {
    write_file("log.csv", log)
    expect rows(run_command("log.csv")).has("metered 100 Wh 100%")
    expect whatran(log) == run_command("log.csv")
  })
}

test "a bad log is refused, with its line" with scenarios {
  with_tool(() => {
    expect whatran(each("when,watts\n", "time,time,watts\n", "time,watts,watts\n"))
      == refused("-: line 1: the header should name the columns time and watts, once each")
    expect whatran("time,watts\n\n2027-01-08 21:00,-5\n")
      == refused("-: line 3: the watts should be a number from 0 to 10,000,000")
    expect whatran("time,watts\n2027-01-08 21:00,1,500\n")
      == refused("-: line 2: a row has a different number of cells than the header")
    expect whatran("time,watts\n\"2027\n") == refused("-: line 2: a quote isn't closed")
    expect whatran(each("", "time,watts\n2027-01-08 21:00,5\n"))
      == refused("the log needs two readings within --max-gap of each other")
  })
}

test "a missing file or a wrong option exits with 2" with scenarios {
  with_tool(() => {
    expect run_command("x")
      == CommandResult { exit_code: 2, stderr: "whatran: \"x\": no such file or folder\n" }
    write_file("log.csv", evening)
    wrong = each("--max-gap 0s", "--min-step 0", "--from noon", "--last-night --to 2027-01-09")
    expect run_command("log.csv {wrong}").exit_code == 2
    expect run_command("--help").stdout.contains("usage")
  })
}

// Few sizes and lengths, so that generated steps often pair up, and sometimes fall in a gap.
table Load | watts: Int {
  lamp     | 37
  fridge   | 95
  kettle   | 2000
  heater   | 2050
}

table Wait | seconds: Int {
  moment   | 7
  short    | 101
  long     | 780
  gap      | 901
}

// Nothing can hide this run of the lamp, so a log that starts with it always has a run to label.
const lamp_run: List<Reading> = [(0, 60), (60, 97), (120, 60)]

// The watt-hours in a printed row.
fn amount_in(row: Str) -> Int? {
  (before, some(_)) = row.cut_text(" Wh") else return none
  (try before.words().last()).replace(",", "").to_int()
}

test "what's printed adds up to the meter, for any log" (switches: List<(Load, Wait, u8)>)
    with scenarios {
  var board = Switchboard { readings: [(0, 60)], now: 60, resting: 0 }, joules = 3600
  for (load, wait, noise) in switches {
    board.toggle(load.watts, wait.seconds, noise / 4)
    (_, watts) = board.readings[board.readings.size - 1]
    if wait is not :gap { joules += watts * wait.seconds }
  }

  log = log_text(board.ending_at(0), utc_time)
  with_tool(() => {
    printed = rows(whatran(log, each("", "--all")))
    middle = printed.find_where(row => row == "Where the energy went") else panic("no totals")
    runs = printed[..middle].filter_map(row => amount_in(row))
    totals = printed[middle..].filter_map(row => amount_in(row))
    expect totals.last() == (joules + 1800) / 3600
    expect totals[..totals.size - 1].sum() == totals.last()
    expect runs.sum() == totals[..totals.size - 3].sum()
  })
}

type Name = kettle | iron | fridge

test "with any labels and period, each printed total is that of its own rows" (
  switches: List<(Load, Wait)>,
  picks: List<(u8, Name)>,
  from: u8,
  minutes: u8,
) with scenarios {
  var board = Switchboard { readings: lamp_run, now: 600, resting: 60 }
  for (load, wait) in switches { board.toggle(load.watts, wait.seconds) }

  (readings, now) = (board.ending_at(0), board.now)
  entries = diary.compile(power_log(readings), [], [], Period { start: 0, end: now }, 30).entries
  labels = picks.map(((pick, name)) => {
    "{name},{utc_time(entries[Int(pick) % entries.size].run.start())}"
  })

  start = 30 * Int(from) % now
  end = start + 1 + 60 * Int(minutes)
  joules = List
    .filled_by(readings.size - 1, at => {
      readings[at].1 * max(min(readings[at + 1].0, end) - max(readings[at].0, start), 0)
    })
    .sum()

  with_tool(() => {
    options = "--max-gap 1h --from {utc_time(start)} --to {utc_time(end)}"
    printed = rows(
      whatran(
        log_text(readings, utc_time),
        "{options} {each("", "--all")}",
        labels: labels.join("\n"),
      )
    )
    middle = printed.find_where(row => row == "Where the energy went") else panic("no totals")
    totals = printed[middle..].filter(row => amount_in(row) is not none)
    amounts = totals.filter_map(row => amount_in(row))
    expect amounts.last() == (joules + 1800) / 3600
    expect amounts[..amounts.size - 1].sum() == amounts.last()
    for total in totals[..totals.size - 3] {
      name = total.words().list()[..if total.starts_with("unnamed") { 2 } else { 1 }].join(" ")
      own = printed[..middle].filter(row => row.contains(" {name} "))
      expect own.filter_map(row => amount_in(row)).sum() == amount_in(total)
    }
  })
}

test "however the clocks change, a label marks a run just if the diary shows one in its minute"
    with scenarios {
  // A run starts every ten minutes, apart from a silence in which the clock is changed.
  (change, silence) = (each(ClockChange.all), each(0, 30, 90) * minute)
  var readings: List<Reading> = [(-80 * minute, 0)]
  for start in -70 * minute + 20..3 * hour by 10 * minute {
    if 5 * minute <= start < 5 * minute + silence { continue }
    watts = 1000 + start.floor_mod(20 * minute)  // Two loads take turns, so they make no cycle.
    readings.extend([(start, watts), (start + 30, 0)])
  }

  log = log_text(readings + [(3 * hour, 0)], second => change.write(second))
  with_tool(() => {
    options = "--all --max-gap 2h"
    shown = rows(whatran(log, options))
    for second in -20 * minute..3 * hour by 10 * minute {
      written = local_time(second + (change.before else 0))
      marked = rows(whatran(log, options, labels: "pump,{written}"))
        .filter(row => row.ends_with("labeled"))
      start = "{written[11..16]}-"
      expect marked.all(row => row.starts_with(start))
      expect marked.size == if shown.any(row => row.starts_with(start)) { 1 } else { 0 }
    }
  })
}

// With these, runs often start on the minute, and as near to each other as they can.
table Beat | seconds: Int {
  tick     | 1
  quarter  | 15
  half     | 30
  whole    | 60
}

type Beats = List<(Load, Beat)> where it.size <= 20

test "each time that's offered, pasted into the label, marks the run that it was offered for" (
  switches: Beats,
  change: ClockChange,
) with scenarios {
  var board = Switchboard { readings: [(0, 60)], now: 4 * minute, resting: 60 }
  for (load, beat) in switches { board.toggle(load.watts, beat.seconds) }

  // Whatever is still on is switched off, a load at a time.
  board.now += minute
  for watts in board.on.keys() { board.toggle(watts, minute) }

  log = log_text(board.ending_at(60), second => change.write(second))
  with_tool(() => {
    refusal = whatran(log, labels: "pump,{change.write(3 * minute)}")
    for at, pasted in offered_times(refusal) {
      printed = rows(whatran(log, "--all", labels: "pump,{pasted}"))

      // Every run before it was offered too, so this is its place among the diary's runs.
      runs = printed.filter(
        row => row.contains(" W ") and row.contains(" Wh") and not row.contains(" still on ")
      )
      expect runs.find_where(row => row.ends_with("labeled")) == at
    }
  })
}

test "a damaged log gets a diary or a refusal" (position: u16, new_byte: u8?) with scenarios {
  var log = copy evening.bytes
  at = Int(position) % log.size
  if new_byte is some(byte) { log[at] = byte } else { log.truncate(at) }
  with_tool(() => {
    outcome = run_command("-", input: log)
    expect outcome.exit_code == if outcome.stdout.is_empty() { 1 } else { 0 }
  })
}

fn morning() -> Text {
  home_log("04 06:00", "04 09:00", [("04 07:00", 120, 900), ("04 08:00", 180, 2000)])
}

test "a remembered example names a run, but adds none and marks none" with scenarios {
  with_tool(() => {
    expect rows(whatran(morning(), known: "kettle,2050,200\noven,2400,3600"))[3..9] == [
      "07:00-07:02 unnamed 1 2 min 900 W 30 Wh",
      "08:00-08:03 kettle 3 min 2,000 W 100 Wh",
      "",
      "Where the energy went",
      "kettle 1 run 100 Wh 23%",
      "unnamed 1 1 run 30 Wh 7%",
    ]
    expect whatran(morning(), known: each("", "oven,2400,3600")) == whatran(morning())
  })
}

test "remembered examples tie with a label, and with each other" with scenarios {
  examples = "toaster,900,120\nkettle,2000,180\ngrill,900,120"
  with_tool(() => {
    expect whatran(morning(), labels: "steamer,2027-01-04 08:00", known: examples)
      == CommandResult {
        stdout: """
          From Mon 2027-01-04 06:00 to Mon 2027-01-04 09:00

          Mon 2027-01-04
            07:00-07:02  unnamed 1  2 min    900 W   30 Wh
            08:00-08:03  unnamed 2  3 min  2,000 W  100 Wh  labeled

          Where the energy went
            unnamed 2    1 run  100 Wh   23%
            unnamed 1    1 run   30 Wh    7%
            background          300 Wh   70%
            unexplained           0 Wh    0%
            metered             430 Wh  100%

          Unnamed patterns
            unnamed 2  about 2,000 W for 3 min  fits steamer and kettle equally well
            unnamed 1  about 900 W for 2 min    fits grill and toaster equally well

          """,
      }
  })
}

test "a name is spelled as it's labeled, or else the same in any order of the rows" with scenarios {
  examples = each("pot,900,120\nPot,2000,180", "Pot,2000,180\npot,900,120")
  with_tool(() => {
    expect rows(whatran(morning(), known: examples)).has("Pot 2 runs 130 Wh 30%")
    expect rows(whatran(morning(), labels: "pOT,2027-01-04 08:00", known: examples))
      .has("pOT 2 runs 130 Wh 30%")
  })
}

test "a bad file of examples is refused with its line, and a missing one exits with 2"
    with scenarios {
  log = home_log("04 06:00", "04 08:00", [("04 07:00", 180, 2800)])
  with_tool(() => {
    expect whatran(log, "--known home.csv")
      == CommandResult { exit_code: 2, stderr: "whatran: \"home.csv\": no such file or folder\n" }
    expect whatran(log, known: "kettle,2800,180\ndishwasher,2000,900 2400") == refused(
      "home.csv: line 3: the seconds should be an odd count of whole numbers from 1 to 86,400, with spaces between"
    )
  })
}

const home_examples = "kettle,2800,180\ndishwasher,2000,900 2400 720"

fn night() -> Text {
  home_log("11 18:00", "12 08:00", [
    ("11 20:00", 180, 2800),
    ("11 23:30", 1080, 2000),
    ("12 00:30", 540, 2000),
    ("12 07:00", 120, 900),
    ("12 07:10", 270, 2800),
  ])
}

test "one night's log is named and joined from what's remembered" with scenarios {
  with_tool(() => {
    expect whatran(night(), "--last-night", known: home_examples) == CommandResult {
      stdout: """
        From Mon 2027-01-11 18:00 to Tue 2027-01-12 08:00

        Mon 2027-01-11
          20:00-20:03    kettle           3 min  2,800 W  140 Wh
          23:30-00:39+1  dishwasher  1 h 09 min  2,000 W  900 Wh  2 bursts

        Tue 2027-01-12
          07:00-07:02  unnamed 3  2 min    900 W   30 Wh
          07:10-07:14  kettle     5 min  2,800 W  210 Wh

        Where the energy went
          dishwasher    1 run    900 Wh   34%
          kettle       2 runs    350 Wh   13%
          unnamed 3     1 run     30 Wh    1%
          background           1,400 Wh   52%
          unexplained              0 Wh    0%
          metered              2,680 Wh  100%

        Unnamed patterns
          unnamed 3  about 900 W for 2 min

        """,
    }
  })
}

test "bursts at every limit are joined, and those a second beyond one aren't" with scenarios {
  log = home_log("04 11:00", "04 22:00", [
    ("04 12:00", 450, 2140),
    ("04 12:20", 180, 2800),
    ("04 12:41:30", 1440, 2140),
    ("04 20:00", 900, 2000),
    ("04 21:01:01", 720, 2000),
  ])
  with_tool(() => {
    expect whatran(log, known: home_examples) == CommandResult {
      stdout: """
        From Mon 2027-01-04 11:00 to Mon 2027-01-04 22:00

        Mon 2027-01-04
          12:00-13:05  dishwasher  1 h 06 min  2,140 W  1,124 Wh  2 bursts
          12:20-12:23  kettle           3 min  2,800 W    140 Wh
          20:00-20:15  unnamed 3       15 min  2,000 W    500 Wh
          21:01-21:13  unnamed 3       12 min  2,000 W    400 Wh

        Where the energy went
          dishwasher    1 run  1,124 Wh   34%
          unnamed 3    2 runs    900 Wh   28%
          kettle        1 run    140 Wh    4%
          background           1,100 Wh   34%
          unexplained              0 Wh    0%
          metered              3,264 Wh  100%

        Unnamed patterns
          unnamed 3  about 2,000 W for 14 min

        """,
    }
  })
}

test "a remembered appliance doesn't run twice at once, and isn't joined over a gap"
    with scenarios {
  log = home_log("04 17:00", "04 23:00", [
    ("04 18:00", 3600, 1000),
    ("04 18:30", 5400, 1060),
    ("04 21:00", 900, 2000),
    ("04 21:55", 720, 2000),
  ]).replace("21:45", "21:50")
  with_tool(() => {
    expect whatran(log, known: "heater,1000,3600\ndishwasher,2000,900 2400 720") == CommandResult {
      stdout: """
        From Mon 2027-01-04 17:00 to Mon 2027-01-04 23:00

        Mon 2027-01-04
          18:00-19:00  heater     1 h 00 min  1,000 W  1,000 Wh
          18:30-20:00  unnamed 2  1 h 30 min  1,060 W  1,590 Wh
          21:00-21:15  unnamed 3      15 min  2,000 W    500 Wh
          21:55-22:07  unnamed 3      12 min  2,000 W    400 Wh

        Where the energy went
          unnamed 2     1 run  1,590 Wh   39%
          heater        1 run  1,000 Wh   25%
          unnamed 3    2 runs    900 Wh   22%
          background             567 Wh   14%
          unexplained              0 Wh    0%
          metered              4,057 Wh  100%

        Unnamed patterns
          unnamed 2  about 1,060 W for 1 h 30 min  fits heater, which was running at the time
          unnamed 3  about 2,000 W for 14 min

        The log has no readings for 20 min of this time.

        """,
    }
  })
}

test "labels and offers mean the runs after joining" with scenarios {
  with_tool(() => {
    expect rows(whatran(night(), labels: "dishwasher,2027-01-11 23:30", known: home_examples))
      .has("23:30-00:39+1 dishwasher 1 h 09 min 2,000 W 900 Wh 2 bursts, labeled")
    expect whatran(night(), labels: "oven,2027-01-12 00:30", known: home_examples)
      == refused("labels.csv: line 2: no run starts within 10 minutes of this label for oven")
    expect whatran(night(), labels: "oven,2027-01-11 23:32", known: home_examples).stderr
        .lines()[1..]
      == ["  2027-01-11 23:30:00  2,000 W  1 h 09 min"]
  })
}

fn week() -> Text {
  home_log("04 18:00", "05 22:00", [
    ("04 19:00", 180, 2800),
    ("04 21:00", 900, 2000),
    ("04 21:55", 720, 2000),
    ("05 20:00", 900, 2000),
    ("05 20:55", 720, 2000),
  ])
}

test "learning creates the file, and adds the labeled runs in order of their starts"
    with scenarios {
  with_tool(() => {
    expect whatran(week(), to_learn, labels: "dishwasher,2027-01-04 21:00\nkettle,2027-01-04 19:00")
      == CommandResult {
        stdout: """
          From Mon 2027-01-04 18:00 to Tue 2027-01-05 22:00

          Mon 2027-01-04
            19:00-19:03  kettle           3 min  2,800 W  140 Wh  labeled
            21:00-22:07  dishwasher  1 h 07 min  2,000 W  900 Wh  2 bursts, labeled

          Tue 2027-01-05
            20:00-21:07  dishwasher  1 h 07 min  2,000 W  900 Wh  2 bursts

          Where the energy went
            dishwasher   2 runs  1,800 Wh   38%
            kettle        1 run    140 Wh    3%
            background           2,800 Wh   59%
            unexplained              0 Wh    0%
            metered              4,740 Wh  100%

          Learned 2 new examples.

          """,
      }

    expect read_file("home.csv") == "{known_header}{home_examples}\n"
  })
}

test "learning adds only what the file doesn't have" with scenarios {
  labels = "kettle,2027-01-11 20:00\ntoaster,2027-01-12 07:00"
  with_tool(() => {
    expect whatran(night(), "--learn", labels: labels, known: home_examples) == CommandResult {
      stdout: """
        From Mon 2027-01-11 18:00 to Tue 2027-01-12 08:00

        Mon 2027-01-11
          20:00-20:03    kettle           3 min  2,800 W  140 Wh  labeled
          23:30-00:39+1  dishwasher  1 h 09 min  2,000 W  900 Wh  2 bursts

        Tue 2027-01-12
          07:00-07:02  toaster  2 min    900 W   30 Wh  labeled
          07:10-07:14  kettle   5 min  2,800 W  210 Wh

        Where the energy went
          dishwasher    1 run    900 Wh   34%
          kettle       2 runs    350 Wh   13%
          toaster       1 run     30 Wh    1%
          background           1,400 Wh   52%
          unexplained              0 Wh    0%
          metered              2,680 Wh  100%

        Learned 1 new example.

        """,
    }

    expect rows(whatran(night(), to_learn, labels: labels.upper_ascii())).last()
      == "Learned 0 new examples."
    expect read_file("home.csv") == "{known_header}{home_examples}\ntoaster,900,120\n"
  })
}

test "runs that are tied or outside the period are learned, and equal ones only once"
    with scenarios {
  labels: List<Text> = [
    "Washer,2027-01-05 20:00",
    "Urn,2027-01-04 19:00",
    "washer,2027-01-04 21:00",
    "kettle,2027-01-04 19:00",
  ]
  with_tool(() => {
    learned = whatran(
      week(),
      "{to_learn} --from 2027-01-05",
      labels: each(labels, labels.reversed()).join("\n"),
    )
    expect read_file("home.csv")
      == "{known_header}kettle,2800,180\nUrn,2800,180\nwasher,2000,900 2400 720\n"
    plain = whatran(week(), "--labels labels.csv --from 2027-01-05")
    expect learned.stdout == "{plain.stdout}\nLearned 3 new examples.\n"
  })
}

test "--learn needs both files" with scenarios {
  with_tool(() => {
    write_file("home.csv", "{known_header}{home_examples}\n")
    outcome = whatran(morning(), "--learn {each("--known home.csv", "--labels x", "")}")
    expect outcome.exit_code == 2 and outcome.stdout == ""
    expect outcome.stderr.contains("--learn needs both --labels and --known")
  })
}

test "a refusal prints no diary, and leaves the file as it was" with scenarios {
  good = "toaster,2027-01-04 07:00"
  (before, labels, options): (Text?, Text, Text) = each(
    (none, "{good}\noven,2027-01-04 08:30", ""),
    (known_header, "{good}\noven,2027-01-04 08:30", ""),
    (known_header, "{good}\nmetered,2027-01-04 08:00", ""),
    (none, good, "--from 2027-02-01"),
    ("{known_header}kettle,0,180\n", good, ""),
    ("appliance,start\n", good, ""),
  )
  with_tool(() => {
    if before is some(contents) { write_file("home.csv", contents) }
    outcome = whatran(morning(), "{to_learn} {options}", labels: labels)
    expect outcome.exit_code == 1 and outcome.stdout == ""
    expect read_file("home.csv") == before
  })
}

test "a run whose pause is too long for a row is refused" with scenarios {
  log = home_log("04 06:00", "05 09:00", [("04 07:00", 600, 900), ("05 07:10:01", 600, 900)])
  with_tool(() => {
    expect whatran(log, "--learn", labels: "pump,2027-01-04 07:00", known: "pump,900,600 86400 600")
      == refused(
        "home.csv: can't remember the run of pump at 2027-01-04 07:00:00, which pauses for over a day"
      )
    expect read_file("home.csv") == "{known_header}pump,900,600 86400 600\n"
  })
}

// Writes a log and a file of labels for each of its two runs, and maybe a file of examples.
fn write_lessons(has_examples: Bool) {
  write_file("log.csv", morning())
  write_file("toaster.csv", "appliance,start\ntoaster,2027-01-04 07:00\n")
  write_file("urn.csv", "appliance,start\nurn,2027-01-04 08:00\n")
  if has_examples { write_file("home.csv", "{known_header}{home_examples}") }
}

fn lesson(appliance: Str) -> Text { "log.csv --labels {appliance}.csv --known home.csv --learn" }

test "a file that can't be written exits with 2, with no diary, and stays as it was"
    with scenarios {
  with_tool(() => {
    write_lessons(each(false, true))
    before = read_file("home.csv")
    set_disk_fault(each(:full, :error))
    outcome = run_command(lesson("toaster"))
    expect outcome.exit_code == 2 and outcome.stdout == "" and outcome.stderr.contains("home.csv")
    expect read_file("home.csv") == before
  })
}

test "a disk that fails just after the file is replaced exits with 2, and loses nothing"
    with scenarios {
  with_tool(() => {
    write_lessons(true)
    set_disk_fault(:error_after(1))
    outcome = run_command(lesson("toaster"))
    expect outcome.exit_code == 2 and outcome.stdout == ""
    expect read_file("home.csv") == "{known_header}{home_examples}\ntoaster,900,120\n"
  })
}

test "a crash or a failing disk leaves the old file or the new one" with scenarios {
  with_tool(() => {
    write_lessons(each(false, true))
    check_all_or_nothing(lesson("toaster"))
  })
}

test "two commands that learn at once take turns" with scenarios {
  with_tool(() => {
    write_lessons(each(false, true))
    check_concurrent(lesson("toaster"), lesson(each("toaster", "urn")))
  })
}

test "what's learned from any log is accepted, and the order of the rows changes no diary" (
  switches: Beats,
  picks: List<(u8, Name)>,
) with scenarios {
  var board = Switchboard { readings: lamp_run, now: 15 * minute, resting: 60 }
  for (load, beat) in switches { board.toggle(load.watts, 14 + 4 * beat.seconds) }

  log = log_text(board.ending_at(60), utc_time)
  with_tool(() => {
    starts = List
        .filled_by(8, at => offered_times(whatran(log, labels: "pump,{utc_time(600 * at + 181)}")))
        .flat_map(times => times)
      + [utc_time(60)]
    labels = picks.map(((pick, name)) => "{name},{starts[Int(pick) % starts.size]}").join("\n")
    expect whatran(log, to_learn, labels: labels).exit_code == 0

    examples = (read_file("home.csv") else panic("it was created")).lines()[1..].map(row => "{row}")
    forward = whatran(log, known: examples.join("\n"))
    expect forward.exit_code == 0
    expect whatran(log, known: examples.reversed().join("\n")) == forward
  })
}

test "no appliance can be called still on, in either file" with scenarios {
  name = each("Still on", "still on", "STILL ON")
  message = "the diary uses the name {name} itself, so choose another"
  with_tool(() => {
    expect whatran(morning(), known: "kettle,2800,180\n{name},7000,28800")
      == refused("home.csv: line 3: {message}")
    expect whatran(small_hours, labels: "{name},2027-01-08 07:10")
      == refused("labels.csv: line 2: {message}")
  })
}

// From 23:00, a car charges until after the log's end.
fn charging(others: [Use] = []) -> Text {
  home_log("04 18:00", "05 07:00", [("04 23:00", day, 7000)] + others)
}

test "a car that's charging when the log ends is still on" with scenarios {
  with_tool(() => {
    expect whatran(charging(), "--last-night") == CommandResult {
      stdout: """
        From Mon 2027-01-04 18:00 to Tue 2027-01-05 07:00

        Mon 2027-01-04
          23:00-07:00+1  still on  8 h 00 min  7,000 W  56,000 Wh

        Where the energy went
          still on       56,000 Wh   98%
          background      1,300 Wh    2%
          unexplained         0 Wh    0%
          metered        57,300 Wh  100%

        """,
    }
  })
}

fn charging_with_kettles() -> Text {
  charging([
    ("04 20:00", 180, 2800),
    ("04 23:30", 180, 2800),
    ("05 06:00", day, 1500),
    ("05 06:30", 180, 2800),
  ])
}

test "what's still on is listed among the runs, has one total, and takes no name" with scenarios {
  with_tool(() => {
    expect whatran(charging_with_kettles(), known: "kettle,2800,180\ncar,7000,28800")
      == CommandResult {
        stdout: """
          From Mon 2027-01-04 18:00 to Tue 2027-01-05 07:00

          Mon 2027-01-04
            20:00-20:03    kettle         3 min  2,800 W     140 Wh
            23:00-07:00+1  still on  8 h 00 min  7,000 W  56,000 Wh
            23:30-23:33    kettle         3 min  2,800 W     140 Wh

          Tue 2027-01-05
            06:00-07:00  still on  1 h 00 min  1,500 W  1,500 Wh
            06:30-06:33  kettle         3 min  2,800 W    140 Wh

          Where the energy went
            kettle       3 runs     420 Wh    1%
            still on             57,500 Wh   97%
            background            1,300 Wh    2%
            unexplained               0 Wh    0%
            metered              59,220 Wh  100%

          """,
      }
  })
}

test "what's still on may be counted in part, or left out" with scenarios {
  log = charging([("04 20:00", 180, 2800), ("04 23:30", 180, 2800), ("05 06:00", day, 1500)])
  with_tool(() => {
    expect whatran(log, "--to 2027-01-05T01:00", known: "kettle,2800,180") == CommandResult {
      stdout: """
        From Mon 2027-01-04 18:00 to Tue 2027-01-05 01:00

        Mon 2027-01-04
          20:00-20:03    kettle         3 min  2,800 W     140 Wh
          23:00-07:00+1  still on  8 h 00 min  7,000 W  14,000 Wh  counted in part
          23:30-23:33    kettle         3 min  2,800 W     140 Wh

        Where the energy went
          kettle       2 runs     280 Wh    2%
          still on             14,000 Wh   93%
          background              700 Wh    5%
          unexplained               0 Wh    0%
          metered              14,980 Wh  100%

        """,
    }
  })
}

test "a load isn't still on if it's under 300 W, or half of it has gone off" with scenarios {
  // The first four loads make the steps +2,000 W, -600 W, -250 W and -150 W.
  log = home_log("04 17:00", "05 07:00", [
    ("04 17:00", 8 * hour, 150),
    ("04 19:00", hour, 600),
    ("04 19:00", 2 * hour, 250),
    ("04 19:00", day, 1150),
    ("04 23:00", day, 7000),
    ("05 05:00", day, 299),
    ("05 06:00", day, 300),
  ])
  with_tool(() => {
    expect whatran(log) == CommandResult {
      stdout: """
        From Mon 2027-01-04 17:00 to Tue 2027-01-05 07:00

        Mon 2027-01-04
          23:00-07:00+1  still on  8 h 00 min  7,000 W  56,000 Wh

        Tue 2027-01-05
          06:00-07:00  still on  1 h 00 min  300 W  300 Wh

        Where the energy went
          still on       56,300 Wh   76%
          background      3,500 Wh    5%
          unexplained    14,598 Wh   20%
          metered        74,398 Wh  100%

        5 steps had no partner.

        """,
    }
  })
}

test "a load isn't still on across a gap" with scenarios {
  before = home("04 16:00", "04 20:00", [("04 19:00", day, 2000)])
  after = home("04 21:00", "05 01:00", [("04 21:00", day, 2000), ("04 23:00", day, 1000)])
  log = log_text(before + after)
  with_tool(() => {
    expect whatran(log) == CommandResult {
      stdout: """
        From Mon 2027-01-04 16:00 to Tue 2027-01-05 01:00

        Mon 2027-01-04
          23:00-01:00+1  still on  2 h 00 min  1,000 W  2,000 Wh

        Where the energy went
          still on        2,000 Wh   16%
          background        800 Wh    6%
          unexplained    10,000 Wh   78%
          metered        12,800 Wh  100%

        1 step had no partner.
        The log has no readings for 1 h 00 min of this time.

        """,
    }
  })
}

test "a load is still on for at most 24 hours" with scenarios {
  log = home_log("04 00:00", "05 07:00", [("04 06:30", 2 * day, 1200), ("04 07:00", 2 * day, 400)])
  with_tool(() => {
    expect whatran(log) == CommandResult {
      stdout: """
        From Mon 2027-01-04 00:00 to Tue 2027-01-05 07:00

        Mon 2027-01-04
          07:00-07:00+1  still on  24 h 00 min  400 W  9,600 Wh

        Where the energy went
          still on        9,600 Wh   23%
          background     11,500 Wh   27%
          unexplained    21,000 Wh   50%
          metered        42,100 Wh  100%

        1 step had no partner.

        """,
    }
  })
}

test "what's still on can't be labeled, offered or learned" with scenarios {
  label = "car,2027-01-04 {each("23:00", "23:05")}"
  refusal = refused("labels.csv: line 2: no run starts within 10 minutes of this label for car")
  with_tool(() => {
    expect whatran(charging(), labels: label) == refusal
    expect whatran(charging(), to_learn, labels: label) == refusal and read_file("home.csv") is none
  })
}

test "nothing is still on if the last reading comes after a gap" with scenarios {
  log = charging() + "2027-01-05 07:15:01,{each(100, 7100)}\n"
  with_tool(() => {
    printed = rows(whatran(log))
    expect printed[2] == "No runs were found." and printed.last() == "1 step had no partner."
    expect not printed.any(row => row.contains("still on"))
  })
}

test "what's still on is judged from the whole log, and listed if it's in the period"
    with scenarios {
  log = charging([("04 18:00", 3 * hour, 50)])
  with_tool(() => {
    expect rows(whatran(log, "--from 2027-01-05T06:00"))[2..] == [
      "Mon 2027-01-04",
      "23:00-07:00+1 still on 8 h 00 min 7,000 W 7,000 Wh counted in part",
      "",
      "Where the energy went",
      "still on 7,000 Wh 99%",
      "background 100 Wh 1%",
      "unexplained 0 Wh 0%",
      "metered 7,100 Wh 100%",
    ]
    expect rows(whatran(log, "--to 2027-01-04T23:00"))[2..] == [
      "No runs were found.",
      "",
      "Where the energy went",
      "background 500 Wh 77%",
      "unexplained 150 Wh 23%",
      "metered 650 Wh 100%",
      "",
      "1 step had no partner.",
    ]
  })
}

test "what's still on is never folded, however many there are" with scenarios {
  // Each hour another 500 W comes on, and a fridge runs.
  var readings: List<Reading> = [(january("08 09:00"), 0)]
  for at in 0..10 {
    (start, level) = (january("08 10:00") + at * hour, 500 * (at + 1))
    readings.extend(by_minute([(10, level), (20, level + 90), (40, level)], start))
  }

  log = log_text(readings + [(january("08 20:10"), 5000)])
  with_tool(() => {
    printed = rows(whatran(log, "--max-gap 2h"))
    expect printed[3..13].all(row => row.contains("-20:10 still on "))
    expect printed[13] == "on and off unnamed 1 10 runs 300 Wh"
    expect printed.has("still on 27,500 Wh 99%")
  })
}

test "a load that slows down is still on, but gets no more than the meter showed" with scenarios {
  log = home_log("04 18:00", "05 07:00", [("04 23:00", day, 5000), ("04 23:00", 4 * hour, 2000)])
  with_tool(() => {
    expect rows(whatran(log))[3] == "23:00-07:00+1 still on 8 h 00 min 7,000 W 48,400 Wh"
  })
}

test "a heater's run is found although the car slows down while it's on" with scenarios {
  log = home_log("04 18:00", "05 07:00", [
    ("04 23:00", day, 5500),
    ("04 23:00", 3 * hour, 1500),
    ("05 01:00", 2 * hour, 2000),
  ])
  with_tool(() => {
    expect whatran(log) == CommandResult {
      stdout: """
        From Mon 2027-01-04 18:00 to Tue 2027-01-05 07:00

        Mon 2027-01-04
          23:00-07:00+1  still on  8 h 00 min  7,000 W  49,000 Wh

        Tue 2027-01-05
          01:00-03:00  unnamed 1  2 h 00 min  2,000 W  4,000 Wh

        Where the energy went
          unnamed 1    1 run   4,000 Wh    7%
          still on            49,000 Wh   91%
          background               0 Wh    0%
          unexplained            800 Wh    1%
          metered             53,800 Wh  100%

        Unnamed patterns
          unnamed 1  about 2,000 W for 2 h 00 min

        1 step had no partner.

        """,
    }
  })
}

test "a heater's run is found although an oven was on when the log began" with scenarios {
  log = home_log("04 18:00", "05 07:00", [
    ("04 18:00", hour, 2500),
    ("04 18:30", 150 * minute, 2000),
    ("04 20:00", day, 3600),
  ])
  with_tool(() => {
    expect whatran(log, "--last-night") == CommandResult {
      stdout: """
        From Mon 2027-01-04 18:00 to Tue 2027-01-05 07:00

        Mon 2027-01-04
          18:30-21:00    unnamed 1   2 h 30 min  2,000 W   5,000 Wh
          20:00-07:00+1  still on   11 h 00 min  3,600 W  39,600 Wh

        Where the energy went
          unnamed 1    1 run   5,000 Wh   10%
          still on            39,600 Wh   82%
          background           1,300 Wh    3%
          unexplained          2,500 Wh    5%
          metered             48,400 Wh  100%

        Unnamed patterns
          unnamed 1  about 2,000 W for 2 h 30 min

        1 step had no partner.

        """,
    }
  })
}

test "a switch-on that the meter showed to be over takes no later fall" with scenarios {
  // Two loads stop together, and later start together.
  log = home_log("04 18:00", "05 00:00", [
    ("04 19:00", hour, 2000),
    ("04 19:30", 30 * minute, 1000),
    ("04 21:00", hour, 1000),
    ("04 21:00", 2 * hour, 2000),
    ("04 21:30", hour, 700),
  ])
  with_tool(() => {
    expect whatran(log) == CommandResult {
      stdout: """
        From Mon 2027-01-04 18:00 to Tue 2027-01-05 00:00

        Mon 2027-01-04
          21:30-22:30  unnamed 1  1 h 00 min  700 W  700 Wh

        Where the energy went
          unnamed 1    1 run    700 Wh    8%
          background            600 Wh    7%
          unexplained         7,500 Wh   85%
          metered             8,800 Wh  100%

        Unnamed patterns
          unnamed 1  about 700 W for 1 h 00 min

        6 steps had no partner.

        """,
    }
  })
}

test "a dishwasher whose middle spell is the longest is one run, and is learned whole"
    with scenarios {
  log = home_log("04 18:00", "05 23:00", [
    ("04 21:00", 360, 2000),
    ("04 21:21", 1500, 2000),
    ("04 22:16", 480, 2000),
    ("05 21:00", 360, 2000),
    ("05 21:21", 1500, 2000),
    ("05 22:16", 480, 2000),
  ])
  with_tool(() => {
    expect whatran(log, to_learn, labels: "dishwasher,2027-01-04 21:00") == CommandResult {
      stdout: """
        From Mon 2027-01-04 18:00 to Tue 2027-01-05 23:00

        Mon 2027-01-04
          21:00-22:24  dishwasher  1 h 24 min  2,000 W  1,300 Wh  3 bursts, labeled

        Tue 2027-01-05
          21:00-22:24  dishwasher  1 h 24 min  2,000 W  1,300 Wh  3 bursts

        Where the energy went
          dishwasher   2 runs  2,600 Wh   47%
          background           2,900 Wh   53%
          unexplained              0 Wh    0%
          metered              5,500 Wh  100%

        Learned 1 new example.

        """,
    }

    expect read_file("home.csv") == "{known_header}dishwasher,2000,360 900 1500 1800 480\n"
  })
}

test "a wobble of 16 W doesn't hide a kettle from a meter that averages" with scenarios {
  var readings = List.filled_by(121, at => (at, 100 + at % 2 * 16))
  for at, watts in [1000, 2100, 2100, 2100, 1500] { readings[60 + at].1 = watts }
  log = log_text(by_minute(readings, january("04 06:00")))
  with_tool(() => {
    expect whatran(log) == CommandResult {
      stdout: """
        From Mon 2027-01-04 06:00 to Mon 2027-01-04 08:00

        Mon 2027-01-04
          07:01-07:05  unnamed 1  4 min  1,984 W  124 Wh

        Where the energy went
          unnamed 1    1 run  124 Wh   35%
          background          199 Wh   56%
          unexplained          31 Wh    9%
          metered             354 Wh  100%

        Unnamed patterns
          unnamed 1  about 1,984 W for 4 min

        """,
    }
  })
}

// A charge of 7,000 W from 23:00, which loses 350 W at each reading from 00:15 until it's nothing.
fn fading_charge(resting: Int, to: Str) -> List<Reading> {
  sampled(january("04 18:00"), january(to), 15 * minute, second => {
    faded = max(second - january("05 00:00"), 0) / (15 * minute) * 350
    resting + if second < january("04 23:00") { 0 } else { max(7000 - faded, 0) }
  })
}

test "a charge that faded to nothing isn't still on" with scenarios {
  log = log_text(fading_charge(150, "05 07:00"))
  with_tool(() => {
    expect whatran(log, "--min-step 1000") == CommandResult {
      stdout: """
        From Mon 2027-01-04 18:00 to Tue 2027-01-05 07:00

        No runs were found.

        Where the energy went
          background      1,950 Wh    7%
          unexplained    25,375 Wh   93%
          metered        27,325 Wh  100%

        1 step had no partner.

        """,
    }
  })
}

test "a charge that's fading is still on while the last reading is half of its watts"
    with scenarios {
  log = log_text(fading_charge(350, "05 02:45"))
  with_tool(() => {
    expect whatran(log, "--min-step 1000") == CommandResult {
      stdout: """
        From Mon 2027-01-04 18:00 to Tue 2027-01-05 02:45

        Mon 2027-01-04
          23:00-02:45+1  still on  3 h 45 min  7,000 W  22,313 Wh

        Where the energy went
          still on       22,313 Wh   91%
          background          0 Wh    0%
          unexplained     2,187 Wh    9%
          metered        24,500 Wh  100%

        """,
    }
  })
}

// The clocks go forward in the night, while the log is silent.
const silent_night = """
  time,watts
  2027-03-27 22:00:00+01:00,100
  2027-03-27 22:10:00+01:00,100
  2027-03-28 08:10:00+02:00,100
  2027-03-28 08:20:00+02:00,2100
  2027-03-28 08:30:00+02:00,100
  2027-03-28 08:45:00+02:00,100
  2027-03-28 09:00:00+02:00,100
  2027-03-28 09:15:00+02:00,100
  """

test "08:00 is by the morning's clock, if the clocks changed during a gap" with scenarios {
  with_tool(() => {
    expect whatran(silent_night, "--from 2027-03-28T08:00") == CommandResult {
      stdout: """
        From Sun 2027-03-28 08:00 to Sun 2027-03-28 09:15

        Sun 2027-03-28
          08:20-08:30  unnamed 1  10 min  2,000 W  333 Wh

        Where the energy went
          unnamed 1    1 run  333 Wh   75%
          background          109 Wh   25%
          unexplained           0 Wh    0%
          metered             442 Wh  100%

        Unnamed patterns
          unnamed 1  about 2,000 W for 10 min

        The log has no readings for 10 min of this time.

        """,
    }

    for option in ["--to 2027-03-28T08:00", "--last-night"] {
      expect rows(whatran(silent_night, option))[..3]
        == ["From Sat 2027-03-27 22:00 to Sun 2027-03-28 08:00", "", "No runs were found."]
    }
  })
}

test "in any gap, an option's time is by the nearer reading's clock, and is shown as it was given"
    with scenarios {
  // The home draws 60 W, which is 1 Wh a minute. The clock is changed between two readings.
  (change, silence) = (each(ClockChange.all), each(4, 10) * hour)
  (before, after) = (change.before else 0, change.after else 0)
  readings = [-hour, 0, silence, silence + hour].map(second => (second, 60))
  log = log_text(readings, second => change.write(second))
  with_tool(() => {
    for on_clock in before + 5 * minute..silence + after by 25 * minute {
      is_later = silence + after - on_clock < on_clock - before
      minutes = (on_clock - (if is_later { after } else { before }) + hour) / minute
      written = local_time(on_clock)
      shown = "{written[..10]} {written[11..16]}"

      first_part = rows(whatran(log, "--max-gap 10h --to {written}"))
      expect first_part[0].ends_with(shown) and first_part.last() == "metered {minutes} Wh 100%"

      rest = rows(whatran(log, "--max-gap 10h --from {written}"))
      expect rest[0].contains("{shown} to ")
      expect rest.last() == "metered {silence / minute + 120 - minutes} Wh 100%"
    }
  })
}

test "an option that spells out the nearer reading's offset is shown the same" with scenarios {
  with_tool(() => {
    expect whatran(silent_night, "--from 2027-03-28T08:00+02:00")
      == whatran(silent_night, "--from 2027-03-28T08:00")
  })
}

test "the log's last day is by the last reading's own clock" with scenarios {
  log = "time,watts\n2027-10-30 12:00+02:00,100\n2027-10-31 23:30+01:00,100\n"
  with_tool(() => {
    expect rows(whatran(log, "--last-night --max-gap 48h"))[0]
      == "From Sat 2027-10-30 18:00 to Sun 2027-10-31 08:00"
  })
}
