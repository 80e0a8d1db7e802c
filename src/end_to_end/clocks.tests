// Labels and options beside a log whose times have offsets, or whose clock is changed.
import server/scenarios { CommandResult }
import ../logs { ClockChange, Reading, local_time, log_text }
import ../main { offered_times, refused, rows, whatran, with_tool }
import ../units { hour, minute }
import ./samples { kettles }

// The clocks go forward while the log is silent. A toaster starts at 06:30, and a kettle at 07:30.
const spring_morning = """
  time,watts
  2027-03-28 01:40:00+01:00,0
  2027-03-28 01:50:00+01:00,0
  2027-03-28 06:30:20+02:00,900
  2027-03-28 06:32:20+02:00,0
  2027-03-28 07:30:10+02:00,2000
  2027-03-28 07:33:10+02:00,0
  2027-03-28 07:40:00+02:00,0
  """

// The clocks go back. A kettle starts at the first 02:10, and a toaster at the second.
const autumn_night = """
  time,watts
  2027-10-31 02:00+02:00,120
  2027-10-31 02:10+02:00,2120
  2027-10-31 02:13+02:00,120
  2027-10-31 02:50+02:00,120
  2027-10-31 02:10+01:00,1020
  2027-10-31 02:12+01:00,120
  2027-10-31 03:00+01:00,120
  """

// The clocks go forward in the night, while the log is silent.
const silent_night = """
  time,watts
  2027-03-27 22:00:00+01:00,100
  2027-03-27 22:10:00+01:00,100
  2027-03-28 08:10:00+02:00,100
  2027-03-28 08:20:00+02:00,2100
  2027-03-28 08:30:00+02:00,100
  2027-03-28 08:45:00+02:00,100
  2027-03-28 09:00:00+02:00,100
  2027-03-28 09:15:00+02:00,100
  """

test "a label with no offset means the log's clock" with scenarios {
  log = kettles.replace(",", "-08:00,").replace("time-08:00", "time")
  with_tool(() => {
    expect rows(whatran(log, labels: "kettle,2027-01-08 {each("07:10", "15:10Z")}"))[3]
      == "07:10-07:13 kettle 3 min 2,000 W 100 Wh labeled"
  })
}

test "a label in an hour that the clocks repeat means the later one" with scenarios {
  label = "toaster,2027-10-31 02:10"
  with_tool(() => {
    expect whatran(autumn_night, "--max-gap 1h", labels: label) == CommandResult {
      stdout: """
        From Sun 2027-10-31 02:00 to Sun 2027-10-31 03:00

        Sun 2027-10-31
          02:10-02:13  unnamed 1  3 min  2,000 W  100 Wh
          02:10-02:12  toaster    2 min    900 W   30 Wh  labeled

        Where the energy went
          unnamed 1    1 run  100 Wh   27%
          toaster      1 run   30 Wh    8%
          background          240 Wh   65%
          unexplained           0 Wh    0%
          metered             370 Wh  100%

        Unnamed patterns
          unnamed 1  about 2,000 W for 3 min

        """,
    }
  })
}

test "a log with no offsets is refused when the clocks go back" with scenarios {
  log = autumn_night.replace("+02:00", "").replace("+01:00", "")
  with_tool(() => {
    expect whatran(log, "--max-gap 1h") == refused(
      "-: line 6: the time goes backward (if the clocks changed, write offsets such as +01:00)"
    )
  })
}

test "a label just before the first reading of summer time doesn't name a run an hour later"
    with scenarios {
  with_tool(() => {
    expect rows(whatran(spring_morning, "--max-gap 6h", labels: "toaster,2027-03-28 06:30"))[3]
      == "06:30-06:32 toaster 2 min 900 W 30 Wh labeled"
  })
}

test "a label in the hour that the clocks skip doesn't name a run an hour later" with scenarios {
  log = """
    time,watts
    2027-03-28 01:50+01:00,0
    2027-03-28 03:00+02:00,0
    2027-03-28 03:10+02:00,2000
    2027-03-28 03:13+02:00,0
    2027-03-28 03:20+02:00,0
    """
  with_tool(() => {
    expect whatran(log, labels: "kettle,2027-03-28 02:10").exit_code == 1
  })
}

test "however the clocks change, a label marks a run just if the diary shows one in its minute"
    with scenarios {
  // A run starts every ten minutes, apart from a silence in which the clock is changed.
  (change, silence) = (each(ClockChange.all), each(0, 30, 90) * minute)
  var readings: List<Reading> = [(-80 * minute, 0)]
  for start in -70 * minute + 20..3 * hour by 10 * minute {
    if 5 * minute <= start < 5 * minute + silence { continue }
    watts = 1000 + start.floor_mod(20 * minute)  // Two loads take turns, so they make no cycle.
    readings.extend([(start, watts), (start + 30, 0)])
  }

  log = log_text(readings + [(3 * hour, 0)], second => change.write(second))
  with_tool(() => {
    options = "--all --max-gap 2h"
    shown = rows(whatran(log, options))
    for second in -20 * minute..3 * hour by 10 * minute {
      written = local_time(second + (change.before else 0))
      marked = rows(whatran(log, options, labels: "pump,{written}"))
        .filter(row => row.ends_with("labeled"))
      start = "{written[11..16]}-"
      expect marked.all(row => row.starts_with(start))
      expect marked.size == if shown.any(row => row.starts_with(start)) { 1 } else { 0 }
    }
  })
}

test "an offer has the log's offset, which tells apart the two passes of a repeated hour"
    with scenarios {
  log = """
    time,watts
    2027-10-31 02:50:00+02:00,0
    2027-10-31 02:55:00+02:00,2000
    2027-10-31 02:58:00+02:00,0
    2027-10-31 02:00:00+01:00,0
    2027-10-31 02:04:00+01:00,900
    2027-10-31 02:06:00+01:00,0
    2027-10-31 02:10:00+01:00,0
    """
  with_tool(() => {
    expect offered_times(whatran(log, labels: "kettle,2027-10-31 02:01"))
      == ["2027-10-31 02:55:00+02:00", "2027-10-31 02:04:00+01:00"]
    expect rows(whatran(log, labels: "kettle,2027-10-31 02:55:00+02:00"))
      .has("02:55-02:58 kettle 3 min 2,000 W 100 Wh labeled")
  })
}

test "08:00 is by the morning's clock, if the clocks changed during a gap" with scenarios {
  with_tool(() => {
    expect whatran(silent_night, "--from 2027-03-28T08:00") == CommandResult {
      stdout: """
        From Sun 2027-03-28 08:00 to Sun 2027-03-28 09:15

        Sun 2027-03-28
          08:20-08:30  unnamed 1  10 min  2,000 W  333 Wh

        Where the energy went
          unnamed 1    1 run  333 Wh   75%
          background          109 Wh   25%
          unexplained           0 Wh    0%
          metered             442 Wh  100%

        Unnamed patterns
          unnamed 1  about 2,000 W for 10 min

        The log has no readings for 10 min of this time.

        """,
    }

    for option in ["--to 2027-03-28T08:00", "--last-night"] {
      expect rows(whatran(silent_night, option))[..3]
        == ["From Sat 2027-03-27 22:00 to Sun 2027-03-28 08:00", "", "No runs were found."]
    }
  })
}

test "in any gap, an option's time is by the nearer reading's clock, and is shown as it was given"
    with scenarios {
  // The home draws 60 W, which is 1 Wh a minute. The clock is changed between two readings.
  (change, silence) = (each(ClockChange.all), each(4, 10) * hour)
  (before, after) = (change.before else 0, change.after else 0)
  readings = [-hour, 0, silence, silence + hour].map(second => (second, 60))
  log = log_text(readings, second => change.write(second))
  with_tool(() => {
    for on_clock in before + 5 * minute..silence + after by 25 * minute {
      is_later = silence + after - on_clock < on_clock - before
      minutes = (on_clock - (if is_later { after } else { before }) + hour) / minute
      written = local_time(on_clock)
      shown = "{written[..10]} {written[11..16]}"

      first_part = rows(whatran(log, "--max-gap 10h --to {written}"))
      expect first_part[0].ends_with(shown) and first_part.last() == "metered {minutes} Wh 100%"

      rest = rows(whatran(log, "--max-gap 10h --from {written}"))
      expect rest[0].contains("{shown} to ")
      expect rest.last() == "metered {silence / minute + 120 - minutes} Wh 100%"
    }
  })
}

test "an option that spells out the nearer reading's offset is shown the same" with scenarios {
  with_tool(() => {
    expect whatran(silent_night, "--from 2027-03-28T08:00+02:00")
      == whatran(silent_night, "--from 2027-03-28T08:00")
  })
}

test "the log's last day is by the last reading's own clock" with scenarios {
  log = "time,watts\n2027-10-30 12:00+02:00,100\n2027-10-31 23:30+01:00,100\n"
  with_tool(() => {
    expect rows(whatran(log, "--last-night --max-gap 48h"))[0]
      == "From Sat 2027-10-30 18:00 to Sun 2027-10-31 08:00"
  })
}
