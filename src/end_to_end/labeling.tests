// Which run a label means, and what is offered if it means none.
import server/scenarios { CommandResult }
import ../logs { ClockChange, Switchboard, each_day, log_text, sampled }
import ../main { offered_times, refused, rows, whatran, with_tool }
import ../units { hour, minute }
import ./samples { Beats, kettles, small_hours, with_fridge }

// A kettle starts at 07:10:20, and a toaster at 07:15:30.
const breakfast = """
  time,watts
  2027-01-04 07:00:00,120
  2027-01-04 07:10:00,120
  2027-01-04 07:10:20,2120
  2027-01-04 07:13:20,120
  2027-01-04 07:15:30,1020
  2027-01-04 07:17:30,120
  2027-01-04 07:20:00,120
  2027-01-04 07:30:00,120
  2027-01-04 07:40:00,120
  2027-01-04 07:50:00,120
  2027-01-04 08:00:00,120
  """

test "a label in a run's minute, or with seconds and less than a minute off, names it"
    with scenarios {
  with_tool(() => {
    expect whatran(breakfast, labels: "toaster,2027-01-04 {each("07:15", "07:16:29")}")
      == CommandResult {
        stdout: """
          From Mon 2027-01-04 07:00 to Mon 2027-01-04 08:00

          Mon 2027-01-04
            07:10-07:13  unnamed 1  3 min  2,000 W  100 Wh
            07:15-07:17  toaster    2 min    900 W   30 Wh  labeled

          Where the energy went
            unnamed 1    1 run  100 Wh   40%
            toaster      1 run   30 Wh   12%
            background          120 Wh   48%
            unexplained           0 Wh    0%
            metered             250 Wh  100%

          Unnamed patterns
            unnamed 1  about 2,000 W for 3 min

          """,
      }
  })
}

test "a label that has seconds means the run that starts then, and not a larger one"
    with scenarios {
  log = """
    time,watts
    2027-01-08 07:00:00,0
    2027-01-08 07:10:20,90
    2027-01-08 07:11:10,2090
    2027-01-08 07:14:10,90
    2027-01-08 07:25:20,0
    2027-01-08 07:30:00,0
    """
  with_tool(() => {
    expect rows(whatran(log, labels: "fridge,2027-01-08 07:10:{each(20, 25)}"))[3]
      == "07:10-07:25 fridge 15 min 90 W 23 Wh labeled"
  })
}

test "a label that's a little off doesn't name a larger run nearby" with scenarios {
  with_tool(() => {
    outcome = whatran(breakfast, labels: "toaster,2027-01-04 {each("07:16", "07:16:30")}")
    expect outcome.exit_code == 1 and outcome.stdout == ""
    expect offered_times(outcome) == ["2027-01-04 07:10:20", "2027-01-04 07:15:30"]
  })
}

test "a label whose run was missed doesn't name the only run that's near" with scenarios {
  log = log_text(each_day(1, sampled(0, 7 * hour, 5 * minute, with_fridge)))
  with_tool(() => {
    outcome = whatran(log, labels: "oven,2027-01-04 01:02")
    expect outcome.exit_code == 1 and outcome.stdout == ""
    expect offered_times(outcome) == ["2027-01-04 00:55:00"]
  })
}

test "a bad label is refused, with its line" with scenarios {
  (row, message) = each(
    (" ,2027-01-08 07:10", "the appliance has no name"),
    ("kettle,07:10", "the time should look like 2027-01-08 21:30:00"),
    ("oven,2027-01-08 18:00", "no run starts within 10 minutes of this label for oven"),
  )
  with_tool(() => {
    expect whatran(kettles, labels: row) == refused("labels.csv: line 2: {message}")
  })
}

test "a label with just a date isn't taken to mean midnight" with scenarios {
  with_tool(() => {
    expect whatran(small_hours, labels: "kettle,2027-01-08")
      == refused("labels.csv: line 2: the time should look like 2027-01-08 21:30:00")
  })
}

test "however its date is written, a label is accepted just if it has a time of day"
    with scenarios {
  (date, midnights) = each(
    ("2027-01-08", [" 00:00", "T00:00:00"]),
    ("2027-008", [" 00", "t00:00Z"]),
    ("2027-W01-5", [" 00:00 +01:00", "T00"]),
    ("20270108", ["T0000", "t000000Z"]),
    ("2027008", ["T00", "T0000"]),
    ("2027W015", ["T00", "T0000"]),
  )
  log = small_hours.replace("00:02,", "00:00:30,").replace("00:17,", "00:15:30,")
  with_tool(() => {
    expect whatran(log, labels: "fridge,{date}").exit_code == 1
    for midnight in midnights {
      expect rows(whatran(log, labels: "fridge,{date}{midnight}"))[3]
        == "00:00-00:15 fridge 15 min 90 W 23 Wh labeled"
    }
  })
}

test "every label that has no run is reported, in the order of the lines" with scenarios {
  labels = "oven,2027-01-04 07:45\ntoaster,2027-01-04 07:15\nkettle,2027-01-04 07:09"
  with_tool(() => {
    expect whatran(breakfast, labels: labels) == CommandResult {
      exit_code: 1,
      stderr: """
        whatran: labels.csv: line 2: no run starts within 10 minutes of this label for oven
        whatran: labels.csv: line 4: no run starts at the time of this label for kettle. Runs that start within 10 minutes:
          2027-01-04 07:10:20  2,000 W  3 min
          2027-01-04 07:15:30    900 W  2 min

        """,
    }

    expect whatran(breakfast, labels: "{labels}\niron,noon")
      == refused("labels.csv: line 5: the time should look like 2027-01-08 21:30:00")
  })
}

test "a run that starts on the minute, before a larger one, is offered a second late"
    with scenarios {
  log = """
    time,watts
    2027-01-08 07:00:00,0
    2027-01-08 07:10:00,90
    2027-01-08 07:10:15,2090
    2027-01-08 07:13:15,90
    2027-01-08 07:25:00,0
    2027-01-08 07:30:00,0
    """
  with_tool(() => {
    expect whatran(log, labels: "fridge,2027-01-08 07:12").stderr.lines()[1..] == [
      "  2027-01-08 07:10:01     90 W  15 min  starts at 07:10:00, but that would mean a larger run",
      "  2027-01-08 07:10:15  2,000 W   3 min",
    ]
    expect rows(whatran(log, labels: "fridge,2027-01-08 07:10:01"))
      .has("07:10-07:25 fridge 15 min 90 W 23 Wh labeled")
    expect rows(whatran(log, labels: "kettle,2027-01-08 07:10:00"))
      .has("07:10-07:13 kettle 3 min 2,000 W 100 Wh labeled")
  })
}

test "each time that's offered, pasted into the label, marks the run that it was offered for" (
  switches: Beats,
  change: ClockChange,
) with scenarios {
  var board = Switchboard { readings: [(0, 60)], now: 4 * minute, resting: 60 }
  for (load, beat) in switches { board.toggle(load.watts, beat.seconds) }

  // Whatever is still on is switched off, a load at a time.
  board.now += minute
  for watts in board.on.keys() { board.toggle(watts, minute) }

  log = log_text(board.ending_at(60), second => change.write(second))
  with_tool(() => {
    refusal = whatran(log, labels: "pump,{change.write(3 * minute)}")
    for at, pasted in offered_times(refusal) {
      printed = rows(whatran(log, "--all", labels: "pump,{pasted}"))

      // Every run before it was offered too, so this is its place among the diary's runs.
      runs = printed.filter(
        row => row.contains(" W ") and row.contains(" Wh") and not row.contains(" still on ")
      )
      expect runs.find_where(row => row.ends_with("labeled")) == at
    }
  })
}
