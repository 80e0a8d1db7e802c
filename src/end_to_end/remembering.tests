// Naming and joining runs from the examples in --known.
import server/scenarios { CommandResult }
import ../logs { home_log }
import ../main { refused, rows, whatran, with_tool }
import ./samples { home_examples, morning, night }

test "a remembered example names a run, but adds none and marks none" with scenarios {
  with_tool(() => {
    expect rows(whatran(morning(), known: "kettle,2050,200\noven,2400,3600"))[3..9] == [
      "07:00-07:02 unnamed 1 2 min 900 W 30 Wh",
      "08:00-08:03 kettle 3 min 2,000 W 100 Wh",
      "",
      "Where the energy went",
      "kettle 1 run 100 Wh 23%",
      "unnamed 1 1 run 30 Wh 7%",
    ]
    expect whatran(morning(), known: each("", "oven,2400,3600")) == whatran(morning())
  })
}

test "remembered examples tie with a label, and with each other" with scenarios {
  examples = "toaster,900,120\nkettle,2000,180\ngrill,900,120"
  with_tool(() => {
    expect whatran(morning(), labels: "steamer,2027-01-04 08:00", known: examples)
      == CommandResult {
        stdout: """
          From Mon 2027-01-04 06:00 to Mon 2027-01-04 09:00

          Mon 2027-01-04
            07:00-07:02  unnamed 1  2 min    900 W   30 Wh
            08:00-08:03  unnamed 2  3 min  2,000 W  100 Wh  labeled

          Where the energy went
            unnamed 2    1 run  100 Wh   23%
            unnamed 1    1 run   30 Wh    7%
            background          300 Wh   70%
            unexplained           0 Wh    0%
            metered             430 Wh  100%

          Unnamed patterns
            unnamed 2  about 2,000 W for 3 min  fits steamer and kettle equally well
            unnamed 1  about 900 W for 2 min    fits grill and toaster equally well

          """,
      }
  })
}

test "a bad file of examples is refused with its line, and a missing one exits with 2"
    with scenarios {
  log = home_log("04 06:00", "04 08:00", [("04 07:00", 180, 2800)])
  with_tool(() => {
    expect whatran(log, "--known home.csv")
      == CommandResult { exit_code: 2, stderr: "whatran: \"home.csv\": no such file or folder\n" }
    expect whatran(log, known: "kettle,2800,180\ndishwasher,2000,900 2400") == refused(
      "home.csv: line 3: the seconds should be an odd count of whole numbers from 1 to 86,400, with spaces between"
    )
  })
}

test "one night's log is named and joined from what's remembered" with scenarios {
  with_tool(() => {
    expect whatran(night(), "--last-night", known: home_examples) == CommandResult {
      stdout: """
        From Mon 2027-01-11 18:00 to Tue 2027-01-12 08:00

        Mon 2027-01-11
          20:00-20:03    kettle           3 min  2,800 W  140 Wh
          23:30-00:39+1  dishwasher  1 h 09 min  2,000 W  900 Wh  2 bursts

        Tue 2027-01-12
          07:00-07:02  unnamed 3  2 min    900 W   30 Wh
          07:10-07:14  kettle     5 min  2,800 W  210 Wh

        Where the energy went
          dishwasher    1 run    900 Wh   34%
          kettle       2 runs    350 Wh   13%
          unnamed 3     1 run     30 Wh    1%
          background           1,400 Wh   52%
          unexplained              0 Wh    0%
          metered              2,680 Wh  100%

        Unnamed patterns
          unnamed 3  about 900 W for 2 min

        """,
    }
  })
}

test "bursts at every limit are joined, and those a second beyond one aren't" with scenarios {
  log = home_log("04 11:00", "04 22:00", [
    ("04 12:00", 450, 2140),
    ("04 12:20", 180, 2800),
    ("04 12:41:30", 1440, 2140),
    ("04 20:00", 900, 2000),
    ("04 21:01:01", 720, 2000),
  ])
  with_tool(() => {
    expect whatran(log, known: home_examples) == CommandResult {
      stdout: """
        From Mon 2027-01-04 11:00 to Mon 2027-01-04 22:00

        Mon 2027-01-04
          12:00-13:05  dishwasher  1 h 06 min  2,140 W  1,124 Wh  2 bursts
          12:20-12:23  kettle           3 min  2,800 W    140 Wh
          20:00-20:15  unnamed 3       15 min  2,000 W    500 Wh
          21:01-21:13  unnamed 3       12 min  2,000 W    400 Wh

        Where the energy went
          dishwasher    1 run  1,124 Wh   34%
          unnamed 3    2 runs    900 Wh   28%
          kettle        1 run    140 Wh    4%
          background           1,100 Wh   34%
          unexplained              0 Wh    0%
          metered              3,264 Wh  100%

        Unnamed patterns
          unnamed 3  about 2,000 W for 14 min

        """,
    }
  })
}

test "a remembered appliance doesn't run twice at once, and isn't joined over a gap"
    with scenarios {
  log = home_log("04 17:00", "04 23:00", [
    ("04 18:00", 3600, 1000),
    ("04 18:30", 5400, 1060),
    ("04 21:00", 900, 2000),
    ("04 21:55", 720, 2000),
  ]).replace("21:45", "21:50")
  with_tool(() => {
    expect whatran(log, known: "heater,1000,3600\ndishwasher,2000,900 2400 720") == CommandResult {
      stdout: """
        From Mon 2027-01-04 17:00 to Mon 2027-01-04 23:00

        Mon 2027-01-04
          18:00-19:00  heater     1 h 00 min  1,000 W  1,000 Wh
          18:30-20:00  unnamed 2  1 h 30 min  1,060 W  1,590 Wh
          21:00-21:15  unnamed 3      15 min  2,000 W    500 Wh
          21:55-22:07  unnamed 3      12 min  2,000 W    400 Wh

        Where the energy went
          unnamed 2     1 run  1,590 Wh   39%
          heater        1 run  1,000 Wh   25%
          unnamed 3    2 runs    900 Wh   22%
          background             567 Wh   14%
          unexplained              0 Wh    0%
          metered              4,057 Wh  100%

        Unnamed patterns
          unnamed 2  about 1,060 W for 1 h 30 min  fits heater, which was running at the time
          unnamed 3  about 2,000 W for 14 min

        The log has no readings for 20 min of this time.

        """,
    }
  })
}

test "labels and offers mean the runs after joining" with scenarios {
  with_tool(() => {
    expect rows(whatran(night(), labels: "dishwasher,2027-01-11 23:30", known: home_examples))
      .has("23:30-00:39+1 dishwasher 1 h 09 min 2,000 W 900 Wh 2 bursts, labeled")
    expect whatran(night(), labels: "oven,2027-01-12 00:30", known: home_examples)
      == refused("labels.csv: line 2: no run starts within 10 minutes of this label for oven")
    expect whatran(night(), labels: "oven,2027-01-11 23:32", known: home_examples).stderr
        .lines()[1..]
      == ["  2027-01-11 23:30:00  2,000 W  1 h 09 min"]
  })
}
