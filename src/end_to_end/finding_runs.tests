// Finding bursts in a log, and joining them into runs.
import server/scenarios { CommandResult, read_file }
import ../logs { by_minute, each_day, home_log, january, log_text, repeated, sampled, utc_time }
import ../main { known_header, rows, to_learn, whatran, with_tool }
import ../units { day, hour, minute }
import ./samples { evening, with_fridge }

test "--min-step leaves out small loads, and --max-gap bridges a gap" with scenarios {
  with_tool(() => {
    expect rows(whatran(evening, "--min-step 100")).has("unexplained 124 Wh 35%")
    expect rows(whatran(evening, "--max-gap 2h")).has("metered 884 Wh 100%")
  })
}

test "with a reading for each change, a hob's half-minute bursts are all found" with scenarios {
  hob = sampled(600, 1170, 30, second => if second % minute == 0 { 1600 } else { 100 })
  log = log_text([(0, 100)] + hob + [(1800, 100)], utc_time)
  with_tool(() => {
    expect rows(whatran(log))[3] == "00:10-00:19 unnamed 1 10 min 1,500 W 125 Wh 10 bursts"
  })
}

test "with a reading for each change, loads that start 40 seconds apart stay apart" with scenarios {
  log = """
    time,watts
    2027-01-08 07:00:00,100
    2027-01-08 07:10:00,2100
    2027-01-08 07:10:40,3000
    2027-01-08 07:13:20,2100
    2027-01-08 07:14:00,100
    2027-01-08 07:20:00,100
    """
  with_tool(() => {
    expect rows(whatran(log))[3..5]
      == ["07:10-07:14 unnamed 1 4 min 2,000 W 133 Wh", "07:10-07:13 unnamed 2 3 min 900 W 40 Wh"]
  })
}

test "a wobble of 16 W doesn't hide a kettle from a meter that averages" with scenarios {
  var readings = List.filled_by(121, at => (at, 100 + at % 2 * 16))
  for at, watts in [1000, 2100, 2100, 2100, 1500] { readings[60 + at].1 = watts }
  log = log_text(by_minute(readings, january("04 06:00")))
  with_tool(() => {
    expect whatran(log) == CommandResult {
      stdout: """
        From Mon 2027-01-04 06:00 to Mon 2027-01-04 08:00

        Mon 2027-01-04
          07:01-07:05  unnamed 1  4 min  1,984 W  124 Wh

        Where the energy went
          unnamed 1    1 run  124 Wh   35%
          background          199 Wh   56%
          unexplained          31 Wh    9%
          metered             354 Wh  100%

        Unnamed patterns
          unnamed 1  about 1,984 W for 4 min

        """,
    }
  })
}

test "despite a wobble, a meter that doesn't average keeps apart loads that start a minute apart"
    with scenarios {
  readings = List.filled_by(121, at => {
    kettle = if 60 <= at < 64 { 2000 } else { 0 }
    toaster = if 61 <= at < 68 { 900 } else { 0 }
    (at, 100 + at % 2 * 16 + kettle + toaster)
  })

  log = log_text(by_minute(readings, january("04 06:00")))
  with_tool(() => {
    expect whatran(log) == CommandResult {
      stdout: """
        From Mon 2027-01-04 06:00 to Mon 2027-01-04 08:00

        Mon 2027-01-04
          07:00-07:04  unnamed 1  4 min  2,000 W  133 Wh
          07:01-07:08  unnamed 2  7 min    916 W  107 Wh

        Where the energy went
          unnamed 1    1 run  133 Wh   29%
          unnamed 2    1 run  107 Wh   24%
          background          199 Wh   44%
          unexplained          15 Wh    3%
          metered             454 Wh  100%

        Unnamed patterns
          unnamed 1  about 2,000 W for 4 min
          unnamed 2  about 916 W for 7 min

        """,
    }
  })
}

test "a heater's run is found although the car slows down while it's on" with scenarios {
  log = home_log("04 18:00", "05 07:00", [
    ("04 23:00", day, 5500),
    ("04 23:00", 3 * hour, 1500),
    ("05 01:00", 2 * hour, 2000),
  ])
  with_tool(() => {
    expect whatran(log) == CommandResult {
      stdout: """
        From Mon 2027-01-04 18:00 to Tue 2027-01-05 07:00

        Mon 2027-01-04
          23:00-07:00+1  still on  8 h 00 min  7,000 W  49,000 Wh

        Tue 2027-01-05
          01:00-03:00  unnamed 1  2 h 00 min  2,000 W  4,000 Wh

        Where the energy went
          unnamed 1    1 run   4,000 Wh    7%
          still on            49,000 Wh   91%
          background               0 Wh    0%
          unexplained            800 Wh    1%
          metered             53,800 Wh  100%

        Unnamed patterns
          unnamed 1  about 2,000 W for 2 h 00 min

        1 step had no partner.

        """,
    }
  })
}

test "a heater's run is found although an oven was on when the log began" with scenarios {
  log = home_log("04 18:00", "05 07:00", [
    ("04 18:00", hour, 2500),
    ("04 18:30", 150 * minute, 2000),
    ("04 20:00", day, 3600),
  ])
  with_tool(() => {
    expect whatran(log, "--last-night") == CommandResult {
      stdout: """
        From Mon 2027-01-04 18:00 to Tue 2027-01-05 07:00

        Mon 2027-01-04
          18:30-21:00    unnamed 1   2 h 30 min  2,000 W   5,000 Wh
          20:00-07:00+1  still on   11 h 00 min  3,600 W  39,600 Wh

        Where the energy went
          unnamed 1    1 run   5,000 Wh   10%
          still on            39,600 Wh   82%
          background           1,300 Wh    3%
          unexplained          2,500 Wh    5%
          metered             48,400 Wh  100%

        Unnamed patterns
          unnamed 1  about 2,000 W for 2 h 30 min

        1 step had no partner.

        """,
    }
  })
}

test "a switch-on of 300 W has a second chance, and one of 299 W doesn't" with scenarios {
  levels = [100, 1100, 1400, 1200, 1000, 700, 100, 1100, 1399, 1199, 999, 700, 100, 100]
  log = log_text(List.filled_by(levels.size, at => (january("04 18:00") + at * hour, levels[at])))
  with_tool(() => {
    expect whatran(log, "--max-gap 1h") == CommandResult {
      stdout: """
        From Mon 2027-01-04 18:00 to Tue 2027-01-05 07:00

        Mon 2027-01-04
          20:00-23:00  unnamed 1  3 h 00 min  300 W  900 Wh

        Where the energy went
          unnamed 1    1 run     900 Wh    8%
          background           1,300 Wh   12%
          unexplained          8,897 Wh   80%
          metered             11,097 Wh  100%

        Unnamed patterns
          unnamed 1  about 300 W for 3 h 00 min

        10 steps had no partner.

        """,
    }
  })
}

test "a switch-on that the meter showed to be over takes no later fall" with scenarios {
  // Two loads stop together, and later start together.
  log = home_log("04 18:00", "05 00:00", [
    ("04 19:00", hour, 2000),
    ("04 19:30", 30 * minute, 1000),
    ("04 21:00", hour, 1000),
    ("04 21:00", 2 * hour, 2000),
    ("04 21:30", hour, 700),
  ])
  with_tool(() => {
    expect whatran(log) == CommandResult {
      stdout: """
        From Mon 2027-01-04 18:00 to Tue 2027-01-05 00:00

        Mon 2027-01-04
          21:30-22:30  unnamed 1  1 h 00 min  700 W  700 Wh

        Where the energy went
          unnamed 1    1 run    700 Wh    8%
          background            600 Wh    7%
          unexplained         7,500 Wh   85%
          metered             8,800 Wh  100%

        Unnamed patterns
          unnamed 1  about 700 W for 1 h 00 min

        6 steps had no partner.

        """,
    }
  })
}

test "an oven's bursts are one run, without a kettle among them or a burst after a long pause"
    with scenarios {
  log = home_log("04 17:00", "04 20:00", [
    ("04 18:00", 720, 2400),
    ("04 18:16", 120, 2400),
    ("04 18:20", 180, 2000),
    ("04 18:22", 120, 2400),
    ("04 18:34", 120, 2400),
    ("04 18:47", 120, 2400),
  ])
  with_tool(() => {
    expect whatran(log, labels: "oven,2027-01-04 18:00") == CommandResult {
      stdout: """
        From Mon 2027-01-04 17:00 to Mon 2027-01-04 20:00

        Mon 2027-01-04
          18:00-18:36  oven       36 min  2,400 W  720 Wh  4 bursts, labeled
          18:20-18:23  unnamed 2   3 min  2,000 W  100 Wh
          18:47-18:49  unnamed 3   2 min  2,400 W   80 Wh

        Where the energy went
          oven         1 run    720 Wh   60%
          unnamed 2    1 run    100 Wh    8%
          unnamed 3    1 run     80 Wh    7%
          background            300 Wh   25%
          unexplained             0 Wh    0%
          metered             1,200 Wh  100%

        Unnamed patterns
          unnamed 2  about 2,000 W for 3 min
          unnamed 3  about 2,400 W for 2 min

        """,
    }
  })
}

test "in a log of a few hours a day, a fridge's spells stay separate runs" with scenarios {
  log = log_text(each_day(3, sampled(0, 4 * hour + 30 * minute, 5 * minute, with_fridge)))
  spells = [
    "00:10-00:25", "00:55-01:10", "01:40-01:55", "02:25-02:40", "03:10-03:25", "03:55-04:10",
  ]
  listed = spells.map(times => "  {times}  unnamed 1  15 min  100 W  25 Wh\n").join("")
  with_tool(() => {
    expect whatran(log, "--all") == CommandResult {
      stdout: """
        From Mon 2027-01-04 00:00 to Wed 2027-01-06 04:30

        Mon 2027-01-04
        {listed}
        Tue 2027-01-05
        {listed}
        Wed 2027-01-06
        {listed}
        Where the energy went
          unnamed 1    18 runs    450 Wh   29%
          background            1,080 Wh   71%
          unexplained               0 Wh    0%
          metered               1,530 Wh  100%

        Unnamed patterns
          unnamed 1  about 100 W for 15 min

        The log has no readings for 39 h 00 min of this time.

        """,
    }
  })
}

test "in a log of whole evenings, a dishwasher is one run each evening" with scenarios {
  one_evening = sampled(17 * hour, 23 * hour, 5 * minute, second => {
    if (second - 19 * hour).floor_div(minute) is 0..=14 | 55..=69 { 2100 } else { 100 }
  })

  log = log_text(each_day(3, one_evening))
  with_tool(() => {
    expect whatran(log, labels: "dishwasher,2027-01-04 19:00") == CommandResult {
      stdout: """
        From Mon 2027-01-04 17:00 to Wed 2027-01-06 23:00

        Mon 2027-01-04
          19:00-20:10  dishwasher  1 h 10 min  2,000 W  1,000 Wh  2 bursts, labeled

        Tue 2027-01-05
          19:00-20:10  dishwasher  1 h 10 min  2,000 W  1,000 Wh  2 bursts

        Wed 2027-01-06
          19:00-20:10  dishwasher  1 h 10 min  2,000 W  1,000 Wh  2 bursts

        Where the energy went
          dishwasher   3 runs  3,000 Wh   63%
          background           1,800 Wh   38%
          unexplained              0 Wh    0%
          metered              4,800 Wh  100%

        The log has no readings for 36 h 00 min of this time.

        """,
    }
  })
}

test "a dishwasher whose middle spell is the longest is one run, and is learned whole"
    with scenarios {
  log = home_log("04 18:00", "05 23:00", [
    ("04 21:00", 360, 2000),
    ("04 21:21", 1500, 2000),
    ("04 22:16", 480, 2000),
    ("05 21:00", 360, 2000),
    ("05 21:21", 1500, 2000),
    ("05 22:16", 480, 2000),
  ])
  with_tool(() => {
    expect whatran(log, to_learn, labels: "dishwasher,2027-01-04 21:00") == CommandResult {
      stdout: """
        From Mon 2027-01-04 18:00 to Tue 2027-01-05 23:00

        Mon 2027-01-04
          21:00-22:24  dishwasher  1 h 24 min  2,000 W  1,300 Wh  3 bursts, labeled

        Tue 2027-01-05
          21:00-22:24  dishwasher  1 h 24 min  2,000 W  1,300 Wh  3 bursts

        Where the energy went
          dishwasher   2 runs  2,600 Wh   47%
          background           2,900 Wh   53%
          unexplained              0 Wh    0%
          metered              5,500 Wh  100%

        Learned 1 new example.

        """,
    }

    expect read_file("home.csv") == "{known_header}dishwasher,2000,360 900 1500 1800 480\n"
  })
}

test "seven spells that recur are one run, and eight are endless" with scenarios {
  sevens = ["04 09:00", "05 09:00"].flat_map(start => repeated((start, 900, 2000), 7, 45 * minute))
  eights = ["04 15:00", "05 15:00"].flat_map(start => repeated((start, 900, 600), 8, 45 * minute))
  log = home_log("04 08:00", "05 22:00", sevens + eights)
  with_tool(() => {
    expect whatran(log, "--all") == CommandResult {
      stdout: """
        From Mon 2027-01-04 08:00 to Tue 2027-01-05 22:00

        Mon 2027-01-04
          09:00-13:45  unnamed 1  4 h 45 min  2,000 W  3,500 Wh  7 bursts
          15:00-15:15  unnamed 2      15 min    600 W    150 Wh
          15:45-16:00  unnamed 2      15 min    600 W    150 Wh
          16:30-16:45  unnamed 2      15 min    600 W    150 Wh
          17:15-17:30  unnamed 2      15 min    600 W    150 Wh
          18:00-18:15  unnamed 2      15 min    600 W    150 Wh
          18:45-19:00  unnamed 2      15 min    600 W    150 Wh
          19:30-19:45  unnamed 2      15 min    600 W    150 Wh
          20:15-20:30  unnamed 2      15 min    600 W    150 Wh

        Tue 2027-01-05
          09:00-13:45  unnamed 1  4 h 45 min  2,000 W  3,500 Wh  7 bursts
          15:00-15:15  unnamed 2      15 min    600 W    150 Wh
          15:45-16:00  unnamed 2      15 min    600 W    150 Wh
          16:30-16:45  unnamed 2      15 min    600 W    150 Wh
          17:15-17:30  unnamed 2      15 min    600 W    150 Wh
          18:00-18:15  unnamed 2      15 min    600 W    150 Wh
          18:45-19:00  unnamed 2      15 min    600 W    150 Wh
          19:30-19:45  unnamed 2      15 min    600 W    150 Wh
          20:15-20:30  unnamed 2      15 min    600 W    150 Wh

        Where the energy went
          unnamed 1     2 runs   7,000 Wh   53%
          unnamed 2    16 runs   2,400 Wh   18%
          background             3,800 Wh   29%
          unexplained                0 Wh    0%
          metered               13,200 Wh  100%

        Unnamed patterns
          unnamed 1  about 2,000 W in 7 bursts over 4 h 45 min
          unnamed 2  about 600 W for 15 min

        """,
    }
  })
}
