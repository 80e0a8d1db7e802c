// What's still on when the log ends.
import server/scenarios { CommandResult, read_file }
import ../logs { Reading, Use, by_minute, home, home_log, january, log_text, sampled }
import ../main { refused, rows, to_learn, whatran, with_tool }
import ../units { day, hour, minute }

// From 23:00, a car charges until after the log's end.
fn charging(others: [Use] = []) -> Text {
  home_log("04 18:00", "05 07:00", [("04 23:00", day, 7000)] + others)
}

fn charging_with_kettles() -> Text {
  charging([
    ("04 20:00", 180, 2800),
    ("04 23:30", 180, 2800),
    ("05 06:00", day, 1500),
    ("05 06:30", 180, 2800),
  ])
}

// A charge of 7,000 W from 23:00, which loses 350 W at each reading from 00:15 until it's nothing.
fn fading_charge(resting: Int, to: Str) -> List<Reading> {
  sampled(january("04 18:00"), january(to), 15 * minute, second => {
    faded = max(second - january("05 00:00"), 0) / (15 * minute) * 350
    resting + if second < january("04 23:00") { 0 } else { max(7000 - faded, 0) }
  })
}

test "a car that's charging when the log ends is still on" with scenarios {
  with_tool(() => {
    expect whatran(charging(), "--last-night") == CommandResult {
      stdout: """
        From Mon 2027-01-04 18:00 to Tue 2027-01-05 07:00

        Mon 2027-01-04
          23:00-07:00+1  still on  8 h 00 min  7,000 W  56,000 Wh

        Where the energy went
          still on       56,000 Wh   98%
          background      1,300 Wh    2%
          unexplained         0 Wh    0%
          metered        57,300 Wh  100%

        """,
    }
  })
}

test "what's still on is listed among the runs, has one total, and takes no name" with scenarios {
  with_tool(() => {
    expect whatran(charging_with_kettles(), known: "kettle,2800,180\ncar,7000,28800")
      == CommandResult {
        stdout: """
          From Mon 2027-01-04 18:00 to Tue 2027-01-05 07:00

          Mon 2027-01-04
            20:00-20:03    kettle         3 min  2,800 W     140 Wh
            23:00-07:00+1  still on  8 h 00 min  7,000 W  56,000 Wh
            23:30-23:33    kettle         3 min  2,800 W     140 Wh

          Tue 2027-01-05
            06:00-07:00  still on  1 h 00 min  1,500 W  1,500 Wh
            06:30-06:33  kettle         3 min  2,800 W    140 Wh

          Where the energy went
            kettle       3 runs     420 Wh    1%
            still on             57,500 Wh   97%
            background            1,300 Wh    2%
            unexplained               0 Wh    0%
            metered              59,220 Wh  100%

          """,
      }
  })
}

test "what's still on may be counted in part, or left out" with scenarios {
  log = charging([("04 20:00", 180, 2800), ("04 23:30", 180, 2800), ("05 06:00", day, 1500)])
  with_tool(() => {
    expect whatran(log, "--to 2027-01-05T01:00", known: "kettle,2800,180") == CommandResult {
      stdout: """
        From Mon 2027-01-04 18:00 to Tue 2027-01-05 01:00

        Mon 2027-01-04
          20:00-20:03    kettle         3 min  2,800 W     140 Wh
          23:00-07:00+1  still on  8 h 00 min  7,000 W  14,000 Wh  counted in part
          23:30-23:33    kettle         3 min  2,800 W     140 Wh

        Where the energy went
          kettle       2 runs     280 Wh    2%
          still on             14,000 Wh   93%
          background              700 Wh    5%
          unexplained               0 Wh    0%
          metered              14,980 Wh  100%

        """,
    }
  })
}

test "what's still on is judged from the whole log, and listed if it's in the period"
    with scenarios {
  log = charging([("04 18:00", 3 * hour, 50)])
  with_tool(() => {
    expect rows(whatran(log, "--from 2027-01-05T06:00"))[2..] == [
      "Mon 2027-01-04",
      "23:00-07:00+1 still on 8 h 00 min 7,000 W 7,000 Wh counted in part",
      "",
      "Where the energy went",
      "still on 7,000 Wh 99%",
      "background 100 Wh 1%",
      "unexplained 0 Wh 0%",
      "metered 7,100 Wh 100%",
    ]
    expect rows(whatran(log, "--to 2027-01-04T23:00"))[2..] == [
      "No runs were found.",
      "",
      "Where the energy went",
      "background 500 Wh 77%",
      "unexplained 150 Wh 23%",
      "metered 650 Wh 100%",
      "",
      "1 step had no partner.",
    ]
  })
}

test "what's still on is never folded, however many there are" with scenarios {
  // Each hour another 500 W comes on, and a fridge runs.
  var readings: List<Reading> = [(january("08 09:00"), 0)]
  for at in 0..10 {
    (start, level) = (january("08 10:00") + at * hour, 500 * (at + 1))
    readings.extend(by_minute([(10, level), (20, level + 90), (40, level)], start))
  }

  log = log_text(readings + [(january("08 20:10"), 5000)])
  with_tool(() => {
    printed = rows(whatran(log, "--max-gap 2h"))
    expect printed[3..13].all(row => row.contains("-20:10 still on "))
    expect printed[13] == "on and off unnamed 1 10 runs 300 Wh"
    expect printed.has("still on 27,500 Wh 99%")
  })
}

test "what's still on can't be labeled, offered or learned" with scenarios {
  label = "car,2027-01-04 {each("23:00", "23:05")}"
  refusal = refused("labels.csv: line 2: no run starts within 10 minutes of this label for car")
  with_tool(() => {
    expect whatran(charging(), labels: label) == refusal
    expect whatran(charging(), to_learn, labels: label) == refusal and read_file("home.csv") is none
  })
}

test "a load isn't still on if it's under 300 W, or half of it has gone off" with scenarios {
  // The first four loads make the steps +2,000 W, -600 W, -250 W and -150 W.
  log = home_log("04 17:00", "05 07:00", [
    ("04 17:00", 8 * hour, 150),
    ("04 19:00", hour, 600),
    ("04 19:00", 2 * hour, 250),
    ("04 19:00", day, 1150),
    ("04 23:00", day, 7000),
    ("05 05:00", day, 299),
    ("05 06:00", day, 300),
  ])
  with_tool(() => {
    expect whatran(log) == CommandResult {
      stdout: """
        From Mon 2027-01-04 17:00 to Tue 2027-01-05 07:00

        Mon 2027-01-04
          23:00-07:00+1  still on  8 h 00 min  7,000 W  56,000 Wh

        Tue 2027-01-05
          06:00-07:00  still on  1 h 00 min  300 W  300 Wh

        Where the energy went
          still on       56,300 Wh   76%
          background      3,500 Wh    5%
          unexplained    14,598 Wh   20%
          metered        74,398 Wh  100%

        5 steps had no partner.

        """,
    }
  })
}

test "a load isn't still on across a gap" with scenarios {
  before = home("04 16:00", "04 20:00", [("04 19:00", day, 2000)])
  after = home("04 21:00", "05 01:00", [("04 21:00", day, 2000), ("04 23:00", day, 1000)])
  log = log_text(before + after)
  with_tool(() => {
    expect whatran(log) == CommandResult {
      stdout: """
        From Mon 2027-01-04 16:00 to Tue 2027-01-05 01:00

        Mon 2027-01-04
          23:00-01:00+1  still on  2 h 00 min  1,000 W  2,000 Wh

        Where the energy went
          still on        2,000 Wh   16%
          background        800 Wh    6%
          unexplained    10,000 Wh   78%
          metered        12,800 Wh  100%

        1 step had no partner.
        The log has no readings for 1 h 00 min of this time.

        """,
    }
  })
}

test "nothing is still on if the last reading comes after a gap" with scenarios {
  log = charging() + "2027-01-05 07:15:01,{each(100, 7100)}\n"
  with_tool(() => {
    printed = rows(whatran(log))
    expect printed[2] == "No runs were found." and printed.last() == "1 step had no partner."
    expect not printed.any(row => row.contains("still on"))
  })
}

test "a load is still on for at most 24 hours" with scenarios {
  log = home_log("04 00:00", "05 07:00", [("04 06:30", 2 * day, 1200), ("04 07:00", 2 * day, 400)])
  with_tool(() => {
    expect whatran(log) == CommandResult {
      stdout: """
        From Mon 2027-01-04 00:00 to Tue 2027-01-05 07:00

        Mon 2027-01-04
          07:00-07:00+1  still on  24 h 00 min  400 W  9,600 Wh

        Where the energy went
          still on        9,600 Wh   23%
          background     11,500 Wh   27%
          unexplained    21,000 Wh   50%
          metered        42,100 Wh  100%

        1 step had no partner.

        """,
    }
  })
}

test "a load that slows down is still on, but gets no more than the meter showed" with scenarios {
  log = home_log("04 18:00", "05 07:00", [("04 23:00", day, 5000), ("04 23:00", 4 * hour, 2000)])
  with_tool(() => {
    expect rows(whatran(log))[3] == "23:00-07:00+1 still on 8 h 00 min 7,000 W 48,400 Wh"
  })
}

test "a charge that faded to nothing isn't still on" with scenarios {
  log = log_text(fading_charge(150, "05 07:00"))
  with_tool(() => {
    expect whatran(log, "--min-step 1000") == CommandResult {
      stdout: """
        From Mon 2027-01-04 18:00 to Tue 2027-01-05 07:00

        No runs were found.

        Where the energy went
          background      1,950 Wh    7%
          unexplained    25,375 Wh   93%
          metered        27,325 Wh  100%

        1 step had no partner.

        """,
    }
  })
}

test "a charge that's fading is still on while the last reading is half of its watts"
    with scenarios {
  log = log_text(fading_charge(350, "05 02:45"))
  with_tool(() => {
    expect whatran(log, "--min-step 1000") == CommandResult {
      stdout: """
        From Mon 2027-01-04 18:00 to Tue 2027-01-05 02:45

        Mon 2027-01-04
          23:00-02:45+1  still on  3 h 45 min  7,000 W  22,313 Wh

        Where the energy went
          still on       22,313 Wh   91%
          background          0 Wh    0%
          unexplained     2,187 Wh    9%
          metered        24,500 Wh  100%

        """,
    }
  })
}
