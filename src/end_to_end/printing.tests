// How the diary is laid out, and that what's printed adds up.
import server/scenarios { CommandResult }
import ../diary { whole_diary }
import ../logs {
  Switchboard, by_minute, home_log, january, log_text, power_log, repeated, sagging, utc_time,
}
import ../main { rows, whatran, with_tool }
import ../units { hour, minute }
import ./samples { Load, Name, evening, lamp_run }

// A fridge runs once in each of these hours, which count from the start of 2027-01-08.
fn fridge_log(hours: [Int]) -> Text {
  starts = hours.map(at => january("08 00:00") + at * hour)
  readings = starts.flat_map(start => by_minute([(0, 0), (20, 90), (40, 0)], start))
  log_text(readings + [(starts[starts.size - 1] + hour, 0)])
}

// With these, generated steps sometimes fall in a gap.
table Wait | seconds: Int {
  moment   | 7
  short    | 101
  long     | 780
  gap      | 901
}

// The watt-hours in a printed row.
fn amount_in(row: Str) -> Int? {
  (before, some(_)) = row.cut_text(" Wh") else return none
  (try before.words().last()).replace(",", "").to_int()
}

test "the diary lists the runs by day, and then where the energy went" with scenarios {
  with_tool(() => {
    expect whatran(evening, labels: "kettle,2027-01-08 23:55\nfridge,2027-01-08 23:40")
      == CommandResult {
        stdout: """
          From Fri 2027-01-08 23:30 to Sat 2027-01-09 02:00

          Fri 2027-01-08
            23:40-23:56  fridge  16 min     90 W   24 Wh  labeled
            23:55-23:58  kettle   3 min  2,000 W  100 Wh  labeled

          Sat 2027-01-09
            00:10-00:10  unnamed 3  30 s  1,200 W  10 Wh

          Where the energy went
            kettle       1 run  100 Wh   28%
            fridge       1 run   24 Wh    7%
            unnamed 3    1 run   10 Wh    3%
            background          117 Wh   33%
            unexplained         100 Wh   28%
            metered             351 Wh  100%

          Unnamed patterns
            unnamed 3  about 1,200 W for 30 s

          1 step had no partner.
          The log has no readings for 1 h 20 min of this time.

          """,
      }
  })
}

test "a cycle of two bursts is described as one, and may end after midnight" with scenarios {
  cycles = [january("07 23:15"), january("08 23:15")].flat_map(
    start => by_minute([(0, 2000), (15, 0), (55, 2000), (70, 0)], start)
  )
  log = log_text([(january("07 23:00"), 0)] + cycles + [(january("09 01:00"), 0)])
  with_tool(() => {
    printed = rows(whatran(log, "--max-gap 24h"))
    expect printed[3] == "23:15-00:25+1 unnamed 1 1 h 10 min 2,000 W 1,000 Wh 2 bursts"
    expect printed.has("unnamed 1 about 2,000 W in 2 bursts over 1 h 10 min")
  })
}

test "a log with no energy has no percentages" with scenarios {
  with_tool(() => {
    expect rows(whatran("time,watts\n2027-01-08 21:00,0\n2027-01-08 21:10,0\n"))[5..]
      == ["background 0 Wh", "unexplained 0 Wh", "metered 0 Wh"]
  })
}

test "ten runs a day take one line for each date, unless --all is given" with scenarios {
  log = fridge_log([10, 11, 12, 13, 14, 15, 16, 17, 18, 19])
  overnight = fridge_log([10, 11, 12, 13, 14, 15, 16, 17, 18, 24])
  with_tool(() => {
    expect rows(whatran(log, "--max-gap 1h"))[3..5] == ["on and off unnamed 1 10 runs 300 Wh", ""]
    expect rows(whatran(overnight, "--max-gap 6h"))[3..7] == [
      "on and off unnamed 1 9 runs 270 Wh",
      "",
      "Sat 2027-01-09",
      "on and off unnamed 1 1 run 30 Wh",
    ]
    listed = rows(whatran(log, "--max-gap 1h --all"))
    expect listed.count(row => row.ends_with("unnamed 1 20 min 90 W 30 Wh")) == 10
  })
}

test "a fridge's ten runs take one line, below the kettle's" with scenarios {
  fridge = repeated(("04 00:30", 20 * minute, 90), 10, 2 * hour)
  log = home_log("04 00:00", "05 00:00", fridge + [("04 07:00", 180, 2000)])
  labels = "fridge,2027-01-04 00:30\nkettle,2027-01-04 07:00"
  with_tool(() => {
    expect whatran(log, labels: labels) == CommandResult {
      stdout: """
        From Mon 2027-01-04 00:00 to Tue 2027-01-05 00:00

        Mon 2027-01-04
          07:00-07:03  kettle    3 min  2,000 W  100 Wh  labeled
          on and off   fridge  10 runs           300 Wh

        Where the energy went
          fridge       10 runs    300 Wh   11%
          kettle         1 run    100 Wh    4%
          background            2,400 Wh   86%
          unexplained               0 Wh    0%
          metered               2,800 Wh  100%

        """,
    }
  })
}

test "what's printed adds up to the meter, for any log" (switches: List<(Load, Wait, u8)>)
    with scenarios {
  var board = Switchboard { readings: [(0, 60)], now: 60, resting: 0 }, joules = 3600
  for (load, wait, noise) in switches {
    board.toggle(load.watts, wait.seconds, noise / 4)
    (_, watts) = board.readings[board.readings.size - 1]
    if wait is not :gap { joules += watts * wait.seconds }
  }

  log = log_text(board.ending_at(0), utc_time)
  with_tool(() => {
    printed = rows(whatran(log, each("", "--all")))
    middle = printed.find_where(row => row == "Where the energy went") else panic("no totals")
    runs = printed[..middle].filter_map(row => amount_in(row))
    totals = printed[middle..].filter_map(row => amount_in(row))
    expect totals.last() == (joules + 1800) / 3600
    expect totals[..totals.size - 1].sum() == totals.last()
    expect runs.sum() == totals[..totals.size - 3].sum()
  })
}

test "with any labels and period, each printed total is that of its own rows" (
  switches: List<(Load, Wait)>,
  picks: List<(u8, Name)>,
  from: u8,
  minutes: u8,
) with scenarios {
  var board = Switchboard { readings: lamp_run, now: 600, resting: 60 }
  for (load, wait) in switches { board.toggle(load.watts, wait.seconds) }

  (readings, now) = (board.ending_at(0), board.now)
  entries = whole_diary(power_log(readings), []).entries
  labels = picks.map(((pick, name)) => {
    "{name},{utc_time(entries[Int(pick) % entries.size].run.start())}"
  })

  start = 30 * Int(from) % now
  end = start + 1 + 60 * Int(minutes)
  joules = List
    .filled_by(readings.size - 1, at => {
      readings[at].1 * max(min(readings[at + 1].0, end) - max(readings[at].0, start), 0)
    })
    .sum()

  with_tool(() => {
    options = "--max-gap 1h --from {utc_time(start)} --to {utc_time(end)}"
    printed = rows(
      whatran(
        log_text(readings, utc_time),
        "{options} {each("", "--all")}",
        labels: labels.join("\n"),
      )
    )
    middle = printed.find_where(row => row == "Where the energy went") else panic("no totals")
    totals = printed[middle..].filter(row => amount_in(row) is not none)
    amounts = totals.filter_map(row => amount_in(row))
    expect amounts.last() == (joules + 1800) / 3600
    expect amounts[..amounts.size - 1].sum() == amounts.last()
    for total in totals[..totals.size - 3] {
      name = total.words().list()[..if total.starts_with("unnamed") { 2 } else { 1 }].join(" ")
      own = printed[..middle].filter(row => row.contains(" {name} "))
      expect own.filter_map(row => amount_in(row)).sum() == amount_in(total)
    }
  })
}

test "the order of the labels doesn't decide who gets energy that two runs want" with scenarios {
  log = log_text(sagging(january("08 07:00")))
  (heater, pump) = ("heater,2027-01-08 07:10", "pump,2027-01-08 07:20")
  with_tool(() => {
    labels = each("{heater}\n{pump}", "{pump}\n{heater}")
    expect rows(whatran(log, labels: labels))[3..5] == [
      "07:10-08:30 heater 1 h 20 min 1,850 W 2,442 Wh labeled",
      "07:20-08:20 pump 1 h 00 min 300 W 207 Wh labeled",
    ]
  })
}
