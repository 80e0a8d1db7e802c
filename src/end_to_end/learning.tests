// Adding examples to the file with --learn.
import server/scenarios {
  CommandResult, check_all_or_nothing, check_concurrent, read_file, run_command, set_disk_fault,
  write_file,
}
import ../logs { Switchboard, home_log, log_text, utc_time }
import ../main { known_header, offered_times, refused, rows, to_learn, whatran, with_tool }
import ../units { minute }
import ./samples { Beats, Name, home_examples, lamp_run, morning, night }

fn week() -> Text {
  home_log("04 18:00", "05 22:00", [
    ("04 19:00", 180, 2800),
    ("04 21:00", 900, 2000),
    ("04 21:55", 720, 2000),
    ("05 20:00", 900, 2000),
    ("05 20:55", 720, 2000),
  ])
}

// Writes a log and a file of labels for each of its two runs, and maybe a file of examples.
fn write_lessons(has_examples: Bool) {
  write_file("log.csv", morning())
  write_file("toaster.csv", "appliance,start\ntoaster,2027-01-04 07:00\n")
  write_file("urn.csv", "appliance,start\nurn,2027-01-04 08:00\n")
  if has_examples { write_file("home.csv", "{known_header}{home_examples}") }
}

fn lesson(appliance: Str) -> Text { "log.csv --labels {appliance}.csv --known home.csv --learn" }

test "learning creates the file, and adds the labeled runs in order of their starts"
    with scenarios {
  with_tool(() => {
    expect whatran(week(), to_learn, labels: "dishwasher,2027-01-04 21:00\nkettle,2027-01-04 19:00")
      == CommandResult {
        stdout: """
          From Mon 2027-01-04 18:00 to Tue 2027-01-05 22:00

          Mon 2027-01-04
            19:00-19:03  kettle           3 min  2,800 W  140 Wh  labeled
            21:00-22:07  dishwasher  1 h 07 min  2,000 W  900 Wh  2 bursts, labeled

          Tue 2027-01-05
            20:00-21:07  dishwasher  1 h 07 min  2,000 W  900 Wh  2 bursts

          Where the energy went
            dishwasher   2 runs  1,800 Wh   38%
            kettle        1 run    140 Wh    3%
            background           2,800 Wh   59%
            unexplained              0 Wh    0%
            metered              4,740 Wh  100%

          Learned 2 new examples.

          """,
      }

    expect read_file("home.csv") == "{known_header}{home_examples}\n"
  })
}

test "learning adds only what the file doesn't have" with scenarios {
  labels = "kettle,2027-01-11 20:00\ntoaster,2027-01-12 07:00"
  with_tool(() => {
    expect whatran(night(), "--learn", labels: labels, known: home_examples) == CommandResult {
      stdout: """
        From Mon 2027-01-11 18:00 to Tue 2027-01-12 08:00

        Mon 2027-01-11
          20:00-20:03    kettle           3 min  2,800 W  140 Wh  labeled
          23:30-00:39+1  dishwasher  1 h 09 min  2,000 W  900 Wh  2 bursts

        Tue 2027-01-12
          07:00-07:02  toaster  2 min    900 W   30 Wh  labeled
          07:10-07:14  kettle   5 min  2,800 W  210 Wh

        Where the energy went
          dishwasher    1 run    900 Wh   34%
          kettle       2 runs    350 Wh   13%
          toaster       1 run     30 Wh    1%
          background           1,400 Wh   52%
          unexplained              0 Wh    0%
          metered              2,680 Wh  100%

        Learned 1 new example.

        """,
    }

    expect rows(whatran(night(), to_learn, labels: labels.upper_ascii())).last()
      == "Learned 0 new examples."
    expect read_file("home.csv") == "{known_header}{home_examples}\ntoaster,900,120\n"
  })
}

test "runs that are tied or outside the period are learned, and equal ones only once"
    with scenarios {
  labels: List<Text> = [
    "Washer,2027-01-05 20:00",
    "Urn,2027-01-04 19:00",
    "washer,2027-01-04 21:00",
    "kettle,2027-01-04 19:00",
  ]
  with_tool(() => {
    learned = whatran(
      week(),
      "{to_learn} --from 2027-01-05",
      labels: each(labels, labels.reversed()).join("\n"),
    )
    expect read_file("home.csv")
      == "{known_header}kettle,2800,180\nUrn,2800,180\nwasher,2000,900 2400 720\n"
    plain = whatran(week(), "--labels labels.csv --from 2027-01-05")
    expect learned.stdout == "{plain.stdout}\nLearned 3 new examples.\n"
  })
}

test "what's learned from any log is accepted, and the order of the rows changes no diary" (
  switches: Beats,
  picks: List<(u8, Name)>,
) with scenarios {
  var board = Switchboard { readings: lamp_run, now: 15 * minute, resting: 60 }
  for (load, beat) in switches { board.toggle(load.watts, 14 + 4 * beat.seconds) }

  log = log_text(board.ending_at(60), utc_time)
  with_tool(() => {
    starts = List
        .filled_by(8, at => offered_times(whatran(log, labels: "pump,{utc_time(600 * at + 181)}")))
        .flat_map(times => times)
      + [utc_time(60)]
    labels = picks.map(((pick, name)) => "{name},{starts[Int(pick) % starts.size]}").join("\n")
    expect whatran(log, to_learn, labels: labels).exit_code == 0

    examples = (read_file("home.csv") else panic("it was created")).lines()[1..].map(row => "{row}")
    forward = whatran(log, known: examples.join("\n"))
    expect forward.exit_code == 0
    expect whatran(log, known: examples.reversed().join("\n")) == forward
  })
}

test "a refusal prints no diary, and leaves the file as it was" with scenarios {
  good = "toaster,2027-01-04 07:00"
  (before, labels, options): (Text?, Text, Text) = each(
    (none, "{good}\noven,2027-01-04 08:30", ""),
    (known_header, "{good}\noven,2027-01-04 08:30", ""),
    (known_header, "{good}\nmetered,2027-01-04 08:00", ""),
    (none, good, "--from 2027-02-01"),
    ("{known_header}kettle,0,180\n", good, ""),
    ("appliance,start\n", good, ""),
  )
  with_tool(() => {
    if before is some(contents) { write_file("home.csv", contents) }
    outcome = whatran(morning(), "{to_learn} {options}", labels: labels)
    expect outcome.exit_code == 1 and outcome.stdout == ""
    expect read_file("home.csv") == before
  })
}

test "a run whose pause is too long for a row is refused" with scenarios {
  log = home_log("04 06:00", "05 09:00", [("04 07:00", 600, 900), ("05 07:10:01", 600, 900)])
  with_tool(() => {
    expect whatran(log, "--learn", labels: "pump,2027-01-04 07:00", known: "pump,900,600 86400 600")
      == refused(
        "home.csv: can't remember the run of pump at 2027-01-04 07:00:00, which pauses for over a day"
      )
    expect read_file("home.csv") == "{known_header}pump,900,600 86400 600\n"
  })
}

test "a file that can't be written exits with 2, with no diary, and stays as it was"
    with scenarios {
  with_tool(() => {
    write_lessons(each(false, true))
    before = read_file("home.csv")
    set_disk_fault(each(:full, :error))
    outcome = run_command(lesson("toaster"))
    expect outcome.exit_code == 2 and outcome.stdout == "" and outcome.stderr.contains("home.csv")
    expect read_file("home.csv") == before
  })
}

test "a disk that fails just after the file is replaced exits with 2, and loses nothing"
    with scenarios {
  with_tool(() => {
    write_lessons(true)
    set_disk_fault(:error_after(1))
    outcome = run_command(lesson("toaster"))
    expect outcome.exit_code == 2 and outcome.stdout == ""
    expect read_file("home.csv") == "{known_header}{home_examples}\ntoaster,900,120\n"
  })
}

test "a crash or a failing disk leaves the old file or the new one" with scenarios {
  with_tool(() => {
    write_lessons(each(false, true))
    check_all_or_nothing(lesson("toaster"))
  })
}

test "two commands that learn at once take turns" with scenarios {
  with_tool(() => {
    write_lessons(each(false, true))
    check_concurrent(lesson("toaster"), lesson(each("toaster", "urn")))
  })
}
