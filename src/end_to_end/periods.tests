// Choosing the period that the diary covers.
import server/scenarios
import ../main { refused, rows, whatran, with_tool }
import ./samples { evening }

test "--from and --to count just the energy between them" with scenarios {
  with_tool(() => {
    expect rows(whatran(evening, "--from 2027-01-08T23:57 --to 2027-01-09")) == [
      "From Fri 2027-01-08 23:57 to Sat 2027-01-09 00:00",
      "",
      "Fri 2027-01-08",
      "23:55-23:58 unnamed 2 3 min 2,000 W 33 Wh counted in part",
      "",
      "Where the energy went",
      "unnamed 2 1 run 33 Wh 87%",
      "background 5 Wh 13%",
      "unexplained 0 Wh 0%",
      "metered 38 Wh 100%",
      "",
      "Unnamed patterns",
      "unnamed 2 about 2,000 W for 3 min",
    ]
    expect whatran(evening, each("--from 2027-02-01", "--from 2027-01-09 --to 2027-01-08"))
      == refused("none of the log is in the time that was asked for")
  })
}

test "a time that's wholly in a gap is refused, like one outside the log" with scenarios {
  with_tool(() => {
    expect whatran(evening, "--from 2027-01-09T00:30 --to 2027-01-09T01:50")
      == refused("none of the log is in the time that was asked for")
    expect rows(whatran(evening, "--from 2027-01-09T00:30 --to 2027-01-09T01:53"))
      .has("metered 20 Wh 100%")
  })
}

test "--last-night ends on the log's last day, by the log's clock" with scenarios {
  (last, heading) = each(
    ("2027-01-09 21:00", "From Fri 2027-01-08 18:00 to Sat 2027-01-09 08:00"),
    ("2027-01-10 00:00", "From Fri 2027-01-08 18:00 to Sat 2027-01-09 08:00"),
    ("2027-01-09 06:00", "From Fri 2027-01-08 18:00 to Sat 2027-01-09 06:00"),
  )
  log = "time,watts\n2027-01-07 12:00-08:00,100\n{last}-08:00,100\n"
  with_tool(() => {
    expect rows(whatran(log, "--last-night --max-gap 100h"))[..3]
      == [heading, "", "No runs were found."]
  })
}

test "the diary starts no earlier than the log" with scenarios {
  with_tool(() => {
    expect whatran(evening, "--from 2027-01-01") == whatran(evening)
  })
}
