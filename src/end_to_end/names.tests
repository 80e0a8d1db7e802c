// Which names an appliance may have, and why a pattern may get none.
import server/scenarios { CommandResult }
import ../logs { Reading, by_minute, log_text, utc_time }
import ../main { refused, rows, whatran, with_tool }
import ../units { hour }
import ./samples { kettles, morning, small_hours }

// The first cell of each line of the totals.
fn names_in_totals(outcome: CommandResult) -> List<Text> {
  (_, rest) = outcome.stdout.cut_text("Where the energy went\n")
  table_text = (rest else panic("no totals")).cut_text("\n\n").0
  table_text.lines().map(line => "{line[2..].cut_text("  ").0}")
}

test "the diary says why a pattern that fits has no name" with scenarios {
  with_tool(() => {
    overlap = rows(whatran(kettles, labels: "kettle,2027-01-08 07:10"))
    expect overlap.has("07:25-07:28 kettle 3 min 2,000 W 100 Wh")
    expect overlap.has("07:27-07:30 unnamed 1 3 min 2,050 W 103 Wh")
    expect overlap.has(
      "unnamed 1 about 2,017 W for 3 min fits kettle, which was running at the time"
    )

    tie = rows(whatran(kettles, labels: "kettle,2027-01-08 07:10\niron,2027-01-08 07:25"))
    expect tie.has("unnamed 1 3 runs 303 Wh 100%")
    expect tie.has("unnamed 1 about 2,017 W for 3 min fits kettle and iron equally well")
  })
}

test "the diary doesn't call it a tie when a run is clearly more like another appliance"
    with scenarios {
  // The last run is grouped with the kettle's, but it's 7% from that example and 2% from the
  // iron's.
  var readings: List<Reading> = [(0, 0)]
  for at, watts in [1940, 2240, 2000, 2240, 2000, 2120, 2080] {
    readings.extend(by_minute([(10, watts), (13, 0)], at * hour))
  }

  log = log_text(readings + [(7 * hour, 0)], utc_time)
  with_tool(() => {
    expect rows(
      whatran(log, "--max-gap 1h", labels: "kettle,1970-01-01 00:10\niron,1970-01-01 05:10")
    ).last() == "unnamed 1 about 2,005 W for 3 min fits kettle, but has a run that's more like iron"
  })
}

test "a label can't take the name of an unnamed pattern" with scenarios {
  with_tool(() => {
    expect whatran(small_hours, labels: "unnamed 1,2027-01-08 07:10")
      == refused("labels.csv: line 2: the diary uses the name unnamed 1 itself, so choose another")
  })
}

test "no appliance can be called still on, in either file" with scenarios {
  name = each("Still on", "still on", "STILL ON")
  message = "the diary uses the name {name} itself, so choose another"
  with_tool(() => {
    expect whatran(morning(), known: "kettle,2800,180\n{name},7000,28800")
      == refused("home.csv: line 3: {message}")
    expect whatran(small_hours, labels: "{name},2027-01-08 07:10")
      == refused("labels.csv: line 2: {message}")
  })
}

test "a name that only contains one of the diary's own is accepted" with scenarios {
  name = each("background heater", "unnamed", "unnamed pump")
  with_tool(() => {
    expect rows(whatran(small_hours, labels: "{name},2027-01-08 07:10"))
      .has("{name} 1 run 100 Wh 81%")
  })
}

test "a mark that isn't printed doesn't make a second appliance" with scenarios {
  with_tool(() => {
    expect rows(
      whatran(small_hours, labels: "pump,2027-01-08 00:02\npump\u{200E},2027-01-08 07:10")
    ).has("pump 2 runs 123 Wh 100%")
  })
}

test "no label makes two lines of the totals look alike, or leaves one blank" with scenarios {
  (has_fridge, mark) = (each(false, true), each("", "\u{200F}", "\u{A0}\u{61C}"))
  others = if has_fridge { "fridge,2027-01-08 00:02\n" } else { "" }
  with_tool(() => {
    // The names come from the diary itself, so any line that's added to it is tried too.
    for taken in names_in_totals(whatran(small_hours, labels: others)) + [""] {
      for name in [taken, taken.upper_ascii()] {
        outcome = whatran(small_hours, labels: "{others}{name}{mark},2027-01-08 07:10")
        if outcome.exit_code == 1 and taken != "fridge" { continue }
        names = names_in_totals(outcome)
        expect Set.of(names.map(shown => shown.lower_ascii())).size == names.size
          and not names.has("")
      }
    }
  })
}

test "a name is spelled as it's labeled, or else the same in any order of the rows" with scenarios {
  examples = each("pot,900,120\nPot,2000,180", "Pot,2000,180\npot,900,120")
  with_tool(() => {
    expect rows(whatran(morning(), known: examples)).has("Pot 2 runs 130 Wh 30%")
    expect rows(whatran(morning(), labels: "pOT,2027-01-04 08:00", known: examples))
      .has("pOT 2 runs 130 Wh 30%")
  })
}
