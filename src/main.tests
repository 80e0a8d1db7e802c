// These tests run the real main on a simulated machine.
import server/scenarios { CommandResult, run_command, write_file }

fn with_tool(scene: fn()) { scenarios.run(main, autostart: false, scene) }

fn refused(message: Str) -> CommandResult {
  CommandResult { exit_code: 1, stderr: "whatran: {message}\n" }
}

// The lines that a run printed, with one space between their words.
fn rows(outcome: CommandResult) -> List<Text> {
  outcome.stdout.lines().map(line => line.words().list().join(" "))
}

// The fridge stops while the kettle is on, and something is left on at the end.
const evening = """
  time,watts
  2027-01-08 23:30,100
  2027-01-08 23:40,190
  2027-01-08 23:55,2190
  2027-01-08 23:56,2100
  2027-01-08 23:58,100
  2027-01-09 00:10,1300
  2027-01-09 00:10:30,100
  2027-01-09 00:20,400
  2027-01-09 00:30,400
  2027-01-09 01:50,400
  2027-01-09 02:00,400
  """

test "the diary lists the runs by day, and then where the energy went" with scenarios {
  with_tool(() => {
    expect run_command("-", input: evening) == CommandResult {
      stdout: """
        From Fri 2027-01-08 23:30 to Sat 2027-01-09 02:00

        Fri 2027-01-08
          23:40-23:56  16 min     90 W   24 Wh
          23:55-23:58   3 min  2,000 W  100 Wh

        Sat 2027-01-09
          00:10-00:10  30 s  1,200 W  10 Wh

        Where the energy went
          appliances   3 runs  134 Wh   38%
          background           117 Wh   33%
          unexplained          100 Wh   28%
          metered              351 Wh  100%

        1 step had no partner.
        The log has no readings for 1 h 20 min of this time.

        """,
    }
  })
}

test "--min-step leaves out small loads, and --max-gap bridges a gap" with scenarios {
  with_tool(() => {
    expect rows(run_command("- --min-step 100", input: evening)).has("unexplained 124 Wh 35%")
    expect rows(run_command("- --max-gap 2h", input: evening)).has("metered 884 Wh 100%")
  })
}

test "columns are found by name, in a file or on standard input" with scenarios {
  log = "Volts, Watts ,Time\r\n230, 600,2027-01-08 21:00\r\n\r\n231,0,\"2027-01-08 21:10\""
  with_tool(() => {
    write_file("log.csv", log)
    expect rows(run_command("log.csv")).has("metered 100 Wh 100%")
    expect run_command("-", input: log) == run_command("log.csv")
  })
}

test "a bad log is refused, with its line" with scenarios {
  with_tool(() => {
    expect run_command("-", input: "when,watts\n")
      == refused("-: line 1: the header should name the columns time and watts, once each")
    expect run_command("-", input: "time,watts\n\n2027-01-08 21:00,-5\n")
      == refused("-: line 3: the watts should be a number from 0 to 10,000,000")
    expect run_command("-", input: "time,watts\n2027-01-08 21:00,1,500\n")
      == refused("-: line 2: a row has a different number of cells than the header")
    expect run_command("-", input: "time,watts\n\"2027\n")
      == refused("-: line 2: a quote isn't closed")
    expect run_command("-", input: each("", "time,watts\n2027-01-08 21:00,5\n"))
      == refused("the log needs two readings within --max-gap of each other")
  })
}

test "a missing file or a wrong option exits with 2" with scenarios {
  with_tool(() => {
    expect run_command("x")
      == CommandResult { exit_code: 2, stderr: "whatran: \"x\": no such file or folder\n" }
    expect run_command("x --max-gap 0s").exit_code == 2
    expect run_command("--help").stdout.contains("usage")
  })
}
