// These tests run the real main on a simulated machine.
import server/scenarios { CommandResult, run_command, write_file }

fn with_tool(scene: fn()) { scenarios.run(main, autostart: false, scene) }

fn refused(message: Str) -> CommandResult {
  CommandResult { exit_code: 1, stderr: "whatran: {message}\n" }
}

test "columns are found by name, in a file or on standard input" with scenarios {
  log = "Volts, Watts ,Time\r\n230, 600,2027-01-08 21:00\r\n\r\n231,0,\"2027-01-08 21:10\""
  with_tool(() => {
    write_file("log.csv", log)
    expect run_command("log.csv") == CommandResult { stdout: "metered  100 Wh\n" }
    expect run_command("-", input: log) == run_command("log.csv")
  })
}

test "a bad log is refused, with its line" with scenarios {
  with_tool(() => {
    expect run_command("-", input: "when,watts\n")
      == refused("-: line 1: the header should name the columns time and watts, once each")
    expect run_command("-", input: "time,watts\n\n2027-01-08 21:00,-5\n")
      == refused("-: line 3: the watts should be a number from 0 to 10,000,000")
    expect run_command("-", input: "time,watts\n2027-01-08 21:00,1,500\n")
      == refused("-: line 2: a row has a different number of cells than the header")
    expect run_command("-", input: "time,watts\n\"2027\n")
      == refused("-: line 2: a quote isn't closed")
    expect run_command("-", input: each("", "time,watts\n2027-01-08 21:00,5\n"))
      == refused("the log needs two readings within --max-gap of each other")
  })
}

test "a missing file or a wrong option exits with 2" with scenarios {
  with_tool(() => {
    expect run_command("x")
      == CommandResult { exit_code: 2, stderr: "whatran: \"x\": no such file or folder\n" }
    expect run_command("x --max-gap 0s").exit_code == 2
    expect run_command("--help").stdout.contains("usage")
  })
}
