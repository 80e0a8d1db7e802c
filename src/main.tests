// Runs the real main on a simulated machine. This file has the helpers for that, and the tests of
// the command line itself. The rest are in end_to_end/, which has a file for each subject.
import server/scenarios { CommandResult, run_command, write_file }
import ./end_to_end/samples { evening, home_examples, morning }

pub fn with_tool(scene: fn()) { scenarios.run(main, autostart: false, scene) }

pub const known_header = "appliance,watts,seconds\n"

// These options learn into home.csv, whatever it has, and even if it's missing.
pub const to_learn = "--known home.csv --learn"

// Runs the command with this log on its standard input. Any rows of `labels` or `known` are written
// under their header, to labels.csv or home.csv, and that file is passed with its option.
pub fn whatran(
  log: Str,
  options: Str = "",
  labels: Str? = none,
  known: Str? = none,
) -> CommandResult {
  var command = "- {options}"
  if labels is some(lines) {
    write_file("labels.csv", "appliance,start\n{lines}\n")
    command.add(" --labels labels.csv")
  }

  if known is some(lines) {
    write_file("home.csv", "{known_header}{lines}\n")
    command.add(" --known home.csv")
  }

  run_command(command, input: log)
}

pub fn refused(message: Str) -> CommandResult {
  CommandResult { exit_code: 1, stderr: "whatran: {message}\n" }
}

// The lines that a run printed, with one space between their words.
pub fn rows(outcome: CommandResult) -> List<Text> {
  outcome.stdout.lines().map(line => line.words().list().join(" "))
}

// The first cell of each line that offers a run.
pub fn offered_times(outcome: CommandResult) -> List<Text> {
  outcome.stderr.lines().filter_map(line => "{(try line.strip_prefix("  ")).cut_text("  ").0}")
}

test "a missing file or a wrong option exits with 2" with scenarios {
  with_tool(() => {
    expect run_command("x")
      == CommandResult { exit_code: 2, stderr: "whatran: \"x\": no such file or folder\n" }
    write_file("log.csv", evening)
    wrong = each("--max-gap 0s", "--min-step 0", "--from noon", "--last-night --to 2027-01-09")
    expect run_command("log.csv {wrong}").exit_code == 2
    expect run_command("--help").stdout.contains("usage")
  })
}

test "--learn needs both files" with scenarios {
  with_tool(() => {
    write_file("home.csv", "{known_header}{home_examples}\n")
    outcome = whatran(morning(), "--learn {each("--known home.csv", "--labels x", "")}")
    expect outcome.exit_code == 2 and outcome.stdout == ""
    expect outcome.stderr.contains("--learn needs both --labels and --known")
  })
}
