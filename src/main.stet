// The command line. The other modules, apart from input, only compute.
import cli
import io
import system
import ./diary
import ./input { BadInput }
import ./report
import ./units { max_watts }

// Works out which appliances ran, and what they used, from a home's power log.
data Options {
  log: cli.FileOrDash,      // a CSV file with the columns time and watts, or - for standard input
  min_step: StepSize = 30,  // the smallest change, in watts, that counts as a step
  max_gap: Interval = 15m,  // readings further apart than this have a gap between them
}

Options is cli.Cli { log as "LOG" }

type StepSize = Int where 1 <= it <= max_watts
type Interval = Duration where it >= 1s, "should be at least 1s"

// Why there's no diary, in words for the user.
data Refusal { message: Text }

fn refusal_at(file_name: Str, problem: BadInput) -> Refusal {
  Refusal { message: "{file_name}: line {problem.line}: {problem.message}" }
}

fn run(options: Options) -> Text {
  log = input.read_log(
    io.reader_or_stdin(options.log.path()),
    options.max_gap,
  ) catch BadInput(problem) {
    fail refusal_at(options.log.text(), problem)
  }

  period = log.period()
    else fail Refusal { message: "the log needs two readings within --max-gap of each other" }
  report.text(diary.compile(log, period, options.min_step), log.clock)
}

fn report_error(exit_code: u8, message: Str) -> u8 {
  io.report(exit_code, "whatran: {system.unquoted_line(message)}")
}

fn main() -> u8 {
  options = cli.read<Options>("whatran") catch e { return cli.report(e) }
  output = run(options) catch e {
    return match e {
      Refusal(refusal) => report_error(1, refusal.message)
      io.Error(reason) => report_error(2, "{reason}")
    }
  }

  io.with_stdout(print => print(output)) catch e {
    return report_error(3, "the output is incomplete: {e}")
  }

  0
}
