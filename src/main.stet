// The command line. The other modules, apart from input, only compute.
import cli
import io
import system
import ./diary { Diary }
import ./input { BadInput }
import ./labels { Label, Miss, NoRun }
import ./learning { LongPause }
import ./meter { PowerLog }
import ./remembered { Remembered }
import ./report
import ./units { max_watts, minute }
import ./wall_clock { WallClock, WrittenPeriod, WrittenTime }

// Works out which appliances ran, and what they used, from a home's power log.
data Options {
  log: cli.FileOrDash,      // a CSV file with the columns time and watts, or - for standard input
  labels: cli.File?,        // a CSV file of examples, with the columns appliance and start
  known: cli.File?,         // a CSV file of remembered examples, headed appliance,watts,seconds
  learn: Bool,              // add the labeled runs to the file of remembered examples
  from: WrittenTime?,       // start the diary here, as in 2027-01-08 or 2027-01-08T21:30
  to: WrittenTime?,         // end the diary here
  last_night: Bool,         // cover only 18:00 to 08:00, ending on the log's last day
  all: Bool,                // list every run, even of something that runs ten times a day
  min_step: StepSize = 30,  // the smallest change, in watts, that counts as a step
  max_gap: Interval = 15m,  // readings further apart than this have a gap between them
}
  where not last_night or (from is none and to is none),
    "--last-night can't go with --from or --to",
    not learn or (labels is not none and known is not none),
    "--learn needs both --labels and --known"

Options is cli.Cli { log as "LOG", from as "--from TIME", to as "--to TIME" }

type StepSize = Int where 1 <= it <= max_watts
type Interval = Duration where it >= 1s, "should be at least 1s"

// Why there's no diary. Only labels can give several reasons, which are then reported together.
data Refusal { reasons: List<Reason> }

// This is in words for the user. Any lines of `details` go below the message.
data Reason { message: Text, details: Text = "" }

fn Refusal.new(message: Str) -> Refusal { Refusal { reasons: [Reason { message }] } }

fn at_line(file_name: Str, problem: BadInput) -> Text {
  "{file_name}: line {problem.line}: {problem.message}"
}

fn reason_for_miss(file_name: Str, miss: Miss, clock: WallClock) -> Reason {
  (name, nearby) = (miss.label.appliance, "within {labels.reach / minute} minutes")
  message = if miss.offers.is_empty() {
    "no run starts {nearby} of this label for {name}"
  } else {
    "no run starts at the time of this label for {name}. Runs that start {nearby}:"
  }

  Reason {
    message: at_line(file_name, BadInput { line: miss.label.line, message }),
    details: report.offers_table(miss.offers, clock),
  }
}

// The part of the log that the diary covers. Runs and patterns are still found in all of it.
fn chosen_period(options: Options, log: PowerLog) -> WrittenPeriod {
  // There's never a diary of a time in which nothing was metered.
  claim if succeeds {
    any span in log.spans { result.period().seconds_shared_with(span.period()) > 0 }
  }

  whole =
    log.period() else fail Refusal("the log needs two readings within --max-gap of each other")

  all = log.clock.written_period(whole)
  var wanted = if options.last_night { log.clock.night_before(whole.end) } else { copy all }
  if options.from is some(time) { wanted.start = log.clock.meant_by(time) }
  if options.to is some(time) { wanted.end = log.clock.meant_by(time) }
  if wanted.start.second() <= whole.start { wanted.start = all.start }
  if wanted.end.second() >= whole.end { wanted.end = all.end }

  period = wanted.period()
  if not log.spans.any(span => period.seconds_shared_with(span.period()) > 0) {
    fail Refusal("none of the log is in the time that was asked for")
  }

  wanted
}

fn run(options: Options) -> Text {
  // Only --learn changes a file.
  claim if not options.learn { io.update never called }
  claim never uses files except [files.read, io.update]

  log = input.read_log(
    io.reader_or_stdin(options.log.path()),
    options.max_gap,
  ) catch BadInput(problem) {
    fail Refusal(at_line(options.log.text(), problem))
  }

  period = chosen_period(options, log)

  var labeled = List<Label>()
  if options.labels is some(file) {
    labeled = input.read_labels(io.reader(file.path()), log.clock) catch BadInput(problem) {
      fail Refusal(at_line(file.text(), problem))
    }
  }

  var memory = List<Remembered>()
  if options.known is some(file) {
    if options.learn { return learn(file, options, log, labeled, period) }
    memory = examples_in(file, io.reader(file.path()).read_all())
  }

  report.text(diary_of(options, log, labeled, memory, period), log.clock, options.all)
}

// Adds the labeled runs to the file, and returns what to print. It's all done within one update, so
// a refusal saves nothing, and no example is lost to another command that's learning too.
fn learn(
  file: cli.File,
  options: Options,
  log: PowerLog,
  labeled: [Label],
  period: WrittenPeriod,
) -> Text {
  var output = ""
  io.update(file.path(), had => {
    contents = had else []
    memory = examples_in(file, contents)
    compiled = diary_of(options, log, labeled, memory, period)
    added = learning.new_examples(compiled, memory) catch LongPause(pause) {
      which = "the run of {pause.appliance} at {log.clock.in_full(pause.start)}"
      fail Refusal("{file.text()}: can't remember {which}, which pauses for over a day")
    }

    count = added.size.with_noun("new example")
    output = "{report.text(compiled, log.clock, options.all)}\nLearned {count}.\n"
    learning.extended(contents, memory, added)
  })

  output
}

fn examples_in(file: cli.File, contents: [u8]) -> List<Remembered> {
  input.read_remembered(contents) catch BadInput(problem) {
    fail Refusal(at_line(file.text(), problem))
  }
}

fn diary_of(
  options: Options,
  log: PowerLog,
  labeled: [Label],
  memory: [Remembered],
  period: WrittenPeriod,
) -> Diary {
  diary.compile(log, labeled, memory, period, options.min_step) catch NoRun(no_run) {
    file = options.labels else panic("the labels came from this file")
    reasons = no_run.misses.map(miss => reason_for_miss(file.text(), miss, log.clock))
    fail Refusal { reasons }
  }
}

fn report_error(exit_code: u8, message: Str) -> u8 {
  io.report(exit_code, "whatran: {system.unquoted_line(message)}")
}

fn report_refusal(refusal: Refusal) -> u8 {
  for reason in refusal.reasons {
    _ = report_error(1, reason.message)
    for line in reason.details.lines() { io.print_error("  {line}") }
  }

  1
}

fn main() -> u8 {
  options = cli.read<Options>("whatran") catch e { return cli.report(e) }
  output = run(options) catch e {
    return match e {
      Refusal(refusal) => report_refusal(refusal)
      io.Error(reason) => report_error(2, "{reason}")
    }
  }

  io.with_stdout(print => print(output)) catch e {
    return report_error(3, "the output is incomplete: {e}")
  }

  0
}
