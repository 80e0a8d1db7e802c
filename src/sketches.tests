// Lets a test sketch what a stage is given: spans, steps, bursts or runs. Times are in seconds.
import ./bursts { Burst }
import ./meter { Span }
import ./runs { Run }
import ./steps { Step }
import ./units { minute }

// A span for each of these watts, `interval` apart.
pub fn spans_of(interval: Int, readings: [Int], start: Int = 0) -> List<Span> {
  List.filled_by(readings.size, at => Span {
    start: start + at * interval,
    end: start + (at + 1) * interval,
    watts: readings[at],
  })
}

// A step of each of these sizes, `interval` apart, in a home that drew `first_level` before them.
pub fn steps_of(
  changes: [Int],
  interval: Int = minute,
  start: Int = 0,
  first_level: Int = 100,
) -> List<Step> {
  var steps = List<Step>(), level = first_level
  for at, change in changes {
    (time, after) = (start + at * interval, level + change)
    steps.push(Step { time, before: level, after, lowest_reading: level, stretch: 0 })
    level = after
  }

  steps
}

// A burst, as (start, length, watts).
pub type Sketch = (Int, Int, Int)

// For sketches whose starts and lengths are written in minutes.
pub fn in_minutes(sketches: [Sketch]) -> List<Sketch> {
  sketches.map(((start, length, watts)) => (start * minute, length * minute, watts))
}

pub fn bursts_of(sketches: [Sketch]) -> List<Burst> {
  List.filled_by(sketches.size, at => {
    (start, length, watts) = sketches[at]
    Burst { on: 2 * at, off: 2 * at + 1, start, end: start + length, watts }
  })
}

// One run that has all of the bursts.
pub fn run_of(sketches: [Sketch]) -> Run { Run { bursts: bursts_of(sketches) } }

// A run for each burst.
pub fn runs_of(sketches: [Sketch]) -> List<Run> {
  bursts_of(sketches).map(burst => Run { bursts: [burst] })
}
