// Lets tests sketch bursts and runs as (first minute, minutes, watts).
import ./bursts { Burst }
import ./runs { Run }
import ./units { minute }

pub fn bursts_of(sketches: [(Int, Int, Int)]) -> List<Burst> {
  List.filled_by(sketches.size, at => {
    (start, minutes, watts) = sketches[at]
    Burst {
      on: 2 * at,
      off: 2 * at + 1,
      start: start * minute,
      end: (start + minutes) * minute,
      watts,
    }
  })
}

pub fn run_of(sketches: [(Int, Int, Int)]) -> Run { Run { bursts: bursts_of(sketches) } }

// A run for each burst.
pub fn runs_of(sketches: [(Int, Int, Int)]) -> List<Run> {
  bursts_of(sketches).map(burst => Run { bursts: [burst] })
}
