// A run is one use of an appliance: a single burst, or a whole cycle of them.
import ./bursts { Burst }
import ./units { Period, Second, Watts }

// The bursts are in the order in which they start.
pub data Run { bursts: List<Burst> } where bursts.size > 0

pub fn Run.start(self) -> Second { @bursts[0].start }

pub fn Run.end(self) -> Second {
  @bursts.map(burst => burst.end).max() else panic("it has a burst")
}

pub fn Run.period(self) -> Period { Period { start: @start(), end: @end() } }

// The power of its strongest burst.
pub fn Run.watts(self) -> Watts {
  @bursts.map(burst => burst.watts).max() else panic("it has a burst")
}

// Returns a run for each burst, in the order in which they start.
pub fn one_for_each(bursts: [Burst]) -> List<Run> {
  bursts.sorted_by(burst => burst.start).map(burst => Run { bursts: [burst] })
}
