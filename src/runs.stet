// A run is one use of an appliance: a single burst, or a whole cycle of them.
import ./bursts { Burst }
import ./units { Period, Second, Watts }

// The bursts are in the order in which they start.
pub data Run { bursts: List<Burst> } where bursts.size > 0

pub fn Run.start(self) -> Second { @bursts[0].start }

pub fn Run.end(self) -> Second {
  @bursts.map(burst => burst.end).max() else panic("it has a burst")
}

pub fn Run.period(self) -> Period { Period { start: @start(), end: @end() } }

// The mean power of its bursts, which all come from one load.
pub fn Run.watts(self) -> Watts { @bursts.sum(burst => burst.watts) / @bursts.size }

pub spec fn is_over_before(earlier: Run, later: Run) -> Bool {
  every burst in earlier.bursts { burst.end <= later.bursts[0].start }
}

pub spec fn times_used(runs: [Run], burst: Burst) -> Int {
  runs.sum(run => run.bursts.count_of(burst))
}

// Returns a run for each burst, in the order in which they start.
pub fn one_for_each(bursts: [Burst]) -> List<Run> {
  claim every burst: Burst { times_used(result, burst) == bursts.count_of(burst) }

  bursts.sorted_by(burst => burst.start).map(burst => Run { bursts: [burst] })
}

// Makes one run of all those that have the same leader. A run's leader is the position of the first
// run of its cycle, which is its own if it stays alone.
pub fn join(runs: [Run], leaders: [Size]) -> List<Run> {
  claim every burst: Burst { times_used(result, burst) == times_used(runs, burst) }

  var cycles = List.filled(runs.size, List<Burst>())
  for at, run in runs {
    invariant every burst: Burst {
      cycles.sum(cycle => cycle.count_of(burst)) == times_used(runs[..at], burst)
    }

    cycles[leaders[at]].extend(run.bursts)
  }

  var joined = List<Run>()
  for at, cycle in cycles {
    invariant every burst: Burst {
      times_used(joined, burst) == cycles[..at].sum(done => done.count_of(burst))
    }

    if not cycle.is_empty() {
      joined.push(Run { bursts: cycle.sorted_by(burst => burst.start) })
    }
  }

  joined
}
