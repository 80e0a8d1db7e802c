// A run is one use of an appliance: a single burst, or a whole cycle of them.
import ./bursts { Burst, switches_at }
import ./units { Period, Second, Watts }

// The bursts are in the order in which they start.
pub data Run { bursts: List<Burst> } where bursts.size > 0

pub fn Run.start(self) -> Second { @bursts[0].start }

pub fn Run.end(self) -> Second {
  claim every burst in @bursts { burst.end <= result }
  claim any burst in @bursts { burst.end == result }

  @bursts.map(burst => burst.end).max() else panic("it has a burst")
}

pub fn Run.period(self) -> Period { Period { start: @start(), end: @end() } }

// The mean power of its bursts, which all come from one load.
pub fn Run.watts(self) -> Watts { @bursts.sum(burst => burst.watts) / @bursts.size }

pub spec fn is_over_before(earlier: Run, later: Run) -> Bool {
  every burst in earlier.bursts { burst.end <= later.bursts[0].start }
}

pub spec fn overlap(a: Run, b: Run) -> Bool {
  not is_over_before(a, b) and not is_over_before(b, a)
}

// Each burst ends after it starts, and before the next one does.
pub spec fn take_turns(bursts: [Burst]) -> Bool {
  every i in 0..bursts.size {
    bursts[i].start < bursts[i].end and every j in 0..i { bursts[j].end <= bursts[i].start }
  }
}

// The runs are in the order in which they start, and none overlaps itself.
pub spec fn are_orderly(runs: [Run]) -> Bool {
  every i in 0..runs.size {
    take_turns(runs[i].bursts)
      and every j in 0..i { runs[j].bursts[0].start <= runs[i].bursts[0].start }
  }
}

// A run's leader is the position of the first run of its cycle, which is its own if it stays alone.
// The runs of one cycle don't overlap.
pub spec fn can_lead(leaders: [Size], runs: [Run]) -> Bool {
  leaders.size == runs.size and every i in 0..runs.size {
    leaders[i] <= i and leaders[leaders[i]] == leaders[i] and every j in 0..i {
      if leaders[j] == leaders[i] { is_over_before(runs[j], runs[i]) }
    }
  }
}

pub spec fn times_used(runs: [Run], burst: Burst) -> Int {
  runs.sum(run => run.bursts.count_of(burst))
}

// How many bursts, in all of the runs, start or end at `time`.
pub spec fn times_switched(runs: [Run], time: Int) -> Int {
  runs.sum(run => switches_at(run.bursts, time))
}

// Runs that have each burst as often as a list does have just that list's bursts.
pub proof fn have_same_bursts(runs: [Run], bursts: [Burst]) {
  require every burst: Burst { times_used(runs, burst) == bursts.count_of(burst) }
  claim every run in runs {
    every burst in run.bursts { bursts.has(burst) }
  }

  claim every time: Second { times_switched(runs, time) == switches_at(bursts, time) }

  all = runs.flat_map(run => run.bursts)
  flattening_keeps_counts(runs)
  prove is_permutation(all, bursts)
}

proof fn flattening_keeps_counts(runs: [Run]) {
  claim every burst: Burst {
    runs.flat_map(run => run.bursts).count_of(burst) == times_used(runs, burst)
  }

  claim every time: Second {
    switches_at(runs.flat_map(run => run.bursts), time) == times_switched(runs, time)
  }

  if runs.size > 0 { flattening_keeps_counts(runs[..runs.size - 1]) }
}

// Returns a run for each burst, in the order in which they start.
pub fn one_for_each(bursts: [Burst]) -> List<Run> {
  proved require every burst in bursts { burst.start < burst.end }
  claim are_orderly(result)
  claim every burst: Burst { times_used(result, burst) == bursts.count_of(burst) }

  bursts.sorted_by(burst => burst.start).map(burst => Run { bursts: [burst] })
}

// Makes one run of all those that have the same leader.
pub fn join(runs: [Run], leaders: [Size]) -> List<Run> {
  proved require are_orderly(runs) and can_lead(leaders, runs)
  claim are_orderly(result)
  claim every burst: Burst { times_used(result, burst) == times_used(runs, burst) }

  var cycles = List.filled(runs.size, List<Burst>())
  for at, run in runs {
    invariant every burst: Burst {
      cycles.sum(cycle => cycle.count_of(burst)) == times_used(runs[..at], burst)
    }

    invariant every cycle in cycles { take_turns(cycle) }
    invariant every leader, cycle in cycles {
      if leader < at and leaders[leader] == leader {
        cycle.size > 0 and cycle[0] == runs[leader].bursts[0]
      } else {
        cycle.is_empty()
      }
    }

    invariant every later in at..runs.size {
      every burst in cycles[leaders[later]] { burst.end <= runs[later].bursts[0].start }
    }

    cycles[leaders[at]].extend(run.bursts)
  }

  var joined = List<Run>()
  for at, cycle in cycles {
    invariant every burst: Burst {
      times_used(joined, burst) == cycles[..at].sum(done => done.count_of(burst))
    }

    invariant are_orderly(joined)
    invariant every run in joined {
      at > 0 and run.bursts[0].start <= runs[at - 1].bursts[0].start
    }

    if not cycle.is_empty() { joined.push(Run { bursts: cycle }) }
  }

  joined
}
