// Joins the bursts that match a remembered cycle, which then needn't recur in this log.
import ./bursts { Burst }
import ./coverage { Coverage }
import ./remembered { Length, Remembered }
import ./runs { Run, are_orderly, can_lead, is_over_before, times_used }
import ./units { minute }

// The positions of the runs that are an example's bursts.
type Match = List<Size>

// For one run, each (example, burst of that example) that it can't be, because the rest of the
// example wouldn't follow. Without these, a load that cycles fast would take exponential time.
type DeadEnds = Set<(Size, Size)>

// Both lists have an entry for each run. A run is its own leader until it's joined to an earlier.
data Search { leaders: List<Size>, dead_ends: List<DeadEnds> }

// The runs at these positions could be the example's first bursts, and none overlaps another.
spec fn begins(path: [Size], example: Remembered, runs: [Run], coverage: Coverage) -> Bool {
  2 * path.size - 1 <= example.seconds.size
    and (every at in path { at < runs.size })
    and every k in 0..path.size {
      could_be(runs[path[k]], example.watts, example.seconds[2 * k])
        and (k == 0
          or follows(runs[path[k - 1]], runs[path[k]], example.seconds[2 * k - 1], coverage))
        and every j in 0..k {
          path[j] < path[k] and is_over_before(runs[path[j]], runs[path[k]])
        }
    }
}

spec fn is_match(path: [Size], example: Remembered, runs: [Run], coverage: Coverage) -> Bool {
  2 * path.size - 1 == example.seconds.size and begins(path, example, runs, coverage)
}

// It's one burst, within 7% of these watts and half to twice this long.
spec fn could_be(run: Run, watts: Int, seconds: Int) -> Bool {
  burst = run.bursts[0]
  run.bursts.size == 1
    and 93 * watts <= 100 * burst.watts <= 107 * watts
    and seconds <= 2 * (burst.end - burst.start) <= 4 * seconds
}

// The pause between two bursts is within 2 minutes plus 10% of this one, and all of it has
// readings.
spec fn follows(earlier: Run, later: Run, pause: Int, coverage: Coverage) -> Bool {
  (end, start) = (earlier.bursts[0].end, later.bursts[0].start)
  end <= start
    and 10 * (start - end - pause).abs() <= 1200 + pause
    and coverage.read_before(start) - coverage.read_before(end) >= start - end
}

// Returns the runs in the order in which they start.
pub fn join(apart: [Run], memory: [Remembered], coverage: Coverage) -> List<Run> {
  proved require are_orderly(apart)
  claim are_orderly(result)
  claim every burst: Burst { times_used(result, burst) == times_used(apart, burst) }
  claim if memory.is_empty() { result == apart }

  cycles = memory.filter(example => example.bursts() > 1)
  if cycles.is_empty() { return copy apart }
  runs.join(apart, leaders(apart, cycles, coverage))
}

// Returns the leader of each run, for `runs.join`. The match that starts first chooses first.
fn leaders(runs: [Run], cycles: [Remembered], coverage: Coverage) -> List<Size> {
  proved require are_orderly(runs)
  claim can_lead(result, runs)

  var search = Search {
    leaders: List.filled_by(runs.size, at => at),
    dead_ends: List.filled(runs.size, DeadEnds()),
  }

  for first in 0..runs.size {
    invariant every at, leader in search.leaders { leader == at or leader < first }

    if search.leaders[first] != first { continue }
    spec before = search.leaders
    if search.best_match(first, cycles, runs, coverage) is some(best) {
      for done, at in best {
        invariant every i, leader in search.leaders {
          leader == if best[..done].has(i) { first } else { before[i] }
        }

        search.leaders[at] = first
      }
    }

    search.dead_ends[first] = DeadEnds()  // No search will come back to this run.
  }

  search.leaders
}

// Of the matches that start with the run at `first`, returns the one with the most bursts, and of
// those the one whose bursts start earliest.
fn Search.best_match(
  edit self,
  first: Size,
  cycles: [Remembered],
  runs: [Run],
  coverage: Coverage,
) -> Match? {
  proved require are_orderly(runs) and @is_free(first)
  claim @leaders == old @leaders

  // Only runs that match a remembered example are joined, and none that's joined already.
  claim if result is some(path) {
    (any example in cycles { is_match(path, example, runs, coverage) })
      and path[0] == first
      and every at in path { @is_free(at) }
  }

  var matches = List<Match>()
  for id, example in cycles {
    invariant every path in matches {
      (any cycle in cycles { is_match(path, cycle, runs, coverage) })
        and path[0] == first
        and every at in path { @is_free(at) }
    }

    if @earliest_match(first, id, example, runs, coverage) is some(path) { matches.push(path) }
  }

  matches.min_by(path => (-path.size, path[..]))
}

spec fn Search.is_free(self, at: Int) -> Bool { @leaders.get(at) == at }

// Starting with the run at `first`, takes the earliest that can be each burst in turn, and goes
// back if that leads nowhere. `id` tells the example from the others.
fn Search.earliest_match(
  edit self,
  first: Size,
  id: Size,
  example: Remembered,
  runs: [Run],
  coverage: Coverage,
) -> Match? {
  proved require are_orderly(runs) and @is_free(first)
  claim @leaders == old @leaders
  claim if result is some(path) {
    is_match(path, example, runs, coverage)
      and path[0] == first
      and every at in path { @is_free(at) }
  }

  if not is_like_burst(runs[first], example, 0) { return none }

  var path: Match = [first], from = first + 1
  while path.size < example.bursts() {
    invariant begins(path, example, runs, coverage) and every at in path { @is_free(at) }
    invariant path.is_empty() or (path[0] == first and path[path.size - 1] < from)

    (last, burst) = (try path.last(), path.size)
    if @next_burst(runs[last], from, id, example, burst, runs, coverage) is some(next) {
      path.push(next)
      from = next + 1
    } else {
      @dead_ends[last].add((id, burst - 1))
      _ = path.pop()
      from = last + 1
    }
  }

  path
}

// The first free run, at the position `from` or later, that can follow `last` as this `burst`.
fn Search.next_burst(
  self,
  last: Run,
  from: Size,
  id: Size,
  example: Remembered,
  burst: Size,
  runs: [Run],
  coverage: Coverage,
) -> Size? {
  proved require are_orderly(runs) and last.bursts.size == 1
  claim if result is some(at) {
    from <= at < runs.size
      and @is_free(at)
      and could_be(runs[at], example.watts, example.seconds[2 * burst])
      and follows(last, runs[at], example.seconds[2 * burst - 1], coverage)
  }

  (end, pause) = (last.end(), example.seconds[2 * burst - 1])

  // However short the pause, two bursts of one run can't overlap.
  (earliest, latest) = (end + max(pause - leeway(pause), 0), end + pause + leeway(pause))
  for at in max(from, runs.partition_point(run => run.start() < earliest))..runs.size {
    start = runs[at].start()
    if start > latest or coverage.has_gap(end, start) { break }
    is_open = @leaders[at] == at and not @dead_ends[at].has((id, burst))
    if is_open and is_like_burst(runs[at], example, burst) { return at }
  }

  none
}

// How much longer or shorter than a remembered pause a matching one may be.
fn leeway(pause: Length) -> Int { 2 * minute + pause / 10 }

fn is_like_burst(run: Run, example: Remembered, burst: Size) -> Bool {
  require burst < example.bursts()
  claim result == could_be(run, example.watts, example.seconds[2 * burst])

  [only] = run.bursts else return false
  length = example.seconds[2 * burst]
  100 * (only.watts - example.watts).abs() <= 7 * example.watts
    and length <= 2 * only.seconds()
    and only.seconds() <= 2 * length
}
