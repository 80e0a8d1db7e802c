// Joins the bursts that match a remembered cycle, which then needn't recur in this log.
import ./bursts { Burst }
import ./coverage { Coverage }
import ./remembered { Length, Remembered }
import ./runs { Run, are_orderly, can_lead, times_used }
import ./units { minute }

// The positions of the runs that are an example's bursts.
type Match = List<Size>

// For one run, each (example, burst of that example) that it can't be, because the rest of the
// example wouldn't follow. Without these, a load that cycles fast would take exponential time.
type DeadEnds = Set<(Size, Size)>

// Both lists have an entry for each run. A run is its own leader until it's joined to an earlier.
data Search { leaders: List<Size>, dead_ends: List<DeadEnds> }

// Returns the runs in the order in which they start.
pub fn join(apart: [Run], memory: [Remembered], coverage: Coverage) -> List<Run> {
  proved require are_orderly(apart)
  claim are_orderly(result)
  claim every burst: Burst { times_used(result, burst) == times_used(apart, burst) }
  claim if memory.is_empty() { result == apart }

  cycles = memory.filter(example => example.bursts() > 1)
  if cycles.is_empty() { return copy apart }
  runs.join(apart, leaders(apart, cycles, coverage))
}

// Returns the leader of each run, for `runs.join`. Of the matches that compete, the first to start
// wins, then the one with the most bursts, and then the one whose bursts start earliest.
fn leaders(runs: [Run], cycles: [Remembered], coverage: Coverage) -> List<Size> {
  proved require are_orderly(runs)
  claim can_lead(result, runs)

  var search = Search {
    leaders: List.filled_by(runs.size, at => at),
    dead_ends: List.filled(runs.size, DeadEnds()),
  }

  for first in 0..runs.size {
    if search.leaders[first] != first { continue }
    var matches = List<Match>()
    for id, example in cycles {
      if search.earliest_match(first, id, example, runs, coverage) is some(found) {
        matches.push(found)
      }
    }

    if matches.min_by(found => (-found.size, found[..])) is some(best) {
      for at in best { search.leaders[at] = first }
    }

    search.dead_ends[first] = DeadEnds()  // No search will come back to this run.
  }

  search.leaders
}

// Starting with the run at `first`, takes the earliest that can be each burst in turn, and goes
// back if that leads nowhere. `id` tells the example from the others.
fn Search.earliest_match(
  edit self,
  first: Size,
  id: Size,
  example: Remembered,
  runs: [Run],
  coverage: Coverage,
) -> Match? {
  if not is_like_burst(runs[first], example, 0) { return none }

  var path: Match = [first], from = first + 1
  while path.size < example.bursts() {
    (last, burst) = (try path.last(), path.size)
    if @next_burst(runs[last], from, id, example, burst, runs, coverage) is some(next) {
      path.push(next)
      from = next + 1
    } else {
      @dead_ends[last].add((id, burst - 1))
      _ = path.pop()
      from = last + 1
    }
  }

  path
}

// The first free run, at the position `from` or later, that can follow `last` as this `burst`.
fn Search.next_burst(
  self,
  last: Run,
  from: Size,
  id: Size,
  example: Remembered,
  burst: Size,
  runs: [Run],
  coverage: Coverage,
) -> Size? {
  (end, pause) = (last.end(), example.seconds[2 * burst - 1])

  // However short the pause, two bursts of one run can't overlap.
  (earliest, latest) = (end + max(pause - leeway(pause), 0), end + pause + leeway(pause))
  for at in max(from, runs.partition_point(run => run.start() < earliest))..runs.size {
    start = runs[at].start()
    if start > latest or coverage.has_gap(end, start) { break }
    is_free = @leaders[at] == at and not @dead_ends[at].has((id, burst))
    if is_free and is_like_burst(runs[at], example, burst) { return at }
  }

  none
}

// How much longer or shorter than a remembered pause a matching one may be.
fn leeway(pause: Length) -> Int { 2 * minute + pause / 10 }

fn is_like_burst(run: Run, example: Remembered, burst: Size) -> Bool {
  [only] = run.bursts else return false
  length = example.seconds[2 * burst]
  100 * (only.watts - example.watts).abs() <= 7 * example.watts
    and length <= 2 * only.seconds()
    and only.seconds() <= 2 * length
}
