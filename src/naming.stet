// Names patterns from examples, and runs from their patterns.
import ./patterns { Patterns, Shape, unlikeness }
import ./runs { Run, are_orderly, is_over_before, overlap }
import ./units { Second }

// An appliance fits a pattern if one of its examples is within this distance.
const farthest_fit = 100

// Distances that differ by no more than this are equally good. It's about 1.5% in power.
const tie_margin = 10

pub type Example =
  | labeled(Size)      // the position of a run in this log
  | remembered(Shape)  // all that's known of a run in some other log

// What one appliance is known to look like.
pub type Examples = List<Example> where it.size > 0

pub type Verdict =
  | named(Size)                                 // the appliance
  | tied(List<Size>)                            // the appliances that fit equally well
  | disputed(for_pattern: Size, for_run: Size)  // its pattern fits one best, and the run another
  | unknown

// Each list has an entry for each run. A run with a name in its verdict still has no appliance if
// that was running at the time.
pub data Names { verdicts: List<Verdict>, appliance_of: List<Size?> }

// Whether the run at position `at` should have this appliance's name. One of the appliance's
// examples has to fit the run's pattern, and fit it clearly better than any other appliance's
// example does. Likewise, one has to be clearly the most like the run itself.
pub spec fn deserves(appliance: Int, at: Int, grouping: Patterns, appliances: [Examples]) -> Bool {
  is_best_for_pattern(appliance, grouping.of_run[at], grouping, appliances)
    and is_best_for_run(appliance, at, grouping, appliances)
}

spec fn is_best_for_pattern(
  appliance: Int,
  pattern: Int,
  grouping: Patterns,
  appliances: [Examples],
) -> Bool {
  0 <= appliance < appliances.size and any own in appliances[appliance] {
    pattern_score(own, pattern, grouping) <= 100 and every rival, examples in appliances {
      rival == appliance or every theirs in examples {
        pattern_score(theirs, pattern, grouping) > pattern_score(own, pattern, grouping) + 10
      }
    }
  }
}

spec fn is_best_for_run(
  appliance: Int,
  at: Int,
  grouping: Patterns,
  appliances: [Examples],
) -> Bool {
  0 <= appliance < appliances.size and any own in appliances[appliance] {
    every rival, examples in appliances {
      rival == appliance or every theirs in examples {
        run_score(theirs, at, grouping) > run_score(own, at, grouping) + 10
      }
    }
  }
}

pub spec fn are_below(count: Int, appliances: [Examples]) -> Bool {
  every examples in appliances {
    every example in examples { example.is_below(count) }
  }
}

pub spec fn Example.is_below(self, count: Int) -> Bool {
  if self is :labeled(run) { run < count } else { true }
}

spec fn pattern_score(example: Example, pattern: Int, grouping: Patterns) -> Int {
  if example is :labeled(run) and grouping.of_run[run] == pattern {
    0
  } else {
    score(example, grouping.typical[pattern], grouping.shapes)
  }
}

spec fn run_score(example: Example, at: Int, grouping: Patterns) -> Int {
  score(example, grouping.shapes[at], grouping.shapes)
}

spec fn score(example: Example, shape: Shape, shapes: [Shape]) -> Int {
  match example {
    :labeled(run) => unlikeness(shape, shapes[run])
    :remembered(own) => unlikeness(shape, own)
  }
}

// `appliances` has each one's examples. The runs have to be in the order in which they start.
pub fn name_runs(runs: [Run], grouping: Patterns, appliances: [Examples]) -> Names {
  proved require are_orderly(runs) and grouping.covers(runs.size)
  proved require are_below(runs.size, appliances)

  claim result.appliance_of.size == runs.size and result.verdicts.size == runs.size

  // A run's verdict names the appliance that deserves it, if there's one, and no other.
  claim every i in 0..runs.size {
    every appliance: Size {
      (result.verdicts[i] == :named(appliance)) == deserves(appliance, i, grouping, appliances)
    }
  }

  // It only gets that name, and only goes without if it overlaps a run that has it.
  claim every i in 0..runs.size {
    if result.appliance_of[i] is some(appliance) { result.verdicts[i] == :named(appliance) }
  }

  claim every i in 0..runs.size {
    if result.verdicts[i] is :named(appliance) and result.appliance_of[i] is none {
      any j in 0..runs.size {
        result.appliance_of[j] == appliance
          and overlap(runs[i], runs[j])
          and (appliances[appliance].has(:labeled(j)) or not appliances[appliance].has(:labeled(i)))
      }
    }
  }

  // One appliance never runs twice at the same time.
  claim every i in 0..runs.size {
    every j in 0..i {
      if result.appliance_of[i] is not none and result.appliance_of[i] == result.appliance_of[j] {
        is_over_before(runs[j], runs[i])
      }
    }
  }

  by_pattern = List.filled_by(grouping.typical.size, pattern => {
    decide(distances_to_pattern(pattern, grouping, appliances))
  })

  var verdicts = List<Verdict>(), bids = List<Bid>()
  for at, run in runs {
    invariant every i in 0..at {
      bids[i].start == runs[i].start()
        and every burst in runs[i].bursts { burst.end <= bids[i].end }
    }

    invariant every i in 0..at {
      any burst in runs[i].bursts { burst.end == bids[i].end }
    }

    invariant every i in 0..at {
      bids[i].appliance == if verdicts[i] is :named(appliance) { some(appliance) } else { none }
    }

    invariant every i in 0..at {
      if verdicts[i] is :named(appliance) {
        (bids[i].doubt == 0) == appliances[appliance].has(:labeled(i))
      }
    }

    // Each verdict so far names just the appliance that deserves the run.
    invariant every i in 0..at {
      every appliance: Size {
        (verdicts[i] == :named(appliance)) == deserves(appliance, i, grouping, appliances)
      }
    }

    distances = distances_to_run(at, grouping, appliances)
    var verdict = by_pattern[grouping.of_run[at]]

    // A run at the edge of its pattern may be just as like another appliance.
    if verdict is :named(appliance) { verdict = confirm(distances, appliance) }

    var bid = Bid { appliance: none, start: run.start(), end: run.end(), doubt: 0 }
    if verdict is :named(appliance) {
      bid.appliance = appliance
      if not appliances[appliance].has(:labeled(at)) { bid.doubt = 1 + distances[appliance] }
    }

    verdicts.push(verdict)
    bids.push(bid)
  }

  Names { verdicts, appliance_of: award(bids) }
}

// `distances` has each appliance's distance from one pattern.
fn decide(distances: [Size]) -> Verdict {
  // A name goes to an appliance that fits, and fits clearly better than every other. So it never
  // goes to one if another fits just as well.
  claim if result is :named(chosen) { chosen < distances.size and wins(distances, chosen) }

  // A name isn't withheld from such an appliance.
  claim every appliance in 0..distances.size {
    if wins(distances, appliance) { result is :named(chosen) and chosen == appliance }
  }

  best = distances.find_min_by(distance => distance) else return :unknown
  if distances[best] > farthest_fit { return :unknown }
  confirm(distances, best)
}

// Names the `favorite`, unless another appliance is about as close or closer.
fn confirm(distances: [Size], favorite: Size) -> Verdict {
  require favorite < distances.size
  claim (result is :named(_)) == leads(distances, favorite)
  claim if result is :named(chosen) { chosen == favorite }

  // It's only called a tie among appliances that no other clearly beats.
  claim if result is :tied(rivals) {
    every rival in rivals {
      rival < distances.size and every distance in distances { distances[rival] <= distance + 10 }
    }
  }

  best = distances.find_min_by(distance => distance) else panic("the favorite has a distance")
  if distances[favorite] > distances[best] + tie_margin { return :disputed(favorite, best) }

  var close = List<Size>()
  for appliance, distance in distances {
    invariant every other in 0..appliance {
      close.has(other) or distances[other] > distances[best] + 10
    }

    if distance <= distances[best] + tie_margin { close.push(appliance) }
  }

  if close.all(appliance => appliance == favorite) { :named(favorite) } else { :tied(close) }
}

spec fn wins(distances: [Size], appliance: Int) -> Bool {
  leads(distances, appliance) and distances[appliance] <= 100
}

spec fn leads(distances: [Size], appliance: Int) -> Bool {
  0 <= appliance < distances.size and every other in 0..distances.size {
    other == appliance or distances[other] > distances[appliance] + 10
  }
}

fn distances_to_run(at: Size, grouping: Patterns, appliances: [Examples]) -> List<Size> {
  proved require at < grouping.shapes.size and are_below(grouping.shapes.size, appliances)
  claim every appliance: Size {
    leads(result, appliance) == is_best_for_run(appliance, at, grouping, appliances)
  }

  appliances.map(examples => distance_to_shape(examples, grouping.shapes[at], grouping.shapes))
}

// A pattern that holds a labeled run fits its appliance perfectly, so one that holds those of two
// appliances is a tie, and a remembered example can at best tie with it.
fn distances_to_pattern(pattern: Size, grouping: Patterns, appliances: [Examples]) -> List<Size> {
  proved require pattern < grouping.typical.size
    and grouping.covers(grouping.shapes.size)
    and are_below(grouping.shapes.size, appliances)
  claim every appliance: Size {
    wins(result, appliance) == is_best_for_pattern(appliance, pattern, grouping, appliances)
  }

  appliances.map(examples => {
    if examples.any(example => example is :labeled(run) and grouping.of_run[run] == pattern) {
      return 0
    }

    distance_to_shape(examples, grouping.typical[pattern], grouping.shapes)
  })
}

fn distance_to_shape(examples: Examples, shape: Shape, shapes: [Shape]) -> Size {
  claim every example in examples {
    example.is_below(shapes.size) and result <= score(example, shape, shapes)
  }

  claim any example in examples { result == score(example, shape, shapes) }

  distances = examples.map(example => match example {
    :labeled(run) => patterns.distance(shape, shapes[run])
    :remembered(own) => patterns.distance(shape, own)
  })

  distances.min() else panic("there's an example")
}

// A run's claim to be an appliance's. A lower `doubt` is a better claim, and a labeled run has
// none.
data Bid { appliance: Size?, start: Second, end: Second, doubt: Size }

fn Bid.overlaps(self, other: Bid) -> Bool { other.start < @end and @start < other.end }

// Whether the appliance went to an overlapping run that's in no more doubt.
spec fn is_outbid(bid: Bid, bids: [Bid], awarded: [Size?]) -> Bool {
  any other, rival in bids {
    awarded[other] == bid.appliance and bid.overlaps(rival) and rival.doubt <= bid.doubt
  }
}

// Returns the appliance that each run gets, if any. The runs in least doubt choose first, and of
// those the earliest, so a run never gives way to one that then has to give way too.
fn award(bids: [Bid]) -> List<Size?> {
  proved require are_by_start(bids)
  claim result.size == bids.size
  claim every i, bid in bids {
    result[i] == bid.appliance or (result[i] is none and is_outbid(bid, bids, result))
  }

  claim every i in 0..bids.size {
    every j in 0..i {
      if result[i] is not none and result[i] == result[j] { not bids[i].overlaps(bids[j]) }
    }
  }

  longest = bids.map(bid => bid.end - bid.start).max() else 0
  turns = List.filled_by(bids.size, at => at).sorted_by(at => bids[at].doubt)
  var awarded: List<Size?> = List.filled(bids.size, none)
  for turn, at in turns {
    invariant every i, bid in bids {
      awarded[i] is none
        or (awarded[i] == bid.appliance
          and every later in turn..turns.size { bid.doubt <= bids[turns[later]].doubt })
    }

    invariant every earlier in 0..turn {
      awarded[turns[earlier]] == bids[turns[earlier]].appliance
        or is_outbid(bids[turns[earlier]], bids, awarded)
    }

    // A name is only given while it's free, so those given so far never overlap.
    invariant every i in 0..bids.size {
      every j in 0..i {
        if awarded[i] is not none and awarded[i] == awarded[j] { not bids[i].overlaps(bids[j]) }
      }
    }

    bid = bids[at]
    if bid.appliance is not none and not is_taken(bid, bids, awarded, longest) {
      awarded[at] = bid.appliance
    }
  }

  awarded
}

spec fn are_by_start(bids: [Bid]) -> Bool {
  every i in 0..bids.size {
    every j in 0..i { bids[j].start <= bids[i].start }
  }
}

// Whether the bid's appliance has gone to a run that overlaps it.
fn is_taken(bid: Bid, bids: [Bid], awarded: [Size?], longest: Int) -> Bool {
  proved require are_by_start(bids) and awarded.size == bids.size
  proved require every other in bids { other.end - other.start <= longest }
  claim result
    == any other, rival in bids { awarded[other] == bid.appliance and bid.overlaps(rival) }

  first = bids.partition_point(other => other.start + longest <= bid.start)
  end = bids.partition_point(other => other.start < bid.end)
  for other in first..end {
    if awarded[other] == bid.appliance and bid.overlaps(bids[other]) { return true }
  }

  false
}
