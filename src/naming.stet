// Names patterns from labeled examples, and runs from their patterns.
import ./patterns { Patterns, Shape }
import ./runs { Run, are_orderly, is_over_before }
import ./units { Second }

// An appliance fits a pattern if one of its examples is within this distance.
const farthest_fit = 100

// Distances that differ by no more than this are equally good. It's about 1.5% in power.
const tie_margin = 10

// The positions of the runs that someone has labeled as one appliance.
pub type Examples = List<Size> where it.size > 0

pub type Verdict =
  | named(Size)       // the appliance
  | tied(List<Size>)  // the appliances that fit equally well
  | unknown

// Each list has an entry for each run. A run with a name in its verdict still has no appliance if
// that was running at the time.
pub data Names { verdicts: List<Verdict>, appliance_of: List<Size?> }

// `appliances` has each one's examples. The runs have to be in the order in which they start.
pub fn name_runs(runs: [Run], grouping: Patterns, appliances: [Examples]) -> Names {
  require grouping.of_run.size == runs.size
  proved require are_orderly(runs)
  claim result.appliance_of.size == runs.size

  // A run only gets a name that fits both it and its pattern clearly better than every other.
  claim every i in 0..runs.size {
    if result.appliance_of[i] is some(appliance) {
      wins(distances_to_pattern(grouping.of_run[i], grouping, runs, appliances), appliance)
        and leads(distances_to_run(runs[i], runs, appliances), appliance)
    }
  }

  // One appliance never runs twice at the same time.
  claim every i in 0..runs.size {
    every j in 0..i {
      if result.appliance_of[i] is not none and result.appliance_of[i] == result.appliance_of[j] {
        is_over_before(runs[j], runs[i])
      }
    }
  }

  by_pattern = List.filled_by(grouping.typical.size, pattern => {
    decide(distances_to_pattern(pattern, grouping, runs, appliances))
  })

  var verdicts = List<Verdict>(), bids = List<Bid>()
  for at, run in runs {
    invariant every i in 0..at {
      bids[i].start == runs[i].start()
        and every burst in runs[i].bursts { burst.end <= bids[i].end }
    }

    invariant every i in 0..at {
      if bids[i].appliance is some(appliance) {
        grouping.of_run[i] < by_pattern.size
          and by_pattern[grouping.of_run[i]] == :named(appliance)
          and leads(distances_to_run(runs[i], runs, appliances), appliance)
      }
    }

    distances = distances_to_run(run, runs, appliances)
    var verdict = by_pattern[grouping.of_run[at]]

    // A run at the edge of its pattern may be just as like another appliance.
    if verdict is :named(appliance) { verdict = confirm(distances, appliance) }

    var bid = Bid { appliance: none, start: run.start(), end: run.end(), doubt: 0 }
    if verdict is :named(appliance) {
      bid.appliance = appliance
      bid.doubt = distances[appliance]
    }

    verdicts.push(verdict)
    bids.push(bid)
  }

  Names { verdicts, appliance_of: award(bids) }
}

// `distances` has each appliance's distance from one pattern.
fn decide(distances: [Size]) -> Verdict {
  // A name goes to an appliance that fits, and fits clearly better than every other.
  claim if result is :named(chosen) { chosen < distances.size and wins(distances, chosen) }

  // A name isn't withheld from such an appliance.
  claim every appliance in 0..distances.size {
    if wins(distances, appliance) { result is :named(chosen) and chosen == appliance }
  }

  // Nothing is named after an appliance if another fits it just as well.
  claim every a in 0..distances.size {
    every b in 0..distances.size {
      if a != b and distances[a] == distances[b] { not (result is :named(chosen) and chosen == a) }
    }
  }

  best = distances.find_min_by(distance => distance) else return :unknown
  if distances[best] > farthest_fit { return :unknown }
  confirm(distances, best)
}

// Names the `favorite`, unless another appliance is about as close or closer.
fn confirm(distances: [Size], favorite: Size) -> Verdict {
  require favorite < distances.size
  claim (result is :named(_)) == leads(distances, favorite)
  claim if result is :named(chosen) { chosen == favorite }

  var close = List<Size>()
  for appliance, distance in distances {
    if distance <= distances[favorite] + tie_margin { close.push(appliance) }
  }

  if close.all(appliance => appliance == favorite) { :named(favorite) } else { :tied(close) }
}

spec fn wins(distances: [Size], appliance: Int) -> Bool {
  leads(distances, appliance) and distances[appliance] <= 100
}

spec fn leads(distances: [Size], appliance: Int) -> Bool {
  0 <= appliance < distances.size and every other in 0..distances.size {
    other == appliance or distances[other] > distances[appliance] + 10
  }
}

fn distances_to_run(run: Run, runs: [Run], appliances: [Examples]) -> List<Size> {
  appliances.map(examples => distance_to_shape(examples, Shape.of_run(run), runs))
}

// A pattern that holds one of an appliance's examples fits it perfectly, so one that holds examples
// of two appliances is a tie.
fn distances_to_pattern(
  pattern: Size,
  grouping: Patterns,
  runs: [Run],
  appliances: [Examples],
) -> List<Size> {
  appliances.map(examples => {
    if examples.any(run => grouping.of_run[run] == pattern) { return 0 }
    distance_to_shape(examples, grouping.typical[pattern], runs)
  })
}

fn distance_to_shape(examples: Examples, shape: Shape, runs: [Run]) -> Size {
  examples.map(run => patterns.distance(shape, Shape.of_run(runs[run]))).min()
    else panic("there's an example")
}

// A run's claim to be an appliance's. A lower `doubt` is a better claim.
data Bid { appliance: Size?, start: Second, end: Second, doubt: Size }

// Returns the appliance that each run gets, if any. Of two that overlap and want the same
// appliance, the one in more doubt goes without. The bids have to be in order of their starts.
fn award(bids: [Bid]) -> List<Size?> {
  proved require every i in 0..bids.size {
    every j in 0..i { bids[j].start <= bids[i].start }
  }

  claim result.size == bids.size
  claim every i in 0..bids.size { result[i] is none or result[i] == bids[i].appliance }
  claim every i in 0..bids.size {
    every j in 0..i {
      if result[i] is not none and result[i] == result[j] { bids[j].end <= bids[i].start }
    }
  }

  var awarded = List<Size?>(), latest = Map<Size, Size>()
  for at, bid in bids {
    invariant every _, holder in latest { holder < at and bids[holder].start <= bids[at - 1].start }
    invariant every i in 0..at {
      if awarded[i] is some(owner) {
        latest.get(owner) is some(holder) and (i == holder or bids[i].end <= bids[holder].start)
      }
    }

    invariant every i in 0..at {
      every j in 0..i {
        if awarded[i] is not none and awarded[i] == awarded[j] { bids[j].end <= bids[i].start }
      }
    }

    awarded.push(none)
    appliance = bid.appliance else continue
    if latest.get(appliance) is some(rival) and bids[rival].end > bid.start {
      if bids[rival].doubt <= bid.doubt { continue }
      awarded[rival] = none
    }

    awarded[at] = appliance
    latest[appliance] = at
  }

  awarded
}
