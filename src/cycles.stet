// Assembles bursts into whole cycles.
import ./bursts { Burst }
import ./coverage { Coverage }
import ./patterns { is_same_load }
import ./recurrence
import ./runs { Run, are_orderly, can_lead, is_over_before, times_used }
import ./units { hour, minute }

// A train is one load that a thermostat switches on and off, as in an oven or an iron. One that
// goes on for longer than this is no cycle, but something like a fridge that never stops.
const longest_train = 12 * hour
const longest_train_pause = 10 * minute
const fewest_train_bursts = 3

// Returns the runs in the order in which they start.
pub fn assemble(bursts: [Burst], coverage: Coverage) -> List<Run> {
  proved require every burst in bursts { burst.start < burst.end }
  claim are_orderly(result)

  // No burst is lost, invented or put in two runs.
  claim every burst: Burst { times_used(result, burst) == bursts.count_of(burst) }

  singles = runs.one_for_each(bursts)
  var assembled = runs.join(singles, train_leaders(singles))
  loop {
    joined = runs.join(assembled, recurrence.leaders(assembled, coverage))
    if joined.size == assembled.size { return assembled }
    assembled = joined
  }
}

data Train { first: Size, last: Size, count: Size }

// Returns the leader of each single burst, for `runs.join`.
fn train_leaders(singles: [Run]) -> List<Size> {
  proved require are_orderly(singles)
  claim can_lead(result, singles)

  var trains = List<Train>(), train_of = List<Size>(), open = List<Size>()
  for at, single in singles {
    invariant train_of.size == at
    invariant every id, train in trains {
      train.first < at and train.last < at and train_of[train.first] == id
    }

    invariant every i, id in train_of {
      id < trains.size
        and trains[id].first <= i
        and (i == trains[id].last or is_over_before(singles[i], singles[trains[id].last]))
    }

    invariant every i in 0..at {
      every j in 0..i {
        if train_of[j] == train_of[i] { is_over_before(singles[j], singles[i]) }
      }
    }

    open.retain(id => single.start() - singles[trains[id].last].end() <= longest_train_pause)
    best = open
      .filter(id => can_follow(singles[trains[id].last], single))
      .min_by(id => (singles[trains[id].last].watts() - single.watts()).abs())
    if best is some(id) {
      trains[id].last = at
      trains[id].count += 1
      train_of.push(id)
    } else {
      open.push(trains.size)
      train_of.push(trains.size)
      trains.push(Train { first: at, last: at, count: 1 })
    }
  }

  List.filled_by(singles.size, at => {
    train = trains[train_of[at]]
    seconds = singles[train.last].end() - singles[train.first].start()
    if train.count >= fewest_train_bursts and seconds <= longest_train { train.first } else { at }
  })
}

fn can_follow(earlier: Run, later: Run) -> Bool {
  earlier.end() <= later.start() and is_same_load(earlier.watts(), later.watts())
}
