// Sorts each load's spells into occasions, which are separated by its rests.
import ./coverage { Coverage, never_runs_backward }
import ./patterns { Patterns, is_same_load }
import ./runs { Run, are_orderly, is_over_before }
import ./units { hour, minute }

// Anything briefer is more likely someone's habit with a kettle than part of a program.
const shortest_spell = 5 * minute

// A load that's seen to stay off for longer than this has finished one occasion. Nobody knows what
// ran in a gap, so only time that has readings counts.
const rest = 3 * hour

// Two runs of one load, by their positions, and the seconds between them, with any gaps.
// It's direct if no other spell of that load comes between them.
pub data Link { first: Size, second: Size, pause: Int, is_direct: Bool }

pub spec fn go_forward(links: [Link], runs: [Run]) -> Bool {
  every link in links {
    link.first < link.second < runs.size and is_over_before(runs[link.first], runs[link.second])
  }
}

// `links` has every two spells that share an occasion, in order of the first and then the second.
pub type Occasions {
  pub readonly links: List<Link>,
  followed: Set<Size>,  // the spells that have a later one in their occasion
}

// The runs have to be in the order in which they start.
pub fn Occasions.new(runs: [Run], coverage: Coverage) -> Occasions {
  claim go_forward(result.links, runs)

  links = links_within_occasions(runs, coverage)
  followed = Set.of(links.map(link => link.first))
  Occasions { links, followed }
}

fn links_within_occasions(runs: [Run], coverage: Coverage) -> List<Link> {
  claim go_forward(result, runs)

  // Just the spells of one occasion are linked, so a gap never passes for a rest.
  claim every link in result {
    share_occasion(runs[link.first], runs[link.second], coverage)
  }

  claim if are_orderly(runs) {
    every first in 0..runs.size { has_links(result, first, runs.size, runs, coverage) }
  }

  proof never_runs_backward(coverage)
  var links = List<Link>()
  for first, earlier in runs {
    if not is_spell(earlier) { continue }
    (end, watts) = (earlier.end(), earlier.watts())
    rested_at = coverage.seconds_before(end) + rest
    for second in first + 1..runs.size {
      invariant if are_orderly(runs) {
        every done in 0..first { has_links(links, done, runs.size, runs, coverage) }
      }

      invariant has_links(links, first, second, runs, coverage)

      later = runs[second]
      if coverage.seconds_before(later.start()) > rested_at { break }
      pause = later.start() - end
      if pause >= 0 and is_same_load(watts, later.watts()) and is_spell(later) {
        links.push(Link { first, second, pause, is_direct: links.last()?.first != first })
      }
    }
  }

  links
}

// They're spells of one load, and at most three hours of the time between them have readings.
spec fn share_occasion(earlier: Run, later: Run, coverage: Coverage) -> Bool {
  is_spell(earlier)
    and is_spell(later)
    and is_same_load(earlier.watts(), later.watts())
    and earlier.end() <= later.start()
    and coverage.read_before(later.start()) - coverage.read_before(earlier.end()) <= 3 * 3600
}

// The run at `first` is linked to each later one of its occasion, before the position `end`.
spec fn has_links(links: [Link], first: Int, end: Int, runs: [Run], coverage: Coverage) -> Bool {
  every second in first + 1..end {
    if share_occasion(runs[first], runs[second], coverage) {
      any link in links { link.first == first and link.second == second }
    }
  }
}

fn is_spell(run: Run) -> Bool { run.period().seconds() >= shortest_spell }

// Whether the load takes a rest between the first of these sightings of a pause and the last.
pub fn Occasions.has_rest_among(self, sightings: [Link], runs: [Run]) -> Bool {
  watts = runs[sightings[0].first].watts()
  for at in sightings[0].second..sightings[sightings.size - 1].first {
    is_last_spell = is_spell(runs[at]) and not @followed.has(at)
    if is_last_spell and is_same_load(watts, runs[at].watts()) { return true }
  }

  false
}

// Some spells, and how many of them are neither the first nor the last of their occasion.
data Tally { spells: Int = 0, flanked: Int = 0 }

fn Tally.add(edit self, spells: [Size], flanked: Set<Size>) {
  @spells += spells.size
  @flanked += spells.count(at => flanked.has(at))
}

// One occasion is this full from eight spells on.
fn Tally.is_mostly_flanked(self) -> Bool { 4 * @flanked >= 3 * @spells }

// Whether each pattern is like a fridge's, which keeps a regular pause too, but is seldom first or
// last. Nor is a program's middle spell, so the rest of its occasions' spells have to agree.
pub fn Occasions.find_endless(self, runs: [Run], grouping: Patterns) -> List<Bool> {
  flanked = Set.of(@links.map(link => link.second).filter(at => @followed.has(at)))
  var own = List.filled(grouping.typical.size, Tally {})
  var with_others = List.filled(grouping.typical.size, Tally {})
  for occasion in @spells_of_each(runs) {
    for pattern, spells in occasion.group_by(at => grouping.of_run[at]) {
      own[pattern].add(spells, flanked)
      with_others[pattern].add(occasion, flanked)
    }
  }

  List.filled_by(
    own.size,
    at => own[at].is_mostly_flanked() and with_others[at].is_mostly_flanked(),
  )
}

// The positions of each occasion's spells.
fn Occasions.spells_of_each(self, runs: [Run]) -> List<List<Size>> {
  positions: List<Size> = List.filled_by(runs.size, at => at)
  var first_of = copy positions
  for link in @links {
    first_of[link.second] = min(first_of[link.second], first_of[link.first])
  }

  positions.filter(at => is_spell(runs[at])).group_by(at => first_of[at]).values()
}
