// Finds the spells that belong to one program, such as a dishwasher's wash and rinse.
//
// They are too far apart to be joined for being close. What gives them away is that one load comes
// back after the same pause, on one occasion after another.
import ./coverage { Coverage, never_runs_backward }
import ./patterns { Patterns, Shape, is_same_load }
import ./runs { Run, are_orderly, can_lead, is_over_before }
import ./units { hour, minute }

const longest_pause = 90 * minute

// Anything briefer is more likely someone's habit with a kettle than part of a program.
const shortest_spell = 5 * minute

// A load that's seen to stay off for longer than this has finished one occasion. Nobody knows what
// ran in a gap, so only time that has readings counts.
const rest = 3 * hour

// Two runs of one load, by their positions, and the seconds between them, with any gaps.
// It's direct if no other spell of that load comes between them.
data Link { first: Size, second: Size, pause: Int, is_direct: Bool }

spec fn go_forward(links: [Link], runs: [Run]) -> Bool {
  every link in links {
    link.first < link.second < runs.size and is_over_before(runs[link.first], runs[link.second])
  }
}

spec fn are_among(some_links: [Link], links: [Link]) -> Bool {
  every link in some_links { links.has(link) }
}

// Returns the leader of each run, for `runs.join`. It joins runs in twos, so a program with more
// spells takes more calls. The runs have to be in the order in which they start.
pub fn leaders(runs: [Run], coverage: Coverage) -> List<Size> {
  claim can_lead(result, runs)

  grouping = patterns.group(runs)
  links = links_within_occasions(runs, coverage)
  followed = Set.of(links.map(link => link.first))
  members = count_members(grouping)
  is_endless = find_endless(links, runs, grouping, followed)
  near = links.filter(link => {
    link.pause <= longest_pause
      and not is_endless[grouping.of_run[link.first]]
      and not is_endless[grouping.of_run[link.second]]
  })

  by_patterns = near.group_by(link => (grouping.of_run[link.first], grouping.of_run[link.second]))
  prove go_forward(near, runs)
  var proposals = pauses_of_repeated_chains(near, runs, grouping, members, followed)
  for (first, second), candidates in by_patterns {
    invariant every proposal in proposals { go_forward(proposal, runs) }

    regular = with_commonest_pause(candidates)
    linked = if first == second { 2 * regular.size } else { regular.size }
    is_usual = is_more_than_chance(regular.size, linked, members[first], members[second])
    if is_usual and recurs(regular, runs, followed) { proposals.push(regular) }
  }

  var programs = List<Shape>()
  for pattern, shape in grouping.typical {
    if shape.bursts > 1 and members[pattern] > 1 { programs.push(shape) }
  }

  // The best attested pauses choose first, and of those the shortest.
  proposals.sort_by(regular => (-regular.size, regular[0].pause))
  prove every proposal in proposals { go_forward(proposal, runs) }
  attested = without_leaps(proposals.flat_map(proposal => proposal))
  known = near.filter(link => completes_known_program(link, runs, programs))
  prove go_forward(attested, runs) and go_forward(known, runs)
  leaders_of(without_reuse(attested + known), runs)
}

// A spell that keeps a regular pause with the next mustn't be joined to a later one, since those
// that it leapt over could never be added to the run.
fn without_leaps(links: [Link]) -> List<Link> {
  claim are_among(result, links)

  has_next = Set.of(links.filter(link => link.is_direct).map(link => link.first))
  links.filter(link => link.is_direct or not has_next.has(link.first))
}

// If several of a program's spells look alike, no one pause need account for half of them. But the
// whole chain recurs, pause for pause. Returns the sightings of each pause of such chains.
fn pauses_of_repeated_chains(
  links: [Link],
  runs: [Run],
  grouping: Patterns,
  members: [Int],
  followed: Set<Size>,
) -> List<List<Link>> {
  claim every sightings in result { are_among(sightings, links) }

  by_patterns = chains(links).filter(chain => chain.size > 1).group_by(chain => {
    chain.map(link => grouping.of_run[link.first]) + [grouping.of_run[chain[chain.size - 1].second]]
  })

  var found = List<List<Link>>()
  for spells, alike in by_patterns {
    invariant every sightings in found { are_among(sightings, links) }

    prove every chain in alike { are_among(chain, links) }
    pauses =
      List.filled_by(spells.size - 1, at => with_commonest_pause(alike.map(chain => chain[at])))
    repeats = pauses.map(regular => regular.size).min() else panic("a chain has a pause")
    is_usual = spells.all(
      pattern => 2 * repeats * spells.count(other => other == pattern) >= members[pattern]
    )
    if is_usual and pauses.all(regular => recurs(regular, runs, followed)) { found.append(pauses) }
  }

  found
}

// Strings the direct links together, so that each starts at the spell where the last one ended.
fn chains(links: [Link]) -> List<List<Link>> {
  claim every chain in result { are_among(chain, links) }

  var found = List<List<Link>>(), ending_at = Map<Size, Size>()
  for link in links {
    if not link.is_direct { continue }
    at = ending_at.swap_remove(link.first) else found.size
    if at == found.size { found.push([]) }
    found[at].push(link)
    ending_at[link.second] = at
  }

  found
}

fn leaders_of(links: [Link], runs: [Run]) -> List<Size> {
  proved require go_forward(links, runs) and share_no_run(links)
  claim can_lead(result, runs)

  var leader_of: List<Size> = List.filled_by(runs.size, at => at)
  for done, link in links {
    invariant every at in 0..runs.size {
      leader_of[at] == at
        or any k in 0..done { links[k].second == at and links[k].first == leader_of[at] }
    }

    leader_of[link.second] = link.first
  }

  leader_of
}

spec fn share_no_run(links: [Link]) -> Bool {
  every i in 0..links.size {
    every j in 0..i {
      links[i].first != links[j].first
        and links[i].first != links[j].second
        and links[i].second != links[j].first
        and links[i].second != links[j].second
    }
  }
}

fn links_within_occasions(runs: [Run], coverage: Coverage) -> List<Link> {
  claim go_forward(result, runs)

  // Just the spells of one occasion are linked, so a gap never passes for a rest.
  claim every link in result {
    share_occasion(runs[link.first], runs[link.second], coverage)
  }

  claim if are_orderly(runs) {
    every first in 0..runs.size { has_links(result, first, runs.size, runs, coverage) }
  }

  proof never_runs_backward(coverage)
  var links = List<Link>()
  for first, earlier in runs {
    if not is_spell(earlier) { continue }
    (end, watts) = (earlier.end(), earlier.watts())
    rested_at = coverage.seconds_before(end) + rest
    for second in first + 1..runs.size {
      invariant if are_orderly(runs) {
        every done in 0..first { has_links(links, done, runs.size, runs, coverage) }
      }

      invariant has_links(links, first, second, runs, coverage)

      later = runs[second]
      if coverage.seconds_before(later.start()) > rested_at { break }
      pause = later.start() - end
      if pause >= 0 and is_same_load(watts, later.watts()) and is_spell(later) {
        links.push(Link { first, second, pause, is_direct: links.last()?.first != first })
      }
    }
  }

  links
}

// They're spells of one load, and at most three hours of the time between them have readings.
spec fn share_occasion(earlier: Run, later: Run, coverage: Coverage) -> Bool {
  is_spell(earlier)
    and is_spell(later)
    and is_same_load(earlier.watts(), later.watts())
    and earlier.end() <= later.start()
    and coverage.read_before(later.start()) - coverage.read_before(earlier.end()) <= 3 * 3600
}

// The run at `first` is linked to each later one of its occasion, before the position `end`.
spec fn has_links(links: [Link], first: Int, end: Int, runs: [Run], coverage: Coverage) -> Bool {
  every second in first + 1..end {
    if share_occasion(runs[first], runs[second], coverage) {
      any link in links { link.first == first and link.second == second }
    }
  }
}

fn is_spell(run: Run) -> Bool { run.period().seconds() >= shortest_spell }

// How many runs each pattern has.
fn count_members(grouping: Patterns) -> List<Int> {
  var counts = List.filled(grouping.typical.size, 0)
  for pattern in grouping.of_run { counts[pattern] += 1 }
  counts
}

// Some spells, and how many of them are neither the first nor the last of their occasion.
data Tally { spells: Int = 0, flanked: Int = 0 }

fn Tally.add(edit self, spells: [Size], flanked: Set<Size>) {
  @spells += spells.size
  @flanked += spells.count(at => flanked.has(at))
}

// One occasion is this full from eight spells on.
fn Tally.is_mostly_flanked(self) -> Bool { 4 * @flanked >= 3 * @spells }

// Whether each pattern is like a fridge's, which keeps a regular pause too, but is seldom first or
// last. Nor is a program's middle spell, so the rest of its occasions' spells have to agree.
fn find_endless(links: [Link], runs: [Run], grouping: Patterns, followed: Set<Size>) -> List<Bool> {
  flanked = Set.of(links.map(link => link.second).filter(at => followed.has(at)))
  var own = List.filled(grouping.typical.size, Tally {})
  var with_others = List.filled(grouping.typical.size, Tally {})
  for occasion in occasions(links, runs) {
    for pattern, spells in occasion.group_by(at => grouping.of_run[at]) {
      own[pattern].add(spells, flanked)
      with_others[pattern].add(occasion, flanked)
    }
  }

  List.filled_by(
    own.size,
    at => own[at].is_mostly_flanked() and with_others[at].is_mostly_flanked(),
  )
}

// The positions of each occasion's spells.
fn occasions(links: [Link], runs: [Run]) -> List<List<Size>> {
  positions: List<Size> = List.filled_by(runs.size, at => at)
  var first_of = copy positions
  for link in links {
    first_of[link.second] = min(first_of[link.second], first_of[link.first])
  }

  positions.filter(at => is_spell(runs[at])).group_by(at => first_of[at]).values()
}

// A pause has to account for half of the runs of both patterns. After three sightings one is
// enough, since the other may also hold the runs of a different appliance.
fn is_more_than_chance(sightings: Int, linked: Int, first_runs: Int, second_runs: Int) -> Bool {
  2 * linked
    >= if sightings >= 3 { min(first_runs, second_runs) } else { max(first_runs, second_runs) }
}

// How far apart the shortest and longest sightings of one pause may be.
fn pause_spread(pause: Int) -> Int { 2 * minute + pause * 15 / 100 }

// Once a program has been found, it's recognized even in spells that were grouped with another
// appliance's, where they're too few to make a case of their own.
fn completes_known_program(link: Link, runs: [Run], programs: [Shape]) -> Bool {
  joined = Shape.of_run(Run { bursts: runs[link.first].bursts + runs[link.second].bursts })
  programs.any(program => {
    drift = (joined.seconds_paused() - program.seconds_paused()).abs()
    joined.bursts == program.bursts
      and joined.is_like(program)
      and 2 * drift <= pause_spread(program.seconds_paused())
  })
}

// Returns the largest set of links that have about the same pause, in order of time.
fn with_commonest_pause(links: [Link]) -> List<Link> {
  claim are_among(result, links)

  by_pause = links.sorted_by(link => link.pause)
  var best = (0, 0)
  for first, shortest in by_pause {
    limit = shortest.pause + pause_spread(shortest.pause)
    end = by_pause.partition_point(link => link.pause <= limit)
    if end - first > best.1 - best.0 { best = (first, end) }
  }

  without_reuse(by_pause[best.0..best.1].sorted_by(link => link.first))
}

// Leaves out each link that shares a run with one that was kept before it.
fn without_reuse(links: [Link]) -> List<Link> {
  claim share_no_run(result) and are_among(result, links)

  var kept = List<Link>(), used = Set<Size>()
  for link in links {
    invariant every earlier in kept { used.has(earlier.first) and used.has(earlier.second) }

    if used.has(link.first) or used.has(link.second) { continue }
    used.extend([link.first, link.second])
    kept.push(link)
  }

  kept
}

// Whether the load takes a rest between the first of these links and the last.
fn recurs(links: [Link], runs: [Run], followed: Set<Size>) -> Bool {
  watts = runs[links[0].first].watts()
  for at in links[0].second..links[links.size - 1].first {
    is_last_spell = is_spell(runs[at]) and not followed.has(at)
    if is_last_spell and is_same_load(watts, runs[at].watts()) { return true }
  }

  false
}
