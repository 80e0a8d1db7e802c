// Finds the spells that belong to one program, such as a dishwasher's wash and rinse.
//
// They are too far apart to be joined for being close. What gives them away is that one load comes
// back after the same pause, on one occasion after another.
import ./coverage { Coverage }
import ./occasions { Link, Occasions, go_forward }
import ./patterns { Patterns, Shape }
import ./runs { Run, can_lead }
import ./units { minute }

const longest_pause = 90 * minute

spec fn are_among(some_links: [Link], links: [Link]) -> Bool {
  every link in some_links { links.has(link) }
}

// Returns the leader of each run, for `runs.join`. It joins runs in twos, so a program with more
// spells takes more calls. The runs have to be in the order in which they start.
pub fn leaders(runs: [Run], coverage: Coverage) -> List<Size> {
  claim can_lead(result, runs)

  grouping = patterns.group(runs)
  occasions = Occasions(runs, coverage)
  members = count_members(grouping)
  is_endless = occasions.find_endless(runs, grouping)
  near = occasions.links.filter(link => {
    link.pause <= longest_pause
      and not is_endless[grouping.of_run[link.first]]
      and not is_endless[grouping.of_run[link.second]]
  })

  by_patterns = near.group_by(link => (grouping.of_run[link.first], grouping.of_run[link.second]))
  prove go_forward(near, runs)
  var proposals = pauses_of_repeated_chains(near, runs, grouping, members, occasions)
  for (first, second), candidates in by_patterns {
    invariant every proposal in proposals { go_forward(proposal, runs) }

    regular = with_commonest_pause(candidates)
    linked = if first == second { 2 * regular.size } else { regular.size }
    is_usual = is_more_than_chance(regular.size, linked, members[first], members[second])
    if is_usual and occasions.has_rest_among(regular, runs) { proposals.push(regular) }
  }

  var programs = List<Shape>()
  for pattern, shape in grouping.typical {
    if shape.bursts > 1 and members[pattern] > 1 { programs.push(shape) }
  }

  // The best attested pauses choose first, and of those the shortest.
  proposals.sort_by(regular => (-regular.size, regular[0].pause))
  prove every proposal in proposals { go_forward(proposal, runs) }
  attested = without_leaps(proposals.flat_map(proposal => proposal))
  known = near.filter(link => completes_known_program(link, runs, programs))
  prove go_forward(attested, runs) and go_forward(known, runs)
  leaders_of(without_reuse(attested + known), runs)
}

// A spell that keeps a regular pause with the next mustn't be joined to a later one, since those
// that it leapt over could never be added to the run.
fn without_leaps(links: [Link]) -> List<Link> {
  claim are_among(result, links)

  has_next = Set.of(links.filter(link => link.is_direct).map(link => link.first))
  links.filter(link => link.is_direct or not has_next.has(link.first))
}

// If several of a program's spells look alike, no one pause need account for half of them. But the
// whole chain recurs, pause for pause. Returns the sightings of each pause of such chains.
fn pauses_of_repeated_chains(
  links: [Link],
  runs: [Run],
  grouping: Patterns,
  members: [Int],
  occasions: Occasions,
) -> List<List<Link>> {
  claim every sightings in result { are_among(sightings, links) }

  by_patterns = chains(links).filter(chain => chain.size > 1).group_by(chain => {
    chain.map(link => grouping.of_run[link.first]) + [grouping.of_run[chain[chain.size - 1].second]]
  })

  var found = List<List<Link>>()
  for spells, alike in by_patterns {
    invariant every sightings in found { are_among(sightings, links) }

    prove every chain in alike { are_among(chain, links) }
    pauses =
      List.filled_by(spells.size - 1, at => with_commonest_pause(alike.map(chain => chain[at])))
    repeats = pauses.map(regular => regular.size).min() else panic("a chain has a pause")
    is_usual = spells.all(
      pattern => 2 * repeats * spells.count(other => other == pattern) >= members[pattern]
    )
    if is_usual and pauses.all(regular => occasions.has_rest_among(regular, runs)) {
      found.append(pauses)
    }
  }

  found
}

// Strings the direct links together, so that each starts at the spell where the last one ended.
fn chains(links: [Link]) -> List<List<Link>> {
  claim every chain in result { are_among(chain, links) }

  var found = List<List<Link>>(), ending_at = Map<Size, Size>()
  for link in links {
    if not link.is_direct { continue }
    at = ending_at.swap_remove(link.first) else found.size
    if at == found.size { found.push([]) }
    found[at].push(link)
    ending_at[link.second] = at
  }

  found
}

fn leaders_of(links: [Link], runs: [Run]) -> List<Size> {
  proved require go_forward(links, runs) and share_no_run(links)
  claim can_lead(result, runs)

  var leader_of: List<Size> = List.filled_by(runs.size, at => at)
  for done, link in links {
    invariant every at in 0..runs.size {
      leader_of[at] == at
        or any k in 0..done { links[k].second == at and links[k].first == leader_of[at] }
    }

    leader_of[link.second] = link.first
  }

  leader_of
}

spec fn share_no_run(links: [Link]) -> Bool {
  every i in 0..links.size {
    every j in 0..i {
      links[i].first != links[j].first
        and links[i].first != links[j].second
        and links[i].second != links[j].first
        and links[i].second != links[j].second
    }
  }
}

// How many runs each pattern has.
fn count_members(grouping: Patterns) -> List<Int> {
  var counts = List.filled(grouping.typical.size, 0)
  for pattern in grouping.of_run { counts[pattern] += 1 }
  counts
}

// A pause has to account for half of the runs of both patterns. After three sightings one is
// enough, since the other may also hold the runs of a different appliance.
fn is_more_than_chance(sightings: Int, linked: Int, first_runs: Int, second_runs: Int) -> Bool {
  2 * linked
    >= if sightings >= 3 { min(first_runs, second_runs) } else { max(first_runs, second_runs) }
}

// How far apart the shortest and longest sightings of one pause may be.
fn pause_spread(pause: Int) -> Int { 2 * minute + pause * 15 / 100 }

// Once a program has been found, it's recognized even in spells that were grouped with another
// appliance's, where they're too few to make a case of their own.
fn completes_known_program(link: Link, runs: [Run], programs: [Shape]) -> Bool {
  joined = Shape.of_run(Run { bursts: runs[link.first].bursts + runs[link.second].bursts })
  programs.any(program => {
    drift = (joined.seconds_paused() - program.seconds_paused()).abs()
    joined.bursts == program.bursts
      and joined.is_like(program)
      and 2 * drift <= pause_spread(program.seconds_paused())
  })
}

// Returns the largest set of links that have about the same pause, in order of time.
fn with_commonest_pause(links: [Link]) -> List<Link> {
  claim are_among(result, links)

  by_pause = links.sorted_by(link => link.pause)
  var best = (0, 0)
  for first, shortest in by_pause {
    limit = shortest.pause + pause_spread(shortest.pause)
    end = by_pause.partition_point(link => link.pause <= limit)
    if end - first > best.1 - best.0 { best = (first, end) }
  }

  without_reuse(by_pause[best.0..best.1].sorted_by(link => link.first))
}

// Leaves out each link that shares a run with one that was kept before it.
fn without_reuse(links: [Link]) -> List<Link> {
  claim share_no_run(result) and are_among(result, links)

  var kept = List<Link>(), used = Set<Size>()
  for link in links {
    invariant every earlier in kept { used.has(earlier.first) and used.has(earlier.second) }

    if used.has(link.first) or used.has(link.second) { continue }
    used.extend([link.first, link.second])
    kept.push(link)
  }

  kept
}
