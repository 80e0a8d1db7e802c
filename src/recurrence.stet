// Finds the spells that belong to one program, such as a dishwasher's wash and rinse.
//
// They are too far apart to be joined for being close, so one of three things has to give them
// away. Each is a reason to link two spells of one occasion.
// - A repeated pause: the load comes back after the same pause, on one occasion after another.
// - A repeated chain: a whole series of pauses does that, though none would count by itself.
// - A familiar program: together, the two look like runs that were joined in an earlier round.
//
// Links compete for their spells. Those that were repeated go first, and the familiar ones last.
import ./coverage { Coverage }
import ./occasions { Link, Occasions, go_forward }
import ./patterns { Patterns, Shape }
import ./runs { Run, can_lead }
import ./units { minute }

const longest_pause = 90 * minute

// The links that have about the same pause between the same two patterns, in order of time.
type Sightings = List<Link>

// What the links are judged by.
data Survey {
  runs: [Run],
  occasions: Occasions,
  grouping: Patterns,
  members: List<Int>,  // how many runs each pattern has
}

spec fn are_among(some_links: [Link], links: [Link]) -> Bool {
  every link in some_links { links.has(link) }
}

// Returns the leader of each run, for `runs.join`. It joins runs in twos, so a program with more
// spells takes more rounds. The runs have to be in the order in which they start.
pub fn leaders(runs: [Run], coverage: Coverage) -> List<Size> {
  claim can_lead(result, runs)

  survey = Survey(runs, coverage)
  links = survey.possible_links()
  repeated = best_first(survey.repeated_chains(links) + survey.repeated_pauses(links))
  chosen = without_reuse(without_leaps(repeated) + survey.familiar_programs(links))
  leaders_of(chosen, runs)
}

fn Survey.new(runs: [Run], coverage: Coverage) -> Survey {
  claim go_forward(result.occasions.links, runs)

  grouping = patterns.group(runs)
  var members = List.filled(grouping.typical.size, 0)
  for pattern in grouping.of_run { members[pattern] += 1 }
  Survey { runs, occasions: Occasions(runs, coverage), grouping, members }
}

fn Survey.pattern_of(self, run: Size) -> Size { @grouping.of_run[run] }

// The links that could be within a program: its pauses aren't long, and its spells aren't endless.
fn Survey.possible_links(self) -> List<Link> {
  claim are_among(result, @occasions.links)

  is_endless = @occasions.find_endless(@runs, @grouping)
  @occasions.links.filter(link => {
    link.pause <= longest_pause
      and not is_endless[@pattern_of(link.first)]
      and not is_endless[@pattern_of(link.second)]
  })
}

// For each two patterns, their commonest pause, if it recurs too often to be chance.
fn Survey.repeated_pauses(self, links: [Link]) -> List<Sightings> {
  claim every sightings in result { are_among(sightings, links) }

  by_patterns = links.group_by(link => (@pattern_of(link.first), @pattern_of(link.second)))
  var found = List<Sightings>()
  for (first, second), alike in by_patterns {
    commonest = with_commonest_pause(alike)
    is_usual = @is_more_than_chance([first, second], commonest.size)
    if is_usual and @recurs(commonest) { found.push(commonest) }
  }

  found
}

// If several of a program's spells look alike, no one pause need account for half of them. But the
// whole chain recurs, pause for pause. Returns each pause of such chains.
fn Survey.repeated_chains(self, links: [Link]) -> List<Sightings> {
  claim every sightings in result { are_among(sightings, links) }

  by_patterns = chains(links).filter(chain => chain.size > 1).group_by(chain => {
    chain.map(link => @pattern_of(link.first)) + [@pattern_of(chain[chain.size - 1].second)]
  })

  var found = List<Sightings>()
  for spells, alike in by_patterns {
    invariant every sightings in found { are_among(sightings, links) }

    prove every chain in alike { are_among(chain, links) }
    pauses =
      List.filled_by(spells.size - 1, at => with_commonest_pause(alike.map(chain => chain[at])))
    repeats = pauses.map(sightings => sightings.size).min() else panic("a chain has a pause")
    if @is_more_than_chance(spells, repeats) and pauses.all(sightings => @recurs(sightings)) {
      found.append(pauses)
    }
  }

  found
}

// Once a program has been found, it's recognized even in spells that were grouped with another
// appliance's, where they're too few to make a case of their own.
fn Survey.familiar_programs(self, links: [Link]) -> List<Link> {
  claim are_among(result, links)

  var programs = List<Shape>()
  for pattern, shape in @grouping.typical {
    if shape.bursts > 1 and @members[pattern] > 1 { programs.push(shape) }
  }

  links.filter(link => {
    joined = Shape.of_run(Run { bursts: @runs[link.first].bursts + @runs[link.second].bursts })
    programs.any(program => is_same_program(joined, program))
  })
}

fn is_same_program(joined: Shape, program: Shape) -> Bool {
  drift = (joined.seconds_paused() - program.seconds_paused()).abs()
  joined.bursts == program.bursts
    and joined.is_like(program)
    and 2 * drift <= pause_spread(program.seconds_paused())
}

// `spells` has the pattern of each spell in a pair or a chain that was seen `repeats` times. Those
// have to account for half of each pattern's runs. Once a pair is seen three times, one pattern is
// enough, since the other may also hold the runs of a different appliance.
fn Survey.is_more_than_chance(self, spells: [Size], repeats: Int) -> Bool {
  accounted = spells.count(pattern => {
    2 * repeats * spells.count(other => other == pattern) >= @members[pattern]
  })

  accounted >= if spells.size == 2 and repeats >= 3 { 1 } else { spells.size }
}

// Whether the pause was seen on more than one occasion.
fn Survey.recurs(self, sightings: Sightings) -> Bool { @occasions.has_rest_among(sightings, @runs) }

// The links of the pauses that were seen most often come first, and of those the shortest.
fn best_first(take pauses: List<Sightings>) -> List<Link> {
  claim every link in result {
    any sightings in old pauses { sightings.has(link) }
  }

  pauses.sort_by(sightings => (-sightings.size, sightings[0].pause))
  pauses.flat_map(sightings => sightings)
}

// A spell that keeps a regular pause with the next mustn't be joined to a later one, since those
// that it leapt over could never be added to the run.
fn without_leaps(links: [Link]) -> List<Link> {
  claim are_among(result, links)

  has_next = Set.of(links.filter(link => link.is_direct).map(link => link.first))
  links.filter(link => link.is_direct or not has_next.has(link.first))
}

// Strings the direct links together, so that each starts at the spell where the last one ended.
fn chains(links: [Link]) -> List<List<Link>> {
  claim every chain in result { are_among(chain, links) }

  var found = List<List<Link>>(), ending_at = Map<Size, Size>()
  for link in links {
    if not link.is_direct { continue }
    at = ending_at.swap_remove(link.first) else found.size
    if at == found.size { found.push([]) }
    found[at].push(link)
    ending_at[link.second] = at
  }

  found
}

// How far apart the shortest and longest sightings of one pause may be.
fn pause_spread(pause: Int) -> Int { 2 * minute + pause * 15 / 100 }

// Returns the largest set of links that have about the same pause, in order of time.
fn with_commonest_pause(links: [Link]) -> Sightings {
  claim are_among(result, links)

  by_pause = links.sorted_by(link => link.pause)
  var best = (0, 0)
  for first, shortest in by_pause {
    limit = shortest.pause + pause_spread(shortest.pause)
    end = by_pause.partition_point(link => link.pause <= limit)
    if end - first > best.1 - best.0 { best = (first, end) }
  }

  without_reuse(by_pause[best.0..best.1].sorted_by(link => link.first))
}

// Leaves out each link that shares a run with one that was kept before it.
fn without_reuse(links: [Link]) -> List<Link> {
  claim share_no_run(result) and are_among(result, links)

  var kept = List<Link>(), used = Set<Size>()
  for link in links {
    invariant every earlier in kept { used.has(earlier.first) and used.has(earlier.second) }

    if used.has(link.first) or used.has(link.second) { continue }
    used.extend([link.first, link.second])
    kept.push(link)
  }

  kept
}

spec fn share_no_run(links: [Link]) -> Bool {
  every i in 0..links.size {
    every j in 0..i {
      links[i].first != links[j].first
        and links[i].first != links[j].second
        and links[i].second != links[j].first
        and links[i].second != links[j].second
    }
  }
}

fn leaders_of(links: [Link], runs: [Run]) -> List<Size> {
  proved require go_forward(links, runs) and share_no_run(links)
  claim can_lead(result, runs)

  var leader_of: List<Size> = List.filled_by(runs.size, at => at)
  for done, link in links {
    invariant every at in 0..runs.size {
      leader_of[at] == at
        or any k in 0..done { links[k].second == at and links[k].first == leader_of[at] }
    }

    leader_of[link.second] = link.first
  }

  leader_of
}
