// Finds the sudden changes in a power log.
//
// The log is cut into plateaus wherever one reading jumps from the last. Those that are too brief
// to be a state of the house, such as a motor's starting surge, are passed over, and a step is the
// difference between the plateaus that remain. So slow drift is never a step.
import ./meter { Span, are_in_order }
import ./units { Second, Watts, day, lowest_for_share, minute }

// A plateau that's briefer than this, in seconds, is a surge or part of an edge.
const settling_time = 15

// A plateau's level is measured over about this many seconds beside the step.
const level_time = 30

// An edge's halfway reading lasts at most this many seconds: a minute, with room to be logged late.
const longest_halfway = 75

pub data Step {
  time: Second,
  before: Watts,
  after: Watts,
  lowest: Watts,  // the lowest reading since the last step or gap, apart from the edges themselves
  stretch: Size,  // how many gaps the log has before this step
}

// This is positive for a switch-on, and negative for a switch-off.
pub fn Step.change(self) -> Int { @after - @before }

// The spans from `first` up to, but not including, `end`.
data Plateau { first: Size, end: Size }

// The usual seconds between readings on each day, since a meter's settings may change. It's the
// median by time, because a meter that logs each change has most readings in its busiest minutes.
type Pace { interval_by_day: Map<Int, Int> }

fn Pace.new(spans: [Span]) -> Pace {
  var interval_by_day = Map<Int, Int>()
  for that_day in spans.chunks_by(span => span.start.floor_div(day)) {
    var seconds_at = Map<Int, Int>()
    for span in that_day {
      seconds_at.get_or_insert(span.seconds(), 0) += span.seconds()
    }

    interval = lowest_for_share(seconds_at, 2) else panic("the day has a span")
    interval_by_day[that_day[0].start.floor_div(day)] = interval
  }

  Pace { interval_by_day }
}

fn Pace.interval(self, span: Span) -> Int {
  @interval_by_day.get(span.start.floor_div(day)) else panic("it's from this log")
}

// Whether the next reading came so early that a change, and not the meter's clock, set it off.
fn Pace.is_cut_short(self, span: Span) -> Bool { 3 * span.seconds() <= 2 * @interval(span) }

// Whether one reading lasts long enough here to pass for a level, though it may be half of an edge.
fn Pace.is_slow(self, span: Span) -> Bool {
  settling_time <= @interval(span) <= longest_halfway and not @is_cut_short(span)
}

pub spec fn are_in_time_order(steps: [Step]) -> Bool {
  every i in 0..steps.size {
    every j in 0..i { steps[j].time < steps[i].time }
  }
}

pub spec fn is_at_reading(time: Int, spans: [Span]) -> Bool {
  any span in spans { span.start == time }
}

// Whether each span that starts after `start`, and no later than `end`, directly follows another.
pub spec fn has_no_gap(spans: [Span], start: Int, end: Int) -> Bool {
  every at in 1..spans.size {
    if start < spans[at].start <= end { spans[at - 1].end == spans[at].start }
  }
}

// A step's `lowest` is a reading from before it, and since any earlier step.
pub spec fn have_lows_from(steps: [Step], spans: [Span]) -> Bool {
  every i in 0..steps.size {
    any span in spans {
      span.watts == steps[i].lowest
        and span.start < steps[i].time
        and every j in 0..i { steps[j].time <= span.start }
    }
  }
}

// Returns the changes of at least `min_step`, in order of time.
pub fn find(spans: [Span], min_step: Watts) -> List<Step> {
  proved require are_in_order(spans)
  claim are_in_time_order(result)
  claim every step in result {
    step.change().abs() >= min_step and is_at_reading(step.time, spans)
  }

  // Two steps of one stretch have no gap between them.
  claim every a in result {
    every b in result {
      if a.stretch == b.stretch { has_no_gap(spans, a.time, b.time) }
    }
  }

  // Those of two stretches do have one.
  claim every a in result {
    every b in result {
      if a.time < b.time and has_no_gap(spans, a.time, b.time) { a.stretch == b.stretch }
    }
  }

  claim have_lows_from(result, spans)

  pace = Pace(spans)
  var steps = List<Step>(), first = 0, stretch = 0
  for end in 1..spans.size + 1 {
    invariant every at in first + 1..min(end, spans.size) { spans[at - 1].end == spans[at].start }
    invariant every step in steps {
      first > 0 and step.time <= spans[first - 1].start and step.stretch < stretch
    }

    invariant have_lows_from(steps, spans)
    invariant first == 0 or first == spans.size or spans[first - 1].end != spans[first].start

    if end < spans.size and spans[end - 1].end == spans[end].start { continue }
    steps.append(find_in_stretch(spans[first..end], min_step, pace, stretch))
    first = end
    stretch += 1
  }

  steps
}

fn find_in_stretch(spans: [Span], min_step: Watts, pace: Pace, stretch: Size) -> List<Step> {
  proved require are_in_order(spans)
  claim are_in_time_order(result)
  claim every step in result {
    step.change().abs() >= min_step and is_at_reading(step.time, spans) and step.stretch == stretch
  }

  claim have_lows_from(result, spans)

  steady = steady_plateaus(spans, min_step, pace)
  var steps = List<Step>(), since = 0
  for at in 1..steady.size {
    invariant are_in_time_order(steps)
    invariant since == 0 or since <= steady[at - 1].first
    invariant every step in steps { step.time <= spans[since].start }
    invariant have_lows_from(steps, spans)

    (left, right) = (steady[at - 1], steady[at])
    before = final_level(spans[left.first..left.end])
    after = initial_level(spans[right.first..right.end])
    if (after - before).abs() < min_step { continue }

    time = steepest_change(spans[left.end - 1..right.first + 1], (after - before).sign())
    lowest = spans[since..left.end].min_by(span => span.watts) else panic("a plateau has a span")
    steps.push(Step { time, before, after, lowest: lowest.watts, stretch })
    since = right.first
  }

  steps
}

fn steady_plateaus(spans: [Span], min_step: Watts, pace: Pace) -> List<Plateau> {
  claim every plateau in result { plateau.first < plateau.end <= spans.size }
  claim every i in 0..result.size {
    every j in 0..i { result[j].end <= result[i].first }
  }

  // A wobble would bury a slow meter's halfway readings, if it has any. Otherwise it does no harm.
  is_slow = spans.any(span => pace.is_slow(span))
  var plateaus = cut(spans, min_step, pace, ignores_wobble: is_slow)
  is_averaging = seems_to_average(spans, plateaus, min_step, pace)
  if is_slow and not is_averaging { plateaus = cut(spans, min_step, pace, ignores_wobble: false) }
  plateaus.filter(plateau => {
    seconds = spans[plateau.end - 1].end - spans[plateau.first].start
    seconds >= settling_time and not (is_averaging and is_halfway(spans, plateau, pace))
  })
}

fn cut(spans: [Span], min_step: Watts, pace: Pace, ignores_wobble: Bool) -> List<Plateau> {
  require not spans.is_empty()
  claim every plateau in result { plateau.first < plateau.end <= spans.size }
  claim every i in 0..result.size {
    every j in 0..i { result[j].end <= result[i].first }
  }

  jumps = find_jumps(spans, min_step, pace, ignores_wobble)
  var plateaus = List<Plateau>(), first = 0
  for at, jump in jumps {
    if is_chatter(jumps, at) { continue }
    plateaus.push(Plateau { first, end: jump.span })
    first = jump.span
  }

  plateaus.push(Plateau { first, end: spans.size })
  plateaus
}

// A meter that averages over each interval shows most edges with a reading halfway up. On any
// other meter such a reading is rare, and means that two things were switched in turn.
fn seems_to_average(spans: [Span], plateaus: [Plateau], min_step: Watts, pace: Pace) -> Bool {
  // A wobble can hide that reading in a small edge, so the other edges may also decide alone.
  clear = plateaus.filter(plateau => not follows_faint_edge(spans, plateau, min_step, pace))
  are_often_halfway(spans, plateaus, pace) or are_often_halfway(spans, clear, pace)
}

fn are_often_halfway(spans: [Span], plateaus: [Plateau], pace: Pace) -> Bool {
  4 * plateaus.count(plateau => is_halfway(spans, plateau, pace)) > plateaus.size
}

// Whether the edge into this plateau is at most five times the wobble. A spike of one reading has
// no edge, and shows that the noise is more than a wobble.
fn follows_faint_edge(spans: [Span], plateau: Plateau, min_step: Watts, pace: Pace) -> Bool {
  at = plateau.first
  if at == 0 or not pace.is_slow(spans[at - 1]) { return false }
  is_spike = plateau.end == at + 1 and not is_halfway(spans, plateau, pace)
  edge = change_at(spans, at).abs() + other_half(spans, at, min_step)
  not is_spike and edge <= 5 * wobble(spans, at, min_step)
}

// How the span at position `span` differs from the one before it.
data Jump { span: Size, time: Second, change: Int }

fn find_jumps(spans: [Span], min_step: Watts, pace: Pace, ignores_wobble: Bool) -> List<Jump> {
  claim every jump in result { 0 < jump.span < spans.size }
  claim every i in 0..result.size {
    every j in 0..i { result[j].span < result[i].span }
  }

  var jumps = List<Jump>()
  for at in 1..spans.size {
    if not is_jump(spans, at, min_step, pace, ignores_wobble) { continue }
    jumps.push(Jump { span: at, time: spans[at].start, change: change_at(spans, at) })
  }

  jumps
}

fn change_at(spans: [Span], at: Size) -> Int { spans[at].watts - spans[at - 1].watts }

// Half a step is enough, since an edge may be spread over two readings.
fn is_jump(spans: [Span], at: Size, min_step: Watts, pace: Pace, ignores_wobble: Bool) -> Bool {
  size = change_at(spans, at).abs()
  if 2 * size < min_step { return false }
  allows_for_wobble = ignores_wobble and pace.is_slow(spans[at - 1])

  // A change that's no larger than the wobble around it is more of that, even beside an edge.
  if allows_for_wobble and size < min_step and size <= wobble(spans, at, min_step) { return false }
  bar = 4 * jitter(spans, at, pace)
  if size > bar { return true }

  // If the jitter is only a wobble, it's enough that the whole edge stands out.
  allows_for_wobble
    and size + other_half(spans, at, min_step) > bar
    and largest_lone_change(spans, at, min_step, limit: bar) < min_step
}

// How far the power moves the same way just before or after `at`, or 0 if that's under half a step.
fn other_half(spans: [Span], at: Size, min_step: Watts) -> Int {
  direction = change_at(spans, at).sign()
  earlier = if at > 1 { direction * change_at(spans, at - 1) } else { 0 }
  later = if at + 1 < spans.size { direction * change_at(spans, at + 1) } else { 0 }
  if 2 * max(earlier, later) >= min_step { max(earlier, later) } else { 0 }
}

// How far readings swing around here, by less than a step.
fn wobble(spans: [Span], at: Size, min_step: Watts) -> Int {
  largest_lone_change(spans, at, min_step, limit: min_step - 1)
}

// The largest change around here, of up to `limit` watts, that isn't half of an edge.
fn largest_lone_change(spans: [Span], at: Size, min_step: Watts, limit: Int) -> Int {
  var largest = 0
  for near in max(at - 15, 1)..min(at + 16, spans.size) {
    size = change_at(spans, near).abs()
    if largest < size <= limit and other_half(spans, near, min_step) == 0 { largest = size }
  }

  largest
}

// How much readings usually differ around here. This is 0 where there are too few readings to tell
// jitter from steps.
fn jitter(spans: [Span], at: Size, pace: Pace) -> Int {
  var differences = List<Int>()
  for near in max(at - 15, 1)..min(at + 16, spans.size) {
    if (spans[near].start - spans[at].start).abs() > 3 * minute { continue }
    (before, after) = (spans[near - 1], spans[near])
    is_still = held_still(before, pace) or held_still(after, pace)
    differences.push(if is_still { 0 } else { (after.watts - before.watts).abs() })
  }

  if differences.size < 10 { 0 } else { median(differences) }
}

// A meter that logs each change shows that the power is still by logging nothing for a while.
fn held_still(span: Span, pace: Pace) -> Bool {
  span.seconds() >= settling_time and pace.is_cut_short(span)
}

// Whether the power keeps going up and down around here, as when a drum stops and starts, and this
// jump doesn't stand out from the rest.
fn is_chatter(jumps: [Jump], at: Size) -> Bool {
  neighbors = jumps[max(at - 15, 0)..min(at + 16, jumps.size)]
  near = neighbors.filter(jump => (jump.time - jumps[at].time).abs() <= minute)
  rises = near.count(jump => jump.change > 0)
  min(rises, near.size - rises) >= 4
    and jumps[at].change.abs() <= 3 * median(near.map(jump => jump.change.abs()))
}

// Whether this is a single, short reading on the meter's clock that lies between its neighbors.
fn is_halfway(spans: [Span], plateau: Plateau, pace: Pace) -> Bool {
  at = plateau.first
  if plateau.end != at + 1 or at == 0 or at == spans.size - 1 { return false }
  (before, here, after) = (spans[at - 1].watts, spans[at].watts, spans[at + 1].watts)
  spans[at].seconds() <= longest_halfway
    and not pace.is_cut_short(spans[at])
    and min(before, after) < here < max(before, after)
}

fn initial_level(plateau: [Span]) -> Watts {
  count = plateau.partition_point(span => span.start < plateau[0].start + level_time)
  median(plateau[..count].map(span => span.watts))
}

fn final_level(plateau: [Span]) -> Watts {
  end = plateau[plateau.size - 1].end
  first = plateau.partition_point(span => span.end <= end - level_time)
  median(plateau[first..].map(span => span.watts))
}

// When the power moved furthest in `direction`, which is 1 or -1.
fn steepest_change(edge: [Span], direction: Int) -> Second {
  claim any at in 1..edge.size { result == edge[at].start }

  var best = 1
  for at in 2..edge.size {
    invariant best >= 1

    change = edge[at].watts - edge[at - 1].watts
    if direction * change > direction * (edge[best].watts - edge[best - 1].watts) { best = at }
  }

  edge[best].start
}

fn median(take values: List<Int>) -> Int {
  values.sort()
  values[values.size / 2]
}
