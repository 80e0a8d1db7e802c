// Tells the jumps in a log, where something may have switched, from three kinds of noise.
//
// - Jitter is how much one reading usually differs from the last. It's the median change over a few
//   minutes, and may be of any size. A change has to stand out from it to be a jump.
// - Wobble is how far readings swing without making a step, on a slow meter, which reads every 15
//   to 75 seconds. It's the largest such change, and not the median, since any one swing would make
//   a plateau. It only matters if the meter averages, where it hides the readings within an edge.
// - Chatter is real switching that's too fast to follow, as when a drum stops and starts. The other
//   two are measured among readings, but this is measured among the jumps that they let through.
import ./meter { Span }
import ./pace { Pace, settling_time }
import ./units { Second, Watts, median, minute }

// Each kind is measured over at most this many readings, or jumps, on either side.
const reach = 15

// Jitter is measured within this time of a change. With fewer readings than this in that time, it
// can't be told from steps.
const jitter_time = 3 * minute
const fewest_for_jitter = 10

// A jump is over this many times the jitter. Half of all random changes are over the median, but
// with bell-shaped noise, under one in a hundred is over four times it.
const jitter_factor = 4

// It's chatter if the power rises this many times, and falls as many, within this time of a jump.
const fewest_chatter_turns = 4
const chatter_time = minute

// A jump stands out from chatter if it's over this many times the median jump. Two of the chatter's
// own changes in one reading make twice that, so this leaves a margin.
const chatter_factor = 3

// How the span at position `span` differs from the one before it.
pub data Jump { span: Size, time: Second, change: Int }

pub fn change_at(spans: [Span], at: Size) -> Int { spans[at].watts - spans[at - 1].watts }

// Whether the change into the span at `at` is large enough, and stands out from the jitter.
pub fn is_jump(spans: [Span], at: Size, min_step: Watts, pace: Pace) -> Bool {
  size = change_at(spans, at).abs()
  is_half_a_step(size, min_step) and size > jitter_limit(spans, at, pace)
}

// The same for a meter that averages, whose wobble mustn't make a jump or hide half of an edge.
pub fn is_jump_amid_wobble(spans: [Span], at: Size, min_step: Watts, pace: Pace) -> Bool {
  size = change_at(spans, at).abs()
  if not is_half_a_step(size, min_step) { return false }
  if not pace.is_slow(spans[at - 1]) { return is_jump(spans, at, min_step, pace) }

  // A change that's no larger than the wobble around it is more of that, even beside an edge. This
  // is asked before the jitter is measured, which costs more.
  if size < min_step and size <= wobble(spans, at, min_step) { return false }
  limit = jitter_limit(spans, at, pace)
  if size > limit { return true }

  // If the jitter is only a wobble, it's enough that the whole edge stands out.
  edge_size(spans, at, min_step) > limit
    and largest_lone_change(spans, at, min_step, limit) < min_step
}

// That's enough for a jump, since an edge may be spread over two readings.
fn is_half_a_step(size: Int, min_step: Watts) -> Bool { 2 * size >= min_step }

// The first position that's within reach of `at`, and the one after the last, among `count`.
fn within_reach(at: Size, count: Size) -> (Size, Size) {
  (max(at - reach, 0), min(at + reach + 1, count))
}

// The largest change that could be jitter around here, or 0 if there are too few readings to tell.
fn jitter_limit(spans: [Span], at: Size, pace: Pace) -> Int {
  (first, end) = within_reach(at, spans.size)
  var differences = List<Int>()
  differences.reserve(end - first)
  for near in max(first, 1)..end {
    if (spans[near].start - spans[at].start).abs() > jitter_time { continue }
    is_still = held_still(spans[near - 1], pace) or held_still(spans[near], pace)
    differences.push(if is_still { 0 } else { change_at(spans, near).abs() })
  }

  if differences.size < fewest_for_jitter { 0 } else { jitter_factor * median(differences) }
}

// A meter that logs each change shows that the power is still by logging nothing for a while.
fn held_still(span: Span, pace: Pace) -> Bool {
  span.seconds() >= settling_time and pace.is_cut_short(span)
}

// How far readings swing around here, by less than a step.
pub fn wobble(spans: [Span], at: Size, min_step: Watts) -> Int {
  largest_lone_change(spans, at, min_step, limit: min_step - 1)
}

// The largest change around here, of up to `limit` watts, that isn't half of an edge.
fn largest_lone_change(spans: [Span], at: Size, min_step: Watts, limit: Int) -> Int {
  (first, end) = within_reach(at, spans.size)
  var largest = 0
  for near in max(first, 1)..end {
    size = change_at(spans, near).abs()
    if largest < size <= limit and other_half(spans, near, min_step) == 0 { largest = size }
  }

  largest
}

// The size of the change at `at`, together with the other half of its edge if it has one.
pub fn edge_size(spans: [Span], at: Size, min_step: Watts) -> Int {
  change_at(spans, at).abs() + other_half(spans, at, min_step)
}

// How far the power moves the same way just before or after `at`, or 0 if that's under half a step.
fn other_half(spans: [Span], at: Size, min_step: Watts) -> Int {
  direction = change_at(spans, at).sign()
  earlier = if at > 1 { direction * change_at(spans, at - 1) } else { 0 }
  later = if at + 1 < spans.size { direction * change_at(spans, at + 1) } else { 0 }
  if is_half_a_step(max(earlier, later), min_step) { max(earlier, later) } else { 0 }
}

// Whether the power keeps going up and down around this jump, and it doesn't stand out from that.
pub fn is_chatter(jumps: [Jump], at: Size) -> Bool {
  (first, end) = within_reach(at, jumps.size)
  near = jumps[first..end].filter(jump => (jump.time - jumps[at].time).abs() <= chatter_time)
  rises = near.count(jump => jump.change > 0)
  min(rises, near.size - rises) >= fewest_chatter_turns
    and jumps[at].change.abs() <= chatter_factor * median(near.map(jump => jump.change.abs()))
}
