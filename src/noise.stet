// Tells the jumps in a log, where something may have switched, from noise.
import ./meter { Span }
import ./pace { Pace, settling_time }
import ./units { Second, Watts, median, minute }

// How the span at position `span` differs from the one before it.
pub data Jump { span: Size, time: Second, change: Int }

pub fn find_jumps(spans: [Span], min_step: Watts, pace: Pace, ignores_wobble: Bool) -> List<Jump> {
  claim every jump in result { 0 < jump.span < spans.size }
  claim every i in 0..result.size {
    every j in 0..i { result[j].span < result[i].span }
  }

  var jumps = List<Jump>()
  for at in 1..spans.size {
    if not is_jump(spans, at, min_step, pace, ignores_wobble) { continue }
    jumps.push(Jump { span: at, time: spans[at].start, change: change_at(spans, at) })
  }

  jumps
}

pub fn change_at(spans: [Span], at: Size) -> Int { spans[at].watts - spans[at - 1].watts }

// Half a step is enough, since an edge may be spread over two readings.
fn is_jump(spans: [Span], at: Size, min_step: Watts, pace: Pace, ignores_wobble: Bool) -> Bool {
  size = change_at(spans, at).abs()
  if 2 * size < min_step { return false }
  allows_for_wobble = ignores_wobble and pace.is_slow(spans[at - 1])

  // A change that's no larger than the wobble around it is more of that, even beside an edge.
  if allows_for_wobble and size < min_step and size <= wobble(spans, at, min_step) { return false }
  bar = 4 * jitter(spans, at, pace)
  if size > bar { return true }

  // If the jitter is only a wobble, it's enough that the whole edge stands out.
  allows_for_wobble
    and size + other_half(spans, at, min_step) > bar
    and largest_lone_change(spans, at, min_step, limit: bar) < min_step
}

// How far the power moves the same way just before or after `at`, or 0 if that's under half a step.
pub fn other_half(spans: [Span], at: Size, min_step: Watts) -> Int {
  direction = change_at(spans, at).sign()
  earlier = if at > 1 { direction * change_at(spans, at - 1) } else { 0 }
  later = if at + 1 < spans.size { direction * change_at(spans, at + 1) } else { 0 }
  if 2 * max(earlier, later) >= min_step { max(earlier, later) } else { 0 }
}

// How far readings swing around here, by less than a step.
pub fn wobble(spans: [Span], at: Size, min_step: Watts) -> Int {
  largest_lone_change(spans, at, min_step, limit: min_step - 1)
}

// The largest change around here, of up to `limit` watts, that isn't half of an edge.
fn largest_lone_change(spans: [Span], at: Size, min_step: Watts, limit: Int) -> Int {
  var largest = 0
  for near in max(at - 15, 1)..min(at + 16, spans.size) {
    size = change_at(spans, near).abs()
    if largest < size <= limit and other_half(spans, near, min_step) == 0 { largest = size }
  }

  largest
}

// How much readings usually differ around here. This is 0 where there are too few readings to tell
// jitter from steps.
fn jitter(spans: [Span], at: Size, pace: Pace) -> Int {
  var differences = List<Int>()
  for near in max(at - 15, 1)..min(at + 16, spans.size) {
    if (spans[near].start - spans[at].start).abs() > 3 * minute { continue }
    (before, after) = (spans[near - 1], spans[near])
    is_still = held_still(before, pace) or held_still(after, pace)
    differences.push(if is_still { 0 } else { (after.watts - before.watts).abs() })
  }

  if differences.size < 10 { 0 } else { median(differences) }
}

// A meter that logs each change shows that the power is still by logging nothing for a while.
fn held_still(span: Span, pace: Pace) -> Bool {
  span.seconds() >= settling_time and pace.is_cut_short(span)
}

// Whether the power keeps going up and down around here, as when a drum stops and starts, and this
// jump doesn't stand out from the rest.
pub fn is_chatter(jumps: [Jump], at: Size) -> Bool {
  neighbors = jumps[max(at - 15, 0)..min(at + 16, jumps.size)]
  near = neighbors.filter(jump => (jump.time - jumps[at].time).abs() <= minute)
  rises = near.count(jump => jump.change > 0)
  min(rises, near.size - rises) >= 4
    and jumps[at].change.abs() <= 3 * median(near.map(jump => jump.change.abs()))
}
