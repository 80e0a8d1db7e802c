// Finds the sudden changes in a power log.
//
// plateaus.stet cuts the log wherever one reading jumps from the last, and passes over what's too
// brief to be a state of the house, such as a motor's starting surge. A step is the difference
// between two of the plateaus that remain. So slow drift is never a step.
import ./meter { Span, are_in_order }
import ./pace { Pace }
import ./plateaus { steady_plateaus }
import ./units { Second, Watts, median }

// A plateau's level is measured over about this many seconds beside the step.
const level_time = 30

pub data Step {
  time: Second,
  before: Watts,
  after: Watts,
  // the lowest reading since the last step or gap, apart from the edges themselves
  lowest_reading: Watts,
  stretch: Size,  // how many gaps the log has before this step
}

// This is positive for a switch-on, and negative for a switch-off.
pub fn Step.change(self) -> Int { @after - @before }

pub spec fn are_in_time_order(steps: [Step]) -> Bool {
  every i in 0..steps.size {
    every j in 0..i { steps[j].time < steps[i].time }
  }
}

pub spec fn is_at_reading(time: Int, spans: [Span]) -> Bool {
  any span in spans { span.start == time }
}

// Whether each span that starts after `start`, and no later than `end`, directly follows another.
pub spec fn has_no_gap(spans: [Span], start: Int, end: Int) -> Bool {
  every at in 1..spans.size {
    if start < spans[at].start <= end { spans[at - 1].end == spans[at].start }
  }
}

// A step's lowest reading is from before it, and since any earlier step.
pub spec fn have_lows_from(steps: [Step], spans: [Span]) -> Bool {
  every i in 0..steps.size {
    any span in spans {
      span.watts == steps[i].lowest_reading
        and span.start < steps[i].time
        and every j in 0..i { steps[j].time <= span.start }
    }
  }
}

// Returns the changes of at least `min_step`, in order of time.
pub fn find(spans: [Span], min_step: Watts) -> List<Step> {
  proved require are_in_order(spans)
  claim are_in_time_order(result)
  claim every step in result {
    step.change().abs() >= min_step and is_at_reading(step.time, spans)
  }

  // Two steps of one stretch have no gap between them.
  claim every a in result {
    every b in result {
      if a.stretch == b.stretch { has_no_gap(spans, a.time, b.time) }
    }
  }

  // Those of two stretches do have one.
  claim every a in result {
    every b in result {
      if a.time < b.time and has_no_gap(spans, a.time, b.time) { a.stretch == b.stretch }
    }
  }

  claim have_lows_from(result, spans)

  pace = Pace(spans)
  var steps = List<Step>(), first = 0, stretch = 0
  for end in 1..spans.size + 1 {
    invariant every at in first + 1..min(end, spans.size) { spans[at - 1].end == spans[at].start }
    invariant every step in steps {
      first > 0 and step.time <= spans[first - 1].start and step.stretch < stretch
    }

    invariant have_lows_from(steps, spans)
    invariant first == 0 or first == spans.size or spans[first - 1].end != spans[first].start

    if end < spans.size and spans[end - 1].end == spans[end].start { continue }
    steps.append(find_in_stretch(spans[first..end], min_step, pace, stretch))
    first = end
    stretch += 1
  }

  steps
}

fn find_in_stretch(spans: [Span], min_step: Watts, pace: Pace, stretch: Size) -> List<Step> {
  proved require are_in_order(spans)
  claim are_in_time_order(result)
  claim every step in result {
    step.change().abs() >= min_step and is_at_reading(step.time, spans) and step.stretch == stretch
  }

  claim have_lows_from(result, spans)

  steady = steady_plateaus(spans, min_step, pace)
  var steps = List<Step>(), since = 0
  for at in 1..steady.size {
    invariant are_in_time_order(steps)
    invariant since == 0 or since <= steady[at - 1].first
    invariant every step in steps { step.time <= spans[since].start }
    invariant have_lows_from(steps, spans)

    (left, right) = (steady[at - 1], steady[at])
    before = final_level(spans[left.first..left.end])
    after = initial_level(spans[right.first..right.end])
    if (after - before).abs() < min_step { continue }

    time = steepest_change(spans[left.end - 1..right.first + 1], (after - before).sign())
    lowest = spans[since..left.end].min_by(span => span.watts) else panic("a plateau has a span")
    steps.push(Step { time, before, after, lowest_reading: lowest.watts, stretch })
    since = right.first
  }

  steps
}

fn initial_level(plateau: [Span]) -> Watts {
  count = plateau.partition_point(span => span.start < plateau[0].start + level_time)
  median(plateau[..count].map(span => span.watts))
}

fn final_level(plateau: [Span]) -> Watts {
  end = plateau[plateau.size - 1].end
  first = plateau.partition_point(span => span.end <= end - level_time)
  median(plateau[first..].map(span => span.watts))
}

// When the power moved furthest in `direction`, which is 1 or -1.
fn steepest_change(edge: [Span], direction: Int) -> Second {
  claim any at in 1..edge.size { result == edge[at].start }

  var best = 1
  for at in 2..edge.size {
    invariant best >= 1

    change = edge[at].watts - edge[at - 1].watts
    if direction * change > direction * (edge[best].watts - edge[best - 1].watts) { best = at }
  }

  edge[best].start
}
