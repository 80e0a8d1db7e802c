// Cuts a stretch of the log into plateaus, wherever one reading jumps from the last.
//
// Most meters sample: a reading is the power at one moment. Others average over each interval, so
// most of their edges have a reading halfway up, which makes a plateau but is no state of the
// house. The log doesn't say which kind wrote it, so that's judged by how many are halfway.
import ./meter { Span }
import ./noise { Jump, change_at, edge_size, is_chatter, is_jump, is_jump_amid_wobble, wobble }
import ./pace { Pace, longest_halfway, settling_time }
import ./units { Watts }

// An edge is faint if it's at most this many times the wobble. A halfway reading is lost if it's
// within a wobble of either level, so such an edge loses it at least two times in five.
const faint_edge_factor = 5

// The spans from `first` up to, but not including, `end`.
pub data Plateau { first: Size, end: Size }

// None is empty, and each ends before the next starts, among this many spans.
pub spec fn lie_in_order(plateaus: [Plateau], count: Int) -> Bool {
  (every plateau in plateaus { plateau.first < plateau.end <= count })
    and every i in 0..plateaus.size {
      every j in 0..i { plateaus[j].end <= plateaus[i].first }
    }
}

// The plateaus that are states of the house, and not a surge or part of an edge.
pub fn steady_plateaus(spans: [Span], min_step: Watts, pace: Pace) -> List<Plateau> {
  claim lie_in_order(result, spans.size)

  plateaus = if spans.any(span => pace.is_slow(span)) {
    cut_slow_averages(spans, min_step, pace) else cut_samples(spans, min_step, pace)
  } else {
    cut_where_nothing_wobbles(spans, min_step, pace)
  }

  plateaus.filter(plateau => {
    spans[plateau.end - 1].end - spans[plateau.first].start >= settling_time
  })
}

fn cut_samples(spans: [Span], min_step: Watts, pace: Pace) -> List<Plateau> {
  claim lie_in_order(result, spans.size)

  cut(spans, at => is_jump(spans, at, min_step, pace))
}

// Only slow readings wobble. With none of those, averages can be cut just as samples are.
fn cut_where_nothing_wobbles(spans: [Span], min_step: Watts, pace: Pace) -> List<Plateau> {
  claim lie_in_order(result, spans.size)

  plateaus = cut_samples(spans, min_step, pace)
  if not are_often_halfway(spans, plateaus, pace) { return plateaus }
  plateaus.filter(plateau => not is_halfway(spans, plateau, pace))
}

// The plateaus of a slow meter that averages, or none if this one doesn't seem to. Its halfway
// readings only show once the wobble is passed over, so it can't be judged before it's cut.
fn cut_slow_averages(spans: [Span], min_step: Watts, pace: Pace) -> List<Plateau>? {
  claim if result is some(plateaus) { lie_in_order(plateaus, spans.size) }

  plateaus = cut(spans, at => is_jump_amid_wobble(spans, at, min_step, pace))
  if not seems_to_average(spans, plateaus, min_step, pace) { return none }
  plateaus.filter(plateau => not is_halfway(spans, plateau, pace))
}

fn seems_to_average(spans: [Span], plateaus: [Plateau], min_step: Watts, pace: Pace) -> Bool {
  if are_often_halfway(spans, plateaus, pace) { return true }

  // Faint edges could outvote the others, so those others may also decide alone.
  clear = plateaus.filter(plateau => not follows_faint_edge(spans, plateau, min_step, pace))
  are_often_halfway(spans, clear, pace)
}

// Starts a new plateau at each span that the power `jumps_into`, unless that's only chatter.
fn cut(spans: [Span], jumps_into: fn(Size) -> Bool) -> List<Plateau> {
  require not spans.is_empty()
  claim lie_in_order(result, spans.size)

  jumps = find_jumps(spans, jumps_into)
  var plateaus = List<Plateau>(), first = 0
  for at, jump in jumps {
    if is_chatter(jumps, at) { continue }
    plateaus.push(Plateau { first, end: jump.span })
    first = jump.span
  }

  plateaus.push(Plateau { first, end: spans.size })
  plateaus
}

fn find_jumps(spans: [Span], jumps_into: fn(Size) -> Bool) -> List<Jump> {
  claim every jump in result { 0 < jump.span < spans.size }
  claim every i in 0..result.size {
    every j in 0..i { result[j].span < result[i].span }
  }

  var jumps = List<Jump>()
  for at in 1..spans.size {
    if not jumps_into(at) { continue }
    jumps.push(Jump { span: at, time: spans[at].start, change: change_at(spans, at) })
  }

  jumps
}

// Whether over a quarter are. That's midway between a meter that averages, where up to half are,
// and one that samples, where it only happens if two things are switched in turn.
fn are_often_halfway(spans: [Span], plateaus: [Plateau], pace: Pace) -> Bool {
  4 * plateaus.count(plateau => is_halfway(spans, plateau, pace)) > plateaus.size
}

// Whether this is a single, short reading on the meter's clock that lies between its neighbors.
fn is_halfway(spans: [Span], plateau: Plateau, pace: Pace) -> Bool {
  at = plateau.first
  if plateau.end != at + 1 or at == 0 or at == spans.size - 1 { return false }
  (before, here, after) = (spans[at - 1].watts, spans[at].watts, spans[at + 1].watts)
  spans[at].seconds() <= longest_halfway
    and not pace.is_cut_short(spans[at])
    and min(before, after) < here < max(before, after)
}

// A spike of one reading has no edge, and shows that the noise is more than a wobble.
fn follows_faint_edge(spans: [Span], plateau: Plateau, min_step: Watts, pace: Pace) -> Bool {
  at = plateau.first
  if at == 0 or not pace.is_slow(spans[at - 1]) { return false }
  is_spike = plateau.end == at + 1 and not is_halfway(spans, plateau, pace)
  not is_spike and edge_size(spans, at, min_step) <= faint_edge_factor * wobble(spans, at, min_step)
}
