// Cuts a stretch of the log into plateaus, wherever one reading jumps from the last.
import ./meter { Span }
import ./noise { change_at, find_jumps, is_chatter, other_half, wobble }
import ./pace { Pace, longest_halfway, settling_time }
import ./units { Watts }

// The spans from `first` up to, but not including, `end`.
pub data Plateau { first: Size, end: Size }

pub fn steady_plateaus(spans: [Span], min_step: Watts, pace: Pace) -> List<Plateau> {
  claim every plateau in result { plateau.first < plateau.end <= spans.size }
  claim every i in 0..result.size {
    every j in 0..i { result[j].end <= result[i].first }
  }

  // A wobble would bury a slow meter's halfway readings, if it has any. Otherwise it does no harm.
  is_slow = spans.any(span => pace.is_slow(span))
  var plateaus = cut(spans, min_step, pace, ignores_wobble: is_slow)
  is_averaging = seems_to_average(spans, plateaus, min_step, pace)
  if is_slow and not is_averaging { plateaus = cut(spans, min_step, pace, ignores_wobble: false) }
  plateaus.filter(plateau => {
    seconds = spans[plateau.end - 1].end - spans[plateau.first].start
    seconds >= settling_time and not (is_averaging and is_halfway(spans, plateau, pace))
  })
}

fn cut(spans: [Span], min_step: Watts, pace: Pace, ignores_wobble: Bool) -> List<Plateau> {
  require not spans.is_empty()
  claim every plateau in result { plateau.first < plateau.end <= spans.size }
  claim every i in 0..result.size {
    every j in 0..i { result[j].end <= result[i].first }
  }

  jumps = find_jumps(spans, min_step, pace, ignores_wobble)
  var plateaus = List<Plateau>(), first = 0
  for at, jump in jumps {
    if is_chatter(jumps, at) { continue }
    plateaus.push(Plateau { first, end: jump.span })
    first = jump.span
  }

  plateaus.push(Plateau { first, end: spans.size })
  plateaus
}

// A meter that averages over each interval shows most edges with a reading halfway up. On any
// other meter such a reading is rare, and means that two things were switched in turn.
fn seems_to_average(spans: [Span], plateaus: [Plateau], min_step: Watts, pace: Pace) -> Bool {
  // A wobble can hide that reading in a small edge, so the other edges may also decide alone.
  clear = plateaus.filter(plateau => not follows_faint_edge(spans, plateau, min_step, pace))
  are_often_halfway(spans, plateaus, pace) or are_often_halfway(spans, clear, pace)
}

fn are_often_halfway(spans: [Span], plateaus: [Plateau], pace: Pace) -> Bool {
  4 * plateaus.count(plateau => is_halfway(spans, plateau, pace)) > plateaus.size
}

// Whether the edge into this plateau is at most five times the wobble. A spike of one reading has
// no edge, and shows that the noise is more than a wobble.
fn follows_faint_edge(spans: [Span], plateau: Plateau, min_step: Watts, pace: Pace) -> Bool {
  at = plateau.first
  if at == 0 or not pace.is_slow(spans[at - 1]) { return false }
  is_spike = plateau.end == at + 1 and not is_halfway(spans, plateau, pace)
  edge = change_at(spans, at).abs() + other_half(spans, at, min_step)
  not is_spike and edge <= 5 * wobble(spans, at, min_step)
}

// Whether this is a single, short reading on the meter's clock that lies between its neighbors.
fn is_halfway(spans: [Span], plateau: Plateau, pace: Pace) -> Bool {
  at = plateau.first
  if plateau.end != at + 1 or at == 0 or at == spans.size - 1 { return false }
  (before, here, after) = (spans[at - 1].watts, spans[at].watts, spans[at + 1].watts)
  spans[at].seconds() <= longest_halfway
    and not pace.is_cut_short(spans[at])
    and min(before, after) < here < max(before, after)
}
