part of energy

// What a run gets when the runs `before` it have taken theirs.
spec fn joules_taken(before: [Run], bursts: [Burst], spans: [Span], period: Period) -> Int {
  spans.sum(span => {
    min(watts_during(bursts, span), watts_left(before, span))
      * seconds_within(period, span.start, span.end)
  })
}

// A run's watt-hours, which depend on nothing but the runs and the meter.
spec fn exact_share(runs: [Run], at: Int, spans: [Span], period: Period) -> Int {
  (joules_of_first(at + 1, runs, spans, period) + 1800) / 3600
    - (joules_of_first(at, runs, spans, period) + 1800) / 3600
}

spec fn joules_of_first(count: Int, runs: [Run], spans: [Span], period: Period) -> Int {
  if not (0 < count <= runs.size) { return 0 }
  joules_of_first(count - 1, runs, spans, period)
    + joules_taken(runs[..count - 1], runs[count - 1].bursts, spans, period)
}

spec fn watts_left(runs: [Run], span: Span) -> Int { max(span.watts - demand(runs, span), 0) }

// Whatever its turn, what a run takes is within the bounds of a fair share.
proof fn taking_is_fair(runs: [Run], at: Int, spans: [Span], period: Period) {
  require 0 <= at < runs.size and are_in_order(spans)
  require every burst in runs[at].bursts { is_metered(burst, spans) }

  spec bursts = runs[at].bursts
  spec taken = joules_taken(runs[..at], bursts, spans, period)
  claim joules_drawn(bursts, period) - shortfall(bursts, runs, spans, period) <= taken
  claim taken <= joules_drawn(bursts, period) and taken <= joules_shown(bursts, spans, period)

  spans_cover_bursts(bursts, spans, period)

  prove every span in spans {
    demand(runs[..at], span) + watts_during(bursts, span) <= demand(runs, span)
  }
}

// Counting the energy of some bursts span by span gives their power times their length.
proof fn spans_cover_bursts(bursts: [Burst], spans: [Span], period: Period) {
  require are_in_order(spans) and every burst in bursts { is_metered(burst, spans) }
  claim joules_drawn(bursts, period)
    == spans.sum(span => watts_during(bursts, span) * seconds_within(period, span.start, span.end))

  if bursts.last() is some(last) {
    spans_cover_bursts(bursts[..bursts.size - 1], spans, period)
    spans_cover_burst(last, spans, period, spans.size)
  }
}

// The first `count` spans cover the burst up to where the next one starts.
proof fn spans_cover_burst(burst: Burst, spans: [Span], period: Period, count: Int) {
  require are_in_order(spans) and is_metered(burst, spans) and 0 <= count <= spans.size

  spec reached = if count < spans.size { min(spans[count].start, burst.end) } else { burst.end }
  claim spans[..count].sum(
    span => watts_of(burst, span) * seconds_within(period, span.start, span.end)
  ) == burst.watts * seconds_within(period, burst.start, reached)

  if count > 0 { spans_cover_burst(burst, spans, period, count - 1) }
}

// What the remainders lose to a run is what the run takes.
proof fn loss_is_taken(
  had: [Remainder],
  left: [Remainder],
  before: [Run],
  bursts: [Burst],
  spans: [Span],
  period: Period,
) {
  require had.size == spans.size and left.size == spans.size
  require every k, span in spans {
    had[k].watts == watts_left(before, span)
      and had[k].seconds == seconds_within(period, span.start, span.end)
      and left[k].is_less(had[k], watts_during(bursts, span))
  }

  claim joules_in(had) - joules_in(left) == joules_taken(before, bursts, spans, period)

  if spans.size > 0 {
    last = spans.size - 1
    loss_is_taken(had[..last], left[..last], before, bursts, spans[..last], period)
  }
}

// The same goes for a load that's still on.
proof fn loss_is_left_for(
  had: [Remainder],
  left: [Remainder],
  load: StillOn,
  earlier: [StillOn],
  runs: [Run],
  spans: [Span],
  period: Period,
) {
  require had.size == spans.size and left.size == spans.size
  require every k, span in spans {
    had[k].watts == watts_spare(earlier, runs, span)
      and had[k].seconds == seconds_within(period, span.start, span.end)
      and left[k].is_less(had[k], watts_still_on(load, span))
  }

  claim joules_in(had) - joules_in(left) == joules_left_for(load, earlier, runs, spans, period)

  if spans.size > 0 {
    last = spans.size - 1
    loss_is_left_for(had[..last], left[..last], load, earlier, runs, spans[..last], period)
  }
}

// A fair share doesn't depend on the order of the runs.
pub proof fn fairness_ignores_order(a: [Run], b: [Run], spans: [Span], period: Period) {
  require is_permutation(a, b)
  claim every run: Run {
    every watt_hours: Int {
      is_fair_share(watt_hours, run, a, spans, period)
        == is_fair_share(watt_hours, run, b, spans, period)
    }
  }
}

// Nor does what they leave for a load that's still on.
pub proof fn leftovers_ignore_order(
  watt_hours: Int,
  load: StillOn,
  earlier: [StillOn],
  a: [Run],
  b: [Run],
  spans: [Span],
  period: Period,
) {
  require is_permutation(a, b)
  claim is_leftover_share(watt_hours, load, earlier, a, spans, period)
    == is_leftover_share(watt_hours, load, earlier, b, spans, period)
}
