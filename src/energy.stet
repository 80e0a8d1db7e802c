// Shares out the metered energy.
//
// Each burst takes its power from what the meter showed, and then so does whatever is still on. The
// background takes its level from the rest, and what's left is unexplained. Nothing can take more
// than is there.
part proofs/energy

import ./bursts { Burst }
import ./meter { Span, are_in_order, metered_joules }
import ./runs { Run }
import ./steps { has_no_gap, is_at_reading }
import ./still_on { StillOn }
import ./units {
  Period, Second, Watts, day, hour, lowest_for_share, nearest_watt_hours, seconds_within,
}

// All of these are watt-hours. `runs` has an entry for each run, and `still_on` for each load.
pub type Ledger {
  pub readonly runs: List<Int>,
  pub readonly still_on: List<Int>,
  pub readonly background: Int,
  pub readonly unexplained: Int,
  pub readonly metered: Int,
}
  claim @runs.sum() + @still_on.sum() + @background + @unexplained == @metered
  claim @background >= 0 and @unexplained >= 0 and every share in @runs { share >= 0 }
  claim every share in @still_on { share >= 0 }

// A run gets what its bursts drew within the period, to within a watt-hour, and never more than the
// meter showed while they were on. It only gets less where the meter showed less than all of the
// `runs` drew together, and then by no more than the difference.
pub spec fn is_fair_share(
  watt_hours: Int,
  run: Run,
  runs: [Run],
  spans: [Span],
  period: Period,
) -> Bool {
  drawn = joules_drawn(run.bursts, period)
  least = drawn - shortfall(run.bursts, runs, spans, period)
  most = min(drawn, joules_shown(run.bursts, spans, period))
  least - 3600 < 3600 * watt_hours < most + 3600
}

spec fn joules_drawn(bursts: [Burst], period: Period) -> Int {
  bursts.sum(burst => burst.watts * seconds_within(period, burst.start, burst.end))
}

spec fn joules_shown(bursts: [Burst], spans: [Span], period: Period) -> Int {
  spans.sum(
    span => min(watts_during(bursts, span), span.watts)
      * seconds_within(period, span.start, span.end)
  )
}

spec fn shortfall(bursts: [Burst], runs: [Run], spans: [Span], period: Period) -> Int {
  spans.sum(span => {
    missing = max(demand(runs, span) - span.watts, 0)
    min(watts_during(bursts, span), missing) * seconds_within(period, span.start, span.end)
  })
}

// The power that the runs draw together during a span.
spec fn demand(runs: [Run], span: Span) -> Int {
  claim result >= 0

  runs.sum(run => watts_during(run.bursts, span))
}

spec fn watts_during(bursts: [Burst], span: Span) -> Int {
  claim result >= 0

  bursts.sum(burst => watts_of(burst, span))
}

spec fn watts_of(burst: Burst, span: Span) -> Int {
  if burst.start <= span.start and span.end <= burst.end { burst.watts } else { 0 }
}

// To within a watt-hour, a load that's still on gets its watts from each span after its start, or
// if that's less, what the `runs` and the `earlier` loads leave of the span's.
pub spec fn is_leftover_share(
  watt_hours: Int,
  load: StillOn,
  earlier: [StillOn],
  runs: [Run],
  spans: [Span],
  period: Period,
) -> Bool {
  joules = joules_left_for(load, earlier, runs, spans, period)
  joules - 3600 < 3600 * watt_hours < joules + 3600
}

spec fn joules_left_for(
  load: StillOn,
  earlier: [StillOn],
  runs: [Run],
  spans: [Span],
  period: Period,
) -> Int {
  spans.sum(span => {
    min(watts_still_on(load, span), watts_spare(earlier, runs, span))
      * seconds_within(period, span.start, span.end)
  })
}

spec fn watts_spare(loads: [StillOn], runs: [Run], span: Span) -> Int {
  max(span.watts - demand(runs, span) - loads.sum(load => watts_still_on(load, span)), 0)
}

spec fn watts_still_on(load: StillOn, span: Span) -> Int {
  if load.start <= span.start < load.end { load.watts } else { 0 }
}

// The burst ends after it starts, and whole spans cover it with no gap.
pub spec fn is_metered(burst: Burst, spans: [Span]) -> Bool {
  burst.start < burst.end
    and is_at_reading(burst.start, spans)
    and spans.any(span => span.end == burst.end)
    and has_no_gap(spans, burst.start, burst.end - 1)
}

// The power that nothing has taken from a span yet, and how long the span is within the period.
data Remainder { watts: Watts, seconds: Size }

// Whether this is what remains when up to `watts` is taken from `had`.
spec fn Remainder.is_less(self, had: Remainder, watts: Int) -> Bool {
  @watts == max(had.watts - watts, 0) and @seconds == had.seconds
}

spec fn joules_in(remainders: [Remainder]) -> Int {
  remainders.sum(remainder => remainder.watts * remainder.seconds)
}

// Accounts for the energy within `period`. Rounding is carried from each run to the next, so runs
// that are next to each other in the list have a total that's right to within a watt-hour.
pub fn account(spans: [Span], runs: [Run], still_on: [StillOn], period: Period) -> Ledger {
  proved require are_in_order(spans)
  proved require every run in runs {
    every burst in run.bursts { is_metered(burst, spans) }
  }

  claim result.runs.size == runs.size
  claim every at, run in runs { is_fair_share(result.runs[at], run, runs, spans, period) }
  claim every at in 0..runs.size { result.runs[at] == exact_share(runs, at, spans, period) }
  claim result.still_on.size == still_on.size
  claim every at, load in still_on {
    is_leftover_share(result.still_on[at], load, still_on[..at], runs, spans, period)
  }

  claim result.metered == (metered_joules(spans, period) + 1800) / 3600

  var remainders = spans.map(span => Remainder {
    watts: span.watts,
    seconds: period.seconds_shared_with(span.period()),
  })

  var shares = List<Int>(), taken = 0
  for at, run in runs {
    invariant remainders.size == spans.size and shares.size == at
    invariant taken >= 0 and taken + joules_in(remainders) == metered_joules(spans, period)
    invariant shares.sum() == (taken + 1800) / 3600 and every share in shares { share >= 0 }
    invariant every k, span in spans {
      remainders[k].watts == watts_left(runs[..at], span)
        and remainders[k].seconds == seconds_within(period, span.start, span.end)
    }

    invariant every i in 0..at { is_fair_share(shares[i], runs[i], runs, spans, period) }
    invariant taken == joules_of_first(at, runs, spans, period)
    invariant every i in 0..at { shares[i] == exact_share(runs, i, spans, period) }

    spec before = remainders
    joules = take_bursts(edit remainders, spans, run.bursts)
    prove every k, span in spans { remainders[k].watts == watts_left(runs[..at + 1], span) }
    prove joules == joules_taken(runs[..at], run.bursts, spans, period) by {
      loss_is_taken(before, remainders, runs[..at], run.bursts, spans, period)
    }

    proof taking_is_fair(runs, at, spans, period)
    shares.push(rounded_share(taken, joules))
    taken += joules
  }

  // These come after the runs, so that they can't change a run's share or how it's rounded.
  var still_on_shares = List<Int>()
  for at, load in still_on {
    invariant remainders.size == spans.size and still_on_shares.size == at
    invariant taken >= 0 and taken + joules_in(remainders) == metered_joules(spans, period)
    invariant shares.sum() + still_on_shares.sum() == (taken + 1800) / 3600
      and every share in still_on_shares { share >= 0 }
    invariant every k, span in spans {
      remainders[k].watts == watts_spare(still_on[..at], runs, span)
        and remainders[k].seconds == seconds_within(period, span.start, span.end)
    }

    invariant every i in 0..at {
      is_leftover_share(still_on_shares[i], still_on[i], still_on[..i], runs, spans, period)
    }

    spec before = remainders
    joules = take_during(edit remainders, spans, load.start, load.end, load.watts)
    prove joules == joules_left_for(load, still_on[..at], runs, spans, period) by {
      loss_is_left_for(before, remainders, load, still_on[..at], runs, spans, period)
    }

    still_on_shares.push(rounded_share(taken, joules))
    taken += joules
  }

  background = take_background(edit remainders, spans)
  unexplained = remainders.sum(remainder => remainder.watts * remainder.seconds)
  Ledger {
    runs: shares,
    still_on: still_on_shares,
    background: rounded_share(taken, background),
    unexplained: rounded_share(taken + background, unexplained),
    metered: nearest_watt_hours(taken + background + unexplained),
  }
}

// Whatever is still on, each run has exactly the watt-hours that it would have with nothing.
pub proof fn runs_keep_their_energy(
  spans: [Span],
  runs: [Run],
  still_on: [StillOn],
  period: Period,
) {
  require are_in_order(spans) and every run in runs {
    every burst in run.bursts { is_metered(burst, spans) }
  }

  claim if account(spans, runs, still_on, period) returns ledger
      and account(spans, runs, [], period) returns plain {
    ledger.runs == plain.runs
  }
}

// How many watt-hours `joules` adds to the rounded total of the shares before it.
fn rounded_share(joules_before: Int, joules: Int) -> Int {
  nearest_watt_hours(joules_before + joules) - nearest_watt_hours(joules_before)
}

// Takes up to `watts` from a span, and returns the joules that it got.
fn take_power(edit remainders: List<Remainder>, at: Size, watts: Watts) -> Int {
  claim result >= 0 and result + joules_in(remainders) == joules_in(old remainders)
  claim remainders.size == (old remainders).size
  claim every k, had in old remainders {
    remainders[k].is_less(had, if k == at { watts } else { 0 })
  }

  share = min(watts, remainders[at].watts)
  remainders[at].watts -= share
  share * remainders[at].seconds
}

fn take_bursts(edit remainders: List<Remainder>, spans: [Span], bursts: [Burst]) -> Int {
  proved require remainders.size == spans.size and are_in_order(spans)
  proved require every burst in bursts { is_metered(burst, spans) }
  claim result >= 0 and result + joules_in(remainders) == joules_in(old remainders)
  claim remainders.size == (old remainders).size
  claim every k, had in old remainders {
    remainders[k].is_less(had, watts_during(bursts, spans[k]))
  }

  var joules = 0
  for done, burst in bursts {
    // Each span has lost the watts of the bursts so far that cover it.
    invariant every k, had in old remainders {
      remainders[k].is_less(had, watts_during(bursts[..done], spans[k]))
    }

    // No span straddles either end of the burst, so it covers just those that start within it.
    prove every span in spans {
      watts_of(burst, span) == if burst.start <= span.start < burst.end { burst.watts } else { 0 }
    }

    joules += take_during(edit remainders, spans, burst.start, burst.end, burst.watts)
  }

  joules
}

// Takes up to `watts` from each span between two readings, and returns the joules that it got.
fn take_during(
  edit remainders: List<Remainder>,
  spans: [Span],
  start: Second,
  end: Second,
  watts: Watts,
) -> Int {
  proved require remainders.size == spans.size and are_in_order(spans)
  claim result >= 0 and result + joules_in(remainders) == joules_in(old remainders)
  claim remainders.size == (old remainders).size
  claim every k, had in old remainders {
    remainders[k].is_less(had, if start <= spans[k].start < end { watts } else { 0 })
  }

  var joules = 0
  first = first_from(spans, start)
  for at in first..first_from(spans, end) {
    invariant every k, had in old remainders {
      remainders[k].is_less(had, if first <= k < at { watts } else { 0 })
    }

    joules += take_power(edit remainders, at, watts)
  }

  joules
}

fn take_background(edit remainders: List<Remainder>, spans: [Span]) -> Int {
  claim result >= 0 and result + joules_in(remainders) == joules_in(old remainders)

  levels = background_by_day(remainders, spans)
  var joules = 0
  for at, span in spans {
    level = levels.get(span.start.floor_div(day)) else panic("every span's day has a level")
    joules += take_power(edit remainders, at, level)
  }

  joules
}

// Each day's level also looks at the half day on either side, since a log may have only a few
// minutes of its first and last days.
fn background_by_day(remainders: [Remainder], spans: [Span]) -> Map<Int, Watts> {
  var levels = Map<Int, Watts>()
  for span in spans {
    date = span.start.floor_div(day)
    if levels.has(date) { continue }
    first = first_from(spans, date * day - 12 * hour)
    end = first_from(spans, (date + 1) * day + 12 * hour)
    levels[date] = resting_level(remainders[first..end], spans[first..end])
  }

  levels
}

// The level that the remaining power is at or below for a tenth of the time. The very lowest would
// be set by one power cut.
fn resting_level(remainders: [Remainder], spans: [Span]) -> Watts {
  var seconds_at = Map<Int, Int>()
  for at, span in spans {
    seconds_at.get_or_insert(remainders[at].watts, 0) += span.seconds()
  }

  lowest_for_share(seconds_at, 10) else panic("the day has a span")
}

// The position of the first span that starts at `time` or later.
fn first_from(spans: [Span], time: Int) -> Size {
  claim result <= spans.size
  claim if are_in_order(spans) {
    every k, span in spans { (k < result) == (span.start < time) }
  }

  spans.partition_point(span => span.start < time)
}
