// Shares out the metered energy.
//
// Each burst takes its power from what the meter showed, the background takes its level from the
// rest, and what's left is unexplained. Nothing can take more than is there.
import ./bursts { Burst }
import ./meter { Span, metered_joules }
import ./runs { Run }
import ./units { Period, Watts, day, hour, nearest_watt_hours }

// All of these are watt-hours. `runs` has an entry for each run.
pub type Ledger {
  pub readonly runs: List<Int>,
  pub readonly background: Int,
  pub readonly unexplained: Int,
  pub readonly metered: Int,
}
  claim @runs.sum() + @background + @unexplained == @metered
  claim @background >= 0 and @unexplained >= 0 and every share in @runs { share >= 0 }

// The power that nothing has taken from a span yet, and how long the span is within the period.
data Remainder { watts: Watts, seconds: Size }

spec fn joules_in(remainders: [Remainder]) -> Int {
  remainders.sum(remainder => remainder.watts * remainder.seconds)
}

// Accounts for the energy within `period`. Rounding is carried from each run to the next, so runs
// that are next to each other in the list have a total that's right to within a watt-hour.
pub fn account(spans: [Span], runs: [Run], period: Period) -> Ledger {
  claim result.runs.size == runs.size
  claim result.metered == (metered_joules(spans, period) + 1800) / 3600

  var remainders = spans.map(span => Remainder {
    watts: span.watts,
    seconds: period.seconds_shared_with(span.period()),
  })

  var shares = List<Int>(), taken = 0
  for at, run in runs {
    invariant remainders.size == spans.size and shares.size == at
    invariant taken >= 0 and taken + joules_in(remainders) == metered_joules(spans, period)
    invariant shares.sum() == (taken + 1800) / 3600 and every share in shares { share >= 0 }

    joules = take_bursts(edit remainders, spans, run.bursts)
    shares.push(rounded_share(taken, joules))
    taken += joules
  }

  background = take_background(edit remainders, spans)
  unexplained = remainders.sum(remainder => remainder.watts * remainder.seconds)
  Ledger {
    runs: shares,
    background: rounded_share(taken, background),
    unexplained: rounded_share(taken + background, unexplained),
    metered: nearest_watt_hours(taken + background + unexplained),
  }
}

// How many watt-hours `joules` adds to the rounded total of the shares before it.
fn rounded_share(joules_before: Int, joules: Int) -> Int {
  nearest_watt_hours(joules_before + joules) - nearest_watt_hours(joules_before)
}

// Takes up to `watts` from a span, and returns the joules that it got.
fn take_power(edit remainders: List<Remainder>, at: Size, watts: Watts) -> Int {
  claim result >= 0 and result + joules_in(remainders) == joules_in(old remainders)
  claim remainders.size == (old remainders).size

  share = min(watts, remainders[at].watts)
  remainders[at].watts -= share
  share * remainders[at].seconds
}

fn take_bursts(edit remainders: List<Remainder>, spans: [Span], bursts: [Burst]) -> Int {
  claim result >= 0 and result + joules_in(remainders) == joules_in(old remainders)
  claim remainders.size == (old remainders).size

  var joules = 0
  for burst in bursts {
    for at in first_from(spans, burst.start)..first_from(spans, burst.end) {
      joules += take_power(edit remainders, at, burst.watts)
    }
  }

  joules
}

fn take_background(edit remainders: List<Remainder>, spans: [Span]) -> Int {
  claim result >= 0 and result + joules_in(remainders) == joules_in(old remainders)

  levels = background_by_day(remainders, spans)
  var joules = 0
  for at, span in spans {
    level = levels.get(span.start.floor_div(day)) else panic("every span's day has a level")
    joules += take_power(edit remainders, at, level)
  }

  joules
}

// Each day's level also looks at the half day on either side, since a log may have only a few
// minutes of its first and last days.
fn background_by_day(remainders: [Remainder], spans: [Span]) -> Map<Int, Watts> {
  var levels = Map<Int, Watts>()
  for span in spans {
    date = span.start.floor_div(day)
    if levels.has(date) { continue }
    first = first_from(spans, date * day - 12 * hour)
    end = first_from(spans, (date + 1) * day + 12 * hour)
    levels[date] = resting_level(remainders[first..end], spans[first..end])
  }

  levels
}

// The level that the remaining power is at or below for a tenth of the time. The very lowest would
// be set by one power cut.
fn resting_level(remainders: [Remainder], spans: [Span]) -> Watts {
  var seconds_at = Map<Watts, Int>()
  for at, span in spans {
    seconds_at.get_or_insert(remainders[at].watts, 0) += span.seconds()
  }

  total = spans.sum(span => span.seconds())
  var seconds = 0
  for level in seconds_at.entry_list().sorted_by(entry => entry.key) {
    seconds += level.value
    if 10 * seconds >= total { return level.key }
  }

  panic("the levels cover all of the time")
}

// The position of the first span that starts at `time` or later.
fn first_from(spans: [Span], time: Int) -> Size { spans.partition_point(span => span.start < time) }
