import ./sketches { run_of, runs_of, spans_of }

const all_time = Period { start: 0, end: 1000 * day }

test "energy goes to the runs, then the background, and the rest is unexplained" {
  runs = runs_of([(hour, 2 * hour, 2000), (2 * hour, hour, 90)])
  expect account(spans_of(hour, [100, 2100, 2190, 100, 150]), runs, [], all_time)
    == Ledger { runs: [4000, 90], still_on: [], background: 500, unexplained: 50, metered: 4640 }
}

test "a run never takes more than the meter showed" {
  runs = runs_of([(hour, 2 * hour, 2000)])
  expect account(spans_of(hour, [0, 2000, 300, 0]), runs, [], all_time)
    == Ledger { runs: [2300], still_on: [], background: 0, unexplained: 0, metered: 2300 }
}

test "only the energy within the period is counted" {
  period = Period { start: 90 * 60, end: 3 * hour }
  runs = runs_of([(hour, hour, 2000)])
  expect account(spans_of(hour, [100, 2100, 100, 100]), runs, [], period)
    == Ledger { runs: [1000], still_on: [], background: 150, unexplained: 0, metered: 1150 }
}

test "a power cut doesn't set the background" {
  spans = spans_of(hour, List.filled_by(24, at => if at == 5 { 0 } else { 100 }))
  ledger = account(spans, [], [], all_time)
  expect ledger.background == 2300 and ledger.unexplained == 0
}

test "the background is the level that the power is at or below for a tenth of the time" {
  (quiet_hours, level) = each((1, 300), (2, 100))
  spans = spans_of(hour, List.filled_by(20, at => if at < quiet_hours { 100 } else { 300 }))
  expect account(spans, [], [], Period { start: 19 * hour, end: 20 * hour }).background == level
}

test "a day's background also looks at the 12 hours after it" {
  (quiet_from, level) = each((32, 100), (33, 300))
  spans = spans_of(hour, List.filled_by(48, at => if at < quiet_from { 300 } else { 100 }))
  expect account(spans, [], [], Period { start: 0, end: hour }).background == level
}

test "the background follows a lasting change within two days" {
  spans = spans_of(hour, List.filled_by(240, at => if at < 120 { 100 } else { 300 }))
  expect account(spans, [], [], all_time).unexplained == 24 * 200
}

test "rounding doesn't pile up over many small runs" {
  spans = List.filled_by(100, at => Span { start: at * 60, end: at * 60 + 60, watts: 30 })
  ledger = account(spans, spans.map(span => run_of([(span.start, 60, 30)])), [], all_time)
  expect ledger.runs.sum() == 50 and ledger.runs.all(share => share <= 1)
}

test "the largest log can be counted" {
  period = Period { start: -63_000_000_000, end: 254_000_000_000 }
  spans = [Span { start: period.start, end: period.end, watts: 10_000_000 }]
  expect account(spans, [], [], period).metered == 880_555_555_555_556
}

test "what's still on takes its watts, and the background is found in what's left" {
  car = StillOn { start: hour, end: 20 * hour, watts: 7000 }
  spans = spans_of(hour, List.filled_by(20, at => if at == 0 { 150 } else { 7100 }))
  expect account(spans, [], [car], all_time)
    == Ledger { runs: [], still_on: [133_000], background: 2000, unexplained: 50, metered: 135_050 }
  expect account(spans, [], [car], Period { start: 0, end: 90 * 60 }).still_on == [3500]
  expect account(spans, [], [car], Period { start: 0, end: hour }).still_on == [0]
}

test "where the meter shows too little, the runs go first, and then the earliest that's still on" {
  car = StillOn { start: hour, end: 5 * hour, watts: 7000 }
  heater = StillOn { start: 2 * hour, end: 5 * hour, watts: 1000 }
  oven = run_of([(3 * hour, hour, 2000)])
  spans = spans_of(hour, [0, 7000, 8000, 8500, 7400])
  expect account(spans, [oven], [car, heater], all_time) == Ledger {
    runs: [2000],
    still_on: [27_500, 1400],
    background: 0,
    unexplained: 0,
    metered: 30_900,
  }
}
