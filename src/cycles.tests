import ./sketches { bursts_of }

// The starting minutes of each run's bursts.
fn assembled(sketches: [(Int, Int, Int)]) -> List<List<Int>> {
  assemble(bursts_of(sketches)).map(run => run.bursts.map(burst => burst.start / minute))
}

test "an oven's bursts are one run, without the kettle among them" {
  expect assembled([(0, 12, 2400), (16, 2, 2410), (19, 3, 2000), (23, 2, 2390), (35, 2, 2400)])
    == [[0, 16, 23, 35], [19]]
}

test "a long pause ends a train, and two bursts aren't one" {
  expect assembled([(0, 2, 900), (5, 2, 900), (18, 2, 900)]) == [[0], [5], [18]]
}

test "bursts that overlap aren't one load" {
  expect assembled([(0, 9, 60), (1, 9, 60), (2, 9, 60)]) == [[0], [1], [2]]
}

test "a fridge that never stops has a run for each burst" {
  period = each(12, 45, 95)
  expect assembled(List.filled_by(100, at => (period * at, 6, 90))).size == 100
}

test "runs come in order, and so do their bursts" (sketches: List<(u8, u8, Bool)>) {
  found = assembled(sketches.map(((start, minutes, is_large)) => {
    (Int(start) * 5, Int(minutes) / 8 + 1, if is_large { 2000 } else { 90 })
  }))

  expect found.map(starts => starts[0]).is_sorted() and found.all(starts => starts.is_sorted())
}
