import ./sketches { in_minutes, run_of, runs_of }

test "a shape has both the time on and the time overall" {
  dishwasher = run_of(in_minutes([(10, 15, 2020), (60, 10, 1980)]))
  expect Shape.of_run(dishwasher)
    == Shape { watts: 2000, bursts: 2, seconds_on: 25 * minute, seconds_overall: 60 * minute }
}

test "runs of similar power and length share a pattern" {
  sketches = [(0, 3, 2000), (9, 3, 900), (20, 4, 2040), (30, 40, 2000), (90, 2, 905)]
  patterns = group(runs_of(in_minutes(sketches)))
  expect patterns.of_run == [0, 1, 0, 2, 1]
  expect patterns.typical.map(shape => Int(shape.watts)) == [2020, 903, 2000]
  expect group([]).typical.is_empty()
}

test "two long spells aren't like many short ones" {
  dishwasher = run_of(in_minutes([(0, 15, 2000), (45, 15, 2000)]))
  oven = run_of(in_minutes(List.filled_by(10, at => (6 * at, 3, 2000))))
  expect group([dishwasher, oven]).of_run == [0, 1]
}

test "distance is the same both ways" (a: (u8, u16), b: (u8, u16)) {
  first = Shape.of_run(run_of(in_minutes([(0, a.0, a.1)])))
  second = Shape.of_run(run_of(in_minutes([(0, b.0, b.1)])))
  expect distance(first, second) == distance(second, first) and distance(first, first) == 0
}
