import ./bursts { pair }
import ./meter { Span }
import ./sketches { steps_of }
import ./units { hour }

// What's still on, as (hour, watts), after changes that are an hour apart from hour 1. The log ends
// at `end`, and has no reading for the second at `gap`.
fn left_on(changes: [Int], end: Int = 12 * hour, gap: Int? = none) -> List<(Int, Int)> {
  steps = steps_of(changes, interval: hour, start: hour, first_level: 5000)
  var spans: List<Span> = [Span { start: 0, end: gap else end, watts: 0 }]
  if gap is some(time) and time + 1 < end { spans.push(Span { start: time + 1, end, watts: 0 }) }

  last = LastReading { time: end, watts: 5000 + changes.sum() }
  found = find(steps, pair(steps), Coverage(spans), last)
  expect found.all(load => load.end == end)
  found.map(load => (load.start / hour, Int(load.watts)))
}

test "a switch-on of at least 300 W is still on, unless it has a partner" {
  expect left_on([7000, 299, 300]) == [(1, 7000), (3, 300)]
  expect left_on([7000, 2000, -7000]) == [(2, 2000)]
  expect left_on([]).is_empty() and left_on([-2000]).is_empty()
}

test "it's at most 24 hours before the log's end" {
  expect left_on([400, 900], end: 25 * hour) == [(1, 400), (2, 900)]
  expect left_on([400, 900], end: 25 * hour + 1) == [(2, 900)]
}

test "the log has no gap after it, however short or late" {
  expect left_on([400, 900], gap: hour / 2) == [(1, 400), (2, 900)]
  expect left_on([400, 900], gap: hour + 60) == [(2, 900)]
  expect left_on([400, 900], gap: 12 * hour - 1).is_empty()
}

test "the later switch-offs with no partner add up to less than half of it" {
  expect left_on([2000, -600, -399]) == [(1, 2000)]
  expect left_on([2000, -600, -400]).is_empty()
  expect left_on([2001, -1000]) == [(1, 2001)]
}

test "switch-offs that are earlier, or have a partner, don't count against it" {
  expect left_on([-1500, 2000]) == [(2, 2000)]
  expect left_on([3000, 1000, -3000, 2000, -2000]) == [(2, 1000)]
  expect left_on([3000, 1000, -3000], end: 26 * hour) == [(2, 1000)]
}

test "a switch-off counts against each switch-on before it, and no switch-on makes up for it" {
  expect left_on([1000, 4000, 1100, -600]) == [(2, 4000)]
  expect left_on([1000, -500, 200]).is_empty()
}
