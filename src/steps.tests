fn spans_of(interval: Int, readings: [Int], start: Int = 0) -> List<Span> {
  List.filled_by(readings.size, at => Span {
    start: start + at * interval,
    end: start + (at + 1) * interval,
    watts: readings[at],
  })
}

// The time and size of each step in readings that are `interval` seconds apart.
fn changes(interval: Int, readings: [Int]) -> List<(Int, Int)> {
  find(spans_of(interval, readings), 30).map(step => (Int(step.time), step.change()))
}

test "a switch-on and a switch-off are found" {
  expect changes(10, [100, 101, 2101, 2101, 99, 99]) == [(20, 2000), (40, -2002)]
  expect changes(60, [100, 1300, 100]) == [(60, 1200), (120, -1200)]
}

test "a step is at least the smallest size" {
  expect changes(60, [100, 100, 129, 129, 100]).is_empty()
  expect changes(60, [100, 100, 130, 130]) == [(120, 30)]
  expect changes(60, []).is_empty() and changes(60, [5]).is_empty()
}

test "slow drift isn't a step" {
  expect changes(10, List.filled_by(200, at => 100 + 5 * at)).is_empty()
}

test "a motor's starting surge isn't part of its step" {
  expect changes(10, [100, 100, 800, 190, 190, 190]) == [(20, 90)]
  expect changes(10, [100, 100, 800, 100, 100]).is_empty()
}

test "a level has to last 15 seconds" {
  expect changes(15, [100, 100, 800, 100, 100]) == [(30, 700), (45, -700)]
  expect changes(14, [100, 100, 800, 100, 100]).is_empty()
}

test "an averaging meter's halfway readings are part of the edge" {
  expect changes(60, [100, 100, 700, 2100, 2100, 500, 100]) == [(180, 2000), (300, -2000)]
}

test "a halfway reading is still part of the edge if the next is logged a second late" {
  var spans = spans_of(60, [100, 100, 700, 2100, 2100, 500, 100])
  spans[2].end += 1
  spans[3].start += 1
  expect find(spans, 30).map(step => step.change()) == [2000, -2000]
}

test "a halfway reading lasts at most 75 seconds" {
  (interval, count) = each((75, 2), (76, 4))
  expect changes(interval, [100, 100, 700, 2100, 2100, 500, 100]).size == count
}

test "on another meter, things that are switched a minute apart stay apart" {
  expect changes(60, [100, 2100, 3000, 3000, 1000, 1000, 100])
    == [(60, 2000), (120, 900), (240, -2000), (360, -900)]
}

test "a large step is found amid jitter, which isn't taken for steps" {
  readings = List.filled_by(80, at => 300 + at / 2 % 2 * 60 + at % 2 * 30 + at / 40 * 2000)
  expect changes(10, readings) == [(400, 1970)]
}

test "a heater is found while a drum stops and starts every few seconds" {
  drum = List.filled_by(600, at => if at % 17 < 12 { 300 } else { 100 })
  readings = List.filled_by(600, at => drum[at] + if 207 <= at < 411 { 1900 } else { 0 })
  expect changes(1, readings) == [(207, 1900), (411, -1900)]
}

test "a soft start is one step" {
  readings = List.filled_by(100, at => 100 + (at - 40).clamp(0, 10) * 150)
  expect changes(1, readings) == [(41, 1500)]
}

test "a change during a gap isn't a step" {
  spans = spans_of(60, [100, 100]) + spans_of(60, [900, 900, 100], start: 5000)
  expect find(spans, 30) == [Step { time: 5120, before: 900, after: 100, lowest: 900, stretch: 1 }]
}

test "a step has the lowest reading since the last, however brief, but not its own edges'" {
  (off, on, dip) = (List.filled(6, 100), List.filled(6, 2100), each(2100, 700))
  readings = off + [1500] + on + [dip] + on + [1500] + off
  expect find(spans_of(10, readings), 30).map(step => step.lowest) == [100, dip]
}

test "steps come in order, and each is large enough" (interval: u8, readings: List<u16>) {
  found = changes(Int(interval) + 1, readings.map(watts => Int(watts)))
  expect found.all(((_, change)) => change.abs() >= 30)
  for at in 1..found.size { expect found[at - 1].0 < found[at].0 }
}

test "a reading is set off by a change if it comes within two thirds of the usual interval" {
  (seconds, count) = each((40, 2), (41, 1))
  middle = spans_of(seconds, [1000], start: 180)
  spans = spans_of(60, [100, 100, 100]) + middle + spans_of(60, [2500, 2500], start: 180 + seconds)
  expect find(spans, 30).size == count
}

test "jitter is still no step in a log of changes, or among half-minute readings" {
  (interval, quiet_spans) = each((10, 5), (30, 0))
  quiet = spans_of(600, List.filled(quiet_spans, 300), start: -600 * quiet_spans)
  jittery = spans_of(interval, List.filled_by(80, at => 300 + at / 2 % 2 * 60 + at % 2 * 30))
  expect find(quiet + jittery, 30).filter(step => 180 < step.time < 80 * interval - 180).is_empty()
}

test "a meter whose interval was changed isn't taken to log each change" {
  slow = spans_of(900, List.filled(96, 100), start: -day)
  averaged = spans_of(60, [100, 100, 700, 2100, 2100, 500, 100])
  expect find(slow + averaged, 30).map(step => step.change()) == [2000, -2000]
}

table Load | watts: Int {
  lamp     | 37
  toaster  | 900
  hob      | 1500
  kettle   | 2000
}

// Any shorter, and enough changes in a row would be a drum's chatter.
type Hold = Int where 20 <= it <= 120

test "with a reading for each change, each change is a step" (switches: List<(Load, Hold)>) {
  var spans = spans_of(600, [100], start: -600)
  var expected = List<(Int, Int)>(), on = Set<Load>(), now = 0, watts = 100
  for (load, seconds) in switches {
    change = if on.has(load) { -load.watts } else { load.watts }
    if on.has(load) { _ = on.swap_remove(load) } else { on.add(load) }
    watts += change
    spans.push(Span { start: now, end: now + seconds, watts })
    expected.push((now, change))
    now += seconds
  }

  // The home is quiet for most of the time, and the meter then logs every ten minutes.
  spans.append(spans_of(600, List.filled(switches.size, watts), start: now))
  expect find(spans, 30).map(step => (Int(step.time), step.change())) == expected
}

type Percent = Int where 10 <= it <= 90
type Lateness = Int where 0 <= it <= 3

test "an averaging meter's edges are whole steps, even if its readings are logged a little late" (
  edges: List<(Percent, Lateness, Lateness)>,
) {
  interval = each(10, 20, 30, 60)

  // A heater is switched in one reading out of six. Each reading is (its lateness, its watts).
  var readings = List.filled(5, (0, 100)), expected = List<Int>(), level = 100
  for (percent, late, next_late) in edges {
    change = if level == 100 { 2000 } else { -2000 }
    readings.push((late, level + change * percent / 100))
    level += change
    readings.push((next_late, level))
    readings.grow_by(4, (0, level))
    expected.push(change)
  }

  spans = List.filled_by(readings.size - 1, at => Span {
    start: at * interval + readings[at].0,
    end: (at + 1) * interval + readings[at + 1].0,
    watts: readings[at].1,
  })

  expect find(spans, 30).map(step => step.change()) == expected
}
