import ./logs { Switchboard }
import ./sketches { spans_of }
import ./units { day }

// The time and size of each step in readings that are `interval` seconds apart.
fn changes(interval: Int, readings: [Int]) -> List<(Int, Int)> {
  find(spans_of(interval, readings), 30).map(step => (Int(step.time), step.change()))
}

test "a switch-on and a switch-off are found" {
  expect changes(10, [100, 101, 2101, 2101, 99, 99]) == [(20, 2000), (40, -2002)]
  expect changes(60, [100, 1300, 100]) == [(60, 1200), (120, -1200)]
}

test "a step is at least the smallest size" {
  expect changes(60, [100, 100, 129, 129, 100]).is_empty()
  expect changes(60, [100, 100, 130, 130]) == [(120, 30)]
  expect changes(60, []).is_empty() and changes(60, [5]).is_empty()
}

test "slow drift isn't a step" {
  expect changes(10, List.filled_by(200, at => 100 + 5 * at)).is_empty()
}

test "a motor's starting surge isn't part of its step" {
  expect changes(10, [100, 100, 800, 190, 190, 190]) == [(20, 90)]
  expect changes(10, [100, 100, 800, 100, 100]).is_empty()
}

test "a level has to last 15 seconds" {
  expect changes(15, [100, 100, 800, 100, 100]) == [(30, 700), (45, -700)]
  expect changes(14, [100, 100, 800, 100, 100]).is_empty()
}

test "an averaging meter's halfway readings are part of the edge" {
  expect changes(60, [100, 100, 700, 2100, 2100, 500, 100]) == [(180, 2000), (300, -2000)]
}

test "a halfway reading is still part of the edge if the next is logged a second late" {
  var spans = spans_of(60, [100, 100, 700, 2100, 2100, 500, 100])
  spans[2].end += 1
  spans[3].start += 1
  expect find(spans, 30).map(step => step.change()) == [2000, -2000]
}

test "a halfway reading lasts at most 75 seconds" {
  (interval, count) = each((75, 2), (76, 4))
  expect changes(interval, [100, 100, 700, 2100, 2100, 500, 100]).size == count
}

test "on another meter, things that are switched a minute apart stay apart" {
  expect changes(60, [100, 2100, 3000, 3000, 1000, 1000, 100])
    == [(60, 2000), (120, 900), (240, -2000), (360, -900)]
}

test "a large step is found amid jitter, which isn't taken for steps" {
  readings = List.filled_by(80, at => 300 + at / 2 % 2 * 60 + at % 2 * 30 + at / 40 * 2000)
  expect changes(10, readings) == [(400, 1970)]
}

test "a heater is found while a drum stops and starts every few seconds" {
  drum = List.filled_by(600, at => if at % 17 < 12 { 300 } else { 100 })
  readings = List.filled_by(600, at => drum[at] + if 207 <= at < 411 { 1900 } else { 0 })
  expect changes(1, readings) == [(207, 1900), (411, -1900)]
}

test "a soft start is one step" {
  readings = List.filled_by(100, at => 100 + (at - 40).clamp(0, 10) * 150)
  expect changes(1, readings) == [(41, 1500)]
}

test "a change during a gap isn't a step" {
  spans = spans_of(60, [100, 100]) + spans_of(60, [900, 900, 100], start: 5000)
  expect find(spans, 30)
    == [Step { time: 5120, before: 900, after: 100, lowest_reading: 900, stretch: 1 }]
}

test "a step has the lowest reading since the last, however brief, but not its own edges'" {
  (off, on, dip) = (List.filled(6, 100), List.filled(6, 2100), each(2100, 700))
  readings = off + [1500] + on + [dip] + on + [1500] + off
  expect find(spans_of(10, readings), 30).map(step => step.lowest_reading) == [100, dip]
}

test "steps come in order, and each is large enough" (interval: u8, readings: List<u16>) {
  found = changes(Int(interval) + 1, readings.map(watts => Int(watts)))
  expect found.all(((_, change)) => change.abs() >= 30)
  for at in 1..found.size { expect found[at - 1].0 < found[at].0 }
}

test "a reading is set off by a change if it comes within two thirds of the usual interval" {
  (seconds, count) = each((40, 2), (41, 1))
  middle = spans_of(seconds, [1000], start: 180)
  spans = spans_of(60, [100, 100, 100]) + middle + spans_of(60, [2500, 2500], start: 180 + seconds)
  expect find(spans, 30).size == count
}

test "jitter is still no step in a log of changes, or among half-minute readings" {
  (interval, quiet_spans) = each((10, 5), (30, 0))
  quiet = spans_of(600, List.filled(quiet_spans, 300), start: -600 * quiet_spans)
  jittery = spans_of(interval, List.filled_by(80, at => 300 + at / 2 % 2 * 60 + at % 2 * 30))
  expect find(quiet + jittery, 30).filter(step => 180 < step.time < 80 * interval - 180).is_empty()
}

test "a meter whose interval was changed isn't taken to log each change" {
  slow = spans_of(900, List.filled(96, 100), start: -day)
  averaged = spans_of(60, [100, 100, 700, 2100, 2100, 500, 100])
  expect find(slow + averaged, 30).map(step => step.change()) == [2000, -2000]
}

table Load | watts: Int {
  lamp     | 37
  toaster  | 900
  hob      | 1500
  kettle   | 2000
}

// Any shorter, and enough changes in a row would be a drum's chatter.
type Hold = Int where 20 <= it <= 120

test "with a reading for each change, each change is a step" (switches: List<(Load, Hold)>) {
  var board = Switchboard { readings: [(-600, 100)], now: 0, resting: 100 }
  for (load, seconds) in switches { board.toggle(load.watts, seconds) }

  var spans = List<Span>(), expected = List<(Int, Int)>()
  for at, (start, watts) in board.readings {
    spans.push(Span { start, end: board.readings.get(at + 1)?.0 else board.now, watts })
    if at > 0 { expected.push((start, watts - board.readings[at - 1].1)) }
  }

  // The home is quiet for most of the time, and the meter then logs every ten minutes.
  quiet = List.filled(switches.size, Int(spans[spans.size - 1].watts))
  spans.append(spans_of(600, quiet, start: board.now))
  expect find(spans, 30).map(step => (Int(step.time), step.change())) == expected
}

type Percent = Int where 10 <= it <= 90
type Lateness = Int where 0 <= it <= 3

test "an averaging meter's edges are whole steps, even if its readings are logged a little late" (
  edges: List<(Percent, Lateness, Lateness)>,
) {
  interval = each(10, 20, 30, 60)

  // A heater is switched in one reading out of six. Each reading is (its lateness, its watts).
  var readings = List.filled(5, (0, 100)), expected = List<Int>(), level = 100
  for (percent, late, next_late) in edges {
    change = if level == 100 { 2000 } else { -2000 }
    readings.push((late, level + change * percent / 100))
    level += change
    readings.push((next_late, level))
    readings.grow_by(4, (0, level))
    expected.push(change)
  }

  spans = List.filled_by(readings.size - 1, at => Span {
    start: at * interval + readings[at].0,
    end: (at + 1) * interval + readings[at + 1].0,
    watts: readings[at].1,
  })

  expect find(spans, 30).map(step => step.change()) == expected
}

type SlowInterval = Int where 15 <= it <= 60
type WobbleWatts = Int where 0 <= it < 30

// What's added to each reading in turn, over and over.
type Wobble = List<WobbleWatts> where 1 <= it.size <= 12

fn with_wobble(readings: [Int], wobble: [WobbleWatts]) -> List<Int> {
  List.filled_by(readings.size, at => readings[at] + wobble[at % wobble.size])
}

// Whether these are the sizes of the steps, to within the wobble.
fn are_about(found: [(Int, Int)], sizes: [Int], wobble: [WobbleWatts]) -> Bool {
  swing = (wobble.max() else 0) - (wobble.min() else 0)
  found.size == sizes.size
    and List
      .filled_by(sizes.size, at => (found[at].1 - sizes[at]).abs())
      .all(error => error <= swing)
}

// Any nearer to a level, and a halfway reading could be more of the wobble.
type Share = Int where 3 <= it <= 97
type FullReadings = Int where 3 <= it <= 20

test "on a meter that averages, a wobble neither hides a kettle nor changes it by more" (
  interval: SlowInterval,
  wobble: Wobble,
  up: Share,
  down: Share,
  full: FullReadings,
) {
  rest = List.filled(60, 100)
  readings = rest + [100 + 20 * up] + List.filled(full, 2100) + [100 + 20 * down] + rest
  expect are_about(changes(interval, with_wobble(readings, wobble)), [2000, -2000], wobble)
}

test "a wobble doesn't hide a kettle, even if it hides a fridge's many halfway readings" {
  (interval, swing) = (each(15, 20, 30, 45, 60), each(16, 29))
  rest = List.filled(20, 100)
  fridge = rest + [108] + List.filled(20, 150) + [142] + rest
  readings = fridge + fridge + [1000, 2100, 2100, 2100, 1500] + fridge + fridge
  wobble: List<WobbleWatts> = [0, swing]
  found = changes(interval, with_wobble(readings, wobble)).filter(step => step.1.abs() > 100)
  expect are_about(found, [2000, -2000], wobble)
}

test "a wobble is judged by the smallest step, whatever that is" {
  (interval, min_step) = (each(15, 30, 60), each(10, 100, 400))
  rest = List.filled_by(60, at => 100 + at % 2 * (min_step - 1))
  found = find(spans_of(interval, rest + [1000, 2100, 2100, 2100, 1500] + rest), min_step)
  expect found.map(step => step.change().sign()) == [1, -1]
  expect found.all(step => (step.change().abs() - 2000).abs() < min_step)
}

test "on another meter, things that are switched a minute apart stay apart despite a wobble" (
  wobble: Wobble,
) {
  (rest, both, toaster) = (List.filled(60, 100), List.filled(4, 3000), List.filled(4, 1000))
  found = changes(60, with_wobble(rest + [2100] + both + toaster + rest, wobble))
  expect are_about(found, [2000, 900, -2000, -900], wobble)
}

test "a load that fades evenly makes no steps among readings up to 30 seconds apart" {
  (interval, slope) = (each(15, 30), each(16, 25, 50))
  fade = List.filled_by(40, at => 2100 - slope * at)
  readings = List.filled(30, 100) + [1000] + List.filled(30, 2100) + fade

  // In the log's last three minutes, there are too few readings to tell.
  found = changes(interval, readings).filter(step => step.0 < readings.size * interval - 180)
  expect found.map(step => step.1) == [2000]
}
