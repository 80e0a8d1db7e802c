import random
import ./meter { Span }
import ./sketches { Sketch, run_of, runs_of }

fn example(seconds: List<Length>, watts: Int = 2000) -> Remembered {
  Remembered { appliance: "dishwasher", watts, seconds }
}

// The log has no readings in the second that starts at `gap`.
fn coverage_with(gap: Int) -> Coverage {
  Coverage([
    Span { start: -9, end: gap, watts: 0 },
    Span { start: gap + 1, end: 1 << 30, watts: 0 },
  ])
}

// The starts of each run's bursts, after joining.
fn joined(sketches: [Sketch], memory: [Remembered], gap: Int = -5) -> List<List<Int>> {
  join(runs_of(sketches), memory, coverage_with(gap))
    .map(run => run.bursts.map(burst => Int(burst.start)))
}

// Whether two bursts, with this pause between them, match 900 2405 721 at 2,000 W.
fn is_joined(watts: (Int, Int), seconds: (Int, Int), pause: Int) -> Bool {
  sketches = [(0, seconds.0, watts.0), (seconds.0 + pause, seconds.1, watts.1)]
  joined(sketches, [example([900, 2405, 721])]).size == 1
}

test is_joined {
  (1860, 2140), (900, 721), 2405  => true
  (1859, 2000), (900, 721), 2405  => false
  (2000, 2141), (900, 721), 2405  => false
  (2000, 2000), (450, 1442), 2405 => true
  (2000, 2000), (1800, 361), 2405 => true
  (2000, 2000), (449, 721), 2405  => false
  (2000, 2000), (1801, 721), 2405 => false
  (2000, 2000), (900, 360), 2405  => false
  (2000, 2000), (900, 1443), 2405 => false
  (2000, 2000), (900, 721), 2045  => true
  (2000, 2000), (900, 721), 2044  => false
  (2000, 2000), (900, 721), 2765  => true
  (2000, 2000), (900, 721), 2766  => false
}

test "other runs may come between the bursts, but a gap may not" {
  sketches = [(0, 900, 2000), (1500, 180, 2000), (3300, 720, 2000)]
  memory = [example([900, 2400, 720])]
  expect joined(sketches, memory, gap: each(-1, 4020)) == [[0, 3300], [1500]]
  expect joined(sketches, memory, gap: each(900, 3299)) == [[0], [1500], [3300]]
}

test "bursts that overlap aren't joined, though the pause is within two minutes" {
  expect joined([(0, 600, 2000), (570, 600, 2000)], [example([600, 30, 600])]) == [[0], [570]]
}

test "a run that already has several bursts is left alone" {
  apart = [run_of([(0, 900, 2000)]), run_of([(3300, 700, 2000), (4010, 20, 2000)])]
  expect join(apart, [example([900, 2400, 720])], coverage_with(-5)) == apart
}

test "the match that starts first wins, then the longest, then the earliest" {
  (two, three) = (example([60, 1000, 60]), example([60, 1000, 60, 1000, 60]))
  even = [(0, 60, 2000), (1060, 60, 2000), (2120, 60, 2000)]
  expect joined(even, each([two, three], [three, two])) == [[0, 1060, 2120]]
  expect joined([(0, 60, 2000), (900, 60, 2000), (1060, 60, 2000)], [two]) == [[0, 900], [1060]]
  expect joined(
    [(0, 600, 2000), (1600, 60, 2000), (2660, 60, 2000), (3720, 60, 2000)],
    [three, example([600, 1000, 60])],
  ) == [[0, 1600], [2660], [3720]]
}

test "a later burst is taken if the earliest leads nowhere" {
  sketches = [(0, 60, 2000), (900, 60, 2000), (1200, 60, 2000), (2400, 60, 2000)]
  expect joined(sketches, [example([60, 1000, 60, 1000, 60])]) == [[0, 1200, 2400], [900]]
}

test "a long example that fails only at its last burst doesn't try every way" {
  sketches = List.filled_by(300, at => (40 * at, 20, 2000))
  seconds = List.filled(80, Length(20)) + [Length(3000)]
  expect joined(sketches, [example(seconds)]).size == 300
}

// The rest is a slow model, which shares no code with the search. It lists every match there is.
fn model_fits(chosen: [Sketch], wanted: Remembered, gap: Int) -> Bool {
  if 2 * chosen.size - 1 != wanted.seconds.size { return false }
  for at, (start, seconds, watts) in chosen {
    length = wanted.seconds[2 * at]
    if not (93 * wanted.watts <= 100 * watts <= 107 * wanted.watts) { return false }
    if 2 * seconds < length or seconds > 2 * length { return false }
    if at == 0 { continue }
    (end, usual) = (chosen[at - 1].0 + chosen[at - 1].1, wanted.seconds[2 * at - 1])
    if start < end or end <= gap < start { return false }
    if 10 * (start - end - usual).abs() > 1200 + usual { return false }
  }

  true
}

fn model(sketches: [Sketch], memory: [Remembered], gap: Int) -> List<List<Int>> {
  var subsets: List<List<Sketch>> = [[]]
  for sketch in sketches { subsets.append(subsets.map(subset => subset + [sketch])) }

  // A run that's left alone is a match of one, which loses to any other that starts with it.
  matches = subsets
    .filter(subset => subset.size == 1 or memory.any(wanted => model_fits(subset, wanted, gap)))
    .map(subset => subset.map(sketch => sketch.0))
  var winners = List<List<Int>>()
  for starts in matches.sorted_by(starts => (starts[0], -starts.size, starts[..])) {
    if not winners.any(winner => winner.any(start => starts.has(start))) { winners.push(starts) }
  }

  winners
}

test "joining agrees with a model that tries every set of runs" {
  var rng = random.new(each(0..5)), longest = 0
  for _ in 0..100 {
    var sketches = List<Sketch>(), memory = List<Remembered>(), now = 0
    for _ in 0..9 {
      now += 20 + 20 * rng.below(10)
      sketches.push((now, 30 + 30 * rng.below(3), 1860 + 70 * rng.below(5)))
    }

    for _ in 0..1 + rng.below(3) {
      seconds = List.filled_by(1 + 2 * rng.below(4), at => {
        Length(20 + 20 * rng.below(if at % 2 == 0 { 5 } else { 15 }))
      })

      memory.push(example(seconds, 2000 + 50 * rng.below(2)))
    }

    gap = rng.below(2 * now)
    expected = model(sketches, memory, gap)
    expect joined(sketches, memory, gap) == expected
    expect joined(sketches, memory.reversed(), gap) == expected
    for starts in expected { longest = max(longest, starts.size) }
  }

  expect longest == 4
}
