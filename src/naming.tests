import ./sketches { Sketch, in_minutes, run_of, runs_of }

// Each run's appliance, or -1 if it has none. The sketches are in minutes.
fn names_from(sketches: [Sketch], appliances: [Examples]) -> List<Int> {
  runs = runs_of(in_minutes(sketches))
  name_runs(runs, patterns.group(runs), appliances).appliance_of.map(name => name else -1)
}

// The same, given the positions of each appliance's labeled runs.
fn names(sketches: [Sketch], labeled: [List<Size>]) -> List<Int> {
  names_from(sketches, labeled.map(own => own.map(run => Example.labeled(run))))
}

fn remembered(minutes: Int, watts: Int) -> Example {
  :remembered(Shape.of_run(run_of(in_minutes([(0, minutes, watts)]))))
}

test "one example names its whole pattern, and nothing unlike it" {
  expect names([(0, 3, 2000), (9, 3, 900), (20, 4, 2040), (30, 40, 2000)], [[0]]) == [0, -1, 0, -1]
  expect names([(0, 3, 2000)], []) == [-1]
}

test "a pattern with no example takes the name of a close one" {
  expect names([(0, 60, 150), (100, 150, 150), (300, 60, 165)], [[0]]) == [0, 0, 0]
}

test "a pattern halfway between two appliances stays unnamed" {
  expect names([(0, 3, 1800), (10, 3, 2200), (20, 3, 1990)], [[0], [1]]) == [0, 1, -1]
  expect names([(0, 3, 1800), (10, 3, 2200), (20, 3, 1950)], [[0], [1]]) == [0, 1, 0]
}

test "a run halfway between two appliances stays unnamed, even if it's grouped with one" {
  expect names([(0, 3, 2000), (10, 3, 2200), (20, 3, 2100), (30, 3, 2010)], [[0], [1]])
    == [0, 1, -1, 0]
}

test "a pattern with examples of two appliances stays unnamed" {
  expect names([(0, 3, 2000), (10, 3, 2000), (20, 3, 2100)], [[0], [2]]) == [-1, -1, -1]
}

test "of two runs that overlap, the one more like the example keeps the name" {
  expect names([(0, 4, 2000), (10, 5, 2050), (12, 4, 2000), (16, 4, 2000)], [[0]]) == [0, -1, 0, 0]
  expect names([(0, 4, 2000), (10, 4, 2000), (12, 4, 2000)], [[0]]) == [0, 0, -1]
}

test "a run keeps its name if the one that overlaps it has lost its own" {
  expect names([(0, 60, 2000), (240, 60, 2060), (290, 60, 2030), (340, 60, 2000)], [[0]])
    == [0, 0, -1, 0]
}

test "a labeled run doesn't lose its name to an earlier one that's just like it" {
  expect names([(0, 60, 2000), (30, 60, 2000)], [[1]]) == [-1, 0]
}

test "a remembered example names the patterns that it fits" {
  runs = [(0, 3, 2000), (9, 3, 900), (20, 4, 2040), (30, 40, 2000)]
  expect names_from(runs, [[remembered(3, 2000)]]) == [0, -1, 0, -1]
  expect names_from([(0, 3, 2310)], [[remembered(3, 2000)]]) == [0]
  expect names_from([(0, 3, 2314)], [[remembered(3, 2000)]]) == [-1]
}

test "remembered examples tie with each other, and with a label" {
  expect names_from([(0, 3, 1990)], [[remembered(3, 1800)], [remembered(3, 2200)]]) == [-1]
  expect names_from([(0, 3, 2000)], [[:labeled(0)], [remembered(3, 2030)]]) == [-1]
  expect names_from([(0, 3, 2000)], [[:labeled(0)], [remembered(3, 2040)]]) == [0]
}

test "a remembered example doesn't take a pattern from a label at its edge" {
  runs = [(0, 3, 2000), (10, 3, 2000), (20, 3, 2000), (30, 3, 2120)]
  expect names_from(runs, [[:labeled(3)], [remembered(3, 2030)]]) == [-1, -1, -1, -1]
}

test "a labeled run keeps its name from an earlier one that's just as remembered" {
  expect names_from([(0, 60, 2000), (30, 60, 2050)], [[:labeled(1), remembered(60, 2000)]])
    == [-1, 0]
}

test "a run only loses its name to one that overlaps it" (sketches: List<(u8, u8, u8)>) {
  bids = sketches.sorted().map(((start, length, doubt)) => {
    Bid { appliance: Int(doubt % 2), start, end: Int(start) + length / 8 + 1, doubt }
  })

  for at, appliance in award(bids) {
    bid = bids[at]
    alike = bids.filter(other => other.appliance == bid.appliance)
    if alike.count(other => other.start < bid.end and bid.start < other.end) == 1 {
      expect appliance == bid.appliance
    }
  }
}

test decide {
  []           => :unknown
  [101]        => :unknown
  [100, 111]   => :named(0)
  [50, 70, 40] => :tied([0, 2])
}
