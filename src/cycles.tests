import ./meter { Span }
import ./sketches { Sketch, bursts_of, in_minutes }

// The starts of each run's bursts, all in minutes. The log covers each (first minute, last minute).
fn assembled(sketches: [Sketch], logged: [(Int, Int)] = [(0, 10_000)]) -> List<List<Int>> {
  spans = logged.map(((start, end)) => Span { start: start * minute, end: end * minute, watts: 0 })
  assemble(bursts_of(in_minutes(sketches)), Coverage(spans))
    .map(run => run.bursts.map(burst => burst.start / minute))
}

test "an oven's bursts are one run, without the kettle among them" {
  expect assembled([(0, 12, 2400), (16, 2, 2410), (19, 3, 2000), (23, 2, 2390), (35, 2, 2400)])
    == [[0, 16, 23, 35], [19]]
}

test "a long pause ends a train, and two bursts aren't one" {
  expect assembled([(0, 2, 900), (5, 2, 900), (18, 2, 900)]) == [[0], [5], [18]]
}

test "a train's bursts are within about 7% in power" {
  expect assembled([(0, 2, 1000), (5, 2, 1075), (10, 2, 1000)]) == [[0, 5, 10]]
  expect assembled([(0, 2, 1000), (5, 2, 1076), (10, 2, 1000)]) == [[0], [5], [10]]
}

test "a train lasts at most 12 hours" {
  train = List.filled_by(72, at => (10 * at, 2, 900))
  expect assembled(train + [(718, 2, 900)]).size == 1
  expect assembled(train + [(718, 3, 900)]).size == 73
}

test "bursts that overlap aren't one load" {
  expect assembled([(0, 9, 60), (1, 9, 60), (2, 9, 60)]) == [[0], [1], [2]]
}

test "a dishwasher's two spells are one run once they've recurred" {
  monday = [(0, 15, 2000), (30, 3, 2000), (55, 12, 2010)]
  expect assembled(monday) == [[0], [30], [55]]
  expect assembled(monday + [(1440, 17, 1990), (1498, 11, 2000)]) == [[0, 55], [30], [1440, 1498]]
}

test "a program may have three spells, of different lengths" {
  days = [0, 1440, 3000].flat_map(at => [(at, 25, 2000), (at + 45, 6, 2000), (at + 80, 8, 2000)])
  expect assembled(days) == [[0, 45, 80], [1440, 1485, 1520], [3000, 3045, 3080]]
}

test "a known program is recognized when a spell looks like another appliance" {
  washes = List.filled_by(4, at => (600 + 1440 * at, 24, 1900))
  dishes = [0, 1440].flat_map(at => [(at, 13, 2000), (at + 53, 10, 2000)])
  cold_day = [(2880, 20, 1960), (2940, 11, 1960)]
  expect assembled(washes + dishes + cold_day).filter(starts => starts.size > 1)
    == [[0, 53], [1440, 1493], [2880, 2940]]
}

test "a program is found although a busier appliance looks like its first spell" {
  washes = List.filled_by(5, at => (600 + 1440 * at, 22, 1950))
  dishes = [0, 1440, 2880].flat_map(at => [(at, 20, 2000), (at + 60, 7, 2000)])
  expect assembled(washes + dishes).filter(starts => starts.size > 1)
    == [[0, 60], [1440, 1500], [2880, 2940]]
}

test "spells stay apart if their pause varies, their power differs or they're brief" {
  expect assembled([(0, 15, 2000), (35, 15, 2000), (1440, 15, 2000), (1520, 15, 2000)]).size == 4
  expect assembled([(0, 15, 2000), (55, 15, 1200), (1440, 15, 2000), (1495, 15, 1200)]).size == 4
  expect assembled([(0, 3, 2000), (40, 3, 2000), (1440, 3, 2000), (1480, 3, 2000)]).size == 4
}

// Two spells of 2 kW on each of two days.
fn twice_a_day(minutes: Int, pause: Int) -> List<Sketch> {
  [0, 1440].flat_map(at => [(at, minutes, 2000), (at + minutes + pause, minutes, 2000)])
}

test "a program's spells last at least 5 minutes, and are up to 90 minutes apart" {
  expect assembled(twice_a_day(5, 90)) == [[0, 95], [1440, 1535]]
  expect assembled(twice_a_day(4, 90)).size == 4
  expect assembled(twice_a_day(5, 91)).size == 4
}

test "a rest takes over three hours that have readings, which add up across gaps" {
  // The first day's spells end at minute 70, and the second day's start at 1440.
  spells = twice_a_day(15, 40)
  expect assembled(spells, [(0, 130), (600, 660), (1379, 1600)]) == [[0, 55], [1440, 1495]]
  expect assembled(spells, [(0, 130), (600, 660), (1380, 1600)]).size == 4
}

test "a pause is measured by the clock, so a gap neither shortens it nor breaks a program" {
  expect assembled(twice_a_day(15, 40), [(0, 20), (50, 1600)]) == [[0, 55], [1440, 1495]]
  expect assembled(twice_a_day(15, 100), [(0, 20), (90, 1460), (1530, 1600)]).size == 4
}

test "a pause that few of a pattern's runs keep is chance" {
  lone = List.filled_by(5, at => (3000 + 1440 * at, 15, 500))
  expect assembled([(0, 15, 500), (55, 15, 500), (1440, 15, 500), (1495, 15, 500)] + lone).size == 9
}

test "a fridge isn't taken for a known program that resembles two of its runs" {
  fridge = List.filled_by(60, at => (45 * at, 15, 90))
  program = [3000, 4440].flat_map(at => [(at, 32, 94), (at + 62, 6, 94)])
  expect assembled(fridge + program).filter(starts => starts.size > 1)
    == [[3000, 3062], [4440, 4502]]
}

test "a few hours of a fridge aren't a program" {
  count = each(2..12)
  period = each(30, 60, 100)
  expect assembled(List.filled_by(count, at => (period * at, 15, 90))).size == count
}

test "a fridge that never stops has a run for each burst" {
  period = each(12, 45, 95)
  expect assembled(List.filled_by(100, at => (period * at, 6, 90))).size == 100
}

test "runs come in order, and so do their bursts" (sketches: List<(u8, u8, Bool)>) {
  found = assembled(sketches.map(((start, minutes, is_large)) => {
    (Int(start) * 5, Int(minutes) / 8 + 1, if is_large { 2000 } else { 90 })
  }))

  expect found.map(starts => starts[0]).is_sorted() and found.all(starts => starts.is_sorted())
}

type SpellMinutes = Int where 5 <= it <= 60
type PauseMinutes = Int where 1 <= it <= 90

// Each spell, and the pause after it. Eight would be endless, as a fridge's are.
type Program = List<(SpellMinutes, PauseMinutes)> where 2 <= it.size <= 7

fn spells_of(program: [(Int, Int)], start: Int, watts: Int) -> List<Sketch> {
  var spells = List<Sketch>(), now = start
  for (minutes, pause) in program {
    spells.push((now, minutes, watts))
    now += minutes + pause
  }

  spells
}

// Whether the program is one run on each of some days, among the `others`.
fn is_joined_whole(program: [(Int, Int)], days: Int, others: [Sketch] = []) -> Bool {
  uses = List.filled_by(days, date => spells_of(program, 1440 * date + 180, 2000))
  found = assembled(uses.flat_map(spells => spells) + others)
  found.size == days + others.size and uses.all(spells => found.has(spells.map(spell => spell.0)))
}

test "a program that recurs is one run, whatever its spells and pauses" (program: Program) {
  lengths = program.map(((minutes, pause)) => (Int(minutes), Int(pause)))
  expect is_joined_whole(lengths, each(2, 3, 6))
}

test "a program is one run wherever its long spells are" {
  (count, long_ones, days) = (each(2..=7), each(0..128), each(2, 3))
  if long_ones >= 1 << count { return }
  pauses = each([15, 30, 45, 12, 70, 22, 0], [40, 11, 25, 11, 60, 18, 0])
  program =
    List.filled_by(count, at => (if ((long_ones >> at) & 1) == 1 { 25 } else { 6 }, pauses[at]))
  expect is_joined_whole(program, days)
}

test "a program is one run although another load of its size runs near it" {
  program = [(6, 15), (25, 30), (8, 0)]
  start = each(0, 70, 400)
  expect is_joined_whole(program, 3, [(start, 90, 2050)])
  expect is_joined_whole(program, 2, [(400, 90, 2050), (1840, 90, 2050)])
}

test "eight spells with no rest among them are endless, even if they recur" {
  (count, runs_a_day) = each((7, 1), (8, 8))
  spells = [0, 1440].flat_map(start => spells_of(List.filled(count, (15, 30)), start, 90))
  expect assembled(spells).size == 2 * runs_a_day
}

test "a fridge's endless spells stay apart, however their lengths vary" (round: Program) {
  // With shorter pauses, they'd be a train.
  lengths = round.map(((minutes, pause)) => (Int(minutes), max(pause, 11)))
  spells = spells_of(List.filled_by(each(8, 20, 60), at => lengths[at % lengths.size]), 0, 90)
  expect assembled(spells).size == spells.size
}

test "a fridge's spells stay apart if those at night are too brief to be a program's" {
  spells = List.filled_by(96, at => (30 * at, if 12 <= at % 48 < 44 { 6 } else { 4 }, 120))
  expect assembled(spells).size == 96
}
