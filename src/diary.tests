import ./house { House, standby_watts }
import ./logs { by_minute, power_log, sagging }
import ./units { minute }

// Readings as (minute, watts).
fn log_of(readings: [(Int, Int)]) -> PowerLog { power_log(by_minute(readings)) }

fn diary_of(log: PowerLog, labeled: [Label], memory: [Remembered], period: Period) -> Diary {
  compile(log, labeled, memory, log.clock.written_period(period), 30)
}

pub fn whole_diary(log: PowerLog, labeled: [Label]) -> Diary {
  diary_of(log, labeled, [], log.period() else panic("it has readings"))
}

fn is_within(percent: Int, found: Int, truth: Int) -> Bool {
  100 * (found - truth).abs() <= percent * truth
}

test "a week in a busy home is rebuilt from one label for each appliance" {
  var home = House(each(1, 2, 3), 7)
  log = home.log(each(false, true))
  uses = home.uses.group_by(use => use.appliance)
  labeled = uses.map((appliance, all) => Label { line: 0, appliance, start: all[0].start - 20 })
  diary = whole_diary(log, labeled)

  var named = 0, right = 0
  for entry in diary.entries {
    same = uses.get(diary.name(entry.owner)) else continue
    named += 1
    if same.any(use => (use.start - entry.run.start()).abs() <= 30) { right += 1 }
  }

  expect is_within(2, right, named) and is_within(10, right, home.uses.size)
  expect is_within(10, diary.background, standby_watts * 24 * 7)
  for appliance, all in uses {
    owned = diary.entries.filter(entry => diary.name(entry.owner) == appliance)
    expect is_within(20, 3600 * owned.sum(entry => entry.watt_hours), all.sum(use => use.joules))
  }
}

test "rounding doesn't favor one of two loads that take turns" {
  // The runs use 1.5 Wh and 7.5 Wh, so in order of time the first would always be rounded up.
  var readings: List<(Int, Int)> = [(0, 0)]
  for round in 0..20 {
    at = 10 + 40 * round
    readings.extend([(at, 90), (at + 1, 0), (at + 20, 450), (at + 21, 0)])
  }

  diary = whole_diary(log_of(readings + [(810, 0)]), [])
  expect totals(diary.entries).map(total => total.watt_hours) == [150, 30]
}

test "where the meter shows too little, a named run takes its share before an unnamed one" {
  log = power_log(sagging())
  pump = Label { line: 2, appliance: "pump", start: 20 * minute }
  expect whole_diary(log, []).entries.map(entry => entry.watt_hours) == [2442, 207]
  expect whole_diary(log, [pump]).entries.map(entry => entry.watt_hours) == [2349, 300]
}

test "labeled appliances take their shares first, and then remembered ones in order of name" {
  log = power_log(sagging())
  (pump_name, is_labeled, shares) =
    each(("Pump", false, [2442, 207]), ("fan", false, [2349, 300]), ("Pump", true, [2349, 300]))
  memory = [
    Remembered { appliance: pump_name, watts: 300, seconds: [3600] },
    Remembered { appliance: "heater", watts: 1850, seconds: [4800] },
  ]
  labeled = [Label { line: 2, appliance: pump_name, start: 20 * minute }].filter(_ => is_labeled)
  diary = diary_of(log, labeled, memory, Period { start: 0, end: 100 * minute })
  expect diary.entries.map(entry => entry.watt_hours) == shares
}

test "only the gaps within the period are reported" {
  log = log_of([(0, 50), (30, 50), (130, 50), (160, 50), (300, 50), (310, 50)])
  period = Period { start: 100 * minute, end: 150 * minute }
  expect diary_of(log, [], [], period).unmetered_seconds == 30 * minute
}

fn bursts_in_each_run(readings: [(Int, Int)]) -> List<Int> {
  whole_diary(log_of(readings), []).entries.map(entry => entry.run.bursts.size)
}

// A part of a day: a spell of 15 minutes and then a pause, or a gap in the log.
type Piece = spell_and_short_pause | spell_and_long_pause | quiet_hour | gap
type Pieces = List<Piece> where it.size <= 30

fn readings_of(pieces: [Piece], gap_minutes: Int) -> List<(Int, Int)> {
  var readings: List<(Int, Int)> = [(0, 80)], now = 5
  for piece in pieces {
    (on, off) = match piece {
      :spell_and_short_pause => (15, 30)
      :spell_and_long_pause => (15, 80)
      :quiet_hour => (0, 60)
      :gap => (0, 10)
    }

    if piece is :gap { now += gap_minutes }
    for at in 0..on + off by 5 {
      readings.push((now + at, if at < on { 180 } else { 80 }))
    }

    now += on + off
  }

  readings
}

test "a gap that's longer than any pause joins the same spells, however long it is" (
  pieces: Pieces,
) {
  // Three such days give any pause the chance to recur.
  days = (pieces + [Piece.gap]) + (pieces + [Piece.gap]) + pieces
  expect bursts_in_each_run(readings_of(days, 95)) == bursts_in_each_run(readings_of(days, 1200))
}

test "a fridge's spells stay apart, whichever hours of each day are logged" {
  (period, hours, days) = (each(30, 45, 70, 85), each(3, 5, 11, 20), each(2, 3, 5))
  var readings = List<(Int, Int)>()
  for at in 0..days * 1440 by 5 {
    if at % 1440 <= hours * 60 {
      readings.push((at, if at % period < 15 { 180 } else { 80 }))
    }
  }

  expect bursts_in_each_run(readings).max() == 1
}

// With these, steps often pair up, and those that don't leave the meter showing too little.
table Change | watts: Int {
  car_on     | 7001
  car_off    | -7001
  slowing    | -1500
  kettle_on  | 2003
  kettle_off | -1803
  pump_on    | 307
  pump_off   | -307
}

type Changes = List<(Change, u8)> where it.size <= 30

test "a gap at the end leaves nothing still on, and every run as it was" (
  changes: Changes,
  from: u8,
) {
  var readings: List<(Int, Int)> = [(0, 100)], now = 5, level = 100
  for (change, wait) in changes {
    level = max(level + change.watts, 0)
    readings.push((now, level))
    now += 1 + Int(wait) % 59
  }

  readings.push((now, level))
  period = Period { start: Int(from) % now * minute, end: now * minute }
  memory = [Remembered { appliance: "kettle", watts: 1900, seconds: [1800] }]
  whole = diary_of(log_of(readings), [], memory, period)
  broken = diary_of(log_of(readings + [(now + 61, level)]), [], memory, period)
  expect broken.still_on.is_empty()
  expect whole.entries == broken.entries and whole.patterns == broken.patterns
  expect whole.unpaired_steps + whole.still_on.count(entry => period.has(entry.load.start))
    == broken.unpaired_steps
}

// What the rest of the home does. None of it is like the heater in size.
type Other = car_on | car_slows | car_off | oven_on | oven_off
type Others = List<Other> where it.size <= 6

test "a heater's run is found whatever other loads do, and whichever were on from the start" (
  before: Others,
  during: Others,
  after: Others,
  has_oven: Bool,
) {
  var car = 0, oven = if has_oven { 2500 } else { 0 }
  var readings: List<(Int, Int)> = [(0, 100 + oven)]
  for (heater, others) in [(0, before), (1000, during), (0, after)] {
    readings.push((30 * readings.size, 100 + heater + car + oven))
    for other in others {
      match other {
        :car_on => if car == 0 { car = 7500 }
        :car_slows => if car > 0 { car -= 1500 }
        :car_off => car = 0
        :oven_on => oven = 2500
        :oven_off => oven = 0
      }

      readings.push((30 * readings.size, 100 + heater + car + oven))
    }
  }

  readings.push((30 * readings.size, 100 + car + oven))
  start = 30 * (before.size + 2) * minute
  heated = Period { start, end: start + 30 * (during.size + 1) * minute }
  found = whole_diary(log_of(readings), []).entries.filter(entry => entry.run.watts() == 1000)
  expect found.map(entry => entry.run.period()) == [heated]
}

test "however a load's end was hidden, it takes no fall after the meter has shown it off" {
  // A heater stops with a pump, or fades out too slowly to make a step.
  fade = List.filled_by(200, at => 2090 - 10 * at)
  ending: List<Int> = each([3100, 100], fade)

  // Then something of its size comes on with another load, or in two halves, and goes off.
  later: List<Int> = each([3600, 2100, 100], [1100, 2100, 100])
  levels = [100, 2100] + ending + [100] + later + [100]
  readings = List.filled_by(levels.size, at => (5 * at, levels[at]))
  expect whole_diary(log_of(readings), []).entries.is_empty()
}

test "each load is still on just if the last reading, by itself, is half of its watts" (last: u16) {
  log = log_of([(0, 100), (10, 7101), (20, 9101), (30, 9401), (40, Int(last) % 4000)])
  expect whole_diary(log, []).still_on.map(entry => Int(entry.load.watts))
    == [7001, 2000, 300].filter(watts => 2 * (Int(last) % 4000) >= watts)
}
