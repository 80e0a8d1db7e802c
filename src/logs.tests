// Makes power logs for tests. Describe the readings, and then write them out with `log_text`.
import time
import ./meter { PowerLog }
import ./units { day, minute }
import ./wall_clock { WrittenTime }

// (second, watts)
pub type Reading = (Int, Int)

pub fn log_text(readings: [Reading], write_time: fn(Int) -> Text = local_time) -> Text {
  "time,watts\n" + readings.map(((second, watts)) => "{write_time(second)},{watts}\n").join("")
}

// The log as the command would read it with `--max-gap 1h`.
pub fn power_log(readings: [Reading]) -> PowerLog {
  var log = PowerLog(1h)
  for (second, watts) in readings { log.add(utc_time(second), "{watts}") }
  log
}

pub fn local_time(second: Int) -> Text { WrittenTime { on_clock: second, offset: none }.text() }

pub fn utc_time(second: Int) -> Text { time.format(Moment.from_seconds(second)) }

// The seconds that a clock is ahead of UTC, before and after it's changed.
pub table ClockChange | before: Int? | after: Int? {
  no_offsets          | none         | none
  back                | 7200         | 3600
  forward             | -12600       | -9000
}

// The clock is changed at 00:05 in UTC.
pub fn ClockChange.write(self, second: Int) -> Text {
  offset = if second < 5 * minute { @before } else { @after }
  WrittenTime { on_clock: second + (offset else 0), offset }.text()
}

// A time in January 2027, given as "04 18:00" or "04 18:00:30". The 4th is a Monday.
pub fn january(written: Str) -> Int {
  (WrittenTime.parse_with_time_of_day("2027-01-{written}") else panic("it's a time")).on_clock
}

fn in_january(second: Int) -> Text { local_time(second).trim_prefix("2027-01-") }

// Readings at a steady interval, including any at `to`. `watts_at` is given each one's second.
pub fn sampled(from: Int, to: Int, interval: Int, watts_at: fn(Int) -> Int) -> List<Reading> {
  List.filled_by((to - from) / interval + 1, at => {
    second = from + at * interval
    (second, watts_at(second))
  })
}

// Readings that are given as (minutes after `start`, watts).
pub fn by_minute(readings: [(Int, Int)], start: Int = 0) -> List<Reading> {
  readings.map(((minutes, watts)) => (start + minutes * minute, watts))
}

// Repeats one day's readings, which count from its midnight, on some days from 2027-01-04.
pub fn each_day(days: Int, readings: [Reading]) -> List<Reading> {
  midnights = List.filled_by(days, date => january("04 00:00") + date * day)
  midnights.flat_map(midnight => readings.map(((second, watts)) => (midnight + second, watts)))
}

// A load that's switched on once, as (start in January, seconds, watts). It may outlast the log.
pub type Use = (Text, Int, Int)

// The first use, and then the same again every `interval` seconds, for `count` in all.
pub fn repeated(first: Use, count: Int, interval: Int) -> List<Use> {
  (start, length, watts) = first
  List.filled_by(count, at => (in_january(january(start) + at * interval), length, watts))
}

// A home that rests at 100 W, with a reading each quarter of an hour and at each change.
pub fn home(from: Str, to: Str, uses: [Use]) -> List<Reading> {
  var seconds = uses.flat_map(((start, length, _)) => [january(start), january(start) + length])
  for second in january(from)..=january(to) by 15 * minute { seconds.push(second) }
  seconds.retain(second => second <= january(to))
  seconds.sort()
  seconds.dedup()
  seconds.map(second => {
    on = uses.filter(((start, length, _)) => 0 <= second - january(start) < length)
    (second, 100 + on.sum(((_, _, watts)) => watts))
  })
}

pub fn home_log(from: Str, to: Str, uses: [Use]) -> Text { log_text(home(from, to, uses)) }

// A heater starts 10 minutes after `start`, and a pump 10 minutes later. The power sags by 300 W
// while both are on, so the meter shows less than their steps add up to.
pub fn sagging(start: Int = 0) -> List<Reading> {
  sag = List.filled_by(31, at => (20 + at, 2300 - 10 * at))
  by_minute([(0, 0), (10, 2000)] + sag + [(65, 2000), (80, 1700), (90, 0), (100, 0)], start)
}

// Switches loads on and off, and logs a reading at each change. A load is known by its watts.
pub data Switchboard {
  readings: List<Reading>,
  now: Int,
  resting: Int,  // the watts with no load on
  on: Set<Int> = Set(),
}

// Switches the load on if it's off, or off if it's on, and then waits for some seconds.
pub fn Switchboard.toggle(edit self, watts: Int, seconds: Int, noise: Int = 0) {
  if @on.has(watts) { _ = @on.swap_remove(watts) } else { @on.add(watts) }
  @readings.push((@now, @resting + @on.keys().sum() + noise))
  @now += seconds
}

// Its readings, and a last one of these watts.
pub fn Switchboard.ending_at(self, watts: Int) -> List<Reading> { @readings + [(@now, watts)] }
