// The quantities that the other modules share.

// Seconds since 1970. The range covers the years 0 to 9999 at any offset from UTC.
pub type Second = Int where -63_000_000_000 <= it <= 254_000_000_000

// At this power, the energy of all those years still fits in an Int.
pub const max_watts = 10_000_000
pub type Watts = Int where 0 <= it <= max_watts

pub const minute = 60
pub const hour = 60 * minute
pub const day = 24 * hour

// The time from `start` up to, but not including, `end`.
pub data Period { start: Second, end: Second }

pub fn Period.seconds(self) -> Int { @end - @start }

pub fn Period.has(self, time: Second) -> Bool { @start <= time < @end }

pub fn Period.seconds_shared_with(self, other: Period) -> Size {
  max(min(@end, other.end) - max(@start, other.start), 0)
}

// How much of the time from `start` to `end` is within the period.
pub spec fn seconds_within(period: Period, start: Int, end: Int) -> Int {
  max(min(end, period.end) - max(start, period.start), 0)
}

// `seconds_at` has how long each value held. Returns the lowest that, with those below it, held for
// one part in `parts` of the time, or none if there are no values.
pub fn lowest_for_share(seconds_at: Map<Int, Int>, parts: Int) -> Int? {
  total = seconds_at.values().sum()
  var seconds = 0
  for entry in seconds_at.entry_list().sorted_by(entry => entry.key) {
    seconds += entry.value
    if parts * seconds >= total { return entry.key }
  }

  none
}

pub fn median(take values: List<Int>) -> Int {
  values.sort()
  values[values.size / 2]
}

// Energy is counted exactly, in joules (watt-seconds), and only rounded to be printed.
pub fn nearest_watt_hours(joules: Int) -> Int { (joules + hour / 2).floor_div(hour) }

test nearest_watt_hours {
  0    => 0
  1799 => 0
  1800 => 1
  7200 => 2
}
