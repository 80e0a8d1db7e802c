// Reads times, and shows them as the clock that the log was written by would.
import zone
import ./units { Period, Second, day, hour }

// A time as it was written, with its offset from UTC in seconds if it had one.
pub data WrittenTime { on_clock: Second, offset: Int? }

// Reads an ISO 8601 time, and drops any fraction of a second.
pub fn WrittenTime.parse(text: Str) -> WrittenTime? {
  parsed = try zone.parse_iso8601(text)
  local = parsed.local_time()
  WrittenTime { on_clock: second_of(local.date.at(local.time)), offset: parsed.offset }
}

// The same, but a date alone isn't taken to mean midnight.
pub fn WrittenTime.parse_with_time_of_day(text: Str) -> WrittenTime? {
  if not text.bytes.any(byte => byte is 'T' | 't' | ' ') { return none }
  WrittenTime.parse(text)
}

pub WrittenTime is FromText {
  misfit = "should look like 2027-01-08 or 2027-01-08T21:30"

  fn read(text: Str) -> WrittenTime? { WrittenTime.parse(text) }
}

pub WrittenTime is Shown {
  fn text(self) -> Text {
    moment = Moment.from_seconds(@second())
    seconds = @offset else return zone.format("%FT%T", moment)
    zone.Offset { seconds, name: "" }.format("%FT%T%:z", moment)
  }
}

// A time with no offset is taken as it stands, as if it were in UTC.
pub fn WrittenTime.second(self) -> Second { @on_clock - (@offset else 0) }

// The same for claims, which need a value even for an offset that no time could be written with.
pub spec fn WrittenTime.in_utc(self) -> Int {
  if @offset is some(ahead) { @on_clock - ahead } else { @on_clock }
}

// From `since` on, the clock is `offset` seconds ahead of UTC. It was last seen so at `last_seen`.
data Setting { since: Second, last_seen: Second, offset: Int }

// There are no settings if the log's times have no offsets.
pub type WallClock { settings: List<Setting> = [] }

pub fn WallClock.new() -> WallClock { WallClock {} }

// Learns from the log's next time.
pub fn WallClock.observe(edit self, time: WrittenTime) {
  offset = time.offset else return
  if @settings.last()?.offset == offset {
    @settings[@settings.size - 1].last_seen = time.second()
  } else {
    @settings.push(Setting { since: time.second(), last_seen: time.second(), offset })
  }
}

// What the clock showed at `time`, in seconds since it showed the start of 1970.
pub fn WallClock.reading(self, time: Second) -> Int { time + (@offset_at(time) else 0) }

fn WallClock.offset_at(self, time: Second) -> Int? {
  if @settings.is_empty() { return none }
  later = @settings.partition_point(setting => setting.since <= time)
  @settings[max(later - 1, 0)].offset
}

// The second that a person means by `time`. With no offset, it's a reading of this clock, and the
// later one if the clock showed it twice. An offset means nothing beside a log that has none.
pub fn WallClock.second_meant_by(self, time: WrittenTime) -> Second {
  first = @settings.first() else return time.on_clock
  current = @settings.last_where(setting => setting.since + setting.offset <= time.on_clock)
  time.on_clock - (time.offset else (current?.offset else first.offset))
}

// The second that a label means by `time`. If its offset had to come from this clock, it also
// returns the period in which the log has that offset, since the clock read otherwise outside it.
pub fn WallClock.locate(self, time: WrittenTime) -> (Second, Period?) {
  if time.offset is not none or @settings.is_empty() { return (@second_meant_by(time), none) }
  at = @settings.find_last_where(setting => setting.since + setting.offset <= time.on_clock) else 0
  var setting = @settings[at]

  // The clock was changed somewhere between two readings, so a time there goes with the nearer.
  if @settings.get(at + 1) is some(next) {
    after_last = time.on_clock - (setting.last_seen + setting.offset)
    before_next = next.since + next.offset - time.on_clock
    if before_next < after_last { setting = next }
  }

  (time.on_clock - setting.offset, Period { start: setting.since, end: setting.last_seen + 1 })
}

// From 18:00 on the day before `time` to 08:00 on its own day.
pub fn WallClock.night_before(self, time: Second) -> Period {
  midnight = @reading(time).floor_div(day) * day
  Period {
    start: @second_meant_by(WrittenTime { on_clock: midnight - 6 * hour, offset: none }),
    end: @second_meant_by(WrittenTime { on_clock: midnight + 8 * hour, offset: none }),
  }
}

// `pattern` is as for strftime.
pub fn WallClock.format(self, pattern: Str, time: Second) -> Text {
  zone.format(pattern, Moment.from_seconds(@reading(time)))
}

// Writes `time` so that it's read back as the same second, even in an hour that the clock repeats.
pub fn WallClock.in_full(self, time: Second) -> Text {
  shown = @format("%F %T", time)
  seconds = @offset_at(time) else return shown
  shown + zone.Offset { seconds, name: "" }.format("%:z", Moment.epoch())
}

fn second_of(moment: Moment) -> Second { moment.ms().floor_div(1000) }

test "times are read with or without seconds and an offset" {
  expect WrittenTime.parse("1970-01-02 00:01")?.second() == 86_460
  expect WrittenTime.parse("1970-01-01T02:00:05.9+01:00")?.second() == 3605
  expect WrittenTime.parse("1969-12-31T23:59:59.5Z")?.second() == -1
  expect WrittenTime.parse("2027-02-30 10:00") is none
  expect WrittenTime.parse("1800000000") is none
}

test "a time is written as it was read" {
  text = each("2027-01-08T21:30:05", "2027-01-08T21:30:05-03:30")
  expect WrittenTime.parse(text)?.text() == text
}

test "a time is written in full as the log wrote it, even at the calendar's ends" {
  text = each("2027-01-08 21:30:05", "0000-01-01 00:10:00+01:00", "9999-12-31 23:50:00-03:30")
  time = WrittenTime.parse(text) else panic("that's a time")
  var clock = WallClock()
  clock.observe(time)
  expect clock.in_full(time.second()) == text
}

test "times are shown and meant with the offset that the log had then" {
  var clock = WallClock()
  for text in ["1970-01-01 02:30+02:00", "1970-01-01 02:00+01:00", "1970-01-01 02:10+01:00"] {
    clock.observe(WrittenTime.parse(text) else panic("that's a time"))
  }

  expect [0, 3540, 3600].map(time => clock.format("%R", time)) == ["02:00", "02:59", "02:00"]
  expect clock.second_meant_by(WrittenTime { on_clock: 6000, offset: none }) == -1200
  expect clock.second_meant_by(WrittenTime { on_clock: 7200, offset: none }) == 3600
  expect clock.second_meant_by(WrittenTime { on_clock: 9000, offset: none }) == 5400
  expect clock.second_meant_by(WrittenTime { on_clock: 9000, offset: 7200 }) == 1800
  expect clock.night_before(4 * hour) == Period { start: -8 * hour, end: 7 * hour }
  expect WallClock().second_meant_by(WrittenTime { on_clock: 9000, offset: 7200 }) == 9000
}

test "an option and a label with the same time mean the same second" (
  readings: List<(u8, Bool)>,
  minutes: u16,
) {
  var clock = WallClock(), now = 0
  for (wait, is_summer) in readings {
    now += Int(wait) * 60
    offset = if is_summer { 2 * hour } else { hour }
    clock.observe(WrittenTime { on_clock: now + offset, offset })
  }

  time = WrittenTime { on_clock: Int(minutes) * 60 % (now + 3 * hour), offset: none }
  expect clock.second_meant_by(time) == clock.locate(time).0
}
