// Reads times, and shows them as the clock that the log was written by would.
import zone
import ./units { Period, Second, day, hour }

// A time as it was written, with its offset from UTC in seconds if it had one.
pub data WrittenTime { on_clock: Second, offset: Int? }

// Reads an ISO 8601 time, and drops any fraction of a second.
pub fn WrittenTime.parse(text: Str) -> WrittenTime? {
  parsed = try zone.parse_iso8601(text)
  local = parsed.local_time()
  WrittenTime { on_clock: second_of(local.date.at(local.time)), offset: parsed.offset }
}

// The same, but a date alone isn't taken to mean midnight.
pub fn WrittenTime.parse_with_time_of_day(text: Str) -> WrittenTime? {
  if not text.bytes.any(byte => byte is 'T' | 't' | ' ') { return none }
  WrittenTime.parse(text)
}

pub WrittenTime is FromText {
  misfit = "should look like 2027-01-08 or 2027-01-08T21:30"

  fn read(text: Str) -> WrittenTime? { WrittenTime.parse(text) }
}

pub WrittenTime is Shown {
  fn text(self) -> Text {
    moment = Moment.from_seconds(@second())
    seconds = @offset else return zone.format("%FT%T", moment)
    zone.Offset { seconds, name: "" }.format("%FT%T%:z", moment)
  }
}

// A time with no offset is taken as it stands, as if it were in UTC.
pub fn WrittenTime.second(self) -> Second { @on_clock - (@offset else 0) }

// The same for claims, which need a value even for an offset that no time could be written with.
pub spec fn WrittenTime.in_utc(self) -> Int {
  if @offset is some(ahead) { @on_clock - ahead } else { @on_clock }
}

// `pattern` is as for strftime.
pub fn WrittenTime.format(self, pattern: Str) -> Text {
  zone.format(pattern, Moment.from_seconds(@on_clock))
}

// A period that keeps the clock's reading at each end. Where the clock was changed between two
// readings, one second can be meant by two times, so the seconds alone don't say what to show.
pub data WrittenPeriod { start: WrittenTime, end: WrittenTime }

pub fn WrittenPeriod.period(self) -> Period {
  Period { start: @start.second(), end: @end.second() }
}

// From `since` on, the clock is `offset` seconds ahead of UTC. It was last seen so at `last_seen`.
data Setting { since: Second, last_seen: Second, offset: Int }

// There are no settings if the log's times have no offsets.
pub type WallClock { settings: List<Setting> = [] }

pub fn WallClock.new() -> WallClock { WallClock {} }

// Learns from the log's next time.
pub fn WallClock.observe(edit self, time: WrittenTime) {
  offset = time.offset else return
  if @settings.last()?.offset == offset {
    @settings[@settings.size - 1].last_seen = time.second()
  } else {
    @settings.push(Setting { since: time.second(), last_seen: time.second(), offset })
  }
}

// What the clock showed at `time`, in seconds since it showed the start of 1970.
pub fn WallClock.reading(self, time: Second) -> Int { time + (@offset_at(time) else 0) }

fn WallClock.offset_at(self, time: Second) -> Int? {
  if @settings.is_empty() { return none }
  later = @settings.partition_point(setting => setting.since <= time)
  @settings[max(later - 1, 0)].offset
}

// The setting under which the clock showed `on_clock`, and the later one if it showed that twice.
fn WallClock.setting_for(self, on_clock: Second) -> Setting? {
  at = @settings.find_last_where(setting => setting.since + setting.offset <= on_clock) else 0
  setting = try @settings.get(at)

  // The clock was changed somewhere between two readings, so a time there goes with the nearer.
  next = @settings.get(at + 1) else return setting
  after_last = on_clock - (setting.last_seen + setting.offset)
  before_next = next.since + next.offset - on_clock
  if before_next < after_last { next } else { setting }
}

// `time` as the log would have written it.
fn WallClock.written(self, time: Second) -> WrittenTime {
  WrittenTime { on_clock: @reading(time), offset: @offset_at(time) }
}

pub fn WallClock.written_period(self, period: Period) -> WrittenPeriod {
  WrittenPeriod { start: @written(period.start), end: @written(period.end) }
}

// What a person means by `time`, as a reading of this clock. It's one already unless it has some
// other offset, and an offset means nothing beside a log that has none.
pub fn WallClock.meant_by(self, time: WrittenTime) -> WrittenTime {
  offset = @setting_for(time.on_clock)?.offset
  is_own = time.offset is none or offset is none or time.offset == offset
  if is_own { WrittenTime { on_clock: time.on_clock, offset } } else { @written(time.second()) }
}

// The second that a label means by `time`. If its offset had to come from this clock, it also
// returns the period in which the log has that offset, since the clock read otherwise outside it.
pub fn WallClock.locate(self, time: WrittenTime) -> (Second, Period?) {
  setting = if time.offset is none { @setting_for(time.on_clock) } else { none }
  same_offset = setting.map(found => Period { start: found.since, end: found.last_seen + 1 })
  (@meant_by(time).second(), same_offset)
}

// From 18:00 to 08:00, ending on the last day of a log that ends at `end`.
pub fn WallClock.night_before(self, end: Second) -> WrittenPeriod {
  midnight = (@reading(end) - 1).floor_div(day) * day
  WrittenPeriod {
    start: @meant_by(WrittenTime { on_clock: midnight - 6 * hour, offset: none }),
    end: @meant_by(WrittenTime { on_clock: midnight + 8 * hour, offset: none }),
  }
}

pub fn WallClock.format(self, pattern: Str, time: Second) -> Text { @written(time).format(pattern) }

// Writes `time` so that it's read back as the same second, even in an hour that the clock repeats.
pub fn WallClock.in_full(self, time: Second) -> Text {
  shown = @format("%F %T", time)
  seconds = @offset_at(time) else return shown
  shown + zone.Offset { seconds, name: "" }.format("%:z", Moment.epoch())
}

fn second_of(moment: Moment) -> Second { moment.ms().floor_div(1000) }

test "times are read with or without seconds and an offset" {
  expect WrittenTime.parse("1970-01-02 00:01")?.second() == 86_460
  expect WrittenTime.parse("1970-01-01T02:00:05.9+01:00")?.second() == 3605
  expect WrittenTime.parse("1969-12-31T23:59:59.5Z")?.second() == -1
  expect WrittenTime.parse("2027-02-30 10:00") is none
  expect WrittenTime.parse("1800000000") is none
}

test "a time is written as it was read" {
  text = each("2027-01-08T21:30:05", "2027-01-08T21:30:05-03:30")
  expect WrittenTime.parse(text)?.text() == text
}

test "a time is written in full as the log wrote it, even at the calendar's ends" {
  text = each("2027-01-08 21:30:05", "0000-01-01 00:10:00+01:00", "9999-12-31 23:50:00-03:30")
  time = WrittenTime.parse(text) else panic("that's a time")
  var clock = WallClock()
  clock.observe(time)
  expect clock.in_full(time.second()) == text
}

test "times are shown and meant with the offset that the log had then" {
  var clock = WallClock()
  for text in ["1970-01-01 02:30+02:00", "1970-01-01 02:00+01:00", "1970-01-01 02:10+01:00"] {
    clock.observe(WrittenTime.parse(text) else panic("that's a time"))
  }

  expect [0, 3540, 3600].map(time => clock.format("%R", time)) == ["02:00", "02:59", "02:00"]
  expect clock.meant_by(WrittenTime { on_clock: 6000, offset: none }).second() == -1200
  expect clock.meant_by(WrittenTime { on_clock: 7200, offset: none }).second() == 3600
  expect clock.meant_by(WrittenTime { on_clock: 9000, offset: none }).second() == 5400
  expect clock.meant_by(WrittenTime { on_clock: 9000, offset: 7200 }).second() == 1800
  expect clock.night_before(4 * hour).period() == Period { start: -8 * hour, end: 7 * hour }
  expect WallClock().meant_by(WrittenTime { on_clock: 9000, offset: 7200 }).second() == 9000
}

test "an option and a label with the same time mean the same second" (
  readings: List<(u8, Bool)>,
  minutes: u16,
) {
  var clock = WallClock(), now = 0
  for (wait, is_summer) in readings {
    now += Int(wait) * 60
    offset = if is_summer { 2 * hour } else { hour }
    clock.observe(WrittenTime { on_clock: now + offset, offset })
  }

  time = WrittenTime { on_clock: Int(minutes) * 60 % (now + 3 * hour), offset: none }
  expect clock.meant_by(time).second() == clock.locate(time).0
}
