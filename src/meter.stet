// Turns a meter's readings into spans of constant power.
import ./units { Period, Second, Watts, max_watts, seconds_within }
import ./wall_clock { WallClock, WrittenTime }

// A reading holds until the next one. Where one span ends before the next starts, the log has a
// gap, in which nothing is known and nothing is counted.
pub data Span { start: Second, end: Second, watts: Watts } where start < end

pub fn Span.seconds(self) -> Int { @end - @start }

pub fn Span.period(self) -> Period { Period { start: @start, end: @end } }

// Each span is over before the next one starts.
pub spec fn are_in_order(spans: [Span]) -> Bool {
  every i in 0..spans.size {
    every j in 0..i { spans[j].end <= spans[i].start }
  }
}

pub spec fn metered_joules(spans: [Span], period: Period) -> Int {
  spans.sum(span => span.watts * seconds_within(period, span.start, span.end))
}

pub table BadReading | message: Str {
  not_a_time         | "the time should look like 2027-01-08 21:30:00"
  not_a_power        | "the watts should be a number from 0 to 10,000,000"
  out_of_order       | "the time goes backward (if the clocks changed, write offsets such as +01:00)"
  mixed_offsets      | "either every time or none should have an offset from UTC"
}

data Reading { time: WrittenTime, watts: Watts }

// The energy of the readings themselves. Each holds until the next, if that comes within `max_gap`.
spec fn joules_read(readings: [Reading], max_gap: Duration, period: Period) -> Int {
  if readings.size < 2 { return 0 }
  (held, next) = (readings[readings.size - 2], readings[readings.size - 1])
  (start, end) = (held.time.in_utc(), next.time.in_utc())
  seconds = if end - start <= max_gap.seconds() { seconds_within(period, start, end) } else { 0 }
  joules_read(readings[..readings.size - 1], max_gap, period) + held.watts * seconds
}

pub type PowerLog {
  pub readonly spans: List<Span> = [],
  pub readonly clock: WallClock,
  pub readonly max_gap: Duration,
  latest: Reading? = none,
  readings: ProofOnly<List<Reading>> = proof_only([]),  // all that were added
}
  claim @latest == @readings.last()
  claim are_in_order(@spans)
  claim every span in @spans {
    @latest is some(reading) and span.end <= reading.time.in_utc()
  }

  // The spans follow the readings, since they have the same energy in any period, however short.
  claim every period: Period { metered_joules(@spans, period) == @joules_within(period) }

pub spec fn PowerLog.joules_within(self, period: Period) -> Int {
  joules_read(@readings, @max_gap, period)
}

pub spec fn PowerLog.ends_with_half_of(self, watts: Int) -> Bool {
  @readings.last() is some(last) and 2 * last.watts >= watts
}

// Readings that are more than `max_gap` apart have a gap between them.
pub fn PowerLog.new(max_gap: Duration) -> PowerLog {
  claim result.readings.is_empty() and result.max_gap == max_gap

  PowerLog { clock: WallClock(), max_gap }
}

pub fn PowerLog.add(edit self, time_cell: Str, watts_cell: Str) {
  // A reading is recorded as it was written, unless it's malformed or can't follow the last one.
  claim @max_gap == old @max_gap
  claim if fails { @readings == old @readings }
  claim if WrittenTime.parse(time_cell) is some(time)
      and parse_watts(watts_cell) is some(watts)
      and can_follow(old @latest, time) {
    succeeds and @readings == old @readings + [Reading { time, watts }]
  } else {
    fails
  }

  time = WrittenTime.parse(time_cell) else fail BadReading.not_a_time
  watts = parse_watts(watts_cell) else fail BadReading.not_a_power

  if @latest is some(previous) {
    if (previous.time.offset is none) != (time.offset is none) { fail BadReading.mixed_offsets }
    (start, end) = (previous.time.second(), time.second())
    if end < start { fail BadReading.out_of_order }
    if start < end and Duration.from_seconds(end - start) <= @max_gap {
      @spans.push(Span { start, end, watts: previous.watts })
    }
  }

  @clock.observe(time)
  @latest = Reading { time, watts }
  @readings = proof_only(@readings + [Reading { time, watts }])
}

spec fn can_follow(latest: Reading?, time: WrittenTime) -> Bool {
  previous = latest else return true
  (previous.time.offset is none) == (time.offset is none)
    and previous.time.in_utc() <= time.in_utc()
}

// From the first metered second to the last, or none if nothing was metered.
pub fn PowerLog.period(self) -> Period? {
  claim (result is none) == @spans.is_empty()
  claim if result is some(whole) {
    every span in @spans { whole.start <= span.start and span.end <= whole.end }
  }

  Period { start: (try @spans.first()).start, end: (try @spans.last()).end }
}

// No span has these watts, since the last reading only ends the log. Its time is after the last
// span's end if it stands alone, after a gap.
pub data LastReading { time: Second, watts: Watts }

pub fn PowerLog.last_reading(self) -> LastReading? {
  claim if @readings.last() is some(added) {
    result is some(last) and last.time == added.time.in_utc() and last.watts == added.watts
  } else {
    result is none
  }

  latest = try @latest
  LastReading { time: latest.time.second(), watts: latest.watts }
}

fn parse_watts(text: Str) -> Watts? {
  number = try text.to_float()
  if number < 0.0 { return none }
  Watts.of(try number.round().to_int(0, max_watts))
}
