// Turns a meter's readings into spans of constant power.
import ./units { Period, Second, Watts, max_watts }
import ./wall_clock { WallClock, WrittenTime }

// A reading holds until the next one. Where one span ends before the next starts, the log has a
// gap, in which nothing is known and nothing is counted.
pub data Span { start: Second, end: Second, watts: Watts } where start < end

pub fn Span.seconds(self) -> Int { @end - @start }

pub fn Span.period(self) -> Period { Period { start: @start, end: @end } }

pub table BadReading | message: Str {
  not_a_time         | "the time should look like 2027-01-08 21:30:00"
  not_a_power        | "the watts should be a number from 0 to 10,000,000"
  out_of_order       | "the time goes backward (if the clocks changed, write offsets such as +01:00)"
  mixed_offsets      | "either every time or none should have an offset from UTC"
}

data Reading { time: WrittenTime, watts: Watts }

pub type PowerLog {
  pub readonly spans: List<Span> = [],
  pub readonly clock: WallClock,
  max_gap: Duration,
  latest: Reading? = none,
}

// Readings that are more than `max_gap` apart have a gap between them.
pub fn PowerLog.new(max_gap: Duration) -> PowerLog { PowerLog { clock: WallClock(), max_gap } }

pub fn PowerLog.add(edit self, time_cell: Str, watts_cell: Str) {
  time = WrittenTime.parse(time_cell) else fail BadReading.not_a_time
  watts = parse_watts(watts_cell) else fail BadReading.not_a_power

  if @latest is some(previous) {
    if (previous.time.offset is none) != (time.offset is none) { fail BadReading.mixed_offsets }
    (start, end) = (previous.time.second(), time.second())
    if end < start { fail BadReading.out_of_order }
    if start < end and Duration.from_seconds(end - start) <= @max_gap {
      @spans.push(Span { start, end, watts: previous.watts })
    }
  }

  @clock.observe(time)
  @latest = Reading { time, watts }
}

// From the first metered second to the last, or none if nothing was metered.
pub fn PowerLog.period(self) -> Period? {
  Period { start: (try @spans.first()).start, end: (try @spans.last()).end }
}

fn parse_watts(text: Str) -> Watts? {
  number = try text.to_float()
  if number < 0.0 { return none }
  Watts.of(try number.round().to_int(0, max_watts))
}
