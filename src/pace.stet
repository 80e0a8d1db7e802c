// Learns how often a meter reads, which decides what a single reading can mean.
import ./meter { Span }
import ./units { day, lowest_for_share }

// A plateau that's briefer than this, in seconds, is a surge or part of an edge.
pub const settling_time = 15

// An edge's halfway reading lasts at most this many seconds: a minute, with room to be logged late.
pub const longest_halfway = 75

// The usual seconds between readings on each day, since a meter's settings may change. It's the
// median by time, because a meter that logs each change has most readings in its busiest minutes.
pub type Pace { interval_by_day: Map<Int, Int> }

pub fn Pace.new(spans: [Span]) -> Pace {
  var interval_by_day = Map<Int, Int>()
  for that_day in spans.chunks_by(span => span.start.floor_div(day)) {
    var seconds_at = Map<Int, Int>()
    for span in that_day {
      seconds_at.get_or_insert(span.seconds(), 0) += span.seconds()
    }

    interval = lowest_for_share(seconds_at, 2) else panic("the day has a span")
    interval_by_day[that_day[0].start.floor_div(day)] = interval
  }

  Pace { interval_by_day }
}

fn Pace.interval(self, span: Span) -> Int {
  @interval_by_day.get(span.start.floor_div(day)) else panic("it's from this log")
}

// Whether the next reading came so early that a change, and not the meter's clock, set it off.
pub fn Pace.is_cut_short(self, span: Span) -> Bool { 3 * span.seconds() <= 2 * @interval(span) }

// Whether one reading lasts long enough here to pass for a level, though it may be half of an edge.
pub fn Pace.is_slow(self, span: Span) -> Bool {
  settling_time <= @interval(span) <= longest_halfway and not @is_cut_short(span)
}
