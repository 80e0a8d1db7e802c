// Counts only the time that has readings, like a stopwatch that's stopped in each gap of the log.
import ./meter { Span, are_in_order }
import ./units { Second }

// A part of the log with no gap in it, and how many seconds had readings before it.
data Stretch { start: Second, end: Second, seconds_before: Int }

pub type Coverage { stretches: List<Stretch>, spans: ProofOnly<List<Span>> }
  claim describe(@stretches, @spans)

// How much of the time before `time` has readings.
pub spec fn seconds_read(spans: [Span], time: Int) -> Int {
  spans.sum(span => max(min(span.end, time) - span.start, 0))
}

pub spec fn Coverage.read_before(self, time: Int) -> Int { seconds_read(@spans, time) }

pub proof fn never_runs_backward(coverage: Coverage) {
  claim every a: Int {
    every b: Int {
      if a <= b { coverage.read_before(a) <= coverage.read_before(b) }
    }
  }
}

// Some span has each second from `start` up to `end`.
pub spec fn is_unbroken(spans: [Span], start: Int, end: Int) -> Bool {
  every time: Int {
    if start <= time < end { is_read(spans, time) }
  }
}

spec fn is_read(spans: [Span], time: Int) -> Bool {
  any span in spans { span.start <= time < span.end }
}

// The count only keeps up with the clock where there's no gap.
pub proof fn full_count_is_unbroken(spans: [Span], start: Int, end: Int) {
  require are_in_order(spans)
  claim if seconds_read(spans, end) - seconds_read(spans, start) >= end - start {
    is_unbroken(spans, start, end)
  }

  prove every time: Int {
    if start <= time < end and not is_read(spans, time) {
      seconds_read(spans, end) - seconds_read(spans, start) < end - start
    }
  } by {
    never_runs_fast(spans, start, time)
    never_runs_fast(spans, time + 1, end)
  }
}

proof fn never_runs_fast(spans: [Span], start: Int, end: Int) {
  require are_in_order(spans) and start <= end
  claim seconds_read(spans, end) - seconds_read(spans, start)
    <= if spans.last() is some(last) { max(min(end, last.end) - start, 0) } else { 0 }

  if spans.size > 0 { never_runs_fast(spans[..spans.size - 1], start, end) }
}

// The stretches are in order, and the count at any time follows from the last that has begun.
spec fn describe(stretches: [Stretch], spans: [Span]) -> Bool {
  (every i in 0..stretches.size {
    every j in 0..i { stretches[j].start < stretches[i].start }
  })
    and (every time: Int {
      if stretches.size == 0 or time < stretches[0].start { seconds_read(spans, time) == 0 }
    })
    and every at, stretch in stretches {
      every time: Int {
        if stretch.start <= time and (at == stretches.size - 1 or time < stretches[at + 1].start) {
          seconds_read(spans, time)
            == stretch.seconds_before + min(time, stretch.end) - stretch.start
        }
      }
    }
}

pub fn Coverage.new(spans: [Span]) -> Coverage {
  proved require are_in_order(spans)
  claim every time: Int { result.read_before(time) == seconds_read(spans, time) }

  var stretches = List<Stretch>(), seconds = 0
  for at, span in spans {
    // The stretches so far give the right count for the spans so far.
    invariant describe(stretches, spans[..at])
    invariant if stretches.last() is some(last) {
      last.start < last.end
        and last.end == spans[at - 1].end
        and seconds == last.seconds_before + last.end - last.start
    } else {
      seconds == 0
    }

    if stretches.last()?.end == span.start {
      stretches[stretches.size - 1].end = span.end
    } else {
      stretches.push(Stretch { start: span.start, end: span.end, seconds_before: seconds })
    }

    seconds += span.seconds()
  }

  Coverage { stretches, spans: proof_only(spans) }
}

// The seconds before `time` that have readings.
pub fn Coverage.seconds_before(self, time: Second) -> Int {
  claim result == @read_before(time)

  begun = @stretches.partition_point(stretch => stretch.start <= time)
  stretch = @stretches[..begun].last() else return 0
  stretch.seconds_before + min(time, stretch.end) - stretch.start
}

// Whether some of the time from `start` to `end` has no readings.
pub fn Coverage.has_gap(self, start: Second, end: Second) -> Bool {
  @seconds_before(end) - @seconds_before(start) < end - start
}

test "the count stops in a gap, and goes on after it" {
  spans = [(10, 20), (20, 25), (100, 110)].map(((start, end)) => Span { start, end, watts: 0 })
  expect [0, 10, 22, 25, 99, 100, 104, 500].map(time => Coverage(spans).seconds_before(time))
    == [0, 0, 12, 15, 15, 15, 19, 25]
}
