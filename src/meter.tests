fn log_of(readings: [(Str, Str)]) -> PowerLog {
  var log = PowerLog(15m)
  for (time, watts) in readings { log.add("1970-01-01 {time}", watts) }
  log
}

test "a reading holds until the next, and the last one ends the log" {
  expect log_of([("00:00", "100"), ("00:01", "20.5"), ("00:03", "7")]).spans
    == [Span { start: 0, end: 60, watts: 100 }, Span { start: 60, end: 180, watts: 21 }]
}

test "nothing is known during a gap" {
  expect log_of([("00:00", "1"), ("00:15", "2"), ("00:30:01", "3"), ("00:31", "4")]).spans
    == [Span { start: 0, end: 900, watts: 1 }, Span { start: 1801, end: 1860, watts: 3 }]
}

test "of two readings in one second, the later holds" {
  expect log_of([("00:00:00.2", "1"), ("00:00:00.7", "2"), ("00:01", "3")]).spans
    == [Span { start: 0, end: 60, watts: 2 }]
}

test "offsets carry a log through the night when the clocks go back" {
  expect log_of([("02:59+02:00", "5"), ("02:00+01:00", "5")]).spans
    == [Span { start: 3540, end: 3600, watts: 5 }]
  expect log_of([("02:59", "5"), ("02:00", "5")]) fails :out_of_order
  expect log_of([("02:59", "5"), ("03:00Z", "5")]) fails :mixed_offsets
}

test "a reading that isn't one is refused" {
  expect log_of([
    ("00:00", each("", "-0.2", "nan", "inf", "1e30", "10000001", "2 kW")),
  ]) fails :not_a_power
  expect log_of([("25:00", "5")]) fails :not_a_time
}
