// Reads times, and shows them as the clock that the log was written by would.
import zone
import ./units { Second }

// A time as it was written, with its offset from UTC in seconds if it had one.
pub data WrittenTime { on_clock: Second, offset: Int? }

// Reads an ISO 8601 time, and drops any fraction of a second.
pub fn WrittenTime.parse(text: Str) -> WrittenTime? {
  parsed = try zone.parse_iso8601(text)
  local = parsed.local_time()
  WrittenTime { on_clock: second_of(local.date.at(local.time)), offset: parsed.offset }
}

// A time with no offset is taken as it stands, as if it were in UTC.
pub fn WrittenTime.second(self) -> Second { @on_clock - (@offset else 0) }

fn second_of(moment: Moment) -> Second { moment.ms().floor_div(1000) }

test "times are read with or without seconds and an offset" {
  expect WrittenTime.parse("1970-01-02 00:01")?.second() == 86_460
  expect WrittenTime.parse("1970-01-01T02:00:05.9+01:00")?.second() == 3605
  expect WrittenTime.parse("1969-12-31T23:59:59.5Z")?.second() == -1
  expect WrittenTime.parse("2027-02-30 10:00") is none
  expect WrittenTime.parse("1800000000") is none
}
