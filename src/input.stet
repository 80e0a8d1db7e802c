// Reads the CSV files, a row at a time.
import csv
import io
import ./labels { Label }
import ./meter { BadReading, PowerLog }
import ./printed_names { as_printed, is_own_name }
import ./remembered { Length, Lengths, Power, Remembered }
import ./wall_clock { WallClock, WrittenTime }

pub const remembered_columns: List<Text> = ["appliance", "watts", "seconds"]

pub data BadInput { line: Int, message: Text }

pub fn read_log(take file: io.Reader, max_gap: Duration) -> PowerLog {
  var log = PowerLog(max_gap)
  each_row(file, "time", "watts", (line, time, watts) => {
    log.add(time, watts) catch e { fail BadInput { line, message: e.message } }
  })

  log
}

pub fn read_labels(take file: io.Reader, clock: WallClock) -> List<Label> {
  var found = List<Label>()
  each_row(file, "appliance", "start", (line, name, start) => {
    appliance = appliance_name(line, name)
    time = WrittenTime.parse_with_time_of_day(start)
      else fail BadInput { line, message: BadReading.not_a_time.message }
    (second, same_offset) = clock.locate(time)
    found.push(Label { line, appliance, start: second, same_offset })
  })

  found
}

// This file is read whole, since learning has to write it back.
pub fn read_remembered(contents: [u8]) -> List<Remembered> {
  text = contents.utf8() else {
    at = contents.split('\n').list().find_where(line => line.utf8() is none)
    fail bad_csv(1 + (at else panic("no character spans two lines")), :invalid_utf8)
  }

  var rows = csv.reader(text, ','), found = List<Remembered>()
  if next_row(edit rows) and rows.row.map(name => "{name.trim()}") != remembered_columns {
    fail BadInput {
      line: rows.line,
      message: "the header should be {remembered_columns.join(",")}",
    }
  }

  while next_row(edit rows) { found.push(remembered_row(rows.line, rows.row)) }
  found
}

fn next_row(edit rows: csv.Reader) -> Bool {
  rows.next() catch e { fail bad_csv(e.line, e.kind) }
}

fn remembered_row(line: Int, cells: [Text]) -> Remembered {
  [name, power, lengths] = cells else fail bad_csv(line, :wrong_cell_count)
  appliance = appliance_name(line, name.trim())
  watts = parse_power(power.trim())
    else fail BadInput { line, message: "the watts should be a whole number from 1 to 10,000,000" }

  seconds = parse_lengths(lengths) else fail BadInput {
    line,
    message: "the seconds should be an odd count of whole numbers from 1 to 86,400, with spaces between",
  }

  Remembered { appliance, watts, seconds }
}

fn parse_power(cell: Str) -> Power? { Power.of(try cell.parse_digits(10)) }

fn parse_lengths(cell: Str) -> Lengths? {
  var lengths = List<Length>()
  for word in cell.words() { lengths.push(try Length.of(try word.parse_digits(10))) }
  Lengths.of(lengths)
}

fn appliance_name(line: Int, cell: Str) -> Text {
  name = as_printed(cell)
  if name.is_empty() { fail BadInput { line, message: "the appliance has no name" } }
  if is_own_name(name) {
    fail BadInput { line, message: "the diary uses the name {name} itself, so choose another" }
  }

  name
}

// Passes `handle` each row's line number, and its cells in the two named columns.
fn each_row(
  take file: io.Reader,
  first_name: Str,
  second_name: Str,
  handle: fn(Int, Str, Str) fails BadInput,
) {
  var rows = csv.line_reader(','), columns: Columns? = none
  file.each_line(line => {
    match rows.add_line(line) {
      :need_input => {}
      :invalid(reason) => fail bad_csv(rows.line, reason)
      :row => if columns is some(known) {
        if rows.row.size != known.count { fail bad_csv(rows.line, :wrong_cell_count) }
        handle(rows.line, rows.row[known.first].trim(), rows.row[known.second].trim())
      } else {
        columns = find_columns(rows, first_name, second_name)
      }
    }
  })

  if rows.end() is :invalid(reason) { fail bad_csv(rows.line, reason) }
}

data Columns { first: Size, second: Size, count: Size }

fn find_columns(header: csv.LineReader, first_name: Str, second_name: Str) -> Columns {
  names = header.row.map(name => name.trim().lower_ascii())
  if names.count(name => name == first_name) != 1 or names.count(name => name == second_name) != 1 {
    message = "the header should name the columns {first_name} and {second_name}, once each"
    fail BadInput { line: header.line, message }
  }

  Columns {
    first: names.find_where(name => name == first_name) else panic("it was counted"),
    second: names.find_where(name => name == second_name) else panic("it was counted"),
    count: names.size,
  }
}

fn bad_csv(line: Int, reason: csv.ErrorKind) -> BadInput {
  BadInput { line, message: "{reason.message()}" }
}
