// Reads the CSV files, a row at a time.
import csv
import io
import ./labels { Label }
import ./meter { BadReading, PowerLog }
import ./report
import ./wall_clock { WallClock, WrittenTime }

pub data BadInput { line: Int, message: Text }

pub fn read_log(take file: io.Reader, max_gap: Duration) -> PowerLog {
  var log = PowerLog(max_gap)
  each_row(file, "time", "watts", (line, time, watts) => {
    log.add(time, watts) catch e { fail BadInput { line, message: e.message } }
  })

  log
}

pub fn read_labels(take file: io.Reader, clock: WallClock) -> List<Label> {
  var found = List<Label>()
  each_row(file, "appliance", "start", (line, name, start) => {
    appliance = report.as_printed(name)
    if appliance.is_empty() { fail BadInput { line, message: "the appliance has no name" } }
    if report.is_own_name(appliance) {
      fail BadInput {
        line,
        message: "the diary uses the name {appliance} itself, so choose another",
      }
    }

    time = WrittenTime.parse_with_time_of_day(start)
      else fail BadInput { line, message: BadReading.not_a_time.message }
    (second, same_offset) = clock.locate(time)
    found.push(Label { line, appliance, start: second, same_offset })
  })

  found
}

// Passes `handle` each row's line number, and its cells in the two named columns.
fn each_row(
  take file: io.Reader,
  first_name: Str,
  second_name: Str,
  handle: fn(Int, Str, Str) fails BadInput,
) {
  var rows = csv.line_reader(','), columns: Columns? = none
  file.each_line(line => {
    match rows.add_line(line) {
      :need_input => {}
      :invalid(reason) => fail bad_csv(rows, reason)
      :row => if columns is some(known) {
        if rows.row.size != known.count { fail bad_csv(rows, :wrong_cell_count) }
        handle(rows.line, rows.row[known.first].trim(), rows.row[known.second].trim())
      } else {
        columns = find_columns(rows, first_name, second_name)
      }
    }
  })

  if rows.end() is :invalid(reason) { fail bad_csv(rows, reason) }
}

data Columns { first: Size, second: Size, count: Size }

fn find_columns(header: csv.LineReader, first_name: Str, second_name: Str) -> Columns {
  names = header.row.map(name => name.trim().lower_ascii())
  if names.count(name => name == first_name) != 1 or names.count(name => name == second_name) != 1 {
    message = "the header should name the columns {first_name} and {second_name}, once each"
    fail BadInput { line: header.line, message }
  }

  Columns {
    first: names.find_where(name => name == first_name) else panic("it was counted"),
    second: names.find_where(name => name == second_name) else panic("it was counted"),
    count: names.size,
  }
}

fn bad_csv(rows: csv.LineReader, reason: csv.ErrorKind) -> BadInput {
  BadInput { line: rows.line, message: "{reason.message()}" }
}
