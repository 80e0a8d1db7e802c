// Turns labeled runs into examples, and adds those to the text of the file that remembers them.
import csv
import unicode
import ./diary { Diary }
import ./input
import ./remembered { Length, Remembered }
import ./runs { Run }
import ./units { Second }

// A labeled run that pauses for longer than a row can say. It takes a match with a remembered pause
// of nearly a day to make one.
pub data LongPause { appliance: Text, start: Second }

// The labeled runs that `memory` doesn't have yet, in order of their starts and then of name.
pub fn new_examples(diary: Diary, memory: [Remembered]) -> List<Remembered> {
  var labeled = List<(Size, Text)>()
  for appliance in diary.appliances {
    for example in appliance.examples {
      if example is :labeled(at) { labeled.push((at, appliance.name)) }
    }
  }

  var added = List<Remembered>(), seen = Set.of(memory.map(example => ignoring_case(example)))
  for (at, name) in labeled.sorted_by(((at, name)) => (at, unicode.name_key(name))) {
    example = example_of(name, diary.entries[at].run)
    if seen.add(ignoring_case(example)) { added.push(example) }
  }

  added
}

fn ignoring_case(example: Remembered) -> Remembered {
  Remembered { ..example, appliance: unicode.name_key(example.appliance) }
}

fn example_of(appliance: Str, run: Run) -> Remembered {
  var seconds = List<Length>()
  for at, burst in run.bursts {
    if at > 0 {
      pause = burst.start - run.bursts[at - 1].end
      if pause > remembered.longest_length { fail LongPause { appliance, start: run.start() } }
      seconds.push(pause)
    }

    seconds.push(burst.seconds())
  }

  Remembered { appliance, watts: run.watts(), seconds }
}

// Returns the file with a row for each of `added` at its end. `memory` is what it has now.
pub fn extended(contents: [u8], memory: [Remembered], added: [Remembered]) -> List<u8> {
  // What's there stays as it was written, and the file is read as the old examples and the new.
  claim result.starts_with(contents)
  claim input.read_remembered(result) returns examples and examples == memory + added

  saved = concat([contents, addition(contents, added)])
  read_back = input.read_remembered(saved) catch _ { panic("the new rows should be valid") }
  if read_back != memory + added { panic("each row should be read as it was meant") }
  saved
}

fn addition(contents: [u8], added: [Remembered]) -> Text {
  ending: csv.LineEnding = if contents.cut('\n').0.ends_with("\r") { :crlf } else { :lf }
  var rows = ""

  // A file that was accepted without a header has only blank lines.
  if not contents.has(',') {
    csv.add_exact_row(edit rows, input.remembered_columns, ',', ending)
  }

  for example in added {
    seconds = example.seconds.map(length => "{length}").join(" ")
    csv.add_exact_row(edit rows, [example.appliance, "{example.watts}", seconds], ',', ending)
  }

  is_mid_line = not contents.is_empty() and not contents.ends_with("\n")
  if is_mid_line and not rows.is_empty() { "{ending.text()}{rows}" } else { rows }
}
