import ./printed_names { as_printed, is_own_name }
import ./sketches { in_minutes, run_of }

const header = "appliance,watts,seconds"

fn with_toaster(contents: Str) -> Text {
  toaster = Remembered { appliance: "toaster", watts: 900, seconds: [120] }
  extended(contents, input.read_remembered(contents), [toaster]).utf8_lossy()
}

test with_toaster {
  ""                          => "{header}\ntoaster,900,120\n"
  "\r\n"                      => "\r\n{header}\r\ntoaster,900,120\r\n"
  "{header}"                  => "{header}\ntoaster,900,120\n"
  "{header}\n\"a\", 01,2\n\n" => "{header}\n\"a\", 01,2\n\ntoaster,900,120\n"
  "{header}\r\niron,1,2"      => "{header}\r\niron,1,2\r\ntoaster,900,120\r\n"
}

test "with nothing to add, a file stays as it is, and an empty one gets a header" {
  expect extended(header, [], []) == header.bytes
  expect extended("", [], []) == "{header}\n".bytes
}

test "an example has its run's mean power, and its bursts and pauses by turns" {
  longest = run_of(in_minutes([(10, 15, 2021), (60, 10, 1980), (1510, 1440, 2000)]))
  expect example_of("oven", longest)
    == Remembered { appliance: "oven", watts: 2000, seconds: [900, 2100, 600, 86_400, 86_400] }
  too_long = run_of(in_minutes([(10, 15, 2000), (1466, 10, 2000)]))
  expect example_of("oven", too_long) fails LongPause { appliance: "oven", start: 600 }
}

// Whatever CSV or a name treats specially.
table Piece          | text: Str {
  letter             | "é"
  comma              | ","
  quote              | "\""
  space              | " "
  wide_space         | "\u{A0}"
  line_feed          | "\n"
  carriage_return    | "\r"
  byte_order_mark    | "\u{FEFF}"
  direction_mark     | "\u{200F}"
  direction_override | "\u{202E}"
}

fn text_of(pieces: [Piece]) -> Text { pieces.map(piece => "{piece.text}").join("") }

test "any name that a label may have is read back as it was learned" (
  pieces: List<Piece>,
  other: Text,
) {
  names = [text_of(pieces), other].map(cell => as_printed(cell))
  added = names
    .filter(name => not name.is_empty() and not is_own_name(name))
    .map(appliance => Remembered { appliance, watts: 1, seconds: [1, 86_400, 1] })
  expect input.read_remembered(extended("", [], added)) == added
}

test "however an accepted file starts and ends, it takes a new row" {
  edges = ["", "\n", "\r\n", "\r", " ", "\u{FEFF}", "\u{FEFF}\r\n", "\n\r"]
  middle = each("", header, "{header}\r\niron,1,\"2\"", "{header}\n\"a\nb\",1,2")
  for start in edges {
    for end in edges {
      contents = "{start}{middle}{end}"
      before = input.read_remembered(contents) catch _ { continue }
      after = with_toaster(contents)
      expect after.starts_with(contents)
      expect input.read_remembered(after).map(example => example.appliance)
        == before.map(example => example.appliance) + ["toaster"]
    }
  }
}
