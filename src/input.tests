const header = "appliance,watts,seconds\n"

test "remembered examples are read in order, up to their limits" {
  expect read_remembered("{header}kettle,1,86400\ndishwasher,10000000,900 1 720\n") == [
    Remembered { appliance: "kettle", watts: 1, seconds: [86_400] },
    Remembered { appliance: "dishwasher", watts: 10_000_000, seconds: [900, 1, 720] },
  ]
  expect read_remembered(each("", "\n", header)).is_empty()
}

test "a file that's written by hand may have spare spaces, quotes and blank lines" {
  file = "\u{FEFF}appliance, watts, seconds\r\n\r\n\"oven, top\u{200E}\", 2400 , 60  30 060"
  expect read_remembered(file)
    == [Remembered { appliance: "oven, top", watts: 2400, seconds: [60, 30, 60] }]
}

test "any other header is refused" {
  other = each(
    "appliance,start",
    "appliance,watts",
    "watts,appliance,seconds",
    "appliance,watts,seconds,note",
    "Appliance,Watts,Seconds",
    "kettle,2800,180",
  )
  expect read_remembered("\n{other}\n") fails BadInput {
    line: 2,
    message: "the header should be appliance,watts,seconds",
  }
}

// Why this row is refused, after a good one.
fn complaint(row: [u8]) -> Text {
  _ = read_remembered(concat([header, "kettle,2800,180\n", row, "\n"])) catch problem {
    expect problem.line == 3
    return problem.message
  }

  "accepted"
}

test "bad watts are refused" {
  expect complaint("iron,{each("", "0", "10000001", "-5", "+5", "900.0", "1e3", "9 W")},60")
    == "the watts should be a whole number from 1 to 10,000,000"
}

test "bad seconds are refused" {
  seconds = each("", "0", "86401", "60 60", "60 0 60", "60 x 60", "1.5", "99999999999999999999")
  expect complaint("iron,900,{seconds}")
    == "the seconds should be an odd count of whole numbers from 1 to 86,400, with spaces between"
}

test "a remembered name follows the labels' rules" {
  expect complaint(" ,900,60") == "the appliance has no name"
  expect complaint("Unnamed 2,900,60")
    == "the diary uses the name Unnamed 2 itself, so choose another"
}

test "a line of just a space is refused, and so are spaces around a quoted cell" {
  expect complaint(" ") == "a row has a different number of cells than the header"
  expect complaint(" \"iron\",900,60") == "an unquoted cell contains a quote"
  expect complaint("\"iron\" ,900,60") == "there's text after a cell's closing quote"
}

test "a row that isn't three cells of CSV is refused" {
  expect complaint(each("iron,900", "iron,900,60,"))
    == "a row has a different number of cells than the header"
  expect complaint("\"iron,900,60") == "a quote isn't closed"
  expect complaint([0xE9, ',', '9', ',', '9']) == "{csv.ErrorKind.invalid_utf8.message()}"
}
