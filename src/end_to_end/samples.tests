// The homes and loads that the tests of several subjects share.
import ../logs { Reading, home_log }
import ../units { hour, minute }

// The fridge stops while the kettle is on, and something is left on at the end.
pub const evening = """
  time,watts
  2027-01-08 23:30,100
  2027-01-08 23:40,190
  2027-01-08 23:55,2190
  2027-01-08 23:56,2100
  2027-01-08 23:58,100
  2027-01-09 00:10,1300
  2027-01-09 00:10:30,100
  2027-01-09 00:20,400
  2027-01-09 00:30,400
  2027-01-09 01:50,400
  2027-01-09 02:00,400
  """

// Three loads of 2 kW, of which the last two overlap.
pub const kettles = """
  time,watts
  2027-01-08 07:00,0
  2027-01-08 07:10,2000
  2027-01-08 07:13,0
  2027-01-08 07:25,2000
  2027-01-08 07:27,4050
  2027-01-08 07:28,2050
  2027-01-08 07:30,0
  2027-01-08 07:40,0
  """

// A fridge starts just after midnight, and a kettle in the morning.
pub const small_hours = """
  time,watts
  2027-01-08 00:00,0
  2027-01-08 00:02,90
  2027-01-08 00:17,0
  2027-01-08 00:20,0
  2027-01-08 07:00,0
  2027-01-08 07:10,2000
  2027-01-08 07:13,0
  2027-01-08 07:20,0
  """

// From 00:10 until 06:00, a fridge runs for 15 minutes in every 45.
pub fn with_fridge(second: Int) -> Int {
  is_on = second < 6 * hour and 10 * minute <= second % (45 * minute) < 25 * minute
  if is_on { 180 } else { 80 }
}

pub fn morning() -> Text {
  home_log("04 06:00", "04 09:00", [("04 07:00", 120, 900), ("04 08:00", 180, 2000)])
}

pub fn night() -> Text {
  home_log("11 18:00", "12 08:00", [
    ("11 20:00", 180, 2800),
    ("11 23:30", 1080, 2000),
    ("12 00:30", 540, 2000),
    ("12 07:00", 120, 900),
    ("12 07:10", 270, 2800),
  ])
}

pub const home_examples = "kettle,2800,180\ndishwasher,2000,900 2400 720"

// With so few sizes, generated steps often pair up.
pub table Load | watts: Int {
  lamp         | 37
  fridge       | 95
  kettle       | 2000
  heater       | 2050
}

// With these, runs often start on the minute, and as near to each other as they can.
pub table Beat | seconds: Int {
  tick         | 1
  quarter      | 15
  half         | 30
  whole        | 60
}

pub type Beats = List<(Load, Beat)> where it.size <= 20

pub type Name = kettle | iron | fridge

// Nothing can hide this run of the lamp, so a log that starts with it always has a run to label.
pub const lamp_run: List<Reading> = [(0, 60), (60, 97), (120, 60)]
