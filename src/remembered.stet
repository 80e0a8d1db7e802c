// Examples that are kept from one log to the next.
import unicode
import ./labels { Appliance }
import ./naming { Example }
import ./patterns { Shape }
import ./units { Watts, day }

pub type Power = Watts where it >= 1

pub const longest_length = day
pub type Length = Int where 1 <= it <= longest_length

// The seconds of a run's bursts and of the pauses between them, by turns.
pub type Lengths = List<Length> where it.size % 2 == 1

pub data Remembered { appliance: Text, watts: Power, seconds: Lengths }

pub Remembered is Ordered

pub fn Remembered.bursts(self) -> Size { (@seconds.size + 1) / 2 }

pub fn Remembered.shape(self) -> Shape {
  Shape {
    watts: @watts,
    bursts: @bursts(),
    seconds_on: List.filled_by(@bursts(), at => Int(@seconds[2 * at])).sum(),
    seconds_overall: @seconds.sum(length => Int(length)),
  }
}

// Gives each example to the appliance that has its name. Those that weren't labeled come after the
// others, in order of name. Of several spellings, the first in `memory` is used.
pub fn appliances(labeled: [Appliance], memory: [Remembered]) -> List<Appliance> {
  var found = copy labeled, places = Map<Text, Size>()
  for place, appliance in labeled { places[unicode.name_key(appliance.name)] = place }
  for row in memory.sorted_by(row => unicode.name_key(row.appliance)) {
    (key, example) = (unicode.name_key(row.appliance), Example.remembered(row.shape()))
    if places.get(key) is some(place) {
      found[place].examples.push(example)
    } else {
      places[key] = found.size
      found.push(Appliance { name: row.appliance, examples: [example] })
    }
  }

  found
}
