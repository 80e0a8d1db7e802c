// Examples that are kept from one log to the next.
import unicode
import ./labels { Appliance }
import ./naming { Example }
import ./patterns { Shape }
import ./units { Watts, day }

pub type Power = Watts where it >= 1

pub const longest_length = day
pub type Length = Int where 1 <= it <= longest_length

// The seconds of a run's bursts and of the pauses between them, by turns.
pub type Lengths = List<Length> where it.size % 2 == 1

pub data Remembered { appliance: Text, watts: Power, seconds: Lengths }

// Sorts by spelling, and then by the rest of what each row says.
pub fn in_order(memory: [Remembered]) -> List<Remembered> {
  claim is_permutation(result, memory)

  var rows = copy memory
  rows.sort_with((a, b) => a.is_before(b))
  rows
}

// The lengths are compared in a loop, since the prover doesn't know how `<` orders such lists.
fn Remembered.is_before(self, other: Remembered) -> Bool {
  own = (@appliance[..], @watts, @seconds.size)
  theirs = (other.appliance[..], other.watts, other.seconds.size)
  if own != theirs { return own < theirs }
  for at, length in @seconds {
    if length != other.seconds[at] { return length < other.seconds[at] }
  }

  false
}

pub proof fn order_is_ignored(a: [Remembered], b: [Remembered]) {
  require is_permutation(a, b)
  claim in_order(a) == in_order(b)

  prove is_strict_weak_order(a, (x, y) => x.is_before(y))
  prove is_strict_weak_order(b, (x, y) => x.is_before(y))

  permutation_sorted(in_order(a), in_order(b), (x, y) => x.is_before(y))
}

pub fn Remembered.bursts(self) -> Size { (@seconds.size + 1) / 2 }

pub fn Remembered.shape(self) -> Shape {
  Shape {
    watts: @watts,
    bursts: @bursts(),
    seconds_on: List.filled_by(@bursts(), at => Int(@seconds[2 * at])).sum(),
    seconds_overall: @seconds.sum(length => Int(length)),
  }
}

// Gives each example to the appliance that has its name. Those that weren't labeled come after the
// others, in order of name. Of several spellings, the first in `memory` is used.
pub fn appliances(labeled: [Appliance], memory: [Remembered]) -> List<Appliance> {
  proved require labeled.all_distinct(appliance => unicode.name_key(appliance.name))

  // A name in both files is one appliance, and a labeled one keeps its place and its spelling.
  claim result.all_distinct(appliance => unicode.name_key(appliance.name))
  claim keeps_labels(result, labeled)
  claim if memory.is_empty() { result == labeled }

  // Each remembered example is its own appliance's, and no other's.
  claim every row in memory {
    any appliance in result { appliance_has(appliance, row) }
  }

  claim every place, appliance in result {
    every example in appliance.examples {
      has_source(example, place, appliance.name, labeled, memory)
    }
  }

  var found = copy labeled, places = Map<Text, Size>()
  for place, appliance in labeled {
    invariant every at in 0..place { places.get(unicode.name_key(labeled[at].name)) == at }

    places[unicode.name_key(appliance.name)] = place
  }

  by_name = memory.sorted_by(row => unicode.name_key(row.appliance))
  for done, row in by_name {
    invariant every key, at in places {
      at < found.size and unicode.name_key(found[at].name) == key
    }

    invariant every at, appliance in found { places.get(unicode.name_key(appliance.name)) == at }
    invariant every earlier in by_name[..done] {
      places.get(unicode.name_key(earlier.appliance)) is some(at)
        and appliance_has(found[at], earlier)
    }

    (key, example) = (unicode.name_key(row.appliance), Example.remembered(row.shape()))
    if places.get(key) is some(place) {
      found[place].examples.push(example)
    } else {
      places[key] = found.size
      found.push(Appliance { name: row.appliance, examples: [example] })
    }
  }

  found
}

spec fn keeps_labels(all: [Appliance], labeled: [Appliance]) -> Bool {
  labeled.size <= all.size and every place, appliance in labeled {
    all[place].name == appliance.name
      and every example in appliance.examples { all[place].examples.has(example) }
  }
}

spec fn appliance_has(appliance: Appliance, row: Remembered) -> Bool {
  unicode.name_key(appliance.name) == unicode.name_key(row.appliance)
    and appliance.examples.has(:remembered(row.shape()))
}

// The appliance at `place` had the example from a label, or else it's remembered under this name.
spec fn has_source(
  example: Example,
  place: Int,
  name: Str,
  labeled: [Appliance],
  memory: [Remembered],
) -> Bool {
  (0 <= place < labeled.size and labeled[place].examples.has(example)) or any row in memory {
    unicode.name_key(row.appliance) == unicode.name_key(name)
      and example == :remembered(row.shape())
  }
}
