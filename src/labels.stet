// Finds the runs that a person's labels point to.
import unicode
import ./naming { Examples }
import ./runs { Run }
import ./units { Second, minute }

// How far off a remembered time may be.
const reach = 10 * minute

// Says that an appliance was switched on at about this time. `line` is for messages.
pub data Label { line: Int, appliance: Text, start: Second }

pub data Appliance { name: Text, examples: Examples }

pub data NoRun { label: Label }

// Returns the appliances in the order of their earliest labels, and spelled as they are there.
pub fn appliances(labels: [Label], runs: [Run]) -> List<Appliance> {
  claim if succeeds { result == from_sightings(sightings(labels), runs) }
  claim if succeeds {
    every appliance in result {
      every example in appliance.examples { example < runs.size }
    }
  }

  for label in labels {
    if labeled_run(label.start, runs) is none { fail NoRun { label } }
  }

  from_sightings(sightings(labels), runs)
}

// What a label says, without where it was written: a time, and an appliance.
pub fn Label.sighting(self) -> (Second, Text) { (@start, @appliance) }

// An appliance's place in the list can decide its watt-hours, so the order of the rows mustn't
// show.
fn sightings(labels: [Label]) -> List<(Second, Text)> {
  labels.map(label => label.sighting()).sorted()
}

fn from_sightings(seen: [(Second, Text)], runs: [Run]) -> List<Appliance> {
  seen.group_by(((_, name)) => unicode.name_key(name)).map((_, alike) => Appliance {
    name: alike[0].1,
    examples: alike.map(
      ((start, _)) => labeled_run(start, runs) else panic("each label has a run")
    ),
  })
}

// The same labels, in any order and on any lines.
pub spec fn say_the_same(a: [Label], b: [Label]) -> Bool {
  is_permutation(
    a.map(label => (label.start, label.appliance)),
    b.map(label => (label.start, label.appliance)),
  )
}

pub proof fn order_is_ignored(a: [Label], b: [Label], runs: [Run]) {
  require say_the_same(a, b)
  claim if appliances(a, runs) returns first and appliances(b, runs) returns second {
    first == second
  }

  (first, second) = (a.map(label => label.sighting()), b.map(label => label.sighting()))
  prove is_permutation(first, second)
  prove is_permutation(sightings(a), sightings(b))
  permutation_sorted(sightings(a), sightings(b), (x, y) => x < y)
  prove sightings(a) == sightings(b)
}

// A time that's copied from the diary names the minute in which its run starts. One from memory is
// rougher, and is more likely to mean a large load than the fridge that happened to start nearer.
fn labeled_run(time: Second, runs: [Run]) -> Size? {
  claim if result is some(at) { at < runs.size }

  first = runs.partition_point(run => run.start() < time - reach)
  end = runs.partition_point(run => run.start() <= time + reach)
  best = try runs[first..end].find_max_by(run => {
    (time <= run.start() < time + minute, run.bursts.sum(burst => burst.watts * burst.seconds()))
  })

  first + best
}
