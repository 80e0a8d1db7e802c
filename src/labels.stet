// Finds the runs that a person's labels point to.
import unicode
import ./naming { Examples }
import ./runs { Run }
import ./units { Second, minute }

// How far off a remembered time may be.
const reach = 10 * minute

// Says that an appliance was switched on at about this time. `line` is for messages.
pub data Label { line: Int, appliance: Text, start: Second }

pub data Appliance { name: Text, examples: Examples }

pub data NoRun { label: Label }

// Returns the appliances in the order in which they're first labeled, and spelled as they are
// there.
pub fn appliances(labels: [Label], runs: [Run]) -> List<Appliance> {
  labels.group_by(label => unicode.name_key(label.appliance)).map((_, alike) => Appliance {
    name: alike[0].appliance,
    examples: alike.map(label => labeled_run(label.start, runs) else fail NoRun { label }),
  })
}

// A time that's copied from the diary names the minute in which its run starts. One from memory is
// rougher, and is more likely to mean a large load than the fridge that happened to start nearer.
fn labeled_run(time: Second, runs: [Run]) -> Size? {
  first = runs.partition_point(run => run.start() < time - reach)
  end = runs.partition_point(run => run.start() <= time + reach)
  best = try runs[first..end].find_max_by(run => {
    (time <= run.start() < time + minute, run.bursts.sum(burst => burst.watts * burst.seconds()))
  })

  first + best
}
