// Describes each run by its shape, and groups the runs that look alike.
import ./runs { Run }
import ./units { minute }

// Runs share a pattern if they're within this distance of its typical shape.
const pattern_radius = 50

pub data Shape { watts: Size, bursts: Size, seconds_on: Size, seconds_overall: Size }

pub fn Shape.of_run(run: Run) -> Shape {
  Shape {
    watts: run.watts(),
    bursts: run.bursts.size,
    seconds_on: run.bursts.sum(burst => burst.seconds()),
    seconds_overall: run.period().seconds(),
  }
}

pub fn Shape.seconds_paused(self) -> Int { @seconds_overall - @seconds_on }

pub fn Shape.is_like(self, other: Shape) -> Bool { distance(self, other) <= pattern_radius }

// Whether one heater or motor could have drawn both, given noise and the swing of the mains.
pub fn is_same_load(a: Size, b: Size) -> Bool { (a - b).abs() <= 5 + min(a, b) * 7 / 100 }

// 0 is a perfect likeness. 100 is about 15% more power, or three times the length. Length counts
// for less because people choose it, as when they fill a kettle.
pub fn distance(a: Shape, b: Shape) -> Size {
  claim result == unlikeness(a, b)

  power = difference(a.watts, b.watts, 10, 15)
  on = difference(a.seconds_on, b.seconds_on, minute, 200)
  overall = difference(a.seconds_overall, b.seconds_overall, minute, 200)
  count = difference(a.bursts, b.bursts, 1, 200)
  power + max(max(on, overall), count)
}

// The score that the claims about names judge by.
pub spec fn unlikeness(a: Shape, b: Shape) -> Int {
  opaque

  claim result >= 0 and (a != b or result == 0)

  // Shapes that differ by more than about 15% in power never score 100 or less.
  claim if result <= 100 {
    100 * (a.watts - b.watts).abs() < 1010 + 16 * min(a.watts, b.watts)
  }

  on = hundredths(a.seconds_on, b.seconds_on, 60 + 2 * min(a.seconds_on, b.seconds_on))
  overall = hundredths(
    a.seconds_overall,
    b.seconds_overall,
    60 + 2 * min(a.seconds_overall, b.seconds_overall),
  )
  count = hundredths(a.bursts, b.bursts, 1 + 2 * min(a.bursts, b.bursts))
  hundredths(a.watts, b.watts, 10 + 15 * min(a.watts, b.watts) / 100) + max(on, max(overall, count))
}

spec fn hundredths(a: Int, b: Int, unit: Int) -> Int {
  100 * (max(a, b) - min(a, b)) / max(unit, 1)
}

// How far apart two amounts are, where 100 is `slack` plus `percent` of the smaller.
fn difference(a: Size, b: Size, slack: Int, percent: Int) -> Size {
  100 * (a - b).abs() / (slack + min(a, b) * percent / 100)
}

pub data Patterns {
  typical: List<Shape>,  // for each pattern, in the order in which they first appear
  of_run: List<Size>,    // for each run, its pattern
  shapes: List<Shape>,   // for each run, its own shape
}

// Whether it gives each of this many runs a shape and a pattern.
pub spec fn Patterns.covers(self, count: Int) -> Bool {
  @of_run.size == count
    and @shapes.size == count
    and every pattern in @of_run { pattern < @typical.size }
}

pub fn group(runs: [Run]) -> Patterns {
  claim result.covers(runs.size)
  claim every at, run in runs { result.shapes[at] == Shape.of_run(run) }

  shapes = runs.map(run => Shape.of_run(run))
  centers = find_centers(shapes)

  // The centers moved as they grew, so each run now chooses again.
  var numbers = Map<Size, Size>(), patterns = Patterns { typical: [], of_run: [], shapes }
  for shape in shapes {
    invariant every _, number in numbers { number < patterns.typical.size }

    nearest = centers.find_min_by(center => distance(center, shape)) else panic("there's a center")
    if not numbers.has(nearest) {
      numbers[nearest] = patterns.typical.size
      patterns.typical.push(centers[nearest])
    }

    patterns.of_run.push(numbers.get(nearest) else panic("it was just numbered"))
  }

  patterns
}

// Each shape joins the nearest cluster, or starts its own if none is near.
fn find_centers(shapes: [Shape]) -> List<Shape> {
  var clusters = List<Cluster>()
  for shape in shapes {
    nearest = clusters.find_min_by(cluster => distance(cluster.mean, shape))
    if nearest is some(at) and shape.is_like(clusters[at].mean) {
      clusters[at].add(shape)
    } else {
      clusters.push(Cluster { mean: shape, total: shape, count: 1 })
    }
  }

  clusters.map(cluster => cluster.mean)
}

data Cluster { mean: Shape, total: Shape, count: Size }

fn Cluster.add(edit self, shape: Shape) {
  @count += 1
  @total.watts += shape.watts
  @total.bursts += shape.bursts
  @total.seconds_on += shape.seconds_on
  @total.seconds_overall += shape.seconds_overall
  @mean = Shape {
    watts: rounded_mean(@total.watts, @count),
    bursts: rounded_mean(@total.bursts, @count),
    seconds_on: rounded_mean(@total.seconds_on, @count),
    seconds_overall: rounded_mean(@total.seconds_overall, @count),
  }
}

fn rounded_mean(total: Size, count: Size) -> Size { (total + count / 2) / count }
