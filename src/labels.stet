// Finds the runs that a person's labels point to.
import unicode
import ./naming { Example, Examples }
import ./runs { Run, are_orderly }
import ./units { Period, Second, minute }

// A label that has no run is offered those that start within this long of it.
pub const reach = 10 * minute

// Says that an appliance was switched on at this time. `line` is for messages. If the time took its
// offset from the log, `same_offset` is the part of the log that has that offset.
pub data Label { line: Int, appliance: Text, start: Second, same_offset: Period? = none }

pub data Appliance { name: Text, examples: Examples }

// A run that a label may have meant, and a time that does mean it.
pub data Offer { time: Second, run: Run }

pub data Miss { label: Label, offers: List<Offer> }

// The labels that have no run, in the order in which they were given.
pub data NoRun { misses: List<Miss> }

// Returns the appliances in the order of their earliest labels, and spelled as they are there.
pub fn appliances(labels: [Label], runs: [Run]) -> List<Appliance> {
  claim succeeds == every label in labels { label.has_run(runs) }
  claim if succeeds { result == from_sightings(sightings(labels), runs) }

  // Each label that has no run is reported, in order, with the runs near it.
  claim if fails NoRun(no_run) {
    no_run.misses.map(miss => miss.label) == labels.filter(label => not label.has_run(runs))
      and every miss in no_run.misses { miss.offers == offers_near(miss.label.start, runs) }
  }

  // No two appliances have the same name.
  claim if succeeds {
    result.all_distinct(appliance => unicode.name_key(appliance.name))
  }

  // Each label's run is an example of the appliance that it names, and there are no other examples.
  claim if succeeds {
    every label in labels {
      any appliance in result {
        any example in appliance.examples {
          unicode.name_key(appliance.name) == unicode.name_key(label.appliance)
            and is_run_at(label.start, example, runs)
        }
      }
    }
  }

  claim if succeeds {
    every appliance in result {
      every example in appliance.examples {
        example.is_below(runs.size) and any label in labels {
          unicode.name_key(appliance.name) == unicode.name_key(label.appliance)
            and is_run_at(label.start, example, runs)
        }
      }
    }
  }

  unmatched = labels.filter(label => not label.has_run(runs))
  misses = unmatched.map(label => Miss { label, offers: offers_near(label.start, runs) })
  if not misses.is_empty() { fail NoRun { misses } }

  prove every label in labels { sightings(labels).has((label.start, label.appliance)) }
  prove every sighting in sightings(labels) {
    any label in labels { sighting == (label.start, label.appliance) }
  }

  from_sightings(sightings(labels), runs)
}

// Whether the example is the run that a label with this time means.
spec fn is_run_at(time: Second, example: Example, runs: [Run]) -> Bool {
  example is :labeled(run) and labeled_run(time, runs) == run
}

// A run across a change of the clocks doesn't count, since the diary shows it at another time.
fn Label.has_run(self, runs: [Run]) -> Bool {
  claim if @same_offset is none { result == (labeled_run(@start, runs) is not none) }

  at = labeled_run(@start, runs) else return false
  period = @same_offset else return true
  period.has(runs[at].start())
}

// What a label says, without where it was written: a time, and an appliance.
pub fn Label.sighting(self) -> (Second, Text) { (@start, @appliance) }

// An appliance's place in the list can decide its watt-hours, so the order of the rows mustn't
// show.
fn sightings(labels: [Label]) -> List<(Second, Text)> {
  labels.map(label => label.sighting()).sorted()
}

fn from_sightings(seen: [(Second, Text)], runs: [Run]) -> List<Appliance> {
  claim result.all_distinct(appliance => unicode.name_key(appliance.name))
  claim every (start, name) in seen {
    any appliance in result {
      unicode.name_key(appliance.name) == unicode.name_key(name)
        and any example in appliance.examples { is_run_at(start, example, runs) }
    }
  }

  claim every appliance in result {
    every example in appliance.examples {
      any (start, name) in seen {
        unicode.name_key(appliance.name) == unicode.name_key(name)
          and is_run_at(start, example, runs)
      }
    }
  }

  var found = List<Appliance>(), places = Map<Text, Size>()
  for done, (start, name) in seen {
    invariant every key, place in places {
      place < found.size and unicode.name_key(found[place].name) == key
    }

    invariant every place, appliance in found {
      places.get(unicode.name_key(appliance.name)) == place
    }

    // Each sighting so far is an example of the appliance that it names.
    invariant every (time, spelling) in seen[..done] {
      places.get(unicode.name_key(spelling)) is some(place)
        and labeled_run(time, runs) is some(run)
        and found[place].examples.has(:labeled(run))
    }

    // There are no other examples.
    invariant every appliance in found {
      every example in appliance.examples {
        any (time, spelling) in seen {
          unicode.name_key(appliance.name) == unicode.name_key(spelling)
            and is_run_at(time, example, runs)
        }
      }
    }

    example = Example.labeled(labeled_run(start, runs) else panic("each label has a run"))
    key = unicode.name_key(name)
    if places.get(key) is some(place) {
      found[place].examples.push(example)
    } else {
      places[key] = found.size
      found.push(Appliance { name, examples: [example] })
    }
  }

  found
}

// The same labels, in any order and on any lines.
pub spec fn say_the_same(a: [Label], b: [Label]) -> Bool {
  is_permutation(
    a.map(label => (label.start, label.appliance)),
    b.map(label => (label.start, label.appliance)),
  )
}

pub proof fn order_is_ignored(a: [Label], b: [Label], runs: [Run]) {
  require say_the_same(a, b)
  claim if appliances(a, runs) returns first and appliances(b, runs) returns second {
    first == second
  }

  (first, second) = (a.map(label => label.sighting()), b.map(label => label.sighting()))
  prove is_permutation(first, second)
  prove is_permutation(sightings(a), sightings(b))
  permutation_sorted(sightings(a), sightings(b), (x, y) => x < y)

  // Nothing after the sort sees the labels themselves.
  prove sightings(a) == sightings(b)
}

// A time that's copied from the diary names the minute in which its run starts. The log can't say
// what a rougher one means, so that has no run.
pub fn labeled_run(time: Second, runs: [Run]) -> Size? {
  claim if result is some(at) { at < runs.size }

  // A label never names a run that starts a minute or more from its time.
  claim if result is some(at) { (runs[at].start() - time).abs() < 60 }

  // It's a run that the label can mean, and one is found if there is one.
  claim if result is some(at) { can_mean(time, runs[at].start()) }
  claim if are_orderly(runs) and result is none {
    every run in runs { not can_mean(time, run.start()) }
  }

  // For a label that has seconds, it's the nearest.
  claim if are_orderly(runs) and result is some(at) and time.floor_mod(60) != 0 {
    every run in runs {
      (runs[at].start() - time).abs() <= (run.start() - time).abs()
    }
  }

  (first, end) = starting_near(time, minute, runs)
  best = try runs[first..end].find_max_by(run => {
    (nearness(time, run.start()), run.bursts.sum(burst => burst.watts * burst.seconds()))
  })

  if nearness(time, runs[first + best].start()) > 0 { first + best } else { none }
}

// The run starts in the label's minute, or if the label has seconds, less than a minute away.
spec fn can_mean(time: Int, start: Int) -> Bool {
  if time.floor_mod(60) == 0 {
    start.floor_div(60) == time.floor_div(60)
  } else {
    (start - time).abs() < 60
  }
}

// How well a label's time picks out a run's start, or 0 if it doesn't. A time with no seconds fits
// all of its minute alike. One with seconds fits best at that second, and less for a minute around.
fn nearness(time: Second, start: Second) -> Int {
  if time.floor_mod(minute) != 0 { return max(minute - (start - time).abs(), 0) }
  if time <= start < time + minute { 1 } else { 0 }
}

// The first position of the runs that start within `seconds` of `time`, and the one after the last.
fn starting_near(time: Second, seconds: Size, runs: [Run]) -> (Size, Size) {
  first = runs.partition_point(run => run.start() < time - seconds)
  end = runs.partition_point(run => run.start() <= time + seconds)
  (first, end)
}

fn offers_near(time: Second, runs: [Run]) -> List<Offer> {
  // Each time that's offered means the very run that it's offered for.
  claim every offer in result {
    labeled_run(offer.time, runs) is some(at) and runs[at] == offer.run
  }

  // They're just the runs that start within ten minutes.
  claim if are_orderly(runs) {
    every run in runs {
      result.any(offer => offer.run == run) == ((run.start() - time).abs() <= 600)
    }
  }

  (first, end) = starting_near(time, reach, runs)
  List.filled_by(end - first, at => {
    Offer { time: time_that_means(first + at, runs), run: runs[first + at] }
  })
}

// This is the run's start, unless that's on the minute and would mean a larger run in that minute.
// Then it's a second later.
fn time_that_means(at: Size, runs: [Run]) -> Second {
  claim labeled_run(result, runs) == at

  start = runs[at].start()
  [start, start + 1].first_where(time => labeled_run(time, runs) == at)
    else panic("a level lasts 15 seconds, so no other run starts this near")
}
