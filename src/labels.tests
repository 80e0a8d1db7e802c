import ./sketches { in_minutes, runs_of }

test "a label means the run in its minute, and no other nearby" {
  runs = runs_of(in_minutes([(100, 15, 90), (105, 3, 2000), (200, 3, 2000)]))
  expect [89, 90, 99, 100, 101, 105, 115, 116].map(at => labeled_run(at * minute, runs) else -1)
    == [-1, -1, -1, 0, -1, 1, -1, -1]
}

test "a label's minute ends before the next, and largest means in energy" {
  expect labeled_run(0, runs_of([(-1, 180, 2000), (59, 180, 900), (60, 180, 2000)])) == 1
  expect labeled_run(0, runs_of([(0, 180, 900), (59, 180, 2000)])) == 1
  expect labeled_run(0, runs_of(in_minutes([(0, 3, 2000), (0, 60, 200)]))) == 1
}

test "a label that has seconds means the nearest run, if that's less than a minute away" {
  runs = runs_of(in_minutes([(10, 15, 90), (11, 3, 900), (15, 3, 2000)]))
  expect [539, 541, 629, 631, 719, 721].map(time => labeled_run(time, runs) else -1)
    == [-1, 0, 0, 1, 1, -1]
}

test "names that differ only in case are one appliance" {
  runs = runs_of(in_minutes([(0, 3, 2000), (60, 15, 90), (120, 3, 2000)]))
  labels = [
    Label { line: 2, appliance: "Kettle", start: 0 },
    Label { line: 3, appliance: "fridge", start: 60 * minute },
    Label { line: 4, appliance: "kettle", start: 120 * minute },
  ]
  expect appliances(labels, runs) == [
    Appliance { name: "Kettle", examples: [:labeled(0), :labeled(2)] },
    Appliance { name: "fridge", examples: [:labeled(1)] },
  ]
  expect appliances(labels.reversed(), runs) == appliances(labels, runs)
  expect appliances(labels, runs[..2]) fails NoRun {
    misses: [Miss { label: Label { line: 4, .. }, .. }],
  }
}

test "the runs that start within ten minutes either way are offered, in order of time" {
  runs =
    runs_of([(-601, 180, 90), (-586, 180, 2000), (100, 180, 90), (599, 180, 900), (614, 180, 90)])
  expect offers_near(-1, runs).map(offer => offer.time) == [-601, -586, 100, 599]
  expect offers_near(13, runs).map(offer => offer.time) == [-586, 100, 599]
}
