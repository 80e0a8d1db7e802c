import ./sketches { runs_of }

test "a label means the run in its minute, or else the largest nearby" {
  runs = runs_of([(100, 15, 90), (105, 3, 2000), (200, 3, 2000)])
  expect [89, 90, 100, 101, 115, 116].map(at => labeled_run(at * minute, runs) else -1)
    == [-1, 0, 0, 1, 1, -1]
}

test "a label's minute ends before the next, and largest means in energy" {
  expect labeled_run(0, runs_of([(1, 3, 900), (5, 3, 2000)])) == 1
  expect labeled_run(0, runs_of([(2, 3, 2000), (5, 60, 200)])) == 1
}

test "a label that has seconds means the nearest run, if that's less than a minute away" {
  runs = runs_of([(10, 15, 90), (11, 3, 900), (15, 3, 2000)])
  expect [539, 541, 629, 631, 719, 721].map(time => labeled_run(time, runs) else -1)
    == [2, 0, 0, 1, 1, 2]
}

test "names that differ only in case are one appliance" {
  runs = runs_of([(0, 3, 2000), (60, 15, 90), (120, 3, 2000)])
  labels = [
    Label { line: 2, appliance: "Kettle", start: 0 },
    Label { line: 3, appliance: "fridge", start: 60 * minute },
    Label { line: 4, appliance: "kettle", start: 120 * minute },
  ]
  expect appliances(labels, runs)
    == [Appliance { name: "Kettle", examples: [0, 2] }, Appliance { name: "fridge", examples: [1] }]
  expect appliances(labels.reversed(), runs) == appliances(labels, runs)
  expect appliances(labels, runs[..2]) fails NoRun { label: Label { line: 4, .. } }
}
