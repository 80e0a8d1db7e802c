import ./sketches { in_minutes, run_of }

test "an example has the shape of a run with its watts and lengths" {
  dishwasher = Remembered { appliance: "dishwasher", watts: 2000, seconds: [900, 2400, 720] }
  expect dishwasher.shape() == Shape.of_run(run_of(in_minutes([(0, 15, 2000), (55, 12, 2000)])))
}

test "appliances that are only remembered come last, in order of name whatever its case" {
  memory = ["Oven", "TOASTER", "iron", "oven"].map(appliance => Remembered {
    appliance,
    watts: 900,
    seconds: [60],
  })

  example = Example.remembered(memory[0].shape())
  expect appliances([Appliance { name: "toaster", examples: [:labeled(4)] }], memory) == [
    Appliance { name: "toaster", examples: [:labeled(4), example] },
    Appliance { name: "iron", examples: [example] },
    Appliance { name: "Oven", examples: [example, example] },
  ]
}
