import ./sketches { steps_of }

fn pairs(changes: [Int]) -> List<(Int, Int)> {
  pair(steps_of(changes)).map(burst => (Int(burst.on), Int(burst.off)))
}

test "a burst has its steps' times, and their mean size" {
  expect pair(steps_of([2020, -1980])) == [Burst { on: 0, off: 1, start: 0, end: 60, watts: 2000 }]
}

test "appliances may overlap in any order" {
  expect pairs([2000, 90, -90, -2000]) == [(1, 2), (0, 3)]
  expect pairs([2000, 90, -2000, -90]) == [(0, 2), (1, 3)]
  expect pairs([2000, 2100, -2005, -2095]) == [(0, 2), (1, 3)]
}

test "of two switch-ons of about one size, the later is paired first" {
  expect pairs([2000, 2003, -2000, -2003]) == [(1, 2), (0, 3)]
}

test "the closest in size wins, unless a later one is within 5 W of being as close" {
  expect pairs([2000, 2005, -2000]) == [(1, 2)]
  expect pairs([2000, 2006, -2000]) == [(0, 2)]
}

test "sizes may differ by 15%, or by 20 W" {
  expect pairs([2000, -1700]) == [(0, 1)] and pairs([2000, -1699]).is_empty()
  expect pairs([40, -60]) == [(0, 1)] and pairs([40, -61]).is_empty()
}

test "a step is used once" {
  expect pairs([50, -50, -50]) == [(0, 1)]
  expect pairs([50, 50, -50]) == [(1, 2)]
  expect pairs([-50, 50]).is_empty()
}

test "a switch-on whose switch-off was hidden doesn't take a later one" {
  // The fridge stops with the kettle, and next starts with it.
  expect pairs([90, 2000, -2090, 2090, -2000, -90]) == [(1, 2), (3, 4)]
}

test "a load that was on before the log began doesn't upset the others" {
  expect pairs([40, -90, -40]) == [(0, 2)]
}

test "a switch-on that was taken to have ended gets a second chance, if it's at least 300 W" {
  expect pairs([1000, 300, -200, -200, -300]) == [(1, 4)]
  expect pairs([1000, 299, -200, -200, -299]).is_empty()
}

test "it has that chance until a reading is under its watts" {
  var steps = steps_of([7000, 2000, -1500, 90, -2000])
  at = each(2, 3, 4)
  steps[at].lowest_reading = 2000
  expect pair(steps).map(burst => burst.watts) == [2000]
  steps[at].lowest_reading = 1999
  expect pair(steps).is_empty()
}

test "a switch-on that's still waiting comes before one that has a second chance" {
  // While the car charges, the kettle stops with the toaster, and is then boiled again.
  expect pairs([7000, 2000, 900, -2900, 2050, -2000]) == [(4, 5)]
}

test "no burst spans a gap, or more than a day" {
  var steps = steps_of([500, -500])
  steps[1].stretch = 1
  expect pair(steps).is_empty()
  expect pair(steps_of([500, -500], day)).size == 1
  expect pair(steps_of([500, -500], day + 1)).is_empty()
}

table Load | watts: Int {
  lamp     | 60
  fridge   | 110
  toaster  | 900
  kettle   | 2000
  heater   | 2100
}

test "loads of different sizes are all recovered, however they overlap" (switched: List<Load>) {
  var changes = List<Int>(), expected = List<(Int, Int)>(), on_since = Map<Load, Int>()
  for at, load in switched {
    if on_since.swap_remove(load) is some(on) {
      changes.push(-load.watts)
      expected.push((on, at))
    } else {
      changes.push(load.watts)
      on_since[load] = at
    }
  }

  expect pairs(changes) == expected
}
