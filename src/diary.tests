import ./house { House, standby_watts }

fn is_within(percent: Int, found: Int, truth: Int) -> Bool {
  100 * (found - truth).abs() <= percent * truth
}

test "a week in a busy home is rebuilt from one label for each appliance" {
  var home = House(each(1, 2, 3), 7)
  log = home.log(each(false, true))
  uses = home.uses.group_by(use => use.appliance)
  known = uses.map((appliance, all) => Label { line: 0, appliance, start: all[0].start - 20 })
  diary = compile(log, known, log.period() else panic("it has readings"), 30)

  var named = 0, right = 0
  for entry in diary.entries {
    same = uses.get(diary.name(entry.owner)) else continue
    named += 1
    if same.any(use => (use.start - entry.run.start()).abs() <= 30) { right += 1 }
  }

  expect is_within(2, right, named) and is_within(10, right, home.uses.size)
  expect is_within(10, diary.background, standby_watts * 24 * 7)
  for appliance, all in uses {
    owned = diary.entries.filter(entry => diary.name(entry.owner) == appliance)
    expect is_within(20, 3600 * owned.sum(entry => entry.watt_hours), all.sum(use => use.joules))
  }
}
