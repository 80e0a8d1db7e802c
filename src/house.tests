// A simulated home, for tests that need to know what really ran.
import random
import time
import ./meter { PowerLog }
import ./units { day, hour, minute }

pub data Use { appliance: Text, start: Int, joules: Int }

// `changes` has how far the power moves in each second.
pub type House { pub readonly uses: List<Use> = [], changes: List<Int>, rng: random.Rng }

pub const standby_watts = 120

// Several of its appliances draw about 2 kW, and the evenings are crowded.
pub fn House.new(seed: Int, days: Int) -> House {
  var house = House { changes: List.filled(days * day, 0), rng: random.new(seed) }
  var start = 10 * minute
  while start < days * day - hour {
    house.add("fridge", start, 95, [house.rng.between(13 * minute, 18 * minute)])
    start += house.rng.between(42 * minute, 55 * minute)
  }

  for date in 0..days { house.add_day(date * day) }
  house
}

fn House.add_day(edit self, midnight: Int) {
  for at in [7, 10, 16, 20] {
    @add("kettle", @during(midnight, at), 2050, [@minutes(2, 4)])
  }

  @add("toaster", @during(midnight, 7), 850, [@minutes(2, 3)])
  @add("washer", @during(midnight, 11), 1900, [@minutes(17, 23)])
  @add("microwave", @during(midnight, 12), 1250, [@minutes(2, 6)])
  @add("television", @during(midnight, 19), 140, [@minutes(90, 180)])

  dishes = [@minutes(13, 18), @minutes(39, 41), @minutes(9, 12)]
  @add("dishwasher", @during(midnight, 21), 2000, dishes)

  var roast: List<Int> = [12 * minute]
  for _ in 0..@rng.between(6, 12) { roast.extend([@minutes(3, 5), @minutes(1, 2)]) }
  @add("oven", @during(midnight, 17), 2500, roast)
}

fn House.during(edit self, midnight: Int, at: Int) -> Int {
  midnight + at * hour + @rng.below(hour)
}

fn House.minutes(edit self, low: Int, high: Int) -> Int {
  @rng.between(low * minute, high * minute)
}

// `spells` has the seconds on, off, on and so forth. The mains moves the power by up to 2%.
fn House.add(edit self, appliance: Str, start: Int, rated_watts: Int, spells: [Int]) {
  watts = rated_watts * @rng.between(980, 1020) / 1000
  var now = start, joules = 0
  for at, seconds in spells {
    if at % 2 == 0 {
      @changes[now] += watts
      @changes[now + seconds] -= watts
      joules += watts * seconds
    }

    now += seconds
  }

  @uses.push(Use { appliance, start, joules })
}

// What a noisy meter logs every ten seconds: the power at that moment, or its mean.
pub fn House.log(edit self, is_averaging: Bool) -> PowerLog {
  var log = PowerLog(15m), watts = standby_watts
  for at, changes in @changes.chunks(10) {
    var sum = 0
    first = watts + changes[0]
    for change in changes {
      watts += change
      sum += watts
    }

    noise = 4 + watts / 200
    reading = (if is_averaging { sum / 10 } else { first }) + @rng.between(-noise, noise)
    log.add(time.format(Moment.from_seconds(10 * at)), "{reading}")
  }

  log
}
