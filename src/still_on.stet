// Finds the loads that were switched on, and still seem to be on when the log ends.
import ./bursts { Burst, switches_at }
import ./coverage { Coverage }
import ./meter { LastReading }
import ./steps { Step, are_in_time_order }
import ./units { Period, Second, Watts, day }

// A smaller load than this, or one that has been on for longer, is left to the background.
const least_watts = 300
const longest_time = day

// A switch-on that has no partner. `end` is the end of the log.
pub data StillOn { start: Second, end: Second, watts: Watts }

pub fn StillOn.period(self) -> Period { Period { start: @start, end: @end } }

// The step is a rise of at least 300 W, in the last 24 hours, that's in no burst. All of the time
// after it has readings, and the later falls that are in no burst come to less than half of it.
// The log's last reading is at least half of it.
pub spec fn is_still_on(
  on: Step,
  steps: [Step],
  bursts: [Burst],
  coverage: Coverage,
  last: LastReading,
) -> Bool {
  rise = on.after - on.before
  rise >= 300
    and last.time - on.time <= 24 * 3600
    and switches_at(bursts, on.time) == 0
    and coverage.read_before(last.time) - coverage.read_before(on.time) >= last.time - on.time
    and 2 * unpaired_falls(on.time, steps, bursts) < rise
    and 2 * last.watts >= rise
}

spec fn unpaired_falls(since: Int, steps: [Step], bursts: [Burst]) -> Int {
  steps.sum(step => {
    is_counted =
      step.time > since and step.after < step.before and switches_at(bursts, step.time) == 0
    if is_counted { step.before - step.after } else { 0 }
  })
}

// Returns them in order of start.
pub fn find(
  steps: [Step],
  bursts: [Burst],
  coverage: Coverage,
  last: LastReading,
) -> List<StillOn> {
  proved require are_in_time_order(steps)
  proved require every burst in bursts { burst.start < burst.end }
  claim every step in steps {
    if is_still_on(step, steps, bursts, coverage, last) {
      result.any(load => load.start == step.time)
    }
  }

  claim every load in result {
    load.end == last.time and any step in steps {
      is_still_on(step, steps, bursts, coverage, last)
        and load.start == step.time
        and load.watts == step.after - step.before
    }
  }

  claim every i in 0..result.size {
    every j in 0..i { result[j].start < result[i].start }
  }

  unpaired = unpaired_since(last.time - longest_time, steps, bursts)
  var found = List<StillOn>()
  for at, step in unpaired {
    invariant every earlier in unpaired[..at] {
      if is_still_on(earlier, steps, bursts, coverage, last) {
        found.any(load => load.start == earlier.time)
      }
    }

    invariant every load in found { at > 0 and load.start <= unpaired[at - 1].time }

    if step.change() < least_watts or coverage.has_gap(step.time, last.time) { continue }
    if 2 * watts_off_after(step.time, unpaired) < step.change() <= 2 * last.watts {
      found.push(StillOn { start: step.time, end: last.time, watts: step.change() })
    }
  }

  found
}

fn unpaired_since(time: Int, steps: [Step], bursts: [Burst]) -> List<Step> {
  proved require every burst in bursts { burst.start < burst.end }
  claim result == steps.filter(step => step.time >= time and switches_at(bursts, step.time) == 0)

  recent = bursts.filter(burst => burst.end >= time)
  steps.filter(step => {
    step.time >= time
      and not recent.any(burst => burst.start == step.time or burst.end == step.time)
  })
}

fn watts_off_after(time: Second, steps: [Step]) -> Int {
  steps.sum(step => if step.time > time { max(-step.change(), 0) } else { 0 })
}
