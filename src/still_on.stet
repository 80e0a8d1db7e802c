// Finds the loads that were switched on, and still seem to be on when the log ends.
import ./bursts { Burst }
import ./coverage { Coverage }
import ./steps { Step }
import ./units { Period, Second, Watts, day }

// A smaller load than this, or one that has been on for longer, is left to the background.
const least_watts = 300
const longest_time = day

// A switch-on that has no partner. `end` is the end of the log.
pub data StillOn { start: Second, end: Second, watts: Watts }

pub fn StillOn.period(self) -> Period { Period { start: @start, end: @end } }

// Returns them in order of start. `end` is the time of the log's last reading.
pub fn find(steps: [Step], bursts: [Burst], coverage: Coverage, end: Second) -> List<StillOn> {
  unpaired = unpaired_since(end - longest_time, steps, bursts)
  switch_ons = unpaired.filter(step => {
    step.change() >= least_watts
      and not coverage.has_gap(step.time, end)
      and 2 * watts_off_after(step.time, unpaired) < step.change()
  })

  switch_ons.map(step => StillOn { start: step.time, end, watts: step.change() })
}

fn unpaired_since(time: Int, steps: [Step], bursts: [Burst]) -> List<Step> {
  recent = bursts.filter(burst => burst.end >= time)
  steps.filter(step => {
    step.time >= time
      and not recent.any(burst => burst.start == step.time or burst.end == step.time)
  })
}

fn watts_off_after(time: Second, steps: [Step]) -> Int {
  steps.sum(step => if step.time > time { max(-step.change(), 0) } else { 0 })
}
