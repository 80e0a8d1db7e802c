// Pairs switch-ons with switch-offs.
//
// The steps are taken in order, with a list of the switch-ons that still wait for a partner, so any
// number of appliances can overlap, in any order. Which of them ended unseen is partly a guess, so
// a large one gets a second chance for as long as the readings leave room for it.
import ./meter { Span, are_in_order }
import ./steps { Step, are_in_time_order, has_no_gap }
import ./units { Second, Watts, day }

// Anything that stays on for longer than this is background.
const longest_burst = day

// The smallest switch-on that gets a second chance. Standby power could hide a smaller one's end.
const large_watts = 300

// Switch-ons that fit within this many watts of each other can't be told apart by size.
const noise_watts = 5

// One spell of power. `on` and `off` are positions in the list of steps.
pub data Burst { on: Size, off: Size, start: Second, end: Second, watts: Watts }

pub fn Burst.seconds(self) -> Int { @end - @start }

// The burst runs from a rise to a fall that's up to a day later, in the same stretch of the log.
// They differ by at most 20 W or 15% of the larger, and the burst's power lies between them.
pub spec fn is_sound(burst: Burst, steps: [Step]) -> Bool {
  if not (burst.on < burst.off < steps.size) { return false }
  (on, off) = (steps[burst.on], steps[burst.off])
  (rise, fall) = (on.after - on.before, off.before - off.after)
  (smaller, larger) = (min(rise, fall), max(rise, fall))
  smaller > 0
    and (larger - smaller <= 20 or 100 * (larger - smaller) <= 15 * larger)
    and smaller <= burst.watts <= larger
    and burst.start == on.time
    and burst.end == off.time
    and 0 < burst.end - burst.start <= 24 * 3600
    and on.stretch == off.stretch
}

// A rise of at least 300 W, and a fall of similar size that's up to a day later.
spec fn are_large_and_alike(on: Step, off: Step) -> Bool {
  (rise, fall) = (on.after - on.before, off.before - off.after)
  rise >= 300
    and 100 * (rise - fall).abs() <= 15 * max(rise, fall)
    and 0 < off.time - on.time <= 24 * 3600
}

// The log has no gap between two such steps, and no reading that's under the rise's watts.
spec fn could_be_one_load(on: Step, off: Step, spans: [Span]) -> Bool {
  are_large_and_alike(on, off) and has_no_gap(spans, on.time, off.time) and every span in spans {
    if on.time <= span.start < off.time { span.watts >= on.after - on.before }
  }
}

// The steps after the one at `on`, and before `end`, show neither a gap nor such a reading.
spec fn holds_up(steps: [Step], on: Int, end: Int) -> Bool {
  every at in on + 1..end {
    steps[at].stretch == steps[on].stretch
      and steps[at].lowest_reading >= steps[on].after - steps[on].before
  }
}

// Of the steps before `end`, no such rise and fall are both in none of the bursts.
spec fn leave_no_load_out(bursts: [Burst], steps: [Step], end: Int) -> Bool {
  every off in 0..end {
    every on in 0..off {
      if are_large_and_alike(steps[on], steps[off]) and holds_up(steps, on, off + 1) {
        any burst in bursts { burst.on == on or burst.off == off }
      }
    }
  }
}

pub spec fn share_no_step(a: Burst, b: Burst) -> Bool {
  a.on != b.on and a.off != b.off and a.on != b.off and a.off != b.on
}

// How many of the bursts start or end at `time`.
pub spec fn switches_at(bursts: [Burst], time: Int) -> Int {
  bursts.count(burst => burst.start == time or burst.end == time)
}

// Whatever else switches meanwhile, a large load's rise and fall are never both left out.
pub proof fn no_large_load_is_lost(spans: [Span], min_step: Watts) {
  require are_in_order(spans)

  claim if steps.find(spans, min_step) returns found and pair(found) returns bursts {
    every on in found {
      every off in found {
        if could_be_one_load(on, off, spans) {
          any burst in bursts { burst.start == on.time or burst.end == off.time }
        }
      }
    }
  }
}

// Returns the bursts in the order in which they end.
pub fn pair(steps: [Step]) -> List<Burst> {
  proved require are_in_time_order(steps)
  claim every burst in result { is_sound(burst, steps) }
  claim every i in 0..result.size {
    every j in 0..i { share_no_step(result[i], result[j]) }
  }

  claim every time: Second { switches_at(result, time) <= 1 }
  claim leave_no_load_out(result, steps, steps.size)

  floors = floor_by_day(steps)
  var bursts = List<Burst>(), open = OpenSwitchOns {}
  for at, step in steps {
    invariant every on in open.waiting { on < at and steps[on].change() > 0 }
    invariant every on in open.second_chances { on < at and steps[on].change() > 0 }
    invariant every burst in bursts { is_sound(burst, steps) and burst.off < at }
    invariant every burst in bursts {
      not open.waiting.has(burst.on) and not open.second_chances.has(burst.on)
    }

    invariant leave_no_load_out(bursts, steps, at)
    invariant every on in 0..at {
      if steps[on].change() >= 300
          and steps[at - 1].time - steps[on].time <= 24 * 3600
          and holds_up(steps, on, at) {
        open.second_chances.has(on) or any burst in bursts { burst.on == on }
      }
    }

    open.drop_ruled_out(steps, step)
    if step.change() > 0 {
      open.add(at, step)
      continue
    }

    if open.take_partner(steps, step) is some(on) {
      watts = (steps[on].change() - step.change()) / 2
      bursts.push(Burst { on, off: at, start: steps[on].time, end: step.time, watts })
    }

    open.drop_ended_unseen(steps, headroom: step.after - floor_near(floors, step))
  }

  bursts
}

// The positions of the switch-ons that a fall may still take. Each one is `waiting` while it seems
// to be on. A large one is also among the `second_chances`, until the readings show that it's off.
//
// - It leaves both when a fall takes it, at a gap, or after a day.
// - It stops waiting when its load has faded, or is guessed to have ended unseen.
// - It loses its second chance when a reading dips under its watts.
data OpenSwitchOns { waiting: List<Size> = [], second_chances: List<Size> = [] }

fn OpenSwitchOns.add(edit self, at: Size, on: Step) {
  @waiting.push(at)
  if on.change() >= large_watts { @second_chances.push(at) }
}

// A second chance only counts if no waiting switch-on fits the fall.
fn OpenSwitchOns.take_partner(edit self, steps: [Step], off: Step) -> Size? {
  partner = best_partner(steps, @waiting, off) else best_partner(steps, @second_chances, off)
  if partner is some(on) {
    @waiting.retain(other => other != on)
    @second_chances.retain(other => other != on)
  }

  partner
}

// Drops those that what was logged before `now` rules out.
fn OpenSwitchOns.drop_ruled_out(edit self, steps: [Step], now: Step) {
  @waiting.retain(on => not is_too_old(steps[on], now) and not has_faded(steps[on], now))
  @second_chances.retain(on => not is_too_old(steps[on], now) and not has_dipped(steps[on], now))
}

// A switch-off is missed if it coincides with another step. Its switch-on mustn't wait for some
// later run's, so while the waiting loads need more than the `headroom` that the meter shows above
// its floor, this drops the one that best explains the difference.
fn OpenSwitchOns.drop_ended_unseen(edit self, steps: [Step], headroom: Int) {
  claim every on in @waiting { (old @waiting).has(on) }

  loop {
    excess = @waiting.sum(on => steps[on].change()) - headroom
    if excess <= @waiting.sum(on => tolerance(steps[on].change())) { return }
    place = @waiting.find_min_by(on => (steps[on].change() - excess).abs()) else return
    _ = @waiting.remove(place)
  }
}

fn is_too_old(on: Step, now: Step) -> Bool {
  on.stretch != now.stretch or now.time - on.time > longest_burst
}

// How much a load's power may change while it's on.
fn tolerance(watts: Int) -> Int { max(20, watts * 15 / 100) }

// Whether the whole home, just before `now`, drew too little for the load to be on.
fn has_faded(on: Step, now: Step) -> Bool { now.before < on.change() - tolerance(on.change()) }

// Whether some reading since the step before `now`, however brief, was under the load's watts.
fn has_dipped(on: Step, now: Step) -> Bool { now.lowest_reading < on.change() }

fn mismatch(on: Step, off: Step) -> Int { (on.change() + off.change()).abs() }

fn can_pair(on: Step, off: Step) -> Bool {
  off.change() < 0
    and not is_too_old(on, off)
    and mismatch(on, off) <= tolerance(max(on.change(), -off.change()))
}

// Returns the one of these switch-ons that's closest in size, or the latest if several are about as
// close.
fn best_partner(steps: [Step], switch_ons: [Size], off: Step) -> Size? {
  claim if result is some(on) {
    switch_ons.has(on) and can_pair(steps[on], off)
  } else {
    every on in switch_ons { not can_pair(steps[on], off) }
  }

  candidates = switch_ons.filter(on => can_pair(steps[on], off))
  least = try candidates.map(on => mismatch(steps[on], off)).min()
  candidates.last_where(on => mismatch(steps[on], off) <= least + noise_watts)
}

// The meter's floor is its lowest level, which is taken to be the home with nothing switched on.
fn floor_by_day(steps: [Step]) -> Map<Int, Int> {
  var floors = Map<Int, Int>()
  for step in steps {
    edit floor = floors.get_or_insert(step.time.floor_div(day), step.after)
    floor = min(floor, min(step.before, step.after))
  }

  floors
}

// The floor of this step's day and the days beside it.
fn floor_near(floors: Map<Int, Int>, step: Step) -> Int {
  today = step.time.floor_div(day)
  [today - 1, today, today + 1].filter_map(date => floors.get(date)).min()
    else panic("every step's day has a floor")
}
