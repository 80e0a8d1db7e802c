// Takes a log through each stage, from steps to a diary of named runs and their energy.
part proofs/diary

import unicode
import ./bursts { Burst, is_sound }
import ./coverage { Coverage, full_count_is_unbroken, is_unbroken, seconds_read }
import ./cycles
import ./energy { Ledger, is_fair_share, is_leftover_share, is_metered }
import ./labels { Appliance, Label }
import ./matching
import ./meter { PowerLog, Span, are_in_order }
import ./naming { Verdict, deserves }
import ./patterns { Patterns }
import ./printed_names
import ./remembered { Remembered }
import ./runs { Run, are_orderly, overlap, times_switched }
import ./steps { Step }
import ./still_on { StillOn }
import ./units { Period, Second, Watts }
import ./wall_clock { WrittenPeriod }

// Whose run it is. Each holds a position in the diary's list of appliances or of patterns.
pub type Owner = appliance(Size) | unnamed(Size)

// `watt_hours` is what the run used within the diary's period.
pub data Entry { run: Run, owner: Owner, verdict: Verdict, is_labeled: Bool, watt_hours: Int }

pub data StillOnEntry { load: StillOn, watt_hours: Int }

// `background`, `unexplained` and `metered` are watt-hours.
pub data Diary {
  written_period: WrittenPeriod,
  appliances: List<Appliance>,
  patterns: Patterns,
  entries: List<Entry>,          // every run in the log, in order of time
  still_on: List<StillOnEntry>,  // in order of time, even those that start after the period
  background: Int,
  unexplained: Int,
  metered: Int,
  unpaired_steps: Int,
  unmetered_seconds: Int,
}

pub fn compile(
  log: PowerLog,
  labeled: [Label],
  memory: [Remembered],
  written_period: WrittenPeriod,
  min_step: Watts,
) -> Diary {
  spec asked = written_period.period()
  spec found_steps = steps.find(log.spans, min_step)

  // The shares add up to what the meter measured, to the nearest watt-hour, and none is negative.
  // They still do without the entries that are left out for being outside the period.
  claim if succeeds {
    result.written_period == written_period
      and result.metered == (log.joules_within(asked) + 1800) / 3600
      and result.adds_up(result.entries, result.still_on)
      and result.adds_up(result.current_entries(), result.current_still_on())
      and result.has_no_negative_share()
  }

  // Each run's share is its own, and each load that's still on gets what's left for it.
  claim if succeeds { result.has_fair_shares(log.spans, asked) }
  claim if succeeds { result.has_leftover_shares(log.spans, asked) }

  // The diary lists each run that was found, once, in order of time.
  claim if succeeds { result.runs() == runs_from(found_steps, log.spans, memory) }

  // Each burst is a rise and a later fall of similar size, with no gap in the log between them.
  claim if succeeds {
    every entry in result.entries {
      every burst in entry.run.bursts {
        is_sound(burst, found_steps) and is_metered(burst, log.spans)
      }
    }
  }

  // Each step is used at most once, so no two bursts start or end at the same second.
  claim if succeeds {
    every time: Second { times_switched(result.runs(), time) <= 1 }
  }

  // It has just the loads that were found to be still on.
  claim if succeeds {
    log.last_reading() is some(last)
      and result.loads()
        == still_on.find(found_steps, bursts.pair(found_steps), Coverage(log.spans), last)
  }

  // Nothing is still on across a gap, from a step that a run uses, or when the last reading is
  // under half of its watts.
  claim if succeeds {
    every load in result.loads() {
      load.end == log.last_reading()?.time
        and is_unbroken(log.spans, load.start, load.end)
        and times_switched(result.runs(), load.start) == 0
        and log.ends_with_half_of(load.watts)
    }
  }

  // One appliance never runs twice at the same time, in two entries or within one.
  claim if succeeds {
    are_orderly(result.runs()) and have_no_double_booking(result.entries)
  }

  // Its appliances are those of the labels and the remembered examples, and its patterns those of
  // its runs.
  claim if succeeds {
    result.appliances == remembered.appliances(
      labels.appliances(labeled, result.runs()),
      remembered.in_order(memory),
    ) and result.patterns == patterns.group(result.runs())
  }

  // A run has an appliance's name only if that fits clearly best, so a tie stays unnamed.
  claim if succeeds {
    are_rightly_named(result.runs(), owners_of(result.entries), result.patterns, result.appliances)
  }

  // Whatever the scores, no run in a labeled run's pattern has a name other than the label's. So a
  // pattern with labeled runs of two appliances stays unnamed.
  claim if succeeds {
    every label in labeled {
      labels.labeled_run(label.start, result.runs()) is some(example)
        and result.has_no_other_name(example, label.appliance)
    }
  }

  // Nothing after this sees the order of the file's rows, which could choose a name's spelling.
  in_order = remembered.in_order(memory)
  period = written_period.period()
  coverage = Coverage(log.spans)

  // Find the runs.
  all_steps = steps.find(log.spans, min_step)
  all_bursts = bursts.pair(all_steps)
  all_runs = matching.join(cycles.assemble(all_bursts, coverage), in_order, coverage)
  proof runs.have_same_bursts(all_runs, all_bursts)

  // Name them.
  grouping = patterns.group(all_runs)
  appliances = remembered.appliances(labels.appliances(labeled, all_runs), in_order)
  var entries = named_entries(all_runs, grouping, appliances)

  // Find what's still on, and share out the energy.
  last = log.last_reading() else panic("a diary is only made of a log that has readings")
  loads = still_on.find(all_steps, all_bursts, coverage, last)
  ledger = charge(edit entries, loads, log.spans, period)

  diary = Diary {
    written_period,
    appliances,
    patterns: grouping,
    entries,
    still_on: still_on_entries(loads, ledger),
    background: ledger.background,
    unexplained: ledger.unexplained,
    metered: ledger.metered,
    unpaired_steps: count_unpaired(all_steps, all_bursts, loads, period),
    unmetered_seconds: count_unmetered(log.spans, period),
  }

  // These carry what each stage claims over to the finished diary.
  prove diary.runs() == all_runs and diary.loads() == loads
  proof unlisted_shares_are_nothing(diary, log.spans, period)
  proof loads_span_no_gap(loads, log.spans)
  proof labels_are_followed(diary, labeled)
  diary
}

// An entry for each run, which has its owner but no energy yet.
fn named_entries(all_runs: [Run], grouping: Patterns, appliances: [Appliance]) -> List<Entry> {
  proved require are_orderly(all_runs) and grouping.covers(all_runs.size)
  proved require naming.are_below(all_runs.size, appliances.map(appliance => appliance.examples))
  claim result.size == all_runs.size
  claim every at, entry in result { entry.run == all_runs[at] and entry.watt_hours == 0 }
  claim have_no_double_booking(result)
  claim are_rightly_named(all_runs, owners_of(result), grouping, appliances)

  names = naming.name_runs(all_runs, grouping, appliances.map(appliance => appliance.examples))
  examples = Set.of(appliances.flat_map(appliance => appliance.examples))
  List.filled_by(all_runs.size, at => Entry {
    run: all_runs[at],
    owner: if names.appliance_of[at] is some(name) {
      :appliance(name)
    } else {
      :unnamed(grouping.of_run[at])
    },
    verdict: names.verdicts[at],
    is_labeled: examples.has(:labeled(at)),
    watt_hours: 0,
  })
}

// Fills in each entry's watt-hours.
fn charge(edit entries: List<Entry>, loads: [StillOn], spans: [Span], period: Period) -> Ledger {
  proved require every entry in entries { entry.watt_hours == 0 }
  proved require are_in_order(spans)
  proved require every entry in entries {
    every burst in entry.run.bursts { is_metered(burst, spans) }
  }

  spec all_runs = (old entries).map(entry => entry.run)
  claim every entry in entries {
    is_fair_share(entry.watt_hours, entry.run, all_runs, spans, period)
  }

  claim result.still_on.size == loads.size
  claim every at, load in loads {
    is_leftover_share(result.still_on[at], load, loads[..at], all_runs, spans, period)
  }

  claim entries.size == (old entries).size and owners_of(entries) == owners_of(old entries)
  claim every at, entry in entries {
    entry == Entry { ..(old entries)[at], watt_hours: entry.watt_hours } and entry.watt_hours >= 0
  }

  claim entries.sum(entry => entry.watt_hours) == result.runs.sum()
  claim result.metered == (meter.metered_joules(spans, period) + 1800) / 3600

  // With an owner's runs side by side, the ledger's rounding doesn't pile up in its total.
  turns = List.filled_by(entries.size, at => at).sorted_by(at => entries[at].owner.rank())
  ledger = energy.account(spans, turns.map(at => entries[at].run), loads, period)
  prove turns.all_distinct(at => at)
  prove is_permutation(turns, range_list(0, entries.size))
  proof permutation_map(turns, range_list(0, entries.size), at => entries[at].run)
  prove range_list(0, entries.size).map(at => entries[at].run) == all_runs
  proof energy.fairness_ignores_order(turns.map(at => entries[at].run), all_runs, spans, period)
  prove every turn, at in turns {
    is_fair_share(ledger.runs[turn], all_runs[at], all_runs, spans, period)
  }

  prove every i, load in loads {
    is_leftover_share(ledger.still_on[i], load, loads[..i], all_runs, spans, period)
  } by {
    energy.leftovers_ignore_order(
      ledger.still_on[i],
      load,
      loads[..i],
      turns.map(at => entries[at].run),
      all_runs,
      spans,
      period,
    )
  }

  prove every at in 0..entries.size { turns.has(at) }
  for turn, at in turns {
    invariant entries.size == (old entries).size
    invariant every i, entry in entries {
      entry == Entry { ..(old entries)[i], watt_hours: entry.watt_hours } and entry.watt_hours >= 0
    }

    invariant every earlier in 0..turn {
      entries[turns[earlier]].watt_hours == ledger.runs[earlier]
    }

    invariant every later in turn..turns.size { entries[turns[later]].watt_hours == 0 }
    invariant entries.sum(entry => entry.watt_hours) == ledger.runs[..turn].sum()

    entries[at].watt_hours = ledger.runs[turn]
  }

  ledger
}

fn Owner.rank(self) -> (Int, Int) {
  match self {
    :appliance(at) => (0, at)
    :unnamed(at) => (1, at)
  }
}

fn still_on_entries(loads: [StillOn], ledger: Ledger) -> List<StillOnEntry> {
  proved require ledger.still_on.size == loads.size
  claim result.map(entry => entry.load) == loads
  claim result.map(entry => entry.watt_hours) == ledger.still_on
  claim result.sum(entry => entry.watt_hours) == ledger.still_on.sum()

  List.filled_by(loads.size, at => StillOnEntry {
    load: loads[at],
    watt_hours: ledger.still_on[at],
  })
}

// The steps in the period that are in no burst, and don't start a load that's still on.
fn count_unpaired(all_steps: [Step], all_bursts: [Burst], loads: [StillOn], period: Period) -> Int {
  used = all_bursts.count(burst => period.has(burst.start))
    + all_bursts.count(burst => period.has(burst.end))
    + loads.count(load => period.has(load.start))
  all_steps.count(step => period.has(step.time)) - used
}

fn count_unmetered(spans: [Span], period: Period) -> Int {
  period.seconds() - spans.sum(span => period.seconds_shared_with(span.period()))
}

// The order of the rows, in either file, decides nothing in the diary.
pub proof fn order_of_rows_is_ignored(
  log: PowerLog,
  a: [Label],
  b: [Label],
  memory_a: [Remembered],
  memory_b: [Remembered],
  written_period: WrittenPeriod,
  min_step: Watts,
) {
  require labels.say_the_same(a, b), is_permutation(memory_a, memory_b)
  claim if compile(log, a, memory_a, written_period, min_step) returns first
      and compile(log, b, memory_b, written_period, min_step) returns second {
    first == second
  }

  remembered.order_is_ignored(memory_a, memory_b)
  labels.order_is_ignored(a, b, runs_from(steps.find(log.spans, min_step), log.spans, memory_a))
}

// The runs that these steps make. Only the claims use this, so a slip in `compile` can't change it.
spec fn runs_from(found: [Step], spans: [Span], memory: [Remembered]) -> [Run] {
  assembled = cycles.assemble(bursts.pair(found), Coverage(spans))
  matching.join(assembled, remembered.in_order(memory), Coverage(spans))
}

spec fn Diary.runs(self) -> [Run] { @entries.map(entry => entry.run) }

spec fn Diary.loads(self) -> [StillOn] { @still_on.map(entry => entry.load) }

spec fn owners_of(entries: [Entry]) -> [Owner] { entries.map(entry => entry.owner) }

// These entries, the background and the unexplained rest come to the metered total.
spec fn Diary.adds_up(self, entries: [Entry], still_on: [StillOnEntry]) -> Bool {
  listed = entries.sum(entry => entry.watt_hours) + still_on.sum(entry => entry.watt_hours)
  listed + @background + @unexplained == @metered
}

spec fn Diary.has_no_negative_share(self) -> Bool {
  @background >= 0
    and @unexplained >= 0
    and (every entry in @entries { entry.watt_hours >= 0 })
    and every entry in @still_on { entry.watt_hours >= 0 }
}

spec fn Diary.has_fair_shares(self, spans: [Span], period: Period) -> Bool {
  every entry in @entries {
    is_fair_share(entry.watt_hours, entry.run, @runs(), spans, period)
  }
}

spec fn Diary.has_leftover_shares(self, spans: [Span], period: Period) -> Bool {
  every at, entry in @still_on {
    is_leftover_share(entry.watt_hours, entry.load, @loads()[..at], @runs(), spans, period)
  }
}

// Each named run in the pattern of the run at `example` has this name.
spec fn Diary.has_no_other_name(self, example: Int, name: Str) -> Bool {
  every at, entry in @entries {
    if entry.owner is :appliance(named) and @patterns.of_run[at] == @patterns.of_run[example] {
      unicode.name_key(@appliances[named].name) == unicode.name_key(name)
    }
  }
}

// A named run deserves its name. An unnamed one is listed under its own pattern, and either
// deserves no name or overlaps a run that has it. A labeled run only gives way to a labeled one.
spec fn are_rightly_named(
  all_runs: [Run],
  owners: [Owner],
  grouping: Patterns,
  appliances: [Appliance],
) -> Bool {
  examples = appliances.map(appliance => appliance.examples)
  every at, owner in owners {
    match owner {
      :appliance(named) => deserves(named, at, grouping, examples)
      :unnamed(pattern) => pattern == grouping.of_run[at] and every named: Size {
        not deserves(named, at, grouping, examples) or any other, rival in owners {
          rival == :appliance(named)
            and overlap(all_runs[at], all_runs[other])
            and (examples[named].has(:labeled(other)) or not examples[named].has(:labeled(at)))
        }
      }
    }
  }
}

spec fn have_no_double_booking(entries: [Entry]) -> Bool {
  every i in 0..entries.size {
    every j in 0..i { not is_double_booked(entries[j], entries[i]) }
  }
}

// Whether one appliance has both entries, and the earlier isn't over when the later starts.
spec fn is_double_booked(earlier: Entry, later: Entry) -> Bool {
  earlier.owner is :appliance(_) and earlier.owner == later.owner and any a in earlier.run.bursts {
    any b in later.run.bursts { b.start < a.end }
  }
}

pub fn Diary.period(self) -> Period { @written_period.period() }

pub fn Diary.name(self, owner: Owner) -> Text {
  match owner {
    :appliance(at) => @appliances[at].name
    :unnamed(at) => printed_names.unnamed(at)
  }
}

// The entries for the runs that fall at least partly within the period.
pub fn Diary.current_entries(self) -> List<Entry> {
  period = @period()
  @entries.filter(entry => period.seconds_shared_with(entry.run.period()) > 0)
}

pub fn Diary.current_still_on(self) -> List<StillOnEntry> {
  period = @period()
  @still_on.filter(entry => period.seconds_shared_with(entry.load.period()) > 0)
}

pub data Total { owner: Owner, runs: Size, watt_hours: Int }

// Returns each owner's total, largest first.
pub fn totals(entries: [Entry]) -> List<Total> {
  claim result.sum(total => total.watt_hours) == entries.sum(entry => entry.watt_hours)
  claim result.all_distinct(total => total.owner)
  claim every total in result {
    total.runs == entries.count(entry => entry.owner == total.owner)
      and total.watt_hours
        == entries.filter(entry => entry.owner == total.owner).sum(entry => entry.watt_hours)
  }

  groups = entries.group_by(entry => entry.owner)
  proof sum_by_groups(entries, entry => entry.owner, groups, entry => entry.watt_hours)
  by_owner = groups.map((owner, owned) => Total {
    owner,
    runs: owned.size,
    watt_hours: owned.sum(entry => entry.watt_hours),
  })

  by_owner.sorted_by(total => -total.watt_hours)
}
