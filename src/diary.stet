// Takes a log through each stage, from steps to a diary of named runs and their energy.
import unicode
import ./bursts { is_sound }
import ./coverage { Coverage, full_count_is_unbroken, is_unbroken }
import ./cycles
import ./energy { Ledger, is_fair_share, is_leftover_share, is_metered }
import ./labels { Appliance, Label }
import ./matching
import ./meter { PowerLog, Span, are_in_order }
import ./naming { Verdict, deserves }
import ./patterns { Patterns }
import ./printed_names
import ./remembered { Remembered }
import ./runs { Run, are_orderly, overlap, times_switched }
import ./steps
import ./still_on { StillOn }
import ./units { Period, Second, Watts }
import ./wall_clock { WrittenPeriod }

// Whose run it is. Each holds a position in the diary's list of appliances or of patterns.
pub type Owner = appliance(Size) | unnamed(Size)

// `watt_hours` is what the run used within the diary's period.
pub data Entry { run: Run, owner: Owner, verdict: Verdict, is_labeled: Bool, watt_hours: Int }

pub data StillOnEntry { load: StillOn, watt_hours: Int }

// `background`, `unexplained` and `metered` are watt-hours.
pub data Diary {
  written_period: WrittenPeriod,
  appliances: List<Appliance>,
  patterns: Patterns,
  entries: List<Entry>,          // every run in the log, in order of time
  still_on: List<StillOnEntry>,  // in order of time, even those that start after the period
  background: Int,
  unexplained: Int,
  metered: Int,
  unpaired_steps: Int,
  unmetered_seconds: Int,
}

pub fn compile(
  log: PowerLog,
  labeled: [Label],
  memory: [Remembered],
  written_period: WrittenPeriod,
  min_step: Watts,
) -> Diary {
  spec asked = written_period.period()

  // The shares add up to what the meter measured, to the nearest watt-hour, and none is negative.
  claim if succeeds {
    result.entries.sum(entry => entry.watt_hours)
          + result.still_on.sum(entry => entry.watt_hours)
          + result.background
          + result.unexplained
        == result.metered
      and result.metered == (log.joules_within(asked) + 1800) / 3600
      and result.background >= 0
      and result.unexplained >= 0
      and (every entry in result.entries { entry.watt_hours >= 0 })
      and every entry in result.still_on { entry.watt_hours >= 0 }
  }

  // They still do without the entries that are left out for being outside the period.
  claim if succeeds {
    result.written_period == written_period
      and result.current_entries().sum(entry => entry.watt_hours)
          + result.current_still_on().sum(entry => entry.watt_hours)
          + result.background
          + result.unexplained
        == result.metered
  }

  // Each run's share is its own.
  claim if succeeds {
    every entry in result.entries {
      is_fair_share(entry.watt_hours, entry.run, result.runs(), log.spans, asked)
    }
  }

  // The diary lists each run that was found, once, in order of time.
  claim if succeeds {
    result.runs() == matching.join(
      cycles.assemble(bursts.pair(steps.find(log.spans, min_step)), Coverage(log.spans)),
      remembered.in_order(memory),
      Coverage(log.spans),
    )
  }

  // Each burst is a rise and a later fall of similar size, with no gap in the log between them.
  claim if succeeds {
    every entry in result.entries {
      every burst in entry.run.bursts {
        is_sound(burst, steps.find(log.spans, min_step)) and is_metered(burst, log.spans)
      }
    }
  }

  // Each step is used at most once, so no two bursts start or end at the same second.
  claim if succeeds {
    every time: Second { times_switched(result.runs(), time) <= 1 }
  }

  // It has just the loads that were found to be still on, and each gets what's left for it.
  claim if succeeds {
    log.last_reading() is some(last)
      and result.loads() == still_on.find(
        steps.find(log.spans, min_step),
        bursts.pair(steps.find(log.spans, min_step)),
        Coverage(log.spans),
        last,
      )
  }

  claim if succeeds {
    every at, entry in result.still_on {
      is_leftover_share(
        entry.watt_hours,
        entry.load,
        result.loads()[..at],
        result.runs(),
        log.spans,
        asked,
      )
    }
  }

  // Nothing is still on across a gap, or from a step that a run uses.
  claim if succeeds {
    every load in result.loads() {
      load.end == log.last_reading()?.time
        and is_unbroken(log.spans, load.start, load.end)
        and times_switched(result.runs(), load.start) == 0
    }
  }

  // Nor is anything still on when the last reading is under half of its watts.
  claim if succeeds {
    every load in result.loads() { log.ends_with_half_of(load.watts) }
  }

  // One appliance never runs twice at the same time, in two entries or within one.
  claim if succeeds { are_orderly(result.runs()) }
  claim if succeeds {
    every i in 0..result.entries.size {
      every j in 0..i { not is_double_booked(result.entries[j], result.entries[i]) }
    }
  }

  // Its appliances are those of the labels and the remembered examples, and its patterns those of
  // its runs.
  claim if succeeds {
    result.appliances == remembered.appliances(
      labels.appliances(labeled, result.runs()),
      remembered.in_order(memory),
    ) and result.patterns == patterns.group(result.runs())
  }

  // A run has an appliance's name only if that fits clearly best, so a tie stays unnamed.
  claim if succeeds {
    every at in 0..result.entries.size { result.is_rightly_named(at) }
  }

  // Whatever the scores, no run in a labeled run's pattern has a name other than the label's. So a
  // pattern with labeled runs of two appliances stays unnamed.
  claim if succeeds {
    every label in labeled {
      labels.labeled_run(label.start, result.runs()) is some(example)
        and every at, entry in result.entries {
          if entry.owner is :appliance(named)
              and result.patterns.of_run[at] == result.patterns.of_run[example] {
            unicode.name_key(result.appliances[named].name) == unicode.name_key(label.appliance)
          }
        }
    }
  }

  period = written_period.period()

  // Nothing after this sees the order of the file's rows, which could choose a name's spelling.
  in_order = remembered.in_order(memory)

  all_steps = steps.find(log.spans, min_step)
  all_bursts = bursts.pair(all_steps)
  coverage = Coverage(log.spans)
  all_runs = matching.join(cycles.assemble(all_bursts, coverage), in_order, coverage)
  proof runs.have_same_bursts(all_runs, all_bursts)
  grouping = patterns.group(all_runs)
  appliances = remembered.appliances(labels.appliances(labeled, all_runs), in_order)
  prove every label in labeled {
    labels.labeled_run(label.start, all_runs) is some(run) and any appliance in appliances {
      unicode.name_key(appliance.name) == unicode.name_key(label.appliance)
        and appliance.examples.has(:labeled(run))
    }
  }

  names = naming.name_runs(all_runs, grouping, appliances.map(appliance => appliance.examples))

  examples = Set.of(appliances.flat_map(appliance => appliance.examples))
  var entries = List.filled_by(all_runs.size, at => Entry {
    run: all_runs[at],
    owner: if names.appliance_of[at] is some(name) {
      :appliance(name)
    } else {
      :unnamed(grouping.of_run[at])
    },
    verdict: names.verdicts[at],
    is_labeled: examples.has(:labeled(at)),
    watt_hours: 0,
  })

  last = log.last_reading() else panic("a diary is only made of a log that has readings")
  loads = still_on.find(all_steps, all_bursts, coverage, last)
  prove every load in loads { is_unbroken(log.spans, load.start, load.end) } by {
    full_count_is_unbroken(log.spans, load.start, load.end)
  }

  ledger = charge(edit entries, loads, log.spans, period)

  // This step keeps the proof about labeled patterns short.
  prove every owner, appliance in appliances {
    every example in appliance.examples {
      every at, entry in entries {
        if example is :labeled(run)
            and entry.owner is :appliance(named)
            and grouping.of_run[at] == grouping.of_run[run] {
          named == owner
        }
      }
    }
  }

  prove every entry in entries {
    entry.watt_hours == 0 or period.seconds_shared_with(entry.run.period()) > 0
  }

  used_steps = all_bursts.count(burst => period.has(burst.start))
    + all_bursts.count(burst => period.has(burst.end))
    + loads.count(load => period.has(load.start))
  metered_seconds = log.spans.sum(span => period.seconds_shared_with(span.period()))
  diary = Diary {
    written_period,
    appliances,
    patterns: grouping,
    entries,
    still_on: List.filled_by(loads.size, at => StillOnEntry {
      load: loads[at],
      watt_hours: ledger.still_on[at],
    }),
    background: ledger.background,
    unexplained: ledger.unexplained,
    metered: ledger.metered,
    unpaired_steps: all_steps.count(step => period.has(step.time)) - used_steps,
    unmetered_seconds: period.seconds() - metered_seconds,
  }

  prove diary.loads() == loads
  prove diary.still_on.map(entry => entry.watt_hours) == ledger.still_on
  prove diary.still_on.sum(entry => entry.watt_hours) == ledger.still_on.sum()
  prove every entry in diary.still_on {
    entry.watt_hours == 0 or period.seconds_shared_with(entry.load.period()) > 0
  }

  // These steps take the proof about names one kind of owner at a time.
  prove diary.runs() == all_runs
  prove every at, entry in diary.entries {
    entry.run == all_runs[at]
      and entry.owner
        == if names.appliance_of[at] is some(name) {
          Owner.appliance(name)
        } else {
          Owner.unnamed(diary.patterns.of_run[at])
        }
  }

  prove every at, entry in diary.entries {
    if entry.owner is :appliance(_) { diary.is_rightly_named(at) }
  }

  prove every at, entry in diary.entries {
    if entry.owner is :unnamed(_) { diary.is_rightly_named(at) }
  }

  diary
}

// The order of the rows, in either file, decides nothing in the diary.
pub proof fn order_of_rows_is_ignored(
  log: PowerLog,
  a: [Label],
  b: [Label],
  memory_a: [Remembered],
  memory_b: [Remembered],
  written_period: WrittenPeriod,
  min_step: Watts,
) {
  require labels.say_the_same(a, b), is_permutation(memory_a, memory_b)
  claim if compile(log, a, memory_a, written_period, min_step) returns first
      and compile(log, b, memory_b, written_period, min_step) returns second {
    first == second
  }

  remembered.order_is_ignored(memory_a, memory_b)
  labels.order_is_ignored(
    a,
    b,
    matching.join(
      cycles.assemble(bursts.pair(steps.find(log.spans, min_step)), Coverage(log.spans)),
      remembered.in_order(memory_a),
      Coverage(log.spans),
    ),
  )
}

spec fn Diary.runs(self) -> [Run] { @entries.map(entry => entry.run) }

spec fn Diary.loads(self) -> [StillOn] { @still_on.map(entry => entry.load) }

// A named run deserves its name. An unnamed one is listed under its own pattern, and either
// deserves no name or overlaps a run that has it. A labeled run only gives way to a labeled one.
spec fn Diary.is_rightly_named(self, at: Int) -> Bool {
  examples = @appliances.map(appliance => appliance.examples)
  match @entries[at].owner {
    :appliance(named) => deserves(named, at, @patterns, examples)
    :unnamed(pattern) => pattern == @patterns.of_run[at] and every named: Size {
      not deserves(named, at, @patterns, examples) or any other, rival in @entries {
        rival.owner == :appliance(named)
          and overlap(@entries[at].run, rival.run)
          and (examples[named].has(:labeled(other)) or not examples[named].has(:labeled(at)))
      }
    }
  }
}

// Whether one appliance has both entries, and the earlier isn't over when the later starts.
spec fn is_double_booked(earlier: Entry, later: Entry) -> Bool {
  earlier.owner is :appliance(_) and earlier.owner == later.owner and any a in earlier.run.bursts {
    any b in later.run.bursts { b.start < a.end }
  }
}

// Fills in each entry's watt-hours.
fn charge(edit entries: List<Entry>, loads: [StillOn], spans: [Span], period: Period) -> Ledger {
  proved require every entry in entries { entry.watt_hours == 0 }
  proved require are_in_order(spans)
  proved require every entry in entries {
    every burst in entry.run.bursts { is_metered(burst, spans) }
  }

  spec all_runs = (old entries).map(entry => entry.run)
  claim every entry in entries {
    is_fair_share(entry.watt_hours, entry.run, all_runs, spans, period)
  }

  claim result.still_on.size == loads.size
  claim every at, load in loads {
    is_leftover_share(result.still_on[at], load, loads[..at], all_runs, spans, period)
  }

  claim entries.size == (old entries).size
  claim every at, entry in entries {
    entry == Entry { ..(old entries)[at], watt_hours: entry.watt_hours } and entry.watt_hours >= 0
  }

  claim entries.sum(entry => entry.watt_hours) == result.runs.sum()
  claim result.metered == (meter.metered_joules(spans, period) + 1800) / 3600

  // With an owner's runs side by side, the ledger's rounding doesn't pile up in its total.
  turns = List.filled_by(entries.size, at => at).sorted_by(at => entries[at].owner.rank())
  ledger = energy.account(spans, turns.map(at => entries[at].run), loads, period)
  prove turns.all_distinct(at => at)
  prove is_permutation(turns, range_list(0, entries.size))
  proof permutation_map(turns, range_list(0, entries.size), at => entries[at].run)
  prove range_list(0, entries.size).map(at => entries[at].run) == all_runs
  proof energy.fairness_ignores_order(turns.map(at => entries[at].run), all_runs, spans, period)
  prove every turn, at in turns {
    is_fair_share(ledger.runs[turn], all_runs[at], all_runs, spans, period)
  }

  prove every i, load in loads {
    is_leftover_share(ledger.still_on[i], load, loads[..i], all_runs, spans, period)
  } by {
    energy.leftovers_ignore_order(
      ledger.still_on[i],
      load,
      loads[..i],
      turns.map(at => entries[at].run),
      all_runs,
      spans,
      period,
    )
  }

  prove every at in 0..entries.size { turns.has(at) }
  for turn, at in turns {
    invariant entries.size == (old entries).size
    invariant every i, entry in entries {
      entry == Entry { ..(old entries)[i], watt_hours: entry.watt_hours } and entry.watt_hours >= 0
    }

    invariant every earlier in 0..turn {
      entries[turns[earlier]].watt_hours == ledger.runs[earlier]
    }

    invariant every later in turn..turns.size { entries[turns[later]].watt_hours == 0 }
    invariant entries.sum(entry => entry.watt_hours) == ledger.runs[..turn].sum()

    entries[at].watt_hours = ledger.runs[turn]
  }

  ledger
}

fn Owner.rank(self) -> (Int, Int) {
  match self {
    :appliance(at) => (0, at)
    :unnamed(at) => (1, at)
  }
}

pub fn Diary.period(self) -> Period { @written_period.period() }

pub fn Diary.name(self, owner: Owner) -> Text {
  match owner {
    :appliance(at) => @appliances[at].name
    :unnamed(at) => printed_names.unnamed(at)
  }
}

// The entries for the runs that fall at least partly within the period.
pub fn Diary.current_entries(self) -> List<Entry> {
  period = @period()
  @entries.filter(entry => period.seconds_shared_with(entry.run.period()) > 0)
}

pub fn Diary.current_still_on(self) -> List<StillOnEntry> {
  period = @period()
  @still_on.filter(entry => period.seconds_shared_with(entry.load.period()) > 0)
}

pub data Total { owner: Owner, runs: Size, watt_hours: Int }

// Returns each owner's total, largest first.
pub fn totals(entries: [Entry]) -> List<Total> {
  claim result.sum(total => total.watt_hours) == entries.sum(entry => entry.watt_hours)
  claim result.all_distinct(total => total.owner)
  claim every total in result {
    total.runs == entries.count(entry => entry.owner == total.owner)
      and total.watt_hours
        == entries.filter(entry => entry.owner == total.owner).sum(entry => entry.watt_hours)
  }

  groups = entries.group_by(entry => entry.owner)
  proof sum_by_groups(entries, entry => entry.owner, groups, entry => entry.watt_hours)
  by_owner = groups.map((owner, owned) => Total {
    owner,
    runs: owned.size,
    watt_hours: owned.sum(entry => entry.watt_hours),
  })

  by_owner.sorted_by(total => -total.watt_hours)
}
