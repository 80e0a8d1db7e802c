// Takes a log through each stage, from steps to a diary of named runs and their energy.
import ./bursts
import ./cycles
import ./energy
import ./labels { Label }
import ./meter { PowerLog }
import ./naming { Verdict }
import ./patterns { Shape }
import ./runs { Run, is_over_before }
import ./steps
import ./units { Period, Watts }

// Whose run it is. Each holds a position in the diary's list of appliances or of patterns.
pub type Owner = appliance(Size) | unnamed(Size)

// `watt_hours` is what the run used within the diary's period.
pub data Entry { run: Run, owner: Owner, verdict: Verdict, is_labeled: Bool, watt_hours: Int }

// `background`, `unexplained` and `metered` are watt-hours.
pub data Diary {
  period: Period,
  appliances: List<Text>,
  patterns: List<Shape>,
  entries: List<Entry>,  // every run in the log, in order of time
  background: Int,
  unexplained: Int,
  metered: Int,
  unpaired_steps: Int,
  unmetered_seconds: Int,
}

pub fn compile(log: PowerLog, known: [Label], period: Period, min_step: Watts) -> Diary {
  // The shares add up to what the meter measured, to the nearest watt-hour, and none is negative.
  claim if succeeds {
    result.entries.sum(entry => entry.watt_hours) + result.background + result.unexplained
        == result.metered
      and result.metered == (log.joules_within(period) + 1800) / 3600
      and result.background >= 0
      and result.unexplained >= 0
      and every entry in result.entries { entry.watt_hours >= 0 }
  }

  // One appliance never runs twice at the same time.
  claim if succeeds {
    every a in result.entries {
      every b in result.entries { not is_double_booked(a, b) }
    }
  }

  all_steps = steps.find(log.spans, min_step)
  all_bursts = bursts.pair(all_steps)
  all_runs = cycles.assemble(all_bursts)
  grouping = patterns.group(all_runs)
  appliances = labels.appliances(known, all_runs)
  names = naming.name_runs(all_runs, grouping, appliances.map(appliance => appliance.examples))

  labeled = Set.of(appliances.flat_map(appliance => appliance.examples))
  var entries = List.filled_by(all_runs.size, at => Entry {
    run: all_runs[at],
    owner: if names.appliance_of[at] is some(name) {
      :appliance(name)
    } else {
      :unnamed(grouping.of_run[at])
    },
    verdict: names.verdicts[at],
    is_labeled: labeled.has(at),
    watt_hours: 0,
  })

  // With an owner's runs side by side, the ledger's rounding doesn't pile up in its total.
  entries.sort_by(entry => entry.owner.rank())
  ledger = energy.account(log.spans, entries.map(entry => entry.run), period)
  for at in 0..entries.size { entries[at].watt_hours = ledger.runs[at] }
  entries.sort_by(entry => entry.run.start())

  paired_steps = all_bursts.count(burst => period.has(burst.start))
    + all_bursts.count(burst => period.has(burst.end))
  metered_seconds = log.spans.sum(span => period.seconds_shared_with(span.period()))
  Diary {
    period,
    appliances: appliances.map(appliance => appliance.name),
    patterns: grouping.typical,
    entries,
    background: ledger.background,
    unexplained: ledger.unexplained,
    metered: ledger.metered,
    unpaired_steps: all_steps.count(step => period.has(step.time)) - paired_steps,
    unmetered_seconds: period.seconds() - metered_seconds,
  }
}

spec fn is_double_booked(a: Entry, b: Entry) -> Bool {
  a.owner is :appliance(_)
    and a.owner == b.owner
    and a.run != b.run
    and not is_over_before(a.run, b.run)
    and not is_over_before(b.run, a.run)
}

fn Owner.rank(self) -> (Int, Int) {
  match self {
    :appliance(at) => (0, at)
    :unnamed(at) => (1, at)
  }
}

pub fn Diary.name(self, owner: Owner) -> Text {
  match owner {
    :appliance(at) => @appliances[at]
    :unnamed(at) => "unnamed {at + 1}"
  }
}

// The entries for the runs that fall at least partly within the period.
pub fn Diary.current_entries(self) -> List<Entry> {
  @entries.filter(entry => @period.seconds_shared_with(entry.run.period()) > 0)
}

pub data Total { owner: Owner, runs: Size, watt_hours: Int }

// Returns each owner's total, largest first.
pub fn totals(entries: [Entry]) -> List<Total> {
  by_owner = entries.group_by(entry => entry.owner).map((owner, owned) => Total {
    owner,
    runs: owned.size,
    watt_hours: owned.sum(entry => entry.watt_hours),
  })

  by_owner.sorted_by(total => -total.watt_hours)
}
