// Takes a log through each stage, from steps to a diary of runs and their energy.
import ./bursts
import ./cycles
import ./energy
import ./meter { PowerLog }
import ./runs { Run }
import ./steps
import ./units { Period, Watts }

// `watt_hours` is what the run used within the diary's period.
pub data Entry { run: Run, watt_hours: Int }

// `background`, `unexplained` and `metered` are watt-hours.
pub data Diary {
  period: Period,
  entries: List<Entry>,  // in order of time
  background: Int,
  unexplained: Int,
  metered: Int,
  unpaired_steps: Int,
  unmetered_seconds: Int,
}

pub fn compile(log: PowerLog, period: Period, min_step: Watts) -> Diary {
  all_steps = steps.find(log.spans, min_step)
  all_bursts = bursts.pair(all_steps)
  all_runs = cycles.assemble(all_bursts)
  ledger = energy.account(log.spans, all_runs, period)

  metered_seconds = log.spans.sum(span => period.seconds_shared_with(span.period()))
  Diary {
    period,
    entries: List.filled_by(all_runs.size, at => Entry {
      run: all_runs[at],
      watt_hours: ledger.runs[at],
    }),
    background: ledger.background,
    unexplained: ledger.unexplained,
    metered: ledger.metered,
    unpaired_steps: all_steps.size - 2 * all_bursts.size,
    unmetered_seconds: period.seconds() - metered_seconds,
  }
}
