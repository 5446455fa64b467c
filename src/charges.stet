// Setup and tooling, when they're shown apart from the unit price.
import ./cost { just_covers, ticks_per_hour }
import ./job { Job, MarginPercent, Process, Quantity, hundred_percent }
import ./margin { Charge }

// In cents. The dearest setup that a job allows comes to less than this, at the highest margin.
pub type OneCharge = Int where 0 <= it <= 2_000_000_000_000_000

// Every order in a row pays each of these once.
pub data Charges { setup: OneCharge = 0, tooling: OneCharge = 0 }

pub fn Charges.total(self) -> Charge { @setup + @tooling }

// Says that each charge is the process's exact cost, raised to the margin and then rounded up.
spec fn Charges.are_for(self, process: Process, margin: MarginPercent) -> Bool {
  setup_cost = process.setup_minutes.units * process.hourly_rate.units  // in 6,000ths of a cent
  just_covers(@setup, 6000 * (10_000 - margin.units), setup_cost * 10_000)
    and if process.tool is some(tool) {
      just_covers(@tooling, 10_000 - margin.units, tool.cost.units * 10_000)
    } else {
      @tooling == 0
    }
}

// The setup doesn't come from `cost.costing`, which has already rounded it.
fn for_process(process: Process, margin: MarginPercent) -> Charges {
  claim never panics
  claim result.are_for(process, margin)

  cost_share = hundred_percent - margin.units
  setup = i128(process.setup_minutes.units * 60) * process.hourly_rate.units * hundred_percent
  divisor = ticks_per_hour * cost_share
  tool = process.tool?.cost.units else 0
  Charges {
    setup: Int((setup + (divisor - 1)) / divisor),
    tooling: (tool * hundred_percent).ceil_div(cost_share),
  }
}

// Returns the charges of the row that starts at `first`.
pub fn for_row(job: Job, first: Quantity) -> Charges {
  claim if job.separate_charges {
    result.are_for(
      job.processes[cost.cheapest(job.processes, first).process],
      job.min_margin_percent,
    )
  } else {
    result == Charges {}
  }

  if not job.separate_charges { return Charges {} }

  for_process(job.processes[cost.cheapest(job.processes, first).process], job.min_margin_percent)
}
