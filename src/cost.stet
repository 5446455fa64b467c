// The plain version: what one order costs, in exact integers. All amounts are in cents.
import ./job { Job, Process, Quantity, largest_cost, hundred_percent }

// Times are counted in hundredths of a second.
pub const ticks_per_hour = 360_000

pub data Costing {
  starts: Int,  // parts started, including those that are scrapped
  sheets: Int,
  tools: Int,
  machine: Int,  // setup and running time together, rounded up once
  material: Int,
  tooling: Int,
  total: Int,
}

// `process` is a position in the job's list.
pub data Cheapest { process: Size, cost: Int }

// Says that `count` is the fewest whole units of size `each` that cover `needed`.
pub spec fn just_covers(count: Int, each: Int, needed: Int) -> Bool {
  (count - 1) * each < needed <= count * each
}

pub fn costing(process: Process, quantity: Quantity) -> Costing {
  claim never panics
  claim just_covers(result.starts, 10_000 - process.scrap_percent.units, quantity * 10_000)
  claim just_covers(result.sheets, process.sheet.parts, result.starts)
  claim result.material == result.sheets * process.sheet.cost.units
  claim if process.tool is some(tool) {
    just_covers(result.tools, tool.life, result.starts)
      and result.tooling == result.tools * tool.cost.units
  } else {
    result.tools == 0 and result.tooling == 0
  }

  claim just_covers(
    result.machine,
    3600 * 100,
    (process.setup_minutes.units * 60 + result.starts * process.cycle_seconds.units)
      * process.hourly_rate.units,
  )
  claim result.total == result.machine + result.material + result.tooling

  // Scrap never leaves an order short of material.
  claim result.sheets * process.sheet.parts >= result.starts >= quantity

  starts = (quantity * hundred_percent).ceil_div(hundred_percent - process.scrap_percent.units)
  sheets = starts.ceil_div(process.sheet.parts)
  ticks = process.setup_minutes.units * 60 + starts * process.cycle_seconds.units
  machine = Int((i128(ticks) * process.hourly_rate.units + (ticks_per_hour - 1)) / ticks_per_hour)

  var tools = 0, tooling = 0
  if process.tool is some(tool) {
    tools = starts.ceil_div(tool.life)
    tooling = tools * tool.cost.units
  }

  material = sheets * process.sheet.cost.units
  Costing { starts, sheets, tools, machine, material, tooling, total: machine + material + tooling }
}

pub fn cheapest(processes: [Process], quantity: Quantity) -> Cheapest {
  require processes.size >= 1
  claim result.process < processes.size
  claim result.cost == costing(processes[result.process], quantity).total
  claim every process in processes { result.cost <= costing(process, quantity).total }
  claim every i in 0..result.process { result.cost < costing(processes[i], quantity).total }

  var best = Cheapest { process: 0, cost: costing(processes[0], quantity).total }
  for process in 1..processes.size {
    cost = costing(processes[process], quantity).total
    if cost < best.cost { best = Cheapest { process, cost } }
  }

  best
}

pub proof fn more_never_costs_less(process: Process, smaller: Quantity, larger: Quantity) {
  require smaller <= larger
  claim costing(process, smaller).total <= costing(process, larger).total
}

// No order in a job's range costs more than `largest_cost`.
pub proof fn is_within_limit(job: Job, quantity: Quantity) {
  require quantity <= job.max_quantity
  claim 0 <= cheapest(job.processes, quantity).cost <= largest_cost

  best = cheapest(job.processes, job.max_quantity)
  more_never_costs_less(job.processes[best.process], quantity, job.max_quantity)
}

pub proof fn cheapest_never_falls(processes: [Process], smaller: Quantity, larger: Quantity) {
  require processes.size >= 1, smaller <= larger
  claim cheapest(processes, smaller).cost <= cheapest(processes, larger).cost

  more_never_costs_less(processes[cheapest(processes, larger).process], smaller, larger)
}
