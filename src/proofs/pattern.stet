// Why one set of tables serves every block.
part of pattern

// When n grows, the fewest units that cover it grow by a quotient, and by one more if the remainder
// is above the room that was left.
proof fn cover_grows(n: Int, more: Int, size: Int, before: Int, after: Int) {
  require size >= 1, more >= 0
  require (before - 1) * size < n <= before * size, (after - 1) * size < n + more <= after * size
  claim after == before + more / size + Int(more % size > before * size - n)
}

// The same goes for what the batches cost. A batch is a sheet, or the parts that a tool lasts for.
proof fn batches_grow(
  needed: Int,
  more: Int,
  good: Int,
  starts: Int,
  later: Int,
  size: Int,
  each: Int,
) {
  require size >= 1, good >= 1, more >= 0, starts >= 0, later >= 0
  require (starts - 1) * good < needed <= starts * good,
    (later - 1) * good < needed + more <= later * good

  spec (before, after) = (starts.ceil_div(size), later.ceil_div(size))
  spec is_short = more % (good * size) > before * size * good - needed
  claim after * each
    == before * each + more / (good * size) * each + (if is_short { each } else { 0 })

  cover_grows(needed, more, good * size, before, after)
}

proof fn purchases_are(process: Process, quantity: Quantity) {
  spec (order, tool) = (cost.costing(process, quantity), tool_of(process))
  spec good = hundred_percent - process.scrap_percent.units
  claim order.starts >= 1
    and (order.starts - 1) * good < quantity * hundred_percent <= order.starts * good
  claim order.sheets == order.starts.ceil_div(process.sheet.parts)
  claim order.total - order.machine
    == order.starts.ceil_div(process.sheet.parts) * process.sheet.cost.units
      + order.starts.ceil_div(tool.life) * tool.cost.units
}

proof fn machine_grows(process: Process, quantity: Quantity, at: Size) {
  require quantity + at <= job.largest_quantity

  spec (before, after) = (cost.costing(process, quantity), cost.costing(process, quantity + at))
  spec running =
    (after.starts - before.starts) * (process.cycle_seconds.units * process.hourly_rate.units)
  spec good = hundred_percent - process.scrap_percent.units
  claim after.starts
    == before.starts
      + at * hundred_percent / good
      + Int(at * hundred_percent % good > room(process, quantity).start)
  claim after.machine
    == before.machine
      + running / ticks_per_hour
      + Int(running % ticks_per_hour > room(process, quantity).machine)

  cover_grows(quantity * hundred_percent, at * hundred_percent, good, before.starts, after.starts)
}

spec fn bought(process: Process, at: Size) -> Int {
  opaque
  good = hundred_percent - process.scrap_percent.units
  tool = tool_of(process)
  at * hundred_percent / (good * process.sheet.parts) * process.sheet.cost.units
    + at * hundred_percent / (good * tool.life) * tool.cost.units
}

proof fn purchases_grow(process: Process, quantity: Quantity, at: Size) {
  require quantity + at <= job.largest_quantity

  spec (before, after) = (cost.costing(process, quantity), cost.costing(process, quantity + at))
  spec (left, added) = (room(process, quantity), growth(process, at))
  claim after.total - after.machine
    == before.total
      - before.machine
      + bought(process, at)
      + (if added.sheet > left.sheet { process.sheet.cost.units } else { 0 })
      + (if added.tool > left.tool { tool_of(process).cost.units } else { 0 })

  good = hundred_percent - process.scrap_percent.units
  tool = tool_of(process)
  purchases_are(process, quantity)
  purchases_are(process, quantity + at)
  batches_grow(
    quantity * hundred_percent,
    at * hundred_percent,
    good,
    before.starts,
    after.starts,
    process.sheet.parts,
    process.sheet.cost.units,
  )
  batches_grow(
    quantity * hundred_percent,
    at * hundred_percent,
    good,
    before.starts,
    after.starts,
    tool.life,
    tool.cost.units,
  )
}

proof fn running_grows(process: Process, quantity: Quantity, at: Size) {
  require quantity + at <= job.largest_quantity

  spec (before, after) = (cost.costing(process, quantity), cost.costing(process, quantity + at))
  spec (left, added) = (room(process, quantity), growth(process, at))
  claim after.machine - before.machine + bought(process, at)
    == if added.start > left.start {
      added.extra_cents + Int(added.extra_machine > left.machine)
    } else {
      added.cents + Int(added.machine > left.machine)
    }

  machine_grows(process, quantity, at)
  cases added.start > left.start
}

// The growth in cents, with whatever doesn't fit in the room, at these costs for a sheet and a
// tool.
pub spec fn Growth.total(self, left: Room, sheet_cost: Int, tool_cost: Int) -> Int {
  running = if @start > left.start {
    @extra_cents + Int(@extra_machine > left.machine)
  } else {
    @cents + Int(@machine > left.machine)
  }

  running
    + (if @sheet > left.sheet { sheet_cost } else { 0 })
    + (if @tool > left.tool { tool_cost } else { 0 })
}

// An order's cost is that of the first in its block, and its growth.
pub proof fn cost_grows(process: Process, quantity: Quantity, at: Size) {
  require quantity + at <= job.largest_quantity

  spec added = growth(process, at)
    .total(room(process, quantity), process.sheet.cost.units, tool_of(process).cost.units)
  claim cost.costing(process, quantity + at).total == cost.costing(process, quantity).total + added

  purchases_grow(process, quantity, at)
  running_grows(process, quantity, at)
}

// One more start never costs less.
pub spec fn Growth.is_in_range(self) -> Bool {
  0 <= @cents <= @extra_cents
    and (@cents < @extra_cents or @machine <= @extra_machine)
    and 0 <= @machine < ticks_per_hour
    and 0 <= @extra_machine < ticks_per_hour
    and [@start, @sheet, @tool].all(remainder => 0 <= remainder < block_size * hundred_percent)
}
