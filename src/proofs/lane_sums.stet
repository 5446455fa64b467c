// Why the sum that a 32-bit lane adds up is an order's cost.
part of grid

// What `cost_blocks` adds up at one place in the grid. A change to its sums has to be made here
// too.
spec fn lane_sum(heads: Heads, pattern: Pattern, low_bits: LowBits, at: Int, handicap: u16) -> u32 {
  opaque
  if at < 0 or at >= grid_size or pattern.strips.size != strip_count { return 0 }

  (block, strip, k) =
    (at / block_size, pattern.strips[at / strip_size % strip_count], at % strip_size)
  is_extra = F32(strip.start[k]) > heads.start[block]
  machine = if is_extra { strip.extra_machine[k] } else { strip.machine[k] }
  cost = if is_extra { max(strip.extra_cost[k], strip.cost[k]) } else { strip.cost[k] }
  sheet = if F32(strip.sheet[k]) > heads.sheet[block] { pattern.sheet_cost } else { 0 }
  tool = if strip.tool[k] > heads.tool[block] { pattern.tool_cost } else { 0 }
  cent = if machine > heads.machine[block] { 1 << low_bits } else { 0 }
  u32(
    heads.base[block]
      + cost
      + handicap
      + sheet
      + if is_rough(heads.base[block], low_bits) { tool + cent } else { 0 }
  )
}

spec fn is_rough(base: u32, low_bits: LowBits) -> Bool { (base & (u32(1 << low_bits) - 1)) == 0 }

// Says that a lane has this many cents, or that both are too large for it.
spec fn holds(lane: u32, cents: Int, low_bits: LowBits) -> Bool {
  min(Int(lane) >> low_bits, ceiling(low_bits)) == min(cents, ceiling(low_bits))
}

// What the order at one place in a grid costs by one process, above its block's floor.
spec fn above_floor(job: Job, process: Size, first: Quantity, at: Size) -> Int {
  require process < job.processes.size, first + at <= job.max_quantity

  cost.costing(job.processes[process], first + at).total
    - cost.cheapest(job.processes, first + at / block_size * block_size).cost
}

// An amount in cents, and the low bits that go with it.
spec data Amount { cents: Int, bits: Int } where cents >= 0, bits >= 0

spec fn Amount.term(self, low_bits: LowBits) -> Int {
  (min(@cents, ceiling(low_bits)) << low_bits) + @bits
}

// `whole` is cents that are added as they are. The low bits add up to under two cents.
proof fn terms_add_up(
  base: Amount,
  cost: Amount,
  sheet: Amount,
  tool: Amount,
  whole: Int,
  low_bits: LowBits,
  sum: u32,
) {
  require base.bits < 1 << low_bits,
    cost.bits < 1 << low_bits,
    sheet.bits == 0,
    tool.bits == 0,
    0 <= whole <= 2
  require sum
    == base.term(low_bits)
      + cost.term(low_bits)
      + sheet.term(low_bits)
      + tool.term(low_bits)
      + (whole << low_bits)

  spec carried = Int(base.bits + cost.bits >= 1 << low_bits)
  claim holds(sum, base.cents + cost.cents + sheet.cents + tool.cents + whole + carried, low_bits)
}

// One more start never makes a term smaller, unless both are too large for a lane.
proof fn extra_is_more(cost: Amount, extra: Amount, low_bits: LowBits) {
  require cost.bits < 1 << low_bits, extra.bits < 1 << low_bits
  require cost.cents < extra.cents or (cost.cents == extra.cents and cost.bits <= extra.bits)
  claim cost.term(low_bits) <= extra.term(low_bits) or cost.cents >= ceiling(low_bits)
}

proof fn low_bits_are(base: u32, amount: Amount, low_bits: LowBits) {
  require base == amount.term(low_bits), amount.bits < 1 << low_bits
  claim is_rough(base, low_bits) == (amount.bits == 0) by { cases low_bits }
}

proof fn steps_are_in_order(steps: Int, lower: carry.CentRemainder, higher: carry.CentRemainder) {
  require steps >= 1
  claim 0 <= nearest_step(steps, lower) <= steps and 0 <= nearest_step(steps, higher) <= steps
  claim if lower <= higher { nearest_step(steps, lower) <= nearest_step(steps, higher) }
}

// The comparisons that a lane makes in F32s come out as they would in integers.
proof fn comparisons_are_right(
  strip: Strip,
  k: Int,
  added: Growth,
  steps: Int,
  low_bits: LowBits,
  left: Room,
  heads: Heads,
  block: Int,
) {
  require 0 <= k < strip_size,
    0 <= block < block_count,
    strip.holds(k, added, steps, low_bits),
    added.is_in_range()
  require are_limits(
    left,
    heads.start[block],
    heads.sheet[block],
    heads.tool[block],
    heads.machine[block],
  )
  claim (F32(strip.start[k]) > heads.start[block]) == (added.start > left.start)
  claim (F32(strip.sheet[k]) > heads.sheet[block]) == (added.sheet > left.sheet)
  claim (strip.tool[k] > heads.tool[block]) == (added.tool > left.tool)
  claim (strip.machine[k] > heads.machine[block]) == (added.machine > left.machine)
  claim (strip.extra_machine[k] > heads.machine[block]) == (added.extra_machine > left.machine)
}

// The same sum in integers. A smooth block leaves the tool out, and carries its last cent.
spec fn exact_sum(
  pattern: Pattern,
  added: Growth,
  left: Room,
  base: Amount,
  sheet: Int,
  tool: Int,
  low_bits: LowBits,
) -> Int {
  opaque

  require added.is_in_range(), sheet >= 0, tool >= 0

  steps = pattern.carry.steps
  cost = Amount { cents: added.cents, bits: nearest_step(steps, added.machine) }.term(low_bits)
  extra = Amount { cents: added.extra_cents, bits: nearest_step(steps, added.extra_machine) }.term(
    low_bits
  )
  machine = if added.start > left.start { added.extra_machine } else { added.machine }
  base.term(low_bits)
    + (if added.start > left.start { max(extra, cost) } else { cost })
    + (if added.sheet > left.sheet { Amount { cents: sheet, bits: 0 }.term(low_bits) } else { 0 })
    + (if base.bits == 0 and added.tool > left.tool {
      Amount { cents: tool, bits: 0 }.term(low_bits)
    } else {
      0
    })
    + (if base.bits == 0 and machine > left.machine { 1 << low_bits } else { 0 })
}

proof fn exact_sum_holds(
  pattern: Pattern,
  added: Growth,
  left: Room,
  base: Amount,
  sheet: Int,
  tool: Int,
  low_bits: LowBits,
  behind: Int,
  sum: u32,
) {
  require added.is_in_range(), sheet >= 0, tool >= 0, 0 <= behind <= 1
  require pattern.carry.cent == 1 << low_bits, is_fraction(base.bits, pattern, left)
  require pattern.carry.allows(added.machine),
    pattern.carry.allows(added.extra_machine),
    added.tool <= pattern.tool_reach
  require sum == exact_sum(pattern, added, left, base, sheet, tool, low_bits) + (behind << low_bits)
  claim holds(sum, base.cents + added.total(left, sheet, tool) + behind, low_bits)

  steps = pattern.carry.steps
  steps_are_in_order(steps, added.machine, added.extra_machine)
  cost = Amount { cents: added.cents, bits: nearest_step(steps, added.machine) }
  extra = Amount { cents: added.extra_cents, bits: nearest_step(steps, added.extra_machine) }
  extra_is_more(cost, extra, low_bits)

  // In a smooth block, the carry out of the low bits is the cent that a rough block compares for.
  if base.bits != 0 {
    carry.carries_rightly(pattern.carry, left.machine, added.machine)
    carry.carries_rightly(pattern.carry, left.machine, added.extra_machine)
  }

  is_extra = added.start > left.start
  machine = if is_extra { added.extra_machine } else { added.machine }
  new_sheet = Amount { cents: if added.sheet > left.sheet { sheet } else { 0 }, bits: 0 }
  new_tool = Amount { cents: if added.tool > left.tool { tool } else { 0 }, bits: 0 }
  whole = behind + Int(base.bits == 0 and machine > left.machine)

  if is_extra and cost.term(low_bits) <= extra.term(low_bits) {
    terms_add_up(base, extra, new_sheet, new_tool, whole, low_bits, sum)
  } else {
    terms_add_up(base, cost, new_sheet, new_tool, whole, low_bits, sum)
  }
}

proof fn lane_is_right(
  patterns: Patterns,
  process: Size,
  heads: Heads,
  first: Quantity,
  at: Size,
  behind: Int,
  handicap: u16,
) {
  require process < patterns.each.size, at < grid_size, first + at <= patterns.job.max_quantity
  require 0 <= behind <= 1, handicap == behind << patterns.low_bits

  spec block = at / block_size

  require heads.has_block(patterns, process, first, block),
    is_base(patterns, process, first + block * block_size, heads.base[block])

  spec sum = lane_sum(heads, patterns.each[process], patterns.low_bits, at, handicap)
  claim holds(sum, above_floor(patterns.job, process, first, at) + behind, patterns.low_bits)

  (made, pattern, low_bits) =
    (patterns.job.processes[process], patterns.each[process], patterns.low_bits)
  (head, offset) = (first + block * block_size, at % block_size)
  (left, added) = (room(made, head), growth(made, offset))
  (sheet, tool) = (made.sheet.cost.units, recipe.tool_of(made).cost.units)
  cost_grows(made, head, offset)

  strip = pattern.strips[at / strip_size % strip_count]
  prove pattern.is_for(made, low_bits)
  comparisons_are_right(
    strip,
    at % strip_size,
    added,
    pattern.carry.steps,
    low_bits,
    left,
    heads,
    block,
  )

  cents = cost.costing(made, head).total - cost.cheapest(patterns.job.processes, head).cost
  bits = heads.base[block] - (min(cents, ceiling(low_bits)) << low_bits)
  prove cents >= 0 and is_fraction(bits, pattern, left)
  base = Amount { cents, bits }
  low_bits_are(heads.base[block], base, low_bits)
  prove sum == exact_sum(pattern, added, left, base, sheet, tool, low_bits) + handicap
  exact_sum_holds(pattern, added, left, base, sheet, tool, low_bits, behind, sum)
}
