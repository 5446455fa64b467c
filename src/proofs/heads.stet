// What a grid's heads hold, and why the floats that they're made from come to that.
part of grid

// Says that a remainder is above `limit` just when it's above `room`.
spec fn is_limit(limit: F32, room: Int) -> Bool {
  opaque
  every remainder: Remainder { (F32(remainder) > limit) == (remainder > room) }
}

spec fn are_limits(left: Room, start: F32, sheet: F32, tool: F32, machine: F32) -> Bool {
  0 <= left.machine < ticks_per_hour
    and is_limit(start, left.start)
    and is_limit(sheet, left.sheet)
    and is_limit(tool, left.tool)
    and is_limit(machine, left.machine)
}

// Says that a block is marked as rough, or else is smooth and starts with these low bits.
spec fn is_fraction(fraction: Int, pattern: Pattern, left: Room) -> Bool {
  opaque
  0 <= fraction < pattern.carry.cent
    and (fraction == 0
      or (left.tool >= pattern.tool_reach
        and 0 <= left.machine < ticks_per_hour
        and fraction == pattern.carry.start_bits(left.machine)))
}

spec fn is_float_fraction(x: F64, pattern: Pattern, left: Room) -> Bool {
  opaque
  x.to_int() is some(fraction) and x == F64(fraction) and is_fraction(fraction, pattern, left)
}

// Says that these are a block's heads by one process, all but its base.
spec fn is_head(
  patterns: Patterns,
  process: Size,
  quantity: Int,
  cents: F64,
  fraction: F64,
  start: F32,
  sheet: F32,
  tool: F32,
  machine: F32,
) -> Bool {
  opaque
  if process >= patterns.each.size or quantity < 1 or quantity > patterns.job.max_quantity {
    return false
  }

  made = patterns.job.processes[process]
  stands_for(cents, cost.costing(made, quantity).total)
    and is_float_fraction(fraction, patterns.each[process], room(made, quantity))
    and are_limits(room(made, quantity), start, sheet, tool, machine)
}

spec fn Heads.has_block(self, patterns: Patterns, process: Size, first: Int, block: Int) -> Bool {
  require 0 <= block < block_count

  is_head(
    patterns,
    process,
    first + block * block_size,
    @cost[block],
    @fraction[block],
    @start[block],
    @sheet[block],
    @tool[block],
    @machine[block],
  )
}

spec fn is_base(patterns: Patterns, process: Size, quantity: Int, base: Int) -> Bool {
  opaque
  if process >= patterns.each.size or quantity < 1 or quantity > patterns.job.max_quantity {
    return false
  }

  made = patterns.job.processes[process]
  above = cost.costing(made, quantity).total - cost.cheapest(patterns.job.processes, quantity).cost
  fraction = base - (min(above, ceiling(patterns.low_bits)) << patterns.low_bits)
  above >= 0 and is_fraction(fraction, patterns.each[process], room(made, quantity))
}

// Says that a floor that has seen this many processes is the cheapest cost, or has yet to meet it.
spec fn is_floor(job: Job, quantity: Int, tried: Int, floor: F64) -> Bool {
  opaque
  if quantity < 1 or quantity > job.max_quantity { return false }

  best = cost.cheapest(job.processes, quantity)
  0 <= best.cost <= largest_cost
    and if tried > best.process { floor == F64(best.cost) } else { floor >= F64(best.cost) }
}

spec fn are_heads(heads: [Heads], patterns: Patterns, first: Int, size: Int) -> Bool {
  every process in 0..heads.size {
    every block in 0..block_count {
      if block * block_size < size {
        heads[process].has_block(patterns, process, first, block)
          and is_base(patterns, process, first + block * block_size, heads[process].base[block])
      }
    }
  }
}

spec fn are_floors(
  floors: [F64; block_count],
  job: Job,
  first: Int,
  size: Int,
  tried: Int,
) -> Bool {
  every block in 0..block_count {
    if block * block_size < size {
      is_floor(job, first + block * block_size, tried, floors[block])
    }
  }
}

type Small = Int where 0 <= it <= 2_600_000

proof fn compares_when_close(x: F64, left: Small, remainder: Remainder) {
  require -1.0 <= x <= 3e6, -0.1 <= x - F64(left) <= 0.1
  claim if remainder > left { F32(remainder) > F32(x + 0.5) }
  claim if remainder <= left { F32(remainder) < F32(x + 0.5) }
}

proof fn compares_rightly(x: F64, left: Int, remainder: Remainder) {
  require is_near(x, left)
  claim (F32(remainder) > F32(x + 0.5)) == (remainder > left)

  if left <= 2_600_000 { compares_when_close(x, left, remainder) }
}

proof fn near_is_limit(x: F64, left: Int) {
  require is_near(x, left)
  claim is_limit(F32(x + 0.5), left)

  prove every remainder: Remainder { (F32(remainder) > F32(x + 0.5)) == (remainder > left) } by {
    compares_rightly(x, left, remainder)
  }
}

proof fn reaches_tool(x: F64, left: Int, reach: Remainder) {
  require is_near(x, left), not (x < F64(reach))
  claim left >= reach
}

proof fn whole_is_fraction(x: F64, fraction: Int, pattern: Pattern, left: Room) {
  require is_fraction(fraction, pattern, left), x == F64(fraction)
  claim is_float_fraction(x, pattern, left)
}

proof fn head_is_right(patterns: Patterns, process: Size, quantity: Quantity, x: F64) {
  require process < patterns.each.size, quantity <= patterns.job.max_quantity, x == F64(quantity)

  spec pattern = patterns.each[process]
  spec lanes = pattern.recipe
  spec fraction = if lanes.tool_room(x) < F64(pattern.tool_reach) {
    0.0
  } else {
    pattern.carry.start(lanes.machine_room(x))
  }

  claim is_head(
    patterns,
    process,
    quantity,
    settle(lanes.cost(x)),
    fraction,
    F32(lanes.start_room(x) + 0.5),
    F32(lanes.sheet_room(x) + 0.5),
    F32(lanes.tool_room(x) + 0.5),
    F32(lanes.machine_room(x) + 0.5),
  )

  made = patterns.job.processes[process]
  left = room(made, quantity)
  prove identical(lanes, recipe.Recipe(made))
  recipe.cost_is_near(made, quantity, x)
  floats.near_settles(lanes.cost(x), cost.costing(made, quantity).total)
  recipe.rooms_are_near(made, quantity, x)
  floats.exact_is_near(lanes.machine_room(x), left.machine)
  near_is_limit(lanes.start_room(x), left.start)
  near_is_limit(lanes.sheet_room(x), left.sheet)
  near_is_limit(lanes.tool_room(x), left.tool)
  near_is_limit(lanes.machine_room(x), left.machine)
  if lanes.tool_room(x) < F64(pattern.tool_reach) {
    whole_is_fraction(0.0, 0, pattern, left)
  } else {
    reaches_tool(lanes.tool_room(x), left.tool, pattern.tool_reach)
    carry.start_is_exact(pattern.carry, lanes.machine_room(x), left.machine)
    whole_is_fraction(fraction, pattern.carry.start_bits(left.machine), pattern, left)
  }
}

proof fn block_offset_is_exact(first: Quantity, block: Int) {
  require 0 <= block < block_count
  claim F64(first) + block_offsets[block] == F64(first + block * block_size)

  floats.sum_is_exact(first, block * block_size)
}

proof fn floor_starts(job: Job, quantity: Quantity) {
  require quantity <= job.max_quantity
  claim is_floor(job, quantity, 0, F64.infinity())

  cost.is_within_limit(job, quantity)
}

proof fn floor_falls(
  patterns: Patterns,
  process: Size,
  first: Int,
  block: Int,
  heads: Heads,
  floor: F64,
) {
  require 0 <= block < block_count, heads.has_block(patterns, process, first, block)

  spec quantity = first + block * block_size

  require is_floor(patterns.job, quantity, process, floor)

  claim is_floor(
    patterns.job,
    quantity,
    process + 1,
    if heads.cost[block] < floor { heads.cost[block] } else { floor },
  )

  total = cost.costing(patterns.job.processes[process], quantity).total
  best = cost.cheapest(patterns.job.processes, quantity)
  prove stands_for(heads.cost[block], total) and total >= best.cost
  prove heads.cost[block] >= F64(best.cost)
}

type Cents = Int where 0 <= it <= largest_cost

proof fn above_is_exact(x: F64, floor: F64, total: Int, least: Cents, most: Cents) {
  require stands_for(x, total), floor == F64(least), total >= least, most <= largest_term
  claim (if x - floor < F64(most) { x - floor } else { F64(most) }) == F64(min(total - least, most))

  if total <= floats.followed { floats.difference_is_exact(x, floor, total, least) }
}

proof fn base_is_exact(x: F64, y: F64, above: Cents, cent: Cents, fraction: Cents, base: Term) {
  require x == F64(above), y == F64(fraction), base == above * cent + fraction
  claim (x.mul_add(F64(cent), y) + 0.5).to_int_clamped(0, largest_term) == base
}

proof fn base_is_right(
  patterns: Patterns,
  process: Size,
  first: Int,
  block: Int,
  heads: Heads,
  floor: F64,
) {
  require 0 <= block < block_count, heads.has_block(patterns, process, first, block)

  spec quantity = first + block * block_size

  require is_floor(patterns.job, quantity, patterns.each.size, floor)

  spec most = ceiling(patterns.low_bits)
  spec above = if heads.cost[block] - floor < F64(most) {
    heads.cost[block] - floor
  } else {
    F64(most)
  }

  spec base = above.mul_add(F64(1 << patterns.low_bits), heads.fraction[block])
  claim is_base(patterns, process, quantity, (base + 0.5).to_int_clamped(0, largest_term))

  (made, pattern) = (patterns.job.processes[process], patterns.each[process])
  total = cost.costing(made, quantity).total
  least = cost.cheapest(patterns.job.processes, quantity).cost
  above_is_exact(heads.cost[block], floor, total, least, most)
  prove is_float_fraction(heads.fraction[block], pattern, room(made, quantity))
  prove pattern.is_for(made, patterns.low_bits)
  cent = 1 << patterns.low_bits
  fraction = heads.fraction[block].to_int() else 0
  prove is_fraction(fraction, pattern, room(made, quantity)) and 0 <= fraction < cent
  cents = min(total - least, most)
  prove cents * cent + fraction <= largest_term and cents * cent == cents << patterns.low_bits

  base_is_exact(above, heads.fraction[block], cents, cent, fraction, u32(cents * cent + fraction))
}
