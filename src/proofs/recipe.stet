// Why a recipe's floats come to the plain version's cost.
part of recipe

type Count = Int where 0 <= it <= 1_000_000_000
type Cents = Int where 0 <= it <= 200_000_000_000
type Ticks = Int where 0 <= it < ticks_per_hour

pub proof fn rounds_up(x: F64, n: Int, size: PartCount, up: Whole) {
  require is_near(x, n), n <= followed, (up - 1) * size < n <= up * size
  claim Divisor(size).round_up(x) == F64(up)

  ceil_is((x - 0.5) * (1.0 / F64(size)), up)
}

proof fn hours_are_between(
  starts: F64,
  count: Count,
  each: Ticks,
  setup: Ticks,
  ticks: Whole,
  up: Whole,
) {
  require starts == F64(count), ticks == count * each + setup
  require (up - 1) * ticks_per_hour < ticks <= up * ticks_per_hour
  claim F64(up - 1)
    < (starts.mul_add(F64(each), F64(setup)) - 0.5) * (1.0 / F64(ticks_per_hour))
    < F64(up)
}

proof fn remainders_round_up(starts: F64, count: Count, each: Ticks, setup: Ticks) {
  require starts == F64(count)
  claim hour.round_up(starts.mul_add(F64(each), F64(setup)))
    == F64((count * each + setup).ceil_div(ticks_per_hour))

  ticks = count * each + setup
  up = ticks.ceil_div(ticks_per_hour)
  hours_are_between(starts, count, each, setup, ticks, up)
  ceil_is((starts.mul_add(F64(each), F64(setup)) - 0.5) * (1.0 / F64(ticks_per_hour)), up)
}

proof fn needed_is_near(x: F64, quantity: Quantity) {
  require x == F64(quantity)
  claim is_near(x * F64(hundred_percent), quantity * hundred_percent)
}

// A count, as a float and as a number, and what each one costs.
spec data Item { float: F64, count: Count, each: Cents } where float == F64(count)

proof fn sum_is_near(
  starts: Item,
  sheets: Item,
  tools: Item,
  setup: Cents,
  carried: F64,
  cents: Cents,
  total: Int,
) {
  require carried == F64(cents)
  require total
    == starts.count * starts.each
      + setup
      + cents
      + sheets.count * sheets.each
      + tools.count * tools.each

  spec machine = starts.float.mul_add(F64(starts.each), F64(setup)) + carried
  spec sum = tools.float.mul_add(F64(tools.each), sheets.float.mul_add(F64(sheets.each), machine))
  claim is_near(sum, total)

  if total <= followed {
    prove -0.1 <= sum - F64(total) <= 0.1
  } else {
    prove 1.5e12 <= sum <= 1e30
  }
}

proof fn counts_are_exact(process: Process, quantity: Quantity, x: F64) {
  require x == F64(quantity)

  spec recipe = Recipe(process)
  spec starts = cost.costing(process, quantity).starts
  claim 1 <= starts <= 1_000_000_000 and recipe.starts(x) == F64(starts)
  claim recipe.sheet_parts.round_up(recipe.starts(x)) == F64(starts.ceil_div(process.sheet.parts))
  claim recipe.tool_life.round_up(recipe.starts(x)) == F64(starts.ceil_div(tool_of(process).life))

  rounds_up(
    x * F64(hundred_percent),
    quantity * hundred_percent,
    hundred_percent - process.scrap_percent.units,
    starts,
  )
  exact_is_near(recipe.starts(x), starts)
  rounds_up(recipe.starts(x), starts, process.sheet.parts, starts.ceil_div(process.sheet.parts))
  rounds_up(recipe.starts(x), starts, tool_of(process).life, starts.ceil_div(tool_of(process).life))
}

proof fn total_in_parts(process: Process, quantity: Quantity) {
  spec setup = process.setup_minutes.units * 60 * process.hourly_rate.units
  spec cycle = process.cycle_seconds.units * process.hourly_rate.units
  spec starts = cost.costing(process, quantity).starts
  claim cost.costing(process, quantity).total
    == starts * (cycle / ticks_per_hour)
      + setup / ticks_per_hour
      + (starts * (cycle % ticks_per_hour) + setup % ticks_per_hour).ceil_div(ticks_per_hour)
      + starts.ceil_div(process.sheet.parts) * process.sheet.cost.units
      + starts.ceil_div(tool_of(process).life) * tool_of(process).cost.units
}

// A lane's cost is the plain version's, unless both are far above `largest_cost`.
pub proof fn cost_is_near(process: Process, quantity: Quantity, x: F64) {
  require x == F64(quantity)
  claim is_near(Recipe(process).cost(x), cost.costing(process, quantity).total)

  recipe = Recipe(process)
  tool = tool_of(process)
  setup = process.setup_minutes.units * 60 * process.hourly_rate.units
  cycle = process.cycle_seconds.units * process.hourly_rate.units
  starts = cost.costing(process, quantity).starts
  float = recipe.starts(x)
  counts_are_exact(process, quantity, x)
  remainders_round_up(float, starts, cycle % ticks_per_hour, setup % ticks_per_hour)
  total_in_parts(process, quantity)
  sum_is_near(
    Item { float, count: starts, each: cycle / ticks_per_hour },
    Item {
      float: recipe.sheet_parts.round_up(float),
      count: starts.ceil_div(process.sheet.parts),
      each: process.sheet.cost.units,
    },
    Item {
      float: recipe.tool_life.round_up(float),
      count: starts.ceil_div(tool.life),
      each: tool.cost.units,
    },
    setup / ticks_per_hour,
    hour.round_up(float.mul_add(recipe.cycle_remainder, recipe.setup_remainder)),
    (starts * (cycle % ticks_per_hour) + setup % ticks_per_hour).ceil_div(ticks_per_hour),
    cost.costing(process, quantity).total,
  )
}

proof fn gap_settles(up: F64, x: F64, count: Whole, size: PartCount, n: Whole, gap: Whole) {
  require up == F64(count), gap == count * size - n, gap < size
  require x == F64(n) or (n <= followed and is_near(x, n))

  spec difference = up.mul_add(F64(size), -x)
  claim settle(difference) == F64(gap)

  gap_is_between(up, x, count, size, n, gap)
  ceil_is(difference - 0.25, gap)
}

proof fn gap_is_between(up: F64, x: F64, count: Whole, size: PartCount, n: Whole, gap: Whole) {
  require up == F64(count), gap == count * size - n, gap < size
  require -1.0 <= x <= 5e14, -0.1 <= x - F64(n) <= 0.1

  spec difference = up.mul_add(F64(size), -x)
  claim F64(gap - 1) < difference - 0.25 < F64(gap)
  claim -1.0 <= difference - 0.25 <= 1e15
}

pub proof fn room_is_exact(x: F64, n: Int, size: PartCount, up: Whole) {
  require is_near(x, n), n <= followed, (up - 1) * size < n <= up * size
  claim Divisor(size).room(x) == F64(up * size - n)

  rounds_up(x, n, size, up)
  gap_settles(Divisor(size).round_up(x), x, up, size, n, up * size - n)
}

proof fn hour_room_is_exact(x: F64, ticks: Whole) {
  require x == F64(ticks)

  spec up = ticks.ceil_div(ticks_per_hour)
  claim hour.room(x) == F64(up * ticks_per_hour - ticks)

  ceil_is((x - 0.5) * (1.0 / F64(ticks_per_hour)), up)
  gap_settles(hour.round_up(x), x, up, ticks_per_hour, ticks, up * ticks_per_hour - ticks)
}

proof fn rooms_in_parts(process: Process, quantity: Quantity) {
  spec setup = process.setup_minutes.units * 60 * process.hourly_rate.units
  spec cycle = process.cycle_seconds.units * process.hourly_rate.units
  spec good = hundred_percent - process.scrap_percent.units
  spec starts = cost.costing(process, quantity).starts
  spec (parts, life) = (process.sheet.parts, tool_of(process).life)
  spec left = room(process, quantity)
  spec ticks = starts * (cycle % ticks_per_hour) + setup % ticks_per_hour
  claim left.start == starts * good - quantity * hundred_percent and 0 <= left.start < good
  claim left.sheet == (starts.ceil_div(parts) * parts - starts) * good + left.start
  claim left.tool == (starts.ceil_div(life) * life - starts) * good + left.start
  claim left.machine == ticks.ceil_div(ticks_per_hour) * ticks_per_hour - ticks
}

// The rooms that a lane works out are the real ones, or both are far larger than a block.
pub proof fn rooms_are_near(process: Process, quantity: Quantity, x: F64) {
  require x == F64(quantity)

  spec recipe = Recipe(process)
  spec left = room(process, quantity)
  claim is_near(recipe.start_room(x), left.start)
  claim is_near(recipe.sheet_room(x), left.sheet)
  claim is_near(recipe.tool_room(x), left.tool)
  claim recipe.machine_room(x) == F64(left.machine) and 0 <= left.machine < ticks_per_hour

  good = hundred_percent - process.scrap_percent.units
  (parts, life) = (process.sheet.parts, tool_of(process).life)
  starts = cost.costing(process, quantity).starts
  float = recipe.starts(x)
  counts_are_exact(process, quantity, x)
  rooms_in_parts(process, quantity)

  needed_is_near(x, quantity)
  room_is_exact(x * F64(hundred_percent), quantity * hundred_percent, good, starts)
  exact_is_near(recipe.start_room(x), left.start)
  batch_room_is_near(float, starts, parts, good, recipe.start_room(x), left.start)
  batch_room_is_near(float, starts, life, good, recipe.start_room(x), left.start)

  setup = process.setup_minutes.units * 60 * process.hourly_rate.units % ticks_per_hour
  cycle = process.cycle_seconds.units * process.hourly_rate.units % ticks_per_hour
  floats.product_settles(
    float,
    F64(cycle),
    F64(setup),
    starts,
    cycle,
    setup,
    starts * cycle + setup,
  )
  hour_room_is_exact(settle(float.mul_add(F64(cycle), F64(setup))), starts * cycle + setup)
}

// A batch is a sheet, or the parts that a tool lasts for.
proof fn batch_room_is_near(
  x: F64,
  starts: Count,
  size: PartCount,
  good: Count,
  y: F64,
  spare: Count,
) {
  require x == F64(starts), y == F64(spare)

  spec unused = starts.ceil_div(size) * size - starts
  claim is_near(Divisor(size).room(x).mul_add(F64(good), y), unused * good + spare)

  room_is_exact(x, starts, size, starts.ceil_div(size))
  floats.product_is_near(
    Divisor(size).room(x),
    F64(good),
    y,
    unused,
    good,
    spare,
    unused * good + spare,
  )
}
