// One process's cost in a SIMD lane.
//
// Vectors can't divide integers, so a lane holds whole numbers in F64s, which are exact below
// 2^53. Every part of a cost is at least 0, so one that's too large to be exact stays far above
// `largest_cost`, and can't be mistaken for the cheapest.
part proofs/recipe

import ./cost { ticks_per_hour }
import ./floats { Whole, ceil_is, exact_is_near, followed, is_near, settle }
import ./job { PartCount, Process, Quantity, Tool, hundred_percent }

// Divides and rounds up, by multiplying. (n - 1/2) / d is at least 1/2d away from a whole number,
// and for n below 2^51, the two roundings here move it by less than that.
pub type Divisor { size: F64, reciprocal: F64 }

pub fn Divisor.new(divisor: Int) -> Divisor {
  Divisor { size: F64(divisor), reciprocal: 1.0 / F64(divisor) }
}

pub inline fn Divisor.round_up(self, n: F64) -> F64 { ((n - 0.5) * @reciprocal).ceil() }

// Returns how much n can grow before `round_up` does.
pub inline fn Divisor.room(self, n: F64) -> F64 { settle(@round_up(n).mul_add(@size, -n)) }

// No tool costs the same as a free one that never wears out.
pub fn tool_of(process: Process) -> Tool {
  process.tool else Tool { cost: 0, life: 1_000_000_000_000 }
}

// A process as the lanes need it. Time is split into whole cents and a remainder in
// 1/ticks_per_hour of a cent. With at most 10^9 starts, the remainders add up to less than 2^49.
pub type Recipe {
  good_share: Divisor,
  sheet_parts: Divisor,
  sheet_cents: F64,
  tool_life: Divisor,
  tool_cents: F64,
  setup_cents: F64,
  setup_remainder: F64,
  cycle_cents: F64,
  cycle_remainder: F64,
}

pub fn Recipe.new(process: Process) -> Recipe {
  setup = process.setup_minutes.units * 60 * process.hourly_rate.units
  cycle = process.cycle_seconds.units * process.hourly_rate.units
  tool = tool_of(process)

  Recipe {
    good_share: Divisor(hundred_percent - process.scrap_percent.units),
    sheet_parts: Divisor(process.sheet.parts),
    sheet_cents: F64(process.sheet.cost.units),
    tool_life: Divisor(tool.life),
    tool_cents: F64(tool.cost.units),
    setup_cents: F64(setup / ticks_per_hour),
    setup_remainder: F64(setup % ticks_per_hour),
    cycle_cents: F64(cycle / ticks_per_hour),
    cycle_remainder: F64(cycle % ticks_per_hour),
  }
}

pub const hour = Divisor(ticks_per_hour)

inline fn Recipe.starts(self, quantity: F64) -> F64 {
  @good_share.round_up(quantity * F64(hundred_percent))
}

pub inline fn Recipe.cost(self, quantity: F64) -> F64 {
  starts = @starts(quantity)
  remainders = hour.round_up(starts.mul_add(@cycle_remainder, @setup_remainder))
  machine = starts.mul_add(@cycle_cents, @setup_cents) + remainders
  with_material = @sheet_parts.round_up(starts).mul_add(@sheet_cents, machine)
  @tool_life.round_up(starts).mul_add(@tool_cents, with_material)
}

// The room that an order leaves is what it has paid for and not used, since each of these is
// rounded up. For a start, a sheet or a tool, it's in 10,000ths of a good part. For the machine,
// it's in 1/ticks_per_hour of a cent.
pub spec data Room { start: Int, sheet: Int, tool: Int, machine: Int }

pub spec fn room(process: Process, quantity: Quantity) -> Room {
  opaque
  good = hundred_percent - process.scrap_percent.units
  life = tool_of(process).life
  order = cost.costing(process, quantity)
  ticks = process.setup_minutes.units * 60 + order.starts * process.cycle_seconds.units
  Room {
    start: order.starts * good - quantity * hundred_percent,
    sheet: order.sheets * process.sheet.parts * good - quantity * hundred_percent,
    tool: order.starts.ceil_div(life) * life * good - quantity * hundred_percent,
    machine: order.machine * ticks_per_hour - ticks * process.hourly_rate.units,
  }
}

pub inline fn Recipe.start_room(self, quantity: F64) -> F64 {
  @good_share.room(quantity * F64(hundred_percent))
}

pub inline fn Recipe.sheet_room(self, quantity: F64) -> F64 {
  @sheet_parts.room(@starts(quantity)).mul_add(@good_share.size, @start_room(quantity))
}

pub inline fn Recipe.tool_room(self, quantity: F64) -> F64 {
  @tool_life.room(@starts(quantity)).mul_add(@good_share.size, @start_room(quantity))
}

pub inline fn Recipe.machine_room(self, quantity: F64) -> F64 {
  hour.room(settle(@starts(quantity).mul_add(@cycle_remainder, @setup_remainder)))
}
