// The SIMD version of the cost module. Each lane costs one quantity.
//
// Vectors can't divide integers, so the lanes hold whole numbers in F64s, which are exact below
// 2^53. Every part of a cost is at least 0, so one that's too large to be exact stays far above
// `largest_cost`, and can't be mistaken for the cheapest.
import ./cost { Cheapest, ticks_per_hour }
import ./job { Job, MarginPercent, Process, Quantity, whole }
import ./margin { Price }

const lane_count = 16
const block_size = 512

// Divides and rounds up, by multiplying. (n - 1/2) / d is at least 1/2d away from a whole number,
// and for n below 2^51, the two roundings here move it by less than that.
type Divisor { reciprocal: F64 }

fn Divisor.new(divisor: Int) -> Divisor { Divisor { reciprocal: 1.0 / F64(divisor) } }

inline fn Divisor.round_up(self, n: F64) -> F64 { ((n - 0.5) * @reciprocal).ceil() }

// A process as the lanes need it. Time is split into whole cents and a remainder in
// 1/ticks_per_hour of a cent. With at most 10^9 starts, the remainders add up to less than 2^49.
type Recipe {
  good_share: Divisor,
  sheet_parts: Divisor,
  sheet_cents: F64,
  tool_life: Divisor,
  tool_cents: F64,
  setup_cents: F64,
  setup_remainder: F64,
  cycle_cents: F64,
  cycle_remainder: F64,
}

fn Recipe.new(process: Process) -> Recipe {
  setup = process.setup_minutes.units * 60 * process.hourly_rate.units
  cycle = process.cycle_seconds.units * process.hourly_rate.units
  (tool_life, tool_cents) = if process.tool is some(tool) {
    (tool.life, tool.cost.units)
  } else {
    (1, 0)
  }

  Recipe {
    good_share: Divisor(whole - process.scrap_percent.units),
    sheet_parts: Divisor(process.sheet.parts),
    sheet_cents: F64(process.sheet.cost.units),
    tool_life: Divisor(tool_life),
    tool_cents: F64(tool_cents),
    setup_cents: F64(setup / ticks_per_hour),
    setup_remainder: F64(setup % ticks_per_hour),
    cycle_cents: F64(cycle / ticks_per_hour),
    cycle_remainder: F64(cycle % ticks_per_hour),
  }
}

const hour = Divisor(ticks_per_hour)

inline fn Recipe.cost(self, quantity: F64) -> F64 {
  starts = @good_share.round_up(quantity * F64(whole))
  remainders = hour.round_up(starts.mul_add(@cycle_remainder, @setup_remainder))
  machine = starts.mul_add(@cycle_cents, @setup_cents) + remainders
  with_material = @sheet_parts.round_up(starts).mul_add(@sheet_cents, machine)
  @tool_life.round_up(starts).mul_add(@tool_cents, with_material)
}

// The cheapest cost and process of `size` quantities in a row. It's small enough to stay in cache.
pub type Block {
  pub readonly first: Int = 1,
  pub readonly size: Size = 0,
  costs: [F64; block_size] = [0.0; block_size],
  processes: [Int; block_size] = [0; block_size],
} where size <= block_size

const offsets: [F64; lane_count] = [0, 1, 2, 3, 4, 5, 6, 7, 8, 9, 10, 11, 12, 13, 14, 15]

// The last row may run past `size`. Whatever reads a block ignores those lanes.
simd fn Block.fill(edit self, recipes: [Recipe]) {
  for at in 0..@size by lane_count {
    row_start = F64(@first + at)
    var costs = [F64.infinity(); lane_count], processes = [0; lane_count]
    for process, recipe in recipes {
      for k in 0..lane_count {
        cost = recipe.cost(row_start + offsets[k])
        processes[k] = if cost < costs[k] { process } else { processes[k] }
        costs[k] = if cost < costs[k] { cost } else { costs[k] }
      }
    }

    @costs[at..at + lane_count].copy_from(costs)
    @processes[at..at + lane_count].copy_from(processes)
  }
}

pub fn Block.get(self, at: Size) -> Cheapest {
  require at < @size

  Cheapest { process: @processes[at], cost: @costs[at].to_int() else panic("a cost is whole") }
}

// Returns the process that's cheapest for the whole block, if there is one, as there usually is.
pub simd fn Block.only_process(self) -> Size? {
  process = @processes[0]
  var differences = 0
  for other in @processes[..@size] { differences |= other ^ process }
  if differences == 0 { process } else { none }
}

// Returns the lowest unit price that earns the margin on every quantity in the block.
//
// This really divides, since the divisor changes from lane to lane. Both operands are whole and
// below 2^53, so a quotient that isn't whole is never rounded to one that is.
pub simd fn Block.lowest_price(self, margin: MarginPercent) -> Price {
  cost_share = F64(whole - margin.units)
  var highest = [1.0; lane_count]
  for at in 0..@size by lane_count {
    row_start = F64(@first + at)
    left = F64(@size - at)
    costs = @costs[at..at + lane_count]
    for k in 0..lane_count {
      price = costs[k] * F64(whole) / ((row_start + offsets[k]) * cost_share)
      counted = if offsets[k] < left { price } else { 0.0 }
      highest[k] = if counted > highest[k] { counted } else { highest[k] }
    }
  }

  var price = 1.0
  for lane in highest {
    price = if lane > price { lane } else { price }
  }

  price.ceil().to_int() else panic("a price is below 2^53")
}

// Costs every quantity from `first` to `last`, and passes on a block at a time.
pub fn each_block<E>(job: Job, first: Quantity, last: Quantity, visit: fn(Block) fails E) {
  require first <= last <= job.max_quantity

  recipes = job.processes.map(process => Recipe(process))
  var block = Block {}
  for start in first..=last by block_size {
    block.first = start
    block.size = min(block_size, last - start + 1)
    block.fill(recipes)
    visit(block)
  }
}
