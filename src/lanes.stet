// The SIMD version of the cost module, for costs of any size. Each lane costs one quantity.
import ./cost { Cheapest }
import ./job { Job, MarginPercent, Quantity, whole }
import ./margin { Price }
import ./pattern { row_size }
import ./recipe { Recipe }

const lane_count = 16
const block_size = row_size

// The cheapest cost and process of `size` quantities in a row. It's as long as a row of a grid.
pub data Block {
  first: Int = 1,
  size: Size = 0,
  costs: [F64; block_size] = [0.0; block_size],
  processes: [Int; block_size] = [0; block_size],
} where size <= block_size

const offsets: [F64; lane_count] = [0, 1, 2, 3, 4, 5, 6, 7, 8, 9, 10, 11, 12, 13, 14, 15]

// The last row may run past `size`. Whatever reads a block ignores those lanes.
simd fn Block.fill(edit self, recipes: [Recipe]) {
  for at in 0..@size by lane_count {
    row_start = F64(@first + at)
    var costs = [F64.infinity(); lane_count], processes = [0; lane_count]
    for process, recipe in recipes {
      for k in 0..lane_count {
        cost = recipe.cost(row_start + offsets[k])
        processes[k] = if cost < costs[k] { process } else { processes[k] }
        costs[k] = if cost < costs[k] { cost } else { costs[k] }
      }
    }

    @costs[at..at + lane_count].copy_from(costs)
    @processes[at..at + lane_count].copy_from(processes)
  }
}

pub fn Block.get(self, at: Size) -> Cheapest {
  require at < @size

  Cheapest { process: @processes[at], cost: @costs[at].to_int() else panic("a cost is whole") }
}

// Returns the process that's cheapest for the whole block, if there is one, as there usually is.
pub simd fn Block.only_process(self) -> Size? {
  process = @processes[0]
  var differences = 0
  for other in @processes[..@size] { differences |= other ^ process }
  if differences == 0 { process } else { none }
}

// Returns the lowest unit price that earns the margin on every quantity in the block.
//
// This really divides, since the divisor changes from lane to lane. Both operands are whole and
// below 2^53, so a quotient that isn't whole is never rounded to one that is.
pub simd fn Block.lowest_price(self, margin: MarginPercent) -> Price {
  cost_share = F64(whole - margin.units)
  var highest = [1.0; lane_count]
  for at in 0..@size by lane_count {
    row_start = F64(@first + at)
    left = F64(@size - at)
    costs = @costs[at..at + lane_count]
    for k in 0..lane_count {
      price = costs[k] * F64(whole) / ((row_start + offsets[k]) * cost_share)
      counted = if offsets[k] < left { price } else { 0.0 }
      highest[k] = if counted > highest[k] { counted } else { highest[k] }
    }
  }

  var price = 1.0
  for lane in highest {
    price = if lane > price { lane } else { price }
  }

  price.ceil().to_int() else panic("a price is below 2^53")
}

// Returns the margin on each quantity in the block at one price, in hundredths of a percent and
// rounded down. The division is exact as above, or else its divisor is above 2^53, and the larger.
pub simd fn Block.margins(self, price: Price) -> [F64; block_size] {
  var margins = [0.0; block_size]
  for at in 0..@size by lane_count {
    row_start = F64(@first + at)
    for k in 0..lane_count {
      revenue = F64(price) * (row_start + offsets[k])
      margins[at + k] = F64(whole) - (@costs[at + k] * F64(whole) / revenue).ceil()
    }
  }

  margins
}

// Costs every quantity from `first` to `last`, and passes on a block at a time.
pub fn each_block<E>(job: Job, first: Quantity, last: Quantity, visit: fn(Block) fails E) {
  require first <= last <= job.max_quantity

  recipes = job.processes.map(process => Recipe(process))
  var block = Block {}
  for start in first..=last by block_size {
    block.first = start
    block.size = min(block_size, last - start + 1)
    block.fill(recipes)
    visit(block)
  }
}
