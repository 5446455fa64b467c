// The SIMD version of the cost module, for costs of any size. Each lane costs one quantity.
part proofs/lanes

import ./cost { Cheapest }
import ./floats { followed, is_near, settle }
import ./job { Job, Quantity, largest_cost, largest_quantity, hundred_percent }
import ./margin { Charge, Price, is_lowest, lowest_price }
import ./pattern { block_size }
import ./recipe { Recipe }

const lane_count = 16

// The cheapest cost and process of `size` consecutive quantities.
pub data Block {
  first: Int = 1,
  size: Size = 0,
  costs: [F64; block_size] = [0.0; block_size],
  processes: [Int; block_size] = [0; block_size],
} where size <= block_size

const offsets: [F64; lane_count] = [0, 1, 2, 3, 4, 5, 6, 7, 8, 9, 10, 11, 12, 13, 14, 15]

// Says that a lane has a quantity's cheapest process and its cost, as the plain version finds them.
pub spec fn is_cheapest(job: Job, quantity: Int, cents: F64, process: Int) -> Bool {
  opaque
  if quantity < 1 or quantity > job.max_quantity { return false }

  best = cost.cheapest(job.processes, quantity)
  cents == F64(best.cost) and 0 <= best.cost <= largest_cost and process == best.process
}

pub spec fn Block.is_right(self, job: Job) -> Bool {
  @size >= 1
    and 1 <= @first
    and @first + @size - 1 <= job.max_quantity
    and every at in 0..@size { is_cheapest(job, @first + at, @costs[at], @processes[at]) }
}

spec fn are_recipes(recipes: [Recipe], job: Job) -> Bool {
  recipes.size == job.processes.size
    and every at in 0..recipes.size { identical(recipes[at], Recipe(job.processes[at])) }
}

// Costs `lane_count` quantities. To be the cheapest so far, a cost has to get under the lane's bar.
// That's half a cent below the last one that did, so a tie goes to the first process.
inline fn cost_lanes(
  job: ProofOnly<Job>,
  recipes: [Recipe],
  first: Int,
) -> ([F64; lane_count], [Int; lane_count]) {
  proved require are_recipes(recipes, job), 1 <= first <= job.max_quantity
  claim every k in 0..lane_count {
    if first + k <= job.max_quantity { is_cheapest(job, first + k, result.0[k], result.1[k]) }
  }

  var bars = [F64.infinity(); lane_count], processes = [0; lane_count]
  for process, recipe in recipes {
    invariant every k in 0..lane_count {
      is_on_course(job, first + k, process, bars[k], processes[k])
    }

    for k in 0..lane_count {
      invariant every j in 0..k {
        is_on_course(job, first + j, process + 1, bars[j], processes[j])
      }

      quantity = F64(first) + offsets[k]
      proof offset_is_exact(first, k)
      proof stays_on_course(job, first + k, quantity, process, bars[k], processes[k])
      cost = recipe.cost(quantity)
      processes[k] = if cost < bars[k] { process } else { processes[k] }
      bars[k] = if cost < bars[k] { cost - 0.5 } else { bars[k] }
    }
  }

  var costs = [0.0; lane_count]
  for k in 0..lane_count {
    proof arrives(job, first + k, bars[k], processes[k])
    costs[k] = bars[k].ceil()
  }

  (costs, processes)
}

// The last lanes may run past `size`. Whatever reads a block ignores them.
simd fn Block.fill(edit self, job: ProofOnly<Job>, recipes: [Recipe]) {
  proved require are_recipes(recipes, job),
    @size >= 1,
    1 <= @first,
    @first + @size - 1 <= job.max_quantity
  claim @is_right(job)

  for at in 0..@size by lane_count {
    (costs, processes) = cost_lanes(job, recipes, @first + at)
    @costs[at..at + lane_count].copy_from(costs)
    @processes[at..at + lane_count].copy_from(processes)
  }
}

pub fn Block.get(self, at: Size) -> Cheapest {
  require at < @size

  Cheapest { process: @processes[at], cost: @costs[at].to_int() else panic("a cost is whole") }
}

// Returns the process that's cheapest for the whole block, if there is one, as there usually is.
pub simd fn Block.only_process(self) -> Size? {
  claim if result is some(process) {
    every at in 0..@size { @processes[at] == process }
  }

  process = @processes[0]
  var differences = 0
  for other in @processes[..@size] { differences |= other ^ process }
  if differences == 0 { process } else { none }
}

// `price` is the lowest that earns the margin from `from` up to the block. Returns the lowest that
// also does in the block. The lanes only say whether it has to rise, and integers say how far.
pub fn Block.raise(self, job: Job, from: ProofOnly<Int>, charged: Charge, price: Price) -> Price {
  proved require @is_right(job), from <= @first, is_lowest(job, from, @first - 1, charged, price)
  claim is_lowest(job, from, @first + @size - 1, charged, result)

  cost_share = hundred_percent - job.min_margin_percent.units
  credit = charged * cost_share
  if @is_paid_for(proof_only(job), credit, price * cost_share) { return price }

  var raised = price
  for at in 0..@size {
    invariant is_lowest(job, from, @first + at - 1, charged, raised)

    (quantity, cents) = (@first + at, @get(at).cost)
    prove cents == cost.cheapest(job.processes, quantity).cost
    if cents * hundred_percent - credit > i128(raised * cost_share) * quantity {
      needed = lowest_price(cents, quantity, charged, job.min_margin_percent)
      proof margin.lowest_of_both(job, from, quantity, quantity, charged, raised, needed)
      raised = needed
    } else {
      proof margin.lowest_stays(job, from, quantity, quantity, charged, raised)
    }
  }

  raised
}

// Says whether every order costs at most `credit`, and `allowance` for each part, in 10,000ths of a
// cent. Their whole cents are taken off first, which leaves numbers that are small enough to
// compare in floats.
simd fn Block.is_paid_for(self, job: ProofOnly<Job>, credit: Int, allowance: Int) -> Bool {
  require credit >= 0, allowance >= 0
  proved require @is_right(job)
  claim if result {
    every quantity in @first..@first + @size { is_within(job, quantity, credit, allowance) }
  }

  (cents, fraction) = (F64(allowance / hundred_percent), F64(allowance % hundred_percent))
  (credit_cents, spare) = (F64(credit / hundred_percent), F64(credit % hundred_percent) + 0.5)
  var short = [0; lane_count]
  for at in 0..@size by lane_count {
    left = F64(@size - at)
    costs = @costs[at..at + lane_count]
    for k in 0..lane_count {
      invariant every done in 0..min(at + k, @size) {
        short[done % lane_count] != 0 or is_within(job, @first + done, credit, allowance)
      }

      quantity = F64(@first + at) + offsets[k]
      proof offset_is_exact(@first + at, k)
      proof if at + k < @size {
        shortfall_shows(
          job,
          @first + at + k,
          quantity,
          costs[k],
          @processes[at + k],
          credit,
          allowance,
        )
      }

      excess = settle(quantity.mul_add(-cents, costs[k] - credit_cents))
      is_short = excess * F64(hundred_percent) > quantity.mul_add(fraction, spare)
      short[k] = if is_short & (offsets[k] < left) { 1 } else { short[k] }
    }
  }

  var any_short = 0
  for at, lane in short {
    invariant if any_short == 0 {
      every k in 0..at { short[k] == 0 }
    }

    any_short |= lane
  }

  any_short == 0
}

// Returns the margin on each quantity in the block at one price and charge, in hundredths of a
// percent and rounded down. This really divides. Both operands are whole and below 2^53, so a
// quotient that isn't whole is never rounded to one that is, or else the divisor is above 2^53, and
// the larger.
pub simd fn Block.margins(self, charged: Charge, price: Price) -> [F64; block_size] {
  var margins = [0.0; block_size]
  for at in 0..@size by lane_count {
    first_lane = F64(@first + at)
    for k in 0..lane_count {
      revenue = F64(price).mul_add(first_lane + offsets[k], F64(charged))
      margins[at + k] =
        F64(hundred_percent) - (@costs[at + k] * F64(hundred_percent) / revenue).ceil()
    }
  }

  margins
}

// Costs every quantity from `first` to `last`, and passes on a block at a time.
pub fn each_block<E>(job: Job, first: Quantity, last: Quantity, visit: fn(Block) fails E) {
  require first <= last <= job.max_quantity

  recipes = job.processes.map(process => Recipe(process))
  var block = Block {}
  for start in first..=last by block_size {
    block.first = start
    block.size = min(block_size, last - start + 1)
    block.fill(proof_only(job), recipes)
    visit(block)
  }
}
