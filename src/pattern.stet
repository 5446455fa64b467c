// How a process's cost grows along a block of quantities, as tables for 32-bit lanes.
//
// Starts, sheets, tools and cents of machine time are each a quotient that's rounded up. So k parts
// into a block, each has grown by a number that depends on k alone, and by one more if the
// remainder for k is above the room that the block's first order left. One set of tables serves
// every block.
part proofs/pattern

import ./carry { Carry, nearest_step }
import ./cost { ticks_per_hour }
import ./job { Job, Process, Quantity, hundred_percent }
import ./recipe { Recipe, Room, room, tool_of }

// A strip is as much of a block as there are registers for.
pub const strip_size = 64
pub const strip_count = 4

// A block is the consecutive quantities that are costed from one first order.
pub const block_size = strip_size * strip_count

// A lane holds cents above some low bits. Those hold a fraction of a cent while a cost is added up,
// and then the process's position.
pub const most_processes = 32
pub type LowBits = Int where 5 <= it <= 12

// A cost is the sum of four of these and a cent, so it always fits in its lane.
pub const largest_term = 1_000_000_000
pub type Term = u32 where it <= largest_term

// Returns the most cents that a term holds. A larger amount is held as this one, so a lane that
// comes to this much is only known to cost at least that.
pub fn ceiling(low_bits: LowBits) -> Int { (largest_term >> low_bits) - 1 }

fn term(cents: Int, low_bits: LowBits) -> Term { u32(min(cents, ceiling(low_bits)) << low_bits) }

// No remainder is more than the parts in a block need.
pub type Remainder = Int where 0 <= it < block_size * hundred_percent

// `start`, `sheet`, `tool` and `machine` are the remainders, in the units of a recipe's Room.
// They're below 2^24, so as F32s they compare exactly with any room. An order that needs one more
// start uses the `extra` tables.
pub data Strip {
  cost: [Term; strip_size] = [0; strip_size],
  extra_cost: [Term; strip_size] = [0; strip_size],
  start: [i32; strip_size] = [0; strip_size],
  sheet: [i32; strip_size] = [0; strip_size],
  tool: [F32; strip_size] = [0.0; strip_size],
  machine: [F32; strip_size] = [0.0; strip_size],
  extra_machine: [F32; strip_size] = [0.0; strip_size],
}

pub data Pattern {
  strips: List<Strip>,  // in a list of their own, they start on a cache line
  recipe: Recipe,
  carry: Carry,
  sheet_cost: Term,
  tool_cost: Term,
  tool_reach: Remainder,  // the largest of the strips' `tool`
}

// What `at` more parts add to an order, before any remainder is rounded up, and those remainders.
pub spec data Growth {
  cents: Int,
  extra_cents: Int,
  start: Int,
  sheet: Int,
  tool: Int,
  machine: Int,
  extra_machine: Int,
}

pub spec fn growth(process: Process, at: Size) -> Growth {
  opaque
  good = hundred_percent - process.scrap_percent.units
  tool = tool_of(process)
  cycle = process.cycle_seconds.units * process.hourly_rate.units
  needed = at * hundred_percent
  bought = needed / (good * process.sheet.parts) * process.sheet.cost.units
    + needed / (good * tool.life) * tool.cost.units
  running = needed / good * cycle
  Growth {
    cents: bought + running / ticks_per_hour,
    extra_cents: bought + (running + cycle) / ticks_per_hour,
    start: needed % good,
    sheet: needed % (good * process.sheet.parts),
    tool: needed % (good * tool.life),
    machine: running % ticks_per_hour,
    extra_machine: (running + cycle) % ticks_per_hour,
  }
}

// Says that a strip's lane holds this growth.
pub spec fn Strip.holds(self, k: Int, added: Growth, steps: Int, low_bits: LowBits) -> Bool {
  require 0 <= k < strip_size

  most = ceiling(low_bits)
  @cost[k] == (min(added.cents, most) << low_bits) + nearest_step(steps, added.machine)
    and @extra_cost[k]
      == (min(added.extra_cents, most) << low_bits) + nearest_step(steps, added.extra_machine)
    and @start[k] == added.start
    and @sheet[k] == added.sheet
    and is_f32(@tool[k], added.tool)
    and is_f32(@machine[k], added.machine)
    and is_f32(@extra_machine[k], added.extra_machine)
}

pub spec fn is_f32(x: F32, n: Int) -> Bool {
  opaque
  0 <= n < block_size * hundred_percent and identical(x, F32(n))
}

pub spec fn Pattern.is_for(self, process: Process, low_bits: LowBits) -> Bool {
  opaque
  identical(@recipe, Recipe(process))
    and @carry.cent == 1 << low_bits
    and @sheet_cost == min(process.sheet.cost.units, ceiling(low_bits)) << low_bits
    and @tool_cost == min(tool_of(process).cost.units, ceiling(low_bits)) << low_bits
    and @strips.size == strip_count
    and every at in 0..block_size {
      added = growth(process, at)
      @strips[at / strip_size].holds(at % strip_size, added, @carry.steps, low_bits)
        and @carry.allows(added.machine)
        and @carry.allows(added.extra_machine)
        and added.tool <= @tool_reach
    }
}

fn Pattern.new(process: Process, low_bits: LowBits) -> Pattern {
  claim result.is_for(process, low_bits)

  good = hundred_percent - process.scrap_percent.units
  tool = tool_of(process)
  per_sheet = good * process.sheet.parts
  per_tool = good * tool.life
  cycle = process.cycle_seconds.units * process.hourly_rate.units

  var strips = List.filled(strip_count, Strip {}), tool_reach = 0
  var carry = Carry(cycle % ticks_per_hour, 1 << low_bits)
  spec steps = carry.steps
  for at in 0..block_size {
    invariant strips.size == strip_count and carry.cent == 1 << low_bits and carry.steps == steps
    invariant every done in 0..at {
      strips[done / strip_size].holds(done % strip_size, growth(process, done), steps, low_bits)
    }

    invariant every done in 0..at {
      added = growth(process, done)
      0 <= added.machine < ticks_per_hour
        and 0 <= added.extra_machine < ticks_per_hour
        and carry.allows(added.machine)
        and carry.allows(added.extra_machine)
        and added.tool <= tool_reach
    }

    needed = at * hundred_percent
    bought = needed / per_sheet * process.sheet.cost.units + needed / per_tool * tool.cost.units
    running = needed / good * cycle
    longer = running + cycle

    edit strip = strips[at / strip_size]
    k = at % strip_size
    strip.cost[k] = term(bought + running / ticks_per_hour, low_bits)
    strip.cost[k] += carry.fraction(running % ticks_per_hour)
    strip.extra_cost[k] = term(bought + longer / ticks_per_hour, low_bits)
    strip.extra_cost[k] += carry.fraction(longer % ticks_per_hour)
    strip.start[k] = i32(needed % good)
    strip.sheet[k] = i32(needed % per_sheet)
    strip.tool[k] = F32(needed % per_tool)
    strip.machine[k] = F32(running % ticks_per_hour)
    strip.extra_machine[k] = F32(longer % ticks_per_hour)
    tool_reach = max(tool_reach, needed % per_tool)
  }

  Pattern {
    strips,
    recipe: Recipe(process),
    sheet_cost: term(process.sheet.cost.units, low_bits),
    tool_cost: term(tool.cost.units, low_bits),
    carry,
    tool_reach,
  }
}

// The pattern of each of a job's processes.
pub type Patterns {
  pub readonly job: ProofOnly<Job>,
  pub readonly each: List<Pattern>,
  pub readonly low_bits: LowBits,
} where 1 <= each.size <= most_processes
  claim @each.size == @job.processes.size
  claim every at, pattern in @each { pattern.is_for(@job.processes[at], @low_bits) }

// Returns none if the job doesn't suit 32-bit lanes, as it has too many processes or too dear a
// part.
pub fn Patterns.of(job: Job) -> Patterns? {
  claim if result is some(patterns) { patterns.job == job }

  if job.processes.size > most_processes { return none }

  // Leave room for a block to cost a few times the average, as one that takes a new tool may.
  unit_cost = cost.cheapest(job.processes, job.max_quantity).cost / job.max_quantity
  var low_bits: LowBits = 12
  while ceiling(low_bits) < 4 * block_size * unit_cost { low_bits = try LowBits.of(low_bits - 1) }

  Patterns {
    job: proof_only(job),
    each: job.processes.map(process => Pattern(process, low_bits)),
    low_bits,
  }
}
