// How a process's cost grows along a row of quantities, as tables for 32-bit lanes.
//
// Starts, sheets, tools and cents of machine time are each a quotient that's rounded up. So k parts
// into a row, each has grown by a number that depends on k alone, and by one more if the remainder
// for k is above the room that the row's first order left. One set of tables serves every row.
import ./cost { ticks_per_hour }
import ./job { Job, Process, whole }
import ./recipe { Recipe, tool_of }

// A strip is as much of a row as there are registers for.
pub const strip_size = 64
pub const strip_count = 4
pub const row_size = strip_size * strip_count

// A lane holds cents above some low bits, which end up holding the process's position.
pub const most_processes = 32
pub type LowBits = Int where 5 <= it <= 12

// A cost is the sum of four of these and a cent, so it always fits in its lane.
const largest_term = 1_000_000_000
pub type Term = u32 where it <= largest_term

// Returns the most cents that a term holds. A larger amount is held as this one, so a lane that
// comes to this much is only known to cost at least that.
pub fn ceiling(low_bits: LowBits) -> Int { (largest_term >> low_bits) - 1 }

fn term(cents: Int, low_bits: LowBits) -> Term { u32(min(cents, ceiling(low_bits)) << low_bits) }

// `start`, `sheet`, `tool` and `machine` are the remainders, in the units of a recipe's Room.
// They're below 2^24, so as F32s they compare exactly with any room. An order that needs one more
// start uses the `extra` tables.
pub data Strip {
  cost: [Term; strip_size] = [0; strip_size],
  extra_cost: [Term; strip_size] = [0; strip_size],
  start: [F32; strip_size] = [0.0; strip_size],
  sheet: [F32; strip_size] = [0.0; strip_size],
  tool: [F32; strip_size] = [0.0; strip_size],
  machine: [F32; strip_size] = [0.0; strip_size],
  extra_machine: [F32; strip_size] = [0.0; strip_size],
}

pub data Pattern { strips: [Strip; strip_count], recipe: Recipe, sheet_cost: Term, tool_cost: Term }

fn Pattern.new(process: Process, low_bits: LowBits) -> Pattern {
  good = whole - process.scrap_percent.units
  tool = tool_of(process)
  per_sheet = good * process.sheet.parts
  per_tool = good * tool.life
  cycle = process.cycle_seconds.units * process.hourly_rate.units

  var strips = [Strip {}; strip_count]
  for at in 0..row_size {
    edit strip = strips[at / strip_size]
    k = at % strip_size
    needed = at * whole
    running = needed / good * cycle
    bought = needed / per_sheet * process.sheet.cost.units + needed / per_tool * tool.cost.units

    strip.cost[k] = term(bought + running / ticks_per_hour, low_bits)
    strip.extra_cost[k] = term(bought + (running + cycle) / ticks_per_hour, low_bits)
    strip.start[k] = F32(needed % good)
    strip.sheet[k] = F32(needed % per_sheet)
    strip.tool[k] = F32(needed % per_tool)
    strip.machine[k] = F32(running % ticks_per_hour)
    strip.extra_machine[k] = F32((running + cycle) % ticks_per_hour)
  }

  Pattern {
    strips,
    recipe: Recipe(process),
    sheet_cost: term(process.sheet.cost.units, low_bits),
    tool_cost: term(tool.cost.units, low_bits),
  }
}

// The pattern of each of a job's processes.
pub data Patterns { each: List<Pattern>, low_bits: LowBits } where 1 <= each.size <= most_processes

// Returns none if the job doesn't suit 32-bit lanes, as it has too many processes or too dear a
// part.
pub fn Patterns.of(job: Job) -> Patterns? {
  if job.processes.size > most_processes { return none }

  // Leave room for a row to cost a few times the average, as one that takes a new tool may.
  unit_cost = cost.cheapest(job.processes, job.max_quantity).cost / job.max_quantity
  var low_bits: LowBits = 12
  while ceiling(low_bits) < 4 * row_size * unit_cost { low_bits = try LowBits.of(low_bits - 1) }

  Patterns { each: job.processes.map(process => Pattern(process, low_bits)), low_bits }
}
