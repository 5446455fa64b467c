// Costs every quantity by every process in 32-bit lanes, with no multiplying or dividing.
//
// A grid is some rows of quantities. The first order of each row is costed in F64s, and the
// process's pattern gives the rest. A lane holds a key: the cents above the row's floor, and in its
// low bits the process. So the least key is the cheapest cost, and a tie goes to the first process.
import ./job { MarginPercent, Quantity, whole }
import ./margin { Price }
import ./pattern {
  Pattern, Patterns, Term, ceiling, most_processes, row_size, strip_count, strip_size,
}

const row_count = 32
pub const grid_size = row_count * row_size

// The first order of each row by one process: its cost, and the room that it leaves.
type Heads {
  cost: [F64; row_count] = [0.0; row_count],
  base: [Term; row_count] = [0; row_count],  // the cost above the floor
  start: [F32; row_count] = [0.0; row_count],
  sheet: [F32; row_count] = [0.0; row_count],
  tool: [F32; row_count] = [0.0; row_count],
  machine: [F32; row_count] = [0.0; row_count],
}

pub type Grid {
  keys: List<u32> = List.filled(grid_size, 0),
  floors: [F64; row_count] = [0.0; row_count],  // the cheapest cost of each row's first order
  heads: List<Heads>,
  patterns: read Patterns,
  pub readonly first: Int = 1,
  pub readonly size: Size = 0,
}

pub fn Grid.new(patterns: Patterns) -> Grid {
  Grid { heads: List.filled(patterns.each.size, Heads {}), patterns }
}

const row_offsets: [F64; row_count] = offsets<row_count>(row_size)
const lane_offsets: [F64; row_size] = offsets<row_size>(1)

fn offsets<n>(step: Int) -> [F64; n] {
  var result = [0.0; n]
  for k in 0..n { result[k] = F64(k * step) }
  result
}

// Costs the quantities from `first` on. The last row may run past `size`, and is ignored there.
pub fn Grid.fill(edit self, first: Quantity, size: Size) {
  require 1 <= size <= grid_size

  @first = first
  @size = size
  fill_heads(edit @heads, edit @floors, @patterns, first)
  fill_keys(edit @keys, @heads, @patterns, size.ceil_div(row_size))
}

simd fn fill_heads(
  edit heads: [Heads],
  edit floors: [F64; row_count],
  patterns: Patterns,
  first: Quantity,
) {
  require heads.size == patterns.each.size

  var least = [F64.infinity(); row_count], quantities = row_offsets
  for row in 0..row_count { quantities[row] += F64(first) }
  for process, pattern in patterns.each {
    recipe = pattern.recipe
    var costs = [0.0; row_count]
    var start = [F32(0); row_count]
    var sheet = start
    var tool = start
    var machine = start
    for row in 0..row_count {
      costs[row] = recipe.cost(quantities[row])
      least[row] = if costs[row] < least[row] { costs[row] } else { least[row] }
      start[row] = F32(recipe.start_room(quantities[row]))
      sheet[row] = F32(recipe.sheet_room(quantities[row]))
      tool[row] = F32(recipe.tool_room(quantities[row]))
      machine[row] = F32(recipe.machine_room(quantities[row]))
    }

    edit head = heads[process]
    (head.cost, head.start, head.sheet, head.tool, head.machine) =
      (costs, start, sheet, tool, machine)
  }

  cent = F64(1 << patterns.low_bits)
  most = F64(ceiling(patterns.low_bits))
  for edit head in heads {
    for row in 0..row_count {
      above = head.cost[row] - least[row]
      cents = if above < most { above } else { most }
      head.base[row] = u32((cents * cent).to_int_clamped(0, 1_000_000_000))
    }
  }

  floors = least
}

simd fn fill_keys(edit keys: [u32], heads: [Heads], patterns: Patterns, rows: Size) {
  require keys.size == grid_size, heads.size == patterns.each.size, rows <= row_count

  cent = u32(1 << patterns.low_bits)
  keys.fill(u32.max_value())
  for strip_at in 0..strip_count {
    for process, pattern in patterns.each {
      head = heads[process]
      strip = pattern.strips[strip_at]
      for row in 0..rows {
        edit lanes = keys.chunk(row * strip_count + strip_at, strip_size)
        for k in 0..strip_size {
          is_extra = strip.start[k] > head.start[row]
          machine = if is_extra { strip.extra_machine[k] } else { strip.machine[k] }
          var key: u32 =
            head.base[row] + (if is_extra { strip.extra_cost[k] } else { strip.cost[k] })
          key = if strip.sheet[k] > head.sheet[row] { key + pattern.sheet_cost } else { key }
          key = if strip.tool[k] > head.tool[row] { key + pattern.tool_cost } else { key }
          key = if machine > head.machine[row] { key + cent } else { key }
          lanes[k] = min(lanes[k], key | u32(process))
        }
      }
    }
  }
}

// Says whether the costs in the row of `at` are exact up to there. If not, their keys were too
// large for the lanes, and mean nothing. More never costs less, so only the last has to be tested.
pub fn Grid.is_exact(self, at: Size) -> Bool {
  require at < @size

  Int(@keys[at]) >> @patterns.low_bits < ceiling(@patterns.low_bits)
}

pub fn Grid.process(self, at: Size) -> Size {
  require at < @size

  Int(@keys[at]) % most_processes
}

pub fn Grid.cost(self, at: Size) -> Int {
  require at < @size

  floor = @floors[at / row_size].to_int() else panic("a cost is whole")
  floor + (Int(@keys[at]) >> @patterns.low_bits)
}

// Returns the lowest unit price that earns the margin on one row, from its start up to `end`. The
// division is exact enough for the reason that lanes.Block.lowest_price gives.
pub simd fn Grid.lowest_price(self, start: Size, end: Size, margin: MarginPercent) -> Price {
  require start < end <= @size, start % row_size == 0, end - start <= row_size

  cost_share = F64(whole - margin.units)
  floor = @floors[start / row_size]
  first = F64(@first + start)
  size = F64(end - start)
  low_bits = @patterns.low_bits
  keys = @keys[start..start + row_size]
  var highest = [1.0; 16]
  for at in 0..row_size by 16 {
    for k in 0..16 {
      cents = floor + F64(keys[at + k] >> low_bits)
      price = cents * F64(whole) / ((first + lane_offsets[at + k]) * cost_share)
      counted = if lane_offsets[at + k] < size { price } else { 0.0 }
      highest[k] = if counted > highest[k] { counted } else { highest[k] }
    }
  }

  var price = 1.0
  for lane in highest {
    price = if lane > price { lane } else { price }
  }

  price.ceil().to_int() else panic("a price is below 2^53")
}

// Returns where the run of one process that begins at `start` ends, or `end` if it gets that far.
pub simd fn Grid.run_end(self, start: Size, end: Size) -> Size {
  require start < end <= @size
  claim start < result <= end

  first = @keys[start]
  for at, key in @keys[start + 1..end] {
    if (key ^ first) % most_processes != 0 { return start + 1 + at }
  }

  end
}
