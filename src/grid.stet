// Costs every quantity by every process in 32-bit lanes, with no multiplying or dividing.
//
// A grid is some blocks of quantities. The first order of each block is costed in F64s, and the
// process's pattern gives the rest. A lane holds a key: the cents above the block's floor, and in
// its low bits the process. So the least key is the cheapest cost, and a tie goes to the first
// process.
part grid/heads, grid/keys, grid/runs
part proofs/heads, proofs/lane_sums, proofs/strips, proofs/keys

import masks
import ./carry { nearest_step }
import ./cost { ticks_per_hour }
import ./floats { is_near, settle, stands_for }
import ./job { Job, Quantity, largest_cost }
import ./lanes { Block }
import ./pattern {
  Growth, LowBits, Pattern, Patterns, Remainder, Strip, Term, ceiling, cost_grows, growth, is_f32,
  largest_term, most_processes, block_size, strip_count, strip_size,
}
import ./recipe { Room, room }

const block_count = 32
pub const grid_size = block_count * block_size
pub type GridSize = Int where 1 <= it <= grid_size

pub type Grid {
  keys: List<u32> = List.filled(grid_size, 0),
  floors: [F64; block_count] = [0.0; block_count],  // the cheapest cost of each block's first order
  heads: List<Heads>,
  patterns: read Patterns,
  leader: Size? = none,  // the process that's cheapest for the whole grid, if one is
  pub readonly first: Quantity = 1,
  pub readonly size: GridSize = 1,
}
  claim @keys.size == grid_size and @heads.size == @patterns.each.size
  claim @first + @size - 1 <= @patterns.job.max_quantity

pub spec fn Grid.job(self) -> Job { @patterns.job }

// Says that the grid has been filled.
pub spec fn Grid.is_right(self) -> Bool {
  opaque
  are_floors(@floors, @job(), @first, @size, @heads.size) and @is_done_before(strip_count, @leader)
}

pub spec fn Grid.process_at(self, at: Int) -> Size {
  if 0 <= at < grid_size { Int(@keys[at]) % most_processes } else { 0 }
}

// Says that the grid has the plain version's process and cost for each of these places.
pub spec fn Grid.knows(self, start: Int, end: Int) -> Bool {
  every at in start..end { @knows_place(at) }
}

pub spec fn Grid.knows_place(self, at: Int) -> Bool {
  opaque
  if at < 0 or at >= @size { return false }

  best = cost.cheapest(@job().processes, @first + at)
  floor = best.cost - (Int(@keys[at]) >> @patterns.low_bits)
  @process_at(at) == best.process
    and 0 <= floor <= best.cost <= largest_cost
    and @floors[at / block_size] == F64(floor)
    and @floors[at / block_size].to_int() == floor
}

pub fn Grid.new(patterns: Patterns) -> Grid {
  claim result.job() == patterns.job

  Grid { heads: List.filled(patterns.each.size, Heads {}), patterns }
}

// Costs the quantities from `first` on. The last block may run past `size`, and is ignored there.
pub fn Grid.fill(edit self, first: Quantity, size: GridSize) {
  proved require first + size - 1 <= @job().max_quantity
  claim @first == first and @size == size and @is_right()

  @first = first
  @size = size
  @fill_heads()

  // One process is usually the cheapest for many consecutive grids.
  if @heads.size >= 2 and @leader is some(leader) and @fill_keys_if_led(leader) { return }

  @fill_keys()
  @leader = none
  if @run_end(0, size) == size {
    prove every at in 0..size { is_key(@keys[at], @patterns, first, at, @process_at(0)) }

    @leader = @process(0)
  }
}

// Says whether the costs in the block of `at` are exact up to there. If not, their keys were too
// large for the lanes, and mean nothing. More never costs less, so only the last has to be tested.
pub fn Grid.is_exact(self, at: Size) -> Bool {
  require at < @size
  claim if @is_right() and result { @knows(at / block_size * block_size, at + 1) } by {
    prove every place in at / block_size * block_size..at + 1 { @knows_place(place) } by {
      earlier_key_fits(@keys[place], @keys[at], @patterns, @first, place, at, @leader)
      fitting_key_is_known(self, place)
    }
  }

  Int(@keys[at]) >> @patterns.low_bits < ceiling(@patterns.low_bits)
}

pub fn Grid.process(self, at: Size) -> Size {
  require at < @size
  claim result == @process_at(at)

  Int(@keys[at]) % most_processes
}

pub fn Grid.cost(self, at: Size) -> Int {
  require at < @size
  claim if @knows_place(at) { result == cost.cheapest(@job().processes, @first + at).cost }

  floor = @floors[at / block_size].to_int() else panic("a cost is whole")
  floor + (Int(@keys[at]) >> @patterns.low_bits)
}

// Unpacks the keys of the block that begins at `start`. It has to be exact.
pub simd fn Grid.copy_block(self, start: Size, edit block: Block) {
  require start < @size, start % block_size == 0
  claim block.first == @first + start and block.size == min(block_size, @size - start)
  claim if @knows(start, start + block.size) { block.is_right(@job()) } by {
    prove every k in 0..block.size {
      lanes.is_cheapest(@job(), block.first + k, block.costs[k], block.processes[k])
    } by {
      known_is_cheapest(self, start + k)
    }
  }

  block.first = @first + start
  block.size = min(block_size, @size - start)
  floor = @floors[start / block_size]
  low_bits = @patterns.low_bits
  keys = @keys[start..start + block_size]
  for k in 0..block_size { block.costs[k] = floor + F64(Int(keys[k]) >> low_bits) }
  for k in 0..block_size { block.processes[k] = Int(keys[k]) % most_processes }
}
