// Costs every quantity by every process in 32-bit lanes, with no multiplying or dividing.
//
// A grid is some blocks of quantities. The first order of each block is costed in F64s, and the
// process's pattern gives the rest. A lane holds a key: the cents above the block's floor, and in
// its low bits the process. So the least key is the cheapest cost, and a tie goes to the first
// process.
part proofs/heads, proofs/lane_sums, proofs/strips, proofs/keys

import masks
import ./carry { nearest_step }
import ./cost { ticks_per_hour }
import ./floats { is_near, settle, stands_for }
import ./job { Job, Quantity, largest_cost }
import ./lanes { Block }
import ./pattern {
  Growth, LowBits, Pattern, Patterns, Remainder, Strip, Term, ceiling, cost_grows, growth, is_f32,
  largest_term, most_processes, block_size, strip_count, strip_size,
}
import ./recipe { Room, room }

const block_count = 32
pub const grid_size = block_count * block_size
pub type GridSize = Int where 1 <= it <= grid_size

// Each block's first order by one process. `start`, `sheet`, `tool` and `machine` are the room that
// it leaves, and a half, which keeps them clear of a remainder that just fits. Most blocks are
// smooth: they need no new tool, and their Carry can round them up.
type Heads {
  cost: [F64; block_count] = [0.0; block_count],
  fraction: [F64; block_count] = [0.0; block_count],  // 0 if the block is rough
  base: [Term; block_count] = [0; block_count],       // the cost above the floor, and the fraction
  start: [F32; block_count] = [0.0; block_count],
  sheet: [F32; block_count] = [0.0; block_count],
  tool: [F32; block_count] = [0.0; block_count],
  machine: [F32; block_count] = [0.0; block_count],
}

pub type Grid {
  keys: List<u32> = List.filled(grid_size, 0),
  floors: [F64; block_count] = [0.0; block_count],  // the cheapest cost of each block's first order
  heads: List<Heads>,
  patterns: read Patterns,
  leader: Size? = none,  // the process that's cheapest for the whole grid, if one is
  pub readonly first: Quantity = 1,
  pub readonly size: GridSize = 1,
}
  claim @keys.size == grid_size and @heads.size == @patterns.each.size
  claim @first + @size - 1 <= @patterns.job.max_quantity

pub spec fn Grid.job(self) -> Job { @patterns.job }

// Says that the grid has been filled.
pub spec fn Grid.is_right(self) -> Bool {
  opaque
  are_floors(@floors, @job(), @first, @size, @heads.size) and @is_done_before(strip_count, @leader)
}

pub spec fn Grid.process_at(self, at: Int) -> Size {
  if 0 <= at < grid_size { Int(@keys[at]) % most_processes } else { 0 }
}

// Says that the grid has the plain version's process and cost for each of these places.
pub spec fn Grid.knows(self, start: Int, end: Int) -> Bool {
  every at in start..end { @knows_place(at) }
}

pub spec fn Grid.knows_place(self, at: Int) -> Bool {
  opaque
  if at < 0 or at >= @size { return false }

  best = cost.cheapest(@job().processes, @first + at)
  floor = best.cost - (Int(@keys[at]) >> @patterns.low_bits)
  @process_at(at) == best.process
    and 0 <= floor <= best.cost <= largest_cost
    and @floors[at / block_size] == F64(floor)
    and @floors[at / block_size].to_int() == floor
}

pub fn Grid.new(patterns: Patterns) -> Grid {
  claim result.job() == patterns.job

  Grid { heads: List.filled(patterns.each.size, Heads {}), patterns }
}

const block_offsets: [F64; block_count] = all_block_offsets()

fn all_block_offsets() -> [F64; block_count] {
  var offsets = [0.0; block_count]
  for block in 0..block_count { offsets[block] = F64(block * block_size) }
  offsets
}

// Costs the quantities from `first` on. The last block may run past `size`, and is ignored there.
pub fn Grid.fill(edit self, first: Quantity, size: GridSize) {
  proved require first + size - 1 <= @job().max_quantity
  claim @first == first and @size == size and @is_right()

  @first = first
  @size = size
  @fill_heads()

  // One process is usually the cheapest for many consecutive grids.
  if @heads.size >= 2 and @leader is some(leader) and @fill_keys_if_led(leader) { return }

  @fill_keys()
  @leader = none
  if @run_end(0, size) == size {
    prove every at in 0..size { is_key(@keys[at], @patterns, first, at, @process_at(0)) }

    @leader = @process(0)
  }
}

// The loop is only vectorized if it fills local arrays.
inline fn Heads.fill(edit self, patterns: Patterns, process: Size, first: Quantity) {
  require process < patterns.each.size
  claim every block in 0..block_count {
    if first + block * block_size <= patterns.job.max_quantity {
      @has_block(patterns, process, first, block)
    }
  }

  Pattern { recipe, carry, tool_reach, .. } = patterns.each[process]
  var cost = [0.0; block_count], fraction = [0.0; block_count]
  var start = [F32(0); block_count], sheet = [F32(0); block_count]
  var tool = [F32(0); block_count], machine = [F32(0); block_count]
  for block in 0..block_count {
    quantity = F64(first) + block_offsets[block]
    proof if first + block * block_size <= patterns.job.max_quantity {
      block_offset_is_exact(first, block)
      head_is_right(patterns, process, first + block * block_size, quantity)
    }

    cost[block] = settle(recipe.cost(quantity))
    start[block] = F32(recipe.start_room(quantity) + 0.5)
    sheet[block] = F32(recipe.sheet_room(quantity) + 0.5)
    tool[block] = F32(recipe.tool_room(quantity) + 0.5)
    machine[block] = F32(recipe.machine_room(quantity) + 0.5)
    carried = carry.start(recipe.machine_room(quantity))
    fraction[block] = if recipe.tool_room(quantity) < F64(tool_reach) { 0.0 } else { carried }
  }

  (@cost, @fraction) = (cost, fraction)
  (@start, @sheet, @tool, @machine) = (start, sheet, tool, machine)
}

simd fn Grid.fill_heads(edit self) {
  claim are_heads(@heads, @patterns, @first, @size)
  claim are_floors(@floors, @patterns.job, @first, @size, @heads.size)

  var floors = [F64.infinity(); block_count]
  prove every block in 0..block_count {
    if block * block_size < @size {
      is_floor(@patterns.job, @first + block * block_size, 0, floors[block])
    }
  } by {
    floor_starts(@patterns.job, @first + block * block_size)
  }

  for process in 0..@heads.size {
    invariant every done in 0..process {
      every block in 0..block_count {
        if block * block_size < @size { @heads[done].has_block(@patterns, done, @first, block) }
      }
    }

    edit heads = @heads[process]
    heads.fill(@patterns, process, @first)
    for block in 0..block_count {
      invariant every other in 0..block_count {
        if other * block_size < @size {
          is_floor(
            @patterns.job,
            @first + other * block_size,
            process + Int(other < block),
            floors[other],
          )
        }
      }

      proof if block * block_size < @size {
        floor_falls(@patterns, process, @first, block, heads, floors[block])
      }

      floors[block] = if heads.cost[block] < floors[block] {
        heads.cost[block]
      } else {
        floors[block]
      }
    }
  }

  for process in 0..@heads.size {
    @heads[process].set_bases(@patterns, process, @first, @size, floors)
  }

  @floors = floors
}

inline fn Heads.set_bases(
  edit self,
  patterns: Patterns,
  process: Size,
  first: Quantity,
  size: GridSize,
  floors: [F64; block_count],
) {
  proved require are_floors(floors, patterns.job, first, size, patterns.each.size)
  proved require every block in 0..block_count {
    if block * block_size < size { @has_block(patterns, process, first, block) }
  }

  claim every block in 0..block_count {
    if block * block_size < size {
      @has_block(patterns, process, first, block)
        and is_base(patterns, process, first + block * block_size, @base[block])
    }
  }

  cent = F64(1 << patterns.low_bits)
  most = F64(ceiling(patterns.low_bits))
  for block in 0..block_count {
    proof if block * block_size < size {
      base_is_right(patterns, process, first, block, old self, floors[block])
    }

    above = @cost[block] - floors[block]
    base = (if above < most { above } else { most }).mul_add(cent, @fraction[block]) + 0.5
    @base[block] = u32(base.to_int_clamped(0, largest_term))  // A guard isn't vectorized.
  }
}

// Returns the blocks in use as two masks: those that are smooth, and those that are rough.
inline fn Heads.sort_blocks(self, size: GridSize, low_bits: LowBits) -> (u32, u32) {
  claim every block in 0..block_count {
    has_bit(result.0, block) == (block * block_size < size and not is_rough(@base[block], low_bits))
      and has_bit(result.1, block)
        == (block * block_size < size and is_rough(@base[block], low_bits))
  }

  rough = masks.bitmask_x32(block => (@base[block] & (u32(1 << low_bits) - 1)) == 0)
  used = u32((1 << size.ceil_div(block_size)) - 1)

  (used & ~rough, used & rough)
}

inline fn take_block(edit blocks: u32) -> masks.Lane32 {
  require blocks != 0
  claim has_bit(old blocks, result)
  claim every block in 0..block_count {
    has_bit(blocks, block) == (has_bit(old blocks, block) and block != result)
  } by {
    lowest_bit_is_taken(old blocks, block)
  }

  lowest = blocks.trailing_zeros()
  blocks &= blocks - 1
  lowest
}

// Costs one strip of each block by one process, with `handicap` added, and sets each lane to
// `keep(lane, cost)`. The cost's low bits mean nothing. Returns the highest lane that it has set.
inline fn Grid.cost_strip(
  edit self,
  process: Size,
  strip_at: Size,
  handicap: u16,
  keep: fn(u32, u32) -> u32,
) -> u32 {
  require strip_at < strip_count, process < @heads.size
  claim every at in 0..grid_size {
    if is_in_strip(at, strip_at, @size) {
      sum = lane_sum(@heads[process], @patterns.each[process], @patterns.low_bits, at, handicap)
      @keys[at] == keep((old @keys)[at], sum) and @keys[at] <= result
    } else {
      @keys[at] == (old @keys)[at]
    }
  }

  pattern = @patterns.each[process]
  strip = pattern.strips[strip_at]
  heads = @heads[process]
  edit keys = @keys[..grid_size]
  cent = u32(1 << @patterns.low_bits)
  var (smooth, rough) = heads.sort_blocks(@size, @patterns.low_bits)
  prove pattern.strips.size == strip_count

  // What's worked out here stays in registers. What's only copied would be read for each block.
  var cost = [u32(0); strip_size], extra = [Term(0); strip_size]
  var start = [F32(0); strip_size], sheet = [F32(0); strip_size]
  for k in 0..strip_size {
    invariant every j in 0..k {
      cost[j] == strip.cost[j] + handicap
        and extra[j] == max(strip.extra_cost[j], strip.cost[j]) - strip.cost[j]
        and identical(start[j], F32(strip.start[j]))
        and identical(sheet[j], F32(strip.sheet[j]))
    }

    cost[k] = strip.cost[k] + handicap
    extra[k] = max(strip.extra_cost[k], strip.cost[k]) - strip.cost[k]
    (start[k], sheet[k]) = (F32(strip.start[k]), F32(strip.sheet[k]))
  }

  sheet_cost = pattern.sheet_cost
  spec sums = Sums { heads, pattern, low_bits: @patterns.low_bits, handicap }
  var highest = [u32(0); strip_size]
  while smooth != 0 {
    invariant every block in 0..block_count {
      if has_bit(smooth, block) {
        block * block_size < @size and not is_rough(heads.base[block], @patterns.low_bits)
      }
    }

    invariant every at in 0..grid_size {
      if is_in_strip(at, strip_at, @size)
          and not has_bit(smooth, at / block_size)
          and not has_bit(rough, at / block_size) {
        keys[at] == keep((old @keys)[at], sums.at(at)) and keys[at] <= highest[at % strip_size]
      } else {
        keys[at] == (old @keys)[at]
      }
    }

    block = take_block(edit smooth)
    spec from = block * block_size + strip_at * strip_size
    edit kept = keys.chunk(block * strip_count + strip_at, strip_size)
    spec before = kept
    spec lower = highest
    for k in 0..strip_size {
      invariant every j in 0..strip_size {
        highest[j] >= lower[j]
          and if j < k {
            kept[j] == keep(before[j], sums.at(from + j)) and kept[j] <= highest[j]
          } else {
            kept[j] == before[j]
          }
      }

      var sum: u32 = heads.base[block] + cost[k]
      sum = if start[k] > heads.start[block] { sum + extra[k] } else { sum }
      sum = if sheet[k] > heads.sheet[block] { sum + sheet_cost } else { sum }
      proof place_is_found(block, strip_at, k)
      prove sum == sums.at(from + k)
      kept[k] = keep(kept[k], sum)
      highest[k] = max(highest[k], kept[k])
    }
  }

  proof no_bit_is_set()
  while rough != 0 {
    invariant every block in 0..block_count {
      if has_bit(rough, block) {
        block * block_size < @size and is_rough(heads.base[block], @patterns.low_bits)
      }
    }

    invariant every at in 0..grid_size {
      if is_in_strip(at, strip_at, @size) and not has_bit(rough, at / block_size) {
        keys[at] == keep((old @keys)[at], sums.at(at)) and keys[at] <= highest[at % strip_size]
      } else {
        keys[at] == (old @keys)[at]
      }
    }

    block = take_block(edit rough)
    spec from = block * block_size + strip_at * strip_size
    edit kept = keys.chunk(block * strip_count + strip_at, strip_size)
    spec before = kept
    spec lower = highest
    for k in 0..strip_size {
      invariant every j in 0..strip_size {
        highest[j] >= lower[j]
          and if j < k {
            kept[j] == keep(before[j], sums.at(from + j)) and kept[j] <= highest[j]
          } else {
            kept[j] == before[j]
          }
      }

      is_extra = start[k] > heads.start[block]
      machine = if is_extra { strip.extra_machine[k] } else { strip.machine[k] }
      var sum: u32 = heads.base[block] + cost[k]
      sum = if is_extra { sum + extra[k] } else { sum }
      sum = if sheet[k] > heads.sheet[block] { sum + sheet_cost } else { sum }
      sum = if strip.tool[k] > heads.tool[block] { sum + pattern.tool_cost } else { sum }
      sum = if machine > heads.machine[block] { sum + cent } else { sum }
      proof place_is_found(block, strip_at, k)
      prove sum == sums.at(from + k)
      kept[k] = keep(kept[k], sum)
      highest[k] = max(highest[k], kept[k])
    }
  }

  var most: u32 = 0
  for k in 0..strip_size {
    invariant every j in 0..k { highest[j] <= most }

    most = max(most, highest[k])
  }

  most
}

simd fn Grid.fill_keys(edit self) {
  proved require are_heads(@heads, @patterns, @first, @size)
  claim @is_done_before(strip_count, none)

  cents_only = ~u32((1 << @patterns.low_bits) - 1)
  for strip in 0..strip_count {
    _ = @cost_strip(0, strip, 0, (_, cost) => cost & cents_only)
    prove every at in 0..@size {
      if strip_of(at) == strip { is_least(@keys[at], @patterns, @first, at, 1) }
    } by {
      sum_is_right(@heads, @patterns, @first, @size, at, 0, false)
      least_starts(@sum(0, at, false), @patterns, @first, at)
    }

    for process in 1..@heads.size {
      invariant @is_done_before(strip, none) and @has_least(strip, process)

      spec before = @keys
      position = u32(process)
      _ = @cost_strip(process, strip, 0, (key, cost) => min(key, (cost & cents_only) | position))
      prove every at in 0..@size {
        if strip_of(at) == strip { is_least(@keys[at], @patterns, @first, at, process + 1) }
      } by {
        sum_is_right(@heads, @patterns, @first, @size, at, process, false)
        least_falls(before[at], @sum(process, at, false), @patterns, @first, at, process)
      }
    }

    prove every at in 0..@size {
      if strip_of(at) == strip { is_key(@keys[at], @patterns, @first, at, none) }
    } by {
      least_is_key(@keys[at], @patterns, @first, at)
    }
  }
}

// Marks a lane where the leader isn't the cheapest. No real key is this high.
const beaten = u32.max_value()

// Fills the keys if `leader` is the cheapest process in every lane, and returns whether it is. This
// is quicker, since the lanes needn't keep track of which of the others costs least.
simd fn Grid.fill_keys_if_led(edit self, leader: Size) -> Bool {
  require leader < @heads.size, @heads.size >= 2
  proved require are_heads(@heads, @patterns, @first, @size)
  claim if result { @is_done_before(strip_count, leader) }

  cent = u16(1 << @patterns.low_bits)
  low = u32(cent - 1)
  position = u32(leader)
  first_rival = if leader == 0 { 1 } else { 0 }
  for strip in 0..strip_count {
    // The leader wins a tie with a later process, so those are a cent behind.
    _ = @cost_strip(first_rival, strip, if leader == 0 { cent } else { 0 }, (_, cost) => cost)
    prove every at in 0..@size {
      if strip_of(at) == strip {
        shows_rivals(@keys[at], @patterns, @first, at, leader, first_rival + 1)
      }
    } by {
      sum_is_right(@heads, @patterns, @first, @size, at, first_rival, leader == 0)
      first_rival_shows(@sum(first_rival, at, leader == 0), @patterns, @first, at, leader)
    }

    for rival in first_rival + 1..@heads.size {
      invariant @is_done_before(strip, leader) and @shows_rivals(strip, leader, rival)

      if rival == leader {
        prove every at in 0..@size {
          if strip_of(at) == strip {
            shows_rivals(@keys[at], @patterns, @first, at, leader, rival + 1)
          }
        } by {
          leader_is_no_rival(@keys[at], @patterns, @first, at, leader)
        }

        continue
      }

      spec before = @keys
      _ = @cost_strip(
        rival,
        strip,
        if rival > leader { cent } else { 0 },
        (least, cost) => min(least, cost),
      )
      prove every at in 0..@size {
        if strip_of(at) == strip {
          shows_rivals(@keys[at], @patterns, @first, at, leader, rival + 1)
        }
      } by {
        sum_is_right(@heads, @patterns, @first, @size, at, rival, rival > leader)
        next_rival_shows(
          before[at],
          @sum(rival, at, rival > leader),
          @patterns,
          @first,
          at,
          leader,
          rival,
        )
      }
    }

    spec rivals = @keys
    highest = @cost_strip(leader, strip, 0, (least, cost) => {
      if least <= (cost | low) { beaten } else { (cost & ~low) | position }
    })

    if highest == beaten { return false }

    prove every at in 0..@size {
      if strip_of(at) == strip { is_key(@keys[at], @patterns, @first, at, leader) }
    } by {
      sum_is_right(@heads, @patterns, @first, @size, at, leader, false)
      unbeaten_is_key(rivals[at], @sum(leader, at, false), @patterns, @first, at, leader)
    }
  }

  true
}

// Says whether the costs in the block of `at` are exact up to there. If not, their keys were too
// large for the lanes, and mean nothing. More never costs less, so only the last has to be tested.
pub fn Grid.is_exact(self, at: Size) -> Bool {
  require at < @size
  claim if @is_right() and result { @knows(at / block_size * block_size, at + 1) } by {
    prove every place in at / block_size * block_size..at + 1 { @knows_place(place) } by {
      earlier_key_fits(@keys[place], @keys[at], @patterns, @first, place, at, @leader)
      fitting_key_is_known(self, place)
    }
  }

  Int(@keys[at]) >> @patterns.low_bits < ceiling(@patterns.low_bits)
}

pub fn Grid.process(self, at: Size) -> Size {
  require at < @size
  claim result == @process_at(at)

  Int(@keys[at]) % most_processes
}

pub fn Grid.cost(self, at: Size) -> Int {
  require at < @size
  claim if @knows_place(at) { result == cost.cheapest(@job().processes, @first + at).cost }

  floor = @floors[at / block_size].to_int() else panic("a cost is whole")
  floor + (Int(@keys[at]) >> @patterns.low_bits)
}

// Unpacks the keys of the block that begins at `start`. It has to be exact.
pub simd fn Grid.copy_block(self, start: Size, edit block: Block) {
  require start < @size, start % block_size == 0
  claim block.first == @first + start and block.size == min(block_size, @size - start)
  claim if @knows(start, start + block.size) { block.is_right(@job()) } by {
    prove every k in 0..block.size {
      lanes.is_cheapest(@job(), block.first + k, block.costs[k], block.processes[k])
    } by {
      known_is_cheapest(self, start + k)
    }
  }

  block.first = @first + start
  block.size = min(block_size, @size - start)
  floor = @floors[start / block_size]
  low_bits = @patterns.low_bits
  keys = @keys[start..start + block_size]
  for k in 0..block_size { block.costs[k] = floor + F64(Int(keys[k]) >> low_bits) }
  for k in 0..block_size { block.processes[k] = Int(keys[k]) % most_processes }
}

// Costs all of a job's quantities, in the narrowest lanes that hold them, and passes on a block at
// a time.
pub fn each_block<E>(job: Job, visit: fn(Block) fails E) {
  patterns =
    Patterns.of(job) else return lanes.each_block(job, job.min_quantity, job.max_quantity, visit)

  var grid = Grid(patterns), block = Block {}
  for first in job.min_quantity..=job.max_quantity by grid_size {
    grid.fill(first, min(grid_size, job.max_quantity - first + 1))
    for start in 0..grid.size by block_size {
      last = min(start + block_size, grid.size) - 1
      if grid.is_exact(last) {
        grid.copy_block(start, edit block)
        visit(block)
      } else {
        lanes.each_block(job, first + start, first + last, visit)
      }
    }
  }
}

// Returns the first place from `start` whose process has no bit in `known`, or else `end`.
simd fn Grid.find_other(self, start: Size, end: Size, known: u32) -> Size {
  require start <= end <= @size
  claim start <= result <= end
  claim every at in start..result { has_bit(known, @process_at(at)) }

  keys = @keys[..end]
  var at = start
  while at + 64 <= end {
    others = masks.bitmask_x64(k => is_other(keys[at + k], known))
    if others != 0 { return at + masks.first_set_bit(others) }
    at += 64
  }

  while at < end and not is_other(keys[at], known) { at += 1 }
  at
}

inline fn is_other(key: u32, known: u32) -> Bool {
  claim result == not has_bit(known, key % most_processes)

  ((known >> Int(key & 31)) & 1) == 0
}

// Returns where the run of one process that begins at `start` ends, or `end` if it gets that far.
pub fn Grid.run_end(self, start: Size, end: Size) -> Size {
  require start < end <= @size
  claim start < result <= end
  claim if @is_right() {
    every at in start..result { @process_at(at) == @process_at(start) }
  }

  prove every other: Int {
    has_bit(u32(1) << @process_at(start), other) == (other == @process_at(start))
  }

  if @leader is not none { end } else { @find_other(start + 1, end, u32(1) << @process(start)) }
}

// Returns where the run that ends at `end` begins, or `start` if it goes back that far.
pub fn Grid.run_start(self, start: Size, end: Size) -> Size {
  require start < end <= @size
  claim start <= result < end
  claim every at in result..end { @process_at(at) == @process_at(end - 1) }

  last = @keys[end - 1]
  other = @keys[start..end].find_last_where(key => (key ^ last) % most_processes != 0)
  start + (other else -1) + 1
}

// Returns where the process at `start` stops being the cheapest for the last time before `end`.
pub fn Grid.last_run_end(self, start: Size, end: Size) -> Size {
  require start < end <= @size
  claim start < result <= end

  first = @keys[start]
  last = @keys[start..end].find_last_where(key => (key ^ first) % most_processes == 0)
  start + (last else panic("it's the cheapest at `start`")) + 1
}

// Returns the processes that are cheapest from `start` up to `end`, in the order that they first
// are.
pub fn Grid.processes(self, start: Size, end: Size) -> List<Size> {
  require start <= end <= @size
  claim every process: Size {
    result.has(process) == any at in start..end { @process_at(at) == process }
  }

  var found = List<Size>(), known: u32 = 0, at = start
  while at < end {
    invariant start <= at <= end
    invariant every process: Size { found.has(process) == has_bit(known, process) }
    invariant every done in start..at { has_bit(known, @process_at(done)) }
    invariant every process in found {
      any done in start..at { @process_at(done) == process }
    }

    found.push(@process(at))
    known |= u32(1) << @process(at)
    at = @find_other(at + 1, end, known)
  }

  found
}
