// Why the key that's left in a lane is the cheapest process and its cost.
part of grid

spec fn is_place(patterns: Patterns, first: Quantity, at: Int) -> Bool {
  0 <= at < grid_size and first + at <= patterns.job.max_quantity
}

spec fn best_at(patterns: Patterns, first: Quantity, at: Int) -> Size {
  require is_place(patterns, first, at)

  cost.cheapest(patterns.job.processes, first + at).process
}

// Says that a lane holds a process's cost at this place, and `behind` more.
spec fn is_sum(
  lane: u32,
  patterns: Patterns,
  first: Quantity,
  at: Int,
  process: Size,
  behind: Int,
) -> Bool {
  opaque
  is_place(patterns, first, at)
    and process < patterns.each.size
    and holds(lane, above_floor(patterns.job, process, first, at) + behind, patterns.low_bits)
}

// Says that a lane has the least key of the first `tried` processes, as far as that matters.
spec fn is_least(key: u32, patterns: Patterns, first: Quantity, at: Int, tried: Int) -> Bool {
  opaque
  if not is_place(patterns, first, at) { return false }

  (best, low_bits) = (best_at(patterns, first, at), patterns.low_bits)
  least = above_floor(patterns.job, best, first, at)
  cents = Int(key) >> low_bits
  if least >= ceiling(low_bits) { return cents >= ceiling(low_bits) }
  if tried > best {
    cents == least and key % most_processes == best and key % (1 << low_bits) == best
  } else {
    cents > least
  }
}

// Says that if one of the first `tried` processes beats the leader, this lane is low enough to show
// it.
spec fn shows_rivals(
  lane: u32,
  patterns: Patterns,
  first: Quantity,
  at: Int,
  leader: Size,
  tried: Int,
) -> Bool {
  opaque
  if not is_place(patterns, first, at) { return false }

  best = best_at(patterns, first, at)
  needed = above_floor(patterns.job, best, first, at) + Int(best > leader)
  best >= tried
    or best == leader
    or needed >= ceiling(patterns.low_bits)
    or Int(lane) >> patterns.low_bits <= needed
}

// Says that a key has the cheapest process and its cost. If it's too large to, so is that cost, or
// else the leader's.
spec fn is_key(key: u32, patterns: Patterns, first: Quantity, at: Int, leader: Size?) -> Bool {
  opaque
  if not is_place(patterns, first, at) { return false }

  (best, most) = (best_at(patterns, first, at), ceiling(patterns.low_bits))
  least = above_floor(patterns.job, best, first, at)
  cents = Int(key) >> patterns.low_bits
  if leader is some(process) and key % most_processes != process { return false }
  if cents < most { return cents == least and key % most_processes == best }
  least >= most
    or (leader is some(process)
      and process < patterns.each.size
      and above_floor(patterns.job, process, first, at) >= most)
}

proof fn sum_is_right(
  heads: [Heads],
  patterns: Patterns,
  first: Quantity,
  size: GridSize,
  at: Int,
  process: Size,
  is_behind: Bool,
) {
  require heads.size == patterns.each.size,
    process < heads.size,
    are_heads(heads, patterns, first, size)
  require 0 <= at < size, first + size - 1 <= patterns.job.max_quantity

  spec handicap = if is_behind { u16(1 << patterns.low_bits) } else { 0 }
  claim is_sum(
    lane_sum(heads[process], patterns.each[process], patterns.low_bits, at, handicap),
    patterns,
    first,
    at,
    process,
    Int(is_behind),
  )

  lane_is_right(patterns, process, heads[process], first, at, Int(is_behind), handicap)
}

proof fn best_is_least(patterns: Patterns, first: Quantity, at: Int, process: Size) {
  require is_place(patterns, first, at), process < patterns.each.size

  spec best = best_at(patterns, first, at)
  claim best < patterns.each.size
  claim above_floor(patterns.job, process, first, at)
    >= above_floor(patterns.job, best, first, at) + Int(process < best)
}

spec fn keyed(lane: u32, low_bits: LowBits, process: u32) -> u32 {
  (lane & ~u32((1 << low_bits) - 1)) | process
}

proof fn key_has_parts(lane: u32, low_bits: LowBits, process: u32) {
  require process < most_processes

  spec key = keyed(lane, low_bits, process)
  claim Int(key) >> low_bits == Int(lane) >> low_bits
  claim key % most_processes == process and key % (1 << low_bits) == process
}

proof fn keys_compare(a: u32, b: u32, low_bits: LowBits) {
  spec (a_cents, b_cents) = (Int(a) >> low_bits, Int(b) >> low_bits)
  claim (a <= b)
    == (a_cents < b_cents or (a_cents == b_cents and a % (1 << low_bits) <= b % (1 << low_bits)))

  claim (a <= (b | u32((1 << low_bits) - 1))) == (a_cents <= b_cents)
}

proof fn least_starts(sum: u32, patterns: Patterns, first: Quantity, at: Int) {
  require is_sum(sum, patterns, first, at, 0, 0)
  claim is_least(sum & ~u32((1 << patterns.low_bits) - 1), patterns, first, at, 1)

  key_has_parts(sum, patterns.low_bits, 0)
}

proof fn least_falls(
  key: u32,
  sum: u32,
  patterns: Patterns,
  first: Quantity,
  at: Int,
  process: Size,
) {
  require is_sum(sum, patterns, first, at, process, 0),
    is_least(key, patterns, first, at, process),
    process < most_processes

  spec offer = keyed(sum, patterns.low_bits, u32(process))
  claim is_least(min(key, offer), patterns, first, at, process + 1)

  best_is_least(patterns, first, at, process)
  key_has_parts(sum, patterns.low_bits, u32(process))
  keys_compare(key, offer, patterns.low_bits)
}

proof fn least_is_key(key: u32, patterns: Patterns, first: Quantity, at: Int) {
  require is_least(key, patterns, first, at, patterns.each.size)
  claim is_key(key, patterns, first, at, none)
}

proof fn first_rival_shows(sum: u32, patterns: Patterns, first: Quantity, at: Int, leader: Size) {
  spec rival = Int(leader == 0)

  require is_sum(sum, patterns, first, at, rival, rival)

  claim shows_rivals(sum, patterns, first, at, leader, rival + 1)
}

proof fn next_rival_shows(
  lane: u32,
  sum: u32,
  patterns: Patterns,
  first: Quantity,
  at: Int,
  leader: Size,
  rival: Size,
) {
  require shows_rivals(lane, patterns, first, at, leader, rival),
    is_sum(sum, patterns, first, at, rival, Int(rival > leader))
  claim shows_rivals(min(lane, sum), patterns, first, at, leader, rival + 1)

  keys_compare(lane, sum, patterns.low_bits)
}

proof fn leader_is_no_rival(lane: u32, patterns: Patterns, first: Quantity, at: Int, leader: Size) {
  require shows_rivals(lane, patterns, first, at, leader, leader)
  claim shows_rivals(lane, patterns, first, at, leader, leader + 1)
}

proof fn unbeaten_is_key(
  lane: u32,
  sum: u32,
  patterns: Patterns,
  first: Quantity,
  at: Int,
  leader: Size,
) {
  require shows_rivals(lane, patterns, first, at, leader, patterns.each.size),
    is_sum(sum, patterns, first, at, leader, 0),
    leader < most_processes
  claim lane <= (sum | u32((1 << patterns.low_bits) - 1))
    or is_key(keyed(sum, patterns.low_bits, u32(leader)), patterns, first, at, leader)

  best_is_least(patterns, first, at, leader)
  key_has_parts(sum, patterns.low_bits, u32(leader))
  keys_compare(lane, sum, patterns.low_bits)
}

// These say what the keys are, once the strips before `strip` are done and it has been partly.
spec fn Grid.is_done_before(self, strip: Int, leader: Size?) -> Bool {
  every at in 0..@size {
    if strip_of(at) < strip { is_key(@keys[at], @patterns, @first, at, leader) }
  }
}

spec fn Grid.has_least(self, strip: Int, tried: Int) -> Bool {
  every at in 0..@size {
    if strip_of(at) == strip { is_least(@keys[at], @patterns, @first, at, tried) }
  }
}

spec fn Grid.shows_rivals(self, strip: Int, leader: Size, tried: Int) -> Bool {
  every at in 0..@size {
    if strip_of(at) == strip {
      shows_rivals(@keys[at], @patterns, @first, at, leader, tried)
    }
  }
}

spec fn Grid.sum(self, process: Size, at: Int, is_behind: Bool) -> u32 {
  require process < @heads.size

  lane_sum(
    @heads[process],
    @patterns.each[process],
    @patterns.low_bits,
    at,
    if is_behind { u16(1 << @patterns.low_bits) } else { 0 },
  )
}

// More never costs less, so a key that fits its lane vouches for those before it in the block.
proof fn earlier_key_fits(
  early: u32,
  late: u32,
  patterns: Patterns,
  first: Quantity,
  place: Int,
  at: Int,
  leader: Size?,
) {
  require at / block_size * block_size <= place <= at
  require is_key(early, patterns, first, place, leader), is_key(late, patterns, first, at, leader)
  require Int(late) >> patterns.low_bits < ceiling(patterns.low_bits)
  claim Int(early) >> patterns.low_bits < ceiling(patterns.low_bits)

  prove is_place(patterns, first, place) and is_place(patterns, first, at)
  prove place / block_size == at / block_size

  best = best_at(patterns, first, at)
  cost.more_never_costs_less(patterns.job.processes[best], first + place, first + at)
}

proof fn fitting_key_is_known(grid: Grid, at: Int) {
  require grid.is_right(),
    0 <= at < grid.size,
    Int(grid.keys[at]) >> grid.patterns.low_bits < ceiling(grid.patterns.low_bits)
  claim grid.knows_place(at)

  head = grid.first + at / block_size * block_size
  prove is_floor(grid.job(), head, grid.heads.size, grid.floors[at / block_size])
  prove is_key(grid.keys[at], grid.patterns, grid.first, at, grid.leader)
  cost.is_within_limit(grid.job(), grid.first + at)
  least = cost.cheapest(grid.job().processes, head).cost
  prove grid.floors[at / block_size] == F64(least)
}

proof fn known_is_cheapest(grid: Grid, at: Int) {
  require grid.knows_place(at)
  claim 0 <= at < grid.size
    and lanes.is_cheapest(
      grid.job(),
      grid.first + at,
      grid.floors[at / block_size] + F64(Int(grid.keys[at]) >> grid.patterns.low_bits),
      grid.process_at(at),
    )

  floor = grid.floors[at / block_size].to_int() else 0
  floats.addition_is_exact(
    grid.floors[at / block_size],
    floor,
    Int(grid.keys[at]) >> grid.patterns.low_bits,
  )
}

pub proof fn knows_processes(grid: Grid, start: Int, end: Int) {
  require grid.knows(start, end)
  claim every quantity: Quantity {
    if grid.first + start <= quantity < grid.first + end {
      cost.cheapest(grid.job().processes, quantity).process
        == grid.process_at(quantity - grid.first)
    }
  } by {
    prove grid.knows_place(quantity - grid.first)
  }
}
