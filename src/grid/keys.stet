// Fills a grid's keys from its heads, a strip at a time. Nearly all of a scan's time is spent here.
part of grid

// Returns the blocks in use as two masks: those that are smooth, and those that are rough.
inline fn Heads.sort_blocks(self, size: GridSize, low_bits: LowBits) -> (u32, u32) {
  claim every block in 0..block_count {
    has_bit(result.0, block) == (block * block_size < size and not is_rough(@base[block], low_bits))
      and has_bit(result.1, block)
        == (block * block_size < size and is_rough(@base[block], low_bits))
  }

  rough = masks.bitmask_x32(block => (@base[block] & (u32(1 << low_bits) - 1)) == 0)
  used = u32((1 << size.ceil_div(block_size)) - 1)

  (used & ~rough, used & rough)
}

inline fn take_block(edit blocks: u32) -> masks.Lane32 {
  require blocks != 0
  claim has_bit(old blocks, result)
  claim every block in 0..block_count {
    has_bit(blocks, block) == (has_bit(old blocks, block) and block != result)
  } by {
    lowest_bit_is_taken(old blocks, block)
  }

  lowest = blocks.trailing_zeros()
  blocks &= blocks - 1
  lowest
}

type StripCost = u32 where it <= largest_term + 0xffff

// A strip's busiest tables, as the lanes add and compare them. What's worked out like this stays in
// registers, where what's only copied would be read again for each block.
type Tables {
  handicap: ProofOnly<u16>,
  cost: [StripCost; strip_size],
  extra: [Term; strip_size],
  start: [F32; strip_size],
  sheet: [F32; strip_size],
}

inline fn Tables.new(strip: Strip, handicap: u16) -> Tables {
  claim result.handicap == handicap and result.are_for(strip)

  var cost = [StripCost(0); strip_size], extra = [Term(0); strip_size]
  var start = [F32(0); strip_size], sheet = [F32(0); strip_size]
  for k in 0..strip_size {
    cost[k] = strip.cost[k] + handicap
    extra[k] = max(strip.extra_cost[k], strip.cost[k]) - strip.cost[k]
    (start[k], sheet[k]) = (F32(strip.start[k]), F32(strip.sheet[k]))
  }

  Tables { handicap: proof_only(handicap), cost, extra, start, sheet }
}

// Does the work of `cost_strip` for the blocks that have a bit in `blocks`, and raises `highest` to
// the lanes that it sets. `are_rough` has to be a literal, so that inlining gives the smooth blocks
// a loop of their own, without the comparisons that they don't need.
inline fn Grid.cost_blocks(
  edit self,
  process: Size,
  strip_at: Size,
  tables: Tables,
  blocks: u32,
  are_rough: Bool,
  edit highest: [u32; strip_size],
  keep: fn(u32, u32) -> u32,
) {
  require strip_at < strip_count, process < @heads.size
  proved require @patterns.each[process].strips.size == strip_count,
    tables.are_for(@patterns.each[process].strips[strip_at]),
    every block in 0..block_count {
      if has_bit(blocks, block) {
        is_rough(@heads[process].base[block], @patterns.low_bits) == are_rough
      }
    }

  spec sums = Sums {
    heads: (old @heads)[process],
    pattern: (old @patterns).each[process],
    low_bits: (old @patterns).low_bits,
    handicap: tables.handicap,
  }

  claim every k in 0..strip_size { highest[k] >= (old highest)[k] }
  claim every at in 0..grid_size {
    if strip_of(at) == strip_at and has_bit(blocks, at / block_size) {
      @keys[at] == keep((old @keys)[at], sums.at(at)) and @keys[at] <= highest[at % strip_size]
    } else {
      @keys[at] == (old @keys)[at]
    }
  }

  pattern = @patterns.each[process]
  strip = pattern.strips[strip_at]
  heads = @heads[process]
  edit keys = @keys[..grid_size]
  (sheet_cost, cent) = (pattern.sheet_cost, u32(1 << @patterns.low_bits))
  var left = blocks
  while left != 0 {
    invariant every block in 0..block_count {
      if has_bit(left, block) { has_bit(blocks, block) }
    }

    invariant every at in 0..grid_size {
      if strip_of(at) == strip_at
          and has_bit(blocks, at / block_size)
          and not has_bit(left, at / block_size) {
        keys[at] == keep((old @keys)[at], sums.at(at)) and keys[at] <= highest[at % strip_size]
      } else {
        keys[at] == (old @keys)[at]
      }
    }

    block = take_block(edit left)
    spec from = block * block_size + strip_at * strip_size
    edit kept = keys.chunk(block * strip_count + strip_at, strip_size)
    spec before = kept
    spec lower = highest
    for k in 0..strip_size {
      invariant every j in 0..strip_size {
        highest[j] >= lower[j]
          and if j < k {
            kept[j] == keep(before[j], sums.at(from + j)) and kept[j] <= highest[j]
          } else {
            kept[j] == before[j]
          }
      }

      is_extra = tables.start[k] > heads.start[block]
      var sum: u32 = heads.base[block] + tables.cost[k]
      sum = if is_extra { sum + tables.extra[k] } else { sum }
      sum = if tables.sheet[k] > heads.sheet[block] { sum + sheet_cost } else { sum }
      if are_rough {
        machine = if is_extra { strip.extra_machine[k] } else { strip.machine[k] }
        sum = if strip.tool[k] > heads.tool[block] { sum + pattern.tool_cost } else { sum }
        sum = if machine > heads.machine[block] { sum + cent } else { sum }
      }

      proof place_is_found(block, strip_at, k)
      prove sum == sums.at(from + k)
      kept[k] = keep(kept[k], sum)
      highest[k] = max(highest[k], kept[k])
    }
  }
}

// Costs one strip of each block by one process, with `handicap` added, and sets each lane to
// `keep(lane, cost)`. The cost's low bits mean nothing. Returns the highest lane that it has set.
inline fn Grid.cost_strip(
  edit self,
  process: Size,
  strip_at: Size,
  handicap: u16,
  keep: fn(u32, u32) -> u32,
) -> u32 {
  require strip_at < strip_count, process < @heads.size
  claim every at in 0..grid_size {
    if is_in_strip(at, strip_at, @size) {
      sum = lane_sum(@heads[process], @patterns.each[process], @patterns.low_bits, at, handicap)
      @keys[at] == keep((old @keys)[at], sum) and @keys[at] <= result
    } else {
      @keys[at] == (old @keys)[at]
    }
  }

  pattern = @patterns.each[process]
  tables = Tables(pattern.strips[strip_at], handicap)
  (smooth, rough) = @heads[process].sort_blocks(@size, @patterns.low_bits)

  var highest = [u32(0); strip_size]
  @cost_blocks(process, strip_at, tables, smooth, false, edit highest, keep)
  @cost_blocks(process, strip_at, tables, rough, true, edit highest, keep)

  var most: u32 = 0
  for k in 0..strip_size {
    invariant every j in 0..k { highest[j] <= most }

    most = max(most, highest[k])
  }

  most
}

simd fn Grid.fill_keys(edit self) {
  proved require are_heads(@heads, @patterns, @first, @size)
  claim @is_done_before(strip_count, none)

  cents_only = ~u32((1 << @patterns.low_bits) - 1)
  for strip in 0..strip_count {
    _ = @cost_strip(0, strip, 0, (_, cost) => cost & cents_only)
    prove every at in 0..@size {
      if strip_of(at) == strip { is_least(@keys[at], @patterns, @first, at, 1) }
    } by {
      sum_is_right(@heads, @patterns, @first, @size, at, 0, false)
      least_starts(@sum(0, at, false), @patterns, @first, at)
    }

    for process in 1..@heads.size {
      invariant @is_done_before(strip, none) and @has_least(strip, process)

      spec before = @keys
      position = u32(process)
      _ = @cost_strip(process, strip, 0, (key, cost) => min(key, (cost & cents_only) | position))
      prove every at in 0..@size {
        if strip_of(at) == strip { is_least(@keys[at], @patterns, @first, at, process + 1) }
      } by {
        sum_is_right(@heads, @patterns, @first, @size, at, process, false)
        least_falls(before[at], @sum(process, at, false), @patterns, @first, at, process)
      }
    }

    prove every at in 0..@size {
      if strip_of(at) == strip { is_key(@keys[at], @patterns, @first, at, none) }
    } by {
      least_is_key(@keys[at], @patterns, @first, at)
    }
  }
}

// Marks a lane where the leader isn't the cheapest. No real key is this high.
const beaten = u32.max_value()

// Fills the keys if `leader` is the cheapest process in every lane, and returns whether it is. This
// is quicker, since the lanes needn't keep track of which of the others costs least.
simd fn Grid.fill_keys_if_led(edit self, leader: Size) -> Bool {
  require leader < @heads.size, @heads.size >= 2
  proved require are_heads(@heads, @patterns, @first, @size)
  claim if result { @is_done_before(strip_count, leader) }

  cent = u16(1 << @patterns.low_bits)
  low = u32(cent - 1)
  position = u32(leader)
  first_rival = if leader == 0 { 1 } else { 0 }
  for strip in 0..strip_count {
    // The leader wins a tie with a later process, so those are a cent behind.
    _ = @cost_strip(first_rival, strip, if leader == 0 { cent } else { 0 }, (_, cost) => cost)
    prove every at in 0..@size {
      if strip_of(at) == strip {
        shows_rivals(@keys[at], @patterns, @first, at, leader, first_rival + 1)
      }
    } by {
      sum_is_right(@heads, @patterns, @first, @size, at, first_rival, leader == 0)
      first_rival_shows(@sum(first_rival, at, leader == 0), @patterns, @first, at, leader)
    }

    for rival in first_rival + 1..@heads.size {
      invariant @is_done_before(strip, leader) and @shows_rivals(strip, leader, rival)

      if rival == leader {
        prove every at in 0..@size {
          if strip_of(at) == strip {
            shows_rivals(@keys[at], @patterns, @first, at, leader, rival + 1)
          }
        } by {
          leader_is_no_rival(@keys[at], @patterns, @first, at, leader)
        }

        continue
      }

      spec before = @keys
      _ = @cost_strip(
        rival,
        strip,
        if rival > leader { cent } else { 0 },
        (least, cost) => min(least, cost),
      )
      prove every at in 0..@size {
        if strip_of(at) == strip {
          shows_rivals(@keys[at], @patterns, @first, at, leader, rival + 1)
        }
      } by {
        sum_is_right(@heads, @patterns, @first, @size, at, rival, rival > leader)
        next_rival_shows(
          before[at],
          @sum(rival, at, rival > leader),
          @patterns,
          @first,
          at,
          leader,
          rival,
        )
      }
    }

    spec rivals = @keys
    highest = @cost_strip(leader, strip, 0, (least, cost) => {
      if least <= (cost | low) { beaten } else { (cost & ~low) | position }
    })

    if highest == beaten { return false }

    prove every at in 0..@size {
      if strip_of(at) == strip { is_key(@keys[at], @patterns, @first, at, leader) }
    } by {
      sum_is_right(@heads, @patterns, @first, @size, at, leader, false)
      unbeaten_is_key(rivals[at], @sum(leader, at, false), @patterns, @first, at, leader)
    }
  }

  true
}
