// Which lanes `cost_strip` has set, as it goes through its blocks.
part of grid

spec fn has_bit(blocks: u32, block: Int) -> Bool {
  opaque
  0 <= block < block_count and ((blocks >> block) & 1) == 1
}

spec fn strip_of(at: Int) -> Int { at / strip_size % strip_count }

// Says that a place is in this strip, and in a block that has some of the grid's quantities.
spec fn is_in_strip(at: Int, strip: Int, size: Int) -> Bool {
  strip_of(at) == strip and at / block_size * block_size < size
}

// Says that the tables are this strip's, with their handicap added to each cost.
spec fn Tables.are_for(self, strip: Strip) -> Bool {
  every k in 0..strip_size {
    @cost[k] == strip.cost[k] + @handicap
      and @extra[k] == max(strip.extra_cost[k], strip.cost[k]) - strip.cost[k]
      and identical(@start[k], F32(strip.start[k]))
      and identical(@sheet[k], F32(strip.sheet[k]))
  }
}

// What one call of `cost_strip` should add up at each place.
spec data Sums { heads: Heads, pattern: Pattern, low_bits: LowBits, handicap: u16 }

spec fn Sums.at(self, at: Int) -> u32 { lane_sum(@heads, @pattern, @low_bits, at, @handicap) }

proof fn place_is_found(block: Int, strip: Int, k: Int) {
  require block >= 0, 0 <= strip < strip_count, 0 <= k < strip_size

  spec at = block * block_size + strip * strip_size + k
  claim at / block_size == block and strip_of(at) == strip and at % strip_size == k
}

proof fn lowest_bit_is_taken(blocks: u32, block: Int) {
  require blocks != 0, 0 <= block < block_count
  claim has_bit(blocks, blocks.trailing_zeros())
  claim has_bit(blocks & (blocks - 1), block)
    == (has_bit(blocks, block) and block != blocks.trailing_zeros())
}
