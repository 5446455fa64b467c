// Which lanes `cost_strip` has set, as it goes through its rows.
part of grid

spec fn has_bit(rows: u32, row: Int) -> Bool {
  opaque
  0 <= row < row_count and ((rows >> row) & 1) == 1
}

spec fn strip_of(at: Int) -> Int { at / strip_size % strip_count }

// Says that a place is in this strip, and in a row that has some of the grid's quantities.
spec fn is_in_strip(at: Int, strip: Int, size: Int) -> Bool {
  strip_of(at) == strip and at / row_size * row_size < size
}

// What one call of `cost_strip` should add up at each place.
spec data Sums { heads: Heads, pattern: Pattern, low_bits: LowBits, handicap: u16 }

spec fn Sums.at(self, at: Int) -> u32 { lane_sum(@heads, @pattern, @low_bits, at, @handicap) }

proof fn place_is_found(row: Int, strip: Int, k: Int) {
  require row >= 0, 0 <= strip < strip_count, 0 <= k < strip_size

  spec at = row * row_size + strip * strip_size + k
  claim at / row_size == row and strip_of(at) == strip and at % strip_size == k
}

proof fn lowest_bit_is_taken(rows: u32, row: Int) {
  require rows != 0, 0 <= row < row_count
  claim has_bit(rows, rows.trailing_zeros())
  claim has_bit(rows & (rows - 1), row) == (has_bit(rows, row) and row != rows.trailing_zeros())
}

proof fn no_bit_is_set() {
  claim every row: Int { not has_bit(0, row) }
}
