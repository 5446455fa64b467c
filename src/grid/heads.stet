// Costs the first order of each block in F64s, for the 32-bit lanes to count on from.
part of grid

// Each block's first order by one process. `start`, `sheet`, `tool` and `machine` are the room that
// it leaves, and a half, which keeps them clear of a remainder that just fits. Most blocks are
// smooth: they need no new tool, and their Carry can round them up.
type Heads {
  cost: [F64; block_count] = [0.0; block_count],
  fraction: [F64; block_count] = [0.0; block_count],  // 0 if the block is rough
  base: [Term; block_count] = [0; block_count],       // the cost above the floor, and the fraction
  start: [F32; block_count] = [0.0; block_count],
  sheet: [F32; block_count] = [0.0; block_count],
  tool: [F32; block_count] = [0.0; block_count],
  machine: [F32; block_count] = [0.0; block_count],
}

const block_offsets: [F64; block_count] = all_block_offsets()

fn all_block_offsets() -> [F64; block_count] {
  var offsets = [0.0; block_count]
  for block in 0..block_count { offsets[block] = F64(block * block_size) }
  offsets
}

// The loop is only vectorized if it fills local arrays.
inline fn Heads.fill(edit self, patterns: Patterns, process: Size, first: Quantity) {
  require process < patterns.each.size
  claim every block in 0..block_count {
    if first + block * block_size <= patterns.job.max_quantity {
      @has_block(patterns, process, first, block)
    }
  }

  Pattern { recipe, carry, tool_reach, .. } = patterns.each[process]
  var cost = [0.0; block_count], fraction = [0.0; block_count]
  var start = [F32(0); block_count], sheet = [F32(0); block_count]
  var tool = [F32(0); block_count], machine = [F32(0); block_count]
  for block in 0..block_count {
    quantity = F64(first) + block_offsets[block]
    proof if first + block * block_size <= patterns.job.max_quantity {
      block_offset_is_exact(first, block)
      head_is_right(patterns, process, first + block * block_size, quantity)
    }

    cost[block] = settle(recipe.cost(quantity))
    start[block] = F32(recipe.start_room(quantity) + 0.5)
    sheet[block] = F32(recipe.sheet_room(quantity) + 0.5)
    tool[block] = F32(recipe.tool_room(quantity) + 0.5)
    machine[block] = F32(recipe.machine_room(quantity) + 0.5)
    carried = carry.start(recipe.machine_room(quantity))
    fraction[block] = if recipe.tool_room(quantity) < F64(tool_reach) { 0.0 } else { carried }
  }

  (@cost, @fraction) = (cost, fraction)
  (@start, @sheet, @tool, @machine) = (start, sheet, tool, machine)
}

simd fn Grid.fill_heads(edit self) {
  claim are_heads(@heads, @patterns, @first, @size)
  claim are_floors(@floors, @patterns.job, @first, @size, @heads.size)

  var floors = [F64.infinity(); block_count]
  prove every block in 0..block_count {
    if block * block_size < @size {
      is_floor(@patterns.job, @first + block * block_size, 0, floors[block])
    }
  } by {
    floor_starts(@patterns.job, @first + block * block_size)
  }

  for process in 0..@heads.size {
    invariant every done in 0..process {
      every block in 0..block_count {
        if block * block_size < @size { @heads[done].has_block(@patterns, done, @first, block) }
      }
    }

    edit heads = @heads[process]
    heads.fill(@patterns, process, @first)
    for block in 0..block_count {
      invariant every other in 0..block_count {
        if other * block_size < @size {
          is_floor(
            @patterns.job,
            @first + other * block_size,
            process + Int(other < block),
            floors[other],
          )
        }
      }

      proof if block * block_size < @size {
        floor_falls(@patterns, process, @first, block, heads, floors[block])
      }

      floors[block] = if heads.cost[block] < floors[block] {
        heads.cost[block]
      } else {
        floors[block]
      }
    }
  }

  for process in 0..@heads.size {
    @heads[process].set_bases(@patterns, process, @first, @size, floors)
  }

  @floors = floors
}

inline fn Heads.set_bases(
  edit self,
  patterns: Patterns,
  process: Size,
  first: Quantity,
  size: GridSize,
  floors: [F64; block_count],
) {
  proved require are_floors(floors, patterns.job, first, size, patterns.each.size)
  proved require every block in 0..block_count {
    if block * block_size < size { @has_block(patterns, process, first, block) }
  }

  claim every block in 0..block_count {
    if block * block_size < size {
      @has_block(patterns, process, first, block)
        and is_base(patterns, process, first + block * block_size, @base[block])
    }
  }

  cent = F64(1 << patterns.low_bits)
  most = F64(ceiling(patterns.low_bits))
  for block in 0..block_count {
    proof if block * block_size < size {
      base_is_right(patterns, process, first, block, old self, floors[block])
    }

    above = @cost[block] - floors[block]
    base = (if above < most { above } else { most }).mul_add(cent, @fraction[block]) + 0.5
    @base[block] = u32(base.to_int_clamped(0, largest_term))  // A guard isn't vectorized.
  }
}
