// Finds the runs of one cheapest process in a grid that's been filled.
part of grid

// Returns the first place from `start` whose process has no bit in `known`, or else `end`.
simd fn Grid.find_other(self, start: Size, end: Size, known: u32) -> Size {
  require start <= end <= @size
  claim start <= result <= end
  claim every at in start..result { has_bit(known, @process_at(at)) }

  keys = @keys[..end]
  var at = start
  while at + 64 <= end {
    others = masks.bitmask_x64(k => is_other(keys[at + k], known))
    if others != 0 { return at + masks.first_set_bit(others) }
    at += 64
  }

  while at < end and not is_other(keys[at], known) { at += 1 }
  at
}

inline fn is_other(key: u32, known: u32) -> Bool {
  claim result == not has_bit(known, key % most_processes)

  ((known >> Int(key % most_processes)) & 1) == 0
}

// Returns where the run of one process that begins at `start` ends, or `end` if it gets that far.
pub fn Grid.run_end(self, start: Size, end: Size) -> Size {
  require start < end <= @size
  claim start < result <= end
  claim if @is_right() {
    every at in start..result { @process_at(at) == @process_at(start) }
  }

  prove every other: Int {
    has_bit(u32(1) << @process_at(start), other) == (other == @process_at(start))
  }

  if @leader is not none { end } else { @find_other(start + 1, end, u32(1) << @process(start)) }
}

// Returns where the run that ends at `end` begins, or `start` if it goes back that far.
pub fn Grid.run_start(self, start: Size, end: Size) -> Size {
  require start < end <= @size
  claim start <= result < end
  claim every at in result..end { @process_at(at) == @process_at(end - 1) }

  last = @keys[end - 1]
  other = @keys[start..end].find_last_where(key => (key ^ last) % most_processes != 0)
  start + (other else -1) + 1
}

// Returns where the process at `start` stops being the cheapest for the last time before `end`.
pub fn Grid.last_run_end(self, start: Size, end: Size) -> Size {
  require start < end <= @size
  claim start < result <= end

  first = @keys[start]
  last = @keys[start..end].find_last_where(key => (key ^ first) % most_processes == 0)
  start + (last else panic("it's the cheapest at `start`")) + 1
}

// Returns the processes that are cheapest from `start` up to `end`, in the order that they first
// are.
pub fn Grid.processes(self, start: Size, end: Size) -> List<Size> {
  require start <= end <= @size
  claim every process: Size {
    result.has(process) == any at in start..end { @process_at(at) == process }
  }

  var found = List<Size>(), known: u32 = 0, at = start
  while at < end {
    invariant start <= at <= end
    invariant every process: Size { found.has(process) == has_bit(known, process) }
    invariant every done in start..at { has_bit(known, @process_at(done)) }
    invariant every process in found {
      any done in start..at { @process_at(done) == process }
    }

    found.push(@process(at))
    known |= u32(1) << @process(at)
    at = @find_other(at + 1, end, known)
  }

  found
}
