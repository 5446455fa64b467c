// Goes through stretches of quantities, and keeps only what the price list needs to know.
part proofs/scan

import parallel
import ./charges { Charges }
import ./cost
import ./grid { Grid, grid_size, knows_processes }
import ./job { Job, Quantity }
import ./lanes
import ./margin { Charge, Price, is_lowest, lowest_price }
import ./pattern { Patterns, block_size }
import ./zones { Run, Zone, Zones, is_long, is_used }

// A core takes this many quantities at a time. A shorter range doesn't start any threads.
const piece_size = 1 << 18

pub type Engine = vector | plain

// Consecutive quantities that share a price, and what each order is charged on top of it.
pub data Stretch { first: Quantity, last: Quantity, charges: Charges = Charges {} }
  where first <= last

// `price` is the lowest unit price that earns the margin at every quantity that was scanned.
pub data Findings { price: Price, zones: Zones }

// Says that these are the findings of the job's quantities from `first` to `last`.
pub spec fn Findings.are_right(self, job: Job, first: Int, last: Int, charged: Charge) -> Bool {
  is_lowest(job, first, last, charged, @price) and @zones.describe(job, first, last)
}

fn Findings.append(edit self, later: Findings) {
  spec first = (old @zones).first()
  spec next = later.zones.first()
  spec last = later.zones.last()
  claim every job: Job {
    every charged: Charge {
      if (old self).are_right(job, first, next - 1, charged)
          and later.are_right(job, next, last, charged)
          and next <= last {
        @are_right(job, first, last, charged)
      }
    }
  }

  @price = max(@price, later.price)
  @zones.append(later.zones)
}

spec fn are_findings(found: [Findings], job: Job, stretches: [Stretch]) -> Bool {
  found.size == stretches.size and every at, stretch in stretches {
    found[at].are_right(job, stretch.first, stretch.last, stretch.charges.total())
  }
}

// Returns the findings of each stretch.
pub fn scan(job: Job, stretches: [Stretch], engine: Engine) -> List<Findings> {
  require stretches.all(stretch => stretch.last <= job.max_quantity)

  match engine {
    :vector => vector_scan(job, stretches, piece_size)
    :plain => plain_scan(job, stretches)
  }
}

fn plain_scan(job: Job, stretches: [Stretch]) -> List<Findings> {
  require stretches.all(stretch => stretch.last <= job.max_quantity)
  claim are_findings(result, job, stretches)

  stretches.map(
    stretch => plain_findings(job, stretch.first, stretch.last, stretch.charges.total())
  )
}

fn plain_findings(job: Job, first: Quantity, last: Quantity, charged: Charge) -> Findings {
  require first <= last <= job.max_quantity
  claim result.are_right(job, first, last, charged)

  var price: Price = 1, zones = Zones(first)
  for quantity in first..last + 1 {
    invariant is_lowest(job, first, quantity - 1, charged, price)
    invariant zones.describe(job, first, quantity - 1)

    best = cost.cheapest(job.processes, quantity)
    needed = lowest_price(best.cost, quantity, charged, job.min_margin_percent)
    proof margin.lowest_of_one(job, quantity, charged, best.cost)
    price = max(price, needed)
    zones.add(Run { first: quantity, last: quantity, process: best.process })
  }

  Findings { price, zones }
}

// Both scans are proved right. This adds that they merge short runs into the same zones, and that
// this one doesn't panic. It stands apart so that tests don't spend their time on what's proved.
fn vector_scan(job: Job, stretches: [Stretch], per_piece: Quantity) -> List<Findings> {
  require stretches.all(stretch => stretch.last <= job.max_quantity)
  tested claim same as plain_scan

  scan_in_pieces(job, stretches, per_piece)
}

// Each parallel loop has to wake the other cores, so there's just one for all the stretches.
fn scan_in_pieces(job: Job, stretches: [Stretch], per_piece: Quantity) -> List<Findings> {
  require stretches.all(stretch => stretch.last <= job.max_quantity)
  claim are_findings(result, job, stretches)

  patterns = Patterns.of(job)
  pieces = cut_into_pieces(stretches, per_piece)
  scanned = parallel.map(pieces, piece => scan_piece(job, patterns, piece))

  var found = stretches.map(stretch => Findings { price: 1, zones: Zones(stretch.first) })
  for at, piece in pieces {
    for place, part in piece {
      invariant are_found(found, job, stretches, part_before(pieces, at, place))

      found[part.stretch].append(scanned[at][place])
    }
  }

  found
}

fn scan_piece(job: Job, patterns: Patterns?, piece: [Part]) -> List<Findings> {
  proved require if patterns is some(suited) { suited.job == job }
  claim result.size == piece.size
  claim every at, part in piece {
    result[at].are_right(job, part.first, part.last, part.charged)
  }

  some(suited) =
    patterns else return piece.map(part => scan_wide(job, part.first, part.last, part.charged))

  var grid = Grid(suited), found = List<Findings>()
  for at, part in piece {
    invariant grid.job() == job and found.size == at

    found.push(scan_narrow(job, edit grid, part.first, part.last, part.charged))
  }

  found
}

// Some or all of the stretch at position `stretch`.
type Part { stretch: Size, first: Quantity, last: Quantity, charged: Charge }

// Returns pieces of `per_piece` quantities. A long stretch is in several, and short ones share one.
fn cut_into_pieces(stretches: [Stretch], per_piece: Quantity) -> List<List<Part>> {
  // The parts go through the stretches in order, and leave nothing out.
  claim are_in_order(result, stretches)
  claim every at in 0..stretches.size {
    reached(stretches, at, part_before(result, result.size, 0)) == stretches[at].last
  }

  var pieces = List<List<Part>>(), room = 0
  for at, stretch in stretches {
    var first: Int = stretch.first
    while first <= stretch.last {
      invariant are_in_order(pieces, stretches)
        and room >= 0
        and (room == 0 or not pieces.is_empty())
      invariant stands_at(stretches, part_before(pieces, pieces.size, 0), at, first - stretch.first)

      size = min(if room == 0 { per_piece } else { room }, stretch.last - first + 1)
      part = Part { stretch: at, first, last: first + size - 1, charged: stretch.charges.total() }
      if room == 0 {
        pieces.push([part])
        room = per_piece
      } else {
        pieces[pieces.size - 1].push(part)
      }

      first += size
      room -= size
    }
  }

  pieces
}

// Scans in 32-bit lanes, apart from any block whose costs are too far apart for them.
fn scan_narrow(
  job: Job,
  edit grid: Grid,
  first: Quantity,
  last: Quantity,
  charged: Charge,
) -> Findings {
  require first <= last <= job.max_quantity
  proved require grid.job() == job
  claim grid.job() == job and result.are_right(job, first, last, charged)

  var found = Findings { price: 1, zones: Zones(first) }, block = lanes.Block {}
  for grid_first in first..=last by grid_size {
    grid.fill(grid_first, min(grid_size, last - grid_first + 1))
    found.add_grid(job, proof_only(first), charged, grid, edit block)
  }

  found
}

fn Findings.add_grid(
  edit self,
  job: Job,
  first: ProofOnly<Int>,
  charged: Charge,
  grid: Grid,
  edit block: lanes.Block,
) {
  proved require grid.job() == job, grid.is_right(), @are_right(job, first, grid.first - 1, charged)
  claim @are_right(job, first, grid.first + grid.size - 1, charged)

  var zoned: Size = 0
  for start in 0..grid.size by block_size {
    invariant is_lowest(job, first, grid.first + start - 1, charged, @price)
    invariant zoned <= start
      and grid.knows(zoned, start)
      and @zones.describe(job, first, grid.first + zoned - 1)

    end = min(start + block_size, grid.size)
    (block_first, block_last) = (grid.first + start, grid.first + end - 1)
    prove (end - 1) / block_size * block_size == start
    if not grid.is_exact(end - 1) {
      add_runs(edit @zones, grid, zoned, start)
      @append(scan_wide(job, block_first, block_last, charged))
      zoned = end
    } else if lowest_price(grid.cost(end - 1), block_first, charged, job.min_margin_percent)
        > @price {
      grid.copy_block(start, edit block)
      @price = block.raise(job, first, charged, @price)
    } else {
      // Nothing in a block needs more than its highest cost would at its lowest quantity.
      proof margin.covers_the_worst(job, block_first, block_last, charged, @price)
      proof margin.lowest_stays(job, first, block_first, block_last, charged, @price)
    }
  }

  add_runs(edit @zones, grid, zoned, grid.size)
}

fn add_runs(edit zones: Zones, grid: Grid, start: Size, end: Size) {
  require start <= end <= grid.size
  proved require grid.is_right(), grid.knows(start, end)
  proved require zones.describe(grid.job(), zones.first(), grid.first + start - 1)
  claim zones.describe(grid.job(), (old zones).first(), grid.first + end - 1)

  var at = start
  while at < end {
    invariant start <= at <= end
      and zones.describe(grid.job(), (old zones).first(), grid.first + at - 1)

    next = grid.run_end(at, end)
    zones.add(run_of(grid, at, next))
    at = next

    // Rivals may trade places every few parts. Once the runs that are left must be short, they're
    // added together, as far as the next process keeps coming back. The last may go on past `end`.
    if at < end and not is_long(grid.first + at, grid.first + end - 1) {
      last_run = grid.run_start(at, end)
      if at < last_run {
        traded = grid.last_run_end(at, last_run)
        after = grid.run_end(traded, end)
        zones.add_short_runs(zone_of(grid, at, traded), run_of(grid, traded, after))
        at = after
      }
    }
  }
}

fn run_of(grid: Grid, start: Size, end: Size) -> Run {
  proved require start < end <= grid.size, grid.knows(start, end)
  proved require every at in start..end { grid.process_at(at) == grid.process_at(start) }
  claim result.first == grid.first + start and result.last == grid.first + end - 1
  claim result.is_right(grid.job()) by { knows_processes(grid, start, end) }

  Run { first: grid.first + start, last: grid.first + end - 1, process: grid.process(start) }
}

fn zone_of(grid: Grid, start: Size, end: Size) -> Zone {
  proved require start < end <= grid.size, grid.knows(start, end)
  claim result.first == grid.first + start and result.last == grid.first + end - 1
  claim result.is_right(grid.job())

  proof knows_processes(grid, start, end)

  Zone {
    first: grid.first + start,
    last: grid.first + end - 1,
    processes: grid.processes(start, end),
  }
}

// Scans in 64-bit lanes, which are slower, but hold any cost.
fn scan_wide(job: Job, first: Quantity, last: Quantity, charged: Charge) -> Findings {
  require first <= last <= job.max_quantity
  claim result.are_right(job, first, last, charged)

  var price: Price = 1, zones = Zones(first)
  from: ProofOnly<Int> = proof_only(first)
  lanes.each_block(job, first, last, block => {
    invariant is_lowest(job, first, zones.last(), charged, price)
      and zones.describe(job, first, zones.last())

    price = block.raise(job, from, charged, price)
    prove every quantity in block.first..block.first + block.size {
      cost.cheapest(job.processes, quantity).process == block.processes[quantity - block.first]
    }

    if block.only_process() is some(process) {
      zones.add(Run { first: block.first, last: block.first + block.size - 1, process })
    } else {
      for at in 0..block.size {
        invariant zones.describe(job, first, block.first + at - 1)

        zones.add(Run {
          first: block.first + at,
          last: block.first + at,
          process: block.get(at).process,
        })
      }
    }
  })

  Findings { price, zones }
}
