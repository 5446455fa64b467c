// Goes through a stretch of quantities, and keeps only what the price list needs to know.
import parallel
import ./cost
import ./job { Job, Quantity }
import ./lanes
import ./margin { Price, earns_margin, lowest_price }
import ./zones { Run, Zones }

// A core takes this many quantities at a time, which is about a quarter of a millisecond's work.
const piece_size = 1 << 16

pub type Engine = vector | plain

// `price` is the lowest unit price that earns the margin at every quantity that was scanned.
pub data Findings { price: Price, zones: Zones }

pub fn scan(job: Job, first: Quantity, last: Quantity, engine: Engine) -> Findings {
  require first <= last <= job.max_quantity

  match engine {
    :vector => vector_scan(job, first, last, piece_size)
    :plain => plain_scan(job, first, last)
  }
}

fn plain_scan(job: Job, first: Quantity, last: Quantity) -> Findings {
  require first <= last <= job.max_quantity
  claim every quantity in first..=last {
    every price: Price {
      if price >= result.price { earns_margin(job, quantity, price) }
    }
  }

  var price: Price = 1, zones = Zones(first)
  for quantity in first..last + 1 {
    best = cost.cheapest(job.processes, quantity)
    price = max(price, lowest_price(best.cost, quantity, job.min_margin_percent))
    zones.add(Run { first: quantity, last: quantity, process: best.process })
  }

  Findings { price, zones }
}

fn vector_scan(job: Job, first: Quantity, last: Quantity, per_piece: Quantity) -> Findings {
  require first <= last <= job.max_quantity
  tested claim same as plain_scan

  pieces = parallel.filled_by((last - first) / per_piece + 1, piece => {
    start = first + piece * per_piece
    scan_piece(job, start, min(start + per_piece - 1, last))
  })

  var price: Price = 1, zones = Zones(first)
  for piece in pieces {
    price = max(price, piece.price)
    zones.append(piece.zones)
  }

  Findings { price, zones }
}

fn scan_piece(job: Job, first: Quantity, last: Quantity) -> Findings {
  require first <= last <= job.max_quantity

  var price: Price = 1, zones = Zones(first)
  lanes.each_block(job, first, last, block => {
    price = max(price, block.lowest_price(job.min_margin_percent))
    if block.only_process() is some(process) {
      zones.add(Run { first: block.first, last: block.first + block.size - 1, process })
    } else {
      for at in 0..block.size {
        zones.add(Run {
          first: block.first + at,
          last: block.first + at,
          process: block.get(at).process,
        })
      }
    }
  })

  Findings { price, zones }
}
