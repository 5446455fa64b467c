// Goes through a stretch of quantities, and keeps only what the price list needs to know.
import ./cost
import ./job { Job, Quantity }
import ./lanes
import ./margin { Price, earns_margin, lowest_price }

pub type Engine = vector | plain

pub fn scan(job: Job, first: Quantity, last: Quantity, engine: Engine) -> Price {
  require first <= last <= job.max_quantity

  match engine {
    :vector => vector_scan(job, first, last)
    :plain => plain_scan(job, first, last)
  }
}

// Returns the lowest unit price that earns the margin at every quantity from `first` to `last`.
fn plain_scan(job: Job, first: Quantity, last: Quantity) -> Price {
  require first <= last <= job.max_quantity
  claim every quantity in first..=last {
    every price: Price {
      if price >= result { earns_margin(job, quantity, price) }
    }
  }

  var price: Price = 1
  for quantity in first..last + 1 {
    best = cost.cheapest(job.processes, quantity)
    price = max(price, lowest_price(best.cost, quantity, job.min_margin_percent))
  }

  price
}

fn vector_scan(job: Job, first: Quantity, last: Quantity) -> Price {
  require first <= last <= job.max_quantity
  tested claim same as plain_scan

  var price: Price = 1
  lanes.each_block(job, first, last, block => {
    price = max(price, block.lowest_price(job.min_margin_percent))
  })

  price
}
