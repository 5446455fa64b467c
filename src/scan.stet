// Goes through a stretch of quantities, and keeps only what the price list needs to know.
import ./cost
import ./job { Job, Quantity }
import ./margin { Price, earns_margin, lowest_price }

// Returns the lowest unit price that earns the margin at every quantity from `first` to `last`.
pub fn plain_scan(job: Job, first: Quantity, last: Quantity) -> Price {
  require first <= last <= job.max_quantity
  claim every quantity in first..=last {
    every price: Price {
      if price >= result { earns_margin(job, quantity, price) }
    }
  }

  var price: Price = 1
  for quantity in first..last + 1 {
    best = cost.cheapest(job.processes, quantity)
    price = max(price, lowest_price(best.cost, quantity, job.min_margin_percent))
  }

  price
}
