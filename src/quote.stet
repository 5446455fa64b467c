// Turns a job into a price list.
import ./choose
import ./job { Job, Quantity }
import ./margin { earns_margin }
import ./prices { Break, PriceList }
import ./scan { Engine, scan }

// Breaks fall on these numbers times a power of ten. Each is about a quarter more than the last.
const round_numbers = [10, 12, 15, 20, 25, 30, 40, 50, 60, 80]

// Returns the largest round quantity that isn't above `quantity`.
fn round_down(quantity: Quantity) -> Quantity {
  claim result <= quantity

  // Below 10, the numbers that aren't whole are left out, and so 7 and 9 aren't round.
  if quantity < 10 {
    return if quantity is 7 | 9 { quantity - 1 } else { quantity }
  }

  var scale = 1
  while quantity >= scale * 100 { scale *= 10 }
  number = round_numbers.last_where(n => n * scale <= quantity) else panic("10 is low enough")
  number * scale
}

// Says that the break's price would earn the margin on its own quantity and on every larger one.
spec fn is_safe(job: Job, step: Break) -> Bool {
  every quantity in step.quantity..=job.max_quantity { earns_margin(job, quantity, step.price) }
}

// Returns the list that has a break at every round quantity, each at its lowest price. It's built
// from the top down, since a price also has to cover the dearest of the larger orders.
fn full_list(job: Job, engine: Engine) -> PriceList {
  claim result.breaks[0].quantity == job.min_quantity
  claim every step in result.breaks { step.quantity <= job.max_quantity }
  claim if engine is :plain {
    every step in result.breaks { is_safe(job, step) }
  }

  top = max(round_down(job.max_quantity), job.min_quantity)
  var list = PriceList(Break { quantity: top, price: scan(job, top, job.max_quantity, engine) })
  while list.breaks[0].quantity > job.min_quantity {
    last = list.breaks[0].quantity - 1
    first = max(round_down(last), job.min_quantity)
    list.add_first(first, scan(job, first, last, engine))
  }

  list
}

pub fn price_list(job: Job, engine: Engine) -> PriceList {
  claim result.breaks[0].quantity == job.min_quantity

  // The vector engine gets this from vector_scan's claim, which is only tested so far.
  claim if engine is :plain {
    every quantity in job.min_quantity..=job.max_quantity {
      earns_margin(job, quantity, result.unit_price(quantity))
    }
  }

  full = full_list(job, engine)
  full.keeping(choose.best_breaks(full.breaks.map(step => step.price), job.max_breaks))
}
