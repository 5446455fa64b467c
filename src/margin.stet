// What a quantity has to sell for.
import ./cost
import ./job { Hundredths, Job, MarginPercent, Quantity, largest_cost, whole }

// A unit price in cents.
pub type Price = Int where it >= 1

// Says that the profit on an order is at least the job's minimum share of what the customer pays.
pub spec fn earns_margin(job: Job, quantity: Quantity, price: Int) -> Bool {
  revenue = price * quantity
  profit = revenue - cost.cheapest(job.processes, quantity).cost
  profit * 10_000 >= revenue * job.min_margin_percent.units
}

// Says that a price earns the margin on every order from `first` to `last`.
pub spec fn earns_throughout(job: Job, first: Int, last: Int, price: Int) -> Bool {
  every quantity: Quantity {
    if first <= quantity <= last { earns_margin(job, quantity, price) }
  }
}

// Says that `lowest` does, and so does any higher price, and no lower one.
pub spec fn is_lowest(job: Job, first: Int, last: Int, lowest: Price) -> Bool {
  opaque
  every price: Price {
    (price >= lowest) == earns_throughout(job, first, last, price)
  }
}

pub proof fn lowest_of_one(job: Job, quantity: Quantity, cents: Int) {
  require cents == cost.cheapest(job.processes, quantity).cost, 0 <= cents <= largest_cost
  claim is_lowest(job, quantity, quantity, lowest_price(cents, quantity, job.min_margin_percent))
}

pub proof fn lowest_of_both(job: Job, first: Int, next: Int, last: Int, early: Price, late: Price) {
  require first <= next <= last + 1
  require is_lowest(job, first, next - 1, early), is_lowest(job, next, last, late)
  claim is_lowest(job, first, last, max(early, late))
}

pub proof fn lowest_stays(job: Job, first: Int, next: Int, last: Int, lowest: Price) {
  require first <= next <= last + 1
  require is_lowest(job, first, next - 1, lowest), earns_throughout(job, next, last, lowest)
  claim is_lowest(job, first, last, lowest)
}

// No order needs more than the highest cost would at the lowest quantity.
pub proof fn covers_the_worst(job: Job, first: Quantity, last: Quantity, price: Price) {
  spec highest = cost.cheapest(job.processes, last).cost

  require first <= last, 0 <= highest <= largest_cost
  require price >= lowest_price(highest, first, job.min_margin_percent)

  claim earns_throughout(job, first, last, price)

  prove every quantity: Quantity {
    if first <= quantity <= last { earns_margin(job, quantity, price) }
  } by {
    cost.cheapest_never_falls(job.processes, quantity, last)
  }
}

// Returns the lowest unit price at which an order that costs `cents` earns the margin.
pub fn lowest_price(cents: Int, quantity: Quantity, margin: MarginPercent) -> Price {
  require 0 <= cents <= largest_cost
  claim every price: Price {
    (price >= result) == ((price * quantity - cents) * 10_000 >= price * quantity * margin.units)
  }

  max((cents * whole).ceil_div(quantity * (whole - margin.units)), 1)
}

// Returns the margin on an order as a percentage. It's rounded down, so it never flatters.
pub fn percent_earned(revenue: i128, cents: Int) -> Hundredths {
  require revenue >= 1

  Hundredths.units(Int(((revenue - cents) * whole).floor_div(revenue)))
}

expect percent_earned(300, 100) == 66.66 and percent_earned(100, 75) == 25

test "margin is a share of the price, and the price is rounded up" {
  expect lowest_price(7500, 1, 25) == 10_000
  expect lowest_price(7501, 1, 25) == 10_002
  expect lowest_price(1000, 3, 0) == 334
}

test "nothing is given away" { expect lowest_price(0, 1000, 25) == 1 }
