// What a quantity has to sell for.
import ./cost
import ./job { Hundredths, Job, MarginPercent, Quantity, whole }

// A unit price in cents.
pub type Price = Int where it >= 1

// Says that the profit on an order is at least the job's minimum share of what the customer pays.
pub spec fn earns_margin(job: Job, quantity: Quantity, price: Int) -> Bool {
  revenue = price * quantity
  profit = revenue - cost.cheapest(job.processes, quantity).cost
  profit * 10_000 >= revenue * job.min_margin_percent.units
}

// Returns the lowest unit price at which an order that costs `cents` earns the margin.
pub fn lowest_price(cents: Int, quantity: Quantity, margin: MarginPercent) -> Price {
  require 0 <= cents <= job.largest_cost
  claim every price: Price {
    (price >= result) == ((price * quantity - cents) * 10_000 >= price * quantity * margin.units)
  }

  max((cents * whole).ceil_div(quantity * (whole - margin.units)), 1)
}

// Returns the margin on an order as a percentage. It's rounded down, so it never flatters.
pub fn percent_earned(revenue: i128, cents: Int) -> Hundredths {
  require revenue >= 1

  Hundredths.units(Int(((revenue - cents) * whole).floor_div(revenue)))
}

expect percent_earned(300, 100) == 66.66 and percent_earned(100, 75) == 25

test "margin is a share of the price, and the price is rounded up" {
  expect lowest_price(7500, 1, 25) == 10_000
  expect lowest_price(7501, 1, 25) == 10_002
  expect lowest_price(1000, 3, 0) == 334
}

test "nothing is given away" { expect lowest_price(0, 1000, 25) == 1 }
