// What a quantity has to sell for.
import ./cost
import ./job { Hundredths, Job, MarginPercent, Quantity, largest_cost, hundred_percent }

// A unit price in cents.
pub type Price = Int where it >= 1

// Cents that an order pays once, on top of its unit price.
pub type Charge = Int where it >= 0

// Says that the profit on an order is at least the job's minimum share of what the customer pays.
pub spec fn earns_margin(job: Job, quantity: Quantity, charged: Charge, price: Int) -> Bool {
  revenue = price * quantity + charged
  profit = revenue - cost.cheapest(job.processes, quantity).cost
  profit * 10_000 >= revenue * job.min_margin_percent.units
}

// Says that a price earns the margin on every order from `first` to `last`.
pub spec fn earns_throughout(job: Job, first: Int, last: Int, charged: Charge, price: Int) -> Bool {
  every quantity: Quantity {
    if first <= quantity <= last { earns_margin(job, quantity, charged, price) }
  }
}

// Says that `lowest` does, and so does any higher price, and no lower one.
pub spec fn is_lowest(job: Job, first: Int, last: Int, charged: Charge, lowest: Price) -> Bool {
  opaque
  every price: Price {
    (price >= lowest) == earns_throughout(job, first, last, charged, price)
  }
}

pub proof fn lowest_of_one(job: Job, quantity: Quantity, charged: Charge, cents: Int) {
  require cents == cost.cheapest(job.processes, quantity).cost, 0 <= cents <= largest_cost
  claim is_lowest(
    job,
    quantity,
    quantity,
    charged,
    lowest_price(cents, quantity, charged, job.min_margin_percent),
  )
}

pub proof fn lowest_of_both(
  job: Job,
  first: Int,
  next: Int,
  last: Int,
  charged: Charge,
  early: Price,
  late: Price,
) {
  require first <= next <= last + 1
  require is_lowest(job, first, next - 1, charged, early), is_lowest(job, next, last, charged, late)
  claim is_lowest(job, first, last, charged, max(early, late))
}

pub proof fn lowest_stays(
  job: Job,
  first: Int,
  next: Int,
  last: Int,
  charged: Charge,
  lowest: Price,
) {
  require first <= next <= last + 1
  require is_lowest(job, first, next - 1, charged, lowest)
  require earns_throughout(job, next, last, charged, lowest)
  claim is_lowest(job, first, last, charged, lowest)
}

pub proof fn lowest_is_tight(job: Job, first: Int, last: Int, price: Price) {
  require earns_throughout(job, first, last, 0, price)
  require price == 1 or not earns_throughout(job, first, last, 0, price - 1)
  claim is_lowest(job, first, last, 0, price)
}

pub proof fn lowest_extends(job: Job, first: Int, next: Int, last: Int, early: Price, late: Price) {
  require first <= next <= last + 1, early >= late, is_lowest(job, next, last, 0, late)
  require earns_throughout(job, first, next - 1, 0, early)
  require early == late or not earns_throughout(job, first, next - 1, 0, early - 1)
  claim is_lowest(job, first, last, 0, early)

  lowest_is_tight(job, first, last, early)
}

// A price that earns the margin still does with higher charges.
pub proof fn charges_only_help(job: Job, first: Int, last: Int, charged: Charge, price: Price) {
  claim every lower: Charge {
    if lower <= charged and earns_throughout(job, first, last, lower, price) {
      earns_throughout(job, first, last, charged, price)
    }
  }
}

// No order needs more than the highest cost would at the lowest quantity.
pub proof fn covers_the_worst(
  job: Job,
  first: Quantity,
  last: Quantity,
  charged: Charge,
  price: Price,
) {
  spec highest = cost.cheapest(job.processes, last).cost

  require first <= last, 0 <= highest <= largest_cost
  require price >= lowest_price(highest, first, charged, job.min_margin_percent)

  claim earns_throughout(job, first, last, charged, price)

  prove every quantity: Quantity {
    if first <= quantity <= last { earns_margin(job, quantity, charged, price) }
  } by {
    cost.cheapest_never_falls(job.processes, quantity, last)
  }
}

// Returns the lowest unit price at which an order that costs `cents` earns the margin.
pub fn lowest_price(
  cents: Int,
  quantity: Quantity,
  charged: Charge,
  margin: MarginPercent,
) -> Price {
  require 0 <= cents <= largest_cost
  claim every price: Price {
    revenue = price * quantity + charged
    (price >= result) == ((revenue - cents) * 10_000 >= revenue * margin.units)
  }

  cost_share = hundred_percent - margin.units
  max((cents * hundred_percent - charged * cost_share).ceil_div(quantity * cost_share), 1)
}

// Returns the margin on an order as a percentage. It's rounded down, so it never flatters.
pub fn percent_earned(revenue: i128, cents: Int) -> Hundredths {
  require revenue >= 1

  Hundredths.units(Int(((revenue - cents) * hundred_percent).floor_div(revenue)))
}

expect percent_earned(300, 100) == 66.66 and percent_earned(100, 75) == 25

test "margin is a share of the price, and the price is rounded up" {
  expect lowest_price(7500, 1, 0, 25) == 10_000
  expect lowest_price(7501, 1, 0, 25) == 10_002
  expect lowest_price(1000, 3, 0, 0) == 334
}

test "nothing is given away" { expect lowest_price(0, 1000, 0, 25) == 1 }

test "the unit price covers what a charge leaves, and is a cent if it leaves nothing" {
  expect lowest_price(7500, 10, 4000, 25) == 600
  expect lowest_price(7500, 10, 3999, 25) == 601
  expect lowest_price(7500, 10, each(10_000, 50_000), 25) == 1
}
