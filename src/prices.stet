// A price list, and what it charges.
import ./charges { Charges }
import ./job { Quantity }
import ./margin { Price }

// `price` is charged for each part of an order of `quantity` or more, up to the next break.
pub data Break { quantity: Quantity, price: Price, charges: Charges = Charges {} }

// What an order comes to at this break's price and charges, in cents.
pub fn Break.total_for(self, quantity: Quantity) -> i128 {
  i128(@price) * quantity + @charges.total()
}

// What an order of exactly the break's quantity comes to.
pub fn Break.total(self) -> i128 { @total_for(@quantity) }

pub type PriceList { pub readonly breaks: List<Break> }
  claim @breaks.size >= 1
  // A unit price never rises at a higher break.
  claim every later in 0..@breaks.size {
    every earlier in 0..later {
      @breaks[earlier].quantity < @breaks[later].quantity
        and @breaks[earlier].price >= @breaks[later].price
    }
  }

pub fn PriceList.new(only: Break) -> PriceList {
  claim result.breaks == [only]

  PriceList { breaks: [only] }
}

// Adds a break for smaller orders, at the price that they need or the next break's, if that's more.
pub fn PriceList.add_first(
  edit self,
  quantity: Quantity,
  needed: Price,
  charges: Charges = Charges {},
) {
  require quantity < @breaks[0].quantity
  claim @breaks
    == [Break { quantity, price: max(needed, old @breaks[0].price), charges }] + old @breaks

  @breaks.insert(0, Break { quantity, price: max(needed, @breaks[0].price), charges })
}

// Raises one break's price, as far as the price of the break before it.
pub fn PriceList.raise(edit self, tier: Size, price: Price) {
  require tier < @breaks.size, price >= @breaks[tier].price
  require tier == 0 or price <= @breaks[tier - 1].price
  claim @breaks.size == old @breaks.size
  claim every at, step in old @breaks {
    @breaks[at] == if at == tier { Break { ..step, price } } else { step }
  }

  @breaks[tier].price = price
}

// Returns the list with only its first break and those at the positions in `kept`.
pub fn PriceList.keeping(self, kept: [Size]) -> PriceList {
  claim result.breaks[0] == @breaks[0]
  claim every step in result.breaks { @breaks.has(step) }
  claim if kept.has(0) { result.breaks.size <= kept.size }
  claim every step in result.breaks {
    any at in 0..@breaks.size { step == @breaks[at] and (at == 0 or kept.has(at)) }
  }

  var breaks: List<Break> = [@breaks[0]]
  for at in 1..@breaks.size {
    invariant if kept.has(0) { breaks.size <= kept.count(position => position < at) }

    if kept.has(at) { breaks.push(@breaks[at]) }
  }

  PriceList { breaks }
}

// Returns the position of the break that applies to an order.
pub fn PriceList.tier(self, quantity: Quantity) -> Size {
  require quantity >= @breaks[0].quantity
  claim result < @breaks.size and @breaks[result].quantity <= quantity
  claim every later in result + 1..@breaks.size { quantity < @breaks[later].quantity }

  @breaks.find_last_where(step => step.quantity <= quantity) else panic("the first break applies")
}

// Returns the last quantity that a break applies to, in a range that ends at `max_quantity`.
pub fn PriceList.last_of(self, tier: Size, max_quantity: Quantity) -> Int {
  if @breaks.get(tier + 1) is some(next) { next.quantity - 1 } else { max_quantity }
}

pub fn PriceList.break_for(self, quantity: Quantity) -> Break {
  require quantity >= @breaks[0].quantity

  @breaks[@tier(quantity)]
}

pub fn PriceList.unit_price(self, quantity: Quantity) -> Price {
  require quantity >= @breaks[0].quantity

  @break_for(quantity).price
}

pub proof fn more_never_costs_more_each(list: PriceList, smaller: Quantity, larger: Quantity) {
  require list.breaks[0].quantity <= smaller <= larger
  claim list.unit_price(larger) <= list.unit_price(smaller)
}

test "a break applies from its own quantity, and is never below a later one" {
  var list = PriceList(Break { quantity: 100, price: 50 })
  list.add_first(10, 40)
  list.add_first(1, 90)
  expect [1, 9, 10, 99, 100, 5000].map(n => list.unit_price(n)) == [90, 90, 50, 50, 50, 50]
}

test "an order pays its own row's charges, once" {
  var list = PriceList(Break { quantity: 100, price: 50, charges: Charges { tooling: 900 } })
  list.add_first(1, 90, Charges { setup: 7, tooling: 30 })
  expect [1, 99, 100].map(n => list.break_for(n).total_for(n)) == [127, 8947, 5900]
}

test "the first break is always kept" {
  var list = PriceList(Break { quantity: 100, price: 50 })
  list.add_first(10, 70)
  list.add_first(1, 90)
  expect list.keeping([2]).breaks.map(step => step.quantity) == [1, 100]
}
