// When a customer pays less by ordering more.
import ./job { Quantity }
import ./prices { PriceList, Row }

// Orders from `first` to the end of their row cost more than one of `to.quantity` does.
pub data RoundUp { first: Quantity, to: Row }

// What the customer pays for an order, in cents.
pub spec fn bill(list: PriceList, quantity: Quantity) -> Int {
  row = list.row_for(quantity)
  row.price * quantity + row.charges.setup + row.charges.tooling
}

// Says that of all orders of `quantity` or more, `best` costs least, and is the smallest that does.
spec fn is_best_order(list: PriceList, quantity: Quantity, best: Quantity) -> Bool {
  require quantity >= list.rows[0].quantity

  best >= quantity and every other: Quantity {
    if other >= quantity {
      if other < best {
        bill(list, other) > bill(list, best)
      } else {
        bill(list, other) >= bill(list, best)
      }
    }
  }
}

// Says that a customer who follows the advice, or has none, makes the best order from anywhere in
// the row. The advice starts inside the row, and names the real bill of a later break.
pub spec fn is_right(list: PriceList, position: Size, advice: RoundUp?) -> Bool {
  require position < list.rows.size

  is_in_place = if advice is some(RoundUp { first, to }) {
    first >= list.rows[0].quantity
      and list.position_of(first) == position
      and to.quantity > first
      and list.position_of(to.quantity) > position
      and to.total() == bill(list, to.quantity)
  } else {
    true
  }

  is_in_place and every quantity: Quantity {
    if quantity >= list.rows[0].quantity and list.position_of(quantity) == position {
      if advice is some(RoundUp { first, to }) and quantity >= first {
        is_best_order(list, quantity, to.quantity)
      } else {
        is_best_order(list, quantity, quantity)
      }
    }
  }
}

// The break to round up to is nearly always the next. But a later one may cost less still, if its
// charges are lower, or if prices of a few cents fall in large steps.
pub fn for_row(list: PriceList, position: Size) -> RoundUp? {
  require position < list.rows.size
  claim is_right(list, position, result)

  to = list.rows[position + 1..].min_by(row => row.total()) else return none
  current = list.rows[position]
  first = max((to.total() - current.charges.total()) / current.price + 1, current.quantity)
  if first >= list.rows[position + 1].quantity { return none }

  RoundUp { first: Int(first), to }
}

// Returns the larger order that costs least, if any costs less than this one.
pub fn for_order(list: PriceList, quantity: Quantity) -> Row? {
  require quantity >= list.rows[0].quantity
  claim if result is some(to) {
    list.rows.has(to) and to.quantity > quantity and bill(list, to.quantity) < bill(list, quantity)
  }

  claim every larger: Quantity {
    if larger >= quantity {
      bill(list, larger) >= bill(list, if result is some(to) { to.quantity } else { quantity })
    }
  }

  advice = try for_row(list, list.position_of(quantity))
  if quantity >= advice.first { advice.to } else { none }
}
