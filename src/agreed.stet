// Prices that were agreed with a customer, in place of the lowest ones.
import ./job { Hundredths, Job, Quantity, UnitPrice }
import ./margin { Price }
import ./prices { PriceList, Row }

// Why the price that was agreed at `quantity` can't be held. `needed_at` is where the last row
// whose lowest price is `least` starts, if that's a later row.
pub type Refusal =
  | too_low(quantity: Quantity, least: Price, needed_at: Quantity?)
  | too_high(quantity: Quantity, before: Row)

pub Refusal is Shown {
  fn text(self) -> Text {
    match self {
      :too_low(quantity, least, needed_at) => {
        advice = if UnitPrice.of(Hundredths.units(least)) is some(price) {
          "Raise it to at least {price}, or remove it"
        } else {
          "The least price is over 10 million, so no agreed price is high enough: remove it"
        }

        cause = if needed_at is some(later) { ". The row at {later} needs that price" } else { "" }
        "agreed_prices: the price at {quantity} is too low to keep the minimum margin, with no "
          + "rise at a later break. {advice}{cause}"
      }
      :too_high(quantity, before) =>
        "agreed_prices: the price at {quantity} is above the one at {before.quantity}, and a unit "
          + "price never rises. Lower it to at most {Hundredths.units(before.price)}, "
          + "or agree a higher price at {before.quantity}"
    }
  }
}

// Says that each agreed price is the price of a row that starts at its quantity.
pub spec fn are_held(job: Job, list: PriceList) -> Bool {
  some(entries) = job.agreed_prices else return true
  every entry in entries {
    any row in list.rows {
      row.quantity == entry.quantity and row.price == entry.unit_price.units
    }
  }
}

pub spec fn has_price_at(job: Job, quantity: Quantity) -> Bool {
  job.agreed_prices is some(entries) and any entry in entries { entry.quantity == quantity }
}

// Says that `list` is `lowest` with the agreed prices in their rows, and no other change.
pub spec fn are_typed_over(job: Job, lowest: PriceList, list: PriceList) -> Bool {
  are_held(job, list) and list.rows.size == lowest.rows.size and every at, row in lowest.rows {
    list.rows[at].quantity == row.quantity
      and list.rows[at].charges == row.charges
      and (has_price_at(job, row.quantity) or list.rows[at].price == row.price)
  }
}

// Says that no row of `list` is cheaper than in `lowest`.
pub spec fn is_no_cheaper(list: PriceList, lowest: PriceList) -> Bool {
  list.rows.size == lowest.rows.size
    and every at, row in lowest.rows { list.rows[at].price >= row.price }
}

spec fn have_rows(job: Job, list: PriceList) -> Bool {
  some(entries) = job.agreed_prices else return true
  every entry in entries { list.rows.any(row => row.quantity == entry.quantity) }
}

// Returns `lowest`, the job's list at its lowest prices, with the agreed ones in their rows. Those
// can only be higher. A lower one would miss the margin, or else need a later row to miss it.
pub fn hold(job: Job, lowest: PriceList) -> PriceList {
  proved require have_rows(job, lowest)
  claim if succeeds {
    are_typed_over(job, lowest, result) and is_no_cheaper(result, lowest)
  }

  claim if fails {
    every list: PriceList {
      not (are_typed_over(job, lowest, list) and is_no_cheaper(list, lowest))
    }
  }

  claim if job.agreed_prices is none { succeeds and result == lowest }

  some(entries) = job.agreed_prices else return lowest

  var list = lowest
  for done, entry in entries {
    invariant is_no_cheaper(list, lowest)
    invariant every at, row in lowest.rows {
      list.rows[at].quantity == row.quantity
        and list.rows[at].charges == row.charges
        and (list.rows[at].price == row.price
          or any i in 0..done { entries[i].quantity == row.quantity })
        and every i in 0..done {
          if entries[i].quantity == row.quantity {
            list.rows[at].price == entries[i].unit_price.units
          }
        }
    }

    (position, price) = (lowest.position_of(entry.quantity), entry.unit_price.units)
    least = lowest.rows[position].price
    if price < least {
      needed_at = lowest.rows[position + 1..].last_where(row => row.price == least)?.quantity
      fail Refusal.too_low(entry.quantity, least, needed_at)
    }

    if position > 0 and price > list.rows[position - 1].price {
      fail Refusal.too_high(entry.quantity, list.rows[position - 1])
    }

    list.raise(position, price)
  }

  list
}
