// Prices that were agreed with a customer, in place of the lowest ones.
import ./job { Hundredths, Job, Quantity, UnitPrice }
import ./margin { Price }
import ./prices { Break, PriceList }

// Why the price that was agreed at `quantity` can't be held. `needed_at` is where the last row
// whose lowest price is `least` starts, if that's a later row.
pub type Refusal =
  | too_low(quantity: Quantity, least: Price, needed_at: Quantity?)
  | too_high(quantity: Quantity, before: Break)

pub Refusal is Shown {
  fn text(self) -> Text {
    match self {
      :too_low(quantity, least, needed_at) => {
        advice = if UnitPrice.of(Hundredths.units(least)) is some(price) {
          "Raise it to at least {price}, or remove it"
        } else {
          "The least price is over 10 million, so no agreed price is high enough: remove it"
        }

        cause = if needed_at is some(later) { ". The row at {later} needs that price" } else { "" }
        "agreed_prices: the price at {quantity} is too low to keep the minimum margin, with no "
          + "rise at a later break. {advice}{cause}"
      }
      :too_high(quantity, before) =>
        "agreed_prices: the price at {quantity} is above the one at {before.quantity}, and a unit "
          + "price never rises. Lower it to at most {Hundredths.units(before.price)}, "
          + "or agree a higher price at {before.quantity}"
    }
  }
}

// Says that each agreed price is the price of a row that starts at its quantity.
pub spec fn are_held(job: Job, list: PriceList) -> Bool {
  some(entries) = job.agreed_prices else return true
  every entry in entries {
    any step in list.breaks {
      step.quantity == entry.quantity and step.price == entry.unit_price.units
    }
  }
}

pub spec fn has_price_at(job: Job, quantity: Quantity) -> Bool {
  job.agreed_prices is some(entries) and any entry in entries { entry.quantity == quantity }
}

// Says that `list` is `lowest` with the agreed prices in their rows, and no other change.
pub spec fn are_typed_over(job: Job, lowest: PriceList, list: PriceList) -> Bool {
  are_held(job, list)
    and list.breaks.size == lowest.breaks.size
    and every at, step in lowest.breaks {
      list.breaks[at].quantity == step.quantity
        and list.breaks[at].charges == step.charges
        and (has_price_at(job, step.quantity) or list.breaks[at].price == step.price)
    }
}

// Says that no row of `list` is cheaper than in `lowest`.
pub spec fn is_no_cheaper(list: PriceList, lowest: PriceList) -> Bool {
  list.breaks.size == lowest.breaks.size
    and every at, step in lowest.breaks { list.breaks[at].price >= step.price }
}

spec fn have_rows(job: Job, list: PriceList) -> Bool {
  some(entries) = job.agreed_prices else return true
  every entry in entries { list.breaks.any(step => step.quantity == entry.quantity) }
}

// Returns `lowest`, the job's list at its lowest prices, with the agreed ones in their rows. Those
// can only be higher. A lower one would miss the margin, or else need a later row to miss it.
pub fn hold(job: Job, lowest: PriceList) -> PriceList {
  proved require have_rows(job, lowest)
  claim if succeeds {
    are_typed_over(job, lowest, result) and is_no_cheaper(result, lowest)
  }

  claim if fails {
    every list: PriceList {
      not (are_typed_over(job, lowest, list) and is_no_cheaper(list, lowest))
    }
  }

  claim if job.agreed_prices is none { succeeds and result == lowest }

  some(entries) = job.agreed_prices else return lowest

  var list = lowest
  for done, entry in entries {
    invariant is_no_cheaper(list, lowest)
    invariant every at, step in lowest.breaks {
      list.breaks[at].quantity == step.quantity
        and list.breaks[at].charges == step.charges
        and (list.breaks[at].price == step.price
          or any i in 0..done { entries[i].quantity == step.quantity })
        and every i in 0..done {
          if entries[i].quantity == step.quantity {
            list.breaks[at].price == entries[i].unit_price.units
          }
        }
    }

    (tier, price) = (lowest.tier(entry.quantity), entry.unit_price.units)
    least = lowest.breaks[tier].price
    if price < least {
      needed_at = lowest.breaks[tier + 1..].last_where(step => step.price == least)?.quantity
      fail Refusal.too_low(entry.quantity, least, needed_at)
    }

    if tier > 0 and price > list.breaks[tier - 1].price {
      fail Refusal.too_high(entry.quantity, list.breaks[tier - 1])
    }

    list.raise(tier, price)
  }

  list
}
