// Prices that were agreed with a customer, in place of the lowest ones.
import ./job { Hundredths, Job, Quantity }
import ./margin { Price }
import ./prices { Break, PriceList }

// Why the price that was agreed at `quantity` can't be held.
pub type Refusal =
  | too_low(quantity: Quantity, least: Price)
  | too_high(quantity: Quantity, before: Break)

pub Refusal is Shown {
  fn text(self) -> Text {
    match self {
      :too_low(quantity, least) =>
        "agreed_prices: the price at {quantity} is too low to keep the minimum margin, with no "
          + "rise at a later break. Raise it to at least {Hundredths.units(least)}, or remove it"
      :too_high(quantity, before) =>
        "agreed_prices: the price at {quantity} is above the one at {before.quantity}, and a unit "
          + "price never rises. Lower it to at most {Hundredths.units(before.price)}, "
          + "or agree a higher price at {before.quantity}"
    }
  }
}

// Returns `lowest`, the job's list at its lowest prices, with the agreed ones in their rows. Those
// can only be higher. A lower one would miss the margin, or else need a later row to miss it.
pub fn hold(job: Job, lowest: PriceList) -> PriceList {
  some(entries) = job.agreed_prices else return lowest

  var list = lowest
  for entry in entries {
    (tier, price) = (lowest.tier(entry.quantity), entry.unit_price.units)
    least = lowest.breaks[tier].price
    if price < least { fail Refusal.too_low(entry.quantity, least) }
    if tier > 0 and price > list.breaks[tier - 1].price {
      fail Refusal.too_high(entry.quantity, list.breaks[tier - 1])
    }

    list.raise(tier, price)
  }

  list
}
