// Why a list's prices are right, given the lowest price of each stretch.
part of quote

// Says that the list has a row for each stretch, with that stretch's charges.
spec fn has_rows(list: PriceList, stretches: [Stretch]) -> Bool {
  list.breaks.size == stretches.size and every at, stretch in stretches {
    list.breaks[at].quantity == stretch.first and list.breaks[at].charges == stretch.charges
  }
}

// Says that each row has the price that was found for it, or the next row's if that's more.
spec fn has_found_prices(list: PriceList, found: [Findings]) -> Bool {
  list.breaks.size == found.size and every at, findings in found {
    list.breaks[at].price == max(findings.price, list.breaks.get(at + 1)?.price else 1)
  }
}

proof fn found_row_is_right(job: Job, list: PriceList, tier: Size, found: Price) {
  require tier < list.breaks.size

  spec step = list.breaks[tier]

  require is_lowest(
    job,
    step.quantity,
    list.last_of(tier, job.max_quantity),
    step.charges.total(),
    found,
  )
  require step.price == max(found, list.breaks.get(tier + 1)?.price else 1)

  claim is_priced_right(job, list, tier)
}

// Without charges, a row that's priced right has the lowest price from its break up.
proof fn right_rows_are_lowest(job: Job, list: PriceList, tier: Size) {
  require tier < list.breaks.size,
    spans_range(job, list),
    has_no_charges(list),
    are_priced_right(job, list)
  decreases list.breaks.size - tier

  spec step = list.breaks[tier]
  claim is_lowest(job, step.quantity, job.max_quantity, 0, step.price)

  prove is_priced_right(job, list, tier)
  if tier + 1 == list.breaks.size {
    margin.lowest_is_tight(job, step.quantity, job.max_quantity, step.price)
  } else {
    next = list.breaks[tier + 1]
    right_rows_are_lowest(job, list, tier + 1)
    margin.lowest_extends(
      job, step.quantity, next.quantity, job.max_quantity, step.price, next.price,
    )
  }
}

// And the other way round, which still holds when some breaks have been left out.
proof fn lowest_row_is_right(job: Job, list: PriceList, tier: Size) {
  require tier < list.breaks.size,
    spans_range(job, list),
    has_no_charges(list),
    has_lowest_prices(job, list)
  claim is_priced_right(job, list, tier)

  step = list.breaks[tier]
  prove is_lowest(job, step.quantity, job.max_quantity, 0, step.price)
}

proof fn right_rows_earn_margin(job: Job, list: PriceList, quantity: Quantity) {
  require spans_range(job, list),
    are_priced_right(job, list),
    job.min_quantity <= quantity <= job.max_quantity

  spec step = list.break_for(quantity)
  claim earns_margin(job, quantity, step.charges.setup + step.charges.tooling, step.price)

  prove is_priced_right(job, list, list.tier(quantity))
}

// Says that two lists differ only in their prices.
spec fn have_same_rows(one: PriceList, other: PriceList) -> Bool {
  one.breaks.size == other.breaks.size and every at, step in one.breaks {
    other.breaks[at].quantity == step.quantity and other.breaks[at].charges == step.charges
  }
}

// A list keeps the margin exactly when none of its prices is below the lowest.
proof fn margin_needs_lowest(job: Job, lowest: PriceList, list: PriceList) {
  require keeps_margin(job, lowest), are_priced_right(job, lowest), have_same_rows(lowest, list)
  claim keeps_margin(job, list) == agreed.is_no_cheaper(list, lowest)

  if keeps_margin(job, list) {
    prove every tier, step in lowest.breaks { list.breaks[tier].price >= step.price } by {
      row_is_no_cheaper(job, lowest, list, tier)
    }
  }

  if agreed.is_no_cheaper(list, lowest) {
    prove every quantity in job.min_quantity..=job.max_quantity {
      step = list.break_for(quantity)
      earns_margin(job, quantity, step.charges.setup + step.charges.tooling, step.price)
    } by {
      prove list.tier(quantity) == lowest.tier(quantity)
    }
  }
}

proof fn row_is_no_cheaper(job: Job, lowest: PriceList, list: PriceList, tier: Size) {
  require are_priced_right(job, lowest), have_same_rows(lowest, list), keeps_margin(job, list)
  require tier < lowest.breaks.size
  decreases lowest.breaks.size - tier
  claim list.breaks[tier].price >= lowest.breaks[tier].price

  if tier + 1 < lowest.breaks.size { row_is_no_cheaper(job, lowest, list, tier + 1) }

  step = list.breaks[tier]
  prove earns_throughout(
    job,
    step.quantity,
    list.last_of(tier, job.max_quantity),
    step.charges.total(),
    step.price,
  )
}
