// Why a list's prices are right, given the lowest price of each stretch.
part of quote

// Says that the list has a row for each stretch, with that stretch's charges.
spec fn has_rows(list: PriceList, stretches: [Stretch]) -> Bool {
  list.breaks.size == stretches.size and every at, stretch in stretches {
    list.breaks[at].quantity == stretch.first and list.breaks[at].charges == stretch.charges
  }
}

// Says that each row has the price that was found for it, or the next row's if that's more.
spec fn has_found_prices(list: PriceList, found: [Findings]) -> Bool {
  list.breaks.size == found.size and every at, findings in found {
    list.breaks[at].price == max(findings.price, list.breaks.get(at + 1)?.price else 1)
  }
}

proof fn found_row_is_right(job: Job, list: PriceList, tier: Size, found: Price) {
  require tier < list.breaks.size

  spec step = list.breaks[tier]

  require is_lowest(
    job,
    step.quantity,
    list.last_of(tier, job.max_quantity),
    step.charges.total(),
    found,
  )
  require step.price == max(found, list.breaks.get(tier + 1)?.price else 1)

  claim is_priced_right(job, list, tier)
}

// Without charges, a row that's priced right has the lowest price from its break up.
proof fn right_rows_are_lowest(job: Job, list: PriceList, tier: Size) {
  require tier < list.breaks.size,
    spans_range(job, list),
    has_no_charges(list),
    are_priced_right(job, list)
  decreases list.breaks.size - tier

  spec step = list.breaks[tier]
  claim is_lowest(job, step.quantity, job.max_quantity, 0, step.price)

  prove is_priced_right(job, list, tier)
  if tier + 1 == list.breaks.size {
    margin.lowest_is_tight(job, step.quantity, job.max_quantity, step.price)
  } else {
    next = list.breaks[tier + 1]
    right_rows_are_lowest(job, list, tier + 1)
    margin.lowest_extends(
      job, step.quantity, next.quantity, job.max_quantity, step.price, next.price,
    )
  }
}

// And the other way round, which still holds when some breaks have been left out.
proof fn lowest_row_is_right(job: Job, list: PriceList, tier: Size) {
  require tier < list.breaks.size,
    spans_range(job, list),
    has_no_charges(list),
    has_lowest_prices(job, list)
  claim is_priced_right(job, list, tier)

  step = list.breaks[tier]
  prove is_lowest(job, step.quantity, job.max_quantity, 0, step.price)
}

proof fn right_rows_earn_margin(job: Job, list: PriceList, quantity: Quantity) {
  require spans_range(job, list),
    are_priced_right(job, list),
    job.min_quantity <= quantity <= job.max_quantity

  spec step = list.break_for(quantity)
  claim earns_margin(job, quantity, step.charges.setup + step.charges.tooling, step.price)

  prove is_priced_right(job, list, list.tier(quantity))
}
