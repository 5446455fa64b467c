// How the rules of a price list follow from each other.
part of rules

pub proof fn found_row_is_right(job: Job, list: PriceList, position: Size, found: Price) {
  require position < list.rows.size

  spec row = list.rows[position]

  require is_lowest(
    job,
    row.quantity,
    list.last_of(position, job.max_quantity),
    row.charges.total(),
    found,
  )
  require row.price == max(found, list.rows.get(position + 1)?.price else 1)

  claim is_priced_right(job, list, position)
}

// Without charges, a row that's priced right has the lowest price from its break up.
proof fn right_row_is_lowest(job: Job, list: PriceList, position: Size) {
  require position < list.rows.size,
    spans_range(job, list),
    has_no_charges(list),
    are_priced_right(job, list)
  decreases list.rows.size - position

  spec row = list.rows[position]
  claim is_lowest(job, row.quantity, job.max_quantity, 0, row.price)

  prove is_priced_right(job, list, position)
  if position + 1 == list.rows.size {
    margin.lowest_is_tight(job, row.quantity, job.max_quantity, row.price)
  } else {
    next = list.rows[position + 1]
    right_row_is_lowest(job, list, position + 1)
    margin.lowest_extends(job, row.quantity, next.quantity, job.max_quantity, row.price, next.price)
  }
}

pub proof fn right_rows_are_lowest(job: Job, list: PriceList) {
  require spans_range(job, list), has_no_charges(list), are_priced_right(job, list)
  claim has_lowest_prices(job, list)

  prove every position, row in list.rows {
    is_lowest(job, row.quantity, job.max_quantity, 0, row.price)
  } by {
    right_row_is_lowest(job, list, position)
  }
}

// And the other way round, which still holds when some breaks have been left out.
pub proof fn lowest_row_is_right(job: Job, list: PriceList, position: Size) {
  require position < list.rows.size,
    spans_range(job, list),
    has_no_charges(list),
    has_lowest_prices(job, list)
  claim is_priced_right(job, list, position)

  row = list.rows[position]
  prove is_lowest(job, row.quantity, job.max_quantity, 0, row.price)
}

pub proof fn right_rows_earn_margin(job: Job, list: PriceList, quantity: Quantity) {
  require spans_range(job, list),
    are_priced_right(job, list),
    job.min_quantity <= quantity <= job.max_quantity

  spec row = list.row_for(quantity)
  claim earns_margin(job, quantity, row.charges.setup + row.charges.tooling, row.price)

  prove is_priced_right(job, list, list.position_of(quantity))
}

// Says that two lists differ only in their prices.
pub spec fn have_same_rows(one: PriceList, other: PriceList) -> Bool {
  one.rows.size == other.rows.size and every at, row in one.rows {
    other.rows[at].quantity == row.quantity and other.rows[at].charges == row.charges
  }
}

// A list keeps the margin exactly when none of its prices is below the lowest.
pub proof fn margin_needs_lowest(job: Job, lowest: PriceList, list: PriceList) {
  require keeps_margin(job, lowest), are_priced_right(job, lowest), have_same_rows(lowest, list)
  claim keeps_margin(job, list) == agreed.is_no_cheaper(list, lowest)

  if keeps_margin(job, list) {
    prove every position, row in lowest.rows { list.rows[position].price >= row.price } by {
      row_is_no_cheaper(job, lowest, list, position)
    }
  }

  if agreed.is_no_cheaper(list, lowest) {
    prove every quantity in job.min_quantity..=job.max_quantity {
      row = list.row_for(quantity)
      earns_margin(job, quantity, row.charges.setup + row.charges.tooling, row.price)
    } by {
      prove list.position_of(quantity) == lowest.position_of(quantity)
    }
  }
}

proof fn row_is_no_cheaper(job: Job, lowest: PriceList, list: PriceList, position: Size) {
  require are_priced_right(job, lowest), have_same_rows(lowest, list), keeps_margin(job, list)
  require position < lowest.rows.size
  decreases lowest.rows.size - position
  claim list.rows[position].price >= lowest.rows[position].price

  if position + 1 < lowest.rows.size { row_is_no_cheaper(job, lowest, list, position + 1) }

  row = list.rows[position]
  prove earns_throughout(
    job,
    row.quantity,
    list.last_of(position, job.max_quantity),
    row.charges.total(),
    row.price,
  )
}
