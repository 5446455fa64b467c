// What it means for a price list to be safe, and to be priced right. Only claims use these.
part proofs/rules

import ./agreed
import ./charges { Charges }
import ./job { Job, Quantity }
import ./margin { Price, earns_margin, earns_throughout, is_lowest }
import ./prices { PriceList, Row }

// Says that the list is for the job's range, that every quantity earns the margin, that it has no
// charges unless they'll be shown, and that it has every agreed price. A list can't be printed
// unless this is proved of it.
pub spec fn is_safe(job: Job, list: PriceList) -> Bool {
  keeps_margin(job, list)
    and (job.separate_charges or has_no_charges(list))
    and agreed.are_held(job, list)
}

pub spec fn keeps_margin(job: Job, list: PriceList) -> Bool {
  spans_range(job, list) and every quantity in job.min_quantity..=job.max_quantity {
    row = list.row_for(quantity)
    earns_margin(job, quantity, row.charges.setup + row.charges.tooling, row.price)
  }
}

pub spec fn spans_range(job: Job, list: PriceList) -> Bool {
  list.rows[0].quantity == job.min_quantity
    and every row in list.rows { row.quantity <= job.max_quantity }
}

pub spec fn has_no_charges(list: PriceList) -> Bool {
  every row in list.rows { row.charges == Charges {} }
}

pub spec fn has_right_charges(job: Job, list: PriceList) -> Bool {
  every row in list.rows { row.charges == charges.for_row(job, row.quantity) }
}

// Says that a row's price earns the margin throughout the row, with the row's charges. A cent less
// wouldn't, or else would be nothing, or below the next row's price.
//
// This is the rule for a finished list. `is_lowest_alone` and `has_lowest_prices` are ways to meet
// it.
pub spec fn is_priced_right(job: Job, list: PriceList, position: Size) -> Bool {
  opaque

  require position < list.rows.size

  row = list.rows[position]
  last = list.last_of(position, job.max_quantity)
  charged = row.charges.setup + row.charges.tooling
  earns_throughout(job, row.quantity, last, charged, row.price)
    and (row.price == (list.rows.get(position + 1)?.price else 1)
      or not earns_throughout(job, row.quantity, last, charged, row.price - 1))
}

pub spec fn are_priced_right(job: Job, list: PriceList) -> Bool {
  every position in 0..list.rows.size { is_priced_right(job, list, position) }
}

// Says that a row that ends at `last` has the lowest price that its own quantities and charges
// allow. It needs no list. In one, such a row `is_priced_right`, by `found_row_is_right`.
pub spec fn is_lowest_alone(job: Job, row: Row, last: Int) -> Bool {
  is_lowest(job, row.quantity, last, row.charges.total(), row.price)
}

// Says that each price is the lowest that earns the margin on its own quantity and every larger
// one, with no charges. Of a list that has none, that's the same as `are_priced_right`.
pub spec fn has_lowest_prices(job: Job, list: PriceList) -> Bool {
  every row in list.rows { is_lowest(job, row.quantity, job.max_quantity, 0, row.price) }
}
