// The rows that a list with separate charges could have. A row's charges depend on where it starts,
// and so its price depends on both of its ends.
import ./charges
import ./job { Job, Quantity }
import ./margin { Charge, Price, is_lowest }
import ./prices { PriceList, Row }
import ./rules { has_lowest_prices, spans_range }
import ./scan { Engine, Stretch, scan }

// Says that a row that ends at `last` has the right charges, and the lowest price that they allow.
pub spec fn is_right(job: Job, row: Row, last: Int) -> Bool {
  row.charges == charges.for_row(job, row.quantity) and rules.is_lowest_alone(job, row, last)
}

// Says that there's a row from each of the first `count` breaks, up to where the next one starts.
pub spec fn are_right(job: Job, rows: [Row], uncharged: PriceList, count: Int) -> Bool {
  rows.size == count and count <= uncharged.rows.size and every at, row in rows {
    row.quantity == uncharged.rows[at].quantity
      and is_right(job, row, uncharged.last_of(count - 1, job.max_quantity))
  }
}

// `uncharged` has a row for each round quantity, at its lowest price without charges. Returns every
// row that joins some of those, at the lowest price that its own quantities and charges allow. The
// one at [last][first] goes from the start of row `first` to the end of row `last`.
pub fn possible(job: Job, uncharged: PriceList, engine: Engine) -> List<List<Row>> {
  proved require spans_range(job, uncharged), has_lowest_prices(job, uncharged)
  claim result.size == uncharged.rows.size
  claim every last, ending in result { are_right(job, ending, uncharged, last + 1) }

  var rows = List<List<Row>>(), open = List<Row>()
  for at, round in uncharged.rows {
    invariant rows.size == at and are_right(job, open, uncharged, at)
    invariant every last, ending in rows { are_right(job, ending, uncharged, last + 1) }

    open.push(Row { ..round, price: 1, charges: charges.for_row(job, round.quantity) })
    open = extended(job, open, round, uncharged.last_of(at, job.max_quantity), engine)
    rows.push(open)
  }

  rows
}

// Takes rows that end just before `next`, a break without charges, and has them end at `last`.
fn extended(job: Job, rows: [Row], next: Row, last: Quantity, engine: Engine) -> List<Row> {
  proved require next.quantity <= last <= job.max_quantity,
    is_lowest(job, next.quantity, job.max_quantity, 0, next.price),
    every row in rows {
      row.quantity <= next.quantity and is_right(job, row, next.quantity - 1)
    }

  claim result.size == rows.size
  claim every at, row in result {
    row.quantity == rows[at].quantity and is_right(job, row, last)
  }

  var longer = List<Row>(), scanned = Map<Charge, Price>()
  for at, row in rows {
    invariant longer.size == at
    invariant every done, long in longer {
      long.quantity == rows[done].quantity and is_right(job, long, last)
    }

    invariant every charged, price in scanned {
      is_lowest(job, next.quantity, last, charged, price)
    }

    // Few scans are needed. Many rows have the same charges, and most of those that started long
    // ago already have a price that would do with lower charges, or with none.
    charged = row.charges.total()
    if next.price <= row.price
        or scanned.any((lower, price) => lower <= charged and price <= row.price) {
      prove margin.earns_throughout(job, next.quantity, last, charged, row.price) by {
        margin.charges_only_help(job, next.quantity, last, charged, row.price)
      }

      proof margin.lowest_stays(job, row.quantity, next.quantity, last, charged, row.price)
      longer.push(row)
      continue
    }

    stretch = Stretch { first: next.quantity, last, charges: row.charges }
    needed = scanned.get_or_insert_by(charged, () => scan(job, [stretch], engine)[0].price)
    proof margin.lowest_of_both(job, row.quantity, next.quantity, last, charged, row.price, needed)
    longer.push(Row { ..row, price: max(row.price, needed) })
  }

  longer
}
