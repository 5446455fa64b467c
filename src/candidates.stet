// Prices every row that a list could have, when the program chooses its breaks, and says how much
// each would overcharge.
//
// Separate charges make two differences, and both are here. Without them, a row's price depends
// only on where it starts, and an order is measured against the lowest price that a row could give
// it. With them, the start sets the charges, so the price depends on both ends, and an order is
// measured against the least that it could sell for alone.
import ./charges
import ./cost
import ./job { Job, Quantity }
import ./margin { Charge, Price, is_lowest, lowest_price }
import ./prices { PriceList, Row }
import ./rules { has_lowest_prices, is_lowest_alone, spans_range }
import ./scan { Engine, Stretch, scan }

// `rounds` has a row for each round quantity, at its lowest price without charges. A candidate
// joins those from position `first` to position `last`.
pub type Candidates {
  pub readonly rounds: PriceList,
  ending_at: List<List<Row>>,     // for each `last`, as they're priced, a row for each `first`
  overcharges: List<List<i128>>,  // in the same order
}
  claim are_laid_out(@ending_at, @rounds)

spec fn are_laid_out(ending_at: [List<Row>], rounds: PriceList) -> Bool {
  ending_at.size == rounds.rows.size and every last, rows in ending_at {
    rows.size == last + 1
      and every first, row in rows { row.quantity == rounds.rows[first].quantity }
  }
}

pub fn Candidates.row(self, first: Size, last: Size) -> Row {
  require first <= last < @rounds.rows.size
  claim result.quantity == @rounds.rows[first].quantity

  @ending_at[last][first]
}

// Returns a candidate's overcharge, added up over its round quantities.
pub fn Candidates.overcharge(self, first: Size, last: Size) -> i128 { @overcharges[last][first] }

// Says that a row is a candidate that ends just before the break at `next`, or with the range.
pub spec fn Candidates.has(self, row: Row, next: Quantity?) -> Bool {
  opaque
  any last in 0..@rounds.rows.size {
    @rounds.rows.get(last + 1)?.quantity == next
      and any first in 0..last + 1 { @row(first, last) == row }
  }
}

pub fn Candidates.without_charges(rounds: PriceList) -> Candidates {
  claim result.rounds == rounds
  claim every last in 0..rounds.rows.size {
    every first in 0..last + 1 { result.row(first, last) == rounds.rows[first] }
  }

  ending_at = List.filled_by(rounds.rows.size, last => copy rounds.rows[..last + 1])
  overcharges = overcharges_of(ending_at, rounds.rows.map(round => round.total()))
  Candidates { rounds, ending_at, overcharges }
}

// Says that a row that ends at `last` has the right charges, and the lowest price that they allow.
pub spec fn is_right(job: Job, row: Row, last: Int) -> Bool {
  row.charges == charges.for_row(job, row.quantity) and is_lowest_alone(job, row, last)
}

// Says that there's a row from each of the first `count` breaks, up to where the next one starts.
spec fn are_right(job: Job, rows: [Row], rounds: PriceList, count: Int) -> Bool {
  rows.size == count and count <= rounds.rows.size and every at, row in rows {
    row.quantity == rounds.rows[at].quantity
      and is_right(job, row, rounds.last_of(count - 1, job.max_quantity))
  }
}

pub fn Candidates.with_charges(job: Job, rounds: PriceList, engine: Engine) -> Candidates {
  proved require spans_range(job, rounds), has_lowest_prices(job, rounds)
  claim result.rounds == rounds
  claim every last in 0..rounds.rows.size {
    every first in 0..last + 1 {
      is_right(job, result.row(first, last), rounds.last_of(last, job.max_quantity))
    }
  }

  var ending_at = List<List<Row>>(), open = List<Row>()
  for at, round in rounds.rows {
    invariant ending_at.size == at and are_right(job, open, rounds, at)
    invariant every last, rows in ending_at { are_right(job, rows, rounds, last + 1) }

    open.push(empty_row(job, round.quantity))
    open = extended(job, open, round, rounds.last_of(at, job.max_quantity), engine)
    ending_at.push(open)
  }

  least_totals = rounds.rows.map(round => i128(least_total(job, round.quantity)))
  overcharges = overcharges_of(ending_at, least_totals)
  Candidates { rounds, ending_at, overcharges }
}

// A row that has no quantities yet can't miss the margin, so its lowest price is a cent.
fn empty_row(job: Job, first: Quantity) -> Row {
  claim result.quantity == first and is_right(job, result, first - 1)

  Row { quantity: first, price: 1, charges: charges.for_row(job, first) }
}

// Takes rows that end just before `next`, a row without charges, and has them end at `last`.
fn extended(job: Job, rows: [Row], next: Row, last: Quantity, engine: Engine) -> List<Row> {
  proved require next.quantity <= last <= job.max_quantity,
    is_lowest(job, next.quantity, job.max_quantity, 0, next.price),
    every row in rows {
      row.quantity <= next.quantity and is_right(job, row, next.quantity - 1)
    }

  claim result.size == rows.size
  claim every at, row in result {
    row.quantity == rows[at].quantity and is_right(job, row, last)
  }

  var longer = List<Row>(), scanned = Map<Charge, Price>()
  for at, row in rows {
    invariant longer.size == at
    invariant every done, long in longer {
      long.quantity == rows[done].quantity and is_right(job, long, last)
    }

    invariant every charged, price in scanned {
      is_lowest(job, next.quantity, last, charged, price)
    }

    // Few scans are needed. Many rows have the same charges, and most of those that started long
    // ago already have a price that would do with lower charges, or with none.
    charged = row.charges.total()
    if next.price <= row.price
        or scanned.any((lower, price) => lower <= charged and price <= row.price) {
      prove margin.earns_throughout(job, next.quantity, last, charged, row.price) by {
        margin.charges_only_help(job, next.quantity, last, charged, row.price)
      }

      proof margin.lowest_stays(job, row.quantity, next.quantity, last, charged, row.price)
      longer.push(row)
      continue
    }

    stretch = Stretch { first: next.quantity, last, charges: row.charges }
    needed = scanned.get_or_insert_by(charged, () => scan(job, [stretch], engine)[0].price)
    proof margin.lowest_of_both(job, row.quantity, next.quantity, last, charged, row.price, needed)
    longer.push(Row { ..row, price: max(row.price, needed) })
  }

  longer
}

// Returns the least total at which an order earns the margin, which is its price as a single lot.
fn least_total(job: Job, quantity: Quantity) -> Price {
  lowest_price(cost.cheapest(job.processes, quantity).cost, 1, 0, job.min_margin_percent)
}

// `least_totals` has what an order of each round quantity is measured against. They're spaced by a
// ratio, so orders from 10 to 100 count as much as those from 1,000 to 10,000.
fn overcharges_of(ending_at: [List<Row>], least_totals: [i128]) -> List<List<i128>> {
  quantities = ending_at[ending_at.size - 1].map(row => row.quantity)
  var overcharges = List<List<i128>>()
  for last, rows in ending_at {
    sums = List.filled_by(rows.size, first => {
      // Most rows are as they were a round quantity ago, and only need that one added.
      is_unchanged = first < last and rows[first] == ending_at[last - 1][first]
      var sum: i128 = if is_unchanged { overcharges[last - 1][first] } else { 0 }
      for at in (if is_unchanged { last } else { first })..=last {
        sum += overcharge(rows[first].total_for(quantities[at]), least_totals[at])
      }

      sum
    })

    overcharges.push(sums)
  }

  overcharges
}

// Returns how far a total is above the least, in millionths of the least.
fn overcharge(total: i128, least: i128) -> i128 { (total - least) * 1_000_000 / least }
