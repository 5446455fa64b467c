// Chooses the few breaks that are worth keeping. candidates.stet prices the rows, and any of them
// that cover the range make a safe list, so the search here only affects how competitive it is.
import ./candidates { Candidates }
import ./job { BreakCount, Job }
import ./margin { Price }
import ./prices { PriceList }
import ./rules {
  are_priced_right, has_lowest_prices, has_no_charges, has_right_charges, is_priced_right,
  spans_range,
}
import ./scan { Engine }

// A break has to take at least this percentage off the price before it.
const least_discount = 2

spec fn takes_enough_off(before: Price, after: Price) -> Bool { (before - after) * 50 >= before }

// Says that every break takes at least 2% off the unit price.
pub spec fn has_no_wasted_break(list: PriceList) -> Bool {
  every position in 1..list.rows.size {
    takes_enough_off(list.rows[position - 1].price, list.rows[position].price)
  }
}

fn is_worth_a_break(before: Price, after: Price) -> Bool {
  i128(after) * 100 <= i128(before) * (100 - least_discount)
}

// `rounds` has a row for each round quantity, at its lowest price without charges. Returns the list
// at the best of those breaks, with any separate charges.
pub fn best_list(job: Job, rounds: PriceList, engine: Engine) -> PriceList {
  proved require spans_range(job, rounds), has_no_charges(rounds), has_lowest_prices(job, rounds)
  claim result.rows.size <= job.max_breaks and has_no_wasted_break(result)
  claim spans_range(job, result)
    and has_right_charges(job, result)
    and are_priced_right(job, result)

  if job.separate_charges {
    list = search(Candidates.with_charges(job, rounds, engine), job.max_breaks)
    prove every position, row in list.rows {
      candidates.is_right(job, row, list.last_of(position, job.max_quantity))
    }

    prove every position, row in list.rows { is_priced_right(job, list, position) } by {
      rules.found_row_is_right(job, list, position, row.price)
    }

    return list
  }

  list = search(Candidates.without_charges(rounds), job.max_breaks)
  prove every position in 0..list.rows.size { is_priced_right(job, list, position) } by {
    rules.lowest_row_is_right(job, list, position)
  }

  list
}

// A list for the range from some round quantity up, and its overcharge at those that it covers.
type Tail { list: PriceList, overcharge: i128 }

// Says that the list goes from the round quantity at `first` to the end of the range, in at most
// `most` rows, and that each is a candidate and takes at least 2% off.
spec fn is_allowed(list: PriceList, candidates: Candidates, first: Size, most: Int) -> Bool {
  first < candidates.rounds.rows.size
    and list.rows[0].quantity == candidates.rounds.rows[first].quantity
    and list.rows.size <= most
    and has_no_wasted_break(list)
    and every at, row in list.rows { candidates.has(row, list.rows.get(at + 1)?.quantity) }
}

spec fn are_allowed(tails: [List<Tail>], candidates: Candidates, most: Int) -> Bool {
  tails.size == candidates.rounds.rows.size and every first, starting in tails {
    every tail in starting { is_allowed(tail.list, candidates, first, most) }
  }
}

// Returns the list that overcharges least. On a tie, fewer rows win, and then the list whose first
// differing break is smaller.
fn search(candidates: Candidates, max_breaks: BreakCount) -> PriceList {
  claim is_allowed(result, candidates, 0, max_breaks)

  // tails[first] has the best tails of the current length that start there.
  count = candidates.rounds.rows.size
  var tails: List<List<Tail>> = List.filled_by(count, first => {
    list = PriceList(candidates.row(first, count - 1))
    [Tail { list, overcharge: candidates.overcharge(first, count - 1) }]
  })

  var best = tails[0][0]
  for length in 1..min(max_breaks, count) {
    invariant are_allowed(tails, candidates, length)

    known_length: ProofOnly<Int> = proof_only(length)
    tails = List.filled_by(count, first => longer_tails(candidates, first, tails, known_length))
    for tail in tails[0] {
      if tail.overcharge < best.overcharge { best = tail }
    }
  }

  best.list
}

// Puts a row from `first` in front of one of `tails`. Only its price matters to the row before it,
// so this returns the best for each price. They're in the order of their second breaks, which
// settles ties.
fn longer_tails(
  candidates: Candidates,
  first: Size,
  tails: [List<Tail>],
  length: ProofOnly<Int>,
) -> List<Tail> {
  proved require are_allowed(tails, candidates, length)
  claim every tail in result { is_allowed(tail.list, candidates, first, length + 1) }

  var longer = List<Tail>()
  for last in first..tails.size - 1 {
    row = candidates.row(first, last)
    rest = tails[last + 1][best_after(row.price, tails[last + 1]) else continue]
    overcharge = candidates.overcharge(first, last) + rest.overcharge
    if longer.last() is some(rival) and rival.list.rows[0].price == row.price {
      if rival.overcharge <= overcharge { continue }
      _ = longer.pop()
    }

    var list = rest.list
    list.add_first(row.quantity, row.price, row.charges)
    longer.push(Tail { list, overcharge })
  }

  longer
}

// Returns the position of the first of the best tails that may follow a row at `price`.
fn best_after(price: Price, tails: [Tail]) -> Size? {
  claim if result is some(at) {
    at < tails.size and takes_enough_off(price, tails[at].list.rows[0].price)
  }

  var best: Size? = none
  for at, tail in tails {
    if not is_worth_a_break(price, tail.list.rows[0].price) { continue }
    if best is some(rival) and tails[rival].overcharge <= tail.overcharge { continue }
    best = at
  }

  best
}
