// Chooses the few breaks that are worth keeping. Any choice is safe, so this only affects how
// competitive the list is.
import ./cost
import ./job { BreakCount, Job, Quantity }
import ./margin { Price, lowest_price }
import ./prices { PriceList, Row }
import ./rows
import ./rules { has_lowest_prices, spans_range }
import ./scan { Engine }

// A break has to take at least this percentage off the price before it.
const least_discount = 2

// The breaks chosen so far, and the overcharge at the round quantities that they've passed.
type Plan { kept: List<Size>, overcharge: i128 }

spec fn takes_enough_off(before: Price, after: Price) -> Bool { (before - after) * 50 >= before }

// Says that every break takes at least 2% off the unit price.
pub spec fn has_no_wasted_break(list: PriceList) -> Bool {
  every position in 1..list.rows.size {
    takes_enough_off(list.rows[position - 1].price, list.rows[position].price)
  }
}

// Says that each of these positions takes at least 2% off all those before it.
spec fn are_worth_keeping(lowest: [Price], kept: [Size]) -> Bool {
  every later in kept {
    later < lowest.size and every earlier in kept {
      if earlier < later { takes_enough_off(lowest[earlier], lowest[later]) }
    }
  }
}

// Says that the plan, if there is one, keeps the first break and has at most `most` in all, and
// that the last of them is `last`.
spec fn fits(entry: Plan?, lowest: [Price], most: Int, last: Size) -> Bool {
  some(plan) = entry else return true
  plan.kept.has(0)
    and plan.kept.size <= most
    and plan.kept.has(last)
    and (every at in plan.kept { at <= last })
    and are_worth_keeping(lowest, plan.kept)
}

// Returns how far `charged` is above the lowest amount, in millionths of that amount.
fn overcharge(charged: i128, lowest: Price) -> i128 { (charged - lowest) * 1_000_000 / lowest }

fn is_worth_a_break(before: Price, after: Price) -> Bool {
  i128(after) * 100 <= i128(before) * (100 - least_discount)
}

// `lowest` has the lowest price at each round quantity. Returns the positions to keep, starting
// with 0, that give the least total overcharge. Round quantities are spaced by a ratio, so orders
// from 10 to 100 count as much as those from 1,000 to 10,000. On a tie, fewer breaks win.
pub fn best_breaks(lowest: [Price], max_breaks: BreakCount) -> List<Size> {
  require lowest.size >= 1
  claim result.has(0) and result.size <= max_breaks and are_worth_keeping(lowest, result)

  // plans[at] is the best plan of the current length whose last break is `at`.
  var plans = List<Plan?>.filled(lowest.size, none)
  plans[0] = Plan { kept: [0], overcharge: 0 }

  var best: Plan? = none
  for round in 0..min(max_breaks, lowest.size) {
    invariant every at, entry in plans { fits(entry, lowest, round + 1, at) }

    var longer = List<Plan?>.filled(lowest.size, none)
    for at, entry in plans {
      plan = entry else continue
      var total = plan.overcharge
      for next in at + 1..lowest.size {
        if is_worth_a_break(lowest[at], lowest[next]) and beats(total, longer[next]) {
          longer[next] = Plan { kept: plan.kept + [next], overcharge: total }
        }

        total += overcharge(lowest[at], lowest[next])
      }

      if beats(total, best) { best = Plan { kept: plan.kept, overcharge: total } }
    }

    plans = longer
  }

  (best else panic("one break is always a plan")).kept
}

fn beats(total: i128, rival: Plan?) -> Bool {
  if rival is some(plan) { total < plan.overcharge } else { true }
}

// A list for the range from some round quantity up, and its overcharge at those that it covers.
type Tail { list: PriceList, overcharge: i128 }

// Says that the list goes from `first` to the end of the job's range in at most `most` rows, and
// that each is priced right and takes at least 2% off.
spec fn is_allowed(job: Job, list: PriceList, first: Quantity, most: Int) -> Bool {
  list.rows[0].quantity == first
    and list.rows.size <= most
    and has_no_wasted_break(list)
    and every position, row in list.rows {
      row.quantity <= job.max_quantity
        and rows.is_right(job, row, list.last_of(position, job.max_quantity))
    }
}

spec fn are_allowed(job: Job, tails: [List<Tail>], uncharged: PriceList, most: Int) -> Bool {
  tails.size == uncharged.rows.size and every at, row in uncharged.rows {
    every tail in tails[at] { is_allowed(job, tail.list, row.quantity, most) }
  }
}

// `uncharged` has a row for each round quantity, at its lowest price without charges. Returns the
// list with separate charges whose totals overcharge least. On a tie, fewer rows win, and then the
// list whose first differing break is smaller.
pub fn best_charged_list(job: Job, uncharged: PriceList, engine: Engine) -> PriceList {
  proved require spans_range(job, uncharged), has_lowest_prices(job, uncharged)
  claim is_allowed(job, result, uncharged.rows[0].quantity, job.max_breaks)

  possible = rows.possible(job, uncharged, engine)
  top = possible.size - 1
  overcharges = row_overcharges(job, possible)

  // tails[first] has the best tails of the current length that start there, one for each place
  // where their first row can end. They're in that order, which settles ties.
  var tails: List<List<Tail>> = List.filled_by(possible.size, first => {
    [Tail { list: PriceList(possible[top][first]), overcharge: overcharges[top][first] }]
  })

  var best = tails[0][0]
  for length in 1..min(job.max_breaks, possible.size) {
    invariant are_allowed(job, tails, uncharged, length)
    invariant is_allowed(job, best.list, uncharged.rows[0].quantity, job.max_breaks)

    var longer = List.filled(possible.size, List<Tail>())
    for last in 0..top {
      for first, row in possible[last] {
        invariant are_allowed(job, longer, uncharged, length + 1)

        var tail = best_after(row.price, tails[last + 1]) else continue
        tail.list.add_first(row.quantity, row.price, row.charges)
        tail.overcharge += overcharges[last][first]
        longer[first].push(tail)
      }
    }

    tails = longer
    for tail in tails[0] {
      if tail.overcharge < best.overcharge { best = tail }
    }
  }

  best.list
}

// Returns the first of the best tails that may follow a row at `price`.
fn best_after(price: Price, tails: [Tail]) -> Tail? {
  claim if result is some(tail) {
    tails.has(tail) and takes_enough_off(price, tail.list.rows[0].price)
  }

  tails
    .filter(tail => is_worth_a_break(price, tail.list.rows[0].price))
    .min_by(tail => tail.overcharge)
}

// Returns each row's overcharge, added up over its round quantities.
fn row_overcharges(job: Job, possible: [List<Row>]) -> List<List<i128>> {
  rounds = possible[possible.size - 1].map(row => (row.quantity, least_total(job, row.quantity)))
  possible.map(ending => {
    List.filled_by(ending.size, first => {
      rounds[first..ending.size].sum(
        ((quantity, least)) => overcharge(ending[first].total_for(quantity), least)
      )
    })
  })
}

// Returns the least total at which an order earns the margin, which is its price as a single lot.
fn least_total(job: Job, quantity: Quantity) -> Price {
  lowest_price(cost.cheapest(job.processes, quantity).cost, 1, 0, job.min_margin_percent)
}
