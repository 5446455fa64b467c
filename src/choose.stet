// Chooses the few breaks that are worth keeping. Any choice is safe, so this only affects how
// competitive the list is.
import ./cost
import ./job { BreakCount, Job, Quantity }
import ./margin { Price, lowest_price }
import ./prices { Break, PriceList }

// A break has to take at least this percentage off the price before it.
const least_discount = 2

// The breaks chosen so far, and the overcharge at the round quantities that they've passed.
type Plan { kept: List<Size>, overcharge: i128 }

// Says that the plan, if there is one, keeps the first break and has at most `most` in all.
spec fn fits(entry: Plan?, most: Int) -> Bool {
  if entry is some(plan) { plan.kept.has(0) and plan.kept.size <= most } else { true }
}

// Returns how far `charged` is above the lowest amount, in millionths of that amount.
fn overcharge(charged: i128, lowest: Price) -> i128 { (charged - lowest) * 1_000_000 / lowest }

fn is_worth_a_break(before: Price, after: Price) -> Bool {
  i128(after) * 100 <= i128(before) * (100 - least_discount)
}

// `lowest` has the lowest price at each round quantity. Returns the positions to keep, starting
// with 0, that give the least total overcharge. Round quantities are spaced by a ratio, so orders
// from 10 to 100 count as much as those from 1,000 to 10,000. On a tie, fewer breaks win.
pub fn best_breaks(lowest: [Price], max_breaks: BreakCount) -> List<Size> {
  require lowest.size >= 1
  claim result.has(0) and result.size <= max_breaks

  // plans[at] is the best plan of the current length whose last break is `at`.
  var plans = List<Plan?>.filled(lowest.size, none)
  plans[0] = Plan { kept: [0], overcharge: 0 }

  var best: Plan? = none
  for round in 0..min(max_breaks, lowest.size) {
    invariant every entry in plans { fits(entry, round + 1) }

    var longer = List<Plan?>.filled(lowest.size, none)
    for at, entry in plans {
      plan = entry else continue
      var total = plan.overcharge
      for next in at + 1..lowest.size {
        if is_worth_a_break(lowest[at], lowest[next]) and beats(total, longer[next]) {
          longer[next] = Plan { kept: plan.kept + [next], overcharge: total }
        }

        total += overcharge(lowest[at], lowest[next])
      }

      if beats(total, best) { best = Plan { kept: plan.kept, overcharge: total } }
    }

    plans = longer
  }

  (best else panic("one break is always a plan")).kept
}

fn beats(total: i128, rival: Plan?) -> Bool {
  if rival is some(plan) { total < plan.overcharge } else { true }
}

// A list for the range from some round quantity up, and its overcharge at those that it covers.
type Tail { list: PriceList, overcharge: i128 }

// Returns the list with separate charges whose totals overcharge least, out of `rows.possible`. On
// a tie, fewer rows win, and then the list whose first differing break is smaller.
pub fn best_charged_list(job: Job, rows: [List<Break>]) -> PriceList {
  top = rows.size - 1
  overcharges = row_overcharges(job, rows)

  // tails[first] has the best tails of the current length that start there, one for each place
  // where their first row can end. They're in that order, which settles ties.
  var tails: List<List<Tail>> = List.filled_by(rows.size, first => {
    [Tail { list: PriceList(rows[top][first]), overcharge: overcharges[top][first] }]
  })

  var best = tails[0][0]
  for _ in 1..min(job.max_breaks, rows.size) {
    var longer = List.filled(rows.size, List<Tail>())
    for last in 0..top {
      for first, row in rows[last] {
        var tail = best_after(row.price, tails[last + 1]) else continue
        tail.list.add_first(row.quantity, row.price, row.charges)
        tail.overcharge += overcharges[last][first]
        longer[first].push(tail)
      }
    }

    tails = longer
    for tail in tails[0] {
      if tail.overcharge < best.overcharge { best = tail }
    }
  }

  best.list
}

// Returns the first of the best tails that may follow a row at `price`.
fn best_after(price: Price, tails: [Tail]) -> Tail? {
  tails
    .filter(tail => is_worth_a_break(price, tail.list.breaks[0].price))
    .min_by(tail => tail.overcharge)
}

// Returns each row's overcharge, added up over its round quantities.
fn row_overcharges(job: Job, rows: [List<Break>]) -> List<List<i128>> {
  rounds = rows[rows.size - 1].map(row => (row.quantity, least_total(job, row.quantity)))
  rows.map(ending => {
    List.filled_by(ending.size, first => {
      rounds[first..ending.size].sum(
        ((quantity, least)) => overcharge(ending[first].total_for(quantity), least)
      )
    })
  })
}

// Returns the least total at which an order earns the margin, which is its price as a single lot.
fn least_total(job: Job, quantity: Quantity) -> Price {
  lowest_price(cost.cheapest(job.processes, quantity).cost, 1, 0, job.min_margin_percent)
}
