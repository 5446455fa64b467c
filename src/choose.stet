// Chooses the few breaks that are worth keeping. Any choice is safe, so this only affects how
// competitive the list is.
import ./job { BreakCount }
import ./margin { Price }

// A break has to take at least this percentage off the price before it.
const least_discount = 2

// The breaks chosen so far, and the overcharge at the round quantities that they've passed.
type Plan { kept: List<Size>, overcharge: i128 }

// Says that the plan, if there is one, keeps the first break and has at most `most` in all.
spec fn fits(entry: Plan?, most: Int) -> Bool {
  if entry is some(plan) { plan.kept.has(0) and plan.kept.size <= most } else { true }
}

// Returns how far `charged` is above the lowest price, in millionths of that price.
fn overcharge(charged: Price, lowest: Price) -> i128 { i128(charged - lowest) * 1_000_000 / lowest }

fn is_worth_a_break(before: Price, after: Price) -> Bool {
  i128(after) * 100 <= i128(before) * (100 - least_discount)
}

// `lowest` has the lowest price at each round quantity. Returns the positions to keep, starting
// with 0, that give the least total overcharge. Round quantities are spaced by a ratio, so orders
// from 10 to 100 count as much as those from 1,000 to 10,000. On a tie, fewer breaks win.
pub fn best_breaks(lowest: [Price], max_breaks: BreakCount) -> List<Size> {
  require lowest.size >= 1
  claim result.has(0) and result.size <= max_breaks

  // plans[at] is the best plan of the current length whose last break is `at`.
  var plans = List<Plan?>.filled(lowest.size, none)
  plans[0] = Plan { kept: [0], overcharge: 0 }

  var best: Plan? = none
  for round in 0..min(max_breaks, lowest.size) {
    invariant every entry in plans { fits(entry, round + 1) }

    var longer = List<Plan?>.filled(lowest.size, none)
    for at, entry in plans {
      plan = entry else continue
      var total = plan.overcharge
      for next in at + 1..lowest.size {
        if is_worth_a_break(lowest[at], lowest[next]) and beats(total, longer[next]) {
          longer[next] = Plan { kept: plan.kept + [next], overcharge: total }
        }

        total += overcharge(lowest[at], lowest[next])
      }

      if beats(total, best) { best = Plan { kept: plan.kept, overcharge: total } }
    }

    plans = longer
  }

  (best else panic("one break is always a plan")).kept
}

fn beats(total: i128, rival: Plan?) -> Bool {
  if rival is some(plan) { total < plan.overcharge } else { true }
}
