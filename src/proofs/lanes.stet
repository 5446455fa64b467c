// Why a lane ends up with the cheapest process and its cost.
part of lanes

// A lane's bar is half a cent under the least cost so far. This says that it's one for `cents`.
spec fn is_bar(bar: F64, cents: Int) -> Bool {
  opaque
  0 <= cents <= largest_cost and -1.0 <= bar <= 1e12 and -0.7 <= bar - F64(cents) <= -0.3
}

spec fn is_above(bar: F64, cents: Int) -> Bool {
  opaque
  0 <= cents <= largest_cost and (bar > 1e12 or (-1.0 <= bar <= 1e12 and bar - F64(cents) >= 0.3))
}

// Says that a lane which has tried this many processes holds the cheapest, or has yet to meet it.
spec fn is_on_course(job: Job, quantity: Int, tried: Int, bar: F64, process: Int) -> Bool {
  opaque
  if quantity < 1 or quantity > job.max_quantity { return true }

  best = cost.cheapest(job.processes, quantity)
  if tried <= best.process {
    is_above(bar, best.cost)
  } else {
    process == best.process and is_bar(bar, best.cost)
  }
}

type Cents = Int where 0 <= it <= largest_cost

proof fn dearer_is_above(x: F64, dearer: Int, cents: Cents) {
  require is_near(x, dearer), dearer > cents
  claim is_above(x - 0.5, cents)
}

proof fn cheapest_gets_under(x: F64, bar: F64, cents: Cents) {
  require is_near(x, cents), is_above(bar, cents)
  claim x < bar and is_bar(x - 0.5, cents)
}

proof fn no_other_gets_under(x: F64, other: Int, bar: F64, cents: Cents) {
  require is_near(x, other), other >= cents, is_bar(bar, cents)
  claim not (x < bar)
}

proof fn bar_rounds_up(bar: F64, cents: Cents) {
  require is_bar(bar, cents)
  claim bar.ceil() == F64(cents)

  floats.ceil_is(bar, cents)
}

proof fn stays_on_course(job: Job, quantity: Int, x: F64, tried: Size, bar: F64, process: Int) {
  require tried < job.processes.size, 1 <= quantity <= 2 * largest_quantity, x == F64(quantity)
  require is_on_course(job, quantity, tried, bar, process)

  spec offer = Recipe(job.processes[tried]).cost(x)
  claim if offer < bar {
    is_on_course(job, quantity, tried + 1, offer - 0.5, tried)
  } else {
    is_on_course(job, quantity, tried + 1, bar, process)
  }

  if quantity > job.max_quantity { return }

  best = cost.cheapest(job.processes, quantity)
  total = cost.costing(job.processes[tried], quantity).total
  cost.is_within_limit(job, quantity)
  recipe.cost_is_near(job.processes[tried], quantity, x)
  if tried < best.process {
    dearer_is_above(offer, total, best.cost)
  } else if tried == best.process {
    cheapest_gets_under(offer, bar, best.cost)
  } else {
    no_other_gets_under(offer, total, bar, best.cost)
  }
}

proof fn arrives(job: Job, quantity: Int, bar: F64, process: Int) {
  require is_on_course(job, quantity, job.processes.size, bar, process)
  claim if 1 <= quantity <= job.max_quantity { is_cheapest(job, quantity, bar.ceil(), process) }

  if 1 <= quantity <= job.max_quantity {
    bar_rounds_up(bar, cost.cheapest(job.processes, quantity).cost)
  }
}

proof fn offset_is_exact(first: Int, k: Int) {
  require 1 <= first <= 2 * largest_quantity, 0 <= k < lane_count
  claim offsets[k] == F64(k) and F64(first) + offsets[k] == F64(first + k)

  floats.sum_is_exact(first, k)
}

spec fn is_within(job: Job, quantity: Int, credit: Int, allowance: Int) -> Bool {
  1 <= quantity <= job.max_quantity
    and cost.cheapest(job.processes, quantity).cost * hundred_percent
      <= credit + allowance * quantity
}

type Fraction = Int where 0 <= it < hundred_percent

proof fn excess_settles(
  x: F64,
  y: F64,
  quantity: Quantity,
  total: Cents,
  cents: Cents,
  excess: Cents,
) {
  require x == F64(quantity), y == F64(total), excess == total - quantity * cents

  spec difference = x.mul_add(-F64(cents), y)
  claim settle(difference) == F64(excess)

  floats.ceil_is(difference - 0.25, excess)
}

proof fn scaling_is_near(x: F64, excess: Cents) {
  require x == F64(excess)

  spec scaled = x * F64(hundred_percent)
  claim if excess <= 200_000_000 {
    0.0 <= scaled <= 3e12 and scaled - F64(excess * hundred_percent) >= -0.1
  } else {
    scaled >= 1.5e12
  }
}

proof fn share_is_near(
  x: F64,
  quantity: Quantity,
  fraction: Fraction,
  spare: Fraction,
  share: Int,
) {
  require x == F64(quantity), share == quantity * fraction + spare, 0 <= share <= 1_000_000_000_000

  spec allowed = x.mul_add(F64(fraction), F64(spare) + 0.5)
  claim 0.0 <= allowed <= 1.1e12 and allowed - F64(share) <= 0.6
}

proof fn is_clearly_more(x: F64, y: F64, more: Int, less: Int) {
  require 0 <= less < more <= followed, 0.0 <= x <= 3e12, 0.0 <= y <= 1.1e12
  require x - F64(more) >= -0.1, y - F64(less) <= 0.6
  claim x > y
}

proof fn shortfall_shows(
  job: Job,
  quantity: Int,
  x: F64,
  y: F64,
  process: Int,
  credit: Int,
  allowance: Int,
) {
  require is_cheapest(job, quantity, y, process),
    x == F64(quantity),
    0 <= credit <= Int.max_value(),
    0 <= allowance <= Int.max_value()

  spec unpaid = y - F64(credit / hundred_percent)
  spec settled = settle(x.mul_add(-F64(allowance / hundred_percent), unpaid))
  spec scaled = settled * F64(hundred_percent)
  spec allowed = x.mul_add(F64(allowance % hundred_percent), F64(credit % hundred_percent) + 0.5)
  claim is_within(job, quantity, credit, allowance) or scaled > allowed

  if is_within(job, quantity, credit, allowance) { return }

  total = cost.cheapest(job.processes, quantity).cost
  excess = total - credit / hundred_percent - quantity * (allowance / hundred_percent)
  share = quantity * (allowance % hundred_percent) + credit % hundred_percent
  prove excess * hundred_percent > share
  floats.difference_is_exact(y, F64(credit / hundred_percent), total, credit / hundred_percent)
  excess_settles(
    x,
    unpaid,
    quantity,
    total - credit / hundred_percent,
    allowance / hundred_percent,
    excess,
  )
  scaling_is_near(settled, excess)
  share_is_near(x, quantity, allowance % hundred_percent, credit % hundred_percent, share)
  if excess <= 200_000_000 {
    is_clearly_more(scaled, allowed, excess * hundred_percent, share)
  }
}
