import sim
import ./cost
import ./job { Quantity }
import ./prices { Row }
import ./pricing { Pricing }
import ./samples { any_job, penny_job, up_to }
import ./stretches

// `lowest` has the lowest price at each round quantity. Returns the positions that the search
// keeps.
fn best_breaks(lowest: [Price], max_breaks: BreakCount) -> List<Size> {
  var rounds = PriceList(Row { quantity: lowest.size, price: lowest[lowest.size - 1] })
  for at in reverse 0..lowest.size - 1 { rounds.add_first(at + 1, lowest[at]) }
  search(Candidates.without_charges(rounds), max_breaks).rows.map(row => Size(row.quantity - 1))
}

// Returns the total overcharge of a choice, or none if one of its breaks takes off less than 2%.
fn score(lowest: [Price], kept: [Size]) -> Int? {
  var charged = lowest[0], total = 0
  for at in 1..lowest.size {
    if kept.has(at) {
      if (charged - lowest[at]) * 50 < charged { return none }
      charged = lowest[at]
    }

    total += charged * 1_000_000 / lowest[at] - 1_000_000
  }

  total
}

// Tries every choice of breaks. On a tie, fewer rows win, and then the earlier break.
fn expect_best_breaks(lowest: [Price], max_breaks: BreakCount) {
  kept = best_breaks(lowest, max_breaks)
  expect kept[0] == 0 and kept.is_sorted() and kept.size <= max_breaks
  best = score(lowest, kept) else panic("a break takes off too little")

  for bits in 1..1 << lowest.size by 2 {
    other = List<Size>.filled_by(lowest.size, i => i).filter(i => ((bits >> i) & 1) == 1)
    if other.size <= max_breaks and score(lowest, other) is some(total) {
      expect (best, kept.size, kept) <= (total, other.size, other)
    }
  }
}

test "no other choice of breaks does better" (_run: u8) {
  var lowest: List<Price> = [1 + up_to(1000)]
  for _ in 0..Sim.below(8) { lowest.insert(0, lowest[0] + up_to(sim.one_of([20, 3000]))) }
  expect_best_breaks(lowest, 1 + Sim.below(6))
}

test "nor does one where prices fall by equal ratios, so that choices often tie" (_run: u8) {
  var lowest: List<Price> = [1]
  for _ in 0..Sim.below(9) { lowest.insert(0, lowest[0] * sim.one_of([1, 2, 2, 2, 3])) }
  expect_best_breaks(lowest, 2 + Sim.below(4))
}

test "of two breaks that do as well, the earlier is chosen" {
  expect best_breaks([400, 200, 100], 2) == [0, 1]
  expect best_breaks([1600, 800, 400, 200, 100], 3) == [0, 1, 3]
}

test "breaks go where the price falls" {
  expect best_breaks([900, 880, 400, 390, 380, 100, 99], 3) == [0, 2, 5]
  expect best_breaks([900, 880, 400], 1) == [0]
}

test "a break that takes off less than 2% is left out" {
  expect best_breaks([1000, 1000, 981], Int.max_value()) == [0]
  expect best_breaks([1000, 1000, 980], Int.max_value()) == [0, 2]
}

// Returns the total overcharge of a list, or none if one of its breaks takes off less than 2%.
fn charged_score(job: Job, list: PriceList, rounds: [Quantity]) -> i128? {
  for at in 1..list.rows.size {
    before = list.rows[at - 1].price
    if (before - list.rows[at].price) * 50 < before { return none }
  }

  rounds.sum(quantity => {
    cents = cost.cheapest(job.processes, quantity).cost
    least = max((cents * 10_000).ceil_div(10_000 - job.min_margin_percent.units), 1)
    list.row_for(quantity).total_for(quantity) * 1_000_000 / least - 1_000_000
  })
}

// Prices every choice of breaks as if a customer had named it, and compares the best with the
// program's own.
fn expect_best_choice(job: Job, engine: Engine) {
  rounds = stretches.at_round_quantities(job).map(stretch => stretch.first)
  var choices = List<((i128, Size, List<Quantity>), PriceList)>()
  for bits in 1..1 << rounds.size by 2 {
    named = rounds.filter(quantity => ((bits >> rounds.count(other => other < quantity)) & 1) == 1)
    if named.size > job.max_breaks { continue }

    list = Pricing(Job { ..job, break_quantities: named }, :plain).prices
    if charged_score(job, list, rounds) is some(total) {
      choices.push(((total, named.size, named), list))
    }
  }

  best = choices.min_by(choice => choice.0) else panic("one row is always a choice")
  expect Pricing(job, engine).prices.rows == best.1.rows
}

test "with separate charges, no other choice of breaks does better" (engine: Engine, _run: u8) {
  job = any_job(60)
  max_quantity = min(job.max_quantity, job.min_quantity * 5 + 3)
  expect_best_choice(Job { ..job, max_quantity, separate_charges: true }, engine)
}

test "with them too, fewer rows win a tie, and then the earlier break" (engine: Engine, _run: u8) {
  expect_best_choice(Job { ..penny_job(), separate_charges: true }, engine)
}
