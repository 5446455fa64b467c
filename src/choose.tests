import sim
import ./samples { up_to }

// Returns the total overcharge of a choice, or none if one of its breaks takes off less than 2%.
fn score(lowest: [Price], kept: [Size]) -> Int? {
  var charged = lowest[0], total = 0
  for at in 1..lowest.size {
    if kept.has(at) {
      if (charged - lowest[at]) * 50 < charged { return none }
      charged = lowest[at]
    }

    total += charged * 1_000_000 / lowest[at] - 1_000_000
  }

  total
}

test "no other choice of breaks does better" (_run: u8) {
  var lowest: List<Price> = [1 + up_to(1000)]
  for _ in 0..Sim.below(8) { lowest.insert(0, lowest[0] + up_to(sim.one_of([20, 3000]))) }
  max_breaks = 1 + Sim.below(6)

  kept = best_breaks(lowest, max_breaks)
  expect kept[0] == 0 and kept.is_sorted() and kept.size <= max_breaks
  best = score(lowest, kept) else panic("a break takes off too little")

  for bits in 1..1 << lowest.size by 2 {
    other = List<Size>.filled_by(lowest.size, i => i).filter(i => ((bits >> i) & 1) == 1)
    if other.size <= max_breaks and score(lowest, other) is some(total) {
      expect (best, kept.size) <= (total, other.size)
    }
  }
}

test "breaks go where the price falls" {
  expect best_breaks([900, 880, 400, 390, 380, 100, 99], 3) == [0, 2, 5]
  expect best_breaks([900, 880, 400], 1) == [0]
}

test "a break that takes off less than 2% is left out" {
  expect best_breaks([1000, 1000, 981], Int.max_value()) == [0]
  expect best_breaks([1000, 1000, 980], Int.max_value()) == [0, 2]
}
