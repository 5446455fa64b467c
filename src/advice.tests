import sim
import ./samples { up_to }

fn list_of(breaks: [(Int, Int)]) -> PriceList {
  (top, lowest) = breaks[breaks.size - 1]
  var list = PriceList(Break { quantity: top, price: lowest })
  for (quantity, price) in reverse breaks[..breaks.size - 1] { list.add_first(quantity, price) }
  list
}

test "an order is rounded up only if that really saves money" {
  list = list_of([(1, 100), (100, 80)])
  expect for_order(list, 80) is none  // 80 and 100 both come to 80.00.
  expect for_order(list, 81) == Break { quantity: 100, price: 80 }
  expect for_order(list, 100) is none
}

test "a small discount has nothing to round up" {
  expect for_tier(list_of([(1, 100), (10, 90)]), 0) is none
}

test "the best order may be past the next break" {
  list = list_of([(10, 3), (100, 2), (120, 1)])
  expect for_tier(list, 0) == RoundUp { first: 41, to: Break { quantity: 120, price: 1 } }
  expect for_tier(list, 1) == RoundUp { first: 100, to: Break { quantity: 120, price: 1 } }
}

test "the advice matches trying every larger order" (_run: u8) {
  var breaks: List<(Int, Int)> = [(60, 1 + up_to(20))]
  for _ in 0..Sim.below(5) {
    breaks.insert(0, (breaks[0].0 - 1 - up_to(12), breaks[0].1 + up_to(9)))
  }

  list = list_of(breaks)

  for quantity in breaks[0].0..=70 {
    var best = quantity
    for larger in quantity..=70 {
      if larger * list.unit_price(larger) < best * list.unit_price(best) { best = larger }
    }

    expect (for_order(list, quantity)?.quantity else quantity) == best
  }
}
