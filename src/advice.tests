import sim
import ./charges { Charges }
import ./samples { up_to }

fn list_of(rows: [(Int, Int)]) -> PriceList {
  (top, lowest) = rows[rows.size - 1]
  var list = PriceList(Row { quantity: top, price: lowest })
  for (quantity, price) in reverse rows[..rows.size - 1] { list.add_first(quantity, price) }
  list
}

test "an order is rounded up only if that really saves money" {
  list = list_of([(1, 100), (100, 80)])
  expect for_order(list, 80) is none  // 80 and 100 both come to 80.00.
  expect for_order(list, 81) == Row { quantity: 100, price: 80 }
  expect for_order(list, 100) is none
}

test "a small discount has nothing to round up" {
  expect for_row(list_of([(1, 100), (10, 90)]), 0) is none
}

test "the best order may be past the next break" {
  list = list_of([(10, 3), (100, 2), (120, 1)])
  expect for_row(list, 0) == RoundUp { first: 41, to: Row { quantity: 120, price: 1 } }
  expect for_row(list, 1) == RoundUp { first: 100, to: Row { quantity: 120, price: 1 } }
}

test "a later row's charges can outweigh its discount" {
  var list = PriceList(Row { quantity: 100, price: 50, charges: Charges { tooling: 4900 } })
  list.add_first(1, 100)
  expect for_row(list, 0) is none  // 99 and 100 both come to 99.00.
}

test "a row's charges alone can be more than a larger order at the same price" {
  to = Row { quantity: 100, price: 50 }
  var list = PriceList(to)
  list.add_first(1, 50, Charges { setup: each(4951, 5000, 5001, 90_000) })
  expect for_row(list, 0) == RoundUp { first: 1, to }
}

fn paid(list: PriceList, quantity: Quantity) -> Int {
  row = list.rows[list.position_of(quantity)]
  quantity * row.price + row.charges.setup + row.charges.tooling
}

fn any_charges(most: Int) -> Charges { Charges { setup: up_to(most), tooling: up_to(most) } }

test "the advice matches trying every larger order" (_run: u8) {
  most = each(0, 500)
  var list = PriceList(Row { quantity: 60, price: 1 + up_to(20), charges: any_charges(most) })
  for _ in 0..Sim.below(5) {
    next = list.rows[0]
    list.add_first(next.quantity - 1 - up_to(12), next.price + up_to(9), any_charges(most))
  }

  for quantity in list.rows[0].quantity..=70 {
    var best = quantity
    for larger in quantity..=70 {
      if paid(list, larger) < paid(list, best) { best = larger }
    }

    expect (for_order(list, quantity)?.quantity else quantity) == best
  }
}
