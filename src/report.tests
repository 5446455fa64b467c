import ./samples { any_job, any_request }

// Returns the numbers in a line of a table, with amounts in cents.
fn numbers_in(line: Str) -> List<Int> {
  line.replace(",", "").replace(".", "").words().filter_map(word => word.to_int())
}

test "a customer who reads the list pays the least that any order so large could" (_run: u8) {
  expect_best_orders(any_job(200))
  expect_best_orders(any_request(200))
}

fn expect_best_orders(job: Job) {
  list = Pricing(job, :plain).prices
  table = price_table(job, list)

  var next: Int = job.min_quantity
  for line in table.lines()[1..] {
    (priced, advised) = line.cut_text("from")
    cells = numbers_in(priced)
    price_at = cells.size - if job.separate_charges { 3 } else { 1 }
    (first, last, price) = (cells[0], cells[price_at - 1], cells[price_at])
    expect first == next
    next = last + 1

    for quantity in first..=last {
      var paid = (i128(price) * quantity + cells[price_at + 1..].sum(), quantity)
      if advised is some(text) and numbers_in(text) is [start, order, total] and quantity >= start {
        paid = (total, order)
      }

      orders = List.filled_by(job.max_quantity - quantity + 1, extra => quantity + extra)
      expect orders.map(order => (list.row_for(order).total_for(order), order)).min() == paid
    }
  }

  expect next == job.max_quantity + 1
}
