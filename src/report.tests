import ./samples { any_job }

// Returns the numbers in a line of a table, with amounts in cents.
fn numbers_in(line: Str) -> List<Int> {
  line.replace(",", "").replace(".", "").words().filter_map(word => word.to_int())
}

test "a customer who reads the list pays the least that any order so large could" (_run: u8) {
  job = any_job(200)
  list = Quote(job, :plain).prices
  table = price_table(job, list)

  var next: Int = job.min_quantity
  for line in table.lines()[1..] {
    (priced, advised) = line.cut_text("from")
    cells = numbers_in(priced)
    (first, last, price) = (cells[0], cells[cells.size - 2], cells[cells.size - 1])
    expect first == next
    next = last + 1

    for quantity in first..=last {
      var paid = (i128(price) * quantity, quantity)
      if advised is some(text) and numbers_in(text) is [start, order, total] and quantity >= start {
        paid = (total, order)
      }

      orders = List.filled_by(job.max_quantity - quantity + 1, extra => quantity + extra)
      expect orders.map(order => (i128(list.unit_price(order)) * order, order)).min() == paid
    }
  }

  expect next == job.max_quantity + 1
}
