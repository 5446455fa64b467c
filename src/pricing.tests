import ./job { Process, Tool }
import ./margin { is_profitable }
import ./samples { any_job, free_process, job_of, with_named_breaks }

fn round_prices(job: Job, engine: Engine) -> PriceList {
  full_pricing(job, stretches.at_round_quantities(job), engine).prices
}

test "each price earns the margin from its break up, and a cent less wouldn't" (
  engine: Engine,
  _run: u8,
) {
  job = any_job(300)
  for row in round_prices(job, engine).rows {
    var is_lowest = row.price == 1
    for quantity in row.quantity..=job.max_quantity {
      expect is_profitable(job, quantity, row.price)
      if not is_profitable(job, quantity, row.price - 1) { is_lowest = true }
    }

    expect is_lowest
  }
}

test "a second tool, needed just past a break, is priced into the breaks before it" {
  process = Process { ..free_process(), tool: Tool { cost: 750, life: 1000 } }
  list = round_prices(job_of([process], 500, 1200), each(Engine.all))

  // 1,000 parts could sell for 1.00 each, but 1,001 need 2.00.
  expect list.rows.map(row => (row.quantity, row.price))
    == [(500, 200), (600, 200), (800, 200), (1000, 200), (1200, 167)]
}

test "the short list earns the margin everywhere, and its prices fall" (engine: Engine, _run: u8) {
  job = any_job(300)
  list = Pricing(job, engine).prices
  expect list.rows.size <= job.max_breaks
  for at in 1..list.rows.size { expect list.rows[at].price < list.rows[at - 1].price }
  for quantity in job.min_quantity..=job.max_quantity {
    expect is_profitable(job, quantity, list.unit_price(quantity))
  }
}

test "rows start at the first quantity and the customer's, even at the same price" {
  job = Job {
    ..job_of([free_process()], 7, 150),
    max_breaks: 1,
    break_quantities: each([9, 10, 150], [7, 9, 10, 150]),
  }

  expect Pricing(job, each(Engine.all)).prices.rows.map(row => (row.quantity, row.price))
    == [(7, 1), (9, 1), (10, 1), (150, 1)]
}

test "a row has the lowest price that its quantities, its charges and the next row allow" (
  engine: Engine,
  _run: u8,
) {
  job = Job { ..with_named_breaks(any_job(300)), separate_charges: each(false, true) }
  expect_lowest_rows(job, engine)
  expect_lowest_rows(Job { ..job, break_quantities: none }, engine)
}

fn expect_lowest_rows(job: Job, engine: Engine) {
  var next_price = 1, end = job.max_quantity + 1
  for row in reverse Pricing(job, engine).prices.rows {
    charged = row.charges.setup + row.charges.tooling
    var is_lowest = row.price == next_price
    for quantity in row.quantity..end {
      expect is_profitable(job, quantity, row.price, charged)
      if not is_profitable(job, quantity, row.price - 1, charged) { is_lowest = true }
    }

    expect is_lowest and row.price >= next_price
    (next_price, end) = (row.price, row.quantity)
  }

  expect end == job.min_quantity
}

test "separate charges leave a customer's breaks where they were" (_run: u8) {
  job = with_named_breaks(any_job(300))
  starts = [false, true].map(separate_charges => {
    Pricing(Job { ..job, separate_charges }, :vector).prices.rows.map(row => row.quantity)
  })

  expect starts[0] == starts[1]
}
