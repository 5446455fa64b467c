import json
import sim
import ./job { AgreedPrice, Process, Sheet, Tool, UnitPrice }
import ./margin { is_profitable }
import ./pricing { Pricing }
import ./samples { any_job, free_process, job_of, shop_process, up_to, with_named_breaks }
import ./scan { Engine }

fn agreeing(job: Job, cents: [(Int, Int)]) -> Job {
  entries =
    cents.map(((quantity, price)) => AgreedPrice { quantity, unit_price: Hundredths.units(price) })
  Job { ..job, agreed_prices: entries }
}

// Without agreed prices, the rows at 500, 800 and 1,000 sell for 2.00, and the one at 1,200 for
// 1.67. A second tool is needed at 1,001.
fn prices_with(cents: [(Int, Int)]) -> List<Price> {
  process = Process { ..free_process(), tool: Tool { cost: 750, life: 1000 } }
  job = Job { ..job_of([process], 500, 1200), break_quantities: [800, 1000, 1200] }
  Pricing(agreeing(job, cents), each(Engine.all)).prices.rows.map(row => row.price)
}

test "an agreed price may be the lowest, or as high as the row before" {
  expect prices_with([(1200, 167)]) == [200, 200, 200, 167]
  expect prices_with([(1200, 200)]) == [200, 200, 200, 200]
  expect prices_with([(500, 1_000_000_000)]) == [1_000_000_000, 200, 200, 167]
}

test "an agreed price has to earn the margin throughout its row, and not just at its start" {
  expect prices_with([(1000, 199)]) fails Refusal.too_low(1000, 200, none)
}

test "an agreed price that earns the margin still can't be below the next row's" {
  // From 800 to 999, 1.25 would earn it.
  expect prices_with([(800, 199)]) fails Refusal.too_low(800, 200, some(1000))
  expect prices_with([(800, 150), (1000, 150)]) fails Refusal.too_low(800, 200, some(1000))
}

test "a higher price needs the rows before it to be agreed too, and never lifts them" {
  expect prices_with([(500, 300), (800, 250), (1000, 250)]) == [300, 250, 250, 167]
  expect prices_with([(500, 300), (1000, 250)]) fails Refusal.too_high(1000, Row {
    quantity: 800,
    price: 200,
    ..,
  })

  expect prices_with([(500, 300), (800, 301)]) fails Refusal.too_high(800, Row {
    quantity: 500,
    price: 300,
    ..,
  })
}

// Says whether a list that was typed over by hand keeps the margin, and never rises.
fn keeps_rules(job: Job, rows: [Row]) -> Bool {
  var end = job.max_quantity + 1, next_price = 1
  for row in reverse rows {
    if row.price < next_price { return false }

    charged = row.charges.setup + row.charges.tooling
    for quantity in row.quantity..end {
      if not is_profitable(job, quantity, row.price, charged) { return false }
    }

    (end, next_price) = (row.quantity, row.price)
  }

  true
}

test "agreed prices are typed over the list, and refused only if that breaks a rule" (
  engine: Engine,
  _run: u8,
) {
  job = Job { ..with_named_breaks(any_job(300)), separate_charges: Sim.below(2) == 0 }
  without = Pricing(job, engine)

  var rows = copy without.prices.rows, cents = List<(Int, Int)>()
  for _ in 0..=up_to(4) {
    at = up_to(rows.size - 1)
    near = rows[sim.one_of([at, max(at - 1, 0)])].price + sim.one_of([0, 0, 0, -1, 1, up_to(500)])
    if cents.any(entry => entry.0 == rows[at].quantity) { continue }

    rows[at].price = near.clamp(1, 1_000_000_000)
    cents.push((rows[at].quantity, rows[at].price))
  }

  held = Pricing(agreeing(job, cents.sorted()), engine) catch _ {
    expect not keeps_rules(job, rows)
    return
  }

  expect keeps_rules(job, rows) and held.prices.rows == rows and held.zones == without.zones
}

// Returns the message that refuses one agreed price, if it's refused.
fn refusal_of(job: Job, quantity: Quantity, cents: Int) -> Text? {
  _ = Pricing(agreeing(job, [(quantity, cents)]), :vector) catch e { return "{e}" }
  none
}

fn word_after(message: Str, words: Str) -> Str? {
  (try message.cut_text(words).1).cut(' ').0.trim_suffix(",")
}

test "a price that's too low is put down to the last row that can't do with less" (_run: u8) {
  job = Job { ..with_named_breaks(any_job(300)), separate_charges: Sim.below(2) == 0 }
  rows = Pricing(job, :vector).prices.rows
  agreed = rows[up_to(rows.size - 1)]
  if agreed.price == 1 { return }

  short = agreed.price - 1
  message = refusal_of(job, agreed.quantity, min(short, 1_000_000_000)) else panic("it was held")
  named = word_after(message, "The row at ")
  expect named != "{agreed.quantity}"

  blamed = named else "{agreed.quantity}"
  at = rows.find_where(row => "{row.quantity}" == blamed) else panic("there's no such row")
  cheaper = rows.map(row => Row { ..row, price: min(row.price, short) })
  expect not keeps_rules(job, cheaper[at..]) and keeps_rules(job, cheaper[at + 1..])
}

// Draws a job whose prices may be on either side of 10 million.
fn dear_job() -> Job {
  sheet = Sheet { cost: Hundredths.units(up_to(1_000_000_000)), parts: 1 + up_to(3) }
  Job {
    ..job_of([Process { ..shop_process("Yard"), scrap_percent: 0, sheet }], 1, 1 + up_to(20)),
    min_margin_percent: Hundredths.units(up_to(9999)),
  }
}

test "a refusal gives a price that's then held, unless none would be" (_run: u8) {
  drawn = if Sim.below(2) == 0 { dear_job() } else { any_job(300) }
  job = Job { ..with_named_breaks(drawn), separate_charges: Sim.below(2) == 0 }
  rows = Pricing(job, :vector).prices.rows
  quantity = rows[up_to(rows.size - 1)].quantity
  message = refusal_of(job, quantity, each(1, 1_000_000_000)) else return

  if (word_after(message, "at least ") else word_after(message, "at most ")) is some(advised) {
    expect json.try_decode<UnitPrice>(advised) is some(price)
      and refusal_of(job, quantity, price.units) is none
  } else {
    expect message.contains("no agreed price is high enough")
    expect refusal_of(job, quantity, 1_000_000_000) == message
  }
}
