import sim
import ./job { AgreedPrice, Process, Sheet, Tool }
import ./margin { percent_earned }
import ./pricing { Pricing }
import ./samples { any_job, any_request, bracket, free_process, job_of, up_to }

// The plain version: it costs each quantity in integers, and has the csv module write every cell.
fn plain_text(job: Job, list: PriceList) -> Text {
  var writer = csv.Writer.for_people(',', line_ending: :lf)
  writer.write_row(
    if job.separate_charges {
      [
        "quantity", "process", "cost", "unit_price", "setup_charge", "tooling_charge",
        "margin_percent",
      ]
    } else {
      ["quantity", "process", "cost", "unit_price", "margin_percent"]
    }
  )

  for quantity in job.min_quantity..=job.max_quantity {
    best = cost.cheapest(job.processes, quantity)
    Row { price, charges, .. } = list.row_for(quantity)
    writer.write_cell("{quantity}")
    writer.write_cell(job.processes[best.process].name)
    writer.write_cell(Hundredths.units(best.cost).text())
    writer.write_cell(Hundredths.units(price).text())
    if job.separate_charges {
      writer.write_cell(Hundredths.units(charges.setup).text())
      writer.write_cell(Hundredths.units(charges.tooling).text())
    }

    total = i128(price) * quantity + charges.setup + charges.tooling
    writer.write_cell(percent_earned(total, best.cost).text())
    writer.end_row()
  }

  writer.take_text()
}

fn expect_plain_text(job: Job, piece_size: Size = best_piece_size) {
  list = Pricing(job, :plain).prices
  var written = List<u8>()
  write(job, list, piece => written.extend(piece), piece_size)
  expect written.utf8() == plain_text(job, list)
}

test "the lines are the plain version's, in pieces of any size" (_run: u8) {
  expect_plain_text(any_job(600), 1 + up_to(sim.one_of([50, 20_000])))
}

test "they are with the customer's quantities and separate charges too" (_run: u8) {
  expect_plain_text(any_request(600), 1 + up_to(sim.one_of([50, 20_000])))
}

test "the example's lines are the plain version's" {
  expect_plain_text(Job { ..bracket(), max_quantity: 20_000, separate_charges: each(false, true) })
}

test "a name is quoted or marked as the csv module would, whatever its length" {
  name = each(
    "a,b",
    `say "7"`,
    "=7+7",
    "-7",
    "x;=y",
    "a@b.c",
    " 7",
    "Überfräse",
    "7".repeat(30),
    "n".repeat(31),
    "n,".repeat(900),
  )
  odd = Process { ..bracket().processes[1], name }
  job = job_of([bracket().processes[0], odd], 150, 250)
  expect_plain_text(Job { ..job, separate_charges: each(false, true) })
}

test "the largest and smallest numbers are written whole" {
  dearest = Process { ..free_process(), sheet: Sheet { cost: 90, parts: 1 } }
  expect_plain_text(job_of([each(dearest, free_process())], 99_999_990, 100_000_000))
}

test "a margin is exact where the customer's bill is too large for a float" {
  process = Process { ..free_process(), hourly_rate: 100_000, setup_minutes: 999_999.99 }
  expect_plain_text(Job { ..job_of([process], 1, 300), min_margin_percent: 99.99, max_breaks: 1 })
}

test "a margin is exact at the highest price that can be agreed, on the largest orders" {
  process = Process { ..free_process(), sheet: Sheet { cost: each(0, 0.01, 90), parts: 1 } }
  expect_plain_text(Job {
    ..job_of([process], 99_999_700, 100_000_000),
    break_quantities: [99_999_990],
    agreed_prices: [
      AgreedPrice { quantity: 99_999_700, unit_price: each(9_999_999.99, 10_000_000) },
    ],
  })
}

test "the largest price and charges fit in a line, even in quotes" {
  process = Process {
    name: each("a", "a@b.c"),
    hourly_rate: 100_000,
    setup_minutes: 1_000_000,
    cycle_seconds: 1_000_000,
    scrap_percent: 0,
    sheet: Sheet { cost: 10_000_000, parts: 1 },
    tool: Tool { cost: 10_000_000, life: 1 },
  }

  expect_plain_text(Job {
    ..job_of([process], 1, 150),
    min_margin_percent: 99.99,
    separate_charges: true,
  })
}

test "a block that's too dear for the narrow lanes is still written" {
  process = Process { ..free_process(), tool: Tool { cost: 1_000_000, life: 50_000_000 } }
  expect_plain_text(job_of([process], 49_999_601, 50_000_600))
}

test "a line isn't copied past a change in its other digits" {
  // The quantity passes 10,000, and the cost 10,000.00, 100,000.00 or neither.
  process = Process { ..free_process(), sheet: Sheet { cost: each(0.1, 0.99, 1, 10.01), parts: 1 } }
  expect_plain_text(job_of([process], 9800, 10_300))
  expect_plain_text(job_of([process], 900, 1100))
}

test "a line is the same on each side of the longest that's copied" {
  process = Process { ..bracket().processes[2], name: "n".repeat(each(34..42)) }
  expect_plain_text(job_of([process], 9990, 10_100))
}

test "a break may fall anywhere in a block" {
  expect_plain_text(Job {
    ..job_of(bracket().processes, 800 - each(1, 255, 256, 257), 1100),
    max_breaks: 20,
  })
}
