import sim
import ./job { Hundredths, Process, Sheet, Tool }
import ./samples { any_job, bracket, crowded_job, free_process, job_of, ladder_job, up_to }

// The dearest setup and tool, at a margin of 99.99%.
const most_charged = 1_666_666_666_666_667 + 10_000_000_000_000

fn expect_same(job: Job, per_piece: Quantity = piece_size, charged: Charge = 0) {
  stretches = [
    Stretch {
      first: job.min_quantity,
      last: job.max_quantity,
      charges: Charges { setup: charged },
    },
  ]
  expect vector_scan(job, stretches, per_piece) == plain_scan(job, stretches)
}

fn price(process: Process, first: Quantity, last: Quantity, charged: Charge = 0) -> Price {
  job = job_of([process], 1, max(last, 2000))
  vector_scan(
    job,
    [Stretch { first, last, charges: Charges { setup: charged } }],
    piece_size,
  )[0].price
}

test "the vector scan finds what the plain one does" (_run: u8) { expect_same(any_job(1100)) }

test "it does where a charge pays for some of each order, or all" (_run: u8) {
  job = any_job(1100)
  first_cost = cost.cheapest(job.processes, job.min_quantity).cost
  first_bill = lowest_price(first_cost, 1, 0, job.min_margin_percent)
  expect_same(job, 1 + up_to(1100), up_to(min(2 * first_bill, most_charged)))
}

test "it does with many processes, over several grids" (_run: u8) {
  set_time_limit(120s)
  expect_same(crowded_job(3 * grid_size), sim.one_of([grid_size + 1000, piece_size]))
}

test "it does where machines take over in turn, however the work is shared out" (_run: u8) {
  expect_same(ladder_job(600), 1 + up_to(700))
}

test "it doesn't matter how the work is shared out" (_run: u8) {
  expect_same(any_job(400), 1 + up_to(100))
}

test "stretches keep their own findings, whichever pieces they share" (_run: u8) {
  job = any_job(400)
  var stretches = List<Stretch>(), first: Int = job.min_quantity
  while first <= job.max_quantity {
    last = min(first + up_to(150), job.max_quantity)
    stretches.push(Stretch {
      first,
      last,
      charges: Charges { setup: up_to(9000), tooling: up_to(9000) },
    })

    first = last + 1
  }

  expect vector_scan(job, stretches, 1 + up_to(200)) == plain_scan(job, stretches)
}

test "the example's crossovers are found in pieces of any size" {
  expect_same(job_of(bracket().processes, 1, 7000), each(7, 200, 6100, piece_size))
}

test "a jump in cost just past the end isn't counted" {
  process = Process { ..free_process(), sheet: Sheet { cost: 750, parts: 1000 } }
  expect price(process, 995, 1000) == 101
}

test "a price that comes out exact isn't rounded up, and one a hair above is" {
  // An order of 100 million costs 7,500,000,000.00, and then a cent more.
  exact = Process { ..free_process(), sheet: Sheet { cost: 75, parts: 1 } }
  above = Process { ..exact, hourly_rate: 0.01, setup_minutes: 1 }
  expect price(exact, 99_999_000, 100_000_000) == 10_000
  expect price(above, 99_999_000, 100_000_000) == 10_001
}

test "a charge that just pays for the setup leaves the price exact, and a cent less doesn't" {
  // Each part costs 0.75, and the setup 1.00.
  process = Process {
    ..free_process(),
    hourly_rate: 60,
    setup_minutes: 1,
    sheet: Sheet { cost: 0.75, parts: 1 },
  }

  first = each(1, 99_999_000)
  expect price(process, first, first + 1000, 134) == 100
  expect price(process, first, first + 1000, 133) == 101
}

test "the highest price that a job can need is exact" {
  process = Process { ..free_process(), hourly_rate: 100_000, setup_minutes: 999_999.99 }
  expect_same(
    Job { ..job_of([process], each(1, 3, 7), 20), min_margin_percent: 99.99 },
    charged: each(0, 1, most_charged),
  )
}

test "a block that's too dear for the narrow lanes is scanned in the wide ones" {
  worn = Process { ..free_process(), tool: Tool { cost: 1_000_000, life: 50_000_000 } }
  rival = Process { ..worn, name: "Rival", tool: Tool { cost: 1_500_000, life: 50_000_040 } }
  expect_same(job_of([worn, rival], 50_000_000 - each(0, 100, 255, 600), 50_000_900))
}

test "a job with too many processes for the narrow lanes is scanned in the wide ones" {
  processes = List.filled_by(each(32, 33), at => {
    Process { ..free_process(), name: "P{at}", sheet: Sheet { cost: 10, parts: 1 + at } }
  })

  expect_same(job_of(processes, 1, 100))
}

// The same machine, on sheets that cost the same for each part.
fn rivals(sizes: [Int]) -> List<Process> {
  sizes.map(parts => {
    Process {
      ..free_process(),
      name: "Sheets of {parts}",
      sheet: Sheet { cost: Hundredths.units(parts * 50), parts },
    }
  })
}

test "rivals that keep trading places get the zones that the plain scan gives" (_run: u8) {
  var sizes = Set<Int>()
  for _ in 0..2 + Sim.below(3) { sizes.add(2 + up_to(sim.one_of([10, 400]))) }
  first = 1 + up_to(sim.one_of([3000, 90_000_000]))
  expect_same(job_of(rivals(sizes.keys()), first, first + up_to(900)), 1 + up_to(1000))
}

test "rivals' runs are joined across grids" {
  expect_same(
    job_of(rivals(each([48, 60, 61], [5000, 7000, 9001])), 20_000, 20_000 + 3 * grid_size)
  )
}
