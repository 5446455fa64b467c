import ./job { Process, Sheet, Tool }
import ./samples { any_job, bracket, free_process, job_of }

fn expect_plain_costs(job: Job) {
  var next = job.min_quantity
  each_block(job, job.min_quantity, job.max_quantity, block => {
    expect block.first == next
    for at in 0..block.size {
      expect block.get(at) == cost.cheapest(job.processes, block.first + at)
    }

    next += block.size
  })

  expect next == job.max_quantity + 1
}

test "the lanes match the plain version to the cent" (_run: u8) { expect_plain_costs(any_job(600)) }

test "the example matches at every quantity" { expect_plain_costs(bracket()) }

test "a range may end anywhere in the lanes or in a block" {
  edge = each(lane_count, block_size, 2 * block_size, 4 * block_size)
  expect_plain_costs(job_of(bracket().processes, 3, 2 + each(1, edge - 1, edge, edge + 1)))
}

test "the most starts, with the largest remainders, are still exact" {
  process = Process {
    ..free_process(),
    hourly_rate: 0.01,
    setup_minutes: 59.99,
    cycle_seconds: 3599.99,
    scrap_percent: each(89.99, 90),
    sheet: Sheet { cost: 0.01, parts: each(1, 49, 999_999_999) },
  }

  expect_plain_costs(job_of([process], 99_999_000, 100_000_000))
}

test "a process too dear for a float is never taken for the cheapest" {
  dear = Process {
    ..free_process(),
    name: "Dear",
    scrap_percent: 90,
    sheet: Sheet { cost: 10_000_000, parts: 1 },
    tool: Tool { cost: 9_999_999.99, life: 1 },
  }

  at_the_limit = Process { ..free_process(), sheet: Sheet { cost: 90, parts: 1 } }

  expect_plain_costs(job_of([dear, at_the_limit], 99_999_900, 100_000_000))
}

test "a tie goes to the first process" {
  expect_plain_costs(job_of([free_process(), Process { ..free_process(), name: "Twin" }], 1, 20))
}
