import ./job { Process, Sheet }
import ./samples { any_job, bracket, free_process, job_of, up_to }

fn expect_same(job: Job, per_piece: Quantity = piece_size) {
  expect vector_scan(job, job.min_quantity, job.max_quantity, per_piece)
    == plain_scan(job, job.min_quantity, job.max_quantity)
}

test "the vector scan finds what the plain one does" (_run: u8) { expect_same(any_job(1100)) }

test "it doesn't matter how the work is shared out" (_run: u8) {
  expect_same(any_job(400), 1 + up_to(100))
}

test "the example's crossovers are found in pieces of any size" {
  expect_same(job_of(bracket().processes, 1, 7000), each(7, 200, 6100, piece_size))
}

test "a jump in cost just past the end isn't counted" {
  process = Process { ..free_process(), sheet: Sheet { cost: 750, parts: 1000 } }
  expect vector_scan(job_of([process], 1, 2000), 995, 1000, piece_size).price == 101
}

test "a price that comes out exact isn't rounded up, and one a hair above is" {
  // An order of 100 million costs 7,500,000,000.00, and then a cent more.
  exact = Process { ..free_process(), sheet: Sheet { cost: 75, parts: 1 } }
  above = Process { ..exact, hourly_rate: 0.01, setup_minutes: 1 }
  expect vector_scan(job_of([exact], 1, 100_000_000), 99_999_000, 100_000_000, piece_size).price
    == 10_000
  expect vector_scan(job_of([above], 1, 100_000_000), 99_999_000, 100_000_000, piece_size).price
    == 10_001
}

test "the highest price that a job can need is exact" {
  process = Process { ..free_process(), hourly_rate: 100_000, setup_minutes: 999_999.99 }
  expect_same(Job { ..job_of([process], each(1, 3, 7), 20), min_margin_percent: 99.99 })
}
