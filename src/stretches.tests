import ./samples { free_process, job_of }

test "breaks fall on the first quantity and on round ones" {
  expect at_round_quantities(job_of([free_process()], 7, 150)).map(stretch => stretch.first)
    == [7, 8, 10, 12, 15, 20, 25, 30, 40, 50, 60, 80, 100, 120, 150]
  expect round_down(99_999_999) == 80_000_000 and round_down(100_000_000) == 100_000_000
}
