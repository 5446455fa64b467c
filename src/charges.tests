import ./job { Tool }
import ./samples { bracket, free_process }

test "a charge is its cost raised to the margin, and rounded up" {
  process = Process {
    ..free_process(),
    hourly_rate: 80,
    setup_minutes: 75,
    tool: Tool { cost: 75, life: 1 },
  }

  expect for_process(process, 25) == Charges { setup: 13_334, tooling: 10_000 }
  expect for_process(process, 0) == Charges { setup: 10_000, tooling: 7500 }
}

test "the setup is rounded only once" {
  // It costs 4.1666…, and 4.17 at this margin would be 41.70.
  process = Process { ..free_process(), hourly_rate: 50, setup_minutes: 5 }
  expect for_process(process, 90) == Charges { setup: 4167, tooling: 0 }
}

test "the largest charges are exact" {
  process = Process {
    ..free_process(),
    hourly_rate: 100_000,
    setup_minutes: 1_000_000,
    tool: Tool { cost: 10_000_000, life: 1 },
  }

  expect for_process(process, 99.99)
    == Charges { setup: 1_666_666_666_666_667, tooling: 10_000_000_000_000 }
}

test "a row's charges are those of the cheapest process at its first quantity" {
  job = Job { ..bracket(), separate_charges: true }
  expect for_row(job, 188) == Charges { setup: 3167, tooling: 0 }
  expect for_row(job, 189) == Charges { setup: 13_334, tooling: 18_667 }
  expect for_row(bracket(), 189) == Charges {}
}
