import ./cost
import ./job { Job, Process, Sheet, Tool }
import ./samples { any_job, bracket, crowded_job, free_process, job_of }

// Checks every quantity that the grid calls exact, and returns how many of them there are.
fn exact_count(job: Job) -> Int {
  patterns = Patterns.of(job) else return 0
  var grid = Grid(patterns), count = 0
  for first in job.min_quantity..=job.max_quantity by grid_size {
    grid.fill(first, min(grid_size, job.max_quantity - first + 1))
    var block = Block {}
    for at in 0..grid.size {
      if at % block_size == 0 { grid.copy_block(at, edit block) }
      if not grid.is_exact(at) { continue }

      best = cost.cheapest(job.processes, first + at)
      expect (grid.process(at), grid.cost(at)) == (best.process, best.cost)
      expect block.get(first + at - block.first) == best
      expect at % block_size == 0 or grid.is_exact(at - 1)
      count += 1
    }
  }

  count
}

test "the grid matches the plain version to the cent" (_run: u8) { _ = exact_count(any_job(1100)) }

test "it does with many processes, over several grids" (_run: u8) {
  set_time_limit(120s)
  _ = exact_count(crowded_job(3 * grid_size))
}

test "the example matches at every quantity" { expect exact_count(bracket()) == 50_000 }

test "a range may end anywhere in a block or a grid" {
  size = each(1, block_size - 1, block_size, block_size + 1, grid_size, grid_size + 1)
  expect exact_count(job_of(bracket().processes, 3, 2 + size)) == size
}

test "the most starts, with the largest remainders, are still exact" {
  process = Process {
    ..free_process(),
    hourly_rate: 0.01,
    setup_minutes: 59.99,
    cycle_seconds: 3599.99,
    scrap_percent: each(89.99, 90),
    sheet: Sheet { cost: 0.01, parts: each(1, 49, 999_999_999, 1_000_000_000_000) },
  }

  expect exact_count(job_of([process], 99_999_001, 100_000_000)) == 1000
}

test "a process too dear for its lane is never taken for the cheapest" {
  dear = Process {
    name: "Dear",
    hourly_rate: 100_000,
    setup_minutes: 1_000_000,
    cycle_seconds: 999_999.99,
    scrap_percent: 90,
    sheet: Sheet { cost: 10_000_000, parts: 3 },
    tool: Tool { cost: 9_999_999.99, life: 7 },
  }

  at_the_limit = Process { ..free_process(), sheet: Sheet { cost: 90, parts: 1 } }
  expect exact_count(job_of([dear, at_the_limit], 99_999_001, 100_000_000)) == 1000
}

test "a block isn't exact after a tool that's too dear for its lane, but the next one is" {
  process = Process { ..free_process(), tool: Tool { cost: 1_000_000, life: 50_000_000 } }
  expect exact_count(job_of([process], 49_999_901, 50_000_900)) == 1000 - (block_size - 100)
}

test "a tie goes to the first process, however many there are" {
  dearer = Process { ..free_process(), sheet: Sheet { cost: 0.01, parts: 1000 } }
  first_free = each(0, 30, 31)
  processes = List.filled_by(most_processes, at => {
    Process { ..if at < first_free { dearer } else { free_process() }, name: "P{at}" }
  })

  expect exact_count(job_of(processes, 1, 20)) == 20
}

test "blocks are rough where a tool wears out, or where a cent is too close to call" {
  process = Process {
    ..free_process(),
    hourly_rate: 123.47,
    cycle_seconds: 18.07,  // which leaves about one block in 11 too close to call
    scrap_percent: 40,
    tool: each(none, Tool { cost: 5, life: 3000 }),
  }

  job = job_of([process], 1, 3 * grid_size)
  patterns = Patterns.of(job) else panic("it suits a grid")
  var grid = Grid(patterns)
  grid.fill(1, grid_size)
  expect 0 < grid.heads[0].fraction.count(fraction => fraction == 0.0) < block_count / 2
  expect exact_count(job) == job.max_quantity
}

// Fills a grid as if `leader` had led the one before, and checks it against a grid that's new.
fn expect_same_after(job: Job, leader: Size) {
  patterns = Patterns.of(job) else return
  size = job.max_quantity - job.min_quantity + 1
  var fresh = Grid(patterns), led = Grid(patterns)
  led.leader = leader
  fresh.fill(job.min_quantity, size)
  led.fill(job.min_quantity, size)

  for at in 0..size {
    expect led.is_exact(at) == fresh.is_exact(at)
    if led.is_exact(at) { expect led.keys[at] == fresh.keys[at] }
  }
}

test "it doesn't matter which process led the grid before" (_run: u8) {
  job = any_job(600)
  for leader in 0..job.processes.size { expect_same_after(job, leader) }
}

test "a leader keeps a tie with a later process, and loses one with an earlier" {
  laser = bracket().processes[0]
  dearer = Process { ..laser, name: "Dearer", setup_minutes: 16 }
  job = job_of([dearer, laser, Process { ..laser, name: "Twin" }], 1, 600)
  patterns = Patterns.of(job) else panic("it suits a grid")
  var grid = Grid(patterns)
  grid.fill(1, 600)
  expect [0, 1, 2].map(leader => grid.fill_keys_if_led(leader)) == [false, true, false]
}

test "a leader that's beaten at just one quantity isn't kept" {
  // These cost the same, except where only the first has needed its second tool.
  life = 1000 + each(0, 63, 64, 255, 256, 599)
  early = Process { ..free_process(), tool: Tool { cost: 1, life: life - 1 } }
  late = Process { ..early, name: "Late", tool: Tool { cost: 1, life } }
  expect_same_after(job_of([early, late], 1000, 1599), 0)
}
