// Jobs and processes that the tests share.
import sim
import ./cost
import ./job { Hundredths, Job, Process, Quantity, Sheet, Tool }
import ./job_text { bracket_json }

pub fn bracket() -> Job {
  job.parse(bracket_json) catch e { panic("the example is valid: {e}") }
}

// A process that costs nothing, for a test to add one cost to.
pub fn free_process() -> Process {
  Process {
    name: "Free",
    hourly_rate: 0,
    setup_minutes: 0,
    cycle_seconds: 0,
    scrap_percent: 0,
    sheet: Sheet { cost: 0, parts: 1 },
  }
}

// Draws a number up to `most`, favoring 0, the limit itself and small numbers.
pub fn up_to(most: Int) -> Int {
  match Sim.below(8) {
    0 => 0
    1 => most
    2 | 3 => Sim.below(min(most, 12) + 1)
    else => Sim.below(most + 1)
  }
}

// Draws a process that a small shop might have, so that several of them compete.
pub fn shop_process(name: Str) -> Process {
  tool = Tool { cost: Hundredths.units(up_to(20_000)), life: 1 + up_to(400) }
  Process {
    name,
    hourly_rate: Hundredths.units(up_to(15_000)),
    setup_minutes: Hundredths.units(up_to(12_000)),
    cycle_seconds: Hundredths.units(up_to(6000)),
    scrap_percent: Hundredths.units(up_to(sim.one_of([500, 9000]))),
    sheet: Sheet { cost: Hundredths.units(up_to(6000)), parts: 1 + up_to(60) },
    tool: if Sim.below(3) == 0 { none } else { tool },
  }
}

// Draws a number of any size up to `most`, with each count of bits about as likely.
fn any_size(most: Int) -> Int { up_to(min(most, 1 << Sim.below(most.bit_width() + 3))) }

// Draws a process from all that a job file allows.
fn wild_process(name: Str) -> Process {
  tool = Tool {
    cost: Hundredths.units(any_size(1_000_000_000)),
    life: 1 + any_size(999_999_999_999),
  }

  Process {
    name,
    hourly_rate: Hundredths.units(any_size(10_000_000)),
    setup_minutes: Hundredths.units(any_size(100_000_000)),
    cycle_seconds: Hundredths.units(any_size(100_000_000)),
    scrap_percent: Hundredths.units(up_to(9000)),
    sheet: Sheet {
      cost: Hundredths.units(any_size(1_000_000_000)),
      parts: 1 + any_size(999_999_999_999),
    },
    tool: if Sim.below(3) == 0 { none } else { tool },
  }
}

pub fn job_of(take processes: List<Process>, first: Int, last: Int) -> Job {
  Job { part: "Part", min_quantity: first, max_quantity: last, min_margin_percent: 25, processes }
}

// Draws a job that quotes up to `span` + 1 quantities. It's either a small shop's, or anywhere
// within the limits.
pub fn any_job(span: Int) -> Job {
  loop {
    is_wild = Sim.below(3) == 0
    processes = List.filled_by(1 + Sim.below(4), i => {
      if is_wild { wild_process("P{i}") } else { shop_process("P{i}") }
    })

    first = 1 + if is_wild { any_size(job.largest_quantity - 1 - span) } else { up_to(50) }
    last = first + up_to(span)
    if cost.cheapest(processes, last).cost > job.largest_cost { continue }

    return Job {
      ..job_of(processes, first, last),
      min_margin_percent: Hundredths.units(up_to(sim.one_of([5000, 9999]))),
      max_breaks: 1 + Sim.below(8),
    }
  }
}

// Draws a short job in which everything costs a few cents, so that choices of breaks often tie.
pub fn penny_job() -> Job {
  processes = List.filled_by(1 + Sim.below(3), at => {
    Process {
      ..free_process(),
      name: "P{at}",
      hourly_rate: 0.6,
      setup_minutes: Hundredths.units(Sim.below(4) * 100),
      sheet: Sheet { cost: Hundredths.units(sim.one_of([0, 6, 12, 24, 60])), parts: 1 + up_to(6) },
    }
  })

  Job { ..job_of(processes, 1, 1 + Sim.below(8)), min_margin_percent: 0, max_breaks: 2 + up_to(2) }
}

// Draws the quantities that a customer names, which may be at either end of the range.
pub fn with_named_breaks(job: Job) -> Job {
  var named = Set<Quantity>()
  for _ in 0..=up_to(99) {
    named.add(job.min_quantity + up_to(job.max_quantity - job.min_quantity))
  }

  Job { ..job, break_quantities: named.keys().sorted() }
}

// Draws a job like `any_job`, with or without the customer's quantities and separate charges.
pub fn any_request(span: Int) -> Job {
  job = Job { ..any_job(span), separate_charges: Sim.below(2) == 0 }
  if Sim.below(2) == 0 { job } else { with_named_breaks(job) }
}

// Draws a process that differs from another in one way and by a little, so that the two stay close.
fn rival_of(process: Process, name: Str) -> Process {
  var rival = Process { ..process, name }
  match Sim.below(5) {
    0 => rival.setup_minutes = Hundredths.units(max(process.setup_minutes.units - up_to(500), 0))
    1 => rival.cycle_seconds = Hundredths.units(max(process.cycle_seconds.units - up_to(3), 0))
    2 => rival.tool = Tool {
      cost: Hundredths.units(any_size(100_000_000)),
      life: 1 + up_to(30_000),
    }
    3 => {
      // A larger sheet that costs the same for each part.
      times = 2 + up_to(3)
      if process.sheet.cost.units <= 1_000_000 and process.sheet.parts <= 1_000_000 {
        rival.sheet = Sheet { cost: process.sheet.cost * times, parts: process.sheet.parts * times }
      }
    }
    else => {}
  }

  rival
}

// Draws a job that quotes from half of `span` to all of it, with up to 34 processes. Many are close
// rivals, so the lead changes hands, and is tied, inside the range.
pub fn crowded_job(span: Int) -> Job {
  loop {
    var processes = any_job(0).processes
    count = sim.one_of([2, 5, 8, 12, 31, 32, 34])
    while processes.size < count {
      name = "P{processes.size}"
      added = if Sim.below(4) == 0 {
        shop_process(name)
      } else {
        rival_of(processes[Sim.below(processes.size)], name)
      }

      processes.insert(Sim.below(processes.size + 1), added)
    }

    first = 1 + any_size(job.largest_quantity - 1 - span)
    last = first + span - up_to(span / 2)
    if cost.cheapest(processes, last).cost > job.largest_cost { continue }

    return Job {
      ..job_of(processes, first, last),
      min_margin_percent: Hundredths.units(up_to(9999)),
    }
  }
}

// Draws a job whose machines are each faster than the last and slower to set up, so that they take
// over in turn within `span` quantities. Some use sheets of their own, and trade places as they do.
pub fn ladder_job(span: Int) -> Job {
  first = 1 + up_to(sim.one_of([span, 100_000]))
  count = sim.one_of([3, 5, 8, 34])
  var processes = List<Process>(), crossover = first, setup = 0
  for step in 0..count {
    parts = sim.one_of([1, 1, 1 + up_to(12), 1 + up_to(span / 10)])
    process = Process {
      ..free_process(),
      name: "P{step}",
      hourly_rate: 60,
      setup_minutes: Hundredths.units(setup),
      cycle_seconds: Hundredths.units((count - step) * 60),
      sheet: Sheet { cost: Hundredths.units(parts), parts },
    }

    processes.insert(Sim.below(step + 1), process)
    crossover += up_to(2 * span / count)
    setup += crossover
  }

  job_of(processes, first, first + span)
}
