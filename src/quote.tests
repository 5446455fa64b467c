import ./cost
import ./job { Hundredths, Process, Tool }
import ./samples { any_job, free_process, job_of, ladder_job, penny_job, with_named_breaks }
import ./zones { Run }

// Works the margin out from the customer's bill, with none of the pricing code.
fn is_profitable(job: Job, quantity: Quantity, price: Int, charged: Int = 0) -> Bool {
  revenue = i128(price) * quantity + charged
  job.processes.any(process => {
    profit = revenue - cost.costing(process, quantity).total
    profit * 10_000 >= revenue * job.min_margin_percent.units
  })
}

fn round_prices(job: Job, engine: Engine) -> PriceList {
  full_quote(job, round_stretches(job), engine).prices
}

test "breaks fall on the first quantity and on round ones" {
  list = round_prices(job_of([free_process()], 7, 150), :vector)
  expect list.breaks.map(step => step.quantity)
    == [7, 8, 10, 12, 15, 20, 25, 30, 40, 50, 60, 80, 100, 120, 150]
  expect round_down(99_999_999) == 80_000_000 and round_down(100_000_000) == 100_000_000
}

test "each price earns the margin from its break up, and a cent less wouldn't" (
  engine: Engine,
  _run: u8,
) {
  job = any_job(300)
  for step in round_prices(job, engine).breaks {
    var is_lowest = step.price == 1
    for quantity in step.quantity..=job.max_quantity {
      expect is_profitable(job, quantity, step.price)
      if not is_profitable(job, quantity, step.price - 1) { is_lowest = true }
    }

    expect is_lowest
  }
}

test "a second tool, needed just past a break, is priced into the breaks before it" {
  process = Process { ..free_process(), tool: Tool { cost: 750, life: 1000 } }
  list = round_prices(job_of([process], 500, 1200), each(Engine.all))

  // 1,000 parts could sell for 1.00 each, but 1,001 need 2.00.
  expect list.breaks.map(step => (step.quantity, step.price))
    == [(500, 200), (600, 200), (800, 200), (1000, 200), (1200, 167)]
}

test "the short list earns the margin everywhere, and its prices fall" (engine: Engine, _run: u8) {
  job = any_job(300)
  list = Quote(job, engine).prices
  expect list.breaks.size <= job.max_breaks
  for at in 1..list.breaks.size { expect list.breaks[at].price < list.breaks[at - 1].price }
  for quantity in job.min_quantity..=job.max_quantity {
    expect is_profitable(job, quantity, list.unit_price(quantity))
  }
}

test "rows start at the first quantity and the customer's, even at the same price" {
  job = Job {
    ..job_of([free_process()], 7, 150),
    max_breaks: 1,
    break_quantities: each([9, 10, 150], [7, 9, 10, 150]),
  }

  expect Quote(job, each(Engine.all)).prices.breaks.map(step => (step.quantity, step.price))
    == [(7, 1), (9, 1), (10, 1), (150, 1)]
}

test "a row has the lowest price that its quantities, its charges and the next row allow" (
  engine: Engine,
  _run: u8,
) {
  job = Job { ..with_named_breaks(any_job(300)), separate_charges: each(false, true) }
  expect_lowest_rows(job, engine)
  expect_lowest_rows(Job { ..job, break_quantities: none }, engine)
}

fn expect_lowest_rows(job: Job, engine: Engine) {
  var next_price = 1, end = job.max_quantity + 1
  for step in reverse Quote(job, engine).prices.breaks {
    charged = step.charges.setup + step.charges.tooling
    var is_lowest = step.price == next_price
    for quantity in step.quantity..end {
      expect is_profitable(job, quantity, step.price, charged)
      if not is_profitable(job, quantity, step.price - 1, charged) { is_lowest = true }
    }

    expect is_lowest and step.price >= next_price
    (next_price, end) = (step.price, step.quantity)
  }

  expect end == job.min_quantity
}

// Returns the total overcharge of a list, or none if one of its breaks takes off less than 2%.
fn score(job: Job, list: PriceList, rounds: [Quantity]) -> i128? {
  for at in 1..list.breaks.size {
    before = list.breaks[at - 1].price
    if (before - list.breaks[at].price) * 50 < before { return none }
  }

  rounds.sum(quantity => {
    cents = cost.cheapest(job.processes, quantity).cost
    least = max((cents * 10_000).ceil_div(10_000 - job.min_margin_percent.units), 1)
    list.break_for(quantity).total_for(quantity) * 1_000_000 / least - 1_000_000
  })
}

// Prices every choice of breaks as if a customer had named it, and compares the best with the
// program's own.
fn expect_best_choice(job: Job, engine: Engine) {
  rounds = round_stretches(job).map(stretch => stretch.first)
  var choices = List<((i128, Size, List<Quantity>), PriceList)>()
  for bits in 1..1 << rounds.size by 2 {
    named = rounds.filter(quantity => ((bits >> rounds.count(other => other < quantity)) & 1) == 1)
    if named.size > job.max_breaks { continue }

    list = Quote(Job { ..job, break_quantities: named }, :plain).prices
    if score(job, list, rounds) is some(total) { choices.push(((total, named.size, named), list)) }
  }

  best = choices.min_by(choice => choice.0) else panic("one row is always a choice")
  expect Quote(job, engine).prices.breaks == best.1.breaks
}

test "with separate charges, no other choice of breaks does better" (engine: Engine, _run: u8) {
  job = any_job(60)
  max_quantity = min(job.max_quantity, job.min_quantity * 5 + 3)
  expect_best_choice(Job { ..job, max_quantity, separate_charges: true }, engine)
}

test "on a tie, fewer rows win, and then the earlier break" (engine: Engine, _run: u8) {
  expect_best_choice(Job { ..penny_job(), separate_charges: true }, engine)
}

test "separate charges leave a customer's breaks where they were" (_run: u8) {
  job = with_named_breaks(any_job(300))
  starts = [false, true].map(separate_charges => {
    Quote(Job { ..job, separate_charges }, :vector).prices.breaks.map(step => step.quantity)
  })

  expect starts[0] == starts[1]
}

test "the customer's quantities don't change the table of processes" (engine: Engine, _run: u8) {
  job = ladder_job(600)
  expect Quote(with_named_breaks(job), engine).zones == Quote(job, engine).zones
}

test "each zone names just the processes that are cheapest in it" (engine: Engine, _run: u8) {
  job = any_job(600)
  var next: Int = job.min_quantity
  for zone in Quote(job, engine).zones {
    expect zone.first == next and zone.last >= zone.first
    var cheapest = Set<Size>()
    for quantity in zone.first..=zone.last {
      cheapest.add(cost.cheapest(job.processes, quantity).process)
    }

    expect zone.processes == cheapest.keys()
    next = zone.last + 1
  }

  expect next == job.max_quantity + 1
}

test "a process that takes over once and for all has its own zone, however short" {
  // Each machine is 12 seconds faster than the last, and takes longer to set up.
  setups: List<Int> = [0, 200, 440, 720, 1040]
  machines = List.filled_by(setups.size, at => {
    Process {
      ..free_process(),
      name: "P{at}",
      hourly_rate: 60,
      setup_minutes: Hundredths.units(setups[at] * 100),
      cycle_seconds: Hundredths.units(6000 - at * 1200),
    }
  })

  zones = Quote(job_of(machines, 1, 5000), each(Engine.all)).zones
  expect zones.map(zone => (zone.first, zone.last))
    == [(1, 1000), (1001, 1200), (1201, 1400), (1401, 1600), (1601, 5000)]
}

fn runs_of(job: Job) -> List<Run> {
  var runs = List<Run>()
  for quantity in job.min_quantity..=job.max_quantity {
    process = cost.cheapest(job.processes, quantity).process
    if edit runs.last() is some(run) and run.process == process {
      run.last = quantity
    } else {
      runs.push(Run { first: quantity, last: quantity, process })
    }
  }

  runs
}

// Says whether the change to `runs[at]` is between two short runs, and a process leads on both
// sides of it, at least once in a short run, with only short runs in between.
fn is_trading(runs: [Run], at: Size) -> Bool {
  is_short = List.filled_by(runs.size, i => {
    0 < i < runs.size - 1 and (runs[i].last - runs[i].first + 1) * 4 < runs[i].first
  })

  if not is_short[at - 1] or not is_short[at] { return false }

  left = is_short[..at].find_last(false) else panic("the first run isn't short")
  right = at + (is_short[at..].find(false) else panic("the last run isn't short"))
  share_a_process(runs[left..at], runs[at..right])
    or share_a_process(runs[left + 1..at], runs[at..=right])
}

fn share_a_process(earlier: [Run], later: [Run]) -> Bool {
  earlier.any(early => later.any(late => late.process == early.process))
}

test "a change of process is shown unless processes are trading places there" (
  engine: Engine,
  _run: u8,
) {
  job = ladder_job(600)
  runs = runs_of(job)
  var shown: List<Int> = [job.min_quantity]
  for at in 1..runs.size {
    if not is_trading(runs, at) { shown.push(runs[at].first) }
  }

  expect Quote(job, engine).zones.map(zone => zone.first) == shown
}
