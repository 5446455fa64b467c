import ./job { Hundredths, Process }
import ./pricing { Pricing }
import ./samples { any_job, free_process, job_of, ladder_job, with_named_breaks }
import ./scan { Engine }

// `processes` has the cheapest process of each quantity from `first` on.
fn zones_of(first: Int, processes: [Size]) -> Zones {
  var zones = Zones(first)
  for at, process in processes {
    zones.add(Run { first: first + at, last: first + at, process })
  }

  zones
}

// Takes a digit for each quantity, and shows each zone as its range and its processes.
fn shown(first: Int, digits: Str) -> Text {
  zones = zones_of(first, digits.bytes.map(digit => Size(digit - '0'))).list()
  zones.map(zone => "{zone.first}-{zone.last} {zone.processes}").join(", ")
}

test "consecutive short runs share a zone, and a long run has its own" {
  expect shown(20, "0000010110111111112102222")
    == "20-24 [0], 25-29 [1, 0], 30-37 [1], 38-40 [2, 1, 0], 41-44 [2]"
}

test "clean changes in a narrow range are exact" {
  expect shown(1000, "0") == "1000-1000 [0]"
  expect shown(1000, "1100") == "1000-1001 [1], 1002-1003 [0]"
  expect shown(1000, "001122") == "1000-1001 [0], 1002-1003 [1], 1004-1005 [2]"
  expect shown(1000, "0121234345")
    == "1000-1000 [0], 1001-1004 [1, 2], 1005-1008 [3, 4], 1009-1009 [5]"
}

test "endless changes take only a few zones" {
  expect zones_of(1, List.filled_by(20_000, i => Size(i % 2))).list().size == 6
}

type Position = Int where 0 <= it <= 5

test "joining two parts is the same as adding all in one" (first: u8, runs: List<(Position, u8)>) {
  processes = runs.flat_map(((process, length)) => List<Size>.filled(1 + length % 12, process))
  start = 1 + Int(first) % 40
  for cut in 1..processes.size by 5 {
    var joined = zones_of(start, processes[..cut])
    joined.append(zones_of(start + cut, processes[cut..]))
    expect joined == zones_of(start, processes)
  }
}

test "the customer's quantities don't change the table of processes" (engine: Engine, _run: u8) {
  job = ladder_job(600)
  expect Pricing(with_named_breaks(job), engine).zones == Pricing(job, engine).zones
}

test "each zone names just the processes that are cheapest in it" (engine: Engine, _run: u8) {
  job = any_job(600)
  var next: Int = job.min_quantity
  for zone in Pricing(job, engine).zones {
    expect zone.first == next and zone.last >= zone.first
    var cheapest = Set<Size>()
    for quantity in zone.first..=zone.last {
      cheapest.add(cost.cheapest(job.processes, quantity).process)
    }

    expect zone.processes == cheapest.keys()
    next = zone.last + 1
  }

  expect next == job.max_quantity + 1
}

test "a process that takes over once and for all has its own zone, however short" {
  // Each machine is 12 seconds faster than the last, and takes longer to set up.
  setups: List<Int> = [0, 200, 440, 720, 1040]
  machines = List.filled_by(setups.size, at => {
    Process {
      ..free_process(),
      name: "P{at}",
      hourly_rate: 60,
      setup_minutes: Hundredths.units(setups[at] * 100),
      cycle_seconds: Hundredths.units(6000 - at * 1200),
    }
  })

  zones = Pricing(job_of(machines, 1, 5000), each(Engine.all)).zones
  expect zones.map(zone => (zone.first, zone.last))
    == [(1, 1000), (1001, 1200), (1201, 1400), (1401, 1600), (1601, 5000)]
}

fn runs_of(job: Job) -> List<Run> {
  var runs = List<Run>()
  for quantity in job.min_quantity..=job.max_quantity {
    process = cost.cheapest(job.processes, quantity).process
    if edit runs.last() is some(run) and run.process == process {
      run.last = quantity
    } else {
      runs.push(Run { first: quantity, last: quantity, process })
    }
  }

  runs
}

// Says whether the change to `runs[at]` is between two short runs, and a process leads on both
// sides of it, at least once in a short run, with only short runs in between.
fn is_trading(runs: [Run], at: Size) -> Bool {
  is_short = List.filled_by(runs.size, i => {
    0 < i < runs.size - 1 and (runs[i].last - runs[i].first + 1) * 4 < runs[i].first
  })

  if not is_short[at - 1] or not is_short[at] { return false }

  left = is_short[..at].find_last(false) else panic("the first run isn't short")
  right = at + (is_short[at..].find(false) else panic("the last run isn't short"))
  share_a_process(runs[left..at], runs[at..right])
    or share_a_process(runs[left + 1..at], runs[at..=right])
}

fn share_a_process(earlier: [Run], later: [Run]) -> Bool {
  earlier.any(early => later.any(late => late.process == early.process))
}

test "a change of process is shown unless processes are trading places there" (
  engine: Engine,
  _run: u8,
) {
  job = ladder_job(600)
  runs = runs_of(job)
  var shown: List<Int> = [job.min_quantity]
  for at in 1..runs.size {
    if not is_trading(runs, at) { shown.push(runs[at].first) }
  }

  expect Pricing(job, engine).zones.map(zone => zone.first) == shown
}
