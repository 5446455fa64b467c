// Where each process is the cheapest.
//
// Near a crossover, whole sheets can make two processes trade places millions of times. So short
// runs share a zone, from where a process loses the lead to where it gets it back. Any other run
// gets a zone of its own.
part proofs/zones

import ./cost
import ./job { Job, Quantity, largest_quantity }

// Each quantity here is cheapest by one of `processes`, and each of those is cheapest somewhere.
pub data Zone { first: Int, last: Int, processes: List<Size> }

// Consecutive quantities that have the same cheapest process.
pub data Run { first: Int, last: Int, process: Size }

// Says that some order from `first` to `last` is costed by this process.
pub spec fn is_used(job: Job, process: Size, first: Int, last: Int) -> Bool {
  any quantity: Quantity {
    first <= quantity <= last and cost.cheapest(job.processes, quantity).process == process
  }
}

// Says that the zone names the processes that its orders are costed by, and no others.
pub spec fn Zone.is_right(self, job: Job) -> Bool {
  opaque
  @first <= @last and every process: Size {
    @processes.has(process) == is_used(job, process, @first, @last)
  }
}

pub spec fn Run.is_right(self, job: Job) -> Bool {
  1 <= @first <= @last <= largest_quantity and every quantity: Quantity {
    if @first <= quantity <= @last { cost.cheapest(job.processes, quantity).process == @process }
  }
}

// Says that the zones are right, and go from `first` to `last` with no gap or overlap.
pub spec fn are_right(zones: [Zone], job: Job, first: Int, last: Int) -> Bool {
  if zones.is_empty() { return last == first - 1 }

  zones[0].first == first
    and zones[zones.size - 1].last == last
    and (every at in 1..zones.size { zones[at].first == zones[at - 1].last + 1 })
    and every zone in zones { zone.is_right(job) }
}

// A run is long if its length is at least a quarter of the quantity that it starts at.
pub fn is_long(first: Int, last: Int) -> Bool { (last - first + 1) * 4 >= first }

fn is_long_run(first: Int, last: Int, processes: [Size]) -> Bool {
  processes.size == 1 and is_long(first, last)
}

// The first and last runs are never merged with others. That keeps the one change in a narrow
// range exact, and lets two of these be joined.
pub type Zones { closed: List<Zone> = [], open: Run }

pub spec fn Zones.first(self) -> Int { @closed.first()?.first else @open.first }

pub spec fn Zones.last(self) -> Int { @open.last }

// Says that these are right for the job's quantities from `first` to `last`. There may be none.
pub spec fn Zones.describe(self, job: Job, first: Int, last: Int) -> Bool {
  @first() == first and @last() == last and first - 1 <= last and @fit(job)
}

// Starts with no quantities. The first one that's added has to be `first`.
pub fn Zones.new(first: Int) -> Zones {
  claim every job: Job { result.describe(job, first, first - 1) }

  Zones { open: Run { first, last: first - 1, process: 0 } }
}

pub fn Zones.add(edit self, run: Run) {
  require run.first == @open.last + 1
  claim @last() == run.last
  claim every job: Job {
    if (old self).fit(job) and run.is_right(job) { @describe(job, (old self).first(), run.last) }
  }

  if @open.last < @open.first {
    @open = run
  } else if run.process == @open.process {
    @open.last = run.last
  } else {
    @close_open()
    @open = run
  }
}

// Adds all the runs in `mixed` at once, and then `next`. The process has to change at each end of
// `mixed`, so that its runs are whole, and none of them can be long. Its first and last runs have
// to be of the same process, so that they all belong in one zone.
pub fn Zones.add_short_runs(edit self, mixed: Zone, next: Run) {
  require @open.first <= @open.last, mixed.first == @open.last + 1, next.first == mixed.last + 1
  require mixed.processes[0] != @open.process, not is_long(mixed.first, mixed.last)
  claim every job: Job {
    if (old self).fit(job) and mixed.is_right(job) and next.is_right(job) {
      @describe(job, (old self).first(), next.last)
    }
  }

  @close_open()
  @close(mixed.first, mixed.last, mixed.processes)
  @open = next
}

fn Zones.close_open(edit self) {
  claim @open == old @open and not @closed.is_empty() and @first() == (old self).first()
  claim every job: Job {
    if (old self).fit(job) and @open.first <= @open.last {
      lead_up_to(@closed, job, @open.last + 1)
    }
  }

  prove every job: Job {
    if @open.is_right(job) { @open.zone().is_right(job) }
  }

  @close(@open.first, @open.last, [@open.process])
}

fn Run.zone(self) -> Zone { Zone { first: @first, last: @last, processes: [@process] } }

fn Zones.close(edit self, first: Int, last: Int, processes: [Size]) {
  spec zone = Zone { first, last, processes }
  claim @open == old @open and not @closed.is_empty()
  claim @closed[0] == ((old @closed).first() else zone)
  claim every job: Job {
    if are_right(old @closed, job, @first(), zone.first - 1) and zone.is_right(job) {
      are_right(@closed, job, @first(), zone.last)
    }
  }

  is_short = not is_long_run(first, last, processes)
  if merge_traded(edit @closed, processes, is_short) and is_short {
    @closed[@closed.size - 1].absorb(first, last, processes)
  } else {
    @closed.push(Zone { first, last, processes: copy processes })
  }
}

// `processes` lead next. If one has led lately, this merges the short runs from there on into one
// zone, and returns true.
fn merge_traded(edit closed: List<Zone>, processes: [Size], is_short: Bool) -> Bool {
  claim closed.first() == (old closed).first()
  claim if result { closed.size >= 2 }
  claim every job: Job {
    every last: Int {
      if not closed.is_empty() and are_right(old closed, job, closed[0].first, last) {
        are_right(closed, job, closed[0].first, last)
      }
    }
  }

  from = traded_from(closed, processes, is_short)
  if from == closed.size { return false }

  while closed.size > from + 1 {
    later = closed.remove(closed.size - 1)
    closed[closed.size - 1].absorb(later.first, later.last, later.processes)
  }

  true
}

// Returns the position of the first zone to merge, or the number of zones if there's none. A long
// run or the first is never merged, but it counts if its process comes back in a short run.
fn traded_from(closed: [Zone], processes: [Size], is_short: Bool) -> Size {
  claim min(1, closed.size) <= result <= closed.size

  var from = closed.size
  for at, zone in reverse closed {
    has_led = zone.processes.any(process => processes.has(process))
    if at == 0 or is_long_run(zone.first, zone.last, zone.processes) {
      return if has_led and is_short { at + 1 } else { from }
    }

    if has_led { from = at }
  }

  from
}

fn Zone.absorb(edit self, first: Int, last: Int, processes: [Size]) {
  spec next = Zone { first, last, processes }
  claim @first == old @first and @last == next.last
  claim every job: Job {
    if (old self).is_right(job) and next.is_right(job) and next.first == old @last + 1 {
      @is_right(job)
    }
  } by {
    joined_is_right(old self, next, self, job)
  }

  @last = last
  for process in processes { @processes.push_unique(process) }
}

// Adds the quantities that come straight after these, as if their runs were added one at a time.
pub fn Zones.append(edit self, later: Zones) {
  claim every job: Job {
    if (old self).fit(job) and later.fit(job) and later.first() <= later.last() {
      @describe(job, (old self).first(), later.last())
    }
  }

  head = later.closed.first() else return @add(later.open)
  @add(Run { first: head.first, last: head.last, process: head.processes[0] })
  @close_open()
  for at in 1..later.closed.size {
    invariant not @closed.is_empty()
    invariant every job: Job {
      if (old self).fit(job) and later.fit(job) {
        @first() == (old self).first() and lead_up_to(@closed, job, later.closed[at - 1].last + 1)
      }
    }

    zone = later.closed[at]
    @close(zone.first, zone.last, zone.processes)
  }

  @open = later.open
}

pub fn Zones.list(self) -> List<Zone> {
  claim every job: Job {
    if @fit(job) and @first() <= @last() { are_right(result, job, @first(), @last()) }
  }

  var closed = copy @closed
  _ = merge_traded(edit closed, [@open.process], is_short: false)
  closed + [@open.zone()]
}
