// Where each process is the cheapest.
//
// Near a crossover, whole sheets can make two processes trade places millions of times. So a long
// run of one process gets a zone of its own, while short runs in a row share one.

// Each quantity here is cheapest by one of `processes`, and each of those is cheapest somewhere.
pub data Zone { first: Int, last: Int, processes: List<Size> }

// Quantities in a row that have the same cheapest process.
pub data Run { first: Int, last: Int, process: Size }

// A run is long if its length is at least a quarter of the quantity that it starts at.
pub fn is_long(first: Int, last: Int) -> Bool { (last - first + 1) * 4 >= first }

fn is_long_run(first: Int, last: Int, processes: [Size]) -> Bool {
  processes.size == 1 and is_long(first, last)
}

// The first and last runs are never merged with others. That keeps the one change in a narrow
// range exact, and lets two of these be joined.
pub type Zones { closed: List<Zone> = [], open: Run }

// Starts with no quantities. The first one that's added has to be `first`.
pub fn Zones.new(first: Int) -> Zones { Zones { open: Run { first, last: first - 1, process: 0 } } }

pub fn Zones.add(edit self, run: Run) {
  require run.first == @open.last + 1

  if @open.last < @open.first {
    @open = run
  } else if run.process == @open.process {
    @open.last = run.last
  } else {
    @close(@open.first, @open.last, [@open.process])
    @open = run
  }
}

// Adds all the runs in `mixed` at once, and then `next`. The process has to change at each end of
// `mixed`, so that its runs are whole, and none of them can be long.
pub fn Zones.add_short_runs(edit self, mixed: Zone, next: Run) {
  require @open.first <= @open.last, mixed.first == @open.last + 1, next.first == mixed.last + 1
  require mixed.processes[0] != @open.process, not is_long(mixed.first, mixed.last)

  @close(@open.first, @open.last, [@open.process])
  @close(mixed.first, mixed.last, mixed.processes)
  @open = next
}

fn Zones.close(edit self, first: Int, last: Int, processes: [Size]) {
  if @closed.size >= 2 and not is_long_run(first, last, processes) {
    edit previous = @closed[@closed.size - 1]
    if not is_long_run(previous.first, previous.last, previous.processes) {
      previous.last = last
      for process in processes { previous.processes.push_unique(process) }
      return
    }
  }

  @closed.push(Zone { first, last, processes: copy processes })
}

// Adds the quantities that come straight after these, as if their runs were added one at a time.
pub fn Zones.append(edit self, later: Zones) {
  head = later.closed.first() else return @add(later.open)
  @add(Run { first: head.first, last: head.last, process: head.processes[0] })
  @close(@open.first, @open.last, [@open.process])
  for zone in later.closed[1..] { @close(zone.first, zone.last, zone.processes) }
  @open = later.open
}

pub fn Zones.list(self) -> List<Zone> {
  @closed + [Zone { first: @open.first, last: @open.last, processes: [@open.process] }]
}
