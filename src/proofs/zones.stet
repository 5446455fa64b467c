// Why zones stay right as runs are added to them.
part of zones

// Says that the closed zones are right up to just before `next`, and that the first is one run.
spec fn lead_up_to(closed: [Zone], job: Job, next: Int) -> Bool {
  head = closed.first() else return true
  head.processes.size == 1
    and Run { first: head.first, last: head.last, process: head.processes[0] }.is_right(job)
    and head.last < next
    and are_right(closed, job, head.first, next - 1)
}

pub spec fn Zones.fit(self, job: Job) -> Bool {
  opaque
  is_empty = @closed.is_empty() and @open.last == @open.first - 1
  is_empty or (lead_up_to(@closed, job, @open.first) and @open.is_right(job))
}

proof fn joined_is_right(early: Zone, late: Zone, both: Zone, job: Job) {
  require early.is_right(job), late.is_right(job)
  require both.first == early.first, late.first == early.last + 1, both.last == late.last
  require every process: Size {
    both.processes.has(process) == (early.processes.has(process) or late.processes.has(process))
  }

  claim both.is_right(job)
}
