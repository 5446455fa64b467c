// Cuts a job's range into the stretches that are priced as one: at the round quantities, where the
// program may put a break, or at the customer's own.
import ./charges { Charges }
import ./job { Job, Quantity }
import ./scan { Stretch }

// Breaks fall on these numbers times a power of ten. Each is about a quarter more than the last.
const round_numbers = [10, 12, 15, 20, 25, 30, 40, 50, 60, 80]

// Returns the largest round quantity that isn't above `quantity`.
fn round_down(quantity: Quantity) -> Quantity {
  claim result <= quantity

  // Below 10, the numbers that aren't whole are left out, and so 7 and 9 aren't round.
  if quantity < 10 {
    return if quantity is 7 | 9 { quantity - 1 } else { quantity }
  }

  var scale = 1
  while quantity >= scale * 100 { scale *= 10 }
  number = round_numbers.last_where(n => n * scale <= quantity) else panic("10 is low enough")
  number * scale
}

// Says that the stretches go through the job's range in order, and leave nothing out.
pub spec fn cover_range(stretches: [Stretch], job: Job) -> Bool {
  stretches.size >= 1
    and stretches[0].first == job.min_quantity
    and stretches[stretches.size - 1].last == job.max_quantity
    and (every at in 1..stretches.size { stretches[at].first == stretches[at - 1].last + 1 })
    and every stretch in stretches { stretch.last <= job.max_quantity }
}

// Cuts the job's range before each round quantity.
pub fn at_round_quantities(job: Job) -> List<Stretch> {
  claim cover_range(result, job)
  claim every stretch in result { stretch.charges == Charges {} }

  var stretches = List<Stretch>(), last: Int = job.max_quantity
  while last >= job.min_quantity {
    invariant if stretches.is_empty() {
      last == job.max_quantity
    } else {
      stretches[0].first == last + 1 and stretches[stretches.size - 1].last == job.max_quantity
    }

    first = max(round_down(last), job.min_quantity)
    stretches.insert(0, Stretch { first, last })
    last = first - 1
  }

  stretches
}

// Cuts the job's range before each of `starts`, which rise from its first quantity, and gives each
// stretch its charges.
pub fn starting_at(job: Job, starts: [Quantity]) -> List<Stretch> {
  claim result.size == starts.size
  claim every at, stretch in result {
    stretch.first == starts[at] and stretch.charges == charges.for_row(job, starts[at])
  }

  claim if starts.first() == job.min_quantity { cover_range(result, job) }

  List.filled_by(starts.size, at => {
    last = if starts.get(at + 1) is some(next) { next - 1 } else { job.max_quantity }
    Stretch { first: starts[at], last, charges: charges.for_row(job, starts[at]) }
  })
}
