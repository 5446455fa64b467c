// How far the parts of a scan have got through its stretches.
part of scan

spec fn part_before(pieces: [List<Part>], piece: Int, place: Int) -> Part? {
  if place > 0 { pieces.get(piece)?.get(place - 1) } else { pieces.get(piece - 1)?.last() }
}

// The last quantity of the stretch at `at` that's in `latest` or a part before it.
spec fn reached(stretches: [Stretch], at: Int, latest: Part?) -> Int {
  require 0 <= at < stretches.size

  some(part) = latest else return stretches[at].first - 1
  if at < part.stretch {
    stretches[at].last
  } else if at == part.stretch {
    part.last
  } else {
    stretches[at].first - 1
  }
}

// Says that the stretches before `at` are done, and then `count` more quantities.
spec fn stands_at(stretches: [Stretch], latest: Part?, at: Int, count: Int) -> Bool {
  every other in 0..stretches.size {
    reached(stretches, other, latest)
      == if other < at {
        stretches[other].last
      } else {
        stretches[other].first - 1 + if other == at { count } else { 0 }
      }
  }
}

spec fn Part.follows(self, latest: Part?, stretches: [Stretch]) -> Bool {
  opaque
  @stretch < stretches.size
    and stretches[@stretch].first <= @first <= @last <= stretches[@stretch].last
    and @charged == stretches[@stretch].charges.total()
    and stands_at(stretches, latest, @stretch, @first - stretches[@stretch].first)
}

spec fn are_in_order(pieces: [List<Part>], stretches: [Stretch]) -> Bool {
  every at, piece in pieces {
    not piece.is_empty()
      and every place, part in piece { part.follows(part_before(pieces, at, place), stretches) }
  }
}

spec fn are_found(found: [Findings], job: Job, stretches: [Stretch], latest: Part?) -> Bool {
  found.size == stretches.size and every at, stretch in stretches {
    found[at].are_right(job, stretch.first, reached(stretches, at, latest), stretch.charges.total())
  }
}
