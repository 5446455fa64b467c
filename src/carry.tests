import sim
import ./samples { up_to }

fn remainders(per_start: Int, count: Int) -> List<Int> {
  List.filled_by(count, starts => starts * per_start % ticks_per_hour)
}

test "a fraction carries just when its remainder is above the room" (_run: u8) {
  per_start = up_to(ticks_per_hour - 1)
  cent = 1 << (5 + Sim.below(8))
  var carry = Carry(per_start, cent)
  block = remainders(per_start, 1 + up_to(60))
  fractions = block.map(remainder => Int(carry.fraction(remainder)))
  expect fractions.all(fraction => fraction < cent)

  // The hard rooms are those beside a remainder.
  for near in block {
    for room in max(near - 1, 0)..min(near + 2, ticks_per_hour) {
      start = carry.start(F64(room)).to_int() else panic("it's whole")
      if start == 0 { continue }
      for at, remainder in block {
        expect (start + fractions[at]) / cent == Int(remainder > room)
      }
    }
  }
}

// Returns how many of 1,000 rooms, evenly spread, are too near a step for a block of 260 starts.
fn unsure_count(per_start: Int) -> Int {
  var carry = Carry(per_start, 4096)
  for remainder in remainders(per_start, 260) { _ = carry.fraction(remainder) }
  remainders(359, 1000).count(room => carry.start(F64(room)) == 0.0)
}

test "few blocks have to be costed the long way, and none if the rate is in whole units" {
  expect unsure_count(each(0, 100, 123_400)) == 0
  expect unsure_count(each(1, 123_457, 222_491, 359_999)) < 80
}
