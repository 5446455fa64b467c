// Lets a plain addition round machine time up to the cent, by carrying out of a lane's low bits.
//
// An order takes one more cent if its remainder is above its block's room. Both are in 360,000ths
// of a cent, which don't fit in the low bits, so they're measured in coarser steps. That gives the
// same answer unless the room falls between a remainder and the step that it was rounded to. The
// steps are chosen to make this rare, and a block where it could happen is costed the long way.
import ./cost { ticks_per_hour }
import ./floats
import ./recipe { hour }

// Machine time that's left over from whole cents, in 1/ticks_per_hour of a cent.
pub type CentRemainder = Int where 0 <= it < ticks_per_hour

// `cent` is the lowest bit of the cents, and a cent has `steps` steps. `above` and `below` are the
// furthest that any remainder has been from its step, in 1/ticks_per_hour of a step.
pub type Carry {
  pub readonly cent: Int,
  pub readonly steps: Int,
  above: CentRemainder = 0,
  below: CentRemainder = 0,
} where 1 <= steps < cent <= 1 << 16

// The remainders will be multiples of `per_start`, less whole cents. They lie nearest to the steps
// if those are the denominator of a convergent of per_start / ticks_per_hour.
pub fn Carry.new(per_start: CentRemainder, cent: Int) -> Carry {
  claim result.cent == cent

  var steps = 1, fewer = 0, dividend = ticks_per_hour, divisor: Int = per_start
  while divisor > 0 {
    more = dividend / divisor * steps + fewer
    if more >= cent { break }
    (steps, fewer) = (more, steps)
    (dividend, divisor) = (divisor, dividend % divisor)
  }

  Carry { cent, steps }
}

pub spec fn nearest_step(steps: Int, remainder: Int) -> Int {
  (remainder * steps + ticks_per_hour / 2) / ticks_per_hour
}

// Says that `above` and `below` allow for this remainder.
pub spec fn Carry.allows(self, remainder: Int) -> Bool {
  opaque
  error = remainder * @steps - nearest_step(@steps, remainder) * ticks_per_hour
  -@below <= error <= @above
}

// Returns the low bits that stand for a remainder, and notes how far off they are.
pub fn Carry.fraction(edit self, remainder: CentRemainder) -> u32 {
  claim @cent == old @cent and @steps == old @steps
  claim result == nearest_step(@steps, remainder) and @allows(remainder)
  claim every other: CentRemainder {
    if (old self).allows(other) { @allows(other) }
  }

  nearest = (remainder * @steps + ticks_per_hour / 2) / ticks_per_hour
  error = remainder * @steps - nearest * ticks_per_hour
  @above = max(@above, error)
  @below = max(@below, -error)
  u32(nearest)
}

// Returns the low bits that carry when they're added to the fraction of a remainder above `room`,
// and to no other. Returns 0 if the room is too near a step to be sure.
pub inline fn Carry.start(self, room: F64) -> F64 {
  beyond = room.mul_add(F64(@steps), 1.0)
  to_next_step = hour.room(beyond)
  is_clear = (to_next_step >= F64(@below)) & (to_next_step < F64(ticks_per_hour - @above))
  if is_clear { F64(@cent) - hour.round_up(beyond) } else { 0.0 }
}

// What `start` returns, in integers.
pub spec fn Carry.start_bits(self, room: CentRemainder) -> Int {
  opaque

  claim 0 <= result < @cent

  beyond = room * @steps + 1
  next_step = beyond.ceil_div(ticks_per_hour)
  to_next_step = next_step * ticks_per_hour - beyond
  if @below <= to_next_step < ticks_per_hour - @above { @cent - next_step } else { 0 }
}

pub proof fn start_is_exact(carry: Carry, x: F64, room: CentRemainder) {
  require x == F64(room)
  claim carry.start(x) == F64(carry.start_bits(room))

  beyond = room * carry.steps + 1
  next_step = beyond.ceil_div(ticks_per_hour)
  float = x.mul_add(F64(carry.steps), 1.0)
  recipe.rounds_up(float, beyond, ticks_per_hour, next_step)
  recipe.room_is_exact(float, beyond, ticks_per_hour, next_step)
  floats.difference_is_exact(F64(carry.cent), hour.round_up(float), carry.cent, next_step)
}

// Unless the start is 0, a fraction carries just when its remainder is above the room.
pub proof fn carries_rightly(carry: Carry, room: CentRemainder, remainder: CentRemainder) {
  require carry.allows(remainder), carry.start_bits(room) != 0
  claim (carry.start_bits(room) + nearest_step(carry.steps, remainder) >= carry.cent)
    == (remainder > room)
}
