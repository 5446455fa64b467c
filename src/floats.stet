// Whole numbers that are held in floats, and what the proofs know about them.
//
// A product of whole numbers is exact below 2^53, but the prover takes it to be rounded like any
// other. So the proofs only say that it's near, and `settle` is used where they need it to be
// exact.

// The proofs follow a number up to here. Beyond it, they only know that it's far too dear.
pub const followed = 2_000_000_000_000

// The largest number that's rounded up or settled.
pub type Whole = Int where 0 <= it <= 400_000_000_000_000

// Returns the whole number that n is near.
pub inline fn settle(n: F64) -> F64 { (n - 0.25).ceil() }

pub spec fn is_near(x: F64, n: Int) -> Bool {
  opaque
  if n > followed { return 1.5e12 <= x <= 1e30 }
  n >= 0 and -1.0 <= x <= 3e12 and -0.1 <= x - F64(n) <= 0.1
}

pub spec fn stands_for(x: F64, n: Int) -> Bool {
  if n > followed { 1e12 <= x <= 1e30 } else { n >= 0 and x == F64(n) }
}

pub proof fn ceil_is(x: F64, n: Whole) {
  require -1.0 <= x <= 1e15, F64(n - 1) < x < F64(n)
  claim x.ceil() == F64(n)

  ceil_is_above(x, n)
  if x.ceil().to_int() is some(whole) { ceil_is_within(x, n, whole) }
}

proof fn ceil_is_above(x: F64, n: Whole) {
  require -1.0 <= x <= 1e15, F64(n - 1) < x
  claim x.ceil() > F64(n - 1)
}

proof fn ceil_is_within(x: F64, n: Whole, whole: Int) {
  require -1.0 <= x <= 1e15, -1 <= whole <= 1 << 50, x < F64(n), x.ceil() == F64(whole)
  claim whole <= n
}

pub proof fn near_settles(x: F64, n: Int) {
  require is_near(x, n)
  claim stands_for(settle(x), n)

  if n <= followed { ceil_is(x - 0.25, n) }
}

pub proof fn sum_is_exact(a: Whole, b: Whole) { claim F64(a) + F64(b) == F64(a + b) }

pub proof fn exact_is_near(x: F64, n: Int) {
  require 0 <= n <= followed, x == F64(n)
  claim is_near(x, n)
}

type Factor = Int where 0 <= it <= followed

pub proof fn product_is_near(x: F64, y: F64, z: F64, a: Factor, b: Factor, c: Factor, sum: Int) {
  require x == F64(a), y == F64(b), z == F64(c), sum == a * b + c
  claim is_near(x.mul_add(y, z), sum)
}

pub proof fn product_settles(x: F64, y: F64, z: F64, a: Factor, b: Factor, c: Factor, sum: Whole) {
  require x == F64(a), y == F64(b), z == F64(c), sum == a * b + c
  claim settle(x.mul_add(y, z)) == F64(sum)

  ceil_is(x.mul_add(y, z) - 0.25, sum)
}

pub proof fn difference_is_exact(x: F64, y: F64, a: Factor, b: Factor) {
  require x == F64(a), y == F64(b), a >= b
  claim x - y == F64(a - b)

  if b > 0 { prove F64(a) - F64(b) == F64(a - b) }
}

pub proof fn addition_is_exact(x: F64, a: Whole, b: Whole) {
  require x == F64(a)
  claim x + F64(b) == F64(a + b)

  if a > 0 { sum_is_exact(a, b) }
}
