// Whole numbers that are held in floats, and what the proofs know about them.
//
// A product of whole numbers is exact below 2^53, but the prover takes it to be rounded like any
// other. So the proofs only say that it's near, and the code has to allow for that.

// The proofs follow a number up to here. Beyond it, they only know that it's far too dear.
pub const followed = 2_000_000_000_000

// The largest number that's rounded up.
pub type Whole = Int where 0 <= it <= 400_000_000_000_000

pub spec fn is_near(x: F64, n: Int) -> Bool {
  opaque
  if n > followed { return 1.5e12 <= x <= 1e30 }
  n >= 0 and -1.0 <= x <= 3e12 and -0.1 <= x - F64(n) <= 0.1
}

pub proof fn ceil_is(x: F64, n: Whole) {
  require -1.0 <= x <= 1e15, F64(n - 1) < x < F64(n)
  claim x.ceil() == F64(n)

  ceil_is_whole(x)
  ceil_is_above(x, n)
  if x.ceil().to_int() is some(whole) {
    ceil_is_within(x, n, whole)
    prove whole == n
  }
}

proof fn ceil_is_whole(x: F64) {
  require -1.0 <= x <= 1e15
  claim x.ceil().to_int() is some(n) and F64(n) == x.ceil() and -1 <= n <= 1 << 50
}

proof fn ceil_is_above(x: F64, n: Whole) {
  require -1.0 <= x <= 1e15, F64(n - 1) < x
  claim x.ceil() > F64(n - 1)

  prove x.ceil() >= x
}

proof fn ceil_is_within(x: F64, n: Whole, whole: Int) {
  require -1.0 <= x <= 1e15, -1 <= whole <= 1 << 50, x < F64(n), x.ceil() == F64(whole)
  claim whole <= n
}

pub proof fn sum_is_exact(a: Whole, b: Whole) { claim F64(a) + F64(b) == F64(a + b) }
