// Shares as floats that are rounded outward, so that a bound on one stays true.
import ../numerics/inequalities { CountBounds }

pub data ShareBounds { at_least: F64, at_most: F64 }

// A float's bits are its exponent, followed by its significand without the leading 1.
const leading_one = 1 << 52
const exponent_of_one = 1023

pub fn shares_of(counts: CountBounds, whole: Int) -> ShareBounds {
  require 0 <= counts.at_least <= counts.at_most <= whole, whole > 0

  ShareBounds {
    at_least: floats_around(counts.at_least, whole).at_least,
    at_most: floats_around(counts.at_most, whole).at_most,
  }
}

// The closest floats on either side of part / whole. They're the same if it's a float itself.
pub fn floats_around(part: Int, whole: Int) -> ShareBounds {
  require 0 <= part <= whole, whole > 0

  claim is_at_most(result.at_least, part, whole) and is_at_least(result.at_most, part, whole)
  claim result.at_most.bits() <= result.at_least.bits() + 1

  if part == 0 { return ShareBounds { at_least: 0.0, at_most: 0.0 } }

  // This divides integers, since a count above 2^53 would be rounded on its way to a float.
  (doubled, doublings) = double_until(part, whole)
  scaled = doubled * leading_one
  below = Int(scaled / whole)
  above = if scaled % whole == 0 { below } else { below + 1 }
  prove 1 << (52 + doublings) == leading_one * (1 << doublings)
  prove scaled == part * (1 << (52 + doublings))
  prove below * whole <= scaled <= above * whole
  proof float_is_exact(below, doublings, part, whole)
  proof float_is_exact(above, doublings, part, whole)
  ShareBounds { at_least: float_of(below, doublings), at_most: float_of(above, doublings) }
}

// Doubles part until it's at least whole. Returns that number, and how many doublings it took.
fn double_until(part: Int, whole: Int) -> (i128, Int) {
  require 0 < part <= whole

  claim whole <= result.0 < 2 * whole
  claim 0 <= result.1 < 64
  claim result.0 == part * (1 << result.1)

  var doubled = i128(part)
  for doublings in 0..63 {
    invariant doubled == part * (1 << doublings)

    if doubled >= whole { return (doubled, doublings) }
    doubled *= 2
  }

  (doubled, 63)
}

// The float that's exactly significand / 2^(52 + halvings).
fn float_of(significand: Int, halvings: Int) -> F64 {
  require leading_one <= significand <= 2 * leading_one, 0 <= halvings < 64

  claim result.bits() == (1022 - halvings) * leading_one + significand

  F64.from_bits(u64((exponent_of_one - halvings) * leading_one + significand - leading_one))
}

// These two compare a float with part / whole, in exact arithmetic.
pub spec fn is_at_most(share: F64, part: Int, whole: Int) -> Bool {
  exact_value(share) is some((top, bottom)) and top * whole <= part * bottom
}

pub spec fn is_at_least(share: F64, part: Int, whole: Int) -> Bool {
  exact_value(share) is some((top, bottom)) and top * whole >= part * bottom
}

// The fraction that IEEE 754 says a float stands for, if it's zero or a normal number up to 2.
spec fn exact_value(share: F64) -> (Int, Int)? {
  bits = Int(share.bits())
  if bits == 0 { return (0, 1) }
  if not (1 << 52) <= bits <= (1024 << 52) { return none }
  ((1 << 52) + bits % (1 << 52), 1 << (1075 - bits / (1 << 52)))
}

proof fn float_is_exact(significand: Int, halvings: Int, part: Int, whole: Int) {
  require leading_one <= significand <= 2 * leading_one, 0 <= halvings < 64

  spec share = float_of(significand, halvings)
  spec excess = significand * whole - part * (1 << (52 + halvings))

  claim is_at_most(share, part, whole) == (excess <= 0)
  claim is_at_least(share, part, whole) == (excess >= 0)
}
