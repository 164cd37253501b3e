// Arithmetic that keeps track of its own rounding. If each operand's true value is in its ball,
// then so is the result's.

// A number that's known to be within radius of middle. If either isn't finite, nothing is known.
pub data Ball { middle: F64, radius: F64 }

pub spec fn Ball.is_unknown(self) -> Bool { not @radius.is_finite() }

// This covers underflow. It's far more than that needs, to keep clear of slow subnormal numbers.
const least_radius = 1e-150

// The ball for a middle that has been rounded once, and a radius that has been rounded a few times.
// It reaches a whole step to either side, so it also holds a logarithm's true value.
pub fn Ball.rounded(middle: F64, radius: F64 = 0.0) -> Ball {
  widened = radius * (1.0 + 8.0 * F64.epsilon()) + middle.abs() * F64.epsilon() + least_radius
  Ball { middle, radius: widened }
}

pub fn Ball.exact(value: F64) -> Ball { Ball { middle: value, radius: 0.0 } }

// These two are NaN or infinite if nothing is known.
pub fn Ball.lowest(self) -> F64 { (@middle - @radius).nextafter(-F64.infinity()) }
pub fn Ball.highest(self) -> F64 { (@middle + @radius).nextafter(F64.infinity()) }

pub fn Ball.plus(self, other: Ball) -> Ball {
  Ball.rounded(@middle + other.middle, @radius + other.radius)
}

pub fn Ball.minus(self, other: Ball) -> Ball {
  Ball.rounded(@middle - other.middle, @radius + other.radius)
}

pub fn Ball.times(self, other: Ball) -> Ball {
  radius = @middle.abs() * other.radius + @radius * (other.middle.abs() + other.radius)
  Ball.rounded(@middle * other.middle, radius)
}

pub fn Ball.over(self, divisor: Ball) -> Ball {
  gap_to_zero = divisor.middle.abs() - divisor.radius
  if not gap_to_zero > least_radius { return Ball { middle: 0.0, radius: F64.infinity() } }

  quotient = @middle / divisor.middle
  Ball.rounded(quotient, (@radius + quotient.abs() * divisor.radius) / gap_to_zero)
}
