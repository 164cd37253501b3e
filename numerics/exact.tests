// Floats as whole numbers, for the tests that need arithmetic with no rounding.
import big { Integer }

import ./ball { Ball }

// Returns value * 2^shift, which has to be a whole number.
pub fn scaled_up(value: F64, shift: Int) -> Integer {
  (fraction, exponent) = value.frexp()
  digits = Integer.from_float(fraction.ldexp(53)) else panic("the value is finite")
  places = exponent - 53 + shift
  if places >= 0 { return digits.shl(places) }

  whole = digits.shr(-places)
  if whole.shl(-places).compare(digits) != 0 { panic("the shift loses some of the value's bits") }
  whole
}

// Every float is a whole number of 2^-1074s.
pub const all_places = 1074

// Whether top / bottom is in the ball. One that isn't finite holds anything.
pub fn is_in_ball(top: Integer, bottom: Integer, ball: Ball) -> Bool {
  if not (ball.middle.is_finite() and ball.radius.is_finite()) { return true }
  miss = top.shl(all_places).sub(scaled_up(ball.middle, all_places).mul(bottom))
  miss.abs().compare(scaled_up(ball.radius, all_places).mul(bottom.abs())) <= 0
}
