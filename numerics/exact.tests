// Floats as whole numbers, for the tests that need arithmetic with no rounding.
import big { Integer }

import ./ball { Ball }

// Returns value * 2^shift, which has to be a whole number.
pub fn scaled_up(value: F64, shift: Int) -> Integer {
  (fraction, exponent) = value.frexp()
  digits = Integer.from_float(fraction.ldexp(53)) else panic("the value is finite")
  places = exponent - 53 + shift
  if places >= 0 { return digits.shl(places) }

  whole = digits.shr(-places)
  if whole.shl(-places).compare(digits) != 0 { panic("the shift loses some of the value's bits") }
  whole
}

// Every float is a whole number of 2^-1074s.
pub const all_places = 1074

// Whether top / bottom is in the ball. One that isn't finite holds anything.
pub fn is_in_ball(top: Integer, bottom: Integer, ball: Ball) -> Bool {
  if not (ball.middle.is_finite() and ball.radius.is_finite()) { return true }
  miss = top.shl(all_places).sub(scaled_up(ball.middle, all_places).mul(bottom))
  miss.abs().compare(scaled_up(ball.radius, all_places).mul(bottom.abs())) <= 0
}

// That's far finer than any logarithm's float, the smallest of which is about 2^-53.
pub const logarithm_places = 160

// Returns the natural logarithm times 2^logarithm_places, to within a few of its last places.
pub fn true_logarithm(value: F64) -> Integer {
  (fraction, exponent) = value.frexp()
  minus_logarithm(0.5).mul_int(exponent).sub(minus_logarithm(fraction))
}

// This is 2 * (t + t^3 / 3 + t^5 / 5 + ...), where t = (1 - fraction) / (1 + fraction).
fn minus_logarithm(fraction: F64) -> Integer {
  one = scaled_up(1.0, logarithm_places)
  exact = scaled_up(fraction, logarithm_places)
  var power = divided(one.sub(exact).shl(logarithm_places), one.add(exact))
  var total = Integer.from_int(0), odd = 1
  square = power.mul(power).shr(logarithm_places)
  while not power.is_zero() {
    total = total.add(divided(power, Integer.from_int(odd)))
    power = power.mul(square).shr(logarithm_places)
    odd += 2
  }

  total.mul_int(2)
}

fn divided(top: Integer, bottom: Integer) -> Integer {
  (top.div_rem_floor(bottom) else panic("the divisor isn't zero")).quotient
}
