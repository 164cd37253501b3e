import big { Integer }

import ./ball { Ball }
import ./exact { is_in_ball, logarithm_places, true_logarithm }
import ./moments { Moments, Sums, max_powers }

fn expect_true_logarithm(value: F64) {
  one = Integer.from_int(1).shl(logarithm_places)
  expect is_in_ball(true_logarithm(value), one, Ball.rounded(Scale.logarithmic.position(value)))
}

// The inequalities allow this much for the limit and for the ends of the range.
test "the ball around a logarithm holds the true one" (value: F64) {
  if value.is_finite() and value != 0.0 { expect_true_logarithm(value.abs()) }
}

test "the ball around a logarithm holds the true one at the edges of the floats" {
  value = each(1e-323, F64.smallest_normal(), 0.5, 1.0, 2.0.sqrt(), 1.0.exp(), 1e15, 1e308)
  expect_true_logarithm(value.nextafter(each(0.0, value, F64.infinity())))
}

test "a rounded number's ball holds the floats on either side of it" (value: F64) {
  if not value.is_finite() or value.abs() == F64.max_value() { return }
  step = value.abs().nextafter(F64.infinity()) - value.abs()
  expect Ball.rounded(value).radius >= step
}

// Just above a power of two, a step is the largest part of a float that it can be.
test "the means allow for each logarithm being a whole step off" {
  position = 1.0.nextafter(2.0)
  var powers = [0.0; max_powers]
  for k, edit sum in powers { sum = position.powi(k + 1) }

  sums = Sums { count: 1, low: -position, high: position, powers, depth: 0 }
  as_exact = Moments.of(sums)
  as_rounded = Moments.of(Sums { ..sums, roundings: Scale.logarithmic.roundings })
  for power in 1..=max_powers {
    shift = F64(power) * F64.epsilon() * as_exact.means[power].middle
    expect as_rounded.means[power].radius >= as_exact.means[power].radius + shift
  }
}
