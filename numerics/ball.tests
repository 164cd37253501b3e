import math
import random

// Whether the ball holds a * b + c, which is worked out with no rounding.
fn Ball.holds(self, a: F64, b: F64, c: F64) -> Bool {
  math.exact_dot([a, c, @lowest()], [b, 1.0, -1.0]) >= 0.0
    and math.exact_dot([a, c, @highest()], [b, 1.0, -1.0]) <= 0.0
}

// Returns a ball that stays clear of zero, and a number at one of its edges.
fn ball_and_edge(edit rng: random.Rng) -> (Ball, F64) {
  middle = rng.normal().ldexp(rng.between(-60, 60))
  edge = middle + middle * (rng.float() - 0.5).ldexp(-rng.below(60))
  (Ball { middle, radius: (edge - middle).abs() }, edge)
}

test "each result holds the exact answer for the edges of its operands" (seed: u32) {
  var rng = random.new(seed)
  for _ in 0..20 {
    (a, x) = ball_and_edge(edit rng)
    (b, y) = ball_and_edge(edit rng)
    expect a.plus(b).holds(x, 1.0, y)
    expect a.minus(b).holds(x, 1.0, -y)
    expect a.times(b).holds(x, y, 0.0)

    quotient = a.over(b)
    expect quotient.lowest().mul_add(y, -x) * y <= 0.0 <= quotient.highest().mul_add(y, -x) * y
  }
}

test "a product that underflows isn't taken for zero" {
  expect Ball.exact(1e-200).times(Ball.exact(1e-200)).radius > 0.0
}

test "nothing is known of a quotient whose divisor may be zero" {
  quotient = Ball.exact(1.0).over(Ball { middle: 1.0, radius: 1.0 })
  expect not quotient.lowest().is_finite() and not quotient.highest().is_finite()
}
