import big { Integer }
import math
import random

import ./exact { all_places, is_in_ball, scaled_up }

// Whether the ball holds a * b + c, which is worked out with no rounding.
fn Ball.holds(self, a: F64, b: F64, c: F64) -> Bool {
  math.exact_dot([a, c, @lowest()], [b, 1.0, -1.0]) >= 0.0
    and math.exact_dot([a, c, @highest()], [b, 1.0, -1.0]) <= 0.0
}

// Returns a ball that stays clear of zero, and a number at one of its edges.
fn ball_and_edge(edit rng: random.Rng) -> (Ball, F64) {
  middle = rng.normal().ldexp(rng.between(-60, 60))
  edge = middle + middle * (rng.float() - 0.5).ldexp(-rng.below(60))
  (Ball { middle, radius: (edge - middle).abs() }, edge)
}

test "each result holds the exact answer for the edges of its operands" (seed: u32) {
  var rng = random.new(seed)
  for _ in 0..20 {
    (a, x) = ball_and_edge(edit rng)
    (b, y) = ball_and_edge(edit rng)
    expect a.plus(b).holds(x, 1.0, y)
    expect a.minus(b).holds(x, 1.0, -y)
    expect a.times(b).holds(x, y, 0.0)

    quotient = a.over(b)
    expect quotient.lowest().mul_add(y, -x) * y <= 0.0 <= quotient.highest().mul_add(y, -x) * y
  }
}

// The two ends of a ball, which needn't be floats, as numbers of 2^-1074s.
fn Ball.ends(self) -> [Integer; 2] {
  (middle, radius) = (scaled_up(@middle, all_places), scaled_up(@radius, all_places))
  [middle.sub(radius), middle.add(radius)]
}

// Each result is at its least and its greatest at the ends, so this covers every number in a and b.
fn expect_exact_results_held(a: Ball, b: Ball) {
  unit = Integer.from_int(1).shl(all_places)
  for x in a.ends() {
    for y in b.ends() {
      expect is_in_ball(x.add(y), unit, a.plus(b)) and is_in_ball(x.sub(y), unit, a.minus(b))
      expect is_in_ball(x.mul(y), unit.mul(unit), a.times(b))
      expect is_in_ball(x, y, a.over(b))
    }
  }

  expect b.radius < b.middle.abs() or not a.over(b).radius.is_finite()
  expect not a.lowest().is_finite() or scaled_up(a.lowest(), all_places).compare(a.ends()[0]) <= 0
  expect not a.highest().is_finite() or scaled_up(a.highest(), all_places).compare(a.ends()[1]) >= 0
}

// Its radius is zero, or from far smaller than its middle to far larger.
fn any_ball(edit rng: random.Rng, exponents: Int) -> Ball {
  middle = rng.normal().ldexp(rng.between(-exponents, min(exponents, 1000)))
  radius = if rng.chance(0.3) {
    0.0
  } else {
    middle.abs() * rng.float().ldexp(rng.between(-60, 10))
  }

  Ball { middle, radius }
}

test "each result holds every exact answer, for balls of any size" (seed: u32) {
  var rng = random.new(seed)
  for exponents in [2, 2, 60, 600, 1074] {
    expect_exact_results_held(any_ball(edit rng, exponents), any_ball(edit rng, exponents))
  }
}

test "a radius that underflows isn't lost when it's divided by a tiny number" {
  divisor = each(1e-100, 1e-149, 1e-200, 1e-290)
  expect_exact_results_held(Ball.exact(each(5e-324, 1e-320)), Ball {
    middle: divisor,
    radius: divisor * each(1e-4, 0.3),
  })
}

test "a product that underflows isn't taken for zero" {
  expect Ball.exact(1e-200).times(Ball.exact(1e-200)).radius > 0.0
}

test "nothing is known of a quotient whose divisor may be zero" {
  quotient = Ball.exact(1.0).over(Ball { middle: 1.0, radius: 1.0 })
  expect not quotient.lowest().is_finite() and not quotient.highest().is_finite()
}
