import big { Integer }
import random

import ../tests/samples { Shape, draw }
import ./exact { is_in_ball, scaled_up }

// That's enough to lose none of these tests' bits.
const places = 120

const one = Integer.from_int(1)

// Compares each trusted mean with the one that exact integers give.
fn expect_true_means(moments: Moments, values: [F64]) {
  exact = values.map(value => scaled_up(value, places - moments.exponent))
  count = Integer.from_int(values.size)
  for power, mean in moments.means {
    expect is_in_ball(add_up(exact.map(value => value.pow(power))), count.shl(places * power), mean)
  }

  // Each value is at offset / width on -1..1, and current is T(k) of that, times width^k.
  (low, high) = (scaled_up(moments.low, places), scaled_up(moments.high, places))
  width = high.sub(low)
  offsets = exact.map(value => value.shl(1).sub(low).sub(high))
  var previous = List.filled(values.size, one), current = copy offsets
  for k in 1..moments.chebyshev.size {
    expect is_in_ball(add_up(current), count.mul(width.pow(k)), moments.chebyshev[k])
    next = List.filled_by(
      values.size,
      at => offsets[at].shl(1).mul(current[at]).sub(previous[at].mul(width.pow(2))),
    )
    previous = replace(edit current, next)
  }
}

fn add_up(terms: [Integer]) -> Integer {
  var total = Integer.from_int(0)
  for term in terms { total = total.add(term) }
  total
}

fn sums_of(values: [F64], powers: [F64; max_powers], depth: Int) -> Sums {
  low = values.min() else panic("there are values")
  high = values.max() else panic("there are values")
  Sums { count: values.size, low, high, powers, depth }
}

// The float that's furthest from the exact sum, of those that this many roundings of each term
// could give. Each rounding can move a term by 2^-53 of its size.
fn worst_sum(values: [F64], power: Int, roundings: Int, sign: Int) -> F64 {
  terms = values.map(value => scaled_up(value, places).pow(power))
  error = add_up(terms.map(term => term.abs())).mul_int(sign * roundings)
  shift = places * power + 53
  add_up(terms).shl(53).add(error).divide_to_float(one.shl(shift)) else panic("the sum is finite")
}

table Position | offset: F64 {
  as_drawn     | 0.0
  about_zero   | -0.5
  below_zero   | -20.0
  above_zero   | 3.0
}

type DepthBits = Int where 0 <= it <= 36

// Real roundings mostly cancel, so real sums come nowhere near the bound, and hardly test it.
test "the means hold the true ones when every rounding goes the same way" (
  shape: Shape,
  position: Position,
  is_mirrored: Bool,
  depth_bits: DepthBits,
  seed: u16,
) {
  drawn = draw(shape, 6, seed).map(value => value + position.offset)

  // The odd powers of mirrored values cancel, and their errors don't.
  values = if is_mirrored { drawn + drawn.map(value => -value) } else { drawn }
  depth = 1 << depth_bits

  // Rounding the worst sum to a float is one of the roundings.
  var rng = random.new(seed), powers = [0.0; max_powers], sign = 1
  does_alternate = rng.chance(0.5)
  for k, edit sum in powers {
    sign = if does_alternate or rng.chance(0.5) { -sign } else { sign }
    sum = worst_sum(values, k + 1, depth + k - 1, sign)
  }

  expect_true_means(Moments.of(sums_of(values, powers, depth)), values)
}

test "a power is dropped once the worst case of its rounding passes 0.0001" {
  // The mean of 0 and 1 can be off by half an epsilon for each addition. That's twice as much on a
  // scale from -1 to 1.
  (error, trusted) = each((0.99e-4, 1), (1.01e-4, 0))
  depth = (error / F64.epsilon()).to_int_clamped()
  expect Moments.of(sums_of([0.0, 1.0], [1.0; max_powers], depth)).trusted_powers() == trusted
}

test "no power is trusted once the errors in a chain's errors could matter" {
  (depth, trusted) = each((1 << 49, max_powers), (1 << 51, 0))
  sums = Sums { count: 1 << 60, low: 0.0, high: 1.0, powers: [1.0; max_powers], depth }
  expect Moments.of(sums).trusted_powers() == trusted
}

test "the means without the piles hold the true ones when every rounding goes the same way" (
  shape: Shape,
  position: Position,
  lows: u8,
  highs: u8,
  seed: u16,
) {
  others = draw(shape, 6, seed).map(value => value + position.offset)
  low = others.min() else panic("there are values")
  high = others.max() else panic("there are values")
  values = others + List.filled(lows, low) + List.filled(highs, high)

  // Adding zero is exact, so zeros are no part of the chain.
  roundings = values.count(value => value != 0.0) - 1
  var rng = random.new(seed), powers = [0.0; max_powers]
  for k, edit sum in powers {
    sum = worst_sum(values, k + 1, max(roundings + k - 1, 0), if rng.chance(0.5) { 1 } else { -1 })
  }

  sums = sums_of(values, powers, values.size)
  expect_true_means(Moments.of(sums, left_out: Piles { lows, highs }), others)
}
