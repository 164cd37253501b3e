// Turns power sums into means whose rounding errors are bounded, and drops the powers that rounding
// has spoiled.
import ./ball { Ball }

pub const max_powers = 10

// A power is dropped if rounding could have moved the mean of its Chebyshev polynomial by more than
// this. That polynomial stays between -1 and 1 over the range of the values.
const max_trusted_error = 1e-4

// The error bound for a sum only holds while each term's error is a small part of that term.
const max_relative_error = 0.25

// What a summary has recorded of its values.
pub data Sums {
  count: Int,
  low: F64,
  high: F64,
  // powers[0] adds up the values, powers[1] their squares, and so on.
  powers: [F64; max_powers],
  // The most additions that any one term has been through.
  depth: Int,
  // How many roundings each value had been through before its powers were taken.
  roundings: Int = 0,
}

// Some of the copies of the smallest value and of the largest.
pub data Piles { lows: Int, highs: Int } where lows >= 0 and highs >= 0

pub const no_piles = Piles { lows: 0, highs: 0 }

// Here every value has been divided by 2^exponent, which puts it between -1 and 1.
pub type Moments {
  pub readonly exponent: Exponent,
  pub readonly low: F64,
  pub readonly high: F64,
  // means[k] is the mean of the kth powers, from 0 up to the last that's trusted.
  pub readonly means: List<Ball>,
  // The same for the Chebyshev polynomials, with the range mapped to -1..1.
  pub readonly chebyshev: List<Ball>,
} where 1 <= means.size <= max_powers + 1 and chebyshev.size == means.size
  // It has no spoiled power, so nothing that works from it can use one.
  claim are_unspoiled(@chebyshev)

// The limit is written out, so that changing the code's constant doesn't change the rule.
spec fn are_unspoiled(chebyshev: [Ball]) -> Bool {
  every k in 1..chebyshev.size { 0.0 <= chebyshev[k].radius <= 0.0001 }
}

// This is the range that frexp promises.
type Exponent = Int where -1100 <= it <= 1100

// The sums were rounded with any piles in them, so leaving those out can cost trusted powers.
pub fn Moments.of(sums: Sums, left_out: Piles = no_piles) -> Moments {
  require sums.count > 0
  proved require left_out.lows + left_out.highs < sums.count

  // A sum that has overflowed is never trusted, and nor is any after it.
  claim every k in 0..result.trusted_powers() { sums.powers[k].is_finite() }

  (_, exponent) = max(sums.low.abs(), sums.high.abs()).frexp()
  low = sums.low.ldexp(-exponent)
  high = sums.high.ldexp(-exponent)

  var means = scaled_means(sums, depth_without(sums, left_out), exponent)
  if left_out != no_piles { leave_out(edit means, sums.count, left_out, low, high) }

  chebyshev = trusted_chebyshev_means(means, Ball.rounded(low), Ball.rounded(high))
  means.truncate(chebyshev.size)
  Moments { exponent, low, high, means, chebyshev }
}

pub fn Moments.trusted_powers(self) -> Int { @means.size - 1 }

// Given the means of f(x) * x^k for each k, works out those of f(x) * (x - root) * x^k. There's one
// fewer of them.
pub fn multiply_by_factor(edit means: List<Ball>, root: Ball) {
  require means.size > 0

  claim means.size == old means.size - 1
  claim every k in 0..means.size { means[k].is_unknown() or not (old means)[k + 1].is_unknown() }

  for k in 1..means.size { means[k - 1] = means[k].minus(root.times(means[k - 1])) }

  _ = means.pop()
}

// Adding zero is exact, so a pile of zeros is no part of any chain of roundings.
fn depth_without(sums: Sums, piles: Piles) -> Int {
  require sums.count > 0

  zeros = if sums.low == 0.0 { piles.lows } else if sums.high == 0.0 { piles.highs } else { 0 }
  if zeros > 0 { min(sums.depth, sums.count - zeros) } else { sums.depth }
}

// Turns the means of this many values into the means of those that aren't in the piles.
fn leave_out(edit means: [Ball], count: Int, piles: Piles, low: F64, high: F64) {
  proved require piles.lows + piles.highs < count

  claim every k in 0..means.size { means[k].is_unknown() or not (old means)[k].is_unknown() }

  (all, others) = (Ball.rounded(F64(count)), Ball.rounded(F64(count - piles.lows - piles.highs)))
  var low_sum = Ball.rounded(F64(piles.lows)), high_sum = Ball.rounded(F64(piles.highs))
  for k in 1..means.size {
    low_sum = low_sum.times(Ball.rounded(low))
    high_sum = high_sum.times(Ball.rounded(high))
    means[k] = means[k].times(all).minus(low_sum).minus(high_sum).over(others)
  }
}

fn scaled_means(sums: Sums, depth: Int, exponent: Exponent) -> List<Ball> {
  claim 1 <= result.size <= max_powers + 1
  claim every k in 1..result.size { sums.powers[k - 1].is_finite() or result[k].is_unknown() }

  count = Ball.rounded(F64(sums.count))
  has_both_signs = sums.low < 0.0 < sums.high

  var means: List<Ball> = [Ball.exact(1.0)], magnitude = 1.0
  for index, sum in sums.powers {
    invariant means.size == index + 1
    invariant every k in 1..means.size { sums.powers[k - 1].is_finite() or means[k].is_unknown() }

    power = index + 1

    // Each rounding costs half an epsilon. The other half covers the errors in the errors.
    term_roundings = F64(power) * (1.0 + F64(sums.roundings))
    relative_error = (F64(depth) + term_roundings) * F64.epsilon()
    if relative_error > max_relative_error { break }

    mean = Ball.rounded(sum.ldexp(-power * exponent)).over(count)

    // The error grows with the mean of |x|^power. Where terms can cancel, the power below bounds
    // that mean, since |x| < 1.
    if power % 2 == 0 or not has_both_signs { magnitude = mean.middle.abs() + mean.radius }

    // Each product that underflowed lost less than 2^-1074, before scaling.
    underflow = F64(power).ldexp(-1074 - power * exponent)
    means.push(Ball.rounded(mean.middle, mean.radius + relative_error * magnitude + underflow))
  }

  means
}

// Follows T(k + 1) = 2 * u * T(k) - T(k - 1), and stops at the first mean that can't be trusted.
fn trusted_chebyshev_means(means: [Ball], low: Ball, high: Ball) -> List<Ball> {
  require means.size > 0

  claim 1 <= result.size <= means.size
  claim are_unspoiled(result)
  claim every k in 1..result.size { not means[k].is_unknown() }

  center = low.plus(high).times(Ball.exact(0.5))
  inverse_half_width = Ball.exact(2.0).over(high.minus(low))

  // current[j] is the mean of T(k) * x^j, and previous is the same for T(k - 1).
  var current = copy means, previous = List<Ball>(), trusted: List<Ball> = [means[0]]
  for k in 1..means.size {
    invariant trusted.size == k and current.size == means.size - k + 1
    invariant are_unspoiled(trusted) and every j in 1..k { not means[j].is_unknown() }
    invariant every j in 0..current.size {
      current[j].is_unknown() or not means[j + k - 1].is_unknown()
    }

    var next = copy current
    multiply_by_factor(edit next, center)
    for j, edit mean in next {
      invariant every i in 0..next.size { next[i].is_unknown() or not means[i + k].is_unknown() }

      mean = mean.times(inverse_half_width)
      if k > 1 { mean = mean.plus(mean).minus(previous[j]) }
    }

    // A sum that overflowed has a radius that's infinite or NaN.
    if not 0.0 <= next[0].radius <= max_trusted_error { break }
    trusted.push(next[0])
    previous = replace(edit current, next)
  }

  trusted
}
