// The result of a fit, and the check that it has to pass. The check reads only the edges and the
// shares, and has no code in common with the search, so that one slip can't fool both.
import ./ball { Ball }
import ./moments { max_powers }

// A histogram is only accepted if each of its means is this close to the target's ball.
pub const tolerance = 2e-6

// Rounding keeps the shares from adding up to exactly 1.
const total_tolerance = 1e-9

// How many cells are worked on at once.
const lanes = 8

// shares[i] is spread evenly from edges[i] to edges[i + 1].
pub data Histogram { edges: List<F64>, shares: List<F64> }

// Whether it's a distribution on -1..1 that has these means. targets[k] is the mean of T(k + 1).
pub fn Histogram.matches(self, targets: [Ball]) -> Bool {
  require targets.size <= max_powers

  claim if result { @is_well_formed() }

  if not @is_well_formed() { return false }
  means = @chebyshev_means()
  if not means[0].is_near(1.0, total_tolerance) { return false }
  for k, target in targets {
    if not (means[k + 1] - target.middle).abs() <= target.radius + tolerance { return false }
  }

  true
}

pub fn Histogram.is_well_formed(self) -> Bool {
  @edges.size == @shares.size + 1
    and @edges[0] == -1.0
    and @edges[@shares.size] == 1.0
    and every at in 0..@shares.size { @edges[at] < @edges[at + 1] and @shares[at] >= 0.0 }
}

// The mean of each T(k), from k = 0, whose mean is the total of the shares.
simd fn Histogram.chebyshev_means(self) -> [F64; max_powers + 1] {
  require @edges.size == @shares.size + 1

  // slopes[k] adds up each cell's share times the slope of T(k) across it.
  var slopes = [[0.0; lanes]; max_powers + 2]
  for start in 0..@shares.size by lanes {
    var left = [0.0; lanes], right = [0.0; lanes], shares = [0.0; lanes]
    for lane in 0..lanes {
      at = start + lane
      if at < @shares.size {
        (left[lane], right[lane], shares[lane]) = (@edges[at], @edges[at + 1], @shares[at])
      }
    }

    add_slopes(edit slopes, left, right, shares)
  }

  // The integral of T(k) is (T(k + 1) / (k + 1) - T(k - 1) / (k - 1)) / 2.
  var means = [total_of(slopes[1]); max_powers + 1]
  for k in 1..=max_powers {
    lower_term = if k == 1 { 0.0 } else { total_of(slopes[k - 1]) / F64(k - 1) }
    means[k] = (total_of(slopes[k + 1]) / F64(k + 1) - lower_term) / 2.0
  }

  means
}

type Row = [F64; lanes]

// This follows T(k + 1) = 2 * x * T(k) - T(k - 1), since subtracting the heights at a narrow
// cell's edges would cancel. Each height and slope has been multiplied by the cell's share.
inline fn add_slopes(edit slopes: [Row; max_powers + 2], left: Row, right: Row, shares: Row) {
  // It starts at T(0), and T(-1) is the same as T(1).
  var slope = [0.0; lanes], last_slope = copy shares, height = copy shares
  var last_height = [0.0; lanes]
  for lane in 0..lanes { last_height[lane] = left[lane] * shares[lane] }
  for k in 1..=max_powers + 1 {
    for lane in 0..lanes {
      next_slope = 2.0 * (right[lane] * slope[lane] + height[lane]) - last_slope[lane]
      next_height = 2.0 * left[lane] * height[lane] - last_height[lane]
      (last_slope[lane], slope[lane]) = (slope[lane], next_slope)
      (last_height[lane], height[lane]) = (height[lane], next_height)
      slopes[k][lane] += next_slope
    }
  }
}

fn total_of(row: Row) -> F64 {
  var total = 0.0
  for item in row { total += item }
  total
}
