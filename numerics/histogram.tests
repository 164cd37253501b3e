import random

fn chebyshev(k: Int, u: F64) -> F64 { (F64(k) * u.acos()).cos() }

// The mean of T(k), from the heights of its integral at each cell's edges.
fn Histogram.plain_mean(self, k: Int) -> F64 {
  var total = 0.0
  for at, share in @shares {
    (left, right) = (@edges[at], @edges[at + 1])
    total += share * (integral(k, right) - integral(k, left)) / (right - left)
  }

  total
}

fn integral(k: Int, u: F64) -> F64 {
  if k == 1 { return u * u / 2.0 }
  (chebyshev(k + 1, u) / F64(k + 1) - chebyshev(k - 1, u) / F64(k - 1)) / 2.0
}

fn Histogram.own_targets(self) -> List<Ball> {
  List.filled_by(max_powers, index => Ball.exact(@plain_mean(index + 1)))
}

fn uneven_histogram(cells: Size, seed: Int) -> Histogram {
  var rng = random.new(seed)
  inner = List.filled_by(cells - 1, at => 2.0 * (F64(at) + 0.6 + 0.8 * rng.float()) / F64(cells))
  masses = List.filled_by(cells, _ => 0.1 + rng.float())
  Histogram {
    edges: [-1.0] + inner.map(edge => edge - 1.0) + [1.0],
    shares: masses.map(mass => mass / masses.sum()),
  }
}

test "a histogram has the means that integrating gives" (more_cells: u8, seed: u16) {
  histogram = uneven_histogram(1 + Int(more_cells), seed)
  means = histogram.chebyshev_means()
  for k in 1..=max_powers { expect means[k].is_near(histogram.plain_mean(k), 1e-12) }
  expect histogram.matches(histogram.own_targets())
}

test "a very narrow cell has the means of its middle" {
  spike = Histogram { edges: [-1.0, 0.3, 0.3 + 1e-13, 1.0], shares: [0.0, 1.0, 0.0] }
  for k, mean in spike.chebyshev_means() { expect mean.is_near(chebyshev(k, 0.3), 1e-11) }
}

test "each mean may be off by its target's radius and 0.000002, and no more" {
  histogram = uneven_histogram(20, 1)
  (k, radius, sign) = (each(0..max_powers), each(0.0, 1e-4), each(1.0, -1.0))
  var targets = histogram.own_targets()
  mean = targets[k].middle
  targets[k] = Ball { middle: mean + sign * (radius + 1.99e-6), radius }
  expect histogram.matches(targets)
  targets[k] = Ball { middle: mean + sign * (radius + 2.01e-6), radius }
  expect not histogram.matches(targets)
  targets[k] = Ball { middle: F64.nan(), radius }
  expect not histogram.matches(targets)
}

test "a histogram with a share in the wrong cell doesn't match" {
  var histogram = uneven_histogram(20, 1)
  targets = histogram.own_targets()
  at = each(1..20)
  histogram.shares.swap(at - 1, at)
  expect not histogram.matches(targets)
}

fn is_distribution(edges: List<F64>, shares: List<F64>) -> Bool {
  Histogram { edges, shares }.matches([])
}

test is_distribution {
  [-1.0, 0.0, 1.0], [0.25, 0.75]          => true
  [-1.0, 0.0, 1.0], [0.25, 0.74999999]    => false
  [-1.0, 0.0, 1.0], [0.25, 0.75000001]    => false
  [-1.0, 0.0, 1.0], [-0.25, 1.25]         => false
  [-1.0, 0.0, 1.0], [F64.nan(), 1.0]      => false
  [-1.0, 0.0, 1.0], [F64.infinity(), 1.0] => false
  [-1.0, 0.0, 1.0], [1.0]                 => false
  [-1.0, 2.0, 1.0], [0.25, 0.75]          => false
  [-1.0, 1.0, 1.0], [0.25, 0.75]          => false
  [-0.9, 0.0, 1.0], [0.25, 0.75]          => false
  [-1.0, 0.0, 0.9], [0.25, 0.75]          => false
  [], []                                  => false
}
