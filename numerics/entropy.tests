import ../plain/entropy as plain
import ../tests/samples { Latencies, Shape, draw }

fn chebyshev(k: Int, u: F64) -> F64 { (F64(k) * u.acos()).cos() }

// The means for values that have been stretched to cover -1..1.
fn targets_of(values: [F64]) -> List<Ball> {
  low = values.min() else panic("there are values")
  high = values.max() else panic("there are values")
  List.filled_by(max_powers, index => {
    total = values.sum(value => chebyshev(index + 1, 2.0 * (value - low) / (high - low) - 1.0))
    Ball.exact(total / F64(values.size))
  })
}

// The mean of T(k), by three-point Gauss quadrature in each cell.
fn Histogram.mean(self, k: Int) -> F64 {
  var total = 0.0
  for at, share in @shares {
    middle = (@edges[at] + @edges[at + 1]) / 2.0
    reach = (@edges[at + 1] - middle) * 0.6.sqrt()
    sides = chebyshev(k, middle - reach) + chebyshev(k, middle + reach)
    total += share * (5.0 * sides + 8.0 * chebyshev(k, middle)) / 18.0
  }

  total
}

test "the histogram has the means that it was asked for" {
  targets = targets_of(draw(each(Shape.all), each(40, 1000), 1))
  histogram = fit(targets) else panic("these values can be fitted")
  expect histogram.edges.is_sorted() and histogram.shares.all(share => share >= 0.0)
  expect histogram.mean(0).is_near(1.0, 1e-12)
  for index, target in targets {
    expect (histogram.mean(index + 1) - target.middle).abs() <= tolerance + 1e-9
  }
}

test "the smoothest histogram with a given mean and variance is a bell curve" {
  deviation = 0.1
  histogram = fit([Ball.exact(0.0), Ball.exact(2.0 * deviation * deviation - 1.0)])
    else panic("a bell curve matches")

  var below = 0.0
  for at, share in histogram.shares {
    below += share
    normal = (-histogram.edges[at + 1] / deviation / 2.0.sqrt()).erfc() / 2.0
    expect (below - normal).abs() < 1e-3
  }
}

test "means that no distribution has are not fitted" {
  expect fit([Ball.exact(1.5)]) is none
  expect fit([Ball.exact(0.5), Ball.exact(-0.9)]) is none  // The variance would be negative.
  expect fit([Ball.exact(F64.nan())]) is none
}

fn expect_plain_fit(targets: [Ball]) {
  fitted = fit(targets).map(found => (found.edges, found.shares))
  expect fitted == plain.fit(targets).map(found => (found.edges, found.shares))
}

test "latencies get the plain fit's histogram" {
  expect_plain_fit(targets_of(each(Latencies.all).draw(2000, each(1..=3))))
}

type Powers = Int where 0 <= it <= max_powers

test "any values get the plain fit's histogram" (
  shape: Shape,
  count: u8,
  seed: u16,
  powers: Powers,
  radius: u8,
) {
  exact = targets_of(draw(shape, 2 + Int(count), seed)).first_items(max_powers - powers)
  expect_plain_fit(exact.map(target => Ball { ..target, radius: F64(radius) * 1e-7 }))
}

test "any means at all get the plain fit's answer" (means: List<F64>) {
  expect_plain_fit(means.first_items(max_powers).map(mean => Ball.exact(mean)))
}

test "a single narrow spike gets the plain fit's histogram" {
  (middle, deviation) = (each(-0.3, 0.0, 0.9), each(1e-3, 1e-5, 1e-7))
  expect_plain_fit(List.filled_by(each(2, max_powers), index => {
    sides = chebyshev(index + 1, middle - deviation) + chebyshev(index + 1, middle + deviation)
    Ball.exact(sides / 2.0)
  }))
}
