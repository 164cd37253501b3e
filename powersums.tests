import big { Integer }
import ./samples { Sample, draw }

test "an empty summary has no extremes" {
  empty = Summary.new()
  expect empty.count == 0 and empty.min() is none and empty.max() is none
}

test "a summary keeps the sum of each power" {
  var summary = Summary.of([1.0, -2.0])
  summary.merge(Summary.of([3.0]))
  expect summary.sums == [2.0, 14.0, 20.0, 98.0, 212.0, 794.0, 2060.0, 6818.0, 19172.0, 60074.0]
}

test "the count and the extremes stay exact through merges" (groups: List<List<F64>>) {
  var total = Summary.new(), all = List<F64>()
  for group in groups {
    values = group.filter(value => value.is_finite())
    total.merge(Summary.of(values))
    all.extend(values)
    expect total.count == all.size and total.min() == all.min() and total.max() == all.max()
  }
}

test "a value that isn't finite is refused, and changes nothing" {
  var summary = Summary.of([1.0])
  bad = each(F64.nan(), F64.infinity(), -F64.infinity())
  expect summary.add(bad) fails :not_finite
  expect summary == Summary.of([1.0])
  expect Summary.of([1.0, bad]) fails :not_finite
}

test "a count that would overflow is refused, and changes nothing" {
  var summary = Summary.of([1.0])
  for _ in 0..62 {
    summary.merge(copy summary)
    summary.add(1.0)
  }

  expect summary.count == Int.max_value()
  before = copy summary
  expect summary.add(2.0) fails :too_many_values
  expect summary.merge(Summary.of([2.0])) fails :too_many_values
  expect summary == before
}

// Summarizes the values in groups of seven, and merges those.
fn merged(values: [F64]) -> Summary {
  var total = Summary.new()
  for group in values.chunks(7) { total.merge(Summary.of(group)) }
  total
}

fn trusted_powers_of_uniform(scale: F64, offset: F64) -> Int {
  Summary.of(draw(:uniform, 1000, 1).map(value => value * scale + offset)).trusted_powers()
}

test trusted_powers_of_uniform {
  1.0, 0.0    => 10
  1.0, -0.5   => 10
  1.0, 10.0   => 4  // The further the values are from zero, the more of each sum cancels.
  1.0, 1000.0 => 2
  1.0, 1e6    => 1
  1.0, 1e12   => 0
  1e60, 0.0   => 5  // The sixth powers overflow.
  1e-60, 0.0  => 5  // The sixth powers underflow.
  0.0, 5.0    => 0
}

test "a long chain of additions is trusted less than a balanced tree of merges" {
  pair = Summary.of([0.1, 0.9])
  var chain = copy pair, tree = copy pair
  for _ in 1..65_536 { chain.merge(pair) }
  for _ in 0..16 { tree.merge(copy tree) }
  expect chain.count == tree.count
  expect chain.trusted_powers() < tree.trusted_powers()
}

// Returns value * 2^shift, rounded down to a whole number.
fn fixed_point(value: F64, shift: Int) -> Integer {
  (fraction, exponent) = value.frexp()
  digits = Integer.from_float(fraction.ldexp(53)) else panic("the value is finite")
  places = exponent - 53 + shift
  if places >= 0 { digits.shl(places) } else { digits.shr(-places) }
}

test "each mean's error bound holds the mean that exact integers give" (sample: Sample) {
  values = sample.values()
  moments = merged(values).moments()
  places = 200  // That's enough to lose none of the values' bits.
  exact = values.map(value => fixed_point(value, places - moments.exponent))
  for power in 1..moments.means.size {
    var sum = Integer.from_int(0)
    for value in exact { sum = sum.add(value.pow(power)) }

    mean = moments.means[power]
    expect fixed_point(mean.lowest(), places * power).mul_int(values.size).compare(sum) <= 0
    expect fixed_point(mean.highest(), places * power).mul_int(values.size).compare(sum) >= 0
  }
}
