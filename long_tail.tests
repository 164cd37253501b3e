import big { Integer }
import ./numerics/exact { is_in_ball, logarithm_places, true_logarithm }
import ./samples { Tailed }

// Summarizes the values in groups, and merges those.
fn merged(values: [F64], group_size: Size = 7) -> LongTailSummary {
  require group_size > 0

  var total = LongTailSummary.new()
  for group in values.chunks(group_size) { total.merge(LongTailSummary.of(group)) }
  total
}

// Any floats, made into values that a summary takes.
fn sizes_of(floats: [F64]) -> List<F64> {
  floats.filter(value => value.is_finite()).map(value => value.abs())
}

test "the count and the extremes stay exact through merges" (groups: List<List<F64>>) {
  var total = LongTailSummary.new(), all = List<F64>()
  expect total.count == 0 and total.min() is none and total.max() is none
  for group in groups {
    values = sizes_of(group)
    total.merge(LongTailSummary.of(values))
    all.extend(values)
    expect total.count == all.size and total.min() == all.min() and total.max() == all.max()
  }
}

test "minus zero is zero" {
  summary = LongTailSummary.of([-0.0])
  expect summary.min()?.bits() == 0 and summary.max()?.bits() == 0
}

test "a negative value, a NaN or an infinity is refused, and changes nothing" {
  var summary = LongTailSummary.of([0.0, -0.0, 5.0, 5.0])
  before = copy summary
  expect summary.add(each(-1.0, -5e-324)) fails :negative
  expect summary.add(each(F64.nan(), F64.infinity(), -F64.infinity())) fails :not_finite
  expect summary == before
  expect LongTailSummary.of([3.0, -2.0, 7.0]) fails :negative
  expect LongTailSummary.of([3.0, F64.nan(), -2.0]) fails :not_finite
  expect "{SignProblem.negative}" == "a value is negative"
}

test "a count that would overflow is refused, and changes nothing" {
  (first, next) = (each(0.0, 1.0), each(0.0, 2.0))
  var summary = LongTailSummary.of([first])
  for _ in 0..62 {
    summary.merge(copy summary)
    summary.add(first)
  }

  expect summary.count == Int.max_value()
  before = copy summary
  expect summary.add(next) fails :too_many_values
  expect summary.merge(LongTailSummary.of([next])) fails :too_many_values
  expect summary == before
}

test "each mean's error bound holds the mean of the true logarithms" (tailed: Tailed) {
  values = tailed.values().filter(value => value > 0.0).first_items(9).list()
  if values.is_empty() { return }
  trusted = merged(values).positives.moments(:logarithmic)
  logarithms = values.map(value => true_logarithm(value))
  for power in 1..trusted.means.size {
    var sum = Integer.from_int(0)
    for logarithm in logarithms { sum = sum.add(logarithm.pow(power)) }

    whole = Integer.from_int(values.size).shl((logarithm_places + trusted.exponent) * power)
    expect is_in_ball(sum, whole, trusted.means[power])
  }
}

fn trusted_powers_between(low: F64, high: F64) -> Int {
  values = List.filled_by(1000, at => low + (high - low) * (F64(at) / 999.0))
  (LongTailSummary.of(values) catch problem { panic("{problem}") }).trusted_powers()
}

test trusted_powers_between {
  1.0, 1000.0    => 10
  5e-324, 1e308  => 10
  1000.0, 2000.0 => 4  // The closer they are for their size, the more of each sum cancels.
  1000.0, 1001.0 => 1
  1e9, 1e9 + 1.0 => 0
  5.0, 5.0       => 0
  1.0, 1.0       => 0
  0.0, 0.0       => 0
}
