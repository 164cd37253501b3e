// Estimated percentiles are in order and near the truth, and keep to the certain answers.
import ../powersums { Curve, LongTailSummary, Percent, Powers, Summary, max_powers }
import ../shared/rank { rank_of }
import ./helpers { expect_percentile_near, whole_percent }
import ./kinds { doubled, merged }
import ./samples {
  Outlying, Sample, Shape, Tailed, draw, eight_latencies, far_outlier, five_latencies, one_to,
  over_k, over_k_squared, without_piles,
}

test "estimates never decrease or leave the range" (sample: Sample) {
  values = sample.values()
  summary = merged<Summary>(values)
  if summary.trusted_powers() == 0 and values.min() != values.max() {
    expect summary.fit() fails :fit_failed(:no_trusted_powers)
    return
  }

  fitted = summary.fit()
  expect fitted.powers <= summary.trusted_powers()
  if without_piles(values).size == values.size { expect fitted.powers == summary.trusted_powers() }

  estimates = List.filled_by(101, percent => fitted.estimate_percentile(whole_percent(percent)))
  expect estimates.is_sorted()
  expect estimates.first() == values.min() and estimates.last() == values.max()
}

test "a long tail's estimates never decrease or leave the range" (tailed: Tailed) {
  values = tailed.values()
  summary = merged<LongTailSummary>(values)
  positives = values.filter(value => value > 0.0)
  if summary.trusted_powers() == 0 and positives.min() != positives.max() {
    expect summary.fit() fails :fit_failed(:no_trusted_powers)
    return
  }

  fitted = summary.fit()
  expect fitted.powers <= summary.trusted_powers()
  if without_piles(positives).size == positives.size {
    expect fitted.powers == summary.trusted_powers()
  }

  estimates = List.filled_by(21, step => fitted.estimate_percentile(whole_percent(5 * step)))
  expect estimates.is_sorted()
  expect estimates.first() == values.min() and estimates.last() == values.max()
}

// Accuracy.

// The mean distance between each whole percentile and the share of values below its estimate.
fn mean_rank_error(fitted: Curve, values: [F64]) -> F64 {
  var total = 0.0
  for percent in 1..100 {
    estimate = fitted.estimate_percentile(whole_percent(percent))
    below = F64(values.count(value => value < estimate)) / F64(values.size)
    total += (below - F64(percent) / 100.0).abs()
  }

  total / 99.0
}

test "estimates for smooth data are within a percentile, on average" {
  values = draw(each(Shape.uniform, :normal, :exponential, :lognormal, :two_humps), 3000, 1)
  fitted = merged<Summary>(values).fit()
  expect fitted.powers == max_powers
  expect mean_rank_error(fitted, values) < 0.01
}

test "a few different values are found again" {
  fitted = merged<Summary>(List.filled_by(500, at => F64(at % 5))).fit()
  expect fitted.estimate_percentile(10) == 0.0 and fitted.estimate_percentile(90) == 4.0
  for value in 1..=3 {
    expect (fitted.estimate_percentile(whole_percent(20 * value + 10)) - F64(value)).abs() < 0.01
  }
}

test "a long tail's percentiles are estimated to within 2%" {
  factor = each(1.0, 1e6)
  values = over_k().map(value => value * factor)
  summary = if each(false, true) {
    merged<LongTailSummary>(values, 20)
  } else {
    LongTailSummary.of(values)
  }

  expect summary.min() == 1000.0 * factor and summary.max() == 1e7 * factor
  expect_percentile_near(summary, 10, 1111.0 * factor)
  expect_percentile_near(summary, 50, 2000.0 * factor)
  expect_percentile_near(summary, 90, 9990.0 * factor)
  expect_percentile_near(summary, 99, 99_010.0 * factor)
}

// README.md quotes this figure.
test "a plain summary's estimate of the same tail is far too low" {
  expect Summary.of(over_k()).estimate_percentile(99).round() == 23_585.0
}

test "a steeper tail's percentiles are estimated to within 2%" {
  summary = LongTailSummary.of(over_k_squared())
  expect_percentile_near(summary, 50, 4.0)
  expect_percentile_near(summary, 90, 99.8)
  expect_percentile_near(summary, 99, 9803.0)
}

test "a far outlier doesn't spoil a long tail's other estimates" {
  summary = LongTailSummary.of(far_outlier())
  expect_percentile_near(summary, 10, 11.0, part: 0.1)
  expect_percentile_near(summary, 50, 51.0, part: 0.1)
  expect_percentile_near(summary, 90, 91.0, part: 0.1)
}

// The curve's own value, and how the certain answers move it.

fn smooth_percentile(fitted: Curve, percent: Percent) -> F64 {
  fitted.smooth_value(rank_of(percent, fitted.count))
}

test "an estimate that the certain answers allow is the curve's own value" {
  fitted = Summary.of(one_to(1000)).fit()
  expect fitted.estimate_percentile(50).to_fixed(2) == "500.00"
  expect fitted.estimate_percentile(90).to_fixed(2) == "899.86"
  expect fitted.estimate_percentile(90) == smooth_percentile(fitted, 90)
}

test "a caller may ask for fewer powers" {
  fitted = Summary.of([0.0, 1.0, 5.0, 9.0, 10.0]).fit(most_powers: 1)
  expect fitted.powers == 1 and (smooth_percentile(fitted, 40) - 3.0).abs() < 1e-6
  expect fitted.estimate_percentile(40).is_near(1.0, 1e-6)
}

test "with one power, evenly spread logarithms get a curve that's flat on their scale" {
  fitted = LongTailSummary.of([1e-100, 1e-50, 1.0, 1e50, 1e100]).fit(most_powers: 1)
  expect fitted.powers == 1 and fitted.smooth_value(4).is_near(1e-40, 1e-43)
  expect fitted.estimate_percentile(40).is_near(1e-50, 1e-52)
}

test "a far outlier doesn't take the estimates past the certain answers" {
  summary = Summary.of(far_outlier())
  expect 1.0 < summary.estimate_percentile(10) <= 57.0
  expect 1.0 < summary.estimate_percentile(50) <= 101.0
  expect 1.0 < summary.estimate_percentile(90) <= 500.0
  expect 1.0 < summary.estimate_percentile(99) <= 5000.0
  expect summary.estimate_percentile(100) == 1e12
}

test "a small group's estimates come down to what the certain answers allow" {
  summary = Summary.of(eight_latencies)
  expect 60.1 <= summary.estimate_percentile(75) <= 60.2
  expect 65.9 <= summary.estimate_percentile(87.5) <= 66.0
  expect summary.estimate_percentile(50).to_fixed(2) == "43.67"
  expect summary.exceeds(75, 60.0) == :estimate(true)
  expect summary.exceeds(75, 60.2) == :inequality(false)
}

test "a curve keeps to the certain answers, however few powers it was fitted to" {
  fitted = Summary.of(five_latencies).fit(most_powers: each(1, 2, max_powers))
  expect fitted.estimate_percentile(40).is_near(12.0, 0.001)
  expect fitted.estimate_percentile(50).is_near(15.0, 0.001)
  expect fitted.estimate_percentile(80).is_near(19.0, 0.001)
}

test "a curve goes by what its summary knew when it was fitted" {
  var summary = Summary.of(five_latencies)
  fitted = summary.fit()
  percents: [Percent; 3] = [40, 50, 80]
  before = percents.map(percent => fitted.estimate_percentile(percent))
  for _ in 0..1000 { summary.add(100.0) }
  expect percents.map(percent => fitted.estimate_percentile(percent)) == before
  expect summary.estimate_percentile(50).is_near(100.0, 0.001)
}

test "an estimate is above the smallest value if the percentile certainly is" {
  var summary = doubled(Summary.of([1e9 + 0.1, 1e9 + 0.1, 1e9 + 1.0]), 30)
  summary.add(1e9)

  // The floats are so far apart here that the curve's own value rounds to the smallest.
  fitted = summary.fit()
  expect smooth_percentile(fitted, 0.000001) == 1e9
  expect summary.exceeds(0.000001, 1e9) == :extremes(true)
  expect fitted.estimate_percentile(0.000001) > 1e9
}

// The proof lets an estimate miss by the blur of rounding. This tests that the blur is narrow.
fn expect_allowed(summary: Summary, fitted: Curve, percent: Percent) {
  estimate = fitted.estimate_percentile(percent)
  rank = rank_of(percent, summary.count)
  for part in [0.0, 0.001, 0.01, 0.1] {
    gap = part * fitted.max - part * fitted.min
    expect summary.linear().certainly_exceeds(rank, estimate + gap) != true
    expect summary.linear().certainly_exceeds(rank, (estimate - gap).nextafter(-F64.infinity()))
      != false
  }
}

test "no certain answer rules out an estimate" (
  outlying: Outlying,
  most_powers: Powers,
  percent: u8,
) {
  values = outlying.values()
  for group in [
    values[..],
    outlying.sample.values()[..],
    values.last_items(8),
    values.first_items(8),
  ] {
    summary = merged<Summary>(group)
    fitted = summary.fit(most_powers) catch :fit_failed(:no_trusted_powers) { continue }
    expect_allowed(summary, fitted, whole_percent(Int(percent) % 101))
  }
}

// The proof lets an estimate miss by the blur of rounding. This tests that the blur is narrow.
test "no certain answer rules out a long tail's estimate" (
  tailed: Tailed,
  most_powers: Powers,
  percent: u8,
) {
  values = tailed.values()
  for group in [values[..], values.first_items(8)] {
    summary = merged<LongTailSummary>(group)
    fitted = summary.fit(most_powers) catch :fit_failed(:no_trusted_powers) { continue }
    rank = summary.rank_unless_zero(whole_percent(Int(percent) % 101)) else continue
    estimate = fitted.estimate_percentile(whole_percent(Int(percent) % 101))
    positives = summary.positives
    for part in [0.0, 0.001, 0.01, 0.1] {
      ratio = (part * (positives.highest().ln() - positives.lowest().ln())).exp()
      expect summary.logarithmic().certainly_exceeds(rank, estimate * ratio) != true
      below = (estimate / ratio).nextafter(-F64.infinity())
      expect summary.logarithmic().certainly_exceeds(rank, below) != false
    }
  }
}
