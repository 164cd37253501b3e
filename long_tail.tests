import ./tests/helpers {
  report_above_zero, exactly, expect_count_near, expect_percentile_near, expect_right_answer,
  expect_the_curves_counts, expect_true_bounds, is_near_count, limits_around, true_percentile,
  whole_percent,
}
import ./tests/kinds { doubled, full, merged, reopened }
import ./tests/samples {
  Tailed, decaying, even_limits, far_outlier, half_zeros, one_logarithm, one_to, over_k,
  over_k_squared, piled_at_both_ends, powers_of_ten, sizes_of, with_one_slow_request, without_piles,
}

test "a long tail's percentiles are estimated to within 2%" {
  factor = each(1.0, 1e6)
  values = over_k().map(value => value * factor)
  summary = if each(false, true) {
    merged<LongTailSummary>(values, 20)
  } else {
    LongTailSummary.of(values)
  }

  expect summary.min() == 1000.0 * factor and summary.max() == 1e7 * factor
  expect_percentile_near(summary, 10, 1111.0 * factor)
  expect_percentile_near(summary, 50, 2000.0 * factor)
  expect_percentile_near(summary, 90, 9990.0 * factor)
  expect_percentile_near(summary, 99, 99_010.0 * factor)
}

test "a steeper tail's percentiles are estimated to within 2%" {
  summary = LongTailSummary.of(over_k_squared())
  expect_percentile_near(summary, 50, 4.0)
  expect_percentile_near(summary, 90, 99.8)
  expect_percentile_near(summary, 99, 9803.0)
}

test "a far outlier doesn't spoil the other estimates" {
  summary = LongTailSummary.of(far_outlier())
  expect_percentile_near(summary, 10, 11.0, part: 0.1)
  expect_percentile_near(summary, 50, 51.0, part: 0.1)
  expect_percentile_near(summary, 90, 91.0, part: 0.1)
}

test "values may span every float above zero" {
  summary = LongTailSummary.of([5e-324, 1.0, F64.max_value()])
  expect summary.estimate_percentile(0) == 5e-324
  expect summary.estimate_percentile(100) == F64.max_value()
  expect 0.5 <= summary.estimate_percentile(50) <= 2.0
}

test "with one power, evenly spread logarithms get a curve that's flat on their scale" {
  fitted = LongTailSummary.of([1e-100, 1e-50, 1.0, 1e50, 1e100]).fit(most_powers: 1)
  expect fitted.powers == 1 and fitted.smooth_value(2).is_near(1e-40, 1e-43)
  expect fitted.estimate_percentile(40).is_near(1e-50, 1e-52)
}

test "with fewer than two different values above zero, a fit needs no power" {
  summary = LongTailSummary.of([0.0, -0.0, 5.0, 5.0])
  fitted = summary.fit()
  expect summary.estimate_percentile(50) == 0.0 and summary.estimate_percentile(75) == 5.0
  expect fitted.estimate_percentile(50) == 0.0 and fitted.estimate_percentile(75) == 5.0
  expect (fitted.powers, fitted.count, fitted.min, fitted.max) == (0, 4, 0.0, 5.0)
}

test "an empty summary has no estimates" {
  expect LongTailSummary.new().fit() fails :empty
  expect LongTailSummary.new().estimate_percentile(50) fails :empty
}

test "estimates never decrease or leave the range" (tailed: Tailed) {
  values = tailed.values()
  summary = merged<LongTailSummary>(values)
  positives = values.filter(value => value > 0.0)
  if summary.trusted_powers() == 0 and positives.min() != positives.max() {
    expect summary.fit() fails :fit_failed(:no_trusted_powers)
    return
  }

  fitted = summary.fit()
  expect fitted.powers <= summary.trusted_powers()
  if without_piles(positives).size == positives.size {
    expect fitted.powers == summary.trusted_powers()
  }

  estimates = List.filled_by(21, step => fitted.estimate_percentile(whole_percent(5 * step)))
  expect estimates.is_sorted()
  expect estimates.first() == values.min() and estimates.last() == values.max()
}

// The proof lets an estimate miss by the blur of rounding. This tests that the blur is narrow.
test "no certain answer rules out an estimate" (tailed: Tailed, most_powers: Powers, percent: u8) {
  values = tailed.values()
  for group in [values[..], values.first_items(8)] {
    summary = merged<LongTailSummary>(group)
    fitted = summary.fit(most_powers) catch :fit_failed(:no_trusted_powers) { continue }
    rank = summary.rank_among_positives(whole_percent(Int(percent) % 101)) else continue
    estimate = fitted.estimate_percentile(whole_percent(Int(percent) % 101))
    positives = summary.positives
    for part in [0.0, 0.001, 0.01, 0.1] {
      ratio = (part * (positives.highest().ln() - positives.lowest().ln())).exp()
      expect positives.certainly_exceeds(:logarithmic, rank, estimate * ratio) != true
      below = (estimate / ratio).nextafter(-F64.infinity())
      expect positives.certainly_exceeds(:logarithmic, rank, below) != false
    }
  }
}

test "the counts in a long tail are estimated to within 2%, with or without zeros" {
  summary = LongTailSummary.of(each(over_k(), half_zeros()))
  expect_count_near(summary, 3000.0, 3333)
  expect_count_near(summary, 30_000.0, 333)
  expect_count_near(summary, 300_000.0, 33)
}

test "an empty summary has an estimated count of 0, and no share" {
  empty = LongTailSummary.new()
  expect empty.estimate_count_above(each(-F64.infinity(), 0.0, 5.0, F64.infinity())) == 0
  expect empty.estimate_count_above(F64.nan()) fails :limit_is_nan
  expect empty.estimate_share_above(each(5.0, F64.nan())) fails :empty
}

test "an estimated count fails for want of a fit only if it needs one" {
  summary = LongTailSummary.of(one_logarithm)
  expect summary.estimate_count_above(1e15 + 1.0) fails :fit_failed(:no_trusted_powers)
  expect summary.estimate_share_above(1e15 + 1.0) fails :fit_failed(:no_trusted_powers)
  expect summary.estimate_count_above(each(-F64.infinity(), 0.0, 5.0)) == 5
  expect summary.estimate_count_above(1e15) == 2 and summary.estimate_share_above(1e15) == 0.4
  expect summary.estimate_count_above(each(1e15 + 2.0, F64.infinity())) == 0
  expect summary.estimate_count_above(F64.nan()) fails :limit_is_nan
  expect summary.estimate_share_above(F64.nan()) fails :limit_is_nan
}

test "a count that the inequalities settle needs no curve" {
  summary = LongTailSummary.of(powers_of_ten)
  expect summary.positives.settled_count_above(:logarithmic, 300.0) == 3
  expect summary.estimate_count_above(300.0) == 3
}

test "estimated counts never rise across the range, and are the curve's" {
  values = each(over_k(), half_zeros())
  summary = LongTailSummary.of(values)
  expect_the_curves_counts(summary, summary.fit(), even_limits(values))
}

// The proof lets an estimate miss by the blur of rounding. This tests that the blur is narrow.
test "no bound rules out an estimated count" (tailed: Tailed, most_powers: Powers, place: u8) {
  values = tailed.values()
  for group in [values[..], values.first_items(8)] {
    summary = merged<LongTailSummary>(group)
    fitted = summary.fit(most_powers) catch :fit_failed(:no_trusted_powers) { continue }
    least = group.filter(value => value > 0.0).min() else continue
    limit = group[Int(place) % group.size] / 2.0 + least / 2.0
    count = fitted.estimate_count_above(limit)
    ratio = (0.001 * (fitted.max.ln() - least.ln())).exp()
    expect summary.count_above(limit * ratio).at_least <= count
    expect count <= summary.count_above(limit / ratio).at_most
  }
}

// README.md quotes these figures.
test "one far value can turn an estimated answer, and the bounds show how much is unknown" {
  summary = LongTailSummary.of(with_one_slow_request())
  expect is_near_count(summary.estimate_count_above(100.5), 20_000)
  expect summary.exceeds(99, 100.5) == :estimate(true)
  bounds = summary.count_above(100.5)
  expect bounds.at_least == 1 and 105_000 <= bounds.at_most < 115_000
}
