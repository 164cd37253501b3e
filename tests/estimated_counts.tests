// Estimated counts and shares are near the truth, agree with the curve and the bounds, and only
// need a curve if they aren't certain.
import ../powersums { LongTailSummary, Percent, Powers, Summary, damaged, max_powers }
import ./helpers {
  exactly, expect_count_near, expect_the_curves_counts, is_near_count, limits_around,
}
import ./kinds { doubled, merged }
import ./samples {
  Outlying, Tailed, decaying, eight_latencies, even_limits, far_outlier, five_latencies, half_zeros,
  one_logarithm, one_to, over_k, powers_of_ten, waits, with_one_slow_request,
}

// Accuracy.

test "a curve estimates the count and the share above a limit" {
  fitted = Summary.of(one_to(1000)).fit(most_powers: each(4, max_powers))
  for (limit, truth) in [(100.5, 900), (500.5, 500), (900.5, 100)] {
    count = fitted.estimate_count_above(limit)
    expect is_near_count(count, truth) and fitted.estimate_share_above(limit) == F64(count) / 1000.0
  }
}

test "a summary estimates the count and the share above a limit" {
  summary = Summary.of(one_to(1000))
  expect_count_near(summary, 100.5, 900)
  expect_count_near(summary, 500.5, 500)
  expect_count_near(summary, 900.5, 100)
}

test "the counts in a decaying tail are estimated to within 2%" {
  summary = if each(false, true) { merged<Summary>(decaying(), 20) } else { Summary.of(decaying()) }
  expect_count_near(summary, 100.0, 3679)
  expect_count_near(summary, 300.0, 498)
  expect_count_near(summary, 500.0, 67)
}

test "the counts in a long tail are estimated to within 2%, with or without zeros" {
  summary = LongTailSummary.of(each(over_k(), half_zeros()))
  expect_count_near(summary, 3000.0, 3333)
  expect_count_near(summary, 30_000.0, 333)
  expect_count_near(summary, 300_000.0, 33)
}

test "a spike between the extremes is counted on the right side of a limit that's beside it" {
  values = [100.0] + List.filled(9998, 250.0) + [400.0]
  (limit, truth) = each((249.5, 9999), (250.5, 1))
  expect Summary.of(values).estimate_count_above(limit) == truth
  expect LongTailSummary.of(values).estimate_count_above(limit) == truth
}

test "counts that no float holds are estimated, and are exact at the extremes" {
  var summary = doubled(Summary.of(one_to(1000)), 53)
  summary.add(1.0)
  expect summary.estimate_count_above(0.0) == (1000 << 53) + 1
  expect summary.fit().estimate_count_above(1.0) == 999 << 53
  expect summary.estimate_share_above(0.0) == 1.0
  expect_count_near(summary, 900.5, 100 << 53)
}

// docs/LIMITS.md quotes these figures.
test "one far value can turn an estimated answer, and the bounds show how much is unknown" {
  summary = Summary.of(with_one_slow_request())
  expect is_near_count(summary.estimate_count_above(100.5), 31_000)
  expect summary.exceeds(99, 100.5) == :estimate(true)
  bounds = summary.count_above(100.5)
  expect bounds.at_least == 1 and 105_000 <= bounds.at_most < 115_000
}

// docs/LIMITS.md quotes these figures.
test "one far value can turn a long tail's estimated answer too" {
  summary = LongTailSummary.of(with_one_slow_request())
  expect is_near_count(summary.estimate_count_above(100.5), 20_000)
  expect summary.exceeds(99, 100.5) == :estimate(true)
  bounds = summary.count_above(100.5)
  expect bounds.at_least == 1 and 105_000 <= bounds.at_most < 115_000
}

// Order, and agreement with the curve and the bounds.

test "estimated counts never rise across the range, and are the curve's" {
  (values, group_size) = each((one_to(1000), 1000), (decaying(), 10_000), (decaying(), 20))
  summary = merged<Summary>(values, group_size)
  expect_the_curves_counts(summary, summary.fit(), even_limits(values))
}

test "a long tail's estimated counts never rise across the range, and are the curve's" {
  values = each(over_k(), half_zeros())
  summary = LongTailSummary.of(values)
  expect_the_curves_counts(summary, summary.fit(), even_limits(values))
}

test "estimated counts never rise in the blur of rounding, and are the curve's" {
  summary = Summary.of([4.0, 3.0, 0.0, 3.0])
  fitted = summary.fit()
  edge = fitted.estimate_percentile(50)
  limits = List.filled_by(41, at => edge * (1.0 + F64(at - 20) * 1e-13))
  expect_the_curves_counts(summary, fitted, limits)

  // Some of these limits are settled, though a safer one isn't.
  expect limits.any(limit => limit >= edge and summary.count_above(limit) == exactly(3))
}

test "the estimated count is that of the estimated percentiles above the limit" {
  values = each(five_latencies.list(), eight_latencies.list(), [0.0, 0.0, 1.0, 2.0, 1e12])
  fitted = Summary.of(values).fit(most_powers: each(1, max_powers))
  estimates = List.filled_by(
    values.size,
    at => fitted.estimate_percentile(Percent.units((at + 1) * 100_000_000 / values.size)),
  )

  for estimate in estimates {
    for limit in limits_around(estimate, values[0]) {
      expect fitted.estimate_count_above(limit) == estimates.count(other => other > limit)
    }
  }
}

test "a curve has all of the values above a low limit, and none above a high one" {
  fitted = Summary.of(one_to(1000)).fit()
  for limit in [-F64.infinity(), 0.0] {
    expect fitted.estimate_count_above(limit) == 1000 and fitted.estimate_share_above(limit) == 1.0
  }

  for limit in [1000.0, F64.infinity()] {
    expect fitted.estimate_count_above(limit) == 0 and fitted.estimate_share_above(limit) == 0.0
  }

  expect fitted.estimate_count_above(F64.nan()) fails :limit_is_nan
  expect fitted.estimate_share_above(F64.nan()) fails :limit_is_nan
}

test "an estimated count keeps to the bounds, however few powers the curve was fitted to" {
  summary = Summary.of(each(far_outlier(), waits(), five_latencies.list()))
  fitted = summary.fit(most_powers: each(1, max_powers))
  for limit in [0.0, 0.5, 1.0, 13.0, 17.0, 50.5, 200.0, 1e4, 1e9] {
    bounds = summary.count_above(limit)
    expect bounds.at_least <= fitted.estimate_count_above(limit) <= bounds.at_most
  }
}

// The proof lets an estimate miss by the blur of rounding. This tests that the blur is narrow.
test "no bound rules out an estimated count" (outlying: Outlying, most_powers: Powers, place: u8) {
  values = outlying.values()
  for group in [values[..], outlying.sample.values()[..], values.last_items(8)] {
    summary = merged<Summary>(group)
    fitted = summary.fit(most_powers) catch :fit_failed(:no_trusted_powers) { continue }
    limit = group[Int(place) % group.size] / 2.0 + group[0] / 2.0
    count = fitted.estimate_count_above(limit)
    gap = 0.001 * fitted.max - 0.001 * fitted.min
    expect summary.count_above(limit + gap).at_least <= count
    expect count <= summary.count_above(limit - gap).at_most
  }
}

// The proof lets an estimate miss by the blur of rounding. This tests that the blur is narrow.
test "no bound rules out a long tail's estimated count" (
  tailed: Tailed,
  most_powers: Powers,
  place: u8,
) {
  values = tailed.values()
  for group in [values[..], values.first_items(8)] {
    summary = merged<LongTailSummary>(group)
    fitted = summary.fit(most_powers) catch :fit_failed(:no_trusted_powers) { continue }
    least = group.filter(value => value > 0.0).min() else continue
    limit = group[Int(place) % group.size] / 2.0 + least / 2.0
    count = fitted.estimate_count_above(limit)
    ratio = (0.001 * (fitted.max.ln() - least.ln())).exp()
    expect summary.count_above(limit * ratio).at_least <= count
    expect count <= summary.count_above(limit / ratio).at_most
  }
}

// Counts that need no curve.

test "all of the values are above a low limit, and none is above a high one, even with no curve" {
  summary = Summary.of(each(one_to(1000), one_to(1000).map(k => 1.0 + k * 1e-15)))
  for limit in [-F64.infinity(), 0.0] {
    expect summary.estimate_count_above(limit) == 1000
    expect summary.estimate_share_above(limit) == 1.0
  }

  for limit in [1000.0, F64.infinity()] {
    expect summary.estimate_count_above(limit) == 0 and summary.estimate_share_above(limit) == 0.0
  }

  expect summary.estimate_count_above(F64.nan()) fails :limit_is_nan
  expect summary.estimate_share_above(F64.nan()) fails :limit_is_nan
}

test "an empty summary has an estimated count of 0, and no share" {
  empty = Summary.new()
  expect empty.estimate_count_above(each(-F64.infinity(), 5.0, F64.infinity())) == 0
  expect empty.estimate_count_above(F64.nan()) fails :limit_is_nan
  expect empty.estimate_share_above(each(5.0, F64.nan())) fails :empty
}

test "an empty long tail has an estimated count of 0, and no share" {
  empty = LongTailSummary.new()
  expect empty.estimate_count_above(each(-F64.infinity(), 0.0, 5.0, F64.infinity())) == 0
  expect empty.estimate_count_above(F64.nan()) fails :limit_is_nan
  expect empty.estimate_share_above(each(5.0, F64.nan())) fails :empty
}

test "an estimated count fails for want of a fit only if the extremes leave it open" {
  summary = Summary.of([1e15, 1e15, 1e15 + 1.0, 1e15 + 5.0])
  expect summary.estimate_count_above(1e15) == 2 and summary.estimate_share_above(1e15) == 0.5
  expect summary.estimate_count_above(1e15 + 2.0) fails :fit_failed(:no_trusted_powers)
  expect summary.estimate_share_above(1e15 + 2.0) fails :fit_failed(:no_trusted_powers)
}

test "a long tail's estimated count fails for want of a fit only if it needs one" {
  summary = LongTailSummary.of(one_logarithm)
  expect summary.estimate_count_above(1e15 + 1.0) fails :fit_failed(:no_trusted_powers)
  expect summary.estimate_share_above(1e15 + 1.0) fails :fit_failed(:no_trusted_powers)
  expect summary.estimate_count_above(each(-F64.infinity(), 0.0, 5.0)) == 5
  expect summary.estimate_count_above(1e15) == 2 and summary.estimate_share_above(1e15) == 0.4
  expect summary.estimate_count_above(each(1e15 + 2.0, F64.infinity())) == 0
  expect summary.estimate_count_above(F64.nan()) fails :limit_is_nan
  expect summary.estimate_share_above(F64.nan()) fails :limit_is_nan
}

test "a count that the inequalities settle needs no curve" {
  summary = Summary.of(five_latencies)
  expect summary.linear().count_without_a_curve(13.0) == 3
  expect summary.linear().count_without_a_curve(100.0) == 1
  expect summary.linear().count_without_a_curve(15.0) is none
}

test "a long tail's count that the inequalities settle needs no curve" {
  summary = LongTailSummary.of(powers_of_ten)
  expect summary.logarithmic().count_without_a_curve(300.0) == 3
  expect summary.estimate_count_above(300.0) == 3
}

test "a count that the inequalities settle is given even if no curve matches the sums" {
  intact = Summary.of([0.0, 1.0, 2.0, 4.0])
  summary = damaged(intact, (edit sums) => { sums[max_powers - 1] *= 0.9 })
  expect summary.fit() fails :fit_failed(:no_match(10))
  expect summary.estimate_count_above(1.5) == 2 and summary.estimate_share_above(1.5) == 0.5
  expect summary.estimate_count_above(1.0) fails :fit_failed(:no_match(10))
}
