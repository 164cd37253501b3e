import bytes { Bytes }
import ./plain/entropy as plain_fit
import ./tests/helpers {
  exactly, expect_count_near, expect_percentile_near, expect_right_answer, expect_the_curves_counts,
  expect_true_bounds, is_near_count, limits_around, true_percentile, whole_percent,
}
import ./tests/kinds { doubled, full, merged, reopened }
import ./tests/samples {
  Few, Outlying, Piled, Sample, Shape, decaying, draw, eight_latencies, even_limits, far_outlier,
  five_latencies, one_to, piled_at_both_ends, waits, with_one_slow_request, without_piles,
}

test "a summary keeps the sum of each power" {
  var summary = Summary.of([1.0, -2.0])
  summary.merge(Summary.of([3.0]))
  expect summary.sums == [2.0, 14.0, 20.0, 98.0, 212.0, 794.0, 2060.0, 6818.0, 19172.0, 60074.0]
}

// The same summary, worked out from the definition of each field.
fn plain_summary(values: [F64]) -> Summary {
  require values.all(value => value.is_finite())

  var low = F64.infinity(), high = -F64.infinity(), sums = [0.0; max_powers]
  for value in values {
    (low, high) = (min(low, value), max(high, value))
    var power = 1.0
    for k in 0..max_powers {
      power *= value
      sums[k] += power
    }
  }

  Summary {
    count: values.size,
    low,
    high,
    low_copies: Copies.exactly(values.count(value => value == low)),
    high_copies: Copies.exactly(values.count(value => value == high)),
    sums,
    depth: values.size,
  }
}

// Bytes tell zero from minus zero, and compare sums that are NaN.
fn expect_plain_summary(values: [F64]) {
  var added = Summary.new()
  for value in values { added.add(value) }

  plain = bytes.encode(plain_summary(values))
  expect bytes.encode(Summary.of(values)) == plain and bytes.encode(added) == plain
}

test "values get the plain summary, together or one at a time" (floats: List<F64>, few: List<Few>) {
  expect_plain_summary(floats.filter(value => value.is_finite()))
  expect_plain_summary(few.map(each_one => each_one.value))
}

test "an extreme of zero has the plain summary's sign" {
  expect_plain_summary([each(0.0, -0.0), each(0.0, -0.0, 1.0, -1.0), each(0.0, -0.0)])
}

// A copy whose sums have been changed, as damaged bytes could leave them.
pub fn damaged(summary: Summary, change: fn(edit [F64; max_powers])) -> Summary {
  var sums = copy summary.sums
  change(edit sums)
  Summary { ..summary, sums }
}

// The mean distance between each whole percentile and the share of values below its estimate.
fn mean_rank_error(fitted: Curve, values: [F64]) -> F64 {
  var total = 0.0
  for percent in 1..100 {
    estimate = fitted.estimate_percentile(whole_percent(percent))
    below = F64(values.count(value => value < estimate)) / F64(values.size)
    total += (below - F64(percent) / 100.0).abs()
  }

  total / 99.0
}

test "estimates for smooth data are within a percentile, on average" {
  values = draw(each(Shape.uniform, :normal, :exponential, :lognormal, :two_humps), 3000, 1)
  fitted = merged<Summary>(values).fit()
  expect fitted.powers == max_powers
  expect mean_rank_error(fitted, values) < 0.01
}

test "estimates never decrease or leave the range" (sample: Sample) {
  values = sample.values()
  summary = merged<Summary>(values)
  if summary.trusted_powers() == 0 and values.min() != values.max() {
    expect summary.fit() fails :fit_failed(:no_trusted_powers)
    return
  }

  fitted = summary.fit()
  expect fitted.powers <= summary.trusted_powers()
  if without_piles(values).size == values.size { expect fitted.powers == summary.trusted_powers() }

  estimates = List.filled_by(101, percent => fitted.estimate_percentile(whole_percent(percent)))
  expect estimates.is_sorted()
  expect estimates.first() == values.min() and estimates.last() == values.max()
}

test "values that span every float can be fitted" {
  most = F64.max_value()
  fitted = Summary.of([-most, most, -most / 2.0, 0.0, most / 2.0]).fit()
  expect fitted.powers == 1 and fitted.estimate_percentile(50).abs() < most / 1e6
}

test "a few different values are found again" {
  fitted = merged<Summary>(List.filled_by(500, at => F64(at % 5))).fit()
  expect fitted.estimate_percentile(10) == 0.0 and fitted.estimate_percentile(90) == 4.0
  for value in 1..=3 {
    expect (fitted.estimate_percentile(whole_percent(20 * value + 10)) - F64(value)).abs() < 0.01
  }
}

fn smooth_percentile(fitted: Curve, percent: Percent) -> F64 {
  fitted.smooth_value(rank_of(percent, fitted.count))
}

test "a caller may ask for fewer powers" {
  fitted = Summary.of([0.0, 1.0, 5.0, 9.0, 10.0]).fit(most_powers: 1)
  expect fitted.powers == 1 and (smooth_percentile(fitted, 40) - 3.0).abs() < 1e-6
  expect fitted.estimate_percentile(40).is_near(1.0, 1e-6)
}

// No values from 0 to 10 have a mean of 5 and squares that add up to this.
fn impossible_summary() -> Summary {
  var summary = Summary.of([0.0, 1.0, 5.0, 9.0, 10.0])
  summary.sums[1] = 100.0
  summary
}

test "a failed fit is reported" {
  expect Summary.new().fit() fails :empty
  expect Summary.of([1e15, 1e15 + 1.0, 1e15 + 5.0]).fit() fails :fit_failed(:no_trusted_powers)
  expect impossible_summary().fit() fails :fit_failed(:no_match(10))
}

test "a far outlier doesn't take the estimates past the certain answers" {
  summary = Summary.of(far_outlier())
  expect 1.0 < summary.estimate_percentile(10) <= 57.0
  expect 1.0 < summary.estimate_percentile(50) <= 101.0
  expect 1.0 < summary.estimate_percentile(90) <= 500.0
  expect 1.0 < summary.estimate_percentile(99) <= 5000.0
  expect summary.estimate_percentile(100) == 1e12
}

test "a small group's estimates come down to what the certain answers allow" {
  summary = Summary.of(eight_latencies)
  expect 60.1 <= summary.estimate_percentile(75) <= 60.2
  expect 65.9 <= summary.estimate_percentile(87.5) <= 66.0
  expect summary.estimate_percentile(50).to_fixed(2) == "43.67"
  expect summary.exceeds(75, 60.0) == :estimate(true)
  expect summary.exceeds(75, 60.2) == :inequality(false)
}

test "a curve keeps to the certain answers, however few powers it was fitted to" {
  fitted = Summary.of(five_latencies).fit(most_powers: each(1, 2, max_powers))
  expect fitted.estimate_percentile(40).is_near(12.0, 0.001)
  expect fitted.estimate_percentile(50).is_near(15.0, 0.001)
  expect fitted.estimate_percentile(80).is_near(19.0, 0.001)
}

test "an estimate that the certain answers allow is the curve's own value" {
  fitted = Summary.of(one_to(1000)).fit()
  expect fitted.estimate_percentile(50).to_fixed(2) == "500.00"
  expect fitted.estimate_percentile(90).to_fixed(2) == "899.86"
  expect fitted.estimate_percentile(90) == smooth_percentile(fitted, 90)
}

test "a curve goes by what its summary knew when it was fitted" {
  var summary = Summary.of(five_latencies)
  fitted = summary.fit()
  percents: [Percent; 3] = [40, 50, 80]
  before = percents.map(percent => fitted.estimate_percentile(percent))
  for _ in 0..1000 { summary.add(100.0) }
  expect percents.map(percent => fitted.estimate_percentile(percent)) == before
  expect summary.estimate_percentile(50).is_near(100.0, 0.001)
}

test "an estimate is above the smallest value if the percentile certainly is" {
  var summary = doubled(Summary.of([1e9 + 0.1, 1e9 + 0.1, 1e9 + 1.0]), 30)
  summary.add(1e9)

  // The floats are so far apart here that the curve's own value rounds to the smallest.
  fitted = summary.fit()
  expect smooth_percentile(fitted, 0.000001) == 1e9
  expect summary.exceeds(0.000001, 1e9) == :extremes(true)
  expect fitted.estimate_percentile(0.000001) > 1e9
}

// The proof lets an estimate miss by the blur of rounding. This tests that the blur is narrow.
fn expect_allowed(summary: Summary, fitted: Curve, percent: Percent) {
  estimate = fitted.estimate_percentile(percent)
  rank = summary.rank_of(percent)
  for part in [0.0, 0.001, 0.01, 0.1] {
    gap = part * fitted.max - part * fitted.min
    expect summary.certainly_exceeds(:linear, rank, estimate + gap) != true
    expect summary.certainly_exceeds(:linear, rank, (estimate - gap).nextafter(-F64.infinity()))
      != false
  }
}

test "no certain answer rules out an estimate" (
  outlying: Outlying,
  most_powers: Powers,
  percent: u8,
) {
  values = outlying.values()
  for group in [
    values[..],
    outlying.sample.values()[..],
    values.last_items(8),
    values.first_items(8),
  ] {
    summary = merged<Summary>(group)
    fitted = summary.fit(most_powers) catch :fit_failed(:no_trusted_powers) { continue }
    expect_allowed(summary, fitted, whole_percent(Int(percent) % 101))
  }
}

data Version1 is Bytes { count: Int, low: F64, high: F64, sums: [F64; max_powers], depth: Int }

// Saves the summary with the fields that version 1 had, and opens it again.
pub fn through_version_1(summary: Summary) -> Summary {
  Summary { count, low, high, sums, depth, .. } = summary
  saved = bytes.encode(Version1 { count, low, high, sums, depth })
  bytes.try_decode<Summary>(saved) else panic("an old summary doesn't open")
}

test "a curve estimates the count and the share above a limit" {
  fitted = Summary.of(one_to(1000)).fit(most_powers: each(4, max_powers))
  for (limit, truth) in [(100.5, 900), (500.5, 500), (900.5, 100)] {
    count = fitted.estimate_count_above(limit)
    expect is_near_count(count, truth) and fitted.estimate_share_above(limit) == F64(count) / 1000.0
  }
}

test "a curve has all of the values above a low limit, and none above a high one" {
  fitted = Summary.of(one_to(1000)).fit()
  for limit in [-F64.infinity(), 0.0] {
    expect fitted.estimate_count_above(limit) == 1000 and fitted.estimate_share_above(limit) == 1.0
  }

  for limit in [1000.0, F64.infinity()] {
    expect fitted.estimate_count_above(limit) == 0 and fitted.estimate_share_above(limit) == 0.0
  }

  expect fitted.estimate_count_above(F64.nan()) fails :limit_is_nan
  expect fitted.estimate_share_above(F64.nan()) fails :limit_is_nan
}

test "the estimated count is that of the estimated percentiles above the limit" {
  values = each(five_latencies.list(), eight_latencies.list(), [0.0, 0.0, 1.0, 2.0, 1e12])
  fitted = Summary.of(values).fit(most_powers: each(1, max_powers))
  estimates = List.filled_by(
    values.size,
    at => fitted.estimate_percentile(Percent.units((at + 1) * 100_000_000 / values.size)),
  )

  for estimate in estimates {
    for limit in limits_around(estimate, values[0]) {
      expect fitted.estimate_count_above(limit) == estimates.count(other => other > limit)
    }
  }
}

test "an estimated count keeps to the bounds, however few powers the curve was fitted to" {
  summary = Summary.of(each(far_outlier(), waits(), five_latencies.list()))
  fitted = summary.fit(most_powers: each(1, max_powers))
  for limit in [0.0, 0.5, 1.0, 13.0, 17.0, 50.5, 200.0, 1e4, 1e9] {
    bounds = summary.count_above(limit)
    expect bounds.at_least <= fitted.estimate_count_above(limit) <= bounds.at_most
  }
}

test "a summary estimates the count and the share above a limit" {
  summary = Summary.of(one_to(1000))
  expect_count_near(summary, 100.5, 900)
  expect_count_near(summary, 500.5, 500)
  expect_count_near(summary, 900.5, 100)
}

test "the counts in a decaying tail are estimated to within 2%" {
  summary = if each(false, true) { merged<Summary>(decaying(), 20) } else { Summary.of(decaying()) }
  expect_count_near(summary, 100.0, 3679)
  expect_count_near(summary, 300.0, 498)
  expect_count_near(summary, 500.0, 67)
}

test "all of the values are above a low limit, and none is above a high one, even with no curve" {
  summary = Summary.of(each(one_to(1000), one_to(1000).map(k => 1.0 + k * 1e-15)))
  for limit in [-F64.infinity(), 0.0] {
    expect summary.estimate_count_above(limit) == 1000
    expect summary.estimate_share_above(limit) == 1.0
  }

  for limit in [1000.0, F64.infinity()] {
    expect summary.estimate_count_above(limit) == 0 and summary.estimate_share_above(limit) == 0.0
  }

  expect summary.estimate_count_above(F64.nan()) fails :limit_is_nan
  expect summary.estimate_share_above(F64.nan()) fails :limit_is_nan
}

test "an empty summary has an estimated count of 0, and no share" {
  empty = Summary.new()
  expect empty.estimate_count_above(each(-F64.infinity(), 5.0, F64.infinity())) == 0
  expect empty.estimate_count_above(F64.nan()) fails :limit_is_nan
  expect empty.estimate_share_above(each(5.0, F64.nan())) fails :empty
}

test "an estimated count fails for want of a fit only if the extremes leave it open" {
  summary = Summary.of([1e15, 1e15, 1e15 + 1.0, 1e15 + 5.0])
  expect summary.estimate_count_above(1e15) == 2 and summary.estimate_share_above(1e15) == 0.5
  expect summary.estimate_count_above(1e15 + 2.0) fails :fit_failed(:no_trusted_powers)
  expect summary.estimate_share_above(1e15 + 2.0) fails :fit_failed(:no_trusted_powers)
}

test "a count that the inequalities settle needs no curve" {
  summary = Summary.of(five_latencies)
  expect summary.settled_count_above(:linear, 13.0) == 3
  expect summary.settled_count_above(:linear, 100.0) == 1
  expect summary.settled_count_above(:linear, 15.0) is none
}

test "a count that the inequalities settle is given even if no curve matches the sums" {
  var summary = Summary.of([0.0, 1.0, 2.0, 4.0])
  summary.sums[max_powers - 1] *= 0.9
  expect summary.fit() fails :fit_failed(:no_match(10))
  expect summary.estimate_count_above(1.5) == 2 and summary.estimate_share_above(1.5) == 0.5
  expect summary.estimate_count_above(1.0) fails :fit_failed(:no_match(10))
}

test "estimated counts never rise across the range, and are the curve's" {
  (values, group_size) = each((one_to(1000), 1000), (decaying(), 10_000), (decaying(), 20))
  summary = merged<Summary>(values, group_size)
  expect_the_curves_counts(summary, summary.fit(), even_limits(values))
}

test "estimated counts never rise in the blur of rounding, and are the curve's" {
  summary = Summary.of([4.0, 3.0, 0.0, 3.0])
  fitted = summary.fit()
  edge = fitted.estimate_percentile(50)
  limits = List.filled_by(41, at => edge * (1.0 + F64(at - 20) * 1e-13))
  expect_the_curves_counts(summary, fitted, limits)

  // Some of these limits are settled, though a safer one isn't.
  expect limits.any(limit => limit >= edge and summary.count_above(limit) == exactly(3))
}

// The proof lets an estimate miss by the blur of rounding. This tests that the blur is narrow.
test "no bound rules out an estimated count" (outlying: Outlying, most_powers: Powers, place: u8) {
  values = outlying.values()
  for group in [values[..], outlying.sample.values()[..], values.last_items(8)] {
    summary = merged<Summary>(group)
    fitted = summary.fit(most_powers) catch :fit_failed(:no_trusted_powers) { continue }
    limit = group[Int(place) % group.size] / 2.0 + group[0] / 2.0
    count = fitted.estimate_count_above(limit)
    gap = 0.001 * fitted.max - 0.001 * fitted.min
    expect summary.count_above(limit + gap).at_least <= count
    expect count <= summary.count_above(limit - gap).at_most
  }
}

test "counts that no float holds are estimated, and are exact at the extremes" {
  var summary = doubled(Summary.of(one_to(1000)), 53)
  summary.add(1.0)
  expect summary.estimate_count_above(0.0) == (1000 << 53) + 1
  expect summary.fit().estimate_count_above(1.0) == 999 << 53
  expect summary.estimate_share_above(0.0) == 1.0
  expect_count_near(summary, 900.5, 100 << 53)
}

fn repeated_latencies() -> List<F64> {
  copies = [492, 178, 998, 399, 819, 578, 622, 903, 891]
  var values = List<F64>()
  for at, ms in [3.0, 7.0, 38.0, 39.0, 47.0, 49.0, 52.0, 53.0, 30_000.0] {
    values.grow_by(copies[at], ms)
  }

  values
}

// Rounding hides what the last step of this fit gains.
test "a few repeated latencies and some timeouts have a median" {
  summary = Summary.of(repeated_latencies())
  fitted = each(summary, through_version_1(summary)).fit()
  expect 40.0 <= fitted.estimate_percentile(50) <= 55.0
}

test "a last step that's taken on trust gives the plain fit's histogram" {
  targets = Summary.of(repeated_latencies()).moments(:linear).chebyshev[1..].list()
  expect entropy.fit(targets)?.shares == plain_fit.fit(targets)?.shares
}

// This fit takes over 2,000 steps.
test "two latencies and some timeouts have a median" {
  summary = Summary.of([41.0, 41.0, 56.0, 56.0, 56.0, 10_000.0, 10_000.0])
  fitted = each(summary, through_version_1(summary)).fit()
  expect fitted.estimate_percentile(50).is_near(56.0, 0.02 * 56.0)
}

// README.md quotes these figures.
test "one far value can turn an estimated answer, and the bounds show how much is unknown" {
  summary = Summary.of(with_one_slow_request())
  expect is_near_count(summary.estimate_count_above(100.5), 31_000)
  expect summary.exceeds(99, 100.5) == :estimate(true)
  bounds = summary.count_above(100.5)
  expect bounds.at_least == 1 and 105_000 <= bounds.at_most < 115_000
}
