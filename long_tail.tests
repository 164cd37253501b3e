import ./tests/helpers {
  exactly, expect_count_near, expect_percentile_near, expect_right_answer, expect_the_curves_counts,
  expect_true_bounds, is_near_count, limits_around, true_percentile, whole_percent,
}
import ./tests/kinds { doubled, full, merged, reopened }
import ./tests/samples {
  Tailed, decaying, even_limits, far_outlier, half_zeros, one_logarithm, one_to, over_k,
  over_k_squared, piled_at_both_ends, powers_of_ten, sizes_of, with_one_slow_request, without_piles,
}

test "the count is exact for any limit up to the smallest value above zero" {
  summary = LongTailSummary.of(half_zeros())
  expect summary.count_above(each(-F64.infinity(), -1.0, -5e-324)) == exactly(20_000)
  expect summary.count_above(each(-0.0, 0.0, 999.0)) == exactly(10_000)
  expect summary.count_above(1000.0) == exactly(9999)
  expect summary.count_above(F64.infinity()) == exactly(0)
}

test "different values aren't copies, even if their logarithms round to the same float" {
  expect one_logarithm.all(value => value.ln() == 1e15.ln())
  summary = LongTailSummary.of(one_logarithm)
  expect summary.trusted_powers() == 0 and summary.count_above(1e15) == exactly(2)
}

test "shares are of all the values, zeros too" {
  summary = LongTailSummary.of([0.0, 0.0, 1.0])
  third = ShareBounds { at_least: 0.3333333333333333, at_most: 0.33333333333333337 }
  expect summary.share_above(0.0) == third
  expect summary.share_above(-1.0) == ShareBounds { at_least: 1.0, at_most: 1.0 }
  expect summary.share_above(F64.nan()) fails :limit_is_nan
}

test "a long tail's percentiles are estimated to within 2%" {
  factor = each(1.0, 1e6)
  values = over_k().map(value => value * factor)
  summary = if each(false, true) {
    merged<LongTailSummary>(values, 20)
  } else {
    LongTailSummary.of(values)
  }

  expect summary.min() == 1000.0 * factor and summary.max() == 1e7 * factor
  expect_percentile_near(summary, 10, 1111.0 * factor)
  expect_percentile_near(summary, 50, 2000.0 * factor)
  expect_percentile_near(summary, 90, 9990.0 * factor)
  expect_percentile_near(summary, 99, 99_010.0 * factor)
}

test "a steeper tail's percentiles are estimated to within 2%" {
  summary = LongTailSummary.of(over_k_squared())
  expect_percentile_near(summary, 50, 4.0)
  expect_percentile_near(summary, 90, 99.8)
  expect_percentile_near(summary, 99, 9803.0)
}

test "a far outlier doesn't spoil the other estimates" {
  summary = LongTailSummary.of(far_outlier())
  expect_percentile_near(summary, 10, 11.0, part: 0.1)
  expect_percentile_near(summary, 50, 51.0, part: 0.1)
  expect_percentile_near(summary, 90, 91.0, part: 0.1)
}

test "values may span every float above zero" {
  summary = LongTailSummary.of([5e-324, 1.0, F64.max_value()])
  expect summary.estimate_percentile(0) == 5e-324
  expect summary.estimate_percentile(100) == F64.max_value()
  expect 0.5 <= summary.estimate_percentile(50) <= 2.0
}

test "with one power, evenly spread logarithms get a curve that's flat on their scale" {
  fitted = LongTailSummary.of([1e-100, 1e-50, 1.0, 1e50, 1e100]).fit(most_powers: 1)
  expect fitted.powers == 1 and fitted.smooth_value(2).is_near(1e-40, 1e-43)
  expect fitted.estimate_percentile(40).is_near(1e-50, 1e-52)
}

test "zeros take their places in the ranks" {
  without = LongTailSummary.of(over_k())
  var summary = copy without
  if each(false, true) {
    for _ in 0..10_000 { summary.add(0.0) }
  } else {
    summary.merge(LongTailSummary.of(List.filled(10_000, 0.0)))
  }

  expect summary == LongTailSummary.of(half_zeros())
  expect summary.min() == 0.0 and summary.estimate_percentile(50) == 0.0
  expect summary.estimate_percentile(50.005) == 1000.0
  expect summary.estimate_percentile(75) == without.estimate_percentile(50)
  expect summary.estimate_percentile(95) == without.estimate_percentile(90)
}

// The percent whose value is this many places from the top, where the largest is the first.
fn percent_from_top(places: Int, count: Int) -> Percent {
  Percent.units((count - places + 1) * 100_000_000 / count)
}

// All that a summary says about the values above zero, including how it fails.
fn report_above_zero(summary: LongTailSummary, limit: F64, places: Int) -> List<Text> {
  [
    "{summary.trusted_powers()}",
    "{summary.count_above(0.0)} {summary.count_above(limit)}",
    "{summary.estimate_percentile(percent_from_top(places, summary.count))}" catch e { "{e}" },
    "{summary.estimate_count_above(0.0)} {summary.estimate_count_above(limit)}" catch e { "{e}" },
  ]
}

test "zeros change nothing else, however they get in" (tailed: Tailed, place: u8) {
  values = tailed.values()
  positives = values.filter(value => value > 0.0)
  limit = positives.first() else return
  places = 1 + Int(place) % positives.size

  without = LongTailSummary.of(positives)
  zeros = merged<LongTailSummary>(List.filled(tailed.zeros, -0.0))
  var zeros_first = copy zeros, zeros_last = copy without
  zeros_first.merge(without)
  for _ in 0..100 { zeros_last.merge(zeros) }

  expected = report_above_zero(without, limit, places)
  for summary in [LongTailSummary.of(values), zeros_first, zeros_last] {
    expect report_above_zero(summary, limit, places) == expected
  }
}

test "zeros in the groups that are merged change nothing else" (tailed: Tailed) {
  var without = LongTailSummary.new()
  for group in tailed.values().chunks(7) {
    without.merge(LongTailSummary.of(group.filter(value => value > 0.0)))
  }

  expect bytes.encode(merged<LongTailSummary>(tailed.values()).positives)
    == bytes.encode(without.positives)
}

test "the extremes are given even if the logarithms leave no curve" {
  summary = LongTailSummary.of(one_logarithm)
  expect summary.estimate_percentile(60) == 1e15 and summary.estimate_percentile(100) == 1e15 + 2.0
  expect summary.estimate_percentile(80) fails :fit_failed(:no_trusted_powers)
  expect LongTailSummary.of([1e15, 1e15 + 1.0]).fit() fails :fit_failed(:no_trusted_powers)
}

test "with fewer than two different values above zero, a fit needs no power" {
  summary = LongTailSummary.of([0.0, -0.0, 5.0, 5.0])
  fitted = summary.fit()
  expect summary.estimate_percentile(50) == 0.0 and summary.estimate_percentile(75) == 5.0
  expect fitted.estimate_percentile(50) == 0.0 and fitted.estimate_percentile(75) == 5.0
  expect (fitted.powers, fitted.count, fitted.min, fitted.max) == (0, 4, 0.0, 5.0)
}

test "every percentile of zeros alone is zero" {
  zeros = LongTailSummary.of([0.0, 0.0, 0.0])
  percent = whole_percent(each(0..=100))
  expect zeros.estimate_percentile(percent) == 0.0
    and zeros.fit().estimate_percentile(percent) == 0.0
}

test "an empty summary has no estimates" {
  expect LongTailSummary.new().fit() fails :empty
  expect LongTailSummary.new().estimate_percentile(50) fails :empty
}

test "estimates never decrease or leave the range" (tailed: Tailed) {
  values = tailed.values()
  summary = merged<LongTailSummary>(values)
  positives = values.filter(value => value > 0.0)
  if summary.trusted_powers() == 0 and positives.min() != positives.max() {
    expect summary.fit() fails :fit_failed(:no_trusted_powers)
    return
  }

  fitted = summary.fit()
  expect fitted.powers <= summary.trusted_powers()
  if without_piles(positives).size == positives.size {
    expect fitted.powers == summary.trusted_powers()
  }

  estimates = List.filled_by(21, step => fitted.estimate_percentile(whole_percent(5 * step)))
  expect estimates.is_sorted()
  expect estimates.first() == values.min() and estimates.last() == values.max()
}

test "a median of zero exceeds only a negative limit" {
  summary = LongTailSummary.of(if each(false, true) { half_zeros() } else { [0.0, 0.0, 0.0] })
  expect summary.exceeds(50, each(-0.0, 0.0, 1.0, F64.infinity())) == :extremes(false)
  expect summary.exceeds(50, each(-F64.infinity(), -5e-324)) == :extremes(true)
}

test "the extremes give and settle zero, the smallest value above it and the largest" (
  tailed: Tailed,
) {
  values = tailed.values()
  summary = merged<LongTailSummary>(values)
  least_positive = values.filter(value => value > 0.0).min()
  for whole in 0..=100 by 5 {
    truth = true_percentile(values, whole)
    if truth != 0.0 and truth != least_positive and truth != values.max() { continue }
    expect summary.estimate_percentile(whole_percent(whole)) == truth
    for limit in limits_around(truth, values[0]).list() + [values[0]] {
      expect summary.exceeds(whole_percent(whole), limit) == :extremes(truth > limit)
    }
  }
}

// The proof lets an estimate miss by the blur of rounding. This tests that the blur is narrow.
test "no certain answer rules out an estimate" (tailed: Tailed, most_powers: Powers, percent: u8) {
  values = tailed.values()
  for group in [values[..], values.first_items(8)] {
    summary = merged<LongTailSummary>(group)
    fitted = summary.fit(most_powers) catch :fit_failed(:no_trusted_powers) { continue }
    rank = summary.rank_among_positives(whole_percent(Int(percent) % 101)) else continue
    estimate = fitted.estimate_percentile(whole_percent(Int(percent) % 101))
    positives = summary.positives
    for part in [0.0, 0.001, 0.01, 0.1] {
      ratio = (part * (positives.highest().ln() - positives.lowest().ln())).exp()
      expect positives.certainly_exceeds(:logarithmic, rank, estimate * ratio) != true
      below = (estimate / ratio).nextafter(-F64.infinity())
      expect positives.certainly_exceeds(:logarithmic, rank, below) != false
    }
  }
}

test "a saved summary gives the same answers" {
  summary = LongTailSummary.of(half_zeros())
  restored = reopened(summary)
  expect report_above_zero(restored, 5000.0, 1000) == report_above_zero(summary, 5000.0, 1000)
  expect restored.count == 20_000 and restored.exceeds(50, 0.0) == :extremes(false)
  expect restored.estimate_percentile(50.005) == 1000.0
}

test "a summary reads back from its bytes" (tailed: Tailed) {
  for summary in [
    merged<LongTailSummary>(tailed.values()),
    LongTailSummary.new(),
    LongTailSummary.of([0.0]),
  ] {
    expect reopened(summary) == summary
  }
}

test "a summary's bytes fit in 200 when its counts are at their longest" {
  summary = doubled(LongTailSummary.of([0.0, 2.0, 3.0]), 61)

  // The chain of additions is only a few dozen long here, and could take seven more bytes.
  expect bytes.encode(summary).size + 7 <= 200
}

test "the bytes of one kind never open as the other" {
  for values in [half_zeros(), [1.0, 2.0, 3.0], [0.0], []] {
    expect bytes.try_decode<Summary>(bytes.encode(LongTailSummary.of(values))) is none
    expect bytes.try_decode<LongTailSummary>(bytes.encode(Summary.of(values))) is none
  }
}

data Forged is Bytes { count: Int, positives: Summary }

test "bytes with too few values, or one that has no logarithm, are refused" {
  (count, value) = each((1, 1.0), (2, 0.0), (2, -1.0))
  forged = Forged { count, positives: Summary.of([value, 5.0]) }
  expect bytes.try_decode<LongTailSummary>(bytes.encode(forged)) is none
  expect bytes.try_decode<LongTailSummary>(bytes.encode(Forged {
    count: 2,
    positives: Summary.of([1.0, 5.0]),
  })) is not none
}

test "damaged bytes never cause a panic" (tailed: Tailed, at: u8, byte: u8, limit: F64) {
  set_time_limit(120s)
  var saved = bytes.encode(merged<LongTailSummary>(tailed.values()))
  saved[Int(at) % saved.size] = byte
  summary = bytes.try_decode<LongTailSummary>(saved) else return
  _ = summary.count_above(limit) catch problem { expect problem is :inconsistent | :limit_is_nan }
  fitted = summary.fit() catch problem {
    expect problem is :fit_failed(_)
    return
  }

  expect fitted.min <= fitted.estimate_percentile(75) <= fitted.max
}

test "a curve's estimated share is of all the values, zeros too" {
  fitted = LongTailSummary.of(half_zeros()).fit()
  count = fitted.estimate_count_above(30_000.0)
  expect is_near_count(count, 333)
    and fitted.estimate_share_above(30_000.0) == F64(count) / 20_000.0
  expect fitted.estimate_count_above(-1.0) == 20_000 and fitted.estimate_share_above(-1.0) == 1.0
  expect fitted.estimate_count_above(each(-0.0, 0.0, 999.0)) == 10_000
  expect fitted.estimate_count_above(1000.0) == 9999
}

test "a curve of zeros alone has values only above a negative limit" {
  fitted = LongTailSummary.of([0.0, 0.0, 0.0]).fit()
  expect fitted.estimate_count_above(-5e-324) == 3
  expect fitted.estimate_count_above(each(-0.0, 0.0, 1.0)) == 0
}

test "the counts in a long tail are estimated to within 2%, with or without zeros" {
  summary = LongTailSummary.of(each(over_k(), half_zeros()))
  expect_count_near(summary, 3000.0, 3333)
  expect_count_near(summary, 30_000.0, 333)
  expect_count_near(summary, 300_000.0, 33)
}

test "zeros are above a negative limit, and no other" {
  summary = LongTailSummary.of(half_zeros())
  expect summary.estimate_count_above(-1.0) == 20_000 and summary.estimate_share_above(-1.0) == 1.0
  expect summary.estimate_count_above(-0.0) == 10_000 and summary.estimate_share_above(0.0) == 0.5
  expect LongTailSummary.of([0.0, 0.0]).estimate_share_above(0.0) == 0.0
}

test "an empty summary has an estimated count of 0, and no share" {
  empty = LongTailSummary.new()
  expect empty.estimate_count_above(each(-F64.infinity(), 0.0, 5.0, F64.infinity())) == 0
  expect empty.estimate_count_above(F64.nan()) fails :limit_is_nan
  expect empty.estimate_share_above(each(5.0, F64.nan())) fails :empty
}

test "an estimated count fails for want of a fit only if it needs one" {
  summary = LongTailSummary.of(one_logarithm)
  expect summary.estimate_count_above(1e15 + 1.0) fails :fit_failed(:no_trusted_powers)
  expect summary.estimate_share_above(1e15 + 1.0) fails :fit_failed(:no_trusted_powers)
  expect summary.estimate_count_above(each(-F64.infinity(), 0.0, 5.0)) == 5
  expect summary.estimate_count_above(1e15) == 2 and summary.estimate_share_above(1e15) == 0.4
  expect summary.estimate_count_above(each(1e15 + 2.0, F64.infinity())) == 0
  expect summary.estimate_count_above(F64.nan()) fails :limit_is_nan
  expect summary.estimate_share_above(F64.nan()) fails :limit_is_nan
}

test "a count that the inequalities settle needs no curve" {
  summary = LongTailSummary.of(powers_of_ten)
  expect summary.positives.settled_count_above(:logarithmic, 300.0) == 3
  expect summary.estimate_count_above(300.0) == 3
}

test "estimated counts never rise across the range, and are the curve's" {
  values = each(over_k(), half_zeros())
  summary = LongTailSummary.of(values)
  expect_the_curves_counts(summary, summary.fit(), even_limits(values))
}

// The proof lets an estimate miss by the blur of rounding. This tests that the blur is narrow.
test "no bound rules out an estimated count" (tailed: Tailed, most_powers: Powers, place: u8) {
  values = tailed.values()
  for group in [values[..], values.first_items(8)] {
    summary = merged<LongTailSummary>(group)
    fitted = summary.fit(most_powers) catch :fit_failed(:no_trusted_powers) { continue }
    least = group.filter(value => value > 0.0).min() else continue
    limit = group[Int(place) % group.size] / 2.0 + least / 2.0
    count = fitted.estimate_count_above(limit)
    ratio = (0.001 * (fitted.max.ln() - least.ln())).exp()
    expect summary.count_above(limit * ratio).at_least <= count
    expect count <= summary.count_above(limit / ratio).at_most
  }
}

test "a pile on a floor doesn't bend the estimates above it" {
  summary = LongTailSummary.of(decaying().map(value => max(value, 50.0)))
  expect_percentile_near(summary, 50, 69.3)
  expect_count_near(summary, 55.0, 5769)
  expect_count_near(summary, 300.0, 498)
  expect_count_near(summary, 500.0, 67)
}

test "a pile on each extreme doesn't bend the estimates between them" {
  summary = LongTailSummary.of(piled_at_both_ends())
  expect summary.estimate_percentile(45) == 1.0 and summary.estimate_percentile(55) == 1000.0
  expect_percentile_near(summary, 46, 61.0)
  expect_percentile_near(summary, 50, 500.0)
  expect_percentile_near(summary, 54, 940.0)
}

test "a pile of timeouts doesn't bend the estimates of a tail" {
  summary = LongTailSummary.of(decaying() + List.filled(1000, 30_000.0))
  expect_percentile_near(summary, 90, 460.0)
  expect_count_near(summary, 500.0, 1067)
  expect summary.exceeds(90, 425.0) == :estimate(true)
}

test "a pile that spoils every power for the other values still has a curve" {
  var summary = doubled(LongTailSummary.of([1000.0]), 55)
  summary.merge(LongTailSummary.of(one_to(999)))
  fitted = summary.fit()
  expect fitted.powers == summary.trusted_powers() and fitted.estimate_percentile(50) == 1000.0
}

// README.md quotes these figures.
test "one far value can turn an estimated answer, and the bounds show how much is unknown" {
  summary = LongTailSummary.of(with_one_slow_request())
  expect is_near_count(summary.estimate_count_above(100.5), 20_000)
  expect summary.exceeds(99, 100.5) == :estimate(true)
  bounds = summary.count_above(100.5)
  expect bounds.at_least == 1 and 105_000 <= bounds.at_most < 115_000
}
