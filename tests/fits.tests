// A fit finds a curve even for awkward values, and says so if it can't. slow/few_latencies.stet
// tries many more of the hardest shape.
import ../numerics/entropy
import ../plain/entropy as plain_fit
import ../powersums { LongTailSummary, Summary, damaged, through_version_1 }
import ./kinds { Kind }

// No values from 0 to 10 have a mean of 5 and squares that add up to this.
fn impossible_summary() -> Summary {
  damaged(Summary.of([0.0, 1.0, 5.0, 9.0, 10.0]), (edit sums) => { sums[1] = 100.0 })
}

test "a failed fit is reported" {
  expect Summary.new().fit() fails :empty
  expect Summary.of([1e15, 1e15 + 1.0, 1e15 + 5.0]).fit() fails :fit_failed(:no_trusted_powers)
  expect impossible_summary().fit() fails :fit_failed(:no_match(10))
}

test "an empty long tail has no estimates" {
  expect LongTailSummary.new().fit() fails :empty
  expect LongTailSummary.new().estimate_percentile(50) fails :empty
}

test "values that are all the same need no power" {
  summary = Summary.of(List.filled(5, 0.3))
  expect summary.trusted_powers() == 0 and summary.fit().powers == 0
  expect summary.estimate_percentile(50) == 0.3
  expect summary.estimate_count_above(0.29) == 5 and summary.estimate_count_above(0.3) == 0
}

fn expect_only_the_extremes<K: Kind>(summary: K) {
  expect summary.estimate_percentile(50) fails :fit_failed(:no_trusted_powers)
  expect summary.estimate_percentile(100) == 0.30000000000000004
}

test "values that differ only by rounding have no median" {
  values = [0.3, 0.3, 0.3, 0.1 + 0.2, 0.7 - 0.4]
  expect_only_the_extremes(Summary.of(values))
  expect_only_the_extremes(LongTailSummary.of(values))
}

test "with fewer than two different values above zero, a fit needs no power" {
  summary = LongTailSummary.of([0.0, -0.0, 5.0, 5.0])
  fitted = summary.fit()
  expect summary.estimate_percentile(50) == 0.0 and summary.estimate_percentile(75) == 5.0
  expect fitted.estimate_percentile(50) == 0.0 and fitted.estimate_percentile(75) == 5.0
  expect (fitted.powers, fitted.count, fitted.min, fitted.max) == (0, 4, 0.0, 5.0)
}

test "values that span every float can be fitted" {
  most = F64.max_value()
  fitted = Summary.of([-most, most, -most / 2.0, 0.0, most / 2.0]).fit()
  expect fitted.powers == 1 and fitted.estimate_percentile(50).abs() < most / 1e6
}

test "a long tail's values may span every float above zero" {
  summary = LongTailSummary.of([5e-324, 1.0, F64.max_value()])
  expect summary.estimate_percentile(0) == 5e-324
  expect summary.estimate_percentile(100) == F64.max_value()
  expect 0.5 <= summary.estimate_percentile(50) <= 2.0
}

fn repeated_latencies() -> List<F64> {
  copies = [492, 178, 998, 399, 819, 578, 622, 903, 891]
  var values = List<F64>()
  for at, ms in [3.0, 7.0, 38.0, 39.0, 47.0, 49.0, 52.0, 53.0, 30_000.0] {
    values.grow_by(copies[at], ms)
  }

  values
}

// Rounding hides what the last step of this fit gains.
test "a few repeated latencies and some timeouts have a median" {
  summary = Summary.of(repeated_latencies())
  fitted = each(summary, through_version_1(summary)).fit()
  expect 40.0 <= fitted.estimate_percentile(50) <= 55.0
}

test "a last step that's taken on trust gives the plain fit's histogram" {
  targets = Summary.of(repeated_latencies()).linear().moments().chebyshev[1..].list()
  expect entropy.fit(targets)?.shares == plain_fit.fit(targets)?.shares
}

// This fit takes over 2,000 steps.
test "two latencies and some timeouts have a median" {
  summary = Summary.of([41.0, 41.0, 56.0, 56.0, 56.0, 10_000.0, 10_000.0])
  fitted = each(summary, through_version_1(summary)).fit()
  expect fitted.estimate_percentile(50).is_near(56.0, 0.02 * 56.0)
}
