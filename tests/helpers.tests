// What the tests of several rules share.
import ../powersums { CountBounds, Curve, LongTailSummary, Percent }
import ./kinds { Kind }

pub fn whole_percent(percent: Int) -> Percent { Percent.units(percent * 1_000_000) }

pub fn exactly(count: Int) -> CountBounds { CountBounds { at_least: count, at_most: count } }

// The definition, worked out from the values themselves.
pub fn true_percentile(values: [F64], percent: Int) -> F64 {
  sorted = values.sorted_by(value => value)
  for at, value in sorted {
    if (at + 1) * 100 >= percent * sorted.size { return value }
  }

  panic("the largest value is at or above all of them")
}

// Limits at a value, and just beside it, are where rounding is likeliest to make a bound false.
pub fn limits_around(value: F64, other: F64) -> [F64; 4] {
  [value, value.nextafter(-F64.infinity()), value.nextafter(F64.infinity()), (value + other) / 2.0]
}

// Whether an estimated count is within 2% of the true one, or within two values.
pub fn is_near_count(estimate: Int, truth: Int) -> Bool {
  (estimate - truth).abs() <= max(2, truth / 50)
}

pub fn expect_true_bounds<K: Kind>(summary: K, values: [F64], limit: F64) {
  bounds = summary.count_above(limit)
  above = values.count(value => value > limit)
  expect 0 <= bounds.at_least <= above <= bounds.at_most <= values.size
}

pub fn expect_right_answer<K: Kind>(summary: K, percent: Percent, limit: F64, truth: F64) {
  answer = summary.exceeds(percent, limit) catch problem {
    expect problem == :fit_failed(:no_trusted_powers) and summary.trusted_powers() == 0
    return
  }

  match answer {
    :extremes(exceeds) | :inequality(exceeds) => expect exceeds == (truth > limit)
    :estimate(exceeds) => {
      expect exceeds == (summary.fit().estimate_percentile(percent) > limit)
      bounds = summary.count_above(limit)
      expect bounds.at_least < bounds.at_most
    }
  }
}

// The estimate may miss by this part of the truth.
pub fn expect_percentile_near<K: Kind>(summary: K, percent: Percent, truth: F64, part: F64 = 0.02) {
  expect summary.estimate_percentile(percent).is_near(truth, part * truth.abs())
}

pub fn expect_count_near<K: Kind>(summary: K, limit: F64, truth: Int) {
  count = summary.estimate_count_above(limit)
  expect is_near_count(count, truth)
  expect summary.estimate_share_above(limit) == F64(count) / F64(summary.size())
}

// The limits have to be in order.
pub fn expect_the_curves_counts<K: Kind>(summary: K, fitted: Curve, limits: [F64]) {
  counts = limits.map(limit => summary.estimate_count_above(limit))
  expect counts == limits.map(limit => fitted.estimate_count_above(limit))
  shares = limits.map(limit => summary.estimate_share_above(limit))
  expect shares == limits.map(limit => fitted.estimate_share_above(limit))
  expect counts.reversed().is_sorted() and shares.reversed().is_sorted()
}

// The percent whose value is this many places from the top, where the largest is the first.
fn percent_from_top(places: Int, count: Int) -> Percent {
  Percent.units((count - places + 1) * 100_000_000 / count)
}

// All that a long-tail summary says about the values above zero, including how it fails.
pub fn report_above_zero(summary: LongTailSummary, limit: F64, places: Int) -> List<Text> {
  [
    "{summary.trusted_powers()}",
    "{summary.count_above(0.0)} {summary.count_above(limit)}",
    "{summary.estimate_percentile(percent_from_top(places, summary.count))}" catch e { "{e}" },
    "{summary.estimate_count_above(0.0)} {summary.estimate_count_above(limit)}" catch e { "{e}" },
  ]
}
