// The laws of estimated counts and shares, for both kinds of summary.
part of proved

// A report that gives both can't contradict itself.
pub proof fn counts_agree_with_percentiles(curve: Curve, percent: Percent, limit: F64) {
  require not limit.is_nan()

  spec within = curve.count - curve.estimate_count_above(limit)

  claim (curve.estimate_percentile(percent) > limit)
    == (within == 0 or within * 100_000_000 < percent.units * curve.count)

  spec rank = rank_of(percent, curve.count)
  if rank <= curve.summary.count { counts_are_of_estimates(curve, rank, limit) }
}

// If it's certain that the value at a rank is above the limit, or isn't, the count says the same.
pub proof fn counts_keep_to_certain_answers(curve: Curve, rank: Rank, limit: F64, exceeds: Bool) {
  require rank <= curve.summary.count, curve.scaled().is_outside_blur(rank, limit, exceeds)

  claim (curve.estimate_count_above(limit) >= rank) == exceeds

  counts_are_of_estimates(curve, rank, limit)
  results_keep_to_certain_answers(curve.scaled(), rank, curve.smooth_value(rank), limit, exceeds)
}

// Whether the estimates on either side of this count are on their sides of the limit, whatever a
// curve guesses.
spec fn is_forced(scaled: ScaledSummary, limit: F64, count: Int) -> Bool {
  summary = scaled.summary
  0 <= count <= summary.count
    and (count == summary.count or scaled.estimate_at(count + 1, summary.highest()) <= limit)
    and (count == 0 or scaled.estimate_at(count, summary.lowest()) > limit)
}

proof fn counts_without_a_curve_are_forced(scaled: ScaledSummary, limit: F64) {
  require not limit.is_nan()

  claim if scaled.count_without_a_curve(limit) is some(count) { is_forced(scaled, limit, count) }

  if scaled.count_without_a_curve(limit) is some(count) and count > 0 {
    results_keep_to_certain_answers(scaled, count, scaled.summary.lowest(), limit, true)
  }
}

// Outside the blur of rounding, exact bounds always spare the fit.
pub proof fn exact_bounds_need_no_curve(scaled: ScaledSummary, limit: F64, count: Int) {
  require 0 < count < scaled.summary.count, not limit.is_nan()
  require scaled.is_outside_blur(count + 1, limit, false)
  require scaled.is_outside_blur(count, limit, true)

  claim if scaled.count_above(limit) returns bounds
      and bounds == CountBounds { at_least: count, at_most: count } {
    scaled.count_without_a_curve(limit) == count
  }

  results_keep_to_certain_answers(scaled, count + 1, scaled.summary.highest(), limit, false)
  results_keep_to_certain_answers(scaled, count, scaled.summary.lowest(), limit, true)
}

proof fn counts_without_a_curve_are_the_curves(curve: Curve, limit: F64) {
  require not limit.is_nan()

  spec scaled = curve.scaled()

  claim if scaled.count_without_a_curve(limit) is some(count) { curve.ranks_above(limit) == count }

  counts_without_a_curve_are_forced(scaled, limit)
  if scaled.count_without_a_curve(limit) is some(count) {
    if count < curve.summary.count {
      spec next = count + 1
      guesses_keep_their_order(
        scaled,
        next,
        next,
        curve.smooth_value(next),
        curve.summary.highest(),
      )
    }

    if count > 0 {
      guesses_keep_their_order(
        scaled,
        count,
        count,
        curve.summary.lowest(),
        curve.smooth_value(count),
      )
    }
  }
}

proof fn counts_without_a_curve_never_rise(scaled: ScaledSummary, lower: F64, higher: F64) {
  require lower <= higher

  spec counts = (scaled.count_without_a_curve(lower), scaled.count_without_a_curve(higher))

  claim if counts is (some(first), some(second)) { first >= second }

  if counts is (some(first), some(second)) and first < second {
    guesses_keep_their_order(
      scaled,
      second,
      first + 1,
      scaled.summary.lowest(),
      scaled.summary.highest(),
    )
  }
}

// So what's proved of a curve's counts and shares holds of a summary's too.
pub proof fn estimated_counts_are_the_curves(summary: Summary, limit: F64) {
  require not limit.is_nan()

  claim if summary.fit() returns fitted {
    summary.estimate_count_above(limit) == fitted.estimate_count_above(limit)
      and summary.estimate_share_above(limit) == fitted.estimate_share_above(limit)
  }

  if summary.fit() returns fitted { counts_without_a_curve_are_the_curves(fitted, limit) }
}

pub proof fn long_tail_estimated_counts_are_the_curves(summary: LongTailSummary, limit: F64) {
  require not limit.is_nan()

  claim if summary.fit() returns fitted {
    summary.estimate_count_above(limit) == fitted.estimate_count_above(limit)
      and summary.estimate_share_above(limit) == fitted.estimate_share_above(limit)
  }

  if summary.fit() returns fitted { counts_without_a_curve_are_the_curves(fitted, limit) }
}

proof fn shares_keep_their_order(fewer: Int, more: Int, count: Int) {
  require 0 <= fewer <= more <= count <= Int.max_value(), count > 0

  claim F64(fewer) / F64(count) <= F64(more) / F64(count)
}

// This holds with or without a curve.
pub proof fn estimated_counts_never_rise(summary: Summary, lower: F64, higher: F64) {
  require lower <= higher

  claim if summary.estimate_count_above(lower) returns first
      and summary.estimate_count_above(higher) returns second {
    first >= second
  }

  claim if summary.estimate_share_above(lower) returns first
      and summary.estimate_share_above(higher) returns second {
    first >= second
  }

  counts_without_a_curve_never_rise(summary.linear(), lower, higher)
  estimated_counts_are_the_curves(summary, lower)
  estimated_counts_are_the_curves(summary, higher)
  if summary.fit() returns fitted { curve_counts_never_rise(fitted, lower, higher) }
  if summary.count > 0
      and summary.estimate_count_above(lower) returns first
      and summary.estimate_count_above(higher) returns second {
    shares_keep_their_order(second, first, summary.count)
  }
}

pub proof fn long_tail_estimated_counts_never_rise(
  summary: LongTailSummary,
  lower: F64,
  higher: F64,
) {
  require lower <= higher

  claim if summary.estimate_count_above(lower) returns first
      and summary.estimate_count_above(higher) returns second {
    first >= second
  }

  claim if summary.estimate_share_above(lower) returns first
      and summary.estimate_share_above(higher) returns second {
    first >= second
  }

  counts_without_a_curve_never_rise(summary.logarithmic(), lower, higher)
  long_tail_estimated_counts_are_the_curves(summary, lower)
  long_tail_estimated_counts_are_the_curves(summary, higher)
  if summary.fit() returns fitted { curve_counts_never_rise(fitted, lower, higher) }
  if summary.count > 0
      and summary.estimate_count_above(lower) returns first
      and summary.estimate_count_above(higher) returns second {
    shares_keep_their_order(second, first, summary.count)
  }
}

pub fn estimated_counts_are_right(summary: Summary, values: [F64], limit: F64) -> Int {
  spec above = true_count_above(values, limit)

  // Up to the smallest value, and from the largest, it's exact, and no curve is fitted.
  claim if summary.describes(values) and (limit <= summary.lowest() or limit >= summary.highest()) {
    succeeds and result == above and Summary.fit never called
  }

  // With no curve there's no guess.
  claim if succeeds
      and is_bounded_rightly(summary, values, limit)
      and not (summary.fit() returns _) {
    result == above
  }

  proof extremes_bound_the_count(summary, values, limit)
  summary.estimate_count_above(limit)
}

pub fn long_tail_estimated_counts_are_right(
  summary: LongTailSummary,
  values: [F64],
  limit: F64,
) -> Int {
  spec above = true_count_above(values, limit)
  spec positives = summary.positives

  // Up to the smallest value above zero, and from the largest, it's exact, and no curve is fitted.
  claim if summary.describes(values)
      and (limit <= positives.lowest() or limit >= positives.highest()) {
    succeeds and result == above and LongTailSummary.fit never called
  }

  // With no curve there's no guess.
  claim if succeeds
      and is_long_tail_bounded_rightly(summary, values, limit)
      and not (summary.fit() returns _) {
    result == above
  }

  proof extremes_bound_the_count(positives, above_zero(values), limit)
  summary.estimate_count_above(limit)
}

pub fn zeros_change_no_estimated_counts(
  summary: LongTailSummary,
  other: LongTailSummary,
  limit: F64,
) -> Int {
  claim if identical(summary.positives, other.positives)
      and limit >= 0.0
      and other.estimate_count_above(limit) returns count {
    succeeds and result == count
  }

  summary.estimate_count_above(limit)
}
