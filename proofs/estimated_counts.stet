// The laws behind README.md's "Estimated counts and shares".
part of proved

// "A higher limit never gets a higher count or share, from a curve or from a summary, even one
// whose fit fails. The count is from 0 to the count of all the values, and the share is from 0 to
// 1."
// The calls claim those ranges themselves.

pub proof fn curve_counts_never_rise(curve: Curve, lower: F64, higher: F64) {
  require lower <= higher

  claim curve.estimate_count_above(lower) >= curve.estimate_count_above(higher)
  claim curve.estimate_share_above(lower) >= curve.estimate_share_above(higher)

  spec above = curve.ranks_above(higher)
  if above > 0 {
    counts_are_of_estimates(curve, above, lower)
    counts_are_of_estimates(curve, above, higher)
  }
}

pub proof fn estimated_counts_never_rise(summary: Summary, lower: F64, higher: F64) {
  require lower <= higher

  claim if summary.estimate_count_above(lower) returns first
      and summary.estimate_count_above(higher) returns second {
    first >= second
  }

  claim if summary.estimate_share_above(lower) returns first
      and summary.estimate_share_above(higher) returns second {
    first >= second
  }

  counts_without_a_curve_never_rise(summary.linear(), lower, higher)
  estimated_counts_are_the_curves(summary, lower)
  estimated_counts_are_the_curves(summary, higher)
  if summary.fit() returns fitted { curve_counts_never_rise(fitted, lower, higher) }
  if summary.count > 0
      and summary.estimate_count_above(lower) returns first
      and summary.estimate_count_above(higher) returns second {
    shares_keep_their_order(second, first, summary.count)
  }
}

pub proof fn long_tail_estimated_counts_never_rise(
  summary: LongTailSummary,
  lower: F64,
  higher: F64,
) {
  require lower <= higher

  claim if summary.estimate_count_above(lower) returns first
      and summary.estimate_count_above(higher) returns second {
    first >= second
  }

  claim if summary.estimate_share_above(lower) returns first
      and summary.estimate_share_above(higher) returns second {
    first >= second
  }

  counts_without_a_curve_never_rise(summary.logarithmic(), lower, higher)
  long_tail_estimated_counts_are_the_curves(summary, lower)
  long_tail_estimated_counts_are_the_curves(summary, higher)
  if summary.fit() returns fitted { curve_counts_never_rise(fitted, lower, higher) }
  if summary.count > 0
      and summary.estimate_count_above(lower) returns first
      and summary.estimate_count_above(higher) returns second {
    shares_keep_their_order(second, first, summary.count)
  }
}

// "Where its fit succeeds, a summary gives the same count and share as that curve."

pub proof fn estimated_counts_are_the_curves(summary: Summary, limit: F64) {
  require not limit.is_nan()

  claim if summary.fit() returns fitted {
    summary.estimate_count_above(limit) == fitted.estimate_count_above(limit)
      and summary.estimate_share_above(limit) == fitted.estimate_share_above(limit)
  }

  if summary.fit() returns fitted { counts_without_a_curve_are_the_curves(fitted, limit) }
}

pub proof fn long_tail_estimated_counts_are_the_curves(summary: LongTailSummary, limit: F64) {
  require not limit.is_nan()

  claim if summary.fit() returns fitted {
    summary.estimate_count_above(limit) == fitted.estimate_count_above(limit)
      and summary.estimate_share_above(limit) == fitted.estimate_share_above(limit)
  }

  if summary.fit() returns fitted { counts_without_a_curve_are_the_curves(fitted, limit) }
}

// "The count never contradicts the same curve's estimated percentiles. Outside the blur of
// rounding, it never contradicts a certain answer either."

pub proof fn counts_agree_with_percentiles(curve: Curve, percent: Percent, limit: F64) {
  require not limit.is_nan()

  spec within = curve.count - curve.estimate_count_above(limit)

  claim (curve.estimate_percentile(percent) > limit)
    == (within == 0 or within * 100_000_000 < percent.units * curve.count)

  spec rank = rank_of(percent, curve.count)
  if rank <= curve.summary.count { counts_are_of_estimates(curve, rank, limit) }
}

// If it's certain that the value at a rank is above the limit, or isn't, the count says the same.
pub proof fn counts_keep_to_certain_answers(curve: Curve, rank: Rank, limit: F64, exceeds: Bool) {
  require rank <= curve.summary.count, curve.scaled().is_outside_blur(rank, limit, exceeds)

  claim (curve.estimate_count_above(limit) >= rank) == exceeds

  counts_are_of_estimates(curve, rank, limit)
  results_keep_to_certain_answers(curve.scaled(), rank, curve.smooth_value(rank), limit, exceeds)
}

// "Except in an old summary, a summary's count is exact, and needs no curve, for a limit up to and
// including the smallest value (the smallest above zero, in a `LongTailSummary`), or from the
// largest on. As long as the inequalities are right, a summary with no curve either fails or gives
// the true count."

pub fn estimated_counts_are_right(summary: Summary, values: [F64], limit: F64) -> Int {
  spec above = true_count_above(values, limit)

  // Up to the smallest value, and from the largest, it's exact, and no curve is fitted.
  claim if summary.describes(values) and (limit <= summary.lowest() or limit >= summary.highest()) {
    succeeds and result == above and Summary.fit never called
  }

  // With no curve there's no guess.
  claim if succeeds
      and is_bounded_rightly(summary, values, limit)
      and not (summary.fit() returns _) {
    result == above
  }

  proof extremes_bound_the_count(summary, values, limit)
  summary.estimate_count_above(limit)
}

pub fn long_tail_estimated_counts_are_right(
  summary: LongTailSummary,
  values: [F64],
  limit: F64,
) -> Int {
  spec above = true_count_above(values, limit)
  spec positives = summary.positives

  // Up to the smallest value above zero, and from the largest, it's exact, and no curve is fitted.
  claim if summary.describes(values)
      and (limit <= positives.lowest() or limit >= positives.highest()) {
    succeeds and result == above and LongTailSummary.fit never called
  }

  // With no curve there's no guess.
  claim if succeeds
      and is_long_tail_bounded_rightly(summary, values, limit)
      and not (summary.fit() returns _) {
    result == above
  }

  proof extremes_bound_the_count(positives, above_zero(values), limit)
  summary.estimate_count_above(limit)
}

// "Outside the blur of rounding, a summary's count needs no curve wherever its bounds are exact."
// Each kind's `estimate_count_above` claims that it only fits one if count_without_a_curve is none.

pub proof fn exact_bounds_need_no_curve(scaled: ScaledSummary, limit: F64, count: Int) {
  require 0 < count < scaled.summary.count, not limit.is_nan()
  require scaled.is_outside_blur(count + 1, limit, false)
  require scaled.is_outside_blur(count, limit, true)

  claim if scaled.count_above(limit) returns bounds
      and bounds == CountBounds { at_least: count, at_most: count } {
    scaled.count_without_a_curve(limit) == count
  }

  results_keep_to_certain_answers(scaled, count + 1, scaled.summary.highest(), limit, false)
  results_keep_to_certain_answers(scaled, count, scaled.summary.lowest(), limit, true)
}
