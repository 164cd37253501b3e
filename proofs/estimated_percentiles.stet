// The laws behind README.md's "Estimated percentiles".
part of proved

// "Estimates never decrease as the percent rises, and never leave the range of the values."
// Curve.estimate_percentile claims the range itself.

pub proof fn estimates_never_decrease(curve: Curve, lower: Percent, higher: Percent) {
  require lower <= higher

  claim curve.estimate_percentile(lower) <= curve.estimate_percentile(higher)

  spec later = rank_of(lower, curve.count)
  if later <= curve.summary.count {
    ranks_are_in_order(curve, later, rank_of(higher, curve.count))
  }
}

// "Outside the blur of rounding, they never contradict a certain answer, however few powers the
// curve was fitted to."

pub fn estimates_keep_to_certain_answers(
  summary: Summary,
  most_powers: Powers,
  percent: Percent,
  limit: F64,
  exceeds: Bool,
) -> F64 {
  claim if succeeds
      and summary.linear().is_outside_blur(rank_of(percent, summary.count), limit, exceeds) {
    (result > limit) == exceeds
  }

  fitted = summary.fit(most_powers)
  spec rank = rank_of(percent, summary.count)
  proof results_keep_to_certain_answers(
    summary.linear(),
    rank,
    fitted.smooth_value(rank),
    limit,
    exceeds,
  )
  proof known_extremes_are_certain(summary.linear(), rank, limit)
  fitted.estimate_percentile(percent)
}

pub fn long_tail_estimates_keep_to_certain_answers(
  summary: LongTailSummary,
  most_powers: Powers,
  percent: Percent,
  limit: F64,
  exceeds: Bool,
) -> F64 {
  claim if succeeds {
    match summary.rank_unless_zero(percent) {
      some(rank) => if summary.logarithmic().is_outside_blur(rank, limit, exceeds) {
        (result > limit) == exceeds
      }
      none => result == 0.0
    }
  }

  fitted = summary.fit(most_powers)
  if summary.rank_unless_zero(percent) is some(rank) {
    spec positives = summary.positives
    proof results_keep_to_certain_answers(
      summary.logarithmic(),
      rank,
      fitted.smooth_value(rank),
      limit,
      exceeds,
    )
  }

  fitted.estimate_percentile(percent)
}

// "An estimate is only moved off the curve if the certain answers rule out the curve's value, and
// no further than they require."

pub fn estimates_move_no_further_than_needed(
  summary: Summary,
  most_powers: Powers,
  percent: Percent,
  passed: F64,
) -> Curve {
  claim if succeeds {
    smooth = result.smooth_value(rank_of(percent, summary.count))
    estimate = result.estimate_percentile(percent)
    if smooth <= passed < estimate or estimate < passed <= smooth {
      summary.linear().rules_out(rank_of(percent, summary.count), passed)
    }
  }

  fitted = summary.fit(most_powers)
  spec rank = rank_of(percent, summary.count)
  proof results_only_pass_what_is_ruled_out(
    summary.linear(),
    rank,
    fitted.smooth_value(rank),
    passed,
  )
  proof known_extremes_are_certain(summary.linear(), rank, passed)
  proof known_extremes_are_certain(summary.linear(), rank, summary.lowest())
  fitted
}

pub fn long_tail_estimates_move_no_further_than_needed(
  summary: LongTailSummary,
  most_powers: Powers,
  percent: Percent,
  passed: F64,
) -> Curve {
  claim if succeeds and summary.rank_unless_zero(percent) is some(rank) {
    smooth = result.smooth_value(rank)
    estimate = result.estimate_percentile(percent)
    if smooth <= passed < estimate or estimate < passed <= smooth {
      summary.logarithmic().rules_out(rank, passed)
    }
  }

  fitted = summary.fit(most_powers)
  if summary.rank_unless_zero(percent) is some(rank) {
    proof results_only_pass_what_is_ruled_out(
      summary.logarithmic(),
      rank,
      fitted.smooth_value(rank),
      passed,
    )
    proof known_extremes_are_certain(summary.logarithmic(), rank, passed)
  }

  fitted
}

// "A summary gives the same estimates as its curve from `fit()`. If there's no curve, it either
// fails or gives the true percentile."

pub fn estimates_are_the_curves(summary: Summary, percent: Percent) -> F64 {
  claim if summary.fit() returns fitted {
    succeeds and result == fitted.estimate_percentile(percent)
  }

  summary.estimate_percentile(percent)
}

pub fn long_tail_estimates_are_the_curves(summary: LongTailSummary, percent: Percent) -> F64 {
  claim if summary.fit() returns fitted {
    succeeds and result == fitted.estimate_percentile(percent)
  }

  summary.estimate_percentile(percent)
}

pub fn estimates_without_a_curve_are_right(
  summary: Summary,
  values: [F64],
  percent: Percent,
) -> F64 {
  claim if succeeds and summary.agrees_with(values) and not (summary.fit() returns _) {
    is_extreme(result, summary) and is_percentile(result, values, percent)
  }

  summary.estimate_percentile(percent)
}

pub fn long_tail_estimates_without_a_curve_are_right(
  summary: LongTailSummary,
  values: [F64],
  percent: Percent,
) -> F64 {
  claim if succeeds and summary.describes(values) and not (summary.fit() returns _) {
    is_percentile(result, values, percent)
  }

  estimate = summary.estimate_percentile(percent)
  proof recorded_percentiles_are_right(summary, values, percent, estimate)
  estimate
}

// "`exceeds` labels its answer `:estimate` exactly when it fitted a curve, and then gives that
// curve's answer. It only fits one if the extremes and the inequalities all leave the question
// open."
// Each kind's `exceeds` claims this itself.
