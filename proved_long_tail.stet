// The laws of a long-tail summary. They're about the values as they were given.
part of proved

pub fn long_tail_add_keeps_exact(edit summary: LongTailSummary, values: [F64], value: F64) {
  claim if succeeds and (old summary).describes(values) { summary.describes(values + [value]) }

  spec was_right = summary.describes(values)
  summary.add(value)
  prove if was_right and value > 0.0 { summary.positives.describes(above_zero(values) + [value]) }
}

pub fn long_tail_merge_keeps_exact(
  edit summary: LongTailSummary,
  values: [F64],
  other: LongTailSummary,
  others: [F64],
) {
  claim if succeeds and (old summary).describes(values) and other.describes(others) {
    summary.describes(values + others)
  }

  spec were_right = summary.describes(values) and other.describes(others)
  spec before = summary.positives
  summary.merge(other)
  proof filter_join(values, others, value => value > 0.0)
  prove if before.count > 0 and other.positives.count > 0 {
    summary.positives.lowest() == min(before.lowest(), other.positives.lowest())
  }

  prove if were_right and before.count > 0 and other.positives.count > 0 {
    summary.positives.describes(above_zero(values) + above_zero(others))
  }
}

pub proof fn long_tail_extremes_are_exact(summary: LongTailSummary, values: [F64]) {
  require summary.describes(values)

  claim summary.count == values.size
  claim match (summary.min(), summary.max()) {
    (some(least), some(greatest)) => (every value in values { least <= value <= greatest })
      and (any value in values { value == least })
      and (any value in values { value == greatest })
    (none, none) => values.size == 0
    else => false
  }
}

pub fn long_tail_add_keeps_the_chain(
  edit summary: LongTailSummary,
  history: ProofOnly<Additions>,
  value: F64,
) {
  claim if succeeds and value > 0.0 and (old summary).positives.comes_from(history) {
    summary.positives.comes_from(:plus(history, :term(value.ln())))
  }

  summary.add(value)
}

// If a side has only zeros, merging_zeros_changes_nothing says that the other's chain is kept.
pub fn long_tail_merge_keeps_the_chain(
  edit summary: LongTailSummary,
  history: ProofOnly<Additions>,
  other: LongTailSummary,
  other_history: ProofOnly<Additions>,
) {
  claim if succeeds
      and old summary.positives.count > 0
      and other.positives.count > 0
      and (old summary).positives.comes_from(history)
      and other.positives.comes_from(other_history) {
    summary.positives.comes_from(:plus(history, other_history))
  }

  summary.merge(other)
}

// Zeros leave all that's recorded of the other values as it was, bit for bit.
pub fn adding_zero_changes_nothing(edit summary: LongTailSummary, value: F64) {
  claim if value == 0.0 { identical(summary.positives, (old summary).positives) }

  summary.add(value)
}

pub fn merging_zeros_changes_nothing(edit summary: LongTailSummary, other: LongTailSummary) {
  claim if other.positives.count == 0 {
    identical(summary.positives, old summary.positives)
  } else if succeeds and old summary.positives.count == 0 {
    identical(summary.positives, other.positives)
  }

  summary.merge(other)
}

// And what's said of the other values rests on that record alone.
pub proof fn zeros_change_no_bounds(summary: LongTailSummary, other: LongTailSummary, limit: F64) {
  require identical(summary.positives, other.positives), limit >= 0.0

  claim summary.trusted_powers() == other.trusted_powers()
  claim if summary.count_above(limit) returns bounds { other.count_above(limit) == bounds }
}

pub fn zeros_change_no_estimates(
  summary: LongTailSummary,
  percent: Percent,
  other: LongTailSummary,
  other_percent: Percent,
) -> F64 {
  require summary.count > 0, other.count > 0

  claim if identical(summary.positives, other.positives)
      and rank_of(percent, summary.count) == rank_of(other_percent, other.count)
      and other.estimate_percentile(other_percent) returns estimate {
    succeeds and result == estimate
  }

  summary.estimate_percentile(percent)
}

pub proof fn zeros_change_no_curves(
  summary: LongTailSummary,
  percent: Percent,
  other: LongTailSummary,
  other_percent: Percent,
  most_powers: Powers,
) {
  require summary.count > 0, other.count > 0, identical(summary.positives, other.positives)
  require rank_of(percent, summary.count) == rank_of(other_percent, other.count)

  claim if other.fit(most_powers) returns fitted {
    summary.fit(most_powers).estimate_percentile(percent)
      == fitted.estimate_percentile(other_percent)
  }
}

// How counts of all the values follow from counts of those above zero.
proof fn counts_with_zeros(values: [F64], limit: F64) {
  decreases values.size

  spec positives = above_zero(values)
  spec zeros = values.size - positives.size

  claim if not limit.is_nan() and every value in values { value >= 0.0 } {
    true_count_above(values, limit)
        == (if limit < 0.0 { values.size } else { true_count_above(positives, limit) })
      and values.count(value => value <= limit) == values.size - true_count_above(values, limit)
      and positives.count(value => value <= limit)
        == positives.size - true_count_above(positives, limit)
      and values.count(value => value < limit)
        == (if limit <= 0.0 { 0 } else { zeros + positives.count(value => value < limit) })
  }

  if values.last() is some(last) {
    spec before = values[..values.size - 1]
    counts_with_zeros(before, limit)
    prove identical(values, before + [last])
    only_positives_are_appended(before, last)
  }
}

spec fn is_long_tail_bounded_rightly(summary: LongTailSummary, values: [F64], limit: F64) -> Bool {
  not limit.is_nan()
    and summary.describes(values)
    and summary.logarithmic().inequalities_hold(limit, true_count_above(values, limit))
}

pub fn long_tail_extremes_give_right_answers(
  summary: LongTailSummary,
  values: [F64],
  percent: Percent,
  limit: F64,
) -> Bool? {
  claim if succeeds and summary.describes(values) and result is some(exceeds) {
    exceeds == truly_exceeds(values, percent, limit)
  }

  proof counts_with_zeros(values, limit)
  proof extremes_bound_the_count(summary.positives, above_zero(values), limit)
  if summary.exceeds(percent, limit) is :extremes(exceeds) { exceeds } else { none }
}

// If each inequality's bounds hold, the answer is right, and isn't refused as inconsistent.
pub fn long_tail_inequalities_give_right_answers(
  summary: LongTailSummary,
  values: [F64],
  percent: Percent,
  limit: F64,
) -> Answer {
  claim if is_long_tail_bounded_rightly(summary, values, limit) {
    not (fails :inconsistent)
      and if succeeds and result is :inequality(exceeds) {
        exceeds == truly_exceeds(values, percent, limit)
      }
  }

  proof counts_with_zeros(values, limit)
  proof extremes_bound_the_count(summary.positives, above_zero(values), limit)
  summary.exceeds(percent, limit)
}

pub fn long_tail_count_bounds_are_right(
  summary: LongTailSummary,
  values: [F64],
  limit: F64,
) -> CountBounds {
  spec above = true_count_above(values, limit)

  claim if is_long_tail_bounded_rightly(summary, values, limit) {
    succeeds and result.at_least <= above <= result.at_most
  }

  // Up to the smallest value above zero, and from the largest, it rests on no inequality.
  claim if not limit.is_nan()
      and summary.describes(values)
      and (above == 0 or every value in values { value == 0.0 or limit <= value }) {
    succeeds and result.at_least == above and result.at_most == above
  }

  proof counts_with_zeros(values, limit)
  proof extremes_bound_the_count(summary.positives, above_zero(values), limit)
  proof extremes_give_the_count(summary.positives, above_zero(values), limit)
  prove if summary.describes(values)
      and not limit.is_nan()
      and (every value in values { value == 0.0 or limit <= value }) {
    limit <= summary.positives.lowest()
  }

  prove if summary.describes(values) and not limit.is_nan() and above == 0 {
    limit >= summary.positives.highest()
  }

  summary.count_above(limit)
}

pub fn long_tail_share_bounds_are_right(
  summary: LongTailSummary,
  values: [F64],
  limit: F64,
) -> ShareBounds {
  spec above = true_count_above(values, limit)

  claim if is_long_tail_bounded_rightly(summary, values, limit) and values.size > 0 {
    succeeds
      and is_at_most(result.at_least, above, values.size)
      and is_at_least(result.at_most, above, values.size)
  }

  counts = long_tail_count_bounds_are_right(summary, values, limit)
  shares = summary.share_above(limit)
  prove is_at_most(shares.at_least, counts.at_least, summary.count)

  shares
}

// Whether the percentile is this value, and that's zero, the smallest above zero or the largest.
spec fn is_known_percentile(truth: F64, values: [F64], percent: Percent) -> Bool {
  is_percentile(truth, values, percent)
    and (any value in values { value == truth })
    and ((every value in values { value == 0.0 or truth <= value })
      or (every value in values { value <= truth }))
}

proof fn known_percentiles_are_recorded(
  summary: LongTailSummary,
  values: [F64],
  percent: Percent,
  truth: F64,
) {
  claim if summary.describes(values) and is_known_percentile(truth, values, percent) {
    summary.count > 0 and match summary.rank_unless_zero(percent) {
      some(rank) => summary.positives.extreme_at(rank) == truth
      none => truth == 0.0
    }
  }

  if not summary.describes(values) or not is_known_percentile(truth, values, percent) { return }
  spec positives = above_zero(values)
  counts_with_zeros(values, truth)
  counts_at_an_extreme(positives, truth)
  if truth > 0.0 {
    prove (every value in positives { truth <= value })
      or (every value in positives { value <= truth })
    prove is_extreme(truth, summary.positives)
  }
}

// It's given even if no curve can be fitted.
pub fn long_tail_extreme_percentiles_need_no_curve(
  summary: LongTailSummary,
  values: [F64],
  percent: Percent,
  truth: F64,
) -> F64 {
  claim if summary.describes(values) and is_known_percentile(truth, values, percent) {
    succeeds and result == truth
  }

  proof known_percentiles_are_recorded(summary, values, percent, truth)
  summary.estimate_percentile(percent)
}

pub fn long_tail_extreme_percentiles_are_exact_on_any_curve(
  summary: LongTailSummary,
  most_powers: Powers,
  values: [F64],
  percent: Percent,
  truth: F64,
) -> F64 {
  claim if succeeds and summary.describes(values) and is_known_percentile(truth, values, percent) {
    result == truth
  }

  proof known_percentiles_are_recorded(summary, values, percent, truth)
  summary.fit(most_powers).estimate_percentile(percent)
}

pub fn long_tail_extreme_percentiles_are_certain(
  summary: LongTailSummary,
  values: [F64],
  percent: Percent,
  truth: F64,
  limit: F64,
) -> Answer {
  claim if not limit.is_nan()
      and summary.describes(values)
      and is_known_percentile(truth, values, percent) {
    succeeds and result == :extremes(truth > limit)
  }

  proof known_percentiles_are_recorded(summary, values, percent, truth)
  summary.exceeds(percent, limit)
}

// So what's proved of a curve's estimates holds of a long-tail summary's too.
pub fn long_tail_estimates_are_the_curves(summary: LongTailSummary, percent: Percent) -> F64 {
  claim if summary.fit() returns fitted {
    succeeds and result == fitted.estimate_percentile(percent)
  }

  summary.estimate_percentile(percent)
}

pub fn long_tail_estimates_keep_to_certain_answers(
  summary: LongTailSummary,
  most_powers: Powers,
  percent: Percent,
  limit: F64,
  exceeds: Bool,
) -> F64 {
  claim if succeeds {
    match summary.rank_unless_zero(percent) {
      some(rank) => if summary.logarithmic().is_outside_blur(rank, limit, exceeds) {
        (result > limit) == exceeds
      }
      none => result == 0.0
    }
  }

  fitted = summary.fit(most_powers)
  if summary.rank_unless_zero(percent) is some(rank) {
    spec positives = summary.positives
    proof results_keep_to_certain_answers(
      summary.logarithmic(),
      rank,
      fitted.smooth_value(rank),
      limit,
      exceeds,
    )
  }

  fitted.estimate_percentile(percent)
}

// An estimate only leaves the curve's value if that's ruled out, and passes none that's allowed.
pub fn long_tail_estimates_move_no_further_than_needed(
  summary: LongTailSummary,
  most_powers: Powers,
  percent: Percent,
  passed: F64,
) -> Curve {
  claim if succeeds and summary.rank_unless_zero(percent) is some(rank) {
    smooth = result.smooth_value(rank)
    estimate = result.estimate_percentile(percent)
    if smooth <= passed < estimate or estimate < passed <= smooth {
      summary.logarithmic().rules_out(rank, passed)
    }
  }

  fitted = summary.fit(most_powers)
  if summary.rank_unless_zero(percent) is some(rank) {
    spec positives = summary.positives
    proof results_only_pass_what_is_ruled_out(
      summary.logarithmic(),
      rank,
      fitted.smooth_value(rank),
      passed,
    )
    proof known_extremes_are_certain(summary.logarithmic(), rank, passed)
    proof known_extremes_are_certain(summary.logarithmic(), rank, positives.lowest())
  }

  fitted
}

// With no curve there's no guess: all that's given is a value that really is the percentile.
pub fn long_tail_estimates_without_a_curve_are_right(
  summary: LongTailSummary,
  values: [F64],
  percent: Percent,
) -> F64 {
  claim if succeeds and summary.describes(values) and not (summary.fit() returns _) {
    is_percentile(result, values, percent)
  }

  estimate = summary.estimate_percentile(percent)
  proof recorded_percentiles_are_right(summary, values, percent, estimate)
  estimate
}

proof fn recorded_percentiles_are_right(
  summary: LongTailSummary,
  values: [F64],
  percent: Percent,
  value: F64,
) {
  require summary.count > 0

  spec recorded = match summary.rank_unless_zero(percent) {
    some(rank) => summary.positives.extreme_at(rank)
    none => some(0.0)
  }

  claim if summary.describes(values) and recorded == value { is_percentile(value, values, percent) }

  if not summary.describes(values) or recorded != value { return }
  spec positives = above_zero(values)
  spec rank = summary.rank_unless_zero(percent)
  counts_with_zeros(values, value)
  counts_at_an_extreme(positives, value)
  if rank is some(place) {
    prove value > 0.0
    prove true_count_above(positives, value) < place
    prove place <= positives.size - positives.count(each => each < value)
  } else {
    prove true_count_above(positives, value) == positives.size
  }

  prove values.count(each => each < value)
    <= summary.count - rank_of(percent, summary.count)
    < values.count(each => each <= value)
}
