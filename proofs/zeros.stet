// The laws behind README.md's "Zeros in a LongTailSummary".
part of proved

// "Adding zeros, or merging with a summary that has only zeros, doesn't change what's recorded of
// the other values."

pub fn adding_zero_changes_nothing(edit summary: LongTailSummary, value: F64) {
  claim if value == 0.0 { identical(summary.positives, (old summary).positives) }

  summary.add(value)
}

pub fn merging_zeros_changes_nothing(edit summary: LongTailSummary, other: LongTailSummary) {
  claim if other.positives.count == 0 {
    identical(summary.positives, old summary.positives)
  } else if succeeds and old summary.positives.count == 0 {
    identical(summary.positives, other.positives)
  }

  summary.merge(other)
}

// "So it doesn't change the trusted powers, the bounds or the summary's estimate of the count above
// a limit of zero or more, or the estimate of the value that's a given number of places from the
// top."

pub proof fn zeros_change_no_bounds(summary: LongTailSummary, other: LongTailSummary, limit: F64) {
  require identical(summary.positives, other.positives), limit >= 0.0

  claim summary.trusted_powers() == other.trusted_powers()
  claim if summary.count_above(limit) returns bounds { other.count_above(limit) == bounds }
}

pub fn zeros_change_no_estimated_counts(
  summary: LongTailSummary,
  other: LongTailSummary,
  limit: F64,
) -> Int {
  claim if identical(summary.positives, other.positives)
      and limit >= 0.0
      and other.estimate_count_above(limit) returns count {
    succeeds and result == count
  }

  summary.estimate_count_above(limit)
}

pub fn zeros_change_no_estimates(
  summary: LongTailSummary,
  percent: Percent,
  other: LongTailSummary,
  other_percent: Percent,
) -> F64 {
  require summary.count > 0, other.count > 0

  claim if identical(summary.positives, other.positives)
      and rank_of(percent, summary.count) == rank_of(other_percent, other.count)
      and other.estimate_percentile(other_percent) returns estimate {
    succeeds and result == estimate
  }

  summary.estimate_percentile(percent)
}

pub proof fn zeros_change_no_curves(
  summary: LongTailSummary,
  percent: Percent,
  other: LongTailSummary,
  other_percent: Percent,
  most_powers: Powers,
) {
  require summary.count > 0, other.count > 0, identical(summary.positives, other.positives)
  require rank_of(percent, summary.count) == rank_of(other_percent, other.count)

  claim if other.fit(most_powers) returns fitted {
    summary.fit(most_powers).estimate_percentile(percent)
      == fitted.estimate_percentile(other_percent)
  }
}
