// The laws of a long-tail summary. They're about the values as they were given.
part of proved

pub fn long_tail_add_keeps_exact(edit summary: LongTailSummary, values: [F64], value: F64) {
  claim if succeeds and (old summary).describes(values) { summary.describes(values + [value]) }

  spec was_right = summary.describes(values)
  summary.add(value)
  proof one_more(values, value)
  prove if was_right and value > 0.0 { summary.positives.describes(above_zero(values) + [value]) }
  prove if was_right { summary.positives.describes(above_zero(values + [value])) }
}

pub fn long_tail_merge_keeps_exact(
  edit summary: LongTailSummary,
  values: [F64],
  other: LongTailSummary,
  others: [F64],
) {
  claim if succeeds and (old summary).describes(values) and other.describes(others) {
    summary.describes(values + others)
  }

  spec were_right = summary.describes(values) and other.describes(others)
  spec before = summary.positives
  summary.merge(other)
  proof filter_join(values, others, value => value > 0.0)
  prove if before.count > 0 and other.positives.count > 0 {
    summary.positives.lowest() == min(before.lowest(), other.positives.lowest())
  }

  prove if were_right and before.count > 0 and other.positives.count > 0 {
    summary.positives.describes(above_zero(values) + above_zero(others))
  }

  prove if were_right and before.count == 0 {
    identical(above_zero(values + others), above_zero(others))
  }

  prove if were_right and other.positives.count == 0 {
    identical(above_zero(values + others), above_zero(values))
  }

  prove if were_right { summary.positives.describes(above_zero(values + others)) }
}

pub proof fn long_tail_extremes_are_exact(summary: LongTailSummary, values: [F64]) {
  require summary.describes(values)

  claim summary.count == values.size
  claim match (summary.min(), summary.max()) {
    (some(least), some(greatest)) => (every value in values { least <= value <= greatest })
      and (any value in values { value == least })
      and (any value in values { value == greatest })
    (none, none) => values.size == 0
    else => false
  }
}

pub fn long_tail_add_keeps_the_chain(
  edit summary: LongTailSummary,
  history: ProofOnly<Additions>,
  value: F64,
) {
  claim if succeeds and value > 0.0 and (old summary).positives.comes_from(history) {
    summary.positives.comes_from(:plus(history, :term(value.ln())))
  }

  summary.add(value)
}

// If a side has only zeros, merging_zeros_changes_nothing says that the other's chain is kept.
pub fn long_tail_merge_keeps_the_chain(
  edit summary: LongTailSummary,
  history: ProofOnly<Additions>,
  other: LongTailSummary,
  other_history: ProofOnly<Additions>,
) {
  claim if succeeds
      and old summary.positives.count > 0
      and other.positives.count > 0
      and (old summary).positives.comes_from(history)
      and other.positives.comes_from(other_history) {
    summary.positives.comes_from(:plus(history, other_history))
  }

  summary.merge(other)
}

// Zeros leave all that's recorded of the other values as it was, bit for bit.
pub fn adding_zero_changes_nothing(edit summary: LongTailSummary, value: F64) {
  claim if value == 0.0 { identical(summary.positives, (old summary).positives) }

  summary.add(value)
}

pub fn merging_zeros_changes_nothing(edit summary: LongTailSummary, other: LongTailSummary) {
  claim if other.positives.count == 0 {
    identical(summary.positives, old summary.positives)
  } else if succeeds and old summary.positives.count == 0 {
    identical(summary.positives, other.positives)
  }

  summary.merge(other)
}

// And what's said of the other values rests on that record alone.
pub proof fn zeros_change_no_bounds(summary: LongTailSummary, other: LongTailSummary, limit: F64) {
  require identical(summary.positives, other.positives), limit >= 0.0

  claim summary.trusted_powers() == other.trusted_powers()
  claim if summary.count_above(limit) returns bounds { other.count_above(limit) == bounds }
}

spec fn places_from_top(summary: LongTailSummary, percent: Percent) -> Int {
  require summary.count > 0

  summary.count - rank_of(percent, summary.count)
}

pub fn zeros_change_no_estimates(
  summary: LongTailSummary,
  percent: Percent,
  other: LongTailSummary,
  other_percent: Percent,
) -> F64 {
  require summary.count > 0, other.count > 0

  claim if identical(summary.positives, other.positives)
      and places_from_top(summary, percent) == places_from_top(other, other_percent)
      and other.estimate_percentile(other_percent) returns estimate {
    succeeds and result == estimate
  }

  summary.estimate_percentile(percent)
}
