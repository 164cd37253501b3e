// The laws behind README.md's "Certain answers and bounds".
part of proved

// "An answer by `:extremes` is right."

pub fn extremes_give_right_answers(
  summary: Summary,
  values: [F64],
  percent: Percent,
  limit: F64,
) -> Bool? {
  claim if succeeds and summary.agrees_with(values) and result is some(exceeds) {
    exceeds == truly_exceeds(values, percent, limit)
  }

  if summary.exceeds(percent, limit) is :extremes(exceeds) { exceeds } else { none }
}

pub fn long_tail_extremes_give_right_answers(
  summary: LongTailSummary,
  values: [F64],
  percent: Percent,
  limit: F64,
) -> Bool? {
  claim if succeeds and summary.describes(values) and result is some(exceeds) {
    exceeds == truly_exceeds(values, percent, limit)
  }

  proof counts_with_zeros(values, limit)
  proof extremes_bound_the_count(summary.positives, above_zero(values), limit)
  if summary.exceeds(percent, limit) is :extremes(exceeds) { exceeds } else { none }
}

// "As long as the inequalities are right, so is an answer by `:inequality`, and no call fails with
// `:inconsistent`."

pub fn inequalities_give_right_answers(
  summary: Summary,
  values: [F64],
  percent: Percent,
  limit: F64,
) -> Answer {
  claim if is_bounded_rightly(summary, values, limit) {
    not (fails :inconsistent)
      and if succeeds and result is :inequality(exceeds) {
        exceeds == truly_exceeds(values, percent, limit)
      }
  }

  summary.exceeds(percent, limit)
}

pub fn long_tail_inequalities_give_right_answers(
  summary: LongTailSummary,
  values: [F64],
  percent: Percent,
  limit: F64,
) -> Answer {
  claim if is_long_tail_bounded_rightly(summary, values, limit) {
    not (fails :inconsistent)
      and if succeeds and result is :inequality(exceeds) {
        exceeds == truly_exceeds(values, percent, limit)
      }
  }

  proof counts_with_zeros(values, limit)
  proof extremes_bound_the_count(summary.positives, above_zero(values), limit)
  summary.exceeds(percent, limit)
}

// "As long as the inequalities are right, the bounds on a count or a share contain the true one.
// Whether or not they are, the bounds on a count are exact if all of the values are above the
// limit, or none is."

pub fn count_bounds_are_right(summary: Summary, values: [F64], limit: F64) -> CountBounds {
  spec above = true_count_above(values, limit)

  claim if is_bounded_rightly(summary, values, limit) {
    succeeds and result.at_least <= above <= result.at_most
  }

  // Outside the range, the count is exact, and rests on no inequality.
  claim if not limit.is_nan()
      and summary.agrees_with(values)
      and (above == 0 or above == values.size) {
    succeeds and result.at_least == above and result.at_most == above
  }

  summary.count_above(limit)
}

pub fn long_tail_count_bounds_are_right(
  summary: LongTailSummary,
  values: [F64],
  limit: F64,
) -> CountBounds {
  spec above = true_count_above(values, limit)

  claim if is_long_tail_bounded_rightly(summary, values, limit) {
    succeeds and result.at_least <= above <= result.at_most
  }

  // Up to the smallest value above zero, and from the largest, it rests on no inequality.
  claim if not limit.is_nan()
      and summary.describes(values)
      and (above == 0 or every value in values { value == 0.0 or limit <= value }) {
    succeeds and result.at_least == above and result.at_most == above
  }

  proof counts_with_zeros(values, limit)
  proof extremes_bound_the_count(summary.positives, above_zero(values), limit)
  proof extremes_give_the_count(summary.positives, above_zero(values), limit)
  prove if summary.describes(values)
      and not limit.is_nan()
      and (every value in values { value == 0.0 or limit <= value }) {
    limit <= summary.positives.lowest()
  }

  prove if summary.describes(values) and not limit.is_nan() and above == 0 {
    limit >= summary.positives.highest()
  }

  summary.count_above(limit)
}

pub fn share_bounds_are_right(summary: Summary, values: [F64], limit: F64) -> ShareBounds {
  spec above = true_count_above(values, limit)

  claim if is_bounded_rightly(summary, values, limit) and values.size > 0 {
    succeeds
      and is_at_most(result.at_least, above, values.size)
      and is_at_least(result.at_most, above, values.size)
  }

  counts = count_bounds_are_right(summary, values, limit)
  shares = summary.share_above(limit)
  prove is_at_most(shares.at_least, counts.at_least, summary.count)
  prove is_at_least(shares.at_most, counts.at_most, summary.count)

  shares
}

pub fn long_tail_share_bounds_are_right(
  summary: LongTailSummary,
  values: [F64],
  limit: F64,
) -> ShareBounds {
  spec above = true_count_above(values, limit)

  claim if is_long_tail_bounded_rightly(summary, values, limit) and values.size > 0 {
    succeeds
      and is_at_most(result.at_least, above, values.size)
      and is_at_least(result.at_most, above, values.size)
  }

  counts = long_tail_count_bounds_are_right(summary, values, limit)
  shares = summary.share_above(limit)
  prove is_at_most(shares.at_least, counts.at_least, summary.count)

  shares
}

// "Except in an old summary, the bounds on a count are also exact at the smallest value, and in a
// `LongTailSummary` up to and including the smallest above zero. From a `Summary`'s smallest value
// to just below its largest, they count every copy of the largest and none of the smallest."
// For a long tail, that's the second claim of long_tail_count_bounds_are_right.

pub fn bounds_count_the_extremes(summary: Summary, values: [F64], limit: F64) -> CountBounds {
  claim if summary.describes(values) and summary.min() == limit {
    succeeds
      and result.at_least == values.count(value => value > limit)
      and result.at_most == result.at_least
  }

  claim if succeeds
      and summary.describes(values)
      and (summary.min(), summary.max()) is (some(least), some(greatest))
      and least <= limit < greatest {
    result.at_least >= values.count(value => value == greatest)
      and result.at_most <= values.count(value => value != least)
  }

  summary.count_above(limit)
}

// "Two steps toward the inequalities' bounds are proved. A summary adds up the right powers, and
// never undercounts the additions that have rounded them. And each inequality is worked out at
// points for which it's valid."
// Each kind's `new` and `of` claim the first for a start, and these laws carry it on. The second is
// claimed by choose_nodes, in numerics/inequalities.stet.

pub fn add_keeps_the_chain(edit summary: Summary, history: ProofOnly<Additions>, value: F64) {
  claim if succeeds and (old summary).comes_from(history) {
    summary.comes_from(:plus(history, :term(value)))
  }

  summary.add(value)
}

pub fn long_tail_add_keeps_the_chain(
  edit summary: LongTailSummary,
  history: ProofOnly<Additions>,
  value: F64,
) {
  claim if succeeds and value > 0.0 and (old summary).positives.comes_from(history) {
    summary.positives.comes_from(:plus(history, :term(value.ln())))
  }

  summary.add(value)
}

pub fn merge_keeps_the_chain(
  edit summary: Summary,
  history: ProofOnly<Additions>,
  other: Summary,
  other_history: ProofOnly<Additions>,
) {
  claim if succeeds and (old summary).comes_from(history) and other.comes_from(other_history) {
    summary.comes_from(:plus(history, other_history))
  }

  summary.merge(other)
}

// If a side has only zeros, merging_zeros_changes_nothing says that the other's chain is kept.
pub fn long_tail_merge_keeps_the_chain(
  edit summary: LongTailSummary,
  history: ProofOnly<Additions>,
  other: LongTailSummary,
  other_history: ProofOnly<Additions>,
) {
  claim if succeeds
      and old summary.positives.count > 0
      and other.positives.count > 0
      and (old summary).positives.comes_from(history)
      and other.positives.comes_from(other_history) {
    summary.positives.comes_from(:plus(history, other_history))
  }

  summary.merge(other)
}
