// The laws behind README.md's "Counts and extremes".
part of proved

// "The count and the extremes are exactly those of the values, after any adds and merges. So is the
// number of copies of each extreme, though in an old summary it may be too low."
// Each kind's `new` and `of` claim this for a start, and these laws carry it on.

pub fn add_keeps_exact(edit summary: Summary, values: [F64], value: F64) {
  claim if succeeds and (old summary).describes(values) { summary.describes(values + [value]) }
  claim if succeeds and (old summary).agrees_with(values) { summary.agrees_with(values + [value]) }

  summary.add(value)
}

pub fn long_tail_add_keeps_exact(edit summary: LongTailSummary, values: [F64], value: F64) {
  claim if succeeds and (old summary).describes(values) { summary.describes(values + [value]) }

  spec was_right = summary.describes(values)
  summary.add(value)
  prove if was_right and value > 0.0 { summary.positives.describes(above_zero(values) + [value]) }
}

pub fn merge_keeps_exact(edit summary: Summary, values: [F64], other: Summary, others: [F64]) {
  claim if succeeds and (old summary).describes(values) and other.describes(others) {
    summary.describes(values + others)
  }

  claim if succeeds and (old summary).agrees_with(values) and other.agrees_with(others) {
    summary.agrees_with(values + others)
  }

  summary.merge(other)
}

pub fn long_tail_merge_keeps_exact(
  edit summary: LongTailSummary,
  values: [F64],
  other: LongTailSummary,
  others: [F64],
) {
  claim if succeeds and (old summary).describes(values) and other.describes(others) {
    summary.describes(values + others)
  }

  spec were_right = summary.describes(values) and other.describes(others)
  spec before = summary.positives
  summary.merge(other)
  proof filter_join(values, others, value => value > 0.0)
  prove if before.count > 0 and other.positives.count > 0 {
    summary.positives.lowest() == min(before.lowest(), other.positives.lowest())
  }

  prove if were_right and before.count > 0 and other.positives.count > 0 {
    summary.positives.describes(above_zero(values) + above_zero(others))
  }
}

pub proof fn long_tail_extremes_are_exact(summary: LongTailSummary, values: [F64]) {
  require summary.describes(values)

  claim summary.count == values.size
  claim match (summary.min(), summary.max()) {
    (some(least), some(greatest)) => (every value in values { least <= value <= greatest })
      and (any value in values { value == least })
      and (any value in values { value == greatest })
    (none, none) => values.size == 0
    else => false
  }
}

// "An add or a merge fails only for a value that isn't finite, a negative value in a
// `LongTailSummary`, or a count that would overflow. It then changes nothing."
// Each kind's `add` and `merge` claim this themselves.

// "Except in an old summary, a percentile that's an extreme is given exactly by any curve, and by
// the summary even if a fit would fail. A question about it is answered by `:extremes`."

pub fn extreme_percentiles_are_exact_on_any_curve(
  summary: Summary,
  most_powers: Powers,
  values: [F64],
  percent: Percent,
  truth: F64,
) -> F64 {
  claim if succeeds
      and summary.describes(values)
      and is_percentile(truth, values, percent)
      and is_extreme(truth, summary) {
    result == truth
  }

  proof counts_at_an_extreme(values, truth)
  summary.fit(most_powers).estimate_percentile(percent)
}

pub fn long_tail_extreme_percentiles_are_exact_on_any_curve(
  summary: LongTailSummary,
  most_powers: Powers,
  values: [F64],
  percent: Percent,
  truth: F64,
) -> F64 {
  claim if succeeds and summary.describes(values) and is_known_percentile(truth, values, percent) {
    result == truth
  }

  proof known_percentiles_are_recorded(summary, values, percent, truth)
  summary.fit(most_powers).estimate_percentile(percent)
}

pub fn extreme_percentiles_need_no_curve(
  summary: Summary,
  values: [F64],
  percent: Percent,
  truth: F64,
) -> F64 {
  claim if summary.describes(values)
      and is_percentile(truth, values, percent)
      and is_extreme(truth, summary) {
    succeeds and result == truth
  }

  proof counts_at_an_extreme(values, truth)
  summary.estimate_percentile(percent)
}

pub fn long_tail_extreme_percentiles_need_no_curve(
  summary: LongTailSummary,
  values: [F64],
  percent: Percent,
  truth: F64,
) -> F64 {
  claim if summary.describes(values) and is_known_percentile(truth, values, percent) {
    succeeds and result == truth
  }

  proof known_percentiles_are_recorded(summary, values, percent, truth)
  summary.estimate_percentile(percent)
}

pub fn extreme_percentiles_are_certain(
  summary: Summary,
  values: [F64],
  percent: Percent,
  truth: F64,
  limit: F64,
) -> Answer {
  claim if not limit.is_nan()
      and summary.describes(values)
      and is_percentile(truth, values, percent)
      and is_extreme(truth, summary) {
    succeeds and result == :extremes(truth > limit)
  }

  proof counts_at_an_extreme(values, truth)
  summary.exceeds(percent, limit)
}

pub fn long_tail_extreme_percentiles_are_certain(
  summary: LongTailSummary,
  values: [F64],
  percent: Percent,
  truth: F64,
  limit: F64,
) -> Answer {
  claim if not limit.is_nan()
      and summary.describes(values)
      and is_known_percentile(truth, values, percent) {
    succeeds and result == :extremes(truth > limit)
  }

  proof known_percentiles_are_recorded(summary, values, percent, truth)
  summary.exceeds(percent, limit)
}
