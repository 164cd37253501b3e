// What the true answers are, by the values themselves. The laws compare a summary's with these.
part of proved

spec fn true_count_above(values: [F64], limit: F64) -> Int { values.count(value => value > limit) }

// Whether fewer than that percent of the values, or none of them, are at or below the limit.
spec fn truly_exceeds(values: [F64], percent: Percent, limit: F64) -> Bool {
  within = values.count(value => value <= limit)
  within == 0 or within * 100_000_000 < percent.units * values.size
}

// Whether the value is the smallest that at least that percent of the values are at or below.
spec fn is_percentile(value: F64, values: [F64], percent: Percent) -> Bool {
  below = values.count(other => other < value)
  (below == 0 or below * 100_000_000 < percent.units * values.size)
    and not truly_exceeds(values, percent, value)
}

spec fn is_extreme(value: F64, summary: Summary) -> Bool {
  summary.min() == value or summary.max() == value
}

// Whether the percentile is this value, and that's zero, the smallest above zero or the largest.
spec fn is_known_percentile(truth: F64, values: [F64], percent: Percent) -> Bool {
  is_percentile(truth, values, percent)
    and (any value in values { value == truth })
    and ((every value in values { value == 0.0 or truth <= value })
      or (every value in values { value <= truth }))
}

// Whether the summary is of these values, and each inequality's bounds hold their count above the
// limit. This is what README.md means by "as long as the inequalities are right".
spec fn is_bounded_rightly(summary: Summary, values: [F64], limit: F64) -> Bool {
  not limit.is_nan()
    and summary.agrees_with(values)
    and summary.linear().inequalities_hold(limit, true_count_above(values, limit))
}

spec fn is_long_tail_bounded_rightly(summary: LongTailSummary, values: [F64], limit: F64) -> Bool {
  not limit.is_nan()
    and summary.describes(values)
    and summary.logarithmic().inequalities_hold(limit, true_count_above(values, limit))
}
