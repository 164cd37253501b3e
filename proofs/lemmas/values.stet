// How the true counts and percentiles follow from the extremes and the zeros.
part of proved

proof fn counts_at_an_extreme(values: [F64], extreme: F64) {
  spec copies = values.count(value => value == extreme)

  claim if every value in values { extreme <= value } {
    values.count(value => value <= extreme) == copies
  }

  claim if every value in values { value <= extreme } {
    values.count(value => value < extreme) == values.size - copies
  }
}

// How counts of all the values follow from counts of those above zero.
proof fn counts_with_zeros(values: [F64], limit: F64) {
  decreases values.size

  spec positives = above_zero(values)
  spec zeros = values.size - positives.size

  claim if not limit.is_nan() and every value in values { value >= 0.0 } {
    true_count_above(values, limit)
        == (if limit < 0.0 { values.size } else { true_count_above(positives, limit) })
      and values.count(value => value <= limit) == values.size - true_count_above(values, limit)
      and positives.count(value => value <= limit)
        == positives.size - true_count_above(positives, limit)
      and values.count(value => value < limit)
        == (if limit <= 0.0 { 0 } else { zeros + positives.count(value => value < limit) })
  }

  if values.last() is some(last) {
    spec before = values[..values.size - 1]
    counts_with_zeros(before, limit)
    prove identical(values, before + [last])
    only_positives_are_appended(before, last)
  }
}

proof fn known_percentiles_are_recorded(
  summary: LongTailSummary,
  values: [F64],
  percent: Percent,
  truth: F64,
) {
  claim if summary.describes(values) and is_known_percentile(truth, values, percent) {
    summary.count > 0 and match summary.rank_unless_zero(percent) {
      some(rank) => summary.positives.extreme_at(rank) == truth
      none => truth == 0.0
    }
  }

  if not summary.describes(values) or not is_known_percentile(truth, values, percent) { return }
  spec positives = above_zero(values)
  counts_with_zeros(values, truth)
  counts_at_an_extreme(positives, truth)
  if truth > 0.0 {
    prove (every value in positives { truth <= value })
      or (every value in positives { value <= truth })
    prove is_extreme(truth, summary.positives)
  }
}

proof fn recorded_percentiles_are_right(
  summary: LongTailSummary,
  values: [F64],
  percent: Percent,
  value: F64,
) {
  require summary.count > 0

  spec recorded = match summary.rank_unless_zero(percent) {
    some(rank) => summary.positives.extreme_at(rank)
    none => some(0.0)
  }

  claim if summary.describes(values) and recorded == value { is_percentile(value, values, percent) }

  if not summary.describes(values) or recorded != value { return }
  spec positives = above_zero(values)
  spec rank = summary.rank_unless_zero(percent)
  counts_with_zeros(values, value)
  counts_at_an_extreme(positives, value)
  if rank is some(place) {
    prove value > 0.0
    prove true_count_above(positives, value) < place
    prove place <= positives.size - positives.count(each => each < value)
  } else {
    prove true_count_above(positives, value) == positives.size
  }

  prove values.count(each => each < value)
    <= summary.count - rank_of(percent, summary.count)
    < values.count(each => each <= value)
}
