// What the extremes say about the true count above a limit.
part of powersums

internal proof fn extremes_bound_the_count(summary: Summary, values: [F64], limit: F64) {
  claim if summary.agrees_with(values) and not limit.is_nan() {
    summary.count_above_by_extremes(limit).holds(values.count(value => value > limit))
  }
}

internal proof fn extremes_give_the_count(summary: Summary, values: [F64], limit: F64) {
  claim if summary.describes(values) and (limit <= summary.low or limit >= summary.high) {
    summary.count_above_by_extremes(limit).at_least
      == summary.count_above_by_extremes(limit).at_most
  }
}
