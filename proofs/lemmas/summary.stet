// What a summary's extremes and certain answers say.
part of powersums

internal proof fn extremes_bound_the_count(summary: Summary, values: [F64], limit: F64) {
  claim if summary.agrees_with(values) and not limit.is_nan() {
    summary.count_above_by_extremes(limit).holds(values.count(value => value > limit))
  }
}

internal proof fn extremes_give_the_count(summary: Summary, values: [F64], limit: F64) {
  claim if summary.describes(values) and (limit <= summary.low or limit >= summary.high) {
    summary.count_above_by_extremes(limit).at_least
      == summary.count_above_by_extremes(limit).at_most
  }
}

internal proof fn known_extremes_are_certain(
  summary: Summary,
  scale: Scale,
  rank: Rank,
  limit: F64,
) {
  require rank <= summary.count

  claim if not limit.is_nan() and summary.extreme_at(rank) is some(extreme) {
    summary.certainly_exceeds(scale, rank, limit) == (extreme > limit)
  }
}

internal proof fn certain_answers_are_in_order(
  summary: Summary,
  scale: Scale,
  lower: Rank,
  higher: Rank,
  limit: F64,
) {
  require lower <= higher

  claim if summary.certainly_exceeds(scale, lower, limit) == true {
    summary.certainly_exceeds(scale, higher, limit) == true
  }

  claim if summary.certainly_exceeds(scale, higher, limit) == false {
    summary.certainly_exceeds(scale, lower, limit) == false
  }
}

internal proof fn guesses_keep_their_order(
  summary: Summary,
  scale: Scale,
  lower: Rank,
  higher: Rank,
  lower_guess: F64,
  higher_guess: F64,
) {
  require lower <= higher <= summary.count
  require summary.low <= lower_guess <= higher_guess <= summary.high

  claim summary.estimate_at(scale, lower, lower_guess)
    <= summary.estimate_at(scale, higher, higher_guess)

  results_never_decrease(summary, scale, lower, higher, lower_guess, higher_guess)
}
