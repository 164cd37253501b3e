// Certain answers and estimates are in the order of their ranks, and agree with the extremes.
part of scaled

internal proof fn known_extremes_are_certain(scaled: ScaledSummary, rank: Rank, limit: F64) {
  require rank <= scaled.summary.count

  claim if not limit.is_nan() and scaled.summary.extreme_at(rank) is some(extreme) {
    scaled.certainly_exceeds(rank, limit) == (extreme > limit)
  }
}

internal proof fn certain_answers_are_in_order(
  scaled: ScaledSummary,
  lower: Rank,
  higher: Rank,
  limit: F64,
) {
  require lower <= higher

  claim if scaled.certainly_exceeds(lower, limit) == true {
    scaled.certainly_exceeds(higher, limit) == true
  }

  claim if scaled.certainly_exceeds(higher, limit) == false {
    scaled.certainly_exceeds(lower, limit) == false
  }
}

internal proof fn guesses_keep_their_order(
  scaled: ScaledSummary,
  lower: Rank,
  higher: Rank,
  lower_guess: F64,
  higher_guess: F64,
) {
  require lower <= higher <= scaled.summary.count
  require scaled.summary.lowest() <= lower_guess <= higher_guess <= scaled.summary.highest()

  claim scaled.estimate_at(lower, lower_guess) <= scaled.estimate_at(higher, higher_guess)

  results_never_decrease(scaled, lower, higher, lower_guess, higher_guess)
}
