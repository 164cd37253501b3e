// Certain answers and estimates are in the order of their ranks, and agree with the extremes.
part of scaled

internal proof fn known_extremes_are_certain(scaled: ScaledSummary, rank: Rank, limit: F64) {
  require rank <= scaled.summary.count

  claim if not limit.is_nan() and scaled.summary.extreme_at(rank) is some(extreme) {
    scaled.certainly_exceeds(rank, limit) == (extreme > limit)
  }
}

internal proof fn certain_answers_are_in_order(
  scaled: ScaledSummary,
  later: Rank,
  earlier: Rank,
  limit: F64,
) {
  require earlier <= later

  claim if scaled.certainly_exceeds(later, limit) == true {
    scaled.certainly_exceeds(earlier, limit) == true
  }

  claim if scaled.certainly_exceeds(earlier, limit) == false {
    scaled.certainly_exceeds(later, limit) == false
  }
}

internal proof fn guesses_keep_their_order(
  scaled: ScaledSummary,
  later: Rank,
  earlier: Rank,
  lower_guess: F64,
  higher_guess: F64,
) {
  require earlier <= later <= scaled.summary.count
  require scaled.summary.lowest() <= lower_guess <= higher_guess <= scaled.summary.highest()

  claim scaled.estimate_at(later, lower_guess) <= scaled.estimate_at(earlier, higher_guess)

  results_never_decrease(scaled, later, earlier, lower_guess, higher_guess)
}
