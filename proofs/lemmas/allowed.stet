// What shared/allowed.stet's search gives. Each lemma on its results is followed by its induction.
part of scaled

proof fn results_never_decrease(
  scaled: ScaledSummary,
  later: Rank,
  earlier: Rank,
  lower_guess: F64,
  higher_guess: F64,
) {
  require earlier <= later,
    scaled.summary.lowest() <= lower_guess <= higher_guess <= scaled.summary.highest()

  claim scaled.nearest_allowed(later, lower_guess) <= scaled.nearest_allowed(earlier, higher_guess)

  spec start = Search.of(scaled.summary)
  ends_never_decrease(
    scaled,
    start,
    start,
    later,
    earlier,
    place_of(lower_guess),
    place_of(higher_guess),
  )
}

proof fn ends_never_decrease(
  scaled: ScaledSummary,
  low: Search,
  high: Search,
  later: Rank,
  earlier: Rank,
  lower_guess: Place,
  higher_guess: Place,
) {
  require earlier <= later, lower_guess <= higher_guess
  require low.first == high.first, low.last == high.last
  require not low.is_first_certain or high.is_first_certain
  require not high.is_last_certain or low.is_last_certain
  decreases low.last - low.first

  claim low.end(scaled, later, lower_guess) <= high.end(scaled, earlier, higher_guess)

  if low.first < low.last {
    // Both try the same limit, and its answers can't send only the lower search up.
    certain_answers_are_in_order(scaled, later, earlier, float_at(middle_of(low.first, low.last)))
    spec next_low = low.halved(scaled, later, lower_guess)
    spec next_high = high.halved(scaled, earlier, higher_guess)
    if next_low.first == next_high.first {
      ends_never_decrease(scaled, next_low, next_high, later, earlier, lower_guess, higher_guess)
    }
  }
}

internal proof fn results_keep_to_certain_answers(
  scaled: ScaledSummary,
  rank: Rank,
  guess: F64,
  limit: F64,
  exceeds: Bool,
) {
  require rank <= scaled.summary.count, scaled.summary.lowest() <= guess <= scaled.summary.highest()

  claim if scaled.is_outside_blur(rank, limit, exceeds) {
    (scaled.nearest_allowed(rank, guess) > limit) == exceeds
      and scaled.certainly_exceeds(rank, limit) == exceeds
  }

  if not scaled.is_outside_blur(rank, limit, exceeds) { return }

  if scaled.summary.lowest() <= limit < scaled.summary.highest() {
    ends_keep_to_certain_answers(
      scaled,
      Search.of(scaled.summary),
      rank,
      place_of(guess),
      limit,
      exceeds,
    )
  }
}

proof fn ends_keep_to_certain_answers(
  scaled: ScaledSummary,
  search: Search,
  rank: Rank,
  guess: Place,
  limit: F64,
  exceeds: Bool,
) {
  require limit.is_finite(), scaled.is_outside_blur(rank, limit, exceeds)
  require search.first <= place_of(limit) < search.last
  require if exceeds { search.is_first_certain } else { search.is_last_certain }
  decreases search.last - search.first

  claim (search.end(scaled, rank, guess) > place_of(limit)) == exceeds

  spec next = search.halved(scaled, rank, guess)
  if next.first <= place_of(limit) < next.last {
    ends_keep_to_certain_answers(scaled, next, rank, guess, limit, exceeds)
  }
}

internal proof fn results_only_pass_what_is_ruled_out(
  scaled: ScaledSummary,
  rank: Rank,
  guess: F64,
  passed: F64,
) {
  require scaled.summary.lowest() <= guess <= scaled.summary.highest()

  spec found = scaled.nearest_allowed(rank, guess)

  claim if guess <= passed < found or found < passed <= guess { scaled.rules_out(rank, passed) }

  if scaled.summary.lowest() <= passed <= scaled.summary.highest() {
    ends_only_pass_what_is_ruled_out(
      scaled,
      Search.of(scaled.summary),
      rank,
      place_of(guess),
      passed,
    )
  }
}

proof fn ends_only_pass_what_is_ruled_out(
  scaled: ScaledSummary,
  search: Search,
  rank: Rank,
  guess: Place,
  passed: F64,
) {
  require passed.is_finite(), search.first <= place_of(passed) <= search.last
  decreases search.last - search.first

  spec end = search.end(scaled, rank, guess)

  claim if guess <= place_of(passed) < end or end < place_of(passed) <= guess {
    scaled.rules_out(rank, passed)
  }

  if search.first < search.last {
    spec next = search.halved(scaled, rank, guess)
    if next.first <= place_of(passed) <= next.last {
      ends_only_pass_what_is_ruled_out(scaled, next, rank, guess, passed)
    }
  }
}
