part of allowed

pub proof fn results_never_decrease(
  summary: Summary,
  scale: Scale,
  lower: Rank,
  higher: Rank,
  lower_guess: F64,
  higher_guess: F64,
) {
  require lower <= higher, summary.lowest() <= lower_guess <= higher_guess <= summary.highest()

  claim nearest_allowed(summary, scale, lower, lower_guess)
    <= nearest_allowed(summary, scale, higher, higher_guess)

  spec start = Search.of(summary)
  ends_never_decrease(
    summary,
    scale,
    start,
    start,
    lower,
    higher,
    place_of(lower_guess),
    place_of(higher_guess),
  )
}

proof fn ends_never_decrease(
  summary: Summary,
  scale: Scale,
  low: Search,
  high: Search,
  lower: Rank,
  higher: Rank,
  lower_guess: Place,
  higher_guess: Place,
) {
  require lower <= higher, lower_guess <= higher_guess
  require low.first == high.first, low.last == high.last
  require not low.is_first_certain or high.is_first_certain
  require not high.is_last_certain or low.is_last_certain
  decreases low.last - low.first

  claim low.end(summary, scale, lower, lower_guess)
    <= high.end(summary, scale, higher, higher_guess)

  if low.first < low.last {
    // Both try the same limit, and its answers can't send only the lower search up.
    certain_answers_are_in_order(
      summary,
      scale,
      lower,
      higher,
      float_at(middle_of(low.first, low.last)),
    )
    spec next_low = low.halved(summary, scale, lower, lower_guess)
    spec next_high = high.halved(summary, scale, higher, higher_guess)
    if next_low.first == next_high.first {
      ends_never_decrease(
        summary, scale, next_low, next_high, lower, higher, lower_guess, higher_guess,
      )
    }
  }
}

pub proof fn results_keep_to_settled_limits(
  summary: Summary,
  scale: Scale,
  rank: Rank,
  guess: F64,
  limit: F64,
  exceeds: Bool,
) {
  require rank <= summary.count, summary.lowest() <= guess <= summary.highest()

  claim if summary.is_settled(scale, rank, limit, exceeds) {
    (nearest_allowed(summary, scale, rank, guess) > limit) == exceeds
      and summary.certainly_exceeds(scale, rank, limit) == exceeds
  }

  if not summary.is_settled(scale, rank, limit, exceeds) { return }

  if summary.lowest() <= limit < summary.highest() {
    ends_keep_to_settled_limits(
      summary,
      scale,
      Search.of(summary),
      rank,
      place_of(guess),
      limit,
      exceeds,
    )
  }
}

proof fn ends_keep_to_settled_limits(
  summary: Summary,
  scale: Scale,
  search: Search,
  rank: Rank,
  guess: Place,
  limit: F64,
  exceeds: Bool,
) {
  require limit.is_finite(), summary.is_settled(scale, rank, limit, exceeds)
  require search.first <= place_of(limit) < search.last
  require if exceeds { search.is_first_certain } else { search.is_last_certain }
  decreases search.last - search.first

  claim (search.end(summary, scale, rank, guess) > place_of(limit)) == exceeds

  spec next = search.halved(summary, scale, rank, guess)
  if next.first <= place_of(limit) < next.last {
    ends_keep_to_settled_limits(summary, scale, next, rank, guess, limit, exceeds)
  }
}

pub proof fn results_only_pass_what_is_ruled_out(
  summary: Summary,
  scale: Scale,
  rank: Rank,
  guess: F64,
  passed: F64,
) {
  require summary.lowest() <= guess <= summary.highest()

  spec found = nearest_allowed(summary, scale, rank, guess)

  claim if guess <= passed < found or found < passed <= guess {
    summary.rules_out(scale, rank, passed)
  }

  if summary.lowest() <= passed <= summary.highest() {
    ends_only_pass_what_is_ruled_out(
      summary,
      scale,
      Search.of(summary),
      rank,
      place_of(guess),
      passed,
    )
  }
}

proof fn ends_only_pass_what_is_ruled_out(
  summary: Summary,
  scale: Scale,
  search: Search,
  rank: Rank,
  guess: Place,
  passed: F64,
) {
  require passed.is_finite(), search.first <= place_of(passed) <= search.last
  decreases search.last - search.first

  spec end = search.end(summary, scale, rank, guess)

  claim if guess <= place_of(passed) < end or end < place_of(passed) <= guess {
    summary.rules_out(scale, rank, passed)
  }

  if search.first < search.last {
    spec next = search.halved(summary, scale, rank, guess)
    if next.first <= place_of(passed) <= next.last {
      ends_only_pass_what_is_ruled_out(summary, scale, next, rank, guess, passed)
    }
  }
}
