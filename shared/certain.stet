// The certain answers and bounds, from the extremes and then the inequalities.
part of scaled

internal fn ScaledSummary.count_above(self, limit: F64) -> CountBounds fails Problem {
  claim if limit.is_nan() { fails :limit_is_nan } else { succeeds or fails :inconsistent }
  claim if succeeds { 0 <= result.at_least <= result.at_most <= @summary.count }
  claim every above: Int {
    if not limit.is_nan() and @all_bounds_hold(limit, above) { succeeds and result.holds(above) }
  }

  spec by_extremes = @summary.count_above_by_extremes(limit)
  claim if not limit.is_nan() and by_extremes.at_least == by_extremes.at_most {
    succeeds and result == by_extremes
  }

  if limit.is_nan() { fail :limit_is_nan }
  var bounds = @summary.count_above_by_extremes(limit)
  if bounds.at_least == bounds.at_most { return bounds }

  (trusted, position) = (@moments(), @scale.position(limit))
  for powers in 1..=trusted.trusted_powers() {
    // Narrowing fails if the bounds cross.
    invariant 0 <= bounds.at_least <= bounds.at_most <= @summary.count

    // Narrowing never loses a count that all of the bounds hold.
    invariant every above: Int {
      if @all_bounds_hold(limit, above) { bounds.holds(above) }
    }

    @narrow(edit bounds, trusted, position, powers)
    if bounds.at_least == bounds.at_most { break }
  }

  bounds
}

internal fn ScaledSummary.certain_answer(self, rank: Rank, limit: F64) -> Answer? fails Problem {
  require @summary.count > 0, not limit.is_nan()

  // Whatever the true count is, bounds that hold it give the answer that it would.
  claim every above: Int {
    if @all_bounds_hold(limit, above) {
      succeeds
        and if result is some(answer) {
          answer == :extremes(above >= rank) or answer == :inequality(above >= rank)
        }
    }
  }

  claim succeeds or fails :inconsistent
  claim if succeeds and result is none { @is_left_open(rank, limit) }

  // The extremes come first, and are only credited with what they settle.
  claim match @summary.count_above_by_extremes(limit).reaches(rank) {
    some(exceeds) => succeeds and result == :extremes(exceeds)
    none => fails or result is not some(:extremes(_))
  }

  // It answers exactly when some number of powers settles the question, even if it's damaged.
  claim if succeeds and result is some(:extremes(exceeds) | :inequality(exceeds)) {
    any powers in 0..=@trusted_powers() { @narrowed(limit, powers).settles(rank) == exceeds }
  }

  claim every powers in 0..=@trusted_powers() {
    if @narrowed(limit, powers).settles(rank) is some(exceeds) {
      succeeds and (result == :extremes(exceeds) or result == :inequality(exceeds))
    }
  }

  var bounds = @summary.count_above_by_extremes(limit)
  prove bounds == @narrowed(limit, 0)
  if bounds.reaches(rank) is some(exceeds) { return :extremes(exceeds) }

  (trusted, position) = (@moments(), @scale.position(limit))
  for powers in 1..=trusted.trusted_powers() {
    invariant every above: Int {
      if @all_bounds_hold(limit, above) { bounds.holds(above) }
    }

    invariant bounds == @narrowed(limit, powers - 1) and bounds.reaches(rank) is none
    invariant every tried in 1..powers {
      inequalities.count_above(trusted, @summary.count, position, tried).reaches(rank) is none
    }

    @narrow(edit bounds, trusted, position, powers)
    prove bounds == @narrowed(limit, powers)
    if bounds.reaches(rank) is some(exceeds) { return :inequality(exceeds) }
  }

  none
}

// What `exceeds` would say for certain. It's none if that would give an estimate, or would fail.
internal fn ScaledSummary.certainly_exceeds(self, rank: Rank, limit: F64) -> Bool? {
  if @summary.count == 0 or limit.is_nan() { return none }

  // This only fails if the summary is damaged, and then it knows nothing about this limit.
  answer = @certain_answer(rank, limit) catch _ { none }
  if answer is some(:extremes(exceeds) | :inequality(exceeds)) { exceeds } else { none }
}

fn ScaledSummary.narrow(
  self,
  edit bounds: CountBounds,
  trusted: Moments,
  position: F64,
  powers: Int,
) {
  require 1 <= powers <= trusted.trusted_powers()

  spec more = inequalities.count_above(trusted, @summary.count, position, powers)

  claim bounds.at_least == max(old bounds.at_least, more.at_least)
  claim bounds.at_most == min(old bounds.at_most, more.at_most)
  claim if bounds.at_least > bounds.at_most { fails :inconsistent } else { succeeds }

  found = inequalities.count_above(trusted, @summary.count, position, powers)
  bounds.at_least = max(bounds.at_least, found.at_least)
  bounds.at_most = min(bounds.at_most, found.at_most)
  if bounds.at_least > bounds.at_most { fail Problem.inconsistent }
}
