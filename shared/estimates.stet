// Estimates that keep to the certain answers, whatever a curve says.
part of scaled

// Estimates the value at a rank, from a curve's guess at it.
internal fn ScaledSummary.estimate_at(self, rank: Rank, guess: F64) -> F64 {
  require rank <= @summary.count, @summary.lowest() <= guess <= @summary.highest()

  claim @summary.lowest() <= result <= @summary.highest()

  @summary.extreme_at(rank) else @nearest_allowed(rank, guess)
}

// The count above a limit, if it's certain and any curve would estimate it as that.
internal fn ScaledSummary.count_without_a_curve(self, limit: F64) -> Int? {
  require not limit.is_nan()

  claim if result is some(count) {
    @count_above(limit) == CountBounds { at_least: count, at_most: count }
  }

  by_extremes = @summary.count_above_by_extremes(limit)
  if by_extremes.at_least == by_extremes.at_most { return by_extremes.at_least }

  // This only fails if the summary is damaged, and then it knows nothing about this limit.
  bounds = @count_above(limit) catch _ { return none }
  if bounds.at_least != bounds.at_most { return none }

  // In the blur of rounding a curve's estimates can miss this count, and giving it could put the
  // summary's out of order. So the ranks on either side are tried with the worst possible guesses.
  count = bounds.at_least
  if @estimate_at(count + 1, @summary.highest()) > limit { return none }
  if @estimate_at(count, @summary.lowest()) <= limit { return none }
  count
}
