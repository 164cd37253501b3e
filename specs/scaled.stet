// The terms that claims about certain answers use, for either kind. None of this is built.
part of scaled

// Whether each inequality's bounds hold this count of the values above the limit. That's only
// tested. It asks nothing of a limit that's outside the range, where no inequality is tried.
internal spec fn ScaledSummary.inequalities_hold(self, limit: F64, above: Int) -> Bool {
  if not @summary.lowest() <= limit < @summary.highest() { return true }
  every powers in 1..=@trusted_powers() {
    inequalities.count_above(@moments(), @summary.count, @scale.position(limit), powers)
      .holds(above)
  }
}

spec fn ScaledSummary.all_bounds_hold(self, limit: F64, above: Int) -> Bool {
  @summary.count_above_by_extremes(limit).holds(above) and @inequalities_hold(limit, above)
}

// Whether the extremes and the inequalities for every trusted power all allow either answer.
internal spec fn ScaledSummary.is_left_open(self, rank: Rank, limit: F64) -> Bool {
  if @summary.count == 0 { return false }
  @summary.count_above_by_extremes(limit).reaches(rank) is none
    and every powers in 1..=@trusted_powers() {
      inequalities.count_above(@moments(), @summary.count, @scale.position(limit), powers)
          .reaches(rank)
        is none
    }
}

// Whether the answer is certain at the limit, and at every limit that's safer for that answer.
// Rounding can leave a safer one open, and that's the blur.
internal spec fn ScaledSummary.is_outside_blur(
  self,
  rank: Rank,
  limit: F64,
  exceeds: Bool,
) -> Bool {
  not limit.is_nan() and every other: F64 {
    is_safer = if exceeds { other <= limit } else { other >= limit }
    if is_safer { @certainly_exceeds(rank, other) == exceeds }
  }
}

// Whether the certain answer about some limit says that this value isn't at the rank.
internal spec fn ScaledSummary.rules_out(self, rank: Rank, value: F64) -> Bool {
  any limit: F64 { @certainly_exceeds(rank, limit) == (value <= limit) }
}

// The bounds from the extremes and the inequalities for up to this many powers. They may cross.
spec fn ScaledSummary.narrowed(self, limit: F64, powers: Int) -> CountBounds {
  require @summary.count > 0, 0 <= powers <= @trusted_powers()

  claim every fewer in 0..powers {
    @narrowed(limit, fewer).at_least <= result.at_least
      and result.at_most <= @narrowed(limit, fewer).at_most
  }

  if powers == 0 { return @summary.count_above_by_extremes(limit) }
  so_far = @narrowed(limit, powers - 1)
  more = inequalities.count_above(@moments(), @summary.count, @scale.position(limit), powers)
  CountBounds {
    at_least: max(so_far.at_least, more.at_least),
    at_most: min(so_far.at_most, more.at_most),
  }
}
