// The terms that claims about a Summary use. None of this is built.
part of powersums

// Whether the count, the extremes and how often each occurs are exactly those of the values.
pub spec fn Summary.describes(self, values: [F64]) -> Bool {
  @agrees_with(values) and @low_copies.is_exact and @high_copies.is_exact
}

// The same, except that some copies may be uncounted, as in a summary that was saved without them.
pub spec fn Summary.agrees_with(self, values: [F64]) -> Bool {
  @count == values.size
    and @low_copies.agrees_with(values, @low)
    and @high_copies.agrees_with(values, @high)
    and match (@min(), @max()) {
      (some(least), some(greatest)) => (every value in values { least <= value <= greatest })
        and (any value in values { value == least })
        and (any value in values { value == greatest })
      (none, none) => values.size == 0
      else => false
    }
}

// Whether these additions give its sums, and the chain that its rounding bounds allow for is long
// enough.
internal spec fn Summary.comes_from(self, history: Additions) -> Bool {
  history.give(@recorded(:linear))
}

// Whether each inequality's bounds hold this count of the values above the limit. That's only
// tested. It asks nothing of a limit that's outside the range, where no inequality is tried.
internal spec fn Summary.inequalities_hold(self, scale: Scale, limit: F64, above: Int) -> Bool {
  if not @low <= limit < @high { return true }
  every powers in 1..=@trusted_powers_on(scale) {
    inequalities.count_above(@moments(scale), @count, scale.position(limit), powers).holds(above)
  }
}

spec fn Summary.all_bounds_hold(self, scale: Scale, limit: F64, above: Int) -> Bool {
  @count_above_by_extremes(limit).holds(above) and @inequalities_hold(scale, limit, above)
}

// Whether the extremes and the inequalities for every trusted power all allow either answer.
internal spec fn Summary.is_left_open(self, scale: Scale, rank: Rank, limit: F64) -> Bool {
  if @count == 0 { return false }
  needed = @needed_above(rank)
  @count_above_by_extremes(limit).reaches(needed) is none
    and every powers in 1..=@trusted_powers_on(scale) {
      inequalities.count_above(@moments(scale), @count, scale.position(limit), powers)
          .reaches(needed)
        is none
    }
}

// Whether the answer is certain at the limit, and at every limit that's safer for that answer.
// Rounding can leave a safer one open, so this is what it means to be outside that blur.
internal spec fn Summary.is_settled(
  self,
  scale: Scale,
  rank: Rank,
  limit: F64,
  exceeds: Bool,
) -> Bool {
  not limit.is_nan() and every other: F64 {
    is_safer = if exceeds { other <= limit } else { other >= limit }
    if is_safer { @certainly_exceeds(scale, rank, other) == exceeds }
  }
}

// Whether the certain answer about some limit says that this value isn't at the rank.
internal spec fn Summary.rules_out(self, scale: Scale, rank: Rank, value: F64) -> Bool {
  any limit: F64 { @certainly_exceeds(scale, rank, limit) == (value <= limit) }
}

// The bounds from the extremes and the inequalities for up to this many powers. They may cross.
spec fn Summary.narrowed(self, scale: Scale, limit: F64, powers: Int) -> CountBounds {
  require @count > 0, 0 <= powers <= @trusted_powers_on(scale)

  claim every fewer in 0..powers {
    @narrowed(scale, limit, fewer).at_least <= result.at_least
      and result.at_most <= @narrowed(scale, limit, fewer).at_most
  }

  if powers == 0 { return @count_above_by_extremes(limit) }
  so_far = @narrowed(scale, limit, powers - 1)
  more = inequalities.count_above(@moments(scale), @count, scale.position(limit), powers)
  CountBounds {
    at_least: max(so_far.at_least, more.at_least),
    at_most: min(so_far.at_most, more.at_most),
  }
}
