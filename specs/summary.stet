// The terms that claims about a Summary use. None of this is built.
part of powersums

// Whether the count, the extremes and how often each occurs are exactly those of the values.
pub spec fn Summary.describes(self, values: [F64]) -> Bool {
  @agrees_with(values) and @low_copies.is_exact and @high_copies.is_exact
}

// The same, except that some copies may be uncounted, as in a summary that was saved without them.
pub spec fn Summary.agrees_with(self, values: [F64]) -> Bool {
  @count == values.size
    and @low_copies.agrees_with(values, @low)
    and @high_copies.agrees_with(values, @high)
    and match (@min(), @max()) {
      (some(least), some(greatest)) => (every value in values { least <= value <= greatest })
        and (any value in values { value == least })
        and (any value in values { value == greatest })
      (none, none) => values.size == 0
      else => false
    }
}

// Whether these additions give its sums, and the chain that its rounding bounds allow for is long
// enough. The additions are of whatever it summed, which may be logarithms.
internal spec fn Summary.comes_from(self, history: Additions) -> Bool {
  history.give(@sums, @count, @depth)
}

// All but one of each extreme's counted copies.
internal spec fn Summary.all_but_one_copy(self) -> Piles {
  Piles { lows: max(@low_copies.counted - 1, 0), highs: max(@high_copies.counted - 1, 0) }
}

// Whether there can be this many values in all, at least one, if any that it doesn't count are
// zeros below them.
internal spec fn Summary.can_be_padded_to(self, count: Int) -> Bool {
  count >= 1 and (count == @count or (count > @count and @low > 0.0))
}
