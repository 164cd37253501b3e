// The ways that either kind adds to a Summary's private fields, and reads them.
part of powersums

// Adds a value, and the powers of its position on the scale.
internal inline fn Summary.add_on(edit self, scale: Scale, value: F64) {
  proved require value.is_finite() and @count < Int.max_value()

  @count += 1
  @depth += 1
  @low_copies = @low_copies.only_if(@low <= value).plus(Copies.exactly(Int(value <= @low)))
  @high_copies = @high_copies.only_if(@high >= value).plus(Copies.exactly(Int(value >= @high)))
  @low = min(@low, value)
  @high = max(@high, value)
  add_powers(edit @sums, scale.position(value))
}

inline fn add_powers(edit sums: [F64; max_powers], value: F64) {
  claim every k in 0..max_powers { identical(sums[k], (old sums)[k] + raised(value, k + 1)) }

  var power = 1.0
  for at, edit sum in sums {
    invariant identical(power, raised(value, at))

    power *= value
    sum += power
  }
}

// The scale has to be the one that the values were added on.
internal fn Summary.sums_on(self, scale: Scale) -> Sums {
  Sums {
    count: @count,
    low: scale.position(@low),
    high: scale.position(@high),
    powers: @sums,
    depth: @depth,
    roundings: scale.roundings,
  }
}

// The same as min and max, except that they're infinite if it's empty.
internal fn Summary.lowest(self) -> F64 { @low }
internal fn Summary.highest(self) -> F64 { @high }

internal fn Summary.extra_copies(self) -> Piles {
  Piles { lows: @low_copies.extra(), highs: @high_copies.extra() }
}

// The value at a rank, if it's among the copies of an extreme that are known.
internal fn Summary.extreme_at(self, rank: Rank) -> F64? {
  require rank <= @count

  if rank > @count - @low_copies.at_least() { return @low }
  if rank <= @high_copies.at_least() { return @high }
  none
}

internal fn Summary.count_above_by_extremes(self, limit: F64) -> CountBounds {
  if limit >= @high { return CountBounds { at_least: 0, at_most: 0 } }
  if limit < @low { return CountBounds { at_least: @count, at_most: @count } }

  at_most = @count - @low_copies.at_least()
  if limit == @low and @low_copies.is_exact { return CountBounds { at_least: at_most, at_most } }
  CountBounds { at_least: @high_copies.at_least(), at_most }
}
