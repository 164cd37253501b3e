// A summary of numbers that has a fixed, small size and merges with a few additions.

pub module

must not panic

part specs/summary, proofs/lemmas/summary

import bytes { Bytes }

import ./allowed { nearest_allowed, results_never_decrease }
import ./copies { Copies, uncounted }
import ./curve
import ./long_tail
import ./numerics/additions { Additions, one_by_one, raised }
import ./numerics/ball { Ball }
import ./numerics/entropy
import ./numerics/inequalities
import ./numerics/moments { Moments, Piles, Sums, no_piles }
import ./numerics/scale { Scale }
import ./rank as ranks { Rank, rank_of }
import ./share { is_at_least, is_at_most, shares_of }

// How many powers a summary keeps the sums of.
pub const max_powers = moments.max_powers

pub type Count = Int where it >= 0
pub type Powers = Int where 1 <= it <= max_powers
pub type Percent = ranks.Percent
pub type Curve = curve.Curve

// The other kind of summary, for values that span orders of magnitude, and its extra failure.
pub type LongTailSummary = long_tail.LongTailSummary
pub type SignProblem = long_tail.SignProblem

// Firm bounds, with both ends included.
pub type CountBounds = inequalities.CountBounds
pub type ShareBounds = share.ShareBounds

// Whether a percentile exceeds a limit, inside the method that decided it.
pub type Answer =
  | extremes(Bool)    // The smallest or the largest value settles it. This is certain.
  | inequality(Bool)  // Any values with these sums would give this answer. This is certain.
  | estimate(Bool)    // The fitted curve gives this answer, which may be wrong.

pub Answer is Shown {
  fn text(self) -> Text {
    match self {
      :extremes(exceeds) => "{yes_or_no(exceeds)} (certain, by the extremes)"
      :inequality(exceeds) => "{yes_or_no(exceeds)} (certain, by an inequality)"
      :estimate(exceeds) => "{yes_or_no(exceeds)} (an estimate, from the fitted curve)"
    }
  }
}

fn yes_or_no(is_yes: Bool) -> Str {
  if is_yes { "yes" } else { "no" }
}

pub type Problem =
  | not_finite
  | too_many_values
  | empty
  | limit_is_nan
  | inconsistent  // Only a summary that was read from damaged bytes can be.
  | fit_failed(FitFailure)

pub type FitFailure =
  | no_trusted_powers
  | no_match(Int)  // This holds the number of powers that were tried.

pub Problem is Shown {
  fn text(self) -> Text {
    match self {
      :not_finite => "a value is infinite or NaN"
      :too_many_values => "the count of values doesn't fit in an Int"
      :empty => "the summary has no values"
      :limit_is_nan => "the limit is NaN"
      :inconsistent => "the summary is damaged: no values have these sums"
      :fit_failed(:no_trusted_powers) => "the fit failed: rounding has spoiled every power"
      :fit_failed(:no_match(powers)) => "the fit failed: no curve was found for {powers} powers"
    }
  }
}

pub type Summary {
  pub readonly count: Count,
  // These are infinite while the summary is empty, so that any value replaces them.
  low: F64,
  high: F64,
  // The defaults are for summaries that were saved without these. A new version of the type
  // wouldn't do, since a version isn't always written when a summary is inside a user's own type.
  low_copies: Copies = uncounted,
  high_copies: Copies = uncounted,
  // sums[0] adds up the values, sums[1] their squares, and so on. A sum may have overflowed. In the
  // summary that a LongTailSummary holds they're of logarithms, so what reads them takes a scale.
  sums: [F64; max_powers],
  // The most additions that any one term of a sum has been through, which bounds its rounding.
  depth: Count,
}
  claim @depth <= @count
  claim if @count == 1 { @low == @high }
  claim if @count == 0 {
    @low == F64.infinity() and @high == -F64.infinity()
  } else {
    @low.is_finite() and @high.is_finite() and @low <= @high
  }
  claim 0 <= @low_copies.counted <= @count and 0 <= @high_copies.counted <= @count
  claim if @low < @high { @low_copies.at_least() + @high_copies.at_least() <= @count }

// This lets a summary be stored, or sent to the program that merges it.
pub Summary is Bytes

pub fn Summary.new() -> Summary {
  claim result.count == 0 and result.describes([]) and result.comes_from(:nothing)

  Summary {
    count: 0,
    low: F64.infinity(),
    high: -F64.infinity(),
    low_copies: Copies.exactly(0),
    high_copies: Copies.exactly(0),
    sums: [0.0; max_powers],
    depth: 0,
  }
}

pub fn Summary.of(values: [F64]) -> Summary fails Problem {
  claim fails == values.any(value => not value.is_finite())
  claim if succeeds { result.describes(values) }
  claim if succeeds { result.comes_from(one_by_one(values)) }

  // This does what adding each value would, but keeps everything in registers.
  var low = F64.infinity(), high = -F64.infinity(), lows = 0, highs = 0, sums = [0.0; max_powers]
  for at, value in values {
    spec done = values[..at]

    invariant every each in done { each.is_finite() and low <= each <= high }
    invariant if at == 0 {
      low == F64.infinity() and high == -F64.infinity()
    } else {
      (any each in done { each == low }) and (any each in done { each == high })
    }

    invariant lows == done.count(each => each == low) and highs == done.count(each => each == high)

    // The first value has been through one addition for each value, so that's the depth.
    invariant one_by_one(done).add_up_to(sums)

    if not value.is_finite() { fail :not_finite }
    lows = lows * Int(low <= value) + Int(value <= low)
    highs = highs * Int(high >= value) + Int(value >= high)
    low = if low < value { low } else { value }
    high = if high > value { high } else { value }
    add_powers(edit sums, value)
  }

  // Unlike those comparisons, min and max tell zero from minus zero.
  if low == 0.0 or high == 0.0 {
    for value in values { (low, high) = (min(low, value), max(high, value)) }
  }

  Summary {
    count: values.size,
    low,
    high,
    low_copies: Copies.exactly(lows),
    high_copies: Copies.exactly(highs),
    sums,
    depth: values.size,
  }
}

inline fn add_powers(edit sums: [F64; max_powers], value: F64) {
  claim every k in 0..max_powers { identical(sums[k], (old sums)[k] + raised(value, k + 1)) }

  var power = 1.0
  for at, edit sum in sums {
    invariant identical(power, raised(value, at))

    power *= value
    sum += power
  }
}

pub fn Summary.min(self) -> F64? {
  if @count == 0 { none } else { @low }
}

pub fn Summary.max(self) -> F64? {
  if @count == 0 { none } else { @high }
}

// The same, except that they're infinite if it's empty.
internal fn Summary.lowest(self) -> F64 { @low }
internal fn Summary.highest(self) -> F64 { @high }

pub fn Summary.add(edit self, value: F64) fails Problem {
  claim fails == (not value.is_finite() or old @count == Int.max_value())
  claim if fails { identical(self, old self) }

  if not value.is_finite() { fail :not_finite }
  if @count == Int.max_value() { fail :too_many_values }
  @add_on(:linear, value)
}

internal inline fn Summary.add_on(edit self, scale: Scale, value: F64) {
  proved require value.is_finite() and @count < Int.max_value()

  @count += 1
  @depth += 1
  @low_copies = @low_copies.only_if(@low <= value).plus(Copies.exactly(Int(value <= @low)))
  @high_copies = @high_copies.only_if(@high >= value).plus(Copies.exactly(Int(value >= @high)))
  @low = min(@low, value)
  @high = max(@high, value)
  add_powers(edit @sums, scale.position(value))
}

// Adds all the values that other summarizes.
pub fn Summary.merge(edit self, other: Summary) fails Problem {
  claim fails == (old @count + other.count > Int.max_value())
  claim if fails { identical(self, old self) }

  count = @count.checked_add(other.count) else fail :too_many_values

  // Adding an empty summary's zeros rounds nothing.
  @depth = max(@depth, other.depth) + Int(@count > 0 and other.count > 0)
  @count = count
  @low_copies =
    @low_copies.only_if(@low <= other.low).plus(other.low_copies.only_if(other.low <= @low))
  @high_copies =
    @high_copies.only_if(@high >= other.high).plus(other.high_copies.only_if(other.high >= @high))
  @low = min(@low, other.low)
  @high = max(@high, other.high)
  for k in 0..max_powers { @sums[k] += other.sums[k] }
}

// How many powers, from the first, rounding has left fit to use. The rest are ignored. It's 0
// unless there are two different values, since the extremes then say everything.
pub fn Summary.trusted_powers(self) -> Int {
  claim 0 <= result <= max_powers and every k in 0..result { @sums[k].is_finite() }

  @trusted_powers_on(:linear)
}

internal fn Summary.trusted_powers_on(self, scale: Scale) -> Int {
  claim 0 <= result <= max_powers and every k in 0..result { @sums[k].is_finite() }

  if @count == 0 { 0 } else { @moments(scale).trusted_powers() }
}

// Says whether a percentile is greater than the limit, by the cheapest method that settles it. A
// percentile is the smallest value that at least that percent of the values are at or below.
pub fn Summary.exceeds(self, percent: Percent, limit: F64) -> Answer fails Problem {
  // An answer is labeled as an estimate exactly when a curve was fitted, and it's that curve's.
  claim if succeeds { (result is :estimate(_)) == (Summary.fit called) }
  claim if succeeds and result is :estimate(exceeds) {
    any Summary.fit returned fitted { exceeds == (fitted.estimate_percentile(percent) > limit) }
  }

  // The certain answers that estimates keep to are the ones that it gives.
  claim @count == 0 or match @certainly_exceeds(:linear, @rank_of(percent), limit) {
    some(exceeds) => succeeds and (result == :extremes(exceeds) or result == :inequality(exceeds))
    none => fails or result is :estimate(_)
  }

  claim terminates

  // The fit is the last resort, and its failure is never hidden.
  claim before Summary.fit { Summary.firm_answer returned none }
  claim if Summary.fit called {
    @count > 0 and @is_left_open(:linear, @rank_of(percent), limit)
  }

  claim if Summary.fit failed _ { fails }

  // It fails for no other reason than these.
  claim if @count == 0 {
    fails :empty
  } else if limit.is_nan() {
    fails :limit_is_nan
  } else if Summary.fit failed _ {
    fails :fit_failed(_)
  } else {
    succeeds or (fails :inconsistent)
  }

  if @count == 0 { fail :empty }
  if limit.is_nan() { fail :limit_is_nan }
  if @firm_answer(:linear, @rank_of(percent), limit) is some(answer) { return answer }
  :estimate(@fit().estimate_percentile(percent) > limit)
}

internal fn Summary.rank_of(self, percent: Percent) -> Rank {
  require @count > 0

  rank_of(percent, @count)
}

// What `exceeds` would say for certain. It's none if that would give an estimate, or would fail.
internal fn Summary.certainly_exceeds(self, scale: Scale, rank: Rank, limit: F64) -> Bool? {
  if @count == 0 or limit.is_nan() { return none }

  // This only fails if the summary is damaged, and then it knows nothing about this limit.
  answer = @firm_answer(scale, rank, limit) catch _ { none }
  if answer is some(:extremes(exceeds) | :inequality(exceeds)) { exceeds } else { none }
}

internal fn Summary.firm_answer(self, scale: Scale, rank: Rank, limit: F64) -> Answer?
    fails Problem {
  require @count > 0, not limit.is_nan()

  // Whatever the true count is, bounds that hold it give the answer that it would.
  claim every above: Int {
    if @all_bounds_hold(scale, limit, above) {
      succeeds
        and if result is some(answer) {
          answer == :extremes(above >= @needed_above(rank))
            or answer == :inequality(above >= @needed_above(rank))
        }
    }
  }

  claim succeeds or fails :inconsistent
  claim if succeeds and result is none { @is_left_open(scale, rank, limit) }

  // The extremes come first, and are only credited with what they settle.
  claim match @count_above_by_extremes(limit).reaches(@needed_above(rank)) {
    some(exceeds) => succeeds and result == :extremes(exceeds)
    none => fails or result is not some(:extremes(_))
  }

  // It answers exactly when some number of powers settles the question, even if it's damaged.
  claim if succeeds and result is some(:extremes(exceeds) | :inequality(exceeds)) {
    any powers in 0..=@trusted_powers_on(scale) {
      @narrowed(scale, limit, powers).settles(@needed_above(rank)) == exceeds
    }
  }

  claim every powers in 0..=@trusted_powers_on(scale) {
    if @narrowed(scale, limit, powers).settles(@needed_above(rank)) is some(exceeds) {
      succeeds and (result == :extremes(exceeds) or result == :inequality(exceeds))
    }
  }

  needed = @needed_above(rank)
  var bounds = @count_above_by_extremes(limit)
  prove bounds == @narrowed(scale, limit, 0)
  if bounds.reaches(needed) is some(exceeds) { return :extremes(exceeds) }

  (trusted, position) = (@moments(scale), scale.position(limit))
  for powers in 1..=trusted.trusted_powers() {
    invariant every above: Int {
      if @all_bounds_hold(scale, limit, above) { bounds.holds(above) }
    }

    invariant bounds == @narrowed(scale, limit, powers - 1) and bounds.reaches(needed) is none
    invariant every tried in 1..powers {
      inequalities.count_above(trusted, @count, position, tried).reaches(needed) is none
    }

    @narrow(edit bounds, trusted, position, powers)
    prove bounds == @narrowed(scale, limit, powers)
    if bounds.reaches(needed) is some(exceeds) { return :inequality(exceeds) }
  }

  none
}

// The value at a rank exceeds a limit if it and all the values after it do.
fn Summary.needed_above(self, rank: Rank) -> Int { @count - rank + 1 }

// Bounds how many of the values are greater than the limit. It never uses a fitted curve.
pub fn Summary.count_above(self, limit: F64) -> CountBounds fails Problem {
  claim if limit.is_nan() { fails :limit_is_nan } else { succeeds or fails :inconsistent }
  claim if succeeds { 0 <= result.at_least <= result.at_most <= @count }
  claim terminates

  @count_above_on(:linear, limit)
}

internal fn Summary.count_above_on(self, scale: Scale, limit: F64) -> CountBounds fails Problem {
  claim if limit.is_nan() { fails :limit_is_nan } else { succeeds or fails :inconsistent }
  claim if succeeds { 0 <= result.at_least <= result.at_most <= @count }
  claim every above: Int {
    if not limit.is_nan() and @all_bounds_hold(scale, limit, above) {
      succeeds and result.holds(above)
    }
  }

  spec by_extremes = @count_above_by_extremes(limit)
  claim if not limit.is_nan() and by_extremes.at_least == by_extremes.at_most {
    succeeds and result == by_extremes
  }

  if limit.is_nan() { fail :limit_is_nan }
  var bounds = @count_above_by_extremes(limit)
  if bounds.at_least == bounds.at_most { return bounds }

  (trusted, position) = (@moments(scale), scale.position(limit))
  for powers in 1..=trusted.trusted_powers() {
    // Narrowing fails if the bounds cross.
    invariant 0 <= bounds.at_least <= bounds.at_most <= @count

    // Narrowing never loses a count that all of the bounds hold.
    invariant every above: Int {
      if @all_bounds_hold(scale, limit, above) { bounds.holds(above) }
    }

    @narrow(edit bounds, trusted, position, powers)
    if bounds.at_least == bounds.at_most { break }
  }

  bounds
}

// The same as count_above, as shares from 0 to 1. They're rounded outward.
pub fn Summary.share_above(self, limit: F64) -> ShareBounds fails Problem {
  claim if succeeds {
    @count_above(limit) returns counts
      and is_at_most(result.at_least, counts.at_least, @count)
      and is_at_least(result.at_most, counts.at_most, @count)
  }

  claim if @count == 0 {
    fails :empty
  } else if limit.is_nan() {
    fails :limit_is_nan
  } else {
    succeeds or (fails :inconsistent)
  }

  claim terminates

  if @count == 0 { fail :empty }
  shares_of(@count_above(limit), @count)
}

// Estimates a percentile. One that's the smallest or the largest value is exact and needs no curve,
// so it's given even if a fit would fail. For many others, fit once and ask the curve.
pub fn Summary.estimate_percentile(self, percent: Percent) -> F64 fails Problem {
  claim if @count == 0 {
    fails :empty
  } else if Summary.fit failed _ {
    fails :fit_failed(_)
  } else {
    succeeds
  }

  claim terminates

  if @count == 0 { fail :empty }
  @extreme_at(@rank_of(percent)) else @fit().estimate_percentile(percent)
}

// The value at a rank, if it's among the copies of an extreme that are known.
internal fn Summary.extreme_at(self, rank: Rank) -> F64? {
  require rank <= @count

  if rank <= @low_copies.at_least() { return @low }
  if rank > @count - @high_copies.at_least() { return @high }
  none
}

// Estimates the value at a rank, from a curve's guess at it.
internal fn Summary.estimate_at(self, scale: Scale, rank: Rank, guess: F64) -> F64 {
  require rank <= @count, @low <= guess <= @high

  claim @low <= result <= @high

  @extreme_at(rank) else nearest_allowed(self, scale, rank, guess)
}

// Estimates how many of the values are greater than the limit. A count that's certain needs no
// curve, so it's given even if a fit would fail. For many others, fit once and ask the curve.
pub fn Summary.estimate_count_above(self, limit: F64) -> Int fails Problem {
  claim if limit.is_nan() {
    fails :limit_is_nan
  } else if Summary.fit failed _ {
    fails :fit_failed(_)
  } else {
    succeeds and 0 <= result <= @count
  }

  // The fit is the last resort.
  claim if Summary.fit called { @settled_count_above(:linear, limit) is none }
  claim terminates

  if limit.is_nan() { fail :limit_is_nan }
  @settled_count_above(:linear, limit) else @fit().estimate_count_above(limit)
}

// The same as estimate_count_above, as a share from 0 to 1.
pub fn Summary.estimate_share_above(self, limit: F64) -> F64 fails Problem {
  claim if @count == 0 {
    fails :empty
  } else if limit.is_nan() {
    fails :limit_is_nan
  } else if Summary.fit failed _ {
    fails :fit_failed(_)
  } else {
    succeeds and 0.0 <= result <= 1.0
  }

  claim terminates

  if @count == 0 { fail :empty }
  F64(@estimate_count_above(limit)) / F64(@count)
}

// The count above a limit, if it's certain and any curve would estimate it as that.
internal fn Summary.settled_count_above(self, scale: Scale, limit: F64) -> Int? {
  require not limit.is_nan()

  claim if result is some(count) {
    @count_above_on(scale, limit) == CountBounds { at_least: count, at_most: count }
  }

  by_extremes = @count_above_by_extremes(limit)
  if by_extremes.at_least == by_extremes.at_most { return by_extremes.at_least }

  // This only fails if the summary is damaged, and then it knows nothing about this limit.
  bounds = @count_above_on(scale, limit) catch _ { return none }
  if bounds.at_least != bounds.at_most { return none }

  // In the blur of rounding a curve's estimates can miss this count, and giving it could put the
  // summary's out of order. So the ranks on either side are tried with the worst possible guesses.
  within = @count - bounds.at_least
  if @estimate_at(scale, within, @high) <= limit < @estimate_at(scale, within + 1, @low) {
    bounds.at_least
  } else {
    none
  }
}

// Fits the smoothest distribution between the extremes that matches the sums of the trusted powers,
// or of the first few of those. If that fails, it doesn't try fewer, but the caller may. Extra
// copies of an extreme are left out, along with any power that their rounding spoils for the other
// values.
pub fn Summary.fit(self, most_powers: Powers = max_powers) -> Curve fails Problem {
  claim if succeeds {
    result.count == @count and result.min == @min() and result.max == @max()
  }

  claim if succeeds { identical(result.summary, self) and result.scale == :linear }

  // It fails for want of values, of a trusted power or of a match, and says which.
  claim if @count == 0 {
    fails :empty
  } else if @low == @high {
    succeeds
  } else if @trusted_powers() == 0 {
    fails :fit_failed(:no_trusted_powers)
  } else {
    Targets { means, left_out } = @targets(:linear, most_powers)
    if entropy.fit(means) is some(histogram) {
      succeeds and identical(result, Curve.stretch(histogram, means.size, left_out, self, :linear))
    } else {
      fails :fit_failed(:no_match(reported)) and reported == means.size
    }
  }

  claim terminates

  @fit_on(:linear, most_powers)
}

internal fn Summary.fit_on(self, scale: Scale, most_powers: Powers) -> Curve fails Problem {
  if @count == 0 { fail :empty }
  if @low == @high { return Curve.point(self, scale) }

  Targets { means, left_out } = @targets(scale, most_powers)
  if means.is_empty() { fail :fit_failed(:no_trusted_powers) }

  histogram = entropy.fit(means) else fail :fit_failed(:no_match(means.size))
  Curve.stretch(histogram, means.size, left_out, self, scale)
}

// What a curve has to match: means[k] is the mean of T(k + 1) over the values that aren't left out.
internal data Targets { means: List<Ball>, left_out: Piles }

internal fn Summary.targets(self, scale: Scale, most_powers: Powers) -> Targets {
  require @low < @high

  // It uses no power that the summary doesn't trust, and a pile never costs it its last one.
  spec allowed = min(@trusted_powers_on(scale), most_powers)
  claim min(allowed, 1) <= result.means.size <= allowed

  // Nor does it use one that a pile has spoiled for the other values.
  claim every mean in result.means { 0.0 <= mean.radius <= 0.0001 }

  // All but one of each extreme's counted copies are left out, unless that leaves no power.
  spec extra = Piles {
    lows: max(@low_copies.counted - 1, 0),
    highs: max(@high_copies.counted - 1, 0),
  }

  claim result.left_out
    == if Moments.of(@recorded(scale), extra).trusted_powers() > 0 { extra } else { no_piles }

  // With none left out, it's the whole summary that's fitted.
  claim if result.left_out == no_piles {
    identical(result.means, @moments(scale).chebyshev[1..=allowed])
  }

  whole = @moments(scale)
  powers = min(whole.trusted_powers(), most_powers)
  piles = Piles { lows: @low_copies.extra(), highs: @high_copies.extra() }
  if piles != no_piles {
    others = Moments.of(@recorded(scale), left_out: piles)
    if others.trusted_powers() > 0 {
      means = others.chebyshev[1..=min(others.trusted_powers(), powers)]
      return Targets { means, left_out: piles }
    }
  }

  Targets { means: whole.chebyshev[1..=powers], left_out: no_piles }
}

fn Summary.count_above_by_extremes(self, limit: F64) -> CountBounds {
  if limit >= @high { return CountBounds { at_least: 0, at_most: 0 } }
  if limit < @low { return CountBounds { at_least: @count, at_most: @count } }

  at_most = @count - @low_copies.at_least()
  if limit == @low and @low_copies.is_exact { return CountBounds { at_least: at_most, at_most } }
  CountBounds { at_least: @high_copies.at_least(), at_most }
}

fn Summary.narrow(self, edit bounds: CountBounds, trusted: Moments, position: F64, powers: Int) {
  require 1 <= powers <= trusted.trusted_powers()

  spec more = inequalities.count_above(trusted, @count, position, powers)

  claim bounds.at_least == max(old bounds.at_least, more.at_least)
  claim bounds.at_most == min(old bounds.at_most, more.at_most)
  claim if bounds.at_least > bounds.at_most { fails :inconsistent } else { succeeds }

  found = inequalities.count_above(trusted, @count, position, powers)
  bounds.at_least = max(bounds.at_least, found.at_least)
  bounds.at_most = min(bounds.at_most, found.at_most)
  if bounds.at_least > bounds.at_most { fail Problem.inconsistent }
}

internal fn Summary.moments(self, scale: Scale) -> Moments {
  require @count > 0

  Moments.of(@recorded(scale))
}

fn Summary.recorded(self, scale: Scale) -> Sums {
  Sums {
    count: @count,
    low: scale.position(@low),
    high: scale.position(@high),
    powers: @sums,
    depth: @depth,
    roundings: scale.roundings,
  }
}
