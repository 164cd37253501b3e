// A summary of numbers that has a fixed, small size and merges with a few additions.

pub module

must not panic

part shared/fields, specs/summary, proofs/lemmas/summary

import bytes { Bytes }

import ./copies { Copies, uncounted }
import ./curve
import ./long_tail
import ./numerics/additions { Additions, one_by_one, raised }
import ./numerics/entropy
import ./numerics/inequalities
import ./numerics/moments { Piles, Sums }
import ./numerics/scale { Scale }
import ./scaled { ScaledSummary }
import ./shared/rank as ranks { Rank, rank_of }
import ./shared/share { is_at_least, is_at_most, shares_of }

// How many powers a summary keeps the sums of.
pub const max_powers = moments.max_powers

pub type Count = Int where it >= 0
pub type Powers = Int where 1 <= it <= max_powers
pub type Percent = ranks.Percent
pub type Curve = curve.Curve

// The other kind of summary, for values that span orders of magnitude, and its extra failure.
pub type LongTailSummary = long_tail.LongTailSummary
pub type SignProblem = long_tail.SignProblem

// Certain bounds, with both ends included.
pub type CountBounds = inequalities.CountBounds
pub type ShareBounds = share.ShareBounds

// Whether a percentile exceeds a limit, inside the method that decided it.
pub type Answer =
  | extremes(Bool)    // The smallest or the largest value settles it. This is certain.
  | inequality(Bool)  // Any values with these sums would give this answer. This is certain.
  | estimate(Bool)    // The fitted curve gives this answer, which may be wrong.

pub Answer is Shown {
  fn text(self) -> Text {
    match self {
      :extremes(exceeds) => "{yes_or_no(exceeds)} (certain, by the extremes)"
      :inequality(exceeds) => "{yes_or_no(exceeds)} (certain, by an inequality)"
      :estimate(exceeds) => "{yes_or_no(exceeds)} (an estimate, from the fitted curve)"
    }
  }
}

fn yes_or_no(is_yes: Bool) -> Str {
  if is_yes { "yes" } else { "no" }
}

pub type Problem =
  | not_finite
  | too_many_values
  | empty
  | limit_is_nan
  | inconsistent  // Only a summary that was read from damaged bytes can be.
  | fit_failed(FitFailure)

pub type FitFailure =
  | no_trusted_powers
  | no_match(Int)  // This holds the number of powers that were tried.

pub Problem is Shown {
  fn text(self) -> Text {
    match self {
      :not_finite => "a value is infinite or NaN"
      :too_many_values => "the count of values doesn't fit in an Int"
      :empty => "the summary has no values"
      :limit_is_nan => "the limit is NaN"
      :inconsistent => "the summary is damaged: no values have these sums"
      :fit_failed(:no_trusted_powers) => "the fit failed: rounding has spoiled every power"
      :fit_failed(:no_match(powers)) => "the fit failed: no curve was found for {powers} powers"
    }
  }
}

pub type Summary {
  pub readonly count: Count,
  // These are infinite while the summary is empty, so that any value replaces them.
  low: F64,
  high: F64,
  // The defaults are for summaries that were saved without these. A new version of the type
  // wouldn't do, since a version isn't always written when a summary is inside a user's own type.
  low_copies: Copies = uncounted,
  high_copies: Copies = uncounted,
  // sums[0] adds up the values, sums[1] their squares, and so on. A sum may have overflowed.
  sums: [F64; max_powers],
  // The most additions that any one term of a sum has been through, which bounds its rounding.
  depth: Count,
}
  claim @depth <= @count
  claim if @count == 1 { @low == @high }
  claim if @count == 0 {
    @low == F64.infinity() and @high == -F64.infinity()
  } else {
    @low.is_finite() and @high.is_finite() and @low <= @high
  }
  claim 0 <= @low_copies.counted <= @count and 0 <= @high_copies.counted <= @count
  claim if @low < @high { @low_copies.at_least() + @high_copies.at_least() <= @count }

// This lets a summary be stored, or sent to the program that merges it. A program that saves one
// records its fields and their types' files, and has to accept any change before it can release.
// That's why copies.stet isn't in shared/, and why the fields are read through shared/fields.stet.
pub Summary is Bytes

pub fn Summary.new() -> Summary {
  claim result.count == 0 and result.describes([]) and result.comes_from(:nothing)

  Summary {
    count: 0,
    low: F64.infinity(),
    high: -F64.infinity(),
    low_copies: Copies.exactly(0),
    high_copies: Copies.exactly(0),
    sums: [0.0; max_powers],
    depth: 0,
  }
}

pub fn Summary.of(values: [F64]) -> Summary fails Problem {
  claim fails == values.any(value => not value.is_finite())
  claim if succeeds { result.describes(values) }
  claim if succeeds { result.comes_from(one_by_one(values)) }

  // This does what adding each value would, but keeps everything in registers.
  var low = F64.infinity(), high = -F64.infinity(), lows = 0, highs = 0, sums = [0.0; max_powers]
  for at, value in values {
    spec done = values[..at]

    invariant every each in done { each.is_finite() and low <= each <= high }
    invariant if at == 0 {
      low == F64.infinity() and high == -F64.infinity()
    } else {
      (any each in done { each == low }) and (any each in done { each == high })
    }

    invariant lows == done.count(each => each == low) and highs == done.count(each => each == high)

    // The first value has been through one addition for each value, so that's the depth.
    invariant one_by_one(done).add_up_to(sums)

    if not value.is_finite() { fail :not_finite }
    lows = lows * Int(low <= value) + Int(value <= low)
    highs = highs * Int(high >= value) + Int(value >= high)
    low = if low < value { low } else { value }
    high = if high > value { high } else { value }
    add_powers(edit sums, value)
  }

  // Unlike those comparisons, min and max tell zero from minus zero.
  if low == 0.0 or high == 0.0 {
    for value in values { (low, high) = (min(low, value), max(high, value)) }
  }

  Summary {
    count: values.size,
    low,
    high,
    low_copies: Copies.exactly(lows),
    high_copies: Copies.exactly(highs),
    sums,
    depth: values.size,
  }
}

pub fn Summary.min(self) -> F64? {
  if @count == 0 { none } else { @low }
}

pub fn Summary.max(self) -> F64? {
  if @count == 0 { none } else { @high }
}

pub fn Summary.add(edit self, value: F64) fails Problem {
  claim fails == (not value.is_finite() or old @count == Int.max_value())
  claim if fails { identical(self, old self) }

  if not value.is_finite() { fail :not_finite }
  if @count == Int.max_value() { fail :too_many_values }
  @add_on(:linear, value)
}

// Adds all the values that other summarizes.
pub fn Summary.merge(edit self, other: Summary) fails Problem {
  claim fails == (old @count + other.count > Int.max_value())
  claim if fails { identical(self, old self) }

  count = @count.checked_add(other.count) else fail :too_many_values

  // Adding an empty summary's zeros rounds nothing.
  @depth = max(@depth, other.depth) + Int(@count > 0 and other.count > 0)
  @count = count
  @low_copies =
    @low_copies.only_if(@low <= other.low).plus(other.low_copies.only_if(other.low <= @low))
  @high_copies =
    @high_copies.only_if(@high >= other.high).plus(other.high_copies.only_if(other.high >= @high))
  @low = min(@low, other.low)
  @high = max(@high, other.high)
  for k in 0..max_powers { @sums[k] += other.sums[k] }
}

// How many powers, from the first, rounding has left fit to use. The rest are ignored. It's 0
// unless there are two different values, since the extremes then say everything.
pub fn Summary.trusted_powers(self) -> Int {
  claim 0 <= result <= max_powers and every k in 0..result { @sums[k].is_finite() }

  @linear().trusted_powers()
}

// Says whether a percentile is greater than the limit, by the cheapest method that settles it. A
// percentile is the smallest value that at least that percent of the values are at or below.
pub fn Summary.exceeds(self, percent: Percent, limit: F64) -> Answer fails Problem {
  // An answer is labeled as an estimate exactly when a curve was fitted, and it's that curve's.
  claim if succeeds { (result is :estimate(_)) == (Summary.fit called) }
  claim if succeeds and result is :estimate(exceeds) {
    any Summary.fit returned fitted { exceeds == (fitted.estimate_percentile(percent) > limit) }
  }

  // The certain answers that estimates keep to are the ones that it gives.
  claim @count == 0 or match @linear().certainly_exceeds(rank_of(percent, @count), limit) {
    some(exceeds) => succeeds and (result == :extremes(exceeds) or result == :inequality(exceeds))
    none => fails or result is :estimate(_)
  }

  claim terminates

  // The fit is the last resort, and its failure is never hidden.
  claim before Summary.fit { ScaledSummary.certain_answer returned none }
  claim if Summary.fit called {
    @count > 0 and @linear().is_left_open(rank_of(percent, @count), limit)
  }

  claim if Summary.fit failed _ { fails }

  // It fails for no other reason than these.
  claim if @count == 0 {
    fails :empty
  } else if limit.is_nan() {
    fails :limit_is_nan
  } else if Summary.fit failed _ {
    fails :fit_failed(_)
  } else {
    succeeds or (fails :inconsistent)
  }

  if @count == 0 { fail :empty }
  if limit.is_nan() { fail :limit_is_nan }
  if @linear().certain_answer(rank_of(percent, @count), limit) is some(answer) { return answer }
  :estimate(@fit().estimate_percentile(percent) > limit)
}

// Bounds how many of the values are greater than the limit. It never uses a fitted curve.
pub fn Summary.count_above(self, limit: F64) -> CountBounds fails Problem {
  claim if limit.is_nan() { fails :limit_is_nan } else { succeeds or fails :inconsistent }
  claim if succeeds { 0 <= result.at_least <= result.at_most <= @count }
  claim terminates

  @linear().count_above(limit)
}

// The same as count_above, as shares from 0 to 1. They're rounded outward.
pub fn Summary.share_above(self, limit: F64) -> ShareBounds fails Problem {
  claim if succeeds {
    @count_above(limit) returns counts
      and is_at_most(result.at_least, counts.at_least, @count)
      and is_at_least(result.at_most, counts.at_most, @count)
  }

  claim if @count == 0 {
    fails :empty
  } else if limit.is_nan() {
    fails :limit_is_nan
  } else {
    succeeds or (fails :inconsistent)
  }

  claim terminates

  if @count == 0 { fail :empty }
  shares_of(@count_above(limit), @count)
}

// Estimates a percentile. One that's the smallest or the largest value is exact and needs no curve,
// so it's given even if a fit would fail. For many others, fit once and ask the curve.
pub fn Summary.estimate_percentile(self, percent: Percent) -> F64 fails Problem {
  claim if @count == 0 {
    fails :empty
  } else if Summary.fit failed _ {
    fails :fit_failed(_)
  } else {
    succeeds
  }

  claim terminates

  if @count == 0 { fail :empty }
  @extreme_at(rank_of(percent, @count)) else @fit().estimate_percentile(percent)
}

// Estimates how many of the values are greater than the limit. A count that's certain needs no
// curve, so it's given even if a fit would fail. For many others, fit once and ask the curve.
pub fn Summary.estimate_count_above(self, limit: F64) -> Int fails Problem {
  claim if limit.is_nan() {
    fails :limit_is_nan
  } else if Summary.fit failed _ {
    fails :fit_failed(_)
  } else {
    succeeds and 0 <= result <= @count
  }

  // The fit is the last resort.
  claim if Summary.fit called { @linear().count_without_a_curve(limit) is none }
  claim terminates

  if limit.is_nan() { fail :limit_is_nan }
  @linear().count_without_a_curve(limit) else @fit().estimate_count_above(limit)
}

// The same as estimate_count_above, as a share from 0 to 1.
pub fn Summary.estimate_share_above(self, limit: F64) -> F64 fails Problem {
  claim if @count == 0 {
    fails :empty
  } else if limit.is_nan() {
    fails :limit_is_nan
  } else if Summary.fit failed _ {
    fails :fit_failed(_)
  } else {
    succeeds and 0.0 <= result <= 1.0
  }

  claim terminates

  if @count == 0 { fail :empty }
  F64(@estimate_count_above(limit)) / F64(@count)
}

// Fits the smoothest distribution between the extremes that matches the sums of the trusted powers,
// or of the first few of those. If that fails, it doesn't try fewer, but the caller may. Extra
// copies of an extreme are left out, along with any power that their rounding spoils for the other
// values.
pub fn Summary.fit(self, most_powers: Powers = max_powers) -> Curve fails Problem {
  claim if succeeds {
    result.count == @count and result.min == @min() and result.max == @max()
  }

  claim if succeeds { identical(result.summary, self) and result.scale == :linear }

  // It fails for want of values, of a trusted power or of a match, and says which.
  claim if @count == 0 {
    fails :empty
  } else if @low == @high {
    succeeds
  } else if @trusted_powers() == 0 {
    fails :fit_failed(:no_trusted_powers)
  } else {
    @linear().plan_fit(most_powers) is some(plan)
      and if entropy.fit(plan.targets) is some(histogram) {
        succeeds and identical(result, Curve.stretch(histogram, plan, @linear(), @count))
      } else {
        fails :fit_failed(:no_match(reported)) and reported == plan.targets.size
      }
  }

  claim terminates

  @linear().fit(@count, most_powers)
}

internal fn Summary.linear(self) -> ScaledSummary {
  ScaledSummary { summary: self, scale: :linear }
}
