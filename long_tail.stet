// A summary for values that span orders of magnitude. It sums the powers of their logarithms.
part specs/long_tail, proofs/lemmas/long_tail

import bytes { Bytes }

import ./numerics/additions { Additions, one_by_one }
import ./numerics/entropy
import ./powersums {
  Answer, Count, CountBounds, Curve, Percent, Powers, Problem, ShareBounds, Summary, max_powers,
}
import ./scaled { ScaledSummary }
import ./shared/rank { Rank, rank_of }
import ./shared/share { is_at_least, is_at_most, shares_of }

// This isn't a case of Problem, since that would break the programs that match all of its cases.
pub type SignProblem = | negative

pub SignProblem is Shown {
  fn text(self) -> Text { "a value is negative" }
}

pub type LongTailSummary {
  pub readonly count: Count,
  // The values above zero, and the rest are zeros. Its extremes are those values themselves, but
  // its sums are of their logarithms, so it's only asked through `logarithmic()`. A type of its own
  // would say that better, but each program that saves one of these would have to accept it.
  internal readonly positives: Summary,
}
  claim @positives.count <= @count and @positives.lowest() > 0.0

// Each kind has a field that the other lacks and can't do without, so neither opens as the other.
pub LongTailSummary is Bytes

pub fn LongTailSummary.new() -> LongTailSummary {
  claim result.describes([]) and result.positives.comes_from(:nothing)

  LongTailSummary { count: 0, positives: Summary.new() }
}

pub fn LongTailSummary.of(values: [F64]) -> LongTailSummary fails Problem | SignProblem {
  claim fails == values.any(value => not value.is_finite() or value < 0.0)
  claim if succeeds { result.describes(values) }
  claim if succeeds {
    result.positives.comes_from(one_by_one(logarithms_of(values)))
  }

  var summary = LongTailSummary.new()
  for at, value in values {
    // It's the summary of the values so far.
    invariant summary.describes(values[..at])

    // Zeros are no part of the chain of additions.
    invariant summary.positives.comes_from(one_by_one(logarithms_of(values[..at])))

    spec before = summary
    summary.add(value)
    proof only_positives_are_appended(values[..at], value)
    proof adding_a_logarithm_keeps_exact(before.positives, above_zero(values[..at]), value)
    proof adding_a_logarithm_keeps_the_chain(
      before.positives,
      one_by_one(logarithms_of(values[..at])),
      value,
    )
  }

  summary
}

internal fn LongTailSummary.zeros(self) -> Count { @count - @positives.count }

pub fn LongTailSummary.min(self) -> F64? {
  if @zeros() > 0 { 0.0 } else { @positives.min() }
}

pub fn LongTailSummary.max(self) -> F64? {
  if @count > 0 and @positives.count == 0 { 0.0 } else { @positives.max() }
}

pub fn LongTailSummary.add(edit self, value: F64) fails Problem | SignProblem {
  claim if not value.is_finite() {
    fails :not_finite
  } else if value < 0.0 {
    fails :negative
  } else if old @count == Int.max_value() {
    fails :too_many_values
  } else {
    succeeds
  }

  claim if fails { identical(self, old self) }

  if not value.is_finite() { fail Problem.not_finite }
  if value < 0.0 { fail SignProblem.negative }
  @count = @count.checked_add(1) else fail Problem.too_many_values
  if value > 0.0 { @positives.add_on(:logarithmic, value) }
}

// Adds all the values that other summarizes.
pub fn LongTailSummary.merge(edit self, other: LongTailSummary) fails Problem {
  claim fails == (old @count + other.count > Int.max_value())
  claim if fails { identical(self, old self) }

  @count = @count.checked_add(other.count) else fail :too_many_values

  // A side that has only zeros takes no part in the additions, so it can't change a bit of them.
  if other.positives.count == 0 { return }
  if @positives.count == 0 {
    @positives = other.positives
  } else {
    @positives.merge(other.positives)
  }
}

// How many powers of the logarithms, from the first, rounding has left fit to use. It's 0 unless
// there are two different values above zero.
pub fn LongTailSummary.trusted_powers(self) -> Int {
  claim 0 <= result <= max_powers

  @logarithmic().trusted_powers()
}

// Says whether a percentile is greater than the limit, by the cheapest method that settles it. A
// percentile is the smallest value that at least that percent of the values are at or below.
pub fn LongTailSummary.exceeds(self, percent: Percent, limit: F64) -> Answer fails Problem {
  // An answer is labeled as an estimate exactly when a curve was fitted, and it's that curve's.
  claim if succeeds { (result is :estimate(_)) == (LongTailSummary.fit called) }
  claim if succeeds and result is :estimate(exceeds) {
    any LongTailSummary.fit returned fitted {
      exceeds == (fitted.estimate_percentile(percent) > limit)
    }
  }

  // The certain answers that estimates keep to are the ones that it gives.
  claim if @count > 0 and @rank_unless_zero(percent) is some(rank) {
    match @logarithmic().certainly_exceeds(rank, limit) {
      some(exceeds) => succeeds and (result == :extremes(exceeds) or result == :inequality(exceeds))
      none => fails or result is :estimate(_)
    }
  }

  claim terminates

  // The fit is the last resort, and its failure is never hidden.
  claim if LongTailSummary.fit called {
    @count > 0
      and @rank_unless_zero(percent) is some(rank)
      and @logarithmic().is_left_open(rank, limit)
  }

  claim if LongTailSummary.fit failed _ { fails }

  // It fails for no other reason than these.
  claim if @count == 0 {
    fails :empty
  } else if limit.is_nan() {
    fails :limit_is_nan
  } else if LongTailSummary.fit failed _ {
    fails :fit_failed(_)
  } else {
    succeeds or (fails :inconsistent)
  }

  if @count == 0 { fail :empty }
  if limit.is_nan() { fail :limit_is_nan }
  rank = @rank_unless_zero(percent) else return :extremes(0.0 > limit)
  if @logarithmic().certain_answer(rank, limit) is some(answer) { return answer }
  :estimate(@fit().estimate_percentile(percent) > limit)
}

// Bounds how many of the values are greater than the limit. It never uses a fitted curve.
pub fn LongTailSummary.count_above(self, limit: F64) -> CountBounds fails Problem {
  claim if limit.is_nan() { fails :limit_is_nan } else { succeeds or fails :inconsistent }
  claim if succeeds { 0 <= result.at_least <= result.at_most <= @count }
  claim terminates

  if limit < 0.0 { return CountBounds { at_least: @count, at_most: @count } }
  @logarithmic().count_above(limit)
}

// The same as count_above, as shares from 0 to 1. They're rounded outward.
pub fn LongTailSummary.share_above(self, limit: F64) -> ShareBounds fails Problem {
  claim if succeeds {
    @count_above(limit) returns counts
      and is_at_most(result.at_least, counts.at_least, @count)
      and is_at_least(result.at_most, counts.at_most, @count)
  }

  claim if @count == 0 {
    fails :empty
  } else if limit.is_nan() {
    fails :limit_is_nan
  } else {
    succeeds or (fails :inconsistent)
  }

  claim terminates

  if @count == 0 { fail :empty }
  shares_of(@count_above(limit), @count)
}

// Estimates a percentile. One that's zero, the smallest value above zero or the largest is exact
// and needs no curve, so it's given even if a fit would fail. For many others, fit once and ask the
// curve.
pub fn LongTailSummary.estimate_percentile(self, percent: Percent) -> F64 fails Problem {
  claim if @count == 0 {
    fails :empty
  } else if LongTailSummary.fit failed _ {
    fails :fit_failed(_)
  } else {
    succeeds
  }

  claim terminates

  if @count == 0 { fail :empty }
  rank = @rank_unless_zero(percent) else return 0.0
  @positives.extreme_at(rank) else @fit().estimate_percentile(percent)
}

// Estimates how many of the values are greater than the limit. A count that's certain needs no
// curve, so it's given even if a fit would fail. For many others, fit once and ask the curve.
pub fn LongTailSummary.estimate_count_above(self, limit: F64) -> Int fails Problem {
  claim if limit.is_nan() {
    fails :limit_is_nan
  } else if LongTailSummary.fit failed _ {
    fails :fit_failed(_)
  } else {
    succeeds and 0 <= result <= @count
  }

  // The fit is the last resort.
  claim if LongTailSummary.fit called {
    limit >= 0.0 and @logarithmic().count_without_a_curve(limit) is none
  }

  claim terminates

  if limit.is_nan() { fail :limit_is_nan }
  if limit < 0.0 { return @count }
  @logarithmic().count_without_a_curve(limit) else @fit().estimate_count_above(limit)
}

// The same as estimate_count_above, as a share from 0 to 1.
pub fn LongTailSummary.estimate_share_above(self, limit: F64) -> F64 fails Problem {
  claim if @count == 0 {
    fails :empty
  } else if limit.is_nan() {
    fails :limit_is_nan
  } else if LongTailSummary.fit failed _ {
    fails :fit_failed(_)
  } else {
    succeeds and 0.0 <= result <= 1.0
  }

  claim terminates

  if @count == 0 { fail :empty }
  F64(@estimate_count_above(limit)) / F64(@count)
}

// Fits the distribution that's smoothest on the scale of logarithms, from the smallest value above
// zero to the largest. If that fails, it doesn't try fewer powers, but the caller may. Extra copies
// of those two values are left out, as in a Summary's fit.
pub fn LongTailSummary.fit(self, most_powers: Powers = max_powers) -> Curve fails Problem {
  claim if succeeds {
    result.count == @count and result.min == @min() and result.max == @max()
  }

  // It fails for want of values, of a trusted power or of a match, and says which.
  claim if @count == 0 {
    fails :empty
  } else if @positives.min() == @positives.max() {
    succeeds
  } else if @trusted_powers() == 0 {
    fails :fit_failed(:no_trusted_powers)
  } else {
    @logarithmic().plan_fit(most_powers) is some(plan)
      and if entropy.fit(plan.targets) is some(histogram) {
        succeeds and identical(result, Curve.stretch(histogram, plan, @logarithmic(), @count))
      } else {
        fails :fit_failed(:no_match(reported)) and reported == plan.targets.size
      }
  }

  claim terminates

  @logarithmic().fit(@count, most_powers)
}

internal fn LongTailSummary.logarithmic(self) -> ScaledSummary {
  ScaledSummary { summary: @positives, scale: :logarithmic }
}

// The percentile's rank, or none if that's one of the zeros.
internal fn LongTailSummary.rank_unless_zero(self, percent: Percent) -> Rank? {
  require @count > 0

  rank = rank_of(percent, @count)
  if rank <= @positives.count { rank } else { none }
}
