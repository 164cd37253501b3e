// A fitted distribution, and the percentiles and counts that it estimates.
part specs/curve, proofs/lemmas/curve

import ./numerics/geometric
import ./numerics/histogram { Histogram }
import ./numerics/moments { Piles, no_piles }
import ./numerics/scale { Scale }
import ./powersums { CountBounds, Problem, Summary }
import ./scaled { FitPlan, ScaledSummary, guesses_keep_their_order }
import ./shared/rank { Percent, Rank, last_rank_where, rank_of }

pub type Curve {
  // How many powers' sums it matches. A pile on an extreme can make that fewer than are trusted.
  pub readonly powers: Int,
  pub readonly count: Int,
  pub readonly min: F64,
  pub readonly max: F64,
  // The summary as it was when it was fitted. Estimates keep to its certain answers. Any values
  // that it doesn't count are a long-tail summary's zeros, which take the last ranks.
  internal readonly summary: Summary,
  internal readonly scale: Scale,
  // The copies that it wasn't fitted to, which take its summary's first and last ranks.
  left_out: Piles = no_piles,
  knots: List<Knot>,
} where count >= 1 and min.is_finite() and max.is_finite() and min <= max
  claim @summary.count <= @count
  claim @summary.count == 0 or @left_out.lows + @left_out.highs < @summary.count
  claim if @count == @summary.count {
    @min == @summary.lowest()
  } else {
    @min == 0.0 < @summary.lowest()
  }
  claim @max == if @summary.count == 0 { 0.0 } else { @summary.highest() }
  claim are_in_order(@knots)

// Estimates a percentile. The ones that are the smallest or the largest value are exact, and so is
// a long-tail summary's smallest above zero. Any other is the curve's value, or the nearest to that
// which the summary's certain answers allow.
pub fn Curve.estimate_percentile(self, percent: Percent) -> F64 {
  claim @min <= result <= @max
  claim terminates

  rank = rank_of(percent, @count)
  if rank <= @summary.count { @estimate_at(rank) } else { 0.0 }
}

// Estimates how many of the values are greater than the limit. It counts the ranks whose estimates
// are, so it never disagrees with estimate_percentile.
pub fn Curve.estimate_count_above(self, limit: F64) -> Int fails Problem {
  claim if limit.is_nan() { fails :limit_is_nan } else { succeeds and 0 <= result <= @count }
  claim if limit < @min { succeeds and result == @count }
  claim if limit >= @max { succeeds and result == 0 }
  claim terminates

  if limit.is_nan() { fail :limit_is_nan }
  if limit < @min { return @count }
  @ranks_above(limit)
}

// The same as estimate_count_above, as a share from 0 to 1.
pub fn Curve.estimate_share_above(self, limit: F64) -> F64 fails Problem {
  claim if limit.is_nan() { fails :limit_is_nan } else { succeeds and 0.0 <= result <= 1.0 }
  claim terminates

  F64(@estimate_count_above(limit)) / F64(@count)
}

// The curve puts this share of the values that it was fitted to below the point that's this part of
// the way along its range, on its scale. Both are from 0 to 1. It's straight between its knots.
data Knot { part: F64, share: F64 }

// The curve for this many values that are all the same, apart from any zeros.
internal fn Curve.point(scaled: ScaledSummary, count: Int) -> Curve {
  require scaled.summary.min() == scaled.summary.max()
  proved require scaled.summary.can_be_padded_to(count)

  ScaledSummary { summary, scale } = scaled
  value = summary.min() else 0.0
  Curve { powers: 0, count, min: least_of(summary, count), max: value, summary, scale, knots: [] }
}

// The curve for this many values, from a histogram on -1..1 that's stretched to cover the summary's
// range.
internal fn Curve.stretch(
  histogram: Histogram,
  plan: FitPlan,
  scaled: ScaledSummary,
  count: Int,
) -> Curve {
  proved require histogram.is_well_formed() and scaled.summary.can_be_padded_to(count)
  proved require plan.left_out.lows + plan.left_out.highs < scaled.summary.count

  claim result.powers == plan.targets.size and identical(result.scaled(), scaled)
  claim result.count == count

  ScaledSummary { summary, scale } = scaled
  Curve {
    powers: plan.targets.size,
    count,
    min: least_of(summary, count),
    max: summary.highest(),
    summary,
    scale,
    left_out: plan.left_out,
    knots: knots_of(histogram),
  }
}

// The smallest of this many values, where any that the summary doesn't count are zeros.
fn least_of(summary: Summary, count: Int) -> F64 {
  if count > summary.count { 0.0 } else { summary.lowest() }
}

fn knots_of(histogram: Histogram) -> List<Knot> {
  proved require histogram.is_well_formed()

  claim are_in_order(result)

  var knots: List<Knot> = [Knot { part: 0.0, share: 0.0 }], total = 0.0
  for at, share in histogram.shares {
    invariant knots.size == at + 1 and total >= 0.0 and histogram.edges[at] >= -1.0
    invariant knots[at].share <= total and knots[at].part <= part_at(histogram.edges[at])
    invariant are_in_order(knots)

    prove total + share >= total
    total += share
    proof edges_are_at_most_one(histogram, at + 1)
    proof parts_never_decrease(histogram.edges[at], histogram.edges[at + 1])

    // Rounding can take the total just past 1.
    knots.push(Knot { part: part_at(histogram.edges[at + 1]), share: min(total, 1.0) })
  }

  knots
}

// How far an edge is along the range, from 0 to 1.
fn part_at(edge: F64) -> F64 {
  claim if -1.0 <= edge <= 1.0 { 0.0 <= result <= 1.0 }

  (edge + 1.0) / 2.0
}

internal fn Curve.scaled(self) -> ScaledSummary {
  ScaledSummary { summary: @summary, scale: @scale }
}

// How many of the ranks have estimates that are above the limit, not counting any zeros.
internal fn Curve.ranks_above(self, limit: F64) -> Int {
  require not limit.is_nan()

  claim 0 <= result <= @summary.count and @is_last_above(result, limit)

  // Each estimate is slow, so this first tries the answer from the curve alone, within the bounds.
  count = @summary.count
  CountBounds { at_least, at_most } = @scaled().count_above(limit) catch _ {
    CountBounds { at_least: 0, at_most: count }
  }

  likely = last_rank_where(count, rank => {
    rank <= at_least or (rank <= at_most and @smooth_value(rank) > limit)
  })

  if @is_last_above(likely, limit) { return likely }

  // That can miss in the blur of rounding, or if the summary is damaged.
  last_rank_where(count, rank => @estimate_at(rank) > limit)
}

fn Curve.is_last_above(self, ranks: Int, limit: F64) -> Bool {
  require 0 <= ranks <= @summary.count

  (ranks == @summary.count or @estimate_at(ranks + 1) <= limit)
    and (ranks == 0 or @estimate_at(ranks) > limit)
}

// Estimates the value at a rank that isn't one of the zeros.
internal fn Curve.estimate_at(self, rank: Rank) -> F64 {
  require rank <= @summary.count

  // An extreme needs no guess, so none is worked out.
  @summary.extreme_at(rank) else @scaled().estimate_at(rank, @smooth_value(rank))
}

// Where the curve alone puts the value at such a rank.
internal fn Curve.smooth_value(self, rank: Rank) -> F64 {
  require rank <= @summary.count

  claim @summary.lowest() <= result <= @summary.highest()

  @value_at(@share_at(rank))
}

// Each value that it was fitted to stands for an equal share of the curve, and is put in the middle
// of it. A copy that was left out is past an end of the curve.
fn Curve.share_at(self, rank: Rank) -> F64 {
  require rank <= @summary.count

  fitted = @summary.count - @left_out.lows - @left_out.highs
  at_or_below = @summary.count - @left_out.lows - rank + 1
  (F64(at_or_below) - 0.5) / F64(fitted)
}

// The value that the curve puts this share of the fitted values below.
fn Curve.value_at(self, share: F64) -> F64 {
  require @summary.count > 0

  claim @summary.lowest() <= result <= @summary.highest()

  next = @next_knot(share)
  if next == 0 { return @value_along(0.0) }
  if next == @knots.size { return @value_along(1.0) }

  (left, right) = (@knots[next - 1], @knots[next])
  @value_between(left, right, (share - left.share) / (right.share - left.share))
}

fn Curve.next_knot(self, share: F64) -> Int { @knots.partition_point(knot => knot.share <= share) }

// The value that's this far from one knot to the next, from 0 to 1.
fn Curve.value_between(self, left: Knot, right: Knot, step: F64) -> F64 {
  require @summary.count > 0, 0.0 <= left.part <= right.part <= 1.0, step >= 0.0

  claim @value_along(left.part) <= result <= @value_along(right.part)

  proof values_along_never_decrease(self, left.part, right.part)

  // A straight line on the scale is one between the values only if the scale is linear.
  match @scale {
    :linear => between(@value_along(left.part), @value_along(right.part), step)
    :logarithmic => @value_along(between(left.part, right.part, step))
  }
}

// The value that's this part of the way along the range, on the curve's scale.
fn Curve.value_along(self, part: F64) -> F64 {
  require @summary.count > 0, part >= 0.0

  claim @summary.lowest() <= result <= @summary.highest()

  match @scale {
    :linear => between(@summary.lowest(), @summary.highest(), part)
    :logarithmic => geometric.between(@summary.lowest(), @summary.highest(), part)
  }
}

// The number that's this part of the way from low to high.
fn between(low: F64, high: F64, part: F64) -> F64 {
  require low.is_finite(), high.is_finite(), low <= high, part >= 0.0

  claim low <= result <= high

  if part >= 1.0 { return high }
  half_step = half_width(low, high) * part
  prove half_step >= 0.0
  prove low + half_step >= low
  prove low + half_step + half_step >= low
  min(low + half_step + half_step, high)
}

// The whole width could overflow.
fn half_width(low: F64, high: F64) -> F64 {
  require low.is_finite(), high.is_finite(), low <= high

  claim result >= 0.0 and result.is_finite()

  prove low / 2.0 <= high / 2.0
  prove high / 2.0 <= F64.max_value() / 2.0
  prove low / 2.0 >= -F64.max_value() / 2.0
  prove high / 2.0 - low / 2.0 <= F64.max_value() / 2.0 - low / 2.0
  prove F64.max_value() / 2.0 - low / 2.0 <= F64.max_value() / 2.0 - (-F64.max_value() / 2.0)
  high / 2.0 - low / 2.0
}
