// Why a curve's estimates are in order, from the floats between two knots up to its ranks.
part of curve

// However it was found, the count is that of the ranks whose estimates are above the limit.
internal proof fn counts_are_of_estimates(curve: Curve, rank: Rank, limit: F64) {
  require rank <= curve.summary.count, not limit.is_nan()

  claim (curve.estimate_at(rank) > limit) == (rank <= curve.ranks_above(limit))

  spec above = curve.ranks_above(limit)
  if rank <= above {
    ranks_are_in_order(curve, above, rank)
  } else {
    ranks_are_in_order(curve, rank, above + 1)
  }
}

internal proof fn ranks_are_in_order(curve: Curve, later: Rank, earlier: Rank) {
  require earlier <= later <= curve.summary.count

  claim curve.estimate_at(later) <= curve.estimate_at(earlier)

  smooth_values_never_decrease(curve, later, earlier)
  guesses_keep_their_order(
    curve.scaled(),
    later,
    earlier,
    curve.smooth_value(later),
    curve.smooth_value(earlier),
  )
}

proof fn smooth_values_never_decrease(curve: Curve, later: Rank, earlier: Rank) {
  require earlier <= later <= curve.summary.count

  claim curve.smooth_value(later) <= curve.smooth_value(earlier)

  values_never_decrease(curve, curve.share_at(later), curve.share_at(earlier))
}

proof fn values_never_decrease(curve: Curve, lower: F64, higher: F64) {
  require curve.summary.count > 0, lower <= higher

  claim curve.value_at(lower) <= curve.value_at(higher)

  spec first = curve.next_knot(lower)
  spec second = curve.next_knot(higher)
  prove first <= second
  if first < second {
    // The lower value is at or below a knot, and the higher is at or above the same or a later one.
    spec below = if first == 0 { 0.0 } else { curve.knots[first].part }
    spec above = if second == curve.knots.size { 1.0 } else { curve.knots[second - 1].part }
    values_along_never_decrease(curve, below, above)
  } else if 0 < first < curve.knots.size {
    segments_never_decrease(curve, curve.knots[first - 1], curve.knots[first], lower, higher)
  }
}

proof fn segments_never_decrease(curve: Curve, left: Knot, right: Knot, lower: F64, higher: F64) {
  require curve.summary.count > 0, 0.0 <= left.part <= right.part <= 1.0
  require 0.0 <= left.share <= lower <= higher < right.share <= 1.0

  spec rise = right.share - left.share
  spec short = (lower - left.share) / rise
  spec long = (higher - left.share) / rise

  claim curve.value_between(left, right, short) <= curve.value_between(left, right, long)

  prove 0.0 < rise <= 1.0
  prove 0.0 <= lower - left.share <= higher - left.share
  values_along_never_decrease(curve, left.part, right.part)
  between_never_decreases(curve.value_along(left.part), curve.value_along(right.part), short, long)
  between_never_decreases(left.part, right.part, short, long)
  values_along_never_decrease(
    curve,
    between(left.part, right.part, short),
    between(left.part, right.part, long),
  )
}

proof fn values_along_never_decrease(curve: Curve, lower: F64, higher: F64) {
  require curve.summary.count > 0, 0.0 <= lower <= higher

  claim curve.value_along(lower) <= curve.value_along(higher)

  between_never_decreases(curve.summary.lowest(), curve.summary.highest(), lower, higher)
  geometric.results_never_decrease(curve.summary.lowest(), curve.summary.highest(), lower, higher)
}

proof fn between_never_decreases(low: F64, high: F64, lower: F64, higher: F64) {
  require low.is_finite(), high.is_finite(), low <= high, 0.0 <= lower <= higher

  claim between(low, high, lower) <= between(low, high, higher)

  if higher < 1.0 {
    spec short = half_width(low, high) * lower
    spec long = half_width(low, high) * higher
    prove 0.0 <= short <= long
    prove low <= low + short <= low + long
    prove low + short + short <= low + long + short <= low + long + long
  }
}

proof fn parts_never_decrease(left: F64, right: F64) {
  require -1.0 <= left <= right

  claim part_at(left) <= part_at(right)
}

proof fn edges_are_at_most_one(histogram: Histogram, at: Int) {
  require histogram.is_well_formed(), 0 <= at <= histogram.shares.size
  decreases histogram.shares.size - at

  claim histogram.edges[at] <= 1.0

  if at < histogram.shares.size { edges_are_at_most_one(histogram, at + 1) }
}
