// Why a curve's estimates are in order, from the floats between two knots up to its ranks.
part of curve

pub proof fn estimates_never_decrease(curve: Curve, lower: Percent, higher: Percent) {
  require lower <= higher

  claim curve.estimate_percentile(lower) <= curve.estimate_percentile(higher)

  spec later = rank_of(lower, curve.count)
  if later <= curve.summary.count {
    ranks_are_in_order(curve, later, rank_of(higher, curve.count))
  }
}

pub proof fn counts_never_rise(curve: Curve, lower: F64, higher: F64) {
  require lower <= higher

  claim curve.estimate_count_above(lower) >= curve.estimate_count_above(higher)
  claim curve.estimate_share_above(lower) >= curve.estimate_share_above(higher)

  spec above = curve.ranks_above(higher)
  if above > 0 {
    counts_are_of_estimates(curve, above, lower)
    counts_are_of_estimates(curve, above, higher)
  }
}

// However it was found, the count is that of the ranks whose estimates are above the limit.
internal proof fn counts_are_of_estimates(curve: Curve, rank: Rank, limit: F64) {
  require rank <= curve.summary.count, not limit.is_nan()

  claim (curve.estimate_at(rank) > limit) == (rank <= curve.ranks_above(limit))

  spec above = curve.ranks_above(limit)
  if rank <= above {
    ranks_are_in_order(curve, above, rank)
  } else {
    ranks_are_in_order(curve, rank, above + 1)
  }
}

proof fn ranks_are_in_order(curve: Curve, later: Rank, earlier: Rank) {
  require earlier <= later <= curve.summary.count

  claim curve.estimate_at(later) <= curve.estimate_at(earlier)

  smooth_values_never_decrease(curve, later, earlier)
  guesses_keep_their_order(
    curve.scaled(),
    later,
    earlier,
    curve.smooth_value(later),
    curve.smooth_value(earlier),
  )
}

proof fn smooth_values_never_decrease(curve: Curve, later: Rank, earlier: Rank) {
  require earlier <= later <= curve.summary.count

  claim curve.smooth_value(later) <= curve.smooth_value(earlier)

  spec first = curve.share_at(later)
  spec second = curve.share_at(earlier)
  values_never_decrease(curve, first, second)
  geometric.results_never_decrease(
    curve.summary.lowest(),
    curve.summary.highest(),
    curve.value_at(first),
    curve.value_at(second),
  )
}

proof fn values_never_decrease(curve: Curve, lower: F64, higher: F64) {
  require curve.summary.count > 0, lower <= higher

  claim curve.value_at(lower) <= curve.value_at(higher)

  spec first = curve.next_knot(lower)
  spec second = curve.next_knot(higher)
  prove first <= second
  if 0 < first and second < curve.knots.size {
    if first == second {
      segments_never_decrease(curve.knots[first - 1], curve.knots[first], lower, higher)
    }
  }
}

proof fn segments_never_decrease(left: Knot, right: Knot, lower: F64, higher: F64) {
  require left.value.is_finite(), right.value.is_finite(), left.value <= right.value
  require 0.0 <= left.share <= lower <= higher < right.share <= 1.0

  claim interpolate(left, right, lower) <= interpolate(left, right, higher)

  spec rise = right.share - left.share
  prove 0.0 < rise <= 1.0
  prove 0.0 <= lower - left.share <= higher - left.share
  between_never_decreases(
    left.value,
    right.value,
    (lower - left.share) / rise,
    (higher - left.share) / rise,
  )
}

proof fn between_never_decreases(low: F64, high: F64, lower: F64, higher: F64) {
  require low.is_finite(), high.is_finite(), low <= high, 0.0 <= lower <= higher

  claim between(low, high, lower) <= between(low, high, higher)

  if higher < 1.0 {
    spec short = half_width(low, high) * lower
    spec long = half_width(low, high) * higher
    prove 0.0 <= short <= long
    prove low <= low + short <= low + long
    prove low + short + short <= low + long + short <= low + long + long
  }
}

proof fn parts_never_decrease(left: F64, right: F64) {
  require -1.0 <= left <= right

  claim part_at(left) <= part_at(right)
}
