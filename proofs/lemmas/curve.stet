// Why a curve's estimates are in order, from the floats between two knots up to its ranks.
part of curve

pub proof fn estimates_never_decrease(curve: Curve, lower: Percent, higher: Percent) {
  require lower <= higher

  claim curve.estimate_percentile(lower) <= curve.estimate_percentile(higher)

  if (curve.rank_in_summary(lower), curve.rank_in_summary(higher)) is (some(first), some(second)) {
    ranks_are_in_order(curve, first, second)
  }
}

pub proof fn counts_never_rise(curve: Curve, lower: F64, higher: F64) {
  require lower <= higher

  claim curve.estimate_count_above(lower) >= curve.estimate_count_above(higher)
  claim curve.estimate_share_above(lower) >= curve.estimate_share_above(higher)

  spec within = curve.ranks_within(lower)
  if within > 0 {
    counts_are_of_estimates(curve, within, lower)
    counts_are_of_estimates(curve, within, higher)
  }
}

// However it was found, the count is that of the ranks whose estimates are above the limit.
internal proof fn counts_are_of_estimates(curve: Curve, rank: Rank, limit: F64) {
  require rank <= curve.summary.count, not limit.is_nan()

  claim (curve.estimate_at(rank) > limit) == (rank > curve.ranks_within(limit))

  spec within = curve.ranks_within(limit)
  if rank <= within {
    ranks_are_in_order(curve, rank, within)
  } else {
    ranks_are_in_order(curve, within + 1, rank)
  }
}

proof fn ranks_are_in_order(curve: Curve, lower: Rank, higher: Rank) {
  require lower <= higher <= curve.summary.count

  claim curve.estimate_at(lower) <= curve.estimate_at(higher)

  smooth_values_never_decrease(curve, lower, higher)
  guesses_keep_their_order(
    curve.scaled(),
    lower,
    higher,
    curve.smooth_value(lower),
    curve.smooth_value(higher),
  )
}

proof fn smooth_values_never_decrease(curve: Curve, lower: Rank, higher: Rank) {
  require lower <= higher <= curve.summary.count

  claim curve.smooth_value(lower) <= curve.smooth_value(higher)

  spec first = curve.share_at(lower)
  spec second = curve.share_at(higher)
  values_never_decrease(curve, first, second)
  geometric.results_never_decrease(
    curve.summary.lowest(),
    curve.summary.highest(),
    curve.value_at(first),
    curve.value_at(second),
  )
}

proof fn values_never_decrease(curve: Curve, lower: F64, higher: F64) {
  require curve.summary.count > 0, lower <= higher

  claim curve.value_at(lower) <= curve.value_at(higher)

  spec first = curve.next_knot(lower)
  spec second = curve.next_knot(higher)
  prove first <= second
  if 0 < first and second < curve.knots.size {
    if first == second {
      segments_never_decrease(curve.knots[first - 1], curve.knots[first], lower, higher)
    }
  }
}

proof fn segments_never_decrease(left: Knot, right: Knot, lower: F64, higher: F64) {
  require left.value.is_finite(), right.value.is_finite(), left.value <= right.value
  require 0.0 <= left.share <= lower <= higher < right.share <= 1.0

  claim interpolate(left, right, lower) <= interpolate(left, right, higher)

  spec rise = right.share - left.share
  prove 0.0 < rise <= 1.0
  prove 0.0 <= lower - left.share <= higher - left.share
  between_never_decreases(
    left.value,
    right.value,
    (lower - left.share) / rise,
    (higher - left.share) / rise,
  )
}

proof fn between_never_decreases(low: F64, high: F64, lower: F64, higher: F64) {
  require low.is_finite(), high.is_finite(), low <= high, 0.0 <= lower <= higher

  claim between(low, high, lower) <= between(low, high, higher)

  if higher < 1.0 {
    spec short = half_width(low, high) * lower
    spec long = half_width(low, high) * higher
    prove 0.0 <= short <= long
    prove low <= low + short <= low + long
    prove low + short + short <= low + long + short <= low + long + long
  }
}

proof fn parts_never_decrease(left: F64, right: F64) {
  require -1.0 <= left <= right

  claim part_at(left) <= part_at(right)
}
