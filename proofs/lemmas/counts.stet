// Why a count that's given without a curve is the one that any curve would give.
part of proved

// Whether the estimates on either side of this count are on their sides of the limit, whatever a
// curve guesses.
spec fn is_forced(scaled: ScaledSummary, limit: F64, count: Int) -> Bool {
  summary = scaled.summary
  0 <= count <= summary.count
    and (count == summary.count or scaled.estimate_at(count + 1, summary.highest()) <= limit)
    and (count == 0 or scaled.estimate_at(count, summary.lowest()) > limit)
}

proof fn counts_without_a_curve_are_forced(scaled: ScaledSummary, limit: F64) {
  require not limit.is_nan()

  claim if scaled.count_without_a_curve(limit) is some(count) { is_forced(scaled, limit, count) }

  if scaled.count_without_a_curve(limit) is some(count) and count > 0 {
    results_keep_to_certain_answers(scaled, count, scaled.summary.lowest(), limit, true)
  }
}

proof fn counts_without_a_curve_are_the_curves(curve: Curve, limit: F64) {
  require not limit.is_nan()

  spec scaled = curve.scaled()

  claim if scaled.count_without_a_curve(limit) is some(count) { curve.ranks_above(limit) == count }

  counts_without_a_curve_are_forced(scaled, limit)
  if scaled.count_without_a_curve(limit) is some(count) {
    if count < curve.summary.count {
      spec next = count + 1
      guesses_keep_their_order(
        scaled,
        next,
        next,
        curve.smooth_value(next),
        curve.summary.highest(),
      )
    }

    if count > 0 {
      guesses_keep_their_order(
        scaled,
        count,
        count,
        curve.summary.lowest(),
        curve.smooth_value(count),
      )
    }
  }
}

proof fn counts_without_a_curve_never_rise(scaled: ScaledSummary, lower: F64, higher: F64) {
  require lower <= higher

  spec counts = (scaled.count_without_a_curve(lower), scaled.count_without_a_curve(higher))

  claim if counts is (some(first), some(second)) { first >= second }

  if counts is (some(first), some(second)) and first < second {
    guesses_keep_their_order(
      scaled,
      second,
      first + 1,
      scaled.summary.lowest(),
      scaled.summary.highest(),
    )
  }
}

proof fn shares_keep_their_order(fewer: Int, more: Int, count: Int) {
  require 0 <= fewer <= more <= count <= Int.max_value(), count > 0

  claim F64(fewer) / F64(count) <= F64(more) / F64(count)
}
