// Laws about several calls. This file is only here for its proofs, and users can't import it.
part proved_counts, proved_long_tail

import ./long_tail { LongTailSummary, above_zero, only_positives_are_appended }
import ./numerics/additions { Additions }
import ./curve { counts_are_of_estimates, curve_counts_never_rise }
import ./powersums {
  Answer, CountBounds, Curve, Percent, Powers, ShareBounds, Summary, extremes_bound_the_count,
  extremes_give_the_count,
}
import ./scaled {
  ScaledSummary, guesses_keep_their_order, known_extremes_are_certain,
  results_keep_to_certain_answers, results_only_pass_what_is_ruled_out,
}
import ./shared/rank { Rank, rank_of }
import ./shared/share { is_at_least, is_at_most }

pub fn add_keeps_exact(edit summary: Summary, values: [F64], value: F64) {
  claim if succeeds and (old summary).describes(values) { summary.describes(values + [value]) }
  claim if succeeds and (old summary).agrees_with(values) { summary.agrees_with(values + [value]) }

  summary.add(value)
}

pub fn merge_keeps_exact(edit summary: Summary, values: [F64], other: Summary, others: [F64]) {
  claim if succeeds and (old summary).describes(values) and other.describes(others) {
    summary.describes(values + others)
  }

  claim if succeeds and (old summary).agrees_with(values) and other.agrees_with(others) {
    summary.agrees_with(values + others)
  }

  summary.merge(other)
}

pub fn add_keeps_the_chain(edit summary: Summary, history: ProofOnly<Additions>, value: F64) {
  claim if succeeds and (old summary).comes_from(history) {
    summary.comes_from(:plus(history, :term(value)))
  }

  summary.add(value)
}

pub fn merge_keeps_the_chain(
  edit summary: Summary,
  history: ProofOnly<Additions>,
  other: Summary,
  other_history: ProofOnly<Additions>,
) {
  claim if succeeds and (old summary).comes_from(history) and other.comes_from(other_history) {
    summary.comes_from(:plus(history, other_history))
  }

  summary.merge(other)
}

// Whether fewer than that percent of the values, or none of them, are at or below the limit.
spec fn truly_exceeds(values: [F64], percent: Percent, limit: F64) -> Bool {
  within = values.count(value => value <= limit)
  within == 0 or within * 100_000_000 < percent.units * values.size
}

pub fn extremes_give_right_answers(
  summary: Summary,
  values: [F64],
  percent: Percent,
  limit: F64,
) -> Bool? {
  claim if succeeds and summary.agrees_with(values) and result is some(exceeds) {
    exceeds == truly_exceeds(values, percent, limit)
  }

  if summary.exceeds(percent, limit) is :extremes(exceeds) { exceeds } else { none }
}

// If each inequality's bounds hold, the answer is right, and isn't refused as inconsistent.
pub fn inequalities_give_right_answers(
  summary: Summary,
  values: [F64],
  percent: Percent,
  limit: F64,
) -> Answer {
  claim if is_bounded_rightly(summary, values, limit) {
    not (fails :inconsistent)
      and if succeeds and result is :inequality(exceeds) {
        exceeds == truly_exceeds(values, percent, limit)
      }
  }

  summary.exceeds(percent, limit)
}

spec fn true_count_above(values: [F64], limit: F64) -> Int { values.count(value => value > limit) }

spec fn is_bounded_rightly(summary: Summary, values: [F64], limit: F64) -> Bool {
  not limit.is_nan()
    and summary.agrees_with(values)
    and summary.linear().inequalities_hold(limit, true_count_above(values, limit))
}

pub fn count_bounds_are_right(summary: Summary, values: [F64], limit: F64) -> CountBounds {
  spec above = true_count_above(values, limit)

  claim if is_bounded_rightly(summary, values, limit) {
    succeeds and result.at_least <= above <= result.at_most
  }

  // Outside the range, the count is exact, and rests on no inequality.
  claim if not limit.is_nan()
      and summary.agrees_with(values)
      and (above == 0 or above == values.size) {
    succeeds and result.at_least == above and result.at_most == above
  }

  summary.count_above(limit)
}

pub fn share_bounds_are_right(summary: Summary, values: [F64], limit: F64) -> ShareBounds {
  spec above = true_count_above(values, limit)

  claim if is_bounded_rightly(summary, values, limit) and values.size > 0 {
    succeeds
      and is_at_most(result.at_least, above, values.size)
      and is_at_least(result.at_most, above, values.size)
  }

  counts = count_bounds_are_right(summary, values, limit)
  shares = summary.share_above(limit)
  prove is_at_most(shares.at_least, counts.at_least, summary.count)
  prove is_at_least(shares.at_most, counts.at_most, summary.count)

  shares
}

// Whether the value is the smallest that at least that percent of the values are at or below.
spec fn is_percentile(value: F64, values: [F64], percent: Percent) -> Bool {
  below = values.count(other => other < value)
  (below == 0 or below * 100_000_000 < percent.units * values.size)
    and not truly_exceeds(values, percent, value)
}

spec fn is_extreme(value: F64, summary: Summary) -> Bool {
  summary.min() == value or summary.max() == value
}

proof fn counts_at_an_extreme(values: [F64], extreme: F64) {
  spec copies = values.count(value => value == extreme)

  claim if every value in values { extreme <= value } {
    values.count(value => value <= extreme) == copies
  }

  claim if every value in values { value <= extreme } {
    values.count(value => value < extreme) == values.size - copies
  }
}

pub fn extreme_percentiles_are_exact_on_any_curve(
  summary: Summary,
  most_powers: Powers,
  values: [F64],
  percent: Percent,
  truth: F64,
) -> F64 {
  claim if succeeds
      and summary.describes(values)
      and is_percentile(truth, values, percent)
      and is_extreme(truth, summary) {
    result == truth
  }

  proof counts_at_an_extreme(values, truth)
  summary.fit(most_powers).estimate_percentile(percent)
}

// It's given even if no curve can be fitted.
pub fn extreme_percentiles_need_no_curve(
  summary: Summary,
  values: [F64],
  percent: Percent,
  truth: F64,
) -> F64 {
  claim if summary.describes(values)
      and is_percentile(truth, values, percent)
      and is_extreme(truth, summary) {
    succeeds and result == truth
  }

  proof counts_at_an_extreme(values, truth)
  summary.estimate_percentile(percent)
}

// So what's proved of a curve's estimates holds of a summary's too.
pub fn estimates_are_the_curves(summary: Summary, percent: Percent) -> F64 {
  claim if summary.fit() returns fitted {
    succeeds and result == fitted.estimate_percentile(percent)
  }

  summary.estimate_percentile(percent)
}

pub fn estimates_keep_to_certain_answers(
  summary: Summary,
  most_powers: Powers,
  percent: Percent,
  limit: F64,
  exceeds: Bool,
) -> F64 {
  claim if succeeds
      and summary.linear().is_outside_blur(rank_of(percent, summary.count), limit, exceeds) {
    (result > limit) == exceeds
  }

  fitted = summary.fit(most_powers)
  spec rank = rank_of(percent, summary.count)
  proof results_keep_to_certain_answers(
    summary.linear(),
    rank,
    fitted.smooth_value(rank),
    limit,
    exceeds,
  )
  proof known_extremes_are_certain(summary.linear(), rank, limit)
  fitted.estimate_percentile(percent)
}

// An estimate only leaves the curve's value if that's ruled out, and passes none that's allowed.
pub fn estimates_move_no_further_than_needed(
  summary: Summary,
  most_powers: Powers,
  percent: Percent,
  passed: F64,
) -> Curve {
  claim if succeeds {
    smooth = result.smooth_value(rank_of(percent, summary.count))
    estimate = result.estimate_percentile(percent)
    if smooth <= passed < estimate or estimate < passed <= smooth {
      summary.linear().rules_out(rank_of(percent, summary.count), passed)
    }
  }

  fitted = summary.fit(most_powers)
  spec rank = rank_of(percent, summary.count)
  proof results_only_pass_what_is_ruled_out(
    summary.linear(),
    rank,
    fitted.smooth_value(rank),
    passed,
  )
  proof known_extremes_are_certain(summary.linear(), rank, passed)
  proof known_extremes_are_certain(summary.linear(), rank, summary.lowest())
  fitted
}

// With no curve there's no guess: all that's given is a percentile that is an extreme.
pub fn estimates_without_a_curve_are_right(
  summary: Summary,
  values: [F64],
  percent: Percent,
) -> F64 {
  claim if succeeds and summary.agrees_with(values) and not (summary.fit() returns _) {
    is_extreme(result, summary) and is_percentile(result, values, percent)
  }

  estimate = summary.estimate_percentile(percent)
  proof counts_at_an_extreme(values, estimate)
  estimate
}

pub fn extreme_percentiles_are_certain(
  summary: Summary,
  values: [F64],
  percent: Percent,
  truth: F64,
  limit: F64,
) -> Answer {
  claim if not limit.is_nan()
      and summary.describes(values)
      and is_percentile(truth, values, percent)
      and is_extreme(truth, summary) {
    succeeds and result == :extremes(truth > limit)
  }

  proof counts_at_an_extreme(values, truth)
  summary.exceeds(percent, limit)
}

pub fn bounds_count_the_extremes(summary: Summary, values: [F64], limit: F64) -> CountBounds {
  claim if summary.describes(values) and summary.min() == limit {
    succeeds
      and result.at_least == values.count(value => value > limit)
      and result.at_most == result.at_least
  }

  claim if succeeds
      and summary.describes(values)
      and (summary.min(), summary.max()) is (some(least), some(greatest))
      and least <= limit < greatest {
    result.at_least >= values.count(value => value == greatest)
      and result.at_most <= values.count(value => value != least)
  }

  summary.count_above(limit)
}
