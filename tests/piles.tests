// Copies of an extreme are known exactly, and don't bend the estimates of the other values.
// test/largest_piles.stet tries how large a pile can be.
import random

import ../powersums { Curve, LongTailSummary, Percent, Powers, Summary, max_powers }
import ../scaled { ScaledSummary }
import ./helpers {
  exactly, expect_count_near, expect_percentile_near, expect_true_bounds, is_near_count,
  limits_around, true_percentile, whole_percent,
}
import ./kinds { doubled, merged, reopened }
import ./samples {
  Piled, Tailed, decaying, one_logarithm, one_to, piled_at_both_ends, waits, without_piles,
}

// A percentile that's an extreme is exact.

test "values that are mostly zero don't have a median above zero" {
  summary = merged<Summary>(List.filled_by(100, at => if at % 10 == 0 { 1.0 } else { 0.0 }))
  expect summary.exceeds(50, 0.0) == :extremes(false)
  expect summary.exceeds(50, 0.5) == :extremes(false)
}

fn expect_exact_waits(summary: Summary) {
  fitted = summary.fit()
  expect fitted.estimate_percentile(50) == 0.0 and fitted.estimate_percentile(90) == 0.0
  expect summary.exceeds(50, 0.0) == :extremes(false)
  expect summary.exceeds(90, 0.0) == :extremes(false)
  expect summary.exceeds(90.1, 0.0) == :extremes(true)
  expect summary.count_above(0.0) == exactly(100)
}

test "waits that are mostly zero have a median of exactly zero" {
  expect_exact_waits(Summary.of(waits()))
}

test "the waits stay exact when they're shuffled, merged in any order and saved" {
  var rng = random.new(each(0..4)), values = waits()
  rng.shuffle(edit values)
  var parts = List.filled(20, Summary.new())
  for group in values.chunks(7) { parts.push(Summary.of(group)) }

  while parts.size > 1 {
    part = parts.swap_remove(rng.below(parts.size))
    parts[rng.below(parts.size)].merge(part)
  }

  expect_exact_waits(parts[0])
  expect_exact_waits(reopened(parts[0]))
}

test "latencies that pile up on a timeout have high percentiles of exactly that" {
  summary = Summary.of(one_to(900) + List.filled(100, 1000.0))
  percents: [Percent; 2] = [90.1, 95]
  for percent in percents {
    expect summary.fit().estimate_percentile(percent) == 1000.0
    expect summary.exceeds(percent, 999.9) == :extremes(true)
  }

  expect summary.count_above(999.9).at_least >= 100
}

test "the extremes settle a percentile that's one of them, and bounds stay right" (piled: Piled) {
  values = piled.values()
  summary = merged<Summary>(values)
  for whole in 0..=100 by 10 {
    truth = true_percentile(values, whole)
    for limit in limits_around(truth, values[0]) {
      expect_true_bounds(summary, values, limit)
      if truth == values.min() or truth == values.max() {
        expect summary.exceeds(whole_percent(whole), limit) == :extremes(truth > limit)
        expect summary.estimate_percentile(whole_percent(whole)) == truth
      }
    }
  }
}

test "the extremes give and settle zero, the smallest value above it and the largest" (
  tailed: Tailed,
) {
  values = tailed.values()
  summary = merged<LongTailSummary>(values)
  least_positive = values.filter(value => value > 0.0).min()
  for whole in 0..=100 by 5 {
    truth = true_percentile(values, whole)
    if truth != 0.0 and truth != least_positive and truth != values.max() { continue }
    expect summary.estimate_percentile(whole_percent(whole)) == truth
    for limit in limits_around(truth, values[0]).list() + [values[0]] {
      expect summary.exceeds(whole_percent(whole), limit) == :extremes(truth > limit)
    }
  }
}

test "the copies of an extreme settle a question when no power is trusted" {
  summary = Summary.of((List.filled(6, 0.0) + [1.0, 2.0, 3.0, 5.0]).map(value => 1e15 + value))
  expect summary.trusted_powers() == 0
  expect summary.exceeds(50, 1e15) == :extremes(false)
  expect summary.exceeds(80, 1e15 + 2.0) fails :fit_failed(:no_trusted_powers)
}

test "a percentile that's an extreme is given, whether or not the merges left a power trusted" {
  values = waits().map(wait => 1e9 + wait / 100.0)
  (in_groups, one_at_a_time) = (merged<Summary>(values), Summary.of(values))
  expect in_groups.trusted_powers() == 1 and one_at_a_time.trusted_powers() == 0
  for summary in [in_groups, one_at_a_time] {
    expect summary.estimate_percentile(50) == 1e9
    expect summary.estimate_percentile(100) == 1e9 + 1.0
  }

  // The next value up isn't an extreme, so it does need a curve.
  expect in_groups.estimate_percentile(90.1) == in_groups.fit().estimate_percentile(90.1)
  expect one_at_a_time.estimate_percentile(90.1) fails :fit_failed(:no_trusted_powers)
}

test "the extremes are given even if the logarithms leave no curve" {
  summary = LongTailSummary.of(one_logarithm)
  expect summary.estimate_percentile(60) == 1e15 and summary.estimate_percentile(100) == 1e15 + 2.0
  expect summary.estimate_percentile(80) fails :fit_failed(:no_trusted_powers)
  expect LongTailSummary.of([1e15, 1e15 + 1.0]).fit() fails :fit_failed(:no_trusted_powers)
}

// Only a value that equals an extreme is a copy of it.

test "a new smallest value doesn't inherit the copies of the old one" {
  var summary = Summary.of(waits())
  summary.merge(Summary.of([-1.0]))
  expect summary.fit().estimate_percentile(0.09) == -1.0
  expect summary.count_above(-1.0) == exactly(1000)
  expect summary.exceeds(50, -1.0) == :extremes(true)
}

test "a value near an extreme isn't a copy of it" {
  summary = Summary.of([0.0] + List.filled(899, 1e-9) + one_to(100))
  expect summary.exceeds(50, 0.0) == :extremes(true)
  expect summary.count_above(0.0) == exactly(999)
}

test "different values aren't copies, even if their logarithms round to the same float" {
  expect one_logarithm.all(value => value.ln() == 1e15.ln())
  summary = LongTailSummary.of(one_logarithm)
  expect summary.trusted_powers() == 0 and summary.count_above(1e15) == exactly(2)
}

test "a pile near an extreme isn't estimated as that extreme" {
  sign = each(1.0, -1.0)
  gap = each(1e-7, 1e-9, 1e-12)
  values = ([0.0] + List.filled(899, gap) + List.filled(100, 1.0)).map(value => sign * value)
  expect 0.0 < sign * Summary.of(values).fit().estimate_percentile(50) < 1e-6
}

type Digits = Int where 1 <= it <= 12

test "an estimate is an extreme exactly when the percentile is" (
  copies: u8,
  near: u8,
  far: u8,
  digits: Digits,
  is_negated: Bool,
) {
  sizes = List.filled(1 + Int(copies), 0.0) + List.filled(near, 0.1.powi(digits)) + one_to(far)
  values = sizes.map(size => if is_negated { -size } else { size })
  fitted = merged<Summary>(values).fit()
  for whole in 0..=100 by 5 {
    estimate = fitted.estimate_percentile(whole_percent(whole))
    truth = true_percentile(values, whole)
    for extreme in [fitted.min, fitted.max] { expect (estimate == extreme) == (truth == extreme) }
  }
}

// A pile doesn't bend the curve.

test "a pile of zeros doesn't bend the estimates of a tail" {
  values = decaying() + List.filled(90_000, 0.0)
  summary = if each(false, true) { merged<Summary>(values, 20) } else { Summary.of(values) }
  fitted = summary.fit(most_powers: 6)
  for (limit, truth) in [(10.0, 9048), (100.0, 3679), (300.0, 498), (500.0, 67)] {
    expect_count_near(summary, limit, truth)
    expect is_near_count(fitted.estimate_count_above(limit), truth)
  }

  for (whole, truth) in [(90, 0.0), (91, 10.53), (95, 69.3)] {
    expect_percentile_near(summary, whole_percent(whole), truth)
    expect fitted.estimate_percentile(whole_percent(whole)).is_near(truth, 0.02 * truth)
  }
}

test "a pile of zeros doesn't bend the estimates of a tail below it" {
  summary = Summary.of(List.filled(90_000, 0.0) + decaying().map(value => -value))
  expect_percentile_near(summary, 5, -69.3)
  expect_percentile_near(summary, 9, -10.54)
  expect summary.estimate_percentile(10.001) == 0.0
  expect is_near_count(100_000 - summary.estimate_count_above(-300.0), 498)
}

test "a pile of a billion zeros doesn't bend the estimates of a tail" {
  var summary = doubled(Summary.of([0.0]), 30)
  summary.merge(Summary.of(decaying()))
  expect_count_near(summary, 300.0, 498)
}

test "a pile on a floor doesn't bend the estimates above it" {
  summary = Summary.of(decaying().map(value => max(value, 50.0)))
  expect_percentile_near(summary, 50, 69.3)
  expect_count_near(summary, 55.0, 5769)
  expect_count_near(summary, 300.0, 498)
  expect_count_near(summary, 500.0, 67)
}

test "a pile on a floor doesn't bend a long tail's estimates above it" {
  summary = LongTailSummary.of(decaying().map(value => max(value, 50.0)))
  expect_percentile_near(summary, 50, 69.3)
  expect_count_near(summary, 55.0, 5769)
  expect_count_near(summary, 300.0, 498)
  expect_count_near(summary, 500.0, 67)
}

test "a pile on each extreme doesn't bend the estimates between them" {
  summary = Summary.of(piled_at_both_ends())
  expect summary.estimate_percentile(45) == 1.0 and summary.estimate_percentile(55) == 1000.0
  expect_percentile_near(summary, 46, 61.0)
  expect_percentile_near(summary, 50, 500.0)
  expect_percentile_near(summary, 54, 940.0)
}

test "a pile on each extreme doesn't bend a long tail's estimates between them" {
  summary = LongTailSummary.of(piled_at_both_ends())
  expect summary.estimate_percentile(45) == 1.0 and summary.estimate_percentile(55) == 1000.0
  expect_percentile_near(summary, 46, 61.0)
  expect_percentile_near(summary, 50, 500.0)
  expect_percentile_near(summary, 54, 940.0)
}

test "a pile of timeouts doesn't bend the estimates of a tail" {
  summary = LongTailSummary.of(decaying() + List.filled(1000, 30_000.0))
  expect_percentile_near(summary, 90, 460.0)
  expect_count_near(summary, 500.0, 1067)
  expect summary.exceeds(90, 425.0) == :estimate(true)
}

// These piles multiply the rounding by under a million, so they can't spoil this first power.
fn has_a_power_to_spare(scaled: ScaledSummary) -> Bool {
  scaled.trusted_powers() > 0 and scaled.moments().chebyshev[1].radius < 1e-10
}

// Rounding may move a value by one rank, and a thousandth of the range.
fn expect_the_same_curve(piled: Curve, once: Curve, high_copies: Int) {
  scale = once.scale
  gap = 0.001 * scale.position(once.max) - 0.001 * scale.position(once.min)
  for rank in 2..once.count {
    value = scale.position(piled.smooth_value(rank + high_copies - 1))
    expect scale.position(once.smooth_value(rank + 1)) - gap <= value
    expect value <= scale.position(once.smooth_value(rank - 1)) + gap
  }
}

test "the other values get the curve that they would if each extreme occurred once" (
  piled: Piled,
  most_powers: Powers,
) {
  values = piled.values()
  once = Summary.of(without_piles(values))
  if not has_a_power_to_spare(once.linear()) { return }

  fitted = Summary.of(values).fit(most_powers)
  high_copies = values.count(value => value == fitted.max)
  expect_the_same_curve(fitted, once.fit(fitted.powers), high_copies)
}

test "a long tail's other values get that curve too, whatever its zeros" (
  tailed: Tailed,
  more_lows: u8,
  more_highs: u8,
  most_powers: Powers,
) {
  positives = tailed.values().filter(value => value > 0.0)
  low = positives.min() else return
  high = positives.max() else return
  once = LongTailSummary.of(without_piles(positives))
  if not has_a_power_to_spare(once.logarithmic()) { return }

  values = tailed.values() + List.filled(more_lows, low) + List.filled(more_highs, high)
  fitted = LongTailSummary.of(values).fit(most_powers)
  expect_the_same_curve(fitted, once.fit(fitted.powers), values.count(value => value == high))
}

// A pile can cost the other values powers, but never the curve.

test "zeros that are added one at a time cost the other values no power" {
  sign = each(1.0, -1.0)
  var summary = Summary.of(one_to(1000).map(value => sign * value))
  for _ in 0..1_000_000 { summary.add(0.0) }
  expect summary.fit().powers == max_powers
}

test "two piles with no values between them have a curve" {
  fitted = Summary.of(List.filled(90, 0.0) + List.filled(10, 1.0)).fit()
  expect fitted.estimate_percentile(90) == 0.0 and fitted.estimate_percentile(91) == 1.0
}

test "a pile that spoils every power for the other values still has a curve" {
  var summary = doubled(Summary.of([1000.0]), 55)
  summary.merge(Summary.of(one_to(999)))
  fitted = summary.fit()
  expect fitted.powers == summary.trusted_powers() and fitted.estimate_percentile(50) == 1000.0
}

test "a pile that spoils every power for a long tail's other values still has a curve" {
  var summary = doubled(LongTailSummary.of([1000.0]), 55)
  summary.merge(LongTailSummary.of(one_to(999)))
  fitted = summary.fit()
  expect fitted.powers == summary.trusted_powers() and fitted.estimate_percentile(50) == 1000.0
}
