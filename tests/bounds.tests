// The bounds on a count or a share hold the true one, even after rounding, and are tight.
import math

import ../numerics/inequalities
import ../powersums { CountBounds, LongTailSummary, ShareBounds, Summary, max_powers }
import ./helpers { exactly, expect_true_bounds, limits_around }
import ./kinds { doubled, merged }
import ./samples {
  Piled, Sample, Shape, Tailed, draw, over_k, over_k_squared, powers_of_ten, sizes_of,
}

test "the bounds hold the true count" (sample: Sample) {
  values = sample.values()
  summary = merged<Summary>(values)
  for value in values.first_items(5) {
    for limit in limits_around(value, values[values.size - 1]) {
      expect_true_bounds(summary, values, limit)
    }
  }
}

test "a long tail's bounds hold the true count" (tailed: Tailed) {
  values = tailed.values()
  summary = merged<LongTailSummary>(values)
  for value in values.filter(value => value > 0.0).first_items(5) {
    for limit in limits_around(value, values[0]) { expect_true_bounds(summary, values, limit) }
  }
}

test "the bounds hold the true count for any floats" (floats: List<F64>, limit: F64) {
  values = floats.filter(value => value.is_finite())
  summary = merged<Summary>(values)
  if not limit.is_nan() { expect_true_bounds(summary, values, limit) }
  for value in values.first_items(5) { expect_true_bounds(summary, values, value) }
}

test "a long tail's bounds hold the true count for any floats" (floats: List<F64>, limit: F64) {
  values = sizes_of(floats)
  summary = merged<LongTailSummary>(values)
  if not limit.is_nan() { expect_true_bounds(summary, values, limit) }
  for value in values.first_items(5) { expect_true_bounds(summary, values, value) }
}

// The proofs of answers and bounds start from this.
test "each inequality holds the true count by itself" (piled: Piled) {
  values = piled.values()
  summary = merged<Summary>(values)
  trusted = summary.linear().moments()
  for limit in limits_around(values[0], values[values.size - 1]) {
    if not summary.lowest() <= limit < summary.highest() { continue }
    above = values.count(value => value > limit)
    for powers in 1..=trusted.trusted_powers() {
      bounds = inequalities.count_above(trusted, values.size, limit, powers)
      expect bounds.at_least <= above <= bounds.at_most
    }
  }
}

// The proofs of answers and bounds start from this.
test "each inequality holds a long tail's true count by itself" (tailed: Tailed) {
  values = tailed.values().filter(value => value > 0.0)
  low = values.min() else return
  high = values.max() else return
  trusted = merged<LongTailSummary>(values).logarithmic().moments()
  for limit in limits_around(values[0], low).list() + [low, high.nextafter(0.0)] {
    if not low <= limit < high { continue }
    above = values.count(value => value > limit)
    for powers in 1..=trusted.trusted_powers() {
      bounds = inequalities.count_above(trusted, values.size, limit.ln(), powers)
      expect bounds.at_least <= above <= bounds.at_most
    }
  }
}

// Each small value is just under half a step of the sum so far, so all of it is rounded away.
test "the bounds hold when every addition rounds the same way" {
  values = [1.0] + List.filled(5000, 0.999.ldexp(-53)) + [each(-1.0, 0.0)]
  summary = Summary.of(values)
  trusted = summary.linear().moments()
  true_mean = math.exact_sum(values) / F64(values.size)
  expect trusted.means[1].middle.ldexp(trusted.exponent) < true_mean
  expect trusted.means[1].highest().ldexp(trusted.exponent) >= true_mean
  for limit in limits_around(values[1], 0.0) { expect_true_bounds(summary, values, limit) }
}

// Adding the same numbers again and again rounds the same way each time, so the errors pile up.
test "the bounds hold when rounding has drifted through many merges" {
  offset = each(0.0, 3.0, 1000.0)
  group = [0.1, 0.3, 0.3, 0.7].map(value => value + offset)
  one = Summary.of(group)
  var total = Summary.new()
  for _ in 0..200_000 { total.merge(one) }

  for digits in 1..=15 {
    gap = 0.1.powi(digits)
    for limit in [group[1] - gap, group[1] + gap] {
      bounds = total.count_above(limit)
      expect bounds.at_least <= 200_000 * group.count(value => value > limit) <= bounds.at_most
    }
  }
}

test "the bounds hold for counts that no float holds" (sample: Sample) {
  values = sample.values().first_items(7)
  var summary = doubled(Summary.of(values), 59)
  summary.merge(Summary.of(values))
  for limit in limits_around(values[0], values[values.size - 1]) {
    bounds = summary.count_above(limit)
    above = values.count(value => value > limit) * ((1 << 59) + 1)
    expect bounds.at_least <= above <= bounds.at_most
  }
}

test "the bounds hold at each power of ten, and on either side of it" {
  for value in powers_of_ten {
    for limit in limits_around(value, 0.0) {
      expect_true_bounds(LongTailSummary.of(powers_of_ten), powers_of_ten, limit)
    }
  }
}

// With few values the inequalities are at their tightest, so the least slip shows.
test "the bounds hold for limits whose logarithms are within a few steps of a value's" {
  (first, step) = (each(1e-60, 0.7, 1e15), each(1.001, 1.5, 10.0, 1e30))
  values = List.filled_by(each(3..=6), at => first * step.powi(at))
  summary = doubled(LongTailSummary.of(values), 40)
  for value in values {
    for steps in [-4096, -64, -8, -1, 0, 1, 8, 64, 4096] {
      limit = value * (1.0 + F64(steps) * F64.epsilon())
      bounds = summary.count_above(limit)
      expect bounds.at_least <= (values.count(other => other > limit) << 40) <= bounds.at_most
    }
  }
}

test "the bounds are exact between the values, if there are at most six different ones" {
  points = [-1.0, 0.5, 2.0, 3.0, 7.0, 11.0][..each(2..=6)]
  var values = List<F64>()
  for at, point in points { values.grow_by(10 + 7 * at, point) }

  for point in points {
    above = values.count(value => value > point)
    bounds = merged<Summary>(values).count_above(point + 0.4)
    expect bounds == CountBounds { at_least: above, at_most: above }
  }
}

test "the bounds are at least as tight as Markov's for every power" {
  values = draw(each(Shape.all), 500, 1)
  low = values.min() else panic("there are values")
  high = values.max() else panic("there are values")
  limit = low + (high - low) * each(0.05, 0.3, 0.6, 0.9)
  bounds = Summary.of(values).count_above(limit)
  for power in 1..=max_powers {
    above = values.sum(value => ((value - low) / (limit - low)).powi(power))
    below = values.sum(value => ((high - value) / (high - limit)).powi(power))
    expect F64(bounds.at_most) <= above + 1e-3
      and F64(values.size - bounds.at_least) <= below + 1e-3
  }
}

test "the bounds on a steep tail are useful" {
  bounds = LongTailSummary.of(over_k_squared()).count_above(100.0)
  expect 300 <= bounds.at_least <= 999 <= bounds.at_most <= 2100
}

// README.md quotes these figures.
test "the bounds on a long tail are useful" {
  bounds = LongTailSummary.of(over_k()).count_above(30_000.0)
  expect bounds == CountBounds { at_least: 61, at_most: 886 }
}

test "shares are the counts over the total" {
  summary = Summary.of([1.0, 2.0, 3.0, 4.0])
  expect summary.share_above(3.5) == ShareBounds { at_least: 0.25, at_most: 0.25 }
  expect summary.share_above(3.0) == ShareBounds { at_least: 0.25, at_most: 0.5 }
  expect summary.share_above(-F64.infinity()) == ShareBounds { at_least: 1.0, at_most: 1.0 }
  expect summary.share_above(F64.nan()) fails :limit_is_nan
  expect Summary.new().share_above(0.0) fails :empty
}

test "a share that isn't a float is rounded outward" {
  // The nearest float is below a third, and above a tenth.
  third = ShareBounds { at_least: 0.3333333333333333, at_most: 0.33333333333333337 }
  expect Summary.of([0.0, 0.0, 1.0]).share_above(0.0) == third
  tenth = ShareBounds { at_least: 0.09999999999999999, at_most: 0.1 }
  expect Summary.of(List.filled(9, 0.0) + [1.0]).share_above(0.0) == tenth
}

test "all but one of a huge number of values isn't a share of at least 1" {
  var summary = doubled(Summary.of([1.0]), 60)
  summary.add(0.0)
  expect summary.share_above(0.0) == ShareBounds { at_least: 1.0.nextafter(0.0), at_most: 1.0 }
}

test "an empty long tail has nothing above any limit, and no shares" {
  empty = LongTailSummary.new()
  expect empty.count_above(each(-F64.infinity(), -1.0, 0.0, 1.0, F64.infinity())) == exactly(0)
  expect empty.count_above(F64.nan()) fails :limit_is_nan
  expect empty.share_above(0.0) fails :empty
}
