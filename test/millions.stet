// Merges two million small groups, and compares the answers with the ten million values. It does so
// for a plain summary of latencies, for the same with a pile on each extreme, and for a long-tail
// summary of sizes.
import random

import powersums { LongTailSummary, Percent, Summary }

import ./checks { check }

fn main() {
  var rng = random.new(1)
  latencies = List.filled_by(10_000_000, _ => 50.0 * (0.5 * rng.normal()).exp())
  check_plain(latencies)
  check_piles(latencies)
  check_long_tail()
}

fn check_plain(values: [F64]) {
  var total = Summary.new()
  for group in values.chunks(5) { total.merge(Summary.of(group)) }

  check(total.count == values.size, "the count")
  check(total.min() == values.min() and total.max() == values.max(), "the extremes")

  curve = total.fit()
  percents: [Percent; 4] = [10, 50, 90, 99.9]
  for percent in percents {
    estimate = curve.estimate_percentile(percent)
    above = values.count(value => value > estimate)
    share_below = 1.0 - F64(above) / F64(values.size)
    check((share_below - F64(percent.units) / 1e8).abs() < 0.01, "the estimate of p{percent}")

    bounds = total.count_above(estimate)
    check(bounds.at_least <= above <= bounds.at_most, "the bounds at p{percent}")

    ranks_above = values.size - percent.units / 10
    check(total.estimate_count_above(estimate) == ranks_above, "the count above p{percent}")
  }

  check(total.exceeds(99, 300.0) == :inequality(false), "a limit that's far above p99")
}

// Cutting the values off at 50 and 100 piles up half of them on one, and 8% on the other.
fn check_piles(values: [F64]) {
  var total = Summary.new()
  for group in values.chunks(5) {
    total.merge(Summary.of(group.map(ms => ms.clamp(50.0, 100.0))))
  }

  curve = total.fit()
  check(curve.estimate_percentile(49) == 50.0, "a percentile that's the smallest value")
  check(curve.estimate_percentile(92) == 100.0, "a percentile that's the largest value")
  check(total.exceeds(49, 50.0) == :extremes(false), "a question about the smallest value")
  check(total.exceeds(92, 99.999) == :extremes(true), "a question about the largest value")

  above = values.count(value => value > 50.0)
  bounds = total.count_above(50.0)
  check(bounds.at_least == above and bounds.at_most == above, "the count above the smallest value")

  between = values.count(value => value > 60.0)
  miss = (curve.estimate_count_above(60.0) - between).abs()
  check(miss <= between / 50, "a count between the piles")
}

// Response sizes with a fifth that are empty, and a median of 3,000 bytes among the rest.
fn check_long_tail() {
  var rng = random.new(2)
  sizes = List.filled_by(10_000_000, _ => if rng.chance(0.2) {
    0.0
  } else {
    3000.0 * (2.2 * rng.normal()).exp()
  })

  var total = LongTailSummary.new()
  for group in sizes.chunks(5) { total.merge(LongTailSummary.of(group)) }

  check(total.count == sizes.size, "the count of sizes")
  check(total.min() == 0.0 and total.max() == sizes.max(), "the extreme sizes")

  curve = total.fit()
  check(curve.estimate_percentile(19) == 0.0, "a percentile that's zero")
  percents: [Percent; 4] = [30, 50, 90, 99]
  for percent in percents {
    estimate = curve.estimate_percentile(percent)
    needed = sizes.size - percent.units / 10 + 1
    check(
      sizes.count(size => size > estimate / 1.02) >= needed,
      "p{percent} of the sizes is too high",
    )
    check(
      sizes.count(size => size > estimate * 1.02) < needed,
      "p{percent} of the sizes is too low",
    )

    above = sizes.count(size => size > estimate)
    bounds = total.count_above(estimate)
    check(bounds.at_least <= above <= bounds.at_most, "the bounds at p{percent} of the sizes")

    miss = (total.estimate_count_above(estimate) - above).abs()
    check(miss <= above / 50, "the count above p{percent} of the sizes")
  }
}
