// Summaries that were saved before copies were counted still open, merge and answer rightly.
import bytes
import codec

import ../powersums { CountBounds, Summary, through_version_1 }
import ../shared/rank { rank_of }
import ./helpers {
  exactly, expect_the_curves_counts, expect_true_bounds, true_percentile, whole_percent,
}
import ./kinds { doubled, merged, reopened }
import ./samples { Few, Outlying, one_to, without_piles }

// 900 zeros and the numbers 1 to 100, as the first version of this package saved them.
fn waits_saved_by_version_1() -> Summary {
  hex = "85d0259f602084e79b45e4e2000000000000000019e803e20000000000005940f10a0000000000ba"
    + "b34000000000b8a614410000004032527841000080a4668dde410000ea9c4efd43420014a78576e7"
    + "aa42300162977e7b12431d8d111bf1cb7943aa24275e443ae2433bedd2d0cf044a4419e803"
  saved = codec.from_hex(hex) else panic("it's hex")
  bytes.try_decode<Summary>(saved) else panic("an old summary doesn't open")
}

test "a summary that version 1 saved opens and merges" {
  var summary = waits_saved_by_version_1()
  expect summary.count == 1000 and summary.min() == 0.0 and summary.max() == 100.0
  expect summary.count_above(0.0).at_least <= 100 <= summary.count_above(0.0).at_most

  summary.merge(Summary.of(List.filled(10, 0.0)))
  expect summary.count_above(0.0).at_least <= 100 <= summary.count_above(0.0).at_most
  expect summary.exceeds(50, 0.0) is not :extremes(true) | :inequality(true)
}

data Group { values: List<Few>, is_old: Bool }

test "certain answers stay right when old and new summaries are merged" (groups: List<Group>) {
  var total = Summary.new(), all = List<F64>(), old_values = List<F64>()
  for group in groups {
    values = group.values.map(few => few.value)
    total.merge(
      if group.is_old {
        through_version_1(merged<Summary>(values))
      } else {
        merged<Summary>(values)
      }
    )
    all.extend(values)
    if group.is_old { old_values.extend(values) }
  }

  low = all.min() else return
  for few in Few.all {
    expect_true_bounds(total, all, few.value)
    for whole in 0..=100 by 25 {
      if total.linear().certain_answer(rank_of(whole_percent(whole), total.count), few.value)
          is some(answer) {
        truth = true_percentile(all, whole) > few.value
        expect answer == :extremes(truth) or answer == :inequality(truth)
      }
    }
  }

  if not old_values.has(low) {
    expect total.count_above(low) == exactly(all.count(value => value > low))
  }
}

// docs/LIMITS.md quotes these figures.
test "an old summary counts its zeros as above zero, but not as above a half" {
  summary = waits_saved_by_version_1()
  expect summary.count_above(0.0) == CountBounds { at_least: 98, at_most: 999 }
  expect summary.estimate_count_above(0.0) == 999 and summary.estimate_count_above(0.5) == 93
}

test "an old summary that's saved again gives the same answers" {
  summary = reopened(waits_saved_by_version_1())
  expect summary.count_above(0.0) == CountBounds { at_least: 98, at_most: 999 }
  expect summary.estimate_count_above(0.5) == 93
}

test "an old summary's estimated counts keep to its bounds" {
  summary = waits_saved_by_version_1()
  limits = [-1.0, 0.0, 0.5, 50.5, 99.5, 100.0]
  expect_the_curves_counts(summary, summary.fit(), limits)
  for limit in limits {
    bounds = summary.count_above(limit)
    expect bounds.at_least <= summary.estimate_count_above(limit) <= bounds.at_most
  }
}

test "an old summary is estimated as a new one is, if each extreme occurs once" (
  outlying: Outlying,
) {
  values = without_piles(outlying.values())
  summary = merged<Summary>(values)
  fitted = summary.fit() catch :fit_failed(:no_trusted_powers) { return }
  old_fitted = through_version_1(summary).fit()
  for whole in 0..=100 by 20 {
    truth = true_percentile(values, whole)
    if truth == fitted.min or truth == fitted.max { continue }

    // Only the new one knows that this percentile is above the smallest value.
    estimate = old_fitted.estimate_percentile(whole_percent(whole))
    highest = if estimate == fitted.min { estimate.nextafter(fitted.max) } else { estimate }
    expect estimate <= fitted.estimate_percentile(whole_percent(whole)) <= highest
  }
}

test "an old summary with a far outlier keeps its other values" {
  summary = through_version_1(Summary.of(one_to(1000) + [1e10]))
  expect summary.estimate_percentile(10).round() == 54.0
  expect summary.estimate_percentile(50).round() == 349.0
  expect summary.estimate_percentile(90).round() == 1158.0
}

test "only the copies that were counted are left out of the fit" {
  var few = waits_saved_by_version_1(), many = waits_saved_by_version_1()
  few.add(0.0)
  many.merge(doubled(Summary.of([0.0]), 20))
  for limit in [0.5, 20.5, 50.5] {
    expect few.estimate_count_above(limit) == waits_saved_by_version_1().estimate_count_above(limit)
    expect many.estimate_count_above(limit) == few.estimate_count_above(limit)
  }
}

test "an old summary's pile on an extreme is estimated as near it" {
  sign = each(1.0, -1.0)
  summary = through_version_1(Summary.of(List.filled(90, 0.0) + List.filled(10, sign)))
  expect 0.0 <= sign * summary.fit().estimate_percentile(50) <= 1e-6
}

test "an old summary's spike isn't estimated as an extreme that's over a millionth away" {
  sign = each(1.0, -1.0)
  values = ([0.0] + List.filled(899, 2e-5) + List.filled(100, 1.0)).map(value => sign * value)
  expect 1e-6 < sign * through_version_1(Summary.of(values)).fit().estimate_percentile(50) < 4e-5
}
