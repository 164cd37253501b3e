// A long-tail summary's zeros take their places in the ranks, and change nothing else.
import bytes

import ../powersums { LongTailSummary, ShareBounds }
import ./helpers { exactly, is_near_count, report_above_zero, whole_percent }
import ./kinds { merged }
import ./samples { Tailed, half_zeros, over_k }

test "zeros take their places in the ranks" {
  without = LongTailSummary.of(over_k())
  var summary = copy without
  if each(false, true) {
    for _ in 0..10_000 { summary.add(0.0) }
  } else {
    summary.merge(LongTailSummary.of(List.filled(10_000, 0.0)))
  }

  expect summary == LongTailSummary.of(half_zeros())
  expect summary.min() == 0.0 and summary.estimate_percentile(50) == 0.0
  expect summary.estimate_percentile(50.005) == 1000.0
  expect summary.estimate_percentile(75) == without.estimate_percentile(50)
  expect summary.estimate_percentile(95) == without.estimate_percentile(90)
}

test "every percentile of zeros alone is zero" {
  zeros = LongTailSummary.of([0.0, 0.0, 0.0])
  percent = whole_percent(each(0..=100))
  expect zeros.estimate_percentile(percent) == 0.0
    and zeros.fit().estimate_percentile(percent) == 0.0
}

test "a median of zero exceeds only a negative limit" {
  summary = LongTailSummary.of(if each(false, true) { half_zeros() } else { [0.0, 0.0, 0.0] })
  expect summary.exceeds(50, each(-0.0, 0.0, 1.0, F64.infinity())) == :extremes(false)
  expect summary.exceeds(50, each(-F64.infinity(), -5e-324)) == :extremes(true)
}

test "the count is exact for any limit up to the smallest value above zero" {
  summary = LongTailSummary.of(half_zeros())
  expect summary.count_above(each(-F64.infinity(), -1.0, -5e-324)) == exactly(20_000)
  expect summary.count_above(each(-0.0, 0.0, 999.0)) == exactly(10_000)
  expect summary.count_above(1000.0) == exactly(9999)
  expect summary.count_above(F64.infinity()) == exactly(0)
}

test "shares are of all the values, zeros too" {
  summary = LongTailSummary.of([0.0, 0.0, 1.0])
  third = ShareBounds { at_least: 0.3333333333333333, at_most: 0.33333333333333337 }
  expect summary.share_above(0.0) == third
  expect summary.share_above(-1.0) == ShareBounds { at_least: 1.0, at_most: 1.0 }
  expect summary.share_above(F64.nan()) fails :limit_is_nan
}

test "zeros are above a negative limit, and no other" {
  summary = LongTailSummary.of(half_zeros())
  expect summary.estimate_count_above(-1.0) == 20_000 and summary.estimate_share_above(-1.0) == 1.0
  expect summary.estimate_count_above(-0.0) == 10_000 and summary.estimate_share_above(0.0) == 0.5
  expect LongTailSummary.of([0.0, 0.0]).estimate_share_above(0.0) == 0.0
}

test "a curve's estimated share is of all the values, zeros too" {
  fitted = LongTailSummary.of(half_zeros()).fit()
  count = fitted.estimate_count_above(30_000.0)
  expect is_near_count(count, 333)
    and fitted.estimate_share_above(30_000.0) == F64(count) / 20_000.0
  expect fitted.estimate_count_above(-1.0) == 20_000 and fitted.estimate_share_above(-1.0) == 1.0
  expect fitted.estimate_count_above(each(-0.0, 0.0, 999.0)) == 10_000
  expect fitted.estimate_count_above(1000.0) == 9999
}

test "a curve of zeros alone has values only above a negative limit" {
  fitted = LongTailSummary.of([0.0, 0.0, 0.0]).fit()
  expect fitted.estimate_count_above(-5e-324) == 3
  expect fitted.estimate_count_above(each(-0.0, 0.0, 1.0)) == 0
}

test "zeros change nothing else, however they get in" (tailed: Tailed, place: u8) {
  values = tailed.values()
  positives = values.filter(value => value > 0.0)
  limit = positives.first() else return
  places = 1 + Int(place) % positives.size

  without = LongTailSummary.of(positives)
  zeros = merged<LongTailSummary>(List.filled(tailed.zeros, -0.0))
  var zeros_first = copy zeros, zeros_last = copy without
  zeros_first.merge(without)
  for _ in 0..100 { zeros_last.merge(zeros) }

  expected = report_above_zero(without, limit, places)
  for summary in [LongTailSummary.of(values), zeros_first, zeros_last] {
    expect report_above_zero(summary, limit, places) == expected
  }
}

test "zeros in the groups that are merged change nothing else" (tailed: Tailed) {
  var without = LongTailSummary.new()
  for group in tailed.values().chunks(7) {
    without.merge(LongTailSummary.of(group.filter(value => value > 0.0)))
  }

  expect bytes.encode(merged<LongTailSummary>(tailed.values()).positives)
    == bytes.encode(without.positives)
}
