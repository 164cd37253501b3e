// Adds and merges keep the count and the extremes exact, or else are refused.
import bytes

import ../powersums { LongTailSummary, SignProblem, Summary }
import ./helpers { exactly }
import ./kinds { full }
import ./samples { sizes_of }

test "an empty summary has no extremes" {
  empty = Summary.new()
  expect empty.count == 0 and empty.min() is none and empty.max() is none
}

test "the count and the extremes stay exact through merges" (groups: List<List<F64>>) {
  var total = Summary.new(), all = List<F64>()
  for group in groups {
    values = group.filter(value => value.is_finite())
    total.merge(Summary.of(values))
    all.extend(values)
    expect total.count == all.size and total.min() == all.min() and total.max() == all.max()
  }
}

test "a long tail's count and extremes stay exact through merges" (groups: List<List<F64>>) {
  var total = LongTailSummary.new(), all = List<F64>()
  expect total.count == 0 and total.min() is none and total.max() is none
  for group in groups {
    values = sizes_of(group)
    total.merge(LongTailSummary.of(values))
    all.extend(values)
    expect total.count == all.size and total.min() == all.min() and total.max() == all.max()
  }
}

test "zero and minus zero are the same value" {
  summary = Summary.of([0.0, -0.0, 0.0, 5.0])
  expect summary.count_above(0.0) == exactly(1)
  expect summary.exceeds(75, 0.0) == :extremes(false)
}

test "a long tail gives minus zero back as zero" {
  summary = LongTailSummary.of([-0.0])
  expect summary.min()?.bits() == 0 and summary.max()?.bits() == 0
}

test "a value that isn't finite is refused, and changes nothing" {
  var summary = Summary.of([1.0])
  bad = each(F64.nan(), F64.infinity(), -F64.infinity())
  expect summary.add(bad) fails :not_finite
  expect summary == Summary.of([1.0])
  expect Summary.of([1.0, bad]) fails :not_finite
}

test "a negative value, a NaN or an infinity is refused, and changes nothing" {
  var summary = LongTailSummary.of([0.0, -0.0, 5.0, 5.0])
  before = bytes.encode(summary)
  expect summary.add(each(-1.0, -5e-324)) fails :negative
  expect summary.add(each(F64.nan(), F64.infinity(), -F64.infinity())) fails :not_finite
  expect bytes.encode(summary) == before
  expect LongTailSummary.of([3.0, -2.0, 7.0]) fails :negative
  expect LongTailSummary.of([3.0, F64.nan(), -2.0]) fails :not_finite
  expect "{SignProblem.negative}" == "a value is negative"
}

test "a list fails for its first bad value" {
  expect LongTailSummary.of([3.0, -2.0, F64.nan()]) fails :negative
}

test "a count that would overflow is refused, and changes nothing" {
  var summary = full<Summary>(1.0)
  expect summary.count == Int.max_value()
  before = copy summary
  expect summary.add(2.0) fails :too_many_values
  expect summary.merge(Summary.of([2.0])) fails :too_many_values
  expect summary == before
}

test "a long tail's count that would overflow is refused, and changes nothing" {
  (first, next) = (each(0.0, 1.0), each(0.0, 2.0))
  var summary = full<LongTailSummary>(first)
  expect summary.count == Int.max_value()
  before = copy summary
  expect summary.add(next) fails :too_many_values
  expect summary.merge(LongTailSummary.of([next])) fails :too_many_values
  expect summary == before
}
