test "an empty summary has no extremes" {
  empty = Summary.new()
  expect empty.count == 0 and empty.min() is none and empty.max() is none
}

test "a summary keeps the sum of each power" {
  var summary = Summary.of([1.0, -2.0])
  summary.merge(Summary.of([3.0]))
  expect summary.sums == [2.0, 14.0, 20.0, 98.0, 212.0, 794.0, 2060.0, 6818.0, 19172.0, 60074.0]
}

test "the count and the extremes stay exact through merges" (groups: List<List<F64>>) {
  var total = Summary.new(), all = List<F64>()
  for group in groups {
    values = group.filter(value => value.is_finite())
    total.merge(Summary.of(values))
    all.extend(values)
    expect total.count == all.size and total.min() == all.min() and total.max() == all.max()
  }
}

test "a value that isn't finite is refused, and changes nothing" {
  var summary = Summary.of([1.0])
  bad = each(F64.nan(), F64.infinity(), -F64.infinity())
  expect summary.add(bad) fails :not_finite
  expect summary == Summary.of([1.0])
  expect Summary.of([1.0, bad]) fails :not_finite
}

test "a count that would overflow is refused, and changes nothing" {
  var summary = Summary.of([1.0])
  for _ in 0..62 {
    summary.merge(copy summary)
    summary.add(1.0)
  }

  expect summary.count == Int.max_value()
  before = copy summary
  expect summary.add(2.0) fails :too_many_values
  expect summary.merge(Summary.of([2.0])) fails :too_many_values
  expect summary == before
}
