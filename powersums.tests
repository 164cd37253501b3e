// The tests and helpers that need a summary's private fields. The rest are in tests/, by rule.
import ./tests/samples { Few }

test "a summary keeps the sum of each power" {
  var summary = Summary.of([1.0, -2.0])
  summary.merge(Summary.of([3.0]))
  expect summary.sums == [2.0, 14.0, 20.0, 98.0, 212.0, 794.0, 2060.0, 6818.0, 19172.0, 60074.0]
}

// The same summary, worked out from the definition of each field.
fn plain_summary(values: [F64]) -> Summary {
  require values.all(value => value.is_finite())

  var low = F64.infinity(), high = -F64.infinity(), sums = [0.0; max_powers]
  for value in values {
    (low, high) = (min(low, value), max(high, value))
    var power = 1.0
    for k in 0..max_powers {
      power *= value
      sums[k] += power
    }
  }

  Summary {
    count: values.size,
    low,
    high,
    low_copies: Copies.exactly(values.count(value => value == low)),
    high_copies: Copies.exactly(values.count(value => value == high)),
    sums,
    depth: values.size,
  }
}

// Bytes tell zero from minus zero, and compare sums that are NaN.
fn expect_plain_summary(values: [F64]) {
  var added = Summary.new()
  for value in values { added.add(value) }

  plain = bytes.encode(plain_summary(values))
  expect bytes.encode(Summary.of(values)) == plain and bytes.encode(added) == plain
}

test "values get the plain summary, together or one at a time" (floats: List<F64>, few: List<Few>) {
  expect_plain_summary(floats.filter(value => value.is_finite()))
  expect_plain_summary(few.map(each_one => each_one.value))
}

test "an extreme of zero has the plain summary's sign" {
  expect_plain_summary([each(0.0, -0.0), each(0.0, -0.0, 1.0, -1.0), each(0.0, -0.0)])
}

// A copy whose sums have been changed, as damaged bytes could leave them.
pub fn damaged(summary: Summary, change: fn(edit [F64; max_powers])) -> Summary {
  var sums = copy summary.sums
  change(edit sums)
  Summary { ..summary, sums }
}

data Version1 is Bytes { count: Int, low: F64, high: F64, sums: [F64; max_powers], depth: Int }

// Saves the summary with the fields that version 1 had, and opens it again.
pub fn through_version_1(summary: Summary) -> Summary {
  Summary { count, low, high, sums, depth, .. } = summary
  saved = bytes.encode(Version1 { count, low, high, sums, depth })
  bytes.try_decode<Summary>(saved) else panic("an old summary doesn't open")
}
