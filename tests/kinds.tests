// Lets one test helper serve both kinds of summary.
import bytes { Bytes }

import ../long_tail { LongTailSummary }
import ../powersums { Answer, CountBounds, Curve, Percent, Problem, SignProblem, Summary }

pub trait Kind {
  of(values: [F64]) -> Self fails Problem | SignProblem
  add(edit self, value: F64) fails Problem | SignProblem
  merge(edit self, other: Self) fails Problem
  size(self) -> Int
  trusted_powers(self) -> Int
  exceeds(self, percent: Percent, limit: F64) -> Answer fails Problem
  count_above(self, limit: F64) -> CountBounds fails Problem
  estimate_percentile(self, percent: Percent) -> F64 fails Problem
  estimate_count_above(self, limit: F64) -> Int fails Problem
  estimate_share_above(self, limit: F64) -> F64 fails Problem
  fit(self) -> Curve fails Problem
}

Summary is Kind {
  fn of(values: [F64]) -> Summary { Summary.of(values) }
  fn add(edit self, value: F64) { @add(value) }
  fn merge(edit self, other: Summary) { @merge(other) }
  fn size(self) -> Int { @count }
  fn trusted_powers(self) -> Int { @trusted_powers() }
  fn exceeds(self, percent: Percent, limit: F64) -> Answer { @exceeds(percent, limit) }
  fn count_above(self, limit: F64) -> CountBounds { @count_above(limit) }
  fn estimate_percentile(self, percent: Percent) -> F64 { @estimate_percentile(percent) }
  fn estimate_count_above(self, limit: F64) -> Int { @estimate_count_above(limit) }
  fn estimate_share_above(self, limit: F64) -> F64 { @estimate_share_above(limit) }
  fn fit(self) -> Curve { @fit() }
}

LongTailSummary is Kind {
  fn of(values: [F64]) -> LongTailSummary { LongTailSummary.of(values) }
  fn add(edit self, value: F64) { @add(value) }
  fn merge(edit self, other: LongTailSummary) { @merge(other) }
  fn size(self) -> Int { @count }
  fn trusted_powers(self) -> Int { @trusted_powers() }
  fn exceeds(self, percent: Percent, limit: F64) -> Answer { @exceeds(percent, limit) }
  fn count_above(self, limit: F64) -> CountBounds { @count_above(limit) }
  fn estimate_percentile(self, percent: Percent) -> F64 { @estimate_percentile(percent) }
  fn estimate_count_above(self, limit: F64) -> Int { @estimate_count_above(limit) }
  fn estimate_share_above(self, limit: F64) -> F64 { @estimate_share_above(limit) }
  fn fit(self) -> Curve { @fit() }
}

// Summarizes the values in groups, and merges those.
pub fn merged<K: Kind>(values: [F64], group_size: Size = 7) -> K {
  require group_size > 0

  var total = K.of([])
  for group in values.chunks(group_size) { total.merge(K.of(group)) }
  total
}

// Merges the summary into itself, so that it has 2^times copies of each value.
pub fn doubled<K: Kind + Copy>(summary: K, times: Int) -> K {
  var total = copy summary
  for _ in 0..times { total.merge(copy total) }
  total
}

// A summary of as many copies of the value as an Int can count.
pub fn full<K: Kind + Copy + Owned>(value: F64) -> K {
  var total = K.of([value])
  for _ in 0..62 {
    total = doubled(total, 1)
    total.add(value)
  }

  total
}

pub fn reopened<T: Bytes<bytes.Anywhere> + Owned>(value: T) -> T {
  bytes.try_decode<T>(bytes.encode(value)) else panic("it was just written")
}
