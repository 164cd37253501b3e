// What a percentile means.

// A decimal, so that 7% of 100 values is exactly 7 of them, which it isn't in floats.
pub type Percent = Decimal(6) where 0 <= it <= 100

// A value's place among all of the values, counting from 1 at the largest. So the value at a rank
// exceeds a limit exactly when that many values do. A long-tail summary's zeros come last, so the
// other values have the same ranks with or without them.
pub type Rank = Int where it >= 1

const units_in_whole = 100_000_000

// A percentile is the smallest value that at least that percent of the values are at or below.
pub fn rank_of(percent: Percent, count: Int) -> Rank {
  require count >= 1

  claim 1 <= result <= count
  claim (count - result + 1) * 100_000_000 >= percent.units * count
  claim result == count or (count - result) * 100_000_000 < percent.units * count

  at_or_below = max(1, count.mul_div(percent.units, units_in_whole, :ceiling) else never)
  count - at_or_below + 1
}

// The last of this many ranks that passes, or 0 if none does. Those that pass have to come first.
pub fn last_rank_where(count: Int, passes: pure fn(Rank) -> Bool) -> Int {
  require count >= 0

  claim 0 <= result <= count
  claim (result == 0 or passes(result)) and (result == count or not passes(result + 1))

  var first = 0, last = count
  while first < last {
    invariant 0 <= first <= last <= count

    // Every rank up to first passes, and none after last does.
    invariant (first == 0 or passes(first)) and (last == count or not passes(last + 1))
    decreases last - first

    middle = last - (last - first) / 2
    if passes(middle) { first = middle } else { last = middle - 1 }
  }

  first
}

test rank_of {
  0, 10                          => 10
  50, 10                         => 6
  50, 11                         => 6
  7, 100                         => 94
  99.9, 1000                     => 2
  99.900001, 1000                => 1
  100, 9_223_372_036_854_775_807 => 1
  0, 9_223_372_036_854_775_807   => 9_223_372_036_854_775_807
}

test "the last rank that passes is found, for any count" {
  count = each(0, 1, 2, 7, Int.max_value())
  last = each(0, count / 3, count / 2, count)
  expect last_rank_where(count, rank => rank <= last) == last
}
