// Turns a point on the scale of logarithms back into a value.
//
// Nothing promises that `exp` never decreases, and it can round past the ends of a range. So this
// halves the floats in the range instead. Searches for two points try the same floats until they
// part, and the higher one goes up, which keeps the results in order however the logarithms round.
import ./places { Place, float_at, middle_of, place_of }

// The number whose logarithm is this part of the way from low's to high's.
pub fn between(low: F64, high: F64, part: F64) -> F64 {
  require low.is_finite(), high.is_finite(), low <= high

  claim low <= result <= high
  claim identical(result, float_at(Range.of(low, high).end(place_of(low), place_of(high), part)))

  range = Range.of(low, high)
  var first = place_of(low), last = place_of(high)
  while first < last {
    invariant range.end(first, last, part) == range.end(place_of(low), place_of(high), part)
    decreases last - first

    middle = middle_of(first, last)
    if range.part_at(middle) < part { first = middle + 1 } else { last = middle }
  }

  float_at(first)
}

// A range of logarithms.
data Range { start: F64, width: F64 }

fn Range.of(low: F64, high: F64) -> Range {
  start = low.ln()
  Range { start, width: high.ln() - start }
}

fn Range.part_at(self, place: Place) -> F64 { (float_at(place).ln() - @start) / @width }

// The one float that's left after halving for as long as there are more.
spec fn Range.end(self, first: Place, last: Place, part: F64) -> Place {
  require first <= last
  decreases last - first

  claim first <= result <= last

  if first == last { return first }
  middle = middle_of(first, last)
  if @part_at(middle) < part { @end(middle + 1, last, part) } else { @end(first, middle, part) }
}

pub proof fn results_never_decrease(low: F64, high: F64, lower: F64, higher: F64) {
  require low.is_finite(), high.is_finite(), low <= high, lower <= higher

  claim between(low, high, lower) <= between(low, high, higher)

  ends_never_decrease(Range.of(low, high), place_of(low), place_of(high), lower, higher)
}

proof fn ends_never_decrease(range: Range, first: Place, last: Place, lower: F64, higher: F64) {
  require first <= last, lower <= higher
  decreases last - first

  claim range.end(first, last, lower) <= range.end(first, last, higher)

  if first < last {
    spec middle = middle_of(first, last)
    ends_never_decrease(range, first, middle, lower, higher)
    ends_never_decrease(range, middle + 1, last, lower, higher)
  }
}

test "equal parts are equal ratios" {
  for tenths in 0..=10 {
    expected = 10.0.powi(30 * tenths - 100)
    expect between(1e-100, 1e200, F64(tenths) / 10.0).is_near(expected, expected * 1e-12)
  }
}

test "the range may be every float above zero" {
  most = F64.max_value()
  expect between(5e-324, most, 0.0) == 5e-324 and between(5e-324, most, 1.0) > most * (1.0 - 1e-12)
  expect between(5e-324, most, 0.5).is_near(5e-324.sqrt() * most.sqrt(), 1e-19)
}
