import random

import ./moments { Sums, max_powers }

// The range is from -8 to 8, whether or not any value is at an end.
fn moments_of(values: [F64]) -> Moments {
  var powers = [0.0; max_powers]
  for k, edit sum in powers { sum = values.sum(value => value.powi(k + 1)) }
  Moments.of(Sums { count: values.size, low: -8.0, high: 8.0, powers, depth: values.size })
}

// If every value is at one of a polynomial's points, its mean is the step's. So a bound that's any
// looser than this would send a question to the fit that an inequality could have settled.
test "each inequality is exact for values that are all at its own points" (seed: u32) {
  var rng = random.new(seed), inner = List.filled_by(15, at => F64(at - 7))
  for ends in Ends.all {
    for tangents in 0..=(max_powers - ends.count()) / 2 {
      powers = 2 * tangents + ends.count()
      if powers == 0 { continue }

      rng.shuffle(edit inner)
      var points = copy inner[..=tangents], values = List<F64>()
      if ends.has_low { points.push(-8.0) }
      if ends.has_high { points.push(8.0) }
      for point in points { values.grow_by(rng.between(1, 50), point) }

      limit = points[0]
      bounds = count_above(moments_of(values), values.size, limit, powers)
      expect bounds.at_least == values.count(value => value > limit)
      expect bounds.at_most == values.count(value => value >= limit)
    }
  }
}
