// Times each call of a plain summary, on two million groups of five values.
import random

import powersums { Summary }

import ./timing { time, time_percentile, time_question }

fn main() {
  var rng = random.new(1), groups = List<Summary>(), total = Summary.new()
  values = List.filled_by(10_000_000, _ => 50.0 * (0.5 * rng.normal()).exp())
  for group in values.chunks(5) { groups.push(Summary.of(group)) }

  // The time of `of` is for each value.
  time("of", values.size, () => "{Summary.of(values).trusted_powers()} powers trusted")
  time("merge", groups.size, () => {
    for group in groups { total.merge(group) }
    "{total.trusted_powers()} powers trusted"
  })

  time_question("exceeds, by the extremes", 5000.0, limit => total.exceeds(99, limit))
  time_question("exceeds, by an early inequality", 600.0, limit => total.exceeds(99, limit))
  time_question("exceeds, by a later inequality", 220.0, limit => total.exceeds(99, limit))
  time_question("exceeds, with a fit", 165.0, limit => total.exceeds(99, limit))

  curve = total.fit()
  time_percentile("p50 as fitted", curve, 50)
  time_percentile("p99 as fitted", curve, 99)
  time_percentile("moved", Summary.of([37.0, 40.0, 42.0, 44.0, 50.0, 60.0, 66.0, 69.0]).fit(), 75)

  small = Summary.of([11.0, 12.0, 15.0, 19.0, 240.0])
  time_question(
    "estimate_count_above, by the extremes",
    5000.0,
    limit => total.estimate_count_above(limit),
  )
  time_question(
    "estimate_count_above, by exact bounds",
    17.0,
    limit => small.estimate_count_above(limit),
  )
  time_question(
    "estimate_count_above, with a fit",
    165.0,
    limit => total.estimate_count_above(limit),
  )
  time_question(
    "Curve.estimate_count_above, as fitted",
    165.0,
    limit => curve.estimate_count_above(limit),
  )

  small_curve = small.fit(most_powers: 1)
  time_question(
    "Curve.estimate_count_above, moved",
    17.0,
    limit => small_curve.estimate_count_above(limit),
  )
}
