// Times each call of a long-tail summary, on two million groups of five sizes.
import random

import powersums { LongTailSummary }

import ./timing { time, time_percentile, time_question }

fn main() {
  var rng = random.new(1), groups = List<LongTailSummary>(), total = LongTailSummary.new()
  values = List.filled_by(10_000_000, _ => 3000.0 * (2.2 * rng.normal()).exp())
  for group in values.chunks(5) { groups.push(LongTailSummary.of(group)) }

  // The time of `of` is for each value.
  time("of", values.size, () => "{LongTailSummary.of(values).trusted_powers()} powers trusted")
  time("merge", groups.size, () => {
    for group in groups { total.merge(group) }
    "{total.trusted_powers()} powers trusted"
  })

  time_question("exceeds, by the extremes", 1e12, limit => total.exceeds(99, limit))
  time_question("exceeds, by an early inequality", 1e8, limit => total.exceeds(99, limit))
  time_question("exceeds, by a later inequality", 5e6, limit => total.exceeds(99, limit))
  time_question("exceeds, with a fit", 490_000.0, limit => total.exceeds(99, limit))

  curve = total.fit()
  time_percentile("p50 as fitted", curve, 50)
  time_percentile("p99 as fitted", curve, 99)
  time_percentile("moved", LongTailSummary.of([10.0, 100.0, 1000.0, 1e4, 1e5]).fit(), 40)

  small = LongTailSummary.of([10.0, 100.0, 1000.0, 1e4, 1e5])
  time_question(
    "estimate_count_above, by the extremes",
    1e12,
    limit => total.estimate_count_above(limit),
  )
  time_question(
    "estimate_count_above, by exact bounds",
    300.0,
    limit => small.estimate_count_above(limit),
  )
  time_question(
    "estimate_count_above, with a fit",
    490_000.0,
    limit => total.estimate_count_above(limit),
  )
  time_question(
    "Curve.estimate_count_above, as fitted",
    490_000.0,
    limit => curve.estimate_count_above(limit),
  )

  small_curve = small.fit(most_powers: 1)
  time_question(
    "Curve.estimate_count_above, moved",
    300.0,
    limit => small_curve.estimate_count_above(limit),
  )
}
