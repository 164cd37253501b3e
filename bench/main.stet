// Times each call, on two million groups of five values.
import random

import powersums { Summary }

import ./timing { time, time_count, time_estimate }

fn time_question(name: Str, summary: Summary, limit: F64) {
  calls = 2000
  time(name, calls, () => {
    answers = List.filled_by(calls, at => summary.exceeds(99, limit + F64(at) * 1e-6))
    "{answers[calls - 1]}"
  })
}

fn main() {
  var rng = random.new(1), groups = List<Summary>(), total = Summary.new()
  values = List.filled_by(10_000_000, _ => 50.0 * (0.5 * rng.normal()).exp())
  for group in values.chunks(5) { groups.push(Summary.of(group)) }

  time("add", values.size, () => "{Summary.of(values).trusted_powers()} powers trusted")
  time("merge", groups.size, () => {
    for group in groups { total.merge(group) }
    "{total.trusted_powers()} powers trusted"
  })

  time_question("extremes", total, 5000.0)
  time_question("inequality", total, 600.0)
  time_question("inequality", total, 220.0)
  time_question("estimate", total, 165.0)
  time_estimate("allowed", total.fit(), 50)
  time_estimate("allowed", total.fit(), 99)
  time_estimate("moved", Summary.of([37.0, 40.0, 42.0, 44.0, 50.0, 60.0, 66.0, 69.0]).fit(), 75)

  (curve, small) = (total.fit(), Summary.of([11.0, 12.0, 15.0, 19.0, 240.0]))
  time_count("extremes", 5000.0, limit => total.estimate_count_above(limit))
  time_count("inequality", 17.0, limit => small.estimate_count_above(limit))
  time_count("with a fit", 165.0, limit => total.estimate_count_above(limit))
  time_count("allowed", 165.0, limit => curve.estimate_count_above(limit))

  small_curve = small.fit(most_powers: 1)
  time_count("moved", 17.0, limit => small_curve.estimate_count_above(limit))
}
