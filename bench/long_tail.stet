// Times each call of a long-tail summary, on two million groups of five sizes.
import random

import powersums { LongTailSummary }

import ./timing { time, time_count, time_estimate }

fn time_question(name: Str, summary: LongTailSummary, limit: F64) {
  calls = 2000
  time(name, calls, () => {
    answers = List.filled_by(calls, at => summary.exceeds(99, limit + F64(at) * 1e-6))
    "{answers[calls - 1]}"
  })
}

fn main() {
  var rng = random.new(1), groups = List<LongTailSummary>(), total = LongTailSummary.new()
  values = List.filled_by(10_000_000, _ => 3000.0 * (2.2 * rng.normal()).exp())
  for group in values.chunks(5) { groups.push(LongTailSummary.of(group)) }

  time("add", values.size, () => "{LongTailSummary.of(values).trusted_powers()} powers trusted")
  time("merge", groups.size, () => {
    for group in groups { total.merge(group) }
    "{total.trusted_powers()} powers trusted"
  })

  time_question("extremes", total, 1e12)
  time_question("inequality", total, 1e8)
  time_question("inequality", total, 5e6)
  time_question("estimate", total, 490_000.0)
  time_estimate("allowed", total.fit(), 50)
  time_estimate("allowed", total.fit(), 99)
  time_estimate("moved", LongTailSummary.of([10.0, 100.0, 1000.0, 1e4, 1e5]).fit(), 40)

  (curve, small) = (total.fit(), LongTailSummary.of([10.0, 100.0, 1000.0, 1e4, 1e5]))
  time_count("extremes", 1e12, limit => total.estimate_count_above(limit))
  time_count("inequality", 300.0, limit => small.estimate_count_above(limit))
  time_count("with a fit", 490_000.0, limit => total.estimate_count_above(limit))
  time_count("allowed", 490_000.0, limit => curve.estimate_count_above(limit))

  small_curve = small.fit(most_powers: 1)
  time_count("moved", 300.0, limit => small_curve.estimate_count_above(limit))
}
