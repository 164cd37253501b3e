// Keeps docs/LIMITS.md's figures true, for what a long run of additions and large numbers cost a
// long-tail summary. Of these ten million latencies, 200,000 are over 250 ms.
import powersums { Answer, LongTailSummary, Summary }

import ./checks { check_figures }

const milliseconds = 1.0
const nanoseconds = 1e6

// A thousand latencies, which are repeated 10,000 times.
fn latencies(unit: F64) -> List<F64> {
  fast = List.filled_by(980, k => F64(20 + k % 50) * unit)
  fast + List.filled_by(20, k => F64(300 + 5 * k) * unit)
}

fn one_at_a_time(unit: F64) -> LongTailSummary {
  var total = LongTailSummary.new()
  for _ in 0..10_000 {
    for value in latencies(unit) { total.add(value) }
  }

  total
}

fn repeated(part: LongTailSummary, times: Int) -> LongTailSummary {
  var total = LongTailSummary.new()
  for _ in 0..times { total.merge(part) }
  total
}

fn in_groups(unit: F64) -> LongTailSummary { repeated(LongTailSummary.of(latencies(unit)), 10_000) }

// Returns its trusted powers, its estimated count over 250 ms, and whether p99 is over that.
fn figures(summary: LongTailSummary, unit: F64) -> (Int, Int, Answer) {
  limit = 250.0 * unit
  (summary.trusted_powers(), summary.estimate_count_above(limit), summary.exceeds(99, limit))
}

fn main() {
  worst = one_at_a_time(nanoseconds)
  check_figures(figures(worst, nanoseconds), (2, 12_256, :estimate(false)))
  check_figures(figures(in_groups(nanoseconds), nanoseconds), (4, 163_634, :estimate(true)))
  check_figures(figures(one_at_a_time(milliseconds), milliseconds), (4, 163_634, :estimate(true)))
  check_figures(figures(in_groups(milliseconds), milliseconds), (7, 196_221, :inequality(true)))

  hundred_groups = repeated(LongTailSummary.of(latencies(milliseconds)), 100)
  check_figures(
    figures(repeated(hundred_groups, 100), milliseconds),
    (8, 198_801, :inequality(true)),
  )

  bounds = worst.count_above(250.0 * nanoseconds)
  check_figures((bounds.at_least, bounds.at_most), (10_000, 641_487))

  var plain = Summary.new()
  for _ in 0..10_000 {
    for value in latencies(nanoseconds) { plain.add(value) }
  }

  check_figures(plain.trusted_powers(), 8)
  check_figures(plain.exceeds(99, 250.0 * nanoseconds), :inequality(true))
}
