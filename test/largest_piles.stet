// Keeps docs/LIMITS.md's figures true, for how large a pile can be before it spoils the other
// estimates.
import powersums { Curve, LongTailSummary, Summary }

import ./checks { check_figures }

// Returns each kind's powers, and its estimate of how many values outside the pile are over 500.5.
fn figures(plain: Summary, long_tail: LongTailSummary) -> List<(Int, Int)> {
  curves: List<Curve> = [plain.fit(), long_tail.fit()]
  curves.map(curve => (curve.powers, curve.estimate_count_above(500.5) - (curve.count - 999)))
}

fn one_to_999() -> List<F64> { List.filled_by(999, at => F64(at + 1)) }

fn added_one_at_a_time(copies: Int) -> List<(Int, Int)> {
  var plain = Summary.of(one_to_999()), long_tail = LongTailSummary.of(one_to_999())
  for _ in 0..copies {
    plain.add(1000.0)
    long_tail.add(1000.0)
  }

  figures(plain, long_tail)
}

fn merged_in_pairs(doublings: Int) -> List<(Int, Int)> {
  var plain = Summary.of([1000.0]), long_tail = LongTailSummary.of([1000.0])
  for _ in 0..doublings {
    plain.merge(copy plain)
    long_tail.merge(copy long_tail)
  }

  plain.merge(Summary.of(one_to_999()))
  long_tail.merge(LongTailSummary.of(one_to_999()))
  figures(plain, long_tail)
}

fn main() {
  check_figures(added_one_at_a_time(1000), [(10, 499), (10, 500)])
  check_figures(added_one_at_a_time(100_000), [(6, 499), (6, 498)])
  check_figures(added_one_at_a_time(10_000_000), [(1, 499), (1, 498)])
  check_figures(added_one_at_a_time(30_000_000), [(5, 699), (5, 560)])
  check_figures(merged_in_pairs(25), [(5, 499), (5, 500)])
  check_figures(merged_in_pairs(37), [(1, 499), (1, 498)])
  check_figures(merged_in_pairs(38), [(10, 740), (10, 831)])
}
