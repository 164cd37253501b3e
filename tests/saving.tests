// A summary reads back from its bytes, and damaged bytes are refused or at least cause no panic.
// test/kinds_stay_apart.sh checks that the two kinds can't be merged.
import bytes { Bytes }

import ../powersums { LongTailSummary, Summary, damaged, max_powers }
import ./helpers { expect_percentile_near, report_above_zero }
import ./kinds { doubled, merged, reopened }
import ./samples { Sample, Tailed, half_zeros, piled_at_both_ends }

test "a summary reads back from its bytes, even if its sums have overflowed" (sample: Sample) {
  summary = merged<Summary>(sample.values())
  (saved, restored) = (bytes.encode(summary), reopened(summary))
  expect bytes.encode(restored) == saved
  expect restored.count == sample.values().size and saved.size <= 160
}

test "a long tail reads back from its bytes" (tailed: Tailed) {
  for summary in [
    merged<LongTailSummary>(tailed.values()),
    LongTailSummary.new(),
    LongTailSummary.of([0.0]),
  ] {
    expect reopened(summary) == summary
  }
}

test "a saved long tail gives the same answers" {
  summary = LongTailSummary.of(half_zeros())
  restored = reopened(summary)
  expect report_above_zero(restored, 5000.0, 1000) == report_above_zero(summary, 5000.0, 1000)
  expect restored.count == 20_000 and restored.exceeds(50, 0.0) == :extremes(false)
  expect restored.estimate_percentile(50.005) == 1000.0
}

data Row is Bytes { name: Text, plain: Summary, long_tail: LongTailSummary }

fn row_of(name: Str, values: [F64]) -> Row {
  Row { name, plain: Summary.of(values), long_tail: LongTailSummary.of(values) }
}

test "both kinds read back from a list of a caller's own records" {
  rows: List<Row> = [row_of("piled", piled_at_both_ends()), row_of("empty", [])]
  [piled, empty] = reopened(rows) else panic("two rows were saved")
  expect piled.plain.estimate_percentile(46) == rows[0].plain.estimate_percentile(46)
  expect piled.long_tail.estimate_percentile(46) == rows[0].long_tail.estimate_percentile(46)
  expect_percentile_near(piled.plain, 46, 61.0)
  expect_percentile_near(piled.long_tail, 46, 61.0)
  expect empty.plain == Summary.new() and empty.long_tail == LongTailSummary.new()
}

test "a long tail's bytes fit in 200 when its counts are at their longest" {
  summary = doubled(LongTailSummary.of([0.0, 2.0, 3.0]), 61)

  // The chain of additions is only a few dozen long here, and could take seven more bytes.
  expect bytes.encode(summary).size + 7 <= 200
}

test "the bytes of one kind never open as the other" {
  for values in [half_zeros(), [1.0, 2.0, 3.0], [0.0], []] {
    expect bytes.try_decode<Summary>(bytes.encode(LongTailSummary.of(values))) is none
    expect bytes.try_decode<LongTailSummary>(bytes.encode(Summary.of(values))) is none
  }
}

// Damage.

test "bytes with more copies of the extremes than values are refused" {
  var saved = bytes.encode(Summary.of(List.filled(77, 1.5) + List.filled(99, 2.5)))
  at = saved.find_bytes([24, 77]) else panic("the copies of the smallest value are saved")
  saved[at + 1] = 78
  expect bytes.try_decode<Summary>(saved) is none
}

test "bytes with impossible extremes are refused" {
  var saved = bytes.encode(Summary.of([1.5, 2.5]))
  at = saved.find_bytes(1.5.bits().le_bytes()) else panic("the smallest value is saved")
  saved[at..at + 8].copy_from(9.5.bits().le_bytes())
  expect bytes.try_decode<Summary>(saved) is none
}

data Forged is Bytes { count: Int, positives: Summary }

test "bytes with too few values, or one that has no logarithm, are refused" {
  (count, value) = each((1, 1.0), (2, 0.0), (2, -1.0))
  forged = Forged { count, positives: Summary.of([value, 5.0]) }
  expect bytes.try_decode<LongTailSummary>(bytes.encode(forged)) is none
  expect bytes.try_decode<LongTailSummary>(bytes.encode(Forged {
    count: 2,
    positives: Summary.of([1.0, 5.0]),
  })) is not none
}

// Its mean is above its largest value.
fn contradictory() -> Summary {
  damaged(Summary.of([0.0, 1.0, 5.0, 9.0, 10.0]), (edit sums) => { sums[0] = 70.0 })
}

test "sums that contradict each other are reported" {
  expect contradictory().count_above(5.0) fails :inconsistent
  expect contradictory().exceeds(50, 5.0) fails :inconsistent
}

test "a damaged summary's estimated count takes the limit as unsettled" {
  expect contradictory().count_above(5.0) fails :inconsistent
  expect contradictory().estimate_count_above(5.0) fails :fit_failed(:no_match(10))
}

test "a damaged sum never causes a panic" (sample: Sample, power: u8, factor: F64, limit: F64) {
  set_time_limit(120s)
  intact = merged<Summary>(sample.values())
  summary = damaged(intact, (edit sums) => { sums[Int(power) % max_powers] *= factor })
  _ = summary.count_above(limit) catch problem { expect problem is :inconsistent | :limit_is_nan }
  fitted = summary.fit() catch problem {
    expect problem is :fit_failed(_)
    return
  }

  expect fitted.min <= fitted.estimate_percentile(50) <= fitted.max
}

test "damaged bytes never cause a panic" (tailed: Tailed, at: u8, byte: u8, limit: F64) {
  set_time_limit(120s)
  var saved = bytes.encode(merged<LongTailSummary>(tailed.values()))
  saved[Int(at) % saved.size] = byte
  summary = bytes.try_decode<LongTailSummary>(saved) else return
  _ = summary.count_above(limit) catch problem { expect problem is :inconsistent | :limit_is_nan }
  fitted = summary.fit() catch problem {
    expect problem is :fit_failed(_)
    return
  }

  expect fitted.min <= fitted.estimate_percentile(75) <= fitted.max
}
