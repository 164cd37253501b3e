// Times a latency report. Four million small groups are each summarized and kept, and then merged
// into rows, and each row is asked the same questions.
import random

import powersums { Percent, Summary }

const group_count = 4_000_000
const row_count = 5000
const timeout_ms = 30_000.0

data Question { percent: Percent, limit_ms: F64 }

const questions = [
  Question { percent: 50, limit_ms: 60.0 },
  Question { percent: 95, limit_ms: 150.0 },
  Question { percent: 99, limit_ms: 300.0 },
]

// One row in five has timeouts, and one in ten is mostly zeros.
fn latency(row: Int, edit rng: random.Rng) -> F64 {
  if row % 5 == 0 and rng.chance(0.001) { return timeout_ms }
  if row % 10 == 1 and rng.chance(0.8) { return 0.0 }
  median_ms = 20.0 + 40.0 * F64(row) / F64(row_count)
  median_ms * (0.6 * rng.normal()).exp()
}

// The latencies are drawn a batch at a time, so that drawing them isn't timed and takes no memory.
fn summarize_groups() -> List<Summary> {
  var rng = random.new(1), groups = List<Summary>(), spent = 0s
  var latencies = List<F64>(), sizes = List<Int>()
  while groups.size < group_count {
    latencies.clear()
    sizes.clear()
    for row in 0..row_count {
      size = rng.between(1, 19)
      sizes.push(size)
      for _ in 0..size { latencies.push(latency(row, edit rng)) }
    }

    start = Clock.monotonic()
    var at = 0
    for size in sizes {
      groups.push(Summary.of(latencies[at..at + size]))
      at += size
    }

    spent += Clock.monotonic() - start
  }

  Log.line("summarize {spent.ms()} ms")
  groups
}

// The last row is the grand total.
fn merge_into_rows(groups: [Summary]) -> List<Summary> {
  var rows = List.filled(row_count, Summary.new()), total = Summary.new()
  for at, group in groups { rows[at % row_count].merge(group) }
  for row in rows { total.merge(row) }
  rows.push(total)
  rows
}

fn describe(row: Summary) -> Text {
  var line = "{row.count}"
  for question in questions {
    line.add(" | {row.exceeds(question.percent, question.limit_ms)}")
  }

  slow = row.share_above(200.0)
  line.add(" | {slow.at_least} to {slow.at_most}")

  curve = row.fit()
  for question in questions { line.add(" | {curve.estimate_percentile(question.percent)}") }
  line
}

fn main() {
  groups = summarize_groups()

  start = Clock.monotonic()
  rows = merge_into_rows(groups)
  merged = Clock.monotonic()
  Log.line("merge     {(merged - start).ms()} ms")

  lines = rows.map(row => describe(row) catch problem { "{problem}" })
  Log.line("questions {(Clock.monotonic() - merged).ms()} ms")
  for line in lines { Console.print(line) }
}
