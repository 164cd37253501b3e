// Estimates every tenth of a percent, for values whose estimates the certain answers mostly decide.
// Many percentiles then share one blur of rounding, which is where their order could give way.
import powersums { Percent, Summary }

fn check_estimates(name: Str, values: [F64]) {
  summary = Summary.of(values)
  curve = summary.fit()
  var last = curve.min
  for tenths in 0..=1000 {
    percent = Percent.units(tenths * 100_000)
    estimate = curve.estimate_percentile(percent)
    if not last <= estimate <= curve.max { panic("{name}: p{percent} is out of order") }
    if summary.estimate_percentile(percent) != estimate { panic("{name}: p{percent} differs") }
    last = estimate
  }
}

fn main() {
  check_estimates("a far outlier", List.filled_by(100, at => F64(at + 1)) + [1e12])
  check_estimates("eight latencies", [37.0, 40.0, 42.0, 44.0, 50.0, 60.0, 66.0, 69.0])
  check_estimates("five latencies", [11.0, 12.0, 15.0, 19.0, 240.0])

  var retries = List<F64>()
  for value, copies in [700, 200, 70, 25, 5] { retries.grow_by(copies, F64(value)) }
  check_estimates("retries", retries)
}
