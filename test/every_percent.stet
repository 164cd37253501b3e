// Estimates every tenth of a percent, for values whose estimates the certain answers mostly decide.
// Many percentiles then share one blur of rounding, which is where their order could give way.
import powersums { Curve, LongTailSummary, Percent, Problem, Summary }

import ./checks { check }

fn check_estimates(name: Str, values: [F64]) {
  summary = Summary.of(values)
  check_curve(name, summary.fit(), percent => summary.estimate_percentile(percent))
}

fn check_long_tail(name: Str, values: [F64]) {
  summary = LongTailSummary.of(values)
  check_curve(
    "{name}, as a long tail",
    summary.fit(),
    percent => summary.estimate_percentile(percent),
  )
}

fn check_curve(name: Str, curve: Curve, ask_summary: fn(Percent) -> F64 fails Problem) {
  var last = curve.min
  for tenths in 0..=1000 {
    percent = Percent.units(tenths * 100_000)
    estimate = curve.estimate_percentile(percent)
    check(last <= estimate <= curve.max, "the order of p{percent} of {name}")
    check(ask_summary(percent) == estimate, "the summary's own p{percent} of {name}")

    // The values from this rank up are estimated as at least this, and those after it may be more.
    from_here = curve.count - max(1, (tenths * curve.count).ceil_div(1000)) + 1
    if tenths % 10 == 0 {
      just_below = estimate.nextafter(-F64.infinity())
      check(
        curve.estimate_count_above(estimate) < from_here <= curve.estimate_count_above(just_below),
        "the count above p{percent} of {name}",
      )
    }

    last = estimate
  }
}

fn main() {
  check_estimates("a far outlier", List.filled_by(100, at => F64(at + 1)) + [1e12])
  check_estimates("eight latencies", [37.0, 40.0, 42.0, 44.0, 50.0, 60.0, 66.0, 69.0])
  check_estimates("five latencies", [11.0, 12.0, 15.0, 19.0, 240.0])

  var retries = List<F64>()
  for value, copies in [700, 200, 70, 25, 5] { retries.grow_by(copies, F64(value)) }
  check_estimates("retries", retries)

  over_k = List.filled_by(10_000, at => 1e7 / F64(at + 1))
  check_long_tail("over k", over_k)
  check_long_tail("over k, times a million", over_k.map(value => value * 1e6))
  check_long_tail("over k squared", List.filled_by(10_000, at => 1e8 / F64(at + 1).powi(2)))
  check_long_tail("half zeros", over_k + List.filled(10_000, 0.0))
  check_long_tail("a far outlier", List.filled_by(100, at => F64(at + 1)) + [1e12])
  check_long_tail("every float", [5e-324, 1.0, F64.max_value()])
  check_long_tail("powers of ten", [10.0, 100.0, 1000.0, 10_000.0, 100_000.0])
}
