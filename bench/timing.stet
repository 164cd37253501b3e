// What the benchmarks of both kinds of summary share.
import powersums { Curve, Percent, Problem }

// The work returns something to print, so that it can't be optimized away.
pub fn time<E>(name: Str, calls: Int, work: fn() -> Text fails E) fails E {
  start = Clock.monotonic()
  outcome = work()
  nanoseconds = (Clock.monotonic() - start).float_seconds() * 1e9 / F64(calls)
  Console.print("{name.pad_end(12)}{nanoseconds.to_fixed(1).pad_start(10)} ns   {outcome}")
}

pub fn time_estimate(name: Str, curve: Curve, percent: Percent) {
  calls = 2000
  time(name, calls, () => {
    estimates =
      List.filled_by(calls, at => curve.estimate_percentile(Percent.units(percent.units - at)))
    "{estimates[calls - 1]}"
  })
}

pub fn time_count(name: Str, limit: F64, count_above: fn(F64) -> Int fails Problem) {
  calls = 2000
  time(name, calls, () => {
    counts = List.filled_by(calls, at => count_above(limit + F64(at) * 1e-6))
    "{counts[calls - 1]} above"
  })
}
