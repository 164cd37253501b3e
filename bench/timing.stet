// What the benchmarks of both kinds of summary share. Each line that they print begins with the
// call that it timed. A curve's estimate is "moved" if the certain answers rule out its own value.
import powersums { Curve, Percent, Problem }

const repeats = 2000

// The work returns something to print, so that it can't be optimized away.
pub fn time<E>(name: Str, calls: Int, work: fn() -> Text fails E) fails E {
  start = Clock.monotonic()
  outcome = work()
  nanoseconds = (Clock.monotonic() - start).float_seconds() * 1e9 / F64(calls)
  Console.print("{name.pad_end(42)}{nanoseconds.to_fixed(1).pad_start(10)} ns   {outcome}")
}

pub fn time_percentile(case: Str, curve: Curve, percent: Percent) {
  time("Curve.estimate_percentile, {case}", repeats, () => {
    estimates =
      List.filled_by(repeats, at => curve.estimate_percentile(Percent.units(percent.units - at)))
    "{estimates[repeats - 1]}"
  })
}

// Each call gets a slightly different limit, so that none can reuse another's answer.
pub fn time_question<T: Shown + Owned>(name: Str, limit: F64, ask: fn(F64) -> T fails Problem) {
  time(name, repeats, () => {
    answers = List.filled_by(repeats, at => ask(limit + F64(at) * 1e-6))
    "{answers[repeats - 1]}"
  })
}
