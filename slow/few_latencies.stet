// Fits 20,000 sets of a few repeated latencies and some timeouts, each of which has to get a curve.
// Two spikes that are close together and one that's far away are the hardest shape for the search,
// and a weakness in it can show in as few as one set in 10,000.
//
// It takes half a minute after `stet build`, but over three minutes as a script of `stet test`.
import random

import powersums { Summary }

fn main() {
  var rng = random.new(1)
  for _ in 0..20_000 {
    var values = List<F64>()
    for _ in 0..2 { values.grow_by(rng.between(1, 5), F64(rng.between(1, 100))) }
    values.grow_by(rng.between(1, 5), 1000.0 * F64(rng.between(5, 30)))
    _ = Summary.of(values).fit() catch problem { panic("{values}: {problem}") }
  }
}
