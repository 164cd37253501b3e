import ./powersums { LongTailSummary, Powers }
import ./tests/samples { Piled, Tailed, without_piles }

// These piles multiply the rounding by under a million, so they can't spoil this first power.
fn has_a_power_to_spare(summary: Summary, scale: Scale) -> Bool {
  summary.trusted_powers_on(scale) > 0 and summary.moments(scale).chebyshev[1].radius < 1e-10
}

// Rounding may move a value by one rank, and a thousandth of the range.
fn expect_the_same_curve(piled: Curve, once: Curve, low_copies: Int) {
  scale = once.scale
  gap = 0.001 * scale.position(once.max) - 0.001 * scale.position(once.min)
  for rank in 2..once.count {
    value = scale.position(piled.smooth_value(rank + low_copies - 1))
    expect scale.position(once.smooth_value(rank - 1)) - gap <= value
    expect value <= scale.position(once.smooth_value(rank + 1)) + gap
  }
}

test "the other values get the curve that they would if each extreme occurred once" (
  piled: Piled,
  most_powers: Powers,
) {
  values = piled.values()
  once = Summary.of(without_piles(values))
  if not has_a_power_to_spare(once, :linear) { return }

  fitted = Summary.of(values).fit(most_powers)
  low_copies = values.count(value => value == fitted.min)
  expect_the_same_curve(fitted, once.fit(fitted.powers), low_copies)
}

test "a long tail's other values get that curve too, whatever its zeros" (
  tailed: Tailed,
  more_lows: u8,
  more_highs: u8,
  most_powers: Powers,
) {
  positives = tailed.values().filter(value => value > 0.0)
  low = positives.min() else return
  high = positives.max() else return
  once = LongTailSummary.of(without_piles(positives))
  if not has_a_power_to_spare(once.positives, :logarithmic) { return }

  values = tailed.values() + List.filled(more_lows, low) + List.filled(more_highs, high)
  fitted = LongTailSummary.of(values).fit(most_powers)
  expect_the_same_curve(fitted, once.fit(fitted.powers), values.count(value => value == low))
}
