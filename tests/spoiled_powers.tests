// Rounding is bounded, and a power is dropped when rounding has spoiled it, and no sooner.
import big { Integer }

import ../numerics/exact { all_places, is_in_ball, logarithm_places, scaled_up, true_logarithm }
import ../powersums { LongTailSummary, Summary, damaged, max_powers }
import ./kinds { doubled, merged }
import ./samples { Sample, Tailed, draw, over_k }

test "each mean's error bound holds the mean that exact integers give" (sample: Sample) {
  values = sample.values()
  trusted = merged<Summary>(values).linear().moments()
  places = 200  // That's enough to lose none of the values' bits.
  exact = values.map(value => scaled_up(value, places - trusted.exponent))
  for power in 1..trusted.means.size {
    var sum = Integer.from_int(0)
    for value in exact { sum = sum.add(value.pow(power)) }

    mean = trusted.means[power]
    (shift, whole) = (places * power + all_places, sum.shl(all_places))
    expect scaled_up(mean.lowest(), shift).mul_int(values.size).compare(whole) <= 0
    expect scaled_up(mean.highest(), shift).mul_int(values.size).compare(whole) >= 0
  }
}

test "each mean's error bound holds the mean of the true logarithms" (tailed: Tailed) {
  values = tailed.values().filter(value => value > 0.0).first_items(9).list()
  if values.is_empty() { return }
  trusted = merged<LongTailSummary>(values).logarithmic().moments()
  logarithms = values.map(value => true_logarithm(value))
  for power in 1..trusted.means.size {
    var sum = Integer.from_int(0)
    for logarithm in logarithms { sum = sum.add(logarithm.pow(power)) }

    whole = Integer.from_int(values.size).shl((logarithm_places + trusted.exponent) * power)
    expect is_in_ball(sum, whole, trusted.means[power])
  }
}

fn trusted_powers_of_uniform(scale: F64, offset: F64) -> Int {
  Summary.of(draw(:uniform, 1000, 1).map(value => value * scale + offset)).trusted_powers()
}

test trusted_powers_of_uniform {
  1.0, 0.0    => 10
  1.0, -0.5   => 10
  1.0, 10.0   => 4  // The further the values are from zero, the more of each sum cancels.
  1.0, 1000.0 => 2
  1.0, 1e6    => 1
  1.0, 1e12   => 0
  1e60, 0.0   => 5  // The sixth powers overflow.
  1e-60, 0.0  => 5  // The sixth powers underflow.
  0.0, 5.0    => 0
}

fn trusted_powers_between(low: F64, high: F64) -> Int {
  values = List.filled_by(1000, at => low + (high - low) * (F64(at) / 999.0))
  (LongTailSummary.of(values) catch problem { panic("{problem}") }).trusted_powers()
}

test trusted_powers_between {
  1.0, 1000.0    => 10
  5e-324, 1e308  => 10
  1000.0, 2000.0 => 4  // The closer they are for their size, the more of each sum cancels.
  1000.0, 1001.0 => 1
  1e9, 1e9 + 1.0 => 0
  5.0, 5.0       => 0
  1.0, 1.0       => 0
  0.0, 0.0       => 0
}

// docs/LIMITS.md quotes these figures.
test "a unit that brings the values nearer to 1 keeps more powers" {
  expect LongTailSummary.of(over_k()).trusted_powers() == 8
  expect LongTailSummary.of(over_k().map(value => value * 1e6)).trusted_powers() == 6
}

test "a long chain of additions is trusted less than a balanced tree of merges" {
  pair = Summary.of([0.1, 0.9])
  tree = doubled(pair, 16)
  var chain = copy pair
  for _ in 1..65_536 { chain.merge(pair) }
  expect chain.count == tree.count
  expect chain.trusted_powers() < tree.trusted_powers()
}

// All that a summary says about a limit, including how it fails.
fn report_on(summary: Summary, limit: F64) -> List<Text> {
  [
    "{summary.trusted_powers()}",
    "{summary.count_above(limit)}" catch problem { "{problem}" },
    "{summary.exceeds(30, limit)}" catch problem { "{problem}" },
    "{summary.fit().estimate_percentile(60)}" catch problem { "{problem}" },
  ]
}

test "the sums of dropped powers make no difference" {
  (scale, offset) =
    each((1.0, 10.0), (1.0, 1000.0), (1.0, 1e6), (1.0, 1e12), (1e60, 0.0), (1e-60, 0.0))
  values = draw(:two_humps, 200, 1).map(value => value / 10.0 * scale + offset)
  summary = merged<Summary>(values)
  first_dropped = summary.trusted_powers()
  expect first_dropped < max_powers

  later = each(0.0, F64.nan())
  spoiled = damaged(summary, (edit sums) => {
    sums[first_dropped] = F64.nan()
    sums[first_dropped + 1..].fill(later)
  })

  for limit in values.first_items(5) {
    expect report_on(spoiled, limit) == report_on(summary, limit)
  }
}
