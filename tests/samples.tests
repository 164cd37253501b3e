// Made-up values of many shapes, for the tests.
import random

pub type Shape =
  | uniform
  | normal
  | exponential
  | lognormal
  | two_humps
  | heavy_tails
  | outliers
  | small_integers
  | two_values

pub fn draw(shape: Shape, count: Size, seed: Int) -> List<F64> {
  var rng = random.new(seed)
  List.filled_by(count, _ => match shape {
    :uniform => rng.float()
    :normal => rng.normal()
    :exponential => -(1.0 - rng.float()).ln()
    :lognormal => rng.normal().exp()
    :two_humps => rng.normal() + if rng.chance(0.3) { 8.0 } else { 0.0 }
    :heavy_tails => rng.normal() / rng.normal()
    :outliers => rng.normal() + if rng.chance(0.01) { 1000.0 * rng.float() } else { 0.0 }
    :small_integers => F64(rng.below(5))
    :two_values => if rng.chance(0.1) { 0.7 } else { 0.1 }
  })
}

// Where the values are put. All but the first are hard on floats.
pub table Placement | scale: F64 | offset: F64 {
  as_drawn          | 1.0        | 0.0
  negated           | -3.7       | 0.0
  off_center        | 1.0        | 30.0
  far_off_center    | 1.0        | -1e6
  barely_distinct   | 1.0        | 1e15
  large             | 1e60       | 0.0
  huge              | 1e295      | 0.0
  small             | 1e-45      | 0.0
  subnormal         | 1e-320     | 0.0
}

pub data Sample { shape: Shape, placement: Placement, extra_values: u8, seed: u16 }

pub fn Sample.values(self) -> List<F64> {
  drawn = draw(@shape, 1 + Int(@extra_values), @seed)
  drawn.map(value => value * @placement.scale + @placement.offset)
}

// The sample's values with more copies of its smallest and its largest, in any order.
pub data Piled { sample: Sample, more_lows: u8, more_highs: u8 }

pub fn Piled.values(self) -> List<F64> {
  var values = @sample.values(), rng = random.new(@sample.seed)
  low = values.min() else panic("a sample has values")
  high = values.max() else panic("a sample has values")
  values.grow_by(@more_lows, low)
  values.grow_by(@more_highs, high)
  rng.shuffle(edit values)
  values
}

// The same values, with all but one copy of each extreme taken out.
pub fn without_piles(values: [F64]) -> List<F64> {
  low = values.min() else return []
  high = values.max() else return []
  if low == high { [low] } else { [low, high] + values.filter(value => low < value < high) }
}

type Digits = Int where 0 <= it <= 12

// The sample's values, and one more that's up to 10^12 times their range away, on either side.
pub data Outlying { sample: Sample, digits: Digits, is_below: Bool }

pub fn Outlying.values(self) -> List<F64> {
  var values = @sample.values()
  low = values.min() else panic("a sample has values")
  high = values.max() else panic("a sample has values")
  gap = (high - low) * 10.0.powi(@digits)
  outlier = if @is_below { low - gap } else { high + gap }
  values.push(outlier.clamp(-F64.max_value(), F64.max_value()))
  values
}

// With so few values, groups of them often share an extreme.
pub table Few | value: F64 {
  minus_one   | -1.0
  minus_zero  | -0.0
  zero        | 0.0
  tiny        | 1e-9
  five        | 5.0
}

// The kinds of row in a latency report.
pub type Latencies = smooth | with_timeouts | mostly_zero

pub fn Latencies.draw(self, count: Size, seed: Int) -> List<F64> {
  var rng = random.new(seed)
  median = 20.0 + 40.0 * rng.float()
  List.filled_by(count, at => match self {
    :with_timeouts if at % 1000 == 0 => 30_000.0
    :mostly_zero if rng.chance(0.8) => 0.0
    else => median * (0.6 * rng.normal()).exp()
  })
}

// How a shape's values are spread over the floats. All but the first two are hard on logarithms.
pub table Spread | scale: F64 | exponent: F64 {
  latencies      | 50.0       | 1.0
  sizes          | 3000.0     | 3.0
  every_float    | 1.0        | 200.0
  near_one       | 1.0        | 1e-15
  close_together | 1000.0     | 1e-4
  barely_apart   | 1e6        | 1e-11
  one_logarithm  | 1e15       | 1e-15
  huge           | 1e300      | 2.0
  subnormal      | 1e-320     | 1.0
}

// Values for a long-tail summary, with some zeros, in any order.
pub data Tailed { shape: Shape, spread: Spread, extra_values: u8, zeros: u8, seed: u16 }

pub fn Tailed.values(self) -> List<F64> {
  drawn = draw(@shape, 1 + Int(@extra_values), @seed)
  var values =
    drawn.map(each => min(@spread.scale * (each * @spread.exponent).exp(), F64.max_value()))
  values.grow_by(@zeros, 0.0)
  var rng = random.new(@seed)
  rng.shuffle(edit values)
  values
}

pub fn one_to(last: Size) -> List<F64> { List.filled_by(last, at => F64(at + 1)) }

// 900 zeros, and 1 to 100.
pub fn waits() -> List<F64> { List.filled(900, 0.0) + one_to(100) }

pub fn far_outlier() -> List<F64> { one_to(100) + [1e12] }

pub const eight_latencies = [37.0, 40.0, 42.0, 44.0, 50.0, 60.0, 66.0, 69.0]
pub const five_latencies = [11.0, 12.0, 15.0, 19.0, 240.0]

// 10,000,000 / k, for k from 1 to 10,000, and a steeper tail.
pub fn over_k() -> List<F64> { List.filled_by(10_000, at => 1e7 / F64(at + 1)) }
pub fn over_k_squared() -> List<F64> { List.filled_by(10_000, at => 1e8 / F64(at + 1).powi(2)) }

pub fn half_zeros() -> List<F64> { over_k() + List.filled(10_000, 0.0) }

// Different values whose logarithms round to the same float.
pub const one_logarithm = [1e15, 1e15, 1e15, 1e15 + 1.0, 1e15 + 2.0]

pub const powers_of_ten = [10.0, 100.0, 1000.0, 10_000.0, 100_000.0]

// 10,000 values that thin out evenly, with a mean of 100.
pub fn decaying() -> List<F64> {
  List.filled_by(10_000, at => -100.0 * ((F64(at) + 0.5) / 10_000.0).ln())
}

// 5,000 ones, 2 to 999, and 5,000 values of 1,000.
pub fn piled_at_both_ends() -> List<F64> {
  List.filled(5000, 1.0) + List.filled_by(998, at => F64(at + 2)) + List.filled(5000, 1000.0)
}

// 10,000 each of 1 to 100, and one 30,000.
pub fn with_one_slow_request() -> List<F64> {
  List.filled_by(1_000_000, at => F64(1 + at % 100)) + [30_000.0]
}

// Any floats, made into values that a summary takes.
pub fn sizes_of(floats: [F64]) -> List<F64> {
  floats.filter(value => value.is_finite()).map(value => value.abs())
}

// 200 limits that are evenly spaced from the smallest value to the largest.
pub fn even_limits(values: [F64]) -> List<F64> {
  low = values.min() else panic("there are values")
  high = values.max() else panic("there are values")
  List.filled_by(199, at => low + (high - low) * (F64(at) / 199.0)) + [high]
}
