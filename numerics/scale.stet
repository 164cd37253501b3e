// Whether a summary sums the powers of its values, or of their logarithms.
//
// The bounds are worked out for the true logarithms, which are in the same order as the values and
// are never equal for two different ones. The floats that stand for them needn't be either, and are
// only relied on to be within one step of the truth. That's as far as two roundings can go.

// The column says how many roundings a position may be from its true value.
pub table Scale | roundings: Int {
  linear        | 0
  logarithmic   | 2
}

// Where a value is on the scale.
pub fn Scale.position(self, value: F64) -> F64 {
  match self {
    :linear => value
    :logarithmic => value.ln()
  }
}
