// The terms that claims about a LongTailSummary use. None of this is built.
part of long_tail

// Whether it has counted these values, and knows the extremes of those above zero and how often
// each occurs.
pub spec fn LongTailSummary.describes(self, values: [F64]) -> Bool {
  @count == values.size
    and (every value in values { value.is_finite() and value >= 0.0 })
    and @positives.describes(above_zero(values))
}

internal spec fn above_zero(values: [F64]) -> [F64] { values.filter(value => value > 0.0) }

spec fn logarithms_of(values: [F64]) -> [F64] { above_zero(values).map(value => value.ln()) }
