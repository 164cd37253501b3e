// What one more value does to a long-tail summary's record of the values above zero.
part of long_tail

internal proof fn only_positives_are_appended(values: [F64], value: F64) {
  claim identical(
    above_zero(values + [value]),
    above_zero(values) + if value > 0.0 { [value] } else { [] },
  )
  claim identical(
    logarithms_of(values + [value]),
    logarithms_of(values) + if value > 0.0 { [value.ln()] } else { [] },
  )
  claim identical(
    one_by_one(logarithms_of(values + [value])),
    if value > 0.0 {
      Additions.plus(one_by_one(logarithms_of(values)), :term(value.ln()))
    } else {
      one_by_one(logarithms_of(values))
    },
  )
}

// What adding a value does to those above zero. Only the lemmas below use this.
fn after_adding(positives: Summary, value: F64) -> Summary {
  var after = copy positives
  if value.is_finite() and value > 0.0 and after.count < Int.max_value() {
    after.add_on(:logarithmic, value)
  }

  after
}

proof fn adding_a_logarithm_keeps_exact(positives: Summary, values: [F64], value: F64) {
  require value.is_finite()

  claim if positives.describes(values) and value > 0.0 and positives.count < Int.max_value() {
    after_adding(positives, value).describes(values + [value])
  }
}

proof fn adding_a_logarithm_keeps_the_chain(positives: Summary, history: Additions, value: F64) {
  require value.is_finite()

  claim if positives.comes_from(history) and value > 0.0 and positives.count < Int.max_value() {
    after_adding(positives, value).comes_from(:plus(history, :term(value.ln())))
  }
}
