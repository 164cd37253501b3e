// How a summary's sums were added up. This is only for proofs, and none of it is built.
import ./moments { max_powers }

pub spec type Additions = nothing | term(F64) | plus(Additions, Additions)

pub spec fn Additions.term_count(self) -> Int {
  claim result >= 0

  match self {
    :nothing => 0
    :term(_) => 1
    :plus(left, right) => left.term_count() + right.term_count()
  }
}

// What floats give for the sum of the terms' powers.
pub spec fn Additions.sum(self, power: Int) -> F64 {
  claim if @term_count() == 0 { result == 0.0 }

  match self {
    :nothing => 0.0
    :term(value) => raised(value, power)
    :plus(left, right) => left.sum(power) + right.sum(power)
  }
}

// It's rounded once for each power after the first.
pub spec fn raised(value: F64, power: Int) -> F64 {
  if power <= 0 { 1.0 } else { raised(value, power - 1) * value }
}

// The most additions that can have rounded any one term. A side with no terms is zero, and adding
// that is exact.
pub spec fn Additions.longest_chain(self) -> Int {
  match self {
    :nothing | :term(_) => 0
    :plus(left, right) => max(left.longest_chain(), right.longest_chain())
      + Int(left.term_count() > 0 and right.term_count() > 0)
  }
}

pub spec fn one_by_one(values: [F64]) -> Additions {
  claim result.term_count() == values.size and result.longest_chain() <= values.size

  last = values.last() else return :nothing
  :plus(one_by_one(values[..values.size - 1]), :term(last))
}

// Whether the sums and the count are those of these additions, and no chain is longer than depth.
pub spec fn Additions.give(self, sums: [F64; max_powers], count: Int, depth: Int) -> Bool {
  count == @term_count() and depth >= @longest_chain() and @add_up_to(sums)
}

pub spec fn Additions.add_up_to(self, sums: [F64; max_powers]) -> Bool {
  every k in 0..max_powers { identical(sums[k], @sum(k + 1)) }
}
