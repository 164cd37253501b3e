// Laws about several calls. This file is only here for its proofs, and users can't import it.
import ./powersums { Summary }

pub fn add_keeps_exact(edit summary: Summary, values: [F64], value: F64) {
  claim if succeeds and (old summary).describes(values) { summary.describes(values + [value]) }

  summary.add(value)
}

pub fn merge_keeps_exact(edit summary: Summary, values: [F64], other: Summary, others: [F64]) {
  claim if succeeds and (old summary).describes(values) and other.describes(others) {
    summary.describes(values + others)
  }

  summary.merge(other)
}
