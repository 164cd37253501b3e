// Laws about several calls. This file is only here for its proofs, and users can't import it.
import ./powersums { Percent, Summary }

pub fn add_keeps_exact(edit summary: Summary, values: [F64], value: F64) {
  claim if succeeds and (old summary).describes(values) { summary.describes(values + [value]) }

  summary.add(value)
}

pub fn merge_keeps_exact(edit summary: Summary, values: [F64], other: Summary, others: [F64]) {
  claim if succeeds and (old summary).describes(values) and other.describes(others) {
    summary.describes(values + others)
  }

  summary.merge(other)
}

// Whether fewer than that percent of the values, or none of them, are at or below the limit.
spec fn truly_exceeds(values: [F64], percent: Percent, limit: F64) -> Bool {
  within = values.count(value => value <= limit)
  within == 0 or within * 100_000_000 < percent.units * values.size
}

pub fn extremes_are_right(summary: Summary, values: [F64], percent: Percent, limit: F64) -> Bool? {
  claim if succeeds and summary.describes(values) and result is some(exceeds) {
    exceeds == truly_exceeds(values, percent, limit)
  }

  if summary.exceeds(percent, limit) is :extremes(exceeds) { exceeds } else { none }
}
