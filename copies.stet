// How many of a summary's values equal one of its extremes.

pub data Copies {
  counted: Int,
  // Whether there are no more than that.
  is_exact: Bool,
}

// What a summary has if it was saved before copies were counted.
pub const uncounted = Copies { counted: 0, is_exact: false }

pub fn Copies.exactly(counted: Int) -> Copies { Copies { counted, is_exact: true } }

// An extreme is one of the values, even if it wasn't counted.
pub fn Copies.at_least(self) -> Int { max(@counted, 1) }

// How many were counted besides the first.
pub fn Copies.extra(self) -> Int { @at_least() - 1 }

// A part's copies only count if its extreme is also the whole's. This multiplies since a branch
// would often be mispredicted, which made small groups twice as slow to summarize.
pub fn Copies.only_if(self, is_kept: Bool) -> Copies {
  Copies { counted: @counted * Int(is_kept), is_exact: @is_exact or not is_kept }
}

pub fn Copies.plus(self, other: Copies) -> Copies {
  proved require 0 <= @counted + other.counted <= Int.max_value()

  Copies { counted: @counted + other.counted, is_exact: @is_exact and other.is_exact }
}

pub spec fn Copies.agrees_with(self, values: [F64], extreme: F64) -> Bool {
  copies = values.count(value => value == extreme)
  if @is_exact { @counted == copies } else { @counted <= copies }
}
