// Numbers the finite floats in order, so that a search can halve those that are left.

// Zero and minus zero are both at 0, and this is where the largest float is.
const last_place = 0x7FEF_FFFF_FFFF_FFFF

pub type Place = Int where -last_place <= it <= last_place

pub fn place_of(value: F64) -> Place {
  require value.is_finite()

  from_zero = Int(value.abs().bits())
  if value < 0.0 { -from_zero } else { from_zero }
}

pub fn float_at(place: Place) -> F64 {
  claim result.is_finite() and place_of(result) == place

  size = F64.from_bits(u64(place.abs()))
  if place < 0 { -size } else { size }
}

pub fn middle_of(first: Place, last: Place) -> Place {
  require first < last

  claim first <= result < last

  Int((i128(first) + i128(last)) >> 1)
}

pub proof fn places_are_in_order(a: F64, b: F64) {
  require a.is_finite(), b.is_finite()

  claim (a < b) == (place_of(a) < place_of(b))
  claim (a == b) == (place_of(a) == place_of(b))
}

test place_of {
  0.0     => 0
  -0.0    => 0
  5e-324  => 1
  -5e-324 => -1
}

test "floats that are neighbors have places that are" (value: F64) {
  next = value.nextafter(F64.infinity())
  if value.is_finite() and next.is_finite() { expect float_at(place_of(value) + 1) == next }
}
