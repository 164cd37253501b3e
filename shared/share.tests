import big { Integer }

// Compares share with part / whole, which is worked out with no rounding.
fn compare(share: F64, part: Int, whole: Int) -> Int {
  scaled = Integer.from_float(share.ldexp(200)) else panic("a share is finite")
  scaled.mul_int(whole).compare(Integer.from_int(part).shl(200))
}

fn expect_closest_floats(part: Int, whole: Int) {
  ShareBounds { at_least, at_most } = floats_around(part, whole)
  if at_least == at_most {
    expect compare(at_least, part, whole) == 0
  } else {
    expect compare(at_least, part, whole) < 0 < compare(at_most, part, whole)
    expect at_least.nextafter(1.0) == at_most
  }
}

type Count = Int where it >= 0

test "a share is between the closest floats" (a: Count, b: Count) {
  if max(a, b) > 0 { expect_closest_floats(min(a, b), max(a, b)) }
}

test "so is a share of a count that no float holds" {
  whole = each((1 << 53) + 1, (1 << 62) + 1, Int.max_value())
  expect_closest_floats(each(0, 1, whole / 3, whole / 2, whole - 1, whole), whole)
}
