// Finds the roots of a small polynomial whose roots are all real.

const max_steps = 20

// coefficients[k] goes with x^k. Returns the roots in no particular order. If some aren't real, or
// the last coefficient is 0, the results mean nothing, and may not be finite.
pub fn real_roots(take coefficients: List<F64>) -> List<F64> {
  require coefficients.size > 0

  claim result.size == old coefficients.size - 1

  var roots = List<F64>()
  while coefficients.size > 1 {
    // Dividing out the small roots first keeps the others accurate.
    root = root_near_zero(coefficients)
    for k in reverse 1..coefficients.size { coefficients[k - 1] += root * coefficients[k] }
    _ = coefficients.remove(0)
    roots.push(root)
  }

  roots
}

// Laguerre's method, which converges from any start when all the roots are real.
fn root_near_zero(coefficients: [F64]) -> F64 {
  degree = F64(coefficients.size - 1)
  var x = 0.0
  for _ in 0..max_steps {
    var value = 0.0, slope = 0.0, bend = 0.0
    for coefficient in reverse coefficients {
      bend = bend * x + 2.0 * slope
      slope = slope * x + value
      value = value * x + coefficient
    }

    if value == 0.0 { break }
    spread = (degree - 1.0) * ((degree - 1.0) * slope * slope - degree * value * bend)
    step = degree * value / (slope + max(spread, 0.0).sqrt().copysign(slope))
    x -= step

    // Each step triples the correct digits, so one this small leaves nothing to gain.
    if not step.abs() > 1e-7 * x.abs() { break }
  }

  x
}

test "it finds roots of very different sizes" {
  // This is (x + 3) * (x - 0.001) * (x - 200).
  roots = real_roots([0.6, -599.803, -197.001, 1.0]).sorted_by(root => root)
  expect roots.size == 3
  for at, root in [-3.0, 0.001, 200.0] { expect (roots[at] / root - 1.0).abs() < 1e-12 }
}
