// Certain bounds on how many values are above a limit, by the Chebyshev-Markov-Stieltjes
// inequalities. With one power they're Markov's, and with two they include Cantelli's.
//
// Take the step that's 0 below the limit and 1 above it. Choose some points, and take the lowest
// degree of polynomial that is tangent to the step at each of them, and is 1 at the limit itself.
// Rolle's theorem accounts for every zero of its derivative, so it never dips below the step, and
// its mean is an upper bound on the share of values above the limit. Making it 0 at the limit gives
// a lower bound. At an end of the range it need only meet the step, which saves a degree.
//
// That holds for any points. So plain floats choose them, and a poor choice only loosens the bound.
// The mean is then worked out with balls, so that rounding can't make the bound false.
import ./ball { Ball }
import ./moments { Moments, multiply_by_factor }
import ./roots { real_roots }

pub data CountBounds { at_least: Int, at_most: Int }

// Whether the count is at least this many, or none if the bounds allow both.
pub fn CountBounds.reaches(self, needed: Int) -> Bool? {
  if @at_least >= needed { true } else if @at_most < needed { false } else { none }
}

pub spec fn CountBounds.holds(self, count: Int) -> Bool { @at_least <= count <= @at_most }

// The same as reaches, except that bounds which have crossed say nothing.
pub spec fn CountBounds.settles(self, needed: Int) -> Bool? {
  if @at_least <= @at_most { @reaches(needed) } else { none }
}

// The ends of the range at which the polynomial meets the step.
table Ends | has_low: Bool | has_high: Bool {
  neither  | false         | false
  low      | true          | false
  high     | false         | true
  both     | true          | true
}

fn Ends.count(self) -> Int { Int(@has_low) + Int(@has_high) }

// Bounds the count above a limit, by the two inequalities that use exactly this many powers.
pub fn count_above(moments: Moments, count: Int, limit: F64, powers: Int) -> CountBounds {
  require 1 <= powers <= moments.trusted_powers()

  var bounds = CountBounds { at_least: 0, at_most: count }
  scaled_limit = limit.ldexp(-moments.exponent)
  total = Ball.rounded(F64(count))
  for ends in Ends.all {
    // Each tangent takes two powers, and each end takes one.
    if (powers - ends.count()) % 2 != 0 { continue }
    nodes = choose_nodes(moments, scaled_limit, powers, ends) else continue
    (lower, upper) = step_polynomial_means(moments.means[..=powers], nodes, scaled_limit)

    // A bound that isn't a number in the range of Int says nothing.
    if lower.times(total).lowest().ceil().to_int() is some(at_least) {
      bounds.at_least = max(bounds.at_least, at_least)
    }

    if upper.times(total).highest().floor().to_int() is some(at_most) {
      bounds.at_most = min(bounds.at_most, at_most)
    }
  }

  bounds
}

// Returns the points where the polynomial meets the step, in order, with each tangent listed twice.
// Returns none if the argument at the top of this file wouldn't hold for them.
fn choose_nodes(moments: Moments, limit: F64, powers: Int, ends: Ends) -> List<F64>? {
  require ends.count() <= powers <= moments.trusted_powers(), (powers - ends.count()) % 2 == 0

  claim if result is some(nodes) { nodes.size == powers + 1 }
  claim if result is some(nodes) { suit_the_step(nodes, limit, ends, moments.low, moments.high) }

  var weighted = copy moments.means[..=powers]
  if ends.has_low { multiply_by_factor(edit weighted, Ball.exact(moments.low)) }
  if ends.has_high { multiply_by_factor(edit weighted, Ball.exact(moments.high)) }

  var inner = real_roots(kernel_polynomial(weighted, limit))
  inner.push(limit)
  if inner.any(point => not point.is_finite()) { return none }
  inner.sort_by(point => point)
  prove inner.count(each => each == limit) > 0

  var nodes = List<F64>()
  nodes.reserve(powers + 1)
  if ends.has_low { nodes.push(moments.low) }
  for at, point in inner {
    spec limits = inner[..at].count(each => each == limit)

    invariant nodes.size == Int(ends.has_low) + 2 * at - limits
    invariant limits == 0 or (limits == 1 and nodes.size > 0 and nodes[nodes.size - 1] >= limit)
    invariant limits == 0 or any place in Int(ends.has_low)..nodes.size { nodes[place] == limit }

    // The low end stays first, and what follows it is in order.
    invariant not ends.has_low or identical(nodes[0], moments.low)
    invariant are_listed_rightly(nodes, limit, ends.has_low, false)

    if nodes.last() is some(last) and not last < point { return none }
    nodes.push(point)
    if point != limit { nodes.push(point) }
  }

  if ends.has_high {
    if not nodes[nodes.size - 1] < moments.high { return none }
    nodes.push(moments.high)
  }

  nodes
}

// Whether the nodes are as the argument at the top of this file needs them.
spec fn suit_the_step(nodes: [F64], limit: F64, ends: Ends, low: F64, high: F64) -> Bool {
  (any at in Int(ends.has_low)..nodes.size - Int(ends.has_high) { nodes[at] == limit })
    and (not ends.has_low or nodes.first() == low)
    and (not ends.has_high or nodes.last() == high)
    and are_listed_rightly(nodes, limit, ends.has_low, ends.has_high)
}

// Whether they're in order, with the limit and the ends listed once, and every other point twice.
spec fn are_listed_rightly(nodes: [F64], limit: F64, has_low: Bool, has_high: Bool) -> Bool {
  (every at in 1..nodes.size { nodes[at - 1] <= nodes[at] }) and every at, node in nodes {
    is_single = node == limit or (has_low and at == 0) or (has_high and at == nodes.size - 1)
    is_second = at > 0 and nodes[at - 1] == node
    is_first = at + 1 < nodes.size and nodes[at + 1] == node
    if is_single { not is_first and not is_second } else { is_first != is_second }
  }
}

// The best places for the tangents are the roots of the sum of p(x) * p(limit) / mean(p^2), over
// the orthogonal polynomials p that the means define. Returns a multiple of that sum's
// coefficients. It never divides by the last mean(p^2), which is 0 if there are few different
// values. The roots are then those values, and the bounds are exact.
fn kernel_polynomial(means: [Ball], limit: F64) -> List<F64> {
  require means.size % 2 == 1

  claim result.size == means.size / 2 + 1

  degree = means.size / 2
  var current = List.filled(degree + 1, 0.0), previous = copy current
  current[0] = 1.0

  var kernel = copy current, norm = means[0].middle, norm_ratio = 0.0
  for j in 0..degree {
    shift = mean_of(current[..=j], means[j + 1..]) / norm + if j > 0 { current[j - 1] } else { 0.0 }
    for k in 0..=j + 1 {
      raised = if k > 0 { current[k - 1] } else { 0.0 }
      previous[k] = raised - shift * current[k] - norm_ratio * previous[k]
    }

    swap(edit current, edit previous)
    next_norm = mean_of(current[..=j + 1], means[j + 1..])
    norm_ratio = next_norm / norm
    norm = next_norm

    var at_limit = 0.0
    for coefficient in reverse current { at_limit = at_limit * limit + coefficient }
    for k in 0..=degree { kernel[k] = at_limit * current[k] + norm_ratio * kernel[k] }
  }

  kernel
}

fn mean_of(coefficients: [F64], means: [Ball]) -> F64 {
  require coefficients.size <= means.size

  var total = 0.0
  for k, coefficient in coefficients { total += coefficient * means[k].middle }
  total
}

// Returns the means of the polynomials below and above the step, by Newton's divided differences.
fn step_polynomial_means(means: [Ball], nodes: [F64], limit: F64) -> (Ball, Ball) {
  require means.size == nodes.size

  // The limit and the ends may have been rounded when they were scaled, or be logarithms that are
  // up to a step off. The means that come out hold for any points in these balls, so for the true
  // ones too. A point that may be on the other side of the limit makes them unknown.
  points = nodes.map(node => Ball.rounded(node))
  var lower = nodes.map(node => Ball.exact(if node > limit { 1.0 } else { 0.0 }))
  var upper = nodes.map(node => Ball.exact(if node >= limit { 1.0 } else { 0.0 }))
  for order in 1..nodes.size {
    for at in reverse order..nodes.size {
      if nodes[at - order] > limit or nodes[at] < limit {
        // The step is flat over these nodes, which is also how a tangent gets its slope.
        (lower[at], upper[at]) = (Ball.exact(0.0), Ball.exact(0.0))
      } else {
        span = points[at].minus(points[at - order])
        lower[at] = lower[at].minus(lower[at - 1]).over(span)
        upper[at] = upper[at].minus(upper[at - 1]).over(span)
      }
    }
  }

  var products = copy means, lower_mean = Ball.exact(0.0), upper_mean = Ball.exact(0.0)
  for at, point in points {
    lower_mean = lower_mean.plus(lower[at].times(products[0]))
    upper_mean = upper_mean.plus(upper[at].times(products[0]))
    multiply_by_factor(edit products, point)
  }

  (lower_mean, upper_mean)
}
