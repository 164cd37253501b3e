// The terms that claims about a Curve use. None of this is built.
part of curve

spec fn are_in_order(knots: [Knot]) -> Bool {
  (every knot in knots { 0.0 <= knot.part <= 1.0 and 0.0 <= knot.share <= 1.0 })
    and every at in 1..knots.size {
      knots[at - 1].part <= knots[at].part and knots[at - 1].share <= knots[at].share
    }
}
