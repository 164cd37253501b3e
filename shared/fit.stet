// Chooses what a curve has to match, and fits it.
part of scaled

// The count is of all the values, with any zeros that the summary doesn't count.
internal fn ScaledSummary.fit(self, count: Int, most_powers: Powers) -> Curve fails Problem {
  proved require count == 0 or @summary.can_be_padded_to(count)

  if count == 0 { fail :empty }
  if @summary.min() == @summary.max() { return Curve.point(self, count) }

  plan = @plan_fit(most_powers) else fail :fit_failed(:no_trusted_powers)
  histogram = entropy.fit(plan.targets) else fail :fit_failed(:no_match(plan.targets.size))
  Curve.stretch(histogram, plan, self, count)
}

// What a curve has to match. targets[k] is the mean of T(k + 1) over the values not left out.
internal data FitPlan { targets: List<Ball>, left_out: Piles }

// It's none if no power is trusted.
internal fn ScaledSummary.plan_fit(self, most_powers: Powers) -> FitPlan? {
  require @summary.lowest() < @summary.highest()

  claim (result is none) == (@trusted_powers() == 0)

  // It uses no power that the summary doesn't trust, and a pile never costs it its last one.
  spec allowed = min(@trusted_powers(), most_powers)
  claim if result is some(plan) { 1 <= plan.targets.size <= allowed }

  // Nor does it use one that a pile has spoiled for the other values.
  claim if result is some(plan) {
    every mean in plan.targets { 0.0 <= mean.radius <= 0.0001 }
  }

  // All but one of each extreme's counted copies are left out, unless that leaves no power.
  spec extra = @summary.all_but_one_copy()
  claim if result is some(plan) {
    plan.left_out == if Moments.of(@sums(), extra).trusted_powers() > 0 { extra } else { no_piles }
  }

  // With none left out, it's the whole summary that's fitted.
  claim if result is some(plan) and plan.left_out == no_piles {
    identical(plan.targets, @moments().chebyshev[1..=allowed])
  }

  whole = @moments()
  if whole.trusted_powers() == 0 { return none }

  powers = min(whole.trusted_powers(), most_powers)
  piles = @summary.extra_copies()
  if piles != no_piles {
    others = Moments.of(@sums(), left_out: piles)
    if others.trusted_powers() > 0 {
      targets = others.chebyshev[1..=min(others.trusted_powers(), powers)]
      return FitPlan { targets, left_out: piles }
    }
  }

  FitPlan { targets: whole.chebyshev[1..=powers], left_out: no_piles }
}
