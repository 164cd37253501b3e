// Chooses what a curve has to match, and fits it.
part of scaled

internal fn ScaledSummary.fit(self, most_powers: Powers) -> Curve fails Problem {
  if @summary.count == 0 { fail :empty }
  if @summary.lowest() == @summary.highest() { return Curve.point(self) }

  Targets { means, left_out } = @targets(most_powers)
  if means.is_empty() { fail :fit_failed(:no_trusted_powers) }

  histogram = entropy.fit(means) else fail :fit_failed(:no_match(means.size))
  Curve.stretch(histogram, means.size, left_out, self)
}

// What a curve has to match: means[k] is the mean of T(k + 1) over the values that aren't left out.
internal data Targets { means: List<Ball>, left_out: Piles }

internal fn ScaledSummary.targets(self, most_powers: Powers) -> Targets {
  require @summary.lowest() < @summary.highest()

  // It uses no power that the summary doesn't trust, and a pile never costs it its last one.
  spec allowed = min(@trusted_powers(), most_powers)
  claim min(allowed, 1) <= result.means.size <= allowed

  // Nor does it use one that a pile has spoiled for the other values.
  claim every mean in result.means { 0.0 <= mean.radius <= 0.0001 }

  // All but one of each extreme's counted copies are left out, unless that leaves no power.
  spec extra = @summary.all_but_one_copy()
  claim result.left_out
    == if Moments.of(@sums(), extra).trusted_powers() > 0 { extra } else { no_piles }

  // With none left out, it's the whole summary that's fitted.
  claim if result.left_out == no_piles {
    identical(result.means, @moments().chebyshev[1..=allowed])
  }

  whole = @moments()
  powers = min(whole.trusted_powers(), most_powers)
  piles = @summary.extra_copies()
  if piles != no_piles {
    others = Moments.of(@sums(), left_out: piles)
    if others.trusted_powers() > 0 {
      means = others.chebyshev[1..=min(others.trusted_powers(), powers)]
      return Targets { means, left_out: piles }
    }
  }

  Targets { means: whole.chebyshev[1..=powers], left_out: no_piles }
}
