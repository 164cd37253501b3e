// What both kinds of summary share: all that's worked out from the sums. Users can't import it.
part shared/certain, shared/estimates, shared/allowed, shared/fit
part specs/scaled, proofs/lemmas/scaled, proofs/lemmas/allowed

import ./numerics/ball { Ball }
import ./numerics/entropy
import ./numerics/inequalities
import ./numerics/moments { Moments, Piles, Sums, no_piles }
import ./numerics/places { Place, float_at, middle_of, place_of, places_are_in_order }
import ./numerics/scale { Scale }
import ./powersums { Answer, CountBounds, Curve, Powers, Problem, Summary, max_powers }
import ./shared/rank { Rank }

// A summary, and the scale that its sums are on. A Summary gives one by `linear()`, and a
// LongTailSummary by `logarithmic()`. Values and limits are in the user's units on either scale.
pub data ScaledSummary { summary: read Summary, scale: Scale }

internal fn ScaledSummary.trusted_powers(self) -> Int {
  claim 0 <= result <= max_powers and every k in 0..result { @sums().powers[k].is_finite() }

  if @summary.count == 0 { 0 } else { @moments().trusted_powers() }
}

internal fn ScaledSummary.moments(self) -> Moments {
  require @summary.count > 0

  Moments.of(@sums())
}

fn ScaledSummary.sums(self) -> Sums { @summary.sums_on(@scale) }
