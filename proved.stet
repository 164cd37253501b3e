// The plan of the proofs. Users can't import this file.
//
// A rule about one call is a claim on that call. A rule about several calls, or about the values
// that were summarized, is a law. Each of these files has the laws for one heading of README.md's
// "What's proved", below the sentences that they prove. Where each kind needs its own law, the
// second begins with long_tail_.
part proofs/counts_and_extremes
part proofs/certain_answers
part proofs/estimated_percentiles
part proofs/estimated_counts
part proofs/zeros

// The other headings need no laws, and README.md names the functions that claim them.
//
// The terms that claims and laws use are in specs/, and the steps toward them in proofs/lemmas/.
// Most of those files are parts of the module that they're named for, to see its private names.
// proofs/found/ is where `stet prove` saves long searches.
part specs/values, proofs/lemmas/values, proofs/lemmas/counts

import ./curve { counts_are_of_estimates, ranks_are_in_order }
import ./long_tail { LongTailSummary, above_zero, only_positives_are_appended }
import ./numerics/additions { Additions }
import ./powersums {
  Answer, CountBounds, Curve, Percent, Powers, ShareBounds, Summary, extremes_bound_the_count,
  extremes_give_the_count,
}
import ./scaled {
  ScaledSummary, guesses_keep_their_order, known_extremes_are_certain,
  results_keep_to_certain_answers, results_only_pass_what_is_ruled_out,
}
import ./shared/rank { Rank, rank_of }
import ./shared/share { is_at_least, is_at_most }
