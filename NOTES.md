# Notes

## Open questions about the spec
1. **Should an estimate be kept within what the inequalities allow?** Today it's the curve's alone, so it can contradict a certain answer from the same summary.
   - For 1 to 100 and one value of 10^12, the median is estimated as 2,512, and certainly doesn't exceed 101. The curve only matches the sums to within a small part of the range, and here that's wider than the rest of the values.
   - For 37, 40, 42, 44, 50, 60, 66 and 69, the 75th percentile is estimated as 61.2, and certainly doesn't exceed 60.5. The inequalities know that counts are whole numbers, and a smooth curve doesn't.
   - The alternative is to move such an estimate to the nearest value that the bounds allow. It would no longer be the smoothest distribution's, and each estimate would need a search over the bounds, which could cost as much as a fit.
2. **Should saved bytes have a checksum?** Today they don't, so rule 2 only holds if storage keeps them intact. Of the 1,080 ways to flip one bit of a saved summary of 1,000 latencies, 30 opened and gave a wrong firm bound. A checksum would add a few bytes to each saved summary, and change the format again.

## Rules that must always hold
1. My count, my smallest value and my largest value are exact, however the summaries were merged.
2. A certain answer or bound is never wrong, even after rounding.
3. A higher percentile is never estimated below a lower one, and no estimate is outside the range of my values.
4. An answer that rests on the fitted curve is labeled as an estimate, and the curve is only fitted when nothing cheaper settles the question.
5. If no curve was found that matches the sums, I'm told so, and get no guess.
6. A power that rounding has spoiled is never used.
7. A percentile that's my smallest or largest value is given exactly, however my summaries were merged. Only summaries that were saved before copies were counted are let off.
8. No call panics, even on a summary that was read from damaged bytes.

## Other rules
- A percentile is by nearest rank, with no interpolation. "Exceeds" means strictly greater.
- A failed fit isn't retried with fewer powers, unless the caller asks. There are no sums of logarithms.
- "Smoothest" means the most entropy, between the smallest and the largest value.
- A power is dropped, with all those above it, once the worst case of its rounding passes 0.0001 on a scale from -1 to 1.
- That worst case grows with the longest chain of additions, so a tree of merges can keep more powers than merging one at a time. The order of merges can change an estimate or a method, but never makes a firm answer wrong.
- With no trusted power, a fit fails with `:no_trusted_powers`, and doesn't guess a flat curve, so the only percentiles that are given are the extremes. They also still answer the questions that they settle. If all the values are the same, no power is trusted or needed, and the fit is that value.
- The 0th percentile is the smallest value.
- An empty summary has no extremes, and `exceeds`, `share_above`, `estimate_percentile` and `fit` fail with `:empty`. Its `count_above` is 0.
- A bound on a share is rounded outward to the closest float, so `at_least` and `at_most` differ if the share isn't a float itself, even when the count is exact.
- A limit may be infinite. One that's NaN fails with `:limit_is_nan`.
- If a damaged summary's bounds contradict each other, the call fails with `:inconsistent`.
