# Notes

## Open questions about the spec
None.

## Rules that must always hold
These go for both kinds of summary, plain and long-tail. They're about the values as I gave them, however their logarithms round.

1. My count, my smallest value and my largest value are exact, however the summaries were merged.
2. A certain answer or bound is never wrong, even after rounding. That's for bytes that are as they were saved: they have no checksum, and keeping them intact is the job of whatever stores them.
3. A higher percentile is never estimated below a lower one, and no estimated percentile is outside the range of my values. A higher limit never gets a higher estimate of the count or the share above it, and that count is from 0 to the count of all my values.
4. An answer that rests on the fitted curve is labeled as an estimate, and the curve is only fitted when nothing cheaper settles the question.
5. If no curve was found that matches the sums, I'm told so, and get no guess.
6. A power that rounding has spoiled is never used.
7. A percentile that's my smallest or largest value is given exactly, however my summaries were merged. Only summaries that were saved before copies were counted are let off.
8. No call panics, even on a summary that was read from damaged bytes.
9. An estimate is never one that the same summary's certain answers rule out, apart from the blur of rounding. Rule 3 holds even within that blur.
10. Zeros never change what a long-tail summary knows about my other values: its trusted powers, its bounds on the count above a limit of zero or more, its estimate of that count, and its estimate of the value that's a given number of places from the top.
11. A long-tail summary also gives its smallest value above zero exactly, as a percentile, and the count above any limit up to and including that value, as bounds or as an estimate.
12. One kind is never merged into the other, and the saved bytes of one never open as the other, even if it's empty.
13. Where a summary's fit succeeds, it gives the same estimates as that curve.
14. Extra copies of an extreme don't bend the estimates of my other values, apart from rounding and from keeping to the certain answers. In a long-tail summary, the smallest value above zero is an extreme. Only copies that weren't counted are let off, and a pile whose rounding spoils every power for the other values.

## Other rules
- A percentile is by nearest rank, with no interpolation. "Exceeds" means strictly greater.
- A failed fit isn't retried with fewer powers, unless the caller asks. Nor is it retried with the extra copies of the extremes put back, since that would bend the estimates.
- "Smoothest" means the most entropy, between the smallest and the largest value. For a long-tail summary, that's on the scale of logarithms, from the smallest value above zero.
- A long-tail summary refuses a value below zero with `:negative`, and minus infinity with `:not_finite`, as a plain one does. A list fails for its first bad value. Minus zero comes back as zero.
- `:negative` isn't a case of `Problem`, since a new case would break programs that match all of them.
- A power is dropped, with all those above it, once the worst case of its rounding passes 0.0001 on a scale from -1 to 1. The rounding of the logarithms counts toward that.
- A power is spoiled for the values outside the piles by the same limit, on their own means. A curve's `powers`, and the number in `:no_match`, are those that were really used.
- Of the copies of an extreme that were counted, one stays in the fit, even if a merge with an old summary has added others that weren't.
- The worst case of the rounding grows with the longest chain of additions, so a tree of merges can keep more powers than merging one at a time. The order of merges can change an estimate or a method, but never makes a firm answer wrong.
- With no trusted power, a fit fails with `:no_trusted_powers`, and doesn't guess a flat curve, so the only percentiles that are given are the extremes. They also still answer the questions that they settle. If all the values are the same, no power is trusted or needed, and the fit is that value. The same goes for a long-tail summary's values above zero, or if it has only zeros. Different values whose logarithms round to the same float aren't the same.
- The estimated count above a limit is the number of ranks whose estimated values are above it, so it never disagrees with an estimated percentile. The estimated share is that count divided by the count of all the values, zeros too.
- A summary estimates a count or a share with no fit if its bounds on the count are exact. The exception is a limit in the blur of rounding, where the exact count could put the estimates out of order. That isn't taken as settled, so it needs a curve.
- The 0th percentile is the smallest value.
- An empty summary has no extremes, and `exceeds`, `share_above`, `estimate_share_above`, `estimate_percentile` and `fit` fail with `:empty`. Its `count_above` and `estimate_count_above` are 0.
- A bound on a share is rounded outward to the closest float, so `at_least` and `at_most` differ if the share isn't a float itself, even when the count is exact.
- A limit may be infinite. One that's NaN fails with `:limit_is_nan`, unless the call fails with `:empty`.
- If a damaged summary's bounds contradict each other, the call fails with `:inconsistent`. An estimate doesn't fail for that, and takes such a limit as unsettled.
- An estimate's last digits needn't be kept from one version to the next.
- A summary isn't to be made smaller if that would break programs that save it. A long-tail summary takes at most 200 bytes, in memory or saved.
