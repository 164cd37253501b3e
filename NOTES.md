# Notes

## Open questions about the spec
None.

## Rules that must always hold
These go for both kinds of summary, plain and long-tail. They're about the values as I gave them, however their logarithms round. The extremes are my smallest and my largest value, and in a long-tail summary also the smallest above zero.

1. My count and my extremes are exact, however the summaries were merged. So is a percentile that's an extreme, unless a summary was saved before copies were counted.
2. A certain answer or bound is never wrong, even after rounding. That's for bytes that are as they were saved: they have no checksum, and keeping them intact is the job of whatever stores them.
3. A higher percentile is never estimated below a lower one, and no estimated percentile is outside the range of my values. A higher limit never gets a higher estimate of the count or the share above it, and that count is from 0 to the count of all my values.
4. An estimate is never one that the same summary's certain answers rule out, apart from the blur of rounding. Rule 3 holds even within that blur.
5. A curve is only fitted when nothing cheaper settles the question, and an answer that rests on it is labeled as an estimate.
6. Where a summary's fit succeeds, it gives the same estimates as that curve. If no curve was found that matches the sums, I'm told so, and get no guess.
7. A power that rounding has spoiled is never used.
8. Extra copies of an extreme don't bend the estimates of my other values, apart from rounding and from keeping to the certain answers. Only copies that weren't counted are let off, and a pile whose rounding spoils every power for the other values.
9. Zeros never change what a long-tail summary knows about my other values: its trusted powers, its bounds on the count above a limit of zero or more, its estimate of that count, and its estimate of the value that's a given number of places from the top.
10. A long-tail summary gives the count above any limit up to and including its smallest value above zero exactly, as bounds or as an estimate.
11. One kind is never merged into the other, and the saved bytes of one never open as the other, even if it's empty.
12. No call panics, even on a summary that was read from damaged bytes.

## Other rules
- The 0th percentile is the smallest value.
- An empty summary has no extremes, and `exceeds`, `share_above`, `estimate_share_above`, `estimate_percentile` and `fit` fail with `:empty`. Its `count_above` and `estimate_count_above` are 0.
- A limit may be infinite. One that's NaN fails with `:limit_is_nan`, unless the call fails with `:empty`.
- A list fails for its first bad value. A long-tail summary refuses minus infinity with `:not_finite`, and gives minus zero back as zero.
- A bound on a share is rounded outward to the closest float, so `at_least` and `at_most` differ if the share isn't a float itself, even when the count is exact.
- "Smoothest" means the most entropy, between the extremes.
- The limit of 0.0001 on a power's rounding is for the worst case, on a scale from -1 to 1. The rounding of the logarithms counts toward it.
- The order of merges can change an estimate, or the method that answers a question.
- With no trusted power, a fit fails with `:no_trusted_powers`, and doesn't guess a flat curve. But if all the values are the same, no power is trusted or needed, and the fit is that value. Different values whose logarithms round to the same float aren't the same.
- A failed fit isn't retried with fewer powers, unless the caller asks. Nor is it retried with the extra copies of the extremes put back, since that would bend the estimates. The number in `:no_match` is that of the powers that were really used.
- If a damaged summary's bounds contradict each other, the call fails with `:inconsistent`. An estimate doesn't fail for that, and takes such a limit as unsettled.
- An estimate's last digits needn't be kept from one version to the next.
