# Notes

## Rules that must always hold
1. My count, my smallest value and my largest value are exact, however the summaries were merged.
2. A firm answer or bound is never wrong, even after rounding.
3. A higher percentile is never estimated below a lower one, and no estimate is outside the range of my values.
4. An answer that rests on the fitted curve is labeled as an estimate, and the curve is only fitted when nothing cheaper settles the question.
5. If no curve was found that matches the sums, I'm told so, and get no guess.
6. A power that rounding has spoiled is never used.
