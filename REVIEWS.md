# Reviews

## 2027-01-09, at 3a57de8
**No bug found.**

### What I tried
- 96,000 drawn sets of 2 to 25,000 values, in 16 shapes: latencies, timeouts, whole numbers, ties, zeros, and huge, subnormal and barely different values. Each was merged in groups, saved, reopened and asked about 20 limits, at and beside its own values. Both kinds were tried, unless a value was negative. No count, extreme, bound or certain answer was wrong, no estimated count rose with the limit, and no fit took over 21 ms.
- 128,000 sets with at most nine different values, to compare estimates with certain answers. The widest miss was about 0.00004 of the range.
- Counts of up to 9 × 10^18 and a merge that overflows, bytes that were cut short at every length, each single flipped bit, and a summary that the first version saved.
- README.md's two examples, from a program that added the package, and the two benchmarks that time single calls.

### For the owner to decide
README.md or NOTES.md allows each of these, but each could mislead a user. The worst come first. "The tail" is -100 × ln((k - 0.5) / 10,000), for k from 1 to 10,000.

1. **A pile of zeros halves a `Summary`'s estimated count in the tail.** The tail has 498 values above 300, and the estimate is 496. With 90,000 zeros added, it's 237. A `LongTailSummary` gives 495 either way. README.md lists what's exact about such a pile, but not what it costs the other estimates. Should a `Summary` leave the copies of its extremes out of the fit?
2. **One far outlier can make an estimated count useless, and the call doesn't show it.** Of 1 to 1,000 and 10^12, 11 are above 990.5. A `Summary` estimates 505, and a `LongTailSummary` 44. With 10^19 as the outlier, a `Summary` estimates that 1,000 are above 1,000.5, and one is. The bounds, 1 to 1,000, do show it.
3. **An old summary counts its zeros as above zero.** For 900 zeros and 1 to 100, as the first version saved them, `estimate_count_above(0.0)` is 999, and the truth is 100. README.md only says that such a pile "may be estimated as slightly above 0".
4. **A limit that equals a repeated value splits the pile.** Of one 100, 9,998 values of 250 and one 400, one is above 250. The two kinds estimate 5,000 and 4,999. At 250.5 both give 1, as README.md advises, but targets are usually whole numbers.
5. **An estimated count can contradict exact bounds, on ordinary values.** For a `Summary` of 22, 32, 52 and 30,000, `count_above(51.5)` is 2 to 2, and `estimate_count_above(51.5)` is 1. The 75th percentile certainly exceeds 51.5, and is estimated as 51.49. That's the blur of rounding, which one timeout makes wide enough to reach a limit between two whole numbers.
6. **Damaged bytes can give wrong bounds.** Of the 1,080 single bits that can be flipped in a saved `Summary` of 1 to 1,000, 793 leave bytes that open. After 16 of those, `count_above` missed the true count at 100.5, 500.5 or 900.5, and didn't fail. Nothing that was cut short opened.
7. **A fit can fail for a few repeated latencies and a timeout.** A `Summary` of 492 × 3, 178 × 7, 998 × 38, 399 × 39, 819 × 47, 578 × 49, 622 × 52, 903 × 53 and 891 × 30,000 finds no curve, and says so. That happened for 2 of the 128,000 sets, and never for a `LongTailSummary`.
