# Reviews

## 2027-01-09, at 3a57de8
**No bug found.**

### What I tried
- 96,000 drawn sets of 2 to 25,000 values, in 16 shapes: latencies, timeouts, whole numbers, ties, zeros, and huge, subnormal and barely different values. Each was merged in groups, saved, reopened and asked about 20 limits, at and beside its own values. Both kinds were tried, unless a value was negative. No count, extreme, bound or certain answer was wrong, no estimated count rose with the limit, and no fit took over 21 ms.
- 128,000 sets with at most nine different values, to compare estimates with certain answers. The widest miss was about 0.00004 of the range.
- Counts of up to 9 × 10^18 and a merge that overflows, bytes that were cut short at every length, each single flipped bit, and a summary that the first version saved.
- README.md's two examples, from a program that added the package, and the two benchmarks that time single calls.

### For the owner to decide
README.md or NOTES.md allows each of these, but each could mislead a user. The worst come first. "The tail" is -100 × ln((k - 0.5) / 10,000), for k from 1 to 10,000.

1. **A pile of zeros halves a `Summary`'s estimated count in the tail.** The tail has 498 values above 300, and the estimate is 496. With 90,000 zeros added, it's 237. A `LongTailSummary` gives 495 either way. README.md lists what's exact about such a pile, but not what it costs the other estimates. Should a `Summary` leave the copies of its extremes out of the fit?
2. **One far outlier can make an estimated count useless, and the call doesn't show it.** Of 1 to 1,000 and 10^12, 11 are above 990.5. A `Summary` estimates 505, and a `LongTailSummary` 44. With 10^19 as the outlier, a `Summary` estimates that 1,000 are above 1,000.5, and one is. The bounds, 1 to 1,000, do show it.
3. **An old summary counts its zeros as above zero.** For 900 zeros and 1 to 100, as the first version saved them, `estimate_count_above(0.0)` is 999, and the truth is 100. README.md only says that such a pile "may be estimated as slightly above 0".
4. **A limit that equals a repeated value splits the pile.** Of one 100, 9,998 values of 250 and one 400, one is above 250. The two kinds estimate 5,000 and 4,999. At 250.5 both give 1, as README.md advises, but targets are usually whole numbers.
5. **An estimated count can contradict exact bounds, on ordinary values.** For a `Summary` of 22, 32, 52 and 30,000, `count_above(51.5)` is 2 to 2, and `estimate_count_above(51.5)` is 1. The 75th percentile certainly exceeds 51.5, and is estimated as 51.49. That's the blur of rounding, which one timeout makes wide enough to reach a limit between two whole numbers.
6. **Damaged bytes can give wrong bounds.** Of the 1,080 single bits that can be flipped in a saved `Summary` of 1 to 1,000, 793 leave bytes that open. After 16 of those, `count_above` missed the true count at 100.5, 500.5 or 900.5, and didn't fail. Nothing that was cut short opened.
7. **A fit can fail for a few repeated latencies and a timeout.** A `Summary` of 492 × 3, 178 × 7, 998 × 38, 399 × 39, 819 × 47, 578 × 49, 622 × 52, 903 × 53 and 891 × 30,000 finds no curve, and says so. That happened for 2 of the 128,000 sets, and never for a `LongTailSummary`.

## 2027-01-09, at 17a8e08
**No bug found.** This review looked where the one above didn't: at large counts, units, fewer powers and real older versions.

### What I tried
All of it went through a calling program, and answers were compared with the values themselves.
- 12,000 sets of up to 5 × 10^10 values, in nine shapes and four units, most with a few rare outliers. Each was merged into itself, saved in a list, reopened, and fitted to each number of powers from 1 to 10. No bound or certain answer was wrong, no estimated count rose, no fit failed, and no call took over 30 ms.
- 89,000 small or spiky sets, fitted to ten powers and to four, as both kinds. None failed.
- 6,000 sets of uneven piles, some symmetric about 0 or, by ratio, about 1, to look for a wide blur. The widest miss was under 0.0003 of the range. One was over 0.0001, which is more than README.md's 0.00003 and within what the tests allow.
- 2,000 sets against builds of older commits. The bytes and answers were the same as before the last ticket (89bd3a9). Summaries that the first version (c556934) saved inside a caller's own record opened, merged with new ones, and gave right bounds and certain answers. That version refused new bytes, and each kind refused the other's.
- Up to 10^8 values added one at a time, one set of latencies in units from 10^-200 to 10^305, a development build against an optimized one, the demo and bench/report.stet.

### For the owner to decide
README.md or NOTES.md allows each of these. Every inaccurate answer was labeled as an estimate, and was inside its bounds. The worst come first.

1. **A `LongTailSummary` that's fed one value at a time can lose nearly all of a slow tail.** Take 20 + (k mod 50) ms for k from 0 to 979, and 300, 305, … 395 ms, and repeat them 10,000 times. Of those ten million, 200,000 are over 250 ms, and the 99th percentile is 345 ms. In nanoseconds, "at most 1% over 250 ms" looks met when it isn't:

   | Summary | Powers | Estimated count | Is p99 over 250 ms? |
   |-|-|-|-|
   | long-tail, in ns, by `add` | 2 | 10,000 | no, as an estimate |
   | long-tail, in ns, merged in groups of 1,000 | 4 | 163,753 | yes, as an estimate |
   | long-tail, in ms, by `add` | 4 | 163,753 | yes, as an estimate |
   | long-tail, in ms, merged in groups of 1,000 | 7 | 195,159 | yes, certainly |
   | plain, in either unit, by `add` | 8 | 199,480 | yes, certainly |

   README.md recommends this kind for latencies. It says that the unit costs powers, but only NOTES.md says that a long chain of additions does, and neither says what losing them costs. Should README.md warn of it, or should an estimate from so few powers say so?
2. **One slow request can turn the verdict on a target, either way.** It takes no outlier as far as those of gap 2 above.
   - With 10,000 each of 1 to 100, none is above 100.5. Add one 30,000, and a `Summary` estimates that 30,384 are, and a `LongTailSummary` 19,195. Both then estimate that the 99th percentile exceeds 100.5.
   - Of 10,000 evenly spaced quantiles of a log-normal with a median of 50 and a sigma of 0.7, 107 are above 250, and a `Summary` estimates 113. Add one 300,000, and it estimates 46, and that the 99th percentile no longer exceeds 250. A `LongTailSummary` estimates 107.
3. **Estimating a count for each small group is about 90 times as slow as bounding it, even though most of the bounds are exact.** For 3,000 groups of 20 whole latencies and a limit of 250.5, a `Summary`'s `count_above` averaged 5 µs, and was exact for three groups in four. `estimate_count_above` gave those same counts, and averaged 0.46 ms. For a million groups, that comes to nearly 8 minutes against 5 seconds. README.md gives the times, but doesn't suggest trying `count_above` first.
4. **Values that differ only by rounding have no median.** For 0.3, 0.3, 0.3, 0.1 + 0.2 and 0.7 - 0.4, both kinds fail with `:no_trusted_powers`, though the extremes fix the median to 15 digits. Five values of exactly 0.3 need no power.
