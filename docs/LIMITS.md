# Limits, and what to do about them
Certain answers and bounds stay right through all of these limits. [README.md](../README.md) says what's proved and what's only tested.

## A long run of adds can lose a slow tail
**A `LongTailSummary` can lose a slow tail, if it has a long run of adds or merges and its unit makes the numbers large.** Each of those adds to the rounding, and it drops the powers that are spoiled. Take ten million latencies, 98% of them from 20 to 69 ms and the rest from 300 to 395 ms. So 200,000 are over 250 ms, and so is the 99th percentile:

| Unit | How they were summarized | `trusted_powers()` | Estimated count over 250 ms | Is p99 over 250 ms? |
|-|-|-|-|-|
| ns | One at a time | 2 | 12,256 | **no**, as an estimate |
| ns | A thousand at a time, and merged | 4 | 163,634 | yes, as an estimate |
| ms | One at a time | 4 | 163,634 | yes, as an estimate |
| ms | A thousand at a time, and merged | 7 | 196,221 | yes, certainly |
| ms | The same, but merged a hundred at a time, and then again | 8 | 198,801 | yes, certainly |

- **To tell,** call `trusted_powers()`, and distrust an estimate of a tail if it's about four or fewer. The bounds stay right, and show it too: in the first row, `count_above` gives 10,000 to 641,487.
- **To avoid it,** choose a unit that brings the values near to 1, summarize them in groups, and merge those in a tree. `of` on one long list is as long a run as `add`, and so is merging many summaries into one total. If the values span only an order of magnitude or two, as these do, a `Summary` may do better: one at a time in nanoseconds, it keeps eight powers, and is certain of the answer.

## Values that are close together keep fewer powers
**In a `Summary`, keep values near zero, compared with their spread.** A thousand values from 0 to 1 keep all ten powers. From 10 to 11 they keep four, and from 1,000 to 1,001 two. So subtract the same constant from every value, such as the start of the day from a timestamp.

**In a `LongTailSummary`, values that are close together compared with their size keep fewer powers still, or none.** A thousand values from 1 to 1,000 keep all ten. From 1,000 to 2,000 they keep four, where a `Summary` keeps eight. From 1,000 to 1,001 they keep one, and from 10^9 to 10^9 + 1 none, so a fit fails. A unit that brings the values nearer to 1 keeps more: the sizes in README.md's example keep eight powers, and six if each is multiplied by a million.

## Far values and tails
**If values span many orders of magnitude, use a `LongTailSummary`,** and mind its limits above. On smooth data an estimate is typically within a percentile of the truth. But a curve can't show detail that's much finer than the range, so one very far outlier can leave a `Summary`'s middle estimates no better than the certain bounds: for 1 to 100 and 10^12, the median is 51 and is estimated as 100.

**One far value can throw off an estimated count, and turn an estimated answer, in either kind.** Of 10,000 each of 1 to 100, and one 30,000, only one value is above 100.5. A `Summary` estimates that about 31,000 are, and a `LongTailSummary` about 20,000, and both estimate that the 99th percentile exceeds 100.5. The bounds show how much is unknown: `count_above` gives 1 to about 110,000. So check them before you act on an `:estimate`.

**An estimated count is least accurate far out in a tail.** Of ten million latencies, 6,301 were over 250 ms and 152 were over 400 ms. A `Summary` estimated 5,647 and 270, and a `LongTailSummary` 6,361 and 155.

## The blur of rounding
If a percentile certainly exceeds a limit, its estimate is above that limit. If it certainly doesn't, its estimate is at or below it. Where the certain answers rule out the curve's value, the estimate is the nearest value that they allow. A curve goes by all that its summary knew when it was fitted, however few powers it was fitted to. If the fit fails, there's no guess from the bounds alone.

**Rounding can blur where the certain answers begin,** so that one limit is settled and a safer one isn't. An estimate may miss by that blur, but never passes a limit that's settled along with every safer one, and the order of the estimates never gives way. Nearly all estimates are within a millionth of the range of what the certain answers allow, and the widest miss found was between 0.0001 and 0.0003 of it. Beside a far outlier, a miss has come to nearly 1% of the estimate itself.

**A long-tail summary's blur is a part of the range of its logarithms,** so a miss is a ratio. Misses of up to 0.3% of the estimate itself have been seen.

**An estimated count is the number of ranks whose estimated values are above the limit.** So it never disagrees with an estimated percentile, never rises with the limit, and keeps within the bounds from `count_above`, apart from the same blur. For a limit in that blur, a summary fits a curve even if the bounds are exact, and may give a count outside them, since the order comes first. That's rare, and moving the limit by a millionth of the range has mended each case that was found.

## Values that pile up on an extreme
Waits are often zero, and latencies often equal the timeout. A summary counts the copies of its smallest and its largest value, so:
- A percentile that equals either is estimated as exactly that value, and whether it exceeds a limit is answered by `:extremes`. The summary does both even if no power is trusted and there's no curve.
- The count above the smallest value is exact. For any limit from there to just below the largest, the bounds count every copy of the largest as above, and no copy of the smallest.
- In a `LongTailSummary`, the count is exact for any limit up to and including the smallest value above zero.
- Extra copies take their places in the ranks, and don't bend the curve. The other values are estimated as they would be if each extreme occurred once, apart from rounding and from keeping to the certain answers.

A value that's only near an extreme isn't a copy of it. Zero and minus zero are the same value. **Repeats of a value between the extremes are still only estimated,** so in a `Summary`, one value of -1 makes a pile of zeros inexact.

**A very large pile costs the other values powers, and in the end bends the curve after all.** Its rounding is in the same sums as theirs, and a power that it spoils for them isn't used, so a curve's `powers` can be fewer than `trusted_powers()`. If it spoils them all, the curve is fitted to all of the values, pile included, and nothing tells you so. That happens once the pile's size over the number of other values, times the longest run of adds or merges, reaches about 10^11, or sooner if the values are close together compared with their size. Here are 1 to 999, of which 499 are over 500.5, with a pile of 1,000s:

| Copies of 1,000 | The curve's powers | Others over 500.5, by a `Summary` | By a `LongTailSummary` |
|-|-|-|-|
| 1,000, added one at a time | 10 | 499 | 500 |
| 100,000, added one at a time | 6 | 499 | 498 |
| 10 million, added one at a time | 1 | 499 | 498 |
| 30 million, added one at a time | 5, with the pile | 699 | 560 |
| 2^25 (34 million), merged in pairs | 5 | 499 | 500 |
| 2^37, merged in pairs | 1 | 499 | 498 |
| 2^38, merged in pairs | 10, with the pile | 740 | 831 |

One power is enough for an even spread like that, but most shapes need more. So merge in a tree, and not in one long run. A pile of zeros rounds nothing, and has no such limit.

## Old summaries
**Summaries that were saved before copies were counted aren't exact about their piles.** They open and merge, and their certain answers and bounds are right. Their piles stay in the fit and bend the curve, so an old summary's estimates can differ from a new one's, and a pile of zeros may be estimated as slightly above 0. A merge with one is inexact in the same way at each extreme that occurs among the old values. A program that has the older package can't read the summaries that this one saves, so update readers first.

**An old summary counts its zeros as above zero,** since it can't tell a copy of its smallest value from a value just above it. For 900 zeros and 1 to 100, it estimates that 999 are above 0, where 100 are, and its bounds are 98 to 999. Ask instead about a limit between the pile and the next value that can occur, such as 0.5 for whole numbers. It estimates that 93 are above that.
