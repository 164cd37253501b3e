# Size and speed
A `Summary` takes 136 bytes however many values it has seen, and a `LongTailSummary` takes 144.

These times are for one core of a shared machine with AVX-512, where they vary by half from run to run. With only AVX2, a fit takes a fifth longer, and gives the same answers. bench/main.stet and bench/long_tail.stet print most of them.

| Call | `Summary` | `LongTailSummary` |
|-|-|-|
| `of`, for each value | 5 ns | 12 ns, since each needs a logarithm |
| `merge` | 10 ns | 10 ns |
| `exceeds`, by the extremes | 20 ns | 20 ns |
| `exceeds`, by an inequality | 1 to 3 µs | 2 to 5 µs |
| `exceeds`, with a fit | 0.1 ms | 0.07 ms |
| `estimate_count_above`, by the extremes | under 10 ns | under 10 ns |
| `estimate_count_above`, to confirm bounds that the inequalities made exact | up to 1 ms | up to 1 ms |
| `estimate_count_above`, with a fit | 0.2 ms | 0.2 ms |
| A curve's `estimate_percentile` | 20 to 40 µs | 25 to 30 µs |
| The same, if the certain answers move it, as they often do in a small group | 0.5 ms | 0.3 ms |
| A curve's `estimate_count_above` | 0.1 ms | 0.2 ms |
| The same, if the certain answers move it | up to 1 ms | up to 1 ms |

- `Summary.of` is faster than calling `add` for each value, and `estimate_share_above` only adds a division to the count.
- **For many small groups, try `count_above` first.** For a group of 20 whole latencies it takes about 5 µs, and is exact three times in four. `estimate_count_above` takes about half a millisecond to give the same counts.
- **A summary doesn't remember its curve,** so each answer or estimate that needs one fits it again. To ask many questions, call `fit()` once and ask the curve.
- Spiky data takes about a millisecond to fit, and the slowest seen took about 30 ms. With damaged sums, a fit has taken over a second to fail.
- In the blur of rounding, an estimated count has to search the ranks. The slowest seen took 31 ms, for 2^62 values.

bench/report.stet keeps four million groups in 550 MB, and merges them into 5,000 rows, a fifth of which have timeouts. It takes about 0.7 s to summarize them, 0.07 s to merge them and 3.5 s to answer its questions. About three quarters of that last part is fits, and most of the rest is keeping estimates to the certain answers.
