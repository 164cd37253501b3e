// `exceeds` answers by the cheapest method that settles a question, and a certain answer is right.
import ../powersums { Answer, LongTailSummary, Percent, Problem, Summary }
import ./helpers { expect_right_answer, limits_around, true_percentile, whole_percent }
import ./kinds { merged }
import ./samples { Sample, Tailed, one_logarithm, one_to, over_k_squared, powers_of_ten }

fn ask_about_1_to_1000(percent: Percent, limit: F64) -> Answer {
  Summary.of(one_to(1000)).exceeds(percent, limit) catch problem { panic("{problem}") }
}

test ask_about_1_to_1000 {
  50, 0.5      => :extremes(true)
  50, 1000.0   => :extremes(false)
  0, 1.0       => :extremes(false)
  100, 999.9   => :extremes(true)
  99.95, 999.9 => :extremes(true)  // This percentile is the largest value.
  50, 1.0      => :extremes(true)  // Only one value is at the limit.
  50, 1.5      => :inequality(true)
  50, 200.0    => :inequality(true)
  50, 800.0    => :inequality(false)
  99, 900.0    => :inequality(true)
  50, 495.0    => :estimate(true)
  50, 505.0    => :estimate(false)
}

test "a question about a long tail is answered by the cheapest method that settles it" {
  summary = LongTailSummary.of(over_k_squared())
  expect summary.exceeds(50, 100.0) == :inequality(false)
  expect summary.exceeds(99, 100.0) == :inequality(true)
  expect summary.exceeds(50, 5.0) == :estimate(false)
  expect summary.exceeds(50, each(-F64.infinity(), -1.0, 0.0, 1.0)) == :extremes(true)
  expect summary.exceeds(50, each(1e8, F64.infinity())) == :extremes(false)
}

test "a certain answer is right, and any other is the curve's" (sample: Sample, percent: u8) {
  values = sample.values()
  summary = merged<Summary>(values)
  whole = Int(percent) % 101
  truth = true_percentile(values, whole)
  for limit in limits_around(truth, values[0]) {
    expect_right_answer(summary, whole_percent(whole), limit, truth)
  }
}

test "a long tail's certain answer is right, and any other is the curve's" (
  tailed: Tailed,
  percent: u8,
) {
  values = tailed.values()
  whole = Int(percent) % 101
  truth = true_percentile(values, whole)
  for limit in limits_around(truth, values[0]).list() + [values[0]] {
    expect_right_answer(merged<LongTailSummary>(values), whole_percent(whole), limit, truth)
  }
}

test "certain answers are right at each power of ten, and on either side of it" {
  summary = LongTailSummary.of(powers_of_ten)
  for at, truth in powers_of_ten {
    for value in powers_of_ten {
      for limit in limits_around(value, 0.0) {
        expect_right_answer(summary, whole_percent(20 * (at + 1)), limit, truth)
      }
    }
  }
}

test "a question fails for want of a fit only if it needs one" {
  summary = Summary.of([1e15, 1e15 + 1.0, 1e15 + 5.0])
  expect summary.exceeds(50, 0.0) == :extremes(true)
  expect summary.exceeds(50, 1e15 + 2.0) fails :fit_failed(:no_trusted_powers)
}

test "a question about a long tail fails for want of a fit only if it needs one" {
  summary = LongTailSummary.of(one_logarithm)
  expect summary.exceeds(80, 1e15) == :extremes(true)
  expect summary.exceeds(80, 1e15 + 1.0) fails :fit_failed(:no_trusted_powers)
}

test "a question with no answer is refused" {
  expect Summary.new().exceeds(50, 0.0) fails :empty
  expect Summary.new().estimate_percentile(50) fails :empty
  expect Summary.of([1.0]).exceeds(50, F64.nan()) fails :limit_is_nan
}

test "a question with no answer is refused by a long tail too" {
  expect LongTailSummary.new().exceeds(50, 0.0) fails :empty
  expect LongTailSummary.of([each(0.0, 1.0)]).exceeds(50, F64.nan()) fails :limit_is_nan
}

test "a printed answer says how it was reached" {
  expect "{Answer.extremes(true)}" == "yes (certain, by the extremes)"
  expect "{Answer.inequality(false)}" == "no (certain, by an inequality)"
  expect "{Answer.estimate(true)}" == "yes (an estimate, from the fitted curve)"
}

test "a printed problem says what went wrong" {
  expect "{Problem.empty}" == "the summary has no values"
  expect "{Problem.limit_is_nan}" == "the limit is NaN"
  expect "{Problem.not_finite}" == "a value is infinite or NaN"
  expect "{Problem.fit_failed(:no_trusted_powers)}"
    == "the fit failed: rounding has spoiled every power"
}
