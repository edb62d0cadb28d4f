// An interval is doubted if the answer before smoothing is outside it at the level of 95.
import math
import random
import reweight { Confidence, Doubt, MeanInterval, Options, Percent, Run, Sample, impossible }
import ./helpers { at, indicator, light_tail, rounds_to, unchanged, weighed, with_outlier }

fn is_moved(doubt: Doubt?, figure: Str) -> Bool {
  doubt is some(:moved_by_smoothing(raw_answer)) and rounds_to(raw_answer, figure)
}

fn spans(interval: MeanInterval, low: Str, high: Str) -> Bool {
  rounds_to(interval.low, low) and rounds_to(interval.high, high)
}

test "a mean's interval is doubted at any level, though the plain mean isn't" {
  sample = with_outlier(6.05)
  mean = sample.mean_interval(x => x)
  expect spans(mean.regardless(), "11561.65", "11719.12") and is_moved(mean.doubt(), "11740.96")
  wide = sample.mean_interval(x => x, level: 99.9)
  expect wide.regardless().high > 11_741.0 and wide.doubt() == mean.doubt()
  expect rounds_to(sample.mean(x => x).trusted(), "11640.39")
}

test "a mean's interval that holds the raw answer at 95 is reliable at any level" {
  sample = with_outlier(5.0)
  expect spans(sample.mean_interval(x => x).trusted(), "11561.59", "11719.05")
  expect sample.mean_interval(x => x, level: 50.0).trusted().high < 11_674.0
  expect with_outlier(4.0).mean_interval(x => x) is :reliable(_)
}

test "a change goes by its own narrower interval" {
  baseline = unchanged(20_001)
  change = with_outlier(6.05).change_from(baseline, x => x)
  expect spans(change.regardless(), "1620.12", "1660.65") and is_moved(change.doubt(), "1740.96")

  level = each(50.0, 95.0, 99.99)
  expect is_moved(with_outlier(5.0).change_from(baseline, x => x, level).doubt(), "1674.99")
  expect is_moved(baseline.change_from(with_outlier(5.0), x => x, level).doubt(), "-1674.99")
  expect with_outlier(4.0).change_from(baseline, x => x, level) is :reliable(_)
}

test "a change takes both samples before smoothing" {
  // The baseline's outlier is its first draw, so its raw mean is 20,000 less 11,674.99.
  baseline = weighed([5.0] + light_tail().reversed())
  expect is_moved(with_outlier(6.05).change_from(baseline, x => x).doubt(), "3415.951")
}

test "a percentile's interval is doubted at any level, though the plain percentile isn't" {
  sample = with_outlier(6.05)
  high = sample.percentile_interval(95.0, x => x)
  expect high.regardless().low == 19_310.0 and high.regardless().high == 19_408.0
  expect high.doubt() == :moved_by_smoothing(19_510.0)
  wide = sample.percentile_interval(95.0, x => x, level: 99.9999999999)
  expect wide.regardless().high > 19_510.0 and wide.doubt() == high.doubt()
  expect sample.percentile(95.0, x => x) is :reliable(_)
}

test "a percentile's interval that holds the raw answer at 95 is reliable at any level" {
  // Before smoothing the median is 12,516.
  median = with_outlier(6.05).percentile_interval(50.0, x => x).trusted()
  expect median.low == 12_270.0 and median.high == 12_536.0
  expect with_outlier(6.05).percentile_interval(50.0, x => x, level: 50.0).trusted().high < 12_516.0
  expect with_outlier(4.0).percentile_interval(each(50.0, 95.0), x => x) is :reliable(_)
}

test "a raw percentile at an end of the interval is inside it, even if that's infinite" {
  sample = with_outlier(6.05)
  top = each(20_000.0, F64.infinity())
  expect sample.percentile_interval(95.0, x => if x >= 19_408.0 { top } else { x }).trusted().high
    == top
  expect sample.percentile_interval(95.0, x => if x >= 19_409.0 { top } else { x }).doubt()
    == :moved_by_smoothing(top)
}

test "every other doubt comes first" {
  expect with_outlier(6.05).percentile_interval(99.9, x => x) is :unreliable(_, :thin_answer(_, _))
  expect with_outlier(6.1).mean_interval(x => x) is :unreliable(_, :inflated_size(_, _))
  strict = with_outlier(6.05, Options { min_effective_size: 4000.0 })
  expect strict.mean_interval(x => indicator(x > 19_900.0)) is :unreliable(_, :thin_answer(_, _))
  expect is_moved(with_outlier(6.05).mean_interval(x => indicator(x > 19_900.0)).doubt(), "0.02")

  flat = unchanged(20_001, Options { min_effective_size: 20_000.0 })
  expect with_outlier(6.05).change_from(flat, x => x) is :unreliable(_, :thin_answer(_, _))
}

test "very large or small values are doubted as ordinary ones are" {
  scale = each(1e300, 1e-300, -1.0)
  expect with_outlier(6.05).mean_interval(x => x * scale).doubt() is some(:moved_by_smoothing(raw))
    and rounds_to(raw / scale, "11740.96")
  expect with_outlier(5.0).mean_interval(x => x * scale) is :reliable(_)
}

test "a draw that has no weight isn't in the raw answer, even if it has a raw weight" {
  // The second draw's raw weight is the smallest that a float can hold.
  sample = weighed([impossible, -738.5] + light_tail() + [6.05])
  expect sample.raw_weights[1] > 0.0 and sample.weights[1] == 0.0
  mean = sample.mean_interval(x => if x < 2.0 { panic("it has no weight") } else { x - 2.0 })
  expect is_moved(mean.doubt(), "11740.96")
  high = sample.percentile_interval(95.0, x => if x < 2.0 { F64.nan() } else { x - 2.0 })
  expect high.doubt() == :moved_by_smoothing(19_510.0)
}

test "the quantity is still called once for each draw" {
  var calls = 0
  _ = with_outlier(6.05).mean_interval(x => {
    calls += 1
    x
  })

  expect calls == 20_001
}

test "rounding never raises the doubt if nothing was smoothed" (seed: Int) {
  // These values are so close together that their interval is a single float.
  var rng = random.new(seed)
  sample = weighed(List.filled_by(1000, i => if i < 500 { 0.0 } else { -rng.float() }))
  expect sample.tail == :flat
  mean = sample.mean_interval(x => 3.0 + indicator(x < 500.0) * 2.0 * F64.epsilon()).trusted()
  expect mean.low == mean.high
}

test "a change that's only rounding keeps its verdict if nothing was smoothed" (seed: Int) {
  var rng = random.new(seed)
  draws = List.filled_by(1000, _ => rng.normal())
  logs = draws.map(x => -0.5 * x.powi(2))
  sample = reweight.from_run(copy draws, logs, logs.map(log => log + 7.3))
  change = sample.change_from(reweight.from_run(draws, logs, logs), x => x)
  expect change.regardless().value.abs() < 1e-15
  expect change is :reliable(_) | :unreliable(_, :thin_answer(_, _))
}

// 3,000 draws that have a light tail, a few that are heavier, and one that's impossible.
fn with_heavier(heights: [u8], edit rng: random.Rng) -> Sample<F64> {
  rare = heights.first_items(3).map(height => 1.0 + F64(height) / 80.0)
  weighed([impossible] + List.filled_by(3000, _ => 0.3 * rng.normal()) + rare + [3.0])
}

fn raw_mean(sample: Sample<F64>, values: [F64]) -> F64 {
  math.dot(sample.raw_weights, values) / math.sum(sample.raw_weights)
}

// Whether a verdict is right for this raw answer and 95% interval, unless an earlier doubt applies.
fn is_judged_by(doubt: Doubt?, raw_answer: F64, low: F64, high: F64) -> Bool {
  match doubt {
    none => low <= raw_answer <= high
    some(:moved_by_smoothing(carried)) =>
      carried.is_near(raw_answer, 1e-9) and not (low <= raw_answer <= high)
    else => true
  }
}

test "a mean and a change are judged by the plain formula, whatever the level" (
  heights: List<u8>,
  level: Confidence,
  seed: Int,
) {
  var rng = random.new(seed)
  (sample, baseline) = (with_heavier(heights, edit rng), with_heavier(heights.reversed(), edit rng))
  cost = 10.0 * rng.float()
  values = sample.draws.map(x => rng.normal() + cost * indicator(x > 3000.0))

  mean = sample.mean_interval(x => at(values, x)).regardless()
  doubt = sample.mean_interval(x => at(values, x), level).doubt()
  expect is_judged_by(doubt, raw_mean(sample, values), mean.low, mean.high)

  change = sample.change_from(baseline, x => at(values, x)).regardless()
  change_doubt = sample.change_from(baseline, x => at(values, x), level).doubt()
  raw_change = raw_mean(sample, values) - raw_mean(baseline, values)
  expect is_judged_by(change_doubt, raw_change, change.low, change.high)
}

test "a percentile is judged by the plain formula, whatever the level" (
  heights: List<u8>,
  level: Confidence,
  seed: Int,
) {
  var rng = random.new(seed)
  sample = with_heavier(heights, edit rng)
  percent = Percent(90.0 + 9.0 * rng.float())

  // The values are in ascending order already.
  wanted = percent / 100.0 * math.sum(sample.raw_weights)
  var raw_answer = 0, total = 0.0
  while total < wanted {
    raw_answer += 1
    total += sample.raw_weights[raw_answer]
  }

  interval = sample.percentile_interval(percent, x => x).regardless()
  doubt = sample.percentile_interval(percent, x => x, level).doubt()
  expect is_judged_by(doubt, F64(raw_answer), interval.low, interval.high)
}

test "several runs are doubted as one is" {
  log_new = light_tail() + [6.05]
  sample = reweight.from_runs([(0, 10_000), (10_000, 20_001)].map(((start, end)) => {
    zeros = List.filled(end - start, 0.0)
    draws = List.filled_by(end - start, i => F64(start + i))
    Run<F64> { draws, log_old: [zeros, zeros], log_new: log_new[start..end] }
  }))

  expect is_moved(sample.mean_interval(x => x).doubt(), "11740.96")
  expect sample.percentile_interval(95.0, x => x).doubt() == :moved_by_smoothing(19_510.0)
}
