// Samples and checks for the tests in this folder.
import math
import random
import reweight { Doubt, Options, Run, Sample, impossible }

pub const infinity = F64.infinity()

// The old log densities are 0, and draw i has the value i. The samples below are like that too,
// apart from `normal_sample`.
pub fn weighed(log_new: [F64], options: Options = Options {}) -> Sample<F64> {
  draws = List.filled_by(log_new.size, i => F64(i))
  reweight.from_run(draws, List.filled(draws.size, 0.0), log_new, options)
}

pub fn unchanged(count: Size, options: Options = Options {}) -> Sample<F64> {
  weighed(List.filled(count, 0.0), options)
}

// The last 100 of 1,000 draws are a tenth likelier.
pub fn nudged(options: Options = Options {}) -> Sample<F64> {
  weighed(List.filled(900, 0.0) + List.filled(100, 1.1.ln()), options)
}

pub fn without_first_hundred() -> Sample<F64> {
  weighed(List.filled(100, impossible) + List.filled(900, 0.0))
}

// The new log densities of 20,000 draws that have a light tail.
pub fn light_tail() -> List<F64> { List.filled_by(20_000, i => F64(i) / 20_000.0) }

// Those draws and one more, whose weight smoothing takes away.
pub fn with_outlier(log_last: F64, options: Options = Options {}) -> Sample<F64> {
  weighed(light_tail() + [log_last], options)
}

// 4,000 draws whose weights have a Pareto tail of this shape.
pub fn pareto_tailed(shape: F64, options: Options = Options {}) -> Sample<F64> {
  weighed(List.filled_by(4000, i => -shape * ((F64(i) + 0.5) / 4000.0).ln()), options)
}

// Two runs of `size` draws each. They're inconsistent unless `log_second` is 0.
pub fn two_runs(log_second: F64, size: Size = 200) -> Sample<F64> {
  zeros = List.filled(size, 0.0)
  reweight.from_runs([0, size].map(start => Run {
    draws: List.filled_by(size, i => F64(start + i)),
    log_old: [zeros, List.filled(size, log_second)],
    log_new: zeros,
  }))
}

pub fn log_normal(x: F64, mean: F64, deviation: F64) -> F64 {
  -0.5 * ((x - mean) / deviation).powi(2) - deviation.ln()
}

pub fn normal_draws(count: Size, mean: F64, seed: Int) -> List<F64> {
  var rng = random.new(seed)
  List.filled_by(count, _ => mean + rng.normal())
}

// Reweights draws from the standard normal distribution to another normal one.
pub fn normal_sample(
  count: Size,
  mean: F64,
  deviation: F64,
  options: Options = Options {},
) -> Sample<F64> {
  draws = normal_draws(count, 0.0, 1)
  log_old = draws.map(x => log_normal(x, 0.0, 1.0))
  reweight.from_run(draws, log_old, draws.map(x => log_normal(x, mean, deviation)), options)
}

// Some draws that have the same log density under the new assumptions, give or take `spread`.
pub data Cluster { count: u8, height: i8, spread: u8 }

pub fn at<T: Copy>(values: [T], draw: F64) -> T {
  values[draw.to_int() else panic("a draw is its position")]
}

pub fn parity(draw: F64) -> F64 { draw.floor_mod(2.0) }

pub fn indicator(is_true: Bool) -> F64 {
  if is_true { 1.0 } else { 0.0 }
}

pub fn raw_shares(sample: Sample<F64>) -> List<F64> {
  total = math.exact_sum(sample.raw_weights)
  sample.raw_weights.map(weight => weight / total)
}

// The plain formula for the effective size of independent draws that have these weights.
pub fn kish_size(weights: [F64]) -> F64 { math.sum(weights).powi(2) / math.dot(weights, weights) }

// Whether a number rounds to a figure that's written out, such as "5.7735".
pub fn rounds_to(number: F64, figure: Str) -> Bool {
  (_, places) = figure.cut('.')
  number.to_fixed(places?.size else 0) == figure
}

pub fn is_thin(doubt: Doubt?, size: Str, minimum: F64) -> Bool {
  doubt is some(:thin_answer(own_size, limit)) and rounds_to(own_size, size) and limit == minimum
}

pub fn is_unsteady(doubt: Doubt?, shape: Str) -> Bool {
  doubt is some(:unsteady_error(reported)) and rounds_to(reported, shape)
}

pub fn is_inflated(doubt: Doubt?, size: Str, raw_size: Str) -> Bool {
  doubt is some(:inflated_size(after, before))
    and rounds_to(after, size)
    and rounds_to(before, raw_size)
}
