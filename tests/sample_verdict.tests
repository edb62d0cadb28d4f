// A sample's verdict: its limits, then a heavy tail, too few draws and an inflated size.
import math
import random
import reweight { Efficiency, Limit, Options, Percent, from_run, impossible }
import ./helpers {
  Cluster, at, indicator, infinity, is_inflated, kish_size, light_tail, normal_draws, normal_sample,
  raw_shares, weighed, with_outlier,
}

test "the caller can set the limits" {
  expect normal_sample(1000, 0.5, 1.0).doubt is none
  expect normal_sample(1000, 0.5, 1.0, Options { threshold: -1.0 }).doubt is some(:heavy_tail(_, _))
  strict = Options { min_effective_size: 900.0 }
  expect normal_sample(1000, 0.5, 1.0, strict).doubt is some(:few_effective_draws(_, _))
}

test "a limit or a percent that makes no sense is invalid" {
  expect Limit.of(F64.nan()) is none
  for bad in [-0.01, 100.01, F64.nan()] { expect Percent.of(bad) is none }
}

test "a chain's effective size isn't taken for its efficiency" {
  for bad in [20.0, 400.0, 10.01, 0.0, -1.0, infinity, F64.nan()] {
    expect Efficiency.of(bad) is none
  }
}

test "the threshold goes by the draws that have weight" {
  log_new = List.filled(100, 0.0) + List.filled(5000, impossible)
  zeros = List.filled(log_new.size, 0.0)
  expect from_run(zeros, zeros, log_new).threshold.is_near(0.5, 1e-12)
}

test "a heavy tail makes a mean unreliable" {
  sample = normal_sample(4000, 4.0, 1.0)
  expect sample.threshold == 0.7
  expect sample.mean(x => x) is :unreliable(_, :heavy_tail(_, _))
}

test "a heavy tail makes percentiles unreliable" {
  sample = normal_sample(4000, 4.0, 1.0)
  expect sample.percentile(50.0, x => x) is :unreliable(_, :heavy_tail(_, _))
  expect sample.percentiles([5.0, 95.0], x => x) is :unreliable(_, :heavy_tail(_, _))
}

test "a heavy tail makes resampled draws unreliable" {
  expect normal_sample(4000, 4.0, 1.0).resample(10, 1) is :unreliable(_, :heavy_tail(_, _))
}

test "a heavy tail of discrete draws is unreliable" {
  // Each further fault is five times as rare, and has the weight that makes the tail's shape 0.8.
  var log_new = List<F64>()
  for faults, times in [16_000, 3200, 640, 128, 26, 5, 1] {
    log_new.grow_by(times, 0.8 * 5.0.ln() * F64(faults))
  }

  expect weighed(log_new).mean(x => x) is :unreliable(_, :heavy_tail(_, _))
}

test "a very heavy tail has the shape that the published formulas give" {
  // The true shape is 12, which is beyond their grid of candidates.
  log_new = List.filled_by(10_000, i => -12.0 * (F64(i) + 0.5).ln())
  sample = weighed(log_new, Options { threshold: 9.0 })
  expect sample.doubt is some(:heavy_tail(shape, _)) and shape.is_near(9.65203031027056, 1e-9)
}

test "over many runs, means that are called reliable are close to the truth" {
  // The draws are standard normal, and the new mean goes from near them to far outside them.
  var trusted = 0, misses = 0
  for seed in 0..100 {
    truth = F64(seed) / 20.0
    draws = normal_draws(2000, 0.0, seed)
    sample = from_run(draws, List.filled(2000, 0.0), draws.map(x => truth * x))
    :reliable(mean) = sample.mean(x => x) else continue
    trusted += 1
    if not mean.is_near(truth, 0.5) { misses += 1 }
  }

  expect trusted >= 30 and misses == 0
}

test "by default it takes 100 draws" {
  expect weighed(List.filled(100, 0.0)).doubt is none
  expect weighed(List.filled(99, 0.0)).doubt == :few_effective_draws(99.0, 100.0)
  expect weighed(List.filled(99, 0.0), Options { min_effective_size: 99.0 }).doubt is none
}

test "a handful of draws isn't trusted, however the rest were ruled out" {
  ruled_out = each(impossible, -1000.0, -50.0)
  log_new = List.filled(each(1, 6), 0.0) + List.filled(1000, ruled_out)
  zeros = List.filled(log_new.size, 0.0)
  expect from_run(zeros, zeros, log_new).doubt is not none
}

test "no efficiency makes a draw count for more than one" {
  handful = each(6, 12, 99)
  log_new = List.filled(handful, 0.0) + List.filled(4000 - handful, -50.0)
  sample = weighed(log_new, Options { efficiency: each(1.0, 1.5, 10.0) })
  expect sample.doubt == :few_effective_draws(F64(handful), 100.0)
}

test "smoothing can't hide a draw that has most of the weight" {
  // The new assumptions favor a region that only one draw reached, and the rest of the tail is
  // light.
  draws = normal_draws(20_000, 0.0, 1)
  var log_new = draws.map(x => 0.3 * x)
  log_new[0] = 12.0
  sample = from_run(draws, List.filled(draws.size, 0.0), log_new)
  expect sample.effective_size > 10_000.0
  expect sample.doubt is some(:dominant_draws(_, _))
}

test "the size before smoothing is judged by the caller's efficiency and minimum" {
  var log_new = normal_draws(20_000, 0.0, 1).map(x => 0.3 * x)
  log_new[0] = 7.0
  ratios = log_new.map(value => value.exp())
  raw_size = math.sum(ratios).powi(2) / math.dot(ratios, ratios)
  expect 300.0 < raw_size < 400.0

  // These minimums are on both sides of the default.
  efficiency = each(1.0, 0.25)
  size = efficiency * raw_size
  lenient = Options { efficiency, min_effective_size: size - 0.01 }
  expect weighed(log_new, lenient).doubt is some(:inflated_size(_, before))
    and before.is_near(size, 1e-6)
  strict = Options { efficiency, min_effective_size: size + 0.01 }
  expect weighed(log_new, strict).doubt is some(:dominant_draws(reported, minimum))
    and reported.is_near(size, 1e-6)
    and minimum == strict.min_effective_size
}

test "a reliable answer never has half of its weight on 24 draws" (
  clusters: List<Cluster>,
  efficiency: Efficiency,
  seed: Int,
) {
  var rng = random.new(seed), log_new = List.filled(300, 0.0)
  for cluster in clusters.first_items(4) {
    for _ in 0..Int(cluster.count) {
      log_new.push(F64(cluster.height) / 8.0 + F64(cluster.spread) / 32.0 * rng.float())
    }
  }

  // Not even a caller who trusts any tail.
  sample = weighed(log_new, Options { efficiency, threshold: infinity })
  if sample.doubt is not none { return }
  for weights in [sample.raw_weights, sample.weights] {
    expect math.sum(weights.sorted().last_items(24)) < 0.5 * math.sum(weights)
  }
}

fn rare_indicator(draw: F64) -> F64 { indicator(draw >= 20_000.0) }

test "two draws that have a tenth of the raw weight can't settle a probability" {
  sample = weighed(light_tail() + [7.5, 7.6])
  doubt = sample.doubt else panic("it's reliable")
  expect is_inflated(doubt, "18483.07", "198.89")

  mean = sample.mean(rare_indicator)
  expect mean is :unreliable(_, _) and mean.doubt() == doubt
  expect mean.trusted() fails :inflated_size(_, _)
  expect mean.regardless().is_near(0.00019, 0.000005)
  expect sample.percentile(50.0, rare_indicator) == :unreliable(0.0, doubt)
  draws = sample.resample(10, 1)
  expect draws.doubt() == doubt and draws.regardless().size == 10
}

test "a lone draw is doubted once smoothing it multiplies the effective size by over 4" {
  expect is_inflated(with_outlier(6.1).doubt, "18483.89", "4613.20")
  sample = with_outlier(6.05)
  expect sample.doubt is none and sample.effective_size.is_near(18_483.89, 0.005)
  expect kish_size(sample.raw_weights).is_near(4965.01, 0.005)

  // Below that factor it's still smoothed away, as README.md warns.
  expect raw_shares(sample)[20_000].is_near(0.012, 0.0005)
  expect sample.mean(rare_indicator).trusted().is_near(0.00009, 0.000005)
}

test "both sizes allow for a chain's efficiency" {
  chain = Options { efficiency: 0.5 }
  expect is_inflated(with_outlier(6.2, chain).doubt, "9241.47", "1980.91")
  sample = with_outlier(6.0, chain)
  expect sample.doubt is none and sample.effective_size.is_near(9241.49, 0.005)
  expect (0.5 * kish_size(sample.raw_weights)).is_near(2666.82, 0.005)
}

test "a dominant draw is the earlier doubt, and no limits make its sample reliable" {
  log_new = light_tail() + [8.5]
  expect weighed(log_new).doubt is some(:dominant_draws(size, minimum))
    and size.is_near(63.71, 0.005)
    and minimum == 100.0
  lenient = Options { min_effective_size: 0.0, threshold: each(none, some(infinity)) }
  expect is_inflated(weighed(log_new, lenient).doubt, "18483.54", "63.71")
}

test "five rare draws that keep their raw weights are reliable" {
  sample = weighed(light_tail() + [7.0, 7.1, 7.2, 7.3, 7.4])
  expect sample.weights == raw_shares(sample)
  expect sample.mean(rare_indicator).trusted().is_near(0.16447, 0.000005)
  expect sample.effective_size.is_near(180.01, 0.005)
}

test "over many runs, a failure that the draws show is never reliably near 0" {
  // A failure rate of 0.0001 is raised a thousandfold, so the truth is 0.091. Another input changes
  // a little too.
  var shown = 0, near_zero = 0
  for seed in 0..40 {
    var rng = random.new(seed)
    failures = List.filled_by(20_000, _ => if rng.float() < 0.0001 { 1.0 } else { 0.0 })
    if not failures.has(1.0) { continue }
    shown += 1
    sample = weighed(failures.map(failure => failure * 1000.0.ln() + 0.3 * rng.normal()))
    if sample.mean(x => at(failures, x)) is :reliable(rate) and rate < 0.01 { near_zero += 1 }
  }

  expect shown >= 30
  expect near_zero == 0
}
