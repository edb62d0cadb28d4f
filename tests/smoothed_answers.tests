// What smoothing does to a sample's weights, and how far it may move a reliable answer.
// The package is imported by its path, so that its private module smoothing can be too.
import math
import random
import ../reweight { Options, from_run }
import ../smoothing
import ./helpers {
  Cluster, at, indicator, infinity, normal_draws, normal_sample, raw_shares, weighed,
}

test "a draw with a larger density ratio never has a smaller weight" {
  sample = normal_sample(2000, each(0.5, 3.0, 200.0), 1.0)
  order = List.filled_by(2000, i => i).sorted_by(i => sample.draws[i])
  expect order.map(i => sample.weights[i]).is_sorted()
  expect sample.tail is :pareto(_) and sample.weights != raw_shares(sample)
}

test "a less efficient chain has a longer tail" {
  // The 190 largest weights are equal. At a quarter of the efficiency, the tail has 380.
  log_new = List.filled_by(4000, i => if i < 190 { 0.0 } else { -F64(i) / 4000.0 })
  expect weighed(log_new).tail == :flat
  sample = weighed(log_new, Options { efficiency: 0.25 })
  expect sample.tail is :pareto(_)
  expect sample.tail == smoothing.smooth(sample.raw_weights, 0.25).tail
}

test "every answer goes by the smoothed weights" {
  // Draw 0 has a third of the raw weight, and very little once that's smoothed.
  var log_new = normal_draws(1000, 0.0, 1).map(x => 0.3 * x)
  log_new[0] = 6.3
  sample = weighed(log_new)
  expect sample.raw_weights[0] > 0.3 * math.sum(sample.raw_weights) and sample.weights[0] < 0.01
  expect sample.mean(x => indicator(x == 0.0)).regardless() == sample.weights[0]
  expect sample.percentile(1.0, x => x).regardless() > 0.0
  expect sample.resample(1000, 1).regardless().count(x => x == 0.0) < 12
}

test "draws that are counts give the new distribution's mean" {
  // These are as near to Poisson with a mean of 0.1 as 100,000 draws can be. The new mean is 0.5.
  var draws = List<F64>()
  for faults, times in [90_485, 9048, 452, 15] { draws.grow_by(times, F64(faults)) }
  sample = from_run(draws, List.filled(draws.size, 0.0), draws.map(faults => faults * 5.0.ln()))
  expect sample.tail is :pareto(_)
  expect sample.mean(faults => faults).trusted().is_near(0.5, 0.015)
}

test "smoothing doesn't take away a rare outcome that several draws show" {
  // Eight runs of a machine broke down, and the new assumptions make that a fifth of them. A second
  // assumption changes a little too.
  log_new = normal_draws(100_000, 0.0, 1).map(x => 0.3 * x)
  broke = List.filled(8, (0.25 * 100_000.0 / 8.0).ln())
  sample = weighed(broke + log_new)
  expect sample.mean(x => indicator(x < 8.0)).trusted().is_near(0.2, 0.02)
  expect sample.effective_size < 250.0
}

test "smoothing doesn't give weight to draws that are all but impossible" {
  // The tail has 300 draws, so it reaches 50 of those.
  noise = normal_draws(10_000, 0.0, 1)
  sample = weighed(List.filled_by(10_000, i => 0.1 * noise[i] - if i < 250 { 0.0 } else { 50.0 }))
  expect sample.mean(x => indicator(x >= 250.0)).trusted() < 1e-15
}

test "smoothing can lift a few draws that are all but impossible, as README.md warns" {
  // The tail has 300 draws, so it reaches two of those.
  sample = weighed(List.filled_by(10_000, i => if i < 298 {
    F64(i + 1).ln()
  } else {
    -50.0 - F64(i) / 10_000.0
  }))

  expect sample.mean(x => indicator(x >= 298.0)).trusted().is_near(4.27e-5, 0.005e-5)
  doubt = sample.mean_interval(x => indicator(x >= 298.0)).doubt()
  expect doubt is some(:thin_answer(size, _)) and size.is_near(6.354, 0.0005)
}

test "a reliable probability is within noise of what the raw weights say" (
  clusters: List<Cluster>,
  seed: Int,
) {
  var rng = random.new(seed), log_new = List.filled_by(3000, _ => 0.3 * rng.normal())
  var ends: List<Int> = [0, log_new.size]
  for cluster in clusters.first_items(3) {
    for _ in 0..Int(cluster.count) {
      log_new.push(F64(cluster.height) / 16.0 + F64(cluster.spread) / 128.0 * rng.float())
    }

    ends.push(log_new.size)
  }

  sample = weighed(log_new, Options { threshold: each(0.7, infinity) })
  total = math.sum(sample.raw_weights)
  raw = sample.raw_weights.map(weight => weight / total)
  for nth in 1..ends.size {
    is_inside =
      List.filled_by(raw.size, i => if ends[nth - 1] <= i < ends[nth] { 1.0 } else { 0.0 })
    :reliable(probability) = sample.mean(x => at(is_inside, x)) else return
    plain = math.dot(raw, is_inside)

    // The usual standard error of a weighted mean, by the larger of each draw's two weights.
    errors = List.filled_by(raw.size, i => max(raw[i], sample.weights[i]) * (is_inside[i] - plain))
    expect probability.is_near(plain, 2.5 * math.dot(errors, errors).sqrt() + 1e-12)
  }
}

test "smoothing moves a reliable probability no further than its effective size suggests" (
  heights: List<u8>,
  seed: Int,
) {
  var rng = random.new(seed)
  rare = heights.first_items(6).map(height => 3.0 + F64(height) / 40.0)
  log_new = rare + List.filled_by(5000, _ => 0.3 * rng.normal())
  options = Options { efficiency: each(1.0, 0.5), min_effective_size: each(100.0, 0.0) }
  sample = weighed(log_new, options)
  :reliable(probability) = sample.mean(x => indicator(x < F64(rare.size))) else return
  plain = math.sum(sample.raw_weights[..rare.size]) / math.sum(sample.raw_weights)

  // That's two standard errors of the difference, if the raw weights are half as precise as the
  // user is told: 2 sqrt(1 + 2^2).
  expect probability.is_near(plain, 4.5 / sample.effective_size.sqrt())
}
