import math
import random
import ./tests/helpers {
  at, indicator, infinity, is_inflated, kish_size, light_tail, log_normal, normal_draws,
  normal_sample, raw_shares, weighed, with_outlier,
}

test "weights are in proportion to new density over old" {
  sample = from_run<Text>(["a", "b", "c"], [0.0, 2.0.ln(), 0.0], [0.0, 6.0.ln(), impossible])
  expect sample.weights[0].is_near(0.25, 1e-15) and sample.weights[1].is_near(0.75, 1e-15)
  expect sample.weights[2] == 0.0
  expect sample.effective_size.is_near(1.6, 1e-12)
}

test "unchanged assumptions give equal weights, whatever the constant" {
  draws = normal_draws(1000, 0.0, 1)
  log_old = draws.map(x => log_normal(x, 0.0, 1.0))
  constant = each(0.0, 0.1, -5000.0)
  sample = from_run(draws, log_old, log_old.map(value => value + constant))
  expect sample.tail == :flat
  expect sample.weights.all(weight => weight.is_near(0.001, 1e-14))
  expect sample.effective_size.is_near(1000.0, 1e-9)
}

test "the effective size is what theory predicts" {
  // Moving a standard normal's mean by m leaves a fraction exp(-m^2) of the draws.
  efficiency = each(1.0, 0.25)
  sample = normal_sample(10_000, 0.5, 1.0, Options { efficiency })
  expect (sample.effective_size / (10_000.0 * efficiency)).is_near((-0.25).exp(), 0.02)
}

test "a draw with a larger density ratio never has a smaller weight" {
  sample = normal_sample(2000, each(0.5, 3.0, 200.0), 1.0)
  order = List.filled_by(2000, i => i).sorted_by(i => sample.draws[i])
  expect order.map(i => sample.weights[i]).is_sorted()
  expect sample.tail is :pareto(_) and sample.weights != raw_shares(sample)
}

test "the most extreme log densities don't overflow" {
  huge = F64.max_value()
  expect from_run<Int>([1, 2], [-huge, huge], [huge, -huge]).weights == [1.0, 0.0]
  expect from_run<Int>([1, 2], [huge, huge], [-huge, -huge]).weights == [0.5, 0.5]
}

test "any valid densities give weights that add up to 1" (values: List<F64>, seed: Int) {
  choices = values.filter(value => value.is_finite()) + [0.0]
  var rng = random.new(seed)
  log_old = List.filled_by(100, _ => choices[rng.below(choices.size)])
  log_new = List.filled_by(100, _ => choices[rng.below(choices.size)] * rng.float())
  sample = from_run(List.filled(100, 0), log_old, log_new)
  expect math.sum(sample.weights).is_near(1.0, 1e-12)
  expect 0.999 <= sample.effective_size <= 100.001
}

test "input that makes no sense is refused" {
  second = Position { run: 0, draw: 1 }
  expect from_run<Int>([], [], []) fails :no_draws
  expect from_run<Int>([1], [0.0], [impossible]) fails :no_possible_draw
  expect from_run<Int>([1, 2], [0.0], [0.0, 0.0]) fails :wrong_count(0)
  expect from_run<Int>([1], [0.0], [0.0, 0.0]) fails :wrong_count(0)
  for bad in [F64.nan(), infinity, impossible] {
    expect from_run<Int>([1, 2], [0.0, bad], [0.0, 0.0]) fails :bad_old_density(second)
  }

  for bad in [F64.nan(), infinity] {
    expect from_run<Int>([1, 2], [0.0, 0.0], [0.0, bad]) fails :bad_new_density(second)
  }
}

test "each error says what's wrong, and where" {
  place = Position { run: 2, draw: 1 }
  expect "{InputError.no_draws}" == "there are no draws"
  expect "{InputError.no_possible_draw}" == "every draw is impossible under the new assumptions"
  expect "{InputError.wrong_count(2)}" == "run 2 has the wrong number of log densities"
  expect "{InputError.bad_old_density(place)}" == "draw 1 of run 2 has an invalid old log density"
  expect "{InputError.bad_new_density(place)}" == "draw 1 of run 2 has an invalid new log density"
  expect "{InvalidValue { draw: 3 }}" == "the quantity is NaN or infinite for draw 3"
}

test "means are those of the new distribution" {
  sample = normal_sample(20_000, 0.5, 0.8)
  expect sample.mean(x => x).trusted().is_near(0.5, 0.02)
  expect sample.mean(x => (x - 0.5).powi(2)).trusted().is_near(0.64, 0.02)
  expect sample.mean(x => if x > 0.5 { 1.0 } else { 0.0 }).trusted().is_near(0.5, 0.02)
}

test "the mean of a constant is that constant" {
  constant = each(1.0, 0.1, -0.1, F64.max_value(), -F64.max_value())
  expect normal_sample(each(49, 500), 0.5, 1.0).mean(_ => constant).regardless() == constant
}

test "an impossible draw isn't asked for its value" {
  sample = from_run<F64>([-1.0, 4.0, 16.0], [0.0, 0.0, 0.0], [impossible, 0.0, 0.0])
  expect sample.mean(x => x.sqrt()).regardless() == 3.0
  expect sample.mean(x => (8.0 - x).sqrt()) fails InvalidValue { draw: 2 }
  expect sample.mean(x => 1.0 / (x - 4.0)) fails InvalidValue { draw: 1 }
}

test "a heavy tail makes a mean unreliable" {
  sample = normal_sample(4000, 4.0, 1.0)
  expect sample.threshold == 0.7
  expect sample.mean(x => x) is :unreliable(_, :heavy_tail(_, _))
}

test "the caller can set the limits" {
  expect normal_sample(1000, 0.5, 1.0).doubt is none
  expect normal_sample(1000, 0.5, 1.0, Options { threshold: -1.0 }).doubt is some(:heavy_tail(_, _))
  strict = Options { min_effective_size: 900.0 }
  expect normal_sample(1000, 0.5, 1.0, strict).doubt is some(:few_effective_draws(_, _))
}

test "a handful of draws isn't trusted, however the rest were ruled out" {
  ruled_out = each(impossible, -1000.0, -50.0)
  log_new = List.filled(each(1, 6), 0.0) + List.filled(1000, ruled_out)
  zeros = List.filled(log_new.size, 0.0)
  expect from_run(zeros, zeros, log_new).doubt is not none
}

test "the threshold goes by the draws that have weight" {
  log_new = List.filled(100, 0.0) + List.filled(5000, impossible)
  zeros = List.filled(log_new.size, 0.0)
  expect from_run(zeros, zeros, log_new).threshold.is_near(0.5, 1e-12)
}

test "over many runs, means that are called reliable are close to the truth" {
  // The draws are standard normal, and the new mean goes from near them to far outside them.
  var trusted = 0, misses = 0
  for seed in 0..100 {
    truth = F64(seed) / 20.0
    draws = normal_draws(2000, 0.0, seed)
    sample = from_run(draws, List.filled(2000, 0.0), draws.map(x => truth * x))
    :reliable(mean) = sample.mean(x => x) else continue
    trusted += 1
    if not mean.is_near(truth, 0.5) { misses += 1 }
  }

  expect trusted >= 30 and misses == 0
}

test "percentiles are those of the new distribution" {
  sample = normal_sample(20_000, 0.5, 0.8)
  expect sample.percentile(50.0, x => x).trusted().is_near(0.5, 0.03)
  expect sample.percentile(10.0, x => x).trusted().is_near(0.5 - 1.282 * 0.8, 0.05)
  range = sample.percentiles([5.0, 95.0], x => x).trusted()
  expect range[0].is_near(0.5 - 1.645 * 0.8, 0.05) and range[1].is_near(0.5 + 1.645 * 0.8, 0.05)
}

test "a percentile is never an impossible draw's, and may be infinite" {
  draws: List<F64> = [-9.0, F64.nan(), 1.0, infinity]
  sample = from_run(draws, [0.0, 0.0, 0.0, 0.0], [impossible, impossible, 0.0, 0.0])
  expect sample.percentiles([0.0, 100.0], x => x).regardless() == [1.0, infinity]
  expect sample.percentile(50.0, x => x - x) fails InvalidValue { draw: 3 }
}

test "a heavy tail makes percentiles unreliable" {
  sample = normal_sample(4000, 4.0, 1.0)
  expect sample.percentile(50.0, x => x) is :unreliable(_, :heavy_tail(_, _))
  expect sample.percentiles([5.0, 95.0], x => x) is :unreliable(_, :heavy_tail(_, _))
}

test "resampled draws follow the new distribution, and a seed repeats them" {
  sample = normal_sample(10_000, 0.5, 0.8)
  draws = sample.resample(2000, 7).trusted()
  expect (math.sum(draws) / 2000.0).is_near(0.5, 0.05)
  expect sample.resample(2000, 7).trusted() == draws
  expect sample.resample(2000, 8).trusted() != draws
}

test "resampling returns any number of the possible draws" {
  sample = from_run<Text>(["a", "b", "c"], [0.0, 0.0, 0.0], [impossible, 0.0, impossible])
  count = each(0, 1, 10)
  expect sample.resample(count, 1).regardless() == List<Text>.filled(count, "b")
}

// Draw i has the weight i + 1, except that draw 3 is impossible.
fn ten_rising() -> Sample<F64> {
  weighed(List.filled_by(10, i => if i == 3 { impossible } else { F64(i + 1).ln() }))
}

test "a seed gives the draws that it always has" {
  expect ten_rising().resample(8, 7)
    == :unreliable([8.0, 2.0, 6.0, 7.0, 8.0, 9.0, 4.0, 7.0], :unknown_tail)
}

test "no percents give no percentiles, which still have a verdict" {
  expect ten_rising().percentiles([], x => x) == :unreliable([], :unknown_tail)
}

test "a heavy tail makes resampled draws unreliable" {
  expect normal_sample(4000, 4.0, 1.0).resample(10, 1) is :unreliable(_, :heavy_tail(_, _))
}

test "smoothing can't hide a draw that has most of the weight" {
  // The new assumptions favor a region that only one draw reached, and the rest of the tail is
  // light.
  draws = normal_draws(20_000, 0.0, 1)
  var log_new = draws.map(x => 0.3 * x)
  log_new[0] = 12.0
  sample = from_run(draws, List.filled(draws.size, 0.0), log_new)
  expect sample.effective_size > 10_000.0
  expect sample.doubt is some(:dominant_draws(_, _))
}

test "no efficiency makes a draw count for more than one" {
  handful = each(6, 12, 99)
  log_new = List.filled(handful, 0.0) + List.filled(4000 - handful, -50.0)
  sample = weighed(log_new, Options { efficiency: each(1.0, 1.5, 10.0) })
  expect sample.doubt == :few_effective_draws(F64(handful), 100.0)
}

test "a chain's effective size isn't taken for its efficiency" {
  for bad in [20.0, 400.0, 10.01, 0.0, -1.0, infinity, F64.nan()] {
    expect Efficiency.of(bad) is none
  }
}

test "a less efficient chain has a longer tail" {
  // The 190 largest weights are equal. At a quarter of the efficiency, the tail has 380.
  log_new = List.filled_by(4000, i => if i < 190 { 0.0 } else { -F64(i) / 4000.0 })
  expect weighed(log_new).tail == :flat
  sample = weighed(log_new, Options { efficiency: 0.25 })
  expect sample.tail is :pareto(_)
  expect sample.tail == smoothing.smooth(sample.raw_weights, 0.25).tail
}

test "the size before smoothing is judged by the caller's efficiency and minimum" {
  var log_new = normal_draws(20_000, 0.0, 1).map(x => 0.3 * x)
  log_new[0] = 7.0
  ratios = log_new.map(value => value.exp())
  raw_size = math.sum(ratios).powi(2) / math.dot(ratios, ratios)
  expect 300.0 < raw_size < 400.0

  // These minimums are on both sides of the default.
  efficiency = each(1.0, 0.25)
  size = efficiency * raw_size
  lenient = Options { efficiency, min_effective_size: size - 0.01 }
  expect weighed(log_new, lenient).doubt is some(:inflated_size(_, before))
    and before.is_near(size, 1e-6)
  strict = Options { efficiency, min_effective_size: size + 0.01 }
  expect weighed(log_new, strict).doubt is some(:dominant_draws(reported, minimum))
    and reported.is_near(size, 1e-6)
    and minimum == strict.min_effective_size
}

test "by default it takes 100 draws" {
  expect weighed(List.filled(100, 0.0)).doubt is none
  expect weighed(List.filled(99, 0.0)).doubt == :few_effective_draws(99.0, 100.0)
  expect weighed(List.filled(99, 0.0), Options { min_effective_size: 99.0 }).doubt is none
}

// Some draws that have the same log density under the new assumptions, give or take `spread`.
data Cluster { count: u8, height: i8, spread: u8 }

test "a reliable answer never has half of its weight on 24 draws" (
  clusters: List<Cluster>,
  efficiency: Efficiency,
  seed: Int,
) {
  var rng = random.new(seed), log_new = List.filled(300, 0.0)
  for cluster in clusters.first_items(4) {
    for _ in 0..Int(cluster.count) {
      log_new.push(F64(cluster.height) / 8.0 + F64(cluster.spread) / 32.0 * rng.float())
    }
  }

  // Not even a caller who trusts any tail.
  sample = weighed(log_new, Options { efficiency, threshold: infinity })
  if sample.doubt is not none { return }
  for weights in [sample.raw_weights, sample.weights] {
    expect math.sum(weights.sorted().last_items(24)) < 0.5 * math.sum(weights)
  }
}

test "a very heavy tail has the shape that the published formulas give" {
  // The true shape is 12, which is beyond their grid of candidates.
  log_new = List.filled_by(10_000, i => -12.0 * (F64(i) + 0.5).ln())
  sample = weighed(log_new, Options { threshold: 9.0 })
  expect sample.doubt is some(:heavy_tail(shape, _)) and shape.is_near(9.65203031027056, 1e-9)
}

test "raw weights are the density ratios, scaled to the largest" (logs: List<(i8, i8)>) {
  pairs = logs + [(0, 0)]
  log_old = pairs.map(pair => F64(pair.0) / 4.0)
  log_new = pairs.map(pair => F64(pair.1) / 4.0)
  plain = List.filled_by(pairs.size, i => log_new[i].exp() / log_old[i].exp())
  largest = plain.max() else panic("no draws")
  for i, weight in from_run(log_old, log_old, log_new).raw_weights {
    expect (weight * largest / plain[i]).is_near(1.0, 1e-14)
  }
}

test "every answer goes by the smoothed weights" {
  // Draw 0 has a third of the raw weight, and very little once that's smoothed.
  var log_new = normal_draws(1000, 0.0, 1).map(x => 0.3 * x)
  log_new[0] = 6.3
  sample = weighed(log_new)
  expect sample.raw_weights[0] > 0.3 * math.sum(sample.raw_weights) and sample.weights[0] < 0.01
  expect sample.mean(x => indicator(x == 0.0)).regardless() == sample.weights[0]
  expect sample.percentile(1.0, x => x).regardless() > 0.0
  expect sample.resample(1000, 1).regardless().count(x => x == 0.0) < 12
}

test "a tiny weight still counts" {
  sample = weighed(List.filled(10, 0.0) + List.filled(90, -700.0))
  expect sample.threshold.is_near(0.5, 1e-12)
  expect sample.mean(x => indicator(x >= 10.0)).regardless() > 0.0
  expect sample.percentile(100.0, x => x).regardless() == 99.0
}

test "a limit or a percent that makes no sense is invalid" {
  expect Limit.of(F64.nan()) is none
  for bad in [-0.01, 100.01, F64.nan()] { expect Percent.of(bad) is none }
}

test "draws that are counts give the new distribution's mean" {
  // These are as near to Poisson with a mean of 0.1 as 100,000 draws can be. The new mean is 0.5.
  var draws = List<F64>()
  for faults, times in [90_485, 9048, 452, 15] { draws.grow_by(times, F64(faults)) }
  sample = from_run(draws, List.filled(draws.size, 0.0), draws.map(faults => faults * 5.0.ln()))
  expect sample.tail is :pareto(_)
  expect sample.mean(faults => faults).trusted().is_near(0.5, 0.015)
}

test "smoothing doesn't take away a rare outcome that several draws show" {
  // Eight runs of a machine broke down, and the new assumptions make that a fifth of them. A second
  // assumption changes a little too.
  log_new = normal_draws(100_000, 0.0, 1).map(x => 0.3 * x)
  broke = List.filled(8, (0.25 * 100_000.0 / 8.0).ln())
  sample = weighed(broke + log_new)
  expect sample.mean(x => indicator(x < 8.0)).trusted().is_near(0.2, 0.02)
  expect sample.effective_size < 250.0
}

test "smoothing doesn't give weight to draws that are all but impossible" {
  // The tail has 300 draws, so it reaches 50 of those.
  noise = normal_draws(10_000, 0.0, 1)
  sample = weighed(List.filled_by(10_000, i => 0.1 * noise[i] - if i < 250 { 0.0 } else { 50.0 }))
  expect sample.mean(x => indicator(x >= 250.0)).trusted() < 1e-15
}

test "smoothing can lift a few draws that are all but impossible, as README.md warns" {
  // The tail has 300 draws, so it reaches two of those.
  sample = weighed(List.filled_by(10_000, i => if i < 298 {
    F64(i + 1).ln()
  } else {
    -50.0 - F64(i) / 10_000.0
  }))

  expect sample.mean(x => indicator(x >= 298.0)).trusted().is_near(4.27e-5, 0.005e-5)
  doubt = sample.mean_interval(x => indicator(x >= 298.0)).doubt()
  expect doubt is some(:thin_answer(size, _)) and size.is_near(6.354, 0.0005)
}

test "a reliable probability is within noise of what the raw weights say" (
  clusters: List<Cluster>,
  seed: Int,
) {
  var rng = random.new(seed), log_new = List.filled_by(3000, _ => 0.3 * rng.normal())
  var ends: List<Int> = [0, log_new.size]
  for cluster in clusters.first_items(3) {
    for _ in 0..Int(cluster.count) {
      log_new.push(F64(cluster.height) / 16.0 + F64(cluster.spread) / 128.0 * rng.float())
    }

    ends.push(log_new.size)
  }

  sample = weighed(log_new, Options { threshold: each(0.7, infinity) })
  total = math.sum(sample.raw_weights)
  raw = sample.raw_weights.map(weight => weight / total)
  for nth in 1..ends.size {
    is_inside =
      List.filled_by(raw.size, i => if ends[nth - 1] <= i < ends[nth] { 1.0 } else { 0.0 })
    :reliable(probability) = sample.mean(x => at(is_inside, x)) else return
    plain = math.dot(raw, is_inside)

    // The usual standard error of a weighted mean, by the larger of each draw's two weights.
    errors = List.filled_by(raw.size, i => max(raw[i], sample.weights[i]) * (is_inside[i] - plain))
    expect probability.is_near(plain, 2.5 * math.dot(errors, errors).sqrt() + 1e-12)
  }
}

test "a heavy tail of discrete draws is unreliable" {
  // Each further fault is five times as rare, and has the weight that makes the tail's shape 0.8.
  var log_new = List<F64>()
  for faults, times in [16_000, 3200, 640, 128, 26, 5, 1] {
    log_new.grow_by(times, 0.8 * 5.0.ln() * F64(faults))
  }

  expect weighed(log_new).mean(x => x) is :unreliable(_, :heavy_tail(_, _))
}

// Ways for some draws' log densities to be awkward.
type Oddity = barely_a_float | few_steps | nearly_tied | any_bits | ruled_out | spread_out

fn Oddity.log_density(self, scale: F64, edit rng: random.Rng) -> F64 {
  match self {
    :barely_a_float => -745.5 + scale * rng.float()
    :few_steps => scale * F64(rng.below(4))
    :nearly_tied => 1e-8 * scale * rng.normal()
    :any_bits => F64.from_bits(rng.next())
    :ruled_out => impossible
    :spread_out => scale * rng.normal()
  }
}

test "any mix of awkward weights gives usable answers" (
  groups: List<(Oddity, u8, i8)>,
  efficiency: Efficiency,
  threshold: Limit,
  seed: Int,
) {
  var rng = random.new(seed), log_new: List<F64> = [0.0]
  for (oddity, count, log_scale) in groups.first_items(4) {
    scale = (F64(log_scale) / 20.0).exp()
    values = List.filled_by(Int(count), _ => oddity.log_density(scale, edit rng))
    log_new.append(values.filter(value => value < infinity))
  }

  sample = weighed(log_new, Options { efficiency, threshold })
  expect math.sum(sample.weights).is_near(1.0, 1e-12)
  expect sample.effective_size <= F64(log_new.size) + 1e-9
  ends = sample.percentiles([0.0, 100.0], x => at(log_new, x)).regardless()
  expect ends[0] > impossible
    and ends[0] <= sample.mean(x => at(log_new, x)).regardless() <= ends[1]
  expect sample.resample(5, seed).regardless().all(x => at(log_new, x) > impossible)
}

fn rare_indicator(draw: F64) -> F64 { indicator(draw >= 20_000.0) }

test "two draws that have a tenth of the raw weight can't settle a probability" {
  sample = weighed(light_tail() + [7.5, 7.6])
  doubt = sample.doubt else panic("it's reliable")
  expect is_inflated(doubt, "18483.07", "198.89")

  mean = sample.mean(rare_indicator)
  expect mean is :unreliable(_, _) and mean.doubt() == doubt
  expect mean.trusted() fails :inflated_size(_, _)
  expect mean.regardless().is_near(0.00019, 0.000005)
  expect sample.percentile(50.0, rare_indicator) == :unreliable(0.0, doubt)
  draws = sample.resample(10, 1)
  expect draws.doubt() == doubt and draws.regardless().size == 10
}

test "a lone draw is doubted once smoothing it multiplies the effective size by over 4" {
  expect is_inflated(with_outlier(6.1).doubt, "18483.89", "4613.20")
  sample = with_outlier(6.05)
  expect sample.doubt is none and sample.effective_size.is_near(18_483.89, 0.005)
  expect kish_size(sample.raw_weights).is_near(4965.01, 0.005)

  // Below that factor it's still smoothed away, as README.md warns.
  expect raw_shares(sample)[20_000].is_near(0.012, 0.0005)
  expect sample.mean(rare_indicator).trusted().is_near(0.00009, 0.000005)
}

test "both sizes allow for a chain's efficiency" {
  chain = Options { efficiency: 0.5 }
  expect is_inflated(with_outlier(6.2, chain).doubt, "9241.47", "1980.91")
  sample = with_outlier(6.0, chain)
  expect sample.doubt is none and sample.effective_size.is_near(9241.49, 0.005)
  expect (0.5 * kish_size(sample.raw_weights)).is_near(2666.82, 0.005)
}

test "a dominant draw is the earlier doubt, and no limits make its sample reliable" {
  log_new = light_tail() + [8.5]
  expect weighed(log_new).doubt is some(:dominant_draws(size, minimum))
    and size.is_near(63.71, 0.005)
    and minimum == 100.0
  lenient = Options { min_effective_size: 0.0, threshold: each(none, some(infinity)) }
  expect is_inflated(weighed(log_new, lenient).doubt, "18483.54", "63.71")
}

test "five rare draws that keep their raw weights are reliable" {
  sample = weighed(light_tail() + [7.0, 7.1, 7.2, 7.3, 7.4])
  expect sample.weights == raw_shares(sample)
  expect sample.mean(rare_indicator).trusted().is_near(0.16447, 0.000005)
  expect sample.effective_size.is_near(180.01, 0.005)
}

test "over many runs, a failure that the draws show is never reliably near 0" {
  // A failure rate of 0.0001 is raised a thousandfold, so the truth is 0.091. Another input changes
  // a little too.
  var shown = 0, near_zero = 0
  for seed in 0..40 {
    var rng = random.new(seed)
    failures = List.filled_by(20_000, _ => if rng.float() < 0.0001 { 1.0 } else { 0.0 })
    if not failures.has(1.0) { continue }
    shown += 1
    sample = weighed(failures.map(failure => failure * 1000.0.ln() + 0.3 * rng.normal()))
    if sample.mean(x => at(failures, x)) is :reliable(rate) and rate < 0.01 { near_zero += 1 }
  }

  expect shown >= 30
  expect near_zero == 0
}

test "smoothing moves a reliable probability no further than its effective size suggests" (
  heights: List<u8>,
  seed: Int,
) {
  var rng = random.new(seed)
  rare = heights.first_items(6).map(height => 3.0 + F64(height) / 40.0)
  log_new = rare + List.filled_by(5000, _ => 0.3 * rng.normal())
  options = Options { efficiency: each(1.0, 0.5), min_effective_size: each(100.0, 0.0) }
  sample = weighed(log_new, options)
  :reliable(probability) = sample.mean(x => indicator(x < F64(rare.size))) else return
  plain = math.sum(sample.raw_weights[..rare.size]) / math.sum(sample.raw_weights)

  // That's two standard errors of the difference, if the raw weights are half as precise as the
  // user is told: 2 sqrt(1 + 2^2).
  expect probability.is_near(plain, 4.5 / sample.effective_size.sqrt())
}
