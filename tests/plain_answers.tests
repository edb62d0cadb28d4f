// Means, percentiles and resampled draws, which have no intervals.
import math
import random
import reweight { Efficiency, InvalidValue, Limit, Options, Sample, from_run, impossible }
import ./helpers { at, indicator, infinity, normal_sample, weighed }

test "means are those of the new distribution" {
  sample = normal_sample(20_000, 0.5, 0.8)
  expect sample.mean(x => x).trusted().is_near(0.5, 0.02)
  expect sample.mean(x => (x - 0.5).powi(2)).trusted().is_near(0.64, 0.02)
  expect sample.mean(x => if x > 0.5 { 1.0 } else { 0.0 }).trusted().is_near(0.5, 0.02)
}

test "the mean of a constant is that constant" {
  constant = each(1.0, 0.1, -0.1, F64.max_value(), -F64.max_value())
  expect normal_sample(each(49, 500), 0.5, 1.0).mean(_ => constant).regardless() == constant
}

test "an impossible draw isn't asked for its value" {
  sample = from_run<F64>([-1.0, 4.0, 16.0], [0.0, 0.0, 0.0], [impossible, 0.0, 0.0])
  expect sample.mean(x => x.sqrt()).regardless() == 3.0
  expect sample.mean(x => (8.0 - x).sqrt()) fails InvalidValue { draw: 2 }
  expect sample.mean(x => 1.0 / (x - 4.0)) fails InvalidValue { draw: 1 }
}

test "percentiles are those of the new distribution" {
  sample = normal_sample(20_000, 0.5, 0.8)
  expect sample.percentile(50.0, x => x).trusted().is_near(0.5, 0.03)
  expect sample.percentile(10.0, x => x).trusted().is_near(0.5 - 1.282 * 0.8, 0.05)
  range = sample.percentiles([5.0, 95.0], x => x).trusted()
  expect range[0].is_near(0.5 - 1.645 * 0.8, 0.05) and range[1].is_near(0.5 + 1.645 * 0.8, 0.05)
}

test "a percentile is never an impossible draw's, and may be infinite" {
  draws: List<F64> = [-9.0, F64.nan(), 1.0, infinity]
  sample = from_run(draws, [0.0, 0.0, 0.0, 0.0], [impossible, impossible, 0.0, 0.0])
  expect sample.percentiles([0.0, 100.0], x => x).regardless() == [1.0, infinity]
  expect sample.percentile(50.0, x => x - x) fails InvalidValue { draw: 3 }
}

// Draw i has the weight i + 1, except that draw 3 is impossible.
fn ten_rising() -> Sample<F64> {
  weighed(List.filled_by(10, i => if i == 3 { impossible } else { F64(i + 1).ln() }))
}

test "no percents give no percentiles, which still have a verdict" {
  expect ten_rising().percentiles([], x => x) == :unreliable([], :unknown_tail)
}

test "resampled draws follow the new distribution, and a seed repeats them" {
  sample = normal_sample(10_000, 0.5, 0.8)
  draws = sample.resample(2000, 7).trusted()
  expect (math.sum(draws) / 2000.0).is_near(0.5, 0.05)
  expect sample.resample(2000, 7).trusted() == draws
  expect sample.resample(2000, 8).trusted() != draws
}

test "resampling returns any number of the possible draws" {
  sample = from_run<Text>(["a", "b", "c"], [0.0, 0.0, 0.0], [impossible, 0.0, impossible])
  count = each(0, 1, 10)
  expect sample.resample(count, 1).regardless() == List<Text>.filled(count, "b")
}

test "a seed gives the draws that it always has" {
  expect ten_rising().resample(8, 7)
    == :unreliable([8.0, 2.0, 6.0, 7.0, 8.0, 9.0, 4.0, 7.0], :unknown_tail)
}

test "a tiny weight still counts" {
  sample = weighed(List.filled(10, 0.0) + List.filled(90, -700.0))
  expect sample.threshold.is_near(0.5, 1e-12)
  expect sample.mean(x => indicator(x >= 10.0)).regardless() > 0.0
  expect sample.percentile(100.0, x => x).regardless() == 99.0
}

// Ways for some draws' log densities to be awkward.
type Oddity = barely_a_float | few_steps | nearly_tied | any_bits | ruled_out | spread_out

fn Oddity.log_density(self, scale: F64, edit rng: random.Rng) -> F64 {
  match self {
    :barely_a_float => -745.5 + scale * rng.float()
    :few_steps => scale * F64(rng.below(4))
    :nearly_tied => 1e-8 * scale * rng.normal()
    :any_bits => F64.from_bits(rng.next())
    :ruled_out => impossible
    :spread_out => scale * rng.normal()
  }
}

test "any mix of awkward weights gives usable answers" (
  groups: List<(Oddity, u8, i8)>,
  efficiency: Efficiency,
  threshold: Limit,
  seed: Int,
) {
  var rng = random.new(seed), log_new: List<F64> = [0.0]
  for (oddity, count, log_scale) in groups.first_items(4) {
    scale = (F64(log_scale) / 20.0).exp()
    values = List.filled_by(Int(count), _ => oddity.log_density(scale, edit rng))
    log_new.append(values.filter(value => value < infinity))
  }

  sample = weighed(log_new, Options { efficiency, threshold })
  expect math.sum(sample.weights).is_near(1.0, 1e-12)
  expect sample.effective_size <= F64(log_new.size) + 1e-9
  ends = sample.percentiles([0.0, 100.0], x => at(log_new, x)).regardless()
  expect ends[0] > impossible
    and ends[0] <= sample.mean(x => at(log_new, x)).regardless() <= ends[1]
  expect sample.resample(5, seed).regardless().all(x => at(log_new, x) > impossible)
}
