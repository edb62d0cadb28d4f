import math
import random
import ./tests/helpers { at, indicator, infinity, log_normal, normal_draws, normal_sample, weighed }

test "weights are in proportion to new density over old" {
  sample = from_run<Text>(["a", "b", "c"], [0.0, 2.0.ln(), 0.0], [0.0, 6.0.ln(), impossible])
  expect sample.weights[0].is_near(0.25, 1e-15) and sample.weights[1].is_near(0.75, 1e-15)
  expect sample.weights[2] == 0.0
  expect sample.effective_size.is_near(1.6, 1e-12)
}

test "unchanged assumptions give equal weights, whatever the constant" {
  draws = normal_draws(1000, 0.0, 1)
  log_old = draws.map(x => log_normal(x, 0.0, 1.0))
  constant = each(0.0, 0.1, -5000.0)
  sample = from_run(draws, log_old, log_old.map(value => value + constant))
  expect sample.tail == :flat
  expect sample.weights.all(weight => weight.is_near(0.001, 1e-14))
  expect sample.effective_size.is_near(1000.0, 1e-9)
}

test "the effective size is what theory predicts" {
  // Moving a standard normal's mean by m leaves a fraction exp(-m^2) of the draws.
  efficiency = each(1.0, 0.25)
  sample = normal_sample(10_000, 0.5, 1.0, Options { efficiency })
  expect (sample.effective_size / (10_000.0 * efficiency)).is_near((-0.25).exp(), 0.02)
}

test "the most extreme log densities don't overflow" {
  huge = F64.max_value()
  expect from_run<Int>([1, 2], [-huge, huge], [huge, -huge]).weights == [1.0, 0.0]
  expect from_run<Int>([1, 2], [huge, huge], [-huge, -huge]).weights == [0.5, 0.5]
}

test "any valid densities give weights that add up to 1" (values: List<F64>, seed: Int) {
  choices = values.filter(value => value.is_finite()) + [0.0]
  var rng = random.new(seed)
  log_old = List.filled_by(100, _ => choices[rng.below(choices.size)])
  log_new = List.filled_by(100, _ => choices[rng.below(choices.size)] * rng.float())
  sample = from_run(List.filled(100, 0), log_old, log_new)
  expect math.sum(sample.weights).is_near(1.0, 1e-12)
  expect 0.999 <= sample.effective_size <= 100.001
}

test "input that makes no sense is refused" {
  second = Position { run: 0, draw: 1 }
  expect from_run<Int>([], [], []) fails :no_draws
  expect from_run<Int>([1], [0.0], [impossible]) fails :no_possible_draw
  expect from_run<Int>([1, 2], [0.0], [0.0, 0.0]) fails :wrong_count(0)
  expect from_run<Int>([1], [0.0], [0.0, 0.0]) fails :wrong_count(0)
  for bad in [F64.nan(), infinity, impossible] {
    expect from_run<Int>([1, 2], [0.0, bad], [0.0, 0.0]) fails :bad_old_density(second)
  }

  for bad in [F64.nan(), infinity] {
    expect from_run<Int>([1, 2], [0.0, 0.0], [0.0, bad]) fails :bad_new_density(second)
  }
}

test "each error says what's wrong, and where" {
  place = Position { run: 2, draw: 1 }
  expect "{InputError.no_draws}" == "there are no draws"
  expect "{InputError.no_possible_draw}" == "every draw is impossible under the new assumptions"
  expect "{InputError.wrong_count(2)}" == "run 2 has the wrong number of log densities"
  expect "{InputError.bad_old_density(place)}" == "draw 1 of run 2 has an invalid old log density"
  expect "{InputError.bad_new_density(place)}" == "draw 1 of run 2 has an invalid new log density"
  expect "{InvalidValue { draw: 3 }}" == "the quantity is NaN or infinite for draw 3"
}

test "means are those of the new distribution" {
  sample = normal_sample(20_000, 0.5, 0.8)
  expect sample.mean(x => x).trusted().is_near(0.5, 0.02)
  expect sample.mean(x => (x - 0.5).powi(2)).trusted().is_near(0.64, 0.02)
  expect sample.mean(x => if x > 0.5 { 1.0 } else { 0.0 }).trusted().is_near(0.5, 0.02)
}

test "the mean of a constant is that constant" {
  constant = each(1.0, 0.1, -0.1, F64.max_value(), -F64.max_value())
  expect normal_sample(each(49, 500), 0.5, 1.0).mean(_ => constant).regardless() == constant
}

test "an impossible draw isn't asked for its value" {
  sample = from_run<F64>([-1.0, 4.0, 16.0], [0.0, 0.0, 0.0], [impossible, 0.0, 0.0])
  expect sample.mean(x => x.sqrt()).regardless() == 3.0
  expect sample.mean(x => (8.0 - x).sqrt()) fails InvalidValue { draw: 2 }
  expect sample.mean(x => 1.0 / (x - 4.0)) fails InvalidValue { draw: 1 }
}

test "percentiles are those of the new distribution" {
  sample = normal_sample(20_000, 0.5, 0.8)
  expect sample.percentile(50.0, x => x).trusted().is_near(0.5, 0.03)
  expect sample.percentile(10.0, x => x).trusted().is_near(0.5 - 1.282 * 0.8, 0.05)
  range = sample.percentiles([5.0, 95.0], x => x).trusted()
  expect range[0].is_near(0.5 - 1.645 * 0.8, 0.05) and range[1].is_near(0.5 + 1.645 * 0.8, 0.05)
}

test "a percentile is never an impossible draw's, and may be infinite" {
  draws: List<F64> = [-9.0, F64.nan(), 1.0, infinity]
  sample = from_run(draws, [0.0, 0.0, 0.0, 0.0], [impossible, impossible, 0.0, 0.0])
  expect sample.percentiles([0.0, 100.0], x => x).regardless() == [1.0, infinity]
  expect sample.percentile(50.0, x => x - x) fails InvalidValue { draw: 3 }
}

test "resampled draws follow the new distribution, and a seed repeats them" {
  sample = normal_sample(10_000, 0.5, 0.8)
  draws = sample.resample(2000, 7).trusted()
  expect (math.sum(draws) / 2000.0).is_near(0.5, 0.05)
  expect sample.resample(2000, 7).trusted() == draws
  expect sample.resample(2000, 8).trusted() != draws
}

test "resampling returns any number of the possible draws" {
  sample = from_run<Text>(["a", "b", "c"], [0.0, 0.0, 0.0], [impossible, 0.0, impossible])
  count = each(0, 1, 10)
  expect sample.resample(count, 1).regardless() == List<Text>.filled(count, "b")
}

// Draw i has the weight i + 1, except that draw 3 is impossible.
fn ten_rising() -> Sample<F64> {
  weighed(List.filled_by(10, i => if i == 3 { impossible } else { F64(i + 1).ln() }))
}

test "a seed gives the draws that it always has" {
  expect ten_rising().resample(8, 7)
    == :unreliable([8.0, 2.0, 6.0, 7.0, 8.0, 9.0, 4.0, 7.0], :unknown_tail)
}

test "no percents give no percentiles, which still have a verdict" {
  expect ten_rising().percentiles([], x => x) == :unreliable([], :unknown_tail)
}

test "raw weights are the density ratios, scaled to the largest" (logs: List<(i8, i8)>) {
  pairs = logs + [(0, 0)]
  log_old = pairs.map(pair => F64(pair.0) / 4.0)
  log_new = pairs.map(pair => F64(pair.1) / 4.0)
  plain = List.filled_by(pairs.size, i => log_new[i].exp() / log_old[i].exp())
  largest = plain.max() else panic("no draws")
  for i, weight in from_run(log_old, log_old, log_new).raw_weights {
    expect (weight * largest / plain[i]).is_near(1.0, 1e-14)
  }
}

test "a tiny weight still counts" {
  sample = weighed(List.filled(10, 0.0) + List.filled(90, -700.0))
  expect sample.threshold.is_near(0.5, 1e-12)
  expect sample.mean(x => indicator(x >= 10.0)).regardless() > 0.0
  expect sample.percentile(100.0, x => x).regardless() == 99.0
}

// Ways for some draws' log densities to be awkward.
type Oddity = barely_a_float | few_steps | nearly_tied | any_bits | ruled_out | spread_out

fn Oddity.log_density(self, scale: F64, edit rng: random.Rng) -> F64 {
  match self {
    :barely_a_float => -745.5 + scale * rng.float()
    :few_steps => scale * F64(rng.below(4))
    :nearly_tied => 1e-8 * scale * rng.normal()
    :any_bits => F64.from_bits(rng.next())
    :ruled_out => impossible
    :spread_out => scale * rng.normal()
  }
}

test "any mix of awkward weights gives usable answers" (
  groups: List<(Oddity, u8, i8)>,
  efficiency: Efficiency,
  threshold: Limit,
  seed: Int,
) {
  var rng = random.new(seed), log_new: List<F64> = [0.0]
  for (oddity, count, log_scale) in groups.first_items(4) {
    scale = (F64(log_scale) / 20.0).exp()
    values = List.filled_by(Int(count), _ => oddity.log_density(scale, edit rng))
    log_new.append(values.filter(value => value < infinity))
  }

  sample = weighed(log_new, Options { efficiency, threshold })
  expect math.sum(sample.weights).is_near(1.0, 1e-12)
  expect sample.effective_size <= F64(log_new.size) + 1e-9
  ends = sample.percentiles([0.0, 100.0], x => at(log_new, x)).regardless()
  expect ends[0] > impossible
    and ends[0] <= sample.mean(x => at(log_new, x)).regardless() <= ends[1]
  expect sample.resample(5, seed).regardless().all(x => at(log_new, x) > impossible)
}
