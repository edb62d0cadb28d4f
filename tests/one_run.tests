// One run's weights and effective size, and the input that's refused.
import math
import random
import reweight { InputError, InvalidValue, Options, Position, from_run, impossible }
import ./helpers { infinity, log_normal, normal_draws, normal_sample }

test "weights are in proportion to new density over old" {
  sample = from_run<Text>(["a", "b", "c"], [0.0, 2.0.ln(), 0.0], [0.0, 6.0.ln(), impossible])
  expect sample.weights[0].is_near(0.25, 1e-15) and sample.weights[1].is_near(0.75, 1e-15)
  expect sample.weights[2] == 0.0
  expect sample.effective_size.is_near(1.6, 1e-12)
}

test "raw weights are the density ratios, scaled to the largest" (logs: List<(i8, i8)>) {
  pairs = logs + [(0, 0)]
  log_old = pairs.map(pair => F64(pair.0) / 4.0)
  log_new = pairs.map(pair => F64(pair.1) / 4.0)
  plain = List.filled_by(pairs.size, i => log_new[i].exp() / log_old[i].exp())
  largest = plain.max() else panic("no draws")
  for i, weight in from_run(log_old, log_old, log_new).raw_weights {
    expect (weight * largest / plain[i]).is_near(1.0, 1e-14)
  }
}

test "unchanged assumptions give equal weights, whatever the constant" {
  draws = normal_draws(1000, 0.0, 1)
  log_old = draws.map(x => log_normal(x, 0.0, 1.0))
  constant = each(0.0, 0.1, -5000.0)
  sample = from_run(draws, log_old, log_old.map(value => value + constant))
  expect sample.tail == :flat
  expect sample.weights.all(weight => weight.is_near(0.001, 1e-14))
  expect sample.effective_size.is_near(1000.0, 1e-9)
}

test "the effective size is what theory predicts" {
  // Moving a standard normal's mean by m leaves a fraction exp(-m^2) of the draws.
  efficiency = each(1.0, 0.25)
  sample = normal_sample(10_000, 0.5, 1.0, Options { efficiency })
  expect (sample.effective_size / (10_000.0 * efficiency)).is_near((-0.25).exp(), 0.02)
}

test "the most extreme log densities don't overflow" {
  huge = F64.max_value()
  expect from_run<Int>([1, 2], [-huge, huge], [huge, -huge]).weights == [1.0, 0.0]
  expect from_run<Int>([1, 2], [huge, huge], [-huge, -huge]).weights == [0.5, 0.5]
}

test "any valid densities give weights that add up to 1" (values: List<F64>, seed: Int) {
  choices = values.filter(value => value.is_finite()) + [0.0]
  var rng = random.new(seed)
  log_old = List.filled_by(100, _ => choices[rng.below(choices.size)])
  log_new = List.filled_by(100, _ => choices[rng.below(choices.size)] * rng.float())
  sample = from_run(List.filled(100, 0), log_old, log_new)
  expect math.sum(sample.weights).is_near(1.0, 1e-12)
  expect 0.999 <= sample.effective_size <= 100.001
}

test "input that makes no sense is refused" {
  second = Position { run: 0, draw: 1 }
  expect from_run<Int>([], [], []) fails :no_draws
  expect from_run<Int>([1], [0.0], [impossible]) fails :no_possible_draw
  expect from_run<Int>([1, 2], [0.0], [0.0, 0.0]) fails :wrong_count(0)
  expect from_run<Int>([1], [0.0], [0.0, 0.0]) fails :wrong_count(0)
  for bad in [F64.nan(), infinity, impossible] {
    expect from_run<Int>([1, 2], [0.0, bad], [0.0, 0.0]) fails :bad_old_density(second)
  }

  for bad in [F64.nan(), infinity] {
    expect from_run<Int>([1, 2], [0.0, 0.0], [0.0, bad]) fails :bad_new_density(second)
  }
}

test "each error says what's wrong, and where" {
  place = Position { run: 2, draw: 1 }
  expect "{InputError.no_draws}" == "there are no draws"
  expect "{InputError.no_possible_draw}" == "every draw is impossible under the new assumptions"
  expect "{InputError.wrong_count(2)}" == "run 2 has the wrong number of log densities"
  expect "{InputError.bad_old_density(place)}" == "draw 1 of run 2 has an invalid old log density"
  expect "{InputError.bad_new_density(place)}" == "draw 1 of run 2 has an invalid new log density"
  expect "{InvalidValue { draw: 3 }}" == "the quantity is NaN or infinite for draw 3"
}
