// Several runs, weighed as one mixture: their weights, their errors and their own doubt.
// The package is imported by its path, so that its private module mixture can be too.
import math
import random
import ../mixture
import ../reweight { Efficiency, Options, Position, Run, from_run, from_runs, impossible }
import ./helpers { infinity, is_inflated, light_tail, log_normal, normal_draws }

// Runs from normal distributions with these means, for a new one whose mean is 0.
fn normal_runs(means: [F64], sizes: [Size], new_deviation: F64, seed: Int = 0) -> List<Run<F64>> {
  List.filled_by(means.size, run => {
    draws = normal_draws(sizes[run], means[run], seed * means.size + run)
    log_old = means.map(mean => draws.map(x => log_normal(x, mean, 1.0)))
    Run { draws, log_old, log_new: draws.map(x => log_normal(x, 0.0, new_deviation)) }
  })
}

test "several runs are weighed by the mixture of their densities" (a: u8, b: u8, seed: Int) {
  sizes: List<Size> = [Int(a), Int(b), 1]
  means: List<F64> = [-1.0, 0.5, 2.0]
  sample = from_runs(normal_runs(means, sizes, 1.5, seed % 1000))
  plain = sample.draws.map(x => {
    var mixed = 0.0
    for run, mean in means { mixed += F64(sizes[run]) * log_normal(x, mean, 1.0).exp() }
    log_normal(x, 0.0, 1.5).exp() / mixed
  })

  largest = plain.max() else panic("no draws")
  expect sample.draws.size == sizes.sum()
  for i, weight in sample.raw_weights { expect weight.is_near(plain[i] / largest, 1e-12) }
}

test "runs that each miss the new distribution can cover it together" {
  runs = normal_runs([-2.5, 2.5], [2000, 6000], 1.0)
  expect from_run(runs[0].draws, runs[0].log_old[0], runs[0].log_new).doubt is not none
  sample = from_runs(runs)
  expect sample.mean(x => x).trusted().is_near(0.0, 0.1)
  expect sample.mean(x => x * x).trusted().is_near(1.0, 0.1)
}

test "a draw may be impossible under another run's assumptions" {
  sample = from_runs<Int>([
    Run {
      draws: [1, 2],
      log_old: [[0.0, 0.0], [impossible, impossible]],
      log_new: [0.0, impossible],
    },
    Run { draws: [3], log_old: [[impossible], [0.0]], log_new: [0.0] },
  ])

  expect sample.draws == [1, 2, 3] and sample.weights[1] == 0.0
  expect sample.weights[2].is_near(2.0 / 3.0, 1e-15)
}

test "a constant that every run leaves out does no harm" {
  var runs = normal_runs([-0.5, 0.5], [1000, 2000], 1.0)
  for edit run in runs {
    run.log_old = run.log_old.map(list => list.map(value => value - 300.0))
  }

  expect from_runs(runs).mean(x => x).trusted().is_near(0.0, 0.1)
}

fn picked_from(choices: [F64], count: Size, edit rng: random.Rng) -> List<F64> {
  List.filled_by(count, _ => choices[rng.below(choices.size)])
}

test "any valid runs give weights that add up to 1" (
  values: List<F64>,
  sizes: [u8; 2],
  efficiency: Efficiency,
  seed: Int,
) {
  finite = values.filter(value => value.is_finite()) + [0.0]
  others = finite + [impossible]
  var rng = random.new(seed)
  var runs = List<Run<Int>>()
  for index, size in [Int(sizes[0]) % 40, Int(sizes[1]) % 40, 1] {
    var log_old = List<List<F64>>()
    for k in 0..3 {
      log_old.push(picked_from(if k == index { finite } else { others }, size, edit rng))
    }

    log_new = picked_from(if index == 2 { finite } else { others }, size, edit rng)
    runs.push(Run { draws: List.filled(size, 0), log_old, log_new })
  }

  sample = from_runs(runs, Options { efficiency })
  expect math.sum(sample.weights).is_near(1.0, 1e-12)
  expect sample.effective_size <= F64(sample.draws.size) + 1e-9
}

test "the most extreme log densities don't overflow a mixture" {
  huge = F64.max_value()
  first = Run<Int> { draws: [1], log_old: [[huge], [each(huge, -huge)]], log_new: [huge] }
  second = Run<Int> { draws: [2], log_old: [[-huge], [-huge]], log_new: [huge] }
  expect from_runs<Int>([first, second]).weights == [0.0, 1.0]
}

test "an impossible draw's value changes no answer, from one run or several" {
  var runs = normal_runs([-0.5, 0.5], [300, 300], 1.0)
  for edit run in runs { run.log_new[7] = impossible }
  var changed = copy runs
  value = each(F64.nan(), infinity, -1e300)
  for edit run in changed { run.draws[7] = value }

  (a, b) = if each(1, 2) == 2 {
    (from_runs(runs), from_runs(changed))
  } else {
    (
      from_run(runs[0].draws, runs[0].log_old[0], runs[0].log_new),
      from_run(changed[0].draws, runs[0].log_old[0], runs[0].log_new),
    )
  }

  expect a.mean(x => x) == b.mean(x => x)
  expect a.percentiles([0.0, 50.0, 100.0], x => x) == b.percentiles([0.0, 50.0, 100.0], x => x)
  expect a.resample(2000, 1) == b.resample(2000, 1)
}

test "a bad run is refused by its position" {
  good = normal_runs([0.0, 1.0], [3, 3], 1.0)
  last = Position { run: 1, draw: 2 }
  var runs = copy good
  runs[1].log_old[each(0, 1)][2] = each(F64.nan(), infinity)
  expect from_runs(runs) fails :bad_old_density(last)
  runs = good
  runs[1].log_old[1][2] = impossible
  expect from_runs(runs) fails :bad_old_density(last)
  runs = good
  runs[1].log_new[2] = F64.nan()
  expect from_runs(runs) fails :bad_new_density(last)
  runs = good
  runs[1].log_old[0].push(0.0)
  expect from_runs(runs) fails :wrong_count(1)
  expect from_runs<F64>([good[0]]) fails :wrong_count(0)
  expect from_runs<F64>([]) fails :no_draws
}

test "runs that have no possible draw are refused" {
  empty = Run<Int> { draws: [], log_old: [[], []], log_new: [] }
  ruled_out = Run<Int> { draws: [1], log_old: [[0.0], [0.0]], log_new: [impossible] }
  expect from_runs<Int>([empty, empty]) fails :no_draws
  expect from_runs<Int>([empty, ruled_out]) fails :no_possible_draw
}

test "a run that lacks its normalizing constant makes estimates unreliable" {
  constant = each(-300.0, -1.0, 1.0, 300.0)
  var runs = normal_runs([-0.5, 0.5], [1000, 2000], 1.0)
  for edit run in runs {
    run.log_old[1] = run.log_old[1].map(value => value + constant)
  }

  expect from_runs(runs).mean(x => x) is :unreliable(_, :inconsistent_run(_))
}

test "correct runs are consistent, however much they overlap" {
  distance = each(0.0, 1.0, 3.0, 6.0, 100.0)
  for seed in 0..40 {
    runs = normal_runs([0.0, distance, -distance], [300, 100, 10], 1.0, seed)
    expect mixture.combine(runs, 1.0).inconsistent_run is none
  }
}

// Two runs of 2,000 draws, whose densities say that any draw is the first run's with probability
// `share`. Only 0.5 would fit.
fn lopsided_runs(share: F64) -> List<Run<F64>> {
  zeros = List.filled(2000, 0.0)
  log_old = [share, 1.0 - share].map(density => List.filled(2000, density.ln()))
  List.filled(2, Run { draws: zeros, log_old, log_new: zeros })
}

test "a run may be five deviations from its size, which are wider for a chain" {
  // The first run's count is 4000 * share, and at an efficiency of 1 its deviation is about 31.5.
  (efficiency, deviation) = each((1.0, 31.5), (0.25, 62.5), (4.0, 31.5))
  step = each(-1.0, 1.0) * deviation / 4000.0
  expect from_runs(lopsided_runs(0.5 + 4.9 * step), Options { efficiency }).doubt is none
  expect from_runs(lopsided_runs(0.5 + 5.1 * step), Options { efficiency }).doubt
    == :inconsistent_run(0)
}

test "runs that barely overlap may have five stray draws" {
  for strays in [4, 6] {
    var runs = normal_runs([0.0, 100.0], [500, 500], 1.0)
    for draw in 0..strays { runs[0].log_old[1][draw] = 100.0 }
    expect (mixture.combine(runs, 1.0).inconsistent_run is none) == (strays == 4)
  }
}

test "the doubt names the first run that doesn't fit" {
  // The last two runs overlap, and one lacks its constant. Those before them are far away.
  sound = each(0, 1, 2)
  means = List.filled_by(sound, i => 100.0 * F64(i + 1)) + [-0.5, 0.5]
  var runs = normal_runs(means, List.filled(means.size, 1000), 1.0)
  for edit run in runs {
    run.log_old[sound + 1] = run.log_old[sound + 1].map(value => value + 1.0)
  }

  expect from_runs(runs).doubt == :inconsistent_run(sound)
}

test "several runs are judged by the caller's limits, before their own doubt" {
  runs = lopsided_runs(0.9)
  expect from_runs(runs).doubt == :inconsistent_run(0)
  expect from_runs(runs, Options { efficiency: 0.5, min_effective_size: 2001.0 }).doubt
    == :few_effective_draws(2000.0, 2001.0)
}

test "several runs are doubted for an inflated size, after their own doubt" {
  log_new = light_tail() + [7.5, 7.6]
  var runs = [log_new[..10_000], log_new[10_000..]].map(part => {
    zeros = List.filled(part.size, 0.0)
    Run<F64> { draws: zeros, log_old: [zeros, zeros], log_new: part }
  })

  expect is_inflated(from_runs(runs).doubt, "18483.07", "198.89")
  for edit run in runs { run.log_old[1] = List.filled(run.draws.size, 1.0) }
  expect from_runs(runs).doubt == :inconsistent_run(0)
}
