// Runs millions of draws through every call, and prints how long each took.
import math
import random
import reweight { Run }

const run_size = 1_000_000
const run_means: List<F64> = [-1.0, 0.0, 1.0]
const new_mean = 1.5

fn log_densities(draws: [F64], mean: F64) -> List<F64> { draws.map(x => -0.5 * (x - mean).powi(2)) }

fn timed<T: Owned, E>(name: Str, work: fn() -> T fails E) -> T fails E {
  start = Clock.monotonic()
  value = work()
  Console.print("{name}: {(Clock.monotonic() - start).ms()} ms")
  value
}

// Every other draw is a tenth likelier, give or take a blur that repeats every ten draws.
fn check_balanced_grid() {
  draws = List.filled_by(3 * run_size, i => F64(i))
  zeros = List.filled(draws.size, 0.0)
  log_new = List.filled_by(draws.size, i => F64(i % 2) * 1.1.ln() + 1e-5 * F64(i % 10))
  sample = timed("from_run in steps", () => reweight.from_run(draws, zeros, log_new))
  found = sample.percentiles([50.0, 95.0], x => x).trusted()
  if found != [1_499_999.0, 2_849_999.0] { panic("{found} should each be the last of its share") }
}

fn main() {
  check_balanced_grid()

  var rng = random.new(1)
  runs = run_means.map(mean => {
    draws = List.filled_by(run_size, _ => mean + rng.normal())
    log_old = run_means.map(other => log_densities(draws, other))
    Run { draws, log_old, log_new: log_densities(draws, new_mean) }
  })

  one = timed(
    "from_run",
    () => reweight.from_run(runs[2].draws, runs[2].log_old[2], runs[2].log_new),
  )
  sample = timed("from_runs", () => reweight.from_runs(runs))
  mean = timed("mean", () => sample.mean(x => x).trusted())
  median = timed("percentile", () => sample.percentile(50.0, x => x).trusted())
  draws = timed("resample", () => sample.resample(run_size, 1).trusted())

  for estimate in [one.mean(x => x).trusted(), mean, median, math.sum(draws) / F64(run_size)] {
    if not estimate.is_near(new_mean, 0.01) { panic("{estimate} should be near {new_mean}") }
  }

  // The upper half of a normal distribution has its mean sqrt(2 / pi) deviations up.
  upper = timed("mean_where", () => sample.mean_where(x => x > new_mean, x => x).trusted())
  expected = new_mean + (2.0 / math.pi).sqrt()
  if not upper.is_near(expected, 0.01) { panic("{upper} should be near {expected}") }

  // Under the middle run's assumptions the mean is 0, so the change is the new mean too.
  baseline = reweight.from_runs(runs.map(run => Run { ..run, log_new: run.log_old[1] }))
  average = timed("mean_interval", () => sample.mean_interval(x => x, 99.99).trusted())
  change = timed("change_from", () => sample.change_from(baseline, x => x, 99.99).trusted())
  middle =
    timed("percentile_interval", () => sample.percentile_interval(50.0, x => x, 99.99).trusted())
  for (low, high) in [
    (average.low, average.high),
    (change.low, change.high),
    (middle.low, middle.high),
  ] {
    if not (low <= new_mean <= high and high - low < 0.02) {
      panic("{low} to {high} should be narrow, and hold {new_mean}")
    }
  }
}
