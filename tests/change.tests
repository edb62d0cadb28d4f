import random
import reweight { ChangeError, InvalidValue, Options, Sample, impossible }
import ./helpers {
  at, indicator, is_thin, is_unsteady, nudged, pareto_tailed, parity, rounds_to, two_runs,
  unchanged, weighed, without_first_hundred,
}

test "a change is far more precise than either mean, since their noise cancels" {
  before = unchanged(1000).mean_interval(x => x).trusted()
  after = nudged().mean_interval(x => x).trusted()
  expect rounds_to(before.value, "499.5") and rounds_to(before.standard_error, "9.1287")
  expect rounds_to(after.value, "503.9554") and rounds_to(after.standard_error, "9.2636")
  expect nudged().change_from(unchanged(1000), x => x).trusted().value == after.value - before.value

  scale = each(1.0, 1e200, 1e-200)
  change = nudged().change_from(unchanged(1000), x => x * scale).trusted()
  expect rounds_to(change.value / scale, "4.4554")
  expect rounds_to(change.standard_error / scale, "0.38033")
  expect rounds_to(change.low / scale, "3.7100") and rounds_to(change.high / scale, "5.2009")
  expect rounds_to(change.effective_size, "346.40")
}

test "swapping the two samples changes only the sign" {
  forward = nudged().change_from(unchanged(1000), x => x, level: 99.0).trusted()
  back = unchanged(1000).change_from(nudged(), x => x, level: 99.0).trusted()
  expect rounds_to(back.value, "-4.4554") and rounds_to(back.high, "-3.4758")
  expect back.standard_error == forward.standard_error
  expect back.low == -forward.high and back.high == -forward.low
}

test "a change goes by the lower efficiency and the higher minimum" {
  chain = Options { efficiency: 0.5 }
  for change in [
    nudged(chain).change_from(unchanged(1000), x => x),
    nudged().change_from(unchanged(1000, chain), x => x),
  ] {
    expect rounds_to(change.trusted().standard_error, "0.53787")
  }

  strict = Options { min_effective_size: 400.0 }
  expect is_thin(nudged(strict).change_from(unchanged(1000), x => x).doubt(), "346.40", 400.0)
  expect is_thin(nudged().change_from(unchanged(1000, strict), x => x).doubt(), "346.40", 400.0)
}

test "a sample against itself gives 0, and is thin" {
  change = nudged().change_from(nudged(), x => x)
  expect change.regardless().value == 0.0 and change.regardless().standard_error == 0.0
  expect change.doubt() == :thin_answer(0.0, 100.0)
}

test "samples of different lengths are refused, before any value is looked at" {
  expect nudged().change_from(unchanged(400), x => x) fails :different_lengths(1000, 400)
  expect unchanged(400).change_from(nudged(), _ => F64.nan()) fails :different_lengths(400, 1000)
}

test "draws stay paired when some have no weight" {
  change = without_first_hundred().change_from(unchanged(1000), x => x).trusted()
  expect rounds_to(change.value, "50.0000") and rounds_to(change.standard_error, "4.8305")
  expect rounds_to(change.effective_size, "347.14")
}

test "draws stay paired when each sample rules out different ones" {
  baseline = weighed(List.filled(900, 0.0) + List.filled(100, impossible))
  var calls = 0
  estimate = without_first_hundred().change_from(baseline, x => {
    calls += 1
    x
  })

  change = estimate.trusted()
  expect rounds_to(change.value, "100.0000") and rounds_to(change.standard_error, "7.0419")
  expect rounds_to(change.effective_size, "200.00")
  expect calls == 1800
}

test "an unusable value is named with its sample, and the baseline is checked last" {
  bad = each(F64.nan(), F64.infinity())
  (some_draws, all_draws) = (without_first_hundred(), unchanged(1000))
  expect some_draws.change_from(all_draws, x => if x == 3.0 { bad } else { x }) fails :in_baseline(
    InvalidValue { draw: 3 }
  )
  expect all_draws.change_from(some_draws, x => if x == 3.0 { bad } else { x }) fails :in_sample(
    InvalidValue { draw: 3 }
  )
  expect some_draws.change_from(all_draws, _ => bad) fails :in_sample(InvalidValue { draw: 100 })
  expect some_draws.change_from(some_draws, x => if x == 3.0 { bad } else { x }) succeeds
}

test "each error of a change says what's wrong, and where" {
  invalid = InvalidValue { draw: 3 }
  expect "{ChangeError.different_lengths(1000, 400)}"
    == "the sample has 1000 draws, but the baseline has 400"
  expect "{ChangeError.in_sample(invalid)}"
    == "the quantity is NaN or infinite for draw 3 of the sample"
  expect "{ChangeError.in_baseline(invalid)}"
    == "the quantity is NaN or infinite for draw 3 of the baseline"
}

test "either sample's tail gives a change its verdict" {
  shape = each(0.4, 0.6, 0.9)
  (tailed, flat) = (pareto_tailed(shape), unchanged(4000))
  doubt = tailed.mean_interval(parity).doubt()
  expect tailed.change_from(flat, parity).doubt() == doubt
  expect flat.change_from(tailed, parity).doubt() == doubt
}

test "the sample's doubt is first, then the baseline's, and then their shapes in that order" {
  (heavy, heavier) = (pareto_tailed(0.9), pareto_tailed(1.2))
  expect heavy.change_from(heavier, parity).doubt() == heavy.doubt
  expect heavier.change_from(heavy, parity).doubt() == heavier.doubt
  expect pareto_tailed(0.6).change_from(heavy, parity) is :unreliable(_, :heavy_tail(_, _))
  expect is_unsteady(pareto_tailed(0.6).change_from(pareto_tailed(0.65), parity).doubt(), "0.591")
  lighter = pareto_tailed(0.55)
  expect lighter.tail is :pareto(shape)
    and lighter.change_from(pareto_tailed(0.6), parity).doubt() == :unsteady_error(shape)
}

test "either sample may be from several runs" {
  sample = weighed(List.filled_by(400, i => F64(i) / 400.0))
  expect sample.change_from(two_runs(0.0), x => x) == sample.change_from(unchanged(400), x => x)
  expect sample.change_from(two_runs(1.0), x => x).doubt() == :inconsistent_run(0)
  expect two_runs(1.0).change_from(sample, x => x).doubt() == :inconsistent_run(0)
}

fn equally_weighted(draws: [F64], options: Options = Options {}) -> Sample<F64> {
  zeros = List.filled(draws.size, 0.0)
  reweight.from_run(copy draws, zeros, zeros, options)
}

test "each sample's values come from its own draws, however far apart their sizes are" {
  small = equally_weighted(List.filled_by(400, i => F64(i) * 1e-200))
  constant = equally_weighted(List.filled(400, 1e200))
  for change in [small.change_from(constant, x => x), constant.change_from(small, x => x)] {
    expect change.trusted().value.abs() == 1e200
    expect rounds_to(change.trusted().standard_error / 1e-200, "5.7735")
  }

  tripled = equally_weighted(List.filled_by(400, i => F64(i) * 3e-200))
  expect rounds_to(tripled.change_from(small, x => x).trusted().standard_error / 2e-200, "5.7735")
}

test "the order of the baseline's draws changes the error, since they're paired by position" {
  draws = List.filled_by(1000, i => 1.1 * F64(i))
  for (ordered, error) in [(draws, "0.91287"), (draws.reversed(), "19.170")] {
    change = unchanged(1000).change_from(equally_weighted(ordered), x => x).trusted()
    expect rounds_to(change.value, "-49.95") and rounds_to(change.standard_error, error)
    expect rounds_to(change.effective_size, "750.00")
  }
}

test "a change that's too large for a float is infinite, and inside its interval" {
  values = List.filled_by(400, i => 1e308 + F64(i) * 1e305)
  baseline = equally_weighted(values.map(x => -x))
  change = equally_weighted(values).change_from(baseline, x => x).regardless()
  expect change.value == F64.infinity() and change.low == change.value == change.high
  expect rounds_to(change.standard_error / 2e305, "5.7735")

  chain = equally_weighted(values, Options { efficiency: 1e-300 })
  vague = chain.change_from(baseline, x => x).regardless()
  expect vague.low == -F64.infinity() and vague.high == F64.infinity()
}

fn with_first(count: Size, log_new: F64, options: Options = Options {}) -> Sample<F64> {
  weighed(List.filled(count, log_new) + List.filled(10_000 - count, 0.0), options)
}

fn failure(draw: F64) -> F64 { indicator(draw >= 9900.0) }

test "ruling out seven draws that didn't fail isn't a reliable rise in failures" {
  (sample, baseline) = (with_first(7, impossible), unchanged(10_000))
  change = sample.change_from(baseline, failure)
  expect rounds_to(change.regardless().value * 1e6, "7.0049")
  expect is_thin(change.doubt(), "27.98", 100.0)
  expect rounds_to(change.regardless().effective_size, "27.98")
  expect baseline.change_from(sample, failure).doubt() == change.doubt()
  expect is_thin(with_first(7, 10.0.ln()).change_from(baseline, failure).doubt(), "27.98", 100.0)
}

test "by default a change takes more than 25 draws that differ, at the lower efficiency" {
  baseline = unchanged(10_000)
  expect is_thin(with_first(25, impossible).change_from(baseline, failure).doubt(), "99.75", 100.0)
  enough = with_first(26, impossible)
  expect rounds_to(enough.change_from(baseline, failure).trusted().effective_size, "103.73")

  chain = Options { efficiency: 0.5 }
  for change in [
    with_first(26, impossible, chain).change_from(baseline, failure),
    enough.change_from(unchanged(10_000, chain), failure),
  ] {
    expect is_thin(change.doubt(), "51.86", 100.0)
  }
}

test "ruling out one draw is thin, even if its value is near the mean" {
  sample = weighed(List.filled_by(1001, i => if i == 510 { impossible } else { 0.0 }))
  change = sample.change_from(unchanged(1001), x => x)
  expect change.regardless().value.is_near(-0.01, 1e-12) and is_thin(change.doubt(), "3.996", 100.0)
}

test "a change between samples whose values differ doesn't go by how their weights differ" {
  sample = weighed(List.filled(7, impossible) + List.filled(993, 0.0))
  change =
    sample.change_from(equally_weighted(List.filled_by(1000, i => F64(2 * i))), x => x).trusted()
  expect change.value.is_near(-496.0, 1e-9) and rounds_to(change.effective_size, "725.29")
}

test "values only have to agree at the draws that have weight in both samples" {
  // Draw 3 has weight only in the baseline, and draw 9 only in the sample.
  changed = each(3, 9, 8, 9999)
  var draws = List.filled_by(10_000, i => F64(i)), log_new = List.filled(10_000, 0.0)
  draws[changed] += 0.5
  log_new[9] = impossible
  baseline = reweight.from_run(draws, List.filled(10_000, 0.0), log_new)
  change = with_first(7, impossible).change_from(baseline, x => x * 1e-9 + failure(x))
  expect (change.regardless().effective_size < 30.0) == (changed is 3 | 9)
}

// How one draw's new log density in the sample differs from the baseline's.
type Difference = ruled_out | ruled_in | slight | large | barely_there

fn Difference.log_densities(self, log: F64, edit rng: random.Rng) -> (F64, F64) {
  match self {
    :ruled_out => (impossible, log)
    :ruled_in => (log, impossible)
    :slight => (log + 1e-6 * rng.normal(), log)
    :large => (log + rng.normal(), log)
    // Its share of the weight is about as large as the rounding of the total.
    :barely_there => (impossible, -28.0 - 6.0 * rng.float())
  }
}

test "no change is reliable if the samples differ only in how likely 24 draws or fewer are" (
  seed: Int,
) {
  var rng = random.new(seed)
  difference = each(Difference.all)
  spread = each(0.0, 0.3)
  var after = List.filled_by(2000, _ => spread * rng.normal())
  var before = copy after
  values = List.filled_by(2000, _ => indicator(rng.below(10) == 0) + spread * rng.normal())
  for draw in 0..1 + rng.below(24) {
    logs = difference.log_densities(before[draw], edit rng)
    after[draw] = logs.0
    before[draw] = logs.1
  }

  // Their efficiencies differ, so smoothing does too, on more draws than those.
  baseline = weighed(before, Options { efficiency: each(1.0, 0.9) })
  change = weighed(after).change_from(baseline, x => at(values, x))
  expect change is :unreliable(_, _) and change.regardless().effective_size < 100.0
}
