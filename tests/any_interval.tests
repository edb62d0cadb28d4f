// Checks all three kinds of interval against plain formulas, awkward input and known answers.
import math
import random
import reweight {
  Confidence, Doubt, Efficiency, MeanInterval, Options, Percent, Sample, impossible,
}
import ./helpers { at, indicator, weighed }

const z_at_95 = 1.959963984540054

fn plain_terms(sample: Sample<F64>, values: [F64]) -> List<F64> {
  mean = math.dot(sample.weights, values)
  List.filled_by(values.size, i => sample.weights[i] * (values[i] - mean))
}

fn is_close(a: F64, b: F64) -> Bool { a.is_near(b, 1e-9 * b.abs() + 1e-12) }

fn size_of_terms(terms: [F64], efficiency: F64) -> F64 {
  efficiency * math.sum_of(terms, term => term.abs()).powi(2) / math.dot(terms, terms)
}

fn has_terms(
  interval: MeanInterval,
  terms: [F64],
  efficiency: F64,
  size_limit: F64 = F64.infinity(),
) -> Bool {
  error = (math.dot(terms, terms) / efficiency).sqrt()
  size = min(size_of_terms(terms, efficiency), size_limit)
  is_close(interval.standard_error, error)
    and is_close(interval.low, interval.value - z_at_95 * error)
    and is_close(interval.high, interval.value + z_at_95 * error)
    and is_close(interval.effective_size, size)
}

// 300 draws, of which about a tenth are impossible.
fn uneven(efficiency: F64, edit rng: random.Rng) -> Sample<F64> {
  log_new = List.filled_by(300, _ => if rng.below(10) == 0 { impossible } else { rng.normal() })
  weighed(log_new, Options { efficiency })
}

test "a mean and a change follow the plain formulas" (seed: Int) {
  var rng = random.new(seed)
  (first, second) = (0.1 + 1.5 * rng.float(), 0.1 + 1.5 * rng.float())
  sample = uneven(first, edit rng)
  baseline = uneven(second, edit rng)
  values = List.filled_by(300, _ => 3.0 + rng.normal())
  terms = plain_terms(sample, values)
  mean = sample.mean_interval(x => at(values, x)).regardless()
  expect has_terms(mean, terms, min(first, 1.0))

  baseline_terms = plain_terms(baseline, values)
  differences = List.filled_by(300, i => terms[i] - baseline_terms[i])
  change = sample.change_from(baseline, x => at(values, x)).regardless()
  efficiency = min(min(first, second), 1.0)
  (total, baseline_total) = (math.sum(sample.raw_weights), math.sum(baseline.raw_weights))
  shifts = List.filled_by(
    300,
    i => sample.raw_weights[i] / total - baseline.raw_weights[i] / baseline_total,
  )
  expect has_terms(change, differences, efficiency, size_of_terms(shifts, efficiency))
}

test "a percentile follows the plain formulas, with or without ties" (seed: Int) {
  var rng = random.new(seed)
  efficiency = 0.1 + 0.9 * rng.float()
  sample = uneven(efficiency, edit rng)
  kinds = each(1, 4, 1_000_000)
  values = List.filled_by(300, _ => F64(rng.below(kinds)))
  p = 0.001 + 0.998 * rng.float()
  value = sample.percentile(100.0 * p, x => at(values, x)).regardless()

  below = math.dot(sample.weights, values.map(other => indicator(other < value)))
  tied = math.dot(sample.weights, values.map(other => indicator(other == value)))
  var total = 0.0, squares = 0.0
  for i, weight in sample.weights {
    as_below = if values[i] == value { (p - below) / tied } else { indicator(values[i] < value) }
    total += as_below * weight * (1.0 - p) + (1.0 - as_below) * weight * p
    squares += as_below * (weight * (1.0 - p)).powi(2) + (1.0 - as_below) * (weight * p).powi(2)
  }

  margin = z_at_95 * (squares / efficiency).sqrt()
  shares = [max(p - margin, 0.0), p, min(p + margin, 1.0)]
  expected = sample.percentiles(shares.map(share => Percent(100.0 * share)), x => at(values, x))
  interval = sample.percentile_interval(100.0 * p, x => at(values, x)).regardless()
  expect expected.regardless() == [interval.low, interval.value, interval.high]
  expect is_close(interval.effective_size, efficiency * total * total / squares)
}

// Equal weights, but for a few that may be anything up to far too small for a float.
fn awkward(drops: [u16], efficiency: Efficiency, edit rng: random.Rng) -> Sample<F64> {
  var log_new = List.filled(40, 0.0)
  for drop in drops { log_new[1 + rng.below(39)] = -F64(drop % 760) }
  weighed(log_new, Options { efficiency, min_effective_size: 0.0 })
}

fn is_sound(size: F64, doubt: Doubt?) -> Bool {
  0.0 <= size <= 40.001 and (size > 0.0 or doubt is not none)
}

test "any weights, values, efficiency and level give intervals that contain their estimates" (
  drops: List<u16>,
  numbers: List<F64>,
  efficiency: Efficiency,
  level: Confidence,
  percent: Percent,
  seed: Int,
) {
  var rng = random.new(seed)
  sample = awkward(drops, efficiency, edit rng)
  baseline = awkward(drops, 1.0, edit rng)
  extremes = [0.0, 5e-324, F64.max_value(), -F64.max_value()]
  choices =
    numbers.filter(number => number.is_finite()) + [extremes[rng.below(4)], extremes[rng.below(4)]]
  values = List.filled_by(40, _ => choices[rng.below(choices.size)])
  plain = sample.mean(x => at(values, x)).regardless()

  for (estimate, value) in [
    (sample.mean_interval(x => at(values, x), level), plain),
    (
      sample.change_from(baseline, x => at(values, x), level),
      plain - baseline.mean(x => at(values, x)).regardless(),
    ),
  ] {
    interval = estimate.regardless()
    expect interval.value == value and interval.low <= value <= interval.high
    expect interval.standard_error >= 0.0
    expect is_sound(interval.effective_size, estimate.doubt())
  }

  ranked = sample.percentile_interval(percent, x => at(values, x), level)
  found = ranked.regardless()
  expect found.value == sample.percentile(percent, x => at(values, x)).regardless()
  expect found.low <= found.value <= found.high and is_sound(found.effective_size, ranked.doubt())
}

test "no weights or values make a mean reliable if under 25 draws differ from the rest" (
  rare: List<(F64, i8)>,
  common: i8,
  seed: Int,
) {
  var rng = random.new(seed)
  odd = rare.filter(draw => draw.0.is_finite()).first_items(24).list()
  values = odd.map(draw => draw.0) + List.filled(2000, F64(common) / 10.0)
  sample = weighed(
    odd.map(draw => F64(draw.1) / 2.0 - 62.0) + List.filled_by(2000, _ => 0.2 * rng.normal())
  )
  expect sample.mean_interval(x => at(values, x)) is :unreliable(_, _)
}

test "over many runs, about 95 in 100 intervals hold the truth" {
  // The draws are standard normal, and the new mean, the median and the change are all 0.3.
  var hits = [0, 0, 0]
  for seed in 0..200 {
    var rng = random.new(seed)
    draws = List.filled_by(500, _ => rng.normal())
    zeros = List.filled(500, 0.0)
    sample = reweight.from_run(copy draws, zeros, draws.map(x => 0.3 * x))
    mean = sample.mean_interval(x => x).regardless()
    change = sample.change_from(reweight.from_run(draws, zeros, zeros), x => x).regardless()
    median = sample.percentile_interval(50.0, x => x).regardless()
    for i, (low, high) in [
      (mean.low, mean.high),
      (change.low, change.high),
      (median.low, median.high),
    ] {
      if low <= 0.3 <= high { hits[i] += 1 }
    }
  }

  // That's three standard deviations on each side of 190.
  expect hits.all(count => 181 <= count <= 199)
}
