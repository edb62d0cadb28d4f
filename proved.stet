// Rules that compare two calls. Each draw is its own value, which stands for any quantity.
import ./reweight { Confidence, MeanInterval, Percent, PercentileInterval, Sample }
import ./summaries { weighted }

// An impossible draw has no weight, so changing its value, even to NaN, changes no answer.
pub proof fn unweighted_values_are_ignored(a: Sample<F64>, b: Sample<F64>, percents: [Percent]) {
  require identical(a.weights, b.weights), a.weights.any(weight => weight > 0.0)
  require every i in 0..a.weights.size { a.weights[i] == 0.0 or identical(a.draws[i], b.draws[i]) }
  claim identical(mean_of(a), mean_of(b))
  claim identical(percentiles_of(a, percents), percentiles_of(b, percents))

  same_weighted(a.draws.map(x => x), b.draws.map(x => x), a.weights)
}

// Nor does it change an interval, even as part of a baseline.
pub proof fn intervals_ignore_unweighted_values(
  a: Sample<F64>,
  b: Sample<F64>,
  other: Sample<F64>,
  percent: Percent,
  level: Confidence,
) {
  require identical(a.weights, b.weights), a.weights.any(weight => weight > 0.0)
  require identical(a.efficiency, b.efficiency)
  require every i in 0..a.weights.size { a.weights[i] == 0.0 or identical(a.draws[i], b.draws[i]) }
  claim identical(mean_interval_of(a, level), mean_interval_of(b, level))
  claim identical(change_of(a, other, level), change_of(b, other, level))
  claim identical(change_of(other, a, level), change_of(other, b, level))
  claim identical(
    percentile_interval_of(a, percent, level),
    percentile_interval_of(b, percent, level),
  )

  same_weighted(a.draws.map(x => x), b.draws.map(x => x), a.weights)
}

// An interval is around exactly the answer that's given without one.
pub proof fn intervals_have_the_plain_answers(
  sample: Sample<F64>,
  baseline: Sample<F64>,
  percent: Percent,
  level: Confidence,
) {
  require sample.weights.any(weight => weight > 0.0), baseline.weights.any(weight => weight > 0.0)
  claim if mean_interval_of(sample, level) is some(interval) {
    mean_of(sample) is some(mean) and identical(interval.value, mean)
  }

  claim if change_of(sample, baseline, level) is some(interval) {
    mean_of(sample) is some(after)
      and mean_of(baseline) is some(before)
      and identical(interval.value, after - before)
  }

  claim if percentile_interval_of(sample, percent, level) is some(interval) {
    percentiles_of(sample, [percent]) is some(values) and identical(interval.value, values[0])
  }
}

pub fn mean_of(sample: Sample<F64>) -> F64? {
  estimate = sample.mean(x => x) catch _ { return none }
  estimate.regardless()
}

pub fn percentiles_of(sample: Sample<F64>, percents: [Percent]) -> List<F64>? {
  estimate = sample.percentiles(percents, x => x) catch _ { return none }
  estimate.regardless()
}

pub fn mean_interval_of(sample: Sample<F64>, level: Confidence) -> MeanInterval? {
  estimate = sample.mean_interval(x => x, level) catch _ { return none }
  estimate.regardless()
}

pub fn change_of(sample: Sample<F64>, baseline: Sample<F64>, level: Confidence) -> MeanInterval? {
  estimate = sample.change_from(baseline, x => x, level) catch _ { return none }
  estimate.regardless()
}

pub fn percentile_interval_of(
  sample: Sample<F64>,
  percent: Percent,
  level: Confidence,
) -> PercentileInterval? {
  estimate = sample.percentile_interval(percent, x => x, level) catch _ { return none }
  estimate.regardless()
}

proof fn same_weighted(a: [F64], b: [F64], weights: [F64]) {
  require weights.size <= a.size, weights.size <= b.size
  require every i in 0..weights.size { weights[i] == 0.0 or identical(a[i], b[i]) }
  claim identical(weighted(a, weights), weighted(b, weights))

  if weights.size > 0 { same_weighted(a, b, weights[..weights.size - 1]) }
}
