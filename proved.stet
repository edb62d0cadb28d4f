// Rules that compare two calls. Each draw is its own value, which stands for any quantity.
import ./reweight { Confidence, MeanInterval, Percent, PercentileInterval, Sample }
import ./summaries { weighted }

// An impossible draw has no weight, so changing its value, even to NaN, changes no answer.
pub proof fn unweighted_values_are_ignored(a: Sample<F64>, b: Sample<F64>, percents: [Percent]) {
  require identical(a.weights, b.weights), a.weights.any(weight => weight > 0.0)
  require every i in 0..a.weights.size { a.weights[i] == 0.0 or identical(a.draws[i], b.draws[i]) }
  claim identical(mean_of(a), mean_of(b))
  claim identical(percentiles_of(a, percents), percentiles_of(b, percents))

  same_weighted(a.draws.map(x => x), b.draws.map(x => x), a.weights)
}

// Nor does it change an interval, even as part of a baseline.
pub proof fn intervals_ignore_unweighted_values(
  a: Sample<F64>,
  b: Sample<F64>,
  other: Sample<F64>,
  percent: Percent,
  level: Confidence,
) {
  require identical(a.weights, b.weights), a.weights.any(weight => weight > 0.0)
  require identical(a.raw_weights, b.raw_weights), identical(a.efficiency, b.efficiency)
  require every i in 0..a.weights.size { a.weights[i] == 0.0 or identical(a.draws[i], b.draws[i]) }
  claim if mean_interval_of(a, level) returns x and mean_interval_of(b, level) returns y {
    identical(x, y)
  }

  claim if change_of(a, other, level) returns x and change_of(b, other, level) returns y {
    identical(x, y)
  }

  claim if change_of(other, a, level) returns x and change_of(other, b, level) returns y {
    identical(x, y)
  }

  claim if percentile_interval_of(a, percent, level) returns x
      and percentile_interval_of(b, percent, level) returns y {
    identical(x, y)
  }

  same_weighted(a.draws.map(x => x), b.draws.map(x => x), a.weights)
}

// A draw that says for itself whether it meets the condition.
pub data Flagged { meets: Bool, value: F64 }

// Changing the value of a draw that doesn't count, even to NaN, leaves a mean with a condition as
// it was.
pub proof fn uncounted_values_are_ignored(a: Sample<Flagged>, b: Sample<Flagged>) {
  require identical(a.weights, b.weights)
  require every i in 0..a.weights.size {
    a.weights[i] == 0.0
      or (a.draws[i].meets == b.draws[i].meets
        and (not a.draws[i].meets or identical(a.draws[i].value, b.draws[i].value)))
  }

  claim if mean_where_of(a) returns x and mean_where_of(b) returns y { identical(x, y) }

  prove identical(
    a.counted(a.weights, draw => draw.meets),
    b.counted(b.weights, draw => draw.meets),
  )

  same_weighted(
    a.draws.map(draw => draw.value),
    b.draws.map(draw => draw.value),
    a.counted(a.weights, draw => draw.meets),
  )
}

// An interval is around exactly the answer that's given without one.
pub proof fn intervals_have_the_plain_answers(
  sample: Sample<F64>,
  baseline: Sample<F64>,
  percent: Percent,
  level: Confidence,
) {
  require sample.weights.any(weight => weight > 0.0), baseline.weights.any(weight => weight > 0.0)
  claim if mean_interval_of(sample, level) is some(interval) {
    mean_of(sample) is some(mean) and identical(interval.value, mean)
  }

  claim if change_of(sample, baseline, level) is some(interval) {
    mean_of(sample) is some(after)
      and mean_of(baseline) is some(before)
      and identical(interval.value, after - before)
  }

  claim if percentile_interval_of(sample, percent, level) is some(interval) {
    percentiles_of(sample, [percent]) is some(values) and identical(interval.value, values[0])
  }
}

// Whatever its level, a reliable interval's answer before smoothing is inside the one that the
// caller gets at 95.
pub proof fn reliable_intervals_hold_the_raw_answers(
  sample: Sample<F64>,
  baseline: Sample<F64>,
  percent: Percent,
  level: Confidence,
) {
  spec raw = weighted(sample.draws.map(x => x), sample.raw_shares())
  spec raw_baseline = weighted(baseline.draws.map(x => x), baseline.raw_shares())
  claim if sample.mean_interval(x => x, level) returns :reliable(_)
      and mean_interval_of(sample, 95.0) returns some(interval) {
    interval.low <= summaries.mean(raw) <= interval.high
  }

  claim if sample.change_from(baseline, x => x, level) returns :reliable(_)
      and change_of(sample, baseline, 95.0) returns some(interval) {
    interval.low <= summaries.mean(raw) - summaries.mean(raw_baseline) <= interval.high
  }

  claim if sample.percentile_interval(percent, x => x, level) returns :reliable(_)
      and percentile_interval_of(sample, percent, 95.0) returns some(interval) {
    interval.low <= summaries.percentiles(raw, [percent])[0] <= interval.high
  }
}

pub fn mean_of(sample: Sample<F64>) -> F64? {
  estimate = sample.mean(x => x) catch _ { return none }
  estimate.regardless()
}

pub fn mean_where_of(sample: Sample<Flagged>) -> F64? {
  estimate = sample.mean_where(draw => draw.meets, draw => draw.value) catch _ { return none }
  estimate.regardless()
}

pub fn percentiles_of(sample: Sample<F64>, percents: [Percent]) -> List<F64>? {
  estimate = sample.percentiles(percents, x => x) catch _ { return none }
  estimate.regardless()
}

pub fn mean_interval_of(sample: Sample<F64>, level: Confidence) -> MeanInterval? {
  estimate = sample.mean_interval(x => x, level) catch _ { return none }
  estimate.regardless()
}

pub fn change_of(sample: Sample<F64>, baseline: Sample<F64>, level: Confidence) -> MeanInterval? {
  estimate = sample.change_from(baseline, x => x, level) catch _ { return none }
  estimate.regardless()
}

pub fn percentile_interval_of(
  sample: Sample<F64>,
  percent: Percent,
  level: Confidence,
) -> PercentileInterval? {
  estimate = sample.percentile_interval(percent, x => x, level) catch _ { return none }
  estimate.regardless()
}

proof fn same_weighted(a: [F64], b: [F64], weights: [F64]) {
  require weights.size <= a.size, weights.size <= b.size
  require every i in 0..weights.size { weights[i] == 0.0 or identical(a[i], b[i]) }
  claim identical(weighted(a, weights), weighted(b, weights))

  if weights.size > 0 { same_weighted(a, b, weights[..weights.size - 1]) }
}
