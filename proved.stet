// Rules that compare two calls. Each draw is its own value, which stands for any quantity.
import ./reweight { Percent, Sample }
import ./summaries { weighted }

// An impossible draw has no weight, so changing its value, even to NaN, changes no answer.
pub proof fn unweighted_values_are_ignored(a: Sample<F64>, b: Sample<F64>, percents: [Percent]) {
  require identical(a.weights, b.weights), a.weights.any(weight => weight > 0.0)
  require every i in 0..a.weights.size { a.weights[i] == 0.0 or identical(a.draws[i], b.draws[i]) }
  claim identical(mean_of(a), mean_of(b))
  claim identical(percentiles_of(a, percents), percentiles_of(b, percents))

  same_weighted(a.draws.map(x => x), b.draws.map(x => x), a.weights)
}

pub fn mean_of(sample: Sample<F64>) -> F64? {
  estimate = sample.mean(x => x) catch _ { return none }
  estimate.regardless()
}

pub fn percentiles_of(sample: Sample<F64>, percents: [Percent]) -> List<F64>? {
  estimate = sample.percentiles(percents, x => x) catch _ { return none }
  estimate.regardless()
}

proof fn same_weighted(a: [F64], b: [F64], weights: [F64]) {
  require weights.size <= a.size, weights.size <= b.size
  require every i in 0..weights.size { weights[i] == 0.0 or identical(a[i], b[i]) }
  claim identical(weighted(a, weights), weighted(b, weights))

  if weights.size > 0 { same_weighted(a, b, weights[..weights.size - 1]) }
}
