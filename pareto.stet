// The generalized Pareto distribution, which describes how far large values exceed a cutoff.
import math

// The larger the shape, the heavier the tail. At 0.5 the variance becomes infinite, and at 1 so
// does the mean. A negative shape has an upper bound.
pub data Pareto { shape: F64, scale: F64 }

// A short tail says little, so its shape is pulled toward 0.5 as if by ten more values. This is the
// prior of Vehtari, Simpson, Gelman, Yao and Gabry (2024), whose thresholds assume it.
const prior_shape = 0.5
const prior_size = 10.0

// Fits a curve to excesses over a cutoff, which are in ascending order, by the method of Zhang and
// Stephens (2009). Returns none if they span too many powers of ten for a float.
pub fn fit(excesses: [F64]) -> Pareto? {
  require excesses.size >= 2
  claim if result is some(curve) { curve.shape.is_finite() }

  size = F64(excesses.size)
  curve = likeliest(excesses, mean_ratio(excesses))
  shape = (curve.shape * size + prior_shape * prior_size) / (size + prior_size)
  if not shape.is_finite() or not curve.scale.is_finite() { return none }
  Pareto { shape, scale: curve.scale }
}

// Returns the excess that has this fraction of the distribution below it.
pub fn Pareto.quantile(self, fraction: F64) -> F64 {
  exponential = -(-fraction).log1p()
  if @shape == 0.0 { return @scale * exponential }
  @scale * (@shape * exponential).expm1() / @shape
}

// Estimates shape / scale, by averaging a grid of candidates in proportion to their likelihoods.
fn mean_ratio(excesses: [F64]) -> F64 {
  ratios = candidate_ratios(excesses)
  log_likelihoods = ratios.map(ratio => {
    curve = likeliest(excesses, ratio)
    -F64(excesses.size) * (curve.scale.ln() + curve.shape + 1.0)
  })

  best = log_likelihoods.max() else panic("the grid has at least 30 candidates")
  likelihoods = log_likelihoods.map(each => (each - best).exp())
  math.dot(ratios, likelihoods) / math.sum(likelihoods)
}

fn candidate_ratios(excesses: [F64]) -> List<F64> {
  count = 30 + excesses.size.isqrt()
  largest = excesses[excesses.size - 1]
  quartile = excesses[(excesses.size + 2) / 4 - 1]
  List.filled_by(count, i => {
    ((F64(count) / (F64(i) + 0.5)).sqrt() - 1.0) / (3.0 * quartile) - 1.0 / largest
  })
}

// Returns the curve that fits best among those with this value of shape / scale.
fn likeliest(excesses: [F64], ratio: F64) -> Pareto {
  size = F64(excesses.size)
  if ratio == 0.0 {
    return Pareto { shape: 0.0, scale: math.sum(excesses) / size }
  }

  shape = math.sum_of(excesses, excess => (ratio * excess).log1p()) / size
  Pareto { shape, scale: shape / ratio }
}
