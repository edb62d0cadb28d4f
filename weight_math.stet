// Arithmetic on lists of weights.
import math

pub spec fn are_weights(weights: [F64]) -> Bool {
  every i in 0..weights.size { 0.0 <= weights[i] <= 1.0 }
}

// No weight overtakes another, and equal ones stay equal.
pub spec fn keeps_order(before: [F64], after: [F64]) -> Bool {
  after.size == before.size and every i in 0..before.size {
    every j in 0..before.size {
      if before[i] <= before[j] { after[i] <= after[j] }
    }
  }
}

// Scales weights so that they add up to 1.
pub fn normalized(weights: [F64]) -> List<F64> {
  proved require are_weights(weights)
  claim keeps_order(weights, result)
  claim every i in 0..weights.size {
    if weights[i] == 0.0 { result[i] == 0.0 } else { result[i] >= 0.0 }
  }

  total = total_weight(weights)
  weights.map(weight => weight / total)
}

pub fn total_weight(weights: [F64]) -> F64 {
  total = math.exact_sum(weights)
  if not (total > 0.0 and total.is_finite()) { panic("some draw has a weight") }
  total
}

// Kish's formula, which gives n for n equal weights, and 1 if one draw has all of the weight.
pub fn effective_count(weights: [F64]) -> F64 {
  scaled = relative(weights)
  math.sum(scaled).powi(2) / math.dot(scaled, scaled)
}

// Scales weights so that the largest is 1, since tiny ones would underflow a square or a fit.
pub fn relative(weights: [F64]) -> List<F64> {
  largest = weights.max() else panic("there are draws")
  weights.map(weight => weight / largest)
}
