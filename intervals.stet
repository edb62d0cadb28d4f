// Standard errors and intervals, from a term for each draw that says how much it sways the answer.
import math
import ./confidence { Confidence }
import ./summaries { Weighted }

// A mean or a change in one, with an interval of z standard errors on each side.
pub data MeanInterval {
  value: F64,
  standard_error: F64,
  low: F64,
  high: F64,
  // About how many independent draws this answer rests on.
  effective_size: F64,
}

// Each term is one of `scaled` times 2^exponent, and so may be too large or too small for a float.
pub data Terms { scaled: List<F64>, exponent: Int }

data Noise { standard_error: F64, effective_size: F64 }

// Values are scaled so that the largest is about 2 to this power. That leaves room below it for the
// smallest weight, and above it for the smallest efficiency.
const working_exponent = 256

// Returns each item's weight times its value less the mean. The values are finite.
pub fn mean_terms(items: [Weighted]) -> Terms {
  heaviest = items.max_by(item => item.weight) else panic("some draw has a weight")
  largest = items.map(item => item.value.abs()).max() else panic("some draw has a weight")
  exponent = largest.frexp().1 - working_exponent

  // The rounded mean isn't subtracted. If nearly all of the weight is on one value, its rounding
  // would give every draw a term, and an answer that rests on a few would seem to rest on them all.
  origin = heaviest.value.ldexp(-exponent)
  offsets = items.map(item => item.value.ldexp(-exponent) - origin)
  relative = items.map(item => item.weight / heaviest.weight)
  mean = math.exact_dot(relative, offsets) / math.exact_sum(relative)
  scaled = List.filled_by(items.size, i => items[i].weight * (offsets[i] - mean))
  Terms { scaled, exponent }
}

// Given the terms of the draws that have weight, returns those of all the draws. The rest have 0.
pub fn Terms.by_position(self, weights: [F64]) -> Terms {
  var scaled = List.filled(weights.size, 0.0), next = 0
  for draw, weight in weights {
    if weight == 0.0 { continue }
    scaled[draw] = @scaled[next]
    next += 1
  }

  Terms { scaled, exponent: @exponent }
}

pub fn Terms.minus(self, other: Terms) -> Terms {
  require @scaled.size == other.scaled.size

  // A constant has no terms, so its scale mustn't push the other's out of a float's range.
  exponent = if @are_zero() {
    other.exponent
  } else if other.are_zero() {
    @exponent
  } else {
    max(@exponent, other.exponent)
  }

  scaled = List.filled_by(@scaled.size, i => {
    @scaled[i].ldexp(@exponent - exponent) - other.scaled[i].ldexp(other.exponent - exponent)
  })

  Terms { scaled, exponent }
}

fn Terms.are_zero(self) -> Bool { @scaled.all(term => term == 0.0) }

// Puts an interval around a value that has these terms.
pub fn around(value: F64, terms: Terms, efficiency: F64, level: Confidence) -> MeanInterval {
  noise = measure(terms.scaled, efficiency)
  standard_error = noise.standard_error.ldexp(terms.exponent)
  (low, high) = ends(value, standard_error, confidence.normal_value(level))
  MeanInterval { value, standard_error, low, high, effective_size: noise.effective_size }
}

fn ends(value: F64, standard_error: F64, z: F64) -> (F64, F64) {
  // A change can be infinite too, and infinity less infinity would be NaN.
  if standard_error == F64.infinity() { return (-F64.infinity(), F64.infinity()) }

  // An end may fit in a float even if z errors don't.
  (standard_error.mul_add(-z, value), standard_error.mul_add(z, value))
}

fn measure(terms: [F64], efficiency: F64) -> Noise {
  largest = terms.map(term => term.abs()).max() else panic("some draw has a weight")
  if largest == 0.0 { return Noise { standard_error: 0.0, effective_size: 0.0 } }

  // In units of the largest term, no square that matters underflows, and equal terms add up without
  // rounding.
  total = math.sum_of(terms, term => term.abs() / largest)
  squares = math.sum_of(terms, term => (term / largest).powi(2))
  Noise {
    standard_error: largest * (squares.sqrt() / efficiency.sqrt()),
    effective_size: efficiency * total * (total / squares),
  }
}
