// Standard errors and intervals, from a term for each draw that says how much it sways the answer.
import math
import ./confidence { Confidence }
import ./summaries { Weighted }

// A mean, with an interval of z standard errors on each side.
pub data MeanInterval {
  value: F64,
  standard_error: F64,
  low: F64,
  high: F64,
  // About how many independent draws this answer rests on.
  effective_size: F64,
}

// Each term is one of `scaled` times 2^exponent, and so may be too large or too small for a float.
pub data Terms { scaled: List<F64>, exponent: Int }

data Noise { standard_error: F64, effective_size: F64 }

// Values are scaled so that the largest is about 2 to this power. That leaves room below it for the
// smallest weight, and above it for the smallest efficiency.
const working_exponent = 256

// Returns each item's weight times its value less the mean. The values are finite.
pub fn mean_terms(items: [Weighted]) -> Terms {
  heaviest = items.max_by(item => item.weight) else panic("some draw has a weight")
  largest = items.map(item => item.value.abs()).max() else panic("some draw has a weight")
  exponent = largest.frexp().1 - working_exponent

  // The rounded mean isn't subtracted. If nearly all of the weight is on one value, its rounding
  // would give every draw a term, and an answer that rests on a few would seem to rest on them all.
  origin = heaviest.value.ldexp(-exponent)
  offsets = items.map(item => item.value.ldexp(-exponent) - origin)
  relative = items.map(item => item.weight / heaviest.weight)
  mean = math.exact_dot(relative, offsets) / math.exact_sum(relative)
  scaled = List.filled_by(items.size, i => items[i].weight * (offsets[i] - mean))
  Terms { scaled, exponent }
}

// Puts an interval around a value that has these terms.
pub fn around(value: F64, terms: Terms, efficiency: F64, level: Confidence) -> MeanInterval {
  noise = measure(terms.scaled, efficiency)
  standard_error = noise.standard_error.ldexp(terms.exponent)
  z = confidence.normal_value(level)

  // An end may fit in a float even if z errors don't.
  low = standard_error.mul_add(-z, value)
  high = standard_error.mul_add(z, value)
  MeanInterval { value, standard_error, low, high, effective_size: noise.effective_size }
}

fn measure(terms: [F64], efficiency: F64) -> Noise {
  largest = terms.map(term => term.abs()).max() else panic("some draw has a weight")
  if largest == 0.0 { return Noise { standard_error: 0.0, effective_size: 0.0 } }

  // In units of the largest term, no square that matters underflows, and equal terms add up without
  // rounding.
  total = math.sum_of(terms, term => term.abs() / largest)
  squares = math.sum_of(terms, term => (term / largest).powi(2))
  Noise {
    standard_error: largest * (squares.sqrt() / efficiency.sqrt()),
    effective_size: efficiency * total * (total / squares),
  }
}
