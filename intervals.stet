// Standard errors and intervals, from a term for each draw that says how much it sways the answer.
import math
import ./confidence { Confidence }
import ./outcomes { Outcomes }
import ./summaries { Percent, Ranking, Weighted }

// A mean or a change in one, with an interval of z standard errors on each side.
pub data MeanInterval {
  value: F64,
  standard_error: F64,
  low: F64,
  high: F64,
  // About how many independent draws this answer rests on.
  effective_size: F64,
}

// A percentile, with an interval whose ends are percentiles too.
pub data PercentileInterval {
  value: F64,
  low: F64,
  high: F64,
  // About how many independent draws this answer rests on.
  effective_size: F64,
}

// Each term is one of `scaled` times 2^exponent, and so may be too large or too small for a float.
pub data Terms { scaled: List<F64>, exponent: Int }

// A draw's term, and how much of the draw has it. That share is positive.
data Part { term: F64, share: F64 = 1.0 }

pub data Noise { standard_error: F64, effective_size: F64 }
  where standard_error >= 0.0 and effective_size >= 0.0

// Values are scaled so that the largest is about 2 to this power. That leaves room below it for the
// smallest weight, and above it for the smallest efficiency.
const working_exponent = 256

// Returns each item's weight times its value less the mean. The values are finite.
pub fn mean_terms(items: [Weighted]) -> Terms {
  heaviest = items.max_by(item => item.weight) else panic("some draw has a weight")
  var largest = 0.0
  for item in items { largest = max(largest, item.value.abs()) }
  exponent = largest.frexp().1 - working_exponent

  // The rounded mean isn't subtracted. If nearly all of the weight is on one value, its rounding
  // would give every draw a term, and an answer that rests on a few would seem to rest on them all.
  origin = heaviest.value.ldexp(-exponent)
  offsets = items.map(item => item.value.ldexp(-exponent) - origin)
  relative = items.map(item => item.weight / heaviest.weight)
  mean = math.exact_dot(relative, offsets) / math.exact_sum(relative)
  scaled = List.filled_by(items.size, i => items[i].weight * (offsets[i] - mean))
  Terms { scaled, exponent }
}

// Returns each draw's term in the sample's mean less its term in the baseline's. A draw has a term
// of 0 where it has no weight.
pub fn change_terms(sample: Outcomes, baseline: Outcomes) -> Terms {
  require sample.weights.size == baseline.weights.size

  after = mean_terms(sample.items)
  before = mean_terms(baseline.items)

  // A constant has no terms, so its scale mustn't push the other's out of a float's range.
  exponent = if after.are_zero() {
    before.exponent
  } else if before.are_zero() {
    after.exponent
  } else {
    max(after.exponent, before.exponent)
  }

  var scaled = List.filled(sample.weights.size, 0.0)
  for i, draw in sample.positions { scaled[draw] = after.at_scale(i, exponent) }
  for i, draw in baseline.positions { scaled[draw] -= before.at_scale(i, exponent) }
  Terms { scaled, exponent }
}

// Returns one of the terms, divided by 2^exponent.
fn Terms.at_scale(self, i: Int, exponent: Int) -> F64 {
  if exponent == @exponent { @scaled[i] } else { @scaled[i].ldexp(@exponent - exponent) }
}

fn Terms.are_zero(self) -> Bool { @scaled.all(term => term == 0.0) }

// Puts an interval around a value that has these terms. Its own size is at most `size_limit`.
pub fn around(
  value: F64,
  terms: Terms,
  efficiency: F64,
  level: Confidence,
  size_limit: F64 = F64.infinity(),
) -> MeanInterval {
  noise = measure(terms.scaled, term => Part { term }, efficiency)
  standard_error = noise.standard_error.ldexp(terms.exponent)
  (low, high) = ends(value, standard_error, confidence.normal_value(level))
  effective_size = min(noise.effective_size, size_limit)
  MeanInterval { value, standard_error, low, high, effective_size }
}

// About how many independent draws show how two sets of weights differ. Each draw's term is its
// share of the first set less its share of the second.
pub fn size_of_difference(first: [F64], second: [F64], efficiency: F64) -> F64 {
  require first.size == second.size
  claim result >= 0.0

  // These are the terms times a constant, which doesn't change their size. Rounded shares aren't
  // subtracted, since that would give a term to every draw even if just a few differ.
  differences = List.filled_by(first.size, i => first[i] - second[i])
  imbalance = math.exact_sum(differences) / (math.sum(first) + math.sum(second))
  parts = List.filled_by(first.size, i => {
    Part { term: differences[i] - imbalance * (first[i] + second[i]) }
  })

  measure(parts, part => part, efficiency).effective_size
}

// Returns the ends that an interval has at another level.
pub fn ends_at(interval: MeanInterval, level: Confidence) -> (F64, F64) {
  ends(interval.value, interval.standard_error, confidence.normal_value(level))
}

fn ends(value: F64, standard_error: F64, z: F64) -> (F64, F64) {
  require not value.is_nan(), standard_error >= 0.0
  proved require 0.0 < z <= 9.0
  claim result.0 <= value <= result.1

  margin = z * standard_error
  if margin.is_finite() { return (value - margin, value + margin) }

  // An end may fit in a float even if the margin doesn't.
  half = z * (standard_error / 2.0)
  if half.is_finite() { return (value - half - half, value + half + half) }

  // A change can be infinite too, and infinity less infinity would be NaN.
  (-F64.infinity(), F64.infinity())
}

// Returns the noise in the share of the weight that's below a percentile.
pub fn percentile_noise(ranking: Ranking, percent: Percent, efficiency: F64) -> Noise {
  parts = percentile_parts(ranking.items, percent, ranking.percentile(percent))
  measure(parts, part => part, efficiency)
}

// Returns a percentile, between those that are z errors of its share below and above it.
pub fn of_percentile(
  ranking: Ranking,
  percent: Percent,
  noise: Noise,
  level: Confidence,
) -> PercentileInterval {
  proved require ranking.is_ordered()
  claim identical(result.value, ranking.percentile(percent))
  claim result.low <= result.value <= result.high
  claim result.effective_size >= 0.0

  value = ranking.percentile(percent)
  margin = 100.0 * confidence.normal_value(level) * noise.standard_error
  low = ranking.percentile(max(percent - margin, 0.0))
  high = ranking.percentile(min(percent + margin, 100.0))
  proof summaries.percentiles_are_in_order(ranking, max(percent - margin, 0.0), percent)
  proof summaries.percentiles_are_in_order(ranking, percent, min(percent + margin, 100.0))
  PercentileInterval { value, low, high, effective_size: noise.effective_size }
}

// Splits the draws into parts that count as below the percentile, and parts that count as above it.
fn percentile_parts(items: [Weighted], percent: Percent, value: F64) -> List<Part> {
  // In units of the largest weight, equal weights add up without rounding.
  unit = items.map(item => item.weight).max() else panic("some draw has a weight")
  below = math.sum_of(items, item => if item.value < value { item.weight / unit } else { 0.0 })
  tied = math.sum_of(items, item => if item.value == value { item.weight / unit } else { 0.0 })
  above = math.sum_of(items, item => if item.value > value { item.weight / unit } else { 0.0 })
  total = below + tied + above

  // These add up to 1. If one were taken from the other, rounding would leave a term at 0 or 100
  // percent, where there's none.
  tied_below = ((percent * total / 100.0 - below) / tied).clamp(0.0, 1.0)
  tied_above = (((100.0 - percent) * total / 100.0 - above) / tied).clamp(0.0, 1.0)

  var parts = List<Part>()
  for item in items {
    (share_below, share_above) = if item.value < value {
      (1.0, 0.0)
    } else if item.value > value {
      (0.0, 1.0)
    } else {
      (tied_below, tied_above)
    }

    if share_below > 0.0 {
      parts.push(Part { term: item.weight * ((100.0 - percent) / 100.0), share: share_below })
    }

    if share_above > 0.0 {
      parts.push(Part { term: -item.weight * (percent / 100.0), share: share_above })
    }
  }

  parts
}

// `part_of` saves making a list of parts from a list of terms.
fn measure<T: Plain>(items: [T], part_of: fn(T) -> Part, efficiency: F64) -> Noise {
  var largest = 0.0
  for item in items { largest = max(largest, part_of(item).term.abs()) }
  if largest == 0.0 { return Noise { standard_error: 0.0, effective_size: 0.0 } }

  // In units of the largest term, no square that matters underflows, and equal terms add up without
  // rounding.
  total = math.sum_of(items, item => part_of(item).share * (part_of(item).term.abs() / largest))
  squares = math.sum_of(items, item => part_of(item).share * (part_of(item).term / largest).powi(2))
  Noise {
    standard_error: largest * (squares.sqrt() / efficiency.sqrt()),
    effective_size: efficiency * total * (total / squares),
  }
}
