// Averages and percentiles of weighted values.
import math

part proofs/summaries

pub type Percent = F64 where 0.0 <= it <= 100.0

// A share that's exactly a percent can be rounded to just under it, so this much of one is enough.
const enough = 1.0 - 5e-13

// The weight is positive.
pub data Weighted { value: F64, weight: F64 }

// The values that have weight, each with its weight.
pub spec fn weighted(values: [F64], weights: [F64]) -> [Weighted] {
  claim result.size <= weights.size

  if weights.size == 0 or weights.size > values.size { return [] }
  last = weights.size - 1
  before = weighted(values, weights[..last])
  if weights[last] > 0.0 {
    before + [Weighted { value: values[last], weight: weights[last] }]
  } else {
    before
  }
}

// It's between the least and the greatest of their values.
pub spec fn is_among(value: F64, items: [Weighted]) -> Bool {
  (any item in items { item.value <= value }) and any item in items { value <= item.value }
}

// The values are finite, and their weights add up to 1.
pub fn mean(items: [Weighted]) -> F64 {
  require not items.is_empty()
  claim if items.all(item => item.value.is_finite()) { result.is_nan() or is_among(result, items) }

  var total = math.ExactSum.new(), low = items[0].value, high = low
  for item in items {
    invariant if items.all(each => each.value.is_finite()) {
      low <= high
        and (any each in items { each.value == low })
        and any each in items { each.value == high }
    }

    total.add_product(item.value, item.weight)
    low = min(low, item.value)
    high = max(high, item.value)
  }

  // The weights' rounding could otherwise give a probability above 1, or overflow.
  total.value().clamp(low, high)
}

// The values are finite, and have only a part of the weight.
pub fn mean_of_part(items: [Weighted]) -> F64 {
  require not items.is_empty()
  claim if items.all(item => item.value.is_finite()) { is_among(result, items) }

  // The weights are divided first, since a tiny weight times a value may be too small for a float.
  total = math.exact_sum(items.map(item => item.weight))
  average = mean(items.map(item => Weighted { value: item.value, weight: item.weight / total }))
  if average.is_nan() { panic("values and weights are finite") }
  average
}

// Returns, for each percent, the least value that has that much of the weight at or below it.
pub fn percentiles(take items: List<Weighted>, percents: [Percent]) -> List<F64> {
  require not items.is_empty()
  claim result.size == percents.size
  claim every value in result {
    any item in old items { identical(value, item.value) }
  }

  ranking = Ranking.new(items)
  percents.map(percent => ranking.percentile(percent))
}

// Weighted values in ascending order, from which any percentile is quick to find.
pub type Ranking { pub readonly items: List<Weighted>, totals: List<F64> }

pub fn are_usable(items: [Weighted]) -> Bool {
  items.all(item => not item.value.is_nan() and 0.0 < item.weight < F64.infinity())
}

pub spec fn Ranking.is_ordered(self) -> Bool {
  @totals.size == @items.size > 0 and are_ascending(@totals) and every i in 0..@items.size {
    every j in 0..=i { @items[j].value <= @items[i].value }
  }
}

spec fn are_ascending(totals: [F64]) -> Bool {
  every i in 0..totals.size {
    every j in 0..=i { 0.0 <= totals[j] <= totals[i] }
  }
}

pub fn Ranking.new(take items: List<Weighted>) -> Ranking {
  require not items.is_empty()
  claim if are_usable(old items) { result.is_ordered() }

  items.sort_by(item => item.value)
  totals = compensated_totals(items.map(item => item.weight))
  Ranking { items, totals }
}

pub fn Ranking.percentile(self, percent: Percent) -> F64 {
  // The last weights may be too small to change the total.
  last = @items.size - 1
  if percent == 100.0 { return @items[last].value }

  needed = percent * enough
  @items[@totals[..last].partition_point(total => total * 100.0 / @totals[last] < needed)].value
}

// Returns running totals, in units of the largest weight. Each addition's rounding is carried into
// the next (Kahan summation), or over many draws it would add up to more than `enough` allows for.
fn compensated_totals(weights: [F64]) -> List<F64> {
  claim result.size == weights.size
  claim if weights.all(weight => 0.0 < weight < F64.infinity()) { are_ascending(result) }

  largest = weights.max() else return []
  var totals = List<F64>(), total = 0.0, carried = 0.0
  for weight in weights {
    invariant if weights.all(each => 0.0 < each < F64.infinity()) {
      are_ascending(totals) and total >= 0.0 and every each in totals { each <= total }
    }

    carried += weight / largest
    next = total + carried
    if next > total {
      carried -= next - total
      total = next
    }

    totals.push(total)
  }

  totals
}
