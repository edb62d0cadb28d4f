// Averages of weighted values.
import math

// The weight is positive.
pub data Weighted { value: F64, weight: F64 }

// The values are finite, and their weights add up to 1.
pub fn mean(items: [Weighted]) -> F64 {
  require not items.is_empty()

  var total = math.ExactSum.new(), low = items[0].value, high = low
  for item in items {
    total.add_product(item.value, item.weight)
    low = min(low, item.value)
    high = max(high, item.value)
  }

  // The weights' rounding could otherwise give a probability above 1, or overflow.
  total.value().clamp(low, high)
}
