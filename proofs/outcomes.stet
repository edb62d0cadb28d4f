part of outcomes

// Each item has the value and the weight of the draw at its position.
pub proof fn items_are_at_positions(values: [F64], weights: [F64]) {
  claim if weights.size <= values.size {
    items = weighted(values, weights)
    items.size == with_weight(weights).size and every i, draw in with_weight(weights) {
      identical(items[i], Weighted { value: values[draw], weight: weights[draw] })
    }
  }

  if weights.size > 0 { items_are_at_positions(values, weights[..weights.size - 1]) }
}

// The items at these positions, with their draws' shares for weights, less any that have none.
pub spec fn reweighted(items: [Weighted], positions: [Int], shares: [F64]) -> [Weighted] {
  if positions.size == 0 or positions.size > items.size { return [] }
  last = positions.size - 1
  before = reweighted(items, positions[..last], shares)
  if 0 <= positions[last] < shares.size and shares[positions[last]] > 0.0 {
    before + [Weighted { value: items[last].value, weight: shares[positions[last]] }]
  } else {
    before
  }
}

// Giving the first `count` draws new weights is the same as starting from those, as long as no draw
// that had no weight gets one.
pub proof fn keeps_values(values: [F64], weights: [F64], shares: [F64], count: Int) {
  require 0 <= count <= values.size, values.size == weights.size == shares.size
  require every i, share in shares {
    if share > 0.0 { weights[i] > 0.0 }
  }

  claim identical(
    reweighted(weighted(values, weights), with_weight(weights[..count]), shares),
    weighted(values, shares[..count]),
  )

  if count > 0 {
    keeps_values(values, weights, shares, count - 1)
    items_are_at_positions(values, weights[..count - 1])
    finds_weighted(values, weights, count - 1)
  }
}

// A draw's item comes right after those of the draws before it.
proof fn finds_weighted(values: [F64], weights: [F64], draw: Int) {
  claim if 0 <= draw < weights.size <= values.size and weights[draw] > 0.0 {
    at = weighted(values, weights[..draw]).size
    at < weighted(values, weights).size
      and identical(weighted(values, weights)[at].value, values[draw])
  }

  if 0 <= draw < weights.size - 1 { finds_weighted(values, weights[..weights.size - 1], draw) }
}
