// A quantity's values at the draws that have weight, for an answer that has to match them up with
// other weights or with another sample's values.
import ./summaries { Weighted, weighted }

part proofs/outcomes

// items[i] belongs to the draw at positions[i], and `weights` are those of all the sample's draws.
// An item doesn't hold its own position, since that would slow down a plain mean or percentile.
pub type Outcomes {
  pub items: List<Weighted>,
  pub readonly positions: List<Int>,
  pub readonly weights: [F64],
}
  claim identical(@positions, with_weight(@weights))

// They're the outcomes of draws that have these values.
pub spec fn Outcomes.are_of(self, values: [F64]) -> Bool {
  values.size == @weights.size
    and @items.size == @positions.size
    and identical(@items, weighted(values, @weights))
}

// The positions of the draws that have weight, in order.
pub spec fn with_weight(weights: [F64]) -> [Int] {
  claim every i, draw in result {
    0 <= draw < weights.size and weights[draw] > 0.0 and every j in 0..i { result[j] < draw }
  }

  claim every draw, weight in weights {
    if weight > 0.0 { result.has(draw) }
  }

  if weights.size == 0 { return [] }
  last = weights.size - 1
  before = with_weight(weights[..last])
  if weights[last] > 0.0 { before + [last] } else { before }
}

// Returns the positions of the draws that have weight, in order.
pub fn find_positions(weights: [F64]) -> List<Int> {
  claim identical(result, with_weight(weights))

  var positions = List<Int>()
  for draw, weight in weights {
    if weight > 0.0 { positions.push(draw) }
  }

  positions
}

pub fn Outcomes.new(
  take items: List<Weighted>,
  take positions: List<Int>,
  weights: [F64],
) -> Outcomes {
  proved require identical(positions, with_weight(weights))

  Outcomes { items, positions, weights }
}

// Whether the two have the same value at every draw that has weight in both.
pub fn Outcomes.agrees_with(self, other: Outcomes) -> Bool {
  proved require @items.size == @positions.size, other.items.size == other.positions.size
  claim result == every i, draw in @positions {
    every j, other_draw in other.positions {
      if draw == other_draw { @items[i].value == other.items[j].value }
    }
  }

  var other_values = List.filled(other.weights.size, 0.0)
  for i, draw in other.positions {
    invariant every j in 0..i {
      identical(other_values[other.positions[j]], other.items[j].value)
    }

    other_values[draw] = other.items[i].value
  }

  for i, draw in @positions {
    if other.weights[draw] > 0.0 and @items[i].value != other_values[draw] { return false }
  }

  true
}
