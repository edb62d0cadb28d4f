// Gathers the values for an answer, and judges one that has a verdict of its own.
part of reweight

// `weights` are the sample's, or else have 0 for some more of its draws.
fn Sample.weighted_values(
  self,
  weights: [F64],
  quantity: fn(T) -> F64,
  is_usable: fn(F64) -> Bool,
) -> List<Weighted> fails InvalidValue {
  proved require weights.size == @draws.size, every weight in weights { weight >= 0.0 }
  claim if succeeds { identical(result, weighted(@draws.map(quantity), weights)) }
  claim succeeds
    == every i in 0..weights.size { weights[i] == 0.0 or is_usable(quantity(@draws[i])) }
  claim if fails error {
    0 <= error.draw < weights.size
      and weights[error.draw] > 0.0
      and not is_usable(quantity(@draws[error.draw]))
  }

  var items = List<Weighted>()
  for draw, weight in weights {
    if weight == 0.0 { continue }
    value = quantity(@draws[draw])
    if not is_usable(value) { fail InvalidValue { draw } }
    items.push(Weighted { value, weight })
  }

  items
}

// Given the values of the draws that have weight, returns them with their weights before smoothing.
fn Sample.unsmoothed(self, items: [Weighted]) -> List<Weighted> {
  claim every values: [F64] {
    if values.size == @weights.size and identical(items, weighted(values, @weights)) {
      identical(result, weighted(values, @raw_shares()))
    }
  }

  // They're scaled as `weights` were, so if nothing was smoothed, not even rounding moves an
  // answer.
  raw_weights = normalized(@raw_weights)
  var raw_items = List<Weighted>(), next = 0
  for draw, weight in @weights {
    invariant every values: [F64] {
      if values.size == @weights.size and identical(items, weighted(values, @weights)) {
        next == weighted(values, @weights[..draw]).size
          and identical(raw_items, weighted(values, @raw_shares()[..draw]))
      }
    }

    if weight == 0.0 { continue }
    prove every values: [F64] {
      if values.size == @weights.size and identical(items, weighted(values, @weights)) {
        identical(items[next].value, values[draw])
      }
    } by {
      summaries.finds_weighted(values, @weights, draw)
    }

    if raw_weights[draw] > 0.0 {
      raw_items.push(Weighted { value: items[next].value, weight: raw_weights[draw] })
    }

    next += 1
  }

  raw_items
}

// Given the values of each sample's draws that have weight, returns whether they agree at every
// draw that has weight in both.
fn Sample.has_same_values(
  self,
  items: [Weighted],
  other: Sample<T>,
  other_items: [Weighted],
) -> Bool {
  proved require @weights.size == other.weights.size
  claim every values: [F64] {
    every other_values: [F64] {
      if @are_items(items, values) and other.are_items(other_items, other_values) {
        result == @agrees(values, other, other_values)
      }
    }
  }

  var next = 0, other_next = 0
  for draw, weight in @weights {
    invariant every values: [F64] {
      every other_values: [F64] {
        if @are_items(items, values) and other.are_items(other_items, other_values) {
          next == weighted(values, @weights[..draw]).size
            and other_next == weighted(other_values, other.weights[..draw]).size
            and every i in 0..draw {
              if @weights[i] > 0.0 and other.weights[i] > 0.0 { values[i] == other_values[i] }
            }
        }
      }
    }

    prove every values: [F64] {
      every other_values: [F64] {
        if @are_items(items, values)
            and other.are_items(other_items, other_values)
            and weight > 0.0
            and other.weights[draw] > 0.0 {
          identical(items[next].value, values[draw])
            and identical(other_items[other_next].value, other_values[draw])
        }
      }
    } by {
      summaries.finds_weighted(values, @weights, draw)
      summaries.finds_weighted(other_values, other.weights, draw)  // Likewise for the other sample.
    }

    is_in_both = weight > 0.0 and other.weights[draw] > 0.0
    if is_in_both and items[next].value != other_items[other_next].value { return false }
    if weight > 0.0 { next += 1 }
    if other.weights[draw] > 0.0 { other_next += 1 }
  }

  true
}

// `ends` are the interval's at the level of 95. If it's from one sample, that's its baseline too.
fn Sample.interval_doubt(
  self,
  baseline: Sample<T>,
  own_size: F64,
  raw_answer: F64,
  ends: (F64, F64),
) -> Doubt? {
  claim is_verdict(result, own_size, raw_answer, ends, self, baseline)

  @doubt
    else baseline.doubt
    else verdict.judge_steadiness(@tail)
    else verdict.judge_steadiness(baseline.tail)
    else verdict.judge_thinness(own_size, max(@min_effective_size, baseline.min_effective_size))
    else verdict.judge_move(raw_answer, ends.0, ends.1)
}

// The draws that a condition leaves out can hide what's wrong with the rest, however sound the
// sample is. So those that have these weights are judged by themselves too.
fn Sample.part_doubt(self, weights: [F64]) -> Doubt? {
  raw_weights =
    List.filled_by(weights.size, i => if weights[i] > 0.0 { @raw_weights[i] } else { 0.0 })
  size = @efficiency * effective_count(weights)
  raw_size = @efficiency * effective_count(raw_weights)
  verdict.judge_thinness(size, @min_effective_size)
    else verdict.judge_unsmoothed(raw_size, @min_effective_size)
    else verdict.judge_heaviness(own_tail(raw_weights, @efficiency), @threshold)
    else verdict.judge_inflation(size, raw_size)
}

// The tail that some of the draws would have as a sample by themselves. The rest have weights of 0.
fn own_tail(raw_weights: [F64], efficiency: F64) -> Tail {
  smoothing.smooth(relative(raw_weights), efficiency).tail
}
