// Gathers the values for an answer, and judges one that has a verdict of its own.
part of reweight

// `weights` are the sample's, or else have 0 for some more of its draws.
fn Sample.weighted_values(
  self,
  weights: [F64],
  quantity: fn(T) -> F64,
  is_usable: fn(F64) -> Bool,
) -> List<Weighted> fails InvalidValue {
  proved require weights.size == @draws.size, every weight in weights { weight >= 0.0 }
  claim if succeeds { identical(result, weighted(@draws.map(quantity), weights)) }
  claim succeeds
    == every i in 0..weights.size { weights[i] == 0.0 or is_usable(quantity(@draws[i])) }
  claim if fails error {
    0 <= error.draw < weights.size
      and weights[error.draw] > 0.0
      and not is_usable(quantity(@draws[error.draw]))
  }

  var items = List<Weighted>()
  for draw, weight in weights {
    if weight == 0.0 { continue }
    value = quantity(@draws[draw])
    if not is_usable(value) { fail InvalidValue { draw } }
    items.push(Weighted { value, weight })
  }

  items
}

// Returns the values that `weighted_values` does, along with their draws' positions.
fn Sample.outcomes(self, quantity: fn(T) -> F64, is_usable: fn(F64) -> Bool) -> Outcomes
    fails InvalidValue {
  claim succeeds
    == every i in 0..@weights.size { @weights[i] == 0.0 or is_usable(quantity(@draws[i])) }
  claim if succeeds {
    identical(result.weights, @weights) and result.are_of(@draws.map(quantity))
  }

  proof outcomes.items_are_at_positions(@draws.map(quantity), @weights)
  positions = outcomes.find_positions(@weights)
  items = positions.map(draw => {
    value = quantity(@draws[draw])
    if not is_usable(value) { fail InvalidValue { draw } }
    Weighted { value, weight: @weights[draw] }
  })

  Outcomes(items, positions, @weights)
}

// Returns the sample's outcomes with their shares of the weight before smoothing.
fn Sample.unsmoothed(self, found: Outcomes) -> List<Weighted> {
  proved require identical(found.weights, @weights), found.items.size == found.positions.size
  claim every values: [F64] {
    if found.are_of(values) { identical(result, weighted(values, @raw_shares())) }
  } by {
    outcomes.keeps_values(values, @weights, @raw_shares(), @weights.size)
  }

  // They're scaled as `weights` were, so if nothing was smoothed, not even rounding moves an
  // answer.
  total = total_weight(@raw_weights)
  var items = List<Weighted>()
  items.reserve(found.items.size)
  for i, draw in found.positions {
    invariant identical(
      items,
      outcomes.reweighted(found.items, found.positions[..i], @raw_shares()),
    )

    share = @raw_weights[draw] / total
    if share > 0.0 {
      items.push(Weighted { value: found.items[i].value, weight: share })
    }
  }

  items
}

// `ends` are the interval's at the level of 95. If it's from one sample, that's its baseline too.
fn Sample.interval_doubt(
  self,
  baseline: Sample<T>,
  own_size: F64,
  raw_answer: F64,
  ends: (F64, F64),
) -> Doubt? {
  claim is_verdict(result, own_size, raw_answer, ends, self, baseline)

  @doubt
    else baseline.doubt
    else verdict.judge_steadiness(@tail)
    else verdict.judge_steadiness(baseline.tail)
    else verdict.judge_thinness(own_size, max(@min_effective_size, baseline.min_effective_size))
    else verdict.judge_move(raw_answer, ends.0, ends.1)
}

// The draws that a condition leaves out can hide what's wrong with the rest, however sound the
// sample is. So those that have these weights are judged by themselves too.
fn Sample.part_doubt(self, weights: [F64]) -> Doubt? {
  raw_weights =
    List.filled_by(weights.size, i => if weights[i] > 0.0 { @raw_weights[i] } else { 0.0 })
  size = @efficiency * effective_count(weights)
  raw_size = @efficiency * effective_count(raw_weights)
  verdict.judge_thinness(size, @min_effective_size)
    else verdict.judge_unsmoothed(raw_size, @min_effective_size)
    else verdict.judge_heaviness(own_tail(raw_weights, @efficiency), @threshold)
    else verdict.judge_inflation(size, raw_size)
}

// The tail that some of the draws would have as a sample by themselves. The rest have weights of 0.
fn own_tail(raw_weights: [F64], efficiency: F64) -> Tail {
  smoothing.smooth(relative(raw_weights), efficiency).tail
}
