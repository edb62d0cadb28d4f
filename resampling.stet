// Stratified resampling, which adds less noise than picking each draw independently.
import random

// Picks `count` positions in random order, each about as often as its share of the weight.
pub fn pick(weights: [F64], count: Size, seed: Int) -> List<Int> {
  require weights.any(weight => weight > 0.0)
  claim result.size == count
  claim every at in result { 0 <= at < weights.size and weights[at] > 0.0 }

  // Only these are looked at, so that no rounding can pick a position that has no weight.
  var candidates = List<Int>()
  for at, weight in weights {
    if weight > 0.0 { candidates.push(at) }
  }

  totals = uncompensated_totals(candidates.map(at => weights[at]))
  last = candidates.size - 1

  // Each stratum has its own random offset. With a shared one, interleaved chains could fall in
  // step with the strata, and some would never be picked.
  var rng = random.new(seed), picks = List<Int>(), next = 0
  for stratum in 0..count {
    target = (F64(stratum) + rng.float()) / F64(count) * totals[last]
    while next < last and totals[next] <= target { next += 1 }
    picks.push(candidates[next])
  }

  rng.shuffle(edit picks)
  picks
}

// Returns running totals, in units of the largest weight. Their rounding is left in, since it does
// a random pick no harm, and adding them up another way would change the draws that a seed gives.
fn uncompensated_totals(weights: [F64]) -> List<F64> {
  claim result.size == weights.size

  largest = weights.max() else return []
  var totals = List<F64>(), total = 0.0
  for weight in weights {
    total += weight / largest
    totals.push(total)
  }

  totals
}
