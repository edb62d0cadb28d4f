// Pareto smoothing, which replaces the largest weights with what a curve fitted to them expects.
import ./pareto { Pareto }
import ./ties { Group, are_descending, is_tied, spread_ties, tie_tolerance, top_groups }
import ./weight_math { are_weights, keeps_order }

// What the largest weights look like.
pub type Tail =
  // The Pareto curve that fits them best has this shape, often called k. The larger, the heavier.
  | pareto(F64)
  // They all count as tied, so no curve is fitted. In a blurred step they can be up to 20% apart.
  | flat
  // Too few of them stand out to fit a curve.
  | too_short

pub data Smoothed { weights: List<F64>, tail: Tail }

const shortest_tail = 5

// How many standard errors smoothing may move an answer by. A tail that does follow a Pareto curve,
// with a shape up to 0.7, hardly ever needs more.
const allowed_errors = 2.0

// What a tail says about the `size` largest weights.
spec fn describes(tail: Tail, ascending: [F64], size: Int) -> Bool {
  if size < 5 { return tail is :too_short }
  if size >= ascending.size { return false }
  largest = ascending[ascending.size - 1]
  fifth = ascending[ascending.size - 5]
  cutoff = ascending[ascending.size - size - 1]
  tolerance = tie_tolerance(ascending, size + 1)
  match tail {
    :too_short => is_tied(cutoff, fifth, tolerance) and not is_tied(cutoff, largest, tolerance)
    :flat => is_tied(fifth, largest, tolerance)
      and every i in ascending.size - size..ascending.size {
        is_tied(ascending[i], largest, tolerance) or is_tied(cutoff, ascending[i], tolerance)
      }
    :pareto(shape) => not is_tied(cutoff, largest, tolerance)
      and shape == fitted_shape(spread_ties(top_groups(ascending, size + 1, tolerance)))
  }
}

// The shape of the curve that fits how far the rest of these weights exceed the first.
spec fn fitted_shape(weights: [F64]) -> F64 {
  curve = pareto.fit(weights[1..].map(weight => weight - weights[0])) else return F64.infinity()
  curve.shape
}

// Smooths weights from 0 to 1. `efficiency` is how many independent draws each draw is worth.
pub fn smooth(raw: [F64], efficiency: F64) -> Smoothed {
  require raw.all(weight => 0.0 <= weight <= 1.0)
  claim keeps_order(raw, result.weights)
  claim are_weights(result.weights)
  claim every i in 0..raw.size { (result.weights[i] == 0.0) == (raw[i] == 0.0) }
  claim describes(
    result.tail,
    positive_ascending(raw),
    tail_size(positive_ascending(raw).size, efficiency),
  )

  ascending = positive_ascending(raw)
  wanted = tail_size(ascending.size, efficiency)
  if wanted < shortest_tail { return Smoothed { weights: raw, tail: :too_short } }

  // The last group is the cutoff, and those before it are the tail.
  tolerance = tie_tolerance(ascending, wanted + 1)
  groups = top_groups(ascending, wanted + 1, tolerance)
  size = groups[..groups.size - 1].sum(group => group.size())
  proof ties.ends_of_groups(groups, ascending, wanted, tolerance)
  if 0 < size < shortest_tail { return Smoothed { weights: raw, tail: :too_short } }
  if groups.size <= 2 { return Smoothed { weights: raw, tail: :flat } }

  spread = spread_ties(groups)
  cutoff = spread[0]
  curve = pareto.fit(spread[1..].map(weight => weight - cutoff))
    else return Smoothed { weights: raw, tail: :pareto(F64.infinity()) }

  expected = expected_weights(groups, spread, curve)
  Smoothed { weights: replace_tail(raw, groups, expected), tail: :pareto(curve.shape) }
}

// Whether smoothing changed the weights by no more than chance could explain. The root of the sum
// of their squared relative changes is the most standard errors that any weighted total can have
// moved by (Cauchy-Schwarz).
pub fn is_within_noise(raw: [F64], smoothed: [F64], efficiency: F64) -> Bool {
  var squares = 0.0
  for i, weight in raw {
    if smoothed[i] == weight { continue }
    squares += ((smoothed[i] - weight) / max(smoothed[i], weight)).powi(2)
  }

  (squares * efficiency).sqrt() <= allowed_errors
}

fn positive_ascending(raw: [F64]) -> List<F64> {
  claim is_permutation(result, raw.filter(weight => weight > 0.0))
  claim result.sorted((a, b) => a < b)

  var ascending = raw.filter(weight => weight > 0.0)
  ascending.sort()
  ascending
}

// Returns how many of the largest weights the curve should be fitted to.
fn tail_size(draws: Size, efficiency: F64) -> Int {
  size = min(F64(draws) / 5.0, 3.0 * (F64(draws) / efficiency).sqrt())
  size.ceil().to_int() else panic("an efficiency is positive")
}

// Returns the weight that the curve expects at each group of the tail. It was fitted to `spread`.
// Tied weights share the mean of their quantiles, so that the order of the draws doesn't matter.
fn expected_weights(groups: [Group], spread: [F64], curve: Pareto) -> List<F64> {
  cutoff = spread[0]
  tail = spread[1..]
  var expected = List<F64>(), below = tail.size
  for group in groups[..groups.size - 1] {
    below -= group.size()
    var fitted_total = 0.0, spread_total = 0.0
    for rank in below..below + group.size() {
      fitted_total += cutoff + curve.quantile(midpoint(rank, tail.size))
      spread_total += tail[rank]
    }

    // Spreading changes a group's total weight, so that's undone.
    expected.push(fitted_total * (group.center() / spread_total))
  }

  expected
}

// Gives each weight above the last group what's expected of its group.
fn replace_tail(raw: [F64], groups: [Group], expected: [F64]) -> List<F64> {
  proved require are_weights(raw) and are_descending(groups)
  claim keeps_order(raw, result)
  claim are_weights(result)
  claim every i in 0..raw.size { (result[i] == 0.0) == (raw[i] == 0.0) }

  floor = groups[groups.size - 1].largest()
  smoothed = descending_within(expected, floor, groups[0].largest())
  raw.map(weight => {
    if weight <= floor { return weight }
    smoothed[groups.partition_point(group => group.largest() >= weight) - 1]
  })
}

// The method caps smoothed weights at the largest raw one. Quantiles are in order already, apart
// from their rounding, which mustn't be allowed to reverse two weights.
fn descending_within(values: [F64], low: F64, high: F64) -> List<F64> {
  proved require low <= high
  claim every i in 0..result.size {
    low <= result[i] <= high and every j in 0..i { result[i] <= result[j] }
  }

  var limited = List<F64>(), ceiling = high
  for value in values {
    invariant low <= ceiling <= high
    invariant every i in 0..limited.size {
      ceiling <= limited[i] <= high and every j in 0..i { limited[i] <= limited[j] }
    }

    if value < ceiling { ceiling = max(value, low) }
    limited.push(ceiling)
  }

  limited
}

// Returns the middle of one of `count` equal parts of the range from 0 to 1.
fn midpoint(part: Int, count: Int) -> F64 { (F64(part) + 0.5) / F64(count) }
