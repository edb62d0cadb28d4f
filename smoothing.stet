// Pareto smoothing, which replaces the largest weights with what a curve fitted to them expects.
import math
import ./pareto { Pareto }
import ./weight_math { are_weights, keeps_order }

part proofs/smoothing

// What the largest weights look like.
pub type Tail =
  // The Pareto curve that fits them best has this shape, often called k. The larger, the heavier.
  | pareto(F64)
  // They're all equal, so there's nothing to smooth.
  | flat
  // Too few of them stand out to fit a curve.
  | too_short

pub data Smoothed { weights: List<F64>, tail: Tail }

// Weights that count as tied. `weight` is the largest, unless the level has been `centered`.
data Level { weight: F64, count: Int }

const shortest_tail = 5

// Weights within this fraction of each other count as equal. Subtracting two log densities leaves
// rounding noise, and a curve that's fitted to noise can have any shape.
const rounding_tolerance = 1.5e-8

// Counts put weights in steps, which a second input or single precision can blur. A curve that's
// fitted to the blur can have any shape too. These are the tolerances that steps are looked for at.
// Each is under `step_separation` times the last, so steps can't fall between two of them.
const step_tolerances: List<F64> = [0.005, 0.01, 0.02, 0.05, 0.1, 0.2]

// Every gap beside a step is over this many times as wide as the widest step.
const step_separation = 3.0

// It takes this many weights in one step to show a blur, since fewer can be close by chance.
const least_blurred_step = 10

// How many standard errors smoothing may move an answer by. A tail that does follow a Pareto curve,
// with a shape up to 0.7, hardly ever needs more.
const allowed_errors = 2.0

spec fn are_descending(levels: [Level]) -> Bool {
  every i in 0..levels.size {
    0.0 < levels[i].weight <= 1.0 and every j in 0..i { levels[i].weight <= levels[j].weight }
  }
}

spec fn is_tied(weight: F64, larger: F64, tolerance: F64) -> Bool {
  weight >= larger * (1.0 - tolerance)
}

// The levels divide up the largest weights, each with all of the rest that tie with its first.
spec fn are_levels_of(levels: [Level], ascending: [F64], tolerance: F64) -> Bool {
  every i in 0..levels.size {
    end = ascending.size - levels[..i].sum(level => level.count)
    start = end - levels[i].count
    0 <= start < end <= ascending.size
      and levels[i].weight == ascending[end - 1]
      and is_tied(ascending[start], levels[i].weight, tolerance)
      and (start == 0 or not is_tied(ascending[start - 1], levels[i].weight, tolerance))
  }
}

// What a tail says about the `size` largest weights.
spec fn describes(tail: Tail, ascending: [F64], size: Int) -> Bool {
  if size < 5 { return tail is :too_short }
  if size >= ascending.size { return false }
  largest = ascending[ascending.size - 1]
  fifth = ascending[ascending.size - 5]
  cutoff = ascending[ascending.size - size - 1]
  tolerance = tie_tolerance(ascending, size + 1)
  match tail {
    :too_short => is_tied(cutoff, fifth, tolerance) and not is_tied(cutoff, largest, tolerance)
    :flat => is_tied(fifth, largest, tolerance)
      and every i in ascending.size - size..ascending.size {
        is_tied(ascending[i], largest, tolerance) or is_tied(cutoff, ascending[i], tolerance)
      }
    :pareto(shape) => not is_tied(cutoff, largest, tolerance)
      and shape == fitted_shape(
        spread_ties(centered(top_levels(ascending, size + 1, tolerance), ascending))
      )
  }
}

// The shape of the curve that fits how far the rest of these weights exceed the first.
spec fn fitted_shape(weights: [F64]) -> F64 {
  curve = pareto.fit(weights[1..].map(weight => weight - weights[0])) else return F64.infinity()
  curve.shape
}

// Smooths weights from 0 to 1. `efficiency` is how many independent draws each draw is worth.
pub fn smooth(raw: [F64], efficiency: F64) -> Smoothed {
  require raw.all(weight => 0.0 <= weight <= 1.0)
  claim keeps_order(raw, result.weights)
  claim are_weights(result.weights)
  claim every i in 0..raw.size { (result.weights[i] == 0.0) == (raw[i] == 0.0) }
  claim describes(
    result.tail,
    positive_ascending(raw),
    tail_size(positive_ascending(raw).size, efficiency),
  )

  ascending = positive_ascending(raw)
  wanted = tail_size(ascending.size, efficiency)
  if wanted < shortest_tail { return Smoothed { weights: raw, tail: :too_short } }

  // The last level is the cutoff, and those before it are the tail.
  tolerance = tie_tolerance(ascending, wanted + 1)
  levels = top_levels(ascending, wanted + 1, tolerance)
  size = levels[..levels.size - 1].sum(level => level.count)
  proof ends_of_levels(levels, ascending, wanted, tolerance)
  if 0 < size < shortest_tail { return Smoothed { weights: raw, tail: :too_short } }
  if levels.size <= 2 { return Smoothed { weights: raw, tail: :flat } }

  centers = centered(levels, ascending)
  spread = spread_ties(centers)
  cutoff = spread[0]
  curve = pareto.fit(spread[1..].map(weight => weight - cutoff))
    else return Smoothed { weights: raw, tail: :pareto(F64.infinity()) }

  expected = expected_weights(centers, spread, curve)
  Smoothed { weights: replace_tail(raw, levels, expected), tail: :pareto(curve.shape) }
}

// Whether smoothing changed the weights by no more than chance could explain. The root of the sum
// of their squared relative changes is the most standard errors that any weighted total can have
// moved by (Cauchy-Schwarz).
pub fn is_within_noise(raw: [F64], smoothed: [F64], efficiency: F64) -> Bool {
  var squares = 0.0
  for i, weight in raw {
    if smoothed[i] == weight { continue }
    squares += ((smoothed[i] - weight) / max(smoothed[i], weight)).powi(2)
  }

  (squares * efficiency).sqrt() <= allowed_errors
}

fn positive_ascending(raw: [F64]) -> List<F64> {
  claim is_permutation(result, raw.filter(weight => weight > 0.0))
  claim result.sorted((a, b) => a < b)

  var ascending = raw.filter(weight => weight > 0.0)
  ascending.sort()
  ascending
}

// Returns how many of the largest weights the curve should be fitted to.
fn tail_size(draws: Size, efficiency: F64) -> Int {
  size = min(F64(draws) / 5.0, 3.0 * (F64(draws) / efficiency).sqrt())
  size.ceil().to_int() else panic("an efficiency is positive")
}

// Returns the fraction by which a weight may fall short of another and still tie with it. That only
// allows for rounding, unless the `count` largest weights sit in blurred steps.
fn tie_tolerance(ascending: [F64], count: Int) -> F64 {
  proved require every weight in ascending { 0.0 < weight <= 1.0 }
  proved require ascending.sorted((a, b) => a < b)
  claim 1.5e-8 <= result <= 0.2

  // The tightest steps decide, so that exact ones are never merged into wider ones.
  for tolerance in step_tolerances {
    steps = members(top_levels(ascending, count, tolerance), ascending)
    if not are_far_apart(steps, ascending) { continue }
    is_blurred = steps.any(step => step.size >= least_blurred_step and not is_exact(step))
    return if is_blurred { tolerance } else { rounding_tolerance }
  }

  rounding_tolerance
}

// Returns each level's weights, in ascending order.
fn members(levels: [Level], ascending: [F64]) -> List<[F64]> {
  var end = ascending.size
  levels.map(level => {
    end -= level.count
    ascending[end..end + level.count]
  })
}

// The gap below the last step counts too, or any dense run of weights could pass for one.
fn are_far_apart(steps: [[F64]], ascending: [F64]) -> Bool {
  var widest = 0.0, gaps = List<F64>(), start = ascending.size
  for step in steps {
    start -= step.size
    widest = max(widest, (step[step.size - 1] / step[0]).ln())
    if start > 0 { gaps.push((step[0] / ascending[start - 1]).ln()) }
  }

  not gaps.is_empty() and gaps.all(gap => gap > step_separation * widest)
}

fn is_exact(step: [F64]) -> Bool { step[0] >= step[step.size - 1] * (1.0 - rounding_tolerance) }

// Gives each blurred level its mean weight, since its largest would add weight to the tail.
fn centered(levels: [Level], ascending: [F64]) -> List<Level> {
  members(levels, ascending).map(step => Level {
    weight: if is_exact(step) { step[step.size - 1] } else { math.sum(step) / F64(step.size) },
    count: step.size,
  })
}

// Returns the fewest levels, from the largest down, that hold `count` of the weights.
fn top_levels(ascending: [F64], count: Int, tolerance: F64) -> List<Level> {
  proved require every weight in ascending { 0.0 < weight <= 1.0 }
  proved require ascending.sorted((a, b) => a < b)
  proved require 0.0 <= tolerance <= 1.0
  claim are_descending(result) and are_levels_of(result, ascending, tolerance)
  claim count <= result.sum(level => level.count) <= ascending.size
  claim result.size == 0 or result[..result.size - 1].sum(level => level.count) < count

  var levels = List<Level>(), end = ascending.size
  while ascending.size - end < count {
    invariant end == ascending.size - levels.sum(level => level.count)
    invariant are_levels_of(levels, ascending, tolerance)

    weight = ascending[end - 1]
    start = ascending[..end - 1].partition_point(each => each < weight * (1.0 - tolerance))
    levels.push(Level { weight, count: end - start })
    end = start
  }

  levels
}

// Returns the cutoff and then the tail in ascending order, with each level's weights spread toward
// its neighbors. The fit assumes that there are no ties, and without this it takes a heavy tail of
// discrete draws for a light one.
fn spread_ties(levels: [Level]) -> List<F64> {
  last = levels.size - 1
  var spread = List<F64>(), above = 0
  for at, level in levels {
    // Of the last level, only the largest is needed, as the cutoff.
    count = if at == last { 1 } else { level.count }
    for nth in 0..count { spread.push(spread_weight(levels, at, above, nth)) }
    above += level.count
  }

  spread.reversed()
}

// Returns the nth largest weight of a level that has `above` draws above it. The level's own weight
// is at its middle rank, so one that has no tie stays where it is. From there to a neighbor's
// middle, weight is a power of rank, as it is in a Pareto tail.
fn spread_weight(levels: [Level], at: Int, above: Int, nth: Int) -> F64 {
  level = levels[at]
  rank = F64(above + nth) + 0.5
  middle = F64(above) + F64(level.count) / 2.0
  side = if rank > middle { 1 } else { -1 }
  neighbor = levels.get(at + side) else return level.weight
  neighbor_middle = middle + F64(side * (level.count + neighbor.count)) / 2.0
  progress = (rank / middle).ln() / (neighbor_middle / middle).ln()
  level.weight * (neighbor.weight / level.weight).pow(progress)
}

// Returns the weight that the curve expects at each level of the tail. It was fitted to `spread`.
// Tied weights share the mean of their quantiles, so that the order of the draws doesn't matter.
fn expected_weights(levels: [Level], spread: [F64], curve: Pareto) -> List<F64> {
  cutoff = spread[0]
  tail = spread[1..]
  var expected = List<F64>(), below = tail.size
  for level in levels[..levels.size - 1] {
    below -= level.count
    var fitted_total = 0.0, spread_total = 0.0
    for rank in below..below + level.count {
      fitted_total += cutoff + curve.quantile(midpoint(rank, tail.size))
      spread_total += tail[rank]
    }

    // Spreading changes a level's total weight, so that's undone.
    expected.push(fitted_total * (level.weight / spread_total))
  }

  expected
}

// Gives each weight above the last level what's expected of its level.
fn replace_tail(raw: [F64], levels: [Level], expected: [F64]) -> List<F64> {
  proved require are_weights(raw) and are_descending(levels)
  claim keeps_order(raw, result)
  claim are_weights(result)
  claim every i in 0..raw.size { (result[i] == 0.0) == (raw[i] == 0.0) }

  floor = levels[levels.size - 1].weight
  smoothed = descending_within(expected, floor, levels[0].weight)
  raw.map(weight => {
    if weight <= floor { return weight }
    smoothed[levels.partition_point(level => level.weight >= weight) - 1]
  })
}

// The method caps smoothed weights at the largest raw one. Quantiles are in order already, apart
// from their rounding, which mustn't be allowed to reverse two weights.
fn descending_within(values: [F64], low: F64, high: F64) -> List<F64> {
  proved require low <= high
  claim every i in 0..result.size {
    low <= result[i] <= high and every j in 0..i { result[i] <= result[j] }
  }

  var limited = List<F64>(), ceiling = high
  for value in values {
    invariant low <= ceiling <= high
    invariant every i in 0..limited.size {
      ceiling <= limited[i] <= high and every j in 0..i { limited[i] <= limited[j] }
    }

    if value < ceiling { ceiling = max(value, low) }
    limited.push(ceiling)
  }

  limited
}

// Returns the middle of one of `count` equal parts of the range from 0 to 1.
fn midpoint(part: Int, count: Int) -> F64 { (F64(part) + 0.5) / F64(count) }
