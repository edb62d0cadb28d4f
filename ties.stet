// Finds the largest weights that count as tied, and spreads them out so that a curve can be fitted.
import math

part proofs/ties

// Weights that count as tied, in ascending order. They're equal but for rounding, or form a step.
pub data Group { weights: [F64] } where not weights.is_empty()

// Weights within this fraction of each other count as equal. Subtracting two log densities leaves
// rounding noise, and a curve that's fitted to noise can have any shape.
const rounding_tolerance = 1.5e-8

// Counts put weights in steps, which a second input or single precision can blur. A curve that's
// fitted to the blur can have any shape too. These are the tolerances that steps are looked for at.
// Each is under `step_separation` times the last, so steps can't fall between two of them.
const step_tolerances: List<F64> = [0.005, 0.01, 0.02, 0.05, 0.1, 0.2]

// Every gap beside a step is over this many times as wide as the widest step.
const step_separation = 3.0

// It takes this many weights in one step to show a blur, since fewer can be close by chance.
const least_blurred_step = 10

pub fn Group.size(self) -> Size { @weights.size }
pub fn Group.largest(self) -> F64 { @weights[@weights.size - 1] }
fn Group.least(self) -> F64 { @weights[0] }
fn Group.is_exact(self) -> Bool { @least() >= @largest() * (1.0 - rounding_tolerance) }

// The one weight that stands for the group. For a blurred step that's its mean, since its largest
// would add weight to the tail.
pub fn Group.center(self) -> F64 {
  if @is_exact() { @largest() } else { math.sum(@weights) / F64(@size()) }
}

pub spec fn are_descending(groups: [Group]) -> Bool {
  every i in 0..groups.size {
    0.0 < groups[i].largest() <= 1.0
      and every j in 0..i { groups[i].largest() <= groups[j].largest() }
  }
}

pub spec fn is_tied(weight: F64, larger: F64, tolerance: F64) -> Bool {
  weight >= larger * (1.0 - tolerance)
}

// The groups divide up the largest weights, each with all of the rest that tie with its largest.
pub spec fn are_groups_of(groups: [Group], ascending: [F64], tolerance: F64) -> Bool {
  every i in 0..groups.size {
    end = ascending.size - groups[..i].sum(group => group.size())
    start = end - groups[i].size()
    0 <= start < end <= ascending.size
      and groups[i].largest() == ascending[end - 1]
      and is_tied(ascending[start], groups[i].largest(), tolerance)
      and (start == 0 or not is_tied(ascending[start - 1], groups[i].largest(), tolerance))
  }
}

// Returns the fraction by which a weight may fall short of another and still tie with it. That only
// allows for rounding, unless the `count` largest weights sit in blurred steps.
pub fn tie_tolerance(ascending: [F64], count: Int) -> F64 {
  proved require every weight in ascending { 0.0 < weight <= 1.0 }
  proved require ascending.sorted((a, b) => a < b)
  claim 1.5e-8 <= result <= 0.2

  // The tightest steps decide, so that exact ones are never merged into wider ones.
  for tolerance in step_tolerances {
    groups = top_groups(ascending, count, tolerance)
    if not are_far_apart(groups, ascending) { continue }
    is_blurred = groups.any(group => group.size() >= least_blurred_step and not group.is_exact())
    return if is_blurred { tolerance } else { rounding_tolerance }
  }

  rounding_tolerance
}

// The gap below the last group counts too, or any dense run of weights could pass for a step.
fn are_far_apart(groups: [Group], ascending: [F64]) -> Bool {
  var widest = 0.0, gaps = List<F64>(), start = ascending.size
  for group in groups {
    start -= group.size()
    widest = max(widest, (group.largest() / group.least()).ln())
    if start > 0 { gaps.push((group.least() / ascending[start - 1]).ln()) }
  }

  not gaps.is_empty() and gaps.all(gap => gap > step_separation * widest)
}

// Returns the fewest groups, from the largest down, that hold `count` of the weights.
pub fn top_groups(ascending: [F64], count: Int, tolerance: F64) -> List<Group> {
  proved require every weight in ascending { 0.0 < weight <= 1.0 }
  proved require ascending.sorted((a, b) => a < b)
  proved require 0.0 <= tolerance <= 1.0
  claim are_descending(result) and are_groups_of(result, ascending, tolerance)
  claim count <= result.sum(group => group.size()) <= ascending.size
  claim result.size == 0 or result[..result.size - 1].sum(group => group.size()) < count

  var groups = List<Group>(), end = ascending.size
  while ascending.size - end < count {
    invariant end == ascending.size - groups.sum(group => group.size())
    invariant are_groups_of(groups, ascending, tolerance)

    largest = ascending[end - 1]
    start = ascending[..end - 1].partition_point(weight => weight < largest * (1.0 - tolerance))
    groups.push(Group { weights: ascending[start..end] })
    end = start
  }

  groups
}

// Returns the cutoff and then the tail in ascending order, with each group's weights spread toward
// its neighbors. The fit assumes that there are no ties, and without this it takes a heavy tail of
// discrete draws for a light one.
pub fn spread_ties(groups: [Group]) -> List<F64> {
  // A step can hold most of the draws, so its mean is only worked out once.
  centers = groups.map(group => group.center())
  last = groups.size - 1
  var spread = List<F64>(), above = 0
  for at, group in groups {
    // Of the last group, only the largest is needed, as the cutoff.
    count = if at == last { 1 } else { group.size() }
    for nth in 0..count { spread.push(spread_weight(groups, centers, at, above, nth)) }
    above += group.size()
  }

  spread.reversed()
}

// Returns the nth largest weight of a group that has `above` draws above it. The group's center is
// at its middle rank, so a weight that has no tie stays where it is. From there to a neighbor's
// middle, weight is a power of rank, as it is in a Pareto tail.
fn spread_weight(groups: [Group], centers: [F64], at: Int, above: Int, nth: Int) -> F64 {
  size = groups[at].size()
  rank = F64(above + nth) + 0.5
  middle = F64(above) + F64(size) / 2.0
  side = if rank > middle { 1 } else { -1 }
  neighbor = groups.get(at + side) else return centers[at]
  neighbor_middle = middle + F64(side * (size + neighbor.size())) / 2.0
  progress = (rank / middle).ln() / (neighbor_middle / middle).ln()
  centers[at] * (centers[at + side] / centers[at]).pow(progress)
}
