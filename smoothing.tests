import math
import random

fn relative(weights: [F64]) -> List<F64> {
  largest = weights.max() else panic("no weights")
  weights.map(weight => weight / largest)
}

fn pareto_weights(count: Size, shape: F64, seed: Int) -> List<F64> {
  var rng = random.new(seed)
  relative(List.filled_by(count, _ => (1.0 - rng.float()).pow(-shape)))
}

fn shape_of(raw: [F64]) -> F64 {
  :pareto(shape) = smooth(raw, 1.0).tail else panic("no curve was fitted")
  shape
}

test tail_size {
  20, 1.0      => 4
  21, 1.0      => 5
  100, 1.0     => 20
  10_000, 1.0  => 300
  10_000, 0.25 => 600
}

// The method as its paper gives it, which assumes that there are no ties and no zeros.
fn plain_smooth(raw: [F64]) -> (List<F64>, F64) {
  count = F64(raw.size)
  size = min(count / 5.0, 3.0 * count.sqrt()).ceil().to_int() else panic("not a number")
  order = List.filled_by(raw.size, i => i).sorted_by(i => raw[i])
  tail = order.last_items(size)
  cutoff = raw[order[raw.size - size - 1]]
  curve = pareto.fit(tail.map(i => raw[i] - cutoff)) else panic("no fit")
  var weights = copy raw
  for rank, i in tail {
    weights[i] = min(cutoff + curve.quantile((F64(rank) + 0.5) / F64(size)), 1.0)
  }

  (weights, curve.shape)
}

// Random weights can be close enough to tie, so this moves any such weight down a little.
fn untied(take weights: List<F64>) -> List<F64> {
  order = List.filled_by(weights.size, i => i).sorted_by(i => -weights[i])
  for at in 1..order.size {
    weights[order[at]] = min(weights[order[at]], weights[order[at - 1]] * (1.0 - 2e-8))
  }

  weights
}

test "without ties it agrees with the published method" (seed: Int, extra: u8) {
  raw = untied(pareto_weights(21 + 2 * Int(extra), each(0.2, 0.7, 2.0, 9.0), seed))
  (weights, shape) = plain_smooth(raw)
  expect shape_of(raw).is_near(shape, 1e-9)
  for i, weight in smooth(raw, 1.0).weights { expect weight.is_near(weights[i], 1e-9 * weight) }
}

test "a chance tie barely changes the shape" {
  raw = pareto_weights(395, 0.2, 523)
  expect untied(raw) != raw
  expect shape_of(raw).is_near(plain_smooth(raw).1, 1e-4)
  expect shape_of(untied(raw)).is_near(plain_smooth(untied(raw)).1, 1e-9)
}

test "it finds the shape of the tail" {
  shape = each(0.2, 0.5, 0.9)
  expect shape_of(pareto_weights(50_000, shape, 1)).is_near(shape, 0.15)
}

test "it finds the shape of a tail of discrete draws" {
  // Each step is `rarity` times as rare as the one below, and has rarity^shape times its weight.
  count = each(8000, 20_000, 50_000)
  rarity = each(2.0, 3.0, 5.0, 7.0, 10.0)
  shape = each(0.3, 0.6, 0.9)
  steps = List.filled_by(count, i => ((F64(count) / (F64(i) + 0.5)).ln() / rarity.ln()).floor())
  raw = steps.map(step => rarity.pow(shape * step))
  expect shape_of(relative(raw)).is_near(shape, 0.1)
}

test "an outlier is pulled in" {
  var raw = pareto_weights(1000, 0.3, 2).map(weight => weight / 100.0)
  raw.push(1.0)
  expect smooth(raw, 1.0).weights[1000] < 0.1
}

test "ties, zeros and tiny weights keep their order" (seed: Int, step: u8, kinds: u8) {
  var rng = random.new(seed)
  raw = List.filled_by(120, _ => (-F64(rng.below(1 + Int(kinds)) * Int(step)) / 16.0).exp())
  weights = smooth(raw, 1.0).weights
  for i in 0..raw.size {
    expect (weights[i] == 0.0) == (raw[i] == 0.0)
    for j in 0..raw.size { expect raw[i] > raw[j] or weights[i] <= weights[j] }
  }

  expect smooth(raw.reversed(), 1.0).weights == weights.reversed()
}

test "draws with no weight don't change the fit" {
  raw = pareto_weights(200, 0.5, 3)
  zeros = List.filled(5000, 0.0)
  alone = smooth(raw, 1.0)
  expect smooth(raw + zeros, 1.0) == Smoothed { ..alone, weights: alone.weights + zeros }
}

test "equal largest weights are left alone, even with rounding noise" {
  noisy = pareto_weights(each(30, 500), 2.0, 4).map(weight => 1.0 - 1e-12 + 1e-12 * weight)
  raw = noisy + List.filled(500, 0.5)
  expect smooth(raw, 1.0) == Smoothed { weights: raw, tail: :flat }
}

test "a tail of fewer than five is left alone" {
  few = pareto_weights(20, 0.5, 5)
  expect smooth(few, 1.0) == Smoothed { weights: few, tail: :too_short }
  spike = List.filled(4, 1.0) + List.filled(500, 0.001)
  expect smooth(spike, 1.0) == Smoothed { weights: spike, tail: :too_short }
}

test "a tail that's too wide to fit is infinitely heavy" {
  raw = List.filled_by(100, i => if i == 0 { 1.0 } else { F64(i) * 1e-320 })
  expect smooth(raw, 1.0) == Smoothed { weights: raw, tail: :pareto(F64.infinity()) }
}

test "a tail of just two or three different weights is fitted" {
  // Each step has a tenth of the draws of the one below, and twenty times its weight.
  var raw = List.filled(4000, 1.0) + List.filled(100, 20.0) + List.filled(10, 400.0)
  if each(2, 3) == 3 { raw.push(8000.0) }
  expect shape_of(relative(raw)) > 0.7
}

test "five weights are enough for a tail" {
  rest = List.filled(500, 0.001)
  expect smooth(rest + List.filled(5, 1.0), 1.0).tail == :flat
  expect smooth(rest + [0.2, 0.4, 0.6, 0.8, 1.0], 1.0).tail is :pareto(_)
  expect smooth(rest + [0.4, 0.6, 0.8, 1.0], 1.0).tail == :too_short
  expect smooth(rest + [1.0], 1.0).tail == :too_short
}

test "weights tie within 1.5 parts in 10^8" {
  gap = each(1.4e-8, 1.6e-8)
  raw = [1.0] + List.filled(500, 1.0 - gap)
  expect smooth(raw, 1.0).tail == if gap < 1.5e-8 { Tail.flat } else { Tail.too_short }
}

test "tied weights share the mean of their quantiles, less what spreading added" {
  tied = [List.filled(1, 1.0), List.filled(3, 0.5), List.filled(9, 0.25)]
  groups = tied.map(weights => Group { weights })

  // This curve is uniform from 0 to 0.8, and spreading took the middle group's total to 1.6.
  spread: List<F64> = [0.25, 0.4, 0.5, 0.7, 1.0]
  expected = expected_weights(groups, spread, Pareto { shape: -1.0, scale: 0.8 })
  expect expected.size == 2
    and expected[0].is_near(0.95, 1e-15)
    and expected[1].is_near(0.55 * 1.5 / 1.6, 1e-15)
}

test "a Pareto tail keeps its total weight, however coarse its ties" {
  // Each step has `rarity` times the draws of the one above, and the weight that the shape gives.
  rarity = each(2, 3, 5, 10, 20)
  shape = each(0.1, 0.3, 0.5, 0.7)
  var raw = List<F64>(), count = each(1, 5), weight = 1.0
  while raw.size < 5000 {
    raw.grow_by(count, weight)
    count *= rarity
    weight /= F64(rarity).pow(shape)
  }

  cutoff = raw[tail_size(raw.size, 1.0)]
  size = raw.count(each => each > cutoff)
  smoothed = smooth(raw, 1.0)
  expect smoothed.tail is :pareto(_)

  // The prior pulls in a tail that's this short and heavy, and by as much if it has no ties.
  kept = if size == 21 and shape == 0.7 { 0.93 } else { 1.0 }
  expect (math.sum(smoothed.weights[..size]) / math.sum(raw[..size])).is_near(kept, 0.025)
}

test "smoothing may move a total by two standard errors, which are wider for a chain" {
  // Halving or doubling a weight changes it by half of the larger, so 16 of them make two errors.
  (efficiency, most) = each((1.0, 16), (0.25, 64))
  changed = each(0.25, 1.0)
  for count in [most, most + 1] {
    raw = List.filled(count, 0.5) + [0.0, 0.1]
    expect is_within_noise(raw, List.filled(count, changed) + [0.0, 0.1], efficiency)
      == (count == most)
  }
}

test "a tail that does follow a Pareto curve is within noise of it" {
  shape = each(0.2, 0.5, 0.7)
  for seed in 0..30 {
    raw = pareto_weights(2000, shape, seed)
    expect is_within_noise(raw, smooth(raw, 1.0).weights, 1.0)
  }
}

// Groups of weights, each with its count and the logs of its least and its largest, evenly spaced.
fn in_steps(steps: [(Size, F64, F64)]) -> List<F64> {
  relative(steps.flat_map(((count, low, high)) => {
    List.filled_by(count, i => (low + (high - low) * F64(i) / F64(max(count - 1, 1))).exp())
  }))
}

// Without such steps, the tolerance is the 1.5 parts in 10^8 that allow for rounding.
fn has_blurred_steps(raw: [F64]) -> Bool {
  tie_tolerance(positive_ascending(raw), tail_size(raw.size, 1.0) + 1) > 1.5e-8
}

test "steps may be 20% wide, if every gap is over three times the widest and over 0.5%" {
  for (width, gap, is_found) in [
    (-(0.801.ln()), 5.0, true),
    (-(0.799.ln()), 5.0, false),
    (1e-6, 0.0051, true),
    (1e-6, 0.0049, false),
  ] {
    expect has_blurred_steps(in_steps([(900, -width, 0.0), (50, gap, gap)])) == is_found
  }

  width = each(0.002, 0.0051, 0.0101, 0.021, 0.052, 0.106, 0.22)
  for ratio in [2.99, 3.01] {
    gap = ratio * width
    expect has_blurred_steps(in_steps([(900, -width, 0.0), (50, gap, gap)])) == (ratio > 3.0)
    expect has_blurred_steps(in_steps([(900, -gap, -gap), (200, 0.0, width)])) == (ratio > 3.0)
  }
}

test "it takes ten weights that don't tie exactly to show a blur" {
  count = each(9, 10)
  expect has_blurred_steps(in_steps([(900, 0.0, 0.0), (count, 1.0, 1.001)])) == (count == 10)
}

test "exact steps are never merged, however uneven, if they're over 0.5% apart" (
  steps: List<(u8, u8)>,
) {
  var raw = List.filled(300, 1.0), weight = 1.0
  for (count, gap) in steps.first_items(12) {
    weight *= (0.0051 * (F64(gap) / 32.0).exp()).exp()
    raw.grow_by(1 + Int(count), weight)
  }

  expect not has_blurred_steps(relative(raw))
}

test "a smooth tail has no steps, however little its weights differ" {
  count = each(100, 2000)
  scale = each(1e-6, 0.001, 0.03, 1.0)
  for seed in 0..50 {
    var rng = random.new(seed)
    expect not has_blurred_steps(relative(List.filled_by(count, _ => (scale * rng.normal()).exp())))
    expect not has_blurred_steps(pareto_weights(count, scale, seed))
  }
}

test "a blurred step gets one smoothed weight, which is what it gets if it ties at its mean" {
  counts = [2000, 100, 20, 4]
  exact = in_steps(List.filled_by(4, i => (Size(counts[i]), F64(i), F64(i))))
  blurred = in_steps(List.filled_by(4, i => (Size(counts[i]), F64(i) - 0.05, F64(i) + 0.05)))
  (expected, smoothed) = (smooth(exact, 1.0).weights, smooth(blurred, 1.0).weights)
  expect smoothed[..2000] == blurred[..2000]
  expect smoothed[2000..2100].all(weight => weight == smoothed[2000])
  for i in [2000, 2100] {
    expect (smoothed[i] / expected[i]).is_near((-0.05).exp(), 0.002)
  }
}
