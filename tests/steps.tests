// A tail whose weights sit in tight steps is judged as it is when each step ties exactly.
import random
import reweight { Options, Sample }
import ./helpers { at, indicator, rounds_to, weighed }

// Each draw's number of faults, given how often each number occurs.
fn fault_counts(times: [Size]) -> List<F64> {
  var faults = List<F64>()
  for value, count in times { faults.grow_by(count, F64(value)) }
  faults
}

// If each further fault is five times as rare, the tail has this shape.
fn with_nudge(faults: [F64], shape: F64, nudge: F64) -> Sample<F64> {
  weighed(List.filled_by(faults.size, i => shape * 5.0.ln() * faults[i] + nudge * F64(i % 100)))
}

test "a nudge doesn't hide a heavy tail of counts" {
  faults = fault_counts([80_000, 16_000, 3200, 640, 128, 26, 5, 1])
  sample = with_nudge(faults, 0.9, each(0.0, 1e-8, 1e-6, 1e-4))
  expect sample.doubt is some(:heavy_tail(shape, _)) and shape.is_near(0.88, 0.05)
}

test "a nudge doesn't make a light tail of counts heavy" {
  faults = fault_counts([16_000, 3200, 640, 128, 26, 5, 1])
  sample = with_nudge(faults, 0.2, each(0.0, 1e-8, 1e-6, 1e-4))
  expect sample.tail is :pareto(shape) and shape.is_near(0.2, 0.05)
  expect rounds_to(sample.mean(x => at(faults, x)).trusted(), "0.38")
}

// 4,000 draws in one blurred step, apart from the first `count`, which are twice as likely.
fn with_doubled(count: Size) -> Sample<F64> {
  weighed(List.filled_by(4000, i => 0.0001 * F64(i % 100) + 2.0.ln() * indicator(i < count)))
}

test "a tail that's one blurred step is flat, or too short if it has under five draws" {
  forty = with_doubled(40)
  expect forty.tail == :flat
  expect rounds_to(forty.mean(x => indicator(x < 40.0)).trusted(), "0.019743")

  four = with_doubled(4)
  expect four.tail == :too_short
  expect four.mean(x => indicator(x < 4.0)) is :unreliable(probability, :unknown_tail)
    and rounds_to(probability, "0.001988")
}

test "a flat tail is trusted however far it stands above the next weight, as README.md warns" {
  faults = fault_counts([99_000, 990, 10])
  sample = weighed(faults.map(count => 0.9 * 100.0.ln() * count))
  expect sample.tail == :flat and rounds_to(sample.effective_size, "249.3")
  expect rounds_to(sample.mean(x => at(faults, x)).trusted(), "0.7059")
}

// Ways for the log densities in a step to differ, by up to about `width`.
type Blur = uniform | normal | few_values | per_fault | single_precision

fn Blur.offset(self, faults: F64, width: F64, edit rng: random.Rng) -> F64 {
  match self {
    :uniform => width * rng.float()
    :normal => width * rng.normal() / 10.0
    :few_values => min(width, 0.004) * F64(rng.below(3)) / 2.0
    :per_fault => width * rng.float() * faults / 20.0
    :single_precision => {
      log = -10.0 * rng.float()
      F64(F32(log)) - log
    }
  }
}

test "any tight steps that lie far apart are judged as exact ones are" (seed: Int) {
  var rng = random.new(seed)
  blur = each(Blur.all)
  rarity = 2.0 + 18.0 * rng.float()
  gap = 0.02 * 150.0.pow(rng.float())
  width = min(gap / 5.0, 0.1) * 1e-6.pow(rng.float().powi(3))

  // With a low cap, the top step holds much of the tail, or all of it.
  cap = F64(1 + rng.below(12))
  faults = List.filled_by(3000, _ => min((-(1.0 - rng.float()).ln() / rarity.ln()).floor(), cap))
  options = Options { efficiency: 0.3 + 0.7 * rng.float() }
  exact = weighed(faults.map(count => gap * count), options)
  blurred = weighed(faults.map(count => gap * count + blur.offset(count, width, edit rng)), options)

  if exact.tail is :pareto(shape) {
    expect blurred.tail is :pareto(blurred_shape) and blurred_shape.is_near(shape, 0.05)
  } else {
    expect blurred.tail == exact.tail
  }

  // A shape or a size that's close to its limit may fall on either side.
  if exact.tail is :pareto(shape) and shape.is_near(exact.threshold, 0.05) { return }
  if exact.doubt is some(:heavy_tail(_, _) | :unknown_tail) { expect blurred.doubt is not none }
  if exact.doubt is none and exact.effective_size > 500.0 { expect blurred.doubt is none }
}
