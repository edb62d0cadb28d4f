// A tail whose weights sit in tight steps is judged as it is when each step ties exactly.
import reweight { Sample }
import ./helpers { at, rounds_to, weighed }

// Each draw's number of faults, given how often each number occurs.
fn fault_counts(times: [Size]) -> List<F64> {
  var faults = List<F64>()
  for value, count in times { faults.grow_by(count, F64(value)) }
  faults
}

// If each further fault is five times as rare, the tail has this shape.
fn with_nudge(faults: [F64], shape: F64, nudge: F64) -> Sample<F64> {
  weighed(List.filled_by(faults.size, i => shape * 5.0.ln() * faults[i] + nudge * F64(i % 100)))
}

test "a nudge doesn't hide a heavy tail of counts" {
  faults = fault_counts([80_000, 16_000, 3200, 640, 128, 26, 5, 1])
  sample = with_nudge(faults, 0.9, each(0.0, 1e-8, 1e-6, 1e-4))
  expect sample.doubt is some(:heavy_tail(shape, _)) and shape.is_near(0.88, 0.05)
}

test "a nudge doesn't make a light tail of counts heavy" {
  faults = fault_counts([16_000, 3200, 640, 128, 26, 5, 1])
  sample = with_nudge(faults, 0.2, each(0.0, 1e-8, 1e-6, 1e-4))
  expect sample.tail is :pareto(shape) and shape.is_near(0.2, 0.05)
  expect rounds_to(sample.mean(x => at(faults, x)).trusted(), "0.38")
}
