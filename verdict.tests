test "a small sample has a lower threshold" {
  expect default_threshold(100).is_near(0.5, 1e-12)
  expect default_threshold(1000).is_near(2.0 / 3.0, 1e-12)
  expect default_threshold(2154) < 0.7 and default_threshold(2155) == 0.7
  expect default_threshold(1_000_000) == 0.7
}

test "a heavy tail is the first reason for doubt, and a limit itself is allowed" {
  expect judge_sample(:pareto(0.7), 0.7, 20.0, 20.0, 20.0, none) is none
  expect judge_sample(:pareto(0.71), 0.7, 900.0, 900.0, 20.0, none) == :heavy_tail(0.71, 0.7)
  expect judge_sample(:pareto(0.71), 0.7, 2.0, 2.0, 20.0, none) == :heavy_tail(0.71, 0.7)
  expect judge_sample(:pareto(-1.0), 0.7, 19.0, 19.0, 20.0, none)
    == :few_effective_draws(19.0, 20.0)
  expect judge_sample(:flat, 0.7, 900.0, 900.0, 20.0, none) is none
  expect judge_sample(:flat, 0.7, 19.0, 19.0, 20.0, none) == :few_effective_draws(19.0, 20.0)
  expect judge_sample(:too_short, 0.7, 900.0, 900.0, 20.0, none) == :unknown_tail
}

test "a sample's other doubts come in the order of README.md's table" {
  run = Doubt.inconsistent_run(1)
  expect judge_sample(:too_short, 0.7, 19.0, 2.0, 20.0, run) == :unknown_tail
  expect judge_sample(:flat, 0.7, 19.0, 2.0, 20.0, run) == :few_effective_draws(19.0, 20.0)
  expect judge_sample(:flat, 0.7, 900.0, 2.0, 20.0, run) == :dominant_draws(2.0, 20.0)
  expect judge_sample(:flat, 0.7, 900.0, 20.0, 20.0, run) == run
  expect judge_sample(:flat, 0.7, 900.0, 20.0, 20.0, none) == :inflated_size(900.0, 20.0)
}

test "smoothing may multiply the effective size by exactly 4" {
  expect judge_inflation(800.0, 200.0) is none
  expect judge_inflation(800.000000001, 200.0) == :inflated_size(800.000000001, 200.0)
  expect judge_inflation(200.0, 900.0) is none
}

test "an unreliable answer has to be asked for by name" {
  expect mark(5, none).trusted() == 5
  expect mark(5, :unknown_tail).trusted() fails :unknown_tail
  expect mark(5, :unknown_tail).regardless() == 5
  expect mark(5, :unknown_tail).doubt() == :unknown_tail
}

expect "{Doubt.heavy_tail(F64.infinity(), 0.7)}".ends_with("and the threshold is 0.70")

test "each doubt explains itself" {
  expect "{Doubt.unknown_tail}".contains("too few draws")
  expect "{Doubt.few_effective_draws(7.04, 100.0)}".contains(
    "is 7.0, and min_effective_size is 100"
  )
  expect "{Doubt.dominant_draws(1.3, 100.0)}".contains("is 1.3, which is under 100")
  expect "{Doubt.inconsistent_run(2)}".starts_with("run 2 doesn't fit")
  expect "{Doubt.inflated_size(18_483.07, 198.89)}"
    == "smoothing took much of the weight from a few draws, so the effective sample size is 18483.1, up from 198.9"
}

test "an interval allows a shape of exactly 0.5, and a size of exactly the minimum" {
  expect judge_steadiness(:pareto(0.5)) is none and judge_steadiness(:flat) is none
  expect judge_steadiness(:pareto(0.500001)) == :unsteady_error(0.500001)
  expect judge_thinness(100.0, 100.0) is none
  expect judge_thinness(99.99, 100.0) == :thin_answer(99.99, 100.0)
  for minimum in [100.0, 0.0, -1.0] {
    expect judge_thinness(0.0, minimum) == :thin_answer(0.0, minimum)
  }
}

test "an interval's doubts explain themselves" {
  expect "{Doubt.unsteady_error(0.591)}"
    == "the weights' tail has shape 0.59, and above 0.5 a few large weights make the error bar unsteady"
  expect "{Doubt.thin_answer(15.984, 100.0)}"
    == "this answer rests on too few draws: its own effective size is 16.0, and min_effective_size is 100"
  expect "{Doubt.thin_answer(0.0, 0.0)}".starts_with(
    "no draw shows how far off this answer could be"
  )
}

test "the answer before smoothing may be at either end of the interval" {
  for inside in [1.0, 1.5, 2.0] { expect judge_move(inside, 1.0, 2.0) is none }
  for outside in [0.999999, 2.000001] {
    expect judge_move(outside, 1.0, 2.0) == :moved_by_smoothing(outside)
  }
}

expect "{Doubt.moved_by_smoothing(0.00125)}"
  == "smoothing moved this answer further than its error bar allows for: before smoothing it was 0.00125, which is outside the 95% interval"
