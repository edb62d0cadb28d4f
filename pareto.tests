test "quantiles match their closed forms" {
  expect Pareto { shape: 1.0, scale: 2.0 }.quantile(0.75).is_near(6.0, 1e-12)
  expect Pareto { shape: -1.0, scale: 2.0 }.quantile(0.75).is_near(1.5, 1e-12)
  for shape in [0.0, 1e-17, -1e-17] {
    expect Pareto { shape, scale: 2.0 }.quantile(0.75).is_near(2.0 * 4.0.ln(), 1e-12)
  }
}

test "a fit recovers the curve that its values came from" {
  shape = each(-0.5, 0.0, 0.3, 0.7, 1.5)
  scale = each(1e-9, 1.0, 250.0)
  truth = Pareto { shape, scale }
  curve =
    fit(List.filled_by(1000, i => truth.quantile((F64(i) + 0.5) / 1000.0))) else panic("no fit")
  expect curve.shape.is_near(shape, 0.02)
  expect (curve.scale / scale).is_near(1.0, 0.02)
}

test "a short tail gives the numbers of the published formulas" {
  curve = fit([0.1, 0.3, 0.35, 0.8, 1.1, 1.9, 2.4, 4.0, 7.5, 21.0]) else panic("no fit")
  expect curve.shape.is_near(0.6834437619247551, 1e-12)
  expect curve.scale.is_near(1.3952831024115757, 1e-12)
}

test "a ratio of exactly 0 is the exponential curve" {
  expect likeliest([1.0, 2.0, 6.0], 0.0) == Pareto { shape: 0.0, scale: 3.0 }
}

expect fit([1e-320, 2e-320, 3e-320, 4e-320, 1.0]) is none

test "each length of tail gives the shape of the published formulas" {
  // The quartile's position is rounded differently for each of the first four.
  (size, shape) = each(
    (5, 0.1265338996),
    (6, 0.0275547960),
    (7, -0.0110734644),
    (8, -0.0485756163),
    (200, -0.8992113920),
  )
  curve = fit(List.filled_by(size, i => F64(i + 1))) else panic("no fit")
  expect curve.shape.is_near(shape, 1e-9)
}
