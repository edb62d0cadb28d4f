import math

test "a level has the published normal value" {
  (level, z) = each(
    (10.0, 0.125661346855074),
    (50.0, 0.674489750196082),
    (95.0, 1.959963984540054),
    (99.0, 2.575829303548901),
  )
  expect normal_value(level).is_near(z, 1e-14)
}

test "the most extreme levels keep their precision" {
  expect normal_value(100.0.nextafter(0.0)).is_near(8.262956, 1e-6)
  expect (normal_value(1e-200) / 1e-202).is_near((math.pi / 2.0).sqrt(), 1e-14)
  expect normal_value(0.0.nextafter(1.0)) > 0.0
}

test "a level that makes no sense is invalid" {
  for bad in [0.0, 100.0, -5.0, 101.0, F64.infinity(), F64.nan()] {
    expect Confidence.of(bad) is none
  }
}
