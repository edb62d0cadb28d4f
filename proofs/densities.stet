part of densities

proof fn halves_dont_overflow(a: F64, b: F64) {
  require a < F64.infinity(), b.is_finite()
  claim if a == impossible {
    a / 2.0 - b / 2.0 == impossible
  } else {
    (a / 2.0 - b / 2.0).is_finite()
  }

  if a != impossible {
    half_is_in_range(a)
    half_is_in_range(b)  // The same goes for the old density.
    difference_is_finite(a / 2.0, b / 2.0)
  }
}

const half_max = F64.max_value() / 2.0

proof fn half_is_in_range(a: F64) {
  require a.is_finite()
  claim -half_max <= a / 2.0 <= half_max

  prove -F64.max_value() / 2.0 <= a / 2.0 <= F64.max_value() / 2.0
}

proof fn difference_is_finite(a: F64, b: F64) {
  require -half_max <= a <= half_max, -half_max <= b <= half_max
  claim (a - b).is_finite()

  // Rounding keeps order, so the difference is at most that of the extremes.
  prove a - b <= half_max - b
  prove half_max - b <= half_max - (-half_max)

  // Likewise from below.
  prove a - b >= -half_max - b
  prove -half_max - b >= -half_max - half_max
}
