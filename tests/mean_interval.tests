import math
import reweight { InvalidValue, Options, impossible }
import ./helpers {
  indicator, is_thin, is_unsteady, pareto_tailed, parity, rounds_to, two_runs, unchanged, weighed,
  with_outlier,
}

test "a mean has an interval of z errors on each side, from one run or several" {
  for sample in [unchanged(400), unchanged(400, Options { efficiency: 2.0 }), two_runs(0.0)] {
    mean = sample.mean_interval(x => x).trusted()
    expect mean.value == 199.5 and rounds_to(mean.standard_error, "5.7735")
    expect rounds_to(mean.low, "188.184") and rounds_to(mean.high, "210.816")
    expect rounds_to(mean.effective_size, "300.00")
    wider = sample.mean_interval(x => x, level: 99.0).trusted()
    expect rounds_to(wider.low, "184.628") and rounds_to(wider.high, "214.372")
  }
}

test "a chain's mean has a larger error and a smaller size" {
  mean = unchanged(400, Options { efficiency: 0.3 }).mean_interval(x => x)
  expect rounds_to(mean.regardless().standard_error, "10.5409")
  expect is_thin(mean.doubt(), "90.00", 100.0)
}

test "very large or small values work as ordinary ones do" {
  scale = each(1e200, 1e-200, 4e305, 1e-315)
  mean = unchanged(400).mean_interval(x => x * scale).trusted()
  expect rounds_to(mean.value / scale, "199.5") and rounds_to(mean.standard_error / scale, "5.7735")
  expect rounds_to(mean.low / scale, "188.184") and rounds_to(mean.high / scale, "210.816")
  expect rounds_to(mean.effective_size, "300.00")
}

test "a value may be further from the mean than a float can hold" {
  huge = F64.max_value()
  ordinary = unchanged(3).mean_interval(x => if x == 0.0 { -1.0 } else { 1.0 }).regardless()
  large = unchanged(3).mean_interval(x => if x == 0.0 { -huge } else { huge }).regardless()
  expect (large.standard_error / huge).is_near(ordinary.standard_error, 1e-15)
  expect (large.low / huge).is_near(ordinary.low, 1e-15) and large.high == F64.infinity()
  expect large.effective_size.is_near(ordinary.effective_size, 1e-14)
}

test "a probability that rests on a few draws is thin, though its plain mean is reliable" {
  sample = unchanged(4000)
  enough = sample.mean_interval(x => indicator(x < 26.0)).trusted()
  expect rounds_to(enough.value, "0.0065") and rounds_to(enough.standard_error, "0.0012706")
  expect rounds_to(enough.effective_size, "103.32")
  expect is_thin(sample.mean_interval(x => indicator(x < 25.0)).doubt(), "99.375", 100.0)
  expect is_thin(sample.mean_interval(x => indicator(x < 4.0)).doubt(), "15.984", 100.0)
  lenient = unchanged(4000, Options { min_effective_size: 10.0 })
  expect lenient.mean_interval(x => indicator(x < 4.0)) is :reliable(_)
  for count in [26.0, 25.0, 4.0, 0.0] {
    expect sample.mean(x => indicator(x < count)) is :reliable(_)
  }
}

test "a constant is thin even at a minimum of 0" {
  constant = each(0.0, 0.1, -F64.max_value())
  estimate =
    pareto_tailed(each(0.0, 0.4), Options { min_effective_size: 0.0 }).mean_interval(_ => constant)
  expect estimate.doubt() == :thin_answer(0.0, 0.0)
  mean = estimate.regardless()
  expect mean.value == constant and mean.standard_error == 0.0
  expect mean.low == constant and mean.high == constant
}

test "the mean's rounding doesn't hide that one draw is all that differs" {
  log_rare = each(-30.0, -37.0, -700.0)
  common = each(1.0, 0.1, 0.3, 1e-300)
  for count in 300..320 {
    sample = weighed([log_rare] + List.filled(count, 0.0))
    for rare in [0.0, 2.0 * common] {
      mean = sample.mean_interval(x => if x == 0.0 { rare } else { common })
      expect is_thin(mean.doubt(), "4.0", 100.0)
    }
  }
}

test "a hundred equal terms are just enough" {
  expect unchanged(100).mean_interval(parity).trusted().effective_size == 100.0
}

test "a tail above 0.5 makes an error unsteady, unless it's heavy" {
  steady = pareto_tailed(0.4).mean_interval(parity).trusted()
  expect rounds_to(steady.value, "0.49831") and rounds_to(steady.standard_error, "0.009947")

  sample = pareto_tailed(0.6, Options { threshold: each(none, some(F64.infinity())) })
  unsteady = sample.mean_interval(parity)
  expect is_unsteady(unsteady.doubt(), "0.591")
  expect rounds_to(unsteady.regardless().value, "0.49254")
  expect rounds_to(unsteady.regardless().standard_error, "0.018087")
  expect sample.mean(parity).trusted() == unsteady.regardless().value
  expect is_unsteady(sample.mean_interval(_ => 1.0).doubt(), "0.591")

  expect pareto_tailed(0.9).mean_interval(parity) is :unreliable(_, :heavy_tail(_, _))
}

test "a mean's interval has its sample's doubt" {
  expect two_runs(1.0).mean_interval(x => x).doubt() == :inconsistent_run(0)
}

test "a mean's interval only looks at draws that have weight" {
  sample = weighed(List.filled(100, impossible) + List.filled(900, 0.0))
  bad = each(F64.nan(), F64.infinity())
  mean = sample.mean_interval(x => if x == 3.0 { bad } else { x }).trusted()
  expect rounds_to(mean.value, "549.5") and rounds_to(mean.standard_error, "8.6602")
  expect sample.mean_interval(x => if x == 103.0 { bad } else { x }) fails InvalidValue {
    draw: 103,
  }
}

test "an interval isn't widened for what smoothing took away" {
  sample = with_outlier(6.05)
  raw = math.dot(sample.raw_weights, sample.draws) / math.sum(sample.raw_weights)
  mean = sample.mean_interval(x => x).regardless()
  expect rounds_to((raw - mean.value) / mean.standard_error, "2.5")
  change = sample.change_from(unchanged(20_001), x => x).regardless()
  expect rounds_to((raw - mean.value) / change.standard_error, "9.7")
}
