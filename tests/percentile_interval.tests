import reweight { Estimate, InvalidValue, Options, PercentileInterval, impossible }
import ./helpers {
  indicator, is_thin, is_unsteady, pareto_tailed, parity, rounds_to, two_runs, unchanged, weighed,
  without_first_hundred,
}

fn low_to_high(estimate: Estimate<PercentileInterval>) -> (F64, F64, F64) {
  interval = estimate.regardless()
  (interval.low, interval.value, interval.high)
}

test "a percentile's interval is between two others, from one run or several" {
  for sample in [unchanged(400), unchanged(400, Options { efficiency: 2.0 }), two_runs(0.0)] {
    median = sample.percentile_interval(50.0, x => x)
    expect low_to_high(median) == (180.0, 199.0, 219.0) and median.trusted().effective_size == 400.0
    high = sample.percentile_interval(95.0, x => x)
    expect low_to_high(high) == (371.0, 379.0, 388.0) and is_thin(high.doubt(), "76.00", 100.0)
    highest = sample.percentile_interval(100.0, x => x)
    expect low_to_high(highest) == (399.0, 399.0, 399.0)
    expect highest.doubt() == :thin_answer(0.0, 100.0)
  }
}

test "a higher level or a lower efficiency widens it" {
  // The share's error is 0.025, or twice that for the chain.
  expect low_to_high(unchanged(400).percentile_interval(50.0, x => x, level: 99.0))
    == (174.0, 199.0, 225.0)
  chain = unchanged(400, Options { efficiency: 0.25 }).percentile_interval(50.0, x => x)
  expect low_to_high(chain) == (160.0, 199.0, 239.0) and chain.trusted().effective_size == 100.0
}

test "its shares are kept within 0 and 1" {
  expect low_to_high(unchanged(400).percentile_interval(0.5, x => x)) == (0.0, 1.0, 4.0)
  expect low_to_high(unchanged(400).percentile_interval(99.5, x => x)) == (395.0, 397.0, 399.0)
}

test "tied draws count partly as below and partly as above" {
  median = unchanged(1000).percentile_interval(50.0, x => indicator(x >= 700.0))
  expect low_to_high(median) == (0.0, 0.0, 0.0)
  expect rounds_to(median.trusted().effective_size, "1000.00")
  near_step = unchanged(1000).percentile_interval(69.0, x => indicator(x >= 700.0))
  expect low_to_high(near_step) == (0.0, 0.0, 1.0)
  expect rounds_to(near_step.trusted().effective_size, "855.6")
}

test "the least and greatest values are thin at any minimum, however the weights round" {
  percent = each(0.0, 100.0)
  for count in 200..220 {
    sample =
      weighed(List.filled_by(count, i => F64(i) / 700.0), Options { min_effective_size: 0.0 })
    expect sample.percentile_interval(percent, x => x).doubt() == :thin_answer(0.0, 0.0)
    expect sample.percentile_interval(percent, parity).doubt() == :thin_answer(0.0, 0.0)
  }
}

test "a tiny share of tiny weights has the size that its terms give" {
  // 500 draws are below the percentile, and the rest of the terms add as much again to their sum.
  sample = weighed(List.filled(1000, -500.0) + List.filled(1000, 0.0))
  interval = sample.percentile_interval(50.0 * (-500.0).exp(), x => x).regardless()
  expect rounds_to(interval.effective_size, "1333.33")
}

test "a percentile's interval has its sample's doubt, or else an unsteady error" {
  expect pareto_tailed(0.4).percentile_interval(50.0, parity) is :reliable(_)
  expect is_unsteady(
    pareto_tailed(0.6).percentile_interval(each(50.0, 100.0), parity).doubt(),
    "0.591",
  )
  expect pareto_tailed(0.9).percentile_interval(50.0, parity) is :unreliable(_, :heavy_tail(_, _))
  expect two_runs(1.0).percentile_interval(each(50.0, 95.0, 100.0), x => x).doubt()
    == :inconsistent_run(0)
}

test "values may be infinite, and only those of draws that have weight are looked at" {
  sample = weighed([impossible] + List.filled(400, 0.0))
  infinity = F64.infinity()
  median = sample.percentile_interval(50.0, x => {
    if x == 0.0 {
      F64.nan()
    } else if x <= 190.0 {
      -infinity
    } else if x > 210.0 {
      infinity
    } else {
      x
    }
  })

  expect low_to_high(median) == (-infinity, 200.0, infinity) and median is :reliable(_)
  expect sample.percentile_interval(50.0, _ => F64.nan()) fails InvalidValue { draw: 1 }
}

test "the quantity is called once for each draw that has weight" {
  var calls = 0
  _ = without_first_hundred().percentile_interval(50.0, x => {
    calls += 1
    x
  })

  expect calls == 900
}
