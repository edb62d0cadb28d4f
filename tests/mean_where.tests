import math
import random
import reweight { ConditionError, InvalidValue, Options, Sample, impossible }
import ./helpers {
  at, indicator, is_inflated, is_thin, kish_size, light_tail, nudged, pareto_tailed, parity,
  rounds_to, two_runs, unchanged, weighed, with_outlier, without_first_hundred,
}

test "a mean is among just the draws that meet the condition, from one run or several" {
  for sample in [unchanged(1000), two_runs(0.0, 500)] {
    expect sample.mean_where(x => x >= 600.0, x => x).trusted().is_near(799.5, 1e-12)
    expect sample.mean_where(x => parity(x) == 0.0, x => x).trusted().is_near(499.0, 1e-12)
    expect sample.mean_where(_ => true, x => x).trusted().is_near(499.5, 1e-12)
    expect sample.mean_where(_ => false, x => x) fails :no_draw_counts
  }
}

test "the draws that count keep their weights" {
  expect rounds_to(nudged().mean_where(x => x >= 600.0, x => x).trusted(), "803.1585")
  share = nudged().mean_where(x => x >= 600.0, x => indicator(x >= 900.0))
  expect rounds_to(share.trusted(), "0.268293")
  expect rounds_to(pareto_tailed(0.4).mean_where(x => x < 2000.0, x => x).trusted(), "750.880")
}

test "an impossible draw doesn't count, and isn't asked whether it meets the condition" {
  sample = without_first_hundred()
  mean =
    sample.mean_where(x => if x < 100.0 { panic("it's impossible") } else { x < 500.0 }, x => x)
  expect mean.trusted().is_near(299.5, 1e-12)
  expect sample.mean_where(x => x < 100.0, x => x) fails :no_draw_counts
}

test "only the values that count are looked at, and the first unusable one is named" {
  bad = each(F64.nan(), F64.infinity(), -F64.infinity())
  for sample in [unchanged(1000), without_first_hundred(), two_runs(0.0, 500)] {
    mean = sample.mean_where(x => x >= 600.0, x => if x == 3.0 { bad } else { x })
    expect mean.trusted().is_near(799.5, 1e-12)
    expect sample.mean_where(
      x => x >= 600.0,
      x => if x < 600.0 { panic("it doesn't count") } else { x },
    ) == mean
    expect sample.mean_where(
      x => x >= 600.0,
      x => if [3.0, 703.0, 800.0].has(x) { bad } else { x },
    ) fails :invalid_value(InvalidValue { draw: 703 })
  }
}

test "each error of a mean with a condition says what's wrong" {
  expect "{ConditionError.no_draw_counts}"
    == "no draw counts, since none that has weight meets the condition"
  expect "{ConditionError.invalid_value(InvalidValue { draw: 703 })}"
    == "the quantity is NaN or infinite for draw 703"
}

test "it has its sample's doubt, ahead of its own" {
  heavy = pareto_tailed(0.9)
  mean = heavy.mean_where(x => x >= 2000.0, x => x)
  expect rounds_to(mean.regardless(), "2896.359")
  expect mean is :unreliable(_, :heavy_tail(_, _)) and mean.doubt() == heavy.doubt
  expect heavy.mean_where(x => x == 7.0, x => x).doubt() == heavy.doubt

  mixed = two_runs(1.0, 500).mean_where(x => x >= 600.0, x => x)
  expect mixed.regardless().is_near(799.5, 1e-12) and mixed.doubt() == :inconsistent_run(0)
}

test "an interval's doubts don't apply to it" {
  expect pareto_tailed(0.6).mean_where(x => x >= 2000.0, x => x) is :reliable(_)
  expect unchanged(1000).mean_where(x => x >= 600.0, _ => 0.1) == :reliable(0.1)
}

test "a handful of draws that count isn't reliable, unless the caller lowers the minimum" {
  sample = unchanged(1000)
  expect sample.mean_where(x => x < 3.0, x => x) == :unreliable(1.0, :thin_answer(3.0, 100.0))
  expect sample.mean_where(x => x < 99.0, x => x).doubt() == :thin_answer(99.0, 100.0)
  expect sample.mean_where(x => x < 100.0, x => x) is :reliable(_)

  chain = unchanged(1000, Options { efficiency: 0.5 })
  expect chain.mean_where(x => x < 100.0, x => x).doubt() == :thin_answer(50.0, 100.0)
  lenient = unchanged(1000, Options { min_effective_size: 1.0 })
  expect lenient.mean_where(x => x == 7.0, x => x) == :reliable(7.0)
}

test "nor is a handful that has nearly all of the weight that counts" {
  sample = weighed(List.filled(500, -50.0) + List.filled(500, 0.0))
  expect is_thin(sample.mean_where(x => x < 503.0, x => x).doubt(), "3.00", 100.0)
}

test "nor one that had it before smoothing" {
  // The last draw has 44% of these 201 draws' raw weight.
  efficiency = each(1.0, 0.5)
  sample = with_outlier(6.05, Options { efficiency, min_effective_size: 90.0 })
  expect sample.mean_where(x => x >= 19_800.0, x => x).doubt()
      is some(:dominant_draws(size, minimum))
    and rounds_to(size / efficiency, "5.1")
    and minimum == 90.0
  expect sample.mean_where(x => 19_800.0 <= x < 20_000.0, x => x) is :reliable(_)
}

test "tiny weights and very large or small values work as ordinary ones do" {
  scale = each(1.0, 1e305, 1e-300)
  sample = weighed(List.filled(600, 0.0) + List.filled(400, each(0.0, -700.0, -737.0)))
  mean = sample.mean_where(x => x >= 600.0, x => x * scale)
  expect (mean.trusted() / scale).is_near(799.5, 1e-9)
}

test "uneven weights that are almost too small for a float lose accuracy, as README.md warns" {
  (log_top, figure) = each((-700.0, "343"), (-737.0, "280"))
  sample = weighed(List.filled_by(1000, i => log_top - F64(i) / 500.0) + List.filled(1000, 0.0))
  expect rounds_to(sample.mean_where(x => x < 1000.0, x => x).trusted(), figure)
}

test "it follows the plain formula" (seed: Int) {
  var rng = random.new(seed)
  sample =
    weighed(List.filled_by(300, _ => if rng.below(10) == 0 { impossible } else { rng.normal() }))
  values = List.filled_by(300, _ => 3.0 + rng.normal())
  meets = List.filled_by(300, _ => indicator(rng.below(3) == 0))
  products = List.filled_by(300, i => meets[i] * values[i])
  plain = math.dot(sample.weights, products) / math.dot(sample.weights, meets)
  expect sample
    .mean_where(x => at(meets, x) == 1.0, x => at(values, x))
    .regardless()
    .is_near(plain, 1e-12)
}

// Its new log density is `-drop`, which may leave it too little weight for a float.
data Draw { drop: u16, meets: Bool, value: F64 }

test "any mean lies among the values that count, and no other value affects it" (
  rest: List<Draw>,
  first: Draw,
  other: F64,
) {
  draws = rest + [first]
  sample = weighed(draws.map(draw => -F64(draw.drop % 800)))
  counts = List.filled_by(draws.size, i => sample.weights[i] > 0.0 and draws[i].meets)
  values = sample.draws.filter(x => at(counts, x)).map(x => at(draws, x).value)
  mean = sample.mean_where(x => at(draws, x).meets, x => at(draws, x).value) catch e {
    match e {
      :no_draw_counts => { expect values.is_empty() }
      :invalid_value(invalid) => {
        expect invalid.draw
          == sample.draws.find_where(x => at(counts, x) and not at(draws, x).value.is_finite())
      }
    }

    return
  }

  expect values.all(value => value.is_finite())
  expect values.any(value => value <= mean.regardless())
    and values.any(value => value >= mean.regardless())
  changed = sample.mean_where(
    x => at(draws, x).meets,
    x => if at(counts, x) { at(draws, x).value } else { other },
  )
  expect changed == mean
}

test "a reliable mean never has half of the weight that counts on 24 draws" (
  heights: List<u8>,
  extra: u8,
  seed: Int,
) {
  var rng = random.new(seed)
  rare = heights.first_items(6).map(height => F64(height) / 50.0)
  sample = weighed(rare + List.filled_by(5000, _ => 0.3 * rng.normal()))
  count = 1 + Int(extra)
  if sample.mean_where(x => x < F64(count), x => x) is :unreliable(_, _) { return }
  for weights in [sample.raw_weights, sample.weights] {
    expect math.sum(weights[..count].sorted().last_items(24)) < 0.5 * math.sum(weights[..count])
  }
}

test "a mean is doubted if smoothing took away a draw that mattered among those that count" {
  mean = with_outlier(6.05).mean_where(x => x >= 15_000.0, x => indicator(x == 20_000.0))
  expect rounds_to(mean.regardless(), "0.000259") and is_inflated(mean.doubt(), "4974.7", "741.8")

  overall = with_outlier(6.05).mean_where(_ => true, x => indicator(x == 20_000.0))
  expect rounds_to(overall.trusted(), "0.0000906")
  milder = with_outlier(5.0).mean_where(x => x >= 15_000.0, x => indicator(x == 20_000.0))
  expect rounds_to(milder.trusted(), "0.000256")
}

test "both sizes of the draws that count allow for a chain's efficiency, at any minimum" {
  sample = with_outlier(6.0, Options { efficiency: 0.5, min_effective_size: each(100.0, 0.0) })
  size = 0.5 * kish_size(sample.weights[15_000..])
  raw_size = 0.5 * kish_size(sample.raw_weights[15_000..])
  doubt = sample.mean_where(x => x >= 15_000.0, x => x).doubt()
  expect is_inflated(doubt, size.to_fixed(3), raw_size.to_fixed(3))
}

test "a million draws that don't count can't hide that smoothing took away two that do" {
  log_new = light_tail() + [7.5, 7.6]
  sample = weighed(log_new + List.filled_by(1_000_000, i => F64(i) / 1e6))
  expect sample.doubt is none
  mean = sample.mean_where(x => x < 20_002.0, x => indicator(x >= 20_000.0))
  expect rounds_to(mean.regardless(), "0.000161") and is_inflated(mean.doubt(), "18486.2", "198.9")
}

// 20,000 light draws whose weights have a tail of this shape, and then 20,000 equal ones.
fn with_hidden_tail(shape: F64, options: Options = Options {}) -> Sample<F64> {
  light = List.filled_by(20_000, i => -shape * ((F64(i) + 0.5) / 20_000.0).ln() - 10.0)
  weighed(light + List.filled(20_000, 0.0), options)
}

test "a mean is doubted if the draws that count have a heavy tail, though the sample hasn't" {
  sample = with_hidden_tail(0.8)
  expect sample.doubt is none
  mean = sample.mean_where(x => x < 20_000.0, x => x)
  expect rounds_to(mean.regardless(), "3665.52")
  expect mean.doubt() is some(:heavy_tail(shape, threshold))
    and rounds_to(shape, "0.79")
    and threshold == 0.7

  lenient = with_hidden_tail(0.8, Options { threshold: 0.85 })
  expect lenient.mean_where(x => x < 20_000.0, x => x) == :reliable(mean.regardless())
  expect rounds_to(with_hidden_tail(0.4).mean_where(x => x < 20_000.0, x => x).trusted(), "7503.79")
}

test "their heavy tail comes after too few draws, and before an inflated size" {
  // Draw 20,000 is an outlier, and the 3,000 after it have a heavy tail of far smaller weights.
  hidden = List.filled_by(3000, i => -1.2 * ((F64(i) + 0.5) / 3000.0).ln() - 10.0)
  log_new = light_tail() + [6.05] + hidden
  sample = weighed(log_new)
  expect sample.mean_where(x => x > 20_000.0, x => x) is :unreliable(_, :thin_answer(_, _))

  lenient = weighed(log_new, Options { min_effective_size: 0.0 })
  expect lenient.mean_where(x => x >= 20_000.0, x => x) is :unreliable(_, :heavy_tail(_, _))
  (weights, raw_weights) = (lenient.weights[20_000..], lenient.raw_weights[20_000..])
  expect kish_size(weights) > 4.0 * kish_size(raw_weights)
}

test "their tail adds no doubt if it's flat or too short" {
  sample = weighed(List.filled(2, -1.0) + List.filled(300, -2.0) + List.filled(1000, 0.0))
  expect weighed(List.filled(2, -1.0) + List.filled(300, -2.0)).tail == :too_short
  expect sample.mean_where(x => x < 302.0, x => x) is :reliable(_)
  expect sample.mean_where(x => 2.0 <= x < 302.0, x => x) is :reliable(_)
}

test "the draws that count have a heavy tail exactly if they do as a sample by themselves" (
  seed: Int,
) {
  var rng = random.new(seed)
  shape = 1.2 * rng.float()
  own = List.filled_by(Size(1 + rng.below(600)), _ => -shape * (1.0 - rng.float()).ln())

  // They may be counts, with or without a blur, and far lighter than the other draws.
  (is_stepped, blur) = each((false, 0.0), (true, 0.0), (true, 1e-4))
  logs = own.map(log => (if is_stepped { log.floor() } else { log }) + blur * rng.float())
  top = logs.max() else panic("there are draws")
  drop = top + each(1.0, 690.0)
  options = Options {
    efficiency: 0.2 + rng.float(),
    threshold: each(none, some(0.4)),
    min_effective_size: 0.0,
  }

  sample = weighed(logs.map(log => log - drop) + List.filled(2500, 0.0), options)
  doubt = sample.mean_where(x => x < F64(logs.size), x => x).doubt()
  if weighed(logs, options).tail is :pareto(alone) and alone > sample.threshold {
    expect doubt is some(:heavy_tail(reported, threshold))
      and reported.is_near(alone, 1e-6)
      and threshold == sample.threshold
  } else {
    expect doubt is none
  }
}
