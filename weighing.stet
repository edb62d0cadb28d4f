// Turns raw weights into a sample, by smoothing and judging them.
part of reweight

fn weigh<T: Owned>(
  take draws: List<T>,
  take raw_weights: List<F64>,
  input_doubt: Doubt?,
  options: Options,
) -> Sample<T> {
  proved require raw_weights.size == draws.size
  claim result.follows(options, input_doubt)

  efficiency = options.capped_efficiency()
  smoothed = smoothing.smooth(raw_weights, efficiency)
  weighted_draws = raw_weights.count(weight => weight > 0.0)
  threshold = options.threshold else verdict.default_threshold(weighted_draws)

  // A curve that doesn't fit the tail would make answers wrong with no sign in the verdict, so the
  // raw weights are used then. A heavy tail is always smoothed, since it's marked unreliable.
  is_smoothed = (smoothed.tail is :pareto(shape) and shape > threshold)
    or smoothing.is_within_noise(raw_weights, smoothed.weights, efficiency)
  chosen = if is_smoothed { smoothed.weights } else { raw_weights }

  weights = normalized(chosen)
  effective_size = efficiency * effective_count(chosen)
  raw_size = efficiency * effective_count(raw_weights)
  minimum = options.min_effective_size
  doubt =
    verdict.judge_sample(smoothed.tail, threshold, effective_size, raw_size, minimum, input_doubt)
  Sample {
    draws,
    raw_weights,
    weights,
    tail: smoothed.tail,
    effective_size,
    threshold,
    efficiency,
    min_effective_size: minimum,
    doubt,
  }
}
