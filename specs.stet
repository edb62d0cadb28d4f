// The terms that the claims in reweight.stet are written in. Importers' claims can use them too.
// Never merge one with the code that it checks, or one slip could change both.
part of reweight

pub spec fn Sample.ignores_impossible(self, log_new: [F64]) -> Bool {
  @weights.size == log_new.size and every i in 0..log_new.size {
    if log_new[i] == -F64.infinity() { @weights[i] == 0.0 }
  }
}

// It isn't reliable if smoothing multiplied its effective size by more than 4.
pub spec fn Sample.doubts_inflation(self, options: Options) -> Bool {
  raw_size = min(options.efficiency, 1.0) * effective_count(@raw_weights)
  if @effective_size > 4.0 * raw_size { @doubt is not none }
}

// The tail, the weights and the effective size are those of the raw weights, and the sample was
// judged by the limits that the caller chose. `input_doubt` is what was wrong with its runs.
pub spec fn Sample.follows(self, options: Options, input_doubt: Doubt?) -> Bool {
  efficiency = if options.efficiency < 1.0 { options.efficiency } else { 1.0 }
  smoothed = smoothing.smooth(@raw_weights, efficiency)
  raw_size = efficiency * effective_count(@raw_weights)
  minimum = options.min_effective_size
  is_heavy = @tail is :pareto(shape) and shape > @threshold
  fits = smoothing.is_within_noise(@raw_weights, smoothed.weights, efficiency)
  used = if is_heavy or fits { smoothed.weights } else { @raw_weights }
  identical(@tail, smoothed.tail)
    and @efficiency == efficiency
    and @min_effective_size == minimum
    and identical(@weights, normalized(used))
    and identical(@effective_size, efficiency * effective_count(used))
    and (if options.threshold is some(chosen) {
      @threshold == chosen
    } else {
      @threshold <= 0.7
        and @threshold == verdict.default_threshold(@raw_weights.count(weight => weight > 0.0))
    })
    and (if is_heavy {
      @doubt is some(:heavy_tail(reported, limit))
        and identical(@tail, :pareto(reported))
        and limit == @threshold
    } else if @tail is :too_short {
      @doubt is some(:unknown_tail)
    } else if @effective_size < minimum {
      @doubt == :few_effective_draws(@effective_size, minimum)
    } else if raw_size < minimum {
      @doubt == :dominant_draws(raw_size, minimum)
    } else if input_doubt is none and @effective_size > 4.0 * raw_size {
      @doubt == :inflated_size(@effective_size, raw_size)
    } else {
      identical(@doubt, input_doubt)
    })
}

pub spec fn Sample.counts(self, draw: Int, condition: fn(T) -> Bool) -> Bool {
  0 <= draw < @draws.size and @weights[draw] > 0.0 and condition(@draws[draw])
}

// These weights, with 0 for each draw that doesn't count.
pub spec fn Sample.counted(self, weights: [F64], condition: fn(T) -> Bool) -> [F64] {
  range_list(0, weights.size).map(i => if @counts(i, condition) { weights[i] } else { 0.0 })
}

// Smoothing multiplied the effective size of the draws that count by more than 4.
pub spec fn Sample.is_inflated_among(self, condition: fn(T) -> Bool) -> Bool {
  size = @efficiency * effective_count(@counted(@weights, condition))
  size > 4.0 * (@efficiency * effective_count(@counted(@raw_weights, condition)))
}

// Each draw's share of the weight before smoothing, or 0 if it has no weight after it.
pub spec fn Sample.raw_shares(self) -> [F64] {
  shares = normalized(@raw_weights)
  range_list(0, @weights.size).map(i => if @weights[i] > 0.0 { shares[i] } else { 0.0 })
}

// The two samples' values are equal at every draw that has weight in both.
pub spec fn Sample.agrees(self, values: [F64], other: Sample<T>, other_values: [F64]) -> Bool {
  values.size == @weights.size == other.weights.size == other_values.size
    and every i in 0..values.size {
      if @weights[i] > 0.0 and other.weights[i] > 0.0 { values[i] == other_values[i] }
    }
}

pub spec fn Sample.has_finite_values(self, quantity: fn(T) -> F64) -> Bool {
  every i in 0..@draws.size { @weights[i] == 0.0 or quantity(@draws[i]).is_finite() }
}

pub spec fn Sample.is_unusable(self, draw: Int, quantity: fn(T) -> F64) -> Bool {
  0 <= draw < @draws.size and @weights[draw] > 0.0 and not quantity(@draws[draw]).is_finite()
}

// What has to be true of each sample behind a reliable interval that has this size.
pub spec fn Sample.supports(self, own_size: F64) -> Bool {
  @doubt is none and own_size > 0.0 and own_size >= @min_effective_size
}

// The doubt is the first that applies to an interval that has this size, this answer before
// smoothing, and these ends at the level of 95. If it's from one sample, that's its baseline too.
pub spec fn is_verdict<T: Owned>(
  doubt: Doubt?,
  own_size: F64,
  raw_answer: F64,
  ends: (F64, F64),
  sample: Sample<T>,
  baseline: Sample<T>,
) -> Bool {
  minimum = max(sample.min_effective_size, baseline.min_effective_size)
  if sample.doubt is not none {
    identical(doubt, sample.doubt)
  } else if baseline.doubt is not none {
    identical(doubt, baseline.doubt)
  } else if sample.tail is :pareto(shape) and shape > 0.5 {
    doubt == :unsteady_error(shape)
  } else if baseline.tail is :pareto(shape) and shape > 0.5 {
    doubt == :unsteady_error(shape)
  } else if own_size == 0.0 or own_size < minimum {
    doubt == :thin_answer(own_size, minimum)
  } else if ends.0 <= raw_answer <= ends.1 {
    doubt is none
  } else {
    doubt is some(:moved_by_smoothing(carried)) and identical(carried, raw_answer)
  }
}
