// Reweights random draws to answer questions about a different distribution, by Pareto smoothed
// importance sampling.

pub module

import ./confidence
import ./densities
import ./intervals
import ./mixture
import ./outcomes { Outcomes }
import ./resampling
import ./smoothing
import ./summaries { Ranking, Weighted, weighted }
import ./verdict
import ./weight_math {
  are_weights, effective_count, keeps_order, normalized, relative, total_weight,
}

part answering, specs, weighing

pub type Confidence = confidence.Confidence
pub type Doubt = verdict.Doubt
pub type Estimate<T: Owned> = verdict.Estimate<T>
pub type InputError = densities.InputError
pub type MeanInterval = intervals.MeanInterval
pub type Percent = summaries.Percent
pub type PercentileInterval = intervals.PercentileInterval
pub type Position = densities.Position
pub type Run<T: Owned> = mixture.Run<T>
pub type Tail = smoothing.Tail

// The log density of a draw that can't happen, which is -infinity.
pub const impossible: F64 = densities.impossible

pub type Limit = F64 where not it.is_nan()

// The usual estimates of a chain's efficiency are at most log10 of its length. A number above 10 is
// likely an effective size that wasn't divided by the length, and would hide how poor the chain is.
pub type Efficiency = F64 where 0.0 < it <= 10.0

pub data Options {
  // How many independent draws each draw is worth. For a Markov chain, pass its effective sample
  // size over its length. Anything above 1 counts as 1.
  efficiency: Efficiency = 1.0,
  // The heaviest tail shape to trust. By default it's 0.7, or less with under 2,155 weighted draws.
  threshold: Limit? = none,
  // The smallest effective size to trust, of the whole sample, of the draws that count toward a
  // mean with a condition, and of an interval's own answer. The fitted shape is noisy, and with
  // much less than 100, answers that are far off often pass as reliable.
  min_effective_size: Limit = 100.0,
}

// A chain can beat independent draws at estimating some means, but that's no help once a few of its
// draws have all of the weight.
fn Options.capped_efficiency(self) -> F64 { min(@efficiency, 1.0) }

// The quantity that was asked about has no usable value for this draw, counting from 0.
pub data InvalidValue { draw: Int }

InvalidValue is Shown {
  fn text(self) -> Text { "the quantity is NaN or infinite for draw {@draw}" }
}

// Why there's no mean among the draws that meet a condition.
pub type ConditionError = no_draw_counts | invalid_value(InvalidValue)

ConditionError is Shown {
  fn text(self) -> Text {
    match self {
      :no_draw_counts => "no draw counts, since none that has weight meets the condition"
      :invalid_value(invalid) => "{invalid}"
    }
  }
}

// Why a sample can't be compared with a baseline.
pub type ChangeError =
  // How many draws the sample has, and then how many the baseline has.
  | different_lengths(Int, Int)
  | in_sample(InvalidValue)
  | in_baseline(InvalidValue)

ChangeError is Shown {
  fn text(self) -> Text {
    match self {
      :different_lengths(sample, baseline) =>
        "the sample has {sample} draws, but the baseline has {baseline}"
      :in_sample(invalid) => "{invalid} of the sample"
      :in_baseline(invalid) => "{invalid} of the baseline"
    }
  }
}

// Draws with weights that make them stand for the new distribution.
pub type Sample<T: Owned> {
  pub readonly draws: List<T>,
  // Each draw's weight before smoothing, scaled so that the largest is 1.
  pub readonly raw_weights: List<F64>,
  // Each draw's weight after any smoothing. They add up to 1.
  pub readonly weights: List<F64>,
  pub readonly tail: Tail,
  // About how many independent draws from the new distribution would be as good as these.
  pub readonly effective_size: F64,
  // The heaviest tail shape that's trusted.
  pub readonly threshold: F64,
  // The efficiency that it was weighed with, counted as at most 1.
  pub readonly efficiency: F64,
  // The smallest effective size that's trusted, of the sample or of a single answer.
  pub readonly min_effective_size: Limit,
  // The verdict, which every estimate carries. If it's none, only an interval or a mean with a
  // condition can be unreliable.
  pub readonly doubt: Doubt?,
}
  claim @weights.size == @draws.size
  claim every weight in @weights { weight >= 0.0 }
  claim are_weights(@raw_weights)
  claim keeps_order(@raw_weights, @weights)
  claim if @tail is :pareto(shape) and shape > @threshold { @doubt is some(:heavy_tail(_, _)) }

// Reweights the draws of one run, given each one's natural log density under the old assumptions
// and the new. Either list may leave out a normalizing constant.
pub fn from_run<T: Owned>(
  take draws: List<T>,
  log_old: [F64],
  log_new: [F64],
  options: Options = Options {},
) -> Sample<T> fails InputError {
  claim succeeds
    == (log_old.size == draws.size
      and log_new.size == draws.size
      and log_old.all(value => value.is_finite())
      and log_new.all(value => value < F64.infinity())
      and log_new.any(value => value.is_finite()))
  claim if fails error {
    match error {
      :no_draws => draws.is_empty()
      :no_possible_draw => not draws.is_empty() and log_new.all(value => value == -F64.infinity())
      :wrong_count(run) => run == 0 and (log_old.size != draws.size or log_new.size != draws.size)
      :bad_old_density(at) => at.run == 0 and not log_old[at.draw].is_finite()
      :bad_new_density(at) => at.run == 0 and not (log_new[at.draw] < F64.infinity())
    }
  }

  claim if succeeds {
    identical(result.draws, old draws) and result.ignores_impossible(log_new)
  }

  claim if succeeds { densities.are_ratios(result.raw_weights, log_old, log_new) }
  claim if succeeds { result.follows(options, none) }

  // This follows from the claim above, and states NOTES.md's rule 3 on an inflated size plainly.
  claim if succeeds { result.doubts_inflation(options) }

  densities.check_run(0, draws.size, log_old, log_new)
  weigh(draws, densities.ratios(log_old, log_new), none, options)
}

// Reweights the draws of several runs together. The sample has them in the order of the runs.
pub fn from_runs<T: Owned>(take runs: List<Run<T>>, options: Options = Options {}) -> Sample<T>
    fails InputError {
  spec log_new = (old runs).flat_map(run => run.log_new)
  claim succeeds
    == (every index, run in old runs { run.is_valid(index, (old runs).size) }
      and log_new.any(value => value.is_finite()))
  claim if fails error {
    match error {
      :no_draws => log_new.is_empty()
      :no_possible_draw => not log_new.is_empty() and log_new.all(value => value == -F64.infinity())
      else => any index, run in old runs { run.has_fault(error, index, (old runs).size) }
    }
  }

  claim if succeeds {
    identical(result.draws, (old runs).flat_map(run => run.draws))
  }

  claim if succeeds { result.ignores_impossible(log_new) }

  claim if succeeds and mixture.combine(old runs, min(options.efficiency, 1.0)) returns mixed {
    mixture.are_mixed(mixed.log_old, old runs)
      and densities.are_ratios(result.raw_weights, mixed.log_old, log_new)
      and result.follows(options, mixed.inconsistent_run.map(run => Doubt.inconsistent_run(run)))
  }

  // This follows from the claim above, and states NOTES.md's rule 3 on an inflated size plainly.
  claim if succeeds { result.doubts_inflation(options) }

  mixed = mixture.combine(runs, options.capped_efficiency())
  input_doubt = mixed.inconsistent_run.map(run => Doubt.inconsistent_run(run))
  raw_weights = densities.ratios(mixed.log_old, mixed.log_new)
  weigh(mixture.join_draws(runs), raw_weights, input_doubt, options)
}

// Estimates the mean of a quantity under the new assumptions. For a probability, make the quantity
// 1 or 0. It isn't called for a draw that has no weight.
pub fn Sample.mean(self, quantity: fn(T) -> F64) -> Estimate<F64> fails InvalidValue {
  claim succeeds == @has_finite_values(quantity)
  claim if fails error { @is_unusable(error.draw, quantity) }
  claim if succeeds { identical(result.doubt(), @doubt) }
  claim if succeeds {
    identical(result.regardless(), summaries.mean(weighted(@draws.map(quantity), @weights)))
  }

  items = @weighted_values(@weights, quantity, F64.is_finite)
  verdict.mark(summaries.mean(items), @doubt)
}

// Estimates the mean of a quantity among the draws that count, which are those that have weight and
// meet the condition. The quantity is only called for those, and the condition for any with weight.
pub fn Sample.mean_where(self, condition: fn(T) -> Bool, quantity: fn(T) -> F64) -> Estimate<F64>
    fails ConditionError {
  spec values = @draws.map(quantity)
  claim succeeds
    == ((any i in 0..values.size { @counts(i, condition) }) and every i in 0..values.size {
      if @counts(i, condition) { values[i].is_finite() }
    })

  claim if fails error {
    match error {
      :no_draw_counts => every i in 0..values.size { not @counts(i, condition) }
      :invalid_value(invalid) => @counts(invalid.draw, condition)
        and not values[invalid.draw].is_finite()
        and every i in 0..invalid.draw {
          if @counts(i, condition) { values[i].is_finite() }
        }
    }
  }

  claim if succeeds {
    identical(
      result.regardless(),
      summaries.mean_of_part(weighted(values, @counted(@weights, condition))),
    )
  }

  claim if succeeds {
    (any i in 0..values.size { @counts(i, condition) and values[i] <= result.regardless() })
      and any i in 0..values.size { @counts(i, condition) and result.regardless() <= values[i] }
  }

  claim if succeeds {
    size = @efficiency * effective_count(@counted(@weights, condition))
    raw_size = @efficiency * effective_count(@counted(@raw_weights, condition))
    if @doubt is not none {
      identical(result.doubt(), @doubt)
    } else if size == 0.0 or size < @min_effective_size {
      result.doubt() == :thin_answer(size, @min_effective_size)
    } else if raw_size < @min_effective_size {
      result.doubt() == :dominant_draws(raw_size, @min_effective_size)
    } else if own_tail(@counted(@raw_weights, condition), @efficiency) is :pareto(shape)
        and shape > @threshold {
      result.doubt() == :heavy_tail(shape, @threshold)
    } else if size > 4.0 * raw_size {
      result.doubt() == :inflated_size(size, raw_size)
    } else {
      result is :reliable(_)
    }
  }

  // These two follow from the claim above, and state NOTES.md's rule 3 plainly for the draws that
  // count. They have to stay true however the doubts are ordered.
  claim if succeeds and @is_inflated_among(condition) { result is :unreliable(_, _) }
  claim if succeeds and result is :reliable(_) {
    not (own_tail(@counted(@raw_weights, condition), @efficiency) is :pareto(shape)
      and shape > @threshold)
  }

  weights = List.filled_by(@draws.size, i => {
    if @weights[i] > 0.0 and condition(@draws[i]) { @weights[i] } else { 0.0 }
  })

  // This step keeps the proof of the verdict short.
  prove identical(weights, @counted(@weights, condition))

  if weights.all(weight => weight == 0.0) { fail :no_draw_counts }
  items = @weighted_values(weights, quantity, F64.is_finite) catch e { fail :invalid_value(e) }
  prove every item in items {
    any i in 0..values.size { @counts(i, condition) and item.value == values[i] }
  }

  verdict.mark(summaries.mean_of_part(items), @doubt else @part_doubt(weights))
}

// Estimates a percentile of a quantity, as the least of its values that has `percent` of the weight
// at or below it. The quantity may be infinite. It isn't called for a draw that has no weight.
pub fn Sample.percentile(self, percent: Percent, quantity: fn(T) -> F64) -> Estimate<F64>
    fails InvalidValue {
  claim succeeds
    == every i in 0..@draws.size { @weights[i] == 0.0 or not quantity(@draws[i]).is_nan() }
  claim if fails error {
    @weights[error.draw] > 0.0 and quantity(@draws[error.draw]).is_nan()
  }

  claim if succeeds { identical(result.doubt(), @doubt) }
  claim if succeeds {
    any i in 0..@draws.size {
      @weights[i] > 0.0 and identical(result.regardless(), quantity(@draws[i]))
    }
  }

  claim if succeeds {
    identical(
      result.regardless(),
      summaries.percentiles(weighted(@draws.map(quantity), @weights), [percent])[0],
    )
  }

  verdict.mark(@percentiles([percent], quantity).regardless()[0], @doubt)
}

// Estimates several percentiles, in the order that they're given, for the cost of one.
pub fn Sample.percentiles(self, percents: [Percent], quantity: fn(T) -> F64) -> Estimate<List<F64>>
    fails InvalidValue {
  claim succeeds
    == every i in 0..@draws.size { @weights[i] == 0.0 or not quantity(@draws[i]).is_nan() }
  claim if fails error {
    @weights[error.draw] > 0.0 and quantity(@draws[error.draw]).is_nan()
  }

  claim if succeeds { identical(result.doubt(), @doubt) }
  claim if succeeds {
    result.regardless().size == percents.size and every value in result.regardless() {
      any i in 0..@draws.size { @weights[i] > 0.0 and identical(value, quantity(@draws[i])) }
    }
  }

  claim if succeeds {
    identical(
      result.regardless(),
      summaries.percentiles(weighted(@draws.map(quantity), @weights), percents),
    )
  }

  items = @weighted_values(@weights, quantity, value => not value.is_nan())
  verdict.mark(summaries.percentiles(items, percents), @doubt)
}

// Returns `count` of the draws in random order, which stand for the new distribution without any
// weights. A draw may be repeated. The same seed gives the same draws.
pub fn Sample.resample<T: Owned + Copy>(self, count: Size, seed: Int) -> Estimate<List<T>> {
  claim identical(result.doubt(), @doubt)
  claim result.regardless().size == count
  claim every picked in result.regardless() {
    any i in 0..@draws.size { identical(picked, @draws[i]) and @weights[i] > 0.0 }
  }

  picks = resampling.pick(@weights, count, seed)
  verdict.mark(picks.map(at => @draws[at]), @doubt)
}

// Estimates a mean as `mean` does, with its standard error and an interval at `level` percent.
pub fn Sample.mean_interval(
  self,
  quantity: fn(T) -> F64,
  level: Confidence = 95.0,
) -> Estimate<MeanInterval> fails InvalidValue {
  claim succeeds == @has_finite_values(quantity)
  claim if fails error { @is_unusable(error.draw, quantity) }
  claim if succeeds {
    interval = result.regardless()
    raw_answer = summaries.mean(weighted(@draws.map(quantity), @raw_shares()))
    ends = intervals.ends_at(interval, 95.0)
    identical(interval.value, summaries.mean(weighted(@draws.map(quantity), @weights)))
      and interval.low <= interval.value <= interval.high
      and is_verdict(result.doubt(), interval.effective_size, raw_answer, ends, self, self)
  }

  // This follows from the claim above, and states NOTES.md's rule 5 plainly for an interval.
  claim if succeeds and result is :reliable(interval) { @supports(interval.effective_size) }

  found = @outcomes(quantity, F64.is_finite)
  terms = intervals.mean_terms(found.items)
  interval = intervals.around(summaries.mean(found.items), terms, @efficiency, level)
  raw_mean = summaries.mean(@unsmoothed(found))
  judged = intervals.ends_at(interval, verdict.judging_confidence)
  verdict.mark(interval, @interval_doubt(self, interval.effective_size, raw_mean, judged))
}

// Estimates this sample's mean less the baseline's, with its standard error and an interval at
// `level` percent. Draws are paired by position, so that the noise that they share cancels.
pub fn Sample.change_from(
  self,
  baseline: Sample<T>,
  quantity: fn(T) -> F64,
  level: Confidence = 95.0,
) -> Estimate<MeanInterval> fails ChangeError {
  claim succeeds
    == (@draws.size == baseline.draws.size
      and @has_finite_values(quantity)
      and baseline.has_finite_values(quantity))
  claim if fails error {
    match error {
      :different_lengths(own, other) =>
        own == @draws.size and other == baseline.draws.size and own != other
      :in_sample(invalid) => @is_unusable(invalid.draw, quantity)
      :in_baseline(invalid) =>
        baseline.is_unusable(invalid.draw, quantity) and @has_finite_values(quantity)
    }
  }

  claim if succeeds {
    interval = result.regardless()
    after = summaries.mean(weighted(@draws.map(quantity), @weights))
    before = summaries.mean(weighted(baseline.draws.map(quantity), baseline.weights))
    raw_after = summaries.mean(weighted(@draws.map(quantity), @raw_shares()))
    raw_before = summaries.mean(weighted(baseline.draws.map(quantity), baseline.raw_shares()))
    ends = intervals.ends_at(interval, 95.0)
    identical(interval.value, after - before)
      and interval.low <= interval.value <= interval.high
      and is_verdict(
        result.doubt(),
        interval.effective_size,
        raw_after - raw_before,
        ends,
        self,
        baseline,
      )
  }

  // This follows from the claim above, and states NOTES.md's rule 5 plainly for an interval.
  claim if succeeds and result is :reliable(interval) {
    @supports(interval.effective_size) and baseline.supports(interval.effective_size)
  }

  claim if succeeds and @agrees(@draws.map(quantity), baseline, baseline.draws.map(quantity)) {
    result.regardless().effective_size <= intervals.size_of_difference(
      @raw_weights,
      baseline.raw_weights,
      min(@efficiency, baseline.efficiency),
    )
  }

  if @draws.size != baseline.draws.size {
    fail :different_lengths(@draws.size, baseline.draws.size)
  }

  own = @outcomes(quantity, F64.is_finite) catch e { fail :in_sample(e) }
  other = baseline.outcomes(quantity, F64.is_finite) catch e { fail :in_baseline(e) }
  proof outcomes.items_are_at_positions(@draws.map(quantity), @weights)
  proof outcomes.items_are_at_positions(baseline.draws.map(quantity), baseline.weights)
  efficiency = min(@efficiency, baseline.efficiency)

  // If only the weights differ, the change rests on the draws where they do. Its terms can hide how
  // few those are, since scaling the weights to add up to 1 moves all of the rest.
  size_limit = if own.agrees_with(other) {
    intervals.size_of_difference(@raw_weights, baseline.raw_weights, efficiency)
  } else {
    F64.infinity()
  }

  change = summaries.mean(own.items) - summaries.mean(other.items)
  terms = intervals.change_terms(own, other)
  interval = intervals.around(change, terms, efficiency, level, size_limit)
  raw_change = summaries.mean(@unsmoothed(own)) - summaries.mean(baseline.unsmoothed(other))
  judged = intervals.ends_at(interval, verdict.judging_confidence)
  verdict.mark(interval, @interval_doubt(baseline, interval.effective_size, raw_change, judged))
}

// Estimates a percentile as `percentile` does, with an interval at `level` percent.
pub fn Sample.percentile_interval(
  self,
  percent: Percent,
  quantity: fn(T) -> F64,
  level: Confidence = 95.0,
) -> Estimate<PercentileInterval> fails InvalidValue {
  claim succeeds
    == every i in 0..@draws.size { @weights[i] == 0.0 or not quantity(@draws[i]).is_nan() }
  claim if fails error {
    @weights[error.draw] > 0.0 and quantity(@draws[error.draw]).is_nan()
  }

  claim if succeeds {
    interval = result.regardless()
    values = @draws.map(quantity)
    plain = summaries.percentiles(weighted(values, @weights), [percent])[0]
    raw = summaries.percentiles(weighted(values, @raw_shares()), [percent])[0]
    ranked = Ranking.new(weighted(values, @weights))
    own_noise = intervals.percentile_noise(ranked, percent, @efficiency)
    at_95 = intervals.of_percentile(ranked, percent, own_noise, 95.0)
    identical(interval.value, plain)
      and interval.low <= interval.value <= interval.high
      and is_verdict(
        result.doubt(),
        interval.effective_size,
        raw,
        (at_95.low, at_95.high),
        self,
        self,
      )
  }

  // This follows from the claim above, and states NOTES.md's rule 5 plainly for an interval.
  claim if succeeds and result is :reliable(interval) { @supports(interval.effective_size) }

  found = @outcomes(quantity, value => not value.is_nan())
  if not summaries.are_usable(found.items) { panic("weights are finite") }
  raw_answer = Ranking.new(@unsmoothed(found)).percentile(percent)
  ranking = Ranking.new(found.items)
  noise = intervals.percentile_noise(ranking, percent, @efficiency)
  interval = intervals.of_percentile(ranking, percent, noise, level)
  judged = intervals.of_percentile(ranking, percent, noise, verdict.judging_confidence)
  doubt = @interval_doubt(self, interval.effective_size, raw_answer, (judged.low, judged.high))
  verdict.mark(interval, doubt)
}
