// Decides whether answers can be trusted, and marks them so.
import ./smoothing { Tail }

// The most that smoothing may multiply an effective size by. That goes for a whole sample, and for
// the draws that count toward a mean with a condition.
const allowed_inflation = 4.0

// The heaviest tail whose weights have a variance, which a standard error relies on.
const steady_shape = 0.5

// The confidence level of the interval that has to hold the answer before smoothing, whatever level
// was asked for.
pub const judging_confidence = 95.0

// A reason not to trust an answer.
pub type Doubt =
  // The tail's shape, of the sample or of the draws that count, and then the threshold that it's
  // above.
  | heavy_tail(F64, F64)
  // Too few of the largest weights stand out to tell how heavy the tail is.
  | unknown_tail
  // The effective sample size, and then the minimum that it's below.
  | few_effective_draws(F64, F64)
  // The effective size before smoothing, of the sample or of the draws that count, and then the
  // minimum that it's below.
  | dominant_draws(F64, F64)
  // This run's draws don't fit the old log densities. Some run's may lack a normalizing constant.
  | inconsistent_run(Int)
  // The effective size of the sample or of the draws that count, and then what it was before
  // smoothing, which is far less.
  | inflated_size(F64, F64)
  // The tail's shape, which is too heavy for an interval.
  | unsteady_error(F64)
  // An answer's own effective size, which is 0 or below the minimum, and then that minimum.
  | thin_answer(F64, F64)
  // The answer from the weights before smoothing, which is outside the 95% interval.
  | moved_by_smoothing(F64)

Doubt is Shown {
  fn text(self) -> Text {
    match self {
      :heavy_tail(shape, threshold) => "the weights' tail has shape {shape.to_fixed(2)}, and the threshold is {threshold.to_fixed(2)}"
      :unknown_tail => "there are too few draws in the weights' tail to judge it"
      :few_effective_draws(size, minimum) =>
        "the effective sample size is {size.to_fixed(1)}, and min_effective_size is {minimum}"
      :dominant_draws(size, minimum) =>
        "before smoothing the effective sample size is {size.to_fixed(1)}, which is under {minimum}"
      :inconsistent_run(run) =>
        "run {run} doesn't fit the old log densities, which may lack their normalizing constants"
      :inflated_size(size, raw_size) => "smoothing took much of the weight from a few draws, so the effective sample size is {size.to_fixed(1)}, up from {raw_size.to_fixed(1)}"
      :unsteady_error(shape) => "the weights' tail has shape {shape.to_fixed(2)}, and above {steady_shape} a few large weights make the error bar unsteady"
      :thin_answer(size, minimum) if size == 0.0 => "no draw shows how far off this answer could be, so its own effective size is 0, and min_effective_size is {minimum}"
      :thin_answer(size, minimum) => "this answer rests on too few draws: its own effective size is {size.to_fixed(1)}, and min_effective_size is {minimum}"
      :moved_by_smoothing(raw_answer) => "smoothing moved this answer further than its error bar allows for: before smoothing it was {raw_answer}, which is outside the {judging_confidence}% interval"
    }
  }
}

// An answer, which can't be read without facing its verdict.
pub type Estimate<T: Owned> = reliable(T) | unreliable(T, Doubt)

// Returns the answer, or fails if it's unreliable.
pub fn Estimate.trusted(take self) -> T fails Doubt {
  claim succeeds == (old self is :reliable(_))
  claim if succeeds { old self is :reliable(value) and identical(result, value) }
  claim if fails error {
    old self is :unreliable(_, doubt) and identical(error, doubt)
  }

  match take self {
    :reliable(value) => value
    :unreliable(_, doubt) => fail doubt
  }
}

// Returns the answer even if it's unreliable.
pub fn Estimate.regardless(take self) -> T {
  match take self {
    :reliable(value) | :unreliable(value, _) => value
  }
}

pub fn Estimate.doubt(self) -> Doubt? {
  claim (result is none) == (self is :reliable(_))

  match self {
    :reliable(_) => none
    :unreliable(_, doubt) => doubt
  }
}

pub fn mark<T: Owned>(take value: T, doubt: Doubt?) -> Estimate<T> {
  if doubt is some(reason) { :unreliable(value, reason) } else { :reliable(value) }
}

// The heaviest tail that this many draws can cope with, from Vehtari and others (2024).
pub fn default_threshold(draws: Size) -> F64 {
  claim result <= 0.7

  limit = 1.0 - 1.0 / F64(draws).log10()
  if limit < 0.7 { limit } else { 0.7 }
}

// Returns the first reason to doubt a sample. The sizes are its effective ones, after smoothing and
// before it, and `input_doubt` is what's wrong with its runs.
pub fn judge_sample(
  tail: Tail,
  threshold: F64,
  size: F64,
  raw_size: F64,
  min_effective_size: F64,
  input_doubt: Doubt?,
) -> Doubt? {
  judge_heaviness(tail, threshold)
    else judge_shortness(tail)
    else judge_size(size, min_effective_size)
    else judge_unsmoothed(raw_size, min_effective_size)
    else input_doubt
    else judge_inflation(size, raw_size)
}

pub fn judge_heaviness(tail: Tail, threshold: F64) -> Doubt? {
  if tail is :pareto(shape) and shape > threshold { :heavy_tail(shape, threshold) } else { none }
}

fn judge_shortness(tail: Tail) -> Doubt? {
  match tail {
    :too_short => :unknown_tail
    :pareto(_) | :flat => none
  }
}

// A tail can look light when a handful of similar draws have all of the weight.
fn judge_size(effective_size: F64, min_effective_size: F64) -> Doubt? {
  if effective_size < min_effective_size {
    :few_effective_draws(effective_size, min_effective_size)
  } else {
    none
  }
}

// A lone outlier barely changes the fitted shape, so smoothing removes it, even if it has most of
// the weight. It may be the only sign of a region that matters under the new assumptions.
pub fn judge_unsmoothed(effective_size: F64, min_effective_size: F64) -> Doubt? {
  if effective_size < min_effective_size {
    :dominant_draws(effective_size, min_effective_size)
  } else {
    none
  }
}

// Smoothing can take the weight of a few draws even if the sample was large enough before it. The
// draws can't show whether that weight was luck, or the only sign of a rare outcome.
pub fn judge_inflation(effective_size: F64, raw_effective_size: F64) -> Doubt? {
  if effective_size > allowed_inflation * raw_effective_size {
    :inflated_size(effective_size, raw_effective_size)
  } else {
    none
  }
}

// An interval asks more of the tail than an estimate does, whatever the caller's threshold is.
pub fn judge_steadiness(tail: Tail) -> Doubt? {
  if tail is :pareto(shape) and shape > steady_shape { :unsteady_error(shape) } else { none }
}

// A size of 0 is thin at any minimum, since an error of 0 may only mean that no draw showed the
// outcome.
pub fn judge_thinness(own_size: F64, min_effective_size: F64) -> Doubt? {
  if own_size == 0.0 or own_size < min_effective_size {
    :thin_answer(own_size, min_effective_size)
  } else {
    none
  }
}

// An interval goes by the smoothed weights, so it's blind to a few costly draws that lost theirs.
// `low` and `high` are its ends at `smoothing_level`.
pub fn judge_move(raw_answer: F64, low: F64, high: F64) -> Doubt? {
  if low <= raw_answer <= high { none } else { :moved_by_smoothing(raw_answer) }
}
