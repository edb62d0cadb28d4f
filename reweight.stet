// Reweights random draws to answer questions about a different distribution, by Pareto smoothed
// importance sampling.

pub module

import math
import ./densities
import ./smoothing { are_weights, keeps_order }

pub type InputError = densities.InputError
pub type Position = densities.Position
pub type Tail = smoothing.Tail

// The log density of a draw that can't happen, which is -infinity.
pub const impossible: F64 = densities.impossible

pub type Efficiency = F64 where it > 0.0 and it.is_finite()

pub data Options {
  // How many independent draws each draw is worth. For a Markov chain, pass its effective sample
  // size over its length.
  efficiency: Efficiency = 1.0,
}

// Draws with weights that make them stand for the new distribution.
pub type Sample<T: Owned> {
  pub readonly draws: List<T>,
  // Each draw's weight before smoothing, scaled so that the largest is 1.
  pub readonly raw_weights: List<F64>,
  // Each draw's weight after smoothing. They add up to 1.
  pub readonly weights: List<F64>,
  pub readonly tail: Tail,
  // About how many independent draws from the new distribution would be as good as these.
  pub readonly effective_size: F64,
}
  claim @weights.size == @draws.size
  claim keeps_order(@raw_weights, @weights)

// Reweights the draws of one run, given each one's natural log density under the old assumptions
// and the new. Either list may leave out a normalizing constant.
pub fn from_run<T: Owned>(
  take draws: List<T>,
  log_old: [F64],
  log_new: [F64],
  options: Options = Options {},
) -> Sample<T> fails InputError {
  claim succeeds
    == (log_old.size == draws.size
      and log_new.size == draws.size
      and log_old.all(value => value.is_finite())
      and log_new.all(value => value < F64.infinity())
      and log_new.any(value => value.is_finite()))
  claim if succeeds {
    identical(result.draws, old draws) and result.ignores_impossible(log_new)
  }

  densities.check_run(0, draws.size, log_old, log_new)
  weigh(draws, densities.ratios(log_old, log_new), options)
}

fn weigh<T: Owned>(
  take draws: List<T>,
  take raw_weights: List<F64>,
  options: Options,
) -> Sample<T> {
  proved require raw_weights.size == draws.size

  smoothed = smoothing.smooth(raw_weights, options.efficiency)
  weights = normalized(smoothed.weights)
  effective_size = options.efficiency * effective_count(smoothed.weights)
  Sample { draws, raw_weights, weights, tail: smoothed.tail, effective_size }
}

fn normalized(weights: [F64]) -> List<F64> {
  proved require are_weights(weights)
  claim keeps_order(weights, result)
  claim every i in 0..weights.size {
    if weights[i] == 0.0 { result[i] == 0.0 }
  }

  total = math.exact_sum(weights)
  if not (total > 0.0 and total.is_finite()) { panic("some draw has a weight") }
  weights.map(weight => weight / total)
}

// Kish's formula, which gives n for n equal weights, and 1 if one draw has all of the weight.
fn effective_count(weights: [F64]) -> F64 {
  largest = weights.max() else panic("there are draws")
  relative = weights.map(weight => weight / largest)
  math.sum(relative).powi(2) / math.dot(relative, relative)
}

pub spec fn Sample.ignores_impossible(self, log_new: [F64]) -> Bool {
  @weights.size == log_new.size and every i in 0..log_new.size {
    if log_new[i] == -F64.infinity() { @weights[i] == 0.0 }
  }
}
