// Combines runs by treating all of their draws as coming from one mixture of their distributions,
// which is Veach and Guibas's balance heuristic. A run that misses part of the new distribution
// then does no harm, as long as another one covers it.
import math
import ./densities { InputError, Position }

part proofs/mixture

// One of several earlier runs.
pub data Run<T: Owned> {
  draws: List<T>,
  // A list for each run, in the runs' order, so that log_old[k][i] is the log density of this run's
  // draw i under run k's assumptions. Each must include its normalizing constant, apart from any
  // that all of the runs share.
  log_old: List<List<F64>>,
  // Each draw's log density under the new assumptions. It may leave out a normalizing constant, as
  // long as every run leaves out the same one.
  log_new: List<F64>,
}

// The runs' log densities as if they were one run's.
pub data Mixture {
  log_old: List<F64>,
  log_new: List<F64>,
  // A run whose log densities don't fit the draws, if there is one.
  inconsistent_run: Int?,
}

// How many of all the draws the densities attribute to one run, and a bound on that count's
// variance. If they're right, it's close to the number that the run really made. If a normalizing
// constant was left out, it isn't, and the weights are wrong in a way that their tail doesn't show.
data Attribution { count: F64 = 0.0, variance: F64 = 0.0 }

// How many standard deviations from a run's size its attribution may be.
const allowed_deviations = 5.0

// It has each kind of log density for each draw, and they all make sense.
pub spec fn Run.is_valid(self, index: Int, run_count: Int) -> Bool {
  @has_right_counts(run_count)
    and every k in 0..run_count {
      every value in @log_old[k] { may_be_old(value, k == index) }
    }
    and every value in @log_new { value < F64.infinity() }
}

spec fn Run.has_right_counts(self, run_count: Int) -> Bool {
  @log_old.size == run_count
    and @log_new.size == @draws.size
    and every list in @log_old { list.size == @draws.size }
}

// A draw can be impossible under any assumptions but those that produced it.
spec fn may_be_old(value: F64, is_own_run: Bool) -> Bool {
  if is_own_run { value.is_finite() } else { value < F64.infinity() }
}

// What the error says of this run is true.
pub spec fn Run.has_fault(self, error: InputError, index: Int, run_count: Int) -> Bool {
  match error {
    :wrong_count(run) => run == index and not @has_right_counts(run_count)
    :bad_old_density(at) => at.run == index and any k in 0..@log_old.size {
      0 <= at.draw < @log_old[k].size and not may_be_old(@log_old[k][at.draw], k == index)
    }
    :bad_new_density(at) =>
      at.run == index and 0 <= at.draw < @log_new.size and not (@log_new[at.draw] < F64.infinity())
    :no_draws | :no_possible_draw => false
  }
}

// Each draw's old density is the sum, over the runs, of a run's size times its density there.
pub spec fn are_mixed<T: Owned>(log_old: [F64], runs: [Run<T>]) -> Bool {
  log_old.size == runs.sum(run => run.draws.size)
    and every index in 0..runs.size { has_mixed(log_old, runs, index, runs[index].draws.size) }
}

spec fn has_mixed<T: Owned>(log_old: [F64], runs: [Run<T>], index: Int, count: Int) -> Bool {
  start = runs[..index].sum(run => run.draws.size)
  start + count <= log_old.size and every draw in 0..count {
    identical(log_old[start + draw], log_sum(log_terms(runs, index, draw)))
  }
}

spec fn log_terms<T: Owned>(runs: [Run<T>], index: Int, draw: Int) -> [F64] {
  range_list(0, runs.size).map(k => F64(runs[k].draws.size).ln() + runs[index].log_old[k][draw])
}

pub fn combine<T: Owned>(runs: [Run<T>], efficiency: F64) -> Mixture fails InputError {
  claim succeeds == every index, run in runs { run.is_valid(index, runs.size) }
  claim if fails error {
    any index, run in runs { run.has_fault(error, index, runs.size) }
  }

  claim if succeeds { are_mixed(result.log_old, runs) }
  claim if succeeds {
    identical(result.log_new, runs.flat_map(run => run.log_new))
      and result.log_new.size == runs.flat_map(run => run.draws).size
  }

  for index, run in runs {
    invariant every k in 0..index { runs[k].is_valid(k, runs.size) }

    check(run, index, runs.size)
  }

  proof one_density_per_draw(runs)

  log_sizes = runs.map(run => F64(run.draws.size).ln())
  var log_old = List<F64>(), terms = List.filled(runs.size, 0.0)
  var attributions = List.filled(runs.size, Attribution {})
  for index, run in runs {
    invariant terms.size == runs.size
    invariant log_old.size == runs[..index].sum(each => each.draws.size)
    invariant every r in 0..index { has_mixed(log_old, runs, r, runs[r].draws.size) }

    for draw in 0..run.draws.size {
      invariant terms.size == runs.size
      invariant log_old.size == runs[..index].sum(each => each.draws.size) + draw
      invariant every r in 0..index { has_mixed(log_old, runs, r, runs[r].draws.size) }
      invariant has_mixed(log_old, runs, index, draw)

      for k in 0..terms.size {
        invariant every j in 0..k { identical(terms[j], log_sizes[j] + run.log_old[j][draw]) }

        terms[k] = log_sizes[k] + run.log_old[k][draw]
      }

      prove identical(terms, log_terms(runs, index, draw))
      log_mixed = log_sum(terms)
      log_old.push(log_mixed)
      for k, term in terms { attributions[k].add((term - log_mixed).exp()) }
    }
  }

  inconsistent_run = find_inconsistent(attributions, runs.map(run => run.draws.size), efficiency)
  Mixture { log_old, log_new: runs.flat_map(run => run.log_new), inconsistent_run }
}

pub fn join_draws<T: Owned>(take runs: List<Run<T>>) -> List<T> {
  claim identical(result, (old runs).flat_map(run => run.draws))

  var draws = List<T>()
  for run in take runs { draws.append(run.draws) }
  draws
}

fn check<T: Owned>(run: Run<T>, index: Int, run_count: Int) fails InputError {
  claim succeeds == run.is_valid(index, run_count)
  claim if fails error { run.has_fault(error, index, run_count) }

  if run.log_old.size != run_count or run.log_old.any(list => list.size != run.draws.size) {
    fail :wrong_count(index)
  }

  densities.check_run(index, run.draws.size, run.log_old[index], run.log_new)
  for list in run.log_old {
    if list.find_where(value => not densities.is_log_density(value)) is some(draw) {
      fail :bad_old_density(Position { run: index, draw })
    }
  }
}

// Counts a draw that came from the run with this probability.
fn Attribution.add(edit self, probability: F64) {
  @count += probability
  @variance += probability * (1.0 - probability)
}

fn find_inconsistent(attributions: [Attribution], sizes: [Int], efficiency: F64) -> Int? {
  for run, attribution in attributions {
    // The 1 allows for a few stray draws where runs barely overlap.
    deviation = ((attribution.variance + 1.0) / efficiency).sqrt()
    if not attribution.count.is_near(F64(sizes[run]), allowed_deviations * deviation) { return run }
  }

  none
}

// Adds numbers that are given as logs, of which at least one is finite, and returns the sum's log.
fn log_sum(logs: [F64]) -> F64 {
  largest = logs.max() else panic("a draw has a run")
  largest + math.sum_of(logs, log => (log - largest).exp()).ln()
}
