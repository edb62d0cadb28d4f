// Checks log densities, and turns them into ratios of new density to old.

part proofs/densities

// Both count from 0.
pub data Position { run: Int, draw: Int }

pub type InputError =
  | no_draws
  // Every draw is impossible under the new assumptions.
  | no_possible_draw
  // This run doesn't have one log density of each kind for each of its draws.
  | wrong_count(Int)
  // It's NaN or +infinity, or it's -infinity under the assumptions that produced the draw.
  | bad_old_density(Position)
  // It's NaN or +infinity.
  | bad_new_density(Position)

InputError is Shown {
  fn text(self) -> Text {
    match self {
      :no_draws => "there are no draws"
      :no_possible_draw => "every draw is impossible under the new assumptions"
      :wrong_count(run) => "run {run} has the wrong number of log densities"
      :bad_old_density(at) => "draw {at.draw} of run {at.run} has an invalid old log density"
      :bad_new_density(at) => "draw {at.draw} of run {at.run} has an invalid new log density"
    }
  }
}

// The log density of a draw that can't happen.
pub const impossible = -F64.infinity()

pub fn is_log_density(value: F64) -> Bool { value.is_finite() or value == impossible }

// Checks a run's log densities under its own assumptions and under the new ones.
pub fn check_run(run: Int, draws: Size, log_old: [F64], log_new: [F64]) fails InputError {
  if log_old.size != draws or log_new.size != draws { fail :wrong_count(run) }
  if log_old.find_where(value => not value.is_finite()) is some(draw) {
    fail :bad_old_density(Position { run, draw })
  }

  if log_new.find_where(value => not is_log_density(value)) is some(draw) {
    fail :bad_new_density(Position { run, draw })
  }
}

// Each is exp(log_new - log_old) over that of the draw where it's largest, worked out in halves.
pub spec fn are_ratios(ratios: [F64], log_old: [F64], log_new: [F64]) -> Bool {
  ratios.size == log_new.size and log_old.size == log_new.size and any top in 0..ratios.size {
    largest = log_new[top] / 2.0 - log_old[top] / 2.0
    ratios[top] == 1.0 and every i in 0..ratios.size {
      half = log_new[i] / 2.0 - log_old[i] / 2.0
      if log_new[i] == -F64.infinity() {
        ratios[i] == 0.0
      } else {
        half <= largest and identical(ratios[i], (2.0 * (half - largest)).exp())
      }
    }
  }
}

// Returns each draw's new density over its old one, scaled so that the largest is 1.
pub fn ratios(log_old: [F64], log_new: [F64]) -> List<F64> fails InputError {
  require log_old.size == log_new.size
  require log_old.all(value => value.is_finite())
  proved require log_new.all(value => value < F64.infinity())
  claim fails == log_new.all(value => value == impossible)
  claim if succeeds {
    result.size == log_new.size and every i in 0..log_new.size {
      if log_new[i] == impossible { result[i] == 0.0 }
    }
  }

  claim if succeeds { are_ratios(result, log_old, log_new) }

  if log_new.is_empty() { fail :no_draws }
  if log_new.all(value => value == impossible) { fail :no_possible_draw }

  // The difference of two finite numbers can overflow, but that of their halves can't.
  halves = List.filled_by(log_new.size, i => log_new[i] / 2.0 - log_old[i] / 2.0)
  largest = halves.max() else panic("there are draws")
  prove every i in 0..halves.size {
    if log_new[i] == impossible { halves[i] == impossible } else { halves[i].is_finite() }
  } by {
    halves_dont_overflow(log_new[i], log_old[i])
  }

  prove every i in 0..halves.size { halves[i] <= largest }
  prove largest.is_finite()
  prove identical(2.0 * (largest - largest), 0.0)
  prove 0.0.exp() == 1.0
  prove (2.0 * (largest - largest)).exp() == 1.0
  List.filled_by(log_new.size, i => {
    if log_new[i] == impossible { 0.0 } else { (2.0 * (halves[i] - largest)).exp() }
  })
}
