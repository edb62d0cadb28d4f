// Simulates days that have a count of faults and a normal input, and counts the right verdicts.
import random
import reweight { Sample }

// The chance of each further fault, under the old assumptions.
const old_chance = 0.2

data Day { faults: Int, input: F64 }

// The new assumptions give the weights a tail of this shape, and move the input's mean by `shift`.
data Trial { days: Size, shape: F64, shift: F64, is_single_precision: Bool = false }

fn random_day(edit rng: random.Rng) -> Day {
  var faults = 0
  while rng.float() < old_chance { faults += 1 }
  Day { faults, input: rng.normal() }
}

fn Trial.log_densities(self, days: [Day], chance: F64, mean: F64) -> List<F64> {
  days.map(day => {
    log = F64(day.faults) * chance.ln() + (1.0 - chance).ln() - 0.5 * (day.input - mean).powi(2)
    if @is_single_precision { F64(F32(log)) } else { log }
  })
}

fn Trial.simulate(self, seed: Int) -> Sample<Day> {
  var rng = random.new(seed)
  days = List.filled_by(@days, _ => random_day(edit rng))
  log_old = @log_densities(days, old_chance, 0.0)
  log_new = @log_densities(days, old_chance.pow(1.0 - @shape), @shift)
  reweight.from_run(days, log_old, log_new)
}

fn main() -> u8 {
  var code: u8 = 0
  for trial in [
    Trial { days: 100_000, shape: 0.9, shift: 0.01 },
    Trial { days: 100_000, shape: 0.9, shift: 0.0, is_single_precision: true },
    Trial { days: 20_000, shape: 0.2, shift: 0.01 },
  ] {
    var right = 0
    for seed in 0..100 {
      doubt = trial.simulate(seed).doubt
      is_right = if trial.shape > 0.7 { doubt is some(:heavy_tail(_, _)) } else { doubt is none }
      if is_right { right += 1 }
    }

    Console.print("{trial}: {right} of 100 verdicts are right, and it takes 90")
    if right < 90 { code = 1 }
  }

  code
}
