// Simulates days at a walk-in clinic, and then asks what would change if more patients came,
// without simulating those days.
import random { Rng }
import reweight { Run, Sample }

const open_hours = 8.0
const visit_hours = 0.2

data Day { patients: Int, longest_wait_minutes: F64 }

// This stands for the expensive simulation. `rate` is in patients an hour.
fn simulate_day(rate: F64, edit rng: Rng) -> Day {
  var patients = 0, now = 0.0, free_at = 0.0, longest_wait = 0.0
  loop {
    now += exponential(edit rng) / rate
    if now > open_hours {
      return Day { patients, longest_wait_minutes: 60.0 * longest_wait }
    }

    start = max(now, free_at)
    longest_wait = max(longest_wait, start - now)
    free_at = start + visit_hours * exponential(edit rng)
    patients += 1
  }
}

fn exponential(edit rng: Rng) -> F64 { -(1.0 - rng.float()).ln() }

fn simulate_days(rate: F64, seed: Int) -> List<Day> {
  var rng = random.new(seed)
  List.filled_by(10_000, _ => simulate_day(rate, edit rng))
}

// The log density of each day's arrivals. That of its visits is the same at any rate, so it
// cancels.
fn log_densities(days: [Day], rate: F64) -> List<F64> {
  days.map(day => F64(day.patients) * rate.ln() - rate * open_hours)
}

fn report(title: Str, sample: Sample<Day>, baseline: Sample<Day>) {
  Console.print(title)
  match sample.mean(day => day.longest_wait_minutes) {
    :unreliable(_, doubt) => Console.print("  can't say: {doubt}")
    :reliable(mean) => {
      bad_day = sample.percentile(95.0, day => day.longest_wait_minutes).trusted()
      Console.print(
        "  longest wait: mean {mean.round()} min, 95th percentile {bad_day.round()} min"
      )
      Console.print("  change in the mean from 4 an hour: {describe_change(sample, baseline)}")
      Console.print("  effective sample size: {sample.effective_size.round()}")
    }
  }
}

fn describe_change(sample: Sample<Day>, baseline: Sample<Day>) -> Text {
  match sample.change_from(baseline, day => day.longest_wait_minutes) {
    :unreliable(_, doubt) => "can't say: {doubt}"
    :reliable(change) => "{change.value.to_fixed(1)} min, 95% interval {change.low.to_fixed(1)} to {change.high.to_fixed(1)}"
  }
}

fn from_quiet(quiet: [Day], rate: F64) -> Sample<Day> {
  reweight.from_run(copy quiet, log_densities(quiet, 4.0), log_densities(quiet, rate))
}

fn from_both(quiet: List<Day>, busy: List<Day>, rate: F64) -> Sample<Day> {
  reweight.from_runs([quiet, busy].map(days => Run {
    draws: days,
    log_old: [log_densities(days, 4.0), log_densities(days, 8.0)],
    log_new: log_densities(days, rate),
  }))
}

fn main() {
  // A baseline is the same days, weighed for the old rate.
  quiet = simulate_days(4.0, 1)
  baseline = from_quiet(quiet, 4.0)
  for rate in [4.0, 4.5, 7.0] {
    report("{rate} patients an hour, from a run at 4", from_quiet(quiet, rate), baseline)
  }

  busy = simulate_days(8.0, 2)
  both = from_both(quiet, busy, 7.0)
  report("7 patients an hour, from runs at 4 and 8", both, from_both(quiet, busy, 4.0))
  week = both.resample(5, seed: 3).trusted()
  Console.print("  patients on five such days: {week.map(day => day.patients)}")
}
