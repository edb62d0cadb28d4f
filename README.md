# reweight
Reweights random draws that you already have, to answer questions about a different distribution
without simulating again. It smooths the largest weights with a Pareto curve, and says when an
answer can't be trusted. The method is Pareto smoothed importance sampling (Vehtari, Simpson,
Gelman, Yao and Gabry, 2024).

Add it to a Stet program with `stet add DIR stats/reweight`, where DIR is this folder.

```stet
import random
import stats/reweight

fn main() {
  // The draws came from a normal distribution with mean 0. What if its mean were 0.5?
  var rng = random.new(1)
  draws = List.filled_by(10_000, _ => rng.normal())
  log_old = draws.map(x => -0.5 * x.powi(2))
  log_new = draws.map(x => -0.5 * (x - 0.5).powi(2))
  sample = reweight.from_run(draws, log_old, log_new)

  match sample.mean(x => x) {
    :reliable(mean) => Console.print("mean {mean.to_fixed(1)}")
    :unreliable(_, doubt) => Console.print("can't say: {doubt}")
  }

  // trusted() fails if the answer is unreliable.
  Console.print("95th percentile {sample.percentile(95.0, x => x).trusted().to_fixed(1)}")
  Console.print("{sample.resample(100, seed: 7).trusted().size} unweighted draws")
}
```

A draw can be of any type. demo/main.stet reweights a simulated clinic's days, from one run and then
from two, and shows how much the wait changes. Build it with `stet build demo/main.stet -o
tmp/demo`.

| Call | What it gives |
|-|-|
| `from_run(draws, log_old, log_new)` | A `Sample`. The logs are natural, and may leave out constants. Use `reweight.impossible` (-infinity) for a draw that the new assumptions rule out. |
| `from_runs(runs)` | A `Sample` from several runs. |
| `sample.mean(quantity)` | An average, or a probability if the quantity is 1 or 0. |
| `sample.mean_where(condition, quantity)` | The average among just the draws that meet the condition. |
| `sample.percentile(percent, quantity)` | The least value with that much of the weight at or below it. A share that's short by under one part in 10^12 may count as enough, but the 100th is always the greatest value. `percentiles` takes a list. |
| `sample.mean_interval(quantity)` | The mean, with its standard error and an interval. |
| `sample.change_from(baseline, quantity)` | The sample's mean less the baseline's, with its standard error and an interval. |
| `sample.percentile_interval(percent, quantity)` | The percentile, with an interval. |
| `sample.resample(count, seed)` | That many of the draws, with repeats, in random order. |
| `sample.effective_size`, `.tail`, `.doubt` | The effective sample size, the fitted tail and the verdict. |
| `sample.weights`, `.raw_weights` | The weights after smoothing, which add up to 1, and before it, where the largest is 1. |

Means, percentiles, intervals and resampled draws come as an `Estimate`. Match on it, or call
`trusted()`, or call `regardless()` to get the value whatever the verdict.

The largest weights don't always follow a Pareto curve, as when they fall in two groups. If smoothing
could then move an answer by over two standard errors, it's skipped, unless the tail is heavy.
Those errors go by the larger of each draw's weights before and after, so they can exceed an interval's.
An interval's verdict, below, also goes by the error that it reports.

## Several runs
Each `Run` has its `draws`, their `log_new`, and in `log_old` their log densities under *every*
run's assumptions. The runs are weighed as one mixture, so they can differ in size, and each can
cover what the others miss. The old densities need their normalizing constants, apart from any that
they all share.

If you only have each draw's density under its own run, join the runs' lists and call `from_run`.
That needs the constants too, but can't check them, and each run has to cover the new distribution
by itself.

## The verdict
| An estimate is unreliable with | When |
|-|-|
| `:heavy_tail` | The tail's shape is above the threshold, which is min(0.7, 1 - 1/log10(n)) for n draws that have weight. |
| `:unknown_tail` | Too few draws are in the tail to fit it. |
| `:few_effective_draws` | The effective sample size is under 100. |
| `:dominant_draws` | It was under 100 before smoothing, which hid a few draws that had much of the weight. |
| `:inconsistent_run` | Several runs' old densities don't fit their draws, as when a constant is missing. A small error isn't seen, nor even a large one between runs that barely overlap, such as normal distributions five deviations apart. |
| `:inflated_size` | The effective sample size is more than 4 times what it was before smoothing, which took much of the weight from a few draws. The doubt has the size after and then the size before, both allowing for `efficiency`. No option turns it off. |

Counts put the weights in steps, which a second input or single precision can blur. If the steps are
tight and far apart, each counts as tied at its mean, so the shape and the verdict are about what exact
steps give. That takes all of these, of the steps that hold the tail and the next weight down:
- In each step, the least weight is within 20% of the largest.
- Every gap beside a step is over 0.5%, and over three times as wide as the widest step, in logs.
- Some step has ten or more weights that don't all tie exactly.

The tightest steps that have such gaps are the ones that count, so exact steps aren't merged unless two
are within 0.5%. Steps that are wider or closer than this are fitted as they are, and **a heavy tail of
them can still be called reliable,** or a light one heavy. That's so if a normal input's mean moves by
more than about 0.03 deviations, or by less if the steps are close. A lone step, with no other weights,
is fitted as it is too. And a smooth tail whose weights all but tie can pass for a step if a few
stand well clear of it, which gives `:unknown_tail`.

Both constructors take `Options`, with `threshold`, `min_effective_size`, and the `efficiency` of a
Markov chain's correlated draws. That's its effective sample size divided by its length. Above 1 it
counts as 1, and above 10 it's invalid.

The verdict judges the weights, and it's a statistical test that can be wrong. It can't see outcomes
that the old assumptions never produce. Nor does it judge your question: a very rare event, or the
mean of a quantity with a heavy tail of its own, needs more draws than it asks for. The verdicts of
an interval and of a mean with a condition, below, also count the draws that the answer rests on.

A rare outcome can be missing from the draws, or be smoothed away while the effective size grows by
a factor of 4 or less, and an answer without an interval is then still called reliable. For example,
one draw in 20,001 that has 1.2% of the raw weight can be left with 0.009%, at a factor of 3.7.

## A mean with a condition
For the mean wait on busy days alone, write
`sample.mean_where(day => day.patients >= 40, day => day.longest_wait_minutes)`.

A draw counts if it has weight and meets the condition. Those draws keep their `weights`, and nothing
is smoothed again. The quantity is only called for them. It fails with `:no_draw_counts`, or
with `:invalid_value` for the first that's NaN or infinite, by its position in the whole sample.

| A mean with a condition is unreliable with | When |
|-|-|
| The sample's doubt | It has one. |
| `:thin_answer` | The effective size of the draws that count is under `min_effective_size`. By default it takes at least 100 of them. |
| `:dominant_draws` | It was under that before smoothing. |
| `:heavy_tail` | As a sample by themselves, with the same `efficiency`, they'd have a tail whose shape is above the whole sample's threshold. One that's flat or too short adds no doubt. |
| `:inflated_size` | Their effective size is more than 4 times what it was before smoothing. The doubt has those two sizes, allowing for `efficiency`. |

## Error bars
To see what the new assumptions changed, make a baseline from the same draws, with the old densities
in place of the new ones.

```stet
import random
import stats/reweight

fn main() {
  var rng = random.new(1)
  draws = List.filled_by(10_000, _ => rng.normal())
  log_old = draws.map(x => -0.5 * x.powi(2))
  log_new = draws.map(x => -0.5 * (x - 0.1).powi(2))
  sample = reweight.from_run(draws, log_old, log_new)
  baseline = reweight.from_run(draws, log_old, log_old)

  match sample.change_from(baseline, x => x, level: 99.0) {
    :reliable(change) =>
      Console.print("up by {change.low.to_fixed(3)} to {change.high.to_fixed(3)}")
    :unreliable(_, doubt) => Console.print("can't say: {doubt}")
  }
}
```

For several runs, pass the same runs in the same order, with each one's `log_new` set to its densities
under the assumptions to compare with, such as `Run { ..run, log_new: run.log_old[0] }`.

A change pairs the two samples' draws by position, so the noise that they share cancels, and it can be
far more precise than either mean. It goes by the lower of their efficiencies and the higher of their
minimum effective sizes. It fails with `:different_lengths`, or with `:in_sample` or `:in_baseline` for
an unusable value, checked in that order.

If the two samples' values agree at every draw that has weight in both, only their weights differ. The
change's own effective size is then no more than that of the difference in their raw weights, which is
at most 4 for each draw that differs. So by default it takes more than 25 such draws.

All three calls take a `level`, in percent, which is 95 by default. Each answer has its `value`, `low`
and `high`, and its own `effective_size`, which is about how many independent draws it rests on. A mean
or a change also has its `standard_error`. NOTES.md has the formulas.

| An interval is unreliable with | When |
|-|-|
| The sample's doubt, or else the baseline's | It has one. |
| `:unsteady_error` | The sample's tail shape, or else the baseline's, is above 0.5, whatever the threshold. |
| `:thin_answer` | Its own effective size is 0, or under `min_effective_size`. By default a probability needs more than 25 draws on each side. A constant's mean, the 0th or 100th percentile, and a sample's change from itself are always thin. |
| `:moved_by_smoothing` | The answer from the weights before smoothing is outside the 95% interval, whatever `level` is. An end counts as inside. A change takes both samples before smoothing. The doubt has that answer. |

Intervals have limits:
- They're too narrow when the weights or the values are very skewed, even if they're reliable.
- They're too wide for runs that lie far apart.
- A reliable change can still be far off, or have the wrong sign, if the draws that differ miss a rare
  outcome. Ruling out 30 stormy days, none of which happened to fail, can give a rise in failures.
- They aren't widened for what smoothing took away. They're doubted instead, but only once it moves the
  answer out of the 95% interval. So at a lower level, a reliable one can leave out the raw answer.
- They don't allow for rounding. If two samples' densities differ only by a constant, a change in the
  mean's last digit can be called reliable, with an interval that leaves out 0. So can one where a few
  draws differ by less than the rounding of all the rest. Rounding alone can also make such a change
  thin, or if the samples were smoothed, give it `:moved_by_smoothing`.

## What's proved
Each rule holds from one run or several. They all share three limits:
- The proofs are about calls that don't panic. That valid input never panics is only tested.
- They're for the types of draw and the quantities that this folder's code uses, such as a float that's
  its own quantity. Others are only tested.
- They don't show that an answer is accurate. A verdict is proved to follow from the tail's shape and
  the effective sizes, but working those out is only tested. So are a mean's arithmetic, which value a
  percentile picks, and scaling weights to add up to 1.

| Proved | Also only tested |
|-|-|
| `from_run` and `from_runs` fail exactly when a list has the wrong size, a log density is invalid, or no draw is possible. The error is true of the run and draw that it names. | |
| A draw's raw weight is exp(`log_new` - `log_old`), scaled so that the largest is 1. For several runs, the old density is mixed from each run's size and its density at that draw. | The accuracy of `exp` and `ln`, and adding up the mixture's terms. |
| Smoothing never reverses the order of two weights, and equal weights stay equal. | The smoothed values. |
| An impossible draw has a weight of exactly 0. Changing the value of a draw that has no weight changes no mean, percentile or interval. | |
| `weights` are the smoothed ones if the tail is heavy, or passes the check for a poor fit. Otherwise they're the raw ones, scaled. | That check, and so how far smoothing can move an answer. |
| A mean or a percentile is worked out from `weights`, and a percentile is the value of a draw that has weight. They fail exactly when such a draw's value is NaN, or for a mean, infinite. | |
| A mean with a condition is worked out from the `weights` of the draws that count. It lies between the least and the greatest of their values, and no other draw's value changes it. It fails exactly when no draw counts, or one that does is NaN or infinite, and names the first. | That the quantity isn't called for other draws. |
| The tail's shape is the one that was fitted to the largest raw weights. The tail is only `:too_short` if under five of its weights stand out from those below it, and only `:flat` if the five largest tie, along with any others that stand out. Weights that are over 20% apart never tie. | The tail's length, finding its steps, how ties are treated in the fit, and the fit itself. |
| A sample's verdict is the first row of its table that applies, by the caller's options, or reliable if none does. A doubt has the numbers that it was judged by. An efficiency above 1 adds nothing. | Whether a run is inconsistent. The default threshold is only proved to be at most 0.7. |
| No mean, percentile or resample is reliable if the tail's shape is above the threshold, or if smoothing multiplied the whole sample's effective size by more than 4. | |
| No mean with a condition is reliable if the shape that's fitted to the draws that count is above the threshold, or if smoothing multiplied their effective size by more than 4. | That this shape is the one that they'd have by themselves. |
| The verdict of an interval, or of a mean with a condition, is the first row of its table that applies. So neither is reliable if a sample behind it is doubted, or its own effective size is 0 or under the minimum. | |
| If two samples' values agree at every draw that has weight in both, a change's own size is at most that of the difference in their raw weights, at the lower efficiency. | Working out that size, and that other changes aren't held to it. |
| Every interval contains its estimate, which is exactly what `mean` or `percentile` gives, or the difference of the two means. | How wide it is, including the effect of `level` and which efficiency a change uses. |
| At any level, an interval is never reliable if the answer before smoothing is outside the interval that the same call gives at 95. That answer uses the raw weights of the draws that have weight, and it's what the doubt carries. | |
| An interval fails exactly when a plain mean or percentile would, or a change's samples differ in length. The error is true of the lengths, or the sample and draw, that it names. The baseline is blamed only if the sample's values are usable. | |
| Resampling returns exactly the requested number of draws, each an original one that has weight. | How often each is picked. |

It isn't proved that a reliable answer rests on more than a handful of draws. The tests check that a
handful can't have most of the weight of a reliable sample, or of the draws that count, and can't be all
that differs in a reliable change.

The tests use known distributions, plain versions of the formulas, generated input and a repeated
simulation. They don't compare with another implementation.

Some things are checked on every call, and panic if they're false. A percent outside 0 to 100, a
level that isn't above 0 and below 100, a negative count or an invalid option is the caller's mistake.
Only a bug here could make a mixture's log density infinite, put a raw weight outside 0 to 1, leave no
draw with any weight, make a mean with a condition NaN, or give an interval an infinite weight, or an
estimate, error or own size of NaN.

Weighing a million draws takes about 60 ms, and three runs of a million about half a second.
On those three million, a mean with a condition takes 0.1 to 0.3 seconds, and an interval about 0.6 at
most.
