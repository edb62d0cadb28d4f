# reweight
You ran an expensive simulation, and now someone asks what would change under slightly different
assumptions. This package answers from the draws that you already have. It gives each draw a weight
for how much likelier the new assumptions make it, and smooths the largest weights with a Pareto
curve. It then gives you means, percentiles, error bars and resampled draws, and says when an answer
can't be trusted. The method is Pareto smoothed importance sampling (Vehtari, Simpson, Gelman, Yao and
Gabry, 2024).

## A first example
Add the package to a Stet program with `stet add DIR stats/reweight`, where DIR is this folder. You
supply the draws, and each one's log density under the old assumptions and under the new.

```stet
import random
import stats/reweight

fn main() {
  // The draws came from a normal distribution with mean 0. What if its mean were 0.5, or 4?
  var rng = random.new(1)
  draws = List.filled_by(10_000, _ => rng.normal())
  log_old = draws.map(x => -0.5 * x.powi(2))

  for new_mean in [0.5, 4.0] {
    log_new = draws.map(x => -0.5 * (x - new_mean).powi(2))
    sample = reweight.from_run(draws, log_old, log_new)
    match sample.mean(x => x) {
      :unreliable(_, doubt) => Console.print("can't say: {doubt}")
      :reliable(mean) => {
        high = sample.percentile(95.0, x => x).trusted()
        Console.print("mean {mean.to_fixed(2)}, 95th percentile {high.to_fixed(2)}")
      }
    }
  }
}
```

It prints this, since the draws can stand for the first distribution but not for the second:

```text
mean 0.48, 95th percentile 2.09
can't say: the weights' tail has shape 1.16, and the threshold is 0.70
```

Every answer comes as an `Estimate`, which is either reliable or carries a doubt. Match on it, or call
`trusted()`, which fails if there's a doubt, or call `regardless()` to get the value anyway. Before you
depend on one, read [how a reliable answer can be wrong](#how-a-reliable-answer-can-be-wrong).

A draw can be of any type. demo/main.stet reweights a simulated clinic's days, from one run and then
from two, and shows how much the wait changes. Build it with `stet build demo/main.stet -o tmp/demo`.

## The calls
| Call | What it gives |
|-|-|
| `from_run(draws, log_old, log_new)` | A `Sample`. The logs are natural, and may leave out constants. Use `reweight.impossible` (-infinity) for a draw that the new assumptions rule out. |
| `from_runs(runs)` | A `Sample` from several runs. |
| `sample.mean(quantity)` | An average, or a probability if the quantity is 1 or 0. |
| `sample.mean_where(condition, quantity)` | The average among just the draws that meet the condition. |
| `sample.percentile(percent, quantity)` | The least value with that much of the weight at or below it. A share that's short by under one part in 10^12 may count as enough, but the 100th is always the greatest value. `percentiles` takes a list. |
| `sample.mean_interval(quantity)` | The mean, with its standard error and an interval. |
| `sample.change_from(baseline, quantity)` | The sample's mean less the baseline's, with its standard error and an interval. |
| `sample.percentile_interval(percent, quantity)` | The percentile, with an interval. |
| `sample.resample(count, seed)` | That many of the draws, with repeats, in random order. The same seed gives the same draws. |
| `sample.effective_size` | About how many independent draws from the new distribution would be as good as these. |
| `sample.tail`, `.doubt` | What the largest weights look like, and the sample's verdict. |
| `sample.weights`, `.raw_weights` | The weights after smoothing, which add up to 1, and before it, where the largest is 1. |

A quantity is a function from a draw to a number, and isn't called for a draw that has no weight. A
mean or a percentile fails if the quantity is NaN for any other draw, and a mean also fails if it's
infinite.

Weighing a million draws takes about 60 ms, and three runs of a million about half a second. On those
three million, a mean with a condition takes 0.1 to 0.3 seconds, and an interval about 0.6 at most.

### Options
Both constructors take `Options` as a last argument, as in `reweight.Options { efficiency: 0.3 }`.

| Option | Default | What it is |
|-|-|-|
| `efficiency` | 1 | How many independent draws each draw is worth. For a Markov chain, pass its effective sample size divided by its length. Above 1 it counts as 1, and above 10 it's invalid. |
| `threshold` | min(0.7, 1 - 1/log10(n)), for n draws that have weight | The heaviest tail shape to trust. |
| `min_effective_size` | 100 | The smallest effective size to trust, of the sample or of a single answer. |

### Several runs
Each `Run` has its `draws`, their `log_new`, and in `log_old` their log densities under *every*
run's assumptions. The runs are weighed as one mixture, so they can differ in size, and each can
cover what the others miss. The old densities need their normalizing constants, apart from any that
they all share.

If you only have each draw's density under its own run, join the runs' lists and call `from_run`.
That needs the constants too, but can't check them, and each run has to cover the new distribution
by itself.

### A mean with a condition
For the mean wait on busy days alone, write
`sample.mean_where(day => day.patients >= 40, day => day.longest_wait_minutes)`.

A draw counts if it has weight and meets the condition. Those draws keep their `weights`, and nothing
is smoothed again. The quantity is only called for them. The call fails with `:no_draw_counts`, or
with `:invalid_value` for the first that's NaN or infinite, by its position in the whole sample.

### Error bars
`mean_interval`, `change_from` and `percentile_interval` take a `level`, in percent, which is 95 by
default. Each answer has its `value`, `low` and `high`, and its own `effective_size`, which is about how
many independent draws it rests on. A mean or a change also has its `standard_error`. NOTES.md has the
formulas.

To see what the new assumptions changed, make a baseline from the same draws, with the old densities
in place of the new ones.

```stet
import random
import stats/reweight

fn main() {
  var rng = random.new(1)
  draws = List.filled_by(10_000, _ => rng.normal())
  log_old = draws.map(x => -0.5 * x.powi(2))
  log_new = draws.map(x => -0.5 * (x - 0.1).powi(2))
  sample = reweight.from_run(draws, log_old, log_new)
  baseline = reweight.from_run(draws, log_old, log_old)

  match sample.change_from(baseline, x => x, level: 99.0) {
    :reliable(change) =>
      Console.print("up by {change.low.to_fixed(3)} to {change.high.to_fixed(3)}")
    :unreliable(_, doubt) => Console.print("can't say: {doubt}")
  }
}
```

It prints:

```text
up by 0.096 to 0.103
```

For several runs, pass the same runs in the same order, with each one's `log_new` set to its densities
under the assumptions to compare with, such as `Run { ..run, log_new: run.log_old[0] }`.

A change pairs the two samples' draws by position, so the noise that they share cancels, and it can be
far more precise than either mean. It goes by the lower of their efficiencies and the higher of their
minimum effective sizes. It fails with `:different_lengths`, or with `:in_sample` or `:in_baseline` for
an unusable value, checked in that order.

If the two samples' values agree at every draw that has weight in both, only their weights differ. The
change's own effective size is then no more than that of the difference in their raw weights, which is
at most 4 for each draw that differs. So by default it takes more than 25 such draws.

## When an answer is doubted
The *tail* is the largest few weights, and its *shape* is that of the Pareto curve that fits them. The
larger the shape, the more an answer hangs on a few draws. In each of these tables, the doubt is the
first that applies.

| A sample, and every answer from it, is unreliable with | When |
|-|-|
| `:heavy_tail` | The tail's shape is above the threshold. |
| `:unknown_tail` | Too few draws are in the tail to fit it. |
| `:few_effective_draws` | The effective sample size is under `min_effective_size`. |
| `:dominant_draws` | It was under that before smoothing, which hid a few draws that had much of the weight. |
| `:inconsistent_run` | Several runs' old densities don't fit their draws, as when a constant is missing. |
| `:inflated_size` | The effective sample size is more than 4 times what it was before smoothing, which took much of the weight from a few draws. The doubt has the size after and then the size before, both allowing for `efficiency`. No option turns it off. |

| A mean with a condition is unreliable with | When |
|-|-|
| The sample's doubt | It has one. |
| `:thin_answer` | The effective size of the draws that count is under `min_effective_size`. By default it takes at least 100 of them. |
| `:dominant_draws` | It was under that before smoothing. |
| `:heavy_tail` | As a sample by themselves, with the same `efficiency`, they'd have a tail whose shape is above the whole sample's threshold. One that's flat or too short adds no doubt. |
| `:inflated_size` | Their effective size is more than 4 times what it was before smoothing. The doubt has those two sizes, allowing for `efficiency`. |

| An interval is unreliable with | When |
|-|-|
| The sample's doubt, or else the baseline's | It has one. |
| `:unsteady_error` | The sample's tail shape, or else the baseline's, is above 0.5, whatever the threshold. |
| `:thin_answer` | Its own effective size is 0, or under `min_effective_size`. By default a probability needs more than 25 draws on each side. A constant's mean, the 0th or 100th percentile, and a sample's change from itself are always thin. |
| `:moved_by_smoothing` | The answer from the weights before smoothing is outside the 95% interval, whatever `level` is. An end counts as inside. A change takes both samples before smoothing. The doubt has that answer. |

### Tails that don't follow a Pareto curve
If the tail's weights all tie, as when nothing changed, it's `:flat`, and isn't heavy.

If the curve fits so poorly that smoothing could move an answer by over two standard errors, as when
the largest weights fall in two groups, smoothing is skipped, unless the tail is heavy. Those errors go
by the larger of each draw's weights before and after, so they can exceed an interval's.

Counts put the weights in steps, which a second input or single precision can blur. If the steps are
tight and far apart, each counts as tied at its mean, so the shape and the verdict are about what exact
steps give. That takes all of these, of the steps that hold the tail and the next weight down:
- In each step, the least weight is within 20% of the largest.
- Every gap beside a step is over 0.5%, and over three times as wide as the widest step, in logs.
- Some step has ten or more weights that don't all tie exactly.

The tightest steps that have such gaps are the ones that count, so exact steps aren't merged unless two
are within 0.5%. Other steps are fitted as they are, and so is a lone step with no other weights. A
smooth tail whose weights all but tie can pass for a step if a few stand well clear of it, which gives
`:unknown_tail`.

## How a reliable answer can be wrong
The verdict is a statistical test, so it can be wrong by chance. It also has these limits.

### Any answer
- **It can't see outcomes that the draws don't show.** The old assumptions may never produce one, or a
  rare one may be missing by chance.
- **It judges the weights, and not your question.** A very rare event, or the mean of a quantity with a
  heavy tail of its own, needs more draws than it asks for. Only an interval and a mean with a condition
  also count the draws that the answer rests on.
- **A rare outcome can be smoothed away,** as long as the effective size grows by a factor of 4 or less.
  An answer without an interval is then still reliable. One draw in 20,001 that has 1.2% of the raw
  weight can be left with 0.009%, at a factor of 3.7.
- **Smoothing can lift a few draws that are all but impossible,** if the tail just reaches them. In one
  case their probability was a reliable 4.3e-5, where the raw weights gave 2.6e-23. Its interval was
  doubted.
- **A flat tail is trusted however far it stands above the next weight,** since the draws can't show
  whether the steps go on. Counts of 99,000, 990 and 10 draws, from a tail of shape 0.9, gave a reliable
  mean of 0.71 where the truth was 1.71.
- **A heavy tail of steps can be missed if they're too wide or too close** to count as tied, and a light
  one can be called heavy. That's so if counts change and a normal input's mean also moves by more than
  about 0.03 deviations, or by less if the steps are close.
- **A run's missing constant can go unseen.** A small error isn't seen, nor even a large one between
  runs that barely overlap, such as normal distributions five deviations apart.

### A mean with a condition
- **It loses accuracy if its weights are almost too small for a float.** A mean that was 343 when the
  draws that count had about e^-700 of the others' weight came out as 280 at e^-737.

### Intervals and changes
- **A change pairs draws by position, so don't sort two separate simulations first.** Sorting makes them
  seem to share their noise. In the order drawn, 189 of 200 such intervals held the truth. Sorted, only
  5 did, and all 200 were reliable.
- **An interval is too narrow when the weights or the values are very skewed,** and can then nearly
  always miss. It's too wide for runs that lie far apart.
- **A change can be far off, or have the wrong sign,** if the draws that differ miss a rare outcome.
  Ruling out 30 stormy days, none of which happened to fail, can give a rise in failures.
- **An interval isn't widened for what smoothing took away.** It's doubted instead, but only once that
  moves the answer out of the 95% interval. So at a lower level, it can leave out the raw answer.
- **An interval doesn't allow for rounding.** If two samples' densities differ only by a constant, a
  change in the mean's last digit can be reliable, with an interval that leaves out 0. So can one where
  a few draws differ by less than the rounding of all the rest. Rounding alone can also make such a
  change thin, or if the samples were smoothed, give it `:moved_by_smoothing`.

## What's proved and what's only tested
The rules below are proved, from one run or several. The proofs have three limits:
- They're about calls that don't panic. That valid input never panics is only tested.
- They're for the types of draw and the quantities that this folder's code uses, such as a float that's
  its own quantity. Others are only tested.
- They don't show that an answer is accurate.

### Weights
- `from_run` and `from_runs` fail exactly when a list has the wrong size, a log density is invalid, or
  no draw is possible. The error is true of the run and draw that it names.
- A draw's raw weight is exp(`log_new` - `log_old`), scaled so that the largest is 1. For several runs,
  the old density is mixed from each run's size and its density at that draw.
- Smoothing never reverses the order of two weights, and equal weights stay equal.
- An impossible draw has a weight of exactly 0. Changing the value of a draw that has no weight changes
  no mean, percentile or interval.
- `weights` are the smoothed ones if the tail is heavy, or passes the check for a poor fit. Otherwise
  they're the raw ones, scaled.
- The tail's shape is the one that was fitted to the largest raw weights. The tail is only `:too_short`
  if under five of its weights stand out from those below it. It's only `:flat` if the five largest tie,
  along with any others that stand out. Weights that are over 20% apart never tie.

The arithmetic is only tested. That includes `exp` and `ln`, adding up a mixture's terms, and scaling
weights to add up to 1. The tail's length, finding its steps, the treatment of ties, the fit and the
smoothed values are only tested too. So is the check for a poor fit, and with it how far smoothing can
move an answer.

### Answers
- A mean or a percentile is worked out from `weights`, and a percentile is the value of a draw that has
  weight. They fail exactly when such a draw's value is NaN, or for a mean, infinite.
- A mean with a condition is worked out from the `weights` of the draws that count. It lies between the
  least and the greatest of their values, and no other draw's value changes it. It fails exactly when no
  draw counts, or one that does is NaN or infinite, and names the first.
- Every interval contains its estimate, which is exactly what `mean` or `percentile` gives, or the
  difference of the two means.
- An interval fails exactly when a plain mean or percentile would, or a change's samples differ in
  length. The error is true of the lengths, or the sample and draw, that it names. The baseline is
  blamed only if the sample's values are usable.
- Resampling returns exactly the requested number of draws, each an original one that has weight.

A mean's arithmetic, which value a percentile picks, and how often a draw is resampled are only tested.
So is an interval's width, including the effect of `level` and which efficiency a change uses. It's
also only tested that a quantity isn't called for a draw that has no weight or doesn't count.

### Verdicts
- The verdict of a sample, a mean with a condition or an interval is the first row of its table that
  applies, by the caller's options, or reliable if none does. A doubt has the numbers that it was judged
  by. An efficiency above 1 adds nothing.
- No mean, percentile or resample is reliable if the tail's shape is above the threshold, or if
  smoothing multiplied the whole sample's effective size by more than 4.
- No mean with a condition is reliable if the shape that's fitted to the draws that count is above the
  threshold, or if smoothing multiplied their effective size by more than 4.
- Neither an interval nor a mean with a condition is reliable if a sample behind it is doubted, or its
  own effective size is 0 or under the minimum.
- If two samples' values agree at every draw that has weight in both, a change's own size is at most
  that of the difference in their raw weights, at the lower efficiency.
- At any level, an interval is never reliable if the answer before smoothing is outside the interval
  that the same call gives at 95. That answer uses the raw weights of the draws that have weight, and
  it's what the doubt carries.

Working out the shapes and the effective sizes that a verdict goes by is only tested, and so is whether
a run is inconsistent. The default threshold is only proved to be at most 0.7. It's only tested that
the draws that count get the shape that they'd have by themselves, and that a change between samples
whose values differ isn't held to the difference in their weights.

It isn't proved that a reliable answer rests on more than a handful of draws. The tests check that a
handful can't have most of the weight of a reliable sample, or of the draws that count, and can't be all
that differs in a reliable change.

### Tests and checks
The tests use known distributions, plain versions of the formulas, generated input and a repeated
simulation. They don't compare with another implementation.

Some things are checked on every call, and panic if they're false. A percent outside 0 to 100, a
level that isn't above 0 and below 100, a negative count or an invalid option is the caller's mistake.
Only a bug here could make a mixture's log density infinite, put a raw weight outside 0 to 1, leave no
draw with any weight, make a mean with a condition NaN, or give an interval an infinite weight, or an
estimate, error or own size of NaN.
