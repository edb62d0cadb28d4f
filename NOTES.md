# Notes

## Open questions about the spec
- **Does rule 13 have to hold for a difference that's as small as rounding?** If the few draws that
  differ include the one with the largest weight, every other raw weight is rounded afresh, and looks
  as if it differed too. With 10,000 uneven weights, raising the seven largest log densities by 1e-13
  never gave a reliable change, but by 1e-14 it did in 34 of 100 trials. Telling those apart would take
  an exception for rounding, which the owner has ruled out, or keeping every draw's log densities.

## Rules that must always hold
1. Smoothing never reverses the order of two weights.
2. A draw that is impossible under the new assumptions gets no weight, and its value is in no answer.
3. A tail heavier than the threshold marks every estimate unreliable.
4. Resampling returns exactly the requested number of original draws.
5. An answer that rests on a handful of draws is never called reliable, unless the caller lowers the
   minimum effective size.
6. Input that makes no sense is refused with its position, and never turns into a number.
7. Smoothing never moves a reliable answer by more than about two standard errors, by the larger of
   each draw's weights before and after. For an interval, rule 11 goes by the error that it reports.
8. A sample whose effective size smoothing multiplied by more than 4 never gives a reliable estimate.
9. Every interval contains its estimate, which is exactly the plain mean or percentile, or the
   difference of the two plain means.
10. An interval is never reliable if a sample behind it is doubted, or its own size is 0 or under the
    minimum.
11. An interval is never reliable if the answer before smoothing lies outside its 95% interval,
    whatever level was asked for. An end counts as inside.
12. A mean among the draws that meet a condition lies between the least and the greatest value of the
    draws that count, and no other draw's value affects it.
13. A change between samples that differ only in how likely a handful of draws are is never reliable,
    unless the caller lowers the minimum.
14. A mean with a condition is never reliable if the draws that count have a heavy tail, or smoothing
    multiplied their effective size by more than 4.

## Other rules
- A log density of NaN or +infinity is refused. So is -infinity under the draw's own run, which
  couldn't have produced it, even if the new assumptions rule that draw out too.
- A draw whose weight is too small for a float, under about e^-745 of the total, counts as having none.
- A quantity isn't called for a draw that has no weight. For any other draw, NaN fails a mean or a
  percentile, and an infinity fails a mean.
- A draw counts toward a mean with a condition if it has weight and meets the condition, which isn't
  called for a draw that has none. The answer is the sum of weight * value over those draws, divided
  by the sum of their weights. The quantity is only called for them, and if there are none, it fails.
- The draws that count need the minimum effective size, after smoothing and before it. So by default a
  mean among 99 busy days is unreliable, however many days there are in all.
- A change that's only rounding gets no exception from any rule.
- An efficiency above 1 counts as 1, and one above 10 is invalid.
- The default threshold is min(0.7, 1 - 1/log10(n)), for n draws that have weight.
- The tail is the largest min(n/5, 3 sqrt(n/efficiency)) weights, rounded up, of the n draws that have
  weight, less any that tie with the next one down. With fewer than five it isn't fitted.
- Weights within 1.5 parts in 10^8 count as tied, and so do those in one of README.md's tight steps.
  Tied weights in the tail get one smoothed weight, so a blurred step loses its blur if it's smoothed.
  For the fit they're spread along a power of their rank, so with ties the shape differs from the
  published method's, and a few steep steps can count as a heavy tail, even if it's bounded. The
  weight that spreading adds or removes doesn't stay in the smoothed weights.
- If the tail's weights are all equal, as when nothing changed, it's `:flat`, and isn't heavy.
- A heavy tail is still smoothed, unless it's too wide to fit in floats. Its shape is then infinity.
- Any other tail is left as it is if smoothing would change it too much: if the squares of the weights'
  changes, each over the larger of its two weights, add up to more than 4/efficiency. Its shape is
  still reported.
- If there are several reasons for doubt, the first in README.md's tables is given.
- Several runs need each draw's density under every run. They aren't doubted just because they
  barely overlap.
- A run is inconsistent if the number of draws that the old densities attribute to it is over five
  standard deviations from its size. Those are wider at a lower efficiency. The doubt names the first
  such run, which may only overlap the one that lacks its constant.
- A run may be empty, as long as another isn't.
- Resampling is with replacement.
- The factor in rule 8 is 4 even near the threshold, where it doubts up to 9% of the samples that
  would otherwise be reliable.
- An interval gives each draw a term, which is 0 if the draw has no weight. The standard error is
  sqrt(sum of squared terms / efficiency). The answer's own size is efficiency * (sum of absolute
  terms)^2 / (sum of squared terms), or 0 if every term is 0.
- For a mean, a term is weight * (value - mean), and the interval is z errors on each side, where z
  is the level's two-sided normal value.
- For a change, a term is the sample's term less the baseline's at the same position. Each sample's
  values come from its own draws, which needn't be the other's.
- If those values agree at every draw that has weight in both, a change's own size is the smaller of
  that of its terms and a second figure. That has the same formula, where a term is the draw's share of
  the sample's raw weight less its share of the baseline's. The value, error and ends don't depend on it.
- For a percentile at share p, a term is weight * (1 - p) below it and -weight * p above it. A draw at
  exactly that value is split in the proportion that puts p of the weight below, and each part adds
  its share of its own absolute and squared term. The interval is the percentiles at p - z errors and
  p + z errors, with those shares kept within 0 and 1.
- The answer before smoothing is the same mean, change or percentile by the raw weights, of both
  samples for a change. It leaves out the draws that have no weight after smoothing. If nothing was
  smoothed, it's exactly the estimate.
- Very large or small values give the intervals, own sizes and verdicts that ordinary ones do.
  A change, an error or an end that's too large for a float is infinite. If the change is, so are both
  of its ends. If the error is, the interval is every number. Neither is a reason for doubt, but rule 11
  goes by those ends, so an infinite change before smoothing is inside an interval that's infinite too.
