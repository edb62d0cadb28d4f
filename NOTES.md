# Notes

## Rules that must always hold
1. Smoothing never reverses the order of two weights.
2. A draw that is impossible under the new assumptions gets no weight, and its value is in no answer.
3. No estimate is reliable if its sample's tail is heavier than the threshold, or if smoothing
   multiplied its effective size by more than 4. For a mean with a condition, the same goes for the
   draws that count.
4. Resampling returns exactly the requested number of original draws.
5. An answer that rests on a handful of draws is never reliable, unless the caller lowers the minimum
   effective size. That covers a change between samples that differ only in how likely a handful of
   draws are, unless the difference is as small as rounding. An interval is never reliable if a sample
   behind it is doubted, or its own size is 0 or under the minimum.
6. Input that makes no sense is refused with its position, and never turns into a number.
7. Smoothing never moves a reliable answer by more than about two standard errors, by the larger of
   each draw's weights before and after. An interval goes by the error that it reports: whatever its
   level, it's never reliable if the answer before smoothing lies outside its 95% interval. An end
   counts as inside.
8. Every interval contains its estimate, which is exactly the plain mean or percentile, or the
   difference of the two plain means.
9. A mean with a condition lies between the least and the greatest value of the draws that count, and
   no other draw's value affects it.

## Other rules
### Input
- A log density of NaN or +infinity is refused. So is -infinity under the draw's own run, which
  couldn't have produced it, even if the new assumptions rule that draw out too.
- A draw whose weight is too small for a float, under about e^-745 of the total, counts as having none.
- A run may be empty, as long as another isn't.
- A run is inconsistent if the number of draws that the old densities attribute to it is over five
  standard deviations from its size. Those are wider at a lower efficiency. The doubt names the first
  such run, which may only overlap the one that lacks its constant. Runs aren't doubted just because
  they barely overlap.

### Smoothing
- The tail is the largest min(n/5, 3 sqrt(n/efficiency)) weights, rounded up, of the n draws that have
  weight, less any that tie with the next one down. With fewer than five it isn't fitted.
- Weights within 1.5 parts in 10^8 count as tied, and so do those in one of README.md's tight steps.
  Tied weights in the tail get one smoothed weight, so a blurred step loses its blur if it's smoothed.
  For the fit they're spread along a power of their rank, so with ties the shape differs from the
  published method's, and a few steep steps can count as a heavy tail, even if it's bounded. The
  weight that spreading adds or removes doesn't stay in the smoothed weights.
- A heavy tail is still smoothed, unless it's too wide to fit in floats. Its shape is then infinity.
- Any other tail is left as it is if smoothing would change it too much: if the squares of the weights'
  changes, each over the larger of its two weights, add up to more than 4/efficiency. Its shape is
  still reported.

### Answers
- A mean with a condition is the sum of weight * value over the draws that count, divided by the sum of
  their weights. The condition isn't called for a draw that has no weight.
- An interval gives each draw a term, which is 0 if the draw has no weight. The standard error is
  sqrt(sum of squared terms / efficiency). The answer's own size is efficiency * (sum of absolute
  terms)^2 / (sum of squared terms), or 0 if every term is 0.
- For a mean, a term is weight * (value - mean), and the interval is z errors on each side, where z
  is the level's two-sided normal value.
- For a change, a term is the sample's term less the baseline's at the same position. Each sample's
  values come from its own draws, which needn't be the other's.
- If those values agree at every draw that has weight in both, a change's own size is the smaller of
  that of its terms and a second figure. That has the same formula, where a term is the draw's share of
  the sample's raw weight less its share of the baseline's. The value, error and ends don't depend on it.
- For a percentile at share p, a term is weight * (1 - p) below it and -weight * p above it. A draw at
  exactly that value is split in the proportion that puts p of the weight below, and each part adds
  its share of its own absolute and squared term. The interval is the percentiles at p - z errors and
  p + z errors, with those shares kept within 0 and 1.
- The answer before smoothing is the same mean, change or percentile by the raw weights, of both
  samples for a change. It leaves out the draws that have no weight after smoothing. If nothing was
  smoothed, it's exactly the estimate.
- Very large or small values give the intervals, own sizes and verdicts that ordinary ones do.
  A change, an error or an end that's too large for a float is infinite. If the change is, so are both
  of its ends. If the error is, the interval is every number. Neither is a reason for doubt, but rule 7
  goes by those ends, so an infinite change before smoothing is inside an interval that's infinite too.
