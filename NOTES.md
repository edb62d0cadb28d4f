# Notes

## Open questions about the spec
- **Is the cost of rule 8 acceptable near the threshold?** It was accepted as about 2% of the samples
  that would otherwise be reliable. That holds for Pareto weights up to a shape of 0.5, but from 0.6
  to 0.7 it's 5 to 6% with 20,000 draws, and 5 to 9% with 100,000. The rule applies to them as it does
  to any other. The alternative is a larger factor, which would miss more rare outcomes.

## Rules that must always hold
1. Smoothing never reverses the order of two weights.
2. A draw that is impossible under the new assumptions gets no weight, and its value is in no answer.
3. A tail heavier than the threshold marks every estimate unreliable.
4. Resampling returns exactly the requested number of original draws.
5. An answer that rests on a handful of draws is never called reliable, unless the caller lowers the
   minimum effective size.
6. Input that makes no sense is refused with its position, and never turns into a number.
7. Smoothing never moves a reliable answer by more than about two standard errors.
8. A sample whose effective size smoothing multiplied by more than 4 never gives a reliable estimate.

## Other rules
- A log density of NaN or +infinity is refused. So is -infinity under the draw's own run, which
  couldn't have produced it, even if the new assumptions rule that draw out too.
- A draw whose weight is too small for a float, under about e^-745 of the total, counts as having none.
- A quantity isn't called for a draw that has no weight. For any other draw, NaN fails a mean or a
  percentile, and an infinity fails a mean.
- An efficiency above 1 counts as 1, and one above 10 is invalid.
- The default threshold is min(0.7, 1 - 1/log10(n)), for n draws that have weight.
- The tail is the largest min(n/5, 3 sqrt(n/efficiency)) weights, rounded up, of the n draws that have
  weight, less any that tie with the next one down. With fewer than five it isn't fitted.
- Weights within 1.5 parts in 10^8 count as tied. Tied weights in the tail get one smoothed weight.
  For the fit they're spread along a power of their rank, so with ties the shape differs from the
  published method's, and a few steep steps can count as a heavy tail, even if it's bounded. The
  weight that spreading adds or removes doesn't stay in the smoothed weights.
- If the tail's weights are all equal, as when nothing changed, it's `:flat`, and isn't heavy.
- A heavy tail is still smoothed, unless it's too wide to fit in floats. Its shape is then infinity.
- Any other tail is left as it is if smoothing would change it too much: if the squares of the weights'
  changes, each over the larger of its two weights, add up to more than 4/efficiency. Its shape is
  still reported.
- If there are several reasons for doubt, the first in README.md's table is given.
- Several runs need each draw's density under every run. They aren't doubted just because they
  barely overlap.
- A run is inconsistent if the number of draws that the old densities attribute to it is over five
  standard deviations from its size. Those are wider at a lower efficiency. The doubt names the first
  such run, which may only overlap the one that lacks its constant.
- A run may be empty, as long as another isn't.
- Resampling is with replacement.
