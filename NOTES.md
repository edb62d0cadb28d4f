# Notes

## Open questions about the spec
- **What is "the threshold"?** The spec gives no number. The package uses the one from the paper on
  Pareto smoothed importance sampling: 0.7, or less for a small sample. A caller can set another.
- **What does the user know of several earlier runs?** The package asks for each draw's log density
  under every run's assumptions, with their normalizing constants. It doesn't estimate those, and
  misses one that's left out if the runs barely overlap. The alternative is to doubt all such runs,
  including the correct ones.
- **Is resampling with replacement?** Yes, since nothing else can return any number that's requested.
- **Can a draw be worth more than an independent one?** Not here, since rule 5 would fail. A chain's
  `efficiency` can really be a little above 1, so up to 10 counts as 1. More than that is refused, as
  it's likely an effective size that wasn't divided by the chain's length. An undivided size of 8
  still passes, and its answers are called reliable. The alternative is to refuse anything above 1.
- **What if the largest weights don't follow a Pareto curve?** Smoothing them would break rule 7, so
  the raw weights are used, and judged as usual. The alternative is to smooth anyway and mark the
  answers unreliable, which would refuse many that are right.
- **Is a bounded tail with a few steep steps heavy?** It can be, since the draws can't show that it
  ends there. The alternative is an option by which the caller says that the weights are bounded.

## Rules that must always hold
1. Smoothing never reverses the order of two weights.
2. A draw that is impossible under the new assumptions gets no weight, and its value is in no answer.
3. A tail heavier than the threshold marks every estimate unreliable.
4. Resampling returns exactly the requested number of original draws.
5. An answer that rests on a handful of draws is never called reliable, unless the caller lowers the
   minimum effective size.
6. Input that makes no sense is refused with its position, and never turns into a number.
7. Smoothing never moves a reliable answer by more than about two standard errors.
8. A sample whose effective size smoothing multiplied by more than 4 never gives a reliable estimate.

## Other rules
- A log density of NaN or +infinity is refused. So is -infinity under the draw's own run, which
  couldn't have produced it, even if the new assumptions rule that draw out too.
- A draw whose weight is too small for a float, under about e^-745 of the total, counts as having none.
- A quantity isn't called for a draw that has no weight. For any other draw, NaN fails a mean or a
  percentile, and an infinity fails a mean.
- The tail is the largest min(n/5, 3 sqrt(n/efficiency)) weights, rounded up, of the n draws that have
  weight, less any that tie with the next one down. With fewer than five it isn't fitted.
- Weights within 1.5 parts in 10^8 count as tied. Tied weights in the tail get one smoothed weight.
  For the fit they're spread along a power of their rank, so with ties the shape differs from the
  published method's, and a few steep steps can count as a heavy tail. The weight that spreading adds
  or removes doesn't stay in the smoothed weights.
- If the tail's weights are all equal, as when nothing changed, it's `:flat`, and isn't heavy.
- A heavy tail is still smoothed, unless it's too wide to fit in floats. Its shape is then infinity.
- Any other tail is left as it is if smoothing would change it too much: if the squares of the weights'
  changes, each over the larger of its two weights, add up to more than 4/efficiency. Its shape is
  still reported.
- If there are several reasons for doubt, the first in README.md's table is given.
- A run is inconsistent if the number of draws that the old densities attribute to it is over five
  standard deviations from its size. Those are wider at a lower efficiency. The doubt names the first
  such run, which may only overlap the one that lacks its constant.
- A run may be empty, as long as another isn't.
