# Notes

## Open questions about the spec
- **What is "the threshold"?** The spec gives no number. The package uses the one from the paper on
  Pareto smoothed importance sampling: 0.7, or less for a small sample. A caller can set another.
- **What does the user know of several earlier runs?** The package asks for each draw's log density
  under every run's assumptions, with their normalizing constants. It doesn't estimate those.
- **Is resampling with replacement?** Yes, since nothing else can return any number that's requested.

## Rules that must always hold
1. Smoothing never reverses the order of two weights.
2. A draw that is impossible under the new assumptions gets no weight, and affects no answer.
3. A tail heavier than the threshold marks every estimate unreliable.
4. Resampling returns exactly the requested number of original draws.
5. An answer that rests on a handful of draws is never called reliable.
6. Input that makes no sense is refused with its position, and never turns into a number.
