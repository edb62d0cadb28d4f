# Reviews

## 2027-01-09, at 4d4a40a
I called the package from a separate program. On 2,000 random cases, of one to five runs, its means,
conditional means, intervals and verdicts matched a separate model of the tickets' formulas, and so did
its smoothing where no weights tied. I also tried known distributions, Markov chains, counts, repeated
draws, values from 1e-320 to 1e308, one draw, 300 runs, README.md's examples and the demo. Nothing
panicked, and no call took over 1.5 seconds on three million draws.

Below, draws are numbered from 0, log densities are 0 and options are the defaults, unless it says
otherwise.

### Bugs
1. **A change that rests on a handful of draws is called reliable, and can have the wrong sign.**
   - Input: 10,000 draws. The quantity is 1 for draws 9,900 and up, and 0 for the rest. The baseline
     changes nothing, and in the sample draws 0 to 6 are impossible. Call `change_from`.
   - Right answer: unreliable, by rule 5 in NOTES.md. Only those seven draws say anything about what
     was ruled out, and the same call is thin with six.
   - It gave a reliable rise of 7.0e-6, from 1.6e-6 to 1.24e-5, with an own size of 102.7. Making the
     seven ten times likelier instead gives a reliable fall.
   - One draw can be enough. With 1,001 draws, where draw i has the value i and only draw 510 is
     impossible, the change is a reliable -0.01 with an own size of 370.
   - With random draws: storms come on 0.1% of days, and a failure on 10% of storm days and 1% of
     others. Ruling out storms lowers the chance of failure by 9e-5. In 500 simulations of 10,000 days,
     147 changes were reliable. All 147 intervals were wholly above 0, and missed by over 22 errors.
   - These figures do follow the ticket's formula for an answer's own size. So that formula and rule 5
     conflict, and the owner may want a say in which gives way.
2. **A percentile can be one value too high, when exactly its share of unequal weights is at or below
   a value.** This is minor, and takes a balanced design, such as a grid.
   - Input: 400 draws, where draw i has the value i, and the odd ones have a new log density of ln 1.1.
   - Right answer: a median of 199 and a 95th percentile of 379, each "the least value with that much
     of the weight at or below it" (README.md). Draws 0 to 199 have the same `weights` as draws 200
     to 399, so they have exactly half, however ln 1.1 is rounded.
   - It gave a reliable 200 and 380. If the quantity is 0 below draw 200 and 1,000 from there on, the
     median is a reliable 1,000, and should be 0. With 1,000 draws the percentiles that I tried are right.

### Known gaps, for the owner to decide
README.md or NOTES.md names each of these. Each gave a reliable answer that could hurt a user.

1. **Should the factor of 4 be judged for the draws that count too?** The fault that it was added for
   is back in `mean_where`. Take 20,000 draws with a new log density of i/20000, and two more with 7.5
   and 7.6, for which alone the quantity is 1. Their mean has `:inflated_size`. Add a million draws with
   i/1000000, which don't meet the condition, and the mean among the same 20,002 is a reliable 0.00016.
   The raw weights give 0.0997. With random draws, I made a failure rate of 0.0001 on busy days, 5% of
   400,000, 500 times likelier. The truth was 0.048. In 30 of the 31 simulations whose draws showed a
   failure, the answer was reliable and under 0.0004.
2. **Should their tail be?** 20,000 draws with a new log density of -0.8 ln((i + 0.5)/20000) - 10 have a
   heavy tail, of shape 0.79. Add 20,000 with 0, which don't meet the condition, and the mean among the
   first 20,000 is reliable.
3. **Should a mean be doubted if the weights that count are almost too small for a float?** Take 1,000
   draws with the value i and a new log density of c - i/500, beside 1,000 with 0 that don't meet the
   condition. Their mean is 342.98 for c = -700, but a reliable 352.93 for -736 and 280.05 for -737.
4. **Skewed values can make a reliable interval nearly always miss.** For the change in the mean of
   exp(2x), as a normal's mean moves from 0 to 0.8, 49 of 150 simulations of 10,000 draws were reliable,
   and 21 of those held the truth. From 0.8 to 0.801, 17 were reliable and none held it.

I also saw three limits that the owner has accepted, or that come with the method. A missing constant of
3, between runs eight deviations apart, turned a probability of 0.5 into a reliable 0.047. A tail of
shape 0.9 passed as reliable in 2 of 60 simulations, and in 13 of 60 with coarse counts. And a change
that's only rounding was reliable and left out 0 in 8 of 200.
