# Reviews
The three bugs below have been fixed, and so have the first review's gaps 1 and 2. The other gaps remain.

## 2027-01-09, at 4d4a40a
I called the package from a separate program. On 2,000 random cases, of one to five runs, its means,
conditional means, intervals and verdicts matched a separate model of the tickets' formulas, and so did
its smoothing where no weights tied. I also tried known distributions, Markov chains, counts, repeated
draws, values from 1e-320 to 1e308, one draw, 300 runs, README.md's examples and the demo. Nothing
panicked, and no call took over 1.5 seconds on three million draws.

Below, draws are numbered from 0, log densities are 0 and options are the defaults, unless it says
otherwise.

### Bugs
1. **A change that rests on a handful of draws is called reliable, and can have the wrong sign.**
   - Input: 10,000 draws. The quantity is 1 for draws 9,900 and up, and 0 for the rest. The baseline
     changes nothing, and in the sample draws 0 to 6 are impossible. Call `change_from`.
   - Right answer: unreliable, by rule 5 in NOTES.md. Only those seven draws say anything about what
     was ruled out, and the same call is thin with six.
   - It gave a reliable rise of 7.0e-6, from 1.6e-6 to 1.24e-5, with an own size of 102.7. Making the
     seven ten times likelier instead gives a reliable fall.
   - One draw can be enough. With 1,001 draws, where draw i has the value i and only draw 510 is
     impossible, the change is a reliable -0.01 with an own size of 370.
   - With random draws: storms come on 0.1% of days, and a failure on 10% of storm days and 1% of
     others. Ruling out storms lowers the chance of failure by 9e-5. In 500 simulations of 10,000 days,
     147 changes were reliable. All 147 intervals were wholly above 0, and missed by over 22 errors.
   - These figures do follow the ticket's formula for an answer's own size. So that formula and rule 5
     conflict, and the owner may want a say in which gives way.
2. **A percentile can be one value too high, when exactly its share of unequal weights is at or below
   a value.** This is minor, and takes a balanced design, such as a grid.
   - Input: 400 draws, where draw i has the value i, and the odd ones have a new log density of ln 1.1.
   - Right answer: a median of 199 and a 95th percentile of 379, each "the least value with that much
     of the weight at or below it" (README.md). Draws 0 to 199 have the same `weights` as draws 200
     to 399, so they have exactly half, however ln 1.1 is rounded.
   - It gave a reliable 200 and 380. If the quantity is 0 below draw 200 and 1,000 from there on, the
     median is a reliable 1,000, and should be 0. With 1,000 draws the percentiles that I tried are right.

### Known gaps, for the owner to decide
README.md or NOTES.md names each of these. Each gave a reliable answer that could hurt a user.

1. **Should the factor of 4 be judged for the draws that count too?** The fault that it was added for
   is back in `mean_where`. Take 20,000 draws with a new log density of i/20000, and two more with 7.5
   and 7.6, for which alone the quantity is 1. Their mean has `:inflated_size`. Add a million draws with
   i/1000000, which don't meet the condition, and the mean among the same 20,002 is a reliable 0.00016.
   The raw weights give 0.0997. With random draws, I made a failure rate of 0.0001 on busy days, 5% of
   400,000, 500 times likelier. The truth was 0.048. In 30 of the 31 simulations whose draws showed a
   failure, the answer was reliable and under 0.0004.
2. **Should their tail be?** 20,000 draws with a new log density of -0.8 ln((i + 0.5)/20000) - 10 have a
   heavy tail, of shape 0.79. Add 20,000 with 0, which don't meet the condition, and the mean among the
   first 20,000 is reliable.
3. **Should a mean be doubted if the weights that count are almost too small for a float?** Take 1,000
   draws with the value i and a new log density of c - i/500, beside 1,000 with 0 that don't meet the
   condition. Their mean is 342.98 for c = -700, but a reliable 352.93 for -736 and 280.05 for -737.
4. **Skewed values can make a reliable interval nearly always miss.** For the change in the mean of
   exp(2x), as a normal's mean moves from 0 to 0.8, 49 of 150 simulations of 10,000 draws were reliable,
   and 21 of those held the truth. From 0.8 to 0.801, 17 were reliable and none held it.

I also saw three limits that the owner has accepted, or that come with the method. A missing constant of
3, between runs eight deviations apart, turned a probability of 0.5 into a reliable 0.047. A tail of
shape 0.9 passed as reliable in 2 of 60 simulations, and in 13 of 60 with coarse counts. And a change
that's only rounding was reliable and left out 0 in 8 of 200.

## 2027-01-09, second review, at 464faec
I looked where the review above didn't, from a separate program: weights that tie or nearly tie, rounded
log densities, resampling, and a caller's own build. The code is the same, so that review's bugs and gaps
are still open. Its conventions for inputs apply here too.

These were right:
- On 500 samples of counts, shuffling the draws, adding constants and adding impossible draws changed
  neither a mean's interval nor its verdict. Reordering runs and adding an empty one changed neither a
  mean nor its verdict.
- On 300 samples, resampling gave the requested number, repeated by its seed, never picked a draw that
  has no weight, and picked each within two of its share.
- Records work as draws, and so does a `unique` type for a mean or a change. README.md's first example
  passes `stet release` in a new project, where `stet prove deps` passes too.
- Nothing panicked. On three million draws, no call took 2 seconds, even with an efficiency of 1e-300,
  100,001 percentiles or a resample of 20 million.

### Bug
1. **A heavy tail of counts is called reliable if its weights nearly tie, but not exactly.** That happens
   when a second, continuous input changes a little too, or when log densities were stored as F32.
   - Input: 100,000 draws in ascending order. The values 0 to 7 occur 80,000, 16,000, 3,200, 640, 128,
     26, 5 and 1 times. Draw i has a new log density of 0.9 * ln 5 * its value + 1e-8 * (i mod 100).
   - Right answer: `:heavy_tail`, by SPEC.md and rule 3. Each step is five times as rare and 5^0.9 times
     as heavy, so the shape is 0.9. Without the last term, which changes no weight by one part in a
     million, the package says so too, with a shape of 0.88.
   - It gave a shape of 0.49 and a reliable mean of 2.67, where the distribution that these counts follow
     has a new mean of 5.73. A percentile, a mean with a condition and a resample were reliable too.
   - With random draws: a day has each further fault with a chance of 0.2, which becomes 0.2^0.1, and it
     also has a standard normal input. In 100 simulations of 100,000 days, all 100 tails were heavy. When
     the normal's mean also moved by 0.01, or by just 1e-6, none was. At 0.01, 76 means were reliable,
     from 2.13 to 3.04 against the true 5.73, and so were 14 intervals, which all ended below 2.81. With
     the normal unmoved, but both log densities rounded to F32, 75 means were reliable.
   - It goes the other way too. With 20,000 days and a new chance of 0.2^0.8, the shape is 0.2, and all
     100 means were reliable. When the normal's mean also moved by 0.01, all 100 tails were heavy.
   - README.md says that the verdict can be wrong, and NOTES.md that ties end at 1.5 parts in 10^8. But
     this isn't chance, since the tail was missed in every simulation.

### Known gaps, for the owner to decide
Each follows a rule in README.md or NOTES.md, and gave a reliable answer that could hurt a user.

1. **Should a change between two separate simulations pair their draws?** NOTES.md lets the samples have
   different draws, and nothing warns that their order then matters. I compared two independent sets of
   10,000 standard normal draws, so the true change was 0. In the order drawn, 189 of 200 intervals held
   0. With each set sorted, all 200 were still reliable, and only 5 held it.
2. **Should a `:flat` tail be trusted if it stands far above the next weight?** Take 99,000 draws with the
   value 0, 990 with 1 and 10 with 2, and a new log density of 0.9 * ln 100 * the value. These counts
   follow a tail of shape 0.9, whose new mean is 1.71. The tail is `:flat`, and the mean a reliable 0.71.
   With random draws, 91 of 100 simulations were flat and reliable, and none of those was above 0.87. The
   draws can't show whether the steps go on.
3. **Should smoothing give weight to a draw that's all but impossible?** Rule 7 allows it for a few draws,
   since it goes by their larger weight. Take 10,000 draws, with a new log density of ln(i + 1) below draw
   298, and -50 - i/10000 from there on. The probability of draws 298 and up is a reliable 4.3e-5, where
   the raw weights give 2.6e-23. Its interval is doubted. With 297 or 300 in place of 298, it's right.
