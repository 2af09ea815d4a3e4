# Reviews

## 2027-01-08, of 061fdf8

**No bug found.** No answer was wrong, and nothing panicked. One time that README.md gives is too
low, which is the first item for the owner.

### What was tried
All of it was from other projects that import the package.
- 1.2 million calls, against a new model in exact fractions and 60-digit floats. They added, scaled,
  delayed, spliced, conditioned, tallied, pooled, estimated and converted, with every way to round,
  ties, ages on edges, no causes, and numbers from the least to the largest. Every result and every
  refusal agreed. Chances, lives and shares used at most 64% of the error that README.md allows.
- Undoing an exact change of unit, and estimating from a converted tally.
- README.md's three examples, which print what they say, and its ways to check outside input.
- Empty and repeated names, bad bands and bad records.
- The time for a million stretches in one to a million causes, and for a million records.

### For the owner to decide
1. **`shares` can take over twice the time that README.md gives.** It says that a million stretches
   take under a second, "however they're shared among the causes". Take 1,000 causes of 1,000
   stretches, each of a random length up to 1 and a random rate up to 0.0000001. `shares()` took 1.9
   to 2.5 s in seven runs of a built program. With causes that take turns to change, as in
   test/growth.stet, it took 0.5 s. Eight million stretches took 25 s, so the growth is about as
   promised, and it isn't counted as a bug. Either the call or that sentence should change.
2. **Ordinary curves and tallies won't go into a longer unit,** which is NOTES.md's open question.
   A curve in hours that's 0.00001, then 0.00002 from age 1000, is refused by 8766 to 1 even with
   `:half_even`. So, by 12 to 1, are a curve with a breakpoint at 1 month and a tally of one life of
   7 months. The ticket doesn't list this refusal, and it begins with a supplier's rates by the
   hour. The reason is clear, and a user can work in the shorter unit.
3. **Rounding into a very short unit can move an answer by several percent, with no warning.** The
   constant 0.0001 a year, by 1 to 31,557,600 with `:half_even`, is 0.000000000003 a second. Its
   expected life goes from 10,000 years to 10,563. That's what the ticket asks for.
4. **Scaling can round a risk away,** though converting and estimating refuse to. The constant
   0.000000000001, scaled by 0.4 with `:half_even`, is 0, and its life is unbounded. NOTES.md says
   so.
5. **A last band that was barely watched makes the life unbounded.** With bands from 0 and 2, the
   records (0, 1, wear) and (0, 2.000001, going) give a final rate of 0. README.md warns of it.
6. **The chance of a very rare ending is lost.** With the constant 0.000000000001,
   `1.0 - chance_of_lasting(0.001)` is 0, and not 1e-15. README.md warns of it, and no call gives
   that chance directly.
