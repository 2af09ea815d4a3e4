# Reviews

## 2027-01-08, of 061fdf8

**No bug found.** No answer was wrong, and nothing panicked. One time that README.md gives is too
low, which is the first item for the owner.

### What was tried
All of it was from other projects that import the package.
- 1.2 million calls, against a new model in exact fractions and 60-digit floats. They added, scaled,
  delayed, spliced, conditioned, tallied, pooled, estimated and converted, with every way to round,
  ties, ages on edges, no causes, and numbers from the least to the largest. Every result and every
  refusal agreed. Chances, lives and shares used at most 64% of the error that README.md allows.
- Undoing an exact change of unit, and estimating from a converted tally.
- README.md's three examples, which print what they say, and its ways to check outside input.
- Empty and repeated names, bad bands and bad records.
- The time for a million stretches in one to a million causes, and for a million records.

### For the owner to decide
1. **`shares` can take over twice the time that README.md gives.** It says that a million stretches
   take under a second, "however they're shared among the causes". Take 1,000 causes of 1,000
   stretches, each of a random length up to 1 and a random rate up to 0.0000001. `shares()` took 1.9
   to 2.5 s in seven runs of a built program. With causes that take turns to change, as in
   test/growth.stet, it took 0.5 s. Eight million stretches took 25 s, so the growth is about as
   promised, and it isn't counted as a bug. Either the call or that sentence should change.
2. **Ordinary curves and tallies won't go into a longer unit,** which is NOTES.md's open question.
   A curve in hours that's 0.00001, then 0.00002 from age 1000, is refused by 8766 to 1 even with
   `:half_even`. So, by 12 to 1, are a curve with a breakpoint at 1 month and a tally of one life of
   7 months. The ticket doesn't list this refusal, and it begins with a supplier's rates by the
   hour. The reason is clear, and a user can work in the shorter unit.
3. **Rounding into a very short unit can move an answer by several percent, with no warning.** The
   constant 0.0001 a year, by 1 to 31,557,600 with `:half_even`, is 0.000000000003 a second. Its
   expected life goes from 10,000 years to 10,563. That's what the ticket asks for.
4. **Scaling can round a risk away,** though converting and estimating refuse to. The constant
   0.000000000001, scaled by 0.4 with `:half_even`, is 0, and its life is unbounded. NOTES.md says
   so.
5. **A last band that was barely watched makes the life unbounded.** With bands from 0 and 2, the
   records (0, 1, wear) and (0, 2.000001, going) give a final rate of 0. README.md warns of it.
6. **The chance of a very rare ending is lost.** With the constant 0.000000000001,
   `1.0 - chance_of_lasting(0.001)` is 0, and not 1e-15. README.md warns of it, and no call gives
   that chance directly.

## 2027-01-09, of 8318c47

**No bug found.** This review looked where the one above didn't, and its six points still stand.

### What was tried
All of it was from another project that imports the package, apart from the last line.
- Known answers. Two million simulated lives, of three causes, agreed with the expected life, the
  remaining life and the shares to within sampling error. Their records, with late starts and lives
  still going, gave back the rates that they were drawn from.
- A search for the worst float errors, against 70-digit arithmetic. The worst of 900,000 areas were
  put in front of the longest stretches and the least and largest rates. With cases where the chance
  underflows and extreme numbers, that made 78,000 sets of causes. Chances used at most 64% of the
  error that README.md allows, lives 45% and shares 49%. No share was NaN or outside 0 to 1, and the
  optimized and development builds agreed to the last digit.
- Misuse. Six ways to change or rebuild what's inside a curve, causes or a tally don't compile, and
  nor does passing a rate as an age. A negative age or count panics where it's given, as promised.
- Tallying in 16 tasks at once, and pooling 1,000 batches one by one. Both equal the single tally.
- The time for a million records in ten thousand uneven bands, with one to a million causes, long
  names, and every call on the estimate. Each took under a second, and eight million records grew in
  proportion. The `shares` input of point 1 above took 0.9 to 1.1 s this time.
- `stet release`, and the sums that `stet review --guards` leaves open, which would need 2^64
  records to overflow.

### For the owner to decide
1. **Ages in completed years give a wrong estimate, with no warning.** A life that ended at 5.7 and
   is recorded as 5 is on a band's edge, so it's counted in the band before. Take wear of 0.01, then
   0.2 from age 5, and bands from 0, 1 and 5. With the simulated ages cut to whole years, wear from 1
   to 5 was estimated as 0.0494, five times too high. With them rounded up it was 0.0097. That's the
   rule that was asked for, and README.md gives it, but not what it does to such records.
2. **An ending can be counted in a band where that life was never watched.** With bands from 0 and
   2, the records (0, 2, going), (2, 2, wear) and (2, 5, going) give 0.5, then 0 from age 2, so the
   life is unbounded. NOTES.md gives this rule. It matters where watching begins at a band's edge,
   as when a warranty runs out, and a life ends that same day.
3. **A table of remaining lives takes quadratic time.** `expected_remaining_life` at every breakpoint
   of a curve with 36,500 stretches, one a day for a century, took 16 s. Each call is linear, as
   README.md says, and no call gives them all at once.
4. **A refusal's advice can lead to another refusal.** With one band, the records (0, 1000000, wear),
   (0, 1000000, going) × 3,999,999 and (0, 1, going) are refused by `estimated(:half_even)`, which
   says to round up or use a longer unit. Converting that tally by 24 to 1 is then refused, since
   times are never rounded. By 1000 to 1 it works. This comes of NOTES.md's open question.
5. **Only Stet programs can use the package, and they have to write their own way to save a curve.**
   Nothing is an `export fn`, so `stet build --lib python` fails, and `json.encode` takes neither a
   `Curve` nor its stretches. The spec asks only for "a package that other programs import".
