# Notes

## Open questions about the spec
None.

## Rules that must always hold
1. The chance of lasting starts at 1 and never rises with age, not even by a rounding error.
2. Curves add up to the same curve in any order.
3. Curves with the same rate at every age have the same breakpoints, and are equal.
4. No rate or age is changed behind my back: an operation is exact, or it's refused.
5. The expected life is unbounded exactly when the final rate is zero.
6. Having lasted a while changes nothing about the rates that are still to come.
7. Every ending is blamed on some cause, and never on one that wasn't at work.
8. A tally counts every ending and every moment watched exactly once.
9. A tally is the same however the records are ordered, grouped, pooled, or cut into consecutive
   spells of watching.
10. An estimated rate is zero exactly where that cause ended no life in the band.
11. In a change of unit, only the ratio of the two numbers matters, and two equal numbers change
    nothing.
12. Changing the unit never changes whether the expected life is unbounded.
13. The total of converted causes is the sum of their converted rates.
14. After scaling by a factor above zero, a rate is zero at exactly the ages where it was zero
    before.
15. An age or a time watched is never rounded, even if a way to round is named.

## Other rules that a user would notice
- The expected life is unbounded even if the chance of reaching the final, zero rate rounds to 0.
- A curve can be conditioned on any age, even one whose chance of being reached rounds to 0.
- `shares` lists every cause, in the order given. A share that's too small for a float is 0.
- Names of causes are compared byte for byte, and may be empty.
- A record that stops before it begins, or names a cause that isn't listed, is refused even if it
  stands for no lives.
- A tally's problems are reported in this order: names, bands, the first bad record (its ages before
  its cause), a time that's too large, and a count that's too large.
- Only what a tally shows has to fit: each band's time, and each cause's count in each band. Their
  sums over bands or causes needn't, and nor need the number of lives.
- A tally doesn't know whose records it holds, so pooling one with itself counts them all twice.
- If every band was watched, estimating reports the first problem that it meets, going through the
  causes in the order named, and through each one's bands by age.
- A change of unit refuses a negative number just as it does zero, even if there are no causes.
- Every breakpoint has to convert, even one between two rates that then round to the same.
- A change of unit reports the first problem that it meets. It checks the two numbers, then each
  cause in order, stretch by stretch and the age before the rate, and last the total. In a tally, it
  checks all the bands' starts before any time. A number that's too large even when rounded down is
  reported as too large, and not as inexact.
