# Notes

## Open questions about the spec
None.

## Rules that must always hold
1. The chance of lasting starts at 1 and never rises with age, not even by a rounding error.
2. Curves add up to the same curve in any order, and the total of some causes is the sum of their
   rates, even after a change of unit that rounds them.
3. Curves with the same rate at every age have the same breakpoints, and are equal.
4. No number is changed behind the user's back. A rate is exact, or rounded in the way that the user
   names, or refused. An age or a time watched is exact or refused, even if a way to round is named.
5. Rounding never takes a risk away, or makes one. An estimated rate is zero exactly where that
   cause ended no life in the band. After a change of unit, or scaling by a factor above zero, a
   rate is zero exactly where it was before, so neither changes whether the expected life is
   unbounded.
6. The expected life is unbounded exactly when the final rate is zero, even if the chance of
   reaching that rate rounds to 0.
7. Having lasted a while changes nothing about the rates that are still to come.
8. Every ending is blamed on some cause, and never on one that wasn't at work.
9. A tally counts every ending and every moment watched exactly once, so it's the same however the
   records are ordered, grouped, pooled, or cut into consecutive spells of watching.
10. In a change of unit, only the ratio of the two numbers matters, and two equal numbers change
    nothing.

## Other rules that a user would notice
- A curve can be conditioned on any age, even one whose chance of being reached rounds to 0.
- A cause's name may be empty.
- A bad record is refused even if it stands for no lives.
- A tally's sums over bands or causes needn't fit their types, and nor need the number of lives.
- A tally doesn't know whose records it holds, so pooling one with itself counts them all twice.
- Every breakpoint has to convert, even one between two rates that then round to the same.
- A number that's both inexact and too large is reported as too large. If it would fit once it was
  rounded down, it's reported as inexact.
- Where an input has several problems, a call reports the first that it meets:
  - `Causes.of` checks the names, and then the total. It reports the first name to come a second
    time.
  - `Tally.of` checks the names in the same way, and then the bands, each record (its ages before
    its cause), the times and the counts.
  - Pooling checks the names, the bands, the times and then the counts.
  - Scaling goes through the stretches by age.
  - Estimating, once it has found that every band was watched, goes through the causes in the order
    named, and through each one's bands by age.
  - A change of unit, once it has checked its two numbers, goes through the causes in order, stretch
    by stretch and the age before the rate, and checks the total last. In a tally, it checks all the
    bands' starts before any time.
