# Notes

## Open questions about the spec
- **What if a scaled rate has more places than a rate can hold?** The spec wants exact rates, so
  scaling is refused, unless the caller names a way to round.
- **What is a "share of endings" when some lives never end?** Shares are of the endings that do
  happen, so they add up to 1. If nothing ever ends, there are no shares.
- **Where does age start on a conditioned curve?** At the age that was reached: its age 0 is "now".
- **Does the later curve of a splice start afresh?** No, it's read at the same age as the earlier
  one. Delay it first to have it start afresh.
- **Should there be a call for the chance of ending by an age?** The spec asks only for the chance
  of lasting, so there's none. One minus that chance has few digits if an ending is very rare, which
  a call of its own would keep.
- **Do shares under 1e-297 matter?** They're taken not to, and can lose digits or be 0 a little
  sooner than a float has to. Scaling the sums behind them would lower that to about 1e-307.

## Rules that must always hold
1. The chance of lasting starts at 1 and never rises with age, not even by a rounding error.
2. Curves add up to the same curve in any order.
3. Curves with the same rate at every age have the same breakpoints, and are equal.
4. No rate or age is changed behind my back: an operation is exact, or it's refused.
5. The expected life is unbounded exactly when the final rate is zero.
6. Having lasted a while changes nothing about the rates that are still to come.
7. Every ending is blamed on some cause, and never on one that wasn't at work.

## Other rules that a user would notice
- The expected life is unbounded even if the chance of reaching the final, zero rate rounds to 0.
- A curve can be conditioned on any age, even one whose chance of being reached rounds to 0.
- Scaling with rounding can take a tiny final rate to zero, which makes the life unbounded.
- `shares` lists every cause, in the order given. A share that's too small for a float is 0.
- Names of causes are compared byte for byte, and may be empty.
