# risks

A Stet package for lifetimes whose failure rates change with age. Give each cause a rate for each
stretch of age. The package adds, scales, delays and splices those curves exactly, and gives the
chance of lasting, the expected remaining life and each cause's share of the endings.

Add it to a program with `stet add PATH/TO/THIS/FOLDER local/risks`, and then:

```stet
import local/risks { Cause, Causes, Curve, Stretch }

fn main() {
  // Ages are in years, and rates in failures a year. The last stretch goes on forever.
  wear = Curve.of([Stretch { from: 0, rate: 0.01 }, Stretch { from: 5, rate: 0.2 }])
  pump = Causes.of([
    Cause { name: "wear", curve: wear },
    Cause { name: "surges", curve: Curve.constant(0.03) },
  ])

  Console.print(pump.total.chance_of_lasting(10).to_fixed(3))  // 0.259

  match pump.total.expected_remaining_life(3) {
    :finite(years) => Console.print("{years.to_fixed(1)} more years")  // 5.9 more years
    :unbounded => Console.print("it may never fail")
  }

  shares = pump.given_lasted(3).shares() else return
  for name, share in shares {
    Console.print("{name} {share.to_fixed(2)}")  // wear 0.82, and then surges 0.18
  }
}
```

[demo/main.stet](demo/main.stet) is a longer example, which asks whether an overhaul pays.

## Calls

None of them changes the curve that it's called on.

| Call | What it gives |
|-|-|
| `Curve.of(stretches)` | A curve. The stretches have to begin at age 0, and be in order |
| `Curve.constant(rate)` | The same rate at every age |
| `a.plus(b)`, `Curve.sum(curves)` | The risks together |
| `a.scaled(factor)` | Every rate times the factor. A product that needs rounding is refused, unless you say how, as in `a.scaled(0.35, :half_even)` |
| `a.delayed(time)` | No risk for that long, and then `a` from its start |
| `a.spliced(age, b)` | `a` before that age, and `b` from it on. To start `b` afresh there, pass `b.delayed(age)` |
| `a.given_lasted(age)` | What's ahead of something that has lasted to that age, which becomes age 0 |
| `a.rate_at(age)`, `a.final_rate()`, `a.stretches` | The rates. Neighboring stretches with the same rate are always joined |
| `a.chance_of_lasting(age)` | e^-area, where the area is that under the curve up to the age |
| `a.expected_life()`, `a.expected_remaining_life(age)` | `:finite(time)`, or `:unbounded` if the final rate is zero |
| `Causes.of(list)` | Competing causes, with different names. It has `list`, `total` and `given_lasted(age)` |
| `causes.shares()`, `causes.shares(before: age)` | Each cause's share of the endings, ever or before that age. It's none if nothing can end |

Shares are of the endings that happen, so they add up to 1 even if some lives never end. The chance
that one cause ends a life before an age is its share before that age, times
`1.0 - causes.total.chance_of_lasting(age)`. That difference can be off by 5e-15, so it has few
digits if an ending is very rare: a chance of 1e-12 comes out 0.2% low, and one of 1e-15 as 0.

A call that's refused fails with a `Problem`, which prints the reason.

## Numbers

| Type | Places | From 0 to about |
|-|-|-|
| `Age`, in any one unit of time | 6 | 9.2 trillion (`max_age`) |
| `Rate`, per that unit, and `Factor` | 12 | 9.2 million (`max_rate`) |

- **A rate isn't a chance.** If 30% of subscribers leave each month, the rate is -ln(1 - 0.3), or
  0.3567.
- **Check outside input as you read it,** as in `Rate.of(try SignedRate.read(text))` or
  `Age.of(try SignedAge.from_float(x, :half_even))`. Those give none for a negative number, whereas
  passing one where an `Age` or a `Rate` is expected is a bug, and panics.
- **Chances, lives and shares are F64s.** A chance's relative error is within 5e-15 + 2e-15 × area,
  until it's under 1e-307 and a float has fewer digits. A life's is within 1e-13, and so is a
  share's, down to a share of 1e-20. A rarer cause's is within 2e-12, until its share is under
  1e-297, from where it has fewer digits and at last is 0.

`rate_at` and `chance_of_lasting` are binary searches, and the other calls on a curve or two take
linear time. `Curve.sum`, `Causes.of` and `shares` take n log n, for n stretches in all. With a
million stretches, each call takes under a second, however they're shared among the causes.

## What's proved

- The chance of lasting is 1 at age 0, stays between 0 and 1, and never rises with age. That's
  proved of the very floats that are returned, rounding included. It's worked out from the exact
  area under the curve. How close it is to e^-area is only tested.
- Making, adding, delaying, splicing and conditioning a curve, and scaling one without rounding,
  give exactly the right rate at every age. They're refused only for stretches that are out of order
  or don't begin at 0, or for a number that doesn't fit its type.
- Scaling with rounding gives the exact product at every age, rounded in the way that you name,
  which is off by less than 1e-12. It's refused only if a rounded rate is too large.
- Curves add up to the same curve in any order or grouping. If one order is refused, all are.
- Curves with the same rate at every age have the same breakpoints, and are `==`.
- The expected life is unbounded exactly when the final rate is zero.
- The remaining life at an age is the expected life of the curve conditioned on that age, and at age
  0 it's the expected life, to the last digit. The number itself is only tested.
- `Causes.of` accepts a list exactly when its names differ, byte for byte, and its total rate fits
  at every age. The `total` is the sum of the causes' rates, also after conditioning.
- There are no shares exactly when that total is zero at every age that's asked about. Otherwise
  every cause is listed, in the order given, and one whose rate is zero at all those ages never gets
  a share above 0. The other shares' sizes are only tested.
- A refusal names a problem that the input has, though it may have others too. For `Curve.of`, the
  index is that of the first stretch that's out of order.

## What's only tested

- How close the chances, expected lives and shares are to their true values. The bounds above are
  tested against [the textbook formulas in big integers](tests/reference.tests), on drawn curves
  that mix rates and ages of every size. There are also known answers, a slow numerical integral,
  and lives and shares over a million breakpoints.
- That shares lie between 0 and 1, that they add up to 1, to within rounding, and that they don't
  depend on the order of the causes.
- That a life or a share is never NaN, so that a cause which wasn't at work gets exactly 0.
- The words of each problem.
- That no call's time grows much faster than its input, for one cause or half a million.

## What's checked at run time

A negative number that's passed as an `Age`, a `Rate` or a `Factor` panics at the call.
