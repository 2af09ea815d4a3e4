# risks

This is a Stet package for working out how long something will last, and what is likely to end it.
Machines wear out, subscribers leave and caches go stale, each for several reasons at once. You give
each cause a failure rate for each stretch of age, and the package gives you the chance of lasting
to any age, the expected remaining life and each cause's share of the endings.

If you have records of real lives and no rates, it can [estimate them](#estimating-from-records). If
your numbers are in different units of time, it can [convert them](#changing-the-unit-of-time).

## Getting started

Add the package to a program with `stet add PATH/TO/THIS/FOLDER local/risks`. Describe each cause by
a `Curve`, which has a rate for every age, and put the curves together as `Causes`. Their `total` is
the curve of the whole life.

```stet
import local/risks { Cause, Causes, Curve, Stretch }

fn main() {
  // Ages are in years, and rates in failures a year. The last stretch goes on forever.
  wear = Curve.of([Stretch { from: 0, rate: 0.01 }, Stretch { from: 5, rate: 0.2 }])
  pump = Causes.of([
    Cause { name: "wear", curve: wear },
    Cause { name: "surges", curve: Curve.constant(0.03) },
  ])

  Console.print(pump.total.chance_of_lasting(10).to_fixed(3))  // 0.259

  match pump.total.expected_remaining_life(3) {
    :finite(years) => Console.print("{years.to_fixed(1)} more years")  // 5.9 more years
    :unbounded => Console.print("it may never fail")
  }

  shares = pump.given_lasted(3).shares() else return
  for name, share in shares {
    Console.print("{name} {share.to_fixed(2)}")  // wear 0.82, and then surges 0.18
  }
}
```

**A rate isn't a chance.** It counts endings per unit of time among the lives that are left, and it
can be more than 1. If 30% of subscribers leave each month, the rate is -ln(1 - 0.3), or 0.3567.

[demo/main.stet](demo/main.stet) is a longer example, which asks whether an overhaul pays.

## Calls

No call changes the value that it's called on. One that can't give a right answer is
[refused](#rounding-and-refusals). In these tables, `a` and `b` are curves.

| Curves | What it gives |
|-|-|
| `Curve.of(stretches)` | A curve. The stretches have to begin at age 0, and be in order |
| `Curve.constant(rate)` | The same rate at every age |
| `a.plus(b)`, `Curve.sum(curves)` | The risks together |
| `a.scaled(factor)`, `a.scaled(factor, rounding)` | Every rate times the factor |
| `a.delayed(time)` | No risk for that long, and then `a` from its start |
| `a.spliced(age, b)` | `a` before that age, and `b` from it on. To start `b` afresh there, pass `b.delayed(age)` |
| `a.given_lasted(age)` | What's ahead of something that has lasted to that age, which becomes age 0 |
| `a.converted(old_units, new_units)`, `a.converted(old_units, new_units, rounding)` | The same risk in another unit of time |
| `a.rate_at(age)`, `a.final_rate()`, `a.stretches` | The rates. Neighboring stretches with the same rate are always joined |
| `a.chance_of_lasting(age)` | e^-area, where the area is that under the curve up to the age |
| `a.expected_life()`, `a.expected_remaining_life(age)` | `:finite(time)`, or `:unbounded` if the final rate is zero |

| Causes | What it gives |
|-|-|
| `Causes.of(list)` | Competing causes, whose names have to differ. It has `list`, `total` and `given_lasted(age)` |
| `causes.shares()`, `causes.shares(before: age)` | Each cause's share of the endings, ever or before that age. It's none if nothing can end |
| `causes.converted(old_units, new_units)`, `causes.converted(old_units, new_units, rounding)` | Each cause converted by itself. The `total` is their sum, so with rounding it can differ from the old total converted |

Shares are of the endings that happen, so they add up to 1 even if some lives never end. The chance
that one cause ends a life before an age is its share before that age, times
`1.0 - causes.total.chance_of_lasting(age)`. That difference can be off by 5e-15, so it has few
digits if an ending is very rare: a chance of 1e-12 comes out 0.2% low, and one of 1e-15 as 0.

| Tallies of records | What it gives |
|-|-|
| `Tally.of(names, starts, records)` | A tally. The names have to differ, and the bands have to begin at age 0 and be in order. The records can be in any order |
| `tally.names`, `tally.starts`, `tally.times`, `tally.endings(name)` | What it shows. The last three have an item for each band, and `endings` is none for a name that isn't listed. Tallies are `==` if they show the same |
| `tally.pooled(other)` | The tally of both their records. They need the same names in the same order, and the same bands |
| `tally.estimated()`, `tally.estimated(rounding)` | `Causes`, in the order named |
| `tally.converted(old_units, new_units)` | The same endings, with the bands and times in another unit |

## Numbers

Ages and rates are exact decimals, and counts are whole numbers.

| Type | Places | From 0 to about |
|-|-|-|
| `Age`, in any one unit of time | 6 | 9.2 trillion (`max_age`) |
| `Rate`, per that unit, and `Factor` | 12 | 9.2 million (`max_rate`) |
| `Count`, of lives | 0 | 9.2 quintillion (`max_count`) |

**Check outside input as you read it.** Passing a negative number as one of these types is a bug,
and panics at the call, or as the record is built. `Rate.of(try SignedRate.read(text))`,
`Age.of(try SignedAge.from_float(x, :half_even))` and `Count.of(n)` give none for one instead.

**Chances, lives and shares are F64s.** A chance's relative error is within 5e-15 + 2e-15 × area,
until it's under 1e-307 and a float has fewer digits. A life's is within 1e-13, and so is a share's,
down to a share of 1e-20. A rarer cause's is within 2e-12, until its share is under 1e-297, from
where it has fewer digits and at last is 0.

## Rounding and refusals

Scaling, estimating and converting can make a rate that needs more than 12 places. That's refused
unless you name a way to round, such as `:down`, `:up` or `:half_even`, as in
`a.scaled(0.35, :half_even)`. Even then, a rate above zero is never rounded to zero, since that
would take a risk away. Ages and times watched are never rounded at all.

A call that's refused fails with a `Problem`, which prints the reason. In this table, `age` is where
the stretch or band at fault begins, in the old unit if you were converting. `name` is the cause's,
or none if you were converting a curve by itself.

| Problem | What's wrong, and what to do |
|-|-|
| `:not_from_zero`, `:bands_not_from_zero` | There's no stretch or band from age 0, so begin with one |
| `:out_of_order(index)`, `:band_out_of_order(index)` | That stretch or band has to begin after the one before it |
| `:repeated_cause(name)` | Two causes have that name, so rename one |
| `:stops_before_it_begins(index)`, `:unlisted_cause(index)` | That's the first bad record. Mend its ages, or list its cause |
| `:different_causes`, `:different_bands` | The tallies can't be pooled, so make them with the same names and bands |
| `:unwatched_band(age)`, before any other problem with an estimate | No time was watched there. Add or pool records that cover the band, or join it to a neighbor |
| `:units_not_positive`, before any other problem with a change of unit | Give two numbers that are at least 1 |
| `:inexact_rate`, `:inexact_estimate(name, age)`, `:inexact_converted_rate(name, age)` | A rate needs more than 12 places, so name a way to round |
| `:scaled_to_zero(age)`, `:rounded_to_zero(name, age)`, `:converted_to_zero(name, age)` | A rate above zero would round to zero. Round `:up`, or better, use [a longer unit of time](#changing-the-unit-of-time) |
| `:inexact_age(age)`, `:inexact_time(age)` | An age or a time needs more than 6 places. Use a unit that divides the old one evenly, or [a longer one that fits](#changing-the-unit-of-time) |
| `:rate_too_large`, `:converted_rate_too_large(name, age)`, `:converted_total_too_large` | A rate or a total is over `max_rate`, so use a shorter unit |
| `:estimate_too_large(age)` | A band's rate or its total is over `max_rate`. Widen the band, or use a shorter unit |
| `:age_too_large`, `:time_too_large`, `:converted_age_too_large(age)`, `:converted_time_too_large(age)` | An age or a band's time is over `max_age`, so use a longer unit |
| `:count_too_large` | A cause has more than `max_count` endings in a band |

## Estimating from records

A record says from what age to what age a life was watched, and what ended it, if anything did. A
tally adds records up by band of age, and counts each life for just the time that it was watched.
A cause's estimated rate in a band is its endings there, divided by the time watched there.

```stet
import local/risks { Record, Tally }

fn main() {
  // The bands are up to age 2, and from then on.
  tally = Tally.of(["wear", "surge"], [0, 2], [
    Record { stopped: 1, cause: "surge" },
    Record { stopped: 4, cause: "wear", lives: 2 },  // This stands for two pumps.
    Record { stopped: 6 },                           // This one is still going,
    Record { began: 1, stopped: 4 },                 // and so is this, first seen at age 1.
  ])

  Console.print("{tally.times}")                    // [8.000000, 10.000000]
  Console.print("{tally.endings("wear") else []}")  // [0, 2]

  // Real records seldom divide exactly, so name a way to round.
  pump = tally.estimated(:half_even)
  Console.print(pump.total.chance_of_lasting(5).to_fixed(4))  // 0.4274

  shares = pump.shares() else return
  for name, share in shares {
    Console.print("{name} {share.to_fixed(4)}")  // wear 0.7788, and then surge 0.2212
  }
}
```

**Ages are taken as exact.** An ending on the edge between two bands belongs to the earlier one, and
one at age 0 to the first. Records can't show that an age was cut down, as when 5.7 is given as 5,
so no call warns of these two mistakes:
- With ages in completed years, a whole year's endings fall on each edge and count in the band
  before, and the last part of each life isn't counted as watched. With bands from 0, 1 and 5, true
  rates of 0.01, 0.01 and 0.2 are estimated as 0.02, 0.05 and 0.18.
- A life that's first watched on an edge, and is recorded as ending at that same age, counts in the
  band before, where it was never watched.

The remedy for both is to **add half a unit to each age that was cut down,** so that 5 becomes 5.5.
That goes for `began` too, and for a life that's still going. Leave an age that's exact as it is,
such as the 0 of a life that was watched from its start.

**If the last band has no endings, the expected life is unbounded.** That band goes on forever, and
its rates are estimated as zero, however little of it was watched. It usually means that too few old
lives were seen, and not that they last forever. You can:
- Tally again with the last band beginning earlier, so that it has some endings.
- Assume a rate for old age, as in `pump.total.spliced(age, Curve.constant(rate))`. For shares,
  splice each cause's curve, and pass them to `Causes.of`.
- Ask only about ages that were watched, with `chance_of_lasting(age)` and `shares(before: age)`.

## Changing the unit of time

`converted(old_units, new_units)` puts a curve, causes or a tally into another unit, where so many
old units make so many new ones. Months to years is `(12, 1)`, years to months is `(1, 12)`, and
days to years is `(1461, 4)`. Nothing records which unit a curve or a tally is in, so convert before
you add or pool.

```stet
import local/risks { Record, Tally }

fn main() {
  // One site keeps its records in months, and the other in years.
  north = Tally.of(["wear", "surge"], [0, 24], [
    Record { stopped: 7, cause: "surge" },
    Record { stopped: 41, cause: "wear" },
  ])

  south = Tally.of(["wear", "surge"], [0, 2], [
    Record { stopped: 4, cause: "wear", lives: 2 },
    Record { stopped: 6 },
  ])

  // 1 year makes 12 months.
  both = north.pooled(south.converted(1, 12))
  Console.print("{both.times}")                    // [103.000000, 113.000000]
  Console.print("{both.endings("wear") else []}")  // [0, 3]

  // The estimate is by the month, and 12 months make 1 year.
  pump = both.estimated(:half_even).converted(12, 1)
  Console.print(pump.total.chance_of_lasting(5).to_fixed(4))  // 0.3046
}
```

**Pool in the shorter unit,** since ages and times aren't rounded. Here `north.converted(12, 1)` is
refused, because 31 months are 2.58333… years. If neither unit divides the other, use one that
divides both, such as quarter days for days and years.

**A longer unit will do if every age and time watched still has at most 6 places in it.** When
they're whole numbers, 10, 100 or 1,000 old units always do. So if a rate by the hour would round to
zero, days may be refused, since 1 hour is 0.041666… days, but thousands of hours, which is
`converted(1000, 1)`, will work. Prefer that to rounding `:up`, which can make so small a rate
several times too high.

**Rounding into a short unit changes chances and lives,** and most where a rate is left with few
digits. A rate of 0.0001 a year rounds to 0.000000000003 a second, which is 5% low.

## Speed

`rate_at` and `chance_of_lasting` are binary searches, and the other calls on a curve or two take
linear time. `Curve.sum`, `Causes.of`, `causes.converted` and `shares` take n log n, for n stretches
in all. With a million stretches, each call takes under a second, however they're shared among the
causes. That's in an optimized build, on a server core with nothing else to do. The slowest is
`shares` for many causes with unrelated breakpoints, at 0.3 to 0.8 seconds.

`Tally.of` makes a few binary searches of the bands for each record, and no call's time grows as
records times bands, or as causes times bands. With a million records in ten thousand bands, each
call takes under a second.

## What's proved

A proof covers every input, and not just those that a test tries.

**Curves**
- The chance of lasting is 1 at age 0, stays between 0 and 1, and never rises with age. That's
  proved of the very floats that are returned, rounding included. It's worked out from the exact
  area under the curve. How close it is to e^-area is only tested.
- Making, adding, delaying, splicing and conditioning a curve, and scaling one without rounding,
  give exactly the right rate at every age. They're refused only for stretches that are out of order
  or don't begin at 0, or for a number that doesn't fit its type.
- Scaling with rounding gives the exact product at every age, rounded in the way that you name,
  which is off by less than 1e-12. It's refused exactly when a rounded rate is too large, or a
  product above zero would round to zero.
- After scaling by a factor above zero, a rate is zero at exactly the ages where it was zero
  before, so whether the expected life is unbounded doesn't change. A factor of zero gives zero at
  every age.
- Curves add up to the same curve in any order or grouping. If one order is refused, all are.
- Curves with the same rate at every age have the same breakpoints, and are `==`.
- The expected life is unbounded exactly when the final rate is zero.
- The remaining life at an age is the expected life of the curve conditioned on that age, and at age
  0 it's the expected life, to the last digit. The number itself is only tested.

**Causes**
- `Causes.of` accepts a list exactly when its names differ, byte for byte, and its total rate fits
  at every age. The `total` is the sum of the causes' rates, also after conditioning.
- `shares` gives none exactly when that total is zero at every age that's asked about. Otherwise
  every cause is listed, in the order given, and one whose rate is zero at all those ages never gets
  a share above 0. The other shares' sizes are only tested.

**Tallies and estimates**
- A tally shows exactly the time watched and each cause's endings in each band. Over all the bands,
  those add up to the records' own, so every moment and every ending is counted once.
- A tally is refused exactly when its names, its bands or a record are wrong, or a band's time or
  count doesn't fit. Pooling is refused exactly when names or bands differ, or a total doesn't fit.
- Reordering the records, splitting one's lives into two groups, or cutting one into two spells
  gives an equal tally. Pooling two tallies gives the tally of all their records. If one way is
  refused, so is the other.
- At every age, a cause's estimated rate is that band's endings over its time, exactly or rounded
  once in the way that you name. It's zero exactly where the cause ended no life in the band. Every
  cause is listed, in the order named.
- Estimating is refused exactly when a band wasn't watched, a rate needs rounding and no way is
  named, a rate above zero would round to zero, or a band's total rate doesn't fit. If a band wasn't
  watched, the first such band is what's reported.

**Changes of unit**
- A converted curve or cause has, at every moment, the rate that it had then, in the new unit:
  exactly, or rounded once in the way that you name. Causes keep their names and order, and their
  total is the sum of the converted rates. A converted tally has exactly the converted bands and
  times, and the same names and endings.
- A change of unit is refused exactly when:
  - either of the two numbers is less than 1,
  - an age or a time watched would need more than 6 places, even if you name a way to round,
  - a rate would need more than 12 places, and you name no way to round,
  - a rate above zero would round to zero, or
  - an age, a time, a rate or the causes' total rate would be too large.
- Only the ratio of the two numbers matters, to the result and to whether it's refused. Two equal
  numbers above zero change nothing, and are never refused.
- Changing the unit never changes whether the expected life is unbounded, for a curve, a cause or
  the causes' total.
- A curve that's converted without rounding has the same chance of lasting to each moment, to the
  last digit.

**Refusals**
- A refusal names a problem that the input has, though it may have others too. An index is that of
  the first stretch or band that's out of order, or of the first bad record. A refusal to scale is
  for the first stretch that has a problem.

## What's only tested

Tests check these on chosen or drawn inputs, and no proof covers them:
- How close the chances, expected lives and shares are to their true values. The bounds above are
  tested against [the textbook formulas in big integers](tests/reference.tests), on drawn curves
  that mix rates and ages of every size. There are also known answers, a slow numerical integral,
  and lives and shares over a million breakpoints.
- That shares lie between 0 and 1, that they add up to 1, to within rounding, and that they don't
  depend on the order of the causes.
- That a life or a share is never NaN, so that a cause which wasn't at work gets exactly 0.
- Which problem an estimate reports, if every band was watched and it has several.
- Which problem a change of unit reports, if it has several, and that only the ratio decides it.
- That a change of unit without rounding is undone by the opposite one.
- The words of each problem, and that the longer units which a refusal suggests do work.
- That no call's time grows much faster than its input, for one cause or half a million, and for
  one band or a million.
- That each call takes under a second for a million stretches. That needs a quiet machine, so
  [the script](slow/stated_times.stet) is run by hand.
