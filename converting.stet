// Changes the unit of time. In each call, `old_units` of the old unit make `new_units` of the new
// one, so months to years is 12 and 1.

part of risks

// The same risk in another unit. If a rate needs more places than it has, that's refused, unless
// you say how to round it. An age is never rounded.
pub fn Curve.converted(self, old_units: Int, new_units: Int, rounding: Round? = none) -> Curve
    fails Problem {
  UnitChange.of(old_units, new_units).curve(self, none, rounding)
}

// Converts each cause by itself, and adds them up afresh. With rounding, that total can differ from
// `total.converted(…)`.
pub fn Causes.converted(self, old_units: Int, new_units: Int, rounding: Round? = none) -> Causes
    fails Problem {
  change = UnitChange.of(old_units, new_units)
  var list = List<Cause>()
  for cause in @list {
    list.push(Cause { name: cause.name, curve: change.curve(cause.curve, cause.name, rounding) })
  }

  Causes.of(list) catch :rate_too_large { fail :converted_total_too_large }
}

// The same endings, with the bands and the times watched in another unit. Neither is ever rounded.
pub fn Tally.converted(self, old_units: Int, new_units: Int) -> Tally fails Problem {
  change = UnitChange.of(old_units, new_units)
  starts = @starts.map(start => change.age(start))
  times = List.filled_by(@times.size, band => change.time(@times[band], @starts[band]))
  Tally { names: @names, starts, times, ended_by: @ended_by }
}

type Units = Int where it >= 1
type UnitChange { old_units: Units, new_units: Units }

fn UnitChange.of(old_units: Int, new_units: Int) -> UnitChange fails Problem {
  if old_units < 1 or new_units < 1 { fail :units_not_positive }
  UnitChange { old_units, new_units }
}

// `name` is the cause that a refusal reports.
fn UnitChange.curve(self, curve: Curve, name: Str?, rounding: Round?) -> Curve fails Problem {
  var stretches = List<Stretch>()
  for stretch in curve.stretches {
    stretches.push(Stretch { from: @age(stretch.from), rate: @rate(stretch, name, rounding) })
  }

  joined(stretches)
}

// Rounding an age would move a breakpoint or a band's edge, perhaps onto the next one.
fn UnitChange.age(self, age: Age) -> Age fails Problem {
  product = i128(age.units) * @new_units
  units = Int.of(product / @old_units) else fail :converted_age_too_large(age)
  if product % @old_units != 0 { fail :inexact_age(age) }
  SignedAge.units(units)
}

// The time watched in the band that begins at `from`.
fn UnitChange.time(self, time: Age, from: Age) -> Age fails Problem {
  @age(time) catch problem {
    if problem is :inexact_age(_) { fail :inexact_time(from) }
    fail :converted_time_too_large(from)
  }
}

fn UnitChange.rate(self, stretch: Stretch, name: Str?, rounding: Round?) -> Rate fails Problem {
  from = stretch.from
  product = i128(stretch.rate.units) * @old_units
  rounded_units = product.div_round(@new_units, rounding else :down) else never
  units = Int.of(rounded_units) else fail :converted_rate_too_large(name, from)
  if rounding is none and product % @new_units != 0 { fail :inexact_converted_rate(name, from) }

  // A rate of zero would take a risk away, and could make the expected life unbounded.
  if units == 0 and stretch.rate > 0 { fail :converted_to_zero(name, from) }

  SignedRate.units(units)
}
