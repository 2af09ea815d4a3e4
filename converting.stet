// Changes the unit of time. In each call, `old_units` of the old unit make `new_units` of the new
// one, so months to years is 12 and 1.

part of risks

// The same risk in another unit. If a rate needs more places than it has, that's refused, unless
// you say how to round it. An age is never rounded.
pub fn Curve.converted(self, old_units: Int, new_units: Int, rounding: Round? = none) -> Curve
    fails Problem {
  claim (fails :units_not_positive) == (old_units < 1 or new_units < 1)
  claim if unit_change(old_units, new_units) is some(change) {
    succeeds == change.converts_curve(self, rounding)
      and (if succeeds { change.is_converted(result, self, rounding) })
      and (if fails problem { change.curve_has_problem(self, none, problem, rounding) })
  }

  // The expected life is unbounded in both units or in neither.
  claim if succeeds { (result.final_rate() == 0) == (@final_rate() == 0) }

  // Without rounding, a moment is just as likely to be reached, whichever unit it's given in.
  claim if succeeds and rounding is none {
    every age: Age {
      every new_age: Age {
        if new_age * old_units == age * new_units {
          result.chance_of_lasting(new_age) == @chance_of_lasting(age)
        }
      }
    }
  }

  UnitChange.of(old_units, new_units).curve(self, none, rounding)
}

// Converts each cause by itself, and adds them up afresh. With rounding, that total can differ from
// `total.converted(…)`.
pub fn Causes.converted(self, old_units: Int, new_units: Int, rounding: Round? = none) -> Causes
    fails Problem {
  claim (fails :units_not_positive) == (old_units < 1 or new_units < 1)
  claim if unit_change(old_units, new_units) is some(change) {
    succeeds
      == (change.total_fits(@list, rounding)
        and every cause in @list { change.converts_curve(cause.curve, rounding) })
  }

  claim if succeeds and unit_change(old_units, new_units) is some(change) {
    result.list.size == @list.size and every index, cause in @list {
      result.list[index].name == cause.name
        and change.is_converted(result.list[index].curve, cause.curve, rounding)
    }
  }

  claim if fails problem and unit_change(old_units, new_units) is some(change) {
    (problem is :converted_total_too_large and not change.total_fits(@list, rounding))
      or any cause in @list {
        change.curve_has_problem(cause.curve, cause.name, problem, rounding)
      }
  }

  claim if succeeds {
    (result.total.final_rate() == 0) == (@total.final_rate() == 0) and every index, cause in @list {
      (result.list[index].curve.final_rate() == 0) == (cause.curve.final_rate() == 0)
    }
  }

  change = UnitChange.of(old_units, new_units)
  var list = List<Cause>()
  for index, cause in @list {
    invariant list.size == index and every done in 0..index {
      list[done].name == @list[done].name
        and change.converts_curve(@list[done].curve, rounding)
        and change.is_converted(list[done].curve, @list[done].curve, rounding)
    }

    list.push(Cause { name: cause.name, curve: change.curve(cause.curve, cause.name, rounding) })
  }

  prove every age: Age {
    total_rate(curves_of(list), age).units == change.total_at(@list, age, rounding)
  } by {
    total_of_converted(change, @list, list, age, rounding)
  }

  proof same_zeros_same_total(curves_of(@list), curves_of(list), max_age)
  Causes.of(list) catch :rate_too_large { fail :converted_total_too_large }
}

// The same endings, with the bands and the times watched in another unit. Neither is ever rounded.
pub fn Tally.converted(self, old_units: Int, new_units: Int) -> Tally fails Problem {
  claim (fails :units_not_positive) == (old_units < 1 or new_units < 1)
  claim if unit_change(old_units, new_units) is some(change) {
    succeeds == every band, start in @starts {
      change.converts_age(start) and change.converts_age(@times[band])
    }
  }

  claim if succeeds {
    result.names == @names
      and result.starts.size == @starts.size
      and every band in 0..@starts.size {
        result.starts[band] * old_units == @starts[band] * new_units
          and result.times[band] * old_units == @times[band] * new_units
          and every name in @names { result.count(name, band) == @count(name, band) }
      }
  }

  claim if fails problem and unit_change(old_units, new_units) is some(change) {
    any band, start in @starts { change.band_has_problem(start, @times[band], problem) }
  }

  change = UnitChange.of(old_units, new_units)
  starts = @starts.map(start => change.age(start))
  times = List.filled_by(@times.size, band => change.time(@times[band], @starts[band]))
  Tally { names: @names, starts, times, ended_by: @ended_by }
}

type Units = Int where it >= 1
type UnitChange { old_units: Units, new_units: Units }

fn UnitChange.of(old_units: Int, new_units: Int) -> UnitChange fails Problem {
  if old_units < 1 or new_units < 1 { fail :units_not_positive }
  UnitChange { old_units, new_units }
}

// `name` is the cause that a refusal reports.
fn UnitChange.curve(self, curve: Curve, name: Str?, rounding: Round?) -> Curve fails Problem {
  claim succeeds == @converts_curve(curve, rounding)
  claim if succeeds { @is_converted(result, curve, rounding) }
  claim if succeeds { (result.final_rate() == 0) == (curve.final_rate() == 0) }
  claim if succeeds and rounding is none { @has_same_hazards(result.stretches, curve.stretches) }
  claim if fails problem { @curve_has_problem(curve, name, problem, rounding) }

  var stretches = List<Stretch>()
  for index, stretch in curve.stretches {
    invariant stretches.size == index and every done in 0..index {
      @converts_age(curve.stretches[done].from)
        and @converts_rate(curve.stretches[done].rate, rounding)
    }

    invariant every done in 0..index {
      stretches[done].from * @old_units == curve.stretches[done].from * @new_units
        and stretches[done].rate.units == @new_rate(curve.stretches[done].rate, rounding)
    }

    stretches.push(Stretch { from: @age(stretch.from), rate: @rate(stretch, name, rounding) })
  }

  proof stretches_give_every_rate(self, curve, stretches, rounding)
  prove if rounding is none {
    has_no_repeats(stretches) and @has_same_hazards(stretches, curve.stretches)
  } by {
    exact_change_keeps_hazards(self, stretches, curve)
  }

  joined(stretches)
}

fn UnitChange.age(self, age: Age) -> Age fails Problem {
  claim succeeds == @converts_age(age)
  claim if succeeds { result * @old_units == age * @new_units }
  claim if fails problem { @age_has_problem(age, problem) }

  @length(age) catch flaw {
    match flaw {
      :too_large => fail :converted_age_too_large(age)
      :inexact => fail :inexact_age(age)
      :rounds_to_zero => never
    }
  }
}

// The time watched in the band that begins at `from`.
fn UnitChange.time(self, time: Age, from: Age) -> Age fails Problem {
  @length(time) catch flaw {
    match flaw {
      :too_large => fail :converted_time_too_large(from)
      :inexact => fail :inexact_time(from)
      :rounds_to_zero => never
    }
  }
}

// An age or a time. Rounding one would move a breakpoint or a band's edge, perhaps onto the next
// one, or change how long the lives were watched.
fn UnitChange.length(self, length: Age) -> Age fails QuotientFlaw {
  SignedAge.units(divide_exactly(i128(length.units) * @new_units, @old_units))
}

fn UnitChange.rate(self, stretch: Stretch, name: Str?, rounding: Round?) -> Rate fails Problem {
  claim succeeds == @converts_rate(stretch.rate, rounding)
  claim if succeeds { result.units == @new_rate(stretch.rate, rounding) }
  claim if fails problem { @stretch_has_problem(stretch, name, problem, rounding) }

  from = stretch.from
  divide_to_rate(i128(stretch.rate.units) * @old_units, @new_units, rounding) catch flaw {
    match flaw {
      :too_large => fail :converted_rate_too_large(name, from)
      :inexact => fail :inexact_converted_rate(name, from)
      :rounds_to_zero => fail :converted_to_zero(name, from)
    }
  }
}

// The claims are written in terms of these definitions.

spec fn unit_change(old_units: Int, new_units: Int) -> UnitChange? {
  UnitChange { old_units: try Units.of(old_units), new_units: try Units.of(new_units) }
}

// A rate in the new unit, in 10^-12ths. It's rounded down if no way is named.
spec fn UnitChange.new_rate(self, rate: SignedRate, rounding: Round?) -> Int {
  divided(rate.units * @old_units, @new_units, rounding)
}

// The converted rate at an age in the new unit. In the old unit, that age may lie between two
// millionths, where the earlier one's rate holds.
spec fn UnitChange.new_rate_at(self, curve: Curve, age: Age, rounding: Round?) -> Int {
  old_age = SignedAge.units(age.units * @old_units / @new_units)
  @new_rate(rate_in(curve.stretches, old_age), rounding)
}

spec fn UnitChange.is_converted(self, after: Curve, before: Curve, rounding: Round?) -> Bool {
  every age: Age {
    rate_in(after.stretches, age).units == @new_rate_at(before, age, rounding)
  }
}

spec fn UnitChange.has_same_hazards(self, after: [Stretch], before: [Stretch]) -> Bool {
  every age: Age {
    every new_age: Age {
      new_age * @old_units != age * @new_units
        or hazard_in(after, new_age) == hazard_in(before, age)
    }
  }
}

spec fn UnitChange.total_at(self, list: [Cause], age: Age, rounding: Round?) -> Int {
  list.sum(cause => @new_rate_at(cause.curve, age, rounding))
}

spec fn UnitChange.total_fits(self, list: [Cause], rounding: Round?) -> Bool {
  every age: Age { @total_at(list, age, rounding) <= max_rate.units }
}

spec fn UnitChange.age_is_exact(self, age: Age) -> Bool { age.units * @new_units % @old_units == 0 }

spec fn UnitChange.age_fits(self, age: Age) -> Bool {
  age.units * @new_units / @old_units <= max_age.units
}

spec fn UnitChange.converts_age(self, age: Age) -> Bool { @age_is_exact(age) and @age_fits(age) }

spec fn UnitChange.converts_rate(self, rate: Rate, rounding: Round?) -> Bool {
  divides_to_rate(rate.units * @old_units, @new_units, rounding)
}

spec fn UnitChange.converts_curve(self, curve: Curve, rounding: Round?) -> Bool {
  every stretch in curve.stretches {
    @converts_age(stretch.from) and @converts_rate(stretch.rate, rounding)
  }
}

// These say whether a refusal is true of something.

spec fn UnitChange.age_has_problem(self, age: Age, problem: Problem) -> Bool {
  match problem {
    :inexact_age(at) => at == age and not @age_is_exact(age)
    :converted_age_too_large(at) => at == age and not @age_fits(age)
    else => false
  }
}

spec fn UnitChange.band_has_problem(self, start: Age, time: Age, problem: Problem) -> Bool {
  match problem {
    :inexact_time(from) => from == start and not @age_is_exact(time)
    :converted_time_too_large(from) => from == start and not @age_fits(time)
    else => @age_has_problem(start, problem)
  }
}

spec fn UnitChange.rate_has_flaw(self, rate: Rate, rounding: Round?, flaw: QuotientFlaw) -> Bool {
  has_flaw(rate.units * @old_units, @new_units, rounding, flaw)
}

spec fn UnitChange.stretch_has_problem(
  self,
  stretch: Stretch,
  name: Str?,
  problem: Problem,
  rounding: Round?,
) -> Bool {
  Stretch { from, rate } = stretch
  match problem {
    :inexact_converted_rate(cause, at) =>
      cause == name and at == from and @rate_has_flaw(rate, rounding, :inexact)
    :converted_to_zero(cause, at) =>
      cause == name and at == from and @rate_has_flaw(rate, rounding, :rounds_to_zero)
    :converted_rate_too_large(cause, at) =>
      cause == name and at == from and @rate_has_flaw(rate, rounding, :too_large)
    else => @age_has_problem(from, problem)
  }
}

spec fn UnitChange.curve_has_problem(
  self,
  curve: Curve,
  name: Str?,
  problem: Problem,
  rounding: Round?,
) -> Bool {
  any stretch in curve.stretches { @stretch_has_problem(stretch, name, problem, rounding) }
}
