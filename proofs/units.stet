// Lemmas about changes of unit.

part of risks

// Exact breakpoints keep their order, and each age stays in the stretch that it was in.
proof fn stretches_give_every_rate(
  change: UnitChange,
  curve: Curve,
  stretches: [Stretch],
  rounding: Round?,
) {
  require stretches.size == curve.stretches.size,
    every index, stretch in curve.stretches {
      stretches[index].from * change.old_units == stretch.from * change.new_units
        and stretches[index].rate.units == change.new_rate(stretch.rate, rounding)
    }

  claim is_in_order(stretches)
  claim every age: Age {
    rate_in(stretches, age).units == change.new_rate_at(curve, age, rounding)
  } by {
    spec old_age = SignedAge.units(age.units * change.old_units / change.new_units)
    spec index = curve.index_at(min(old_age, max_age))
    prove covers(stretches, index, age)
  }
}

spec fn UnitChange.is_exact(self, after: [Stretch], before: [Stretch]) -> Bool {
  after.size == before.size and every index, stretch in before {
    after[index].from * @old_units == stretch.from * @new_units
      and after[index].rate * @new_units == stretch.rate * @old_units
  }
}

// Without rounding, rates that differed still do, and the area up to each moment is the same.
proof fn exact_change_keeps_hazards(change: UnitChange, after: [Stretch], curve: Curve) {
  require change.is_exact(after, curve.stretches)
  claim has_no_repeats(after) and change.has_same_hazards(after, curve.stretches)

  prove every age: Age {
    every new_age: Age {
      if new_age * change.old_units == age * change.new_units {
        hazard_in(after, new_age) == hazard_in(curve.stretches, age)
      }
    }
  } by {
    same_area(change, after, curve.stretches, new_age, age)
  }
}

// Each stretch gets as much shorter as its rate gets higher.
proof fn same_area(
  change: UnitChange,
  after: [Stretch],
  before: [Stretch],
  new_age: Age,
  age: Age,
) {
  require change.is_exact(after, before), new_age * change.old_units == age * change.new_units
  claim hazard_in(after, new_age) == hazard_in(before, age)

  if before.size > 0 {
    last = before.size - 1
    same_area(
      change,
      after[..last],
      before[..last],
      min(new_age, after[last].from),
      min(age, before[last].from),
    )

    new_length = max(new_age.units - after[last].from.units, 0)
    length = max(age.units - before[last].from.units, 0)

    // A length converts just as an age does.
    prove new_length * change.old_units == length * change.new_units

    // The ratio cancels in a rate times a length.
    prove after[last].rate.units * new_length == before[last].rate.units * length
  }
}

proof fn total_of_converted(
  change: UnitChange,
  before: [Cause],
  after: [Cause],
  age: Age,
  rounding: Round?,
) {
  require after.size == before.size,
    every index, cause in before {
      rate_in(after[index].curve.stretches, age).units
        == change.new_rate_at(cause.curve, age, rounding)
    }

  claim total_rate(curves_of(after), age).units == change.total_at(before, age, rounding)
}

// A total is zero just where every rate in it is.
proof fn same_zeros_same_total(before: [Curve], after: [Curve], age: Age) {
  require after.size == before.size,
    every index, curve in before {
      (rate_in(after[index].stretches, age) == 0) == (rate_in(curve.stretches, age) == 0)
    }

  claim (total_rate(after, age) == 0) == (total_rate(before, age) == 0)
}

// With two equal numbers, the total is what it was, so it fits.
pub proof fn equal_units_keep_the_total(causes: Causes, units: Int, rounding: Round?) {
  require units >= 1

  spec change = UnitChange { old_units: units, new_units: units }

  claim every age: Age {
    change.total_at(causes.list, age, rounding) == rate_in(causes.total.stretches, age).units
  } by {
    // Each cause converts to itself.
    total_of_converted(change, causes.list, causes.list, age, rounding)
  }
}

// Equal fractions round alike.
proof fn same_fraction_same_quotient(a: Int, b: Units, c: Int, d: Units, rounding: Round?) {
  require a >= 0, c >= 0, a * d == b * c
  claim a / b == c / d and (a % b == 0) == (c % d == 0)
  claim divided(a, b, rounding) == divided(c, d, rounding)

  prove a % b * d == c % d * b
}

// Whether `a` to `b` and `c` to `d` are one ratio.
pub spec fn is_same_ratio(a: Int, b: Int, c: Int, d: Int) -> Bool {
  a >= 1 and b >= 1 and c >= 1 and d >= 1 and a * d == b * c
}

// Two ways to write one ratio convert every age and rate alike.
pub proof fn same_ratio_same_numbers(a: Int, b: Int, c: Int, d: Int, rounding: Round?) {
  require is_same_ratio(a, b, c, d)

  spec one = UnitChange { old_units: a, new_units: b }
  spec other = UnitChange { old_units: c, new_units: d }

  claim every age: Age {
    one.converts_age(age) == other.converts_age(age)
      and age.units * b / a == age.units * d / c
      and age.units * a / b == age.units * c / d
  } by {
    same_fraction_same_quotient(age.units * b, a, age.units * d, c, none)
    same_fraction_same_quotient(age.units * a, b, age.units * c, d, none)
  }

  claim every rate: Rate {
    one.converts_rate(rate, rounding) == other.converts_rate(rate, rounding)
      and one.new_rate(rate, rounding) == other.new_rate(rate, rounding)
  } by {
    same_fraction_same_quotient(rate.units * a, b, rate.units * c, d, rounding)
  }
}
