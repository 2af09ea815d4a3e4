// Lemmas about changes of unit.

part of risks

// Exact breakpoints keep their order, and each age stays in the stretch that it was in.
proof fn stretches_give_every_rate(
  change: UnitChange,
  curve: Curve,
  stretches: [Stretch],
  rounding: Round?,
) {
  require stretches.size == curve.stretches.size,
    every index, stretch in curve.stretches {
      stretches[index].from * change.old_units == stretch.from * change.new_units
        and stretches[index].rate.units == change.new_rate(stretch.rate, rounding)
    }

  claim is_in_order(stretches)
  claim every age: Age {
    rate_in(stretches, age).units == change.new_rate_at(curve, age, rounding)
  } by {
    spec old_age = SignedAge.units(age.units * change.old_units / change.new_units)
    spec index = curve.index_at(min(old_age, max_age))
    prove covers(curve.stretches, index, old_age)
    prove covers(stretches, index, age)
  }
}

proof fn total_of_converted(
  change: UnitChange,
  before: [Cause],
  after: [Cause],
  age: Age,
  rounding: Round?,
) {
  require after.size == before.size,
    every index, cause in before {
      rate_in(after[index].curve.stretches, age).units
        == change.new_rate_at(cause.curve, age, rounding)
    }

  claim total_rate(curves_of(after), age).units == change.total_at(before, age, rounding)
}
