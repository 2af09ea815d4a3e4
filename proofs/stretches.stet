// Lemmas about lists of stretches.

part of risks

// The rate at an age is that of the stretch that covers it.
proof fn rate_of_covering(stretches: [Stretch], index: Int, age: SignedAge) {
  about covers(stretches, index, age)

  require is_in_order(stretches), covers(stretches, index, age)

  claim rate_in(stretches, age) == stretches[index].rate

  if index + 1 < stretches.size {
    rate_of_covering(stretches[..stretches.size - 1], index, age)
  }
}

// Curves that agree at every age have the same breakpoints.
pub proof fn same_rates_are_same_curve(a: Curve, b: Curve) {
  require every age: Age { a.rate_at(age) == b.rate_at(age) }
  claim a == b

  same_start(a.stretches, b.stretches, a.stretches.size + b.stretches.size)
}

// Two such lists agree on their first `count` places, including whether they have them.
proof fn same_start(a: [Stretch], b: [Stretch], count: Int) {
  decreases count
  require count >= 0, is_in_order(a), is_in_order(b), has_no_repeats(a), has_no_repeats(b)
  require every age: Age { rate_in(a, age) == rate_in(b, age) }
  claim min(count, a.size) == min(count, b.size)
  claim every index in 0..min(count, a.size) { a[index] == b[index] }

  if count > 0 {
    index = count - 1
    same_start(a, b, index)
    if index < a.size { has_same_next(a, b, index) }
    if index < b.size { has_same_next(b, a, index) }
  }
}

// Where `a` changes its rate, `b` has to have changed its own.
proof fn has_same_next(a: [Stretch], b: [Stretch], index: Int) {
  require is_in_order(a), is_in_order(b), has_no_repeats(a), 0 <= index < a.size, index <= b.size
  require every age: Age { rate_in(a, age) == rate_in(b, age) }
  require index == 0 or a[index - 1] == b[index - 1]
  claim index < b.size and b[index].from <= a[index].from
  claim if b[index].from == a[index].from { b[index].rate == a[index].rate }

  age = a[index].from
  rate_of_covering(a, index, age)
}

// Causes with the same names and the same rates at every age are equal.
pub proof fn same_rates_are_same_causes(a: Causes, b: Causes) {
  require a.list.size == b.list.size,
    every index, cause in a.list {
      cause.name == b.list[index].name and every age: Age {
        rate_in(cause.curve.stretches, age) == rate_in(b.list[index].curve.stretches, age)
      }
    }

  claim a == b

  prove every index, cause in a.list { cause.curve == b.list[index].curve } by {
    same_rates_are_same_curve(cause.curve, b.list[index].curve)
  }

  same_rates_are_same_curve(a.total, b.total)
}

// If each curve has at one age the rate that its counterpart has at another, so do their totals.
proof fn shifted_total(before: [Curve], after: [Curve], age: SignedAge, more: SignedAge) {
  require before.size == after.size
  require every index, curve in before {
    rate_in(after[index].stretches, more) == rate_in(curve.stretches, age)
  }

  claim total_rate(after, more) == total_rate(before, age)
}
