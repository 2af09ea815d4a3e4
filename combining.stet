// Adds and scales the rates of curves.

part of risks

// The curve of a life that either risk can end.
pub fn Curve.plus(self, other: Curve) -> Curve fails Problem {
  spec ours = @stretches
  spec theirs = other.stretches

  claim terminates
  claim succeeds == every age: Age { rate_in(ours, age) + rate_in(theirs, age) <= max_rate }
  claim if fails { fails :rate_too_large }
  claim if succeeds {
    every age: Age {
      rate_in(result.stretches, age) == rate_in(ours, age) + rate_in(theirs, age)
    }
  }

  var sums = List<Stretch>(), left = 0, right = 0, from: Age = 0
  loop {
    invariant covers(ours, left, from) and covers(theirs, right, from)

    invariant every age: Age {
      if age < from {
        rate_in(sums, age) == rate_in(ours, age) + rate_in(theirs, age)
      }
    }

    decreases ours.size - left + theirs.size - right

    rate = @stretches[left].rate.checked_add(other.stretches[right].rate) else fail :rate_too_large
    sums.push(Stretch { from, rate })

    our_end = @end_of(left)
    their_end = other.end_of(right)
    next = earlier(our_end, their_end)
    prove every age: Age {
      if from <= age and is_before(age, next) {
        covers(ours, left, age) and covers(theirs, right, age)
      }
    }

    from = next else return joined(sums)
    if our_end == next { left += 1 }
    if their_end == next { right += 1 }
  }
}

// The curve of a life that any of the risks can end. With none of them, its rate is always zero.
pub fn Curve.sum(curves: [Curve]) -> Curve fails Problem {
  claim succeeds == every age: Age { total_rate(curves, age) <= max_rate }
  claim if fails { fails :rate_too_large }
  claim if succeeds {
    every age: Age { rate_in(result.stretches, age) == total_rate(curves, age) }
  }

  decreases curves.size

  if curves.is_empty() { return Curve.constant(0) }
  if curves.size == 1 { return curves[0] }

  // Adding by halves copies each breakpoint a few times, and not once for every curve.
  half = curves.size / 2
  Curve.sum(curves[..half]).plus(Curve.sum(curves[half..]))
}

// Multiplies every rate by a factor. If a product needs more places than a rate has, that's
// refused, unless you say how to round it. One that's above zero is never rounded to zero.
pub fn Curve.scaled(self, factor: Factor, rounding: Round? = none) -> Curve fails Problem {
  spec first_at_fault =
    @stretches.first_where(stretch => not scales(stretch.rate, factor, rounding))

  claim succeeds == (first_at_fault is none)
  claim if succeeds {
    every age: Age {
      is_scaled(rate_in(result.stretches, age), rate_in(@stretches, age), factor, rounding)
    }
  }

  claim if fails problem {
    first_at_fault is some(stretch) and has_scaling_problem(stretch, factor, problem, rounding)
  }

  // Only a factor of zero takes a risk away, and no factor makes one.
  claim if succeeds {
    every age: Age {
      (rate_in(result.stretches, age) == 0) == (factor == 0 or rate_in(@stretches, age) == 0)
    }
  }

  // So no other factor changes whether the expected life is unbounded.
  claim if succeeds and factor > 0 { (result.final_rate() == 0) == (@final_rate() == 0) }

  products =
    @stretches.map(stretch => Stretch { ..stretch, rate: scaled_rate(stretch, factor, rounding) })
  prove every age: Age { covers(products, @index_at(age), age) }
  joined(products)
}

fn scaled_rate(stretch: Stretch, factor: Factor, rounding: Round?) -> Rate fails Problem {
  claim succeeds == scales(stretch.rate, factor, rounding)
  claim if succeeds { is_scaled(result, stretch.rate, factor, rounding) }
  claim if fails problem { has_scaling_problem(stretch, factor, problem, rounding) }

  divide_to_rate(i128(stretch.rate.units) * factor.units, units_in_one, rounding) catch flaw {
    match flaw {
      :too_large => fail :rate_too_large
      :inexact => fail :inexact_rate
      :rounds_to_zero => fail :scaled_to_zero(stretch.from)
    }
  }
}

const units_in_one = SignedFactor(1).units

// The claims are written in terms of these definitions.

// Whether a rate times a factor makes a rate.
pub spec fn scales(rate: SignedRate, factor: Factor, rounding: Round?) -> Bool {
  divides_to_rate(rate.units * factor.units, 1_000_000_000_000, rounding)
}

// Whether `after` is `before` times a factor: exactly, or rounded once in the way that's named.
pub spec fn is_scaled(
  after: SignedRate,
  before: SignedRate,
  factor: Factor,
  rounding: Round?,
) -> Bool {
  product = before.units * factor.units
  if rounding is none {
    after.units * 1_000_000_000_000 == product
  } else {
    after.units == divided(product, 1_000_000_000_000, rounding)
  }
}

// However it's rounded, a rate is off by less than one in its last place. So a product that needs
// no rounding gets none.
pub proof fn rounding_is_slight(after: SignedRate, before: Rate, factor: Factor, rounding: Round?) {
  require is_scaled(after, before, factor, rounding)
  claim (after.units * 1_000_000_000_000 - before.units * factor.units).abs() < 1_000_000_000_000
}

// Whether a refusal to scale is true of a stretch.
spec fn has_scaling_problem(
  stretch: Stretch,
  factor: Factor,
  problem: Problem,
  rounding: Round?,
) -> Bool {
  product = stretch.rate.units * factor.units
  match problem {
    :rate_too_large => has_flaw(product, 1_000_000_000_000, rounding, :too_large)
    :inexact_rate => has_flaw(product, 1_000_000_000_000, rounding, :inexact)
    :scaled_to_zero(from) =>
      from == stretch.from and has_flaw(product, 1_000_000_000_000, rounding, :rounds_to_zero)
    else => false
  }
}

pub spec fn total_rate(curves: [Curve], age: SignedAge) -> SignedRate {
  claim result >= 0

  curves.sum(curve => rate_in(curve.stretches, age))
}
