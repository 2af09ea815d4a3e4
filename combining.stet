// Adds and scales the rates of curves.

part of risks

// The curve of a life that either risk can end.
pub fn Curve.plus(self, other: Curve) -> Curve fails Problem {
  spec ours = @stretches
  spec theirs = other.stretches

  claim terminates
  claim succeeds == every age: Age { rate_in(ours, age) + rate_in(theirs, age) <= max_rate }
  claim if fails { fails :rate_too_large }
  claim if succeeds {
    every age: Age {
      rate_in(result.stretches, age) == rate_in(ours, age) + rate_in(theirs, age)
    }
  }

  var sums = List<Stretch>(), left = 0, right = 0, from: Age = 0
  loop {
    invariant covers(ours, left, from) and covers(theirs, right, from)

    invariant every age: Age {
      if age < from {
        rate_in(sums, age) == rate_in(ours, age) + rate_in(theirs, age)
      }
    }

    decreases ours.size - left + theirs.size - right

    rate = @stretches[left].rate.checked_add(other.stretches[right].rate) else fail :rate_too_large
    sums.push(Stretch { from, rate })

    our_end = @end_of(left)
    their_end = other.end_of(right)
    next = earlier(our_end, their_end)
    prove every age: Age {
      if from <= age and is_before(age, next) {
        covers(ours, left, age) and covers(theirs, right, age)
      }
    }

    from = next else return joined(sums)
    if our_end == next { left += 1 }
    if their_end == next { right += 1 }
  }
}

// The curve of a life that any of the risks can end. With none of them, its rate is always zero.
pub fn Curve.sum(curves: [Curve]) -> Curve fails Problem {
  claim succeeds == every age: Age { total_rate(curves, age) <= max_rate }
  claim if fails { fails :rate_too_large }
  claim if succeeds {
    every age: Age { rate_in(result.stretches, age) == total_rate(curves, age) }
  }

  decreases curves.size

  if curves.is_empty() { return Curve.constant(0) }
  if curves.size == 1 { return curves[0] }

  // Adding by halves copies each breakpoint a few times, and not once for every curve.
  half = curves.size / 2
  Curve.sum(curves[..half]).plus(Curve.sum(curves[half..]))
}

// Multiplies every rate by a factor. If a product needs more places than a rate has, that's
// refused, unless you say how to round it. One that's above zero is never rounded to zero.
pub fn Curve.scaled(self, factor: Factor, rounding: Round? = none) -> Curve fails Problem {
  claim if rounding is none {
    succeeds == every stretch in @stretches { scales_exactly(stretch.rate, factor) }
  }

  claim if succeeds and rounding is none {
    every age: Age {
      is_product(rate_in(result.stretches, age), rate_in(@stretches, age), factor)
    }
  }

  claim if rounding is some(mode) {
    succeeds == every stretch in @stretches {
      rounded(stretch.rate, factor, mode) <= max_rate and not vanishes(stretch.rate, factor, mode)
    }
  }

  claim if succeeds and rounding is some(mode) {
    every age: Age {
      rate_in(result.stretches, age) == rounded(rate_in(@stretches, age), factor, mode)
    }
  }

  // Only a factor of zero takes a risk away, and no factor makes one.
  claim if succeeds {
    every age: Age {
      (rate_in(result.stretches, age) == 0) == (factor == 0 or rate_in(@stretches, age) == 0)
    }
  }

  // So no other factor changes whether the expected life is unbounded.
  claim if succeeds and factor > 0 { (result.final_rate() == 0) == (@final_rate() == 0) }

  claim if fails {
    fails :rate_too_large
      or if rounding is none { fails :inexact_rate } else { fails :scaled_to_zero(_) }
  }

  // A refusal names a problem that one of the rates has.
  claim if fails :rate_too_large {
    any stretch in @stretches {
      rounded(stretch.rate, factor, rounding else :down) > max_rate
    }
  }

  claim if fails :scaled_to_zero(from) and rounding is some(mode) {
    @stretches.first_where(stretch => vanishes(stretch.rate, factor, mode))?.from == from
  }

  claim if fails :inexact_rate {
    any stretch in @stretches {
      rounded(stretch.rate, factor, :down) != rounded(stretch.rate, factor, :up)
    }
  }

  var products = List<Stretch>()
  for index, stretch in @stretches {
    invariant every done in 0..index { products[done].from == @stretches[done].from }
    invariant rounding is not none or every done in 0..index {
      is_product(products[done].rate, @stretches[done].rate, factor)
    }

    invariant rounding is not some(mode) or every done in 0..index {
      products[done].rate == rounded(@stretches[done].rate, factor, mode)
        and not vanishes(@stretches[done].rate, factor, mode)
    }

    rate = scaled_rate(stretch.rate, factor, rounding)
    if rate == 0 and stretch.rate > 0 and factor > 0 { fail :scaled_to_zero(stretch.from) }
    products.push(Stretch { ..stretch, rate })
  }

  prove every age: Age { covers(products, @index_at(age), age) }
  joined(products)
}

fn scaled_rate(rate: Rate, factor: Factor, rounding: Round?) -> Rate fails Problem {
  claim if rounding is none { succeeds == scales_exactly(rate, factor) }
  claim if succeeds and rounding is none { is_product(result, rate, factor) }
  claim if rounding is some(mode) { succeeds == (rounded(rate, factor, mode) <= max_rate) }
  claim if succeeds and rounding is some(mode) { result == rounded(rate, factor, mode) }
  claim if fails {
    fails :rate_too_large or (rounding is none and fails :inexact_rate)
  }

  if rounding is some(mode) { return rate.mul(factor, mode) else fail :rate_too_large }

  product = i128(rate.units) * factor.units
  units = Int.of(product / units_in_one) else fail :rate_too_large
  if product % units_in_one != 0 { fail :inexact_rate }
  SignedRate.units(units)
}

const units_in_one = SignedFactor(1).units

// Whether `product` is exactly `rate` times `factor`.
pub spec fn is_product(product: SignedRate, rate: SignedRate, factor: Factor) -> Bool {
  product.units * 1_000_000_000_000 == rate.units * factor.units
}

// Whether a Rate can hold the exact product.
pub spec fn scales_exactly(rate: Rate, factor: Factor) -> Bool {
  product = rate.units * factor.units
  product % 1_000_000_000_000 == 0 and product / 1_000_000_000_000 <= max_rate.units
}

// A rate times a factor, rounded to 12 places. It may be more than a Rate can hold.
pub spec fn rounded(rate: SignedRate, factor: Factor, rounding: Round) -> SignedRate {
  below = rate.units * factor.units / 1_000_000_000_000
  rest = rate.units * factor.units % 1_000_000_000_000
  half = 500_000_000_000
  goes_up = match rounding {
    :down | :floor => false
    :up | :ceiling => rest > 0
    :half_down => rest > half
    :half_up => rest >= half
    :half_even => rest > half or (rest == half and below % 2 == 1)
  }

  SignedRate.units(if goes_up { below + 1 } else { below })
}

// Whether a product is above zero, but rounds to zero.
pub spec fn vanishes(rate: Rate, factor: Factor, rounding: Round) -> Bool {
  rate > 0 and factor > 0 and rounded(rate, factor, rounding) == 0
}

// However it's rounded, a rate is off by less than one in its last place. So a product that needs
// no rounding gets none.
pub proof fn rounding_is_slight(rate: Rate, factor: Factor, rounding: Round) {
  claim (
    rounded(rate, factor, rounding).units * 1_000_000_000_000 - rate.units * factor.units
  ).abs() < 1_000_000_000_000
}

pub spec fn total_rate(curves: [Curve], age: SignedAge) -> SignedRate {
  claim result >= 0

  curves.sum(curve => rate_in(curve.stretches, age))
}
