// Makes curves from other curves. Nothing here changes the curves that it's given.

part of risks

// The curve of a life that either risk can end.
pub fn Curve.plus(self, other: Curve) -> Curve fails Problem {
  spec ours = @stretches
  spec theirs = other.stretches

  claim succeeds == every age: Age { rate_in(ours, age) + rate_in(theirs, age) <= max_rate }
  claim if succeeds {
    every age: Age {
      rate_in(result.stretches, age) == rate_in(ours, age) + rate_in(theirs, age)
    }
  }

  var sums = List<Stretch>(), left = 0, right = 0, from: Age = 0
  loop {
    invariant covers(ours, left, from) and covers(theirs, right, from)
    invariant if sums.is_empty() {
      from == 0
    } else {
      is_in_order(sums) and sums[sums.size - 1].from < from
    }

    invariant every age: Age {
      if age < from {
        rate_in(sums, age) == rate_in(ours, age) + rate_in(theirs, age)
      }
    }

    decreases ours.size - left + theirs.size - right

    rate = @stretches[left].rate.checked_add(other.stretches[right].rate) else fail :rate_too_large
    sums.push(Stretch { from, rate })

    our_end = @end_of(left)
    their_end = other.end_of(right)
    next = earlier(our_end, their_end)
    prove every age: Age {
      if from <= age and is_before(age, next) {
        covers(ours, left, age) and covers(theirs, right, age)
      }
    }

    from = next else return joined(sums)
    if our_end == next { left += 1 }
    if their_end == next { right += 1 }
  }
}

// The curve of a life that any of the risks can end. With none of them, its rate is always zero.
pub fn Curve.sum(curves: [Curve]) -> Curve fails Problem {
  claim succeeds == every age: Age { total_rate(curves, age) <= max_rate }
  claim if succeeds {
    every age: Age { rate_in(result.stretches, age) == total_rate(curves, age) }
  }

  decreases curves.size

  if curves.is_empty() { return Curve.constant(0) }
  if curves.size == 1 { return curves[0] }

  // Adding by halves copies each breakpoint a few times, and not once for every curve.
  half = curves.size / 2
  prove every age: Age {
    total_rate(curves, age) == total_rate(curves[..half], age) + total_rate(curves[half..], age)
  }

  Curve.sum(curves[..half]).plus(Curve.sum(curves[half..]))
}

pub spec fn total_rate(curves: [Curve], age: SignedAge) -> SignedRate {
  claim result >= 0

  curves.sum(curve => rate_in(curve.stretches, age))
}
