// Laws about several calls. Each function makes the calls, and is proved to return true. This file
// is only here for its proofs, and the package's users can't import it.

import ./risks { Age, Curve, same_rates_are_same_curve, total_rate }

// The order in which curves are added makes no difference, even to whether they're refused.

pub fn plus_is_commutative(a: Curve, b: Curve) -> Bool {
  claim result

  is_same(sum_of_two(a, b), sum_of_two(b, a))
}

pub fn plus_is_associative(a: Curve, b: Curve, c: Curve) -> Bool {
  claim result

  left = if sum_of_two(a, b) is some(sum) { sum_of_two(sum, c) } else { none }
  right = if sum_of_two(b, c) is some(sum) { sum_of_two(a, sum) } else { none }
  is_same(left, right)
}

pub fn sum_ignores_order(curves: [Curve], shuffled: [Curve]) -> Bool {
  proved require is_permutation(curves, shuffled)
  claim result

  is_same(sum_of_all(curves), sum_of_all(shuffled))
}

fn sum_of_two(a: Curve, b: Curve) -> Curve? {
  a.plus(b) catch _ { return none }
}

fn sum_of_all(curves: [Curve]) -> Curve? {
  Curve.sum(curves) catch _ { return none }
}

fn is_same(a: Curve?, b: Curve?) -> Bool {
  claim if a is some(first) and b is some(second) {
    result == every age: Age { first.rate_at(age) == second.rate_at(age) }
  }

  if a is some(first) and b is some(second) {
    prove if every age: Age { first.rate_at(age) == second.rate_at(age) } { first == second } by {
      same_rates_are_same_curve(first, second)
    }
  }

  a == b
}
