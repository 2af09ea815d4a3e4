// Laws about several calls. Each function makes the calls, and is proved to return true. This file
// is only here for its proofs, and the package's users can't import it.

import ./risks {
  Age, Causes, Curve, same_rates_are_same_causes, same_rates_are_same_curve, total_rate,
}
import ./risks { Count, Record, Tally, are_valid, endings_in, same_numbers_are_same_tally, time_in }
import ./risks { equal_units_keep_the_total, is_same_ratio, same_ratio_same_numbers }

// The order in which curves are added makes no difference, even to whether they're refused.

pub fn plus_is_commutative(a: Curve, b: Curve) -> Bool {
  claim result

  is_same(sum_of_two(a, b), sum_of_two(b, a))
}

pub fn plus_is_associative(a: Curve, b: Curve, c: Curve) -> Bool {
  claim result

  left = if sum_of_two(a, b) is some(sum) { sum_of_two(sum, c) } else { none }
  right = if sum_of_two(b, c) is some(sum) { sum_of_two(a, sum) } else { none }
  is_same(left, right)
}

pub fn sum_ignores_order(curves: [Curve], shuffled: [Curve]) -> Bool {
  proved require is_permutation(curves, shuffled)
  claim result

  is_same(sum_of_all(curves), sum_of_all(shuffled))
}

fn sum_of_two(a: Curve, b: Curve) -> Curve? {
  a.plus(b) catch _ { return none }
}

fn sum_of_all(curves: [Curve]) -> Curve? {
  Curve.sum(curves) catch _ { return none }
}

fn is_same(a: Curve?, b: Curve?) -> Bool {
  claim if a is some(first) and b is some(second) {
    result == every age: Age { first.rate_at(age) == second.rate_at(age) }
  }

  if a is some(first) and b is some(second) {
    prove if every age: Age { first.rate_at(age) == second.rate_at(age) } { first == second } by {
      same_rates_are_same_curve(first, second)
    }
  }

  a == b
}

// How records are ordered, grouped, cut or pooled makes no difference to their tally, even to
// whether it's refused. The order is free, so the other laws are about the last records in a list.

pub fn tally_ignores_order(
  names: [Text],
  starts: [Age],
  records: [Record],
  shuffled: [Record],
) -> Bool {
  proved require is_permutation(records, shuffled)
  claim result

  have_same_tally(names, starts, records, shuffled)
}

pub fn tally_ignores_grouping(
  names: [Text],
  starts: [Age],
  others: [Record],
  record: Record,
  part: Count,
) -> Bool {
  proved require part <= record.lives
  claim result

  groups = [Record { ..record, lives: part }, Record { ..record, lives: record.lives - part }]
  have_same_tally(names, starts, others + [record], others + groups)
}

pub fn tally_ignores_cuts(
  names: [Text],
  starts: [Age],
  others: [Record],
  record: Record,
  age: Age,
) -> Bool {
  proved require record.began <= age <= record.stopped
  claim result

  spells = [Record { ..record, stopped: age, cause: none }, Record { ..record, began: age }]
  have_same_tally(names, starts, others + [record], others + spells)
}

pub fn pooling_is_tallying_together(
  names: [Text],
  starts: [Age],
  ours: [Record],
  theirs: [Record],
) -> Bool {
  claim result

  together = tally_of(names, starts, ours + theirs)
  a = tally_of(names, starts, ours) else return together is none
  b = tally_of(names, starts, theirs) else return together is none
  pooled = a.pooled(b) catch _ { return together is none }
  whole = together else return false
  proof same_numbers_are_same_tally(pooled, whole)
  pooled == whole
}

fn tally_of(names: [Text], starts: [Age], records: [Record]) -> Tally? {
  Tally.of(names, starts, records) catch _ { return none }
}

fn have_same_tally(names: [Text], starts: [Age], a: [Record], b: [Record]) -> Bool {
  proved require are_valid(names, a) == are_valid(names, b)
  proved require every band in 0..starts.size {
    time_in(starts, band, a) == time_in(starts, band, b) and every name in names {
      endings_in(starts, band, name, a) == endings_in(starts, band, name, b)
    }
  }

  claim result

  first = tally_of(names, starts, a) else return tally_of(names, starts, b) is none
  second = tally_of(names, starts, b) else return false
  proof same_numbers_are_same_tally(first, second)
  first == second
}

// Two equal numbers change nothing, and are never refused.

pub fn equal_units_keep_a_curve(curve: Curve, units: Int, rounding: Round?) -> Bool {
  proved require units >= 1
  claim result

  is_same(converted_curve(curve, units, units, rounding), curve)
}

pub fn equal_units_keep_causes(causes: Causes, units: Int, rounding: Round?) -> Bool {
  proved require units >= 1
  claim result

  proof equal_units_keep_the_total(causes, units, rounding)
  converted = converted_causes(causes, units, units, rounding) else return false
  proof same_rates_are_same_causes(converted, causes)
  converted == causes
}

pub fn equal_units_keep_a_tally(tally: Tally, units: Int) -> Bool {
  proved require units >= 1
  claim result

  converted = converted_tally(tally, units, units) else return false
  converted == tally
}

// Only the ratio of the two numbers matters, even to whether a change of unit is refused.

pub fn curve_depends_on_ratio(
  curve: Curve,
  a: Int,
  b: Int,
  c: Int,
  d: Int,
  rounding: Round?,
) -> Bool {
  proved require is_same_ratio(a, b, c, d)
  claim result

  proof same_ratio_same_numbers(a, b, c, d, rounding)
  is_same(converted_curve(curve, a, b, rounding), converted_curve(curve, c, d, rounding))
}

pub fn causes_depend_on_ratio(
  causes: Causes,
  a: Int,
  b: Int,
  c: Int,
  d: Int,
  rounding: Round?,
) -> Bool {
  proved require is_same_ratio(a, b, c, d)
  claim result

  proof same_ratio_same_numbers(a, b, c, d, rounding)
  first = converted_causes(causes, a, b, rounding)
    else return converted_causes(causes, c, d, rounding) is none
  second = converted_causes(causes, c, d, rounding) else return false
  proof same_rates_are_same_causes(first, second)
  first == second
}

pub fn tally_depends_on_ratio(tally: Tally, a: Int, b: Int, c: Int, d: Int) -> Bool {
  proved require is_same_ratio(a, b, c, d)
  claim result

  proof same_ratio_same_numbers(a, b, c, d, none)
  first = converted_tally(tally, a, b) else return converted_tally(tally, c, d) is none
  second = converted_tally(tally, c, d) else return false
  proof same_numbers_are_same_tally(first, second)
  first == second
}

fn converted_curve(curve: Curve, old_units: Int, new_units: Int, rounding: Round?) -> Curve? {
  curve.converted(old_units, new_units, rounding) catch _ { return none }
}

fn converted_causes(causes: Causes, old_units: Int, new_units: Int, rounding: Round?) -> Causes? {
  causes.converted(old_units, new_units, rounding) catch _ { return none }
}

fn converted_tally(tally: Tally, old_units: Int, new_units: Int) -> Tally? {
  tally.converted(old_units, new_units) catch _ { return none }
}
