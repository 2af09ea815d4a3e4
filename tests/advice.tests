// A user who does what a refusal says has to get somewhere.

import risks { Curve, Problem, Rate, SignedAge }
import ./samples { curve }
import ./studies { ended, going, wear_tally }

// The lengths, in old units, that a refusal gives as examples of a longer unit.
fn suggested_units(problem: Problem) -> List<Int> {
  reason = "{problem}"
  (_, examples) = reason.cut_text("such as ")
  (examples else "").words().filter_map(word => word.replace(",", "").to_int())
}

test "an estimate by the hour that would round to zero can be made in thousands of hours" {
  records = [ended(0, 1_000_000, "wear"), going(0, 1_000_000, 3_999_999), going(0, 1)]
  hours = wear_tally([0], records)
  expect hours.estimated(:half_even) fails :rounded_to_zero("wear", 0)
  expect hours.converted(24, 1) fails :inexact_time(0)
  expect hours.converted(24, 1) fails problem and suggested_units(problem).has(1000)

  thousands = hours.converted(1000, 1)
  expect thousands.times == [4_000_000_000.001]
  expect thousands.estimated(:half_even).total == Curve.constant(0.00000000025)
}

type Whole = Int where 1 <= it <= 1_000_000

// So many old units. Ten are enough for the rates below.
type Longer = Int where 10 <= it <= 1_000_000

// Asks for a rate in the unit that's wanted. If that's refused, the reason has to suggest other
// units, and each of them has to keep the risk.
fn follow_advice(wanted: Longer, rate_in_unit: fn(Int) -> Rate fails Problem) {
  rate = rate_in_unit(wanted) catch problem {
    expect not suggested_units(problem).is_empty()
    for unit in suggested_units(problem) { expect rate_in_unit(unit) > 0 }

    return
  }

  expect rate > 0
}

test "whole records whose estimate would round to zero are led to a unit where it doesn't" (
  edge: Whole,
  more: Whole,
  wanted: Longer,
) {
  start = SignedAge(edge)
  tally = wear_tally([0, start], [ended(0, start + SignedAge(more), "wear"), going(start, 9e12)])
  expect tally.estimated(:down) fails :rounded_to_zero("wear", _)
  follow_advice(wanted, unit => tally.converted(unit, 1).estimated(:down).total.final_rate())
}

test "a curve with whole ages that would scale to zero is led to a unit where it doesn't" (
  edge: Whole,
  wanted: Longer,
) {
  risk = curve([(0, 0.1), (SignedAge(edge), 0.000000000001)])
  expect risk.scaled(0.1, :down) fails :scaled_to_zero(_)
  follow_advice(wanted, unit => risk.converted(unit, 1).scaled(0.1, :down).final_rate())
}
