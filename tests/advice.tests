// A user who does what a refusal says has to get somewhere.

import risks { Curve, Problem }
import ./studies { ended, going, wear_tally }

// The lengths, in old units, that a refusal gives as examples of a longer unit.
fn suggested_units(problem: Problem) -> List<Int> {
  reason = "{problem}"
  (_, examples) = reason.cut_text("such as ")
  (examples else "").words().filter_map(word => word.replace(",", "").to_int())
}

test "an estimate by the hour that would round to zero can be made in thousands of hours" {
  records = [ended(0, 1_000_000, "wear"), going(0, 1_000_000, 3_999_999), going(0, 1)]
  hours = wear_tally([0], records)
  expect hours.estimated(:half_even) fails :rounded_to_zero("wear", 0)
  expect hours.converted(24, 1) fails :inexact_time(0)
  expect hours.converted(24, 1) fails problem and suggested_units(problem).has(1000)

  thousands = hours.converted(1000, 1)
  expect thousands.times == [4_000_000_000.001]
  expect thousands.estimated(:half_even).total == Curve.constant(0.00000000025)
}
