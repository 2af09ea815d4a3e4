// Which problem a call reports when its input has several. NOTES.md gives the order.

import risks { Cause, Causes, Curve, Tally }
import ./samples { curve }
import ./studies { ended, going, wear_tally }

test "scaling reports the first stretch that has a problem" {
  rising = curve([(0, 0.000000000001), (1, 9_000_000)])
  expect rising.scaled(1.5) fails :inexact_rate
  expect rising.scaled(1.5, :down) fails :rate_too_large
  expect curve([(0, 9_000_000), (1, 0.000000000001)]).scaled(1.5) fails :rate_too_large
}

test "an inexact product is too large, unless it would fit if it were rounded down" {
  expect Curve.constant(9_000_000.000000000001).scaled(1.5) fails :rate_too_large
  expect Curve.constant(6_148_914.691236517205).scaled(1.5) fails :inexact_rate
}

test "estimating goes through the causes in the order named, and then through their bands" {
  records = [ended(0, 3, "surge"), ended(3, 6, "wear")]
  expect Tally.of(["wear", "surge"], [0, 3], records).estimated() fails :inexact_estimate("wear", 3)
  expect Tally.of(["surge", "wear"], [0, 3], records).estimated() fails :inexact_estimate(
    "surge",
    0,
  )
}

test "an estimate that's both inexact and too large is too large" {
  sudden = wear_tally([0], [ended(0, 0, "wear", 100), going(0, 0.000003)])
  expect sudden.estimated() fails :estimate_too_large(0)
}

test "a stretch's age is converted before its rate" {
  expect curve([(0, 0.1), (1, 1_000_000)]).converted(12, 1) fails :inexact_age(1)
  expect curve([(0, 0.1), (3, 1_000_000)]).converted(12, 1) fails :converted_rate_too_large(none, 3)
}

test "all of a tally's starts are converted before any of its times" {
  expect wear_tally([0, 12, 13], [going(0, 7)]).converted(12, 1) fails :inexact_age(13)
  expect wear_tally([0, 12, 15], [going(0, 7)]).converted(12, 1) fails :inexact_time(0)
}

test "a converted time that's both inexact and too large is too large" {
  long = wear_tally([0, 7], [going(7, 9_000_000_000_007)])
  expect long.converted(7, 12) fails :converted_time_too_large(7)
}

const twice_named: List<Text> = ["a", "b", "b", "a"]

test "the first name to come a second time is reported, before a total that's too large" {
  list = twice_named.map(name => Cause { name, curve: Curve.constant(9_000_000) })
  expect Causes.of(list) fails :repeated_cause("b")
}

test "a tally checks its names, then its bands, and then its records" {
  backward = [going(3, 2)]
  expect Tally.of(twice_named, [1, 1], backward) fails :repeated_cause("b")
  expect Tally.of(["a", "b"], [1, 1], backward) fails :bands_not_from_zero
  expect Tally.of(["a", "b"], [0, 1, 1], backward) fails :band_out_of_order(2)
  expect Tally.of(["a", "b"], [0, 1], backward) fails :stops_before_it_begins(0)
}

test "pooling checks the causes before the bands, and the times before the counts" {
  expect wear_tally([0, 2], []).pooled(Tally.of(["surge"], [0, 3], [])) fails :different_causes

  full = wear_tally([0], [going(0, 9e12), ended(0, 0, "wear", 9_000_000_000_000_000_000)])
  expect full.pooled(full) fails :time_too_large
}
