import risks { Curve, max_age }
import ./samples { Halves, Sketch, curve, drawn, halves, probes, sketched_rate }

test "a delayed risk is zero until it starts" (sketch: Sketch, count: Halves) {
  delay = halves(count)
  delayed = drawn(sketch).delayed(delay)
  for age in probes() {
    expect delayed.rate_at(age) == if age < delay { 0 } else { sketched_rate(sketch, age - delay) }
  }

  expect delayed.given_lasted(delay) == drawn(sketch)
}

test "a delay is refused if it would push a breakpoint past the last age" {
  wear = curve([(0, 0), (1, 0.5)])
  expect wear.delayed(max_age - 1) == curve([(0, 0), (max_age, 0.5)])
  expect wear.delayed(max_age - 0.999999) fails :age_too_large
}

test "a splice changes curves at an age" (early: Sketch, late: Sketch, count: Halves) {
  at = halves(count)
  spliced = drawn(early).spliced(at, drawn(late))
  for age in probes() {
    expect spliced.rate_at(age) == sketched_rate(if age < at { early } else { late }, age)
  }
}

test "an overhaul is a splice with a delayed copy" {
  wear = curve([(0, 0.1), (2, 0.5)])
  expect wear.spliced(3, wear.delayed(3)) == curve([(0, 0.1), (2, 0.5), (3, 0.1), (5, 0.5)])
  expect wear.spliced(3, wear) == wear
}

test "having lasted a while moves the breakpoints closer" {
  bathtub = curve([(0, 0.2), (1, 0.01), (8, 0.3)])
  expect bathtub.given_lasted(0) == bathtub
  expect bathtub.given_lasted(1) == curve([(0, 0.01), (7, 0.3)])
  expect bathtub.given_lasted(2.25) == curve([(0, 0.01), (5.75, 0.3)])
  expect bathtub.given_lasted(max_age) == Curve.constant(0.3)
}

test "lasting twice is lasting for both" (sketch: Sketch, first: Halves, second: Halves) {
  made = drawn(sketch)
  expect made.given_lasted(halves(first)).given_lasted(halves(second))
    == made.given_lasted(halves(first + second))
}
