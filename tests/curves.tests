import risks { Curve, Stretch }
import ./samples { Sketch, curve, drawn, probes, sketched_rate }

test "a rate holds from its own breakpoint until the next" {
  bathtub = curve([(0, 0.2), (1, 0.01), (8, 0.3)])
  expect bathtub.rate_at(0) == 0.2 and bathtub.rate_at(0.999999) == 0.2
  expect bathtub.rate_at(1) == 0.01
  expect bathtub.rate_at(8) == 0.3 and bathtub.rate_at(risks.max_age) == 0.3
}

test "neighbors with the same rate are joined" {
  expect curve([(0, 0.1), (2, 0.1), (3, 0.1)]) == Curve.constant(0.1)
  expect curve([(0, 0), (1, 0), (2, 0.5), (3, 0.5), (4, 0)]).stretches
    == [Stretch { from: 0, rate: 0 }, Stretch { from: 2, rate: 0.5 }, Stretch { from: 4, rate: 0 }]
}

test "stretches have to begin at age 0, and be in order" {
  expect curve([]) fails :not_from_zero
  expect curve([(1, 0.1)]) fails :not_from_zero
  expect curve([(0, 0.1), (5, 0.2), (3, 0.3)]) fails :out_of_order(2)
  expect curve([(0, 0.1), (0, 0.1)]) fails :out_of_order(1)
}

test "a curve has the rates that it was given" (sketch: Sketch) {
  made = drawn(sketch)
  for age in probes() { expect made.rate_at(age) == sketched_rate(sketch, age) }
  expect Curve.of(made.stretches) == made
}

test "curves are equal exactly when their rates are" (a: Sketch, b: Sketch) {
  have_same_rates = probes().all(age => sketched_rate(a, age) == sketched_rate(b, age))
  expect (drawn(a) == drawn(b)) == have_same_rates
}

test "a problem says what to mend" {
  expect "{risks.Problem.out_of_order(2)}"
    == "the stretch at index 2 has to begin after the one before it"
  expect "{risks.Problem.not_from_zero}" == "a curve has to begin with a stretch from age 0"
  expect "{risks.Problem.inexact_rate}"
    == "a scaled rate would need more than 12 places, so choose a way to round it"
  expect "{risks.Problem.scaled_to_zero(2)}"
    == "the scaled rate from age 2.000000 would round to zero, "
      + "so round up or use a longer unit of time"
  expect "{risks.Problem.age_too_large}"
    == "a breakpoint would be later than age 9223372036854.775807"
  expect "{risks.Problem.rate_too_large}" == "a rate would be more than 9223372.036854775807"
  expect "{risks.Problem.repeated_cause("wear")}" == "two causes are named wear"
}
