import risks { Curve, Stretch }
import ./samples { Sketch, curve, drawn, probes, sketched_rate }

test "a rate holds from its own breakpoint until the next" {
  bathtub = curve([(0, 0.2), (1, 0.01), (8, 0.3)])
  expect bathtub.rate_at(0) == 0.2 and bathtub.rate_at(0.999999) == 0.2
  expect bathtub.rate_at(1) == 0.01
  expect bathtub.rate_at(8) == 0.3 and bathtub.rate_at(risks.max_age) == 0.3
}

test "neighbors with the same rate are joined" {
  expect curve([(0, 0.1), (2, 0.1), (3, 0.1)]) == Curve.constant(0.1)
  expect curve([(0, 0), (1, 0), (2, 0.5), (3, 0.5), (4, 0)]).stretches
    == [Stretch { from: 0, rate: 0 }, Stretch { from: 2, rate: 0.5 }, Stretch { from: 4, rate: 0 }]
}

test "stretches have to begin at age 0, and be in order" {
  expect curve([]) fails :not_from_zero
  expect curve([(1, 0.1)]) fails :not_from_zero
  expect curve([(0, 0.1), (5, 0.2), (3, 0.3)]) fails :out_of_order(2)
  expect curve([(0, 0.1), (0, 0.1)]) fails :out_of_order(1)
}

test "a curve has the rates that it was given" (sketch: Sketch) {
  made = drawn(sketch)
  for age in probes() { expect made.rate_at(age) == sketched_rate(sketch, age) }
  expect Curve.of(made.stretches) == made
}

test "curves are equal exactly when their rates are" (a: Sketch, b: Sketch) {
  have_same_rates = probes().all(age => sketched_rate(a, age) == sketched_rate(b, age))
  expect (drawn(a) == drawn(b)) == have_same_rates
}
