import risks { Curve, max_age, max_rate }
import ./samples { Halves, Sketch, curve, drawn, halves, is_near, probes, sketched_rate }

test "the chance of lasting falls with the area under the curve" {
  bathtub = curve([(0, 0.2), (1, 0.01), (8, 0.3)])
  expect bathtub.chance_of_lasting(0) == 1.0
  expect is_near(bathtub.chance_of_lasting(0.5), 0.9048374180359595)  // e^-0.1
  expect is_near(bathtub.chance_of_lasting(10), 0.418951549247639)    // e^-0.87
}

test "the chance of lasting is right at the ends of the ranges" {
  expect Curve.constant(0).chance_of_lasting(max_age) == 1.0
  expect curve([(0, max_rate), (max_age, 0)]).chance_of_lasting(max_age) == 0.0
  expect is_near(Curve.constant(0.000000000001).chance_of_lasting(1e12), 0.36787944117144233)
}

test "the chance of lasting never rises" (stretches: List<(risks.Age, risks.Rate)>) {
  var made = Curve.constant(0)
  for (from, rate) in stretches.sorted() { made = made.spliced(from, Curve.constant(rate)) }

  ages = (probes() + made.stretches.map(stretch => stretch.from)).sorted()
  expect ages.map(age => -made.chance_of_lasting(age)).is_sorted()
}

test "the chance of lasting is that of getting through each half unit" (sketch: Sketch) {
  var expected = 1.0
  for count in 0..12 {
    expect is_near(drawn(sketch).chance_of_lasting(halves(count)), expected)
    expected *= (-F64(sketched_rate(sketch, halves(count))) / 2.0).exp()
  }
}

test "to outlast a sum is to outlast both risks" (a: Sketch, b: Sketch, count: Halves) {
  age = halves(count) + 0.125
  both = drawn(a).chance_of_lasting(age) * drawn(b).chance_of_lasting(age)
  expect is_near(drawn(a).plus(drawn(b)).chance_of_lasting(age), both)
}

test "conditioning divides by the chance of getting there" (sketch: Sketch, count: Halves) {
  made = drawn(sketch)
  age = halves(count) + 0.125
  expected = made.chance_of_lasting(age + 2) / made.chance_of_lasting(age)
  expect is_near(made.given_lasted(age).chance_of_lasting(2), expected)
}
