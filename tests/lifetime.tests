import random
import risks { Curve, max_age, max_rate }
import ./integral { integral }
import ./reference
import ./samples { Halves, Sketch, curve, drawn, finite, halves, is_near, probes, sketched_rate }

test "the chance of lasting falls with the area under the curve" {
  bathtub = curve([(0, 0.2), (1, 0.01), (8, 0.3)])
  expect bathtub.chance_of_lasting(0) == 1.0
  expect is_near(bathtub.chance_of_lasting(0.5), 0.9048374180359595)  // e^-0.1
  expect is_near(bathtub.chance_of_lasting(10), 0.418951549247639)    // e^-0.87
}

test "the chance of lasting is right at the ends of the ranges" {
  expect Curve.constant(0).chance_of_lasting(max_age) == 1.0
  expect curve([(0, max_rate), (max_age, 0)]).chance_of_lasting(max_age) == 0.0
  expect is_near(Curve.constant(0.000000000001).chance_of_lasting(1e12), 0.36787944117144233)
}

test "the chance of lasting never rises" (stretches: List<(risks.Age, risks.Rate)>) {
  var made = Curve.constant(0)
  for (from, rate) in stretches.sorted() { made = made.spliced(from, Curve.constant(rate)) }

  ages = (probes() + made.stretches.map(stretch => stretch.from)).sorted()
  expect ages.map(age => -made.chance_of_lasting(age)).is_sorted()
}

test "the chance of lasting is that of getting through each half unit" (sketch: Sketch) {
  var expected = 1.0
  for count in 0..12 {
    expect is_near(drawn(sketch).chance_of_lasting(halves(count)), expected)
    expected *= (-F64(sketched_rate(sketch, halves(count))) / 2.0).exp()
  }
}

test "to outlast a sum is to outlast both risks" (a: Sketch, b: Sketch, count: Halves) {
  age = halves(count) + 0.125
  both = drawn(a).chance_of_lasting(age) * drawn(b).chance_of_lasting(age)
  expect is_near(drawn(a).plus(drawn(b)).chance_of_lasting(age), both)
}

test "conditioning divides by the chance of getting there" (sketch: Sketch, count: Halves) {
  made = drawn(sketch)
  age = halves(count) + 0.125
  expected = made.chance_of_lasting(age + 2) / made.chance_of_lasting(age)
  expect is_near(made.given_lasted(age).chance_of_lasting(2), expected)
}

test "at a constant rate, age makes no difference" {
  expect Curve.constant(0.25).expected_life() == :finite(4.0)
  expect Curve.constant(0.25).expected_remaining_life(max_age) == :finite(4.0)
}

test "the expected life is what remains at age 0, however steeply the curve starts" {
  burn_in = curve([(0, each(0.5, 2, 1000, max_rate)), (0.000001, 0.25)])
  expect burn_in.expected_life() == burn_in.expected_remaining_life(0)
  expect finite(burn_in.expected_remaining_life(0)) < 4.0
  expect finite(burn_in.expected_remaining_life(0.000001)) == 4.0
}

test "a delay adds to the expected life" {
  expect Curve.constant(0.25).delayed(3).expected_life() == :finite(7.0)
  expect finite(Curve.constant(0.25).delayed(3).expected_remaining_life(1)) == 6.0
}

test "a final rate of zero is an unbounded life, even if the chance of it rounds to 0" {
  expect Curve.constant(0).expected_life() == :unbounded
  gauntlet = curve([(0, max_rate), (1000, 0)])
  expect gauntlet.chance_of_lasting(1000) == 0.0
  expect gauntlet.expected_life() == :unbounded
  expect gauntlet.expected_remaining_life(2000) == :unbounded
}

test "there's a remaining life at an age that almost nothing reaches" {
  gauntlet = curve([(0, 1000), (50, 0), (52, 0.5)])
  expect is_near(finite(gauntlet.expected_remaining_life(51)), 3.0)
}

test "a tiny rate over a short stretch loses no digits" {
  brief = curve([(0, 0.000000000001), (0.001, 1000)])
  expect is_near(finite(brief.expected_remaining_life(0)), 0.002)
}

test "the remaining life is the area under the chance of lasting" (sketch: Sketch, count: Halves) {
  age = halves(count)
  made = drawn(sketch)
  if sketch.last() == 0 {
    expect made.expected_remaining_life(age) == :unbounded
    return
  }

  time = integral([sketch], age, none, _ => 1.0)
  expect finite(made.expected_remaining_life(age)).is_near(time, 1e-7)
}

test "a life can come nearly all from a tail that almost nothing reaches" {
  long_tail = curve([(0, 1000), (0.03, 0.000000000001)])
  expect is_near(finite(long_tail.expected_remaining_life(0)), 0.09457622968840165)
}

test "the few who get through a long stretch live on at the next rate" {
  easing = curve([(0, 1), (11, 0.5)])
  expect is_near(finite(easing.expected_remaining_life(0)), 1.0000167017007902)
}

test "chances are as close as README.md says, for rates and ages of every size" (seed: u64) {
  var rng = random.new(seed)
  plan = samples.mixed_plan(edit rng)
  age = samples.mixed_age(edit rng, plan)
  expected = reference.chance(plan, age)
  allowed = expected * (5e-15 + 2e-15 * reference.area(plan, age)) + 5e-324
  expect curve(plan).chance_of_lasting(age).is_near(expected, allowed)
}

test "lives are as close as README.md says, for rates and ages of every size" (seed: u64) {
  var rng = random.new(seed)
  plan = samples.mixed_plan(edit rng)
  for age in [0, samples.mixed_age(edit rng, plan)] {
    if plan[plan.size - 1].1 == 0 {
      expect curve(plan).expected_remaining_life(age) == :unbounded
    } else {
      life = finite(curve(plan).expected_remaining_life(age))
      expect is_near(life, reference.remaining_life(plan, age))
    }
  }
}
