// Puts a million breakpoints through every call. A step that took quadratic time wouldn't finish.
import math
import risks { Causes, Curve, SignedAge, SignedRate }
import ./helpers { causes_taking_turns, check }

const cause_count = 1000
const stretch_count = 1000

// The area under the chance of lasting times a weight. It's the expected life if the weight is 1,
// and a cause's share if it's that cause's rate. Each strip is a millionth wide, so no rate changes
// within one, and from age 1 on none changes at all.
fn weighted_life(total: Curve, weight: Curve) -> F64 {
  var area = math.ExactSum.new()
  for at in 0..=1_000_000 {
    age = SignedAge.units(at)
    rate = F64(total.rate_at(age))
    ending = if age == 1 { 1.0 } else { -(-rate / 1e6).expm1() }
    area.add(F64(weight.rate_at(age)) * total.chance_of_lasting(age) * ending / rate)
  }

  area.value()
}

fn main() {
  causes = Causes.of(
    causes_taking_turns(List.filled(cause_count, stretch_count), (number, index) => {
      SignedRate.units((number + 1) * (index + 1) * 10_000)
    })
  )

  total = causes.total
  check(total.stretches.size == 1 + cause_count * (stretch_count - 1), "every breakpoint is kept")
  check(total.plus(total) == total.scaled(2), "doubling is adding")
  check(total.delayed(5).given_lasted(5) == total, "lasting undoes a delay")
  check(total.spliced(0.5, total) == total, "a splice with itself changes nothing")
  check(causes.converted(1, 8).converted(8, 1) == causes, "an exact change of unit can be undone")

  chances = total.stretches.map(stretch => -total.chance_of_lasting(stretch.from))
  check(chances.is_sorted(), "the chance of lasting never rises")

  // Up to its last breakpoint, the area is close to that of strips a millionth wide.
  :finite(life) = total.expected_life() else panic("the life is unbounded")
  strips = List.filled_by(1_000_000, at => total.chance_of_lasting(SignedAge.units(at)) / 1e6)
  tail = total.chance_of_lasting(1) / F64(total.final_rate())
  check(life.is_near(strips.sum() + tail, 1e-6), "the expected life is the area")

  shares = (causes.shares() else panic("nothing ends")).values()
  check(shares.sum().is_near(1.0, 1e-12) and shares.is_sorted(), "higher rates get more blame")

  // Rounding errors mustn't build up over a million breakpoints.
  check(life.is_near(weighted_life(total, Curve.constant(1)), 1e-13 * life), "the life is accurate")
  for number in [0, cause_count / 2, cause_count - 1] {
    expected = weighted_life(total, causes.list[number].curve)
    check(shares[number].is_near(expected, 1e-13 * expected), "share {number} is accurate")
  }
}
