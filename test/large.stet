// Puts a million breakpoints through every call. A step that took quadratic time wouldn't finish.
import risks { Age, Cause, Causes, Curve, SignedAge, SignedRate, Stretch }

const cause_count = 1000
const stretch_count = 1000

// The causes take turns to change their rates, so no two share a breakpoint after age 0.
fn cause(number: Int) -> Cause {
  stretches = List.filled_by(stretch_count, index => Stretch {
    from: SignedAge.units(if index == 0 { 0 } else { index * cause_count + number }),
    rate: SignedRate.units((number + 1) * (index + 1) * 10_000),
  })

  Cause { name: "cause {number}", curve: Curve.of(stretches) }
}

fn check(holds: Bool, what: Str) {
  if not holds { panic("it's false that {what}") }
}

fn main() {
  causes = Causes.of(List.filled_by(cause_count, number => number).map(number => cause(number)))
  total = causes.total
  check(total.stretches.size == 1 + cause_count * (stretch_count - 1), "every breakpoint is kept")
  check(total.plus(total) == total.scaled(2), "doubling is adding")
  check(total.delayed(5).given_lasted(5) == total, "lasting undoes a delay")
  check(total.spliced(0.5, total) == total, "a splice with itself changes nothing")

  chances = total.stretches.map(stretch => -total.chance_of_lasting(stretch.from))
  check(chances.is_sorted(), "the chance of lasting never rises")

  // Up to its last breakpoint, the area is close to that of strips a millionth wide.
  :finite(life) = total.expected_life() else panic("the life is unbounded")
  strips = List.filled_by(1_000_000, at => total.chance_of_lasting(SignedAge.units(at)) / 1e6)
  tail = total.chance_of_lasting(1) / F64(total.final_rate())
  check(life.is_near(strips.sum() + tail, 1e-6), "the expected life is the area")

  shares = (causes.shares() else panic("nothing ends")).values()
  check(shares.sum().is_near(1.0, 1e-12) and shares.is_sorted(), "higher rates get more blame")
}
