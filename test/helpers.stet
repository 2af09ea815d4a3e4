// What the scripts share. They're built as programs, so they can't use the helpers in tests/.

import risks { Cause, Curve, Rate, SignedAge, Stretch }

pub fn check(holds: Bool, what: Str) {
  if not holds { panic("it's false that {what}") }
}

// Each cause has as many stretches as `sizes` says, and `rate_of` is given the cause's number and
// the stretch's index. The causes take turns to change their rates, a millionth apart, so no two
// share a breakpoint after age 0.
pub fn causes_taking_turns(sizes: [Int], rate_of: fn(Int, Int) -> Rate) -> List<Cause> {
  List.filled_by(sizes.size, number => {
    stretches = List.filled_by(sizes[number], index => Stretch {
      from: SignedAge.units(if index == 0 { 0 } else { index * sizes.size + number }),
      rate: rate_of(number, index),
    })

    Cause { name: "cause {number}", curve: Curve.of(stretches) }
  })
}
