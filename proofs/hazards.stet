// Lemmas about the area under a curve.

part of risks

pub proof fn chance_of_lasting_never_rises(curve: Curve, younger: Age, older: Age) {
  require younger <= older
  claim curve.chance_of_lasting(younger) >= curve.chance_of_lasting(older)

  hazard_never_falls(curve.stretches, younger, older)
  decay.chance_never_rises(curve.hazard_by(younger), curve.hazard_by(older))
}

// The expected life is what remains at age 0, to the last digit.
pub proof fn life_is_what_remains_at_zero(curve: Curve) {
  claim identical(curve.expected_life(), curve.expected_remaining_life(0))

  same_rates_are_same_curve(curve, curve.given_lasted(0))
}

proof fn hazard_never_falls(stretches: [Stretch], younger: SignedAge, older: SignedAge) {
  require younger <= older
  claim hazard_in(stretches, younger) <= hazard_in(stretches, older)

  if stretches.last() is some(last) {
    hazard_never_falls(
      stretches[..stretches.size - 1],
      min(younger, last.from),
      min(older, last.from),
    )
  }
}

// Within a stretch, up to and including its end, the hazard grows at that stretch's rate.
proof fn hazard_of_covering(stretches: [Stretch], index: Int, age: SignedAge) {
  require is_in_order(stretches), 0 <= index < stretches.size, stretches[index].from <= age
  require index + 1 == stretches.size or age <= stretches[index + 1].from
  claim hazard_in(stretches, age)
    == hazard_in(stretches, stretches[index].from)
      + stretches[index].rate.units * (age.units - stretches[index].from.units)

  if index + 1 < stretches.size {
    hazard_of_covering(stretches[..stretches.size - 1], index, age)
  }
}
