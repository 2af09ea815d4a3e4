// What a curve says about how long a life lasts.

part of risks

// The chance that a life hasn't ended by an age.
pub fn Curve.chance_of_lasting(self, age: Age) -> F64 {
  claim 0.0 <= result <= 1.0
  claim if age == 0 { result == 1.0 }
  claim result == decay.chance(hazard_in(@stretches, age))

  decay.chance(@hazard_by(age))
}

// The mean length of a life. It's unbounded if some lives never end, however few.
pub type ExpectedLife = finite(F64) | unbounded

pub fn Curve.expected_life(self) -> ExpectedLife {
  claim (result is :unbounded) == (@final_rate() == 0)

  if @final_rate() == 0 { return :unbounded }

  var time = math.ExactSum.new()
  for index, stretch in @stretches {
    time.add(decay.chance(@hazards[index]) * time_lived(stretch, @end_of(index)))
  }

  :finite(time.value())
}

// How much longer something lasts on average, if it has lasted to an age.
pub fn Curve.expected_remaining_life(self, age: Age) -> ExpectedLife {
  claim (result is :unbounded) == (@final_rate() == 0)
  claim identical(result, @given_lasted(age).expected_life())

  // Conditioning first is exact. Dividing by the chance of getting this far would give 0 / 0 at a
  // great age.
  @given_lasted(age).expected_life()
}

// The mean time that's lived in a stretch, by something that enters it.
fn time_lived(stretch: Stretch, end: Age?) -> F64 {
  proved require end is not none or stretch.rate > 0

  rate = F64(stretch.rate)
  until = end else return 1.0 / rate
  length = F64(until - stretch.from)

  // expm1 keeps the digits that 1 - exp would lose at a tiny rate.
  if stretch.rate == 0 { length } else { -(-rate * length).expm1() / rate }
}

// The area under the curve up to an age, exactly.
fn Curve.hazard_by(self, age: Age) -> Hazard {
  claim result == hazard_in(@stretches, age)

  index = @index_at(age)
  proof hazard_of_covering(@stretches, index, age)
  @hazards[index] + hazard_until(@stretches[index], age)
}

fn running_hazards(stretches: [Stretch]) -> List<Hazard> {
  proved require is_in_order(stretches)
  claim are_hazards_of(result, stretches)

  var hazards: List<Hazard> = [0]
  for index in 1..stretches.size {
    hazards.push(hazards[index - 1] + hazard_until(stretches[index - 1], stretches[index].from))
  }

  hazards
}

fn hazard_until(stretch: Stretch, age: Age) -> Hazard {
  proved require stretch.from <= age

  i128(stretch.rate.units) * (age - stretch.from).units
}

// The sum of each rate times the time that was spent at it, up to an age.
spec fn hazard_in(stretches: [Stretch], age: SignedAge) -> Int {
  claim if age >= 0 { 0 <= result <= max_rate.units * age.units }

  last = stretches.last() else return 0
  hazard_in(stretches[..stretches.size - 1], min(age, last.from))
    + last.rate.units * max(age.units - last.from.units, 0)
}

spec fn are_hazards_of(hazards: [Hazard], stretches: [Stretch]) -> Bool {
  hazards.size == stretches.size
    and every index, stretch in stretches { hazards[index] == hazard_in(stretches, stretch.from) }
}
