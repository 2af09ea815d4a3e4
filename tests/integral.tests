// A slow model of lives and shares, which uses nothing of the package's but its number types.

import risks { Age }
import ./samples { Sketch, sketched_rate }

// For a life that has lasted to `from` under all of the sketched risks, this integrates `weight`
// times the chance of lasting, by Simpson's rule. The ages have to be whole halves. With no end, it
// stops when under e^-30 of the lives that end are left.
pub fn integral(sketches: [Sketch], from: Age, until: Age?, weight: fn(Age) -> F64) -> F64 {
  var total = 0.0, alive = 1.0, age = from
  while age < (until else from + 310) {
    rate = sketches.sum(sketch => F64(sketched_rate(sketch, age)))
    slices = 16
    width = 0.5 / F64(slices)
    kept = (-rate * width / 2.0).exp()
    here = weight(age)
    for _ in 0..slices {
      total += here * alive * (1.0 + 4.0 * kept + kept * kept) * width / 6.0
      alive *= kept * kept
    }

    age += 0.5
  }

  total
}
