// Curves for the other tests to use.

import risks { Age, Curve, Rate, SignedAge, SignedRate, Stretch, max_age }

pub fn curve(stretches: [(Age, Rate)]) -> Curve {
  Curve.of(stretches.map(((from, rate)) => Stretch { from, rate }))
}

// A generated curve: a rate in tenths for each half unit of age, of which the last holds forever.
// With so few rates and breakpoints, curves often share them.
pub type Tenths = Int where 0 <= it <= 4
pub type Sketch = List<Tenths> where 1 <= it.size <= 8
pub type Halves = Int where 0 <= it <= 10

pub fn drawn(sketch: Sketch) -> Curve {
  curve(List.filled_by(sketch.size, index => (halves(index), tenths(sketch[index]))))
}

// The rate that a sketch gives to an age, worked out without the package.
pub fn sketched_rate(sketch: Sketch, age: Age) -> Rate {
  tenths(sketch[min(age.units / 500_000, sketch.size - 1)])
}

pub fn halves(count: Int) -> Age { SignedAge.units(count * 500_000) }

fn tenths(count: Int) -> Rate { SignedRate.units(count * 100_000_000_000) }

// Every age at which two sketches, end to end, could have a breakpoint, and the age just before.
pub fn probes() -> List<Age> {
  var ages: List<Age> = [0, max_age]
  for count in 1..20 { ages.extend([halves(count) - 0.000001, halves(count)]) }
  ages
}

pub fn is_near(actual: F64, expected: F64) -> Bool {
  (actual - expected).abs() <= 1e-13 * expected.abs()
}

// A slow model that uses nothing of the package's. For a life that has lasted to `from` under all
// of the sketched risks, it integrates `weight` times the chance of lasting, by Simpson's rule. The
// ages have to be whole halves. With no end, it stops when under e^-30 of the lives that end are
// left.
pub fn integral(sketches: [Sketch], from: Age, until: Age?, weight: fn(Age) -> F64) -> F64 {
  var total = 0.0, alive = 1.0, age = from
  while age < (until else from + 310) {
    rate = sketches.sum(sketch => F64(sketched_rate(sketch, age)))
    slices = 16
    width = 0.5 / F64(slices)
    kept = (-rate * width / 2.0).exp()
    here = weight(age)
    for _ in 0..slices {
      total += here * alive * (1.0 + 4.0 * kept + kept * kept) * width / 6.0
      alive *= kept * kept
    }

    age += 0.5
  }

  total
}
