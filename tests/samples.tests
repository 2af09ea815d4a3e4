// Curves and causes for the other tests to use, and helpers for reading their answers.

import random
import risks { Age, Cause, Causes, Curve, ExpectedLife, Rate, SignedAge, SignedRate, Stretch }
import risks { max_age, max_rate }
import ./reference { Plan }

pub fn curve(stretches: [(Age, Rate)]) -> Curve {
  Curve.of(stretches.map(((from, rate)) => Stretch { from, rate }))
}

pub fn causes(named: [(Text, Curve)]) -> Causes {
  Causes.of(named.map(((name, made)) => Cause { name, curve: made }))
}

// Each cause is named for its index.
pub fn numbered_causes(curves: [Curve]) -> Causes {
  causes(List.filled_by(curves.size, index => ("{index}", curves[index])))
}

pub fn finite(life: ExpectedLife) -> F64 {
  :finite(time) = life else panic("the life is unbounded")
  time
}

// A generated curve: a rate in tenths for each half unit of age, of which the last holds forever.
// With so few rates and breakpoints, curves often share them.
pub type Tenths = Int where 0 <= it <= 4
pub type Sketch = List<Tenths> where 1 <= it.size <= 8
pub type Halves = Int where 0 <= it <= 10

pub fn drawn(sketch: Sketch) -> Curve {
  curve(List.filled_by(sketch.size, index => (halves(index), tenths(sketch[index]))))
}

// The rate that a sketch gives to an age, worked out without the package.
pub fn sketched_rate(sketch: Sketch, age: Age) -> Rate {
  tenths(sketch[min(age.units / 500_000, sketch.size - 1)])
}

pub fn halves(count: Int) -> Age { SignedAge.units(count * 500_000) }

fn tenths(count: Int) -> Rate { SignedRate.units(count * 100_000_000_000) }

// Every age at which two sketches, end to end, could have a breakpoint, and the age just before.
pub fn probes() -> List<Age> {
  var ages: List<Age> = [0, max_age]
  for count in 1..20 { ages.extend([halves(count) - 0.000001, halves(count)]) }
  ages
}

pub fn is_near(actual: F64, expected: F64) -> Bool {
  (actual - expected).abs() <= 1e-13 * expected.abs()
}

// A generated curve whose rates and lengths are of every size, side by side. It has up to 6
// stretches, or now and then up to 30, which are gentle enough for some lives to reach the last.
pub fn mixed_plan(edit rng: random.Rng, top_rate: Rate = max_rate) -> Plan {
  var plan = Plan(), from = 0
  is_gentle = rng.below(8) == 0
  for _ in 0..=rng.below(if is_gentle { 30 } else { 6 }) {
    rate = if rng.below(5) == 0 { 0 } else { any_size(edit rng, top_rate.units) }
    plan.push((SignedAge.units(from), SignedRate.units(rate)))

    // Lengths that had nothing to do with the rates would nearly all end every life or none. So
    // most are picked to give an area from 0.001 to 1000, or to 1 if it's gentle.
    length = if rate == 0 or (not is_gentle and rng.below(4) == 0) {
      any_size(edit rng, max_age.units)
    } else {
      area = 0.001 * (if is_gentle { 1e3 } else { 1e6 }).pow(rng.float())
      (area * 1e18 / F64(rate)).to_int_clamped(1, max_age.units)
    }

    from = from.checked_add(length) else break
  }

  plan
}

// A number from 1 to `top`, which is as likely to have few digits as many.
pub fn any_size(edit rng: random.Rng, top: Int) -> Int {
  F64(top).pow(rng.float()).to_int_clamped(1, top)
}

// An age at one of a plan's breakpoints, or past it by a time of any size.
pub fn mixed_age(edit rng: random.Rng, plan: Plan) -> Age {
  (from, _) = plan[rng.below(plan.size)]
  if rng.below(3) == 0 { return from }
  from.checked_add(SignedAge.units(any_size(edit rng, max_age.units))) else max_age
}
