// The textbook formulas, worked out in big integers. They use nothing of the package's but its
// number types, and no float until the answer, so they're right for rates and ages of every size.

import big { Integer }
import risks { Age, Rate }

// A curve as it's written: each age at which a rate begins, in order, from 0.
pub type Plan = List<(Age, Rate)>

pub fn chance(plan: Plan, age: Age) -> F64 { ratio(lasting([plan], 0, age), one()) }

// The area under the curve, up to an age.
pub fn area(plan: Plan, age: Age) -> F64 { ratio(area_between([plan], 0, age), one()) }

// The final rate mustn't be zero.
pub fn remaining_life(plan: Plan, age: Age) -> F64 {
  var life = Integer.from_int(0)
  for (from, until) in spans([plan], age, none) {
    rate = rate_at(plan, from)
    life = life.add(
      if rate == 0 {
        length = (until else panic("the life is unbounded")) - from
        over(lasting([plan], age, from).mul_int(length.units), 1_000_000)
      } else {
        over(ending([plan], age, from, until).mul_int(1_000_000_000_000), rate.units)
      }
    )
  }

  ratio(life, one())
}

// Each plan's share of the endings before an age, or none if there are no endings.
pub fn shares(plans: [Plan], before: Age?) -> List<F64>? {
  var blames = List.filled(plans.size, Integer.from_int(0)), all = Integer.from_int(0)
  for (from, until) in spans(plans, 0, before) {
    rates = plans.map(plan => rate_at(plan, from).units)
    if rates.sum() == 0 { continue }

    ended = ending(plans, 0, from, until)
    all = all.add(ended)
    for index, rate in rates {
      blames[index] = blames[index].add(over(ended.mul_int(rate), rates.sum()))
    }
  }

  if all.is_zero() { return none }
  blames.map(blame => ratio(blame, all))
}

// Whether a plan has any risk before an age.
pub fn is_at_work(plan: Plan, before: Age?) -> Bool {
  spans([plan], 0, before).any(((from, _)) => rate_at(plan, from) > 0)
}

fn rate_at(plan: Plan, age: Age) -> Rate {
  (plan.last_where(((from, _)) => from <= age) else panic("a plan begins at 0")).1
}

// Cuts the ages from `start` to `end` at every breakpoint. An end of none never comes.
fn spans(plans: [Plan], start: Age, end: Age?) -> List<(Age, Age?)> {
  var cuts = plans.flat_map(plan => plan.map(((from, _)) => from)) + [start]
  cuts.retain(cut => start <= cut and (end is not some(last) or cut < last))
  cuts.sort()
  cuts.dedup()
  List.filled_by(cuts.size, index => (cuts[index], cuts.get(index + 1) else end))
}

// Every Integer from here on counts 2^-1344ths.
const places = 1344

fn one() -> Integer { Integer.from_int(1).shl(places) }

// The chance that a life which has lasted to `age` ends in a span that has some risk.
fn ending(plans: [Plan], age: Age, from: Age, until: Age?) -> Integer {
  entering = lasting(plans, age, from)
  entering.sub(lasting(plans, age, until else return entering))
}

fn lasting(plans: [Plan], from: Age, until: Age) -> Integer {
  e_to_minus(area_between(plans, from, until))
}

fn area_between(plans: [Plan], start: Age, end: Age) -> Integer {
  var units = Integer.from_int(0)
  for plan in plans {
    for (from, until) in spans([plan], start, end) {
      length = (until else end) - from
      units = units.add(Integer.from_int(rate_at(plan, from).units).mul_int(length.units))
    }
  }

  over(units.shl(places), 1_000_000_000_000_000_000)
}

// Sums the series for a 2^32nd of x, and squares that 32 times. Sixteen terms leave a relative
// error under 1e-100.
fn e_to_minus(x: Integer) -> Integer {
  if x.compare(one().mul_int(places)) > 0 { return Integer.from_int(0) }

  small = x.shr(32).neg()
  var sum = one(), term = one()
  for count in 1..16 {
    term = over(term.mul(small).shr(places), count)
    sum = sum.add(term)
  }

  for _ in 0..32 { sum = sum.mul(sum).shr(places) }
  sum
}

fn over(x: Integer, divisor: Int) -> Integer {
  x.div_rounded(Integer.from_int(divisor), :down) else panic("the divisor is 0")
}

fn ratio(x: Integer, whole: Integer) -> F64 {
  x.divide_to_float(whole) else panic("the ratio isn't a float")
}

// These answers are from Python's decimal module, with 60 digits.
test "the reference gives the nearest float to known answers" {
  expect chance([(0, 1)], 1) == 0.36787944117144233
  expect chance([(0, 0.5), (2, 699)], 3) == 9.85967654375977e-305
  expect remaining_life([(0, 1000), (0.03, 0.000000000001)], 0) == 0.09457622968840165
  expect remaining_life([(0, 7), (1, 0), (3, 1), (14, 0.5)], 2) == 2.0000167017007904
  expect shares([[(0, 1)], [(0, 0), (1, 2)]], 2) == [0.7626095065919816, 0.23739049340801846]
}
