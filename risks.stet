// Lifetimes described by failure rates that change with age.
//
// Ages and rates are exact decimals, in any one unit of time that the caller likes.

pub module

must only panic explicitly

part problems, starts, rounding, combining, shifting, lifetime, causes, blame
part records, tallying, estimating, converting
part proofs/stretches, proofs/hazards, proofs/times, proofs/estimates, proofs/tallies, proofs/units

import math
import ./decay { Hazard }
import ./range_sums { RangeSums }

// The signed types are for reading and converting, as in `Age.of(try SignedAge.read(text))`.
pub type SignedAge = Decimal(6)
pub type SignedRate = Decimal(12)
pub type SignedFactor = Decimal(12)

// An age, or a length of time.
pub type Age = SignedAge where it >= 0

// Endings per unit of time, among those that have lasted so far. It isn't a chance, and may be
// more than 1.
pub type Rate = SignedRate where it >= 0

// What to multiply rates by.
pub type Factor = SignedFactor where it >= 0

pub const max_age: Age = SignedAge.units(Int.max_value())
pub const max_rate: Rate = SignedRate.units(Int.max_value())

// A rate that holds from an age until the next stretch begins, or forever if it's the last.
pub data Stretch { from: Age, rate: Rate }

// A rate for every age. Neighboring stretches never have the same rate, so there's just one way to
// write each curve, and `==` says whether two have the same rate at every age.
pub type Curve {
  pub readonly stretches: List<Stretch>,
  hazards: List<Hazard>,  // The hazard that has built up by the start of each stretch.
}
  claim is_in_order(@stretches) and has_no_repeats(@stretches)
  claim are_hazards_of(@hazards, @stretches)

pub Curve is Equal

// Makes a curve from its stretches, and joins neighbors that have the same rate.
pub fn Curve.of(stretches: [Stretch]) -> Curve fails Problem {
  claim succeeds == is_in_order(stretches)
  claim (fails :not_from_zero) == not is_from_zero(stretches, stretch => stretch.from)
  claim if fails { fails :not_from_zero or fails :out_of_order(_) }
  claim if fails :out_of_order(index) {
    is_first_out_of_order(stretches, stretch => stretch.from, index)
  }

  claim if succeeds {
    every age: Age { rate_in(result.stretches, age) == rate_in(stretches, age) }
  }

  check_starts(stretches, stretch => stretch.from) catch flaw {
    match flaw {
      :not_from_zero => fail :not_from_zero
      :out_of_order(index) => fail :out_of_order(index)
    }
  }

  joined(stretches)
}

// A curve with the same rate at every age.
pub fn Curve.constant(rate: Rate) -> Curve {
  claim every age: Age { result.rate_at(age) == rate }

  joined([Stretch { from: 0, rate }])
}

// Every curve is made here.
fn joined(stretches: [Stretch]) -> Curve {
  proved require is_in_order(stretches)
  claim every age: Age { rate_in(result.stretches, age) == rate_in(stretches, age) }
  claim if has_no_repeats(stretches) { result.stretches == stretches }

  var kept: List<Stretch> = [stretches[0]]
  for index in 1..stretches.size {
    invariant kept[kept.size - 1].from <= stretches[index - 1].from
    invariant kept[kept.size - 1].rate == stretches[index - 1].rate

    // Leaving out a stretch that repeats a rate changes the rate at no age.
    invariant every age: Age { rate_in(kept, age) == rate_in(stretches[..index], age) }

    if stretches[index].rate != stretches[index - 1].rate { kept.push(stretches[index]) }
  }

  Curve { hazards: running_hazards(kept), stretches: kept }
}

// At a breakpoint, this is the rate of the stretch that begins there.
pub fn Curve.rate_at(self, age: Age) -> Rate {
  claim result == rate_in(@stretches, age)

  @stretches[@index_at(age)].rate
}

// The rate that holds forever, from the last breakpoint on.
pub fn Curve.final_rate(self) -> Rate {
  claim result == @rate_at(max_age)

  @stretches[@stretches.size - 1].rate
}

fn Curve.index_at(self, age: Age) -> Int {
  claim covers(@stretches, result, age)

  @stretches.partition_point(stretch => stretch.from <= age) - 1
}

// Where the stretch at an index ends. An end of none, here and elsewhere, is one that never comes.
fn Curve.end_of(self, index: Size) -> Age? { @stretches.get(index + 1)?.from }

fn is_before(age: Age, end: Age?) -> Bool { end is not some(last) or age < last }

fn earlier(a: Age?, b: Age?) -> Age? {
  first = a else return b
  second = b else return a
  min(first, second)
}

// The claims are written in terms of these definitions.

// The rate of the last stretch that has begun by an age.
pub spec fn rate_in(stretches: [Stretch], age: SignedAge) -> SignedRate {
  claim 0 <= result <= max_rate

  last = stretches.last() else return 0
  if last.from <= age { last.rate } else { rate_in(stretches[..stretches.size - 1], age) }
}

pub spec fn is_in_order(stretches: [Stretch]) -> Bool {
  starts_rise_from_zero(stretches, stretch => stretch.from)
}

spec fn has_no_repeats(stretches: [Stretch]) -> Bool {
  every index in 1..stretches.size { stretches[index - 1].rate != stretches[index].rate }
}

// Whether an age lies in the stretch at an index.
spec fn covers(stretches: [Stretch], index: Int, age: SignedAge) -> Bool {
  0 <= index < stretches.size
    and stretches[index].from <= age
    and (index + 1 == stretches.size or age < stretches[index + 1].from)
}
