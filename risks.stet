// Lifetimes described by failure rates that change with age.
//
// Ages and rates are exact decimals, in any one unit of time that the caller likes.

pub module

must only panic explicitly

part starts, rounding, combining, shifting, lifetime, causes, blame
part records, tallying, estimating, converting
part proofs/stretches, proofs/hazards, proofs/times, proofs/estimates, proofs/tallies, proofs/units

import math
import ./decay { Hazard }
import ./range_sums { RangeSums }

// The signed types are for reading and converting, as in `Age.of(try SignedAge.read(text))`.
pub type SignedAge = Decimal(6)
pub type SignedRate = Decimal(12)
pub type SignedFactor = Decimal(12)

// An age, or a length of time.
pub type Age = SignedAge where it >= 0

// Endings per unit of time, among those that have lasted so far. It isn't a chance, and may be
// more than 1.
pub type Rate = SignedRate where it >= 0

// What to multiply rates by.
pub type Factor = SignedFactor where it >= 0

pub const max_age: Age = SignedAge.units(Int.max_value())
pub const max_rate: Rate = SignedRate.units(Int.max_value())

// A rate that holds from an age until the next stretch begins, or forever if it's the last.
pub data Stretch { from: Age, rate: Rate }

// Why a call was refused.
pub type Problem =
  | not_from_zero
  | out_of_order(Int)  // The index of a stretch that begins no later than the one before it.
  | rate_too_large
  | inexact_rate
  | scaled_to_zero(Age)  // Where the first stretch begins whose rate would round to zero.
  | age_too_large
  | repeated_cause(Text)
  | bands_not_from_zero
  | band_out_of_order(Int)       // The index of a band that begins no later than the one before it.
  | stops_before_it_begins(Int)  // The index of the record, here and in the next case.
  | unlisted_cause(Int)
  | time_too_large
  | count_too_large
  | different_causes
  | different_bands
  | unwatched_band(Age)  // The age at which the band begins, here and in the cases below.
  | inexact_estimate(Text, Age)
  | rounded_to_zero(Text, Age)
  | estimate_too_large(Age)
  | units_not_positive
  | inexact_age(Age)  // Where the stretch or band begins, in the old unit, here and below.
  | converted_age_too_large(Age)
  | inexact_converted_rate(Text?, Age)  // The cause's name is none for a curve by itself.
  | converted_to_zero(Text?, Age)
  | converted_rate_too_large(Text?, Age)
  | inexact_time(Age)
  | converted_time_too_large(Age)
  | converted_total_too_large

pub Problem is Shown {
  fn text(self) -> Text {
    match self {
      :not_from_zero => "a curve has to begin with a stretch from age 0"
      :out_of_order(index) => "the stretch at index {index} has to begin after the one before it"
      :rate_too_large => "a rate would be more than {max_rate}"
      :inexact_rate => "a scaled rate would need more than 12 places, so choose a way to round it"
      :scaled_to_zero(from) => "the scaled rate from age {from} would round to zero, "
        + "so round up or use a longer unit of time"
      :age_too_large => "a breakpoint would be later than age {max_age}"
      :repeated_cause(name) => "two causes are named {name}"
      :bands_not_from_zero => "the first band has to begin at age 0"
      :band_out_of_order(index) => "the band at index {index} has to begin after the one before it"
      :stops_before_it_begins(index) => "the record at index {index} stops before it begins"
      :unlisted_cause(index) => "the record at index {index} names a cause that isn't listed"
      :time_too_large => "the time watched in a band would be more than {max_age}"
      :count_too_large => "a cause would have more than {max_count} endings in a band"
      :different_causes => "tallies only pool if they name the same causes, in the same order"
      :different_bands => "tallies only pool if their bands begin at the same ages"
      :unwatched_band(from) =>
        "no time was watched in the band from age {from}, so add records or join it to a neighbor"
      :inexact_estimate(name, from) =>
        "the rate of {name} in the band from age {from} would need more than 12 places, "
          + "so choose a way to round it"
      :rounded_to_zero(name, from) =>
        "{name} ended a life in the band from age {from}, but its rate there would round to zero, "
          + "so round up or use a longer unit of time"
      :estimate_too_large(from) =>
        "the total rate in the band from age {from} would be more than {max_rate}, "
          + "so widen the band or use a shorter unit of time"
      :units_not_positive => "the numbers of old and new units both have to be at least 1"
      :inexact_age(age) =>
        "age {age} would need more than 6 places, and ages are never rounded, so use {exact_unit}"
      :converted_age_too_large(age) =>
        "age {age} would be more than {max_age}, so use a longer unit of time"
      :inexact_converted_rate(name, from) =>
        "{which_rate(name, from)} would need more than 12 places, so choose a way to round it"
      :converted_to_zero(name, from) =>
        "{which_rate(name, from)} would round to zero, so round up or use a longer unit of time"
      :converted_rate_too_large(name, from) =>
        "{which_rate(name, from)} would be more than {max_rate}, so use a shorter unit of time"
      :inexact_time(from) =>
        "the time watched in the band from age {from} would need more than 6 places, and times are "
          + "never rounded, so use {exact_unit}"
      :converted_time_too_large(from) =>
        "the time watched in the band from age {from} would be more than {max_age}, "
          + "so use a longer unit of time"
      :converted_total_too_large =>
        "the causes' total rate would be more than {max_rate}, so use a shorter unit of time"
    }
  }
}

// Other refusals ask for a longer unit, so this can't offer only shorter ones.
const exact_unit = "a unit of time that divides the old one evenly, "
  + "or a longer one in which every age and time still has at most 6 places, "
  + "such as 10, 100 or 1,000 old units if they're whole numbers"

fn which_rate(cause: Text?, from: Age) -> Text {
  name = cause else return "the rate from age {from}"
  "the rate of {name} from age {from}"
}

// A rate for every age. Neighboring stretches never have the same rate, so there's just one way to
// write each curve, and `==` says whether two have the same rate at every age.
pub type Curve {
  pub readonly stretches: List<Stretch>,
  hazards: List<Hazard>,  // The hazard that has built up by the start of each stretch.
}
  claim is_in_order(@stretches) and has_no_repeats(@stretches)
  claim are_hazards_of(@hazards, @stretches)

pub Curve is Equal

// Makes a curve from its stretches, and joins neighbors that have the same rate.
pub fn Curve.of(stretches: [Stretch]) -> Curve fails Problem {
  claim succeeds == is_in_order(stretches)
  claim (fails :not_from_zero) == not is_from_zero(stretches, stretch => stretch.from)
  claim if fails { fails :not_from_zero or fails :out_of_order(_) }
  claim if fails :out_of_order(index) {
    is_first_out_of_order(stretches, stretch => stretch.from, index)
  }

  claim if succeeds {
    every age: Age { rate_in(result.stretches, age) == rate_in(stretches, age) }
  }

  check_starts(stretches, stretch => stretch.from) catch flaw {
    match flaw {
      :not_from_zero => fail :not_from_zero
      :out_of_order(index) => fail :out_of_order(index)
    }
  }

  joined(stretches)
}

// A curve with the same rate at every age.
pub fn Curve.constant(rate: Rate) -> Curve {
  claim every age: Age { result.rate_at(age) == rate }

  joined([Stretch { from: 0, rate }])
}

// Every curve is made here.
fn joined(stretches: [Stretch]) -> Curve {
  proved require is_in_order(stretches)
  claim every age: Age { rate_in(result.stretches, age) == rate_in(stretches, age) }
  claim if has_no_repeats(stretches) { result.stretches == stretches }

  var kept: List<Stretch> = [stretches[0]]
  for index in 1..stretches.size {
    invariant kept[kept.size - 1].from <= stretches[index - 1].from
    invariant kept[kept.size - 1].rate == stretches[index - 1].rate

    // Leaving out a stretch that repeats a rate changes the rate at no age.
    invariant every age: Age { rate_in(kept, age) == rate_in(stretches[..index], age) }

    if stretches[index].rate != stretches[index - 1].rate { kept.push(stretches[index]) }
  }

  Curve { hazards: running_hazards(kept), stretches: kept }
}

// At a breakpoint, this is the rate of the stretch that begins there.
pub fn Curve.rate_at(self, age: Age) -> Rate {
  claim result == rate_in(@stretches, age)

  @stretches[@index_at(age)].rate
}

// The rate that holds forever, from the last breakpoint on.
pub fn Curve.final_rate(self) -> Rate {
  claim result == @rate_at(max_age)

  @stretches[@stretches.size - 1].rate
}

fn Curve.index_at(self, age: Age) -> Int {
  claim covers(@stretches, result, age)

  @stretches.partition_point(stretch => stretch.from <= age) - 1
}

// Where the stretch at an index ends. An end of none, here and elsewhere, is one that never comes.
fn Curve.end_of(self, index: Size) -> Age? { @stretches.get(index + 1)?.from }

fn is_before(age: Age, end: Age?) -> Bool { end is not some(last) or age < last }

fn earlier(a: Age?, b: Age?) -> Age? {
  first = a else return b
  second = b else return a
  min(first, second)
}

// The claims are written in terms of these definitions.

// The rate of the last stretch that has begun by an age.
pub spec fn rate_in(stretches: [Stretch], age: SignedAge) -> SignedRate {
  claim 0 <= result <= max_rate

  last = stretches.last() else return 0
  if last.from <= age { last.rate } else { rate_in(stretches[..stretches.size - 1], age) }
}

pub spec fn is_in_order(stretches: [Stretch]) -> Bool {
  starts_rise_from_zero(stretches, stretch => stretch.from)
}

spec fn has_no_repeats(stretches: [Stretch]) -> Bool {
  every index in 1..stretches.size { stretches[index - 1].rate != stretches[index].rate }
}

// Whether an age lies in the stretch at an index.
spec fn covers(stretches: [Stretch], index: Int, age: SignedAge) -> Bool {
  0 <= index < stretches.size
    and stretches[index].from <= age
    and (index + 1 == stretches.size or age < stretches[index + 1].from)
}
