// Why a call was refused, and the words that tell a user so.

part of risks

// The cases are grouped by the calls that give them.
pub type Problem =
  // `Curve.of`
  | not_from_zero
  | out_of_order(Int)  // The index of a stretch that begins no later than the one before it.

  // `Curve.plus`, `Curve.sum`, `Curve.scaled` and `Causes.of`
  | rate_too_large

  // `Curve.scaled`
  | inexact_rate
  | scaled_to_zero(Age)  // Where the first stretch begins whose rate would round to zero.

  // `Curve.delayed`
  | age_too_large

  // `Causes.of` and `Tally.of`
  | repeated_cause(Text)  // The name.

  // `Tally.of`
  | bands_not_from_zero
  | band_out_of_order(Int)       // The index of a band that begins no later than the one before it.
  | stops_before_it_begins(Int)  // The index of the record.
  | unlisted_cause(Int)          // The index of the record.

  // `Tally.of` and `Tally.pooled`
  | time_too_large
  | count_too_large

  // `Tally.pooled`
  | different_causes
  | different_bands

  // `Tally.estimated`
  | unwatched_band(Age)          // Where the band begins.
  | inexact_estimate(Text, Age)  // The cause's name, and where the band begins.
  | rounded_to_zero(Text, Age)   // The cause's name, and where the band begins.
  | estimate_too_large(Age)      // Where the band begins.

  // `Curve.converted`, `Causes.converted` and `Tally.converted`
  | units_not_positive
  | inexact_age(Age)              // Where the stretch or band begins, in the old unit.
  | converted_age_too_large(Age)  // Where the stretch or band begins, in the old unit.

  // `Curve.converted` and `Causes.converted`. Each of the three has the cause's name, or none for a
  // curve by itself, and where the stretch begins, in the old unit.
  | inexact_converted_rate(Text?, Age)
  | converted_to_zero(Text?, Age)
  | converted_rate_too_large(Text?, Age)

  // `Tally.converted`
  | inexact_time(Age)              // Where the band begins, in the old unit.
  | converted_time_too_large(Age)  // Where the band begins, in the old unit.

  // `Causes.converted`
  | converted_total_too_large

pub Problem is Shown {
  fn text(self) -> Text {
    match self {
      :not_from_zero => "a curve has to begin with a stretch from age 0"
      :out_of_order(index) => "the stretch at index {index} has to begin after the one before it"
      :rate_too_large => "a rate would be more than {max_rate}"
      :inexact_rate => "a scaled rate would need more than 12 places, so choose a way to round it"
      :scaled_to_zero(from) => "the scaled rate from age {from} would round to zero, "
        + "so round up or use a longer unit of time"
      :age_too_large => "a breakpoint would be later than age {max_age}"
      :repeated_cause(name) => "two causes are named {name}"
      :bands_not_from_zero => "the first band has to begin at age 0"
      :band_out_of_order(index) => "the band at index {index} has to begin after the one before it"
      :stops_before_it_begins(index) => "the record at index {index} stops before it begins"
      :unlisted_cause(index) => "the record at index {index} names a cause that isn't listed"
      :time_too_large => "the time watched in a band would be more than {max_age}"
      :count_too_large => "a cause would have more than {max_count} endings in a band"
      :different_causes => "tallies only pool if they name the same causes, in the same order"
      :different_bands => "tallies only pool if their bands begin at the same ages"
      :unwatched_band(from) =>
        "no time was watched in the band from age {from}, so add records or join it to a neighbor"
      :inexact_estimate(name, from) =>
        "the rate of {name} in the band from age {from} would need more than 12 places, "
          + "so choose a way to round it"
      :rounded_to_zero(name, from) =>
        "{name} ended a life in the band from age {from}, but its rate there would round to zero, "
          + "so round up or use a longer unit of time"
      :estimate_too_large(from) =>
        "the total rate in the band from age {from} would be more than {max_rate}, "
          + "so widen the band or use a shorter unit of time"
      :units_not_positive => "the numbers of old and new units both have to be at least 1"
      :inexact_age(age) => "age {age} would need more than 6 places, and ages are never rounded, so use {advice_on_units}"
      :converted_age_too_large(age) =>
        "age {age} would be more than {max_age}, so use a longer unit of time"
      :inexact_converted_rate(name, from) =>
        "{which_rate(name, from)} would need more than 12 places, so choose a way to round it"
      :converted_to_zero(name, from) =>
        "{which_rate(name, from)} would round to zero, so round up or use a longer unit of time"
      :converted_rate_too_large(name, from) =>
        "{which_rate(name, from)} would be more than {max_rate}, so use a shorter unit of time"
      :inexact_time(from) =>
        "the time watched in the band from age {from} would need more than 6 places, and times are "
          + "never rounded, so use {advice_on_units}"
      :converted_time_too_large(from) =>
        "the time watched in the band from age {from} would be more than {max_age}, "
          + "so use a longer unit of time"
      :converted_total_too_large =>
        "the causes' total rate would be more than {max_rate}, so use a shorter unit of time"
    }
  }
}

// Other refusals ask for a longer unit, so this can't offer only shorter ones.
const advice_on_units = "a unit of time that divides the old one evenly, "
  + "or a longer one in which every age and time still has at most 6 places, "
  + "such as 10, 100 or 1,000 old units if they're whole numbers"

fn which_rate(cause: Text?, from: Age) -> Text {
  name = cause else return "the rate from age {from}"
  "the rate of {name} from age {from}"
}
