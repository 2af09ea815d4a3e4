// The words of every `Problem`, in the order that problems.stet lists them.

import risks { Problem }

test "a refusal to make a curve or causes says what to mend" {
  expect "{Problem.not_from_zero}" == "a curve has to begin with a stretch from age 0"
  expect "{Problem.out_of_order(2)}"
    == "the stretch at index 2 has to begin after the one before it"
  expect "{Problem.rate_too_large}" == "a rate would be more than 9223372.036854775807"
  expect "{Problem.inexact_rate}"
    == "a scaled rate would need more than 12 places, so choose a way to round it"
  expect "{Problem.scaled_to_zero(2)}"
    == "the scaled rate from age 2.000000 would round to zero, "
      + "so round up or use a longer unit of time"
  expect "{Problem.age_too_large}" == "a breakpoint would be later than age 9223372036854.775807"
  expect "{Problem.repeated_cause("wear")}" == "two causes are named wear"
}

test "a refusal to tally or to pool says what to mend" {
  expect "{Problem.bands_not_from_zero}" == "the first band has to begin at age 0"
  expect "{Problem.band_out_of_order(2)}"
    == "the band at index 2 has to begin after the one before it"
  expect "{Problem.stops_before_it_begins(1)}" == "the record at index 1 stops before it begins"
  expect "{Problem.unlisted_cause(1)}" == "the record at index 1 names a cause that isn't listed"
  expect "{Problem.time_too_large}"
    == "the time watched in a band would be more than 9223372036854.775807"
  expect "{Problem.count_too_large}"
    == "a cause would have more than 9223372036854775807 endings in a band"
  expect "{Problem.different_causes}"
    == "tallies only pool if they name the same causes, in the same order"
  expect "{Problem.different_bands}" == "tallies only pool if their bands begin at the same ages"
}

test "a refusal to estimate says what to do" {
  expect "{Problem.unwatched_band(4)}"
    == "no time was watched in the band from age 4.000000, so add records or join it to a neighbor"
  expect "{Problem.inexact_estimate("wear", 2)}"
    == "the rate of wear in the band from age 2.000000 would need more than 12 places, "
      + "so choose a way to round it"
  expect "{Problem.rounded_to_zero("wear", 2)}"
    == "wear ended a life in the band from age 2.000000, but its rate there would round to zero, "
      + "so round up or use a longer unit of time"
  expect "{Problem.estimate_too_large(2)}"
    == "the total rate in the band from age 2.000000 would be more than 9223372.036854775807, "
      + "so widen the band or use a shorter unit of time"
}

test "a refusal to convert says what to do" {
  expect "{Problem.units_not_positive}"
    == "the numbers of old and new units both have to be at least 1"
  expect "{Problem.inexact_age(1)}"
    == "age 1.000000 would need more than 6 places, and ages are never rounded, "
      + "so use a unit of time that divides the old one evenly, "
      + "or a longer one in which every age and time still has at most 6 places, "
      + "such as 10, 100 or 1,000 old units if they're whole numbers"
  expect "{Problem.converted_age_too_large(5)}"
    == "age 5.000000 would be more than 9223372036854.775807, so use a longer unit of time"
  expect "{Problem.inexact_converted_rate(none, 5)}"
    == "the rate from age 5.000000 would need more than 12 places, so choose a way to round it"
  expect "{Problem.converted_to_zero(none, 5)}"
    == "the rate from age 5.000000 would round to zero, so round up or use a longer unit of time"
  expect "{Problem.converted_to_zero("wear", 5)}"
    == "the rate of wear from age 5.000000 would round to zero, "
      + "so round up or use a longer unit of time"
  expect "{Problem.converted_rate_too_large(none, 5)}"
    == "the rate from age 5.000000 would be more than 9223372.036854775807, "
      + "so use a shorter unit of time"
  expect "{Problem.inexact_time(12)}"
    == "the time watched in the band from age 12.000000 would need more than 6 places, "
      + "and times are never rounded, so use a unit of time that divides the old one evenly, "
      + "or a longer one in which every age and time still has at most 6 places, "
      + "such as 10, 100 or 1,000 old units if they're whole numbers"
  expect "{Problem.converted_time_too_large(12)}"
    == "the time watched in the band from age 12.000000 would be more than 9223372036854.775807, "
      + "so use a longer unit of time"
  expect "{Problem.converted_total_too_large}"
    == "the causes' total rate would be more than 9223372.036854775807, "
      + "so use a shorter unit of time"
}
