// Lemmas about the rates that are estimated from a tally.

part of risks

// Whether some bands are in order from the first, and include each with endings and the next one.
spec fn Endings.turns_only_in(self, bands: [Int], band_count: Int) -> Bool {
  bands.size > 0
    and bands[0] == 0
    and every later, band in bands {
      0 <= band < band_count and every index in 0..later { bands[index] < band }
    }
    and every band, _ in @counts {
      bands.has(band) and (band + 1 == band_count or bands.has(band + 1))
    }
}

// A band that's skipped has no endings, and nor has the last one before it that isn't.
proof fn turns_give_every_rate(
  tally: Tally,
  name: Str,
  bands: [Int],
  stretches: [Stretch],
  rounding: Round?,
) {
  require tally.names.has(name), tally.ended_by[name].turns_only_in(bands, tally.starts.size)
  require stretches.size == bands.size,
    every index, stretch in stretches {
      stretch.from == tally.starts[bands[index]]
        and stretch.rate.units == tally.quotient_in(bands[index], name, rounding)
    }

  claim is_in_order(stretches) and tally.has_rates(name, stretches, rounding)

  prove every age: Age {
    rate_in(stretches, age).units
      == tally.quotient_in(band_just_after(tally.starts, age), name, rounding)
  } by {
    spec band = band_just_after(tally.starts, age)
    spec index = (bands.find_where(later => later > band) else bands.size) - 1
    prove covers(stretches, index, age)
    prove bands[index] == band
      or (tally.count(name, band) == 0 and tally.count(name, bands[index]) == 0)
  }
}

proof fn total_of_estimates(
  tally: Tally,
  list: [Cause],
  names: [Text],
  rounding: Round?,
  band: Int,
  age: Age,
) {
  require list.size == names.size,
    every index, cause in list {
      rate_in(cause.curve.stretches, age).units == tally.quotient_in(band, names[index], rounding)
    }

  claim total_rate(curves_of(list), age).units == tally.total_in(band, names, rounding)
}
