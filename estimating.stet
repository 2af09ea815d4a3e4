// Estimates each cause's rates from a tally.

part of risks

// The causes, in the order named. A cause's rate in each band is its endings there, divided by the
// time watched there. If that needs more places than a rate has, it's refused, unless you say how
// to round it.
pub fn Tally.estimated(self, rounding: Round? = none) -> Causes fails Problem {
  if @times.find(0) is some(band) { fail :unwatched_band(@starts[band]) }

  // `Causes.of` would refuse a total that's too large as well, but couldn't say in which band.
  var list = List<Cause>(), totals: List<Rate> = List.filled(@starts.size, 0)
  for name in @names {
    var stretches = List<Stretch>()
    for band in @ended_by[name].turning_bands(@starts.size) {
      from = @starts[band]
      rate = @estimated_rate(name, band, rounding)
      totals[band] = totals[band].checked_add(rate) else fail :estimate_too_large(from)
      stretches.push(Stretch { from, rate })
    }

    list.push(Cause { name, curve: joined(stretches) })
  }

  Causes.of(list)
}

// The bands in which a cause's rate can change, in order: the first, each that has endings, and the
// one after each of those. Visiting all the others would take causes times bands.
fn Endings.turning_bands(self, band_count: Size) -> List<Int> {
  var bands: List<Int> = [0]
  for band, _ in @counts {
    bands.push(band)
    if band + 1 < band_count { bands.push(band + 1) }
  }

  bands.sort()
  bands.dedup()
  bands
}

fn Tally.estimated_rate(self, name: Str, band: Int, rounding: Round?) -> Rate fails Problem {
  from = @starts[band]
  time = @times[band].units
  endings = @ended_by[name].in_band(band)

  units = endings.mul_div(units_in_one_ending, time, rounding else :down)
    else fail :estimate_too_large(from)

  is_exact = i128(units) * time == i128(endings) * units_in_one_ending
  if rounding is none and not is_exact { fail :inexact_estimate(name, from) }

  // A rate of zero would say that the cause can't strike where it did.
  if units == 0 and endings > 0 { fail :rounded_to_zero(name, from) }

  SignedRate.units(units)
}

// A rate's units times an age's units, for one ending.
const units_in_one_ending = SignedRate(1).units * SignedAge(1).units
