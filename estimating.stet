// Estimates each cause's rates from a tally.

part of risks

// The causes, in the order named. A cause's rate in each band is its endings there, divided by the
// time watched there. If that needs more places than a rate has, it's refused, unless you say how
// to round it.
pub fn Tally.estimated(self, rounding: Round? = none) -> Causes fails Problem {
  claim succeeds == every band, time in @times {
    time > 0
      and @total_in(band, @names, rounding) <= max_rate.units
      and every name in @names { is_acceptable(@count(name, band), time, rounding) }
  }

  claim if succeeds {
    result.list.size == @names.size and every index, cause in result.list {
      cause.name == @names[index] and @has_rates(cause.name, cause.curve.stretches, rounding)
    }
  }

  // No cause is cleared where it ended a life, or blamed where it didn't.
  claim if succeeds {
    every cause in result.list {
      every age: Age {
        (rate_in(cause.curve.stretches, age) == 0)
          == (@count(cause.name, band_just_after(@starts, age)) == 0)
      }
    }
  }

  claim (fails :unwatched_band(_)) == @times.has(0)
  claim if fails problem {
    any band in 0..@starts.size { @has_problem(band, problem, rounding) }
  }

  if @times.find(0) is some(band) { fail :unwatched_band(@starts[band]) }

  // `Causes.of` would refuse a total that's too large as well, but couldn't say in which band.
  var list = List<Cause>(), totals: List<Rate> = List.filled(@starts.size, 0)
  for index, name in @names {
    invariant list.size == index and every at, cause in list {
      cause.name == @names[at] and @has_rates(cause.name, cause.curve.stretches, rounding)
    }

    invariant totals.size == @starts.size
      and every band, total in totals { total.units == @total_in(band, @names[..index], rounding) }
    invariant every done in @names[..index] {
      every band, time in @times { is_acceptable(@count(done, band), time, rounding) }
    }

    list.push(Cause { name, curve: @estimated_curve(name, rounding, edit totals) })
  }

  prove every age: Age { total_rate(curves_of(list), age) <= max_rate } by {
    total_of_estimates(self, list, @names, rounding, band_just_after(@starts, age), age)
  }

  Causes.of(list)
}

// Estimates one cause, and adds its rate in each band to `totals`.
fn Tally.estimated_curve(self, name: Str, rounding: Round?, edit totals: List<Rate>) -> Curve
    fails Problem {
  proved require @names.has(name), not @times.has(0), totals.size == @starts.size
  proved require every band, total in totals {
    total.units + @quotient_in(band, name, rounding) <= @total_in(band, @names, rounding)
  }

  claim if succeeds {
    @has_rates(name, result.stretches, rounding)
      and totals.size == @starts.size
      and every band, time in @times {
        is_acceptable(@count(name, band), time, rounding)
          and totals[band].units == (old totals)[band].units + @quotient_in(band, name, rounding)
      }
  }

  claim never (fails :unwatched_band(_))
  claim if fails problem {
    any band in 0..@starts.size { @has_problem(band, problem, rounding) }
  }

  bands = @ended_by[name].turning_bands(@starts.size)
  var stretches = List<Stretch>()
  for index, band in bands {
    invariant stretches.size == index and every at, stretch in stretches {
      stretch.from == @starts[bands[at]]
        and stretch.rate.units == @quotient_in(bands[at], name, rounding)
        and is_acceptable(@count(name, bands[at]), @times[bands[at]], rounding)
    }

    invariant totals.size == @starts.size and every at, total in totals {
      total.units
        == (old totals)[at].units
          + if bands[..index].has(at) { @quotient_in(at, name, rounding) } else { 0 }
    }

    from = @starts[band]
    rate = @estimated_rate(name, band, rounding)
    totals[band] = totals[band].checked_add(rate) else fail :estimate_too_large(from)
    stretches.push(Stretch { from, rate })
  }

  proof turns_give_every_rate(self, name, bands, stretches, rounding)
  joined(stretches)
}

// The bands in which a cause's rate can change, in order: the first, each that has endings, and the
// one after each of those. Visiting all the others would take causes times bands.
fn Endings.turning_bands(self, band_count: Size) -> List<Int> {
  proved require band_count > 0, every band, _ in @counts { band < band_count }
  claim @turns_only_in(result, band_count)

  var bands: List<Int> = [0]
  for band, _ in @counts {
    invariant bands.has(0) and every listed in bands { 0 <= listed < band_count }
    invariant every done, _ in @counts {
      _rest.has(done) or (bands.has(done) and (done + 1 == band_count or bands.has(done + 1)))
    }

    bands.push(band)
    if band + 1 < band_count { bands.push(band + 1) }
  }

  bands.sort()
  bands.dedup()
  bands
}

fn Tally.estimated_rate(self, name: Str, band: Int, rounding: Round?) -> Rate fails Problem {
  proved require @names.has(name), 0 <= band < @starts.size, @times[band] > 0
  proved require @quotient_in(band, name, rounding) <= @total_in(band, @names, rounding)
  claim if succeeds {
    result.units == @quotient_in(band, name, rounding)
      and is_acceptable(@count(name, band), @times[band], rounding)
  }

  claim never (fails :unwatched_band(_))
  claim if fails problem { @has_problem(band, problem, rounding) }

  from = @starts[band]
  dividend = i128(@ended_by[name].in_band(band)) * units_in_one_ending
  divide_to_rate(dividend, @times[band].units, rounding) catch flaw {
    match flaw {
      :too_large => fail :estimate_too_large(from)
      :inexact => fail :inexact_estimate(name, from)
      :rounds_to_zero => fail :rounded_to_zero(name, from)
    }
  }
}

// A rate's units times an age's units, for one ending.
const units_in_one_ending = SignedRate(1).units * SignedAge(1).units

// The claims are written in terms of these definitions.

// Some endings divided by a time, in 10^-12ths. It's rounded down if no way is named.
pub spec fn quotient(endings: Int, time: Age, rounding: Round?) -> Int {
  claim result >= 0

  if time == 0 or endings <= 0 { return 0 }
  divided(endings * 1_000_000_000_000_000_000, time.units, rounding)
}

// However it's rounded, an estimate is off by less than one in its last place.
pub proof fn estimate_is_close(endings: Count, time: Age, rounding: Round?) {
  require time > 0
  claim (quotient(endings, time, rounding) * time.units - endings * 1_000_000_000_000_000_000).abs()
    < time.units
}

// Whether some endings over a time make a rate.
pub spec fn is_acceptable(endings: Int, time: Age, rounding: Round?) -> Bool {
  time > 0 and divides_to_rate(endings * 1_000_000_000_000_000_000, time.units, rounding)
}

pub spec fn Tally.quotient_in(self, band: Int, name: Str, rounding: Round?) -> Int {
  quotient(@count(name, band), @times.get(band) else 0, rounding)
}

pub spec fn Tally.total_in(self, band: Int, names: [Text], rounding: Round?) -> Int {
  names.sum(name => @quotient_in(band, name, rounding))
}

// Whether some stretches have a cause's quotient at every age of every band.
pub spec fn Tally.has_rates(self, name: Str, stretches: [Stretch], rounding: Round?) -> Bool {
  every age: Age {
    rate_in(stretches, age).units == @quotient_in(band_just_after(@starts, age), name, rounding)
  }
}

// The index of the band whose rate holds at an age. On an edge that's the later band, since a rate
// holds from its start, as with stretches. Compare `band_just_before`.
pub spec fn band_just_after(starts: [Age], age: Age) -> Int {
  claim -1 <= result < starts.size
  claim result == -1 or starts[result] <= age
  claim every later in result + 1..starts.size { age < starts[later] }

  last = starts.last() else return -1
  if last <= age { starts.size - 1 } else { band_just_after(starts[..starts.size - 1], age) }
}

// Whether a refusal to estimate is true of a band.
pub spec fn Tally.has_problem(self, band: Int, problem: Problem, rounding: Round?) -> Bool {
  0 <= band < @starts.size and match problem {
    :unwatched_band(from) =>
      from == @starts[band] and @times[band] == 0 and not @times[..band].has(0)
    :inexact_estimate(name, from) =>
      from == @starts[band] and @estimate_has_flaw(band, name, rounding, :inexact)
    :rounded_to_zero(name, from) =>
      from == @starts[band] and @estimate_has_flaw(band, name, rounding, :rounds_to_zero)
    :estimate_too_large(from) =>
      from == @starts[band] and @total_in(band, @names, rounding) > max_rate.units
    else => false
  }
}

spec fn Tally.estimate_has_flaw(
  self,
  band: Int,
  name: Str,
  rounding: Round?,
  flaw: QuotientFlaw,
) -> Bool {
  time = @times.get(band) else 0
  @names.has(name)
    and time > 0
    and has_flaw(@count(name, band) * 1_000_000_000_000_000_000, time.units, rounding, flaw)
}
