import risks { Causes, Curve, Record, SignedRate, Tally, max_age, max_count, max_rate }
import ./samples { causes, curve, finite }
import ./studies { Study, ended, going, names, pump_tally, wear_tally }

test "a curve in months says the same in years" {
  months = curve([(0, 0.05), (6, 0.02), (24, 0.01)])
  years = months.converted(12, 1)
  expect years == curve([(0, 0.6), (0.5, 0.24), (2, 0.12)])
  expect months.chance_of_lasting(36).to_fixed(4) == "0.4584"
  expect years.chance_of_lasting(3).to_fixed(4) == "0.4584"
  expect finite(months.expected_life()).to_fixed(4) == "68.0671"
  expect finite(years.expected_life()).to_fixed(4) == "5.6723"

  expect months.converted(24, 2) == years
  expect years.converted(1, 12) == months
  expect months.converted(7, 7) == months and years.converted(7, 7) == years
}

test "neither unit has to be a whole number of the other" {
  expect curve([(0, 0.001), (730.5, 0.002)]).converted(1461, 4)
    == curve([(0, 0.36525), (2, 0.7305)])
}

const bad_units: List<(Int, Int)> = [(0, 1), (1, 0), (0, 0), (-12, 1), (12, -1), (-1, -1)]

test "both numbers have to be above zero" {
  (old_units, new_units) = each(bad_units)
  days = curve([(0, 0.001), (730.5, 0.002)])
  expect days.converted(old_units, new_units) fails :units_not_positive
}

test "a converted rate is rounded only on request" {
  years = curve([(0, 0.1), (5, 0.3)])
  expect years.converted(1, 12) fails :inexact_converted_rate(none, 0)
  expect years.converted(1, 12, :half_even) == curve([(0, 0.008333333333), (60, 0.025)])
  expect years.converted(1, 12, :up) == curve([(0, 0.008333333334), (60, 0.025)])
}

// Converts so many 10^-12ths by 3 to 4, and counts the 10^-12ths that come out.
fn three_quarters(rounding: Round) -> List<Int> {
  [2, 3, 4, 5, 6].map(units => {
    Curve.constant(SignedRate.units(units)).converted(3, 4, rounding).final_rate().units
  })
}

// The exact results are 1.5, 2.25, 3, 3.75 and 4.5.
test three_quarters {
  :down      => [1, 2, 3, 3, 4]
  :floor     => [1, 2, 3, 3, 4]
  :half_down => [1, 2, 3, 4, 4]
  :half_even => [2, 2, 3, 4, 4]
  :half_up   => [2, 2, 3, 4, 5]
  :up        => [2, 3, 3, 4, 5]
  :ceiling   => [2, 3, 3, 4, 5]
}

test "no rate above zero is converted to zero" {
  tiny = Curve.constant(0.000000000001)
  expect tiny.converted(1, 12, each(:down, :half_even)) fails :converted_to_zero(none, 0)
  expect tiny.converted(1, 12, :up) == tiny

  lull = curve([(0, 0.12), (1, 0.000000000001), (2, 0)])
  expect lull.converted(1, 12, :down) fails :converted_to_zero(none, 1)
  expect lull.converted(1, 12, :up) == curve([(0, 0.01), (12, 0.000000000001), (24, 0)])
  expect lull.converted(1, 12, :up).expected_life() == :unbounded
}

test "an age is never rounded, even if a way to round is named" {
  months = curve([(0, 0.05), (1, 0.02)])
  expect months.converted(12, 1) fails :inexact_age(1)
  expect months.converted(12, 1, each(Round.all)) fails :inexact_age(1)
}

test "rates that round to the same are joined, though their breakpoint has to convert" {
  expect curve([(0, 0.12), (1, 0.120000000001)]).converted(1, 12, :down) == Curve.constant(0.01)

  late = curve([(0, 0.12), (1e12, 0.120000000001)])
  expect late.converted(1, 12, :down) fails :converted_age_too_large(1e12)
}

test "a converted rate or age that's too large is refused" {
  expect Curve.constant(400_000).converted(12, 1) == Curve.constant(4_800_000)
  expect Curve.constant(1_000_000).converted(12, 1) fails :converted_rate_too_large(none, 0)
  expect curve([(0, 0.12), (1e12, 0.24)]).converted(1, 12) fails :converted_age_too_large(1e12)
}

test "only the result has to fit, and not a product on the way to it" {
  largest = curve([(0, 0), (max_age, max_rate)])
  expect largest.converted(max_count, max_count) == largest

  // The exact rate is half of 10^-12 over the largest.
  near = Curve.constant(6148914.691236517205)
  expect near.converted(3, 2, :half_down) == Curve.constant(max_rate)
  expect near.converted(3, 2, :half_up) fails :converted_rate_too_large(none, 0)
}

test "each cause is converted by itself, and the total is their sum" {
  years = causes([
    ("wear", Curve.constant(0.1)),
    ("surge", Curve.constant(0.2)),
    ("theft", Curve.constant(0)),
  ])
  expect years.converted(1, 12) fails :inexact_converted_rate(some("wear"), 0)

  months = years.converted(1, 12, :down)
  expect months == causes([
    ("wear", Curve.constant(0.008333333333)),
    ("surge", Curve.constant(0.016666666666)),
    ("theft", Curve.constant(0)),
  ])
  expect months.total == Curve.constant(0.024999999999)

  shares = months.shares() else panic("some lives end")
  expect shares.values().map(share => share.to_fixed(4)) == ["0.3333", "0.6667", "0.0000"]
}

test "a converted total that's too large is refused, though each cause's rate fits" {
  crowded = causes([("wear", Curve.constant(400_000)), ("surge", Curve.constant(400_000))])
  expect crowded.converted(12, 1) fails :converted_total_too_large

  // The exact total is the largest rate, but neither cause's rate is exact.
  near = causes([
    ("wear", Curve.constant(2635249.153387078801)),
    ("surge", Curve.constant(0.000000000001)),
  ])
  expect near.total.converted(7, 2) == Curve.constant(max_rate)
  expect near.converted(7, 2, :down).total == Curve.constant(max_rate - 0.000000000001)
  expect near.converted(7, 2, :up) fails :converted_total_too_large
}

test "a refusal names the cause whose rate doesn't convert" {
  uneven = causes([
    ("wear", Curve.constant(1.2)),
    ("surge", Curve.constant(1_200_000)),
    ("theft", Curve.constant(0.000000000001)),
  ])
  expect uneven.converted(12, 1) fails :converted_rate_too_large(some("surge"), 0)
  expect uneven.converted(1, 12, :down) fails :converted_to_zero(some("theft"), 0)
}

test "a cause's breakpoint has to convert, even if the total has none there" {
  seesaw = causes([("wear", curve([(0, 0.1), (1, 0.4)])), ("surge", curve([(0, 0.4), (1, 0.1)]))])
  expect seesaw.converted(12, 1) fails :inexact_age(1)
}

test "both numbers have to be above zero, even if there are no causes" {
  (old_units, new_units) = each(bad_units)
  expect Causes.of([]).converted(old_units, new_units) fails :units_not_positive
  expect Causes.of([]).converted(12, 1) == Causes.of([])
}

test "a tally in months pools with one in years" {
  records = [ended(0, 12, "surge"), ended(0, 48, "wear", 2), going(0, 72), going(12, 48)]
  months = Tally.of(["wear", "surge"], [0, 24], records)
  converted = months.converted(12, 1)
  expect months.times == [96, 120]
  expect converted.starts == [0, 2] and converted.times == [8, 10]

  years = pump_tally([ended(0, 1, "surge"), ended(0, 4, "wear", 2), going(0, 6), going(1, 4)])
  expect converted == years

  pooled = converted.pooled(years)
  expect pooled.times == [16, 20]
  expect pooled.endings("surge") == [2, 0] and pooled.endings("wear") == [0, 4]
}

test "converting a tally is tallying its records in the new unit" (study: Study) {
  records = study.records().map(record => {
    Record { ..record, began: record.began * 12, stopped: record.stopped * 12 }
  })

  months = Tally.of(names, study.starts().map(start => start * 12), records)
  expect study.tally().converted(1, 12) == months
  expect months.converted(12, 1) == study.tally()
}

test "a tally needs both numbers to be above zero" {
  (old_units, new_units) = each(bad_units)
  expect wear_tally([0], []).converted(old_units, new_units) fails :units_not_positive
}

test "a band's start and its time are never rounded" {
  expect wear_tally([0, 1], []).converted(12, 1) fails :inexact_age(1)
  expect wear_tally([0, 12], [going(0, 13)]).converted(12, 1) fails :inexact_time(12)

  // Each record's own time needn't divide evenly.
  expect wear_tally([0, 12], [going(0, 13), going(0, 14)]).converted(12, 1).times == [2, 0.25]
}

test "a band's start or time that's too large is refused" {
  long = wear_tally([0], [going(0, 1_000_000, 1_000_000)])
  expect long.converted(1, 12) fails :converted_time_too_large(0)
  expect wear_tally([0, 1e12], []).converted(1, 12) fails :converted_age_too_large(1e12)

  largest = wear_tally([0, max_age], [going(0, max_age), ended(0, 0, "wear", max_count)])
  expect largest.converted(7, 1).converted(1, 7) == largest
}
