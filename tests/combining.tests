import random
import risks { Curve, SignedRate, max_rate }
import ./samples { Sketch, curve, drawn, probes, sketched_rate }

test "rates add exactly" {
  expect Curve.constant(0.1).plus(Curve.constant(0.2)) == Curve.constant(0.3)
  expect curve([(0, 0.1), (2, 0.5)]).plus(curve([(0, 0), (1, 0.2), (3, 1)]))
    == curve([(0, 0.1), (1, 0.3), (2, 0.7), (3, 1.5)])
}

test "a rise and a fall that cancel leave no breakpoint" {
  expect curve([(0, 0.1), (2, 0.4)]).plus(curve([(0, 0.4), (2, 0.1)])) == Curve.constant(0.5)
}

test "a sum is refused only if it's too large at some age" {
  early = curve([(0, max_rate), (1, 0)])
  expect early.plus(curve([(0, 0), (1, max_rate)])) == Curve.constant(max_rate)
  expect early.plus(curve([(0, 0), (0.999999, 0.000000000001)])) fails :rate_too_large
}

test "curves add up to the same in any order" (sketches: List<Sketch>, seed: u64) {
  var curves = sketches.map(sketch => drawn(sketch))
  sum = Curve.sum(curves)
  for age in probes() {
    expect sum.rate_at(age) == sketches.sum(sketch => sketched_rate(sketch, age))
  }

  var rng = random.new(seed), running = Curve.constant(0)
  rng.shuffle(edit curves)
  for next in curves { running = running.plus(next) }
  expect running == sum and Curve.sum(curves) == sum
}

test "scaling multiplies every rate" {
  wear = curve([(0, 0.1), (2, 0.5)])
  expect wear.scaled(1.5) == curve([(0, 0.15), (2, 0.75)])
  expect wear.scaled(0) == Curve.constant(0)
}

test "scaling by three is adding three times" (sketch: Sketch) {
  once = drawn(sketch)
  expect once.scaled(3) == Curve.sum([once, once, once])
}

test "a scaled rate is rounded only on request, and is then joined with its equals" {
  tiny = curve([(0, 0.000000000003), (1, 0.000000000004)])
  expect tiny.scaled(0.5) fails :inexact_rate
  expect tiny.scaled(0.5, :up) == Curve.constant(0.000000000002)
  expect tiny.scaled(0.5, :down) == curve([(0, 0.000000000001), (1, 0.000000000002)])
}

// Scales so many 10^-12ths by a quarter, and counts the 10^-12ths that come out.
fn quarters(rounding: Round) -> List<Int> {
  [8, 9, 10, 11, 14].map(units => {
    Curve.constant(SignedRate.units(units)).scaled(0.25, rounding).final_rate().units
  })
}

// The exact products are 2, 2.25, 2.5, 2.75 and 3.5.
test quarters {
  :down      => [2, 2, 2, 2, 3]
  :floor     => [2, 2, 2, 2, 3]
  :half_down => [2, 2, 2, 3, 3]
  :half_even => [2, 2, 2, 3, 4]
  :half_up   => [2, 2, 3, 3, 4]
  :up        => [2, 3, 3, 3, 4]
  :ceiling   => [2, 3, 3, 3, 4]
}

test "a tenth of a risk is still a risk" {
  seconds = Curve.constant(0.0001).converted(1, 31_557_600, :half_even)
  expect seconds == Curve.constant(0.000000000003)
  expect seconds.scaled(0.1, each(:down, :half_even)) fails :scaled_to_zero(0)
  expect seconds.scaled(0.1, :up) == Curve.constant(0.000000000001)
  expect seconds.scaled(0.1, :up).expected_life() is :finite(_)
  expect seconds.scaled(0.1) fails :inexact_rate
}

test "rounding can't take a tiny final rate to zero, which would make the life unbounded" {
  tiny = curve([(0, 0.000000000003), (1, 0.000000000001)])
  expect tiny.scaled(0.5, :half_even) fails :scaled_to_zero(1)
}

test "half of the least rate is refused only if the tie goes down" {
  least = Curve.constant(0.000000000001)
  expect least.scaled(0.5, each(:half_even, :half_down)) fails :scaled_to_zero(0)
  expect least.scaled(0.5, :half_up) == least
  expect Curve.constant(0.000000000003).scaled(0.5, :half_even) == Curve.constant(0.000000000002)
  expect Curve.constant(0.000000000003).scaled(0.5, :down) == least
}

fn with_a_lull() -> Curve {
  curve([(0, 0), (1, 0.5), (2, 0.000000000002), (3, 0.000000000001), (4, 0.1)])
}

test "the first stretch whose rate would round to zero is named, though it isn't the last" {
  expect with_a_lull().scaled(0.2, :half_even) fails :scaled_to_zero(2)
  expect with_a_lull().scaled(0.4, :half_even) fails :scaled_to_zero(3)
  expect with_a_lull().scaled(0.6, :half_even)
    == curve([(0, 0), (1, 0.3), (2, 0.000000000001), (4, 0.06)])
}

test "a factor of zero gives zero at every age, and a rate of zero stays zero" {
  expect with_a_lull().scaled(0) == Curve.constant(0)
  expect with_a_lull().scaled(0, each(Round.all)) == Curve.constant(0)
  expect Curve.constant(0).scaled(0.1, :down) == Curve.constant(0)
}

test "a scaled rate that's too large is refused, however it's rounded" {
  largest = Curve.constant(max_rate)
  expect largest.scaled(1) == largest
  expect largest.scaled(1.000000000001) fails :rate_too_large
  expect largest.scaled(1.000000000001, each(Round.all)) fails :rate_too_large
}

test "a product just over the largest rate fits only if it's rounded down" {
  // The product is half of 10^-12 over.
  near = Curve.constant(6148914.691236517205)
  expect near.scaled(1.5, :half_down) == Curve.constant(max_rate)
  expect near.scaled(1.5, :half_up) fails :rate_too_large
}
