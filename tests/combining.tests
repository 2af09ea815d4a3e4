import random
import risks { Curve, max_rate }
import ./samples { Sketch, curve, drawn, probes, sketched_rate }

test "rates add exactly" {
  expect Curve.constant(0.1).plus(Curve.constant(0.2)) == Curve.constant(0.3)
  expect curve([(0, 0.1), (2, 0.5)]).plus(curve([(0, 0), (1, 0.2), (3, 1)]))
    == curve([(0, 0.1), (1, 0.3), (2, 0.7), (3, 1.5)])
}

test "a rise and a fall that cancel leave no breakpoint" {
  expect curve([(0, 0.1), (2, 0.4)]).plus(curve([(0, 0.4), (2, 0.1)])) == Curve.constant(0.5)
}

test "a sum is refused only if it's too large at some age" {
  early = curve([(0, max_rate), (1, 0)])
  expect early.plus(curve([(0, 0), (1, max_rate)])) == Curve.constant(max_rate)
  expect early.plus(curve([(0, 0), (0.999999, 0.000000000001)])) fails :rate_too_large
}

test "curves add up to the same in any order" (sketches: List<Sketch>, seed: u64) {
  var curves = sketches.map(sketch => drawn(sketch))
  sum = Curve.sum(curves)
  for age in probes() {
    expect sum.rate_at(age) == sketches.sum(sketch => sketched_rate(sketch, age))
  }

  var rng = random.new(seed), running = Curve.constant(0)
  rng.shuffle(edit curves)
  for next in curves { running = running.plus(next) }
  expect running == sum and Curve.sum(curves) == sum
}

test "scaling multiplies every rate" {
  wear = curve([(0, 0.1), (2, 0.5)])
  expect wear.scaled(1.5) == curve([(0, 0.15), (2, 0.75)])
  expect wear.scaled(0) == Curve.constant(0)
}

test "scaling by three is adding three times" (sketch: Sketch) {
  once = drawn(sketch)
  expect once.scaled(3) == Curve.sum([once, once, once])
}

test "a scaled rate is rounded only on request, and is then joined with its equals" {
  tiny = curve([(0, 0.000000000003), (1, 0.000000000004)])
  expect tiny.scaled(0.5) fails :inexact_rate
  expect tiny.scaled(0.5, :up) == Curve.constant(0.000000000002)
  expect tiny.scaled(0.5, :down) == curve([(0, 0.000000000001), (1, 0.000000000002)])
}

test "a scaled rate that's too large is refused, however it's rounded" {
  largest = Curve.constant(max_rate)
  expect largest.scaled(1) == largest
  expect largest.scaled(1.000000000001) fails :rate_too_large
  expect largest.scaled(1.000000000001, :down) fails :rate_too_large
}
