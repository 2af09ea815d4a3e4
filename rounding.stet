// Rounds a rate, or refuses to. Scaling, estimating and changing the unit all follow this one rule.

part of risks

// Why a quotient is refused. Each caller turns this into a `Problem` of its own.
type QuotientFlaw = too_large | inexact | rounds_to_zero

// Any product of two Ints that aren't negative.
type Dividend = i128 where 0 <= it <= 1 << 126

// Divides to get a rate's 10^-12ths. That has to come out exactly, unless a way to round is named.
// This and its helpers are inline, so that scaling divides by a constant, which is much faster.
inline fn divide_to_rate(dividend: Dividend, divisor: Int, rounding: Round?) -> Rate
    fails QuotientFlaw {
  proved require divisor > 0
  claim succeeds == divides_to_rate(dividend, divisor, rounding)
  claim if succeeds { result.units == divided(dividend, divisor, rounding) }
  claim if fails flaw { has_flaw(dividend, divisor, rounding, flaw) }

  mode = rounding else return SignedRate.units(divide_exactly(dividend, divisor))
  units = Int.of(divide_and_round(dividend, divisor, mode)) else fail :too_large

  // A rate of zero would take a risk away, and could make the expected life unbounded.
  if units == 0 and dividend > 0 { fail :rounds_to_zero }

  SignedRate.units(units)
}

// Ages and times, which are never rounded, use this by itself.
inline fn divide_exactly(dividend: Dividend, divisor: Int) -> Int fails QuotientFlaw {
  proved require divisor > 0

  whole = Int.of(dividend / divisor) else fail :too_large
  if dividend % divisor != 0 { fail :inexact }
  whole
}

// `div_round` gives the same, but would make scaling up to twice as slow.
inline fn divide_and_round(dividend: Dividend, divisor: Int, mode: Round) -> i128 {
  proved require divisor > 0
  claim result == divided(dividend, divisor, mode)

  // Adding this much carries just the remainders that go up.
  nudge = match mode {
    :down | :floor => 0
    :up | :ceiling => divisor - 1
    :half_down => (divisor - 1) / 2
    :half_up | :half_even => divisor / 2
  }

  nudged = dividend + nudge
  rounded = nudged / divisor

  // A tie has just been carried up, so take it back if that made it odd.
  if mode == :half_even and divisor % 2 == 0 and nudged % divisor == 0 {
    rounded - rounded % 2
  } else {
    rounded
  }
}

// The claims are written in terms of these definitions.

// The exact quotient, rounded once. It's rounded down if no way is named.
pub spec fn divided(dividend: Int, divisor: Int, rounding: Round?) -> Int {
  require divisor > 0

  below = dividend / divisor
  rest = dividend % divisor
  goes_up = match rounding else :down {
    :down | :floor => false
    :up | :ceiling => rest > 0
    :half_down => 2 * rest > divisor
    :half_up => 2 * rest >= divisor
    :half_even => 2 * rest > divisor or (2 * rest == divisor and below % 2 == 1)
  }

  if goes_up { below + 1 } else { below }
}

// A quotient has to be exact unless a way to round is named, has to fit, and mustn't lose a risk.
pub spec fn divides_to_rate(dividend: Int, divisor: Int, rounding: Round?) -> Bool {
  require divisor > 0

  units = divided(dividend, divisor, rounding)
  (rounding is not none or dividend % divisor == 0)
    and units <= max_rate.units
    and (units > 0 or dividend == 0)
}

// Whether a flaw is true of a quotient.
spec fn has_flaw(dividend: Int, divisor: Int, rounding: Round?, flaw: QuotientFlaw) -> Bool {
  require divisor > 0

  units = divided(dividend, divisor, rounding)
  match flaw {
    :too_large => units > max_rate.units
    :inexact => rounding is none and dividend % divisor != 0
    :rounds_to_zero => rounding is not none and dividend > 0 and units == 0
  }
}
