// Rounds a rate, or refuses to. Scaling, estimating and changing the unit all follow this one rule.

part of risks

// Why a quotient can't be a rate. Each caller turns this into a `Problem` of its own.
type RateFlaw = too_large | inexact | rounds_to_zero

// Divides to get a rate's 10^-12ths. That has to come out exactly, unless a way to round is named.
fn divide_to_rate(dividend: i128, divisor: Int, rounding: Round?) -> Rate fails RateFlaw {
  proved require dividend >= 0, divisor > 0
  claim succeeds == divides_to_rate(dividend, divisor, rounding)
  claim if succeeds { result.units == divided(dividend, divisor, rounding) }
  claim if fails flaw { has_flaw(dividend, divisor, rounding, flaw) }

  rounded = dividend.div_round(divisor, rounding else :down) else never
  units = Int.of(rounded) else fail :too_large
  if rounding is none and dividend % divisor != 0 { fail :inexact }

  // A rate of zero would take a risk away, and could make the expected life unbounded.
  if units == 0 and dividend > 0 { fail :rounds_to_zero }

  SignedRate.units(units)
}

// The claims are written in terms of these definitions.

// The exact quotient, rounded once. It's rounded down if no way is named.
pub spec fn divided(dividend: Int, divisor: Int, rounding: Round?) -> Int {
  require divisor > 0

  below = dividend / divisor
  rest = dividend % divisor
  goes_up = match rounding else :down {
    :down | :floor => false
    :up | :ceiling => rest > 0
    :half_down => 2 * rest > divisor
    :half_up => 2 * rest >= divisor
    :half_even => 2 * rest > divisor or (2 * rest == divisor and below % 2 == 1)
  }

  if goes_up { below + 1 } else { below }
}

// A quotient has to be exact unless a way to round is named, has to fit, and mustn't lose a risk.
pub spec fn divides_to_rate(dividend: Int, divisor: Int, rounding: Round?) -> Bool {
  require divisor > 0

  units = divided(dividend, divisor, rounding)
  (rounding is not none or dividend % divisor == 0)
    and units <= max_rate.units
    and (units > 0 or dividend == 0)
}

// Whether a flaw is true of a quotient.
spec fn has_flaw(dividend: Int, divisor: Int, rounding: Round?, flaw: RateFlaw) -> Bool {
  require divisor > 0

  units = divided(dividend, divisor, rounding)
  match flaw {
    :too_large => units > max_rate.units
    :inexact => rounding is none and dividend % divisor != 0
    :rounds_to_zero => rounding is not none and dividend > 0 and units == 0
  }
}
