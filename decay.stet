// Turns an exact hazard into a chance, in a way that can never rise as the hazard grows.
//
// F64.exp promises a small error, but not that a larger argument never gives a smaller answer. So
// this only adds, multiplies and divides numbers that aren't negative, whose order survives
// rounding.

part proofs/decay

// A rate times a length of time, in 10^-18ths. Any rate times any age fits.
pub type Hazard = i128 where it >= 0

pub const hazard_of_one = 1e18

// From a hazard of 746 on, the nearest float to the chance is 0.
const hopeless = 746_000_000_000_000_000_000

// Returns e^-hazard.
pub fn chance(hazard: Hazard) -> F64 {
  claim 0.0 <= result <= 1.0
  claim if hazard == 0 { result == 1.0 }

  if hazard >= hopeless { return 0.0 }

  // This is e^(hazard / 16) - 1. Leaving out the 1 keeps the digits of a small hazard.
  growth = doubled_five_times(doubled_five_times(small_growth(small_part(hazard))))
  sixteenth_power(1.0 / (1.0 + growth))
}

// Returns a 2^14th of the hazard. It's converted in halves that a float holds exactly.
fn small_part(hazard: Hazard) -> F64 {
  proved require hazard < hopeless
  claim 0.0 <= result <= 0.046

  mixed_number(Int(hazard / half_limit), Int(hazard % half_limit))
    * (F64(half_limit) / 16384.0 / hazard_of_one)
}

const half_limit = 1 << 35
type Half = Int where 0 <= it < half_limit

fn mixed_number(whole: Half, numerator: Half) -> F64 {
  F64(whole) + F64(numerator) / F64(half_limit)
}

// Returns e^x - 1 by its series, which needs only eight terms for an x of up to 0.046.
fn small_growth(x: F64) -> F64 {
  x * (1.0 + x / 2.0 * (1.0 + x / 3.0 * (1.0 + x / 4.0 * series_tail(x))))
}

fn series_tail(x: F64) -> F64 {
  1.0 + x / 5.0 * (1.0 + x / 6.0 * (1.0 + x / 7.0 * (1.0 + x / 8.0)))
}

// Takes e^x - 1 to e^2x - 1.
fn doubled(growth: F64) -> F64 { growth * (growth + 2.0) }

fn doubled_five_times(growth: F64) -> F64 { doubled(doubled(doubled(doubled(doubled(growth))))) }

fn sixteenth_power(x: F64) -> F64 { squared(squared(squared(squared(x)))) }

fn squared(x: F64) -> F64 { x * x }
