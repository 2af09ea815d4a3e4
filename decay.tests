// The error that README.md allows. The last term is the gap between the very smallest floats.
fn is_close(hazard: Hazard) -> Bool {
  x = F64(hazard) / 1e18
  expected = (-x).exp()
  (chance(hazard) - expected).abs() <= expected * (5e-15 + 2e-15 * x) + 5e-324
}

test "the chance is close to F64.exp's, for hazards of every size" {
  var hazard: Hazard = 0
  while hazard < 2 * hopeless {
    expect is_close(hazard)
    hazard += hazard / 2000 + 1
  }

  expect chance(i128.max_value()) == 0.0
}

test "the chance doesn't rise where the hazard's lower half carries" (upper: u32, times: u8) {
  carry = (i128(upper) * (times % 6) + 1) * half_limit
  expect chance(carry - 1) >= chance(carry) and is_close(carry)
}
