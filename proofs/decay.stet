// Each step of `chance` keeps the order of two hazards, except one division, which reverses it.

part of decay

pub proof fn chance_never_rises(less: Hazard, more: Hazard) {
  require less <= more
  claim chance(less) >= chance(more)

  if more < hopeless {
    small_part_keeps_order(less, more)
    small_growth_keeps_order(small_part(less), small_part(more))

    a = small_growth(small_part(less))
    b = small_growth(small_part(more))
    five_doublings_keep_order(a, b)
    five_doublings_keep_order(doubled_five_times(a), doubled_five_times(b))

    grown_a = doubled_five_times(doubled_five_times(a))
    grown_b = doubled_five_times(doubled_five_times(b))
    division_reverses_order(grown_a, grown_b)
    sixteenth_power_keeps_order(1.0 / (1.0 + grown_b), 1.0 / (1.0 + grown_a))
  }
}

proof fn small_part_keeps_order(a: Hazard, b: Hazard) {
  require a <= b < hopeless
  claim small_part(a) <= small_part(b)

  mixed_number_keeps_order(
    Int(a / half_limit),
    Int(a % half_limit),
    Int(b / half_limit),
    Int(b % half_limit),
  )
}

proof fn mixed_number_keeps_order(a: Half, a_part: Half, b: Half, b_part: Half) {
  require a < b or (a == b and a_part <= b_part)
  claim 0.0 <= mixed_number(a, a_part) <= mixed_number(b, b_part) <= 1e11

  if a < b {
    prove mixed_number(a, a_part) <= F64(a) + 1.0

    // Whole numbers this small are exact, so the fraction can't round past the next one.
    prove F64(a) + 1.0 == F64(a + 1)
    prove F64(b) <= mixed_number(b, b_part)
  }
}

proof fn small_growth_keeps_order(a: F64, b: F64) {
  require 0.0 <= a <= b <= 0.046
  claim 0.0 <= small_growth(a) <= small_growth(b) <= 0.048

  series_tail_keeps_order(a, b)
  series_head_keeps_order(a, b, series_tail(a), series_tail(b))
}

proof fn series_tail_keeps_order(a: F64, b: F64) {
  require 0.0 <= a <= b <= 0.046
  claim 1.0 <= series_tail(a) <= series_tail(b) <= 1.1
}

proof fn series_head_keeps_order(a: F64, b: F64, a_tail: F64, b_tail: F64) {
  require 0.0 <= a <= b <= 0.046, 1.0 <= a_tail <= b_tail <= 1.1
  claim a * (1.0 + a / 2.0 * (1.0 + a / 3.0 * (1.0 + a / 4.0 * a_tail)))
    <= b * (1.0 + b / 2.0 * (1.0 + b / 3.0 * (1.0 + b / 4.0 * b_tail)))
}

proof fn five_doublings_keep_order(a: F64, b: F64) {
  require 0.0 <= a <= b <= 4.0
  claim 0.0 <= doubled_five_times(a) <= doubled_five_times(b)
  claim doubled_five_times(b) <= 1e23
  claim if b <= 0.048 { doubled_five_times(b) <= 4.0 }

  // There's one step for each doubling.
  doubling_keeps_order(a, b)
  doubling_keeps_order(doubled(a), doubled(b))
  doubling_keeps_order(doubled(doubled(a)), doubled(doubled(b)))
  doubling_keeps_order(doubled(doubled(doubled(a))), doubled(doubled(doubled(b))))
  doubling_keeps_order(doubled(doubled(doubled(doubled(a)))), doubled(doubled(doubled(doubled(b)))))
}

proof fn doubling_keeps_order(a: F64, b: F64) {
  require 0.0 <= a <= b <= 1e23
  claim 0.0 <= doubled(a) <= doubled(b)
}

proof fn division_reverses_order(a: F64, b: F64) {
  require 0.0 <= a <= b <= 1e23
  claim 0.0 <= 1.0 / (1.0 + b) <= 1.0 / (1.0 + a) <= 1.0
}

proof fn sixteenth_power_keeps_order(a: F64, b: F64) {
  require 0.0 <= a <= b <= 1.0
  claim sixteenth_power(a) <= sixteenth_power(b)
}
