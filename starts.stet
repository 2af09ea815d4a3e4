// The rule for the ages at which things begin, which a curve's stretches and a tally's bands share.

part of risks

// Why some ages won't do as starts. Each caller turns this into a `Problem` of its own.
type StartFlaw = not_from_zero | out_of_order(Int)

// Assuming nothing before the first start would hide a missing row, and sorting would hide lengths
// that were given in place of ages.
fn check_starts<T>(items: [T], start_of: pure fn(T) -> Age) fails StartFlaw {
  claim succeeds == starts_rise_from_zero(items, start_of)
  claim if fails :not_from_zero { not is_from_zero(items, start_of) }
  claim if fails :out_of_order(index) { is_first_out_of_order(items, start_of, index) }

  if items.is_empty() or start_of(items[0]) != 0 { fail :not_from_zero }
  for index in 1..items.size {
    if start_of(items[index]) <= start_of(items[index - 1]) { fail :out_of_order(index) }
  }
}

// The claims are written in terms of these definitions.

// The first item begins at age 0, and each other one after all those before it.
pub spec fn starts_rise_from_zero<T: Exact>(items: [T], start_of: fn(T) -> Age) -> Bool {
  is_from_zero(items, start_of) and every later in 0..items.size {
    every index in 0..later { start_of(items[index]) < start_of(items[later]) }
  }
}

pub spec fn is_from_zero<T: Exact>(items: [T], start_of: fn(T) -> Age) -> Bool {
  items.size > 0 and start_of(items[0]) == 0
}

pub spec fn is_first_out_of_order<T: Exact>(
  items: [T],
  start_of: fn(T) -> Age,
  index: Int,
) -> Bool {
  0 < index < items.size
    and starts_rise_from_zero(items[..index], start_of)
    and start_of(items[index]) <= start_of(items[index - 1])
}
