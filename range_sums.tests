import math

test "each item of a range is counted once, and no other, for every range of a short list" {
  // Sums of these powers of two are exact, so they show which items were added.
  size = each(0..=50)
  sums = RangeSums.of(List.filled_by(size, index => F64(1 << index)))
  for until in 0..=size {
    for from in 0..=until {
      expect sums.sum(from, until) == F64((1 << until) - (1 << from))
    }
  }
}

// Each number stands for that power of 0.3.
type Powers = List<u8>

test "a range keeps its digits, whatever is around it" (left: Powers, own: Powers, right: Powers) {
  items = (left + own + right).map(power => 0.3.powi(power))
  exact = math.exact_sum(own.map(power => 0.3.powi(power)))
  expect RangeSums.of(items).sum(left.size, left.size + own.size).is_near(exact, 3e-15 * exact)
}
