// Adds up any range of a list of floats, in logarithmic time.
//
// Subtracting one running total from another would be simpler, but would lose the digits of a range
// that's much smaller than the rest. This only adds, and in pairs, so if no item is negative, a
// sum's relative error grows only with the logarithm of the size.

// The items are the second half of `nodes`. In the first half, node n is the sum of nodes 2n and
// 2n + 1, and node 0 is unused.
pub type RangeSums { pub readonly size: Size, nodes: List<F64> } where nodes.size == 2 * size

pub fn RangeSums.of(items: [F64]) -> RangeSums {
  claim result.size == items.size

  var nodes = List.filled(items.size, 0.0)
  nodes.extend(items)
  for node in reverse 1..items.size { nodes[node] = nodes[2 * node] + nodes[2 * node + 1] }
  RangeSums { size: items.size, nodes }
}

// The sum of the items in `from..until`.
pub fn RangeSums.sum(self, from: Size, until: Size) -> F64 {
  require from <= until <= @size

  // What's left to add is the nodes in `low..high`. A node at either end is added by itself if its
  // sibling is outside, and the rest pair up as their parents.
  var total = 0.0, low = @size + from, high = @size + until
  while low < high {
    if low % 2 == 1 { total += @nodes[low] }
    if high % 2 == 1 { total += @nodes[high - 1] }
    low = (low + 1) / 2
    high /= 2
  }

  total
}
