// No call's time may grow much faster than its input. This shares a million stretches among few
// causes or many, evenly or not, and gives each call a limit that a quadratic step would break.
import risks { SignedRate }
import tasks
import ./calls { try_calls_on_causes }
import ./helpers { causes_taking_turns }

// Each call needs about half a second at most, so this leaves room for a slow machine.
const limits = tasks.Limits { cpu: :total(6s) }

fn try_sizes(sizes: [Int]) {
  Console.print("{sizes.size} causes, the first of {sizes[0]} stretches")
  list = tasks.isolated(limits, () => {
    causes_taking_turns(sizes, (_, index) => SignedRate.units(1 + index % 2))
  })

  try_calls_on_causes(list, limits)
}

fn main() {
  for count in [1, 30, 1000, 30_000, 500_000] { try_sizes(List.filled(count, 1_000_000 / count)) }

  // One cause changes its rate all the time, and the others never do.
  try_sizes([500_000] + List.filled(500_000, 1))
}
