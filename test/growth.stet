// No call's time may grow much faster than its input. This shares a million stretches among few
// causes or many, evenly or not, and gives each call a limit that a quadratic step would break.
import risks { Cause, Curve, SignedAge, SignedRate, Stretch }
import tasks
import ./calls { try_every_call }

// Each call needs about half a second at most, so this leaves room for a slow machine.
const limits = tasks.Limits { cpu: :total(6s) }

// Each cause has as many stretches as `sizes` says. The causes take turns to change their rates, so
// no two share a breakpoint after age 0.
fn causes_with(sizes: [Int]) -> List<Cause> {
  List.filled_by(sizes.size, number => number).map(number => {
    stretches = List.filled_by(sizes[number], index => Stretch {
      from: SignedAge.units(if index == 0 { 0 } else { index * sizes.size + number }),
      rate: SignedRate.units(1 + index % 2),
    })

    Cause { name: "cause {number}", curve: Curve.of(stretches) }
  })
}

fn try_sizes(sizes: [Int]) {
  Console.print("{sizes.size} causes, the first of {sizes[0]} stretches")
  try_every_call(tasks.isolated(limits, () => causes_with(sizes)), limits)
}

fn main() {
  for count in [1, 30, 1000, 30_000, 500_000] { try_sizes(List.filled(count, 1_000_000 / count)) }

  // One cause changes its rate all the time, and the others never do.
  try_sizes([500_000] + List.filled(500_000, 1))
}
