// No call's time may grow much faster than its input. This shares a million stretches among few
// causes or many, evenly or not, and gives each call a limit that a quadratic step would break.
import risks { Cause, Causes, Curve, SignedAge, SignedRate, Stretch }
import tasks

// Each call needs about half a second at most, so this leaves room for a slow machine.
const limits = tasks.Limits { cpu: :total(6s) }

// Each cause has as many stretches as `sizes` says. The causes take turns to change their rates, so
// no two share a breakpoint after age 0.
fn causes_with(sizes: [Int]) -> List<Cause> {
  List.filled_by(sizes.size, number => number).map(number => {
    stretches = List.filled_by(sizes[number], index => Stretch {
      from: SignedAge.units(if index == 0 { 0 } else { index * sizes.size + number }),
      rate: SignedRate.units(1 + index % 2),
    })

    Cause { name: "cause {number}", curve: Curve.of(stretches) }
  })
}

fn try_every_call(sizes: [Int]) {
  Console.print("{sizes.size} causes, the first of {sizes[0]} stretches")
  list = tasks.isolated(limits, () => causes_with(sizes))
  causes = tasks.isolated(limits, () => Causes.of(list))
  total = causes.total
  middle = total.stretches[total.stretches.size / 2].from

  _ = tasks.isolated(limits, () => causes.shares())
  _ = tasks.isolated(limits, () => causes.shares(before: middle))
  _ = tasks.isolated(limits, () => causes.given_lasted(middle))
  _ = tasks.isolated(limits, () => causes.converted(7, 7, :half_even))
  _ = tasks.isolated(limits, () => total.converted(1, 12, :up))
  _ = tasks.isolated(limits, () => total.plus(total.delayed(0.5)))
  _ = tasks.isolated(limits, () => total.scaled(0.5, :half_up))
  _ = tasks.isolated(limits, () => total.spliced(middle, total.scaled(2)))
  _ = tasks.isolated(limits, () => (total.expected_life(), total.expected_remaining_life(middle)))
  _ = tasks.isolated(limits, () => total.stretches.map(stretch => {
    (total.rate_at(stretch.from), total.chance_of_lasting(stretch.from))
  }))
}

fn main() {
  for count in [1, 30, 1000, 30_000, 500_000] {
    try_every_call(List.filled(count, 1_000_000 / count))
  }

  // One cause changes its rate all the time, and the others never do.
  try_every_call([500_000] + List.filled(500_000, 1))
}
