// Holds every call to the second that README.md gives for a million stretches. That needs a machine
// which is doing nothing else, so the gate doesn't run it. Run it by hand:
//
//     stet build slow/stated_times.stet -o tmp/stated_times && tmp/stated_times
import random
import risks { Age, Cause, Curve, Rate, SignedAge, SignedRate, Stretch }
import tasks
import /test/calls { try_calls_on_causes }

const limits = tasks.Limits { cpu: :total(1s) }

// Each cause has as many stretches as `sizes` says, whose lengths and rates are drawn at random.
fn drawn_causes(
  edit rng: random.Rng,
  sizes: [Int],
  top_length: Age,
  top_rate: Rate,
) -> List<Cause> {
  var list = List<Cause>()
  for number, size in sizes {
    var stretches = List<Stretch>(), from: Age = 0
    for _ in 0..size {
      stretches.push(Stretch { from, rate: SignedRate.units(rng.below(top_rate.units + 1)) })
      from += SignedAge.units(1 + rng.below(top_length.units))
    }

    list.push(Cause { name: "cause {number}", curve: Curve.of(stretches) })
  }

  list
}

fn try_sizes(edit rng: random.Rng, sizes: [Int], top_length: Age, top_rate: Rate) {
  Console.print("{sizes.size} causes, with lengths up to {top_length} and rates up to {top_rate}")
  try_calls_on_causes(drawn_causes(edit rng, sizes, top_length, top_rate), limits)
}

fn main() {
  var rng = random.new(1)
  counts = [1, 30, 1000, 30_000, 200_000, 333_333, 500_000, 1_000_000]
  even = counts.map(count => List.filled(count, 1_000_000 / count))
  lopsided = [500_000] + List.filled(500_000, 1)
  for sizes in even + [lopsided] {
    try_sizes(edit rng, sizes, 1, 0.0000001)

    // These have any number of digits, short of what would make an age or the total too large.
    for _ in 0..4 {
      top_length = SignedAge.units(10.pow(rng.below(12)))
      try_sizes(edit rng, sizes, top_length, SignedRate.units(10.pow(rng.below(13))))
    }
  }
}
