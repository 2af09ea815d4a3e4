// Holds calls to the second that README.md gives for a million stretches. That needs a machine
// which is doing nothing else, so the gate doesn't run it. Run it by hand:
//
//     stet build slow/stated_times.stet -o tmp/stated_times && tmp/stated_times
import random
import risks { Age, Cause, Causes, Curve, Rate, SignedAge, SignedRate, Stretch }
import tasks

const limits = tasks.Limits { cpu: :total(1s) }

// Each cause has as many stretches as `sizes` says, whose lengths and rates are drawn at random.
fn drawn_causes(
  edit rng: random.Rng,
  sizes: [Int],
  top_length: Age,
  top_rate: Rate,
) -> List<Cause> {
  var list = List<Cause>()
  for number, size in sizes {
    var stretches = List<Stretch>(), from: Age = 0
    for _ in 0..size {
      stretches.push(Stretch { from, rate: SignedRate.units(rng.below(top_rate.units + 1)) })
      from += SignedAge.units(1 + rng.below(top_length.units))
    }

    list.push(Cause { name: "cause {number}", curve: Curve.of(stretches) })
  }

  list
}

fn main() {
  var rng = random.new(1)
  for count in [1000, 30_000] {
    Console.print("{count} causes")
    causes = Causes.of(drawn_causes(edit rng, List.filled(count, 1_000_000 / count), 1, 0.0000001))
    _ = tasks.isolated(limits, () => causes.shares())
  }
}
