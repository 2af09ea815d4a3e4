// Splits the blame among half a million parts, each of which was fitted at its own time.
import risks { Cause, Causes, Curve, SignedAge }
import tasks

// Each call needs well under a second, so this leaves room for a slow machine.
const limits = tasks.Limits { cpu: :total(5s) }

fn main() {
  wear = Curve.constant(0.000001)
  parts = List.filled_by(500_000, number => number).map(number => {
    Cause { name: "part {number}", curve: wear.delayed(SignedAge.units(number)) }
  })

  causes = Causes.of(parts)
  _ = tasks.isolated(limits: limits, () => causes.shares())
}
