// A water pump can fail in three ways. Is it worth fitting new bearings when it's six years old?
import risks { Cause, Causes, Curve, Stretch }

fn main() {
  // Ages are in years, and rates in failures a year.
  defects = Curve.of([Stretch { from: 0, rate: 0.08 }, Stretch { from: 0.5, rate: 0 }])
  surges = Curve.constant(0.02)
  bearings = Curve.of([
    Stretch { from: 0, rate: 0.005 },
    Stretch { from: 4, rate: 0.06 },
    Stretch { from: 8, rate: 0.25 },
  ])

  standard = pump(defects, surges, bearings)
  report("A new pump", standard)
  report("One in a stormy place", pump(defects, surges.scaled(3.5), bearings))
  report("One that has lasted six years", standard.given_lasted(6))

  replaced = bearings.spliced(6, bearings.delayed(6))
  report("The same, with new bearings", pump(defects, surges, replaced).given_lasted(6))
}

fn pump(defects: Curve, surges: Curve, bearings: Curve) -> Causes {
  Causes.of([
    Cause { name: "defects", curve: defects },
    Cause { name: "surges", curve: surges },
    Cause { name: "bearings", curve: bearings },
  ])
}

fn report(title: Str, causes: Causes) {
  life = match causes.total.expected_life() {
    :finite(years) => "{years.to_fixed(1)} years"
    :unbounded => "unbounded"
  }

  Console.print(title)
  Console.print("  expected life ahead: {life}")
  Console.print("  lasts 5 more years:  {percent(causes.total.chance_of_lasting(5))}")
  if causes.shares() is some(shares) {
    blame = shares.map((name, share) => "{name} {percent(share)}")
    Console.print("  ended by:            {blame.join(", ")}")
  }
}

fn percent(fraction: F64) -> Text { "{(100.0 * fraction).to_fixed(1)}%" }
