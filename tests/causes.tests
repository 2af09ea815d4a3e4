import risks { Cause, Causes, Curve, max_rate }
import ./samples { Halves, Sketch, curve, drawn, halves }

type Sketches = List<Sketch> where it.size <= 4

fn causes(named: [(Text, Curve)]) -> Causes {
  Causes.of(named.map(((name, made)) => Cause { name, curve: made }))
}

// Each cause is named for its index.
fn drawn_causes(sketches: Sketches) -> Causes {
  causes(List.filled_by(sketches.size, index => ("{index}", drawn(sketches[index]))))
}

test "causes add up to the curve of the whole life" {
  pump = causes([("shock", Curve.constant(0.1)), ("wear", curve([(0, 0), (2, 0.3)]))])
  expect pump.total == curve([(0, 0.1), (2, 0.4)])
  expect causes([]).total == Curve.constant(0)
}

test "causes need different names, and a total that fits" {
  slight = Curve.constant(0.1)
  expect causes([("a", slight), ("b", slight), ("a", slight)]) fails :repeated_cause("a")
  expect causes([("a", slight), ("b", Curve.constant(max_rate))]) fails :rate_too_large
}

test "conditioning the causes conditions their total" (sketches: Sketches, count: Halves) {
  aged = drawn_causes(sketches).given_lasted(halves(count))
  expect aged == Causes.of(aged.list)
  expect aged.total == drawn_causes(sketches).total.given_lasted(halves(count))
}
