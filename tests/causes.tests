import random
import risks { Age, Causes, Curve, Rate, SignedAge, SignedRate, max_rate }
import ./integral { integral }
import ./reference { Plan }
import ./samples {
  Halves, Sketch, causes, curve, drawn, halves, is_near, numbered_causes, sketched_rate,
}

type Sketches = List<Sketch> where it.size <= 4

test "causes add up to the curve of the whole life" {
  pump = causes([("shock", Curve.constant(0.1)), ("wear", curve([(0, 0), (2, 0.3)]))])
  expect pump.total == curve([(0, 0.1), (2, 0.4)])
  expect causes([]).total == Curve.constant(0)
}

test "causes need different names, and a total that fits" {
  slight = Curve.constant(0.1)
  expect causes([("a", slight), ("b", slight), ("a", slight)]) fails :repeated_cause("a")
  expect causes([("a", slight), ("b", Curve.constant(max_rate))]) fails :rate_too_large
}

test "names are compared byte for byte, and may be empty" {
  // The last two both print as é.
  names: List<Text> = ["wear", "Wear", "wear ", "", " ", "\u{e9}", "e\u{301}"]
  named = names.map(name => (name, Curve.constant(0.1)))
  expect causes(named).shares()?.keys() == names

  again = names[each(0..names.size)]
  expect causes(named + [(again, Curve.constant(0))]) fails :repeated_cause(again)
}

test "conditioning the causes conditions their total" (sketches: Sketches, count: Halves) {
  made = numbered_causes(sketches.map(drawn))
  aged = made.given_lasted(halves(count))
  expect aged == Causes.of(aged.list)
  expect aged.total == made.total.given_lasted(halves(count))
}

fn shares_of(made: Causes, before: Age? = none) -> List<F64> {
  (made.shares(before) else panic("nothing ends")).values()
}

fn are_near(actual: [F64], expected: [F64]) -> Bool {
  actual.size == expected.size and every at in 0..actual.size { is_near(actual[at], expected[at]) }
}

test "constant rates share the blame in proportion" {
  pump = causes([("shock", Curve.constant(0.1)), ("wear", Curve.constant(0.3))])
  expect pump.shares()?.keys() == ["shock", "wear"]
  expect are_near(shares_of(pump), [0.25, 0.75])
  expect are_near(shares_of(pump, 0.000001), [0.25, 0.75])
}

test "one cause can take over from another where the total has no breakpoint" {
  relay = causes([("early", curve([(0, 0.5), (2, 0)])), ("late", curve([(0, 0), (2, 0.5)]))])
  expect relay.total == Curve.constant(0.5)
  expect are_near(shares_of(relay), [0.6321205588285577, 0.36787944117144233])
  expect shares_of(relay, 2) == [1.0, 0.0]
  expect shares_of(relay.given_lasted(2)) == [0.0, 1.0]
}

test "shares are of the lives that end, when some never do" {
  trial = causes([("price", curve([(0, 0.01), (1, 0)])), ("bugs", curve([(0, 0.04), (1, 0)]))])
  expect trial.total.expected_life() == :unbounded
  expect are_near(shares_of(trial), [0.2, 0.8])
}

test "there are no shares if nothing ends" {
  expect causes([]).shares() is none
  expect causes([("idle", Curve.constant(0))]).shares() is none
  expect causes([("shock", Curve.constant(1))]).shares(0) is none

  wear = causes([("wear", curve([(0, 0), (2, 0.3), (3, 0)]))])
  expect wear.shares(2) is none and wear.given_lasted(3).shares() is none
  expect shares_of(wear, 2.000001) == [1.0]
}

test "the blame is split at the ends of the ranges" {
  least = Curve.constant(0.000000000001)
  expect shares_of(causes([("a", least), ("b", least)]), 0.000001) == [0.5, 0.5]

  last = Curve.constant(max_rate - 1).delayed(risks.max_age)
  expect are_near(shares_of(causes([("a", least), ("b", last)])), [1.0 - at_last_age, at_last_age])
}

const at_last_age = (-9.223372036854775807).exp()

test "a rare cause keeps its share, to as many digits as a common one" {
  rare = causes([("common", Curve.constant(1)), ("rare", Curve.constant(0.000000000001))])
  expect are_near(shares_of(rare), [0.999999999999, 9.99999999999e-13])

  // This one is rare because few lives reach it. Its share is half of e^-600.
  late = causes([("common", Curve.constant(1)), ("late", curve([(0, 0), (600, 1)]))])
  expect is_as_close_as_promised(shares_of(late)[1], 1.3251982765021554e-261)
}

test "a share that's too small for a float is 0, and is still listed" {
  late = causes([("late", curve([(0, 0), (800, 1)])), ("common", Curve.constant(1))])
  expect shares_of(late) == [0.0, 1.0]
}

// Two rivals that are at work by turns, so that together they have a steady rate. A million turns
// begin from `start` on, a millionth apart, and the last goes on forever.
fn taking_turns(rate: Rate, start: Age) -> List<Curve> {
  var first: Plan = [(0, rate)], second: Plan = [(0, 0)]
  for turn in 0..1_000_000 {
    from = start + SignedAge.units(turn)
    first.push((from, if turn % 2 == 0 { 0 } else { rate }))
    second.push((from, if turn % 2 == 0 { rate } else { 0 }))
  }

  [curve(first), curve(second)]
}

test "a steady cause's share keeps its digits beside a million breakpoints of others" {
  set_time_limit(120s)

  rate: Rate = 0.000000000001
  made = numbered_causes([Curve.constant(rate)] + taking_turns(rate, 0.000001))
  expect is_as_close_as_promised(shares_of(made, 1)[0], 0.5)
}

// The error that README.md allows.
fn is_as_close_as_promised(share: F64, expected: F64) -> Bool {
  share.is_near(expected, max(2e-12 * expected, 1e-310))
    and (expected < 1e-20 or is_near(share, expected))
}

// Up to four plans, whose total can't be too large.
fn mixed_plans(edit rng: random.Rng) -> List<Plan> {
  count = 1 + rng.below(4)
  List.filled_by(count, _ => samples.mixed_plan(edit rng, SignedRate.units(max_rate.units / count)))
}

test "shares are as close as README.md says, for rates and ages of every size" (seed: u64) {
  var rng = random.new(seed)
  plans = mixed_plans(edit rng)
  before: Age? = if rng.below(2) == 0 { none } else { samples.mixed_age(edit rng, plans[0]) }
  expected = reference.shares(plans, before)
  made = numbered_causes(plans.map(curve))
  expect (made.shares(before) is none) == (expected is none)
  for index, share in expected else [] {
    expect is_as_close_as_promised(shares_of(made, before)[index], share)
  }
}

// Rounding errors build up when many small terms follow a large one, so the first turn is of every
// size. Each case is slow, which is why the seeds are fixed.
test "shares are as close as README.md says, however often two rivals take turns" {
  set_time_limit(120s)

  digits = each(0..=18)
  start = SignedAge.units(10.pow(digits))
  before = start + 1

  // The rates are low enough for some lives to last through the turns.
  var rng = random.new(u64(digits))
  top_rate = SignedRate.units(samples.any_size(edit rng, 10.pow(min(18 - digits, 12))))
  plans = List.filled_by(1 + rng.below(3), _ => samples.mixed_plan(edit rng, top_rate))

  expected = reference.shares(plans + [[(0, top_rate)]], before) else panic("nothing ends")
  made = numbered_causes(plans.map(curve) + taking_turns(top_rate, start))
  found = shares_of(made, before)
  for index in 0..plans.size {
    expect is_as_close_as_promised(found[index], expected[index])
  }

  expect is_as_close_as_promised(found[plans.size..].sum(), expected[plans.size])
}

test "every ending is blamed on a cause that was at work, whatever the sizes" (seed: u64) {
  var rng = random.new(seed)
  plans = mixed_plans(edit rng)
  before: Age? = if rng.below(4) == 0 { none } else { samples.mixed_age(edit rng, plans[0]) }
  made = numbered_causes(plans.map(curve))
  shares = made.shares(before) else return
  expect shares.values().sum().is_near(1.0, 1e-15)
  for index, share in shares.values() {
    expect 0.0 <= share <= 1.0
    expect share == 0.0 or reference.is_at_work(plans[index], before)
  }

  expect Causes.of(made.list.reversed()).shares(before) == shares
}

test "shares agree with a slow integral" (sketches: Sketches, limit: Halves?) {
  before = limit.map(count => halves(count))
  chances = sketches.map(sketch => {
    integral(sketches, 0, before, age => F64(sketched_rate(sketch, age)))
  })

  found = numbered_causes(sketches.map(drawn)).shares(before)
  expect (found is none) == (chances.sum() == 0.0)
  shares = (found else return).values()
  expect is_near(shares.sum(), 1.0)
  for index, share in shares {
    expect 0.0 <= share <= 1.0 and share.is_near(chances[index] / chances.sum(), 1e-8)
    expect (share == 0.0) == (chances[index] == 0.0)
  }
}

test "the order of the causes changes no digit of a share" (sketches: Sketches, seed: u64) {
  made = numbered_causes(sketches.map(drawn))
  var shuffled = copy made.list, rng = random.new(seed)
  rng.shuffle(edit shuffled)
  expect Causes.of(shuffled).shares() == made.shares()
}
