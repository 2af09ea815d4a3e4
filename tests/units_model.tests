// Checks changes of unit against a model in big integers. The drawn ages, rates and ratios are of
// every size, so many of them are refused.

import big { Integer }
import random
import risks { Age, Cause, Causes, Curve, Problem, Rate, Record, SignedAge, SignedRate, Stretch }
import risks { Tally, max_age, max_count, max_rate }
import ./samples { any_size, curve, mixed_plan }
import ./studies { names }

data Ratio { old_units: Int, new_units: Int }

// A result, if it fits, and whether it needed no rounding.
fn model_product(units: Int, times: Int, over: Int, rounding: Round?) -> (Int?, Bool) {
  product = Integer.from_int(units).mul_int(times)
  rounded = product.div_rounded(Integer.from_int(over), rounding else :down)
    else panic("a drawn ratio has no zero")
  (rounded.to_int(), rounded.mul_int(over) == product)
}

fn Ratio.length(self, length: Age, too_large: Problem, inexact: Problem) -> Age {
  (fitted, is_exact) = model_product(length.units, @new_units, @old_units, none)
  units = fitted else fail too_large
  if not is_exact { fail inexact }
  SignedAge.units(units)
}

fn Ratio.age(self, age: Age) -> Age {
  @length(age, :converted_age_too_large(age), :inexact_age(age))
}

fn Ratio.rate(self, stretch: Stretch, name: Text?, rounding: Round?) -> Rate {
  (fitted, is_exact) = model_product(stretch.rate.units, @old_units, @new_units, rounding)
  units = fitted else fail Problem.converted_rate_too_large(name, stretch.from)
  if rounding is none and not is_exact { fail Problem.inexact_converted_rate(name, stretch.from) }
  if units == 0 and not is_exact { fail Problem.converted_to_zero(name, stretch.from) }
  SignedRate.units(units)
}

fn Ratio.curve(self, risk: Curve, name: Text?, rounding: Round?) -> Curve {
  curve(risk.stretches.map(stretch => (@age(stretch.from), @rate(stretch, name, rounding))))
}

fn Ratio.causes(self, list: [Cause], rounding: Round?) -> Causes {
  converted = list.map(cause => Cause { ..cause, curve: @curve(cause.curve, cause.name, rounding) })
  for from in converted.flat_map(cause => cause.curve.stretches.map(stretch => stretch.from)) {
    total = converted.sum(cause => i128(cause.curve.rate_at(from).units))
    if total > max_rate.units { fail Problem.converted_total_too_large }
  }

  Causes.of(converted)
}

fn Ratio.starts_and_times(self, tally: Tally) -> (List<Age>, List<Age>) {
  starts = tally.starts.map(start => @age(start))
  times = List.filled_by(starts.size, band => {
    from = tally.starts[band]
    @length(tally.times[band], :converted_time_too_large(from), :inexact_time(from))
  })

  (starts, times)
}

// One ratio in two ways. The model gets the first and the package the second, so each test also
// shows that only the ratio matters, even to which problem is reported.
fn drawn_ratio(edit rng: random.Rng) -> (Ratio, Ratio) {
  top = if rng.below(4) == 0 { max_count } else { 13 }
  (old_units, new_units) = (any_size(edit rng, top), any_size(edit rng, top))
  factor = any_size(edit rng, max_count / max(old_units, new_units))
  multiple = Ratio { old_units: old_units * factor, new_units: new_units * factor }
  (Ratio { old_units, new_units }, multiple)
}

test "curves of every size convert as the model does" (seed: u64, rounding: Round?) {
  var rng = random.new(seed)
  (ratio, Ratio { old_units, new_units }) = drawn_ratio(edit rng)
  risk = curve(mixed_plan(edit rng))
  expect risk.converted(old_units, old_units, rounding) == risk

  expected = ratio.curve(risk, none, rounding) catch problem {
    expect risk.converted(old_units, new_units, rounding) fails found and found == problem
    return
  }

  converted = risk.converted(old_units, new_units, rounding)
  expect converted == expected
  expect (converted.expected_life() is :unbounded) == (risk.expected_life() is :unbounded)
  if rounding is none {
    expect converted.converted(new_units, old_units) == risk
    expect converted.stretches.map(stretch => converted.chance_of_lasting(stretch.from))
      == risk.stretches.map(stretch => risk.chance_of_lasting(stretch.from))
  }
}

test "causes of every size convert as the model does" (seed: u64, rounding: Round?) {
  var rng = random.new(seed)
  (ratio, Ratio { old_units, new_units }) = drawn_ratio(edit rng)

  // Rates of every size would hardly ever fit one by one and yet not together.
  is_crowded = rng.below(4) == 0
  top_rate = max_rate.div(names.size, :down)
  causes = Causes.of(names[..rng.below(names.size + 1)].map(name => Cause {
    name,
    curve: if is_crowded {
      Curve.constant(top_rate)
    } else {
      curve(mixed_plan(edit rng, top_rate))
    },
  }))

  expect causes.converted(old_units, old_units, rounding) == causes

  expected = ratio.causes(causes.list, rounding) catch problem {
    expect causes.converted(old_units, new_units, rounding) fails found and found == problem
    return
  }

  converted = causes.converted(old_units, new_units, rounding)
  expect converted == expected
  expect (converted.total.expected_life() is :unbounded)
    == (causes.total.expected_life() is :unbounded)
}

test "tallies of every size convert as the model does" (seed: u64) {
  var rng = random.new(seed)
  (ratio, Ratio { old_units, new_units }) = drawn_ratio(edit rng)
  records = names.map(name => Record {
    stopped: SignedAge.units(any_size(edit rng, max_age.units / names.size)),
    cause: name,
  })

  tally = Tally.of(names, mixed_plan(edit rng).map(((from, _)) => from), records)
  expect tally.converted(old_units, old_units) == tally

  expected = ratio.starts_and_times(tally) catch problem {
    expect tally.converted(old_units, new_units) fails found and found == problem
    return
  }

  converted = tally.converted(old_units, new_units)
  expect converted.names == names and (converted.starts, converted.times) == expected
  expect names.all(name => converted.endings(name) == tally.endings(name))
}
