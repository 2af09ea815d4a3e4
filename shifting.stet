// Moves and cuts curves along the axis of age.

part of risks

// The same risk, starting later. Until then, the rate is zero.
pub fn Curve.delayed(self, delay: Age) -> Curve fails Problem {
  claim succeeds == every stretch in @stretches { stretch.from + delay <= max_age }
  claim if fails { fails :age_too_large }
  claim if succeeds {
    every age: Age {
      rate_in(result.stretches, age)
        == if age < delay { 0 } else { rate_in(@stretches, age - delay) }
    }
  }

  if delay == 0 { return self }
  if @stretches[@stretches.size - 1].from > max_age - delay { fail :age_too_large }

  var moved: List<Stretch> = [Stretch { from: 0, rate: 0 }]
  for stretch in @stretches {
    moved.push(Stretch { ..stretch, from: stretch.from + delay })
  }

  joined(moved)
}

// Has this curve's rates before an age, and the other's from then on. The other is read at the same
// ages, so to have it start afresh, pass `later.delayed(at)`.
pub fn Curve.spliced(self, at: Age, later: Curve) -> Curve {
  claim every age: Age {
    rate_in(result.stretches, age)
      == rate_in(if age < at { @stretches } else { later.stretches }, age)
  }

  kept = @stretches.partition_point(stretch => stretch.from < at)
  resumed = later.index_at(at)

  var pieces = copy @stretches[..kept]
  pieces.push(Stretch { from: at, rate: later.stretches[resumed].rate })
  pieces.extend(later.stretches[resumed + 1..])

  prove every age: Age {
    if age < at { covers(pieces, @index_at(age), age) }
  }

  prove every age: Age {
    if age >= at { covers(pieces, kept + later.index_at(age) - resumed, age) }
  }

  joined(pieces)
}

// The curve of the life that remains to something that has lasted to an age. That age becomes 0.
pub fn Curve.given_lasted(self, age: Age) -> Curve {
  claim every more: Age {
    rate_in(result.stretches, more) == rate_in(@stretches, age + more)
  }

  current = @index_at(age)
  var ahead: List<Stretch> = [Stretch { from: 0, rate: @stretches[current].rate }]
  for stretch in @stretches[current + 1..] {
    ahead.push(Stretch { ..stretch, from: stretch.from - age })
  }

  joined(ahead)
}
