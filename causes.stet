// Named risks that compete to end one life.

part of risks

pub data Cause { name: Text, curve: Curve }

// `total` is the curve of the life itself, which ends when the first of the causes strikes.
pub type Causes { pub readonly list: List<Cause>, pub readonly total: Curve }
  claim has_different_names(@list)
  claim every age: Age {
    rate_in(@total.stretches, age) == total_rate(curves_of(@list), age)
  }

pub Causes is Equal

pub fn Causes.of(take list: List<Cause>) -> Causes fails Problem {
  claim succeeds
    == (has_different_names(old list)
      and every age: Age { total_rate(curves_of(old list), age) <= max_rate })

  claim if succeeds { result.list == old list }
  claim if fails {
    if has_different_names(old list) { fails :rate_too_large } else { fails :repeated_cause(_) }
  }

  claim if fails :repeated_cause(name) { is_repeated(names_of(old list), name) }

  check_names(list.map(cause => cause.name))
  Causes { total: Curve.sum(list.map(cause => cause.curve)), list }
}

// The causes as they face something that has lasted to an age. That age becomes 0.
pub fn Causes.given_lasted(self, age: Age) -> Causes {
  claim result.total == @total.given_lasted(age)
  claim result.list.size == @list.size and every index, cause in @list {
    result.list[index].name == cause.name
      and result.list[index].curve == cause.curve.given_lasted(age)
  }

  list = @list.map(cause => Cause { name: cause.name, curve: cause.curve.given_lasted(age) })
  total = @total.given_lasted(age)
  prove every more: Age {
    rate_in(total.stretches, more) == total_rate(curves_of(list), more)
  } by {
    shifted_total(curves_of(@list), curves_of(list), min(age + more, max_age), more)
  }

  Causes { list, total }
}

// Blame and endings are reported by name, so one of two causes would hide the other. A tally's
// causes follow this rule too.
fn check_names(names: [Text]) fails Problem {
  claim succeeds == are_different(names)
  claim if fails { fails :repeated_cause(_) }
  claim if fails :repeated_cause(name) { is_repeated(names, name) }

  var seen = Set<Str>()
  seen.reserve(names.size)
  for later, name in names {
    invariant every known in seen {
      any index in 0..later { names[index] == known }
    }

    if not seen.put(name) { fail :repeated_cause(name) }
  }
}

// The claims are written in terms of these definitions.

spec fn curves_of(list: [Cause]) -> [Curve] { list.map(cause => cause.curve) }

spec fn names_of(list: [Cause]) -> [Text] { list.map(cause => cause.name) }

pub spec fn has_different_names(list: [Cause]) -> Bool { are_different(names_of(list)) }

// Names are compared byte for byte, and any text is a name.
pub spec fn are_different(names: [Text]) -> Bool {
  every later in 0..names.size {
    every index in 0..later { names[index] != names[later] }
  }
}

pub spec fn is_repeated(names: [Text], name: Str) -> Bool {
  any later in 0..names.size {
    names[later] == name and any index in 0..later { names[index] == name }
  }
}
