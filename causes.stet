// Named risks that compete to end one life.

part of risks

pub data Cause { name: Text, curve: Curve }

// `total` is the curve of the life itself, which ends when the first of the causes strikes.
pub type Causes { pub readonly list: List<Cause>, pub readonly total: Curve }
  claim has_different_names(@list)
  claim every age: Age {
    rate_in(@total.stretches, age) == total_rate(curves_of(@list), age)
  }

pub Causes is Equal

pub fn Causes.of(take list: List<Cause>) -> Causes fails Problem {
  claim succeeds
    == (has_different_names(old list)
      and every age: Age { total_rate(curves_of(old list), age) <= max_rate })

  claim if succeeds { result.list == old list }
  claim if fails {
    if has_different_names(old list) { fails :rate_too_large } else { fails :repeated_cause(_) }
  }

  claim if fails :repeated_cause(name) {
    any later, cause in old list {
      cause.name == name and any index in 0..later { (old list)[index].name == name }
    }
  }

  // Blame is reported by name, so one of the two would hide the other.
  var names = Set<Text>()
  for later, cause in list {
    invariant every name in names {
      any index in 0..later { list[index].name == name }
    }

    if names.has(cause.name) { fail :repeated_cause(cause.name) }
    names.add(cause.name)
  }

  Causes { total: Curve.sum(list.map(cause => cause.curve)), list }
}

// The causes as they face something that has lasted to an age. That age becomes 0.
pub fn Causes.given_lasted(self, age: Age) -> Causes {
  claim result.total == @total.given_lasted(age)
  claim result.list.size == @list.size and every index, cause in @list {
    result.list[index].name == cause.name
      and result.list[index].curve == cause.curve.given_lasted(age)
  }

  list = @list.map(cause => Cause { name: cause.name, curve: cause.curve.given_lasted(age) })
  total = @total.given_lasted(age)
  prove every more: Age {
    rate_in(total.stretches, more) == total_rate(curves_of(list), more)
  } by {
    shifted_total(curves_of(@list), curves_of(list), min(age + more, max_age), more)
  }

  Causes { list, total }
}

spec fn curves_of(list: [Cause]) -> [Curve] { list.map(cause => cause.curve) }

// Names are compared byte for byte, and any text is a name.
pub spec fn has_different_names(list: [Cause]) -> Bool {
  every later in 0..list.size {
    every index in 0..later { list[index].name != list[later].name }
  }
}
