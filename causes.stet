// Named risks that compete to end one life.

part of risks

pub data Cause { name: Text, curve: Curve }

// `total` is the curve of the life itself, which ends when the first of the causes strikes.
pub type Causes { pub readonly list: List<Cause>, pub readonly total: Curve }
  claim every age: Age {
    rate_in(@total.stretches, age) == total_rate(curves_of(@list), age)
  }

pub Causes is Equal

pub fn Causes.of(take list: List<Cause>) -> Causes fails Problem {
  claim if succeeds { result.list == old list }

  // Blame is reported by name, so one of the two would hide the other.
  var names = Set<Text>()
  for cause in list {
    if names.has(cause.name) { fail :repeated_cause(cause.name) }
    names.add(cause.name)
  }

  Causes { total: Curve.sum(list.map(cause => cause.curve)), list }
}

// The causes as they face something that has lasted to an age. That age becomes 0.
pub fn Causes.given_lasted(self, age: Age) -> Causes {
  claim result.total == @total.given_lasted(age)
  claim result.list.size == @list.size and every index, cause in @list {
    result.list[index].name == cause.name
      and result.list[index].curve == cause.curve.given_lasted(age)
  }

  list = @list.map(cause => Cause { name: cause.name, curve: cause.curve.given_lasted(age) })
  total = @total.given_lasted(age)
  prove every more: Age {
    rate_in(total.stretches, more) == total_rate(curves_of(list), more)
  } by {
    shifted_total(curves_of(@list), curves_of(list), min(age + more, max_age), more)
  }

  Causes { list, total }
}

spec fn curves_of(list: [Cause]) -> [Curve] { list.map(cause => cause.curve) }
