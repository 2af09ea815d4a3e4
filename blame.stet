// Splits the blame for an ending among its causes.

part of risks

// Each cause's share of the endings, by name. With `before`, only the endings before that age
// count. The shares add up to 1, even if some lives never end. It's none if no life can end.
pub fn Causes.shares(self, before: Age? = none) -> Map<Text, F64>? {
  claim (result is none) == is_idle(@total, before)
  claim if result is some(found) { found.keys() == @list.map(cause => cause.name) }

  // A cause is only blamed if it was at work.
  claim if result is some(found) {
    every cause in @list {
      if is_idle(cause.curve, before) { not (found[cause.name] > 0.0) }
    }
  }

  first_risk = try @total.stretches.first_where(stretch => stretch.rate > 0)
  prove @total.rate_at(first_risk.from) > 0
  if not is_before(first_risk.from, before) { return none }

  spans = @spans(before)
  chances = @list.map(cause => spans.chance_of_ending_by(cause.curve))

  // An exact sum doesn't depend on the order of the causes, and is never less than one of them.
  all = math.exact_sum(chances)
  var shares = Map<Text, F64>()
  for index, cause in @list {
    invariant shares.keys() == @list[..index].map(done => done.name)
    invariant every done in 0..index { identical(shares[@list[done].name], chances[done] / all) }

    shares[cause.name] = chances[index] / all
  }

  shares
}

// Spans of age in which no cause changes its rate, with the mean time that a life is at risk in
// each. One cause's stretch can hold any number of them, so the times are added up in advance.
type Spans { starts: List<Age>, times: RangeSums } where starts.size == times.size
  claim every later in 0..@starts.size {
    every index in 0..later { @starts[index] <= @starts[later] }
  }

fn Causes.spans(self, before: Age?) -> Spans {
  claim every start in result.starts { is_before(start, before) }

  // The total's own breakpoints won't do, since it has none where one cause takes over from
  // another.
  var starts = @list.flat_map(cause => cause.curve.stretches.map(stretch => stretch.from))
  starts.retain(start => is_before(start, before))
  starts.sort_by_int(start => start.units)
  starts.dedup()

  var times = List<F64>()
  for index, from in starts {
    end = earlier(starts.get(index + 1), before)
    rate = @total.rate_at(from)

    // No time is at risk where no cause is at work, though that span may go on forever.
    times.push(
      if rate == 0 {
        0.0
      } else {
        @total.chance_of_lasting(from) * time_lived(Stretch { from, rate }, end)
      }
    )
  }

  Spans { starts, times: RangeSums.of(times) }
}

// The chance that one cause is what ends a life: each of its rates, times the time spent at it.
fn Spans.chance_of_ending_by(self, cause: Curve) -> F64 {
  spec is_absent = every start in @starts { rate_in(cause.stretches, start) == 0 }
  claim if is_absent { result == 0.0 }

  // With many spans, most of the time goes in waiting for memory. Searches that follow one another
  // can wait together, so they're all made before the sums.
  untils = List.filled_by(cause.stretches.size, index => @count_before(cause.end_of(index)))

  var chance = math.ExactSum.new(), first = 0
  for index, stretch in cause.stretches {
    invariant if is_absent { identical(chance, math.ExactSum.new()) }

    // The spans that are left begin in this stretch, or after it.
    invariant first == @starts.size
      or index == cause.stretches.size
      or cause.stretches[index].from <= @starts[first]

    until = untils[index]
    if stretch.rate > 0 and first < until {
      prove covers(cause.stretches, index, @starts[first])
      chance.add(F64(stretch.rate) * @times.sum(first, until))
    }

    first = until
  }

  chance.value()
}

// How many spans begin before an end. Searching only those that are left would be slower, since a
// search of them all always begins at the same few places, which stay in the cache.
fn Spans.count_before(self, end: Age?) -> Int {
  @starts.partition_point(start => is_before(start, end))
}

// Whether a curve's rate is zero at every age, or at every age before the one that's given.
pub spec fn is_idle(curve: Curve, before: Age?) -> Bool {
  every age: Age {
    if before is not some(limit) or age < limit { rate_in(curve.stretches, age) == 0 }
  }
}
