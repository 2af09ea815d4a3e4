// Checks tallies and estimates against a slow model in big integers, which visits every band for
// every record. The drawn ages and counts are of every size, so many of them are refused.

import big { Integer }
import random
import risks { Age, Problem, Record, SignedAge, Tally, max_age, max_count, max_rate }
import ./samples { any_size }
import ./studies { Study, names }

fn exact(number: Int) -> Integer { Integer.from_int(number) }

fn model_time(starts: [Age], records: [Record], band: Int) -> Int? {
  var time = exact(0)
  for record in records {
    from = max(record.began, starts[band])
    until = min(record.stopped, starts.get(band + 1) else max_age)
    if from < until {
      time = time.add(exact(record.lives).mul_int((until - from).units))
    }
  }

  time.to_int()
}

fn model_count(starts: [Age], records: [Record], name: Str, band: Int) -> Int? {
  var count = exact(0)
  for record in records {
    is_later = band + 1 < starts.size and record.stopped > starts[band + 1]
    is_earlier = band > 0 and record.stopped <= starts[band]
    if record.cause == name and not is_later and not is_earlier {
      count = count.add_int(record.lives)
    }
  }

  count.to_int()
}

// A band's time, and each cause's endings there.
data Row { from: Age, time: Int, counts: List<Int> }

fn model_rows(starts: [Age], records: [Record]) -> List<Row> {
  times = List.filled_by(starts.size, band => {
    model_time(starts, records, band) else fail Problem.time_too_large
  })

  List.filled_by(starts.size, band => Row {
    from: starts[band],
    time: times[band],
    counts: names.map(name => {
      model_count(starts, records, name, band) else fail Problem.count_too_large
    }),
  })
}

// Each cause's rate in each band, in 10^-12ths.
fn model_rates(rows: [Row], rounding: Round?) -> List<List<Int>> {
  if rows.first_where(row => row.time == 0) is some(row) { fail Problem.unwatched_band(row.from) }

  var rates = List.filled(names.size, List<Int>()), room = List.filled(rows.size, max_rate.units)
  for index, name in names {
    for band, row in rows {
      endings = exact(row.counts[index]).mul_int(10.pow(18))
      rate = endings.div_rounded(exact(row.time), rounding else :down)?.to_int()
        else fail Problem.estimate_too_large(row.from)

      if rounding is none and exact(rate).mul_int(row.time) != endings {
        fail Problem.inexact_estimate(name, row.from)
      }

      if rate == 0 and row.counts[index] > 0 { fail Problem.rounded_to_zero(name, row.from) }
      if rate > room[band] { fail Problem.estimate_too_large(row.from) }
      room[band] -= rate
      rates[index].push(rate)
    }
  }

  rates
}

fn check(starts: [Age], records: [Record], rounding: Round?) {
  rows = model_rows(starts, records) catch problem {
    expect Tally.of(names, starts, records) fails found and found == problem
    return
  }

  tally = Tally.of(names, starts, records)
  expect tally.times.map(time => time.units) == rows.map(row => row.time)
  for index, name in names {
    expect tally.endings(name) == rows.map(row => row.counts[index])
  }

  rates = model_rates(rows, rounding) catch problem {
    expect tally.estimated(rounding) fails found and found == problem
    return
  }

  causes = tally.estimated(rounding)
  expect causes.list.map(cause => cause.name) == names
  for index, cause in causes.list {
    expect cause.curve.stretches.all(stretch => starts.has(stretch.from))
    expect starts.map(start => cause.curve.rate_at(start).units) == rates[index]
    for row in rows {
      expect (cause.curve.rate_at(row.from) == 0) == (row.counts[index] == 0)
    }
  }
}

test "small studies agree with the model" (study: Study, rounding: Round?) {
  check(study.starts(), study.records(), rounding)

  // One more life makes sure that every band is watched.
  check(study.starts(), study.records() + [Record { stopped: 6 }], rounding)
}

test "records of every size agree with the model" (seed: u64, rounding: Round?) {
  var rng = random.new(seed)
  top_age = any_size(edit rng, max_age.units)
  top_count = any_size(edit rng, max_count)

  // Bands and records share a few ages, so that they often meet.
  var ages: List<Age> = List.filled_by(9, _ => SignedAge.units(any_size(edit rng, top_age)))
  ages = ([Age(0)] + ages).sorted()
  ages.dedup()

  starts = ages.filter(age => age == 0 or rng.below(2) == 0)
  records = List.filled_by(rng.below(12), _ => {
    (one, other) = (ages[rng.below(ages.size)], ages[rng.below(ages.size)])
    Record {
      began: min(one, other),
      stopped: max(one, other),
      cause: names.get(rng.below(names.size + 1)),
      lives: if rng.below(30) == 0 { max_count } else { any_size(edit rng, top_count) - 1 },
    }
  })

  check(starts, records, rounding)
  check(starts, records + [Record { stopped: ages[rng.below(ages.size)] + 1 }], rounding)
  check(starts, records + [Record { stopped: max_age }], rounding)
}
