// Tallies, pools, converts and estimates a million records. Each call has a limit that it would
// break if its time grew as records times bands, or as causes times bands.
import random
import risks { Age, Record, SignedAge, SignedRate, Tally }
import tasks
import ./helpers { check }

const record_count = 1_000_000

// Each call needs about a second at most, so this leaves room for a slow machine.
const limits = tasks.Limits { cpu: :total(10s) }

// Most of these span thousands of bands. The first spans them all, so that each is watched.
fn drawn_records(names: [Text], oldest: Age) -> List<Record> {
  var rng = random.new(1), records: List<Record> = [Record { stopped: oldest }]
  while records.size < record_count {
    (one, other) = (rng.below(oldest.units), rng.below(oldest.units))
    records.push(Record {
      began: SignedAge.units(min(one, other)),
      stopped: SignedAge.units(max(one, other)),
      cause: if rng.below(4) == 0 { none } else { names[rng.below(names.size)] },
      lives: rng.below(4),
    })
  }

  records
}

fn try_calls_on_tallies(cause_count: Int, band_count: Int) {
  Console.print("{cause_count} causes in {band_count} bands")
  names = List.filled_by(cause_count, number => "cause {number}")
  starts: List<Age> = List.filled_by(band_count, band => SignedAge(band))
  records = drawn_records(names, SignedAge(band_count))

  tally = tasks.isolated(limits, () => Tally.of(names, starts, records))
  watched = records.sum(record => (record.stopped - record.began).units * record.lives)
  check(tally.times.sum(time => time.units) == watched, "every moment is counted once")

  north = Tally.of(names, starts, records[..record_count / 3])
  south = Tally.of(names, starts, records[record_count / 3..])
  check(tasks.isolated(limits, () => south.pooled(north) == tally), "pooling changes nothing")

  months = tasks.isolated(limits, () => tally.converted(1, 12))
  check(months.converted(12, 1) == tally, "a change of unit can be undone")

  causes = tasks.isolated(limits, () => tally.estimated(:half_even))
  for cause in [causes.list[0], causes.list[cause_count - 1]] {
    endings = tally.endings(cause.name) else panic("{cause.name} is listed")
    ended = records.sum(record => if record.cause == cause.name { record.lives } else { 0 })
    check(endings.sum() == ended, "every ending is counted once")
    for band, from in starts {
      rate = SignedRate.from_ratio(endings[band] * 1_000_000, tally.times[band].units, :half_even)
      check(rate == cause.curve.rate_at(from), "a rate is endings over time")
    }
  }
}

fn main() {
  for cause_count in [1, 30, 500_000] { try_calls_on_tallies(cause_count, 10_000) }
  try_calls_on_tallies(3, 1)
  try_calls_on_tallies(1000, 1_000_000)
}
