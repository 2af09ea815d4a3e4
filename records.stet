// Records of real lives, and how long they were watched in each band of age.

part of risks

// A number of lives.
pub type Count = Int where it >= 0

pub const max_count: Count = Int.max_value()

// Some lives that were all watched from one age to another. `cause` is what ended them then, or
// none if they were still going.
pub data Record { began: Age = 0, stopped: Age, cause: Text? = none, lives: Count = 1 }

// The index of the band that an age belongs to. An edge belongs to the band that ends there.
fn band_of(starts: [Age], age: Age) -> Int { starts[1..].partition_point(start => start < age) }

// How long all the lives together were watched in each band.
fn times_watched(starts: [Age], records: [Record]) -> List<Age> fails Problem {
  var times: List<Age> = List.filled(starts.size, 0)

  // Visiting every band that a record spans would take records times bands. So only its first and
  // last are visited, and `changes` says how many more lives span a band than the one before it.
  // Those can be more than a Count holds, in a band whose time is then refused.
  var changes = List.filled(starts.size, i128(0))
  for record in records {
    first = band_of(starts, record.began)
    last = band_of(starts, record.stopped)
    if first == last {
      times[first] = plus_time(times[first], record.lives, record.stopped - record.began)
    } else {
      times[first] = plus_time(times[first], record.lives, starts[first + 1] - record.began)
      times[last] = plus_time(times[last], record.lives, record.stopped - starts[last])
      changes[first + 1] += record.lives
      changes[last] -= record.lives
    }
  }

  var spanning: i128 = 0
  for band in 0..starts.size - 1 {
    spanning += changes[band]
    times[band] = plus_time(times[band], spanning, starts[band + 1] - starts[band])
  }

  times
}

// A band's time, after some more lives have each been watched in it for `length`.
fn plus_time(time: Age, lives: i128, length: Age) -> Age fails Problem {
  more = lives.checked_mul(length.units) else fail :time_too_large
  if more > (max_age - time).units { fail :time_too_large }
  time + SignedAge.units(Int(more))
}
