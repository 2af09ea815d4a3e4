// Records of real lives, and how long they were watched in each band of age.

part of risks

// A number of lives.
pub type Count = Int where it >= 0

pub const max_count: Count = Int.max_value()

// Some lives that were all watched from one age to another. `cause` is what ended them then, or
// none if they were still going.
pub data Record { began: Age = 0, stopped: Age, cause: Text? = none, lives: Count = 1 }

// The index of the band that an ending at an age counts in. On an edge that's the earlier band,
// where the life spent its last moment, and at age 0 it's the first. Compare `band_just_after`.
fn band_just_before(starts: [Age], age: Age) -> Int {
  proved require are_bands(starts)
  claim is_in_band(starts, result, age)

  starts[1..].partition_point(start => start < age)
}

// How long all the lives together were watched in each band.
fn times_watched(starts: [Age], records: [Record]) -> List<Age> fails Problem {
  proved require are_bands(starts), every record in records { record.began <= record.stopped }
  claim succeeds == times_fit(starts, records)
  claim if fails { fails :time_too_large }
  claim if succeeds {
    result.size == starts.size
      and every band, time in result { time.units == time_in(starts, band, records) }
  }

  var times: List<Age> = List.filled(starts.size, 0)

  // Visiting every band that a record crosses would take records times bands. So only its first and
  // last are visited, and `changes` says how many more lives cross a band than the one before it.
  // Those can be more than a Count holds, in a band whose time is then refused.
  var changes = List.filled(starts.size, i128(0))
  for index, record in records {
    invariant every band, time in times { time.units == part_time(starts, band, records[..index]) }
    invariant every band, change in changes {
      change
        == lives_crossing(starts, band, records[..index])
          - lives_crossing(starts, band - 1, records[..index])
    }

    first = band_just_before(starts, record.began)
    last = band_just_before(starts, record.stopped)
    proof one_more_record(starts, records, index, first, last)
    if first == last {
      times[first] = plus_time(times[first], record.lives, record.stopped - record.began)
    } else {
      times[first] = plus_time(times[first], record.lives, starts[first + 1] - record.began)
      times[last] = plus_time(times[last], record.lives, record.stopped - starts[last])
      changes[first + 1] += record.lives
      changes[last] -= record.lives
    }
  }

  var crossing: i128 = 0
  for band in 0..starts.size - 1 {
    invariant crossing == lives_crossing(starts, band - 1, records)
    invariant every at, time in times {
      time.units
        == if at < band { time_in(starts, at, records) } else { part_time(starts, at, records) }
    }

    proof time_is_parts_and_crossings(starts, band, records)
    crossing += changes[band]
    times[band] = plus_time(times[band], crossing, starts[band + 1] - starts[band])
  }

  proof time_is_parts_and_crossings(starts, starts.size - 1, records)
  times
}

// A band's time, after some more lives have each been watched in it for `length`.
fn plus_time(time: Age, lives: i128, length: Age) -> Age fails Problem {
  proved require lives >= 0
  claim succeeds == (time.units + lives * length.units <= max_age.units)
  claim if succeeds {
    result.units == time.units + lives * length.units
  } else {
    fails :time_too_large
  }

  more = lives.checked_mul(length.units) else fail :time_too_large
  if more > (max_age - time).units { fail :time_too_large }
  time + SignedAge.units(Int(more))
}

// The claims are written in terms of these definitions.

pub spec fn are_bands(starts: [Age]) -> Bool { starts_rise_from_zero(starts, start => start) }

// Where a band begins and ends. No record goes past `max_age`, so that will do for forever.
pub spec fn band_start(starts: [Age], band: Int) -> Age { starts.get(band) else max_age }

// Whether an ending at an age belongs to a band.
pub spec fn is_in_band(starts: [Age], band: Int, age: Age) -> Bool {
  0 <= band < starts.size
    and (age > starts[band] or band == 0)
    and age <= band_start(starts, band + 1)
}

// How long one of a record's lives was watched in a band, in millionths.
pub spec fn overlap(starts: [Age], band: Int, record: Record) -> Int {
  from = max(record.began, band_start(starts, band))
  until = min(record.stopped, band_start(starts, band + 1))
  max(until.units - from.units, 0)
}

// How long all the lives were watched in a band, in millionths.
pub spec fn time_in(starts: [Age], band: Int, records: [Record]) -> Int {
  records.sum(record => record.lives * overlap(starts, band, record))
}

pub spec fn times_fit(starts: [Age], records: [Record]) -> Bool {
  every band in 0..starts.size { time_in(starts, band, records) <= max_age.units }
}

// How many lives a cause ended in a band.
pub spec fn endings_in(starts: [Age], band: Int, name: Str, records: [Record]) -> Int {
  records.sum(record => if record.cause == name and is_in_band(starts, band, record.stopped) {
    record.lives
  } else {
    0
  })
}

pub spec fn counts_fit(names: [Text], starts: [Age], records: [Record]) -> Bool {
  every name in names {
    every band in 0..starts.size { endings_in(starts, band, name, records) <= max_count }
  }
}

// No record stops before it begins, or names a cause that isn't listed.
pub spec fn are_valid(names: [Text], records: [Record]) -> Bool {
  every record in records {
    record.began <= record.stopped and (record.cause is not some(name) or names.has(name))
  }
}
