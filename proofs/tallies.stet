// Lemmas about whole tallies.

part of risks

// The bands' times add up to the time that the records were watched.
pub proof fn every_moment_is_counted_once(tally: Tally, records: [Record]) {
  require are_valid(tally.names, records), tally.is_of(records)
  claim tally.times.sum(time => time.units)
    == records.sum(record => record.lives * (record.stopped.units - record.began.units))

  spec starts = tally.starts
  prove every record in records {
    range_list(0, starts.size).sum(band => record.lives * overlap(starts, band, record))
      == record.lives * (record.stopped.units - record.began.units)
  } by {
    overlaps_add_up(starts, record, starts.size)
  }

  sum_by_rows_or_columns(
    range_list(0, starts.size),
    records,
    (band, record) => record.lives * overlap(starts, band, record),
    band => time_in(starts, band, records),
    record => record.lives * (record.stopped.units - record.began.units),
  )
}

// The first `count` bands hold what was watched of a record before the next one begins.
proof fn overlaps_add_up(starts: [Age], record: Record, count: Int) {
  decreases count
  require are_bands(starts), record.began <= record.stopped, 0 <= count <= starts.size
  claim range_list(0, count).sum(band => record.lives * overlap(starts, band, record))
    == record.lives
      * max(min(record.stopped, band_start(starts, count)).units - record.began.units, 0)

  if count > 0 { overlaps_add_up(starts, record, count - 1) }
}

// A cause's endings in all the bands add up to the lives that it ended.
pub proof fn every_ending_is_counted_once(tally: Tally, records: [Record], name: Str) {
  require tally.is_of(records), tally.names.has(name)
  claim range_list(0, tally.starts.size).sum(band => tally.count(name, band))
    == records.sum(record => if record.cause == name { record.lives } else { 0 })

  endings_add_up(tally.starts, records, name, tally.starts.size)
}

// The first `count` bands hold the endings up to where the next one begins.
proof fn endings_add_up(starts: [Age], records: [Record], name: Str, count: Int) {
  decreases count
  require are_bands(starts), 1 <= count <= starts.size
  claim range_list(0, count).sum(band => endings_in(starts, band, name, records))
    == records.sum(
      record => if record.cause == name and record.stopped <= band_start(starts, count) {
        record.lives
      } else {
        0
      }
    )

  if count > 1 { endings_add_up(starts, records, name, count - 1) }
}

// Tallies that show the same are equal.
pub proof fn same_numbers_are_same_tally(a: Tally, b: Tally) {
  require a.names == b.names, a.starts == b.starts, a.times == b.times
  require every name in a.names {
    every band in 0..a.starts.size { a.count(name, band) == b.count(name, band) }
  }

  claim a == b

  prove every name in a.names { a.ended_by[name] == b.ended_by[name] } by {
    prove every band, lives in a.ended_by[name].counts { b.count(name, band) == lives }
    prove every band, lives in b.ended_by[name].counts { a.count(name, band) == lives }
  }
}
