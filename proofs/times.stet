// Lemmas about the time that's watched in a band.

part of risks

// Whether a record begins in an earlier band, and stops in a later one.
spec fn crosses(starts: [Age], band: Int, record: Record) -> Bool {
  0 < band < starts.size - 1 and record.began <= starts[band] and starts[band + 1] < record.stopped
}

spec fn lives_crossing(starts: [Age], band: Int, records: [Record]) -> Int {
  claim 0 <= result <= max_count * records.size

  proof sum_bounds(
    records,
    record => if crosses(starts, band, record) { record.lives } else { 0 },
    0,
    max_count,
  )

  records.sum(record => if crosses(starts, band, record) { record.lives } else { 0 })
}

// The time in a band of the records that don't cross it.
spec fn part_time(starts: [Age], band: Int, records: [Record]) -> Int {
  records.sum(record => if crosses(starts, band, record) {
    0
  } else {
    record.lives * overlap(starts, band, record)
  })
}

proof fn time_is_parts_and_crossings(starts: [Age], band: Int, records: [Record]) {
  require are_bands(starts), 0 <= band < starts.size
  claim time_in(starts, band, records)
    == part_time(starts, band, records) + lives_crossing(starts, band, records) * (
      band_start(starts, band + 1).units - starts[band].units
    )

  if not records.is_empty() {
    time_is_parts_and_crossings(starts, band, records[..records.size - 1])
  }
}

proof fn parts_are_within_time(starts: [Age], band: Int, records: [Record], count: Int) {
  require 0 <= count <= records.size
  claim part_time(starts, band, records[..count]) <= time_in(starts, band, records)
}

// What a record adds to each band, given those in which it begins and stops.
proof fn one_more_record(starts: [Age], records: [Record], index: Int, first: Int, last: Int) {
  require are_bands(starts), 0 <= index < records.size

  spec record = records[index]

  require record.began <= record.stopped
  require is_in_band(starts, first, record.began), is_in_band(starts, last, record.stopped)

  claim first <= last
  claim every band in -1..starts.size {
    lives_crossing(starts, band, records[..index + 1])
      == lives_crossing(starts, band, records[..index])
        + if first < band < last { record.lives } else { 0 }
  }

  claim every band in 0..starts.size {
    part_time(starts, band, records[..index + 1])
      == part_time(starts, band, records[..index])
        + if band == first or band == last {
          record.lives * overlap(starts, band, record)
        } else {
          0
        }
  }

  claim part_time(starts, first, records[..index + 1]) <= time_in(starts, first, records)
  claim part_time(starts, last, records[..index + 1]) <= time_in(starts, last, records)

  // So if either band's running time is too large, its final time is too.
  parts_are_within_time(starts, first, records, index + 1)
  parts_are_within_time(starts, last, records, index + 1)
}
