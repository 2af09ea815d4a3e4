// Adds up records by band of age.

part of risks

// What some records come to in each band of age. It keeps nothing else of them, so `==` says
// whether two tallies show the same.
pub type Tally {
  pub readonly names: List<Text>,
  pub readonly starts: List<Age>,  // The age at which each band begins. The last goes on forever.
  pub readonly times: List<Age>,   // How long all the lives together were watched in each band.
  ended_by: Map<Text, Endings>,
}
  claim are_different(@names) and are_bands(@starts) and @times.size == @starts.size
  claim are_endings_of(@ended_by, @names, @starts.size)

pub Tally is Equal

// How many lives one cause ended, by the index of the band. Bands with none are left out, so that a
// tally's size doesn't grow as causes times bands.
type Endings { counts: Map<Int, Count> = Map() }
  claim every band, lives in @counts { band >= 0 and lives > 0 }

Endings is Equal

// Tallies records in any order, given the causes' names and the ages at which the bands begin.
pub fn Tally.of(names: [Text], starts: [Age], records: [Record]) -> Tally fails Problem {
  spec is_well_formed = are_different(names) and are_bands(starts) and are_valid(names, records)

  claim succeeds
    == (is_well_formed and times_fit(starts, records) and counts_fit(names, starts, records))
  claim if succeeds {
    result.names == names and result.starts == starts and result.is_of(records)
  }

  // A refusal names the first problem that there is, in this order.
  claim (fails :repeated_cause(_)) == not are_different(names)
  claim (fails :bands_not_from_zero or fails :band_out_of_order(_))
    == (are_different(names) and not are_bands(starts))
  claim (fails :stops_before_it_begins(_) or fails :unlisted_cause(_))
    == (are_different(names) and are_bands(starts) and not is_well_formed)
  claim (fails :time_too_large) == (is_well_formed and not times_fit(starts, records))
  claim (fails :count_too_large)
    == (is_well_formed and times_fit(starts, records) and not counts_fit(names, starts, records))

  claim if fails :repeated_cause(name) { is_repeated(names, name) }
  claim if fails :bands_not_from_zero { not is_from_zero(starts, start => start) }
  claim if fails :band_out_of_order(index) { is_first_out_of_order(starts, start => start, index) }
  claim if fails :stops_before_it_begins(index) {
    0 <= index < records.size
      and are_valid(names, records[..index])
      and records[index].stopped < records[index].began
  }

  claim if fails :unlisted_cause(index) {
    0 <= index < records.size
      and are_valid(names, records[..index])
      and records[index].cause is some(name)
      and not names.has(name)
  }

  check_names(names)
  check_starts(starts, start => start) catch flaw {
    match flaw {
      :not_from_zero => fail :bands_not_from_zero
      :out_of_order(index) => fail :band_out_of_order(index)
    }
  }

  var ended_by = no_endings(names)

  // Every record is checked before any is added, so that a large total can't hide a bad one.
  for index, record in records {
    if record.stopped < record.began { fail :stops_before_it_begins(index) }
    if record.cause is some(name) and not ended_by.has(name) { fail :unlisted_cause(index) }
  }

  times = times_watched(starts, records)
  for index, record in records {
    invariant are_endings_of(ended_by, names, starts.size)
    invariant every name in names {
      every band in 0..starts.size {
        ended_by[name].in_band(band) == endings_in(starts, band, name, records[..index])
      }
    }

    name = record.cause else continue
    prove endings_in(starts, band_just_before(starts, record.stopped), name, records[..index + 1])
      <= endings_in(starts, band_just_before(starts, record.stopped), name, records)
    ended_by[name].add(band_just_before(starts, record.stopped), record.lives)
  }

  Tally { names, starts, times, ended_by }
}

// The tally of both tallies' records together.
pub fn Tally.pooled(self, other: Tally) -> Tally fails Problem {
  spec is_alike = @names == other.names and @starts == other.starts
  spec has_time = every band, time in @times { time + other.times[band] <= max_age }
  spec has_room = every name in @names {
    every band in 0..@starts.size { @count(name, band) + other.count(name, band) <= max_count }
  }

  claim succeeds == (is_alike and has_time and has_room)
  claim (fails :different_causes) == (@names != other.names)
  claim (fails :different_bands) == (@names == other.names and @starts != other.starts)
  claim (fails :time_too_large) == (is_alike and not has_time)
  claim (fails :count_too_large) == (is_alike and has_time and not has_room)
  claim if succeeds {
    result.names == @names and result.starts == @starts and every band in 0..@starts.size {
      result.times[band] == @times[band] + other.times[band] and every name in @names {
        result.count(name, band) == @count(name, band) + other.count(name, band)
      }
    }
  }

  if @names != other.names { fail :different_causes }
  if @starts != other.starts { fail :different_bands }

  times = List.filled_by(@times.size, band => plus_time(@times[band], 1, other.times[band]))
  var ended_by = copy @ended_by
  for index, name in @names {
    invariant are_endings_of(ended_by, @names, @starts.size)
    invariant every at, each in @names {
      every band in 0..@starts.size {
        ended_by[each].in_band(band)
          == @count(each, band) + if at < index { other.count(each, band) } else { 0 }
      }
    }

    ended_by[name].add_all(other.ended_by[name])
  }

  Tally { names: @names, starts: @starts, times, ended_by }
}

// How many lives a cause ended in each band. It's none if no cause has that name.
pub fn Tally.endings(self, name: Str) -> List<Count>? {
  claim (result is not none) == @names.has(name)
  claim if result is some(counts) {
    counts.size == @starts.size and every band, count in counts { count == @count(name, band) }
  }

  endings = try @ended_by.get(name)
  List.filled_by(@starts.size, band => endings.in_band(band))
}

fn Endings.in_band(self, band: Int) -> Count { @counts.get(band) else 0 }

fn Endings.add(edit self, band: Int, lives: Count) fails Problem {
  proved require band >= 0
  claim succeeds == ((old self).in_band(band) + lives <= max_count)
  claim if fails { fails :count_too_large }
  claim if succeeds {
    every at: Int {
      @in_band(at) == (old self).in_band(at) + if at == band { lives } else { 0 }
    }
  }

  if lives == 0 { return }
  @counts[band] = @in_band(band).checked_add(lives) else fail :count_too_large
}

fn Endings.add_all(edit self, other: Endings) fails Problem {
  claim succeeds
    == every band, lives in other.counts { (old self).in_band(band) + lives <= max_count }
  claim if fails { fails :count_too_large }
  claim if succeeds {
    every band: Int {
      @in_band(band) == (old self).in_band(band) + other.in_band(band)
    }
  }

  for band, lives in other.counts {
    invariant every at: Int {
      @in_band(at) == (old self).in_band(at) + if _rest.has(at) { 0 } else { other.in_band(at) }
    }

    @add(band, lives)
  }
}

// An entry for each cause, with nothing in it yet.
fn no_endings(names: [Text]) -> Map<Text, Endings> {
  claim are_endings_of(result, names, 0)

  var ended_by = Map<Text, Endings>()
  ended_by.reserve(names.size)
  for name in names { ended_by[name] = Endings {} }

  ended_by
}

// The claims are written in terms of these definitions.

// How many lives a tally says that a cause ended in a band.
pub spec fn Tally.count(self, name: Str, band: Int) -> Int {
  endings = @ended_by.get(name) else return 0
  endings.in_band(band)
}

// Whether a tally shows just what some records come to.
pub spec fn Tally.is_of(self, records: [Record]) -> Bool {
  every band, time in @times {
    time.units == time_in(@starts, band, records) and every name in @names {
      @count(name, band) == endings_in(@starts, band, name, records)
    }
  }
}

// There's an entry for just those names, and no ending is past the last band.
spec fn are_endings_of(ended_by: Map<Text, Endings>, names: [Text], band_count: Int) -> Bool {
  every name in names { ended_by.has(name) } and every name, endings in ended_by {
    names.has(name) and every band, _ in endings.counts { band < band_count }
  }
}
