// Adds up records by band of age.

part of risks

// What some records come to in each band of age. It keeps nothing else of them, so `==` says
// whether two tallies show the same.
pub type Tally {
  pub readonly names: List<Text>,
  pub readonly starts: List<Age>,  // The age at which each band begins. The last goes on forever.
  pub readonly times: List<Age>,   // How long all the lives together were watched in each band.
  ended_by: Map<Text, Endings>,
}

pub Tally is Equal

// How many lives one cause ended, by the index of the band. Bands with none are left out, so that a
// tally's size doesn't grow as causes times bands.
type Endings { counts: Map<Int, Count> = Map() }

Endings is Equal

// Tallies records in any order, given the causes' names and the ages at which the bands begin.
pub fn Tally.of(names: [Text], starts: [Age], records: [Record]) -> Tally fails Problem {
  var ended_by = no_endings(names)
  check_bands(starts)

  // Every record is checked before any is added, so that a large total can't hide a bad one.
  for index, record in records {
    if record.stopped < record.began { fail :stops_before_it_begins(index) }
    if record.cause is some(name) and not ended_by.has(name) { fail :unlisted_cause(index) }
  }

  times = times_watched(starts, records)
  for record in records {
    name = record.cause else continue
    ended_by[name].add(band_of(starts, record.stopped), record.lives)
  }

  Tally { names, starts, times, ended_by }
}

// The tally of both tallies' records together.
pub fn Tally.pooled(self, other: Tally) -> Tally fails Problem {
  if @names != other.names { fail :different_causes }
  if @starts != other.starts { fail :different_bands }

  times = List.filled_by(@times.size, band => plus_time(@times[band], 1, other.times[band]))
  var ended_by = copy @ended_by
  for name in @names {
    for band, lives in other.ended_by[name].counts { ended_by[name].add(band, lives) }
  }

  Tally { names: @names, starts: @starts, times, ended_by }
}

// How many lives a cause ended in each band. It's none if no cause has that name.
pub fn Tally.endings(self, name: Str) -> List<Count>? {
  endings = try @ended_by.get(name)
  List.filled_by(@starts.size, band => endings.in_band(band))
}

fn Endings.in_band(self, band: Int) -> Count { @counts.get(band) else 0 }

fn Endings.add(edit self, band: Int, lives: Count) fails Problem {
  if lives == 0 { return }
  @counts[band] = @in_band(band).checked_add(lives) else fail :count_too_large
}

fn no_endings(names: [Text]) -> Map<Text, Endings> fails Problem {
  var ended_by = Map<Text, Endings>()
  for name in names {
    if ended_by.has(name) { fail :repeated_cause(name) }
    ended_by[name] = Endings {}
  }

  ended_by
}

fn check_bands(starts: [Age]) fails Problem {
  if starts.is_empty() or starts[0] != 0 { fail :bands_not_from_zero }
  for index in 1..starts.size {
    if starts[index] <= starts[index - 1] { fail :band_out_of_order(index) }
  }
}
