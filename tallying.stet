// Adds up records by band of age.

part of risks

// What some records come to in each band of age. It keeps nothing else of them, so `==` says
// whether two tallies show the same.
pub type Tally {
  pub readonly names: List<Text>,
  pub readonly starts: List<Age>,  // The age at which each band begins. The last goes on forever.
  pub readonly times: List<Age>,   // How long all the lives together were watched in each band.
}

pub Tally is Equal

// Tallies records in any order, given the causes' names and the ages at which the bands begin.
pub fn Tally.of(names: [Text], starts: [Age], records: [Record]) -> Tally fails Problem {
  listed = set_of_names(names)
  check_bands(starts)

  // Every record is checked before any is added, so that a large total can't hide a bad one.
  for index, record in records {
    if record.stopped < record.began { fail :stops_before_it_begins(index) }
    if record.cause is some(name) and not listed.has(name) { fail :unlisted_cause(index) }
  }

  Tally { names, starts, times: times_watched(starts, records) }
}

fn set_of_names(names: [Text]) -> Set<Text> fails Problem {
  var listed = Set<Text>()
  for name in names {
    if listed.has(name) { fail :repeated_cause(name) }
    listed.add(name)
  }

  listed
}

fn check_bands(starts: [Age]) fails Problem {
  if starts.is_empty() or starts[0] != 0 { fail :bands_not_from_zero }
  for index in 1..starts.size {
    if starts[index] <= starts[index - 1] { fail :band_out_of_order(index) }
  }
}
