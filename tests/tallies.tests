import random
import risks { Age, Count, Record, SignedAge, Tally, max_age, max_count }
import ./samples { Halves, halves }
import ./studies { Study, ended, going, names, pump_records, pump_tally, wear_tally }

test "a record is of one life that's watched from age 0 and still going, unless it says otherwise" {
  expect Record { stopped: 3 } == Record { began: 0, stopped: 3, cause: none, lives: 1 }
}

test "a life counts for just the time that it was watched" {
  pumps = pump_tally(pump_records())
  expect pumps.names == ["wear", "surge"] and pumps.starts == [0, 2]
  expect pumps.times == [8, 10]
  expect wear_tally([0, 2, 4], [ended(2, 4, "wear")]).times == [0, 2, 0]
  expect wear_tally([0, 1, 2, 4, 8, 16], [going(1.5, 9, 3)]).times == [0, 1.5, 6, 12, 3, 0]
}

test "each ending is counted for its cause, in the band where it happened" {
  pumps = pump_tally(pump_records())
  expect pumps.endings("wear") == [0, 2] and pumps.endings("surge") == [1, 0]
  expect pumps.endings("Wear") is none
}

test "an ending on an edge belongs to the earlier band, and one at age 0 to the first" {
  subscribers = studies.subscriber_tally()
  expect subscribers.times == [60, 24]
  expect subscribers.endings("left") == [3, 0] and subscribers.endings("banned") == [0, 0]

  expect wear_tally([0, 2], [ended(2, 2, "wear")]).endings("wear") == [1, 0]
  expect wear_tally([0, 2], [ended(2, 2.000001, "wear")]).endings("wear") == [0, 1]
  expect wear_tally([0, max_age], [ended(0, max_age, "wear")]).endings("wear") == [1, 0]
}

test "a cause with an empty name isn't the same as still going" {
  expect Tally.of([""], [0], [ended(0, 1, ""), going(0, 1)]).endings("") == [1]
}

test "a life can be cut into spells, and a record of no lives changes nothing" {
  var records = pump_records()
  records[2] = going(0, 2.5)
  records.extend([ended(2.5, 5, "wear"), ended(0, 9, "surge", 0)])
  expect pump_tally(records) == pump_tally(pump_records())
}

test "tallies that show anything different aren't equal" {
  worn = pump_tally([ended(0, 3, "wear")])
  expect worn != pump_tally([going(0, 3)])
  expect worn != pump_tally([ended(0, 3, "surge")])
  expect worn != pump_tally([ended(0, 4, "wear")])
  expect worn != pump_tally([ended(0, 1, "wear"), going(1, 3)])
  expect pump_tally([]) != Tally.of(["surge", "wear"], [0, 2], [])
  expect pump_tally([]) != Tally.of(["wear", "surge"], [0, 3], [])
}

test "a tally needs no records, and no causes" {
  expect pump_tally([]).times == [0, 0]
  expect Tally.of([], [0], [going(1, 3)]).times == [2]
}

test "names follow the rules for causes, and bands those for stretches" {
  expect Tally.of(["wear", "wear"], [0, 2], []) fails :repeated_cause("wear")
  expect Tally.of(["wear", "Wear", ""], [0], []).names == ["wear", "Wear", ""]
  expect wear_tally([], []) fails :bands_not_from_zero
  expect wear_tally([1, 2], []) fails :bands_not_from_zero
  expect wear_tally([0, 2, 2], []) fails :band_out_of_order(2)
  expect wear_tally([0, 5, 3, 1], []) fails :band_out_of_order(2)
}

test "the first bad record is refused, even if it stands for no lives" {
  lives = each(0, 1)
  good = ended(0, 1, "wear")
  backward = going(3, 2, lives)
  misspelled = ended(0, 1, "Wear", lives)
  expect pump_tally([good, backward, misspelled]) fails :stops_before_it_begins(1)
  expect pump_tally([good, misspelled]) fails :unlisted_cause(1)
  expect pump_tally([misspelled, backward]) fails :unlisted_cause(0)
  expect pump_tally([ended(0, 1, "", lives)]) fails :unlisted_cause(0)
  expect pump_tally([ended(3, 2, "Wear", lives)]) fails :stops_before_it_begins(0)
}

test "a bad record is reported, though the ones before it are already too much" {
  expect pump_tally([
    ended(0, max_age, "wear", max_count),
    going(3, 2),
  ]) fails :stops_before_it_begins(1)
}

test "a band's time can be the largest age, and no more" {
  worn = ended(0, 1_000_000, "wear")
  expect wear_tally([0], [worn, going(0, 1_000_000, 3_999_999)]).times == [4_000_000_000_000]
  expect wear_tally([0], [worn, going(0, 1_000_000, 9_999_999)]) fails :time_too_large

  expect wear_tally([0], [going(0, max_age)]).times == [max_age]
  expect wear_tally([0], [going(0, max_age), going(5, 5.000001)]) fails :time_too_large
  expect wear_tally([0, max_age], [going(0, max_age)]).times == [max_age, 0]
  expect wear_tally([0], List.filled(5, going(0, max_age, max_count))) fails :time_too_large
}

test "only each band's own time has to fit" {
  starts: List<Age> = [0, 0.000001, 0.000002]
  crowd = going(0, 0.000003, max_count)
  expect wear_tally(starts, [crowd]).times == [max_age, max_age, max_age]
  expect wear_tally(starts, [crowd, going(0.000001, 0.000002)]) fails :time_too_large

  // Any number of lives can be watched for no time.
  instant = SignedAge.units(each(0..4))
  expect wear_tally(starts, List.filled(5, going(instant, instant, max_count))).times == [0, 0, 0]
}

test "only each cause's own count in each band has to fit" {
  crowds: List<Record> = [
    ended(0, 0, "wear", max_count),
    ended(0, 0, "surge", max_count),
    ended(3, 3, "wear", max_count),
  ]

  expect pump_tally(crowds).endings("wear") == [max_count, max_count]
  expect pump_tally(crowds + [ended(0, 2, "surge")]) fails :count_too_large
  expect pump_tally(crowds + crowds + [going(0, max_age, 2)]) fails :time_too_large
}

test "a band that's spanned by more lives than a count holds is refused" {
  // Each crowd stops in a narrow band of its own, so only the bands that it spans are too full.
  edges: List<Age> = List.filled_by(6, index => max_age - SignedAge.units(5 - index))
  crowds = edges[1..].map(edge => going(0.000001, edge, max_count))
  expect wear_tally([0, 0.000001] + edges, crowds) fails :time_too_large
}

// A slow model, which follows each life through each half unit of age.
fn walked_times(study: Study) -> List<Age> {
  starts = study.starts()
  var times: List<Age> = List.filled(starts.size, 0)
  for record in study.records() {
    for _ in 0..record.lives {
      var age = record.began
      while age < record.stopped {
        times[starts.count(start => start <= age) - 1] += 0.5
        age += 0.5
      }
    }
  }

  times
}

test "every moment watched is counted once, in its own band" (study: Study) {
  expect study.tally().times == walked_times(study)
  expect study.tally().times.sum()
    == study.records().sum(record => (record.stopped - record.began) * record.lives)
}

test "every ending is counted once, in its own band" (study: Study) {
  starts = study.starts()
  for name in names {
    var expected: List<Count> = List.filled(starts.size, 0)
    for record in study.records().filter(record => record.cause == name) {
      // This is the band in which the life spent its last moment.
      last_moment = max(record.stopped - 0.25, 0)
      expected[starts.count(start => start <= last_moment) - 1] += record.lives
    }

    expect study.tally().endings(name) == expected
  }
}

test "a tally is the same however the records are ordered, grouped or cut" (
  study: Study,
  cut: Halves,
  seed: u64,
) {
  singles =
    study.records().flat_map(record => { List.filled(record.lives, Record { ..record, lives: 1 }) })

  var spells = singles.flat_map(record => {
    age = halves(cut).clamp(record.began, record.stopped)
    [going(record.began, age), Record { ..record, began: age }]
  })

  var rng = random.new(seed)
  rng.shuffle(edit spells)
  expect Tally.of(names, study.starts(), singles) == study.tally()
  expect Tally.of(names, study.starts(), spells) == study.tally()
}
