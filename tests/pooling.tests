import risks { Record, Tally, max_age, max_count }
import ./studies { Few, Study, ended, going, names, pump_records, pump_tally }

test "two sites pool into the tally of all their records, in either order" {
  north = pump_tally(pump_records()[..2])
  south = pump_tally(pump_records()[2..])
  expect north.pooled(south) == pump_tally(pump_records())
  expect south.pooled(north) == pump_tally(pump_records())
  expect north.times == [3, 1] and south.times == [5, 9]
}

test "a tally that's pooled with itself counts everything twice" {
  pumps = pump_tally(pump_records())
  expect pumps.pooled(pumps) == pump_tally(pump_records() + pump_records())
}

test "tallies only pool if their names, their order and their bands are the same" {
  pumps = pump_tally(pump_records())
  expect pumps.pooled(Tally.of(["wear", "surge"], [0, 3], [])) fails :different_bands
  expect pumps.pooled(Tally.of(["wear", "surge"], [0, 2, 4], [])) fails :different_bands
  expect pumps.pooled(Tally.of(["surge", "wear"], [0, 2], [])) fails :different_causes
  expect pumps.pooled(Tally.of(["wear"], [0, 2], [])) fails :different_causes
}

test "pooled totals can be the largest that fit, and no more" {
  moment = pump_tally([ended(3, 3.000001, "wear")])
  longest = pump_tally([going(0, max_age), going(2, 3.999999)]).pooled(moment)
  expect longest.times == [2, max_age]
  expect longest.pooled(moment) fails :time_too_large

  fullest = pump_tally([ended(3, 3, "wear", max_count - 1)]).pooled(moment)
  expect fullest.endings("wear") == [0, max_count]
  expect fullest.pooled(moment) fails :count_too_large
}

test "records pool to the same tally however they're split among sites" (
  study: Study,
  sites: List<Few>,
) {
  var kept = List.filled(4, List<Record>())
  for index, record in study.records() { kept[sites.get(index) else 0].push(record) }

  [a, b, c, d] =
    kept.map(records => Tally.of(names, study.starts(), records)) else panic("there are four sites")
  expect a.pooled(b).pooled(c).pooled(d) == study.tally()
  expect d.pooled(b).pooled(c.pooled(a)) == study.tally()
}
