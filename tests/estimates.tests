import random
import risks { Age, Cause, Causes, Curve, Rate, Record, SignedAge, Tally }
import risks { max_age, max_count, max_rate }
import ./samples { curve, finite }
import ./studies { ended, going, pump_records, pump_tally, wear_tally }

test "a cause's rate in a band is its endings there, divided by the time watched there" {
  pump = pump_tally(pump_records()).estimated()
  expect pump == Causes.of([
    Cause { name: "wear", curve: curve([(0, 0), (2, 0.2)]) },
    Cause { name: "surge", curve: curve([(0, 0.125), (2, 0)]) },
  ])

  shares = pump.shares() else panic("nothing ends")
  expect pump.total.chance_of_lasting(5).to_fixed(4) == "0.4274"
  expect finite(pump.total.expected_life()).to_fixed(4) == "5.6636"
  expect shares["wear"].to_fixed(4) == "0.7788" and shares["surge"].to_fixed(4) == "0.2212"
}

test "an ending on an edge counts in the earlier band, though the rate there is the later one's" {
  tally = pump_tally([ended(0, 2, "wear"), ended(0, 4, "surge")])
  expect tally.times == [4, 2]

  pump = tally.estimated()
  expect pump.list == [
    Cause { name: "wear", curve: curve([(0, 0.25), (2, 0)]) },
    Cause { name: "surge", curve: curve([(0, 0), (2, 0.5)]) },
  ]

  expect pump.total.rate_at(2) == 0.5
  expect pump.shares(before: 2) == Map.of_pairs([("wear", 1.0), ("surge", 0.0)])

  shares = pump.shares() else panic("nothing ends")
  expect shares["wear"].to_fixed(4) == "0.3935" and shares["surge"].to_fixed(4) == "0.6065"
  expect finite(pump.total.expected_life()).to_fixed(4) == "2.7869"
}

test "a cause that ended no life is listed, and a last band with no endings never ends one" {
  subscriber = studies.subscriber_tally().estimated()
  expect subscriber.list == [
    Cause { name: "left", curve: curve([(0, 0.05), (12, 0)]) },
    Cause { name: "banned", curve: Curve.constant(0) },
  ]

  expect subscriber.total.expected_life() == :unbounded
  expect subscriber.shares() == Map.of_pairs([("left", 1.0), ("banned", 0.0)])
}

test "README.md's ways of dealing with a last band that has no endings work" {
  records: List<Record> = [ended(0, 10, "wear", 2), going(0, 20, 4)]
  pump = wear_tally([0, 15], records).estimated()
  expect pump.total.expected_life() == :unbounded

  expect wear_tally([0, 5], records).estimated(:half_even).total.expected_life() is :finite(_)
  expect pump.total.spliced(15, Curve.constant(0.1)).expected_life() is :finite(_)
  expect pump.shares(before: 20) == Map.of_pairs([("wear", 1.0)])
}

test "ages are taken as exact, so one that was cut down to an edge counts in the band before" {
  cut = wear_tally([0, 5], [ended(0, 2, "wear"), ended(0, 5, "wear", 4), ended(0, 9, "wear", 5)])
  expect cut.times == [47, 20] and cut.endings("wear") == [5, 5]
  expect cut.estimated(:half_even).total == curve([(0, 0.106382978723), (5, 0.25)])

  mended =
    wear_tally([0, 5], [ended(0, 2.5, "wear"), ended(0, 5.5, "wear", 4), ended(0, 9.5, "wear", 5)])
  expect mended.times == [47.5, 24.5] and mended.endings("wear") == [1, 9]
  expect mended.estimated(:half_even).total == curve([(0, 0.021052631579), (5, 0.367346938776)])
}

test "a life that ends on the edge where it was first watched counts in the band before" {
  sudden = wear_tally([0, 2], [going(0, 2), ended(2, 2, "wear"), going(2, 5)])
  expect sudden.estimated(:half_even).total == curve([(0, 0.5), (2, 0)])
  expect sudden == wear_tally([0, 2], [ended(0, 2, "wear"), going(2, 5)])

  mended = wear_tally([0, 2], [going(0, 2), ended(2, 2.5, "wear"), going(2, 5)])
  expect mended.estimated(:half_even).total == curve([(0, 0), (2, 0.285714285714)])
}

// Draws lives from a rate of 0.01, then 0.2 from age 5. Each is recorded in completed years plus
// `added`, and this gives the estimate for the bands from 0, 1 and 5.
fn from_completed_years(added: Age) -> List<Text> {
  var rng = random.new(1)
  records = List.filled_by(200_000, _ => {
    area = -(1.0 - rng.float()).ln()
    age = if area < 0.05 { area / 0.01 } else { 5.0 + (area - 0.05) / 0.2 }
    years = age.floor().to_int() else panic("a drawn age is finite")
    ended(0, SignedAge(years) + added, "wear")
  })

  tally = wear_tally([0, 1, 5], records)
  wear = tally.estimated(:half_even).total
  tally.starts.map(start => F64(wear.rate_at(start)).to_fixed(2))
}

test "README.md's remedy for ages in completed years gives back the true rates" {
  expect from_completed_years(0) == ["0.02", "0.05", "0.18"]
  expect from_completed_years(0.5) == ["0.01", "0.01", "0.20"]
}

test "every band has to be watched, and bands with the same rate are joined in the curve" {
  starts: List<Age> = [0, 2, 4]
  var records: List<Record> = [ended(2, 4, "wear")]
  expect wear_tally(starts, records).times == [0, 2, 0]
  expect wear_tally(starts, records).estimated() fails :unwatched_band(0)

  records.extend([going(0, 2, 4), ended(0, 2, "wear")])
  expect wear_tally(starts, records).estimated() fails :unwatched_band(4)

  records.extend([ended(4, 6, "wear"), going(4, 12)])
  expect wear_tally(starts, records).times == [10, 2, 10]
  expect wear_tally(starts, records).estimated().list[0].curve
    == curve([(0, 0.1), (2, 0.5), (4, 0.1)])

  records.push(going(2, 4, 4))
  expect wear_tally(starts, records).starts == starts
  expect wear_tally(starts, records).estimated().list[0].curve == Curve.constant(0.1)
}

test "a band that wasn't watched comes before any other reason" {
  // The first band's rate is inexact, too large or too small.
  first = each(ended(0, 3, "wear"), ended(0, 0, "wear", max_count), ended(0, 3e12, "wear"))
  tally = wear_tally([0, 4e12], [first, going(0, 0.000001)])
  expect tally.estimated() fails :unwatched_band(4e12)
  expect tally.estimated(each(Round.all)) fails :unwatched_band(4e12)
}

test "an ending is no time watched, and nor is a band without causes excused" {
  expect wear_tally([0], [ended(0, 0, "wear")]).estimated() fails :unwatched_band(0)
  expect Tally.of([], [0, 1], [going(0, 1)]).estimated() fails :unwatched_band(1)
  expect Tally.of([], [0, 1], [going(0, 2)]).estimated() == Causes.of([])
}

// The rate of a cause that ended so many lives in so much time.
fn quotient(endings: Int, time: Age, rounding: Round? = none) -> Rate {
  tally = wear_tally([0], [ended(0, 0, "wear", endings), going(0, time)])
  tally.estimated(rounding).total.final_rate()
}

test "an estimate is rounded only on request" {
  tally = wear_tally([0], [ended(0, 1.5, "wear", 2)])
  expect tally.estimated() fails :inexact_estimate("wear", 0)
  expect tally.estimated(:down).total == Curve.constant(0.666666666666)
  expect tally.estimated(:half_even).total == Curve.constant(0.666666666667)
}

fn quarters(rounding: Round) -> List<Int> {
  [8, 9, 10, 11, 14].map(endings => quotient(endings, 4e12, rounding).units)
}

// The exact quotients are 2, 2.25, 2.5, 2.75 and 3.5, in 10^-12ths.
test quarters {
  :down      => [2, 2, 2, 2, 3]
  :floor     => [2, 2, 2, 2, 3]
  :half_down => [2, 2, 2, 3, 3]
  :half_even => [2, 2, 2, 3, 4]
  :half_up   => [2, 2, 3, 3, 4]
  :up        => [2, 3, 3, 3, 4]
  :ceiling   => [2, 3, 3, 3, 4]
}

test "a quotient that's a hair from a tie is rounded once" {
  expect quotient(10, 3_999_999_999_999.999999, :half_down).units == 3
  expect quotient(10, 4_000_000_000_000.000001, :half_up).units == 2
}

test "a cause that ended a life never gets a rate of zero there" {
  tally = wear_tally([0], [ended(0, 1_000_000, "wear"), going(0, 1_000_000, 3_999_999)])
  expect tally.estimated() fails :inexact_estimate("wear", 0)
  expect tally.estimated(each(:down, :half_even)) fails :rounded_to_zero("wear", 0)
  expect tally.estimated(:up).total == Curve.constant(0.000000000001)
}

test "a total rate that's too large is refused, though each cause's fits" {
  records: List<Record> = [ended(0, 0.000001, "wear"), ended(0, 0, "wear", 4)]
  expect Tally.of(["wear", "surge"], [0], records).estimated().list[0].curve
    == Curve.constant(5_000_000)

  crowded = Tally.of(["wear", "surge"], [0], records + [ended(0, 0, "surge", 5)])
  expect crowded.estimated() fails :estimate_too_large(0)
}

test "a rate can be the largest that fits, and no more" {
  expect quotient(max_count, 1e12) == max_rate
  expect quotient(max_count, max_age) == 1_000_000
  expect quotient(max_count, 999_999_999_999.999999, each(Round.all)) fails :estimate_too_large(0)
  expect quotient(10, 0.000001) fails :estimate_too_large(0)
}

test "a refused estimate names the cause and the band" {
  watched = going(0, 2)
  expect pump_tally([watched, ended(2, 5, "surge")]).estimated() fails :inexact_estimate("surge", 2)
  expect pump_tally([watched, ended(2, 2e12, "surge")]).estimated(:down) fails :rounded_to_zero(
    "surge",
    2,
  )
  expect pump_tally([watched, ended(2, 2.000001, "surge"), ended(3, 3, "wear", 9)])
    .estimated() fails :estimate_too_large(2)
}
