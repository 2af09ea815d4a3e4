// Records for the other tests to use.

import risks { Age, Count, Record, Tally }
import ./samples { Halves, halves }

pub fn ended(began: Age, stopped: Age, cause: Str, lives: Count = 1) -> Record {
  Record { began, stopped, cause, lives }
}

pub fn going(began: Age, stopped: Age, lives: Count = 1) -> Record {
  Record { began, stopped, lives }
}

pub fn pump_records() -> List<Record> {
  [ended(0, 1, "surge"), ended(0, 3, "wear"), ended(0, 5, "wear"), going(0, 6), going(1, 4)]
}

pub fn pump_tally(records: [Record]) -> Tally { Tally.of(["wear", "surge"], [0, 2], records) }

pub fn subscriber_tally() -> Tally {
  records = [ended(0, 12, "left", 2), ended(0, 0, "left"), going(0, 20, 3)]
  Tally.of(["left", "banned"], [0, 12], records)
}

pub fn wear_tally(starts: [Age], records: [Record]) -> Tally { Tally.of(["wear"], starts, records) }

// A generated study. Every age is a whole number of halves, so records often meet a band's edge.
pub data Study { edges: List<Halves>, spells: List<Spell> }
pub data Spell { one_end: Halves, other_end: Halves, fate: Fate, lives: Few }
pub type Fate = wear | surge | going
pub type Few = Int where 0 <= it <= 3

// The last cause never ends a life.
pub const names: List<Text> = ["wear", "surge", "idle"]

pub fn Study.starts(self) -> List<Age> {
  var edges = ([0] + @edges).sorted()
  edges.dedup()
  edges.map(edge => halves(edge))
}

pub fn Study.records(self) -> List<Record> {
  @spells.map(spell => Record {
    began: halves(min(spell.one_end, spell.other_end)),
    stopped: halves(max(spell.one_end, spell.other_end)),
    cause: if spell.fate == :going { none } else { Text(spell.fate.name) },
    lives: spell.lives,
  })
}

pub fn Study.tally(self) -> Tally { Tally.of(names, @starts(), @records()) }
