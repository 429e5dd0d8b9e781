// Lots: named ranges of serial numbers, no two of which share a number.
import bytes { Bytes }
import cli
import ./memory { Serial }

pub type LotName = Text
  where 1 <= it.size <= 32
      and it[0] != '-'
      and it.bytes.all(byte => byte is 'a'..='z' | 'A'..='Z' | '0'..='9' | '-'),
    "needs 1 to 32 ASCII letters, digits and hyphens, and can't begin with a hyphen"

// The serial numbers that a lot is to have. The fields' comments are their options' `--help`.
pub data LotRange {
  first: u64,  // the lot's lowest serial number
  last: u64,   // its highest
} where first <= last, "--first is above --last"

pub LotRange is cli.Cli { first as "--first N", last as "--last M" }

// Both `first` and `last` are in the lot. They aren't a LotRange, which would be saved differently.
pub data Lot { name: LotName, first: u64, last: u64, is_closed: Bool = false } where first <= last

pub type Lots { pub readonly all: List<Lot> = [] }
  // Each lot ends before the next begins. This is tested whenever a register is read, so it
  // compares only neighbors.
  claim every index in 1..@all.size { @all[index - 1].last < @all[index].first }

pub Lots is Bytes

// The spec functions say what NOTES.md asks for, and mustn't call the code that they judge.
pub spec fn is_in(serial: Serial, lot: Lot) -> Bool { lot.first <= u64(serial) <= lot.last }

// The open lot that has just these numbers.
pub spec fn lot_over(name: LotName, range: LotRange) -> Lot {
  Lot { name, first: range.first, last: range.last, is_closed: false }
}

pub spec fn share_a_number(one: Lot, other: Lot) -> Bool {
  max(one.first, other.first) <= min(one.last, other.last)
}

pub proof fn no_two_lots_share_a_number(lots: Lots) {
  claim every later in 0..lots.all.size, earlier in 0..later {
    lots.all[earlier].last < lots.all[later].first
      and not share_a_number(lots.all[earlier], lots.all[later])
  }
}

pub fn Lot.new(take name: LotName, range: LotRange) -> Lot {
  Lot { name, first: range.first, last: range.last }
}

pub fn Lot.holds(self, serial: Serial) -> Bool { @first <= u64(serial) <= @last }

pub fn Lots.new() -> Lots { Lots {} }

pub fn Lots.named(self, name: LotName) -> read Lot? {
  claim (result is none) == every lot in @all { lot.name != name }
  claim if result is some(lot) { lot.name == name and @all.has(lot) }

  @all.first_where(lot => lot.name == name)
}

// How many lots end below this number. They're the first in the list.
fn Lots.count_below(self, number: u64) -> Size {
  claim result <= @all.size and every at, lot in @all { (at < result) == (lot.last < number) }

  @all.partition_point(lot => lot.last < number)
}

// Returns the position in `all` of the lot that holds this number.
pub fn Lots.find(self, serial: Serial) -> Size? {
  claim if result is some(at) { at < @all.size }
  claim every at, lot in @all { (result == at) == is_in(serial, lot) }

  at = @count_below(u64(serial))
  if @all.get(at) is some(lot) and lot.holds(serial) { at } else { none }
}

// Adds the lot, unless it shares a number with others. It then returns the lowest one's name.
pub fn Lots.add(edit self, take lot: Lot) -> LotName? {
  claim (result is none) == every other in old @all { not share_a_number(other, old lot) }
  claim if result is some(name) {
    identical(self, old self)
      and any other in @all { other.name == name and share_a_number(other, old lot) }
  }

  claim if result is none { is_permutation(@all, old @all + [old lot]) }

  at = @count_below(lot.first)
  if @all.get(at) is some(next) and next.first <= lot.last { return next.name }
  @all.insert(at, lot)
  none
}

// Puts `lot` in place of `known`, unless it shares a number with others. It then returns the lowest
// one's name. The new range may be anywhere, so it needn't have the old one's position.
pub fn Lots.replace(edit self, known: Lot, take lot: Lot) -> LotName? {
  require @all.has(known)

  claim (result is none)
    == every other in old @all { other == known or not share_a_number(other, old lot) }
  claim if result is some(name) {
    identical(self, old self) and any other in @all {
      other != known and other.name == name and share_a_number(other, old lot)
    }
  }

  claim if result is none { is_permutation(@all + [known], old @all + [old lot]) }

  var changed = self
  _ = changed.all.remove(@all.find(known) else panic("the lot is known"))
  if changed.add(lot) is some(other) { return other }
  self = changed
  none
}

// Returns false if there's no such lot.
pub fn Lots.close(edit self, name: LotName) -> Bool {
  claim result == any lot in old @all { lot.name == name }
  claim if result { @named(name)?.is_closed == true } else { identical(self, old self) }
  claim @all.size == old @all.size and every at, lot in old @all {
    @all[at] == lot or (lot.name == name and @all[at] == Lot { ..lot, is_closed: true })
  }

  at = @all.find_where(lot => lot.name == name) else return false
  @all[at].is_closed = true
  true
}
