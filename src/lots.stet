// Lots: named ranges of serial numbers, no two of which share a number.
import bytes { Bytes }
import ./memory { Serial }

pub type LotName = Text
  where 1 <= it.size <= 32
      and it[0] != '-'
      and it.bytes.all(byte => byte is 'a'..='z' | 'A'..='Z' | '0'..='9' | '-'),
    "needs 1 to 32 ASCII letters, digits and hyphens, and can't begin with a hyphen"

// Both `first` and `last` are in the lot.
pub data Lot { name: LotName, first: u64, last: u64, is_closed: Bool = false } where first <= last

pub type Lots { pub readonly all: List<Lot> = [] }
  // Each lot ends before the next begins. This is tested whenever a register is read, so it
  // compares only neighbors.
  claim every index in 1..@all.size { @all[index - 1].last < @all[index].first }

pub Lots is Bytes

pub fn Lot.holds(self, serial: Serial) -> Bool { @first <= u64(serial) <= @last }

pub fn Lots.new() -> Lots { Lots {} }

pub fn Lots.named(self, name: LotName) -> read Lot? { @all.first_where(lot => lot.name == name) }

// How many lots end below this number. They're the first in the list.
fn Lots.count_below(self, number: u64) -> Size { @all.partition_point(lot => lot.last < number) }

// Returns the position in `all` of the lot that holds this number.
pub fn Lots.find(self, serial: Serial) -> Size? {
  at = @count_below(u64(serial))
  if @all.get(at) is some(lot) and lot.holds(serial) { at } else { none }
}

// Adds the lot, unless it shares a number with others. It then returns the lowest one's name.
pub fn Lots.add(edit self, take lot: Lot) -> LotName? {
  at = @count_below(lot.first)
  if @all.get(at) is some(next) and next.first <= lot.last { return next.name }
  @all.insert(at, lot)
  none
}

// Returns false if there's no such lot.
pub fn Lots.close(edit self, name: LotName) -> Bool {
  at = @all.find_where(lot => lot.name == name) else return false
  @all[at].is_closed = true
  true
}
