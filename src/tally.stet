// Counts each lot's boards.
import ./lots { Lot, is_in }
import ./register { Entry, Register, Status }

pub data Tally {
  pending: Size = 0,
  programmed: Size = 0,
  rejected: Size = 0,
  on_spare: Size = 0,  // These are among the programmed ones.
}

fn Tally.add(edit self, status: Status) {
  match status {
    :pending(_) => @pending += 1
    :programmed(slot) => {
      @programmed += 1
      if slot > 0 { @on_spare += 1 }
    }
    :rejected => @rejected += 1
  }
}

// A lot may have 2^64 numbers, which is one more than a u64 holds.
pub fn Tally.unused(self, lot: Lot) -> i128 {
  claim result + @pending + @programmed + @rejected == lot.last - lot.first + 1

  i128(lot.last) - lot.first + 1 - @pending - @programmed - @rejected
}

spec fn is_tally_of(tally: Tally, lot: Lot, entries: [Entry]) -> Bool {
  tally.pending
      == entries.count(entry => is_in(entry.record.serial, lot) and entry.status is :pending(_))
    and tally.programmed
      == entries.count(entry => is_in(entry.record.serial, lot) and entry.status is :programmed(_))
    and tally.rejected
      == entries.count(entry => is_in(entry.record.serial, lot) and entry.status is :rejected)
    and tally.on_spare == entries.count(
      entry => is_in(entry.record.serial, lot) and entry.status is :programmed(1..=3)
    )
}

// Returns a tally for each of the register's lots, in their order.
pub fn of_lots(register: Register) -> List<Tally> {
  claim result.size == register.lots.all.size
  claim every at, lot in register.lots.all {
    is_tally_of(result[at], lot, register.entries.values())
  }

  var tallies = List.filled(register.lots.all.size, Tally {})
  for _, entry in register.entries {
    if register.lots.find(entry.record.serial) is some(at) { tallies[at].add(entry.status) }
  }

  tallies
}

// How many of the numbers in `from..to` no board has.
spec fn count_unused(entries: [Entry], from: Int, to: Int) -> Int {
  range_list(from, to).count(number => not entries.any(entry => u64(entry.record.serial) == number))
}

// `unused` only subtracts, and this shows that it's the count of the numbers that no board has.
pub proof fn unused_is_exact(register: Register, lot: Lot, tally: Tally) {
  require is_tally_of(tally, lot, register.entries.values())

  claim tally.unused(lot) == count_unused(register.entries.values(), lot.first, lot.last + 1)

  entries = register.entries.values()
  each_board_uses_one_number(entries, lot.first, lot.last + 1)
}

proof fn each_board_uses_one_number(entries: [Entry], from: Int, to: Int) {
  require from <= to, entries.all_distinct(entry => entry.record.serial)
  decreases to - from

  claim count_unused(entries, from, to)
    == to - from - entries.count(entry => from <= u64(entry.record.serial) < to)

  if from < to { each_board_uses_one_number(entries, from, to - 1) }
}
