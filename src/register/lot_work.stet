// Drawing from the register's lots, and opening, resizing and closing them.
part of register

pub fn Register.lot(self, name: LotName) -> Lot {
  @lots.named(name) else fail Refusal.unknown_lot(name)
}

// Returns the number that the board has in this lot, or for a new board, the lowest that's free.
fn Register.draw(self, board: Image, name: LotName) -> Serial {
  claim if succeeds {
    @lots.named(name) is some(lot) and is_due(self, board.chip, lot, result)
  }

  // A known board is refused just if it isn't in the lot. A new one is refused just if it's been
  // used elsewhere, or the lot is closed or has no number left.
  claim succeeds
    == (@lots.named(name) is some(lot)
      and if @entries.get(board.chip) is some(entry) {
        is_in(entry.record.serial, lot)
      } else {
        not board.memory.is_rejected
          and not holds_whole_serial(board.memory)
          and not lot.is_closed
          and any serial: Serial { is_in(serial, lot) and not is_given(self, serial) }
      })

  lot = @lot(name)
  if @serial_of(board.chip) is some(serial) {
    if not lot.holds(serial) { fail Refusal.outside_lot(serial, name) }
    return serial
  }

  if use_elsewhere(board.memory) is some(reason) { fail reason }
  if lot.is_closed { fail Refusal.closed_to_boards(name) }
  for number in lot.first..=lot.last {
    if not @owners.has(Serial(number)) { return Serial(number) }
  }

  fail Refusal.used_up(name)
}

// Opening a lot that's open already, with the same numbers, changes nothing.
pub fn Register.open_lot(edit self, name: LotName, range: LotRange) {
  claim identical(self, Register { ..old self, lots: @lots })
  claim if succeeds { @lots.all.has(lot_over(name, range)) }
  claim if fails or (old @lots).named(name) is not none {
    identical(self, old self)
  } else {
    is_permutation(@lots.all, old @lots.all + [lot_over(name, range)])
  }

  // It's refused just if the name is another lot's or a closed one's, or a number is in a lot.
  claim succeeds
    == if (old @lots).named(name) is some(known) {
      known == lot_over(name, range)
    } else {
      every other in old @lots.all { not share_a_number(other, lot_over(name, range)) }
    }

  lot = Lot(name, range)
  if @lots.named(name) is some(known) {
    if known == lot { return }
    fail Refusal.name_in_use(known)
  }

  if @lots.add(lot) is some(other) { fail Refusal.overlap(other) }
}

// Gives an open lot these numbers, in place of those that it had.
pub fn Register.resize_lot(edit self, name: LotName, range: LotRange) {
  claim identical(self, Register { ..old self, lots: @lots })
  claim if fails { identical(self, old self) }
  claim if succeeds { @lots.all.has(lot_over(name, range)) }
  claim if succeeds { is_resized(old self, self, lot_over(name, range)) }

  // It's refused just if the lot is unknown or closed, a board would be left out, or a number is
  // another lot's.
  claim succeeds
    == ((old @lots).named(name) is some(known)
      and not known.is_closed
      and not leaves_a_board_out(old self, known, lot_over(name, range))
      and every other in old @lots.all {
        other == known or not share_a_number(other, lot_over(name, range))
      })

  lot = @lot(name)
  if lot.is_closed { fail Refusal.closed_to_resizing(name) }

  resized = Lot(name, range)
  if @lowest_left_out(lot, resized) is some(serial) { fail Refusal.left_out(serial, name) }
  if @lots.replace(lot, resized) is some(other) { fail Refusal.overlap(other) }
}

// Returns the lowest number of a board that's in `lot`, but isn't in `resized`. It looks through
// the boards and not the numbers, of which a lot may have 2^64.
fn Register.lowest_left_out(self, lot: Lot, resized: Lot) -> Serial? {
  claim (result is not none) == leaves_a_board_out(self, lot, resized)
  claim if result is some(serial) {
    is_in(serial, lot)
      and not is_in(serial, resized)
      and (any _, entry in @entries { entry.record.serial == serial })
      and every _, entry in @entries {
        if is_in(entry.record.serial, lot) and not is_in(entry.record.serial, resized) {
          u64(serial) <= u64(entry.record.serial)
        }
      }
  }

  var lowest: Serial? = none
  for _, entry in @entries {
    serial = entry.record.serial
    if not lot.holds(serial) or resized.holds(serial) { continue }
    if lowest is some(found) and u64(found) < u64(serial) { continue }
    lowest = serial
  }

  lowest
}

pub fn Register.close_lot(edit self, name: LotName) {
  claim identical(self, Register { ..old self, lots: @lots })
  claim succeeds == any lot in old @lots.all { lot.name == name }
  claim if succeeds { @lots.named(name)?.is_closed == true } else { identical(self, old self) }
  claim every lot in old @lots.all { lot.name == name or @lots.all.has(lot) }

  if not @lots.close(name) { fail Refusal.unknown_lot(name) }
}
