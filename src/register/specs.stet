// The terms that the register's claims are stated in. They say what NOTES.md and README.md ask for,
// and mustn't call the code that they judge, however alike the two look.
part of register

spec fn known_identity(entry: Entry) -> Identity? {
  if entry.status is :programmed(slot) { return Identity { slot, record: entry.record } }
  if entry.status is :pending(earlier) { earlier } else { none }
}

// Whether some board that presented this identity could have become this one, by gaining bits.
spec fn could_have_presented(memory: Memory, identity: Identity) -> Bool {
  any past: Memory { past.identity() == identity and memory.covers(past) }
}

// Whether the board could be the chip that the entry is for.
spec fn is_consistent(entry: Entry, memory: Memory) -> Bool {
  (if memory.identity() is some(shown) { shown.record.serial == entry.record.serial })
    and (if entry.status is :rejected { memory.is_rejected })
    and (if known_identity(entry) is some(known) { could_have_presented(memory, known) })
}

// Whether the board is in the register, and may be worked on.
pub spec fn is_recoverable(register: Register, board: Image) -> Bool {
  register.entries.get(board.chip) is some(entry) and is_consistent(entry, board.memory)
}

// The board presents no serial number but the one that the register gave it.
pub spec fn accounts_for(register: Register, board: Image) -> Bool {
  if board.memory.identity() is some(shown) {
    register.serial_of(board.chip) == shown.record.serial
  }
}

// Whether any slot, whatever its marks, has eight bytes of serial number and their exact inverse.
pub spec fn holds_whole_serial(memory: Memory) -> Bool {
  any slot in memory.slots { slot.serial.inverse == ~slot.serial.bits }
}

pub spec fn is_given(register: Register, serial: Serial) -> Bool { register.owners.has(serial) }

// Whether the lots let a new board have this number.
pub spec fn may_be_given(register: Register, serial: Serial) -> Bool {
  register.lots.all.is_empty()
    or any lot in register.lots.all { is_in(serial, lot) and not lot.is_closed }
}

// Whether the board is to have this number when it's drawn for from this lot.
pub spec fn is_due(register: Register, chip: ChipId, lot: Lot, serial: Serial) -> Bool {
  is_in(serial, lot)
    and if register.entries.get(chip) is some(entry) {
      serial == entry.record.serial
    } else {
      not lot.is_closed and not is_given(register, serial) and every lower: Serial {
        if is_in(lower, lot) and u64(lower) < u64(serial) { is_given(register, lower) }
      }
    }
}

// Whether this is the record that the order asks for.
spec fn fills(register: Register, chip: ChipId, order: Order, record: Record) -> Bool {
  record.calibration == order.calibration and match order.numbering {
    :serial(given) => record.serial == given
    :lot(name) =>
      register.lots.named(name) is some(lot) and is_due(register, chip, lot, record.serial)
  }
}

// Whether this is the record that the job asks for.
pub spec fn is_asked_for(register: Register, chip: ChipId, job: Job, record: Record) -> Bool {
  match job {
    :program(order) => fills(register, chip, order, record)
    :recover(newer, _) => register.entries.get(chip) is some(entry)
      and record.serial == entry.record.serial
      and record.calibration == (newer else entry.record.calibration)
  }
}

// Whether the command may give this record to a board that's in the register.
spec fn is_permitted(register: Register, board: Image, record: Record, job: Job) -> Bool {
  (job is :recover(_, _)
      or board.memory.is_rejected
      or register.entries.get(board.chip)?.record.calibration == record.calibration)
    and (job is :recover(_, true)
      or board.memory.identity() is none
      or any slot in board.memory.slots { could_become(slot, record) })
}

// A chip that's in the register may have the record unless it's another board, another serial
// number is asked for, or the command may not make the change. A new one may unless it's been used
// elsewhere, or the number is taken, or the lots don't allow it.
spec fn may_have(register: Register, board: Image, record: Record, job: Job) -> Bool {
  if register.entries.has(board.chip) {
    is_recoverable(register, board)
      and register.serial_of(board.chip) == record.serial
      and is_permitted(register, board, record, job)
  } else {
    not board.memory.is_rejected
      and not holds_whole_serial(board.memory)
      and not is_given(register, record.serial)
      and may_be_given(register, record.serial)
  }
}

// Whether a board has a number that's in `lot`, but isn't in `later`.
spec fn leaves_a_board_out(register: Register, lot: Lot, later: Lot) -> Bool {
  any _, entry in register.entries {
    is_in(entry.record.serial, lot) and not is_in(entry.record.serial, later)
  }
}

// Whether every lot still has its name and its boards. Only an open one may have another range.
pub spec fn no_board_leaves_its_lot(was: Register, now: Register) -> Bool {
  every lot in was.lots.all {
    any later in now.lots.all {
      later.name == lot.name
        and (if lot.is_closed { later == lot })
        and not leaves_a_board_out(was, lot, later)
    }
  }
}

// Whether every lot still has its name and its numbers. It may have been closed, but not reopened.
pub spec fn ranges_are_unchanged(was: Register, now: Register) -> Bool {
  every lot in was.lots.all {
    now.lots.all.has(lot) or now.lots.all.has(Lot { ..lot, is_closed: true })
  }
}

// Whether this lot has taken the place of the one with its name, and the others are as they were.
pub spec fn is_resized(was: Register, now: Register, resized: Lot) -> Bool {
  was.lots.named(resized.name) is some(known)
    and is_permutation(now.lots.all + [known], was.lots.all + [resized])
}
