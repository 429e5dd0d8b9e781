// A board's entry, from the intention through the confirmation to the verdict.
part of register

// Notes that the board should hold the record that the job asks for, and returns that record. A
// rejected board's entry keeps the one that it has.
pub fn Register.intend(edit self, board: Image, job: Job) -> Record {
  // It's refused just if the job asks for no record that the board may have.
  claim succeeds == any record: Record {
    is_asked_for(old self, board.chip, job, record) and may_have(old self, board, record, job)
  }

  claim if succeeds {
    is_asked_for(old self, board.chip, job, result) and may_have(old self, board, result, job)
  }

  claim identical(@lots, old @lots)
  claim if fails { identical(self, old self) }
  claim if succeeds {
    @serial_of(board.chip) == result.serial and accounts_for(self, board)
  }

  claim if succeeds and not board.memory.is_rejected { @entries.get(board.chip)?.record == result }

  // A board is rejected from the moment that its mark is set, whether or not that was confirmed.
  claim if board.memory.is_rejected {
    @entries.get(board.chip)?.record == (old @entries).get(board.chip)?.record
  }

  claim every other: ChipId {
    other == board.chip or @entries.get(other) == (old @entries).get(other)
  }

  // The entry is left pending, unless the board shows already that the work is done.
  claim if succeeds {
    is_recoverable(self, board) and @entries.get(board.chip) is some(entry) and match entry.status {
      :pending(_) => true
      :programmed(slot) => board.memory.identity() == Identity { slot, record: result }
      :rejected => board.memory.is_rejected
    }
  }

  record = @record_for(board, job)
  if @refusal(board, record, job) is some(reason) { fail reason }

  var intended = record, earlier: Identity? = none
  if @entries.get(board.chip) is some(entry) {
    if entry.matches(board.memory) and (entry.status is :rejected or entry.record == record) {
      return record
    }

    if board.memory.is_rejected { intended = entry.record }
    earlier = entry.last_identity()
  }

  @owners[record.serial] = board.chip
  @entries[board.chip] = Entry { record: intended, status: :pending(earlier) }
  record
}

fn Register.record_for(self, board: Image, job: Job) -> Record {
  claim if succeeds { is_asked_for(self, board.chip, job, result) }

  match job {
    :program(order) => {
      serial = match order.numbering {
        :serial(given) => given
        :lot(name) => @draw(board, name)
      }

      Record { serial, calibration: order.calibration }
    }
    :recover(newer, _) => {
      saved = @intention_for(board)
      Record { ..saved, calibration: newer else saved.calibration }
    }
  }
}

// Returns the record that the board was last meant to hold.
fn Register.intention_for(self, board: Image) -> Record {
  if @entries.get(board.chip) is some(entry) { return entry.record }
  fail if board.memory.has_whole_serial() { Refusal.begun_elsewhere } else { Refusal.no_intention }
}

// Notes how the work ended, from what was read back from the board.
pub fn Register.confirm(edit self, board: Image) {
  claim identical(@lots, old @lots)
  claim if fails { identical(self, old self) }
  claim if succeeds {
    @entries.get(board.chip) is some(entry) and entry.matches(board.memory)
  }

  claim every other: ChipId {
    other == board.chip or @entries.get(other) == (old @entries).get(other)
  }

  // It's refused only if the board is another, or isn't finished with the latest intention.
  claim succeeds
    == (is_recoverable(old self, board)
      and (board.memory.is_rejected
        or board.memory.identity()?.record == (old @entries).get(board.chip)?.record))
  claim @entries.get(board.chip)?.record == (old @entries).get(board.chip)?.record

  entry = @entries.get(board.chip) else fail Refusal.no_intention
  if not entry.could_describe(board.memory) { fail Refusal.contradicted }

  proof if known_identity(entry) is some(known) { identity_only_moves_on(board.memory, known) }
  status: Status = match board.memory.identity() {
    some(shown) if shown.record == entry.record => :programmed(shown.slot)
    none if board.memory.is_rejected => :rejected
    else => fail Refusal.contradicted
  }

  @entries[board.chip] = Entry { record: entry.record, status }
}

pub type Verdict = good(Identity) | unregistered | pending | rejected | contradicted

// Compares a board with its entry. Only a good board may be shipped.
pub fn Register.verdict(self, board: Image) -> Verdict {
  claim every identity: Identity {
    (result == :good(identity))
      == (board.memory.identity() == identity
        and @entries.get(board.chip)
          == Entry { record: identity.record, status: :programmed(identity.slot) })
  }

  // The operator is told to recover a board only if `intend` will take it for this chip.
  claim (result is :pending)
    == (@entries.get(board.chip)?.status is some(:pending(_)) and is_recoverable(self, board))
  claim (result is :rejected)
    == (@entries.get(board.chip)?.status == :rejected and board.memory.is_rejected)
  claim (result is :unregistered) == not @entries.has(board.chip)

  entry = @entries.get(board.chip) else return :unregistered
  match entry.status {
    :pending(_) if entry.could_describe(board.memory) => :pending
    :programmed(slot) if entry.matches(board.memory) =>
      :good(Identity { slot, record: entry.record })
    :rejected if entry.matches(board.memory) => :rejected
    else => :contradicted
  }
}

// A board may gain bits, by a kill or by damage, but can't lose any. So one that lacks bits that it
// was known to have is another board with the same chip ID, and mustn't get the serial number too.
fn Entry.could_describe(self, memory: Memory) -> Bool {
  claim result == is_consistent(self, memory)

  if memory.identity() is some(shown) and shown.record.serial != @record.serial { return false }
  if @status is :rejected { return memory.is_rejected }
  known = @last_identity() else return true
  proof least_bits_of_an_identity(memory, known)
  memory.slots[known.slot].covers(Slot.finished(known.record))
    and every earlier in 0..known.slot { memory.slots[earlier].is_cancelled }
}

fn Entry.last_identity(self) -> Identity? {
  match @status {
    :pending(earlier) => earlier
    :programmed(slot) => Identity { slot, record: @record }
    :rejected => none
  }
}

// Whether the work is over, and the board shows exactly what the entry says.
fn Entry.matches(self, memory: Memory) -> Bool {
  match @status {
    :pending(_) => false
    :programmed(slot) => memory.identity() == Identity { slot, record: @record }
    :rejected => memory.is_rejected
  }
}
