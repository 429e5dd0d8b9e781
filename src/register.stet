// The production register: which serial number each chip was given, and how far it has got.
import bytes { Bytes }
import ./layout { ChipId, Image }
import ./memory { Identity, Memory, Record, Serial, Slot, SlotIndex }

pub type Status =
  | pending(earlier: Identity?)  // `earlier` is what the board had when it was last finished.
  | programmed(SlotIndex)
  | rejected

// `record` is the station's latest intention for the chip.
pub data Entry { record: Record, status: Status }

pub type Register { pub readonly entries: Map<ChipId, Entry>, owners: Map<Serial, ChipId> }
  // A serial number has one owner, so no two entries share one.
  claim every chip, entry in @entries { @owners.get(entry.record.serial) == chip }

  // A chip keeps its serial number for good, since the board may hold it whatever the status says.
  claim every method {
    every chip, entry in old @entries { @serial_of(chip) == entry.record.serial }
  }

pub Register is Bytes { is_saved = true }

pub type Refusal =
  | serial_taken(by: ChipId)
  | other_serial(Serial)  // The chip was given this one.
  | no_intention
  | foreign       // The board was finished or rejected under some other register.
  | contradicted  // The board can't be the one that its entry describes.

pub type Verdict = good(Identity) | unregistered | pending | rejected | contradicted

pub fn Register.new() -> Register { Register { entries: Map(), owners: Map() } }

pub fn Register.serial_of(self, chip: ChipId) -> Serial? { @entries.get(chip)?.record.serial }

fn Entry.last_identity(self) -> Identity? {
  match @status {
    :pending(earlier) => earlier
    :programmed(slot) => Identity { slot, record: @record }
    :rejected => none
  }
}

// A board may gain bits, by a kill or by damage, but can't lose any. So one that lacks bits that it
// was known to have is another board with the same chip ID, and mustn't get the serial number too.
fn Entry.could_describe(self, memory: Memory) -> Bool {
  if memory.identity() is some(shown) and shown.record.serial != @record.serial { return false }
  if @status is :rejected { return memory.is_rejected }
  known = @last_identity() else return true
  memory.slots[known.slot].covers(Slot.finished(known.record))
    and every earlier in 0..known.slot { memory.slots[earlier].is_cancelled }
}

// Whether the work is over, and the board shows exactly what the entry says.
fn Entry.matches(self, memory: Memory) -> Bool {
  match @status {
    :pending(_) => false
    :programmed(slot) => memory.identity() == Identity { slot, record: @record }
    :rejected => memory.is_rejected
  }
}

// Returns why this board can't be given this serial number, or none if it can.
fn Register.refusal(self, board: Image, serial: Serial) -> Refusal? {
  if @entries.get(board.chip) is some(entry) {
    if entry.record.serial != serial { return :other_serial(entry.record.serial) }
    return if entry.could_describe(board.memory) { none } else { :contradicted }
  }

  if board.memory.is_rejected or board.memory.identity() is not none { return :foreign }
  :serial_taken(try @owners.get(serial))
}

// Notes that the board should hold this record. A rejected board's entry stays as it is.
pub fn Register.intend(edit self, board: Image, record: Record) {
  claim if fails { identical(self, old self) }
  claim if succeeds {
    @serial_of(board.chip) == record.serial and accounts_for(self, board)
  }

  claim if succeeds and not board.memory.is_rejected { @entries.get(board.chip)?.record == record }
  claim every other: ChipId {
    other == board.chip or @entries.get(other) == (old @entries).get(other)
  }

  // A new blank board can always have a new serial number.
  claim if board.memory == Memory {} and not (old @entries).has(board.chip) {
    succeeds == not (old @owners).has(record.serial)
  }

  if @refusal(board, record.serial) is some(reason) { fail reason }

  var earlier: Identity? = none
  if @entries.get(board.chip) is some(entry) {
    if entry.matches(board.memory) and (entry.status is :rejected or entry.record == record) {
      return
    }

    earlier = entry.last_identity()
  }

  @owners[record.serial] = board.chip
  @entries[board.chip] = Entry { record, status: :pending(earlier) }
}

// Notes how the work ended, from what was read back from the board.
pub fn Register.confirm(edit self, board: Image) {
  claim if fails { identical(self, old self) }
  claim if succeeds {
    @entries.get(board.chip) is some(entry) and entry.matches(board.memory)
  }

  claim every other: ChipId {
    other == board.chip or @entries.get(other) == (old @entries).get(other)
  }

  entry = @entries.get(board.chip) else fail Refusal.no_intention
  if not entry.could_describe(board.memory) { fail Refusal.contradicted }

  status: Status = match board.memory.identity() {
    some(shown) if shown.record == entry.record => :programmed(shown.slot)
    none if board.memory.is_rejected => :rejected
    else => fail Refusal.contradicted
  }

  @entries[board.chip] = Entry { record: entry.record, status }
}

// Compares a board with its entry. Only a good board may be shipped.
pub fn Register.verdict(self, board: Image) -> Verdict {
  claim every identity: Identity {
    (result == :good(identity))
      == (board.memory.identity() == identity
        and @entries.get(board.chip)
          == Entry { record: identity.record, status: :programmed(identity.slot) })
  }

  entry = @entries.get(board.chip) else return :unregistered
  match entry.status {
    :pending(_) if entry.could_describe(board.memory) => :pending
    :programmed(slot) if entry.matches(board.memory) =>
      :good(Identity { slot, record: entry.record })
    :rejected if entry.matches(board.memory) => :rejected
    else => :contradicted
  }
}

// The board presents no serial number but the one that the register gave it.
pub spec fn accounts_for(register: Register, board: Image) -> Bool {
  if board.memory.identity() is some(shown) {
    register.serial_of(board.chip) == shown.record.serial
  }
}

pub proof fn no_serial_is_valid_on_two_boards(register: Register, first: Image, second: Image) {
  require accounts_for(register, first), accounts_for(register, second), first.chip != second.chip

  claim if first.memory.identity() is some(one) and second.memory.identity() is some(other) {
    one.record.serial != other.record.serial
  }
}
