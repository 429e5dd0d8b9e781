// A controller's write-once memory, and the identity that the controller reads from it.

pub type Serial = distinct u64

// The test bench's measurements. The station stores them, and doesn't interpret them.
pub type Calibration = distinct u64

pub data Record { serial: Serial, calibration: Calibration }

pub const slot_count = 4
pub type SlotIndex = Int where 0 <= it < slot_count

// A record that a board presents as valid, and the slot that it's in.
pub data Identity { slot: SlotIndex, record: Record }

// A number that's stored beside its inverse. A checksum would only make it unlikely that a partial
// number passes for a whole one, but here every missing or stray bit shows.
pub data Field { bits: u64 = 0, inverse: u64 = 0 }

pub data Slot {
  serial: Field = Field {},
  calibration: Field = Field {},
  is_marked_valid: Bool = false,
  is_cancelled: Bool = false,
}

// The default is a blank board's.
pub data Memory { slots: [Slot; slot_count] = [Slot {}; slot_count], is_rejected: Bool = false }

pub fn Field.of(number: u64) -> Field { Field { bits: number, inverse: ~number } }

pub fn Field.number(self) -> u64? {
  if @inverse == ~@bits { @bits } else { none }
}

// Throughout, `a.covers(b)` means that every bit that's set in b is set in a. So b can become a
// without a bit being cleared.
pub fn Field.covers(self, other: Field) -> Bool {
  (other.bits & ~@bits) == 0 and (other.inverse & ~@inverse) == 0
}

// The slot as it is once this record has been written and marked valid.
pub fn Slot.finished(record: Record) -> Slot {
  Slot {
    serial: Field.of(u64(record.serial)),
    calibration: Field.of(u64(record.calibration)),
    is_marked_valid: true,
  }
}

// Returns the record if it's whole, whatever the marks say.
pub fn Slot.record(self) -> Record? {
  Record {
    serial: Serial(try @serial.number()),
    calibration: Calibration(try @calibration.number()),
  }
}

pub fn Slot.valid_record(self) -> Record? {
  claim every record: Record { (result == record) == (self == Slot.finished(record)) }

  if @is_marked_valid and not @is_cancelled { @record() } else { none }
}

pub fn Slot.covers(self, other: Slot) -> Bool {
  @serial.covers(other.serial)
    and @calibration.covers(other.calibration)
    and (@is_marked_valid or not other.is_marked_valid)
    and (@is_cancelled or not other.is_cancelled)
}

pub fn Memory.covers(self, other: Memory) -> Bool {
  (@is_rejected or not other.is_rejected)
    and every index in 0..slot_count { @slots[index].covers(other.slots[index]) }
}

pub fn Memory.has_whole_serial(self) -> Bool {
  @slots.any(slot => slot.serial.number() is not none)
}

// The current slot is the first that isn't cancelled. Those after it are the spares.
pub fn Memory.current_slot(self) -> SlotIndex? { @slots.find_where(slot => not slot.is_cancelled) }

// What the controller reads at power-on. It looks only at the current slot.
pub fn Memory.identity(self) -> Identity? {
  claim every identity: Identity {
    (result == identity)
      == (not @is_rejected
        and @slots[identity.slot] == Slot.finished(identity.record)
        and every earlier in 0..identity.slot { @slots[earlier].is_cancelled })
  }

  if @is_rejected { return none }
  slot = try @current_slot()
  Identity { slot, record: try @slots[slot].valid_record() }
}

// Whichever of a record's bits are missing, what's left doesn't pass for any record at all.
pub proof fn partial_record_is_never_valid(partial: Slot, record: Record) {
  require Slot.finished(record).covers(partial), partial != Slot.finished(record)

  claim partial.valid_record() is none
}

// Stray bits can spoil a valid record, but can't turn it into another.
pub proof fn record_never_becomes_another(later: Slot, record: Record) {
  require later.covers(Slot.finished(record))

  claim later.valid_record() is none or later.valid_record() == record
}

pub proof fn covering_is_transitive(high: Slot, middle: Slot, low: Slot) {
  require high.covers(middle), middle.covers(low)

  claim high.covers(low)
  claim if high == low { middle == low }
}
