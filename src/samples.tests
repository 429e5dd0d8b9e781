// Values that the tests share.
import ./job { Job, Order }
import ./memory { Calibration, Memory, Record, Serial, Slot }

pub fn record_of(serial: u64, calibration: u64) -> Record {
  Record { serial: Serial(serial), calibration: Calibration(calibration) }
}

// The job of a `program` command that gives this record.
pub fn program(record: Record) -> Job {
  :program(Order { numbering: :serial(record.serial), calibration: record.calibration })
}

// A memory that begins with these slots, and is otherwise blank.
pub fn memory_of(slots: [Slot]) -> Memory {
  var memory = Memory {}
  for index, slot in slots { memory.slots[index] = slot }
  memory
}
