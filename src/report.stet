// The wording of what the station prints. People count slots from 1.
import ./layout { ChipId, Image }
import ./memory { Calibration, Memory, Record, Slot }
import ./register { Register }

pub fn chip_text(chip: ChipId) -> Text { u64(chip).hex(16) }

fn calibration_text(calibration: Calibration) -> Text { u64(calibration).hex(16) }

fn record_text(record: Record) -> Text {
  "serial {u64(record.serial)}, calibration {calibration_text(record.calibration)}"
}

fn slot_text(slot: Slot) -> Text {
  if slot.is_cancelled { return "cancelled" }
  if slot == Slot {} { return "blank" }
  record = slot.record() else return "incomplete"
  "{if slot.is_marked_valid { "marked valid" } else { "unmarked" }}, {record_text(record)}"
}

fn identity_text(memory: Memory) -> Text {
  if memory.is_rejected { return "none, rejected" }
  identity = memory.identity() else return "none"
  record_text(identity.record)
}

pub fn board_text(image: Image) -> Text {
  var text = "chip: {chip_text(image.chip)}\n"
  for index, slot in image.memory.slots { text.add("slot {index + 1}: {slot_text(slot)}\n") }
  text + "identity: {identity_text(image.memory)}"
}

// The register as CSV, in the order that the boards first came to the station.
pub fn register_text(register: Register) -> Text {
  var text = "serial,chip,calibration,status,slot"
  for chip, entry in register.entries {
    record = entry.record
    text.add("\n{u64(record.serial)},{chip_text(chip)},{calibration_text(record.calibration)},")
    text.add(match entry.status {
      :pending(_) => "pending,"
      :programmed(slot) => "programmed,{slot + 1}"
      :rejected => "rejected,"
    })
  }

  text
}
