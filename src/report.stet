// The wording of what the station prints. People count slots from 1.
import ./layout { ChipId, Image }
import ./lots { Lot, LotName, LotRange }
import ./memory { Calibration, Memory, Record, Slot }
import ./register { Refusal, Register, Verdict }
import ./station { Outcome }
import ./tally

pub fn chip_text(chip: ChipId) -> Text { u64(chip).hex(16) }

fn calibration_text(calibration: Calibration) -> Text { u64(calibration).hex(16) }

fn record_text(record: Record) -> Text {
  "serial {u64(record.serial)}, calibration {calibration_text(record.calibration)}"
}

fn slot_text(slot: Slot) -> Text {
  if slot.is_cancelled { return "cancelled" }
  if slot == Slot {} { return "blank" }
  record = slot.record() else return "incomplete"
  "{if slot.is_marked_valid { "marked valid" } else { "unmarked" }}, {record_text(record)}"
}

fn identity_text(memory: Memory) -> Text {
  if memory.is_rejected { return "none, rejected" }
  identity = memory.identity() else return "none"
  record_text(identity.record)
}

pub fn board_text(image: Image) -> Text {
  var text = "chip: {chip_text(image.chip)}\n"
  for index, slot in image.memory.slots { text.add("slot {index + 1}: {slot_text(slot)}\n") }
  text + "identity: {identity_text(image.memory)}"
}

fn state_text(lot: Lot) -> Str {
  if lot.is_closed { "closed" } else { "open" }
}

pub fn range_text(name: LotName, range: LotRange) -> Text {
  "lot {name}: serials {range.first} to {range.last}"
}

// The lots as CSV, in the order of their numbers. No name has a character that needs quoting.
pub fn lots_text(register: Register) -> Text {
  var text = "lot,first,last,state,unused,pending,programmed,rejected,on_spare"
  for at, boards in tally.of_lots(register) {
    lot = register.lots.all[at]
    text.add("\n{lot.name},{lot.first},{lot.last},{state_text(lot)},{boards.unused(lot)},")
    text.add("{boards.pending},{boards.programmed},{boards.rejected},{boards.on_spare}")
  }

  text
}

// The register's boards as CSV, or just one lot's, in the order that they first came to the
// station.
pub fn register_text(register: Register, only: Lot?) -> Text {
  var text = "serial,chip,calibration,status,slot"
  for chip, entry in register.entries {
    record = entry.record
    if only is some(lot) and not lot.holds(record.serial) { continue }
    text.add("\n{u64(record.serial)},{chip_text(chip)},{calibration_text(record.calibration)},")
    text.add(match entry.status {
      :pending(_) => "pending,"
      :programmed(slot) => "programmed,{slot + 1}"
      :rejected => "rejected,"
    })
  }

  text
}

pub fn outcome_text(outcome: Outcome) -> Text {
  action = match outcome.decision {
    :keep(slot) => "keep slot {slot + 1}"
    :complete(slot) => "complete slot {slot + 1}"
    :supersede(current, spare) if spare == current + 1 => {
      "cancel slot {current + 1}, use slot {spare + 1}"
    }
    :supersede(current, spare) => "cancel slots {current + 1} to {spare}, use slot {spare + 1}"
    :reject => return "reject the board: it can't take {record_text(outcome.record)}"
  }

  "{action}: {record_text(outcome.record)}"
}

pub fn refusal_text(refusal: Refusal) -> Text {
  match refusal {
    :other_serial(serial) => "this board was given serial {u64(serial)}"
    :outside_lot(serial, name) =>
      "this board was given serial {u64(serial)}, which isn't in lot {name}"
    :contradicted => "this board's bits contradict the register's entry for its chip"
    :other_calibration(calibration) => {
      "this board was given calibration {calibration_text(calibration)}, "
        + "which only recover --calibration changes"
    }
    :no_spare(presented) => {
      "this board presents calibration {calibration_text(presented)}, and no spare is left for "
        + "the new one. To reject it, use recover with --allow-reject"
    }
    :no_intention => "this board isn't in the register"
    :begun_elsewhere => "this board isn't in the register, and was begun under another register"
    :rejected_elsewhere => "this board has an identity or a reject mark, but isn't in the register"
    :closed_to_boards(name) => "lot {name} is closed, and takes no new board"
    :used_up(name) => "lot {name} is used up"
    :serial_taken(owner) => "that serial number belongs to chip {chip_text(owner)}"
    :in_no_lot(serial) => "serial {u64(serial)} isn't in any lot"
    :unknown_lot(name) => "there's no lot {name}"
    :name_in_use(lot) => {
      "lot {lot.name} is {state_text(lot)} already, with serials {lot.first} to {lot.last}"
    }
    :closed_to_resizing(name) => "lot {name} is closed, and can't be resized"
    :left_out(serial, name) =>
      "that range leaves out serial {u64(serial)}, which a board in lot {name} was given"
    :overlap(other) => "that range shares a serial number with lot {other}"
  }
}

pub fn verdict_text(verdict: Verdict) -> Text {
  match verdict {
    :good(identity) => "good: {record_text(identity.record)}"
    :unregistered => "unfit: it isn't in the register"
    :pending => "unfit: its programming was interrupted, and has to be recovered"
    :rejected => "unfit: it was rejected"
    :contradicted => "unfit: its bits don't match the register"
  }
}
