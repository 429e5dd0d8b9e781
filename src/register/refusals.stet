// Why the register refuses a command, and which reason it gives for a board.
part of register

pub type Refusal =
  // For a board that's in the register.
  | other_serial(Serial)            // The chip was given this one.
  | outside_lot(Serial, LotName)    // The chip was given a number that isn't in the lot.
  | contradicted                    // The board can't be the one that its entry describes.
  | other_calibration(Calibration)  // The chip was given this one, which `program` can't change.
  | no_spare(Calibration)           // The board presents this one, and would have to be rejected.
  // For one that isn't.
  | no_intention
  | begun_elsewhere     // The board has a serial number from some other register.
  | rejected_elsewhere  // It has none, but has a reject mark.
  | closed_to_boards(LotName)
  | used_up(LotName)
  | serial_taken(by: ChipId)
  | in_no_lot(Serial)
  // For a lot.
  | unknown_lot(LotName)
  | name_in_use(Lot)
  | closed_to_resizing(LotName)
  | left_out(Serial, LotName)  // A board of the lot has a number that the new range lacks.
  | overlap(with_lot: LotName)

// Returns why this board can't be given this record, or none if it can. The functions that it calls
// try their reasons in the order that NOTES.md gives.
fn Register.refusal(self, board: Image, record: Record, job: Job) -> Refusal? {
  match @entries.get(board.chip) {
    some(entry) => entry.refusal(board.memory, record, job)
    none => use_elsewhere(board.memory) else @serial_refusal(record.serial)
  }
}

// Returns why the board that has this entry can't be given this record, or none if it can.
fn Entry.refusal(self, memory: Memory, record: Record, job: Job) -> Refusal? {
  if @record.serial != record.serial { return :other_serial(@record.serial) }
  if not @could_describe(memory) { return :contradicted }

  // A rejected board keeps its record whatever is asked for, and is answered as rejected.
  if job is :program(_) and @record != record and not memory.is_rejected {
    return :other_calibration(@record.calibration)
  }

  if memory.identity() is some(shown)
      and plan.decide(memory, record) is :reject
      and job is not :recover(_, true) {
    return :no_spare(shown.record.calibration)
  }

  none
}

// Returns why a board that isn't in the register can't be given any number, or none if it can.
fn use_elsewhere(memory: Memory) -> Refusal? {
  if memory.has_whole_serial() { return :begun_elsewhere }
  if memory.is_rejected { :rejected_elsewhere } else { none }
}

// Returns why no new board can be given this number, or none if one can.
fn Register.serial_refusal(self, serial: Serial) -> Refusal? {
  lot = @lots.find(serial).map(at => @lots.all[at])
  if lot is some(holder) and holder.is_closed { return :closed_to_boards(holder.name) }
  if @owners.get(serial) is some(owner) { return :serial_taken(owner) }
  if lot is none and not @lots.all.is_empty() { :in_no_lot(serial) } else { none }
}
