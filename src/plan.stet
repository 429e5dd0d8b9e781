// Decides what to do with a board, from nothing but its bits and the record that it should hold.
// So a run after a kill follows the same code as a first run.
import ./memory {
  Field, Identity, Memory, Record, Slot, SlotIndex, covering_is_transitive, slot_count,
}

pub type Decision =
  | keep(SlotIndex)                                  // The board presents the record already.
  | complete(SlotIndex)                              // The current slot can take it.
  | supersede(current: SlotIndex, spare: SlotIndex)  // Only a spare can.
  | reject

// Whether there's any way at all to make the slot valid with this record, by setting bits.
pub spec fn could_become(slot: Slot, record: Record) -> Bool {
  any later: Slot { later.covers(slot) and later.valid_record() == record }
}

fn can_complete(slot: Slot, record: Record) -> Bool {
  claim result == could_become(slot, record)

  Slot.finished(record).covers(slot)
}

// Returns the slot that the record will end up in, or none if the board is spoiled.
fn choose_slot(memory: Memory, record: Record) -> SlotIndex? {
  claim (result is none)
    == (memory.is_rejected
      or every index in 0..slot_count { not can_complete(memory.slots[index], record) })
  claim if result is some(chosen) {
    can_complete(memory.slots[chosen], record)
      and every earlier in 0..chosen { not can_complete(memory.slots[earlier], record) }
  }

  if memory.is_rejected { return none }
  memory.slots.find_where(slot => can_complete(slot, record))
}

pub fn decide(memory: Memory, record: Record) -> Decision {
  claim match result {
    :keep(slot) => memory.identity() == Identity { slot, record }
    :complete(slot) => memory.current_slot() == slot and could_become(memory.slots[slot], record)
    :supersede(current, spare) => memory.current_slot() == current
      and current < spare
      and could_become(memory.slots[spare], record)
      and every earlier in 0..spare { not could_become(memory.slots[earlier], record) }
    :reject => memory.is_rejected or every slot in memory.slots { not could_become(slot, record) }
  }

  claim (result is :keep(_)) == (memory.identity()?.record == record)
  claim if memory.is_rejected { result is :reject }

  slot = choose_slot(memory, record) else return :reject
  current = memory.current_slot() else panic("a slot that can be completed isn't cancelled")
  if current != slot { return :supersede(current, slot) }
  if memory.slots[slot] == Slot.finished(record) { :keep(slot) } else { :complete(slot) }
}

// Returns what the memory should hold after the next step, or none if there's nothing left to do.
// A step's bits may be set in any order, but all of them before the next step begins.
pub fn next_step(memory: Memory, record: Record) -> Memory? {
  // A step sets at least one bit, and clears none.
  claim if result is some(next) { next.covers(memory) and next != memory }

  // The work ends only when the board presents the record or is rejected.
  claim (result is none) == (memory.is_rejected or memory.identity()?.record == record)

  // A slot is cancelled only if it can't be completed, and a board is rejected only if none can.
  claim if result is some(next) {
    every index in 0..slot_count {
      if could_become(memory.slots[index], record) {
        not next.slots[index].is_cancelled and not next.is_rejected
      }
    }
  }

  // A spare is left alone while an earlier slot can be completed.
  claim if result is some(next) {
    every spare in 0..slot_count, earlier in 0..spare {
      if could_become(memory.slots[earlier], record) { next.slots[spare] == memory.slots[spare] }
    }
  }

  // The validity mark is set only over a record that's whole already.
  claim if result is some(next) {
    every index in 0..slot_count {
      if next.slots[index].is_marked_valid and not memory.slots[index].is_marked_valid {
        memory.slots[index].record() == record
      }
    }
  }

  if memory.is_rejected { return none }
  chosen = choose_slot(memory, record) else return Memory { ..memory, is_rejected: true }
  slot = memory.slots[chosen]
  var next = memory

  // Cancelling goes backward, so that a spare that's passed over never becomes the current slot.
  if memory.slots[..chosen].find_last_where(earlier => not earlier.is_cancelled) is some(index) {
    next.slots[index].is_cancelled = true
  } else if slot.record() != record {
    next.slots[chosen] = Slot { ..Slot.finished(record), is_marked_valid: slot.is_marked_valid }
  } else if not slot.is_marked_valid {
    next.slots[chosen].is_marked_valid = true
  } else {
    return none
  }

  next
}

// `torn` is what a kill may leave of a step: any of its bits, from none to all.
pub spec fn is_torn_step(memory: Memory, record: Record, torn: Memory) -> Bool {
  next_step(memory, record) is some(next) and torn.covers(memory) and next.covers(torn)
}

pub proof fn kill_never_costs_a_slot(memory: Memory, record: Record, torn: Memory) {
  require is_torn_step(memory, record, torn)

  claim choose_slot(torn, record) == choose_slot(memory, record)

  prove every index in 0..slot_count {
    if can_complete(torn.slots[index], record) { can_complete(memory.slots[index], record) }
  }

  if choose_slot(memory, record) is some(chosen) and next_step(memory, record) is some(next) {
    prove not next.is_rejected
    prove can_complete(next.slots[chosen], record)
    covering_is_transitive(Slot.finished(record), next.slots[chosen], torn.slots[chosen])
  }
}

pub proof fn kill_never_presents_a_wrong_record(memory: Memory, record: Record, torn: Memory) {
  require is_torn_step(memory, record, torn)

  claim torn.identity() is none
    or torn.identity() == memory.identity()
    or torn.identity()?.record == record

  kill_never_costs_a_slot(memory, record, torn)
  if torn.identity() is some(shown) and next_step(memory, record) is some(next) {
    prove torn.slots[shown.slot] == Slot.finished(shown.record)
    uncancelled = Slot { ..next.slots[shown.slot], is_cancelled: false }
    covering_is_transitive(uncancelled, torn.slots[shown.slot], memory.slots[shown.slot])
    if choose_slot(memory, record) is some(chosen) {
      prove shown.slot <= chosen
      if shown.slot == chosen {
        prove shown.record == record
      } else {
        // Cancelling hasn't reached this slot yet, so the board presented it before the step too.
        prove every index in 0..shown.slot { next.slots[index] == memory.slots[index] }
        prove every index in 0..shown.slot { memory.slots[index].is_cancelled }
        prove torn.slots[shown.slot] == memory.slots[shown.slot]
        prove memory.identity() == shown
      }
    } else {
      // The step sets only the reject mark, and that hasn't taken.
      prove next.slots == memory.slots
      prove every index in 0..shown.slot { memory.slots[index].is_cancelled }
      prove memory.identity() == shown
    }
  }
}

// So once a board has a whole serial number, other registers refuse it wherever it's killed.
pub proof fn kill_never_spoils_a_whole_serial(
  memory: Memory,
  record: Record,
  torn: Memory,
  index: SlotIndex,
) {
  require is_torn_step(memory, record, torn), memory.slots[index].serial.number() is not none

  claim torn.slots[index].serial == memory.slots[index].serial

  if next_step(memory, record) is some(next) {
    was = memory.slots[index].serial
    prove next.slots[index].serial == was
      or next.slots[index].serial == Field.of(u64(record.serial))
    prove next.slots[index].serial == was
  }
}
