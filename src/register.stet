// The production register: which serial number each chip was given, and how far it has got.
//
// This file has what's saved, and the rules that every method keeps. The methods are in its parts.
import bytes { Bytes }
import ./job { Job, Order }
import ./layout { ChipId, Image }
import ./lots { Lot, LotName, LotRange, Lots, is_in, lot_over, share_a_number }
import ./memory {
  Calibration, Identity, Memory, Record, Serial, Slot, SlotIndex, record_never_becomes_another,
}
import ./plan { could_become }

part register/entries, register/lot_work, register/refusals, register/specs, register/proofs

pub type Status =
  | pending(earlier: Identity?)  // `earlier` is what the board had when it was last finished.
  | programmed(SlotIndex)
  | rejected

// `record` is the station's latest intention for the chip.
pub data Entry { record: Record, status: Status }

pub type Register {
  pub readonly entries: Map<ChipId, Entry>,
  owners: Map<Serial, ChipId>,
  pub readonly lots: Lots = Lots.new(),
}
  // A serial number has one owner, so no two entries share one.
  claim every chip, entry in @entries { @owners.get(entry.record.serial) == chip }

  // A chip keeps its serial number for good, since the board may hold it whatever the status says.
  claim every method {
    every chip, entry in old @entries { @serial_of(chip) == entry.record.serial }
  }

  // A serial number is taken only by being given to a chip.
  claim every method {
    every serial, chip in @owners { (old @owners).has(serial) or @serial_of(chip) == serial }
  }

  // A rejection is final.
  claim every method {
    every chip, entry in old @entries {
      if entry.status is :rejected { @entries.get(chip) == entry }
    }
  }

  // However many runs are interrupted, the identity that a chip was finished with is remembered
  // until the chip is finished in a later slot, or is rejected.
  claim every method {
    every chip, entry in old @entries {
      if known_identity(entry) is some(was) and @entries.get(chip) is some(now) {
        now.status is :rejected
          or known_identity(now) == was
          or (now.status is :programmed(slot) and slot > was.slot)
      }
    }
  }

  // Once there's a lot, a new board gets its number only from an open one.
  claim every method {
    every chip, entry in @entries {
      (old @entries).has(chip) or may_be_given(old self, entry.record.serial)
    }
  }

  // A lot keeps its name and its boards for good, and a closed one never changes.
  claim every method { no_board_leaves_its_lot(old self, self) }

pub Register is Bytes { is_saved = true }

pub fn Register.new() -> Register { Register { entries: Map(), owners: Map() } }

pub fn Register.serial_of(self, chip: ChipId) -> Serial? { @entries.get(chip)?.record.serial }
