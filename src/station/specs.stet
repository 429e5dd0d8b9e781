// The terms that the station's claims are stated in. They ask about the calls that a command has
// made, and mustn't call the code that they judge.
part of station

// The register that was just read from the file has this chip.
spec fn was_listed(chip: ChipId) -> Bool {
  last register_file.decode(_) returned some(was) and was.entries.has(chip)
}

// Every board has the calibration that was just read from the file.
spec fn keeps_calibrations(saved: Register) -> Bool {
  last register_file.decode(_) returned some(was) and every chip, entry in was.entries {
    saved.entries.get(chip)?.record.calibration == entry.record.calibration
  }
}

// The register is the one that was just read from the file, but for this chip's entry, which still
// has its serial number. So no save can free a number that a board may hold.
spec fn keeps_what_was_read(saved: Register, chip: ChipId) -> Bool {
  last register_file.decode(_) returned some(was)
    and identical(saved.lots, was.lots)
    and (if was.entries.has(chip) { saved.serial_of(chip) == was.serial_of(chip) })
    and every other: ChipId {
      other == chip or saved.entries.get(other) == was.entries.get(other)
    }
}

// The register has the entries that were just read from the file, and every lot has its range.
spec fn only_opens_or_closes_lots(saved: Register) -> Bool {
  last register_file.decode(_) returned some(was)
    and identical(saved.entries, was.entries)
    and ranges_are_unchanged(was, saved)
}

spec fn is_last_saved_in(register_path: Path) -> Bool {
  last register_file.update(path, _) returned _ and path == register_path
}

// The last file to be read by name was `board_path`, after every wait for a board or the register.
// It showed the chip that was opened, with just the bits that were inspected or confirmed.
pub spec fn was_just_found_at(board_path: Path) -> Bool {
  last io.read(path, _) returned bytes
    and path == board_path
    and layout.decode(bytes) is some(found)
    and (after board.inspect(_) returned inspected { io.read called and inspected.image == found })
    and (after board.open(_, _) returned opened {
      io.read called and opened.image.chip == found.chip
    })
    and (after save_result(_, image, _) returned _ { io.read called and image == found })
    and (after save_intention failed _ { io.read called })
}
