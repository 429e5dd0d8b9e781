// The register's theorems, and the lemmas that its proofs use.
part of register

pub proof fn no_serial_is_valid_on_two_boards(register: Register, first: Image, second: Image) {
  require accounts_for(register, first), accounts_for(register, second), first.chip != second.chip

  claim if first.memory.identity() is some(one) and second.memory.identity() is some(other) {
    one.record.serial != other.record.serial
  }
}

// Gaining bits can't get a board refused, unless they make it present another serial number.
pub proof fn stays_recoverable(register: Register, board: Image, later: Image) {
  require is_recoverable(register, board), accounts_for(register, later)
  require later.chip == board.chip, later.memory.covers(board.memory)

  claim is_recoverable(register, later)

  if register.entries.get(board.chip) is some(entry) and known_identity(entry) is some(known) {
    least_bits_of_an_identity(board.memory, known)
    least_bits_of_an_identity(later.memory, known)
  }
}

// A board that has only gained bits can't present another record from the same slot, or an earlier.
proof fn identity_only_moves_on(memory: Memory, known: Identity) {
  require could_have_presented(memory, known)

  claim if memory.identity() is some(shown) { shown == known or shown.slot > known.slot }

  record_never_becomes_another(memory.slots[known.slot], known.record)
}

proof fn least_bits_of_an_identity(memory: Memory, identity: Identity) {
  claim could_have_presented(memory, identity)
    == (memory.slots[identity.slot].covers(Slot.finished(identity.record))
      and every earlier in 0..identity.slot { memory.slots[earlier].is_cancelled })

  past = rolled_back(memory, identity)
  if memory.slots[identity.slot].covers(Slot.finished(identity.record))
      and every earlier in 0..identity.slot { memory.slots[earlier].is_cancelled } {
    prove past.identity() == identity and memory.covers(past)
  }
}

// The memory with no reject mark, and with just the identity's bits in its slot.
spec fn rolled_back(memory: Memory, identity: Identity) -> Memory {
  var past = Memory { slots: memory.slots }
  past.slots[identity.slot] = Slot.finished(identity.record)
  past
}
