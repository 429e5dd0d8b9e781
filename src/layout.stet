// Where each bit of a board is in the file that stands for it. README.md has the same as a table.
import ./memory { Field, Memory, Slot, SlotIndex, slot_count }

// The chip's maker gives each one a different number, which can't be written.
pub type ChipId = distinct u64

pub data Image { chip: ChipId, memory: Memory }

const magic = "SCOOTOTP"
const header_size = 16
const slot_size = 34
pub const image_size = header_size + slot_count * slot_size + 1

// What the bytes stand for. The numbers are README.md's, so that a slip in the code isn't here too.
pub spec fn slot_in(bytes: [u8], index: SlotIndex) -> Slot {
  at = 16 + 34 * index
  Slot {
    serial: Field { bits: bytes.be64(at) else 0, inverse: bytes.be64(at + 8) else 0 },
    calibration: Field { bits: bytes.be64(at + 16) else 0, inverse: bytes.be64(at + 24) else 0 },
    is_marked_valid: (bytes.get(at + 32) else 0) != 0,
    is_cancelled: (bytes.get(at + 33) else 0) != 0,
  }
}

pub spec fn is_board(bytes: [u8]) -> Bool { bytes.size == 153 and bytes.starts_with("SCOOTOTP") }

pub spec fn stands_for(bytes: [u8], image: Image) -> Bool {
  is_board(bytes)
    and bytes.be64(8) == u64(image.chip)
    and (every index in 0..4 { slot_in(bytes, index) == image.memory.slots[index] })
    and (bytes[152] != 0) == image.memory.is_rejected
}

// A mark is written as one bit, so a kill can't leave half of one. Any bit in its byte counts.
fn mark_byte(is_set: Bool) -> u8 {
  if is_set { 1 } else { 0 }
}

pub fn encode(image: Image) -> List<u8> {
  claim stands_for(result, image)

  var bytes = copy magic.bytes
  bytes.put_be64(u64(image.chip))
  for slot in image.memory.slots {
    for field in [slot.serial, slot.calibration] {
      bytes.put_be64(field.bits)
      bytes.put_be64(field.inverse)
    }

    bytes.push(mark_byte(slot.is_marked_valid))
    bytes.push(mark_byte(slot.is_cancelled))
  }

  bytes.push(mark_byte(image.memory.is_rejected))
  bytes
}

fn decode_slot(bytes: [u8]) -> Slot? {
  Slot {
    serial: Field { bits: try bytes.be64(0), inverse: try bytes.be64(8) },
    calibration: Field { bits: try bytes.be64(16), inverse: try bytes.be64(24) },
    is_marked_valid: (try bytes.get(32)) != 0,
    is_cancelled: (try bytes.get(33)) != 0,
  }
}

// Returns none if the bytes aren't a board's. The writable part may hold any bits at all.
pub fn decode(bytes: [u8]) -> Image? {
  claim (result is not none) == is_board(bytes)
  claim if result is some(image) { stands_for(bytes, image) }

  if bytes.size != image_size or not bytes.starts_with(magic) { return none }

  var memory = Memory { is_rejected: bytes[image_size - 1] != 0 }
  for index in 0..slot_count {
    memory.slots[index] = try decode_slot(bytes[header_size + index * slot_size..])
  }

  Image { chip: ChipId(try bytes.be64(magic.size)), memory }
}

pub proof fn image_reads_back(image: Image) { claim decode(encode(image)) == image }

// `torn` has every bit of `before`, and no others but some of `wanted`'s.
pub spec fn is_torn_write(before: [u8], wanted: [u8], torn: [u8]) -> Bool {
  before.size == wanted.size and torn.size == before.size and every at in 0..torn.size {
    (before[at] & ~torn[at]) == 0 and (torn[at] & ~(before[at] | wanted[at])) == 0
  }
}

// The plan's proofs are about a Memory, and a kill tears bytes. This carries them over to the file.
pub proof fn torn_file_is_a_torn_memory(before: [u8], was: Image, target: Memory, torn: [u8]) {
  require stands_for(before, was), target.covers(was.memory)
  require is_torn_write(before, encode(Image { chip: was.chip, memory: target }), torn)

  claim decode(torn) is some(left)
    and left.chip == was.chip
    and left.memory.covers(was.memory)
    and target.covers(left.memory)

  wanted = encode(Image { chip: was.chip, memory: target })
  prove every at in 0..8 { before[at] == wanted[at] and torn[at] == before[at] }
  prove is_board(torn)
  torn_word(before, wanted, torn, 8)
  prove torn.be64(8) == before.be64(8)
  prove every index in 0..4 {
    slot_in(torn, index).covers(was.memory.slots[index])
      and target.slots[index].covers(slot_in(torn, index))
  } by {
    torn_slot(before, wanted, torn, index)
  }
}

proof fn torn_slot(before: [u8], wanted: [u8], torn: [u8], index: SlotIndex) {
  require is_torn_write(before, wanted, torn), torn.size == image_size
  require slot_in(wanted, index).covers(slot_in(before, index))

  claim slot_in(torn, index).covers(slot_in(before, index))
  claim slot_in(wanted, index).covers(slot_in(torn, index))

  at = header_size + index * slot_size
  torn_word(before, wanted, torn, at)
  torn_word(before, wanted, torn, at + 8)
  torn_word(before, wanted, torn, at + 16)
  torn_word(before, wanted, torn, at + 24)
}

proof fn torn_word(before: [u8], wanted: [u8], torn: [u8], at: Int) {
  require is_torn_write(before, wanted, torn), 0 <= at <= torn.size - 8
  require (before.load_be64(at) & ~wanted.load_be64(at)) == 0

  claim (before.load_be64(at) & ~torn.load_be64(at)) == 0
  claim (torn.load_be64(at) & ~wanted.load_be64(at)) == 0
}
