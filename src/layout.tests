import codec
import ./samples { memory_of, record_of }

const blank = Image { chip: ChipId(0xc0ffee), memory: Memory {} }

test "an image reads back" (image: Image) { expect decode(encode(image)) == image }

test "the bytes are where README.md says" {
  slots = [Slot { is_cancelled: true }, Slot.finished(record_of(0x3e9, 0xf0))]
  memory = Memory { ..memory_of(slots), is_rejected: true }
  expect codec.hex(encode(Image { ..blank, memory }))
    == codec.hex("SCOOTOTP")
      + "0000000000c0ffee"
      + "00".repeat(32)
      + "0001"
      + "00000000000003e9fffffffffffffc16"
      + "00000000000000f0ffffffffffffff0f"
      + "0100"
      + "00".repeat(2 * 34)
      + "01"
}

type BitIndex = Int where 0 <= it < 8

test "every writable bit is read, and only adds to the memory" (image: Image, index: BitIndex) {
  bit = u8(1) << index
  for at in header_size..image_size {
    var alone = encode(blank), added = encode(image)
    alone[at] |= bit
    added[at] |= bit
    expect decode(alone) is some(found) and found.memory != blank.memory
    expect decode(added) is some(later) and later.memory.covers(image.memory)
  }
}

test "a file of another size or kind isn't a board" {
  bytes = encode(blank)
  expect decode(bytes[..each(0..image_size)]) is none
  expect decode(concat([bytes, "\n"])) is none
  expect decode(List.filled(image_size, u8(0))) is none
}
