import system { FakeDisk }
import ./layout { ChipId, Image }
import ./memory { Memory, Record }
import ./samples { program, record_of }

with Fs, Disk, FileInfo, FileControl = FakeDisk.new()

fn add_board(chip: u64, record: Record) {
  board = Image { chip: ChipId(chip), memory: Memory {} }
  update("r", (edit register) => { _ = register.intend(board, program(record)) })
}

test "a register reads back" (register: Register) { expect decode(encode(register)) == register }

test "a change is kept, and a refused one leaves the file alone" {
  create("r")
  add_board(1, record_of(u64.max_value(), u64.max_value()))
  saved = io.read("r")
  expect add_board(2, record_of(u64.max_value(), 0)) fails :serial_taken(_)
  expect io.read("r") == saved
  expect load("r").entries.keys() == [ChipId(1)]
}

test "a missing register isn't made by a change" {
  expect add_board(1, record_of(1001, 0)) fails io.Error { reason: :missing, .. }
  expect not io.exists("r")
}

test "a register that has been cut short, or has any bit flipped, is refused" {
  create("r")
  add_board(1, record_of(1001, 0xf0))
  saved = io.read("r")
  for at in 0..saved.size {
    expect decode(saved[..at]) is none
    for index in 0..8 {
      var damaged = copy saved
      damaged[at] ^= u8(1) << index
      expect decode(damaged) is none
    }
  }
}
