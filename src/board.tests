import system { FakeDisk }
import ./memory { Slot }
import ./samples { memory_of, record_of }

with Fs, Disk, FileInfo, FileControl = FakeDisk.new()

const finished = memory_of([Slot.finished(record_of(1001, 0xf0))])

test "a burn survives a power cut" {
  chip = create("a")
  {
    var board = open("a")
    board.burn(finished)
  }

  Disk.restart(each(0..10))
  expect inspect("a").image == Image { chip, memory: finished }
}

test "a burn keeps a bit that appeared behind its back, and reports it" {
  chip = create("a")
  var board = open("a"), stray = Memory {}
  stray.slots[0].calibration.bits = 1
  io.open_to_write("a").write_at(0, layout.encode(Image { chip, memory: stray }))

  expect board.burn(finished) fails :wrong_read_back("a")
  expect read_image(board.file).memory.slots[0].calibration.bits == 0xf1
}

test "a burn reports a stray bit anywhere on the board" {
  _ = create("a")
  var board = open("a")
  at = each(16..image_size)
  io.open_to_write("a").write_at(at, [0x80])

  // Byte 49 is the mark that's being burned, and any bit in it counts as that mark.
  cancelled = memory_of([Slot { is_cancelled: true }])
  if at == 49 {
    expect board.burn(cancelled) succeeds
  } else {
    expect board.burn(cancelled) fails :wrong_read_back("a")
  }
}

test "a burn reports a bit that didn't take, and goes no further" {
  _ = create("a")
  var board = open("a")
  Disk.write_at.answer_next(:done)
  expect board.burn(finished) fails :wrong_read_back("a")
  expect board.image.memory == Memory {}
}

expect "{Fault.wrong_read_back("a.otp")}" == `"a.otp" doesn't read back as it was written`

test "settling saves the bits that a failed sync left only in the cache" {
  _ = create("a")
  {
    var board = open("a")
    Disk.failing_syncs = 1
    expect board.burn(finished) fails io.Error { .. }
  }

  open("a").settle()
  Disk.restart(each(0..10))
  expect inspect("a").image.memory == finished
}

test "opening a missing board doesn't make a file" {
  expect open("a") fails io.Error { reason: :missing, .. }
  expect not io.exists("a")
}
