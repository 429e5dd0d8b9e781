import ./samples { memory_of, record_of }

expect Memory {}.identity() is none

test "a finished slot is presented, even if its numbers are all zeros or all ones" {
  record = record_of(each(0, 1001, u64.max_value()), each(0, 0xf0, u64.max_value()))
  expect memory_of([Slot.finished(record)]).identity() == Identity { slot: 0, record }
}

test "a whole record isn't presented without its mark, once cancelled, or on a rejected board" {
  slot = Slot.finished(record_of(1001, 0xf0))
  expect memory_of([Slot { ..slot, is_marked_valid: false }]).identity() is none
  expect memory_of([Slot { ..slot, is_cancelled: true }]).identity() is none
  expect Memory { ..memory_of([slot]), is_rejected: true }.identity() is none
}

test "one missing or stray bit is noticed" {
  var slot = Slot.finished(record_of(1001, 0xf0))
  bit = u64(1) << each(0..64)
  match each(0..4) {
    0 => slot.serial.bits ^= bit
    1 => slot.serial.inverse ^= bit
    2 => slot.calibration.bits ^= bit
    else => slot.calibration.inverse ^= bit
  }

  expect memory_of([slot]).identity() is none
}

test "a spare is read only once the slots before it are cancelled" {
  record = record_of(1001, 0xf0)
  expect memory_of([Slot {}, Slot.finished(record)]).identity() is none
  expect memory_of([Slot { is_cancelled: true }, Slot.finished(record)]).identity()
    == Identity { slot: 1, record }
}

test "bits can be added and not removed" {
  written = memory_of([Slot.finished(record_of(1001, 0xf0))])
  expect written.covers(Memory {}) and written.covers(written)
  expect not Memory {}.covers(written)
  expect not memory_of([Slot.finished(record_of(1001, 0xf1))]).covers(written)
}
