import ./memory { slot_count }
import ./samples { memory_of, program, record_of }

const first = record_of(1001, 0xf0)
const newer = record_of(1001, 0x0f)

fn board_of(chip: u64, slots: [Slot] = []) -> Image {
  Image { chip: ChipId(chip), memory: memory_of(slots) }
}

fn rejected_board(chip: u64) -> Image {
  Image { chip: ChipId(chip), memory: Memory { is_rejected: true } }
}

fn Register.status_of(self, chip: u64) -> Status? { @entries.get(ChipId(chip))?.status }

// Chip 1 is on its way to `first`.
fn pending() -> Register {
  var register = Register.new()
  _ = register.intend(board_of(1), program(first))
  register
}

fn programmed() -> Register {
  var register = pending()
  register.confirm(board_of(1, [Slot.finished(first)]))
  register
}

fn rejected() -> Register {
  var register = pending()
  register.confirm(rejected_board(1))
  register
}

expect pending().status_of(1) == :pending(none)
expect programmed().status_of(1) == :programmed(0)
expect rejected().status_of(1) == :rejected

test "a serial number stays with its chip, whatever became of it" {
  var register = each(pending(), programmed(), rejected())
  expect register.intend(board_of(2), program(newer)) fails :serial_taken(ChipId(1))

  renumbered = record_of(1002, 0xf0)
  expect register.intend(board_of(1), program(renumbered)) fails :other_serial(Serial(1001))
}

test "program can't change a calibration, even of a board that has no bit yet" {
  var (register, board) =
    each((pending(), board_of(1)), (programmed(), board_of(1, [Slot.finished(first)])))

  expect register.intend(board, program(newer)) fails :other_calibration(Calibration(0xf0))
  expect register.intend(board, program(first)) succeeds
  expect register.intend(board, :recover(newer.calibration, false)) succeeds
  expect register.intend(board, program(first)) fails :other_calibration(Calibration(0x0f))
}

test "a board from another register is refused" {
  var register = Register.new()
  expect register.intend(board_of(1, [Slot.finished(first)]), program(first)) fails :begun_elsewhere
  expect register.intend(rejected_board(1), program(first)) fails :rejected_elsewhere
}

test "a board that presents another serial number than its entry's is refused" {
  var register = pending()
  board = board_of(1, [Slot.finished(record_of(7, 7))])
  expect register.intend(board, program(first)) fails :contradicted
}

test "a blank twin of a finished chip is refused, even during a recalibration" {
  var recalibrating = programmed()
  _ = recalibrating.intend(board_of(1, [Slot.finished(first)]), :recover(newer.calibration, false))
  expect recalibrating.status_of(1) == :pending(Identity { slot: 0, record: first })

  var register = each(programmed(), rejected(), recalibrating)
  expect register.intend(board_of(1), program(each(first, newer))) fails :contradicted
}

// The slots of a board that presents `first` from this one.
fn finished_in(slot: SlotIndex) -> List<Slot> {
  List.filled(slot, Slot { is_cancelled: true }) + [Slot.finished(first)]
}

fn programmed_in(slot: SlotIndex) -> Register {
  var register = pending()
  register.confirm(board_of(1, finished_in(slot)))
  register
}

test "a board that lacks a cancel mark that its chip is known to have is refused" {
  slot = each(1..slot_count)
  var register = programmed_in(slot), twin = finished_in(slot)
  twin[each(0..slot)].is_cancelled = false
  expect register.intend(board_of(1, twin), program(first)) fails :contradicted
}

test "a board that lacks any one bit of its identity is refused, in any slot, after any kills" {
  slot = each(0..slot_count)
  board = board_of(1, finished_in(slot))
  var register = programmed_in(slot)
  for kill in 0..each(0..=3) {
    _ = register.intend(board, :recover(Calibration(u64(kill)), true))
  }

  var lacking = [Slot.finished(first); 5]
  lacking[0].serial.bits ^= 1
  lacking[1].serial.inverse ^= 2
  lacking[2].calibration.bits ^= 0x10
  lacking[3].calibration.inverse ^= 1
  lacking[4].is_marked_valid = false
  for damaged in lacking {
    var twin = copy board
    twin.memory.slots[slot] = damaged
    expect register.verdict(twin) == :contradicted
    expect register.intend(twin, program(first)) fails :contradicted
  }

  expect register.intend(board, :recover(first.calibration, false)) succeeds
}

test "a finished board that has gained a stray bit is pending again" {
  var register = programmed(), damaged = Slot.finished(first)
  damaged.calibration.bits |= 1
  _ = register.intend(board_of(1, [damaged]), program(first))
  expect register.status_of(1) is some(:pending(_))
}

test "asking again for what's finished changes nothing" {
  var register = programmed()
  _ = register.intend(board_of(1, [Slot.finished(first)]), program(first))
  expect register == programmed()

  register = rejected()
  _ = register.intend(rejected_board(1), program(newer))
  expect register == rejected()
}

test "a board isn't confirmed until it presents the latest intention" {
  var register = pending()
  unmarked = Slot { ..Slot.finished(first), is_marked_valid: false }
  slot = each(Slot {}, unmarked, Slot.finished(newer))
  expect register.confirm(board_of(1, [slot])) fails :contradicted
  expect register.confirm(board_of(2, [Slot.finished(first)])) fails :no_intention
}
