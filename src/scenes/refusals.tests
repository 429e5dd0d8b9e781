// Boards that are refused: for a serial number, as another register's, or as a copy.
import server/scenarios { run_command, write_file }
import /src/memory { Field, Memory, Slot, SlotIndex }
import /src/samples { memory_of, record_of }
import ./commands {
  begun_elsewhere, contradicted, expect_done, expect_no_change, expect_refused, kill_after, printed,
  program, recalibrate, rejected_elsewhere, taken_by_a,
}
import ./factory { bytes_of, in_factory, put_board }

with scenarios

table Refused | command: Str           | message: Str {
  taken       | "b --serial 1001"      | taken_by_a
  renumbered  | "a --serial 1002"      | "this board was given serial 1001"
  twin        | "a-twin --serial 1001" | contradicted
  begun       | "c --serial 7"         | begun_elsewhere
  rejected    | "d --serial 7"         | rejected_elsewhere
}

test "a refusal changes no board and no register" (refused: Refused) {
  in_factory(() => {
    put_board("a-twin")
    put_board("c", memory_of([Slot.finished(record_of(7, 1))]))
    put_board("d", Memory { is_rejected: true })
    expect_done([program("a", 1001, 1)])
    expect_refused("program r {refused.command} --calibration 0000000000000001", refused.message)
  })
}

test "a board that's killed in a recalibration gets no serial number from a second register" {
  in_factory(() => {
    expect_done([program("a", 1002, 1)])
    kill_after(1, recalibrate("a", 2))
    expect_done(["init r2"])

    expect_refused("program r2 a --serial 5000 --calibration 0000000000000002", begun_elsewhere)
    expect run_command("recover r a")
      == printed("complete slot 2: serial 1002, calibration 0000000000000002")
  })
}

test "an unknown board with a whole serial number in any slot is refused, whatever else it holds" (
  memory: Memory,
  slot: SlotIndex,
  serial: u64,
) {
  in_factory(() => {
    var begun = memory
    begun.slots[slot].serial = Field { bits: serial, inverse: ~serial }
    put_board("a", begun)

    for command in [
      program("a", serial, 1),
      program("a", 5000, 1),
      "recover r a",
      recalibrate("a", 1),
    ] {
      expect_refused(command, begun_elsewhere)
    }
  })
}

test "on an unknown board, bits that aren't a whole serial number count as stray" {
  in_factory(() => {
    (serial, calibration) = each(
      (Field { bits: 1002, inverse: ~1002 ^ 1 }, Field {}),  // One bit is missing.
      (Field { bits: 1003, inverse: ~1002 }, Field {}),      // One is stray.
      (Field {}, Field.of(2)),
    )

    put_board("a", memory_of([Slot { serial, calibration, is_marked_valid: true }]))
    expect run_command(program("a", 5000, 1))
      == printed("cancel slot 1, use slot 2: serial 5000, calibration 0000000000000001")
  })
}

test "a board that's in the register may hold an older serial number in a cancelled slot" {
  in_factory(() => {
    kill_after(0, program("a", 5000, 1))
    older = Slot { ..Slot.finished(record_of(1002, 1)), is_cancelled: true }
    put_board("a", memory_of([older, Slot.finished(record_of(5000, 1))]))
    expect_done(["recover r a", "verify r a"])
  })
}

test "an earlier copy of a board is refused, and verify doesn't ask for it to be recovered" {
  in_factory(() => {
    for slot in 1..=each(1..=4) {
      write_file("a-twin", bytes_of("a"))
      command = if slot == 1 { program("a", 1001, 1) } else { recalibrate("a", u64(slot)) }
      expect_done([command])
    }

    for kill in 0..each(0..=2) {
      kill_after(0, "{recalibrate("a", u64(10 + kill))} --allow-reject")
    }

    expect_no_change("verify r a-twin", printed("unfit: its bits don't match the register", 1))
    expect_refused("recover r a-twin", contradicted)
    expect_refused(program("a-twin", 1001, 1), contradicted)
  })
}
