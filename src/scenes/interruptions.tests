// Kills, power cuts and failing disks during program and recover.
import server/scenarios { power_loss, run_command }
import /src/memory { Field, Memory, Slot }
import /src/samples { memory_of, record_of }
import ./commands { expect_done, interrupt, kill_after, program, rows }
import ./factory { bit_count, in_factory, memory_in, put_board }

with scenarios

test "after a kill at any bit, nothing is presented early and no spare is spent" {
  in_factory(() => {
    finished = memory_of([Slot.finished(record_of(1001, 0xf0))])
    bits = each(0..=129)  // A record sets 128, and its mark one.
    kill_after(bits, program("a", 1001, 0xf0))
    expect bit_count() == bits and (memory_in("a").identity() is none) == (bits < 129)
    expect rows() == ["1001,0000000000000061,00000000000000f0,pending,"]
    expect run_command(program("b", 1001, 0xf0)).exit_code == 3

    expect_done(["recover r a"])
    expect memory_in("a") == finished
  })
}

test "recover can be killed at any bit of a half-written slot, and be run again" {
  in_factory(() => {
    kill_after(70, program("a", 1001, 0xf0))
    bits = each(0..=59)
    kill_after(bits, "recover r a")
    expect bit_count() == 70 + bits and (memory_in("a").identity() is none) == (bits < 59)
    expect rows() == ["1001,0000000000000061,00000000000000f0,pending,"]

    // This limit is one more than the bits that are left, so it isn't reached.
    expect_done(["recover r a --kill-after {60 - bits}"])
    expect memory_in("a") == memory_of([Slot.finished(record_of(1001, 0xf0))])
  })
}

test "recover can be killed at any bit of a recalibration, which still takes one spare" {
  in_factory(() => {
    older = record_of(1001, 1)
    newer = record_of(1001, 2)
    expect_done([program("a", 1001, 1)])

    bits = each(0..=130)  // The cancel mark is first, and then the spare takes 129.
    kill_after(bits, "recover r a --calibration 0000000000000002")
    expect bit_count() == 129 + bits
    expect memory_in("a").identity()?.record == match bits {
      0 => older
      130 => newer
      else => none
    }

    expect rows() == ["1001,0000000000000061,0000000000000002,pending,"]

    expect_done(["recover r a"])
    expect memory_in("a")
      == memory_of([Slot { ..Slot.finished(older), is_cancelled: true }, Slot.finished(newer)])
    expect rows() == ["1001,0000000000000061,0000000000000002,programmed,2"]
  })
}

test "whatever fails, the board is finished in its first slot, and no other gets its serial" {
  in_factory(() => {
    record = record_of(1001, 0xf0)
    finished = memory_of([Slot.finished(record)])
    exit_code = interrupt(program("a", 1001, 0xf0))

    left = memory_in("a")
    expect left.identity() is none or left == finished
    if exit_code == 0 or rows().any(row => row.contains("programmed")) { expect left == finished }

    if left == Memory {} {
      // Until a bit is set, a power cut may still undo the intention.
      expect_done([program("a", 1001, 0xf0)])
    } else {
      expect run_command(program("b", 1001, 0xf0)).exit_code == 3
      expect_done(["recover r a"])
    }

    power_loss()
    expect memory_in("a") == finished
    expect rows() == ["1001,0000000000000061,00000000000000f0,programmed,1"]
  })
}

// The second run may find the intention in the register, where the first left it unsynced.
test "however a save was interrupted, the next run sets no bit until the intention will last" {
  in_factory(() => {
    _ = interrupt("{program("a", 1001, 0xf0)} --kill-after 0")
    kill_after(129, program("a", 1001, 0xf0))

    power_loss()
    expect rows() == ["1001,0000000000000061,00000000000000f0,pending,"]
    expect run_command(program("b", 1001, 0xf0)).exit_code == 3
  })
}

test "whatever fails, a recalibration takes one spare" {
  in_factory(() => {
    older = record_of(1001, 1)
    newer = record_of(1001, 2)
    expect_done([program("a", 1001, 1)])
    _ = interrupt("recover r a --calibration 0000000000000002")

    shown = memory_in("a").identity()?.record
    expect shown is none or shown == older or shown == newer
    if rows()[0].ends_with("programmed,1") { expect shown == older }
    if rows()[0].ends_with("programmed,2") { expect shown == newer }

    expect_done(["recover r a --calibration 0000000000000002"])
    power_loss()
    expect memory_in("a")
      == memory_of([Slot { ..Slot.finished(older), is_cancelled: true }, Slot.finished(newer)])
    expect rows() == ["1001,0000000000000061,0000000000000002,programmed,2"]
  })
}

test "whatever fails, a spoiled board ends up rejected, on its own face and in the register" {
  in_factory(() => {
    put_board("a", memory_of([Slot { calibration: Field { bits: 1 } }; 4]))
    _ = interrupt(program("a", 1001, 2))
    if rows().any(row => row.contains("rejected")) { expect memory_in("a").is_rejected }

    expect run_command(program("a", 1001, 2)).exit_code == 1
    power_loss()
    expect memory_in("a").is_rejected
    expect rows() == ["1001,0000000000000061,0000000000000002,rejected,"]
  })
}
