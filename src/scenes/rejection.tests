// When a board is rejected, and when that takes --allow-reject.
import server/scenarios { run_command }
import /src/memory { Memory }
import /src/samples { record_of }
import ./commands {
  expect_done, expect_refused, finish_in, kill_after, no_spare, other_calibration, printed, program,
  recalibrate, rows,
}
import ./factory {
  add_stray_bit, cancelled_slot, in_factory, memory_in, put_board, put_raw_board, snapshot,
}

with scenarios

test "one mistyped calibration doesn't ruin a good board that has no spare" {
  in_factory(() => {
    finish_in(4)
    expect_refused(recalibrate("a", 5), no_spare(4))
    expect run_command("verify r a") == printed("good: serial 1001, calibration 0000000000000004")
  })
}

test "a good board in any slot needs --allow-reject just if no spare can take the calibration" {
  in_factory(() => {
    slot = each(1..=4)
    finish_in(slot)

    // Calibration 6 lacks the stray bit, and 7 has it.
    var memory = memory_in("a")
    for spare in slot..4 { memory.slots[spare].calibration.bits = 1 }
    put_board("a", memory)

    calibration = each(u64(slot), 6, 7)
    is_allowed = each(false, true)
    before = snapshot()
    command = recalibrate("a", calibration) + if is_allowed { " --allow-reject" } else { "" }
    exit_code = run_command(command).exit_code

    if calibration == u64(slot) or (calibration == 7 and slot < 4) {
      expect exit_code == 0 and memory_in("a").identity()?.record == record_of(1001, calibration)
    } else if is_allowed {
      expect exit_code == 1 and memory_in("a") == Memory { ..memory, is_rejected: true }
    } else {
      expect exit_code == 3 and snapshot() == before
    }
  })
}

// Ways for a board in slot 4 to fail `verify`.
type Flaw = half_written | unconfirmed | damaged | killed_rejection

test "a board that fails verify needs --allow-reject just if it presents an identity" (flaw: Flaw) {
  in_factory(() => {
    finish_in(if flaw is :half_written | :unconfirmed { 3 } else { 4 })
    match flaw {
      :half_written => kill_after(129, recalibrate("a", 4))
      :unconfirmed => kill_after(130, recalibrate("a", 4))
      :killed_rejection => kill_after(0, "{recalibrate("a", 5)} --allow-reject")
      :damaged => add_stray_bit("a")
    }

    expect run_command("verify r a").exit_code == 1 and not memory_in("a").is_rejected
    var command = recalibrate("a", 5)
    if flaw is :unconfirmed | :killed_rejection {
      expect_refused(command, no_spare(4))
      command += " --allow-reject"
    }

    expect run_command(command)
      == printed("reject the board: it can't take serial 1001, calibration 0000000000000005", 1)
    expect rows() == ["1001,0000000000000061,0000000000000005,rejected,"]
  })
}

test "--allow-reject is recover's alone, and takes no value" {
  in_factory(() => {
    finish_in(4)
    for option in ["--allow-reject=false", "--allow-reject no"] {
      expect run_command("{recalibrate("a", 5)} {option}").exit_code == 2
    }

    expect run_command("{program("a", 1001, 5)} --allow-reject").exit_code == 2
    expect run_command("recover r a --allow-reject")
      == printed("keep slot 4: serial 1001, calibration 0000000000000004")
    expect run_command("{recalibrate("a", 5)} --allow-reject --allow-reject").exit_code == 1
  })
}

test "a killed rejection is finished by --allow-reject, or called off by the board's calibration" {
  in_factory(() => {
    finish_in(4)
    kill_after(0, "{recalibrate("a", 5)} --allow-reject")

    // The other reasons to refuse come first.
    expect_refused(program("a", 1002, 5), "this board was given serial 1001")
    expect_refused(program("a", 1001, 6), other_calibration(5))

    if each(true, false) {
      expect run_command("recover r a --allow-reject").exit_code == 1 and memory_in("a").is_rejected
    } else {
      expect_done([recalibrate("a", 4), "verify r a"])
    }
  })
}

test "a pending board that presents its identity is refused, and stays pending, without the option" {
  in_factory(() => {
    put_raw_board("a", [cancelled_slot, cancelled_slot, cancelled_slot])
    older: u64 = 0x01f4ffe20a8c0000
    newer: u64 = 0x0208ffe20a8c0000
    kept = printed("keep slot 4: serial 1001, calibration 01f4ffe20a8c0000")

    // It's killed just after its last bit.
    kill_after(129, program("a", 1001, older))
    expect_refused(recalibrate("a", newer), no_spare(older))
    expect run_command("recover r a") == kept

    // A rejection is killed before its only bit.
    kill_after(0, "{recalibrate("a", newer)} --allow-reject")
    expect_refused("recover r a", no_spare(older))
    expect_refused(program("a", 1001, newer), no_spare(older))
    expect rows() == ["1001,4141414141414141,0208ffe20a8c0000,pending,"]
    expect run_command(recalibrate("a", older)) == kept
  })
}

test "a board that's killed at its reject mark is listed with the calibration that it couldn't take" {
  in_factory(() => {
    finish_in(4)
    kill_after(1, "{recalibrate("a", 5)} --allow-reject")
    expect memory_in("a").is_rejected

    expect run_command(program("a", 1001, 4)).exit_code == 1
    expect rows() == ["1001,0000000000000061,0000000000000005,rejected,"]
  })
}
