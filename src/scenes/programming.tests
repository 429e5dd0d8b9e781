// Programming, recalibrating, verifying and listing boards.
import server/scenarios { run_command, write_file }
import /src/memory { Field, Identity, Memory, Slot }
import /src/samples { memory_of, record_of }
import ./commands {
  expect_done, expect_no_change, expect_refused, finish_in, kill_after, other_calibration, printed,
  program, recalibrate, rows, stopped,
}
import ./factory { add_stray_bit, in_factory, memory_in, put_board }

with scenarios

test "a blank board is programmed, and asking again changes nothing" {
  in_factory(() => {
    expect run_command("program r a --serial 1001 --calibration FEDCBA98765432f0")
      == printed("complete slot 1: serial 1001, calibration fedcba98765432f0")
    expect memory_in("a") == memory_of([Slot.finished(record_of(1001, 0xfedcba98765432f0))])
    expect rows() == ["1001,0000000000000061,fedcba98765432f0,programmed,1"]

    kept = printed("keep slot 1: serial 1001, calibration fedcba98765432f0")
    expect_no_change(program("a", 1001, 0xfedcba98765432f0), kept)
  })
}

// Gives board a this identity and then another calibration, and looks at all that reports them.
fn expect_numbers_kept(serial: u64, calibration: u64) {
  in_factory(() => {
    kill_after(0, program("a", serial, calibration))
    expect rows() == ["{serial},0000000000000061,{calibration.hex(16)},pending,"]

    for slot, (command, wanted) in [
      (Text("recover r a"), calibration),
      (recalibrate("a", ~calibration), ~calibration),
      (recalibrate("a", calibration), calibration),
    ] {
      described = "serial {serial}, calibration {wanted.hex(16)}"
      expect run_command(command).stdout.ends_with("slot {slot + 1}: {described}\n")
      expect memory_in("a").identity() == Identity { slot, record: record_of(serial, wanted) }
      expect rows() == ["{serial},0000000000000061,{wanted.hex(16)},programmed,{slot + 1}"]
      expect run_command("show a").stdout.ends_with("identity: {described}\n")
      expect run_command("verify r a") == printed("good: {described}")
    }

    // The whole number is taken, and one that differs only in its top bit isn't.
    expect run_command(program("b", serial, calibration)).exit_code == 3
    other = serial ^ (1 << 63)
    expect_refused(program("a", other, calibration), "this board was given serial {serial}")
    expect_done([program("b", other, calibration)])
  })
}

test "the board, the register and the reports agree on large numbers" {
  expect_numbers_kept(each(0, 4294967301, 1 << 63, u64.max_value()), 0xfedcba9876543210)
}

test "the board, the register and the reports agree on any numbers" (
  serial: u64,
  calibration: u64,
) {
  expect_numbers_kept(serial, calibration)
}

test "nothing is burned without a sound register and a sound record" {
  in_factory(() => {
    for options in [
      "--serial 1 --calibration 000000000000001",
      "--serial 1 --calibration 00000000000000001",
      "--serial 1 --calibration 000000000000000g",
      "--serial 1 --serial 2 --calibration 0000000000000001",
      "--serial -1 --calibration 0000000000000001",
      "--serial 18446744073709551616 --calibration 0000000000000001",
    ] {
      expect run_command("program r a {options}").exit_code == 2
    }

    expect run_command("recover r a --calibration 000000000000001").exit_code == 2
    expect run_command("program typo a --serial 1 --calibration 0000000000000001")
      == stopped(4, `"typo": no such file or folder`)
    expect run_command("program a a --serial 1 --calibration 0000000000000001").exit_code == 4
    write_file("r", "")
    expect run_command(program("a", 1, 1)) == stopped(4, `"r" isn't a register, or is damaged`)
    expect memory_in("a") == Memory {}
  })
}

test "each bit takes one pulse, in program and in recover" {
  in_factory(() => {
    start = Clock.monotonic()
    kill_after(9, "{program("a", 1001, 1)} --pulse 1s")
    expect (Clock.monotonic() - start).seconds() == 9
    expect_done(["recover r a --pulse 100ms"])
    expect (Clock.monotonic() - start).seconds() == 9 + 12
  })
}

test "stray bits cost a slot only if the record doesn't have them" {
  in_factory(() => {
    stray = Slot { calibration: Field { bits: 1 } }
    put_board("a", memory_of([stray, stray]))
    put_board("b", memory_of([stray, stray]))
    expect run_command(program("a", 1, 3))
      == printed("complete slot 1: serial 1, calibration 0000000000000003")
    expect run_command(program("b", 2, 2))
      == printed("cancel slots 1 to 2, use slot 3: serial 2, calibration 0000000000000002")

    put_board("c", memory_of([Slot { is_cancelled: true }, stray, stray]))
    expect run_command(program("c", 3, 2))
      == printed("cancel slots 2 to 3, use slot 4: serial 3, calibration 0000000000000002")
  })
}

test "only a board with a saved intention can be recovered" {
  in_factory(() => {
    expect_refused("recover r a", "this board isn't in the register")
    expect_done([program("a", 1001, 1)])
    expect run_command("recover r a")
      == printed("keep slot 1: serial 1001, calibration 0000000000000001")
    expect run_command("recover r a --calibration 0000000000000002")
      == printed("cancel slot 1, use slot 2: serial 1001, calibration 0000000000000002")
  })
}

test "each newer calibration takes a spare, until the board is rejected" {
  in_factory(() => {
    expect_done([program("a", 1001, 1)])
    for slot in 2..=4 {
      expect run_command(recalibrate("a", u64(slot))) == printed(
        "cancel slot {slot - 1}, use slot {slot}: serial 1001, calibration {slot.hex(16)}"
      )
      expect rows() == ["1001,0000000000000061,{slot.hex(16)},programmed,{slot}"]
    }

    expect run_command("{recalibrate("a", 5)} --allow-reject")
      == printed("reject the board: it can't take serial 1001, calibration 0000000000000005", 1)
    expect run_command("show a").stdout.ends_with("identity: none, rejected\n")
    expect run_command(program("a", 1001, 4)).exit_code == 1
    expect rows() == ["1001,0000000000000061,0000000000000005,rejected,"]
  })
}

test "repeating the first command after a recalibration costs neither a slot nor the board" {
  in_factory(() => {
    slot = each(2, 4)
    finish_in(slot)
    expect_refused(program("a", 1001, 1), other_calibration(u64(slot)))
  })
}

test "verify passes a board only while it's finished and matches the register" {
  in_factory(() => {
    expect run_command("verify r a") == printed("unfit: it isn't in the register", 1)
    expect_done([program("a", 1001, 1)])
    expect run_command("verify r a") == printed("good: serial 1001, calibration 0000000000000001")

    // The board still presents the older calibration here.
    kill_after(0, recalibrate("a", 2))
    expect run_command("verify r a")
      == printed("unfit: its programming was interrupted, and has to be recovered", 1)
    expect_done(["recover r a"])
    expect run_command("verify r a") == printed("good: serial 1001, calibration 0000000000000002")

    add_stray_bit("a")
    expect run_command("verify r a") == printed("unfit: its bits don't match the register", 1)
    expect run_command("recover r a")
      == printed("cancel slot 2, use slot 3: serial 1001, calibration 0000000000000002")
    expect_done(["verify r a"])

    put_board("a", Memory { ..memory_in("a"), is_rejected: true })
    expect run_command("recover r a").exit_code == 1
    expect run_command("verify r a") == printed("unfit: it was rejected", 1)
  })
}

test "the list has every board, in the order that they first came" {
  in_factory(() => {
    put_board("c", memory_of([Slot { is_cancelled: true }; 4]))
    expect_done([program("b", 3, 1)])
    expect run_command(program("c", 1, 1)).exit_code == 1
    kill_after(1, program("a", 2, 1))
    expect_done([recalibrate("b", 2)])
    expect rows() == [
      "3,0000000000000062,0000000000000002,programmed,2",
      "1,0000000000000063,0000000000000001,rejected,",
      "2,0000000000000061,0000000000000001,pending,",
    ]
  })
}
