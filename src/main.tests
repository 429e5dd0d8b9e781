// Whole stories from the tickets, which run the real main on a simulated machine and cross several
// subjects. The tests of each subject are in scenes/.
import server/scenarios { run_command }
import ./scenes/commands {
  begun_elsewhere, draw, expect_refused, kill_after, left_out, lots_header, no_spare, open_lot,
  other_calibration, printed, program, recalibrate, rejected_elsewhere, resize_lot, rows,
}
import ./scenes/factory { cancelled_slot, in_factory, put_raw_board }

with scenarios

test "a board with one usable slot survives each slip, until it's rejected on purpose" {
  in_factory(() => {
    put_raw_board("a", [cancelled_slot, cancelled_slot, cancelled_slot])

    // These 16 bytes are a serial number and its inverse.
    put_raw_board("b", ["éééé<V<V<V<V", cancelled_slot[16..]])
    older: u64 = 0x01f4ffe20a8c0000
    newer: u64 = 0x0208ffe20a8c0000

    expect run_command(program("a", 1001, older))
      == printed("complete slot 4: serial 1001, calibration 01f4ffe20a8c0000")
    expect_refused(program("a", 1001, newer), other_calibration(older))
    expect_refused(recalibrate("a", newer), no_spare(older))
    expect_refused(program("b", 5000, older), begun_elsewhere)

    expect run_command("verify r a") == printed("good: serial 1001, calibration 01f4ffe20a8c0000")
    expect run_command("{recalibrate("a", newer)} --allow-reject")
      == printed("reject the board: it can't take serial 1001, calibration 0208ffe20a8c0000", 1)
    expect rows() == ["1001,4141414141414141,0208ffe20a8c0000,rejected,"]
  })
}

test "a lot is opened over a board, drawn from through a kill, closed and counted" {
  in_factory(() => {
    put_raw_board("a", [cancelled_slot])
    put_raw_board("b")
    put_raw_board("c")
    calibration: u64 = 0x01f4ffe20a8c0000

    expect run_command(program("a", 1002, calibration))
      == printed("complete slot 2: serial 1002, calibration 01f4ffe20a8c0000")
    expect run_command(open_lot("W02-a", 1001, 1005)) == printed("lot W02-a: serials 1001 to 1005")
    kill_after(70, draw("b", "W02-a", calibration))
    expect run_command(draw("c", "W02-a", calibration))
      == printed("complete slot 1: serial 1003, calibration 01f4ffe20a8c0000")
    expect run_command("close-lot r W02-a") == printed("lot W02-a: closed")
    expect run_command(draw("b", "W02-a", calibration))
      == printed("complete slot 1: serial 1001, calibration 01f4ffe20a8c0000")
    expect run_command("lots r") == printed("{lots_header}\nW02-a,1001,1005,closed,2,0,3,0,1")
  })
}

test "a used-up lot is widened, drawn from through a kill, and narrowed to its boards" {
  in_factory(() => {
    put_raw_board("a")
    put_raw_board("b")
    calibration: u64 = 0x01f4ffe20a8c0000

    expect run_command(open_lot("W03", 1001, 1001)) == printed("lot W03: serials 1001 to 1001")
    expect run_command(draw("a", "W03", calibration))
      == printed("complete slot 1: serial 1001, calibration 01f4ffe20a8c0000")
    expect run_command(resize_lot("W03", 998, 1005)) == printed("lot W03: serials 998 to 1005")
    kill_after(70, draw("b", "W03", calibration))
    expect_refused(resize_lot("W03", 999, 1000), left_out(998, "W03"))
    expect run_command(resize_lot("W03", 998, 1001)) == printed("lot W03: serials 998 to 1001")
    expect run_command("lots r") == printed("{lots_header}\nW03,998,1001,open,2,1,1,0,0")
  })
}

test "a board with a stray bit in a spare is killed, completed and then recalibrated past it" {
  in_factory(() => {
    put_raw_board("a", [List.filled(34, u8(0)), [1]])
    put_raw_board("b")
    put_raw_board("c", [List.filled(136, u8(0)), [1]])
    calibration: u64 = 0x01f4ffe20a8c0000

    kill_after(70, program("a", 1001, calibration))
    expect run_command("verify r a")
      == printed("unfit: its programming was interrupted, and has to be recovered", 1)
    expect run_command(recalibrate("a", 0x01f4ffe20a8c0001))
      == printed("complete slot 1: serial 1001, calibration 01f4ffe20a8c0001")
    expect run_command(recalibrate("a", 0x0208ffe20a8c0000))
      == printed("cancel slots 1 to 2, use slot 3: serial 1001, calibration 0208ffe20a8c0000")
    expect run_command("show a") == printed("""
      chip: 4141414141414141
      slot 1: cancelled
      slot 2: cancelled
      slot 3: marked valid, serial 1001, calibration 0208ffe20a8c0000
      slot 4: blank
      identity: serial 1001, calibration 0208ffe20a8c0000
      """)

    taken = "that serial number belongs to chip 4141414141414141"
    expect_refused(program("b", 1001, calibration), taken)
    expect_refused(program("c", 1002, calibration), rejected_elsewhere)
  })
}
