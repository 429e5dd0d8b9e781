// Closing a lot.
import server/scenarios { check_all_or_nothing, check_concurrent, run_command }
import ./commands {
  expect_done, expect_no_change, expect_refused, kill_after, malformed_names, open_lot, printed,
  program, recalibrate, rows,
}
import ./factory { in_factory }

with scenarios

test "closing a lot may be repeated, and is final" {
  in_factory(() => {
    expect_done([open_lot("A", 1, 5), open_lot("B", 6, 9)])
    expect run_command("close-lot r A") == printed("lot A: closed")
    expect_no_change("close-lot r A", printed("lot A: closed"))

    expect_refused(open_lot("A", 1, 5), "lot A is closed already, with serials 1 to 5")
    expect_refused(open_lot("C", 1, 5), "that range shares a serial number with lot A")
    expect_refused(program("a", each(1, 5), 1), "lot A is closed, and takes no new board")
    expect_done([program("a", 6, 1)])
  })
}

test "only a lot that was opened can be closed" {
  in_factory(() => {
    expect_refused("close-lot r a", "there's no lot a")
    expect_done([open_lot("A", 1, 5)])
    expect_refused("close-lot r a", "there's no lot a")
    for name in malformed_names { expect run_command("close-lot r -- {name}").exit_code == 2 }
  })
}

test "a closed lot's boards can still be finished, recalibrated, verified and rejected" {
  in_factory(() => {
    expect_done([open_lot("A", 1, 5)])
    kill_after(70, program("a", 1, 1))
    expect_done(["close-lot r A", each(program("a", 1, 1), "recover r a")])
    expect_refused(program("b", 1, 1), "lot A is closed, and takes no new board")

    expect_done([recalibrate("a", 2), recalibrate("a", 3), recalibrate("a", 4), "verify r a"])
    expect run_command("{recalibrate("a", 5)} --allow-reject").exit_code == 1
    expect rows() == ["1,0000000000000061,0000000000000005,rejected,"]
  })
}

test "whatever fails, a lot is closed or is left open" {
  in_factory(() => {
    expect_done([open_lot("A", 1, 5), program("a", 1, 1)])
    check_all_or_nothing("close-lot r A")
  })
}

test "closing a lot loses no other station's change" {
  in_factory(() => {
    expect_done([open_lot("A", 1, 5), open_lot("B", 6, 9)])
    rival = each(program("a", 1, 1), open_lot("A", 1, 5), open_lot("C", 0, 0), "close-lot r B")
    check_concurrent("close-lot r A", rival)
  })
}
