// Opening a lot, and what that means for a serial number that is given by hand.
import server/scenarios { check_all_or_nothing, check_concurrent, run_command }
import ./commands {
  expect_done, expect_no_change, expect_refused, kill_after, malformed_names, malformed_ranges,
  open_lot, printed, program, recalibrate, stopped, taken_by_a,
}
import ./factory { bytes_of, in_factory, link_register }

with scenarios

test "a lot of any size is opened, and repeating its line changes nothing" {
  in_factory(() => {
    first: u64 = each(0, 1001)
    last: u64 = each(first, 1005, u64.max_value())
    opened = printed("lot W02-a: serials {first} to {last}")
    expect run_command(open_lot("W02-a", first, last)) == opened
    expect_no_change(open_lot("W02-a", first, last), opened)
  })
}

test "a lot's name is used once, and case matters" {
  in_factory(() => {
    expect_done([open_lot("A", 10, 19), open_lot("a", 20, 29)])
    (first, last) = each((10, 18), (11, 19), (20, 29), (30, 39))
    message = "lot A is open already, with serials 10 to 19"
    expect_refused(open_lot("A", u64(first), u64(last)), message)
  })
}

test "a range that shares a number with a lot is refused, and one beside it isn't" {
  in_factory(() => {
    expect_done([open_lot("high", 30, 39), open_lot("low", 10, 19)])
    for (first, last, other) in [
      (0, 10, "low"),
      (19, 29, "low"),
      (12, 13, "low"),
      (10, 19, "low"),
      (0, 99, "low"),
      (20, 30, "high"),
      (39, 39, "high"),
    ] {
      message = "that range shares a serial number with lot {other}"
      expect_refused(open_lot("new", u64(first), u64(last)), message)
    }

    expect_done([open_lot("x", 20, 29), open_lot("y", 0, 9), open_lot("z", 40, u64.max_value())])
  })
}

test "open-lot needs a sound name and a sound range" {
  in_factory(() => {
    before = bytes_of("r")
    for name in malformed_names {
      expect run_command(open_lot(name, 1, 2)).exit_code == 2
      expect run_command("open-lot r --first 1 --last 2 -- {name}").exit_code == 2
    }

    expect run_command(open_lot("x".repeat(33), 1, 2)).exit_code == 2
    for range in malformed_ranges { expect run_command("open-lot r A {range}").exit_code == 2 }

    expect bytes_of("r") == before
    expect_done([open_lot("x".repeat(32), 1, 1), open_lot("7", 2, 2), open_lot("azAZ09--", 3, 3)])
  })
}

test "a lot isn't opened in a register that's missing or has a second hard link" {
  in_factory(() => {
    expect run_command("open-lot typo A --first 1 --last 2")
      == stopped(4, `"typo": no such file or folder`)
    _ = link_register(:hard)
    expect run_command(open_lot("A", 1, 2)).exit_code == 4
  })
}

test "once there's a lot, a new board's serial number has to be in one" {
  in_factory(() => {
    expect_done([open_lot("A", 1001, 1005), open_lot("B", 2001, 2005)])
    for serial in [0, 1000, 1006, 2000, 2006, 10010] {
      expect_refused(program("a", u64(serial), 1), "serial {serial} isn't in any lot")
    }

    expect_done([program("a", each(1001, 1005), 1), program("b", each(2001, 2005), 1)])
  })
}

test "a board whose number is in no lot keeps it, and can be finished" {
  in_factory(() => {
    kill_after(70, program("a", 7, 1))
    expect_done([open_lot("A", 1001, 1005)])
    expect_refused(program("b", 7, 1), taken_by_a)
    expect_done([each(program("a", 7, 1), "recover r a"), recalibrate("a", 2), "verify r a"])
  })
}

test "whatever fails, a lot is opened whole or not at all" {
  in_factory(() => {
    expect_done([program("a", 1, 1)])
    check_all_or_nothing(open_lot("A", 1, 5))
  })
}

test "two stations that open lots at once act as if one ran after the other" {
  in_factory(() => {
    rival = each(open_lot("A", 6, 9), open_lot("B", 5, 9), open_lot("B", 6, 9))
    check_concurrent(open_lot("A", 1, 5), rival)
  })
}
