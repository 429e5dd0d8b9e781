// Giving a lot another range.
import tasks
import server/scenarios { check_all_or_nothing, check_concurrent, run_command }
import ./commands {
  completed, draw, expect_done, expect_refused, left_out, malformed_names, malformed_ranges,
  open_lot, printed, program, resize_lot, rows, stopped,
}
import ./factory {
  bytes_of, in_factory, link_register, put_board, put_older_register, restore, snapshot,
}

with scenarios

test "either end of a lot may move either way, and it's then as if it had been opened so" {
  in_factory(() => {
    first: u64 = each(0, 10, 15)
    last: u64 = each(15, 19, u64.max_value())
    expect_done([program("a", 15, 1)])
    without_lot = snapshot()
    expect_done([open_lot("A", first, last)])
    opened_so = snapshot()

    restore(without_lot)
    expect_done([open_lot("A", 10, 19)])
    for _ in 0..2 {
      expect run_command(resize_lot("A", first, last))
        == printed("lot A: serials {first} to {last}")
      expect snapshot() == opened_so and bytes_of("a") == without_lot.files["a"]
    }
  })
}

test "a lot with no board may move past others, and the numbers that it gives up are free" {
  in_factory(() => {
    expect_done([open_lot("A", 1, 5), open_lot("B", 10, 19), open_lot("C", 20, 29)])
    expect_done([resize_lot("A", 30, 39), resize_lot("C", 6, 9)])
    expect_refused(program("a", 1, 1), "serial 1 isn't in any lot")
    expect_refused(open_lot("A", 1, 5), "lot A is open already, with serials 30 to 39")

    expect_done([open_lot("A", 30, 39), open_lot("D", 1, 5), resize_lot("B", 10, 29)])
    expect run_command(draw("a", "A")) == completed(30)
    expect rows("lots r") == [
      "D,1,5,open,5,0,0,0,0",
      "C,6,9,open,4,0,0,0,0",
      "B,10,29,open,20,0,0,0,0",
      "A,30,39,open,9,0,1,0,0",
    ]
  })
}

test "a resized lot takes in boards from before there were lots, and then keeps them" {
  in_factory(() => {
    put_older_register()
    put_board("d")
    listed = rows()
    expect_done([open_lot("A", 7, 9), resize_lot("A", 6, 9), resize_lot("A", 2, 9)])
    expect rows() == listed and rows("list r --lot A") == listed[1..]
    expect rows("lots r") == ["A,2,9,open,6,1,0,1,0"]
    expect_refused(resize_lot("A", 7, 9), left_out(2, "A"))
    expect run_command(draw("d", "A")) == completed(3)
  })
}

test "no board is left out, whatever its status, and the refusal gives the lowest" {
  in_factory(() => {
    put_older_register()
    put_board("d")
    expect_done([open_lot("A", 0, u64.max_value())])
    for (first, last, lowest) in [(2, 9, 1), (0, 1, 2), (0, 3, 4), (2, 3, 1), (5, 9, 1)] {
      expect_refused(resize_lot("A", u64(first), u64(last)), left_out(u64(lowest), "A"))
    }

    // The lowest needn't be the first in the list.
    expect_done([program("d", 0, 1)])
    expect_refused(resize_lot("A", 3, 3), left_out(0, "A"))
    expect_done([resize_lot("A", 0, 4)])
  })
}

test "a lot can't be resized onto another, open or closed, but may reach up to it" {
  in_factory(() => {
    expect_done([open_lot("high", 30, 39), open_lot("A", 22, 27), open_lot("low", 10, 19)])
    expect_done(["close-lot r {each("low", "high")}"])
    for (first, last, other) in [
      (19, 27, "low"),
      (0, 10, "low"),
      (12, 13, "low"),
      (0, 99, "low"),
      (22, 30, "high"),
      (39, 99, "high"),
    ] {
      message = "that range shares a serial number with lot {other}"
      expect_refused(resize_lot("A", u64(first), u64(last)), message)
    }

    expect_done([resize_lot("A", 20, 29)])
  })
}

test "a resize is refused for the first of: unknown, closed, a board left out, and an overlap" {
  in_factory(() => {
    expect_done([open_lot("A", 1, 5), open_lot("B", 6, 9), draw("a", "A")])
    expect_refused(resize_lot("a", 2, 6), "there's no lot a")
    expect_refused(resize_lot("A", 2, 6), left_out(1, "A"))

    expect_done(["close-lot r A"])
    for command in [resize_lot("A", 2, 6), resize_lot("A", 0, 5), resize_lot("A", 1, 5)] {
      expect_refused(command, "lot A is closed, and can't be resized")
    }
  })
}

test "resize-lot needs a sound name, a sound range and a sound register" {
  in_factory(() => {
    expect_done([open_lot("A", 1, 5)])
    before = bytes_of("r")
    for name in malformed_names {
      expect run_command(resize_lot(name, 1, 2)).exit_code == 2
      expect run_command("resize-lot r --first 1 --last 2 -- {name}").exit_code == 2
    }

    expect run_command(resize_lot("x".repeat(33), 1, 2)).exit_code == 2
    for range in malformed_ranges { expect run_command("resize-lot r A {range}").exit_code == 2 }

    expect run_command("resize-lot typo A --first 1 --last 2")
      == stopped(4, `"typo": no such file or folder`)
    _ = link_register(:hard)
    expect run_command(resize_lot("A", 1, 2)).exit_code == 4
    expect bytes_of("r") == before
  })
}

test "whatever fails, a lot has its old range or its new one" {
  in_factory(() => {
    expect_done([open_lot("A", 3, 5), draw("a", "A")])
    check_all_or_nothing(resize_lot("A", 1, 4))
  })
}

test "a resize and another station's command act as if one ran after the other" {
  set_time_limit(120s)
  in_factory(() => {
    expect_done([open_lot("A", 1, 2), open_lot("B", 4, 4)])
    rival = each(
      draw("a", "A"),
      program("a", 1, 1),
      resize_lot("A", 0, 1),
      resize_lot("B", 3, 4),
      open_lot("C", 3, 3),
      "close-lot r A",
    )

    check_concurrent(resize_lot("A", 2, 3), rival)
  })
}

test "wherever a draw has got to, a resize doesn't leave its board out" {
  set_time_limit(120s)
  in_factory(() => {
    expect_done([open_lot("A", 1, 2)])
    check_concurrent(draw("a", "A"), resize_lot("A", 2, 3))
  })
}

test "boards stay in their lot while several stations draw from it and resize it" {
  in_factory(() => {
    expect_done([open_lot("A", 5, 6)])
    commands = [draw("a", "A"), resize_lot("A", 6, 9), draw("b", "A"), resize_lot("A", 1, 5)]
    codes = simulate(only: [], () => tasks.map_index(4, i => run_command(commands[i]).exit_code))

    expect codes[0] == 0 and codes[2] == 0
    expect rows().size == 2 and rows("list r --lot A") == rows()
  })
}
