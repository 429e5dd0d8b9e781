// What lots and list --lot print.
import server/scenarios { run_command }
import ./commands {
  completed, draw, expect_done, expect_refused, kill_after, lots_header, malformed_names, open_lot,
  printed, program, recalibrate, rows,
}
import ./factory { in_factory, put_board, put_older_register }

with scenarios

test "lots and list --lot count and show just each lot's boards" {
  in_factory(() => {
    put_older_register()
    expect run_command("lots r") == printed(lots_header)

    for name in ["d", "e", "f"] { put_board(name) }
    expect_done([
      program("d", 100, 1),
      open_lot("high", 10, 19),
      open_lot("low", 2, 5),
      open_lot("empty", 6, 9),
      draw("e", "high"),
      recalibrate("e", 2),
      draw("f", "low"),
      "close-lot r low",
    ])

    expect rows("lots r")
      == ["low,2,5,closed,1,1,1,1,0", "empty,6,9,open,4,0,0,0,0", "high,10,19,open,9,0,1,0,1"]
    expect run_command("list r --lot empty") == printed("serial,chip,calibration,status,slot")
    expect rows("list r --lot low") == [
      "2,0000000000000062,0000000000000001,pending,",
      "4,0000000000000063,0000000000000001,rejected,",
      "3,0000000000000066,0000000000000001,programmed,1",
    ]

    // A board that's being recalibrated is pending, and so isn't counted as on a spare.
    kill_after(0, recalibrate("e", 3))
    expect rows("lots r")[2] == "high,10,19,open,9,1,0,0,0"
  })
}

test "a lot of every number is counted exactly" {
  in_factory(() => {
    expect_done([open_lot("all", 0, u64.max_value())])
    expect rows("lots r") == ["all,0,18446744073709551615,open,18446744073709551616,0,0,0,0"]
    expect_done([program("a", u64.max_value(), 1)])
    expect run_command(draw("b", "all")) == completed(0)
    expect rows("lots r") == ["all,0,18446744073709551615,open,18446744073709551614,0,2,0,0"]
  })
}

test "only a lot that was opened can be listed" {
  in_factory(() => {
    expect_done([open_lot("A", 1, 5)])
    expect_refused("list r --lot a", "there's no lot a")
    for name in malformed_names { expect run_command("list r --lot={name}").exit_code == 2 }
  })
}
