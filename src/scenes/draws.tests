// Drawing a serial number from a lot.
import tasks
import server/scenarios { check_concurrent, power_loss, run_command }
import /src/memory { Memory, Slot }
import /src/samples { memory_of, record_of }
import ./commands {
  begun_elsewhere, completed, draw, expect_done, expect_refused, finish_in, interrupt, kill_after,
  malformed_names, open_lot, program, rejected_elsewhere, rows, serials,
}
import ./factory { in_factory, memory_in, put_board, put_older_register, restore, snapshot }

with scenarios

test "a draw takes the lowest number that no board has, whether pending, programmed or rejected" {
  in_factory(() => {
    put_older_register()
    for name in ["d", "e", "f", "g"] { put_board(name) }
    expect_done([open_lot("A", 1, 7), program("d", 6, 1)])
    expect run_command(draw("e", "A")) == completed(3)
    expect run_command(draw("f", "A")) == completed(5)
    expect run_command(draw("g", "A")) == completed(7)
    expect memory_in("g") == memory_of([Slot.finished(record_of(7, 1))])
  })
}

test "a lot is used up at its last number, even the highest of all" {
  in_factory(() => {
    number = each(0, 1001, u64.max_value())
    expect_done([open_lot("A", number, number)])
    expect run_command(draw("a", "A")) == completed(number)
    expect_refused(draw("b", "A"), "lot A is used up")

    expect_done(["close-lot r A"])
    expect_refused(draw("b", "A"), "lot A is closed, and takes no new board")
  })
}

test "program takes one of --serial and --lot, and a lot that was opened" {
  in_factory(() => {
    expect_refused(draw("a", "A"), "there's no lot A")
    expect_done([open_lot("A", 1, 5)])
    expect_refused(draw("a", "a"), "there's no lot a")

    wrong: List<Text> = ["", "--serial 1 --lot A", "--lot A --lot A", "--lot -h"]
    for options in wrong + malformed_names.map(name => "--lot={name}") {
      expect run_command("program r a {options} --calibration 0000000000000001").exit_code == 2
    }

    expect run_command("recover r a --lot A").exit_code == 2
    expect rows() == [] and memory_in("a") == Memory {}
  })
}

test "a board keeps its number, and can't be drawn for from another lot" {
  in_factory(() => {
    expect_done([program("a", 7, 1), open_lot("A", 1, 5), open_lot("B", 8, 9), draw("b", "A")])
    expect_refused(draw("a", "A"), "this board was given serial 7, which isn't in lot A")
    expect_refused(draw("b", "B"), "this board was given serial 1, which isn't in lot B")
    expect_refused(draw("b", "C"), "there's no lot C")
  })
}

// How far board a has got, as serial 1001.
type Stage = intended | half_written | finished | rejected | twin

test "for a board in the lot, --lot acts as --serial does, even once it's used up or closed" (
  stage: Stage,
) {
  in_factory(() => {
    match stage {
      :intended => kill_after(0, program("a", 1001, 1))
      :half_written => kill_after(70, program("a", 1001, 1))
      :finished | :rejected | :twin => finish_in(1)
    }

    if stage is :rejected {
      put_board("a", Memory { ..memory_in("a"), is_rejected: true })
    }

    if stage is :twin { put_board("a") }
    expect_done([open_lot("A", each(1000, 1001), 1001)])
    if each(false, true) { expect_done(["close-lot r A"]) }

    calibration: u64 = each(1, 2)
    before = snapshot()
    by_serial = (run_command(program("a", 1001, calibration)), snapshot())
    restore(before)
    expect (run_command(draw("a", "A", calibration)), snapshot()) == by_serial
  })
}

test "a board from another register is refused as that, and spends no number" {
  in_factory(() => {
    expect_done([open_lot("A", 1, 5), open_lot("B", 6, 9), "close-lot r B"])
    put_board("a", memory_of([Slot.finished(record_of(1, 1))]))
    expect_refused(draw("a", each("A", "B")), begun_elsewhere)
    put_board("a", Memory { is_rejected: true })
    expect_refused(draw("a", "A"), rejected_elsewhere)
    expect run_command(draw("b", "A")) == completed(1)
  })
}

test "a spoiled board draws a number, and keeps it" {
  in_factory(() => {
    put_board("a", memory_of([Slot { is_cancelled: true }; 4]))
    expect_done([open_lot("A", 1, 5)])
    expect run_command(draw("a", "A")).exit_code == 1
    expect run_command(draw("b", "A")) == completed(2)
  })
}

test "whatever fails in a draw, its board takes one number, and none is skipped" {
  in_factory(() => {
    expect_done([open_lot("A", 1, 5)])
    _ = interrupt(draw("a", "A"))
    if each(false, true) { power_loss() }
    had_bits = memory_in("a") != Memory {}

    expect_done([draw("b", "A"), draw("a", "A")])
    power_loss()
    expect serials() == [1, 2]
    if had_bits { expect memory_in("a").identity()?.record == record_of(1, 1) }
    expect_done(["verify r a", "verify r b"])
  })
}

test "a draw and another station's command act as if one ran after the other" {
  set_time_limit(120s)
  in_factory(() => {
    expect_done([open_lot("A", 1, 2), open_lot("B", 3, 4)])
    rival = each(draw("b", "A"), draw("a", "B"), program("b", 1, 1), "close-lot r A")
    check_concurrent(draw("a", "A"), rival)
  })
}

test "stations that draw at once all succeed while numbers last, and burn at the same time" {
  in_factory(() => {
    names = ["a", "b", "c", "d"]
    for name in names { put_board(name) }
    expect_done([open_lot("A", 1, 3)])

    start = Clock.monotonic()
    codes = simulate(only: [], () => tasks.map_index(4, i => {
      run_command("{draw(names[i], "A")} --pulse 1s").exit_code
    }))

    expect codes.sorted() == [0, 0, 0, 3] and serials() == [1, 2, 3]
    expect Clock.monotonic() - start < 2 * 129s
    for i, name in names {
      expect (run_command("verify r {name}").exit_code == 0) == (codes[i] == 0)
    }
  })
}
