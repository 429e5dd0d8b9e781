// These tests run the real main on a simulated machine.
import server/scenarios { run_command, write_file }
import ./factory { bytes_of, memory_in, printed, put_board, stopped }
import ./memory { Field, Memory, Slot }
import ./samples { memory_of, record_of }

// Starts with the blank boards a and b, and the empty register r.
fn in_factory(scene: fn()) {
  scenarios.run(main, autostart: false, () => {
    put_board("a")
    put_board("b")
    expect run_command("init r").exit_code == 0
    scene()
  })
}

test "each new board is blank, and has its own chip ID" with scenarios {
  in_factory(() => {
    first = run_command("blank c")
    expect first.exit_code == 0 and memory_in("c") == Memory {}
    expect run_command("show c").stdout.starts_with(first.stdout)
    expect run_command("blank d").stdout != first.stdout
  })
}

test "a board can't be blanked again" with scenarios {
  in_factory(() => {
    before = bytes_of("a")
    expect run_command("blank a") == stopped(4, `"a": it already exists`)
    expect bytes_of("a") == before
  })
}

test "show describes each kind of slot" with scenarios {
  in_factory(() => {
    finished = Slot.finished(record_of(1001, 0xf0))
    put_board("a", memory_of([
      Slot { is_cancelled: true },
      finished,
      Slot { ..finished, is_marked_valid: false },
      Slot { ..finished, calibration: Field {} },
    ]))
    expect run_command("show a") == printed("""
      chip: 0000000000000061
      slot 1: cancelled
      slot 2: marked valid, serial 1001, calibration 00000000000000f0
      slot 3: unmarked, serial 1001, calibration 00000000000000f0
      slot 4: incomplete
      identity: serial 1001, calibration 00000000000000f0
      """)
    expect run_command("show b").stdout.ends_with("slot 4: blank\nidentity: none\n")
  })
}

test "a file that's missing or isn't a board is reported" with scenarios {
  in_factory(() => {
    write_file("notes", "hello")
    expect run_command("show notes") == stopped(4, `"notes" isn't a board`)
    expect run_command("show c") == stopped(4, `"c": no such file or folder`)
  })
}

test "a new register is empty, and isn't replaced by another" with scenarios {
  in_factory(() => {
    expect run_command("list r") == printed("serial,chip,calibration,status,slot")
    expect run_command("init r") == stopped(4, `"r": it already exists`)
    expect run_command("list a") == stopped(4, `"a" isn't a register, or is damaged`)
  })
}
