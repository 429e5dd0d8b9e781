// Making a blank board, and showing what a board holds.
import server/scenarios { run_command, write_file }
import /src/memory { Field, Memory, Slot }
import /src/samples { memory_of, record_of }
import ./commands { expect_no_change, printed, program, stopped }
import ./factory { bytes_of, in_factory, memory_in, put_board }

with scenarios

test "each new board is blank, and has its own chip ID" {
  in_factory(() => {
    first = run_command("blank c")
    expect first.exit_code == 0 and memory_in("c") == Memory {}
    expect run_command("show c").stdout.starts_with(first.stdout)
    expect run_command("blank d").stdout != first.stdout
  })
}

// Boards are told apart only by their chip IDs, so a shorter one would soon be repeated.
test "every bit of a chip ID varies, and is printed" {
  in_factory(() => {
    var ones: u64 = 0, zeros: u64 = 0
    for number in 0..40 {
      made = run_command("blank c{number}")
      chip = bytes_of("c{number}").be64(8) else panic("a board has a chip ID")
      expect made == printed("chip: {chip.hex(16)}")
      ones |= chip
      zeros |= ~chip
    }

    expect ones == u64.max_value() and zeros == u64.max_value()
  })
}

test "a board can't be blanked again" {
  in_factory(() => {
    expect_no_change("blank a", stopped(4, `"a": it already exists`))
  })
}

test "show describes each kind of slot" {
  in_factory(() => {
    finished = Slot.finished(record_of(1001, 0xf0))
    put_board("a", memory_of([
      Slot { is_cancelled: true },
      finished,
      Slot { ..finished, is_marked_valid: false },
      Slot { ..finished, calibration: Field {} },
    ]))
    expect run_command("show a") == printed("""
      chip: 0000000000000061
      slot 1: cancelled
      slot 2: marked valid, serial 1001, calibration 00000000000000f0
      slot 3: unmarked, serial 1001, calibration 00000000000000f0
      slot 4: incomplete
      identity: serial 1001, calibration 00000000000000f0
      """)
    expect run_command("show b").stdout.ends_with("slot 4: blank\nidentity: none\n")
  })
}

test "show doesn't call a slot blank if it has any bit" {
  in_factory(() => {
    var bytes = bytes_of("a")
    bytes[16 + each(0, 8, 16, 24, 32)] = 1
    write_file("a", bytes)
    expect run_command("show a").stdout.lines()[1] == "slot 1: incomplete"
  })
}

test "a file that's missing or isn't a board is reported" {
  in_factory(() => {
    write_file("notes", "hello")
    expect run_command("show notes") == stopped(4, `"notes" isn't a board`)
    write_file("padding", "x".repeat(153))
    expect run_command(program("padding", 1, 1)) == stopped(4, `"padding" isn't a board`)
    expect run_command("show c") == stopped(4, `"c": no such file or folder`)
  })
}
