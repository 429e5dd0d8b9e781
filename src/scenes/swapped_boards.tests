// Boards that are swapped or renamed while a station has them.
import file_details
import io
import tasks
import server/scenarios { main_host, read_file_bytes, run_command, write_file }
import /src/memory { Memory }
import ./commands {
  change_during_burn, expect_done, finish_in, printed, program, recalibrate, rows, run_beside,
  stopped,
}
import ./factory { add_stray_bit, bytes_of, in_factory, memory_in, put_board }

with scenarios

test "a finished board that's put in place of one that's being burned is left alone" {
  in_factory(() => {
    expect_done([program("b", 2, 7)])
    expect change_during_burn(program("a", 1, 0xf0), 40, () => write_file("a", bytes_of("b")))
      == stopped(4, `"a" is no longer the board that was being programmed`)
    expect bytes_of("a") == bytes_of("b")
    expect run_command("verify r a") == printed("good: serial 2, calibration 0000000000000007")
  })
}

// A recalibration sets a cancel mark, a record and its mark, or after slot 4 just the reject mark.
test "whatever board is swapped in, during any step, it gets no bit and nothing is confirmed" (
  memory: Memory,
) {
  in_factory(() => {
    (slot, bits) = each((1, 0), (1, 1), (1, 128), (1, 129), (4, 0))
    finish_in(slot)

    // The other board is another chip, or a blank copy of this one.
    if each(true, false) { put_board("b", memory) } else { put_board("a-twin") }
    other = read_file_bytes("a-twin") else bytes_of("b")

    command = "{recalibrate("a", 9)} --allow-reject"
    expect change_during_burn(command, bits, () => write_file("a", other)).exit_code == 4
    expect bytes_of("a") == other
    expect rows() == ["1001,0000000000000061,0000000000000009,pending,"]
  })
}

test "verify doesn't say good of a blank board that has taken the name while it waited" {
  in_factory(() => {
    (programmed, verified, _) = tasks.all(
      () => run_command("{program("a", 1003, 1)} --pulse 20ms"),
      () => {
        _ = tasks.sleep(500ms)
        run_command("verify r a")
      },
      () => {
        _ = tasks.sleep(1s)
        main_host().run_function(() => {
          io.rename("a", "left")
          io.rename("b", "a")
        })
      },
    )

    expect verified == stopped(4, `"a" no longer leads to the board that was read`)
    expect programmed == verified and memory_in("a") == Memory {}
    expect run_command("verify r left")
      == printed("good: serial 1003, calibration 0000000000000001")
  })
}

// Each kind of answer about board a, once it's finished in slot 4 with calibration 4.
table Question | command: Str                                 | exit_code: Int {
  show         | "show a"                                     | 0
  good         | "verify r a"                                 | 0
  unfit        | "verify empty a"                             | 1
  keep         | "program r a --serial 1001 --calibration 0000000000000004" | 0
  other_serial | "program r a --serial 1002 --calibration 0000000000000004" | 3
  resume       | "recover r a"                                | 0
  reject       | "recover r a --calibration 0000000000000005 --allow-reject" | 1
  no_spare     | "recover r a --calibration 0000000000000005" | 3
  unknown      | "recover empty a"                            | 3
}

// What takes the name a, once its board has been renamed.
type Successor = nothing | other_chip | blank_copy | damaged_copy | other_file | link_to_board

test "a command answers only if its board's name still leads to the board" {
  in_factory(() => {
    question = each(Question.all)
    successor = each(Successor.all)
    expect_done(["init empty"])
    finish_in(4)

    // The command opens board a, and then has to wait for it.
    ended = run_beside(question.command, () => {
      _lock = io.lock("a")
      _ = tasks.sleep(2s)
      io.rename("a", "left")
      match successor {
        :nothing => {}
        :other_chip => {
          put_board("b", memory_in("left"))
          io.rename("b", "a")
        }
        :blank_copy => put_board("a")
        :damaged_copy => {
          write_file("a", bytes_of("left"))
          add_stray_bit("a")
        }
        :other_file => write_file("a", "hello")
        :link_to_board => file_details.make_symlink("left", "a")
      }
    })

    match successor {
      :link_to_board => expect ended.exit_code == question.exit_code
      :nothing => expect ended == stopped(4, `"a" was renamed or removed after it was opened`)
      else => expect ended == stopped(4, `"a" no longer leads to the board that was read`)
    }

    // The register has whatever was done to the board that left.
    expect run_command("verify r left")
      == if question is :reject {
        printed("unfit: it was rejected", 1)
      } else {
        printed("good: serial 1001, calibration 0000000000000004")
      }
  })
}
