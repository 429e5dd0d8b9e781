// Saves that are disturbed: the register is moved or replaced, or a hidden file is removed.
import file_details
import io
import sim
import tasks
import server/scenarios { CommandResult, main_host, read_file_bytes, run_command, write_file }
import /src/memory { Slot }
import /src/samples { memory_of, record_of }
import ./commands {
  change_during_burn, completed, draw, expect_done, kill_after, open_lot, program, rows, stopped,
}
import ./factory {
  add_stray_bit, bit_count, bytes_of, file_names, in_factory, memory_in, put_board, remove, restore,
  snapshot,
}

with scenarios

// Each kind of command that saves the register r, which has a lot L. Those that burn make board a
// serial 2.
table Update | command: Str                                         | exit_code: Int {
  open       | "open-lot r M --first 11 --last 19"                  | 0
  resize     | "resize-lot r L --first 1 --last 8"                  | 0
  close      | "close-lot r L"                                      | 0
  draw       | "program r a --lot L --calibration 0000000000000001" | 0
  number     | "program r a --serial 2 --calibration 0000000000000001" | 0
  resume     | "recover r a"                                        | 0
  repair     | "recover r a"                                        | 0
  supersede  | "recover r a --calibration 0000000000000002"         | 0
  reject     | "recover r a --calibration 0000000000000002 --allow-reject" | 1
}

// Gives board z serial 1, and takes board a to where the update begins.
fn prepare(update: Update) {
  put_board("z")
  expect_done([open_lot("L", 1, 9), draw("z", "L")])
  if update is :reject { put_board("a", memory_of([Slot { is_cancelled: true }; 3])) }
  if update is :resume { kill_after(127, draw("a", "L")) }

  if update is :repair | :supersede | :reject { expect_done([draw("a", "L")]) }
  if update is :repair { add_stray_bit("a") }
}

// Runs the update afresh for each of its file operations, with `disturb` called just before that
// one. `check` gets what the update and `disturb` returned.
fn at_each_operation<T>(
  update: Update,
  disturb: concurrent fn() -> T,
  check: fn(CommandResult, T),
) {
  before = snapshot()
  bits_before = bit_count()
  var operation = 1
  loop {
    (ended, paused) = sim.pause_at_file_operation(
      operation,
      1m,
      () => run_command(update.command),
      _ => (bit_count() - bits_before, disturb()),
    )

    (bits_set, disturbed) = paused else return
    check(ended, disturbed)
    restore(before)

    // The bits in the middle of a record are all alike.
    operation += if 1 <= bits_set < 100 and update is :draw | :number | :repair | :supersede {
      50
    } else {
      1
    }
  }
}

fn unconfirmed(serial: u64) -> CommandResult {
  message = "the register r was swapped or lost during the work on this board"
  stopped(4, "{message}, which was given serial {serial}")
}

fn hidden_files() -> List<Text> { file_names().filter(name => name.starts_with(".")) }

// A register that refuses every update.
fn closed_register() -> List<u8> {
  expect_done(["init closed", "open-lot closed M --first 1 --last 19", "close-lot closed M"])
  bytes_of("closed")
}

// Ways to take the register r from under a station. All but the first put r2 in its place.
type Move = away | rename_over | copy_over | link_over

// Returns what r held.
fn move_register(move: Move, other: [u8]) -> List<u8> {
  held = bytes_of("r")
  write_file("r2", other)
  main_host().run_function(() => match move {
    :away => io.rename("r", "moved")
    :rename_over => io.rename("r2", "r")
    :copy_over => {
      file = io.open_to_write("r")
      file.resize(0)
      file.write_at(0, other)
    }
    :link_over => {
      file_details.make_symlink("r2", "link")
      io.rename("link", "r")
    }
  })

  held
}

test "a board that's burned while a backup replaces the register isn't reported as refused" {
  in_factory(() => {
    expect_done([open_lot("L", 1, 9), draw("b", "L")])
    backup = bytes_of("r")
    write_file("backup", backup)

    expect change_during_burn(draw("a", "L"), 0, () => io.rename("backup", "r")) == unconfirmed(2)
    expect bytes_of("r") == backup and memory_in("a").identity()?.record == record_of(2, 1)
  })
}

// What takes the register's place.
type Substitute = backup | other_register | other_file | no_file | exact_copy

test "whatever replaces the register during a burn, it's saved only if it has the run's intention" {
  in_factory(() => {
    update = each(Update.draw, :number, :resume, :repair, :supersede, :reject)
    substitute = each(Substitute.all)
    prepare(update)
    expect_done(["init other"])

    contents: List<u8>? = match substitute {
      :backup => bytes_of("r")
      :other_register => bytes_of("other")
      :other_file => bytes_of("b")
      :no_file | :exact_copy => none
    }

    ended = change_during_burn(update.command, 0, () => {
      io.rename("r", "moved")
      if substitute is :exact_copy { io.copy_file("moved", "r") }
      if contents is some(bytes) { write_file("r", bytes) }
    })

    // The intention that a run resumes is in the backup too.
    if substitute is :exact_copy or (substitute is :backup and update is :resume) {
      expect ended.exit_code == update.exit_code and not rows()[1].contains("pending")
    } else {
      expect ended == unconfirmed(2) and read_file_bytes("r") == contents
    }
  })
}

test "whenever the register is moved or replaced, that's left so, and no bit lacks an intention" {
  set_time_limit(120s)
  in_factory(() => {
    update = each(Update.all)
    move = each(Move.all)
    prepare(update)
    other = closed_register()
    before = snapshot()
    (register, board) = (before.files["r"], before.files["a"])
    expect run_command(update.command).exit_code == update.exit_code
    finished = bytes_of("r")
    restore(before)

    at_each_operation(
      update,
      () => move_register(move, other),
      (ended, held) => {
        if move is :away {
          expect read_file_bytes("r") is none and bytes_of("moved") == held
        } else {
          expect main_host().run_function(() => io.read("r")) == other
        }

        expect hidden_files() == []
        if held == register and update is not :resume { expect bytes_of("a") == board }

        // It's done only if it was over before the move, and refused only if it hadn't begun.
        if ended.exit_code == update.exit_code {
          expect held == finished
        } else if bytes_of("a") != board {
          expect ended == unconfirmed(2)
        } else {
          expect ended.stdout == ""
          expect ended.exit_code == 4 or (ended.exit_code == 3 and held == register)
        }
      },
    )
  })
}

test "whenever a register that lacks the board is moved in, recover doesn't add it" {
  in_factory(() => {
    expect_done(["init empty"])
    kill_after(0, program("a", 2, 1))
    empty = bytes_of("empty")
    at_each_operation(
      :supersede,
      () => move_register(:rename_over, empty),
      (_, _) => { expect bytes_of("r") == empty },
    )
  })
}

// Once every change to the disk fails, the files are left as a kill would leave them.
test "a register that's moved in outlasts later saves, even if the station dies putting it back" {
  in_factory(() => {
    prepare(:close)
    other = closed_register()
    changes_left = each(0..8)
    at_each_operation(
      :close,
      () => {
        _ = move_register(:rename_over, other)
        main_host()
          .edit_disk(disk => { disk.failing_changes = [changes_left] + List.filled(20, 0) })
      },
      (ended, _) => {
        main_host().edit_disk(disk => { disk.failing_changes = [] })
        if bytes_of("r") == other { return }

        expect_done([open_lot("K", 21, 29)])
        [hidden] = hidden_files() else panic("the register that was moved in is gone")
        expect bytes_of(hidden) == other and ended.stderr.contains(hidden)
        expect hidden.starts_with(".r.") and hidden.ends_with(".saving~")
      },
    )
  })
}

// What a disk, or the register's folder, may not allow.
type Lack = exchanges | folder_syncs | listing

test "the register is saved on a plainer disk too, and a move before the last step is noticed" (
  lack: Lack,
) {
  in_factory(() => {
    prepare(:draw)
    other = closed_register()
    match lack {
      :exchanges => main_host().edit_disk(disk => { disk.supports_swaps = false })
      :folder_syncs => main_host().edit_disk(disk => { disk.can_sync_folders = false })
      :listing => main_host().run_function(() => file_details.chmod(".", 0o300))
    }

    expect run_command(draw("a", "L")) == completed(2)
    expect_done(["verify r a"])

    main_host().set_disk_fault(:slow(1s))
    closing = main_host().start_command("close-lot r L")
    _ = tasks.sleep(500ms)
    write_file("r", other)
    expect closing.wait_for_exit(1m) == 4 and bytes_of("r") == other
  })
}

test "whenever hidden files are removed, and another station starts, no change is lost" {
  set_time_limit(120s)
  in_factory(() => {
    update = each(Update.all)
    prepare(update)
    expect_done([open_lot("K", 21, 29)])
    before = snapshot()
    expect run_command(update.command).exit_code == update.exit_code
    expect_done([draw("b", "K")])
    wanted = (rows().sorted(), rows("lots r"), bytes_of("a"), bytes_of("b"))
    restore(before)

    at_each_operation(
      update,
      () => {
        for name in hidden_files() { remove(name) }
        rival = main_host().start_command(draw("b", "K"))
        _ = tasks.sleep(100ms)
        rival
      },
      (ended, rival) => {
        expect rival.wait_for_exit(1m) == 0
        if ended.exit_code != update.exit_code {
          expect ended == stopped(4, `"r" had its hidden file removed during a save`)
          expect run_command(update.command).exit_code == update.exit_code
        }

        expect (rows().sorted(), rows("lots r"), bytes_of("a"), bytes_of("b")) == wanted
        expect hidden_files() == []
      },
    )
  })
}

test "a killed save's draft is removed by the next" {
  in_factory(() => {
    main_host().set_disk_fault(:slow(1s))
    killed = main_host().start_command(open_lot("A", 1, 5))
    _ = tasks.sleep(500ms)
    main_host().kill()
    expect killed.wait_for_exit(1m) != 0 and hidden_files().size == 1

    expect_done([open_lot("A", 1, 5)])
    expect hidden_files() == []
  })
}
