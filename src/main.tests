// These tests run the real main on a simulated machine.
import file_details
import io
import sim
import tasks
import server/scenarios {
  CommandResult, check_all_or_nothing, check_concurrent, main_host, power_loss, read_file_bytes,
  run_command, write_file,
}
import ./memory { Memory, Slot }
import ./samples { memory_of, record_of }
import ./scenes/commands {
  begun_elsewhere, change_during_burn, completed, draw, expect_done, expect_refused, finish_in,
  interrupt, kill_after, left_out, lots_header, malformed_names, malformed_ranges, no_spare,
  open_lot, other_calibration, printed, program, recalibrate, rejected_elsewhere, resize_lot, rows,
  serials, stopped,
}
import ./scenes/factory {
  add_stray_bit, bit_count, bytes_of, cancelled_slot, file_names, in_factory, link_register,
  memory_in, put_board, put_older_register, put_raw_board, remove, restore, snapshot,
}

test "a board with one usable slot survives each slip, until it's rejected on purpose"
    with scenarios {
  in_factory(() => {
    put_raw_board("a", [cancelled_slot, cancelled_slot, cancelled_slot])

    // These 16 bytes are a serial number and its inverse.
    put_raw_board("b", ["éééé<V<V<V<V", cancelled_slot[16..]])
    older: u64 = 0x01f4ffe20a8c0000
    newer: u64 = 0x0208ffe20a8c0000

    expect run_command(program("a", 1001, older))
      == printed("complete slot 4: serial 1001, calibration 01f4ffe20a8c0000")
    expect_refused(program("a", 1001, newer), other_calibration(older))
    expect_refused(recalibrate("a", newer), no_spare(older))
    expect_refused(program("b", 5000, older), begun_elsewhere)

    expect run_command("verify r a") == printed("good: serial 1001, calibration 01f4ffe20a8c0000")
    expect run_command("{recalibrate("a", newer)} --allow-reject")
      == printed("reject the board: it can't take serial 1001, calibration 0208ffe20a8c0000", 1)
    expect rows() == ["1001,4141414141414141,0208ffe20a8c0000,rejected,"]
  })
}

// One run of the station, with a calibration from a few that overlap in every way.
type Attempt { verb: Verb, calibration: u8, kill_after: KillPoint? } where calibration <= 3

// `resume` is a recover with no calibration. The first attempt is always a program.
type Verb = program | recover | recover_or_reject | resume

// Kills fall around the start of the work, the calibration's own bits, and the end.
type KillPoint = Int where 0 <= it <= 2 or 63 <= it <= 67 or 126 <= it <= 130

// A model of one slot's bytes, from README.md's table. It shares nothing with the program.
fn model_record(calibration: u8) -> List<u8> {
  serial: List<u8> = [0, 0, 0, 0, 0, 0, 0x03, 0xe9]
  measured: List<u8> = [0, 0, 0, 0, 0, 0, 0, calibration]
  serial + serial.map(byte => ~byte) + measured + measured.map(byte => ~byte) + [1, 0]
}

fn model_slot(file: [u8], index: Int) -> [u8] { file[16 + 34 * index..50 + 34 * index] }

// The first slot in which no bit would have to be cleared, unless the board is rejected.
fn model_choice(file: [u8], wanted: [u8]) -> Int? {
  if file[152] != 0 { return none }
  for index in 0..4 {
    slot = model_slot(file, index)
    if every at in 0..34 { (slot[at] | wanted[at]) == wanted[at] } { return index }
  }

  none
}

// Whether the first slot that isn't cancelled has a whole record, on a board that isn't rejected.
fn model_presents(file: [u8]) -> Bool {
  for index in 0..4 {
    slot = model_slot(file, index)
    if slot[33] == 0 { return file[152] == 0 and slot == model_record(slot[23]) }
  }

  false
}

test "any history of kills and calibrations matches a model" (attempts: [Attempt; 7])
    with scenarios {
  in_factory(() => {
    // Few histories use up a blank board's spares, so each is also tried on a board with none.
    put_board("a", memory_of(List.filled(each(0, 3), Slot { is_cancelled: true })))

    var calibration: u8 = 0
    for number, attempt in attempts {
      verb: Verb = if number == 0 { :program } else { attempt.verb }
      asked = if verb is :resume { calibration } else { attempt.calibration }
      command = match verb {
        :program => program("a", 1001, asked)
        :recover => recalibrate("a", asked)
        :recover_or_reject => "{recalibrate("a", asked)} --allow-reject"
        :resume => "recover r a"
      }

      before = bytes_of("a")
      register_before = bytes_of("r")
      bits_before = bit_count()
      wanted = model_record(asked)
      choice = model_choice(before, wanted)
      would_spoil = choice is none and model_presents(before)
      is_refused = match verb {
        :program => would_spoil or (number > 0 and asked != calibration and before[152] == 0)
        :recover | :resume => would_spoil
        :recover_or_reject => false
      }

      kill = if attempt.kill_after is some(n) { " --kill-after {n}" } else { "" }
      exit_code = run_command(command + kill).exit_code
      after = bytes_of("a")

      if is_refused {
        expect exit_code == 3 and after == before and bytes_of("r") == register_before
        continue
      }

      calibration = asked
      for at, byte in after { expect (before[at] & ~byte) == 0 }
      for spare in ((choice else -1) + 1)..4 {
        expect model_slot(after, spare) == model_slot(before, spare)
      }

      bits_set = bit_count() - bits_before
      if attempt.kill_after is some(n) and exit_code != 137 { expect bits_set < max(n, 1) }

      if exit_code == 137 {
        expect attempt.kill_after == bits_set and rows()[0].ends_with("pending,")
      } else if choice is some(index) {
        expect exit_code == 0 and model_slot(after, index) == wanted
        expect every earlier in 0..index { model_slot(after, earlier)[33] == 1 }
        expect rows()[0].ends_with("0{calibration},programmed,{index + 1}")
      } else {
        expect exit_code == 1 and after[152] == 1 and rows()[0].ends_with("rejected,")
      }
    }
  })
}

test "a draw takes the lowest number that no board has, whether pending, programmed or rejected"
    with scenarios {
  in_factory(() => {
    put_older_register()
    for name in ["d", "e", "f", "g"] { put_board(name) }
    expect_done([open_lot("A", 1, 7), program("d", 6, 1)])
    expect run_command(draw("e", "A")) == completed(3)
    expect run_command(draw("f", "A")) == completed(5)
    expect run_command(draw("g", "A")) == completed(7)
    expect memory_in("g") == memory_of([Slot.finished(record_of(7, 1))])
  })
}

test "a lot is used up at its last number, even the highest of all" with scenarios {
  in_factory(() => {
    number = each(0, 1001, u64.max_value())
    expect_done([open_lot("A", number, number)])
    expect run_command(draw("a", "A")) == completed(number)
    expect_refused(draw("b", "A"), "lot A is used up")

    expect_done(["close-lot r A"])
    expect_refused(draw("b", "A"), "lot A is closed, and takes no new board")
  })
}

test "program takes one of --serial and --lot, and a lot that was opened" with scenarios {
  in_factory(() => {
    expect_refused(draw("a", "A"), "there's no lot A")
    expect_done([open_lot("A", 1, 5)])
    expect_refused(draw("a", "a"), "there's no lot a")

    wrong: List<Text> = ["", "--serial 1 --lot A", "--lot A --lot A", "--lot -h"]
    for options in wrong + malformed_names.map(name => "--lot={name}") {
      expect run_command("program r a {options} --calibration 0000000000000001").exit_code == 2
    }

    expect run_command("recover r a --lot A").exit_code == 2
    expect rows() == [] and memory_in("a") == Memory {}
  })
}

test "a board keeps its number, and can't be drawn for from another lot" with scenarios {
  in_factory(() => {
    expect_done([program("a", 7, 1), open_lot("A", 1, 5), open_lot("B", 8, 9), draw("b", "A")])
    expect_refused(draw("a", "A"), "this board was given serial 7, which isn't in lot A")
    expect_refused(draw("b", "B"), "this board was given serial 1, which isn't in lot B")
    expect_refused(draw("b", "C"), "there's no lot C")
  })
}

// How far board a has got, as serial 1001.
type Stage = intended | half_written | finished | rejected | twin

test "for a board in the lot, --lot acts as --serial does, even once it's used up or closed" (
  stage: Stage,
) with scenarios {
  in_factory(() => {
    match stage {
      :intended => kill_after(0, program("a", 1001, 1))
      :half_written => kill_after(70, program("a", 1001, 1))
      :finished | :rejected | :twin => finish_in(1)
    }

    if stage is :rejected {
      put_board("a", Memory { ..memory_in("a"), is_rejected: true })
    }

    if stage is :twin { put_board("a") }
    expect_done([open_lot("A", each(1000, 1001), 1001)])
    if each(false, true) { expect_done(["close-lot r A"]) }

    calibration: u64 = each(1, 2)
    before = snapshot()
    by_serial = (run_command(program("a", 1001, calibration)), snapshot())
    restore(before)
    expect (run_command(draw("a", "A", calibration)), snapshot()) == by_serial
  })
}

test "a board from another register is refused as that, and spends no number" with scenarios {
  in_factory(() => {
    expect_done([open_lot("A", 1, 5), open_lot("B", 6, 9), "close-lot r B"])
    put_board("a", memory_of([Slot.finished(record_of(1, 1))]))
    expect_refused(draw("a", each("A", "B")), begun_elsewhere)
    put_board("a", Memory { is_rejected: true })
    expect_refused(draw("a", "A"), rejected_elsewhere)
    expect run_command(draw("b", "A")) == completed(1)
  })
}

test "a spoiled board draws a number, and keeps it" with scenarios {
  in_factory(() => {
    put_board("a", memory_of([Slot { is_cancelled: true }; 4]))
    expect_done([open_lot("A", 1, 5)])
    expect run_command(draw("a", "A")).exit_code == 1
    expect run_command(draw("b", "A")) == completed(2)
  })
}

test "whatever fails in a draw, its board takes one number, and none is skipped" with scenarios {
  in_factory(() => {
    expect_done([open_lot("A", 1, 5)])
    _ = interrupt(draw("a", "A"))
    if each(false, true) { power_loss() }
    had_bits = memory_in("a") != Memory {}

    expect_done([draw("b", "A"), draw("a", "A")])
    power_loss()
    expect serials() == [1, 2]
    if had_bits { expect memory_in("a").identity()?.record == record_of(1, 1) }
    expect_done(["verify r a", "verify r b"])
  })
}

test "a draw and another station's command act as if one ran after the other" with scenarios {
  set_time_limit(120s)
  in_factory(() => {
    expect_done([open_lot("A", 1, 2), open_lot("B", 3, 4)])
    rival = each(draw("b", "A"), draw("a", "B"), program("b", 1, 1), "close-lot r A")
    check_concurrent(draw("a", "A"), rival)
  })
}

test "stations that draw at once all succeed while numbers last, and burn at the same time"
    with scenarios {
  in_factory(() => {
    names = ["a", "b", "c", "d"]
    for name in names { put_board(name) }
    expect_done([open_lot("A", 1, 3)])

    start = Clock.monotonic()
    codes = simulate(only: [], () => tasks.map_index(4, i => {
      run_command("{draw(names[i], "A")} --pulse 1s").exit_code
    }))

    expect codes.sorted() == [0, 0, 0, 3] and serials() == [1, 2, 3]
    expect Clock.monotonic() - start < 2 * 129s
    for i, name in names {
      expect (run_command("verify r {name}").exit_code == 0) == (codes[i] == 0)
    }
  })
}

test "a lot is opened over a board, drawn from through a kill, closed and counted" with scenarios {
  in_factory(() => {
    put_raw_board("a", [cancelled_slot])
    put_raw_board("b")
    put_raw_board("c")
    calibration: u64 = 0x01f4ffe20a8c0000

    expect run_command(program("a", 1002, calibration))
      == printed("complete slot 2: serial 1002, calibration 01f4ffe20a8c0000")
    expect run_command(open_lot("W02-a", 1001, 1005)) == printed("lot W02-a: serials 1001 to 1005")
    kill_after(70, draw("b", "W02-a", calibration))
    expect run_command(draw("c", "W02-a", calibration))
      == printed("complete slot 1: serial 1003, calibration 01f4ffe20a8c0000")
    expect run_command("close-lot r W02-a") == printed("lot W02-a: closed")
    expect run_command(draw("b", "W02-a", calibration))
      == printed("complete slot 1: serial 1001, calibration 01f4ffe20a8c0000")
    expect run_command("lots r") == printed("{lots_header}\nW02-a,1001,1005,closed,2,0,3,0,1")
  })
}

test "a used-up lot is widened, drawn from through a kill, and narrowed to its boards"
    with scenarios {
  in_factory(() => {
    put_raw_board("a")
    put_raw_board("b")
    calibration: u64 = 0x01f4ffe20a8c0000

    expect run_command(open_lot("W03", 1001, 1001)) == printed("lot W03: serials 1001 to 1001")
    expect run_command(draw("a", "W03", calibration))
      == printed("complete slot 1: serial 1001, calibration 01f4ffe20a8c0000")
    expect run_command(resize_lot("W03", 998, 1005)) == printed("lot W03: serials 998 to 1005")
    kill_after(70, draw("b", "W03", calibration))
    expect_refused(resize_lot("W03", 999, 1000), left_out(998, "W03"))
    expect run_command(resize_lot("W03", 998, 1001)) == printed("lot W03: serials 998 to 1001")
    expect run_command("lots r") == printed("{lots_header}\nW03,998,1001,open,2,1,1,0,0")
  })
}

test "either end of a lot may move either way, and it's then as if it had been opened so"
    with scenarios {
  in_factory(() => {
    first: u64 = each(0, 10, 15)
    last: u64 = each(15, 19, u64.max_value())
    expect_done([program("a", 15, 1)])
    without_lot = snapshot()
    expect_done([open_lot("A", first, last)])
    opened_so = snapshot()

    restore(without_lot)
    expect_done([open_lot("A", 10, 19)])
    for _ in 0..2 {
      expect run_command(resize_lot("A", first, last))
        == printed("lot A: serials {first} to {last}")
      expect snapshot() == opened_so and bytes_of("a") == without_lot.files["a"]
    }
  })
}

test "a lot with no board may move past others, and the numbers that it gives up are free"
    with scenarios {
  in_factory(() => {
    expect_done([open_lot("A", 1, 5), open_lot("B", 10, 19), open_lot("C", 20, 29)])
    expect_done([resize_lot("A", 30, 39), resize_lot("C", 6, 9)])
    expect_refused(program("a", 1, 1), "serial 1 isn't in any lot")
    expect_refused(open_lot("A", 1, 5), "lot A is open already, with serials 30 to 39")

    expect_done([open_lot("A", 30, 39), open_lot("D", 1, 5), resize_lot("B", 10, 29)])
    expect run_command(draw("a", "A")) == completed(30)
    expect rows("lots r") == [
      "D,1,5,open,5,0,0,0,0",
      "C,6,9,open,4,0,0,0,0",
      "B,10,29,open,20,0,0,0,0",
      "A,30,39,open,9,0,1,0,0",
    ]
  })
}

test "a resized lot takes in boards from before there were lots, and then keeps them"
    with scenarios {
  in_factory(() => {
    put_older_register()
    put_board("d")
    listed = rows()
    expect_done([open_lot("A", 7, 9), resize_lot("A", 6, 9), resize_lot("A", 2, 9)])
    expect rows() == listed and rows("list r --lot A") == listed[1..]
    expect rows("lots r") == ["A,2,9,open,6,1,0,1,0"]
    expect_refused(resize_lot("A", 7, 9), left_out(2, "A"))
    expect run_command(draw("d", "A")) == completed(3)
  })
}

test "no board is left out, whatever its status, and the refusal gives the lowest" with scenarios {
  in_factory(() => {
    put_older_register()
    put_board("d")
    expect_done([open_lot("A", 0, u64.max_value())])
    for (first, last, lowest) in [(2, 9, 1), (0, 1, 2), (0, 3, 4), (2, 3, 1), (5, 9, 1)] {
      expect_refused(resize_lot("A", u64(first), u64(last)), left_out(u64(lowest), "A"))
    }

    // The lowest needn't be the first in the list.
    expect_done([program("d", 0, 1)])
    expect_refused(resize_lot("A", 3, 3), left_out(0, "A"))
    expect_done([resize_lot("A", 0, 4)])
  })
}

test "a lot can't be resized onto another, open or closed, but may reach up to it" with scenarios {
  in_factory(() => {
    expect_done([open_lot("high", 30, 39), open_lot("A", 22, 27), open_lot("low", 10, 19)])
    expect_done(["close-lot r {each("low", "high")}"])
    for (first, last, other) in [
      (19, 27, "low"),
      (0, 10, "low"),
      (12, 13, "low"),
      (0, 99, "low"),
      (22, 30, "high"),
      (39, 99, "high"),
    ] {
      message = "that range shares a serial number with lot {other}"
      expect_refused(resize_lot("A", u64(first), u64(last)), message)
    }

    expect_done([resize_lot("A", 20, 29)])
  })
}

test "a resize is refused for the first of: unknown, closed, a board left out, and an overlap"
    with scenarios {
  in_factory(() => {
    expect_done([open_lot("A", 1, 5), open_lot("B", 6, 9), draw("a", "A")])
    expect_refused(resize_lot("a", 2, 6), "there's no lot a")
    expect_refused(resize_lot("A", 2, 6), left_out(1, "A"))

    expect_done(["close-lot r A"])
    for command in [resize_lot("A", 2, 6), resize_lot("A", 0, 5), resize_lot("A", 1, 5)] {
      expect_refused(command, "lot A is closed, and can't be resized")
    }
  })
}

test "resize-lot needs a sound name, a sound range and a sound register" with scenarios {
  in_factory(() => {
    expect_done([open_lot("A", 1, 5)])
    before = bytes_of("r")
    for name in malformed_names {
      expect run_command(resize_lot(name, 1, 2)).exit_code == 2
      expect run_command("resize-lot r --first 1 --last 2 -- {name}").exit_code == 2
    }

    expect run_command(resize_lot("x".repeat(33), 1, 2)).exit_code == 2
    for range in malformed_ranges { expect run_command("resize-lot r A {range}").exit_code == 2 }

    expect run_command("resize-lot typo A --first 1 --last 2")
      == stopped(4, `"typo": no such file or folder`)
    _ = link_register(:hard)
    expect run_command(resize_lot("A", 1, 2)).exit_code == 4
    expect bytes_of("r") == before
  })
}

test "whatever fails, a lot has its old range or its new one" with scenarios {
  in_factory(() => {
    expect_done([open_lot("A", 3, 5), draw("a", "A")])
    check_all_or_nothing(resize_lot("A", 1, 4))
  })
}

test "a resize and another station's command act as if one ran after the other" with scenarios {
  set_time_limit(120s)
  in_factory(() => {
    expect_done([open_lot("A", 1, 2), open_lot("B", 4, 4)])
    rival = each(
      draw("a", "A"),
      program("a", 1, 1),
      resize_lot("A", 0, 1),
      resize_lot("B", 3, 4),
      open_lot("C", 3, 3),
      "close-lot r A",
    )

    check_concurrent(resize_lot("A", 2, 3), rival)
  })
}

test "wherever a draw has got to, a resize doesn't leave its board out" with scenarios {
  set_time_limit(120s)
  in_factory(() => {
    expect_done([open_lot("A", 1, 2)])
    check_concurrent(draw("a", "A"), resize_lot("A", 2, 3))
  })
}

test "boards stay in their lot while several stations draw from it and resize it" with scenarios {
  in_factory(() => {
    expect_done([open_lot("A", 5, 6)])
    commands = [draw("a", "A"), resize_lot("A", 6, 9), draw("b", "A"), resize_lot("A", 1, 5)]
    codes = simulate(only: [], () => tasks.map_index(4, i => run_command(commands[i]).exit_code))

    expect codes[0] == 0 and codes[2] == 0
    expect rows().size == 2 and rows("list r --lot A") == rows()
  })
}

// Commands on a few lots and boards, with so few numbers that they often meet.
type LotStep =
  | open(lot: LotIndex, first: Number, extra: Extra)
  | resize(lot: LotIndex, first: Number, extra: Extra)
  | close(lot: LotIndex)
  | by_serial(board: BoardIndex, serial: Number, is_killed: Bool)
  | by_lot(board: BoardIndex, lot: LotIndex, is_killed: Bool)

type LotIndex = Int where 0 <= it < 3
type Number = Int where 0 <= it < 6
type Extra = Int where 0 <= it < 4

// Board 0 has no slot to use, and board 1 has only a spare.
type BoardIndex = Int where 0 <= it < 6

// A model of lots, from their tickets' words. It shares nothing with the program.
data LotModel {
  lot_of: Map<Int, Int> = Map(),  // Each number that's in a lot, and which.
  closed: Set<Int> = Set(),
  number_of: Map<Int, Int> = Map(),  // Each board's.
  finished: Set<Int> = Set(),
}

fn LotModel.numbers_in(self, lot: Int) -> List<Int> {
  @lot_of.keys().filter(number => @lot_of.get(number) == lot)
}

fn LotModel.is_free(self, number: Int) -> Bool { not @number_of.values().has(number) }

// Returns the exit code of `program --serial`.
fn LotModel.program(edit self, board: Int, number: Int, is_killed: Bool) -> Int {
  if @number_of.get(board) is some(given) {
    if given != number { return 3 }
  } else {
    is_open = @lot_of.get(number) is some(lot) and not @closed.has(lot)
    if not @is_free(number) or not (is_open or @lot_of.is_empty()) { return 3 }
    @number_of[board] = number
  }

  if is_killed and not @finished.has(board) { return 137 }
  @finished.add(board)
  if board == 0 { 1 } else { 0 }
}

// Returns the step's exit code.
fn LotModel.apply(edit self, step: LotStep) -> Int {
  match step {
    :open(lot, first, extra) => {
      wanted = List.filled_by(extra + 1, offset => first + offset)
      if @numbers_in(lot) == wanted and not @closed.has(lot) { return 0 }
      if @numbers_in(lot) != [] or wanted.any(number => @lot_of.has(number)) { return 3 }
      for number in wanted { @lot_of[number] = lot }
      0
    }
    :resize(lot, first, extra) => {
      wanted = List.filled_by(extra + 1, offset => first + offset)
      had = @numbers_in(lot)
      if had == [] or @closed.has(lot) { return 3 }
      if had.any(number => not @is_free(number) and not wanted.has(number)) { return 3 }
      if wanted.any(number => @lot_of.has(number) and not had.has(number)) { return 3 }
      @lot_of.retain((_, holder) => holder != lot)
      for number in wanted { @lot_of[number] = lot }
      0
    }
    :close(lot) => {
      if @numbers_in(lot) == [] { return 3 }
      @closed.add(lot)
      0
    }
    :by_serial(board, serial, is_killed) => @program(board, serial, is_killed)
    :by_lot(board, lot, is_killed) => {
      lowest_free = @numbers_in(lot).filter(number => @is_free(number)).min()
      chosen = (@number_of.get(board) else lowest_free) else return 3
      if @lot_of.get(chosen) == lot { @program(board, chosen, is_killed) } else { 3 }
    }
  }
}

fn LotModel.lot_rows(self) -> List<Text> {
  var expected = List<Text>()
  for first in @lot_of.keys().sorted() {
    lot = @lot_of[first]
    numbers = @numbers_in(lot)
    if numbers[0] != first { continue }

    boards = @number_of.keys().filter(board => numbers.has(@number_of[board]))
    done = boards.filter(board => @finished.has(board))
    state = if @closed.has(lot) { "closed" } else { "open" }
    unused = numbers.count(number => @is_free(number))
    expected.push(
      "L{lot},{first},{numbers[numbers.size - 1]},{state},{unused},{boards.size - done.size},"
        + "{done.count(b => b != 0)},{done.count(b => b == 0)},{done.count(b => b == 1)}"
    )
  }

  expected
}

fn command_for(step: LotStep) -> Text {
  command = match step {
    :open(lot, first, extra) => open_lot("L{lot}", u64(first), u64(first + extra))
    :resize(lot, first, extra) => resize_lot("L{lot}", u64(first), u64(first + extra))
    :close(lot) => "close-lot r L{lot}"
    :by_serial(board, serial, _) => program("{board}", u64(serial), 1)
    :by_lot(board, lot, _) => draw("{board}", "L{lot}")
  }

  if step is :by_serial(_, _, true) | :by_lot(_, _, true) {
    "{command} --kill-after 0"
  } else {
    command
  }
}

test "any history of lots, draws and kills matches a model" (steps: [LotStep; 24]) with scenarios {
  set_time_limit(120s)
  in_factory(() => {
    for board in 2..6 { put_board("{board}") }
    put_board("0", memory_of([Slot { is_cancelled: true }; 4]))
    put_board("1", memory_of([Slot { is_cancelled: true }]))

    var model = LotModel {}
    for step in steps {
      before = bytes_of("r")
      exit_code = run_command(command_for(step)).exit_code
      expect exit_code == model.apply(step)
      if exit_code == 3 { expect bytes_of("r") == before }
      expect rows("lots r") == model.lot_rows()
    }

    expect serials() == model.number_of.values().map(number => u64(number))
    for lot in 0..3 {
      numbers = model.numbers_in(lot)
      if numbers == [] { continue }
      expect rows("list r --lot L{lot}")
        == rows().filter(row => numbers.any(number => row.starts_with("{number},")))
    }
  })
}

fn unconfirmed(serial: u64) -> CommandResult {
  message = "the register r was swapped or lost during the work on this board"
  stopped(4, "{message}, which was given serial {serial}")
}

test "a board that's burned while a backup replaces the register isn't reported as refused"
    with scenarios {
  in_factory(() => {
    expect_done([open_lot("L", 1, 9), draw("b", "L")])
    backup = bytes_of("r")
    write_file("backup", backup)

    expect change_during_burn(draw("a", "L"), 0, () => io.rename("backup", "r")) == unconfirmed(2)
    expect bytes_of("r") == backup and memory_in("a").identity()?.record == record_of(2, 1)
  })
}

// Each kind of command that saves the register r, which has a lot L. Those that burn make board a
// serial 2.
table Update | command: Str                                         | exit_code: Int {
  open       | "open-lot r M --first 11 --last 19"                  | 0
  resize     | "resize-lot r L --first 1 --last 8"                  | 0
  close      | "close-lot r L"                                      | 0
  draw       | "program r a --lot L --calibration 0000000000000001" | 0
  number     | "program r a --serial 2 --calibration 0000000000000001" | 0
  resume     | "recover r a"                                        | 0
  repair     | "recover r a"                                        | 0
  supersede  | "recover r a --calibration 0000000000000002"         | 0
  reject     | "recover r a --calibration 0000000000000002 --allow-reject" | 1
}

// Gives board z serial 1, and takes board a to where the update begins.
fn prepare(update: Update) {
  put_board("z")
  expect_done([open_lot("L", 1, 9), draw("z", "L")])
  if update is :reject { put_board("a", memory_of([Slot { is_cancelled: true }; 3])) }
  if update is :resume { kill_after(127, draw("a", "L")) }

  if update is :repair | :supersede | :reject { expect_done([draw("a", "L")]) }
  if update is :repair { add_stray_bit("a") }
}

// What takes the register's place.
type Substitute = backup | other_register | other_file | no_file | exact_copy

test "whatever replaces the register during a burn, it's saved only if it has the run's intention"
    with scenarios {
  in_factory(() => {
    update = each(Update.draw, :number, :resume, :repair, :supersede, :reject)
    substitute = each(Substitute.all)
    prepare(update)
    expect_done(["init other"])

    contents: List<u8>? = match substitute {
      :backup => bytes_of("r")
      :other_register => bytes_of("other")
      :other_file => bytes_of("b")
      :no_file | :exact_copy => none
    }

    ended = change_during_burn(update.command, 0, () => {
      io.rename("r", "moved")
      if substitute is :exact_copy { io.copy_file("moved", "r") }
      if contents is some(bytes) { write_file("r", bytes) }
    })

    // The intention that a run resumes is in the backup too.
    if substitute is :exact_copy or (substitute is :backup and update is :resume) {
      expect ended.exit_code == update.exit_code and not rows()[1].contains("pending")
    } else {
      expect ended == unconfirmed(2) and read_file_bytes("r") == contents
    }
  })
}

fn hidden_files() -> List<Text> { file_names().filter(name => name.starts_with(".")) }

// Runs the update afresh for each of its file operations, with `disturb` called just before that
// one. `check` gets what the update and `disturb` returned.
fn at_each_operation<T>(
  update: Update,
  disturb: concurrent fn() -> T,
  check: fn(CommandResult, T),
) {
  before = snapshot()
  bits_before = bit_count()
  var operation = 1
  loop {
    (ended, paused) = sim.pause_at_file_operation(
      operation,
      1m,
      () => run_command(update.command),
      _ => (bit_count() - bits_before, disturb()),
    )

    (bits_set, disturbed) = paused else return
    check(ended, disturbed)
    restore(before)

    // The bits in the middle of a record are all alike.
    operation += if 1 <= bits_set < 100 and update is :draw | :number | :repair | :supersede {
      50
    } else {
      1
    }
  }
}

test "whenever hidden files are removed, and another station starts, no change is lost"
    with scenarios {
  set_time_limit(120s)
  in_factory(() => {
    update = each(Update.all)
    prepare(update)
    expect_done([open_lot("K", 21, 29)])
    before = snapshot()
    expect run_command(update.command).exit_code == update.exit_code
    expect_done([draw("b", "K")])
    wanted = (rows().sorted(), rows("lots r"), bytes_of("a"), bytes_of("b"))
    restore(before)

    at_each_operation(
      update,
      () => {
        for name in hidden_files() { remove(name) }
        rival = main_host().start_command(draw("b", "K"))
        _ = tasks.sleep(100ms)
        rival
      },
      (ended, rival) => {
        expect rival.wait_for_exit(1m) == 0
        if ended.exit_code != update.exit_code {
          expect ended == stopped(4, `"r" had its hidden file removed during a save`)
          expect run_command(update.command).exit_code == update.exit_code
        }

        expect (rows().sorted(), rows("lots r"), bytes_of("a"), bytes_of("b")) == wanted
        expect hidden_files() == []
      },
    )
  })
}

// Ways to take the register r from under a station. All but the first put r2 in its place.
type Move = away | rename_over | copy_over | link_over

// Returns what r held.
fn move_register(move: Move, other: [u8]) -> List<u8> {
  held = bytes_of("r")
  write_file("r2", other)
  main_host().run_function(() => match move {
    :away => io.rename("r", "moved")
    :rename_over => io.rename("r2", "r")
    :copy_over => {
      file = io.open_to_write("r")
      file.resize(0)
      file.write_at(0, other)
    }
    :link_over => {
      file_details.make_symlink("r2", "link")
      io.rename("link", "r")
    }
  })

  held
}

// A register that refuses every update.
fn closed_register() -> List<u8> {
  expect_done(["init closed", "open-lot closed M --first 1 --last 19", "close-lot closed M"])
  bytes_of("closed")
}

test "whenever the register is moved or replaced, that's left so, and no bit lacks an intention"
    with scenarios {
  set_time_limit(120s)
  in_factory(() => {
    update = each(Update.all)
    move = each(Move.all)
    prepare(update)
    other = closed_register()
    before = snapshot()
    (register, board) = (before.files["r"], before.files["a"])
    expect run_command(update.command).exit_code == update.exit_code
    finished = bytes_of("r")
    restore(before)

    at_each_operation(
      update,
      () => move_register(move, other),
      (ended, held) => {
        if move is :away {
          expect read_file_bytes("r") is none and bytes_of("moved") == held
        } else {
          expect main_host().run_function(() => io.read("r")) == other
        }

        expect hidden_files() == []
        if held == register and update is not :resume { expect bytes_of("a") == board }

        // It's done only if it was over before the move, and refused only if it hadn't begun.
        if ended.exit_code == update.exit_code {
          expect held == finished
        } else if bytes_of("a") != board {
          expect ended == unconfirmed(2)
        } else {
          expect ended.stdout == ""
          expect ended.exit_code == 4 or (ended.exit_code == 3 and held == register)
        }
      },
    )
  })
}

test "whenever a register that lacks the board is moved in, recover doesn't add it" with scenarios {
  in_factory(() => {
    expect_done(["init empty"])
    kill_after(0, program("a", 2, 1))
    empty = bytes_of("empty")
    at_each_operation(
      :supersede,
      () => move_register(:rename_over, empty),
      (_, _) => { expect bytes_of("r") == empty },
    )
  })
}

// Once every change to the disk fails, the files are left as a kill would leave them.
test "a register that's moved in outlasts later saves, even if the station dies putting it back"
    with scenarios {
  in_factory(() => {
    prepare(:close)
    other = closed_register()
    changes_left = each(0..8)
    at_each_operation(
      :close,
      () => {
        _ = move_register(:rename_over, other)
        main_host()
          .edit_disk(disk => { disk.failing_changes = [changes_left] + List.filled(20, 0) })
      },
      (ended, _) => {
        main_host().edit_disk(disk => { disk.failing_changes = [] })
        if bytes_of("r") == other { return }

        expect_done([open_lot("K", 21, 29)])
        [hidden] = hidden_files() else panic("the register that was moved in is gone")
        expect bytes_of(hidden) == other and ended.stderr.contains(hidden)
        expect hidden.starts_with(".r.") and hidden.ends_with(".saving~")
      },
    )
  })
}

test "a killed save's draft is removed by the next" with scenarios {
  in_factory(() => {
    main_host().set_disk_fault(:slow(1s))
    killed = main_host().start_command(open_lot("A", 1, 5))
    _ = tasks.sleep(500ms)
    main_host().kill()
    expect killed.wait_for_exit(1m) != 0 and hidden_files().size == 1

    expect_done([open_lot("A", 1, 5)])
    expect hidden_files() == []
  })
}

// What a disk, or the register's folder, may not allow.
type Lack = swaps | folder_syncs | listing

test "the register is saved on a plainer disk too, and a swap before the last step is noticed" (
  lack: Lack,
) with scenarios {
  in_factory(() => {
    prepare(:draw)
    other = closed_register()
    match lack {
      :swaps => main_host().edit_disk(disk => { disk.supports_swaps = false })
      :folder_syncs => main_host().edit_disk(disk => { disk.can_sync_folders = false })
      :listing => main_host().run_function(() => file_details.chmod(".", 0o300))
    }

    expect run_command(draw("a", "L")) == completed(2)
    expect_done(["verify r a"])

    main_host().set_disk_fault(:slow(1s))
    closing = main_host().start_command("close-lot r L")
    _ = tasks.sleep(500ms)
    write_file("r", other)
    expect closing.wait_for_exit(1m) == 4 and bytes_of("r") == other
  })
}

test "a board with a stray bit in a spare is killed, completed and then recalibrated past it"
    with scenarios {
  in_factory(() => {
    put_raw_board("a", [List.filled(34, u8(0)), [1]])
    put_raw_board("b")
    put_raw_board("c", [List.filled(136, u8(0)), [1]])
    calibration: u64 = 0x01f4ffe20a8c0000

    kill_after(70, program("a", 1001, calibration))
    expect run_command("verify r a")
      == printed("unfit: its programming was interrupted, and has to be recovered", 1)
    expect run_command(recalibrate("a", 0x01f4ffe20a8c0001))
      == printed("complete slot 1: serial 1001, calibration 01f4ffe20a8c0001")
    expect run_command(recalibrate("a", 0x0208ffe20a8c0000))
      == printed("cancel slots 1 to 2, use slot 3: serial 1001, calibration 0208ffe20a8c0000")
    expect run_command("show a") == printed("""
      chip: 4141414141414141
      slot 1: cancelled
      slot 2: cancelled
      slot 3: marked valid, serial 1001, calibration 0208ffe20a8c0000
      slot 4: blank
      identity: serial 1001, calibration 0208ffe20a8c0000
      """)

    taken = "that serial number belongs to chip 4141414141414141"
    expect_refused(program("b", 1001, calibration), taken)
    expect_refused(program("c", 1002, calibration), rejected_elsewhere)
  })
}
