// Random histories of lots and draws, against a model of lots.
import server/scenarios { run_command }
import /src/memory { Slot }
import /src/samples { memory_of }
import ./commands { draw, open_lot, program, resize_lot, rows, serials }
import ./factory { bytes_of, in_factory, put_board }

with scenarios

// Commands on a few lots and boards, with so few numbers that they often meet.
type LotStep =
  | open(lot: LotIndex, first: Number, extra: Extra)
  | resize(lot: LotIndex, first: Number, extra: Extra)
  | close(lot: LotIndex)
  | by_serial(board: BoardIndex, serial: Number, is_killed: Bool)
  | by_lot(board: BoardIndex, lot: LotIndex, is_killed: Bool)

type LotIndex = Int where 0 <= it < 3
type Number = Int where 0 <= it < 6
type Extra = Int where 0 <= it < 4

// Board 0 has no slot to use, and board 1 has only a spare.
type BoardIndex = Int where 0 <= it < 6

// A model of lots, from their tickets' words. It shares nothing with the program.
data LotModel {
  lot_of: Map<Int, Int> = Map(),  // Each number that's in a lot, and which.
  closed: Set<Int> = Set(),
  number_of: Map<Int, Int> = Map(),  // Each board's.
  finished: Set<Int> = Set(),
}

fn LotModel.numbers_in(self, lot: Int) -> List<Int> {
  @lot_of.keys().filter(number => @lot_of.get(number) == lot)
}

fn LotModel.is_free(self, number: Int) -> Bool { not @number_of.values().has(number) }

// Returns the exit code of `program --serial`.
fn LotModel.program(edit self, board: Int, number: Int, is_killed: Bool) -> Int {
  if @number_of.get(board) is some(given) {
    if given != number { return 3 }
  } else {
    is_open = @lot_of.get(number) is some(lot) and not @closed.has(lot)
    if not @is_free(number) or not (is_open or @lot_of.is_empty()) { return 3 }
    @number_of[board] = number
  }

  if is_killed and not @finished.has(board) { return 137 }
  @finished.add(board)
  if board == 0 { 1 } else { 0 }
}

// Returns the step's exit code.
fn LotModel.apply(edit self, step: LotStep) -> Int {
  match step {
    :open(lot, first, extra) => {
      wanted = List.filled_by(extra + 1, offset => first + offset)
      if @numbers_in(lot) == wanted and not @closed.has(lot) { return 0 }
      if @numbers_in(lot) != [] or wanted.any(number => @lot_of.has(number)) { return 3 }
      for number in wanted { @lot_of[number] = lot }
      0
    }
    :resize(lot, first, extra) => {
      wanted = List.filled_by(extra + 1, offset => first + offset)
      had = @numbers_in(lot)
      if had == [] or @closed.has(lot) { return 3 }
      if had.any(number => not @is_free(number) and not wanted.has(number)) { return 3 }
      if wanted.any(number => @lot_of.has(number) and not had.has(number)) { return 3 }
      @lot_of.retain((_, holder) => holder != lot)
      for number in wanted { @lot_of[number] = lot }
      0
    }
    :close(lot) => {
      if @numbers_in(lot) == [] { return 3 }
      @closed.add(lot)
      0
    }
    :by_serial(board, serial, is_killed) => @program(board, serial, is_killed)
    :by_lot(board, lot, is_killed) => {
      lowest_free = @numbers_in(lot).filter(number => @is_free(number)).min()
      chosen = (@number_of.get(board) else lowest_free) else return 3
      if @lot_of.get(chosen) == lot { @program(board, chosen, is_killed) } else { 3 }
    }
  }
}

fn LotModel.lot_rows(self) -> List<Text> {
  var expected = List<Text>()
  for first in @lot_of.keys().sorted() {
    lot = @lot_of[first]
    numbers = @numbers_in(lot)
    if numbers[0] != first { continue }

    boards = @number_of.keys().filter(board => numbers.has(@number_of[board]))
    done = boards.filter(board => @finished.has(board))
    state = if @closed.has(lot) { "closed" } else { "open" }
    unused = numbers.count(number => @is_free(number))
    expected.push(
      "L{lot},{first},{numbers[numbers.size - 1]},{state},{unused},{boards.size - done.size},"
        + "{done.count(b => b != 0)},{done.count(b => b == 0)},{done.count(b => b == 1)}"
    )
  }

  expected
}

fn command_for(step: LotStep) -> Text {
  command = match step {
    :open(lot, first, extra) => open_lot("L{lot}", u64(first), u64(first + extra))
    :resize(lot, first, extra) => resize_lot("L{lot}", u64(first), u64(first + extra))
    :close(lot) => "close-lot r L{lot}"
    :by_serial(board, serial, _) => program("{board}", u64(serial), 1)
    :by_lot(board, lot, _) => draw("{board}", "L{lot}")
  }

  if step is :by_serial(_, _, true) | :by_lot(_, _, true) {
    "{command} --kill-after 0"
  } else {
    command
  }
}

test "any history of lots, draws and kills matches a model" (steps: [LotStep; 24]) {
  set_time_limit(120s)
  in_factory(() => {
    for board in 2..6 { put_board("{board}") }
    put_board("0", memory_of([Slot { is_cancelled: true }; 4]))
    put_board("1", memory_of([Slot { is_cancelled: true }]))

    var model = LotModel {}
    for step in steps {
      before = bytes_of("r")
      exit_code = run_command(command_for(step)).exit_code
      expect exit_code == model.apply(step)
      if exit_code == 3 { expect bytes_of("r") == before }
      expect rows("lots r") == model.lot_rows()
    }

    expect serials() == model.number_of.values().map(number => u64(number))
    for lot in 0..3 {
      numbers = model.numbers_in(lot)
      if numbers == [] { continue }
      expect rows("list r --lot L{lot}")
        == rows().filter(row => numbers.any(number => row.starts_with("{number},")))
    }
  })
}
