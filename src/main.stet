// The station's command line and exit codes.
import cli
import codec
import io
import system
import ./board { Programmer }
import ./job { Job, Numbering, Order }
import ./lots { LotName, LotRange }
import ./memory { Calibration, Serial }
import ./register { Refusal }
import ./register_file
import ./report
import ./station { Outcome }

// No command can write to a board in any way but one, which can't clear a bit.
claim never uses files except [
  files.read,
  io.save_new,
  io.open_to_write,
  io.File.lock,
  io.File.sync,
  board.set_bits,
  register_file.update,
]

// Nor can a new command get round the claims of the functions that burn and save.
claim never uses board.set_bits except [board.Board.burn, board.Board.settle]
claim never uses board.Board.burn except [station.finish]

claim never uses register_file.update except [
  station.save_intention,
  station.save_result,
  station.open_lot,
  station.resize_lot,
  station.close_lot,
]

// Writes scooter identities to simulated write-once memory.
type Command =
  | blank(board: cli.File)  // make a blank board
  | show(board: cli.File)  // print a board's slots and the identity that it presents
  | init(register: cli.File)  // make an empty production register
  | list(register: cli.File, Listing)  // print the register as CSV
  | lots(register: cli.File)  // print each lot's counts as CSV
  | open_lot(register: cli.File, name: LotName, LotRange)  // open a lot of serial numbers
  | resize_lot(register: cli.File, name: LotName, LotRange)  // change an open lot's range
  | close_lot(register: cli.File, name: LotName)  // stop a lot taking new boards, for good
  | program(register: cli.File, board: cli.File, Program)  // give a board an identity
  | recover(register: cli.File, board: cli.File, Recover)  // finish a board after a kill
  // check that a board is finished as the register says
  | verify(register: cli.File, board: cli.File)

data Listing {
  lot: LotName?,  // print just this lot's boards
}

data Program {
  serial: u64?,                    // the board's serial number
  lot: LotName?,                   // or the lot to draw one from
  calibration: CalibrationDigits,  // its calibration, as 16 hex digits
  pulse: Duration = 0s,            // how long each bit takes to set
  kill_after: Size?,               // die as if killed, after setting N bits
} where (serial is none) != (lot is none), "needs either --serial or --lot"

data Recover {
  calibration: CalibrationDigits?,  // a newer calibration than the one that was intended
  allow_reject: Bool,               // reject even a board that presents an identity
  pulse: Duration = 0s,             // how long each bit takes to set
  kill_after: Size?,                // die as if killed, after setting N bits
}

// Leading zeros can't be left out, so that a dropped digit is noticed before it's burned.
type CalibrationDigits = Text
  where it.size == 16 and it.bytes.all(digit => digit.to_digit(16) is not none),
    "needs 16 hex digits"

Command is cli.Cli
Listing is cli.Cli { lot as "--lot NAME" }

Program is cli.Cli {
  serial as "--serial N", lot as "--lot NAME", calibration as "--calibration HEX"
}

Recover is cli.Cli { calibration as "--calibration HEX" }

// A wrong command line exits with 2.
table Exit | code: u8 {
  done     | 0
  unfit    | 1
  refused  | 3
  trouble  | 4
}

fn calibration_of(digits: CalibrationDigits) -> Calibration {
  Calibration(codec.from_hex(digits)?.be64(0) else panic("16 hex digits are 8 bytes"))
}

fn numbering_of(options: Program) -> Numbering {
  if options.lot is some(name) { return :lot(name) }
  :serial(Serial(options.serial else panic("there's either a lot or a serial number")))
}

fn announce(outcome: Outcome) -> Exit {
  Console.print(report.outcome_text(outcome))
  if outcome.decision is :reject { :unfit } else { :done }
}

spec fn board_file(command: Command) -> cli.File? {
  match command {
    :show(file) | :verify(_, file) | :program(_, file, _) | :recover(_, file, _) => file
    :blank(_) | :init(_) | :list(_, _) | :lots(_) => none
    :open_lot(_, _, _) | :resize_lot(_, _, _) | :close_lot(_, _) => none
  }
}

fn run(command: Command) -> Exit {
  // An answer about a board, even a refusal, is about the one that its name has just led to.
  claim before Console.print(_) {
    if board_file(command) is some(file) { station.was_just_found_at(file.path()) }
  }

  claim if fails Refusal(_) and board_file(command) is some(file) {
    station.was_just_found_at(file.path())
  }

  // The station is given what the command line says.
  claim before station.carry_out(_, _, job, _) {
    match job {
      :program(order) => command is :program(_, _, options)
        and order.calibration == calibration_of(options.calibration)
        and match order.numbering {
          :serial(serial) => u64(serial) == options.serial
          :lot(name) => name == options.lot
        }
      :recover(newer, allow_reject) => command is :recover(_, _, options)
        and newer == options.calibration.map(digits => calibration_of(digits))
        and allow_reject == options.allow_reject
    }
  }

  match command {
    :blank(file) => Console.print("chip: {report.chip_text(board.create(file.path()))}")
    :show(file) => Console.print(report.board_text(station.show(file.path())))
    :init(file) => register_file.create(file.path())
    :list(file, options) => {
      register = register_file.load(file.path())
      Console.print(report.register_text(register, options.lot.map(name => register.lot(name))))
    }
    :lots(file) => Console.print(report.lots_text(register_file.load(file.path())))
    :open_lot(file, name, range) => {
      station.open_lot(file.path(), name, range)
      Console.print(report.range_text(name, range))
    }
    :resize_lot(file, name, range) => {
      station.resize_lot(file.path(), name, range)
      Console.print(report.range_text(name, range))
    }
    :close_lot(file, name) => {
      station.close_lot(file.path(), name)
      Console.print("lot {name}: closed")
    }
    :program(register, file, options) => {
      calibration = calibration_of(options.calibration)
      job = Job.program(Order { numbering: numbering_of(options), calibration })
      programmer = Programmer { pulse: options.pulse, kill_after: options.kill_after }
      return announce(station.carry_out(register.path(), file.path(), job, programmer))
    }
    :recover(register, file, options) => {
      newer = options.calibration.map(digits => calibration_of(digits))
      job = Job.recover(newer, options.allow_reject)
      programmer = Programmer { pulse: options.pulse, kill_after: options.kill_after }
      return announce(station.carry_out(register.path(), file.path(), job, programmer))
    }
    :verify(register, file) => {
      verdict = station.verify(register.path(), file.path())
      Console.print(report.verdict_text(verdict))
      if verdict is not :good(_) { return :unfit }
    }
  }

  :done
}

fn main() -> u8 {
  // With two serial numbers on one line, there's no safe guess at which to burn.
  command = cli.read<Command>("station", reject_repeats: true) catch e { return cli.report(e) }
  exit = run(command) catch e {
    if e is Refusal(refusal) {
      message = system.unquoted_line(report.refusal_text(refusal))
      return io.report(Exit.refused.code, "station: {message}")
    }

    return io.report(Exit.trouble.code, "station: {e}")
  }

  exit.code
}
