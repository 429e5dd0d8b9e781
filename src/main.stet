// The station's command line and exit codes.
import cli
import io
import ./board
import ./register_file
import ./report

// Writes scooter identities to simulated write-once memory.
type Command =
  | blank(board: cli.File)    // make a blank board
  | show(board: cli.File)     // print a board's slots and the identity that it presents
  | init(register: cli.File)  // make an empty production register
  | list(register: cli.File)  // print the register as CSV

Command is cli.Cli

// A wrong command line exits with 2.
table Exit | code: u8 {
  done     | 0
  trouble  | 4
}

fn run(command: Command) -> Exit {
  match command {
    :blank(file) => Console.print("chip: {report.chip_text(board.create(file.path()))}")
    :show(file) => Console.print(report.board_text(board.inspect(file.path())))
    :init(file) => register_file.create(file.path())
    :list(file) => Console.print(report.register_text(register_file.load(file.path())))
  }

  :done
}

fn main() -> u8 {
  command = cli.read<Command>("station") catch e { return cli.report(e) }
  exit = run(command) catch e { return io.report(Exit.trouble.code, "station: {e}") }
  exit.code
}
