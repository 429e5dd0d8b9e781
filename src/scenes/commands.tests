// The station's command lines, and what the scenes expect of them.
import tasks
import server/scenarios { CommandResult, main_host, run_command }
import ./factory { bytes_of, snapshot }

// The command that programs a board under the register r.
pub fn program(name: Str, serial: u64, calibration: u64) -> Text {
  "program r {name} --serial {serial} --calibration {calibration.hex(16)}"
}

// The command that programs a board from one of that register's lots.
pub fn draw(name: Str, lot: Str, calibration: u64 = 1) -> Text {
  "program r {name} --lot {lot} --calibration {calibration.hex(16)}"
}

// The command that gives a board in the register r a newer calibration.
pub fn recalibrate(name: Str, calibration: u64) -> Text {
  "recover r {name} --calibration {calibration.hex(16)}"
}

// The command that opens a lot in the register r.
pub fn open_lot(name: Str, first: u64, last: u64) -> Text {
  "open-lot r {name} --first {first} --last {last}"
}

// The command that gives one of that register's lots another range.
pub fn resize_lot(name: Str, first: u64, last: u64) -> Text {
  "resize-lot r {name} --first {first} --last {last}"
}

pub const malformed_names = ["-a", "-1", "-", "''", "a_b", "a,b", "'a b'", "é", "a.b"]

pub const malformed_ranges = [
  "--first 2 --last 1",
  "--first 1",
  "--last 1",
  "--first -1 --last 1",
  "--first 0 --last 18446744073709551616",
  "--first 1 --first 1 --last 2",
]

pub const lots_header = "lot,first,last,state,unused,pending,programmed,rejected,on_spare"

pub fn printed(line: Str, exit_code: Int = 0) -> CommandResult {
  CommandResult { exit_code, stdout: "{line}\n" }
}

pub fn stopped(exit_code: Int, message: Str) -> CommandResult {
  CommandResult { exit_code, stderr: "station: {message}\n" }
}

// The answer for a blank board that's given this number, and calibration 1.
pub fn completed(serial: u64) -> CommandResult {
  printed("complete slot 1: serial {serial}, calibration 0000000000000001")
}

// The register's rows, or another report's, without the header.
pub fn rows(command: Str = "list r") -> List<Text> {
  run_command(command).stdout.lines()[1..].map(row => Text(row))
}

// The serial numbers in the list, in its order.
pub fn serials() -> List<u64> {
  rows().map(row => row.cut(',').0.to_u64() else panic("a row begins with a number"))
}

pub fn expect_done(commands: [Text]) {
  for command in commands { expect run_command(command).exit_code == 0 }
}

// Kills the command once it has set this many bits, which it has to reach.
pub fn kill_after(bits: Int, command: Str) {
  expect run_command("{command} --kill-after {bits}") == CommandResult { exit_code: 137 }
}

// The command ends like this, and changes no file.
pub fn expect_no_change(command: Str, ended: CommandResult) {
  before = snapshot()
  expect run_command(command) == ended
  expect snapshot() == before
}

pub fn expect_refused(command: Str, message: Str) { expect_no_change(command, stopped(3, message)) }

// Runs a command under faults, and checks that board a loses no bit.
pub fn interrupt(command: Str) -> Int {
  before = bytes_of("a")
  exit_code = simulate(() => run_command(command)).exit_code
  for at, byte in bytes_of("a") { expect (before[at] & ~byte) == 0 }
  exit_code
}

// Runs a command while an outsider works on the same machine. The outsider has a second's start.
pub fn run_beside(command: Str, outsider: fn()) -> CommandResult {
  (_, ended) = tasks.all(
    () => main_host().run_function(outsider),
    () => {
      _ = tasks.sleep(1s)
      run_command(command)
    },
  )

  ended
}

// Runs a command that sets a bit each second, and changes the files once it has set this many.
pub fn change_during_burn(command: Str, bits: Int, change: fn()) -> CommandResult {
  run_beside("{command} --pulse 1s", () => {
    _ = tasks.sleep(1s + 1s * bits + 500ms)
    change()
  })
}

// Finishes the blank board a as serial 1001 in this slot, from 1 to 4, which is its calibration
// too.
pub fn finish_in(slot: Int) {
  expect_done([program("a", 1001, 1)])
  for later in 2..=slot { expect_done([recalibrate("a", u64(later))]) }
}

// The refusals that the scenes of several subjects expect.
pub const taken_by_a = "that serial number belongs to chip 0000000000000061"
pub const contradicted = "this board's bits contradict the register's entry for its chip"
pub const begun_elsewhere = "this board isn't in the register, and was begun under another register"

pub const rejected_elsewhere =
  "this board has an identity or a reject mark, but isn't in the register"

pub fn other_calibration(given: u64) -> Text {
  "this board was given calibration {given.hex(16)}, which only recover --calibration changes"
}

pub fn no_spare(presented: u64) -> Text {
  "this board presents calibration {presented.hex(16)}, and no spare is left for the new one. "
    + "To reject it, use recover with --allow-reject"
}

pub fn left_out(serial: u64, lot: Str) -> Text {
  "that range leaves out serial {serial}, which a board in lot {lot} was given"
}
