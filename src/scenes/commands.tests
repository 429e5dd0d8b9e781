// The station's command lines, and what the scenes expect of them.
import server/scenarios { CommandResult, run_command }

// The command that programs a board under the register r.
pub fn program(name: Str, serial: u64, calibration: u64) -> Text {
  "program r {name} --serial {serial} --calibration {calibration.hex(16)}"
}

// The command that programs a board from one of that register's lots.
pub fn draw(name: Str, lot: Str, calibration: u64 = 1) -> Text {
  "program r {name} --lot {lot} --calibration {calibration.hex(16)}"
}

// The command that gives a board in the register r a newer calibration.
pub fn recalibrate(name: Str, calibration: u64) -> Text {
  "recover r {name} --calibration {calibration.hex(16)}"
}

// The command that opens a lot in the register r.
pub fn open_lot(name: Str, first: u64, last: u64) -> Text {
  "open-lot r {name} --first {first} --last {last}"
}

// The command that gives one of that register's lots another range.
pub fn resize_lot(name: Str, first: u64, last: u64) -> Text {
  "resize-lot r {name} --first {first} --last {last}"
}

pub fn printed(line: Str, exit_code: Int = 0) -> CommandResult {
  CommandResult { exit_code, stdout: "{line}\n" }
}

pub fn stopped(exit_code: Int, message: Str) -> CommandResult {
  CommandResult { exit_code, stderr: "station: {message}\n" }
}

// The register's rows, or another report's, without the header.
pub fn rows(command: Str = "list r") -> List<Text> {
  run_command(command).stdout.lines()[1..].map(row => Text(row))
}

pub fn expect_done(commands: [Text]) {
  for command in commands { expect run_command(command).exit_code == 0 }
}

// Finishes the blank board a as serial 1001 in this slot, from 1 to 4, which is its calibration
// too.
pub fn finish_in(slot: Int) {
  expect_done([program("a", 1001, 1)])
  for later in 2..=slot { expect_done([recalibrate("a", u64(later))]) }
}
