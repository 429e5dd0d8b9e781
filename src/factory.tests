// A simulated factory, for the tests that run the real main.
import server/scenarios { CommandResult, read_file_bytes, run_command, write_file }
import ./layout { ChipId, Image }
import ./memory { Memory }

// Puts a board with this memory in a file. Its chip's number is the file's one letter, in ASCII.
pub fn put_board(name: Str, memory: Memory = Memory {}) {
  write_file(name, layout.encode(Image { chip: ChipId(u64(name[0])), memory }))
}

pub fn bytes_of(name: Str) -> List<u8> { read_file_bytes(name) else panic("{name} is missing") }

pub fn memory_in(name: Str) -> Memory {
  (layout.decode(bytes_of(name)) else panic("{name} isn't a board")).memory
}

pub fn printed(line: Str, exit_code: Int = 0) -> CommandResult {
  CommandResult { exit_code, stdout: "{line}\n" }
}

pub fn stopped(exit_code: Int, message: Str) -> CommandResult {
  CommandResult { exit_code, stderr: "station: {message}\n" }
}

// The command that programs a board under the register r.
pub fn program(name: Str, serial: u64, calibration: u64) -> Text {
  "program r {name} --serial {serial} --calibration {calibration.hex(16)}"
}

// The command that programs a board from one of that register's lots.
pub fn draw(name: Str, lot: Str, calibration: u64 = 1) -> Text {
  "program r {name} --lot {lot} --calibration {calibration.hex(16)}"
}

// The command that gives a board in the register r a newer calibration.
pub fn recalibrate(name: Str, calibration: u64) -> Text {
  "recover r {name} --calibration {calibration.hex(16)}"
}

// The command that opens a lot in the register r.
pub fn open_lot(name: Str, first: u64, last: u64) -> Text {
  "open-lot r {name} --first {first} --last {last}"
}

// The command that gives one of that register's lots another range.
pub fn resize_lot(name: Str, first: u64, last: u64) -> Text {
  "resize-lot r {name} --first {first} --last {last}"
}

// The register's rows, or another report's, without the header.
pub fn rows(command: Str = "list r") -> List<Text> {
  run_command(command).stdout.lines()[1..].map(row => Text(row))
}
