// Takes a board through the three stages: save the intention, burn, and confirm.
//
// The board is locked throughout, and the register only while it's changed, so stations that share
// a register can burn at the same time.
import io
import ./board { Board, Programmer }
import ./layout { Image }
import ./memory { Calibration, Memory, Record }
import ./plan { Decision }
import ./register { Refusal, Register, Verdict, accounts_for }
import ./register_file

pub data Outcome { decision: Decision, record: Record }

pub fn program(
  register_path: Path,
  board_path: Path,
  record: Record,
  programmer: Programmer,
) -> Outcome {
  var held = board.open(board_path, programmer)
  finish(register_path, edit held, record)
}

// Finishes the saved intention, with the newer calibration in place of its own if there is one.
pub fn recover(
  register_path: Path,
  board_path: Path,
  newer: Calibration?,
  programmer: Programmer,
) -> Outcome {
  var held = board.open(board_path, programmer)
  register = register_file.load(register_path)
  intended = register.entries.get(held.image.chip)?.record else fail Refusal.no_intention
  record = Record { ..intended, calibration: newer else intended.calibration }
  finish(register_path, edit held, record)
}

pub fn verify(register_path: Path, board_path: Path) -> Verdict {
  inspected = board.inspect(board_path)
  register_file.load(register_path).verdict(inspected.image)
}

fn finish(register_path: Path, edit held: Board, record: Record) -> Outcome {
  // No bit is set until the register has accepted this record for this chip, and has been saved.
  claim before Board.burn(burned, _) {
    any save_intention(_, image, saved) returned _ {
      image.chip == burned.image.chip and saved == record
    }
  }

  // Every burn is the plan's next step.
  claim before Board.burn(burned, target) { plan.next_step(burned.image.memory, record) == target }

  // The register hears of the end only once the board's bits are on the disk.
  claim before save_result(_, _) { Board.settle returned _ and Board.burn never failed }
  claim if succeeds {
    (held.image.memory.is_rejected or held.image.memory.identity()?.record == record)
      and any save_result(_, image) returned _ { image == held.image }
  }

  save_intention(register_path, held.image, record)
  decision = plan.decide(held.image.memory, record)

  held.settle()
  while plan.next_step(held.image.memory, record) is some(target) { held.burn(target) }

  save_result(register_path, held.image)
  Outcome { decision, record }
}

fn save_intention(register_path: Path, image: Image, record: Record) {
  claim if succeeds { io.update returned _ and Register.intend never failed }

  register_file.update(register_path, (edit register) => register.intend(image, record))
}

fn save_result(register_path: Path, image: Image) {
  claim if succeeds { io.update returned _ and Register.confirm never failed }

  register_file.update(register_path, (edit register) => register.confirm(image))
}

// `Register.intend` establishes the first two conditions, and this shows that burning keeps them.
// So `no_serial_is_valid_on_two_boards` applies wherever a station is killed.
pub proof fn register_accounts_for_a_killed_board(
  register: Register,
  image: Image,
  record: Record,
  torn: Memory,
) {
  require accounts_for(register, image), register.serial_of(image.chip) == record.serial
  require plan.is_torn_step(image.memory, record, torn)

  claim accounts_for(register, Image { chip: image.chip, memory: torn })

  plan.kill_never_presents_a_wrong_record(image.memory, record, torn)
}
