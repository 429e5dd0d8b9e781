// Takes a board through the three stages: save the intention, burn, and confirm.
//
// The board is locked throughout, and the register only while it's changed, so stations that share
// a register can burn at the same time.
import io
import ./board { Board, Programmer }
import ./job { Job }
import ./layout { ChipId, Image }
import ./lots { LotName, LotRange, lot_over }
import ./memory { Memory, Record, Serial }
import ./plan { Decision }
import ./register {
  Entry, Refusal, Register, Verdict, accounts_for, holds_whole_serial, is_asked_for, is_recoverable,
  is_resized, may_be_given, no_board_leaves_its_lot, ranges_are_unchanged, stays_recoverable,
}
import ./register_file { NotARegister }
import ./shared_file

part station/specs, station/proofs

pub data Outcome { decision: Decision, record: Record }

// `record` and `entry.record` differ only for a board that has its reject mark already, and then
// only in the calibration. Its entry keeps the old one and nothing is burned, but the operator is
// told which record it can't take.
data Intention {
  record: Record,  // What the job asked for.
  entry: Entry,    // The board's entry, as the run saved it.
}

// The register no longer has a run's intention, though the board may now hold its serial number.
pub data Unconfirmed { name: Text, serial: Serial }

pub Unconfirmed is Shown {
  fn text(self) -> LogLine {
    "the register {@name} was swapped or lost during the work on this board, which was given serial {u64(@serial)}"
  }
}

// Runs `program` or `recover`.
pub fn carry_out(
  register_path: Path,
  board_path: Path,
  job: Job,
  programmer: Programmer,
) -> Outcome {
  // Until the board is locked, another station may still save a newer intention for it.
  claim before register_file.decode(_) { board.open returned _ }

  // The claims of `finish` are about this job and this register.
  claim before finish(path, _, passed) { path == register_path and passed == job }

  // Neither of `program`'s saves changes the calibration that the register has for any board.
  claim before register_file.encode(saved) { job is not :program(_) or keeps_calibrations(saved) }

  var held = board.open(board_path, programmer)
  outcome = finish(register_path, edit held, job) catch Refusal(refusal) {
    board.check_name(board_path, held.image)
    fail refusal
  }

  board.check_name(board_path, held.image)
  outcome
}

// Takes a locked board through the three stages. The claims follow them, and end with the answer.
fn finish(register_path: Path, edit held: Board, job: Job) -> Outcome {
  // The intention. No bit is set until the register has accepted this job for this chip, and has
  // been saved.
  claim before Board.burn(burned, _) {
    any save_intention(path, image, saved) returned _ {
      path == register_path and image.chip == burned.image.chip and saved == job
    }
  }

  // So a board that's refused hasn't been touched.
  claim if fails Refusal(_) { Board.burn never called }

  // A board that holds a whole serial number gets no bit from a register that didn't list it.
  claim before Board.burn(_, _) {
    not holds_whole_serial(old held.image.memory) or was_listed(old held.image.chip)
  }

  // The burn. No bit is set before the bits that the plan builds on are on the disk.
  claim before Board.burn(_, _) { Board.settle returned _ }

  // Every burn is the plan's next step towards the record that was saved, so the plan's rules hold
  // of the board.
  claim before Board.burn(burned, target) {
    every save_intention returned saved {
      plan.next_step(burned.image.memory, saved.record) == target
    }
  }

  // Whatever the register says, a board that presents an identity is rejected only if this very
  // command allows that.
  claim before Board.burn(burned, target) {
    not target.is_rejected
      or job is :recover(_, true)
      or (old held.image.memory.identity() is none and burned.image.memory.identity() is none)
  }

  // The confirmation. The register hears of the end only once the board's bits are on the disk.
  claim before save_result(_, _, _) { Board.settle returned _ and Board.burn never failed }

  // It's told only of bits that were read from the board.
  claim before save_result(_, image, _) {
    image == old held.image or any Board.burn(burned, _) returned _ { burned.image == image }
  }

  // And only if it still has the entry that this run saved.
  claim before save_result(_, _, intended) {
    last save_intention returned saved and saved.entry == intended
  }

  // The answer. A run succeeds only if the board presents the record or is rejected, and the
  // register has been saved with that.
  claim if succeeds {
    (held.image.memory.is_rejected or held.image.memory.identity()?.record == result.record)
      and any save_result(path, image, _) returned _ {
        path == register_path and image == held.image
      }
  }

  // The operator is told of the record that was burned, and of the decision that it came from.
  claim if succeeds {
    last save_intention returned saved
      and result.record == saved.record
      and result.decision == plan.decide(old held.image.memory, saved.record)
  }

  Intention { record, entry } = save_intention(register_path, held.image, job)
  decision = plan.decide(held.image.memory, record)

  held.settle()
  while plan.next_step(held.image.memory, record) is some(target) {
    invariant decision is :reject or plan.decide(held.image.memory, record) is not :reject
    invariant decision is not :reject
      or held.image.memory.is_rejected
      or held.image == old held.image

    proof plan.kill_never_costs_a_slot(held.image.memory, record, target)
    held.burn(target)
  }

  save_result(register_path, held.image, entry)
  Outcome { decision, record }
}

// A number is drawn and saved in one turn at the register, so no other station can draw it too.
fn save_intention(register_path: Path, image: Image, job: Job) -> Intention {
  // Which record. It's the one that was asked for. A number that's drawn, or an intention that's
  // taken up again, comes from the register as it was read for this very save.
  claim if succeeds {
    last register_file.decode(_) returned some(was)
      and is_asked_for(was, image.chip, job, result.record)
  }

  // A new board's number is one that the lots allow.
  claim before register_file.encode(saved) {
    last register_file.decode(_) returned some(was)
      and saved.serial_of(image.chip) is some(serial)
      and (was.entries.has(image.chip) or may_be_given(was, serial))
  }

  // What's never saved. No intention would have a later run burn another register's board.
  claim before register_file.encode(_) {
    not holds_whole_serial(image.memory) or was_listed(image.chip)
  }

  // Unless it's allowed, a board that presents an identity gets no intention that it can't take.
  claim before register_file.encode(saved) {
    image.memory.identity() is none
      or job is :recover(_, true)
      or (saved.entries.get(image.chip) is some(entry)
        and plan.decide(image.memory, entry.record) is not :reject)
  }

  // `program` changes no calibration that the register has.
  claim before register_file.encode(saved) { job is not :program(_) or keeps_calibrations(saved) }

  // No other board's entry changes, and no serial number is freed.
  claim before register_file.encode(saved) { keeps_what_was_read(saved, image.chip) }

  // What's saved. It succeeds only if the register refused nothing, and the save is over.
  claim if succeeds {
    register_file.update returned _ and Register.intend never failed
  }

  // The register that's saved has this very record for the chip, unless the board is rejected, and
  // so won't be burned. The board can be recovered from it.
  claim if succeeds {
    is_last_saved_in(register_path)
      and last register_file.encode(saved) returned _
      and saved.entries.get(image.chip) == result.entry
      and result.entry.record.serial == result.record.serial
      and is_recoverable(saved, image)
      and (image.memory.is_rejected or result.entry.record == result.record)
  }

  register_file.update(register_path, (edit register) => {
    record = register.intend(image, job)
    Intention { record, entry: register.entries[image.chip] }
  })
}

// Only the station that has a board changes its entry. So if that's no longer `intended`, this is
// another register, and is left as it is.
fn save_result(register_path: Path, image: Image, intended: Entry) {
  // Nothing is saved in a register that lacks the run's intention.
  claim before register_file.encode(_) {
    last register_file.decode(_) returned some(was) and was.entries.get(image.chip) == intended
  }

  // No calibration changes.
  claim before register_file.encode(saved) { keeps_calibrations(saved) }

  // No other board's entry changes, and no serial number is freed.
  claim before register_file.encode(saved) { keeps_what_was_read(saved, image.chip) }

  // It succeeds only if the register took the board as finished, and the save is over.
  claim if succeeds {
    register_file.update returned _ and Register.confirm never failed
  }

  // By the register that's saved, this very board is good, or else is rejected and shows it.
  claim if succeeds {
    is_last_saved_in(register_path)
      and last register_file.encode(saved) returned _
      and match image.memory.identity() {
        some(shown) => saved.verdict(image) == :good(shown)
        none => image.memory.is_rejected and saved.entries.get(image.chip)?.status == :rejected
      }
  }

  unconfirmed = Unconfirmed { name: register_path.display(), serial: intended.record.serial }
  register_file.update(register_path, (edit register) => {
    if register.entries.get(image.chip) != intended { fail unconfirmed }
    register.confirm(image) catch _ {
      panic("a finished board fits the entry that it was burned for")
    }
  }) catch e {
    // The first three mean that the register with this run's intention has left its name. Whatever
    // takes its place may give the board's number out again, so the operator has to be told that.
    match e {
      NotARegister(_) => fail unconfirmed  // It was damaged, or replaced by something else.
      io.Error(cause) if cause.reason is :missing => fail unconfirmed  // It was moved away.
      shared_file.Fault(:moved_or_replaced(_)) => fail unconfirmed  // It left during this save.

      // Any other has its own remedy. After a refused lock or a full disk, for one, the intention
      // is still there, and repeating the command confirms the board.
      else => fail e
    }
  }
}

pub fn verify(register_path: Path, board_path: Path) -> Verdict {
  // No station can be at work on the board between the two reads.
  claim before register_file.load(_) { board.inspect returned _ }

  // The verdict is the register's, on the bits that were read.
  claim if succeeds {
    last register_file.load(_) returned register
      and any board.inspect(_) returned seen { result == register.verdict(seen.image) }
  }

  inspected = board.inspect(board_path)
  verdict = register_file.load(register_path).verdict(inspected.image)
  board.check_name(board_path, inspected.image)
  verdict
}

pub fn show(board_path: Path) -> Image {
  // What's shown is what was read under the board's lock.
  claim if succeeds {
    any board.inspect(_) returned seen { result == seen.image }
  }

  inspected = board.inspect(board_path)
  board.check_name(board_path, inspected.image)
  inspected.image
}

pub fn open_lot(register_path: Path, name: LotName, range: LotRange) {
  // No board's entry changes, and no lot's range.
  claim before register_file.encode(saved) { only_opens_or_closes_lots(saved) }

  // It succeeds only once the lot is saved.
  claim if succeeds {
    is_last_saved_in(register_path)
      and last register_file.encode(saved) returned _
      and saved.lots.all.has(lot_over(name, range))
  }

  register_file.update(register_path, (edit register) => register.open_lot(name, range))
}

// The boards are checked and the range is changed in one turn at the register, so no station can
// draw a number in between.
pub fn resize_lot(register_path: Path, name: LotName, range: LotRange) {
  // By the register that was read for this very save, no board changes or leaves its lot.
  claim before register_file.encode(saved) {
    last register_file.decode(_) returned some(was)
      and identical(saved.entries, was.entries)
      and no_board_leaves_its_lot(was, saved)
      and is_resized(was, saved, lot_over(name, range))
  }

  // It succeeds only once the lot is saved.
  claim if succeeds {
    is_last_saved_in(register_path)
      and last register_file.encode(saved) returned _
      and saved.lots.all.has(lot_over(name, range))
  }

  register_file.update(register_path, (edit register) => register.resize_lot(name, range))
}

pub fn close_lot(register_path: Path, name: LotName) {
  // No board's entry changes, and no lot's range.
  claim before register_file.encode(saved) { only_opens_or_closes_lots(saved) }

  // It succeeds only once the lot is saved.
  claim if succeeds {
    is_last_saved_in(register_path)
      and last register_file.encode(saved) returned _
      and saved.lots.named(name)?.is_closed == true
  }

  register_file.update(register_path, (edit register) => register.close_lot(name))
}
