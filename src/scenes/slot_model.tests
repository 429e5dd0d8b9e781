// Random histories of one board, against a model of its slots.
import server/scenarios { run_command }
import /src/memory { Slot }
import /src/samples { memory_of }
import ./commands { program, recalibrate, rows }
import ./factory { bit_count, bytes_of, in_factory, put_board }

with scenarios

// One run of the station, with a calibration from a few that overlap in every way.
type Attempt { verb: Verb, calibration: u8, kill_after: KillPoint? } where calibration <= 3

// `resume` is a recover with no calibration. The first attempt is always a program.
type Verb = program | recover | recover_or_reject | resume

// Kills fall around the start of the work, the calibration's own bits, and the end.
type KillPoint = Int where 0 <= it <= 2 or 63 <= it <= 67 or 126 <= it <= 130

// A model of one slot's bytes, from README.md's table. It shares nothing with the program.
fn model_record(calibration: u8) -> List<u8> {
  serial: List<u8> = [0, 0, 0, 0, 0, 0, 0x03, 0xe9]
  measured: List<u8> = [0, 0, 0, 0, 0, 0, 0, calibration]
  serial + serial.map(byte => ~byte) + measured + measured.map(byte => ~byte) + [1, 0]
}

fn model_slot(file: [u8], index: Int) -> [u8] { file[16 + 34 * index..50 + 34 * index] }

// The first slot in which no bit would have to be cleared, unless the board is rejected.
fn model_choice(file: [u8], wanted: [u8]) -> Int? {
  if file[152] != 0 { return none }
  for index in 0..4 {
    slot = model_slot(file, index)
    if every at in 0..34 { (slot[at] | wanted[at]) == wanted[at] } { return index }
  }

  none
}

// Whether the first slot that isn't cancelled has a whole record, on a board that isn't rejected.
fn model_presents(file: [u8]) -> Bool {
  for index in 0..4 {
    slot = model_slot(file, index)
    if slot[33] == 0 { return file[152] == 0 and slot == model_record(slot[23]) }
  }

  false
}

test "any history of kills and calibrations matches a model" (attempts: [Attempt; 7]) {
  in_factory(() => {
    // Few histories use up a blank board's spares, so each is also tried on a board with none.
    put_board("a", memory_of(List.filled(each(0, 3), Slot { is_cancelled: true })))

    var calibration: u8 = 0
    for number, attempt in attempts {
      verb: Verb = if number == 0 { :program } else { attempt.verb }
      asked = if verb is :resume { calibration } else { attempt.calibration }
      command = match verb {
        :program => program("a", 1001, asked)
        :recover => recalibrate("a", asked)
        :recover_or_reject => "{recalibrate("a", asked)} --allow-reject"
        :resume => "recover r a"
      }

      before = bytes_of("a")
      register_before = bytes_of("r")
      bits_before = bit_count()
      wanted = model_record(asked)
      choice = model_choice(before, wanted)
      would_spoil = choice is none and model_presents(before)
      is_refused = match verb {
        :program => would_spoil or (number > 0 and asked != calibration and before[152] == 0)
        :recover | :resume => would_spoil
        :recover_or_reject => false
      }

      kill = if attempt.kill_after is some(n) { " --kill-after {n}" } else { "" }
      exit_code = run_command(command + kill).exit_code
      after = bytes_of("a")

      if is_refused {
        expect exit_code == 3 and after == before and bytes_of("r") == register_before
        continue
      }

      calibration = asked
      for at, byte in after { expect (before[at] & ~byte) == 0 }
      for spare in ((choice else -1) + 1)..4 {
        expect model_slot(after, spare) == model_slot(before, spare)
      }

      bits_set = bit_count() - bits_before
      if attempt.kill_after is some(n) and exit_code != 137 { expect bits_set < max(n, 1) }

      if exit_code == 137 {
        expect attempt.kill_after == bits_set and rows()[0].ends_with("pending,")
      } else if choice is some(index) {
        expect exit_code == 0 and model_slot(after, index) == wanted
        expect every earlier in 0..index { model_slot(after, earlier)[33] == 1 }
        expect rows()[0].ends_with("0{calibration},programmed,{index + 1}")
      } else {
        expect exit_code == 1 and after[152] == 1 and rows()[0].ends_with("rejected,")
      }
    }
  })
}
