// The simulated board: a file that stands for a controller's write-once memory.
import io
import tasks
import ./layout { ChipId, Image, image_size }
import ./memory { Memory }
import ./shared_file

// How the simulated programmer behaves. `pulse` is the time that a bit takes, and with `kill_after`
// the station dies once it has set that many.
pub data Programmer { pulse: Duration = 0s, kill_after: Size? = none }

// A board that this station has to itself until it's dropped. `image` is what it last read.
pub type Board {
  file: io.File,
  programmer: Programmer,
  bits_set: Size = 0,
  pub readonly image: Image,
}

// A board that no station can write to until this is dropped.
pub type Inspected { file: io.File, pub readonly image: Image }

pub type Fault =
  | not_a_board(name: Text)
  | swapped(name: Text)
  | wrong_read_back(name: Text)
  | gone(name: Text)
  | replaced(name: Text)

pub Fault is Shown {
  fn text(self) -> LogLine {
    match self {
      :not_a_board(name) => "{name} isn't a board"
      :swapped(name) => "{name} is no longer the board that was being programmed"
      :wrong_read_back(name) => "{name} doesn't read back as it was written"
      :gone(name) => "{name} was renamed or removed after it was opened"
      :replaced(name) => "{name} no longer leads to the board that was read"
    }
  }
}

// Makes a blank board, as the chip's maker would. It never replaces a file.
pub fn create(path: Path) -> ChipId {
  chip = ChipId(Random.bytes(8).be64(0) else panic("eight bytes were asked for"))
  io.save_new(path, layout.encode(Image { chip, memory: Memory {} }))
  chip
}

// Waits until no station is writing to the board, and reads it.
pub fn inspect(path: Path) -> Inspected {
  claim before read_image(_) { io.File.lock returned _ }
  claim if succeeds { was_last_read(result.image) }

  file = io.open(path)
  shared_file.lock(file, shared: true)
  image = read_image(file)
  Inspected { file, image }
}

// Waits until no other station has the board. The system frees the lock if this one is killed.
pub fn open(path: Path, programmer: Programmer = Programmer {}) -> Board {
  claim before read_image(_) { io.File.lock(shared: false) returned _ }
  claim if succeeds { was_last_read(result.image) }

  file = io.open_to_write(path, create: false)
  shared_file.lock(file)
  image = read_image(file)
  Board { file, programmer, image }
}

// An open file follows its board through a rename, so this looks the name up again. Call it with
// the board still locked, or another station's bits could make it seem to be another.
pub fn check_name(path: Path, known: Image) {
  stat = io.stat(path) else fail Fault.gone(path.display())

  // The size comes first, since reading a named pipe would wait.
  if stat.size != image_size or layout.decode(io.read(path, image_size)) != known {
    fail Fault.replaced(path.display())
  }
}

// Makes sure that the bits that read as set are on the disk, before anything relies on them. A sync
// isn't enough: if an earlier run's sync failed, Linux forgets that they still have to be written.
pub fn Board.settle(self) {
  claim before io.File.write_at(_, _, _) { was_just_seen(@image) }
  claim before set_bits(_, _, _, bits) {
    every byte in bits { byte == 0 }
  }

  // The whole board is written again, and then synced.
  claim if succeeds {
    (any set_bits(_, _, at, bits) returned _ { at == 0 and bits.size == image_size })
      and after set_bits(_, _, _, _) returned _ { io.File.sync returned _ }
  }

  set_bits(@file, @image, 0, List.filled(image_size, u8(0)))
  @file.sync()
}

// Sets the missing bits one at a time, as a real programmer does, and reads the board back.
pub fn Board.burn(edit self, target: Memory) {
  proved require target.covers(@image.memory)
  claim @image.chip == old @image.chip
  claim if succeeds { @image.memory == target and io.File.sync returned _ }

  // The step counts only if the whole board reads back as the target, once its bits are synced.
  claim if succeeds { was_last_read(@image) }
  claim before read_image(_) {
    after set_bits(_, _, _, _) returned _ { io.File.sync returned _ }
  }

  // A board that takes this one's place gets none of its bits.
  claim before io.File.write_at(_, _, _) { was_just_seen(old @image) }

  // No bit is set that the target doesn't have, so a kill leaves a `layout.is_torn_write`.
  claim before set_bits(_, _, at, bits) {
    wanted = layout.encode(Image { chip: old @image.chip, memory: target })
    bits.size == 1 and at < wanted.size and (bits[0] & ~wanted[at]) == 0
  }

  expected = Image { chip: @image.chip, memory: target }
  present = layout.encode(@image)
  for at, byte in layout.encode(expected) {
    for index in reverse 0..8 {
      bit = u8(1) << index
      if (byte & ~present[at] & bit) != 0 { @pulse(at, bit) }
    }
  }

  @file.sync()
  if read_image(@file) != expected { fail Fault.wrong_read_back(@file.name) }
  @image = expected
}

fn Board.pulse(edit self, at: Size, bit: u8) {
  @die_if_due()
  if @programmer.pulse > 0s { _ = tasks.sleep(@programmer.pulse) }
  set_bits(@file, @image, at, [bit])
  @bits_set += 1
  @die_if_due()
}

// Ends the program with no sync and no cleanup, and with the code that a shell gives for SIGKILL.
fn Board.die_if_due(self) {
  if @programmer.kill_after == @bits_set { tasks.quit(137) }
}

// The only write to a board. Like the hardware, it has no way to clear a bit. A lock doesn't stop
// another board being copied into the file, so it first checks that this is still the `known` one.
fn set_bits(file: io.File, known: Image, at: Size, bits: [u8]) {
  require at <= image_size - bits.size

  claim before io.File.write_at(_, _, _) { was_just_seen(known) }
  claim before io.File.write_at(_, start, written) {
    start == at and any io.File.read_exact(_, from, _) returned some(present) {
      from == 0
        and at + written.size <= present.size
        and every i in 0..written.size { (present[at + i] & ~written[i]) == 0 }
    }
  }

  // Nor does it set any bit but those that it's given.
  claim before io.File.write_at(_, _, written) {
    last io.File.read_exact(_, _, _) returned some(present)
      and written.size == bits.size
      and at + bits.size <= present.size
      and every i in 0..bits.size { written[i] == (present[at + i] | bits[i]) }
  }

  present = file.read_exact(0, image_size) else fail Fault.not_a_board(file.name)
  seen = layout.decode(present) else fail Fault.not_a_board(file.name)
  if seen.chip != known.chip or not seen.memory.covers(known.memory) {
    fail Fault.swapped(file.name)
  }

  file.write_at(at, List.filled_by(bits.size, i => present[at + i] | bits[i]))
}

// The latest look at the file showed this very chip, with every bit that it's known to have.
spec fn was_just_seen(known: Image) -> Bool {
  last io.File.read_exact(_, from, _) returned some(bytes)
    and from == 0
    and layout.decode(bytes) is some(seen)
    and seen.chip == known.chip
    and seen.memory.covers(known.memory)
}

spec fn was_last_read(image: Image) -> Bool {
  last io.File.read_all(_, _) returned bytes and layout.stands_for(bytes, image)
}

fn read_image(file: io.File) -> Image {
  if file.size() != image_size { fail Fault.not_a_board(file.name) }
  layout.decode(file.read_all()) else fail Fault.not_a_board(file.name)
}
