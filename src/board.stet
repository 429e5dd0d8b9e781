// The simulated board: a file that stands for a controller's write-once memory.
import io
import ./layout { ChipId, Image, image_size }
import ./memory { Memory }

pub data NotABoard { name: Text }

pub NotABoard is Shown {
  fn text(self) -> LogLine { "{@name} isn't a board" }
}

// Makes a blank board, as the chip's maker would. It never replaces a file.
pub fn create(path: Path) -> ChipId {
  chip = ChipId(Random.bytes(8).be64(0) else panic("eight bytes were asked for"))
  io.save_new(path, layout.encode(Image { chip, memory: Memory {} }))
  chip
}

// Waits until no station is writing to the board, and reads it.
pub fn inspect(path: Path) -> Image {
  file = io.open(path)
  file.lock(shared: true)
  read_image(file)
}

fn read_image(file: io.File) -> Image {
  if file.size() != image_size { fail NotABoard { name: file.name } }
  layout.decode(file.read_all()) else fail NotABoard { name: file.name }
}
