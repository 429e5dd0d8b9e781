// Keeps the register in one file, which is replaced whole at each change.
//
// A log would be cheaper to add to, but its reader can't tell a torn last line from a damaged one,
// and to drop a damaged one would free a serial number that a board may hold.
import bytes
import crc
import file_details
import io
import ./register { Register }
import ./shared_file

pub data NotARegister { name: Text }

pub NotARegister is Shown {
  fn text(self) -> LogLine { "{@name} isn't a register, or is damaged" }
}

pub data HardLinked { name: Text }

pub HardLinked is Shown {
  fn text(self) -> LogLine {
    "{@name} has another hard link, which a save would leave behind. Use a symbolic link"
  }
}

const magic = "SCOOTREG"

fn encode(register: Register) -> List<u8> {
  body = bytes.encode(register)
  concat([magic, crc.crc32(0, body).be_bytes(), body])
}

fn decode(saved: [u8]) -> Register? {
  claim if result is not none {
    saved.size >= 12 and saved.be32(8) == crc.crc32(0, saved[12..])
  }

  rest = try saved.strip_prefix(magic)
  checksum = try rest.be32(0)
  body = rest[4..]
  if crc.crc32(0, body) == checksum { bytes.try_decode<Register>(body) } else { none }
}

pub proof fn register_reads_back(register: Register) { claim decode(encode(register)) == register }

pub fn create(path: Path) { io.save_new(path, encode(Register.new())) }

pub fn load(path: Path) -> Register {
  claim if succeeds { last decode(_) returned some(decoded) and result == decoded }

  decode(io.read(path)) else fail NotARegister { name: path.display() }
}

// A save replaces the file under one name. Any other would keep the old entries, and could give out
// the same serial numbers again.
fn check_single_name(path: Path) {
  metadata = file_details.metadata(path, follow: true) else fail io.error(path, :missing)
  if metadata.links > 1 { fail HardLinked { name: path.display() } }
}

// Returns `change`'s result, once the change is on the disk. Stations that share the file take
// turns here. A missing file isn't taken for an empty register, or a mistyped name would free every
// serial number.
pub fn update<T: Plain, E>(path: Path, change: readonly fn(edit Register) -> T fails E) -> T {
  // Nothing is read for a change until the system has granted a lock on the very file that's read.
  // That fails if it can't be had, and no other file's removal can undo it.
  claim before decode(decoded) {
    any io.File.lock(locked, shared: is_shared) returned _ {
      not is_shared
        and last io.File.read_all(file, _) returned bytes
        and file.name == path.display()
        and locked.name == file.name
        and bytes == decoded
    }
  }

  // The callers' claims name `decode` and `encode`, and this and the claim above tie those calls to
  // the file.
  claim if succeeds {
    last encode(_) returned encoded
      and last shared_file.Turn.save(_, saved_at, contents) returned _
      and saved_at == path
      and contents == encoded
  }

  turn = shared_file.take_turn(path, magic) else fail NotARegister { name: path.display() }
  var register = decode(turn.contents) else fail NotARegister { name: path.display() }
  check_single_name(path)
  answer = change(edit register)
  turn.save(path, encode(register))
  answer
}
