// Lets stations take turns at changing a file that's replaced whole at each save.
//
// The turn is a lock on the file itself. `io.update` locks a hidden file, which anyone may remove,
// and goes on without the lock if the system refuses it.
import file_details
import io

pub type Fault = no_lock(io.Error)

pub Fault is Shown {
  fn text(self) -> LogLine {
    match self {
      :no_lock(cause) => "{cause.path} can't be locked: {cause.reason}"
    }
  }
}

// A file that no other station can change until this is dropped, and what it held.
pub type Turn { file: io.File, pub readonly contents: List<u8> }

// Waits for a turn at the file. Returns none at once if that doesn't begin with `magic`, since it
// may be a board, which this very station has locked.
pub fn take_turn(path: Path, magic: [u8]) -> Turn? {
  // The name is looked up after the wait, and not before it.
  claim before io.File.read_all(_, _) {
    last leads_to(path, _) returned true and after io.File.lock returned _ { leads_to called }
  }

  loop {
    file = io.open_to_write(path, create: false)
    if file.read_exact(0, magic.size) != magic { return none }
    lock(file)

    // The station that had the lock has usually put a new file in this one's place.
    if leads_to(path, file) {
      contents = file.read_all()
      return Turn { file, contents }
    }
  }
}

// Returns once the file has these contents on the disk.
pub fn Turn.save(take self, path: Path, contents: [u8]) {
  if contents != @contents { return io.save(path, contents) }

  // The station that saved them may have been killed before it synced their name.
  @file.sync()
  io.sync_parent(file_details.resolve_link(path))
}

// Waits for the lock. The system's own reason for refusing one doesn't say what was refused.
pub fn lock(file: io.File, shared: Bool = false) {
  file.lock(shared: shared) catch cause { fail Fault.no_lock(cause) }
}

fn leads_to(path: Path, file: io.File) -> Bool {
  io.stat(path) is some(found) and found.is_same_file(file.stat())
}
