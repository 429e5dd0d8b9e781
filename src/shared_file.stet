// Lets stations take turns at changing a file that's replaced whole at each save.
//
// The turn is a lock on the file itself. `io.update` locks a hidden file, which anyone may remove,
// and goes on without the lock if the system refuses it. Nor does a save just rename its file into
// place, since that would destroy whatever an outsider had moved there. So a save:
// 1. creates a draft under a hidden name, and locks, writes and syncs it,
// 2. renames it to a reserved name, which no other save uses or removes,
// 3. exchanges it with the file, and exchanges them back unless what came out is what was read,
// 4. removes the old file, syncs the folder, and checks that the path leads to the new one.
import io
import ./place { Place }

// The messages say "swapped" of what an outsider did, and never of the station's own exchange.
pub type Fault =
  | no_lock(io.Error)
  | moved_or_replaced(shown_path: Text)
  | draft_removed(shown_path: Text)
  | set_aside(shown_path: Text, hidden_name: Text)  // An outsider's file couldn't be put back.

pub Fault is Shown {
  fn text(self) -> LogLine {
    match self {
      :no_lock(cause) => "{cause.path} can't be locked: {cause.reason}"
      :moved_or_replaced(shown_path) => "{shown_path} was moved or swapped during a save"
      :draft_removed(shown_path) => "{shown_path} had its hidden file removed during a save"
      :set_aside(shown_path, hidden_name) => "{shown_path} was swapped during a save. What was moved in may now be beside it, as {hidden_name}"
    }
  }
}

// A file that no other station can change until this is dropped, and what it held.
pub type Turn { file: io.File, pub readonly contents: List<u8> }

// Waits for a turn at the file. Returns none at once if that doesn't begin with `magic`, since it
// may be a board, which this very station has locked.
pub fn take_turn(path: Path, magic: [u8]) -> Turn? {
  // The name is looked up after the wait, and not before it.
  claim before io.File.read_all(_, _) {
    last leads_to(path, _) returned true and after io.File.lock returned _ { leads_to called }
  }

  loop {
    file = io.open_to_write(path, create: false)
    if file.read_exact(0, magic.size) != magic { return none }
    lock(file)

    // The station that had the lock has usually put a new file in this one's place.
    if leads_to(path, file) {
      contents = file.read_all()
      return Turn { file, contents }
    }
  }
}

// Returns once these contents are on the disk, and `path` has just been seen to lead to them.
pub fn Turn.save(take self, path: Path, take contents: List<u8>) {
  claim before io.File.write_at(_, at, written) { at == 0 and written == contents }
  claim if succeeds and contents != @contents { Turn.install_draft returned _ }

  // The new file is locked and on the disk before it has the name.
  claim before Turn.install_draft(_, _, _, _, _) {
    io.File.lock(shared: false) returned _
      and io.File.write_at returned _
      and after io.File.write_at returned _ { io.File.sync returned _ }
  }

  // Then the name is synced, and last of all it's looked up again.
  claim if succeeds {
    Place.sync returned _
      and (after Turn.install_draft returned _ { Place.sync returned _ })
      and after Place.sync returned _ {
        last Turn.check_name(checked, checked_path) returned _
          and checked_path == path
          and checked.contents == contents
      }
  }

  place = Place.of(path) catch e {
    // If the path no longer leads to the file, that's the reason to give.
    @check_name(path)
    fail e
  }

  saved = if contents == @contents { @keep(path) } else { @replace(path, place, contents) }
  place.sync()
  saved.check_name(path)
}

// Saves contents that the file has already. It's synced all the same, since whoever put it there
// may not have done that.
fn Turn.keep(take self, path: Path) -> Turn {
  @file.sync() catch io.Error { reason: :missing, .. } {
    fail Fault.moved_or_replaced(path.display())
  }

  self
}

// Returns the turn at the new file, which is locked so that no station builds on it while it may
// still be taken back.
fn Turn.replace(self, path: Path, place: Place, take contents: List<u8>) -> Turn {
  (file, first_name) = place.create_draft() catch e {
    // A draft copies the file's permissions, so :missing may be about either of the two.
    @check_name(path)
    if e.reason is :missing { fail Fault.draft_removed(path.display()) }
    fail e
  }

  draft = Turn { file, contents }
  reserved_name = draft.write_and_reserve(place, first_name) catch e {
    @abandon_draft(path, place, draft, first_name)
    fail e
  }

  @install_draft(path, place, draft, reserved_name) catch e {
    @abandon_draft(path, place, draft, reserved_name)
    fail e
  }

  draft
}

// Puts a draft's contents on the disk, and returns its reserved name.
fn Turn.write_and_reserve(self, place: Place, first_name: Str) -> Text {
  lock(@file)
  @file.write_at(0, @contents)
  @file.sync()
  place.reserve_name(first_name)
}

// Puts the draft in this file's place. No call can do that only if this file is still there, so the
// two are exchanged, and are exchanged back if what came out is anything else.
fn Turn.install_draft(self, path: Path, place: Place, draft: Turn, reserved_name: Str) {
  // If the draft was removed, another save may have used its first name, and that was renamed.
  if not draft.is_same_file(place.stat(reserved_name)) { fail Fault.draft_removed(path.display()) }

  // On a disk that can't exchange files, this is the last chance to notice an outsider.
  @check_name(path)
  if not place.exchange(reserved_name) { return place.overwrite(reserved_name) }

  if not @is_unchanged(place.stat(reserved_name)) {
    _ = place.exchange(reserved_name)
    place.sync()
    fail Fault.moved_or_replaced(path.display())
  }

  place.remove(reserved_name)
}

// Cleans up after a step that failed, going by what has the draft's hidden name now. It fails if
// that shows a better reason to give than the step's own.
fn Turn.abandon_draft(self, path: Path, place: Place, draft: Turn, hidden_name: Str) {
  // If nothing has, someone removed the file, and the step's "no such file" would mislead.
  found = place.stat(hidden_name) else fail Fault.draft_removed(path.display())

  // The draft never took the file's place, or was exchanged back, so nothing needs it. The step may
  // have failed only because the file had been moved away.
  if draft.is_same_file(found) {
    place.remove(hidden_name)
    @check_name(path)
    return
  }

  // The exchange was made, and what came out is the file that was read. It's left there, since it
  // may have been copied over, or the step that failed was its removal.
  if @is_same_file(found) { return }

  // It isn't this station's. It may be an outsider's only copy, which the exchange took out and
  // couldn't put back, so it's kept, and the operator is told where.
  fail Fault.set_aside(path.display(), hidden_name)
}

// Fails unless `path` leads to this very file, with the same contents.
fn Turn.check_name(self, path: Path) {
  if not @is_unchanged(io.stat(path)) { fail Fault.moved_or_replaced(path.display()) }
}

fn Turn.is_same_file(self, found: io.Stat?) -> Bool {
  found is some(stat) and stat.is_same_file(@file.stat())
}

// The bytes are compared too, since a file that has been copied over is still the same file.
fn Turn.is_unchanged(self, found: io.Stat?) -> Bool {
  if not @is_same_file(found) or found?.size != @contents.size { return false }

  var at = 0
  for chunk in @contents.chunks(1 << 16) {
    if @file.read_exact(at, chunk.size) != chunk { return false }
    at += chunk.size
  }

  true
}

// Waits for the lock. The system's own reason for refusing one doesn't say what was refused.
pub fn lock(file: io.File, shared: Bool = false) {
  file.lock(shared: shared) catch cause { fail Fault.no_lock(cause) }
}

fn leads_to(path: Path, file: io.File) -> Bool {
  io.stat(path) is some(found) and found.is_same_file(file.stat())
}
