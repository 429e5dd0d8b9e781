// A file's name in its folder, and the hidden names beside it that a save goes through.
//
// This uses the ports beneath `io`, whose own calls would need limits that let the station edit any
// folder. The limits for a file cover the names of its drafts too, which the runtime picks.
import file_details
import io
import system { Disk, Fs, OpenFile, raw_name_bytes }
import unix { FileControl, FileInfo }

pub type Place { path: Path, folder: OpenFile, name: List<u8> }

// If `given` is a symbolic link, this is the place that it leads to.
pub fn Place.of(given: Path) -> Place {
  path = file_details.resolve_link(given)
  name = path.name() else fail io.error(path, :is_folder)
  match Disk.open_to_change(:path(path)) {
    :ok(folder) => Place { path, folder, name: name.bytes }
    :failed(reason) => fail io.error(path, reason)
  }
}

// Returns an empty file that has this one's permissions, and its name. Later saves use that name
// again, and remove what a kill has left there.
pub fn Place.create_draft(self) -> (io.File, Text) {
  handle = match Disk.draft(@folder, @name, :writable, none) {
    :ok(created) => created
    :failed(reason) => fail io.error(@path, reason)
  }

  hidden = match FileInfo.real_path_of(handle) {
    :ok(whole) => Text(whole.cut_last('/').1 else panic("a real path begins with a slash"))
    :failed(reason) => fail io.error(@path, reason)
  }

  (io.File.of(handle, @path.display()), hidden)
}

const draft_suffix = ".saving~"

// Gives the draft a name that no other save will use or remove, and returns that. The runtime's
// names are .NAME.HASH.saving~ and then .NAME.HASH-2.saving~, and its limits allow five digits.
pub fn Place.reserve_name(self, draft: Str) -> Text {
  (name, some(tag)) = draft.trim_suffix(draft_suffix).cut_last('.') else {
    panic("a draft's name has a hash")
  }

  loop {
    reserved = "{name}.{tag.cut('-').0}-{10_000 + Random.below(90_000)}{draft_suffix}"
    if @stat(reserved) is none {
      @rename(draft, raw_name_bytes(reserved))
      return reserved
    }
  }
}

// A symbolic link isn't followed.
pub fn Place.stat(self, hidden: Str) -> io.Stat? {
  match Fs.stat_path(@folder.entry(raw_name_bytes(hidden))) {
    :ok(stat) => stat
    :failed(:missing) => none
    :failed(reason) => fail io.error(@path, reason)
  }
}

// Swaps the file with the hidden one in one step, or returns false if the disk can't do that. Both
// have to exist.
pub fn Place.swap(self, hidden: Str) -> Bool {
  match FileControl.swap_in(@folder, raw_name_bytes(hidden), @folder, @name) {
    :done => true
    :unsupported => false
    :failed(reason) => fail io.error(@path, reason)
  }
}

// Gives the hidden file this name, whatever has it now.
pub fn Place.overwrite(self, hidden: Str) { @rename(hidden, @name) }

pub fn Place.remove(self, hidden: Str) {
  if FileControl.remove_in(@folder, raw_name_bytes(hidden)) is :failed(reason)
      and reason is not :missing {
    fail io.error(@path, reason)
  }
}

// No change to a name is sure to outlast a power cut until this returns.
pub fn Place.sync(self) { io.sync_parent(@path) }

fn Place.rename(self, hidden: Str, to: [u8]) {
  if Fs.rename(@folder.entry(raw_name_bytes(hidden)), @folder.entry(to)) is :failed(reason) {
    fail io.error(@path, reason)
  }
}
