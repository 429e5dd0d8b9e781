// A file's name in its folder, and the hidden names beside it that a save goes through.
//
// This uses the ports beneath `io`, whose own calls would need limits that let the station edit any
// folder. The limits for a file cover the names of its drafts too, which the runtime picks.
import file_details
import io
import system { Disk, Fs, OpenFile, raw_name_bytes }
import unix { FileControl, FileInfo }

pub type Place {
  path: Path,
  folder: OpenFile,
  raw_name: List<u8>,  // The last part of `path`, as the ports take it.
}

// If `given` is a symbolic link, this is the place that it leads to.
pub fn Place.of(given: Path) -> Place {
  path = file_details.resolve_link(given)
  file_name = path.name() else fail io.error(path, :is_folder)
  match Disk.open_to_change(:path(path)) {
    :ok(folder) => Place { path, folder, raw_name: file_name.bytes }
    :failed(reason) => fail io.error(path, reason)
  }
}

// Returns an empty file that has this one's permissions, and its hidden name. Later saves use that
// name again, and remove what a kill has left there.
pub fn Place.create_draft(self) -> (io.File, Text) {
  handle = match Disk.draft(@folder, @raw_name, :writable, none) {
    :ok(created) => created
    :failed(reason) => fail io.error(@path, reason)
  }

  hidden_name = match FileInfo.real_path_of(handle) {
    :ok(whole) => Text(whole.cut_last('/').1 else panic("a real path begins with a slash"))
    :failed(reason) => fail io.error(@path, reason)
  }

  (io.File.of(handle, @path.display()), hidden_name)
}

const draft_suffix = ".saving~"

// Gives the draft a name that no other save will use or remove, and returns that. The runtime's
// names are .NAME.HASH.saving~ and then .NAME.HASH-2.saving~, and its limits allow five digits.
pub fn Place.reserve_name(self, draft_name: Str) -> Text {
  (stem, some(tag)) = draft_name.trim_suffix(draft_suffix).cut_last('.') else {
    panic("a draft's name has a hash")
  }

  loop {
    reserved_name = "{stem}.{tag.cut('-').0}-{10_000 + Random.below(90_000)}{draft_suffix}"
    if @stat(reserved_name) is none {
      @rename(draft_name, raw_name_bytes(reserved_name))
      return reserved_name
    }
  }
}

// A symbolic link isn't followed.
pub fn Place.stat(self, hidden_name: Str) -> io.Stat? {
  match Fs.stat_path(@folder.entry(raw_name_bytes(hidden_name))) {
    :ok(stat) => stat
    :failed(:missing) => none
    :failed(reason) => fail io.error(@path, reason)
  }
}

// Exchanges the file with the hidden one in one step, or returns false if the disk can't do that.
// Both have to exist.
pub fn Place.exchange(self, hidden_name: Str) -> Bool {
  match FileControl.swap_in(@folder, raw_name_bytes(hidden_name), @folder, @raw_name) {
    :done => true
    :unsupported => false
    :failed(reason) => fail io.error(@path, reason)
  }
}

// Gives the hidden file the place, whatever is there now.
pub fn Place.overwrite(self, hidden_name: Str) { @rename(hidden_name, @raw_name) }

pub fn Place.remove(self, hidden_name: Str) {
  if FileControl.remove_in(@folder, raw_name_bytes(hidden_name)) is :failed(reason)
      and reason is not :missing {
    fail io.error(@path, reason)
  }
}

// No change to a name is sure to outlast a power cut until this returns.
pub fn Place.sync(self) { io.sync_parent(@path) }

fn Place.rename(self, hidden_name: Str, raw_target: [u8]) {
  if Fs.rename(@folder.entry(raw_name_bytes(hidden_name)), @folder.entry(raw_target))
      is :failed(reason) {
    fail io.error(@path, reason)
  }
}
