// A simulated factory, for the scenes: the tests that run the real main on a simulated machine.
import io
import server/scenarios { main_host, read_file_bytes, run_command, write_file }
import /src/layout { ChipId, Image }
import /src/main
import /src/memory { Memory }

// Starts with the blank boards a and b, and the empty register r.
pub fn in_factory(scene: fn()) {
  scenarios.run(main.main, autostart: false, () => {
    put_board("a")
    put_board("b")
    expect run_command("init r").exit_code == 0
    scene()
  })
}

// Puts a board with this memory in a file. Its chip's number is the file's one letter, in ASCII.
pub fn put_board(name: Str, memory: Memory = Memory {}) {
  write_file(name, layout.encode(Image { chip: ChipId(u64(name[0])), memory }))
}

pub fn bytes_of(name: Str) -> List<u8> { read_file_bytes(name) else panic("{name} is missing") }

pub fn memory_in(name: Str) -> Memory {
  (layout.decode(bytes_of(name)) else panic("{name} isn't a board")).memory
}

// The name and bytes of every file in the factory.
pub data Snapshot { files: Map<Text, List<u8>> }

pub fn snapshot() -> Snapshot {
  Snapshot { files: Map.of(file_names(), name => (name, bytes_of(name))) }
}

// Puts the files back as they were, and removes any others.
pub fn restore(saved: Snapshot) {
  for name in file_names() { remove(name) }
  for name, bytes in saved.files { write_file(name, bytes) }
}

// Unlike the scenarios' own `remove_file`, this can remove a symbolic link.
pub fn remove(name: Str) { main_host().run_function(() => io.remove("./{name}")) }

// Leaves out the folder that the simulated machine comes with.
pub fn file_names() -> List<Text> {
  entries = main_host().run_function(() => io.list("."))
  entries.filter(entry => entry.stat.kind is not :folder).map(entry => entry.name)
}
