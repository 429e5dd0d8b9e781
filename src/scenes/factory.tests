// A simulated factory, for the scenes: the tests that run the real main on a simulated machine.
import server/scenarios { read_file_bytes, run_command, write_file }
import /src/layout { ChipId, Image }
import /src/main
import /src/memory { Memory }

// Starts with the blank boards a and b, and the empty register r.
pub fn in_factory(scene: fn()) {
  scenarios.run(main.main, autostart: false, () => {
    put_board("a")
    put_board("b")
    expect run_command("init r").exit_code == 0
    scene()
  })
}

// Puts a board with this memory in a file. Its chip's number is the file's one letter, in ASCII.
pub fn put_board(name: Str, memory: Memory = Memory {}) {
  write_file(name, layout.encode(Image { chip: ChipId(u64(name[0])), memory }))
}

pub fn bytes_of(name: Str) -> List<u8> { read_file_bytes(name) else panic("{name} is missing") }

pub fn memory_in(name: Str) -> Memory {
  (layout.decode(bytes_of(name)) else panic("{name} isn't a board")).memory
}
