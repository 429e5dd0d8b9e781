// A simulated factory, for the scenes: the tests that run the real main on a simulated machine.
import codec
import file_details
import io
import server/scenarios { main_host, read_file_bytes, run_command, write_file }
import /src/layout { ChipId, Image }
import /src/main
import /src/memory { Memory, Slot }
import /src/samples { memory_of, record_of }

// Starts with the blank boards a and b, and the empty register r.
pub fn in_factory(scene: fn()) {
  scenarios.run(main.main, autostart: false, () => {
    put_board("a")
    put_board("b")
    expect run_command("init r").exit_code == 0
    scene()
  })
}

// Puts a board with this memory in a file. Its chip's number is the file's one letter, in ASCII.
pub fn put_board(name: Str, memory: Memory = Memory {}) {
  write_file(name, layout.encode(Image { chip: ChipId(u64(name[0])), memory }))
}

// The bytes of a slot that has only its cancel mark.
pub const cancelled_slot = List.filled(33, u8(0)) + [1]

// Writes a board by README.md's table, with none of the program's code. Its writable bytes begin
// with these pieces, and are otherwise blank. The chip ID of board a is AAAAAAAA, in ASCII.
pub fn put_raw_board(name: Str, pieces: [[u8]] = []) {
  var bytes = concat(["SCOOTOTP", name.upper_ascii().repeat(8), concat(pieces)])
  bytes.grow_to(153, 0)
  write_file(name, bytes)
}

// Spoils the board's current slot, by setting the lowest bit that its serial number lacks.
pub fn add_stray_bit(name: Str) {
  var image = image_in(name)
  slot = image.memory.current_slot() else panic("{name} has no slot left")
  edit serial = image.memory.slots[slot].serial
  serial.bits |= serial.bits + 1
  write_file(name, layout.encode(image))
}

pub fn bytes_of(name: Str) -> List<u8> { read_file_bytes(name) else panic("{name} is missing") }

fn image_in(name: Str) -> Image {
  layout.decode(bytes_of(name)) else panic("{name} isn't a board")
}

pub fn memory_in(name: Str) -> Memory { image_in(name).memory }

// How many bits are set in board a's writable bytes.
pub fn bit_count() -> Int { bytes_of("a")[16..].sum(byte => Int(byte.count_ones())) }

// A register that was saved before there were lots. Board a is programmed as 1, b is pending as 2,
// and c is rejected as 4.
const older_register = "53434f4f5452454771d1c268827852abed6601186102186204186366186182fc01a4cd82b4"
  + "167aed0101c112ac00186282fc01a4cd82b4167aed0201c183e6e0186382fc01a4cd82b4167aed0401c0389e"

pub fn put_older_register() {
  write_file("r", codec.from_hex(older_register) else panic("those are hex digits"))
  put_board("a", memory_of([Slot.finished(record_of(1, 1))]))
}

pub type Link = symbolic | through_folder | hard

// Gives the register r a second name, and returns that.
pub fn link_register(link: Link) -> Text {
  main_host().run_function(() => match link {
    :symbolic => file_details.make_symlink("r", "r2")
    :through_folder => file_details.make_symlink(".", "here")
    :hard => file_details.make_hard_link("r", "r2")
  })

  if link is :through_folder { "here/r" } else { "r2" }
}

// The name and bytes of every file in the factory.
pub data Snapshot { files: Map<Text, List<u8>> }

pub fn snapshot() -> Snapshot {
  Snapshot { files: Map.of(file_names(), name => (name, bytes_of(name))) }
}

// Puts the files back as they were, and removes any others.
pub fn restore(saved: Snapshot) {
  for name in file_names() { remove(name) }
  for name, bytes in saved.files { write_file(name, bytes) }
}

// Unlike the scenarios' own `remove_file`, this can remove a symbolic link.
pub fn remove(name: Str) { main_host().run_function(() => io.remove("./{name}")) }

// Leaves out the folder that the simulated machine comes with.
pub fn file_names() -> List<Text> {
  entries = main_host().run_function(() => io.list("."))
  entries.filter(entry => entry.stat.kind is not :folder).map(entry => entry.name)
}
