// Runs the built program against a register of a large factory's yearly output.
import exec
import /src/layout { ChipId, Image }
import /src/memory { Calibration, Memory, Record, Serial }
import /src/register_file

const board_count = 500_000

fn fill_register() {
  register_file.create("register")
  register_file.update(
    "register",
    (edit register) => for number in 1..=board_count {
      record = Record { serial: Serial(u64(number)), calibration: Calibration(~u64(number)) }
      register.intend(Image { chip: ChipId(~u64(number)), memory: Memory {} }, record)
    },
  )
}

fn main() {
  station = Env.get("PROGRAM") else panic("PROGRAM isn't set")
  fill_register()
  _ = exec.output("{station} blank board")

  taken = exec.run("{station} program register board --serial 1 --calibration 00000000000000f0")
  if taken.status != :exited(3) { panic("a serial number that was taken wasn't refused") }

  _ = exec.output("{station} program register board --serial 0 --calibration 00000000000000f0")
  _ = exec.output("{station} recover register board --calibration 000000000000000f")
  _ = exec.output("{station} verify register board")

  rows = exec.output("{station} list register", max_output_bytes: 1 << 28).lines().size
  if rows != board_count + 2 { panic("the list has {rows} rows") }
}
