// Runs the built program against a register of a large factory's yearly output.
import exec
import /src/job { Order }
import /src/layout { ChipId, Image }
import /src/lots { LotRange }
import /src/memory { Calibration, Memory, Serial }
import /src/register_file

const board_count = 500_000
const lot_count = 10_000

fn fill_register() {
  register_file.create("register")
  register_file.update(
    "register",
    (edit register) => for number in 1..=board_count {
      board = Image { chip: ChipId(~u64(number)), memory: Memory {} }
      calibration = Calibration(~u64(number))
      order = Order { numbering: :serial(Serial(u64(number))), calibration }
      _ = register.intend(board, :program(order))
    },
  )
}

// Resizes a lot that has every board and draws from it, in a register that has many other lots too.
fn try_lots(station: Setting) {
  _ = exec.output("{station} open-lot register year --first 0 --last 500000")
  register_file.update(
    "register",
    (edit register) => for number in 1..=lot_count {
      first = u64(number) * 1_000_000
      register.open_lot("L{number}", LotRange { first, last: first + 49 })
    },
  )

  narrowed = exec.run("{station} resize-lot register year --first 0 --last 499999")
  if narrowed.status != :exited(3) { panic("a range that leaves out a board wasn't refused") }

  _ = exec.output("{station} resize-lot register year --first 0 --last 999999")
  _ = exec.output("{station} blank next")
  drawn = exec.output("{station} program register next --lot year --calibration 00000000000000f0")
  if not drawn.contains("serial 500001,") { panic("the draw printed {drawn}") }

  _ = exec.output("{station} close-lot register year")
  report = exec.output("{station} lots register", max_output_bytes: 1 << 28)
  lots = report.lines()
  if lots.size != lot_count + 2 or lots[1] != "year,0,999999,closed,499998,500000,2,0,1" {
    panic("there are {lots.size} rows of lots, and the first is {lots[1]}")
  }

  rows = exec.output("{station} list register --lot year", max_output_bytes: 1 << 28).lines().size
  if rows != board_count + 3 { panic("the lot's list has {rows} rows") }
}

fn main() {
  station = Env.get("PROGRAM") else panic("PROGRAM isn't set")
  fill_register()
  _ = exec.output("{station} blank board")

  taken = exec.run("{station} program register board --serial 1 --calibration 00000000000000f0")
  if taken.status != :exited(3) { panic("a serial number that was taken wasn't refused") }

  _ = exec.output("{station} program register board --serial 0 --calibration 00000000000000f0")
  _ = exec.output("{station} recover register board --calibration 000000000000000f")
  _ = exec.output("{station} verify register board")

  rows = exec.output("{station} list register", max_output_bytes: 1 << 28).lines().size
  if rows != board_count + 2 { panic("the list has {rows} rows") }

  try_lots(station)
}
