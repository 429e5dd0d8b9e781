// Stations that want the same board or the same serial number at once.
import tasks
import server/scenarios { check_concurrent, run_command }
import /src/memory { Memory }
import ./commands { completed, kill_after, program, rows }
import ./factory { in_factory, memory_in, put_board }

with scenarios

// What a second station may do while the first gives board a serial 1 and calibration 1.
table Rival     | command: Str {
  same_serial   | "program r b --serial 1 --calibration 0000000000000001"
  same_board    | "program r a --serial 2 --calibration 0000000000000001"
  recalibration | "recover r a --calibration 0000000000000002"
  verifier      | "verify r a"
  reader        | "show a"
}

test "two stations at once act as if one ran after the other" (rival: Rival) {
  set_time_limit(120s)
  in_factory(() => check_concurrent(program("a", 1, 1), rival.command))
}

// What two stations may do to board a once it's in the register, with calibration 1.
table Rework  | command: Str {
  resume      | "recover r a"
  recalibrate | "recover r a --calibration 0000000000000002"
  overrule    | "recover r a --calibration 0000000000000003"
  repeat      | "program r a --serial 1 --calibration 0000000000000001"
  reprogram   | "program r a --serial 1 --calibration 0000000000000003"
  inspect     | "verify r a"
  read        | "show a"
}

test "a recalibration waits for any other work on its board, and isn't undone by it" {
  set_time_limit(120s)
  in_factory(() => {
    if each(true, false) {
      expect run_command(program("a", 1, 1)) == completed(1)
    } else {
      kill_after(127, program("a", 1, 1))
    }

    rework = each(Rework.resume, :overrule, :repeat, :reprogram, :inspect, :read)
    check_concurrent(rework.command, Rework.recalibrate.command)
  })
}

test "of three stations, two that want the same serial don't both get it" {
  in_factory(() => {
    put_board("c")
    commands = [program("a", 1, 1), program("b", 1, 1), program("c", 2, 1)]
    codes = simulate(only: [], () => tasks.map_index(3, i => run_command(commands[i]).exit_code))

    expect codes == [0, 3, 0] or codes == [3, 0, 0]
    expect memory_in(if codes[0] == 0 { "b" } else { "a" }) == Memory {}
    expect rows().size == 2 and rows().all(row => row.ends_with("programmed,1"))
  })
}
