// Making a register, reaching it by links, and opening an older one.
import file_details
import server/scenarios { main_host, run_command }
import /src/memory { Memory }
import ./commands { completed, expect_done, kill_after, open_lot, printed, program, rows, stopped }
import ./factory { Link, in_factory, link_register, memory_in, put_older_register, remove }

with scenarios

test "a new register is empty, and isn't replaced by another" {
  in_factory(() => {
    expect run_command("list r") == printed("serial,chip,calibration,status,slot")
    expect run_command("init r") == stopped(4, `"r": it already exists`)
    expect run_command("list a") == stopped(4, `"a" isn't a register, or is damaged`)
  })
}

test "two hard links to a register don't each give out the same serial number" {
  in_factory(() => {
    main_host().run_function(() => file_details.make_hard_link("r", "r2"))
    by_second_name = "program r2 b --serial 1001 --calibration 0000000000000001"
    expect run_command(program("a", 1001, 1)) == stopped(
      4,
      `"r" has another hard link, which a save would leave behind. Use a symbolic link`,
    )
    expect run_command(by_second_name).exit_code == 4
    expect memory_in("a") == Memory {} and memory_in("b") == Memory {}

    remove("r")
    expect_done([by_second_name])
  })
}

test "whatever command is run by either name of a register, both names list the same boards" (
  link: Link,
) {
  in_factory(() => {
    if each(true, false) {
      expect run_command(program("a", 1, 1)) == completed(1)
    } else {
      kill_after(70, program("a", 1, 1))
    }

    second_name = link_register(link)
    name = each("r", second_name)
    ended = run_command(
      each(
        "program {name} b --serial 2 --calibration 0000000000000001",
        "recover {name} a",
        "recover {name} a --calibration 0000000000000002",
      )
    )

    expect run_command("list {second_name}") == run_command("list r")
    if link is not :hard { expect ended.exit_code == 0 }
  })
}

test "a register from before there were lots still opens, and can be given one" {
  in_factory(() => {
    put_older_register()
    listed: List<Text> = [
      "1,0000000000000061,0000000000000001,programmed,1",
      "2,0000000000000062,0000000000000001,pending,",
      "4,0000000000000063,0000000000000001,rejected,",
    ]

    expect rows() == listed
    expect_done([open_lot("A", 1, 5), "verify r a"])
    expect rows() == listed
  })
}
