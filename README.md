# station
A factory programmer that gives each scooter controller its serial number and calibration, in
memory whose bits can be set but never cleared. A file stands for each board.

The station saves its intention in a production register, writes the record, reads it back, and sets
a validity mark. After a kill it compares the bits that are there with the intended record, or with
a newer calibration if you give one. It then completes the slot, cancels it and uses a spare, or
rejects the board.

## Running it
Build it with `stet release -o out/station`, and put out/ on your PATH.

    $ station init register
    $ station blank a.otp
    chip: 589cbd01c3d64620
    $ station program register a.otp --serial 1001 --calibration 01f4ffe20a8c0000 --kill-after 70
    $ station show a.otp
    chip: 589cbd01c3d64620
    slot 1: incomplete
    slot 2: blank
    slot 3: blank
    slot 4: blank
    identity: none
    $ station recover register a.otp --calibration 0208ffe20a8c0000
    cancel slot 1, use slot 2: serial 1001, calibration 0208ffe20a8c0000
    $ station verify register a.otp
    good: serial 1001, calibration 0208ffe20a8c0000
    $ station list register
    serial,chip,calibration,status,slot
    1001,589cbd01c3d64620,0208ffe20a8c0000,programmed,2

With no `--calibration`, `recover` would have completed slot 1. So would one of `01f4ffe20a8c0001`,
which has every bit that was written before the kill.

| Command | What it does |
|-|-|
| `init REGISTER` | Makes an empty register. |
| `blank BOARD` | Makes a blank board with a random chip ID. |
| `program REGISTER BOARD --serial N --calibration HEX` | Gives the board this identity. |
| `program REGISTER BOARD --lot NAME --calibration HEX` | The same, with a serial number that's drawn from the lot. |
| `recover REGISTER BOARD [--calibration HEX] [--allow-reject]` | Finishes the saved intention, or recalibrates a finished board. |
| `verify REGISTER BOARD` | Passes the board only if it's finished and matches the register. |
| `show BOARD` | Prints the slots, and the identity that the controller would read. |
| `list REGISTER [--lot NAME]` | Prints the register's boards as CSV, or just one lot's. A board is pending, programmed or rejected. |
| `open-lot REGISTER NAME --first N --last M` | Opens a lot of the serial numbers from N to M inclusive. |
| `resize-lot REGISTER NAME --first N --last M` | Gives an open lot those numbers, in place of the ones that it had. |
| `close-lot REGISTER NAME` | Stops the lot taking new boards, for good. |
| `lots REGISTER` | Prints each lot's counts as CSV. |

It's safe to repeat `program`. Only `recover --calibration` changes a board's calibration, so if the
register has another one for the board, `program` refuses, and says which.

If a board passes `verify`, and no slot can take a newer calibration, `recover` refuses. Add
`--allow-reject` to reject it. A board that doesn't pass `verify` is rejected without that option,
and so is one whose `--allow-reject` run was killed after saving its intention.

A serial number is from 0 to 2^64 - 1, and a calibration is exactly 16 hex digits. To interrupt
`program` or `recover`, `--kill-after N` ends it once it has set N bits, of which a blank board
takes 129. Or slow each bit with `--pulse 50ms`, and kill it yourself.

| Exit code | Meaning |
|-|-|
| 0 | Done. |
| 1 | The board is rejected, or didn't pass `verify`. |
| 2 | The command line is wrong. |
| 3 | Refused, as when the serial number is another board's. |
| 4 | A file is missing, is damaged, was swapped or couldn't be written. Mend that, and repeat the command. |
| 101 | The output couldn't be written, though the work may be done, or the station has a bug. |
| 137 | `--kill-after` ended it. |

Just before `program`, `recover`, `verify` or `show` answers, it looks at the board's name again. If
that's gone, or leads to another board, it prints no answer, and exits with 4. The register has
whatever was done to the board that left, so verify or recover that under its new name. A swap after
this last look can't be seen.

Several stations may share a register, and take turns at it and at each board by file locks. Each
change rewrites the register, so with 500,000 boards in it (24 MB), the next takes about 0.2 s and
130 MB of memory, whether its number is given or drawn.

Serial numbers are unique within one register, and boards are told apart by their chip IDs. So a
copy of the register, or an old backup, can issue a number again, and a copy of a board's file
counts as the same board.

A board that isn't in the register is refused if any slot, even a cancelled one, holds a whole
serial number: eight bytes followed by their exact inverse. Any other bits on it count as stray. So
a board that was killed before its first 64 bits were set, or whose only serial number has gained a
stray bit, can still get a new one from another register.

Such a board is then in two registers, and a register that lists a board refuses it for holding
another serial number only while the board presents that number. So if one register finishes the
board, and is killed while recalibrating it, the other can still renumber it.

## Lots
With a lot, nobody has to pick serial numbers, and stations can draw from it at the same time.

    $ station open-lot register W02-a --first 1001 --last 1005
    lot W02-a: serials 1001 to 1005
    $ station blank b.otp
    chip: 07e1a4c09b3d52f8
    $ station program register b.otp --lot W02-a --calibration 01f4ffe20a8c0000
    complete slot 1: serial 1002, calibration 01f4ffe20a8c0000
    $ station resize-lot register W02-a --first 1001 --last 1008
    lot W02-a: serials 1001 to 1008
    $ station close-lot register W02-a
    lot W02-a: closed
    $ station lots register
    lot,first,last,state,unused,pending,programmed,rejected,on_spare
    W02-a,1001,1008,closed,6,0,2,0,1

- A name is 1 to 32 ASCII letters, digits and hyphens, and doesn't begin with a hyphen. Case
  matters.
- A lot may have any size, up to all 2^64 numbers. It can't share its name or a number with another
  lot, open or closed. It's safe to repeat an open lot's `open-lot` line, or any `close-lot`.
- A board belongs to the lot that holds its number, even if it was numbered first, as 1001 was here.
- A new board draws the lot's lowest number that no board has been given, and is refused if the lot
  is used up. A board that's in the register keeps its number, and is refused if that isn't in the
  lot. So after a kill, repeat the same command.
- Once a register has any lot, `--serial` gives a new board only a number that's in an open one.
- `resize-lot` may move either end, up or down, and is safe to repeat. The lot is then as if it had
  been opened with the new range, and the numbers that it gave up are free for another. It's refused
  if the lot is closed, or the range leaves out one of its boards, whatever that board's status, or
  shares a number with another lot.
- A closed lot takes no new board. Its own can still be finished, recalibrated, rejected and
  verified.
- `lots` is in order of first number. `unused` counts the numbers that no board has been given, the
  next three count boards by their status in `list`, and `on_spare` counts the programmed ones that
  are past slot 1.

Registers from before there were lots still open. But once this version has made or saved a
register, even with no lot, an older station calls it damaged, and exits with 4. So update all the
stations that share a register together.

## A board's file
It has 153 bytes, and its numbers are big-endian.

| Offset | Bytes | Contents |
|-|-|-|
| 0 | 8 | `SCOOTOTP` |
| 8 | 8 | The chip ID |
| 16 | 4 × 34 | Four slots. Each has the serial number, its inverse, the calibration and its inverse (8 bytes each), and then the validity mark and the cancel mark (a byte each). |
| 152 | 1 | The reject mark |

A mark is set if its byte isn't 0. Unless the board is rejected, the controller reads the first slot
that isn't cancelled, and accepts it if it's marked valid and both inverses are exact.

## What's proved
These hold for any bits on a board, and for any subset of a step's bits that a kill may leave.

**The board**
- No step of the plan needs a bit cleared. The only write to a board keeps every bit that it has
  just read there, and adds none but the step's.
- A board is written only if it has just been read, and was still the same chip with the bits that
  it had when the step began.
- A record that lacks any bit is never valid, and stray bits can't turn a valid record into another.
  After a kill, a board presents what it did before, nothing, or the whole intended record.
- A slot is cancelled only if no further bits could make it valid with the intended record. A spare
  is written only if that's so of every slot before it, and a board is rejected only if it's so of
  all four. A kill doesn't change which slot that record gets.
- The validity mark is set only over the whole record, and a run that succeeds leaves the board
  presenting that record, or rejected.
- A board's file is read and written as the table above says, so these rules hold of its bytes too.

**The register**
- It never gives a serial number to two chips, or changes a chip's. Burning never makes a board
  present any number but its own, so no two boards of one register present the same.
- Nothing is burned until a register that has this very record for this chip has been saved. That's
  the record that `program` was given or drew, or for `recover` the saved one, with any newer
  calibration.
- `program` never changes the calibration that the register has for a board.
- If a board passes `verify` when a command comes to save its intention, then without
  `--allow-reject` that command neither rejects it, nor saves an intention that no slot can take.
- A board that holds a whole serial number gets no bit from a register that doesn't list it, and
  isn't added to one. No step, and no kill, leaves such a board without a whole serial number.
- A save keeps every other chip's entry, and the register's file reads back as it was written.
- An entry becomes programmed or rejected only if the bits that were read back show that, and a
  rejection is final. Once a board has the reject mark, no intention changes its entry's record.
- The register refuses a new board just if it has a whole serial number or a reject mark, or the
  serial number has been given out, or there are lots and the number isn't in an open one.
- It refuses a board that it knows if another serial number is asked for or presented, or the board
  lacks bits that its chip was last finished with (NOTES.md says which). That holds in any slot, and
  no number of interrupted runs makes it forget those bits. Otherwise it refuses a known board just
  for a `program` with another calibration, if the board has no reject mark, or for a `recover` that
  would reject a good board without `--allow-reject`.
- Once the intention is saved, no kill leaves a board that the register will refuse to recover.
- `verify`'s comparison passes exactly the boards that present what a programmed entry says. It asks
  for a recovery just if the entry is pending and the register would accept the board.

**Lots**
- No two lots share a number. Once there's a lot, a new board gets its number only from an open one.
- A draw gives a new board the lot's lowest number that hasn't been given out, by the register that
  was read for that very save. It gives a known board its own number, and only if that's in the lot.
- A draw finds a new board a number unless the lot is unknown, closed or used up, or the board has a
  whole serial number or a reject mark.
- The register opens a lot unless its name or one of its numbers is another's, or it's been closed.
  Opening it again changes nothing.
- The register resizes a lot unless it's unknown or closed, or the range leaves out one of its
  boards or shares a number with another lot. The lot then has just that range, and is still open,
  and the other lots are as they were.
- A board never leaves its lot. A resize goes by the boards in the register that was read for that
  very save.
- No save drops or renames a lot, or changes a closed one, and only a resize changes a lot's
  numbers. Opening, resizing or closing one changes no board's entry, and succeeds only once a
  register that shows it has been saved.
- A lot's counts are those of the register's entries with numbers in it, and `unused` is exactly how
  many of its numbers no entry has. So the four add up to its size. Printing them is only tested.

**The answer**
- `program`, `recover`, `verify` and `show` answer or refuse only if, after all their work, they
  have read the board by its name again, and found the same chip. They answer only if it also had
  just the bits that they inspected or confirmed.

**Where the proofs stop.** They start from the command line once it's parsed, and end at the calls
that read, write and sync a file. They take it that a file holds what was written, that nothing but
a station changes it, and that each board has its own chip ID. So a board that's swapped in between
one bit's read and its write can still be damaged.

## What's checked at run time
Each step is synced and then read back whole, and the register's checksum is tested whenever it's
read. It's proved that both checks are made. The register's rules that no two entries or lots share
a serial number are also tested whenever it's read.

## What's only tested
- Parsing the command line, including a calibration's hex digits and a lot's name, which files
  each command opens, `--kill-after` and `--pulse`, the messages, the exit codes, and that chip IDs
  are random.
- That `open-lot`, `resize-lot` and `close-lot` act on the lot and the range that the command line
  gives, which reason and serial number a refused resize gives, what `lots` and `list --lot` print,
  and that older registers open. A model checks random histories of lots.
- That a register with a second hard link is refused, and that symbolic links all reach one
  register.
- That the last look at a board's name is made with the board still locked, and passes the same
  board.
- That the locks keep stations apart. Races are tried on blank, half-written and finished boards,
  and between draws, openings, resizes and closings. Stations that draw at once all succeed, and
  burn at the same time.
- That a lot is opened, resized or closed whole or not at all, and that a killed draw skips no
  number.
- That what's saved survives a power cut, and that recovery runs to its end, where the board and the
  register agree. Simulations try kills, power cuts and failing disks, `program` and `recover` are
  each killed at every bit, a model checks random histories of both, and a script uses a real
  SIGKILL.
