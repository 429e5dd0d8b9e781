# station
A factory programmer that gives each scooter controller its serial number and calibration, in
memory whose bits can be set but never cleared. A file stands for each board.

The station saves its intention in a production register, writes the record, reads it back, and sets
a validity mark. After a kill it compares the bits that are there with the intended record, or with
a newer calibration if you give one. It then completes the slot, cancels it and uses a spare, or
rejects the board.

## Running it
Build it with `stet release -o out/station`, and put out/ on your PATH.

    $ station init register
    $ station blank a.otp
    chip: 589cbd01c3d64620
    $ station program register a.otp --serial 1001 --calibration 01f4ffe20a8c0000 --kill-after 70
    $ station show a.otp
    chip: 589cbd01c3d64620
    slot 1: incomplete
    slot 2: blank
    slot 3: blank
    slot 4: blank
    identity: none
    $ station recover register a.otp --calibration 0208ffe20a8c0000
    cancel slot 1, use slot 2: serial 1001, calibration 0208ffe20a8c0000
    $ station verify register a.otp
    good: serial 1001, calibration 0208ffe20a8c0000
    $ station list register
    serial,chip,calibration,status,slot
    1001,589cbd01c3d64620,0208ffe20a8c0000,programmed,2

With no `--calibration`, `recover` would have completed slot 1. So would one of `01f4ffe20a8c0001`,
which has every bit that was written before the kill.

| Command | What it does |
|-|-|
| `init REGISTER` | Makes an empty register. |
| `blank BOARD` | Makes a blank board with a random chip ID. |
| `program REGISTER BOARD --serial N --calibration HEX` | Gives the board this identity. It's safe to repeat. |
| `recover REGISTER BOARD [--calibration HEX]` | Finishes the saved intention, or recalibrates a finished board. |
| `verify REGISTER BOARD` | Passes the board only if it's finished and matches the register. |
| `show BOARD` | Prints the slots, and the identity that the controller would read. |
| `list REGISTER` | Prints the register as CSV. A board is pending, programmed or rejected. |

A serial number is from 0 to 2^64 - 1, and a calibration is exactly 16 hex digits. To interrupt
`program` or `recover`, `--kill-after N` ends it once it has set N bits, of which a blank board takes
129. Or slow each bit with `--pulse 50ms`, and kill it yourself.

| Exit code | Meaning |
|-|-|
| 0 | Done. |
| 1 | The board is rejected, or didn't pass `verify`. |
| 2 | The command line is wrong. |
| 3 | Refused, as when the serial number is another board's. |
| 4 | A file is missing, is damaged or couldn't be written. Mend that, and repeat the command. |
| 137 | `--kill-after` ended it. |

Several stations may share a register, and take turns at it and at each board by file locks. Each
change rewrites the register, so with 500,000 boards in it (24 MB), the next takes about 0.2 s and
130 MB of memory.

Serial numbers are unique within one register, and boards are told apart by their chip IDs. So a
copy or a hard link of the register, or an old backup, can issue a number again, and a copy of a
board's file counts as the same board.

## A board's file
It has 153 bytes, and its numbers are big-endian.

| Offset | Bytes | Contents |
|-|-|-|
| 0 | 8 | `SCOOTOTP` |
| 8 | 8 | The chip ID |
| 16 | 4 × 34 | Four slots. Each has the serial number, its inverse, the calibration and its inverse (8 bytes each), and then the validity mark and the cancel mark (a byte each). |
| 152 | 1 | The reject mark |

A mark is set if its byte isn't 0. Unless the board is rejected, the controller reads the first slot
that isn't cancelled, and accepts it if it's marked valid and both inverses are exact.

## What's proved
These hold for any bits on a board, and for any subset of a step's bits that a kill may leave.
- No step of the plan needs a bit cleared, and the only write to a board keeps every bit that it has
  just read there.
- A record that lacks any bit is never valid, and stray bits can't turn a valid record into another.
  After a kill, a board presents what it did before, nothing, or the whole intended record.
- A slot is cancelled only if no further bits could make it valid with the intended record. A spare
  is written only if that's so of every slot before it, and a board is rejected only if it's so of
  all four. A kill doesn't change which slot that record gets.
- The validity mark is set only over the whole record, and a run that succeeds leaves the board
  presenting that record, or rejected.
- The register never gives a serial number to two chips, or changes a chip's. Burning never makes a
  board present any number but its own, so no two boards of one register present the same.
- Nothing is burned until the call that saves the intention has succeeded. An entry becomes
  programmed or rejected only if the bits that were read back show that, and `verify`'s comparison
  passes exactly the boards that present what a programmed entry says.

## What's only tested
- How boards and the register are written as bytes, the locks, the command line and the messages.
- That the intention really is on the disk first, and that recovery makes the board and the register
  agree. Simulations try kills, power cuts, failing disks and rival stations, a model checks random
  histories of kills and calibrations, and a script uses a real SIGKILL.

Each step's read-back, and the register's checksum, are checked at run time.
