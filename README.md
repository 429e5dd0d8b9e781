# station
`station` is a factory programmer. It gives each scooter controller its serial number and
calibration, in memory whose bits can be set but never cleared. The memory is simulated, and a file
stands for each board.

Such a write can't be undone, and it may be interrupted. So the station first saves its intention in
a production register, which is a file that lists every board. It then writes the record into one of
the board's four slots, reads it back, and sets a validity mark. After a kill, it compares the bits
that are there with the intended record. It then completes the slot, cancels it and uses a spare, or
rejects the board.

It's [proved](#whats-proved) that no bit ever has to be cleared, that a partial record is never
valid, that a spare is used only when it has to be, and that a register never gives one serial
number to two boards. It's [only tested](#whats-only-tested) that the locks keep several stations
apart, and that what's saved survives a power cut. Read the [limits](#limits-and-what-to-do) before
you move, copy or restore a register, or update a station.

## Programming a board
The station runs on Linux. Build it, and put it on your PATH:

    stet release -o out/station
    export PATH="$PWD/out:$PATH"

Then, in an empty folder, make a register and a blank board, program the board, and check it. Chip
IDs are random, so yours will differ from those in all these examples.

    $ station init register
    $ station blank a.otp
    chip: 589cbd01c3d64620
    $ station program register a.otp --serial 1001 --calibration 01f4ffe20a8c0000
    complete slot 1: serial 1001, calibration 01f4ffe20a8c0000
    $ station verify register a.otp
    good: serial 1001, calibration 01f4ffe20a8c0000
    $ station list register
    serial,chip,calibration,status,slot
    1001,589cbd01c3d64620,01f4ffe20a8c0000,programmed,1

A serial number is from 0 to 2^64 - 1, and a calibration is exactly 16 hex digits. It's safe to
repeat `program`. Several stations may share a register, and they take turns at it and at each board
by file locks.

## Recovering and recalibrating
`recover` finishes a board whose programming was interrupted. To try it, `--kill-after N` ends
`program` or `recover` once it has set N bits, of which a blank board takes 129. Or you can slow
each bit with `--pulse 50ms`, and kill it yourself. This example goes on from the last one.

    $ station blank b.otp
    chip: 07e1a4c09b3d52f8
    $ station program register b.otp --serial 1002 --calibration 01f4ffe20a8c0000 --kill-after 70
    $ station show b.otp
    chip: 07e1a4c09b3d52f8
    slot 1: incomplete
    slot 2: blank
    slot 3: blank
    slot 4: blank
    identity: none
    $ station recover register b.otp --calibration 0208ffe20a8c0000
    cancel slot 1, use slot 2: serial 1002, calibration 0208ffe20a8c0000

Here the board was given a newer calibration, which didn't fit the bits in slot 1. With no
`--calibration`, `recover` would have completed that slot. So would a calibration of
`01f4ffe20a8c0001`, which has every bit that was written before the kill.

`recover --calibration` also recalibrates a finished board, and nothing else changes a board's
calibration. So if the register has another one for the board, `program` refuses, and says which.

If a board presents an identity, and no slot can take the intended calibration, `program` and
`recover` refuse, and say which calibration it presents. Only a `recover` that has `--allow-reject`
rejects it. If that run is killed first, the board stays pending until it's recovered with the
option again, or with a calibration that it can take, such as the one that it presents. A board that
presents nothing is rejected without the option.

## Lots
A lot is a named range of serial numbers. With one, nobody has to pick the numbers, and stations can
draw from it at the same time. This example goes on from the last one too.

    $ station open-lot register W02-a --first 1001 --last 1005
    lot W02-a: serials 1001 to 1005
    $ station blank c.otp
    chip: c41f7a9e20b6d835
    $ station program register c.otp --lot W02-a --calibration 01f4ffe20a8c0000
    complete slot 1: serial 1003, calibration 01f4ffe20a8c0000
    $ station resize-lot register W02-a --first 1001 --last 1008
    lot W02-a: serials 1001 to 1008
    $ station close-lot register W02-a
    lot W02-a: closed
    $ station lots register
    lot,first,last,state,unused,pending,programmed,rejected,on_spare
    W02-a,1001,1008,closed,5,0,3,0,1

- A name is 1 to 32 ASCII letters, digits and hyphens, and doesn't begin with a hyphen. Case
  matters.
- A lot may have any size, up to all 2^64 numbers. It can't share its name or a number with another
  lot, open or closed. It's safe to repeat an open lot's `open-lot` line, or any `close-lot`.
- A board belongs to the lot that holds its number, even if it was numbered first, as 1001 and 1002
  were here. One whose number is in no lot can still be finished by `--serial` or `recover`.
- A new board draws the lot's lowest number that no board has been given, and is refused if the lot
  is used up. A board that's in the register keeps its number, and is refused if that isn't in the
  lot. So after a kill, repeat the same command.
- Once a register has any lot, `--serial` gives a new board only a number that's in an open one.
- `resize-lot` may move either end, up or down, and is safe to repeat. The lot is then as if it had
  been opened with the new range, and the numbers that it gave up are free for another. It's refused
  if the lot is closed, or the range leaves out one of its boards, whatever that board's status, or
  shares a number with another lot. A board that a resize takes in is one of its boards from then
  on, so a mistyped range can't always be undone.
- A closed lot takes no new board. Its own can still be finished, recalibrated, rejected and
  verified.
- `lots` is in order of first number. `unused` counts the numbers that no board has been given, the
  next three count boards by their status in `list`, and `on_spare` counts the programmed ones that
  are past slot 1.

## Commands and exit codes
| Command | What it does |
|-|-|
| `init REGISTER` | Makes an empty register. |
| `blank BOARD` | Makes a blank board with a random chip ID. |
| `program REGISTER BOARD --serial N --calibration HEX` | Gives the board this identity. |
| `program REGISTER BOARD --lot NAME --calibration HEX` | The same, with a serial number that's drawn from the lot. |
| `recover REGISTER BOARD [--calibration HEX] [--allow-reject]` | Finishes the saved intention, or recalibrates a finished board. |
| `verify REGISTER BOARD` | Passes the board only if it's finished and matches the register. |
| `show BOARD` | Prints the slots, and the identity that the controller would read. |
| `list REGISTER [--lot NAME]` | Prints the register's boards as CSV, or just one lot's. A board is pending, programmed or rejected. |
| `open-lot REGISTER NAME --first N --last M` | Opens a lot of the serial numbers from N to M inclusive. |
| `resize-lot REGISTER NAME --first N --last M` | Gives an open lot those numbers, in place of the ones that it had. |
| `close-lot REGISTER NAME` | Stops the lot taking new boards, for good. |
| `lots REGISTER` | Prints each lot's counts as CSV. |

| Exit code | Meaning |
|-|-|
| 0 | Done. |
| 1 | The board is rejected, or didn't pass `verify`. |
| 2 | The command line is wrong. |
| 3 | Refused, as when the serial number is another board's. |
| 4 | A file is missing, is damaged, was swapped, or couldn't be locked or written. Mend that, and repeat the command. |
| 101 | The output couldn't be written, though the work may be done, or the station has a bug. |
| 137 | `--kill-after` ended it. |

## Limits, and what to do
### Stations and disks
- **Older stations can't share a register with this one.** They lock a hidden file instead, and
  don't wait for this version. Registers from before there were lots still open, but once this
  version has made or saved a register, even with no lot, a station from that time calls it damaged,
  and exits with 4. So update all the stations that share a register together.
- **A station needs file locks and /proc.** The locks are on the register and the board themselves.
  If the system refuses one, the station exits with 4, and saves nothing more. If that's only after
  the burn, the board is left pending. Mend the cause, and repeat the command.
- **Each save rewrites the whole register.** With 500,000 boards in it (24 MB), a save takes about
  0.2 s and 130 MB of memory. `program` and `recover` save twice, and take about 0.3 to 0.5 s,
  whether the number is given or drawn. Allow for that when you plan how many stations share one,
  since a command waits as long as another station is saving the register or has its board.
- **A register can't be saved while it has a second hard link,** even one that a backup made.
  `program`, `recover`, `open-lot`, `resize-lot` and `close-lot` exit with 4, though `list`, `lots`
  and `verify` still work. Remove the link, or use a symbolic one.

### Copies and second registers
- **Serial numbers are unique only within one register.** A copy of it, or an old backup, can issue
  a number again. So run all the stations from one register, and before you go back to a backup, set
  aside the boards that were programmed since it was made.
- **Boards are told apart by their chip IDs,** so a copy of a board's file counts as the same board.
  If it's copied while it's blank, and the first is killed before it's confirmed, the copy gets the
  same serial number, and both can pass `verify`. Make each board with `blank`, and never by a copy.
- **A second register can renumber some boards.** A board that isn't in the register is refused if
  any slot, even a cancelled one, holds a whole serial number: eight bytes followed by their exact
  inverse. Any other bits on it count as stray. So a board that was killed before its first 64 bits
  were set, or whose only serial number has gained a stray bit, can still get a new one from another
  register. It's then in both, and each refuses it for holding another serial number only while it
  presents that number. So if one register finishes the board, and is killed while recalibrating it,
  the other can renumber it again. Always recover a board with the register that began it.

### Swapping a board
Leave a board in place until its command has ended.
- **A board is renamed or replaced during a command.** Just before `program`, `recover`, `verify` or
  `show` answers, it looks at the board's name again. If that's gone, or leads to another board, it
  prints no answer, and exits with 4. The register has whatever was done to the board that left, so
  verify or recover that under its new name.
- **A swap after that last look can't be seen.** If in doubt, run `verify` again.
- **A board that's copied into the file between one bit's read and its write can be damaged,** or
  even overwritten with the board that was there. So change boards with `mv`, and not with `cp`.

### Moving a register
Stop the stations before you move, replace or restore a register. If one is saving it even so, that
command exits with 4 and sets no further bit. A register that was moved in keeps its contents, and a
name that was moved away stays free. The four cases below need more from you.

A save writes a new file, exchanges that with the register, and exchanges them back if what came out
isn't what it had read. So for a moment there's a hidden file beside the register, or beside the
file that its link leads to. For a register named `r`, it's one of these.

| File | What it is | If a kill leaves it |
|-|-|-|
| `.r.HASH.saving~`, or with `-2` and so on after HASH if that's in use | The new register, as it's written. `init` and `blank` use such a file too. | The next save removes the first. You may remove any. |
| `.r.HASH-NNNNN.saving~`, with five digits | The new register, and after the exchange, the file that it displaced. | No station removes it. You may, unless a register was being moved in. |

- **A hidden file is removed while stations work.** At worst, a command exits with 4. Repeat it.
- **The register loses a run's intention,** as when a backup is moved over it during the burn.
  `program` and `recover` then leave it as it is, print no answer, and exit with 4. The message
  gives the board's serial number, which that register may give out again. So stop the stations, and
  put the right register back and recover the board, or else set the board aside.
- **A register is moved in just before the exchange, and the station is killed, loses power or meets
  an error, another move or another save before it has exchanged them back.** Then `r` may be the
  old register, and the one that was moved in is the file with five digits, whose removal would lose
  it. So after moving a register while stations ran, stop them, and check it with `station list`. If
  it's the old one, look at the hidden files with `station list` too, and move the right one back.
  Any board that was programmed meanwhile is listed only in the old one, so keep that. The same
  happens if what's moved in at that instant is a symbolic link, which the station may not move
  back. It then exits with 4, and names the hidden file.
- **The disk can't exchange two files,** as NFS and many other network folders can't. There the
  station checks the register and then renames over it. One that's moved in between those two steps
  is lost, and one that's moved away is made anew, with exit 0. On such a disk, always stop the
  stations first, and keep a copy of the register that you move in.

## A board's file
It has 153 bytes, and its numbers are big-endian.

| Offset | Bytes | Contents |
|-|-|-|
| 0 | 8 | `SCOOTOTP` |
| 8 | 8 | The chip ID |
| 16 | 4 × 34 | Four slots. Each has the serial number, its inverse, the calibration and its inverse (8 bytes each), and then the validity mark and the cancel mark (a byte each). |
| 152 | 1 | The reject mark |

A mark is set if its byte isn't 0. Unless the board is rejected, the controller reads the first slot
that isn't cancelled, and accepts it if it's marked valid and both inverses are exact.

## What's proved
The station writes a board in steps, each of which sets one record or one mark. These rules hold
whatever bits a board starts with, and whichever of a step's bits a kill leaves set. A board's
*entry* is its row in the register.

**The board**
- No step needs a bit cleared. A write keeps every bit that it has just read from the board, and
  adds only the step's.
- Just before each write, the board is read. It's written only if it's still the same chip, and has
  lost no bit since the step began.
- A record that lacks any bit is never valid, and stray bits can't turn a valid record into another.
  After a kill, a board presents what it did before, nothing, or the whole intended record.
- A slot is cancelled only if it can't be completed with the intended record. A spare is written
  only if no earlier slot can be, and a board is rejected only if none of the four can. A kill
  doesn't change which slot that record gets.
- The station sets the validity mark only over the whole record. Unless a run is killed, is refused
  or meets an error, it leaves the board presenting that record, or rejected.
- A board's file is read and written as the table above says, so these rules hold of its bytes too.

**The register**
- It never gives a serial number to two chips, or changes a chip's number. Burning never makes a
  board present any number but its own, so the stations of one register never make two boards
  present the same.
- No bit is burned until the register has been saved with that record for that chip. For `program`,
  it's the record that was given or drawn. For `recover`, it's the saved one, with any newer
  calibration.
- `program` never changes the calibration that the register has for a board.
- Without `--allow-reject`, a command that finds a board presenting an identity doesn't reject it,
  or save an intention that no slot can take.
- A board that holds a whole serial number gets no bit from a register that doesn't list it, and
  isn't added to one. No step or kill spoils a whole serial number.
- A change is made only to what was read from the register after an exclusive lock was granted, and
  the name was found still to lead to the file. The new file is synced before it gets the name. A
  save succeeds only once the name has been synced, and then checked again.
- Saving one board's entry keeps all the others, and the register reads back as it was written.
- A board that's refused has had no bit burned. The end of a run is saved only in a register that
  still has the entry that the run saved.
- An entry becomes programmed or rejected only if the bits that were read back show that. A
  rejection is final, and once a board has the reject mark, its entry's record never changes.
- The register accepts a new board, unless:
  - the board has a whole serial number or a reject mark,
  - the serial number has been given out, or
  - there are lots, and the number isn't in an open one.
- It accepts a board that it lists, unless:
  - the command asks for another serial number, or the board presents another,
  - the board lacks bits that it had when it was last finished (NOTES.md says which), however many
    runs have been interrupted since,
  - `program` asks for another calibration, and the board has no reject mark, or
  - the board presents an identity and would be rejected, and `--allow-reject` wasn't given.
- Once the intention is saved, no kill leaves the board contradicting its entry.
- `verify` finds a board good exactly when its entry is programmed, and the board presents that
  record from that slot. It asks for a recovery exactly when the entry is pending, and the board's
  bits don't contradict it.

**Lots**
- No two lots share a number. Once there's a lot, a new board gets its number only from an open one.
- A draw gives a new board the lot's lowest number that hasn't been given out. A board that's in the
  register keeps its own number, and is refused if that isn't in the lot.
- The register finds a new board a number, unless the lot is unknown, closed or used up, or the
  board has a whole serial number or a reject mark.
- The register opens a new lot, unless another has its name or one of its numbers. Opening an open
  lot again with the same range changes nothing, and a closed one can't be reopened.
- The register resizes a lot, unless the lot is unknown or closed, or the range leaves out one of
  its boards or shares a number with another lot. The lot then has just that range, and is still
  open, and the other lots are as they were.
- A board never leaves its lot.
- No lot is ever dropped or renamed, and a closed one never changes. Only a resize changes a lot's
  numbers.
- Opening, resizing or closing a lot changes no board's entry, and succeeds only once it's saved.
- A lot's pending, programmed and rejected counts are those of the entries with numbers in it, and
  `unused` is exactly how many of its numbers no entry has. So the four add up to its size.

**The answer**
- `program`, `recover`, `verify` and `show` answer or refuse only if, after all their work, they
  have read the board by its name again, and found the same chip. They answer only if it also has
  just the bits that their answer is about.

**Where the proofs stop**
- Where a rule says that the register accepts a board, finds a number, or opens or resizes a lot,
  it's the register's decision that's proved. That the command then goes through is only tested.
  That includes `recover` finding a killed board's intention, and finishing it.
- Each change reads the register and then saves it, and the proofs go by what was read. That no
  other station saves in between depends on the locks, which are only tested. So when stations race,
  as with a draw during a resize, the rules rest on those tests too.
- The proofs are about one register. They say nothing of a second one, a copy or a restored backup.
- They start from the command line once it's parsed, and end at the calls that read, write and sync
  a file. They assume that a file holds what was written, that nothing but a station changes it,
  and that each board has its own chip ID. So a board that's swapped in between one bit's read and
  its write can still be damaged.

## What's checked at run time
Each step is synced and then read back whole, and the register's checksum is tested whenever it's
read. It's proved that both checks are made. The register's rules that no two entries or lots share
a serial number are also tested whenever it's read. That a board fits its entry after its burn is
checked on every run, which would otherwise end as a bug, with 101.

## What's only tested
No proof covers the things below. The tests of each subject are in src/scenes/, which run the whole
program on a simulated machine, and the scripts in test/ run the built one.
- Parsing the command line, including a calibration's hex digits and a lot's name, which files
  each command opens, `--kill-after` and `--pulse`, the messages, the exit codes, and that chip IDs
  are random.
- That `open-lot`, `resize-lot` and `close-lot` act on the lot and the range that the command line
  gives, which reason and serial number a refused resize gives, what `lots` and `list --lot` print,
  and that older registers open. A model checks random histories of lots.
- That a register with a second hard link is refused, and that symbolic links all reach one
  register.
- That the last look at a board's name is made with the board still locked, and passes the same
  board.
- That the locks keep stations apart. Races are tried on blank, half-written and finished boards,
  and between draws, openings, resizes and closings. Stations that draw at once all succeed, and
  burn at the same time.
- That a refused lock or a removed hidden file loses nothing, and that the checks of the register's
  name and the exchange back protect one that's moved or replaced. Simulations remove the hidden
  files, and move the register in four ways, before each file operation of each command that saves,
  apart from those in the middle of a record's bits. A script uses strace to refuse real locks, and
  to hold a real station at the end of its save. No real network folder has been tried.
- That a lot is opened, resized or closed whole or not at all, and that a killed draw skips no
  number.
- That what's saved survives a power cut, and that recovery runs to its end, where the board and the
  register agree. Simulations try kills, power cuts and failing disks, `program` and `recover` are
  each killed at every bit, a model checks random histories of both, and a script uses a real
  SIGKILL.
