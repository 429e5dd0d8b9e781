# Notes

## Open questions
None.

## Rules that must always hold
1. The station never needs a set bit to be cleared, and never clears one.
2. A board never presents a partial record as valid. Wherever the station is killed, the board
   presents what it did before, nothing, or the whole of the intended record.
3. No serial number is valid on two boards.
4. A spare slot is used only when the current one can't be completed correctly, and a board is
   rejected only when no slot can.
5. No bit is set until the intention is safely in the register.
6. The register matches the boards. It calls a board programmed or rejected only once the board
   shows that, and after a kill, recovering the board makes the two agree.
7. `program` never changes the calibration that the register has for a board.
8. A board that presents an identity is rejected only by a command with `--allow-reject`.
9. A board that holds a whole serial number gets no bit from a register that doesn't list it.
10. However stations race or are killed, no number goes to two boards, no board takes two numbers,
    and no free number is skipped by a draw.
11. No two lots share a number, and once a register has a lot, a new board gets its number only from
    an open one.
12. A lot's unused, pending, programmed and rejected counts add up to its size, and agree with
    `list`.
13. A board never leaves its lot, even when a station draws while the lot is being resized.
14. Resizing a lot changes no board, and no row of plain `list`.
15. After a kill or a power cut, a lot that was being resized has its old range or its new one.
16. A failed lock or a removed stray file never loses an entry, or puts one number on two boards.
17. A save never writes over a register that was moved in, or makes one anew that was moved away,
    within the limits that README.md gives.

## Other rules
- A serial number stays with the first board that it was meant for, even if that board is rejected,
  or no bit of it was ever written.
- A stray validity mark over an unfinished record costs no spare, since the record can still be
  completed correctly.
- Chip IDs are taken to be unique. If a board's file is copied while it's blank, and the first is
  killed before it's confirmed, the copy gets the same serial number, and both can pass `verify`.
- The newer calibration is whichever `recover` was given last, even if the board has had it before.
- If `program` has the wrong serial number for a board, or the board contradicts its entry, the
  refusal says that and not the calibration, since `recover` wouldn't be the remedy.
- The lack of `--allow-reject` is the last reason for which `program` or `recover` refuses a board.
- A board that's given a newer calibration has its old slot cancelled first, so it presents no
  identity until the spare is finished.
- A finished board that has since gained a stray bit fails `verify`, and `recover` treats it like a
  half-written one.
- A board that has a reject mark, but isn't in the register, is refused untouched.
- `verify` calls a board that was begun under another register unfit, with exit 1.
- A board is refused if it lacks bits that the register knows its chip has, or presents another
  serial number than its entry's. The known bits are those of the identity that it was last
  finished with, and the cancel marks of the slots before that one. For a rejected board, they're
  just the reject mark, and for one that has never been finished there are none.
- A station stops with exit 4, before its next bit, if the board's file turns into another chip's or
  loses a bit that it had when the step began.
- The register still has a run's intention only if the board's entry is just as the run saved it,
  status and all. One that's missing or damaged after the burn is reported as a swapped one is. A
  swap is noticed when the burn is over, and doesn't stop it.
- The last look at a board's name comes before a refusal too, which then gives way to exit 4. An
  exact copy of the board passes that look, and a file with its chip ID and other bits doesn't.
- A rejection is final once the board has the reject mark. Later commands don't change the serial
  number or the calibration in its entry.
- A station that's killed before it has saved its intention has changed nothing, so the command has
  to be repeated. A plain `recover` refuses a new board, and keeps a known one's earlier
  calibration.
- A register that's moved in before a station has its turn is simply the one that it works on. From
  then on, one that's moved, replaced or copied over stops the command with exit 4. If the save had
  already taken effect, the register that left has it.
- Only `init` makes a register, and neither it nor `blank` replaces a file.
- `program`, `recover`, `open-lot`, `resize-lot` and `close-lot` stop with exit 4 while the register
  has a second hard link, even one that a backup made. Symbolic links are fine, and `list`, `lots`
  and `verify` still work.
- An option that takes a value is refused if it's given twice. `--allow-reject` may be repeated.
- A command waits as long as another station has its board or is changing the register. If the
  system refuses a lock, it stops with exit 4. If that happens only after the burn, the board is
  left pending, and repeating the command confirms it.
- A closed lot's name stays in use, so repeating its `open-lot` line is refused.
- If `open-lot` has both a name that's in use and a range that overlaps, the refusal is for the
  name. If the range overlaps several lots, it names the one with the lowest numbers.
- If `resize-lot` is refused for several reasons, it gives the first of these: the lot is unknown,
  it's closed, a board would be left out, and the range overlaps another lot. It names the lowest
  serial number that would be left out, or the overlapped lot with the lowest numbers.
- `resize-lot` refuses a closed lot even the range that it has already.
- Once a lot is resized, the `open-lot` line that may be repeated is the one with its new range.
- A board that a resized lot has taken in is one of its boards, so no later range may leave it out.
- If a new board can't be numbered for several reasons, the refusal gives the first of these: the
  lot is unknown, the board was begun or rejected elsewhere, the lot is closed, and the lot is used
  up or the number is taken. A taken number that's in no lot is refused as taken.
- `program --lot` with an unknown lot is refused as that, even for a board that's in the register.
- A board whose number is in no lot can still be finished by `--serial` or `recover`, and is in no
  row of `lots`.
- A new board that no slot can take still draws a number, and is listed as rejected under it.
