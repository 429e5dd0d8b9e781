# Notes

## Rules that must always hold
**Boards**

1. The station never needs a set bit to be cleared, and never clears one.
2. A board never presents a partial record as valid. Wherever the station is killed, the board
   presents what it did before, nothing, or the whole of the intended record.
3. A spare slot is used only when the current one can't be completed correctly, and a board is
   rejected only when no slot can.
4. A board that presents an identity is rejected only by a command with `--allow-reject`.

**The register**

5. No serial number goes to two boards or is valid on two, and no board takes two numbers. A number
   stays with the first board that it was meant for, even if that's rejected or never gets a bit.
   This holds when stations race or are killed, a lock fails, or a stray file is removed.
6. No bit is set until the intention is safely in the register.
7. The register matches the boards. It calls a board programmed or rejected only once the board
   shows that, and after a kill, recovering the board makes the two agree.
8. `program` never changes the calibration that the register has for a board.
9. A board that holds a whole serial number gets no bit from a register that doesn't list it.
10. A save never loses an entry, even if a lock fails or a stray file is removed. Within the limits
    that README.md gives, it never writes over a register that was moved in, or makes one anew that
    was moved away.

**Lots**

11. No two lots share a number, and once a register has a lot, a new board gets its number only from
    an open one.
12. A draw skips no free number, however stations race or are killed.
13. A board never leaves its lot, even when a station draws while the lot is being resized.
14. A resize changes no board, and no row of plain `list`. After a kill or a power cut, the lot has
    its old range or its new one.
15. A lot's unused, pending, programmed and rejected counts add up to its size, and agree with
    `list`.

## Other rules
**Programming and recovering**
- A stray validity mark over an unfinished record costs no spare, since the record can still be
  completed correctly.
- The newer calibration is whichever `recover` was given last, even if the board has had it before.
- A board that's given a newer calibration has its old slot cancelled first, so it presents no
  identity until the spare is finished.
- A finished board that has since gained a stray bit fails `verify`, and `recover` treats it like a
  half-written one.
- A new board that no slot can take still draws a number, and is listed as rejected under it.
- A station that's killed before it has saved its intention has changed nothing, so the command has
  to be repeated. A plain `recover` refuses a new board, and keeps a known one's earlier
  calibration.
- The bits that a listed board must still have are those of the identity that it was last finished
  with, and the cancel marks of the slots before that one. For a rejected board, they're just the
  reject mark, and for one that has never been finished there are none.

**Which reason a refusal gives**

If there are several, it's the first in these lists.
- For a board that's in the register: the lot is unknown, the board has another serial number or one
  outside the lot, its bits contradict its entry, `program` asks for another calibration, and
  `--allow-reject` is lacking.
- For a new board: the lot is unknown, the board was begun or rejected elsewhere, the lot is closed,
  the lot is used up or the number is taken, and the number is in no lot.
- For `open-lot`: the name is in use, and the range overlaps another lot.
- For `resize-lot`: the lot is unknown, it's closed (even if it has that range already), a board
  would be left out, and the range overlaps another lot.
- The message names the lowest serial number that would be left out, or the overlapped lot with the
  lowest numbers.

**Files and the command line**
- Only `init` makes a register, and neither it nor `blank` replaces a file.
- An option that takes a value is refused if it's given twice. `--allow-reject` may be repeated.
- A station stops with exit 4, before its next bit, if the board's file turns into another chip's or
  loses a bit that it had when the step began.
- An exact copy of the board passes the last look at its name, and a file with its chip ID and other
  bits doesn't. If that look fails, exit 4 takes the place of a refusal too.
- A register that's moved in before a station has its turn is simply the one that it works on. If
  one is moved away once the save has taken effect, it has the change, though the exit is 4.
- The register still has a run's intention only if the board's entry is just as the run saved it,
  status and all. One that's missing or damaged after the burn is reported as a replaced one is.
  That's noticed when the burn is over, and doesn't stop it.
