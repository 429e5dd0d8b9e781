# Reviews

## 2027-01-09, of 8accb2e
I found one small bug, and none in the choice of slots, in recovery or in lots. Below, C stands for
`01f4ffe20a8c0000`, and each board is a new one from `station blank`.

### Bug: if the register is swapped during a burn, a finished board is reported as refused
    station init r; station open-lot r L --first 1 --last 9; cp r r.bak
    station program r a --lot L --calibration C --pulse 10ms &
    sleep 0.5; mv r.bak r; wait

- **The right answer** is exit 4. README.md gives that for a file that "was swapped", and a board
  that's swapped at the same moment gets it.
- **The program** sets all 129 bits, prints `this board isn't in the register`, and exits with 3,
  "Refused". That's just what `recover` says of a blank board that it hasn't touched. But `show a`
  gives `identity: serial 1`, and the next draw gives serial 1 to another board. README.md warns
  that a backup can issue a number again. The bug is that this run, which burned the board and then
  found its own entry gone, tells the operator neither.
- It needs no backup. If the register's name is a symbolic link that's pointed at another register
  during the burn, the answer is the same, and the entry in the first register is left pending.

### For the owner to decide
README.md or NOTES.md names each of these, and I saw each happen. The worst are first.

1. **Restoring a backup reissues serial numbers, with no warning.** Copy the register, draw for
   board a, copy it back, and draw for b. Both present serial 1. `recover` then refuses a, and no
   command can add it to the register again. Is a way to rebuild a register from its boards wanted?
2. **Two copies of a board's file can both pass `verify` with one serial number.** Copy blank a to
   b, run `program` on a with `--kill-after 129`, and run it on b with the same number. Both are
   `good`. That matters only if real chip IDs can repeat, or boards are made from a template.
3. **A second register can renumber a board.** Kill `program A x --serial 1` after 10 bits, and
   finish x under B as serial 2. Kill `recover B x --calibration …` after 1 bit, and `recover A x`
   makes it serial 1. Or give a finished board one stray bit in its serial number: B then numbers it
   as new, while A still lists it as programmed. Will a factory ever have two registers?
4. **A working board can be rejected without `--allow-reject`.** Kill a recalibration into slot 4
   after its last bit, so that the board presents a whole identity but is still pending. One
   mistyped `recover --calibration` then rejects it for good. Should the option protect every board
   that presents its identity, and not just those that pass `verify`?
5. **A mistyped resize can't always be undone.** With serial 1 given out before there were lots,
   resize an empty lot from 1001–1005 to 1–50. It takes that board in without saying so, and going
   back is refused for leaving out serial 1.
6. **A used-up lot can't grow into the lot that was opened to finish its order,** even if that has
   no board. This is the open question in NOTES.md. An empty, open neighbor can be resized out of
   the way first, but a closed one holds its numbers for good.

### What I tried, with no fault found
- 608 random histories of 90 steps, against a model of my own. They mixed `program`, `recover`,
  `verify`, the lot commands and the lists with kills and stray bits, at numbers near 0, 2^63 and
  2^64.
- 1,788 runs of the five commands that change a register, each with a real SIGKILL, an I/O error or
  a full disk at one system call. None reported a false success, and repeating the command always
  gave the same boards and lists as a clean run.
- Eight stations drawing for 3,200 boards through five names of one register, with random kills,
  while a ninth resized the lot. No number was given twice, and no board left the lot.
- A register cut short at each length, with a bit flipped in each byte, doubled, hard-linked, and
  written by the version from before lots. A board renamed or overwritten during its burn, and one
  kept locked for 65 s.
- Odd numbers, calibrations, options and file names, one file as both register and board, pipes,
  devices, and closed or full output.
- 500,000 boards, where a draw took 0.16 s and 130 MB, and 6,000,000, where it took 3.3 s and 1.5
  GB.

I didn't try a real power cut, or stations that run as different users or on different machines.
