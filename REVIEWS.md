# Reviews

## 2027-01-09, of 8accb2e
I found one small bug, and none in the choice of slots, in recovery or in lots. Below, C stands for
`01f4ffe20a8c0000`, and each board is a new one from `station blank`.

### Bug: if the register is swapped during a burn, a finished board is reported as refused
    station init r; station open-lot r L --first 1 --last 9; cp r r.bak
    station program r a --lot L --calibration C --pulse 10ms &
    sleep 0.5; mv r.bak r; wait

- **The right answer** is exit 4. README.md gives that for a file that "was swapped", and a board
  that's swapped at the same moment gets it.
- **The program** sets all 129 bits, prints `this board isn't in the register`, and exits with 3,
  "Refused". That's just what `recover` says of a blank board that it hasn't touched. But `show a`
  gives `identity: serial 1`, and the next draw gives serial 1 to another board. README.md warns
  that a backup can issue a number again. The bug is that this run, which burned the board and then
  found its own entry gone, tells the operator neither.
- It needs no backup. If the register's name is a symbolic link that's pointed at another register
  during the burn, the answer is the same, and the entry in the first register is left pending.

### For the owner to decide
README.md or NOTES.md names each of these, and I saw each happen. The worst are first.

1. **Restoring a backup reissues serial numbers, with no warning.** Copy the register, draw for
   board a, copy it back, and draw for b. Both present serial 1. `recover` then refuses a, and no
   command can add it to the register again. Is a way to rebuild a register from its boards wanted?
2. **Two copies of a board's file can both pass `verify` with one serial number.** Copy blank a to
   b, run `program` on a with `--kill-after 129`, and run it on b with the same number. Both are
   `good`. That matters only if real chip IDs can repeat, or boards are made from a template.
3. **A second register can renumber a board.** Kill `program A x --serial 1` after 10 bits, and
   finish x under B as serial 2. Kill `recover B x --calibration …` after 1 bit, and `recover A x`
   makes it serial 1. Or give a finished board one stray bit in its serial number: B then numbers it
   as new, while A still lists it as programmed. Will a factory ever have two registers?
4. **A working board can be rejected without `--allow-reject`.** Kill a recalibration into slot 4
   after its last bit, so that the board presents a whole identity but is still pending. One
   mistyped `recover --calibration` then rejects it for good. Should the option protect every board
   that presents its identity, and not just those that pass `verify`?
5. **A mistyped resize can't always be undone.** With serial 1 given out before there were lots,
   resize an empty lot from 1001–1005 to 1–50. It takes that board in without saying so, and going
   back is refused for leaving out serial 1.
6. **A used-up lot can't grow into the lot that was opened to finish its order,** even if that has
   no board. This is the open question in NOTES.md. An empty, open neighbor can be resized out of
   the way first, but a closed one holds its numbers for good.

### What I tried, with no fault found
- 608 random histories of 90 steps, against a model of my own. They mixed `program`, `recover`,
  `verify`, the lot commands and the lists with kills and stray bits, at numbers near 0, 2^63 and
  2^64.
- 1,788 runs of the five commands that change a register, each with a real SIGKILL, an I/O error or
  a full disk at one system call. None reported a false success, and repeating the command always
  gave the same boards and lists as a clean run.
- Eight stations drawing for 3,200 boards through five names of one register, with random kills,
  while a ninth resized the lot. No number was given twice, and no board left the lot.
- A register cut short at each length, with a bit flipped in each byte, doubled, hard-linked, and
  written by the version from before lots. A board renamed or overwritten during its burn, and one
  kept locked for 65 s.
- Odd numbers, calibrations, options and file names, one file as both register and board, pipes,
  devices, and closed or full output.
- 500,000 boards, where a draw took 0.16 s and 130 MB, and 6,000,000, where it took 3.3 s and 1.5
  GB.

I didn't try a real power cut, or stations that run as different users or on different machines.

## 2027-01-09, a second look, of cb497b5
I found three bugs. Each can lose the register or put one serial number on two boards, and each
needs something outside the station to go wrong during a save. I found none in ordinary use. The
earlier bug, exit 3 for a swapped register, is still there.

Each case starts afresh from these lines. `hold` only pauses a station at one system call, to make
the timing sure. I also saw each bug with no pause.

    O="--lot L --calibration 01f4ffe20a8c0000"
    hold() { c=$1 t=$2; shift 2; strace -o /dev/null -e inject=$c:delay_enter=$t:when=1 "$@"; }
    station init r; station open-lot r L --first 1 --last 9
    for x in a b z; do station blank $x; done; station program r z $O

### Bug 1: a station that can't lock the register saves it anyway
    hold renameat 1s -e inject=fcntl:error=ENOLCK station program r a $O &
    sleep 0.3; hold fsync 2s station program r b $O; wait

ENOLCK is what a network folder gives when its lock service can't be reached. I injected it, and
didn't try a real network folder.

- **The right answer** is that a's station waits, or stops with exit 4, as it does when it can't
  lock the board. SPEC.md says that no serial number is valid on two boards.
- **The program** says nothing of the lock, and **a and b both present serial 2**. b's station exits
  with 0, and a's with 3, `this board isn't in the register`.
- With `fchmod` in place of `fsync`, **the register is left with 0 bytes**, and every entry and lot
  is lost. Board a is still burned as serial 2.
- With no pause, eight stations of which four got ENOLCK gave one number twice, and emptied the
  register, within 2,400 boards. When all eight got it, 7,165 boards went through with no fault.

### Bug 2: removing the hidden file beside the register can empty the register
    hold renameat 1s station program r a $O &
    sleep 0.3; rm .r.*.saving~; hold fchmod 2s station program r b $O; wait

- **The right answer** is that a save fails with exit 4, and the register keeps its entries. That's
  what happens if the file is removed earlier in the save.
- **The program** leaves **`r` with 0 bytes**, and burns a as serial 2. With `fsync` in place of
  `fchmod`, a and b both present serial 2, as in bug 1.
- An operator or a clean-up job could well remove it. Its name ends in `~`, and README.md never
  mentions it. A station that has waited 10 s even prints `On WASI, a crash may have left a file
  beside it that ends in .saving~, so remove that`, though the other stations are healthy.
- It's rare. With eight busy stations and no pause, one run lost its register after 183 removals,
  and another survived 1,050.

### Bug 3: a register that's replaced or moved at the end of a save is written over, with exit 0
    station init r2; station open-lot r2 M --first 101 --last 109
    hold renameat 1s station program r a $O &
    sleep 0.3; mv r2 r; wait

- **The right answer** is that the new register keeps its contents. README.md gives exit 4 for a
  file that "was swapped".
- **The program** exits with 0, and **all that was in r2 is gone**. `r` is the old register again.
- With `mv r moved` in place of `mv r2 r`, it exits with 0 and makes `r` anew, though NOTES.md says
  that only `init` makes a register. `moved` lacks board a, so `station program moved b $O` gives
  serial 2 again, and each board passes `verify` under its own file.
- With no pause, and one `mv` at a random moment of a run, the first happened in 37 of 2,000 runs,
  and the second in 28 of 2,000.

### For the owner to decide
README.md or NOTES.md names each of these, and the first review doesn't list them. I saw each
happen. The worst are first.

1. **A board that's copied into the file between a read and a write can be wiped, with exit 0.**
   README.md says only that it can be "damaged". Finish a, run `hold pwrite64 1s station program r a
   $O &`, and `cp z a` during the pause. The file loses z's chip ID and bits, becomes a second copy
   of a, and passes `verify`. At a later write, the newcomer loses or gains bits, and the exit is 4.
   With no pause, it lost bits in 1 of 2,000 runs. Swapping by `mv` never harmed a board. Will
   boards ever be swapped by `cp`?
2. **A killed `--allow-reject` lingers.** Kill it with `--kill-after 0` on a good board in slot 4.
   The board is untouched, and `verify` says that it "has to be recovered". A plain `recover` then
   rejects it for good. Should the option be needed again?
3. **One newer station locks out the older ones,** even by a `program` that only prints `keep slot
   1`. They then say that the register "is damaged", which invites restoring a backup, and that
   reissues numbers. Are any stations from before lots still in use?
4. **Stations aren't served in turn.** With 16 drawing nonstop from a register of 500,000 boards,
   the median `program` took 2.5 s, and the slowest 82 s. All succeeded, but 19 of 650 told the
   operator to "end the run that has" the lock.

### What I tried, with no other fault found
- Stopping `program`, `recover`, `resize-lot` and `close-lot` at each system call of a save, and
  then pointing a file's or a folder's link elsewhere, swapping the folder, moving the register, or
  running another station. Likewise `program`, `recover` and `verify`, with the board swapped or
  given a stray bit.
- Ten signals other than SIGKILL, during a burn and during a wait for the board.
- Six kinds of error at each of seven system calls, low limits on open files and file size, no
  random bytes, and a kill during `init` or `blank` on a disk that can't rename without replacing.
- That the register's mode, group and extended attributes survive a save, and that a save which
  changes nothing still syncs the folder before a bit is set.
- Lots named `none`, `null`, `help` and `007`, empty option values, and near misses of
  `--allow-reject`.
- The release build, with up to 64 stations drawing while others ran `list`, `lots`, `verify` and
  `recover`. Also 500,000 serial numbers in steps of 2^32, 2^44 and 10^12, and 50,000 lots, where no
  command took over 0.5 s.

I didn't try a real power cut, or stations under different users or on different machines either.
