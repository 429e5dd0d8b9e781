#!/bin/sh
# Tests the output and exit codes of the built program, $PROGRAM. It runs in an empty folder.
set -eu

# Runs a command, saves what it prints in the files out and err, and checks its exit code.
expect_exit() {
  expected_code=$1
  shift
  code=0
  "$@" > out 2> err || code=$?
  if [ "$code" != "$expected_code" ]; then
    echo "$*: expected exit code $expected_code, but got $code: $(cat err)"
    exit 1
  fi
}

expect_text() {
  grep -qF -- "$2" "$1" || { echo "expected '$2' in $1, but got: $(cat "$1")"; exit 1; }
}

expect_exit 0 "$PROGRAM" blank a.otp
expect_exit 0 "$PROGRAM" show a.otp
expect_text out 'identity: none'

# A kill part of the way through the calibration, and then a newer one that doesn't fit its bits.
expect_exit 0 "$PROGRAM" init register
expect_exit 137 "$PROGRAM" program register a.otp --serial 1001 --calibration 01f4ffe20a8c0000 \
  --kill-after 70
expect_exit 0 "$PROGRAM" show a.otp
expect_text out 'slot 1: incomplete'
expect_text out 'identity: none'
expect_exit 0 "$PROGRAM" recover register a.otp --calibration 0208ffe20a8c0000
expect_text out 'cancel slot 1, use slot 2: serial 1001, calibration 0208ffe20a8c0000'

# A real SIGKILL, once the first bit is set. The dead station's lock mustn't hold up the next one.
expect_exit 0 "$PROGRAM" blank b.otp
cp b.otp b.blank
"$PROGRAM" program register b.otp --serial 1002 --calibration 01f4ffe20a8c0000 --pulse 500ms &
station=$!
while cmp -s b.otp b.blank && kill -0 "$station"; do sleep 0.05; done
kill -KILL "$station"
expect_exit 137 wait "$station"
expect_exit 0 "$PROGRAM" recover register b.otp
expect_text out 'complete slot 1: serial 1002, calibration 01f4ffe20a8c0000'

# A real rename, after verify has read the board. The register is a pipe, which holds it there.
expect_exit 0 "$PROGRAM" blank c.otp
mkfifo pipe
"$PROGRAM" verify pipe b.otp > verify.out 2> verify.err &
station=$!
{ mv b.otp left.otp; mv c.otp b.otp; cat register; } > pipe
expect_exit 4 wait "$station"
expect_text verify.err 'no longer leads to the board that was read'
[ ! -s verify.out ]
expect_exit 0 "$PROGRAM" verify register left.otp

# Sixteen stations at once, with two boards for each serial number.
for n in $(seq 16); do
  expect_exit 0 "$PROGRAM" blank "race$n.otp"
done
for n in $(seq 16); do
  "$PROGRAM" program register "race$n.otp" --serial $((n % 8)) --calibration 01f4ffe20a8c0000 \
    > "race$n.log" 2>&1 &
done
wait
for n in $(seq 16); do "$PROGRAM" show "race$n.otp"; done |
  sed -n 's/^identity: serial \([0-9]*\),.*/\1/p' | sort > serials
seq 0 7 | diff - serials
expect_exit 0 "$PROGRAM" list register
[ "$(grep -c ',programmed,' out)" = 10 ]

# Four stations each draw for thirteen boards, from a lot that has two numbers too few.
expect_exit 0 "$PROGRAM" open-lot register W02-a --first 1001 --last 1052
for station in 1 2 3 4; do
  for n in $(seq 13); do
    "$PROGRAM" blank "draw$station-$n.otp" > /dev/null
    "$PROGRAM" program register "draw$station-$n.otp" --lot W02-a --calibration 01f4ffe20a8c0000 ||
      true
  done > "draw$station.log" 2>&1 &
done
wait
for board in draw*.otp; do "$PROGRAM" show "$board"; done |
  sed -n 's/^identity: serial \([0-9]*\),.*/\1/p' | sort > serials
seq 1003 1052 | diff - serials
[ "$(cat draw*.log | grep -c 'used up')" = 2 ]
expect_exit 0 "$PROGRAM" lots register
expect_text out 'W02-a,1001,1052,open,0,0,52,0,1'

# Three stations draw while a fourth keeps lowering the lot's first number and trying to raise it.
expect_exit 0 "$PROGRAM" open-lot register W03 --first 2500 --last 2999
for station in 1 2 3; do
  for n in $(seq 8); do
    "$PROGRAM" blank "resize$station-$n.otp"
    "$PROGRAM" program register "resize$station-$n.otp" --lot W03 --calibration 01f4ffe20a8c0000
  done > "resize$station.log" 2>&1 &
done
for first in $(seq 2490 -10 2300); do
  expect_exit 0 "$PROGRAM" resize-lot register W03 --first "$first" --last 2999
  "$PROGRAM" resize-lot register W03 --first $((first + 5)) --last 2999 > out 2> err ||
    expect_text err "leaves out serial $first,"
done
wait
expect_exit 0 "$PROGRAM" list register --lot W03
[ "$(grep -c ',programmed,' out)" = 24 ]

expect_exit 4 "$PROGRAM" show missing
expect_text err 'no such file or folder'

expect_exit 0 "$PROGRAM" --help
expect_text out usage
