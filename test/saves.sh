#!/bin/sh
# Disturbs the built program, $PROGRAM, as it saves the register. strace fails its system calls, or
# holds it just before one, which may be inside a call that the simulated machine takes as one step.
#
# Each case runs in a folder of its own. A station that's run there under the name NAME leaves its
# output in NAME.out and NAME.err, and its exit code in NAME.code.
set -eu

if ! strace -o /dev/null true 2> /dev/null; then
  echo "strace can't run here" > "$SKIP_FILE"
  exit 0
fi

# The system call that stands for each step of a save, in their order. src/shared_file.stet has the
# steps, and a station that's held at one hasn't made that call yet.
readonly mark_draft=fcntl          # The runtime's own lock, which says that a new draft is in use.
readonly set_draft_mode=fchmod     # The draft, still empty, gets the register's permissions.
readonly sync_draft=fsync          # The draft has been written, under its first name.
readonly reserve_name=renameat     # It's renamed to its reserved name.
readonly exchange_files=renameat2  # It's exchanged with the register.

# The station's own locks are flock calls. A lot's command takes two: the register's, and then the
# draft's. A board's command takes the board's before those, so its fourth is the register's again,
# after the burn.
readonly locks_to_save_lot=2
readonly locks_to_save_intention=3
readonly lock_after_burn=4

# How long to wait for a station to reach its call, in hundredths of a second. The rival should be
# kept from its call by the register's lock, so it's given only long enough to show if it isn't.
readonly patience=3000
readonly patience_for_rival=20

readonly draw="--lot L --calibration 01f4ffe20a8c0000"

die() {
  local problem="$1" name
  echo "$(cat title): $problem: $(cat ./*.err)"
  for name in station rival; do [ ! -e $name.pid ] || release $name; done
  exit 1
}

# Calls the function `try` once for each kind of update, with that command and any other arguments.
# The register r then has the lots L and K, board z is serial 1, and a and b are blank unless the
# update needs more. r.before and a.before are copies.
for_each_update() {
  local try="$1" top="$PWD" update board
  shift
  for update in \
    "open-lot r M --first 11 --last 19" \
    "resize-lot r L --first 1 --last 8" \
    "close-lot r K" \
    "program r a $draw" \
    "program r a --serial 5 --calibration 01f4ffe20a8c0000" \
    "recover r a --calibration 0208ffe20a8c0000"
  do
    cd "$(mktemp -d "$top/case.XXXXXX")"
    echo "$try $*, during $update" > title
    {
      "$PROGRAM" init r
      "$PROGRAM" open-lot r L --first 1 --last 9
      "$PROGRAM" open-lot r K --first 21 --last 29
      for board in a b z; do "$PROGRAM" blank $board; done
      "$PROGRAM" program r z $draw
      case $update in recover*) "$PROGRAM" program r a $draw ;; esac
    } > /dev/null
    cp r r.before
    cp a a.before
    "$try" "$update" "$@"
    cd "$top"
  done
}

# Starts a station in the background. Any other arguments go to its strace.
start() {
  local name="$1" command="$2"
  shift 2
  : > $name.trace
  strace -D -o $name.trace "$@" "$PROGRAM" $command > $name.out 2> $name.err &
  echo $! > $name.pid
}

# Starts a station, and holds it at the first of this system call. It returns once the station is
# there, or the time is up. Any other arguments go to its strace.
hold() {
  local name="$1" command="$2" call="$3" time_left="$4"
  shift 4
  start $name "$command" -e inject=$call:delay_enter=60s:when=1 "$@"
  until grep -q "^$call(" $name.trace || [ "$time_left" = 0 ]; do
    sleep 0.01
    time_left=$((time_left - 1))
  done
}

# A station goes on as soon as its strace has ended.
release() {
  local name="$1" tracer
  tracer=$(sed -n 's/^TracerPid:\t//p' "/proc/$(cat $name.pid)/status" 2> /dev/null) || return 0
  [ "$tracer" = 0 ] || kill -KILL "$tracer" 2> /dev/null || true
}

wait_for() {
  local name="$1" code=0
  wait "$(cat $name.pid)" || code=$?
  echo $code > $name.code
  rm $name.pid
}

# The station exited with 4, and printed no answer.
expect_trouble() {
  [ "$(cat station.code)" = 4 ] && [ ! -s station.out ] ||
    die "exit code $(cat station.code), and printed '$(cat station.out)'"
}

# It also gave this reason, set no bit and left no hidden file.
expect_stopped() {
  local reason="$1"
  expect_trouble
  grep -q "$reason" station.err || die "the message lacks '$reason'"
  cmp -s a a.before || die "the board has changed"
  if ls -A | grep -q '~$'; then die "a hidden file was left"; fi
}

# The system refuses the station each lock that comes before its first save, and all the later ones.
without_locks() {
  local update="$1" locks=$locks_to_save_intention first_refused
  case $update in *-lot\ r\ *) locks=$locks_to_save_lot ;; esac
  for first_refused in $(seq $locks); do
    start station "$update" \
      -e inject=$mark_draft:error=ENOLCK -e inject=flock:error=ENOLCK:when=$first_refused+
    wait_for station
    expect_stopped "can't be locked"
    cmp -s r r.before || die "the register has changed"
  done

  # If it's refused one only after the burn, the board is left pending.
  if [ $locks = $locks_to_save_intention ]; then
    start station "$update" -e inject=flock:error=ENOLCK:when=$lock_after_burn+
    wait_for station
    expect_trouble
    "$PROGRAM" verify r a | grep -q 'has to be recovered' || die "the board isn't pending"
  fi

  "$PROGRAM" $update > /dev/null
}

# Holds the station at `call` and runs `disturb`, and then lets it go on while a rival that draws
# for b is held at `rival_call`. Any other arguments go to the station's strace.
race() {
  local update="$1" call="$2" rival_call="$3" disturb="$4" boards="z b" board
  shift 4
  hold station "$update" $call $patience "$@"
  $disturb
  hold rival "program r b $draw" $rival_call $patience_for_rival
  release station
  sleep 0.1
  release rival

  wait_for rival
  [ "$(cat rival.code)" = 0 ] || die "the draw's exit code is $(cat rival.code)"
  wait_for station
  case $(cat station.code) in
    0) ;;
    4) "$PROGRAM" $update > /dev/null || die "it can't be repeated" ;;
    *) die "exit code $(cat station.code)" ;;
  esac

  case $update in
    open-lot*) "$PROGRAM" lots r | grep -q '^M,' ;;
    resize-lot*) "$PROGRAM" lots r | grep -q '^L,1,8,' ;;
    close-lot*) "$PROGRAM" lots r | grep -q '^K,21,29,closed' ;;
    *) boards="z b a" ;;
  esac || die "the change was lost"
  for board in $boards; do
    "$PROGRAM" verify r $board > /dev/null || die "the entry of $board was lost"
  done
}

remove_hidden_files() { rm .r.*~; }
do_nothing() { :; }

# Holds the station at `call`, at the very end of its first save, and then runs the command `move`.
# That may put the register r2 in r's place, or rename r to `moved`.
move_register() {
  local update="$1" call="$2" move="$3"
  "$PROGRAM" init r2
  "$PROGRAM" open-lot r2 N --first 101 --last 109 > /dev/null
  cp r2 r2.before
  hold station "$update" $call $patience
  $move
  release station
  wait_for station

  expect_stopped swapped
  if [ -e moved ]; then
    [ ! -e r ] || die "the register was made anew"
    cmp -s moved r.before || die "the register that was moved away has changed"
  else
    cmp -s r r2.before || die "the register that was moved in has changed"
  fi
}

main() {
  local rival_call move
  for_each_update without_locks

  # If the station took the rival's draft for its own, it would save an empty register at the first
  # of these, and one that lacks its change at the second.
  for rival_call in $set_draft_mode $sync_draft; do
    for_each_update race $reserve_name $rival_call remove_hidden_files
    for_each_update race $exchange_files $rival_call remove_hidden_files
    for_each_update race $reserve_name $rival_call do_nothing -e inject=$mark_draft:error=ENOLCK
  done

  for move in "mv r2 r" "mv r moved" "cp r2 r"; do
    for_each_update move_register $reserve_name "$move"
    for_each_update move_register $exchange_files "$move"
  done
}

main
