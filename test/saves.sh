#!/bin/sh
# Disturbs the built program, $PROGRAM, as it saves the register. strace fails its system calls, or
# holds it just before one, which may be inside a call that the simulated machine takes as one step.
set -eu

if ! strace -o /dev/null true 2> /dev/null; then
  echo "strace can't run here" > "$SKIP_FILE"
  exit 0
fi

top=$PWD
draw="--lot L --calibration 01f4ffe20a8c0000"

die() {
  echo "$job: $*: $(cat ./*.err)"
  for name in job rival; do [ ! -e $name.pid ] || release $name; done
  exit 1
}

# Runs a case for each kind of change, in a new folder. There r has the lot L, in which board z is
# serial 1, and a and b are blank unless the job needs more.
for_each_job() {
  for job in \
    "open-lot r M --first 11 --last 19" \
    "resize-lot r L --first 1 --last 8" \
    "close-lot r K" \
    "program r a $draw" \
    "program r a --serial 5 --calibration 01f4ffe20a8c0000" \
    "recover r a --calibration 0208ffe20a8c0000"
  do
    cd "$(mktemp -d "$top/case.XXXXXX")"
    {
      "$PROGRAM" init r
      "$PROGRAM" open-lot r L --first 1 --last 9
      "$PROGRAM" open-lot r K --first 21 --last 29
      for board in a b z; do "$PROGRAM" blank $board; done
      "$PROGRAM" program r z $draw
      case $job in recover*) "$PROGRAM" program r a $draw ;; esac
    } > /dev/null
    cp r r.before
    cp a a.before
    "$@"
  done
}

# The job exited with 4, and gave this reason, but printed no answer and set no bit.
expect_stopped() {
  [ "$code" = 4 ] && [ ! -s job.out ] || die "exit code $code, and printed '$(cat job.out)'"
  grep -q "$1" job.err || die "the message lacks '$1'"
  cmp -s a a.before || die "the board has changed"
  if ls -A | grep -q '~$'; then die "a hidden file was left"; fi
}

# The system refuses the station each lock that comes before its first save, and all the later ones.
without_locks() {
  case $job in *-lot\ r\ *) locks=2 ;; *) locks=3 ;; esac
  for first in $(seq $locks); do
    code=0
    strace -o /dev/null -e inject=fcntl:error=ENOLCK -e inject=flock:error=ENOLCK:when=$first+ \
      "$PROGRAM" $job > job.out 2> job.err || code=$?
    expect_stopped "can't be locked"
    cmp -s r r.before || die "the register has changed"
  done

  # If it's refused one only after the burn, the board is left pending.
  if [ $locks = 3 ]; then
    code=0
    strace -o /dev/null -e inject=flock:error=ENOLCK:when=4+ "$PROGRAM" $job > job.out 2> job.err ||
      code=$?
    [ "$code" = 4 ] && [ ! -s job.out ] || die "exit code $code after the burn"
    "$PROGRAM" verify r a | grep -q 'has to be recovered' || die "the board isn't pending"
  fi

  "$PROGRAM" $job > /dev/null
}

# Starts a station under this name, and holds it at the first of this system call. It returns once
# the station is there, or after this many hundredths of a second. Other options go to strace.
hold() {
  name=$1 call=$2 patience=$3 command=$4
  shift 4
  : > $name.trace
  strace -D -o $name.trace -e inject=$call:delay_enter=60s:when=1 "$@" \
    "$PROGRAM" $command > $name.out 2> $name.err &
  echo $! > $name.pid
  until grep -q "^$call(" $name.trace || [ "$patience" = 0 ]; do
    sleep 0.01
    patience=$((patience - 1))
  done
}

# A station goes on as soon as its strace has ended.
release() {
  tracer=$(sed -n 's/^TracerPid:\t//p' "/proc/$(cat $1.pid)/status" 2> /dev/null) || return 0
  [ "$tracer" = 0 ] || kill -KILL "$tracer" 2> /dev/null || true
}

finish() {
  code=0
  wait "$(cat $1.pid)" || code=$?
}

# Holds the job at the call $1 and runs $3, and then lets it go on while a draw for b is at the call
# $2. Other options go to the job's strace.
race() {
  job_call=$1 rival_call=$2 disturb=$3
  shift 3
  hold job $job_call 3000 "$job" "$@"
  $disturb
  hold rival $rival_call 20 "program r b $draw"
  release job
  sleep 0.1
  release rival

  finish rival
  [ "$code" = 0 ] || die "the draw's exit code is $code"
  finish job
  [ "$code" = 0 ] || [ "$code" = 4 ] || die "exit code $code"
  [ "$code" = 0 ] || "$PROGRAM" $job > /dev/null || die "it can't be repeated"

  boards="z b"
  case $job in
    open-lot*) "$PROGRAM" lots r | grep -q '^M,' ;;
    resize-lot*) "$PROGRAM" lots r | grep -q '^L,1,8,' ;;
    close-lot*) "$PROGRAM" lots r | grep -q '^K,21,29,closed' ;;
    *) boards="z b a" ;;
  esac || die "the change was lost"
  for board in $boards; do
    "$PROGRAM" verify r $board > /dev/null || die "the entry of $board was lost"
  done
}

remove_hidden_files() { rm .r.*~; }

# Holds the job at the call $1, at the very end of its first save, and then does $2 to the register.
move_register() {
  "$PROGRAM" init r2
  "$PROGRAM" open-lot r2 N --first 101 --last 109 > /dev/null
  cp r2 r2.before
  hold job $1 3000 "$job"
  $2
  release job
  finish job

  expect_stopped swapped
  if [ -e moved ]; then
    [ ! -e r ] || die "the register was made anew"
    cmp -s moved r.before || die "the register that was moved away has changed"
  else
    cmp -s r r2.before || die "the register that was moved in has changed"
  fi
}

for_each_job without_locks
for rival_call in fchmod fsync; do
  for_each_job race renameat $rival_call remove_hidden_files
  for_each_job race renameat2 $rival_call remove_hidden_files
  for_each_job race renameat $rival_call true -e inject=fcntl:error=ENOLCK
done
for move in "mv r2 r" "mv r moved" "cp r2 r"; do
  for_each_job move_register renameat "$move"
  for_each_job move_register renameat2 "$move"
done
