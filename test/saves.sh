#!/bin/sh
# Disturbs the built program, $PROGRAM, as it saves the register. strace fails its system calls, or
# holds it just before one, which may be inside a call that the simulated machine takes as one step.
set -eu

if ! strace -o /dev/null true 2> /dev/null; then
  echo "strace can't run here" > "$SKIP_FILE"
  exit 0
fi

top=$PWD
draw="--lot L --calibration 01f4ffe20a8c0000"

die() {
  echo "$job: $*: $(cat ./*.err)"
  exit 1
}

# Runs a case for each kind of change, in a new folder. There r has the lot L, in which board z is
# serial 1, and a and b are blank unless the job needs more.
for_each_job() {
  for job in \
    "open-lot r M --first 11 --last 19" \
    "resize-lot r L --first 1 --last 8" \
    "close-lot r K" \
    "program r a $draw" \
    "program r a --serial 5 --calibration 01f4ffe20a8c0000" \
    "recover r a --calibration 0208ffe20a8c0000"
  do
    cd "$(mktemp -d "$top/case.XXXXXX")"
    {
      "$PROGRAM" init r
      "$PROGRAM" open-lot r L --first 1 --last 9
      "$PROGRAM" open-lot r K --first 21 --last 29
      for board in a b z; do "$PROGRAM" blank $board; done
      "$PROGRAM" program r z $draw
      case $job in recover*) "$PROGRAM" program r a $draw ;; esac
    } > /dev/null
    cp r r.before
    cp a a.before
    "$@"
  done
}

# The job exited with 4, and gave this reason, but printed no answer and set no bit.
expect_stopped() {
  [ "$code" = 4 ] && [ ! -s job.out ] || die "exit code $code, and printed '$(cat job.out)'"
  grep -q "$1" job.err || die "the message lacks '$1'"
  cmp -s a a.before || die "the board has changed"
  if ls -A | grep -q '~$'; then die "a hidden file was left"; fi
}

# The system gives the station its board's lock, and at most $1 more.
without_locks() {
  case $job in *-lot\ r\ *) first=$(($1 + 1)) ;; *) first=$(($1 + 2)) ;; esac
  code=0
  strace -o /dev/null -e inject=fcntl:error=ENOLCK -e inject=flock:error=ENOLCK:when=$first+ \
    "$PROGRAM" $job > job.out 2> job.err || code=$?
  expect_stopped "can't be locked"
  cmp -s r r.before || die "the register has changed"
  "$PROGRAM" $job > /dev/null
}

for_each_job without_locks 0
