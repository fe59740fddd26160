#!/bin/sh
# Tests the output and exit codes of the built program, $PROGRAM. It runs in an empty folder.
set -eu

# Runs a command, saves what it prints in the files out and err, and checks its exit code.
expect_exit() {
  expected_code=$1
  shift
  code=0
  "$@" > out 2> err || code=$?
  if [ "$code" != "$expected_code" ]; then
    echo "$*: expected exit code $expected_code, but got $code: $(cat err)"
    exit 1
  fi
}

expect_text() {
  grep -qF -- "$2" "$1" || { echo "expected '$2' in $1, but got: $(cat "$1")"; exit 1; }
}

cat > corner.job <<END
goal tolerance=0.05 min_feed=100
planner acceleration=1000
x_axis mass=10 position_gain=50 velocity_gain=20000 friction=5 backlash=0.02
y_axis mass=10 position_gain=50 velocity_gain=20000 friction=5 backlash=0.02
start x=0 y=0
line x=50 y=0 feed=6000
line x=50 y=50 feed=6000
END
expect_exit 0 "$PROGRAM" corner.job
expect_text out 'Slowed 2 of 2 segments.'

sed 's/backlash=0.02/backlash=0.2/' corner.job > loose.job
expect_exit 1 "$PROGRAM" < loose.job
expect_text out 'FAILED: segment 1 (input line 6)'
expect_text out 'FAILED: segment 2 (input line 7)'

grep '^FAILED' out > failures
expect_exit 1 "$PROGRAM" --revised loose.job
expect_text out 'line x=50.000 y=50.000 feed=100'
cmp err failures

# A byte order mark, a comment in Latin-1 and an unfinished last line all come back.
{ printf '\357\273\277'; sed 's/tolerance=0.05/tolerance=1/' corner.job; printf '# Tr\344ger'; } > good.job
expect_exit 0 "$PROGRAM" --revised good.job
cmp out good.job
cat good.job | "$PROGRAM" --revised | cmp - good.job

# Lost output outranks a failure, since the names of the failures are lost with it.
if [ -w /dev/full ]; then
  expect_exit 3 sh -c '"$0" loose.job > /dev/full' "$PROGRAM"
  expect_text err 'the output is incomplete'
  expect_exit 3 sh -c '"$0" --revised loose.job > /dev/full' "$PROGRAM"
  expect_text err 'the output is incomplete'
fi

expect_exit 2 "$PROGRAM" missing
expect_text err 'no such file or folder'

expect_exit 0 "$PROGRAM" --help
expect_text out usage
