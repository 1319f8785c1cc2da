#!/bin/sh
# Tests the output and exit codes of the built program, $PROGRAM. It runs in an empty folder.
set -eu

# Runs a command, saves what it prints in the files out and err, and checks its exit code.
expect_exit() {
  expected_code=$1
  shift
  code=0
  "$@" > out 2> err || code=$?
  if [ "$code" != "$expected_code" ]; then
    echo "$*: expected exit code $expected_code, but got $code: $(cat err)"
    exit 1
  fi
}

expect_text() {
  grep -qF -- "$2" "$1" || { echo "expected '$2' in $1, but got: $(cat "$1")"; exit 1; }
}

printf 'Key: 4 | 5 = 4.5\nHo | | Wa\n31 | 4 | 5\n' > plot
printf 'market,price\nHo,4.1\nHo,4.3\nWa,4.5\n' > expected
expect_exit 0 "$PROGRAM" prices plot
diff expected out

expect_exit 2 "$PROGRAM" check missing
expect_text err 'no such file or folder'

expect_exit 1 "$PROGRAM" redraw plot - < plot
expect_text err 'standard input is given twice'

# However a plot is reached, it counts once: two ways to it are refused, and any one is accepted.
ln plot hard_link
ln -s plot soft_link
printf 'Key: 4 | 5 = 4.5\n| Ho\n4 | 7\n' > other
ways='plot ./plot hard_link soft_link - /dev/stdin'
for command in redraw compare; do
  "$PROGRAM" $command plot other > expected
  for first in $ways; do
    expect_exit 0 "$PROGRAM" $command $first other < plot
    diff expected out
    for second in $ways; do
      expect_exit 1 "$PROGRAM" $command $first other $second < plot
      expect_text err 'is given twice'
      [ ! -s out ]
    done
  done
done

expect_exit 0 "$PROGRAM" --help
expect_text out usage

# Output that can't be written is never passed off as a success.
if [ -w /dev/full ]; then
  expect_exit 3 sh -c '"$PROGRAM" redraw plot > /dev/full'
  expect_text err 'the output is incomplete'
fi
