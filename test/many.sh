#!/bin/sh
# Pools ten years of weekly plots from 20 markets with the built program, $PROGRAM. It runs in an
# empty folder.
set -eu

awk 'BEGIN {
  for (i = 0; i < 10400; i++) {
    file = "w" i
    printf "Key: 4 | 5 = 45\n| M%d\n4 | %d\n", i % 20, i % 10 > file
    close(file)
  }
}'

# This takes under a second. Work that grows with the square of the files takes minutes.
timeout 30 "$PROGRAM" compare w* > out
grep -q '^M7  *520  *47  *47  *47$' out

# Each plot of the other 19 markets gets a line.
timeout 30 "$PROGRAM" compare w* -m M7 > out 2> left_out
[ "$(grep -c '^stemplot: w[0-9]* has no M7\. Left out: M[0-9]*$' left_out)" = 9880 ]
