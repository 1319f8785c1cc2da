#!/bin/sh
# Follows many dated plots with the built program, $PROGRAM. It runs in an empty folder. Each run
# takes about a second at most, and work that grows with the square of the input takes minutes.
set -eu

# Every day has a plot for each of 3 markets, for ten years of 28-day months.
awk 'BEGIN {
  for (i = 0; i < 10080; i++) {
    file = "w" i
    day = int(i / 3)
    printf "Date: %d-%02d-%02d\n", 2018 + int(day / 336), int(day / 28) % 12 + 1, day % 28 + 1 > file
    printf "Key: 4 | 5 = 45\n| M%d\n%d | 01234567890123456789\nOrder: unsorted\n",
      i % 3, 4 + int(day / 336) > file
    close(file)
  }
}'

# All 201,600 quotes are counted, in 522 weeks for each market.
timeout 30 "$PROGRAM" trend w* > out
[ "$(awk '/^M[0-9]/ { rows++; quotes += $3 } END { print rows, quotes }' out)" = '1566 201600' ]
grep -qF 'At M1 the median went from 44.5 to 134.5 (+202.2%).' out

# The CSV has the same rows and figures.
timeout 30 "$PROGRAM" trend --csv w* > sheet
awk '/^M[0-9]/ { gsub(/[+%]/, ""); print $1 "," $2 "," $3 "," $4 "," $5 "," $6 ",," }' out > rows
tail -n +2 sheet | cmp - rows

# A redrawn plot keeps all 3,360 dates, and so clashes with its last day.
timeout 30 "$PROGRAM" redraw w* -m M1 -m M2 > all 2> left_out
[ "$(head -n 1 all | tr ',' '\n' | wc -l)" -eq 3360 ]
if "$PROGRAM" compare all w10079 > out 2> err; then exit 1; fi
grep -qF 'all and w10079 both have M2 on 2027-12-28' err

# Every plot is from the same day, and has its own market.
awk 'BEGIN {
  for (i = 0; i < 10080; i++) {
    file = "w" i
    printf "Date: 2026-12-08\nKey: 4 | 5 = 45\n| M%d\n4 | 1\n", i > file
    close(file)
  }
}'

timeout 30 "$PROGRAM" trend w* > out
[ "$(grep -c '^At M[0-9]* the median was 41\.$' out)" = 10080 ]
timeout 30 "$PROGRAM" trend --csv w* > sheet
[ "$(grep -c '^M[0-9]*,2026-12-07,1,41,,,,$' sheet)" = 10080 ]
