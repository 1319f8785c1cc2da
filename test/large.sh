#!/bin/sh
# Puts 200,000 quotes through each command of the built program, $PROGRAM, and checks the answers
# with other tools. It runs in an empty folder.
set -eu
export LC_ALL=C

awk 'BEGIN {
  for (i = 0; i < 200000; i++) {
    tenths = i % 997 == 0 ? 5000 + i : 300 + (i * 7919) % 251 + (i * 31) % 149
    printf "%s,%d.%d\n", i % 3 ? "Wa" : "Ho", int(tenths / 10), tenths % 10
  }
}' > list

"$PROGRAM" draw list > one
"$PROGRAM" check one | grep -q '200,000 prices, and no mistakes'
"$PROGRAM" redraw one --split fifths -m Wa -m Ho > two 2> advice
"$PROGRAM" redraw one two > both

sort list list > expected
"$PROGRAM" prices both | tail -n +2 | sort | cmp - expected

# Ho has 66,667 quotes.
median=$(grep '^Ho' list | cut -d, -f2 | sort -n | sed -n 33334p)
"$PROGRAM" compare one -m Ho | grep -qF "The median at Ho is $median."

# 200,000 quotes again, with a doubt on each side of every row.
awk 'BEGIN {
  print "Key: 4 | 5 = 45\nHo | | Wa"
  for (stem = 0; stem < 50000; stem++) printf "1 2 | %d | 7 3\n", stem
}' > doubtful

"$PROGRAM" redraw doubtful > once 2> warnings
"$PROGRAM" redraw once > twice 2> advice
cmp once twice
[ "$(grep -c '^Note: doubtful:.* is written after ' twice)" = 100000 ]
"$PROGRAM" compare doubtful -m Wa > compared 2> warnings
[ "$(grep -c '^Note: ' compared)" = 50000 ]

# Each of those doubts is among a trend's remarks, whether or not its plot was redrawn.
for plot in doubtful twice; do
  echo 'Date: 2026-12-08' >> $plot
  "$PROGRAM" trend --csv $plot > sheet 2> warnings
  [ "$(wc -l < sheet)" -eq 3 ]
  [ "$(grep '^Wa,' sheet | grep -o ' Wa: ' | wc -l)" -eq 50000 ]
  [ "$(grep -o ' is written after ' sheet | wc -l)" -eq 100000 ]
done

# 200,000 different prices are cut, by trend itself or by a redraw before it, and each is remarked on.
awk 'BEGIN {
  print "Date: 2026-12-08\nKey: 4 | 5 = 4.5\nHo | | Wa"
  for (stem = 0; stem < 50000; stem++) printf "2 1 | %d | 3 7\n", stem
}' > fine

"$PROGRAM" redraw fine --precision 1 > coarse 2> losses
for plot in fine coarse; do
  timeout 30 "$PROGRAM" trend --csv $plot --precision 1 > $plot.csv 2> losses
done
cmp fine.csv coarse.csv
[ "$(grep '^Wa,' fine.csv | grep -o 'Cut in fine, Wa: ' | wc -l)" -eq 25000 ]
[ "$(grep -o ' to ' fine.csv | wc -l)" -eq 200000 ]
